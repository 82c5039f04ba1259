// Why `confined_count` agrees with testing each job.
part of overload

// Whether a job is in `from..to`, by its number in this cycle, the next or the one before.
spec fn is_in_range(job: Int, per_cycle: Int, from: Int, to: Int) -> Bool {
  from <= job < to or from <= job + per_cycle < to or from <= job - per_cycle < to
}

// How many of `0..jobs` are in `from..to`.
spec fn overlap(jobs: Int, from: Int, to: Int) -> Int { max(min(jobs, to) - max(from, 0), 0) }

// How many of `0..jobs` pass `is_in_range`.
spec fn count_in_range(jobs: Int, per_cycle: Int, from: Int, to: Int) -> Int {
  if to - from >= per_cycle { return jobs }
  overlap(jobs, from, to)
    + overlap(jobs, from - per_cycle, to - per_cycle)
    + overlap(jobs, from + per_cycle, to + per_cycle)
}

proof fn range_demand(stretch: Stretch, duty: Duty, jobs: Int, per_cycle: Int, from: Int, to: Int) {
  require 0 <= jobs <= per_cycle, -per_cycle <= from, to <= 2 * per_cycle
  require every job in 0..per_cycle {
    is_confined(stretch, duty, job) == is_in_range(job, per_cycle, from, to)
  }

  claim duty_demand(stretch, duty, jobs)
    == count_in_range(jobs, per_cycle, from, to) * duty.running_time
  decreases jobs

  if jobs > 0 { range_demand(stretch, duty, jobs - 1, per_cycle, from, to) }
}

proof fn a_range_is_confined(stretch: Stretch, duty: Duty, from: Int, to: Int) {
  spec earliest = (stretch.first - 1) * stretch.frame - duty.offset
  spec latest =
    (stretch.first + stretch.count + 1) * stretch.frame - 1 - duty.deadline - duty.offset
  spec jobs = stretch.cycle / duty.period

  require stretch.cycle % duty.period == 0, stretch.count < stretch.cycle / stretch.frame
  require from == earliest.floor_div(duty.period) + 1, to == latest.floor_div(duty.period) + 1

  claim duty_demand(stretch, duty, jobs) == min(max(to - from, 0), jobs) * duty.running_time

  prove every job in 0..jobs {
    is_confined(stretch, duty, job) == is_in_range(job, jobs, from, to)
  } by {
    // Moving a job's window by a cycle is the same as moving its number by a cycle's jobs.
    spec release = duty.offset + job * duty.period
    spec (next, previous) = (release + stretch.cycle, release - stretch.cycle)

    // In its own cycle.
    prove surrounds(stretch, release, release + duty.deadline) == (from <= job < to)

    // In the next.
    prove surrounds(stretch, next, next + duty.deadline) == (from <= job + jobs < to)

    // In the one before.
    prove surrounds(stretch, previous, previous + duty.deadline) == (from <= job - jobs < to)
  }

  range_demand(stretch, duty, jobs, jobs, from, to)
}

proof fn demand_is_bounded(stretch: Stretch, duties: [Duty]) {
  require can_add_up(duties, stretch.cycle)
  claim every count in 0..=duties.size {
    0 <= total_demand(stretch, duties[..count]) <= Int.max_value() * max_ticks
  }

  prove every duty in duties {
    0
      <= duty_demand(stretch, duty, stretch.cycle / duty.period)
      <= stretch.cycle / duty.period * max_ticks
  }

  prove every count in 0..=duties.size {
    0
      <= total_demand(stretch, duties[..count])
      <= jobs_in(duties[..count], stretch.cycle) * max_ticks
  }
}
