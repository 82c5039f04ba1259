// The evidence for rejecting a frame length: a stretch of frames that's too short for the jobs that
// can run nowhere else. It's checked here from the duties alone, with none of the flow's code.
import ./dispatch { Entry, Table }
import ./duties { Duty, Ticks, is_common_multiple, jobs_in, max_ticks }
import ./urgency
import ./validity

part proofs/counting, proofs/overload

// `count` frames of length `frame`, from number `first`. They may pass the end of the cycle and go
// on at frame 0. A count of 0 stands for a job whose window holds no whole frame.
pub data Stretch { cycle: Ticks, frame: Ticks, first: Int, count: Int }
  where cycle % frame == 0,
    0 <= first < cycle / frame,
    0 <= count <= cycle / frame,
    first == 0 or count < cycle / frame

pub fn Stretch.start(self) -> Int { @first * @frame }
pub fn Stretch.capacity(self) -> Int { @count * @frame }

// Whether a window has no whole frame that starts before the stretch or ends after it.
spec fn surrounds(stretch: Stretch, release: Int, deadline: Int) -> Bool {
  (stretch.first - 1) * stretch.frame < release
    and deadline < (stretch.first + stretch.count + 1) * stretch.frame
}

// Whether every frame that a job may use is in the stretch, in its own cycle or one next to it.
pub spec fn is_confined(stretch: Stretch, duty: Duty, job: Int) -> Bool {
  release = duty.offset + job * duty.period
  deadline = release + duty.deadline
  stretch.count == stretch.cycle / stretch.frame
    or surrounds(stretch, release, deadline)
    or surrounds(stretch, release + stretch.cycle, deadline + stretch.cycle)
    or surrounds(stretch, release - stretch.cycle, deadline - stretch.cycle)
}

// A confined job can run nowhere but in the stretch.
pub proof fn confined_entry_is_inside(stretch: Stretch, duties: [Duty], plan: Table, entry: Entry) {
  require plan.cycle == stretch.cycle, plan.frame == stretch.frame
  require validity.is_in_window(duties, plan, entry)
  claim if is_confined(stretch, duties[entry.duty], entry.job) {
    (stretch.first <= entry.first and entry.last < stretch.first + stretch.count)
      or entry.last + stretch.cycle / stretch.frame < stretch.first + stretch.count
  }
}

// The work of those among a duty's first `jobs` jobs that are confined to the stretch.
pub spec fn duty_demand(stretch: Stretch, duty: Duty, jobs: Int) -> Int {
  if jobs <= 0 { return 0 }
  duty_demand(stretch, duty, jobs - 1)
    + if is_confined(stretch, duty, jobs - 1) { duty.running_time } else { 0 }
}

pub spec fn total_demand(stretch: Stretch, duties: [Duty]) -> Int {
  duties.sum(duty => duty_demand(stretch, duty, stretch.cycle / duty.period))
}

pub spec fn is_overload(duties: [Duty], stretch: Stretch) -> Bool {
  total_demand(stretch, duties) > stretch.count * stretch.frame
}

pub fn Stretch.confines(self, duty: Duty, job: Int) -> Bool {
  claim result == is_confined(self, duty, job)

  release = duty.offset + job * duty.period
  earliest = (@first - 1) * @frame + 1
  latest = (@first + @count + 1) * @frame - 1 - duty.deadline
  @count == @cycle / @frame
    or earliest <= release <= latest
    or earliest <= release + @cycle <= latest
    or earliest <= release - @cycle <= latest
}

// Counts a duty's confined jobs without visiting them. If jobs are numbered on through the cycles
// before and after, the confined ones are a single range.
pub fn Stretch.confined_count(self, duty: Duty) -> Int {
  require @cycle % duty.period == 0
  claim never panics
  claim 0 <= result <= @cycle / duty.period
  claim result * duty.running_time == duty_demand(self, duty, @cycle / duty.period)

  jobs = @cycle / duty.period
  if @count == @cycle / @frame { return jobs }

  from = ((@first - 1) * @frame - duty.offset).floor_div(duty.period) + 1
  to = ((@first + @count + 1) * @frame - 1 - duty.deadline - duty.offset).floor_div(duty.period) + 1
  proof a_range_is_confined(self, duty, from, to)
  min(max(to - from, 0), jobs)
}

// Whether the cycle has whole jobs, and few enough that all their work fits an i128.
pub spec fn can_add_up(duties: [Duty], cycle: Int) -> Bool {
  is_common_multiple(duties, cycle) and jobs_in(duties, cycle) <= Int.max_value()
}

// Returns the work of all the jobs that are confined to the stretch.
pub fn Stretch.demand(self, duties: [Duty]) -> i128 {
  proved require can_add_up(duties, @cycle)
  claim never panics
  claim result == total_demand(self, duties)

  proof demand_is_bounded(self, duties)
  duties.sum(duty => i128(@confined_count(duty)) * duty.running_time)
}

// The jobs of one duty from number `first` to number `last`.
pub data JobRange { duty: Size, first: Int, last: Int }

pub spec fn times_listed(ranges: [JobRange], duty: Int, job: Int) -> Int {
  ranges.count(range => range.duty == duty and range.first <= job <= range.last)
}

pub spec fn need_of(duties: [Duty], range: JobRange) -> Int {
  if range.duty >= duties.size { return 0 }
  (range.last - range.first + 1) * duties[range.duty].running_time
}

// Lists each job that's confined to the stretch once, and no other.
pub fn Stretch.confined_jobs(self, duties: [Duty]) -> List<JobRange> {
  claim every range in result {
    range.duty < duties.size and 0 <= range.first <= range.last < @cycle / duties[range.duty].period
  }

  claim every position, duty in duties {
    every job in 0..@cycle / duty.period {
      times_listed(result, position, job) == Int(is_confined(self, duty, job))
    }
  }

  claim result.sum(range => need_of(duties, range)) == total_demand(self, duties)

  var ranges = List<JobRange>()
  for position, duty in duties {
    invariant every range in ranges {
      range.duty < position and 0 <= range.first <= range.last < @cycle / duties[range.duty].period
    }

    invariant every earlier in 0..position {
      every job in 0..@cycle / duties[earlier].period {
        times_listed(ranges, earlier, job) == Int(is_confined(self, duties[earlier], job))
      }
    }

    ranges.append(@confined_jobs_of(duties, position))
  }

  ranges
}

fn Stretch.confined_jobs_of(self, duties: [Duty], position: Size) -> List<JobRange> {
  require position < duties.size
  spec jobs = @cycle / duties[position].period
  claim every range in result {
    range.duty == position and 0 <= range.first <= range.last < jobs
  }

  claim every job in 0..jobs {
    times_listed(result, position, job) == Int(is_confined(self, duties[position], job))
  }

  claim result.sum(range => need_of(duties, range)) == duty_demand(self, duties[position], jobs)

  duty = duties[position]
  var ranges = List<JobRange>()
  for job in 0..@cycle / duty.period {
    invariant every range in ranges {
      range.duty == position and 0 <= range.first <= range.last < job
    }

    invariant every earlier in 0..jobs {
      times_listed(ranges, position, earlier)
        == Int(earlier < job and is_confined(self, duty, earlier))
    }

    invariant ranges.sum(range => need_of(duties, range)) == duty_demand(self, duty, job)

    if not @confines(duty, job) { continue }
    if ranges.last() is some(latest) and latest.last == job - 1 {
      ranges[ranges.size - 1].last = job
    } else {
      ranges.push(JobRange { duty: position, first: job, last: job })
    }
  }

  ranges
}

// No table with this cycle and frame length is valid and keeps the `after`s, however it slices the
// jobs.
pub spec fn is_impossible(duties: [Duty], cycle: Int, frame: Int) -> Bool {
  every plan: Table {
    if plan.cycle == cycle and plan.frame == frame {
      not (validity.is_valid(duties, plan) and urgency.waits_for_leaders(duties, plan))
    }
  }
}

pub fn Stretch.is_overloaded(self, duties: [Duty]) -> Bool {
  proved require can_add_up(duties, @cycle)
  claim result == is_overload(duties, self)
  claim if result { is_impossible(duties, @cycle, @frame) } by {
    overload_rules_out_tables(self, duties)
  }

  @demand(duties) > @capacity()
}
