// Why an overloaded stretch rules out every table. In a valid table, the entries of the confined
// jobs add up to their demand. Those entries all lie in the stretch, whose frames can't hold more
// than its capacity.
part of overload

proof fn overload_rules_out_tables(stretch: Stretch, duties: [Duty]) {
  require total_demand(stretch, duties) > stretch.count * stretch.frame
  claim is_impossible(duties, stretch.cycle, stretch.frame)

  prove every plan: Table {
    if plan.cycle == stretch.cycle
        and plan.frame == stretch.frame
        and validity.is_valid(duties, plan) {
      total_demand(stretch, duties) <= stretch.count * stretch.frame
    }
  } by {
    demand_fits(stretch, duties, plan)
  }
}

proof fn demand_fits(stretch: Stretch, duties: [Duty], plan: Table) {
  require plan.cycle == stretch.cycle, plan.frame == stretch.frame, validity.is_valid(duties, plan)
  claim total_demand(stretch, duties) <= stretch.count * stretch.frame

  // The stretch is the frames from `first` to `end`, and then those from 0 to `wrapped`.
  frames = stretch.cycle / stretch.frame
  end = min(stretch.first + stretch.count, frames)
  wrapped = stretch.first + stretch.count - end
  work_fits_between(plan, stretch.first, end)
  work_fits_between(plan, 0, wrapped)

  entries_meet_demand(stretch, duties, plan, duties.size)
  prove every entry in plan.entries {
    confined_work(stretch, duties, duties.size, entry)
      <= work_between(entry, stretch.first, end) + work_between(entry, 0, wrapped)
  } by {
    confined_entry_is_inside(stretch, duties, plan, entry)
  }

  sum_is_covered(
    plan.entries,
    entry => confined_work(stretch, duties, duties.size, entry),
    entry => work_between(entry, stretch.first, end),
    entry => work_between(entry, 0, wrapped),
  )
}

proof fn sum_is_covered(
  entries: [Entry],
  whole: fn(Entry) -> Int,
  one: fn(Entry) -> Int,
  other: fn(Entry) -> Int,
) {
  require every entry in entries { whole(entry) <= one(entry) + other(entry) }
  claim entries.sum(whole) <= entries.sum(one) + entries.sum(other)
}

// The work that an entry puts in the frames `from..to`.
spec fn work_between(entry: Entry, from: Int, to: Int) -> Int {
  max(min(entry.last + 1, to) - max(entry.first, from), 0) * entry.time
}

proof fn one_more_frame(entries: [Entry], from: Int, to: Int) {
  require from < to
  claim entries.sum(entry => work_between(entry, from, to))
    == entries.sum(entry => work_between(entry, from, to - 1)) + validity.load(entries, to - 1)
}

proof fn work_fits_between(plan: Table, from: Int, to: Int) {
  require validity.frames_fit(plan), 0 <= from <= to <= plan.cycle / plan.frame
  claim plan.entries.sum(entry => work_between(entry, from, to)) <= (to - from) * plan.frame
  decreases to - from

  if from < to {
    work_fits_between(plan, from, to - 1)
    one_more_frame(plan.entries, from, to)
  }
}

// An entry's work, if it's for a confined job of one of the first `count` duties.
spec fn confined_work(stretch: Stretch, duties: [Duty], count: Int, entry: Entry) -> Int {
  is_counted = entry.duty < count
    and entry.duty < duties.size
    and is_confined(stretch, duties[entry.duty], entry.job)
  if is_counted { validity.work_in(entry) } else { 0 }
}

// An entry's work, if it's for a confined job among the first `jobs` of one duty.
spec fn duty_work(stretch: Stretch, duty: Duty, position: Int, jobs: Int, entry: Entry) -> Int {
  is_counted = entry.duty == position and entry.job < jobs and is_confined(stretch, duty, entry.job)
  if is_counted { validity.work_in(entry) } else { 0 }
}

proof fn one_more_job(stretch: Stretch, duty: Duty, position: Int, jobs: Int, entries: [Entry]) {
  claim entries.sum(entry => duty_work(stretch, duty, position, jobs, entry))
    == entries.sum(entry => duty_work(stretch, duty, position, jobs - 1, entry))
      + if is_confined(stretch, duty, jobs - 1) {
        validity.time_given(entries, position, jobs - 1)
      } else {
        0
      }
}

proof fn entries_meet_duty_demand(
  stretch: Stretch,
  duty: Duty,
  position: Int,
  jobs: Int,
  entries: [Entry],
) {
  require jobs >= 0
  require every job in 0..jobs {
    validity.time_given(entries, position, job) == duty.running_time
  }

  claim duty_demand(stretch, duty, jobs)
    == entries.sum(entry => duty_work(stretch, duty, position, jobs, entry))
  decreases jobs

  if jobs > 0 {
    entries_meet_duty_demand(stretch, duty, position, jobs - 1, entries)
    one_more_job(stretch, duty, position, jobs, entries)
  }
}

proof fn entries_meet_demand(stretch: Stretch, duties: [Duty], plan: Table, count: Int) {
  require plan.cycle == stretch.cycle, validity.is_valid(duties, plan), 0 <= count <= duties.size
  claim total_demand(stretch, duties[..count])
    == plan.entries.sum(entry => confined_work(stretch, duties, count, entry))
  decreases count

  if count > 0 {
    duty = duties[count - 1]
    jobs = plan.cycle / duty.period
    entries_meet_demand(stretch, duties, plan, count - 1)
    entries_meet_duty_demand(stretch, duty, count - 1, jobs, plan.entries)
    one_more_duty(stretch, duties, count, jobs, plan.entries)
  }
}

proof fn one_more_duty(stretch: Stretch, duties: [Duty], count: Int, jobs: Int, entries: [Entry]) {
  require 0 < count <= duties.size
  require every entry in entries { entry.duty != count - 1 or entry.job < jobs }
  claim entries.sum(entry => confined_work(stretch, duties, count, entry))
    == entries.sum(entry => confined_work(stretch, duties, count - 1, entry))
      + entries.sum(entry => duty_work(stretch, duties[count - 1], count - 1, jobs, entry))
}
