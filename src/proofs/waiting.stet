// Why the narrowed windows stand for the `after`s. Every table that keeps the order is inside them,
// and a table that runs whatever is due first by them keeps the order.
part of narrowing

// Whether no job of one duty runs before the same job of another has finished.
pub spec fn runs_after(plan: Table, duty: Int, other: Int) -> Bool {
  every i, running in plan.entries {
    every j, entry in plan.entries {
      if running.duty == duty and entry.duty == other { not is_unfinished(plan, i, j) }
    }
  }
}

// A table that keeps each `after` makes a job wait for all that it follows through others too.
pub proof fn runs_after_all_it_follows(duties: [Duty], plan: Table, duty: Int, other: Int) {
  require are_linked(duties), is_valid(duties, plan), waits_for_leaders(duties, plan)
  require is_or_follows(duties, duty, other)
  claim duty == other or runs_after(plan, duty, other)

  prove every position, each in duties {
    every leader in each.after {
      if leader == other or runs_after(plan, leader, other) { runs_after(plan, position, other) }
    }
  } by {
    runs_after_through(duties, plan, position, leader, other)
  }

  holds_of_followers(duties, duty, other, each => each == other or runs_after(plan, each, other))
}

proof fn runs_after_through(duties: [Duty], plan: Table, duty: Int, leader: Size, other: Int) {
  require are_linked(duties), is_valid(duties, plan), waits_for_leaders(duties, plan)
  require 0 <= duty < duties.size, duties[duty].after.has(leader)
  require leader == other or runs_after(plan, leader, other)
  claim runs_after(plan, duty, other)

  prove every i, running in plan.entries {
    every j, entry in plan.entries {
      if running.duty == duty and entry.duty == other { not is_unfinished(plan, i, j) }
    }
  } by {
    between = entry_of(duties, plan, leader, running.job)
    prove not is_unfinished(plan, i, between)
    prove leader == other or not is_unfinished(plan, between, j)
  }
}

// Returns the position of one of a job's entries.
spec fn entry_of(duties: [Duty], plan: Table, duty: Int, job: Int) -> Int {
  opaque

  require is_valid(duties, plan),
    0 <= duty < duties.size,
    0 <= job < plan.cycle / duties[duty].period
  claim 0 <= result < plan.entries.size
  claim plan.entries[result].duty == duty and plan.entries[result].job == job
  claim validity.is_in_window(duties, plan, plan.entries[result])

  proof validity.has_entry(plan.entries, duty, job)

  plan.entries.find_where(entry => entry.duty == duty and entry.job == job) else never
}

// How much later than job 0 an entry's job is, from the start of the cycle in which it runs.
spec fn shift_of(plan: Table, entry: Entry, period: Int) -> Int {
  entry.job * period - if entry.is_carried { plan.cycle } else { 0 }
}

// An entry that waits for another is after that one's release, and the other is before its
// deadline.
proof fn share_windows(duties: [Duty], plan: Table, i: Int, j: Int) {
  require 0 <= i < plan.entries.size, 0 <= j < plan.entries.size

  spec (later, earlier) = (plan.entries[i], plan.entries[j])

  require validity.is_in_window(duties, plan, later), validity.is_in_window(duties, plan, earlier)
  require later.job == earlier.job, not is_unfinished(plan, i, j)
  require duties[later.duty].period == duties[earlier.duty].period

  claim duties[earlier.duty].offset + shift_of(plan, later, duties[later.duty].period)
    <= later.first * plan.frame
  claim (earlier.last + 1) * plan.frame
    <= due(duties[later.duty]) + shift_of(plan, earlier, duties[later.duty].period)
}

proof fn runs_between(duties: [Duty], plan: Table, i: Int, first: Int, last: Int) {
  require are_linked(duties), is_valid(duties, plan), waits_for_leaders(duties, plan)
  require 0 <= i < plan.entries.size, 0 <= first < duties.size, 0 <= last < duties.size

  spec entry = plan.entries[i]

  require entry.duty < duties.size,
    is_or_follows(duties, entry.duty, first),
    is_or_follows(duties, last, entry.duty)

  claim duties[first].offset + shift_of(plan, entry, duties[entry.duty].period)
    <= entry.first * plan.frame
  claim (entry.last + 1) * plan.frame
    <= due(duties[last]) + shift_of(plan, entry, duties[entry.duty].period)

  prove validity.is_in_window(duties, plan, entry)
  if first != entry.duty {
    shares_period(duties, entry.duty, first)
    runs_after_all_it_follows(duties, plan, entry.duty, first)
    share_windows(duties, plan, i, entry_of(duties, plan, first, entry.job))
  }

  if last != entry.duty {
    shares_period(duties, last, entry.duty)
    runs_after_all_it_follows(duties, plan, last, entry.duty)
    share_windows(duties, plan, entry_of(duties, plan, last, entry.job), i)
  }
}

// A job can run nowhere but in its narrowed window, in any table that keeps the order.
pub proof fn fits_narrowed_windows(workload: Workload, plan: Table) {
  require is_valid(workload.listed, plan), waits_for_leaders(workload.listed, plan)
  claim is_valid(workload.narrowed, plan) and waits_for_leaders(workload.narrowed, plan)

  prove every i, entry in plan.entries {
    validity.is_in_window(workload.narrowed, plan, entry)
  } by {
    runs_between(
      workload.listed,
      plan,
      i,
      workload.release_from[entry.duty],
      workload.deadline_from[entry.duty],
    )
  }
}

pub proof fn loses_no_table(workload: Workload, cycle: Int, frame: Int) {
  claim if is_impossible(workload.narrowed, cycle, frame) {
    is_impossible(workload.listed, cycle, frame)
  }

  prove every plan: Table {
    if is_valid(workload.listed, plan) and waits_for_leaders(workload.listed, plan) {
      is_valid(workload.narrowed, plan) and waits_for_leaders(workload.narrowed, plan)
    }
  } by {
    fits_narrowed_windows(workload, plan)
  }
}

pub proof fn conflict_rules_out_tables(duties: [Duty], conflict: Conflict) {
  require are_linked(duties), is_first_conflict(duties, conflict)
  claim never_fits(duties)

  prove every plan: Table {
    if is_valid(duties, plan) and waits_for_leaders(duties, plan) {
      duties[conflict.source].offset < due(duties[conflict.duty])
    }
  } by {
    runs_between(
      duties,
      plan,
      entry_of(duties, plan, conflict.duty, 0),
      conflict.source,
      conflict.duty,
    )
  }
}

proof fn leader_is_no_later(workload: Workload, duty: Int, leader: Size) {
  require 0 <= duty < workload.listed.size, workload.listed[duty].after.has(leader)
  claim leader < workload.narrowed.size
    and workload.narrowed[leader].period == workload.narrowed[duty].period
  claim workload.narrowed[leader].offset <= workload.narrowed[duty].offset
  claim due(workload.narrowed[leader]) <= due(workload.narrowed[duty])
  claim index_in(workload.order, leader) < index_in(workload.order, duty)

  follows_its_leaders(workload.listed, duty, leader)
  follows_in_turn(workload.listed, workload.deadline_from[duty], duty, leader)
}

// A leader's unfinished job has been released, and is more urgent.
proof fn due_first_waits(workload: Workload, plan: Table, i: Int, j: Int) {
  require urgency.runs_due_first(workload.narrowed, workload.order, plan)
  require 0 <= i < plan.entries.size, 0 <= j < plan.entries.size

  spec (running, other) = (plan.entries[i], plan.entries[j])

  require validity.is_in_window(workload.narrowed, plan, running),
    workload.listed[running.duty].after.has(other.duty)

  claim not is_unfinished(plan, i, j)

  leader_is_no_later(workload, running.duty, other.duty)
  if is_unfinished(plan, i, j) {
    // The leader's job counts as waiting, even if its entry is carried into the next cycle.
    prove urgency.release_of(workload.narrowed, plan, other)
        + (Int(other.is_carried) - Int(running.is_carried)) * plan.cycle
      <= running.first * plan.frame
  }
}

pub proof fn serves_listed_duties(workload: Workload, plan: Table) {
  require is_valid(workload.narrowed, plan), urgency.keeps_job_order(workload.narrowed, plan)
  require urgency.runs_due_first(workload.narrowed, workload.order, plan)
  claim is_valid(workload.listed, plan)
  claim urgency.keeps_job_order(workload.listed, plan)
  claim waits_for_leaders(workload.listed, plan)

  is_itself(workload.listed)
  prove every entry in plan.entries { validity.is_in_window(workload.listed, plan, entry) }

  prove every i, running in plan.entries {
    every j, other in plan.entries {
      if running.duty < workload.listed.size
          and workload.listed[running.duty].after.has(other.duty) {
        not is_unfinished(plan, i, j)
      }
    }
  } by {
    due_first_waits(workload, plan, i, j)
  }
}
