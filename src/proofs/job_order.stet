// Why it's enough to compare each entry with the last one of its duty, and with those that finish
// its leaders' jobs.
part of checker

// Among the first `count` entries, no job runs before an earlier one of its duty within a cycle.
spec fn are_ordered_up_to(duties: [Duty], plan: Table, count: Int) -> Bool {
  require 0 <= count <= plan.entries.size

  every i in 0..count {
    every j in 0..count {
      (running, other) = (plan.entries[i], plan.entries[j])
      if running.duty == other.duty and (i < j or running.first < other.last) {
        urgency.release_of(duties, plan, running) <= urgency.release_of(duties, plan, other)
      }
    }
  }
}

pub proof fn frames_only_advance(entries: [Entry], at: Int) {
  require validity.is_in_order(entries), every entry in entries { entry.first <= entry.last }
  require 0 <= at < entries.size
  claim every j in 0..=at {
    every i in 0..j {
      (entries[i].first == entries[j].first and entries[i].last == entries[j].last)
        or entries[i].last < entries[j].first
    }
  }

  decreases at

  if at > 0 { frames_only_advance(entries, at - 1) }
}

// Whether no entry of the same job, among the first `count`, runs after the one at `position`.
spec fn finishes_job(entries: [Entry], position: Int, count: Int) -> Bool {
  0 <= position < count <= entries.size and every j in 0..count {
    if entries[j].duty == entries[position].duty and entries[j].job == entries[position].job {
      (entries[j].is_carried, j) <= (entries[position].is_carried, position)
    }
  }
}

spec fn are_finishes(entries: [Entry], finishes: Map<(Int, Int), Size>, count: Int) -> Bool {
  0 <= count <= entries.size
    and (every key, position in finishes {
      finishes_job(entries, position, count)
        and entries[position].duty == key.0
        and entries[position].job == key.1
    })
    and every j in 0..count { finishes.has((entries[j].duty, entries[j].job)) }
}

spec fn waits_for(plan: Table, i: Int, leaders: [Size]) -> Bool {
  0 <= i < plan.entries.size and every j, other in plan.entries {
    not (leaders.has(other.duty) and urgency.is_unfinished(plan, i, j))
  }
}

proof fn finishing_entry_decides(plan: Table, i: Int, position: Int) {
  require validity.is_in_order(plan.entries),
    every entry in plan.entries { entry.first <= entry.last }
  require 0 <= i < plan.entries.size, finishes_job(plan.entries, position, plan.entries.size)
  require plan.entries[position].job == plan.entries[i].job
  claim every j, other in plan.entries {
    if other.duty == plan.entries[position].duty and urgency.is_unfinished(plan, i, j) {
      urgency.is_unfinished(plan, i, position)
    }
  }
}
