// Why the checker need only compare each entry with those that finish its leaders' jobs.
part of checker

// Whether no entry of the same job, among the first `count`, runs after the one at `position`.
spec fn finishes_job(entries: [Entry], position: Int, count: Int) -> Bool {
  0 <= position < count <= entries.size and every j in 0..count {
    if entries[j].duty == entries[position].duty and entries[j].job == entries[position].job {
      (entries[j].is_carried, j) <= (entries[position].is_carried, position)
    }
  }
}

spec fn are_finishes(entries: [Entry], finishes: Map<(Int, Int), Size>, count: Int) -> Bool {
  0 <= count <= entries.size
    and (every key, position in finishes {
      finishes_job(entries, position, count)
        and entries[position].duty == key.0
        and entries[position].job == key.1
    })
    and every j in 0..count { finishes.has((entries[j].duty, entries[j].job)) }
}

// Whether each of these duties has finished its matching job when entry `i` first runs.
spec fn leaders_have_finished(plan: Table, i: Int, leaders: [Size]) -> Bool {
  0 <= i < plan.entries.size and every j, other in plan.entries {
    not (leaders.has(other.duty) and urgency.is_unfinished(plan, i, j))
  }
}

proof fn finishing_entry_decides(plan: Table, i: Int, position: Int) {
  require validity.is_in_order(plan.entries),
    every entry in plan.entries { entry.first <= entry.last }
  require 0 <= i < plan.entries.size, finishes_job(plan.entries, position, plan.entries.size)
  require plan.entries[position].job == plan.entries[i].job
  claim every j, other in plan.entries {
    if other.duty == plan.entries[position].duty and urgency.is_unfinished(plan, i, j) {
      urgency.is_unfinished(plan, i, position)
    }
  }
}
