// Why the checker need only compare each entry with the last one of its duty.
part of checker

// Among the first `count` entries, no job runs before an earlier one of its duty within a cycle.
spec fn are_ordered_up_to(duties: [Duty], plan: Table, count: Int) -> Bool {
  require 0 <= count <= plan.entries.size

  every i in 0..count {
    every j in 0..count {
      (running, other) = (plan.entries[i], plan.entries[j])
      if running.duty == other.duty and (i < j or running.first < other.last) {
        urgency.release_of(duties, plan, running) <= urgency.release_of(duties, plan, other)
      }
    }
  }
}

pub proof fn frames_only_advance(entries: [Entry], at: Int) {
  require validity.is_in_order(entries), every entry in entries { entry.first <= entry.last }
  require 0 <= at < entries.size
  claim every j in 0..=at {
    every i in 0..j {
      (entries[i].first == entries[j].first and entries[i].last == entries[j].last)
        or entries[i].last < entries[j].first
    }
  }

  decreases at

  if at > 0 { frames_only_advance(entries, at - 1) }
}
