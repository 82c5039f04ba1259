// Checks a finished table against the duties. It shares no code with the planner, and takes its
// word for nothing.
must only panic explicitly

import ./dispatch { Entry, Table }
import ./duties { Duty, are_linked }
import ./urgency
import ./validity

part proofs/job_order, proofs/finishing

// A duty is a position in the list of duties.
pub type Fault =
  | frame_splits_cycle
  | period_splits_cycle(duty: Size)
  | no_such_job(Entry)
  | no_such_frames(Entry)
  | outside_window(Entry)
  | frames_unsorted(Entry)  // it has neither the same frames as the entry above nor later ones
  | overfull(Entry)
  | too_much_time(duty: Size, job: Int)
  | too_little_time(duty: Size, job: Int, given: Int)
  | job_out_of_order(Entry, unfinished_job: Int)  // an earlier job of its duty is unfinished
  | job_too_early(Entry, leader: Size)            // a job that it follows is unfinished

pub fn check_table(duties: [Duty], plan: Table) fails Fault {
  proved require are_linked(duties)
  claim succeeds == validity.passes_check(duties, plan)

  if plan.cycle % plan.frame != 0 { fail Fault.frame_splits_cycle }
  for position, duty in duties {
    if plan.cycle % duty.period != 0 { fail Fault.period_splits_cycle(position) }
  }

  for entry in plan.entries { check_window(duties, plan, entry) }
  check_order(plan.entries)
  check_loads(plan)
  check_times(duties, plan)
  check_job_order(duties, plan)
  check_leaders(duties, plan)
}

// From the start of the cycle in which the entry runs.
fn release_of(duty: Duty, plan: Table, entry: Entry) -> i128 {
  i128(entry.job) * duty.period + duty.offset - if entry.is_carried { plan.cycle } else { 0 }
}

fn check_window(duties: [Duty], plan: Table, entry: Entry) fails Fault {
  claim succeeds == validity.is_in_window(duties, plan, entry)

  duty = duties.get(entry.duty) else fail Fault.no_such_job(entry)
  if entry.job >= plan.cycle / duty.period { fail Fault.no_such_job(entry) }
  if not (entry.first <= entry.last < plan.cycle / plan.frame) { fail Fault.no_such_frames(entry) }

  release = release_of(duty, plan, entry)
  start = i128(entry.first) * plan.frame
  end = i128(entry.last + 1) * plan.frame
  if start < release or end > release + duty.deadline { fail Fault.outside_window(entry) }
}

fn check_order(entries: [Entry]) fails Fault {
  claim succeeds == validity.is_in_order(entries)

  for at in 1..entries.size {
    above = entries[at - 1]
    entry = entries[at]
    has_same_frames = entry.first == above.first and entry.last == above.last
    if not has_same_frames and entry.first <= above.last { fail Fault.frames_unsorted(entry) }
  }
}

// The entries are in order, so those that share a frame are next to each other.
fn check_loads(plan: Table) fails Fault {
  proved require validity.is_in_order(plan.entries)
  proved require every entry in plan.entries { entry.first <= entry.last < plan.cycle / plan.frame }
  claim succeeds == validity.frames_fit(plan)

  var last = -1, load = 0
  for at, entry in plan.entries {
    invariant last == if at == 0 { -1 } else { plan.entries[at - 1].last }

    // No frame is overfull so far, and `load` is the work in each frame of the entry above.
    invariant every frame: Int { validity.load(plan.entries[..at], frame) <= plan.frame }
    invariant at == 0 or every frame in plan.entries[at - 1].first..=last {
      validity.load(plan.entries[..at], frame) == load
    }

    if entry.first > last { load = 0 }
    last = entry.last
    load += entry.time
    if load > plan.frame {
      prove validity.load(plan.entries, last) >= load
      fail Fault.overfull(entry)
    }
  }
}

fn check_times(duties: [Duty], plan: Table) fails Fault {
  proved require every entry in plan.entries {
    entry.duty < duties.size
      and entry.job < plan.cycle / duties[entry.duty].period
      and entry.first <= entry.last
  }

  claim succeeds == validity.times_are_exact(duties, plan)

  // A Map keeps the cost in step with the table's size, however many jobs its cycle should have.
  var totals = Map<(Int, Int), Int>()
  for at, entry in plan.entries {
    invariant every duty: Int {
      every job: Int {
        (totals.get((duty, job)) else 0) == validity.time_given(plan.entries[..at], duty, job)
      }
    }

    before = totals.get((entry.duty, entry.job)) else 0
    total = before + i128(entry.last - entry.first + 1) * entry.time
    if total > duties[entry.duty].running_time {
      prove validity.time_given(plan.entries, entry.duty, entry.job) >= total
      fail Fault.too_much_time(entry.duty, entry.job)
    }

    totals[(entry.duty, entry.job)] = Int(total)
  }

  for position, duty in duties {
    for job in 0..plan.cycle / duty.period {
      given = totals.get((position, job)) else 0
      if given != duty.running_time { fail Fault.too_little_time(position, job, given) }
    }
  }
}

fn check_job_order(duties: [Duty], plan: Table) fails Fault {
  proved require validity.is_in_order(plan.entries)
  proved require every entry in plan.entries {
    entry.duty < duties.size and entry.first <= entry.last
  }

  claim succeeds == urgency.keeps_job_order(duties, plan)

  // The position of each duty's last entry so far, which has its newest job.
  var newest: List<Size?> = List.filled(duties.size, none)
  for at, entry in plan.entries {
    invariant every duty, found in newest {
      if found is some(position) { position < at and plan.entries[position].duty == duty }
    }

    invariant every i, earlier in plan.entries[..at] {
      newest[earlier.duty] is some(position) and i <= position
    }

    invariant are_ordered_up_to(duties, plan, at)

    proof frames_only_advance(plan.entries, at)
    if newest[entry.duty] is some(position) {
      above = plan.entries[position]
      gap = release_of(duties[entry.duty], plan, entry)
        - release_of(duties[entry.duty], plan, above)
      if gap < 0 { fail Fault.job_out_of_order(above, entry.job) }

      // In a range, the line above runs again after this one.
      if gap > 0 and entry.first < above.last { fail Fault.job_out_of_order(entry, above.job) }
    }

    newest[entry.duty] = at
  }

  // Every line runs again in the next cycle, after its duty's newest job has run in this one.
  for at, entry in plan.entries {
    position = newest[entry.duty] else panic("a duty that has an entry has a last one")
    last = plan.entries[position]
    duty = duties[entry.duty]
    if release_of(duty, plan, entry) + plan.cycle < release_of(duty, plan, last) {
      fail Fault.job_out_of_order(last, entry.job)
    }
  }
}

fn check_leaders(duties: [Duty], plan: Table) fails Fault {
  proved require validity.is_in_order(plan.entries)
  proved require every entry in plan.entries { validity.is_in_window(duties, plan, entry) }

  proved require are_linked(duties), validity.times_are_exact(duties, plan)
  claim never panics
  claim succeeds == urgency.waits_for_leaders(duties, plan)

  if duties.all(duty => duty.after.is_empty()) { return }

  finishes = finishing_entries(plan.entries)
  for at, entry in plan.entries {
    invariant every i in 0..at {
      leaders_have_finished(plan, i, duties[plan.entries[i].duty].after)
    }

    for done, leader in duties[entry.duty].after {
      invariant leaders_have_finished(plan, at, duties[entry.duty].after[..done])

      proof validity.has_entry(plan.entries, leader, entry.job)
      position = finishes.get((leader, entry.job)) else panic("every job got its time")
      last = plan.entries[position]
      proof finishing_entry_decides(plan, at, position)

      // A line that's higher in the same range runs again after this one.
      is_unfinished = if last.is_carried == entry.is_carried {
        entry.first < last.last or at < position
      } else {
        last.is_carried
      }

      if is_unfinished { fail Fault.job_too_early(entry, leader) }
    }
  }
}

// For each duty and job, the position of the entry that finishes it: its last carried one, or else
// its last.
fn finishing_entries(entries: [Entry]) -> Map<(Int, Int), Size> {
  claim are_finishes(entries, result, entries.size)

  var finishes = Map<(Int, Int), Size>()
  for at, entry in entries {
    invariant are_finishes(entries, finishes, at)

    edit last = finishes.get_or_insert((entry.duty, entry.job), at)
    if entry.is_carried or not entries[last].is_carried { last = at }
  }

  finishes
}
