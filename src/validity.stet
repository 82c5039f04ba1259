// What makes a table right for some duties. These definitions are only for claims, and never run.
import ./dispatch { Entry, Table }
import ./duties { Duty }
import ./urgency

// All that `check` asks of a table.
pub spec fn passes_check(duties: [Duty], plan: Table) -> Bool {
  is_valid(duties, plan)
    and is_in_order(plan.entries)
    and urgency.keeps_job_order(duties, plan)
    and urgency.waits_for_leaders(duties, plan)
}

pub spec fn is_valid(duties: [Duty], plan: Table) -> Bool {
  repeats(duties, plan)
    and (every entry in plan.entries { is_in_window(duties, plan, entry) })
    and frames_fit(plan)
    and times_are_exact(duties, plan)
}

// The cycle holds a whole number of frames, and of each duty's periods.
pub spec fn repeats(duties: [Duty], plan: Table) -> Bool {
  plan.cycle % plan.frame == 0 and every duty in duties { plan.cycle % duty.period == 0 }
}

// The entry names a job and frames of the cycle, and those frames lie wholly between that job's
// release and its deadline.
pub spec fn is_in_window(duties: [Duty], plan: Table, entry: Entry) -> Bool {
  if entry.duty >= duties.size { return false }
  duty = duties[entry.duty]
  release = duty.offset + entry.job * duty.period - if entry.is_carried { plan.cycle } else { 0 }

  entry.job < plan.cycle / duty.period
    and entry.first <= entry.last < plan.cycle / plan.frame
    and release <= entry.first * plan.frame
    and (entry.last + 1) * plan.frame <= release + duty.deadline
}

// All the work in one frame.
pub spec fn load(entries: [Entry], frame: Int) -> Int {
  entries.sum(entry => if entry.first <= frame <= entry.last { entry.time } else { 0 })
}

pub spec fn frames_fit(plan: Table) -> Bool {
  every frame in 0..plan.cycle / plan.frame { load(plan.entries, frame) <= plan.frame }
}

pub spec fn work_in(entry: Entry) -> Int { (entry.last - entry.first + 1) * entry.time }

// All the time that one job gets.
pub spec fn time_given(entries: [Entry], duty: Int, job: Int) -> Int {
  entries.sum(entry => if entry.duty == duty and entry.job == job { work_in(entry) } else { 0 })
}

pub proof fn has_entry(entries: [Entry], duty: Int, job: Int) {
  require time_given(entries, duty, job) > 0
  claim any entry in entries { entry.duty == duty and entry.job == job }
}

pub spec fn times_are_exact(duties: [Duty], plan: Table) -> Bool {
  every position, duty in duties {
    every job in 0..plan.cycle / duty.period {
      time_given(plan.entries, position, job) == duty.running_time
    }
  }
}

// A dispatcher can read the table from top to bottom: each entry has the same frames as the one
// above it, or later ones.
pub spec fn is_in_order(entries: [Entry]) -> Bool {
  every at in 1..entries.size {
    (entries[at].first == entries[at - 1].first and entries[at].last == entries[at - 1].last)
      or entries[at].first > entries[at - 1].last
  }
}
