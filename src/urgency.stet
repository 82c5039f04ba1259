// The order in which a table runs its jobs. These definitions are only for claims.
//
// They compare an entry of one cycle with an entry of that cycle or the next. That's all there is
// to compare, since a job that runs two cycles later hasn't been released yet.
import ./dispatch { Entry, Table }
import ./duties { Duty }
import ./orders { index_in }

// From the start of the cycle in which the entry runs.
pub spec fn release_of(duties: [Duty], plan: Table, entry: Entry) -> Int {
  if entry.duty >= duties.size { return 0 }
  duty = duties[entry.duty]
  duty.offset + entry.job * duty.period - if entry.is_carried { plan.cycle } else { 0 }
}

pub spec fn deadline_of(duties: [Duty], plan: Table, entry: Entry) -> Int {
  if entry.duty >= duties.size { return 0 }
  release_of(duties, plan, entry) + duties[entry.duty].deadline
}

// Whether entry `j`, `laps` cycles later, is still to run when entry `i` runs in `frame`.
pub spec fn runs_later(plan: Table, i: Int, frame: Int, j: Int, laps: Int) -> Bool {
  require 0 <= j < plan.entries.size

  laps > 0 or frame < plan.entries[j].last or (frame == plan.entries[j].last and i < j)
}

// No job runs while a more urgent one is waiting: one that was released by the start of the frame,
// and still has work to come. A tie goes to the duty that's first in `order`.
pub spec fn runs_due_first(duties: [Duty], order: [Size], plan: Table) -> Bool {
  every i, running in plan.entries {
    every j, other in plan.entries {
      every frame in running.first..=running.last {
        every laps in 0..=1 {
          is_waiting = runs_later(plan, i, frame, j, laps)
            and release_of(duties, plan, other) + laps * plan.cycle <= frame * plan.frame
          not is_waiting
            or (deadline_of(duties, plan, running), index_in(order, running.duty))
              <= (deadline_of(duties, plan, other) + laps * plan.cycle, index_in(order, other.duty))
        }
      }
    }
  }
}

// Once a job has run, no earlier job of its duty runs again.
pub spec fn keeps_job_order(duties: [Duty], plan: Table) -> Bool {
  every i, running in plan.entries {
    every j, other in plan.entries {
      every laps in 0..=1 {
        if other.duty == running.duty and runs_later(plan, i, running.first, j, laps) {
          release_of(duties, plan, running) <= release_of(duties, plan, other) + laps * plan.cycle
        }
      }
    }
  }
}

// Whether entry `j` has work still to come when entry `i` first runs, for a job with the same
// number that was released in the same cycle.
pub spec fn is_unfinished(plan: Table, i: Int, j: Int) -> Bool {
  require 0 <= i < plan.entries.size, 0 <= j < plan.entries.size

  (running, other) = (plan.entries[i], plan.entries[j])
  laps = Int(other.is_carried) - Int(running.is_carried)
  other.job == running.job and laps >= 0 and runs_later(plan, i, running.first, j, laps)
}

// No job runs before one that its `after`s name has finished.
pub spec fn waits_for_leaders(duties: [Duty], plan: Table) -> Bool {
  every i, running in plan.entries {
    every j, other in plan.entries {
      if running.duty < duties.size and duties[running.duty].after.has(other.duty) {
        not is_unfinished(plan, i, j)
      }
    }
  }
}
