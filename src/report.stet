// Puts verdicts into words.
import ./checker { Fault }
import ./dispatch { Entry, Table, frames_text }
import ./duties { Duty }

fn numbered(noun: Str, first: Int, last: Int) -> Text {
  if first == last { "{noun} {first}" } else { "{noun}s {frames_text(first, last)}" }
}

fn job_name(duty: Duty, job: Int) -> Text { "job {job} of {duty.name}" }

fn frames_of(entry: Entry) -> Text { numbered("frame", entry.first, entry.last) }

pub fn passed(duties: [Duty], plan: Table) -> Text {
  jobs = duties.sum(duty => plan.cycle / duty.period).with_noun("job", "jobs")
  frames = (plan.cycle / plan.frame).with_noun("frame", "frames")
  "every deadline is met: {jobs} in {frames} of length {plan.frame}"
}

pub fn fault(duties: [Duty], plan: Table, found: Fault) -> Text {
  match found {
    :frame_splits_cycle => "the frame length {plan.frame} doesn't divide the cycle, {plan.cycle}"
    :period_splits_cycle(duty) =>
      "the period of {duties[duty].name} doesn't divide the cycle, {plan.cycle}"
    :no_such_job(entry) => "the cycle has no {job_name(duties[entry.duty], entry.job)}"
    :no_such_frames(entry) => "the cycle has no {frames_of(entry)}"
    :outside_window(entry) => outside_window(duties[entry.duty], plan, entry)
    :out_of_order(entry) =>
      "the entry for {frames_of(entry)} has neither the same frames as the one above nor later ones"
    :overfull(entry) => "frame {entry.first} holds more work than its length, {plan.frame}"
    :too_much_time(duty, job) =>
      "{job_name(duties[duty], job)} gets more than its running time, {duties[duty].running_time}"
    :too_little_time(duty, job, given) =>
      "{job_name(duties[duty], job)} gets {given} of its running time, {duties[duty].running_time}"
  }
}

fn outside_window(duty: Duty, plan: Table, entry: Entry) -> Text {
  release = entry.job * duty.period
  shift = if entry.is_carried { plan.cycle } else { 0 }
  start = entry.first * plan.frame + shift
  end = (entry.last + 1) * plan.frame + shift
  "{job_name(duty, entry.job)} may run from {release} to {release + duty.deadline}, "
    + "but is in {frames_of(entry)}, from {start} to {end}"
}
