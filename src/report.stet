// Puts verdicts into words.
import unicode
import ./checker { Fault }
import ./dispatch { Entry, Table, range_text }
import ./duties { Duty }
import ./overload { Stretch }
import ./planner { Rejection }

fn numbered(noun: Str, first: Int, last: Int) -> Text {
  if first == last { "{noun} {first}" } else { "{noun}s {range_text(first, last)}" }
}

fn job_name(duty: Duty, job: Int) -> Text { "job {job} of {duty.name}" }

fn frames_of(entry: Entry) -> Text { numbered("frame", entry.first, entry.last) }

pub fn passed(duties: [Duty], plan: Table) -> Text {
  jobs = duties.sum(duty => plan.cycle / duty.period).with_noun("job", "jobs")
  frames = (plan.cycle / plan.frame).with_noun("frame", "frames")
  "every deadline is met: {jobs} in {frames} of length {plan.frame}"
}

pub fn fault(duties: [Duty], plan: Table, found: Fault) -> Text {
  match found {
    :frame_splits_cycle => "the frame length {plan.frame} doesn't divide the cycle, {plan.cycle}"
    :period_splits_cycle(duty) =>
      "the period of {duties[duty].name} doesn't divide the cycle, {plan.cycle}"
    :no_such_job(entry) => "the cycle has no {job_name(duties[entry.duty], entry.job)}"
    :no_such_frames(entry) => "the cycle has no {frames_of(entry)}"
    :outside_window(entry) => outside_window(duties[entry.duty], plan, entry)
    :out_of_order(entry) =>
      "the entry for {frames_of(entry)} has neither the same frames as the one above nor later ones"
    :overfull(entry) => "frame {entry.first} holds more work than its length, {plan.frame}"
    :too_much_time(duty, job) =>
      "{job_name(duties[duty], job)} gets more than its running time, {duties[duty].running_time}"
    :too_little_time(duty, job, given) =>
      "{job_name(duties[duty], job)} gets {given} of its running time, {duties[duty].running_time}"
  }
}

fn outside_window(duty: Duty, plan: Table, entry: Entry) -> Text {
  release = entry.job * duty.period
  shift = if entry.is_carried { plan.cycle } else { 0 }
  start = entry.first * plan.frame + shift
  end = (entry.last + 1) * plan.frame + shift
  "{job_name(duty, entry.job)} may run from {release} to {release + duty.deadline}, "
    + "but is in {frames_of(entry)}, from {start} to {end}"
}

// Says in one line why a frame length was rejected.
pub fn rejection(duties: [Duty], stretch: Stretch) -> Text {
  demand = stretch.demand(duties)
  reason = if stretch.count == 0 {
    "jobs that need {demand} have no whole frame between release and deadline"
  } else {
    "jobs that need {demand} can run only in {stretch_frames(stretch)}, "
      + "with room for {stretch.capacity()}"
  }

  "frame length {stretch.frame} is rejected: {reason}"
}

fn stretch_frames(stretch: Stretch) -> Text {
  frames = stretch.cycle / stretch.frame
  last = stretch.first + stretch.count - 1
  numbers = if last < frames {
    numbered("frame", stretch.first, last)
  } else {
    "frames {range_text(stretch.first, frames - 1)} and {range_text(0, last - frames)}"
  }

  "{numbers} (from {stretch.start()} to {stretch.start() + stretch.capacity()})"
}

// Shows which jobs overload which frames.
pub fn overload_details(duties: [Duty], rejected: Rejection) -> Text {
  var rows: List<List<Text>> = [["duty", "jobs", "from", "to", "need"]]
  for duty in duties {
    for (first, last) in confined_ranges(duty, rejected.stretch) {
      rows.push([
        duty.name,
        range_text(first, last),
        "{first * duty.period}",
        "{last * duty.period + duty.deadline}",
        "{i128(last - first + 1) * duty.running_time}",
      ])
    }
  }

  "{rejection(duties, rejected.stretch)}\n"
    + unicode.format_table(rows, [:left, :left, :right, :right, :right])
    + "in the whole cycle, {rejected.shortfall} of the work doesn't fit"
}

// Returns the first and last of each run of jobs that are confined to the stretch.
fn confined_ranges(duty: Duty, stretch: Stretch) -> List<(Int, Int)> {
  var ranges = List<(Int, Int)>()
  for job in 0..stretch.cycle / duty.period {
    if not stretch.confines(duty, job) { continue }
    if ranges.last() is some((first, last)) and last == job - 1 {
      ranges[ranges.size - 1] = (first, job)
    } else {
      ranges.push((job, job))
    }
  }

  ranges
}
