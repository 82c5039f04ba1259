// Puts verdicts into words.
import unicode
import ./checker { Fault }
import ./dispatch { Entry, Table, range_text }
import ./duties { Duty, Ticks, is_cycle, jobs_in }
import ./flow
import ./narrowing { Conflict, Workload }
import ./odd_period { OddPeriod, has_no_odd_period, is_oddest }
import ./overload { JobRange, Stretch, can_add_up, is_overload, need_of, total_demand }
import ./planner { Rejection }

fn numbered(noun: Str, first: Int, last: Int) -> Text {
  if first == last { "{noun} {first}" } else { "{noun}s {range_text(first, last)}" }
}

fn job_name(duty: Duty, job: Int) -> Text { "job {job} of {duty.name}" }

fn frames_of(entry: Entry) -> Text { numbered("frame", entry.first, entry.last) }

pub fn passed(duties: [Duty], plan: Table) -> Text {
  jobs = duties.sum(duty => plan.cycle / duty.period).with_noun("job", "jobs")
  frames = (plan.cycle / plan.frame).with_noun("frame", "frames")
  "every deadline is met: {jobs} in {frames} of length {plan.frame}"
}

pub fn fault(duties: [Duty], plan: Table, found: Fault) -> Text {
  match found {
    :frame_splits_cycle => "the frame length {plan.frame} doesn't divide the cycle, {plan.cycle}"
    :period_splits_cycle(duty) =>
      "the period of {duties[duty].name} doesn't divide the cycle, {plan.cycle}"
    :no_such_job(entry) => "the cycle has no {job_name(duties[entry.duty], entry.job)}"
    :no_such_frames(entry) => "the cycle has no {frames_of(entry)}"
    :outside_window(entry) => outside_window(duties[entry.duty], plan, entry)
    :frames_unsorted(entry) =>
      "the entry for {frames_of(entry)} has neither the same frames as the one above nor later ones"
    :overfull(entry) => "frame {entry.first} holds more work than its length, {plan.frame}"
    :too_much_time(duty, job) =>
      "{job_name(duties[duty], job)} gets more than its running time, {duties[duty].running_time}"
    :too_little_time(duty, job, given) =>
      "{job_name(duties[duty], job)} gets {given} of its running time, {duties[duty].running_time}"
    :job_out_of_order(entry, unfinished_job) =>
      job_out_of_order(duties[entry.duty], entry, unfinished_job)
    :job_too_early(entry, leader) =>
      "{job_name(duties[entry.duty], entry.job)} is too early: it runs in frame {entry.first}, "
        + "before {job_name(duties[leader], entry.job)} has finished"
  }
}

fn job_out_of_order(duty: Duty, entry: Entry, unfinished_job: Int) -> Text {
  // The unfinished job was released first, so within one cycle it would have a lower number.
  cycle = if unfinished_job < entry.job { "" } else { " of the cycle before" }
  "{job_name(duty, entry.job)} is out of order: it runs in frame {entry.first}, "
    + "before job {unfinished_job}{cycle} has finished"
}

fn outside_window(duty: Duty, plan: Table, entry: Entry) -> Text {
  release = duty.offset + entry.job * duty.period
  shift = if entry.is_carried { plan.cycle } else { 0 }
  start = entry.first * plan.frame + shift
  end = (entry.last + 1) * plan.frame + shift
  "{job_name(duty, entry.job)} may run from {release} to {release + duty.deadline}, "
    + "but is in {frames_of(entry)}, from {start} to {end}"
}

// Says that the cycle is too big to plan, and which period does most to make it so.
pub fn too_many_jobs(duties: [Duty], cycle: Ticks) -> Text {
  proved require is_cycle(duties, cycle), jobs_in(duties, cycle) > flow.max_jobs
  spec start = "the cycle, {cycle}, has {jobs_in(duties, cycle)} jobs, and the most is 10000000"
  claim (has_no_odd_period(duties, cycle) and result == start) or any odd: OddPeriod {
    is_oddest(duties, cycle, odd)
      and result
        == "{start}; without the period {duties[odd.duty].period} "
          + "({duties[odd.duty].name}), the cycle would be {odd.cycle_without}"
  }

  jobs = flow.job_count(duties, cycle)
  problem = "the cycle, {cycle}, has {jobs} jobs, and the most is {flow.max_jobs}"
  odd = odd_period.find(duties, cycle) else return problem
  duty = duties[odd.duty]
  "{problem}; without the period {duty.period} ({duty.name}), the cycle would be {odd.cycle_without}"
}

// Says that a duty is due before it could start.
pub fn conflict(duties: [Duty], found: Conflict) -> Text {
  proved require narrowing.is_first_conflict(duties, found)

  (duty, source) = (duties[found.duty], duties[found.source])
  "{duty.name} is due at {duty.first_due()}, but follows {source.name}, "
    + "which is released at {source.offset}"
}

// Says in one line why a frame length was rejected.
pub fn rejection(duties: [Duty], stretch: Stretch) -> Text {
  proved require is_overload(duties, stretch), can_add_up(duties, stretch.cycle)
  spec start =
    "frame length {stretch.frame} is rejected: jobs that need {total_demand(stretch, duties)} "
  claim result
    == start
      + if stretch.count == 0 {
        "have no whole frame between release and deadline"
      } else {
        "can run only in {stretch_frames(stretch)}, with room for {stretch.count * stretch.frame}"
      }

  demand = stretch.demand(duties)
  reason = if stretch.count == 0 {
    "jobs that need {demand} have no whole frame between release and deadline"
  } else {
    "jobs that need {demand} can run only in {stretch_frames(stretch)}, "
      + "with room for {stretch.capacity()}"
  }

  "frame length {stretch.frame} is rejected: {reason}"
}

fn stretch_frames(stretch: Stretch) -> Text {
  frames = stretch.cycle / stretch.frame
  last = stretch.first + stretch.count - 1
  numbers = if last < frames {
    numbered("frame", stretch.first, last)
  } else {
    "frames {range_text(stretch.first, frames - 1)} and {range_text(0, last - frames)}"
  }

  "{numbers} (from {stretch.start()} to {stretch.start() + stretch.capacity()})"
}

// Shows which jobs overload which frames.
pub fn overload_details(workload: Workload, rejected: Rejection) -> Text {
  proved require is_overload(workload.narrowed, rejected.stretch),
    can_add_up(workload.narrowed, rejected.stretch.cycle)
  claim result.starts_with(
    "{rejection(workload.narrowed, rejected.stretch)}\n{in_columns(job_rows(workload.narrowed, rejected.stretch))}"
  )

  "{rejection(workload.narrowed, rejected.stretch)}\n"
    + in_columns(job_rows(workload.narrowed, rejected.stretch))
    + what_narrowed(workload, rejected.stretch)
    + "in the whole cycle, {rejected.shortfall} of the work doesn't fit"
}

// A line for each end of a window that was moved, of the duties that have jobs in the stretch.
fn what_narrowed(workload: Workload, stretch: Stretch) -> Text {
  var text = ""
  for position, duty in workload.narrowed {
    if stretch.confined_count(duty) == 0 { continue }
    own = workload.listed[position]
    if duty.offset != own.offset {
      source = workload.listed[workload.release_from[position]]
      text.add("{duty.name} takes its release from {source.name}\n")
    }

    if duty.first_due() != own.first_due() {
      source = workload.listed[workload.deadline_from[position]]
      text.add("{duty.name} takes its deadline from {source.name}\n")
    }
  }

  text
}

fn in_columns(rows: [List<Text>]) -> Text {
  unicode.format_table(rows, [:left, :left, :right, :right, :right])
}

// Returns the headings, and then a row for each range of confined jobs.
fn job_rows(duties: [Duty], stretch: Stretch) -> List<List<Text>> {
  spec listed = stretch.confined_jobs(duties)
  claim result.size == 1 + listed.size
  claim every at, range in listed { shows(result[at + 1], duties, range) }

  var rows: List<List<Text>> = [["duty", "jobs", "from", "to", "need"]]
  for range in stretch.confined_jobs(duties) {
    duty = duties[range.duty]
    rows.push([
      duty.name,
      range_text(range.first, range.last),
      "{duty.offset + range.first * duty.period}",
      "{duty.offset + range.last * duty.period + duty.deadline}",
      "{i128(range.last - range.first + 1) * duty.running_time}",
    ])
  }

  rows
}

// Whether a row names these jobs, with their first release, their last deadline and their need.
spec fn shows(row: [Text], duties: [Duty], range: JobRange) -> Bool {
  if row.size != 5 or range.duty >= duties.size { return false }
  duty = duties[range.duty]
  row[0] == duty.name
    and row[1] == "{range.first}" + (if range.first == range.last { "" } else { "-{range.last}" })
    and row[2] == "{duty.offset + range.first * duty.period}"
    and row[3] == "{duty.offset + range.last * duty.period + duty.deadline}"
    and row[4] == "{need_of(duties, range)}"
}
