// A controller that runs a table's text. It goes by README.md, a frame at a time, and uses neither
// the program's reader nor its checker.
import ./duties { Duty }

// Whether the controller can follow the table.
pub fn works(duties: [Duty], text: Str) -> Bool {
  meets_deadlines(duties, text)
    and jobs_out_of_order(duties, text).is_empty()
    and jobs_too_early(duties, text).is_empty()
}

// A table as the controller holds it. A duty is a position in the list of duties.
data Schedule { cycle: Int, length: Int, rows: List<Row> }
data Row { frames: List<Int>, duty: Size, job: Int, time: Int, is_carried: Bool }

// Returns none if the text has no headings, or names an unknown duty.
fn load(duties: [Duty], text: Str) -> Schedule? {
  lines = text.lines().filter(line => not line.starts_with("#")).map(line => line.words().list())
  [["cycle", cycle], ["frame", length], ..] = lines else return none
  var rows = List<Row>()
  for words in lines[2..] {
    rows.push(Row {
      frames: numbers(words[0]),
      duty: try duties.find_where(duty => duty.name == words[1]),
      job: number(words[2]),
      time: number(words[3]),
      is_carried: words.get(4) == "carried",
    })
  }

  Schedule { cycle: number(cycle), length: number(length), rows }
}

// Whether every job gets its time inside its window.
pub fn meets_deadlines(duties: [Duty], text: Str) -> Bool {
  Schedule { cycle, length, rows } = load(duties, text) else return false
  var loads = List.filled(cycle / length, 0)
  var given = duties.map(duty => List.filled(cycle / duty.period, 0))
  for row in rows {
    duty = duties[row.duty]
    for frame in row.frames {
      start = frame * length + if row.is_carried { cycle } else { 0 }
      if frame >= loads.size or row.job >= given[row.duty].size { return false }
      release = duty.offset + row.job * duty.period
      if start < release or start + length > release + duty.deadline { return false }

      loads[frame] += row.time
      given[row.duty][row.job] += row.time
    }
  }

  loads.all(work => work <= length)
    and every position, duty in duties { given[position].all(time => time == duty.running_time) }
}

// One run of a row, in one frame, for a job that was released in the cycle `released_in`.
data Step { row: Int, frame: Int, duty: Size, job: Int, released_in: Int, time: Int }

const cycles_run = 4

// All that the controller runs from when it's switched on, in order.
fn Schedule.steps(self) -> List<Step> {
  var steps = List<Step>()
  for lap in 0..cycles_run {
    for frame in 0..@cycle / @length {
      for at, row in @rows {
        released_in = lap - Int(row.is_carried)
        if released_in < 0 or not row.frames.has(frame) { continue }
        steps.push(Step {
          row: at,
          frame,
          duty: row.duty,
          job: row.job,
          released_in,
          time: row.time,
        })
      }
    }
  }

  steps
}

// A job ran in this frame while another was unfinished, which was released `cycles_back` before.
pub data JobOutOfOrder { name: Text, job: Int, frame: Int, unfinished: Int, cycles_back: Int }

// Runs a table that meets its deadlines, and notes each time that a job runs before an earlier job
// of its duty has finished.
pub fn jobs_out_of_order(duties: [Duty], text: Str) -> List<JobOutOfOrder> {
  schedule = load(duties, text) else panic("it isn't a table for these duties")
  var left = duties.map(
    duty => List.filled(cycles_run * schedule.cycle / duty.period, Int(duty.running_time))
  )
  var found = List<JobOutOfOrder>()
  for step in schedule.steps() {
    Step { frame, duty, job, released_in, time, .. } = step
    jobs = schedule.cycle / duties[duty].period
    for earlier in 0..released_in * jobs + job {
      if left[duty][earlier] == 0 { continue }
      (unfinished, cycles_back) = (earlier % jobs, released_in - earlier / jobs)
      found.push(JobOutOfOrder { name: duties[duty].name, job, frame, unfinished, cycles_back })
    }

    left[duty][released_in * jobs + job] -= time
  }

  found
}

// A job ran in this frame, by this row of the table, while that of a leader was unfinished.
pub data JobTooEarly { row: Int, name: Text, job: Int, frame: Int, leader: Text }

// Runs a table that meets its deadlines, and notes each time that a job runs before one that its
// `after`s name has finished.
pub fn jobs_too_early(duties: [Duty], text: Str) -> List<JobTooEarly> {
  schedule = load(duties, text) else panic("it isn't a table for these duties")
  var given = Map<(Size, Int, Int), Int>(), found = List<JobTooEarly>()
  for step in schedule.steps() {
    Step { row, frame, duty, job, released_in, time } = step
    for leader in duties[duty].after {
      if given.get((leader, released_in, job)) != duties[leader].running_time {
        found.push(JobTooEarly {
          row,
          name: duties[duty].name,
          job,
          frame,
          leader: duties[leader].name,
        })
      }
    }

    given.get_or_insert((duty, released_in, job), 0) += time
  }

  found
}

pub fn number(word: Str) -> Int { word.to_int() else panic("{word} isn't a number") }

// Reads "3" or "3-5".
pub fn numbers(word: Str) -> List<Int> {
  (first, last) = word.cut('-')
  List.filled_by(number(last else first) - number(first) + 1, i => number(first) + i)
}
