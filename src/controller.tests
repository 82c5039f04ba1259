// A controller that runs a table's text. It goes by README.md, a frame at a time, and uses neither
// the program's reader nor its checker.
import ./duties { Duty }

// Whether the controller can follow the table.
pub fn works(duties: [Duty], text: Str) -> Bool {
  meets_deadlines(duties, text)
    and jobs_out_of_order(duties, text).is_empty()
    and jobs_too_early(duties, text).is_empty()
}

fn rows_in(text: Str) -> List<List<Str>> {
  text.lines().filter(line => not line.starts_with("#")).map(line => line.words().list())
}

// Whether every job gets its time inside its window.
pub fn meets_deadlines(duties: [Duty], text: Str) -> Bool {
  rows = rows_in(text)
  [["cycle", cycle_word], ["frame", frame_word], ..] = rows else return false
  (cycle, length) = (number(cycle_word), number(frame_word))
  var loads = List.filled(cycle / length, 0)
  var given = duties.map(duty => List.filled(cycle / duty.period, 0))
  for row in rows[2..] {
    position = duties.find_where(duty => duty.name == row[1]) else return false
    (duty, job, time) = (duties[position], number(row[2]), number(row[3]))
    for frame in numbers(row[0]) {
      start = frame * length + if row.get(4) == "carried" { cycle } else { 0 }
      if frame >= loads.size or job >= given[position].size { return false }
      release = duty.offset + job * duty.period
      if start < release or start + length > release + duty.deadline { return false }

      loads[frame] += time
      given[position][job] += time
    }
  }

  loads.all(load => load <= length)
    and every position, duty in duties { given[position].all(time => time == duty.running_time) }
}

// A job ran in this frame while another was unfinished, which was released `cycles_back` before.
pub data JobOutOfOrder { name: Text, job: Int, frame: Int, unfinished: Int, cycles_back: Int }

// Runs a table that meets its deadlines for four cycles, and notes each time that a job runs before
// an earlier job of its duty has finished.
pub fn jobs_out_of_order(duties: [Duty], text: Str) -> List<JobOutOfOrder> {
  rows = rows_in(text)
  (cycle, length) = (number(rows[0][1]), number(rows[1][1]))
  var left = duties.map(duty => List.filled(4 * cycle / duty.period, Int(duty.running_time)))
  var found = List<JobOutOfOrder>()
  for step in 0..4 * cycle / length {
    (lap, frame) = (step / (cycle / length), step % (cycle / length))
    for row in rows[2..] {
      released_in = if row.get(4) == "carried" { lap - 1 } else { lap }
      if released_in < 0 or not numbers(row[0]).has(frame) { continue }
      position = duties.find_where(duty => duty.name == row[1]) else panic("there's no such duty")
      (jobs, job) = (cycle / duties[position].period, number(row[2]))
      for earlier in 0..released_in * jobs + job {
        if left[position][earlier] == 0 { continue }
        (unfinished, cycles_back) = (earlier % jobs, released_in - earlier / jobs)
        found.push(JobOutOfOrder { name: row[1], job, frame, unfinished, cycles_back })
      }

      left[position][released_in * jobs + job] -= number(row[3])
    }
  }

  found
}

// A job ran in this frame, by this row of the table, while that of a leader was unfinished.
pub data JobTooEarly { row: Int, name: Text, job: Int, frame: Int, leader: Text }

// Runs a table that meets its deadlines for three cycles, and notes each time that a job runs
// before one that its `after`s name has finished.
pub fn jobs_too_early(duties: [Duty], text: Str) -> List<JobTooEarly> {
  rows = rows_in(text)
  frames = number(rows[0][1]) / number(rows[1][1])
  var given = Map<(Text, Int, Int), Int>(), found = List<JobTooEarly>()
  for step in 0..3 * frames {
    (lap, frame) = (step / frames, step % frames)
    for at, row in rows[2..] {
      released_in = if row.get(4) == "carried" { lap - 1 } else { lap }
      if released_in < 0 or not numbers(row[0]).has(frame) { continue }
      duty = duties.first_where(each => each.name == row[1]) else panic("there's no such duty")
      job = number(row[2])
      for leader in duty.after.map(position => duties[position]) {
        if given.get((leader.name, released_in, job)) != leader.running_time {
          found.push(JobTooEarly { row: at, name: duty.name, job, frame, leader: leader.name })
        }
      }

      given.get_or_insert((duty.name, released_in, job), 0) += number(row[3])
    }
  }

  found
}

pub fn number(word: Str) -> Int { word.to_int() else panic("{word} isn't a number") }

// Reads "3" or "3-5".
pub fn numbers(word: Str) -> List<Int> {
  (first, last) = word.cut('-')
  List.filled_by(number(last else first) - number(first) + 1, i => number(first) + i)
}
