// Small sets of duties, and a slow, obvious scheduler to compare with. It's written from the spec,
// with an edge for each job and frame, and calls none of the planner's code.
import graph
import random
import ./duties { Duty }

// Each of these periods divides 24.
pub type Period = Int where it is 1 | 2 | 3 | 4 | 6 | 8 | 12 | 24
pub type Deadline = Int where 1 <= it <= 60
pub type RunningTime = Int where 1 <= it <= 12
pub data SmallDuty { period: Period, deadline: Deadline, running_time: RunningTime, offset: u8 }
pub type SmallMill = List<SmallDuty> where 1 <= it.size <= 5

pub const frame_lengths = [24, 12, 8, 6, 4, 3, 2, 1]

pub fn duties_of(mill: [SmallDuty]) -> List<Duty> {
  List.filled_by(mill.size, i => {
    SmallDuty { period, deadline, running_time, offset } = mill[i]
    Duty { name: "d{i}", period, deadline, running_time, offset: Int(offset) % period }
  })
}

// Returns duties that nearly fill a cycle of 24, or just overfill it. Generated ones seldom do.
pub fn tight_duties(seed: Int) -> List<Duty> {
  var rng = random.new(seed), duties = List<Duty>(), room = 20 + rng.below(7)
  for attempt in 0..8 {
    period = frame_lengths[rng.below(7)]
    most = min(period, room * period / 24)
    if most < 1 { continue }
    running_time = 1 + rng.below((most + 1) / 2)
    deadline = running_time + rng.below(period * (1 + rng.below(3)))
    duties.push(Duty { name: "d{attempt}", period, deadline, running_time })
    room -= running_time * 24 / period
  }

  duties
}

// Returns a heavy duty whose last windows pass the end of a cycle of 24, and others that are urgent
// at its start. They compete for the first frames, which `tight_duties` seldom do.
pub fn wrapping_duties(seed: Int) -> List<Duty> {
  var rng = random.new(seed)
  period = [3, 6, 6, 8][rng.below(4)]
  running_time = period - 1 - rng.below(period / 3)
  var duties: List<Duty> = [
    Duty { name: "late", period, deadline: period + 1 + rng.below(period), running_time },
  ]
  for i in 0..1 + rng.below(2) {
    time = 1 + rng.below(4)
    urgent = Duty { name: "d{i}", period: 24, deadline: time + rng.below(8), running_time: time }
    duties.insert(rng.below(duties.size + 1), urgent)
  }

  duties
}

// Returns duties of either kind above, with an offset for most of them.
pub fn staggered_duties(seed: Int) -> List<Duty> {
  var rng = random.new(-1 - seed)
  duties = if seed % 2 == 0 { tight_duties(seed) } else { wrapping_duties(seed) }
  duties.map(duty => Duty { ..duty, offset: rng.below(duty.period) })
}

// Returns a few duties that share two periods, and follow each other in any order of listing.
pub fn linked_duties(seed: Int) -> List<Duty> {
  var rng = random.new(seed)
  periods = [[8, 12, 24][rng.below(3)], 24]
  var duties = List.filled_by(2 + rng.below(5), i => {
    period = periods[rng.below(2)]
    Duty {
      name: "d{i}",
      period,
      deadline: 2 * (1 + rng.below(period)) + rng.below(2) * rng.below(period),
      running_time: 1 + rng.below(period / 4),
      offset: rng.below(2) * rng.below(period),
    }
  })

  var order = positions(duties)
  rng.shuffle(edit order)
  for at, duty in order {
    for leader in order[..at] {
      if duties[leader].period == duties[duty].period and rng.below(3) > 0 {
        duties[duty].after.push(leader)
      }
    }

    rng.shuffle(edit duties[duty].after)
  }

  duties
}

// The first 120 seeds give duties with neither word, the next 60 have offsets, and the rest follow
// others too.
pub fn mixed_duties(seed: Int) -> List<Duty> {
  if seed >= 180 { return linked_duties(seed) }
  if seed >= 120 { return staggered_duties(seed) }
  if seed % 2 == 0 { tight_duties(seed) } else { wrapping_duties(seed) }
}

pub fn text_of(duties: [Duty]) -> Text {
  var text = ""
  for duty in duties {
    text.add("{duty.name} {duty.period} {duty.deadline} {duty.running_time}")
    if duty.offset > 0 { text.add(" offset {duty.offset}") }
    for leader in duty.after { text.add(" after {duties[leader].name}") }
    text.add("\n")
  }

  text
}

pub fn positions(duties: [Duty]) -> List<Size> { List.filled_by(duties.size, i => i) }

// The duties that this one follows, directly or through others.
pub fn followed_by(duties: [Duty], duty: Size) -> Set<Size> {
  var found = Set.of(duties[duty].after)
  for _ in duties {
    for leader in found.keys() { found.extend(duties[leader].after) }
  }

  found
}

// Repeatedly takes the first-listed duty that follows no duty still untaken.
pub fn ranked(duties: [Duty]) -> List<Size> {
  var taken = List<Size>()
  while positions(duties).find_where(
    duty => not taken.has(duty) and followed_by(duties, duty).all(other => taken.has(other))
  ) is some(next) {
    taken.push(next)
  }

  taken
}

// The first-listed duty with the latest release, among this one and those that it follows.
pub fn release_source(duties: [Duty], duty: Size) -> Size {
  leaders = followed_by(duties, duty)
  among = positions(duties).filter(other => other == duty or leaders.has(other))
  among.sorted_by(other => -duties[other].offset)[0]
}

// The first-listed duty with the earliest deadline, among this one and those that follow it.
pub fn deadline_source(duties: [Duty], duty: Size) -> Size {
  among = positions(duties).filter(other => other == duty or followed_by(duties, other).has(duty))
  among.sorted_by(other => duties[other].offset + duties[other].deadline)[0]
}

pub fn is_due_too_soon(duties: [Duty], duty: Size) -> Bool {
  duties[duty].offset + duties[duty].deadline <= duties[release_source(duties, duty)].offset
}

pub fn has_conflict(duties: [Duty]) -> Bool {
  positions(duties).any(duty => is_due_too_soon(duties, duty))
}

pub fn narrowed(duties: [Duty]) -> List<Duty> {
  positions(duties).map(duty => {
    (first, last) = (duties[release_source(duties, duty)], duties[deadline_source(duties, duty)])
    Duty {
      ..duties[duty],
      offset: first.offset,
      deadline: last.offset + last.deadline - first.offset,
    }
  })
}

// Whether a frame of the table lies wholly in a job's window, in this cycle or any later one.
pub fn may_use(duty: Duty, job: Int, cycle: Int, length: Int, frame: Int) -> Bool {
  release = duty.offset + job * duty.period
  for start in frame * length..release + duty.deadline by cycle {
    if start >= release and start + length <= release + duty.deadline { return true }
  }

  false
}

// Returns the work that can't be placed, by the library's maximum flow.
pub fn shortfall(duties: [Duty], cycle: Int, length: Int) -> Int {
  (source, sink) = (0, 1)
  frames = cycle / length
  var edges = List<(Int, Int)>(), capacities = List<u32>(), nodes = 2 + frames, work = 0
  for frame in 0..frames {
    edges.push((2 + frame, sink))
    capacities.push(u32(length))
  }

  for duty in duties {
    for job in 0..cycle / duty.period {
      edges.push((source, nodes))
      capacities.push(u32(duty.running_time))
      for frame in 0..frames {
        if not may_use(duty, job, cycle, length, frame) { continue }
        edges.push((nodes, 2 + frame))
        capacities.push(u32(length))
      }

      nodes += 1
      work += duty.running_time
    }
  }

  network = graph.Network.from_edges(nodes, edges) else panic("every edge joins two nodes")
  work - network.max_flow(source, sink, capacities).total
}

// Whether a controller can follow a table's text. It goes by README.md, a frame at a time, and uses
// neither the program's reader nor its checker.
pub fn works(duties: [Duty], text: Str) -> Bool {
  meets_deadlines(duties, text)
    and jobs_out_of_order(duties, text).is_empty()
    and jobs_too_early(duties, text).is_empty()
}

fn rows_in(text: Str) -> List<List<Str>> {
  text.lines().filter(line => not line.starts_with("#")).map(line => line.words().list())
}

// Whether every job gets its time inside its window.
pub fn meets_deadlines(duties: [Duty], text: Str) -> Bool {
  rows = rows_in(text)
  [["cycle", cycle_word], ["frame", frame_word], ..] = rows else return false
  (cycle, length) = (number(cycle_word), number(frame_word))
  var loads = List.filled(cycle / length, 0)
  var given = duties.map(duty => List.filled(cycle / duty.period, 0))
  for row in rows[2..] {
    position = duties.find_where(duty => duty.name == row[1]) else return false
    (duty, job, time) = (duties[position], number(row[2]), number(row[3]))
    for frame in numbers(row[0]) {
      start = frame * length + if row.get(4) == "carried" { cycle } else { 0 }
      if frame >= loads.size or job >= given[position].size { return false }
      release = duty.offset + job * duty.period
      if start < release or start + length > release + duty.deadline { return false }

      loads[frame] += time
      given[position][job] += time
    }
  }

  loads.all(load => load <= length)
    and every position, duty in duties { given[position].all(time => time == duty.running_time) }
}

// A job ran in this frame while another was unfinished, which was released `cycles_back` before.
pub data JobOutOfOrder { name: Text, job: Int, frame: Int, unfinished: Int, cycles_back: Int }

// Runs a table that meets its deadlines for four cycles, and notes each time that a job runs before
// an earlier job of its duty has finished.
pub fn jobs_out_of_order(duties: [Duty], text: Str) -> List<JobOutOfOrder> {
  rows = rows_in(text)
  (cycle, length) = (number(rows[0][1]), number(rows[1][1]))
  var left = duties.map(duty => List.filled(4 * cycle / duty.period, Int(duty.running_time)))
  var found = List<JobOutOfOrder>()
  for step in 0..4 * cycle / length {
    (lap, frame) = (step / (cycle / length), step % (cycle / length))
    for row in rows[2..] {
      released_in = if row.get(4) == "carried" { lap - 1 } else { lap }
      if released_in < 0 or not numbers(row[0]).has(frame) { continue }
      position = duties.find_where(duty => duty.name == row[1]) else panic("there's no such duty")
      (jobs, job) = (cycle / duties[position].period, number(row[2]))
      for earlier in 0..released_in * jobs + job {
        if left[position][earlier] == 0 { continue }
        (unfinished, cycles_back) = (earlier % jobs, released_in - earlier / jobs)
        found.push(JobOutOfOrder { name: row[1], job, frame, unfinished, cycles_back })
      }

      left[position][released_in * jobs + job] -= number(row[3])
    }
  }

  found
}

// A job ran in this frame, by this row of the table, while that of a leader was unfinished.
pub data JobTooEarly { row: Int, name: Text, job: Int, frame: Int, leader: Text }

// Runs a table that meets its deadlines for three cycles, and notes each time that a job runs
// before one that its `after`s name has finished.
pub fn jobs_too_early(duties: [Duty], text: Str) -> List<JobTooEarly> {
  rows = rows_in(text)
  frames = number(rows[0][1]) / number(rows[1][1])
  var given = Map<(Text, Int, Int), Int>(), found = List<JobTooEarly>()
  for step in 0..3 * frames {
    (lap, frame) = (step / frames, step % frames)
    for at, row in rows[2..] {
      released_in = if row.get(4) == "carried" { lap - 1 } else { lap }
      if released_in < 0 or not numbers(row[0]).has(frame) { continue }
      duty = duties.first_where(each => each.name == row[1]) else panic("there's no such duty")
      job = number(row[2])
      for leader in duty.after.map(position => duties[position]) {
        if given.get((leader.name, released_in, job)) != leader.running_time {
          found.push(JobTooEarly { row: at, name: duty.name, job, frame, leader: leader.name })
        }
      }

      given.get_or_insert((duty.name, released_in, job), 0) += number(row[3])
    }
  }

  found
}

pub fn number(word: Str) -> Int { word.to_int() else panic("{word} isn't a number") }

// Reads "3" or "3-5".
pub fn numbers(word: Str) -> List<Int> {
  (first, last) = word.cut('-')
  List.filled_by(number(last else first) - number(first) + 1, i => number(first) + i)
}
