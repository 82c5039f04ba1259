// Small mills for tests to try. Each has a cycle that divides 24.
import random
import ./duties { Duty }
import ./plain

pub const frame_lengths = [24, 12, 8, 6, 4, 3, 2, 1]

// Each of these periods divides 24.
pub type Period = Int where it is 1 | 2 | 3 | 4 | 6 | 8 | 12 | 24
pub type Deadline = Int where 1 <= it <= 60
pub type RunningTime = Int where 1 <= it <= 12
pub data SmallDuty { period: Period, deadline: Deadline, running_time: RunningTime, offset: u8 }
pub type SmallMill = List<SmallDuty> where 1 <= it.size <= 5

pub fn duties_of(mill: [SmallDuty]) -> List<Duty> {
  List.filled_by(mill.size, i => {
    SmallDuty { period, deadline, running_time, offset } = mill[i]
    Duty { name: "d{i}", period, deadline, running_time, offset: Int(offset) % period }
  })
}

// Returns duties that nearly fill a cycle of 24, or just overfill it. Generated ones seldom do.
pub fn tight_duties(seed: Int) -> List<Duty> {
  var rng = random.new(seed), duties = List<Duty>(), room = 20 + rng.below(7)
  for attempt in 0..8 {
    period = frame_lengths[rng.below(7)]
    most = min(period, room * period / 24)
    if most < 1 { continue }
    running_time = 1 + rng.below((most + 1) / 2)
    deadline = running_time + rng.below(period * (1 + rng.below(3)))
    duties.push(Duty { name: "d{attempt}", period, deadline, running_time })
    room -= running_time * 24 / period
  }

  duties
}

// Returns a heavy duty whose last windows pass the end of a cycle of 24, and others that are urgent
// at its start. They compete for the first frames, which `tight_duties` seldom do.
pub fn wrapping_duties(seed: Int) -> List<Duty> {
  var rng = random.new(seed)
  period = [3, 6, 6, 8][rng.below(4)]
  running_time = period - 1 - rng.below(period / 3)
  var duties: List<Duty> = [
    Duty { name: "late", period, deadline: period + 1 + rng.below(period), running_time },
  ]
  for i in 0..1 + rng.below(2) {
    time = 1 + rng.below(4)
    urgent = Duty { name: "d{i}", period: 24, deadline: time + rng.below(8), running_time: time }
    duties.insert(rng.below(duties.size + 1), urgent)
  }

  duties
}

// Returns duties of either kind above, which have no offset and no `after`.
fn unstaggered_duties(seed: Int) -> List<Duty> {
  if seed % 2 == 0 { tight_duties(seed) } else { wrapping_duties(seed) }
}

// Returns such duties with an offset for most of them.
pub fn staggered_duties(seed: Int) -> List<Duty> {
  var rng = random.new(-1 - seed)
  unstaggered_duties(seed).map(duty => Duty { ..duty, offset: rng.below(duty.period) })
}

// Returns a few duties that share two periods, and follow each other in any order of listing.
pub fn linked_duties(seed: Int) -> List<Duty> {
  var rng = random.new(seed)
  periods = [[8, 12, 24][rng.below(3)], 24]
  var duties = List.filled_by(2 + rng.below(5), i => {
    period = periods[rng.below(2)]
    Duty {
      name: "d{i}",
      period,
      deadline: 2 * (1 + rng.below(period)) + rng.below(2) * rng.below(period),
      running_time: 1 + rng.below(period / 4),
      offset: rng.below(2) * rng.below(period),
    }
  })

  var order = plain.positions(duties)
  rng.shuffle(edit order)
  for at, duty in order {
    for leader in order[..at] {
      if duties[leader].period == duties[duty].period and rng.below(3) > 0 {
        duties[duty].after.push(leader)
      }
    }

    rng.shuffle(edit duties[duty].after)
  }

  duties
}

// Returns this many mills of each kind. Each has its position in the list as its seed.
pub fn mixed(unstaggered: Size, staggered: Size, linked: Size) -> List<List<Duty>> {
  var all = List<List<Duty>>()
  for _ in 0..unstaggered { all.push(unstaggered_duties(all.size)) }
  for _ in 0..staggered { all.push(staggered_duties(all.size)) }
  for _ in 0..linked { all.push(linked_duties(all.size)) }
  all
}

pub fn text_of(duties: [Duty]) -> Text {
  var text = ""
  for duty in duties {
    text.add("{duty.name} {duty.period} {duty.deadline} {duty.running_time}")
    if duty.offset > 0 { text.add(" offset {duty.offset}") }
    for leader in duty.after { text.add(" after {duties[leader].name}") }
    text.add("\n")
  }

  text
}
