import random
import ./duties { parse }
import ./plain

test "a duty is taken as soon as it's the first listed that's ready" {
  mill = parse("a 8 8 1 after c\nb 8 8 1\nc 8 8 1 after d after d\nd 8 8 1\ne 8 8 1")
  expect rank(mill) == [1, 3, 2, 0, 4]
}

// Returns duties that name each other at random, so about half of these mills have a circle.
fn tangled(seed: Int) -> List<Duty> {
  var rng = random.new(seed)
  size = 1 + rng.below(8)
  var mill =
    List.filled_by(size, i => Duty { name: "d{i}", period: 1, deadline: 1, running_time: 1 })
  for _ in 0..rng.below(size + 2) { mill[rng.below(size)].after.push(rng.below(size)) }
  mill
}

test "the ranking, or else the duty that follows itself, is the one that a slow search finds" {
  var ranked = 0, circular = 0
  for seed in 0..2000 {
    mill = tangled(seed)
    first = plain.positions(mill).first_where(duty => plain.followed_by(mill, duty).has(duty))
    expect first_to_follow_itself(mill) == first
    if first is none {
      expect rank(mill) == plain.ranked(mill)
      ranked += 1
    } else {
      expect rank(mill) is none
      circular += 1
    }
  }

  expect ranked >= 500 and circular >= 500
}
