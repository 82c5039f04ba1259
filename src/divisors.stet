// The lengths that divide a cycle.
import ./duties { Ticks }

// Divisors come in pairs, so only the smaller of each is searched for.
pub fn largest_first(cycle: Ticks) -> List<Ticks> {
  claim every length in 1..=cycle { result.has(length) == (cycle % length == 0) }
  claim every i in 0..result.size {
    every j in 0..i { result[j] > result[i] }
  }

  var large = List<Ticks>(), small = List<Ticks>(), length = 1
  while length * length <= cycle {
    invariant every d in small { cycle % d == 0 and d < length and d * d < cycle }
    invariant every d in large { cycle % d == 0 and cycle / d < length and d * d >= cycle }
    invariant every d in 1..length {
      if cycle % d == 0 and d * d < cycle { small.has(d) }
    }

    invariant every d in 1..length {
      if cycle % d == 0 { large.has(cycle / d) }
    }

    invariant every i in 0..small.size {
      every j in 0..i { small[j] < small[i] }
    }

    invariant every i in 0..large.size {
      every j in 0..i { large[j] > large[i] }
    }

    if cycle % length == 0 {
      large.push(cycle / length)
      if length * length < cycle { small.push(length) }
    }

    length += 1
  }

  prove every d in 1..=cycle {
    if cycle % d == 0 { small.has(d) or large.has(d) }
  } by {
    pairs_up(cycle, d)
  }

  large + small.reversed()
}

proof fn pairs_up(cycle: Int, d: Int) {
  require cycle >= 1, d >= 1, cycle % d == 0
  claim cycle / d >= 1 and cycle % (cycle / d) == 0 and cycle / (cycle / d) == d
  claim (d * d <= cycle) == ((cycle / d) * (cycle / d) >= cycle)
  claim (d * d >= cycle) == ((cycle / d) * (cycle / d) <= cycle)
}

expect largest_first(1) == [1]
expect largest_first(7) == [7, 1]
expect largest_first(36) == [36, 18, 12, 9, 6, 4, 3, 2, 1]
