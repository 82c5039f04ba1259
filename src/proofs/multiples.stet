// Why dividing by the greatest common divisor gives the least common multiple.
part of duties

proof fn one_more_period(duties: [Duty], at: Int, cycle: Ticks, factor: Int) {
  require 0 <= at < duties.size, is_common_multiple(duties[..at], cycle)
  require factor == duties[at].period / cycle.gcd(duties[at].period)
  claim factor >= 1 and is_common_multiple(duties[..at + 1], cycle * factor)
  claim every length in 1..=max_ticks {
    if length % cycle == 0 and length % duties[at].period == 0 {
      length % (cycle * factor) == 0 and cycle * factor <= length
    }
  }

  period = duties[at].period

  prove every length in 1..=max_ticks {
    if length % cycle == 0 and length % period == 0 {
      length % (cycle * factor) == 0 and cycle * factor <= length
    }
  } by {
    divides_common_multiples(cycle, period, factor, length)
  }
}

proof fn divides_common_multiples(a: Ticks, b: Ticks, factor: Int, length: Int) {
  require factor >= 1, b == factor * a.gcd(b), length >= 1, length % a == 0, length % b == 0
  claim length % (a * factor) == 0 and a * factor <= length

  common = a.gcd(b)
  (x, y) = bezout(a, b)
  combination = a * x + b * y
  prove combination <= a
  scale = common / combination
  times = (length / b * x + length / a * y) * scale

  // Writing `common` in terms of a and b shows that a * b divides length * common.
  prove length * common == times * a * b
  division_is_unique(length, a * factor, times, 0)
}

// Euclid's algorithm finds x and y such that a * x + b * y divides both a and b.
spec fn bezout(a: Int, b: Int) -> (Int, Int) {
  require a >= 1, b >= 0
  decreases b
  claim a * result.0 + b * result.1 >= 1
  claim a % (a * result.0 + b * result.1) == 0 and b % (a * result.0 + b * result.1) == 0

  if b == 0 { return (1, 0) }
  (x, y) = bezout(b, a % b)
  spec divisor = b * x + a % b * y
  prove a * y + b * (x - a / b * y) == divisor
  proof division_is_unique(a, divisor, a / b * (b / divisor) + a % b / divisor, 0)
  (y, x - a / b * y)
}
