fn duties_with(periods: [Int]) -> List<Duty> {
  periods.map(period => Duty { name: "d", period, deadline: 1, running_time: 1 })
}

fn find_among(periods: [Int]) -> OddPeriod? {
  mill = duties_with(periods)
  find(mill, cycle_of(mill))
}

test "a period goes with every duty that has it, and the first of them is named" {
  expect find_among([4, 7, 2, 7]) == OddPeriod { duty: 1, cycle_without: 4 }
}

test "the odd period needn't be the longest, or share no factor with the others" {
  expect find_among([100, 7, 50]) == OddPeriod { duty: 1, cycle_without: 100 }
  expect find_among([2, 4, 3, 9, 6]) == OddPeriod { duty: 3, cycle_without: 12 }
}

test "no period is odd if the others keep the cycle as long, or there are no others" {
  expect find_among([6, 10, 15]) is none
  expect find_among([5, 5]) is none
}

type SmallPeriod = Int where 1 <= it <= 12
type SmallPeriods = List<SmallPeriod> where 1 <= it.size <= 6

fn first_common_end(periods: [SmallPeriod]) -> Int {
  var time = 1
  while periods.any(period => time % period != 0) { time += 1 }
  time
}

test "it's the one that trying every removal finds" (periods: SmallPeriods) {
  var expected: OddPeriod? = none, shortest = first_common_end(periods)
  for duty, period in periods {
    others = periods.filter(other => other != period)
    if not others.is_empty() and first_common_end(others) < shortest {
      shortest = first_common_end(others)
      expected = OddPeriod { duty, cycle_without: shortest }
    }
  }

  expect find_among(periods.map(period => Int(period))) == expected
}
