import random
import ./duties { cycle_of, max_ticks, parse }
import ./mills { SmallMill }
import ./plain

fn Search.found(self) -> Table? {
  if @last is :fits(plan) { plan } else { none }
}

fn search_among(duties: [Duty], cycle: Ticks) -> Search {
  workload = Workload(duties)
  search(workload, Network(workload, cycle))
}

// Returns none if a duty is due too soon, or no length works.
pub fn table_for(duties: [Duty], cycle: Ticks) -> Table? {
  outcome = search_among(duties, cycle) catch _ { return none }
  outcome.found()
}

fn search_for(text: Str) -> Search {
  mill = parse(text)
  search_among(mill, cycle_of(mill))
}

test "a textbook case, whose long job has to be sliced" {
  outcome = search_for("a 4 4 1\nb 5 7 2\nc 20 20 5")
  expect outcome.found()?.frame == 4
  expect outcome.rejected.map(stretch => stretch.frame) == [20, 10, 5]
}

test "a length can work although a shorter one doesn't" {
  mill = Workload(parse("a 6 6 5\nb 12 12 1"))
  network = Network(mill, 12)
  expect try_length(mill, network, 6) is :fits(_)
  expect try_length(mill, network, 4) is :rejected(_)
}

test "a tie goes to the duty that's listed first, even against a job from the cycle before" {
  // Job 2 of `late` is released at 8 and due at 18, when the next cycle's `early` is due too.
  (early, late) = ("early 12 6 1", "late 4 10 1")
  expect search_for("{early}\n{late}").found()?.entries[0]
    == Entry { first: 0, last: 0, duty: 0, job: 0, time: 1 }
  expect search_for("{late}\n{early}").found()?.entries[0]
    == Entry { first: 0, last: 0, duty: 0, job: 2, time: 1, is_carried: true }
}

test "a trillion frames take only a few entries" {
  plan =
    search_for("alarm 1000000000000 1 1\nsteam 1000000000000 1000000000000 999999999999").found()
  expect plan?.entries == [
    Entry { first: 0, last: 0, duty: 0, job: 0, time: 1 },
    Entry { first: 1, last: 999_999_999_999, duty: 1, job: 0, time: 1 },
  ]
}

test "the largest times don't overflow" {
  times = [1, max_ticks / 2 - 1, max_ticks]
  a = Duty { name: "a", period: max_ticks / 2, deadline: each(times), running_time: each(times) }
  b = Duty {
    name: "b",
    period: max_ticks,
    deadline: each(times),
    running_time: each(times),
    offset: each(0, max_ticks - 1),
  }

  workload = Workload([a, b])
  network = Network(workload, max_ticks)
  for length in [1, max_ticks / 5, max_ticks / 2, max_ticks] {
    attempt = try_length(workload, network, length)
    if length == 1 and a.running_time + b.running_time == 2 {
      expect (attempt is :fits(_)) == (a.deadline + b.deadline > 2 or b.offset > 0)
    }
  }
}

// Runs the table as a controller would, a tick at a time for three cycles. Each job of the first
// two has to get its time inside its window, and finish before the next job of its duty starts.
// None may run while a more urgent one is waiting, or before those that it follows have finished.
fn expect_good_run(duties: [Duty], plan: Table) {
  (narrowed, order) = (plain.narrowed(duties), plain.ranked(duties))
  var done = List.filled(duties.size, 0)
  for frame in 0..3 * plan.cycle / plan.frame {
    (lap, number) = (frame * plan.frame / plan.cycle, frame % (plan.cycle / plan.frame))
    var now = frame * plan.frame
    for entry in plan.entries.filter(entry => entry.first <= number <= entry.last) {
      duty = duties[entry.duty]
      job = (lap - Int(entry.is_carried)) * plan.cycle / duty.period + entry.job
      if job < 0 { continue }
      released = duty.offset + job * duty.period
      for leader in plain.followed_by(duties, entry.duty) {
        expect done[leader] >= (job + 1) * duties[leader].running_time
      }

      due = narrowed[entry.duty].offset + job * duty.period + narrowed[entry.duty].deadline
      for rank, position in order {
        other = narrowed[position]
        release = other.offset + done[position] / other.running_time * other.period
        expect release > frame * plan.frame
          or (due, order.find(entry.duty) else panic("it has no rank"))
            <= (release + other.deadline, rank)
      }

      for _ in 0..entry.time {
        expect done[entry.duty] / duty.running_time == job
        expect released <= now < released + duty.deadline
        done[entry.duty] += 1
        now += 1
      }
    }

    expect now <= (frame + 1) * plan.frame
  }

  for i, duty in duties {
    expect done[i] >= 2 * plan.cycle / duty.period * duty.running_time
  }
}

fn expect_longest_frames(duties: [Duty]) {
  cycle = cycle_of(duties)
  longest = mills.frame_lengths.first_where(
    length => cycle % length == 0 and plain.shortfall(plain.narrowed(duties), cycle, length) == 0
  )
  found = search_among(duties, cycle).found()
  expect found?.frame == longest
  if found is some(plan) { expect_good_run(duties, plan) }
}

test "the table has the longest frames that can work, and runs well" (mill: SmallMill) {
  expect_longest_frames(mills.duties_of(mill))
}

test "the table has the longest frames and runs well when the cycle is nearly full" {
  for seed in 0..3000 { expect_longest_frames(mills.tight_duties(seed)) }
}

test "the table has the longest frames and runs well when windows wrap" {
  for seed in 0..600 { expect_longest_frames(mills.wrapping_duties(seed)) }
}

test "the table has the longest frames and runs well with offsets" {
  for seed in 0..1500 { expect_longest_frames(mills.staggered_duties(seed)) }
}

test "the table has the longest frames and runs well when duties follow others" {
  for seed in 0..1500 {
    mill = mills.linked_duties(seed)
    if not plain.has_conflict(mill) { expect_longest_frames(mill) }
  }
}

// Returns duties that nearly fill a cycle with many divisors, and have a few hundred jobs.
fn medium_mill(seed: Int) -> List<Duty> {
  var rng = random.new(seed)
  periods = [20, 24, 30, 35, 42, 56, 60, 70, 105, 120, 168, 280, 840]
  List.filled_by(10, i => {
    period = periods[rng.below(periods.size)]
    running_time = period / 12 + rng.below(period / 20 + 1)
    Duty { name: "d{i}", period, deadline: period / 4 + rng.below(period * 5 / 4), running_time }
  })
}

test "on larger mills, each length's verdict and shortfall are the library's" {
  var fitted = 0, refused = 0
  for seed in 0..40 {
    mill = medium_mill(seed)
    cycle = cycle_of(mill)
    workload = Workload(mill)
    network = Network(workload, cycle)
    var longest: Int? = none
    for length in 1..=cycle {
      if cycle % length != 0 { continue }
      shortfall = plain.shortfall(mill, cycle, length)
      match try_length(workload, network, length) {
        :fits(_) => expect shortfall == 0
        :rejected(rejection) => expect shortfall == rejection.shortfall
      }

      if shortfall == 0 { longest = length }
    }

    expect search(workload, network).found()?.frame == longest
    if longest is none { refused += 1 } else { fitted += 1 }
  }

  expect fitted >= 5 and refused >= 5
}

// This has 6,720 divisors.
const divisible_cycle = 963_761_198_400

// Mills in which thousands of lengths fail, and no one overload explains them all.
type NarrowMill = staged(shrink: Thousandths) | sliding(pair: Neighbors, lateness: Lateness)
type Thousandths = Int where 800 <= it <= 1000
type Neighbors = Int where it is 714 | 1728 | 2079  // It divides the cycle, and so does the next.
type Lateness = Int where -8 <= it <= 8

fn NarrowMill.duties(self) -> List<Duty> {
  match self {
    // Each stage is due just after the one before, with `shrink` thousandths of its time to spare.
    :staged(shrink) => {
      period = divisible_cycle / 40
      running_time = period / 100
      var spare = running_time
      var stages: List<Duty> = [
        Duty { name: "report", period: divisible_cycle, deadline: period, running_time: 1 },
      ]
      for stage in 1..=60 {
        deadline = stage * running_time + spare
        stages.push(Duty { name: "d{stage}", period, deadline, running_time })
        spare = spare * shrink / 1000
      }

      stages
    }

    // Two duties fill the cycle. Their deadlines draw together with each job, and may collide.
    :sliding(pair, lateness) => {
      (a, b) = (divisible_cycle / pair, divisible_cycle / (pair + 1))
      [
        Duty {
          name: "a",
          period: a,
          deadline: a + a / 4 + lateness * (a - b),
          running_time: a / 2,
        },
        Duty { name: "b", period: b, deadline: b - b / 4, running_time: b / 2 },
      ]
    }
  }
}

// A flow takes several steps for each job, so their number decides how long a search takes.
fn search_with_few_flows(mill: [Duty]) -> Search {
  tested claim Network.max_flow.calls.size <= 100

  search_among(mill, divisible_cycle)
}

test "thousands of lengths are rejected by a few flows" (mill: NarrowMill) {
  expect search_with_few_flows(mill.duties()).rejected.size >= 500
}
