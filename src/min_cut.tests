import ./duties { Duty, parse }
import ./mills { SmallMill }
import ./narrowing { Workload }
import ./plain

// Returns the first frame of the bottleneck, and how many frames it has.
fn frames_found(text: Str, cycle: Int, length: Int) -> (Int, Int)? {
  network = Network(Workload(parse(text)), cycle)
  stretch = (try bottleneck(network, network.max_flow(length))).frames(cycle, length)
  (stretch.first, stretch.count)
}

test "the bottleneck is only as long as the overload" {
  expect frames_found("a 12 2 2\nb 12 4 2\nfree 12 12 1", 12, 2) is none
  expect frames_found("a 12 2 2\nb 12 4 3\nfree 12 12 1", 12, 2) == (0, 2)
  expect frames_found("a 6 5 1", 12, 4) == (2, 0)
  expect frames_found("a 4 4 3\nb 12 12 4", 12, 2) == (0, 6)
}

test "a bottleneck may pass the end of the cycle" {
  // Job 3 of a is released at 18, so it has only frame 5 and then frame 0, which b needs too.
  expect frames_found("a 6 10 5\nb 24 4 4", 24, 4) == (5, 2)
}

fn expect_true_bottlenecks(duties: [Duty]) {
  network = Network(Workload(duties), 24)
  for length in mills.frame_lengths {
    found = bottleneck(network, network.max_flow(length))
    expect (found is none) == (plain.shortfall(duties, 24, length) == 0)
    if found is some(span) { expect span.frames(24, length).is_overloaded(duties) }
  }
}

test "whenever work can't fit, the bottleneck is overloaded" (mill: SmallMill) {
  expect_true_bottlenecks(mills.duties_of(mill))
}

test "work that can't fit has an overloaded bottleneck when the cycle is nearly full" {
  for seed in 0..1500 { expect_true_bottlenecks(mills.tight_duties(seed)) }
}

test "work that can't fit has an overloaded bottleneck when windows wrap" {
  for seed in 0..600 { expect_true_bottlenecks(mills.wrapping_duties(seed)) }
}

test "work that can't fit has an overloaded bottleneck with offsets" {
  for seed in 0..1000 { expect_true_bottlenecks(mills.staggered_duties(seed)) }
}
