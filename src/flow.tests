import ./duties { parse }
import ./mills { SmallMill }
import ./plain

test "work goes to the job that's due first, and is sliced where a more urgent one arrives" {
  network = Network(Workload(parse("fast 4 4 1\nslow 8 8 5")), 8)
  runs = network.max_flow(2).runs.map(run => (network.parts[run.part].duty, run.start, run.end))
  expect runs == [(0, 0, 1), (1, 1, 4), (0, 4, 5), (1, 5, 7)]
}

test "work that's left at the end of the cycle is carried to its start" {
  // Job 2 of `late` is released at 8, in the middle of the last frame.
  network = Network(Workload(parse("late 4 10 3")), 12)
  flow = network.max_flow(6)
  expect flow.shortfall() == 0
  expect flow.runs[0] is Run { start: 0, end: 3, .. }
  expect network.parts[flow.runs[0].part] == Part { duty: 0, job: 2, release: -4, deadline: 6 }
}

// Checks that the runs are a flow of the spec's network, and that no flow is larger.
fn expect_maximum_flows(duties: [Duty]) {
  network = Network(Workload(duties), 24)
  for length in mills.frame_lengths {
    flow = network.max_flow(length)
    var given = Map<(u32, u32), Int>(), now = 0
    for run in flow.runs {
      Part { duty, job, .. } = network.parts[run.part]
      expect now <= run.start < run.end <= 24
      now = run.end
      for tick in run.start..run.end {
        expect plain.may_use(duties[duty], job, 24, length, tick / length)
        given.increment((duty, job))
      }

      expect (given.get((duty, job)) else 0) <= duties[duty].running_time
    }

    work = duties.sum(duty => 24 / duty.period * duty.running_time)
    expect flow.shortfall() == work - given.values().sum()
    expect flow.shortfall() == plain.shortfall(duties, 24, length)
  }
}

test "the flow is as large as the library's" (mill: SmallMill) {
  expect_maximum_flows(mills.duties_of(mill))
}

test "the flow is as large as the library's when the cycle is nearly full" {
  for seed in 0..1500 { expect_maximum_flows(mills.tight_duties(seed)) }
}

test "the flow is as large as the library's when windows wrap" {
  for seed in 0..600 { expect_maximum_flows(mills.wrapping_duties(seed)) }
}

test "the flow is as large as the library's with offsets" {
  for seed in 0..1000 { expect_maximum_flows(mills.staggered_duties(seed)) }
}
