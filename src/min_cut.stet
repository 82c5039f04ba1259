// Finds the frames that keep a maximum flow from placing all the work.
//
// Start from the window of a job that was left short. Its frames are full, or the flow could grow.
// So are those of every job that has work in them, or that job could make room, and so on. Where
// this search ends is one side of a minimum cut.
import ./duties { Ticks }
import ./flow { Flow, Network }
import ./overload { Stretch }

// The time from the first release to the last deadline of some jobs. It may pass either end of the
// cycle. It isn't rounded to frames, so it can be tried with another frame length too.
pub data Span { release: Int, deadline: Int }

// Returns the whole frames in the span.
pub fn Span.frames(self, cycle: Ticks, frame: Ticks) -> Stretch {
  claim result.cycle == cycle and result.frame == frame

  start = @release.round_up(frame)
  length = max(@deadline.round_down(frame) - start, 0)
  if length >= cycle {
    return Stretch { cycle, frame, first: 0, count: cycle / frame }
  }

  Stretch { cycle, frame, first: start.floor_mod(cycle) / frame, count: length / frame }
}

// Returns none if all the work was placed.
pub fn bottleneck(network: Network, poured: Flow) -> Span? {
  short = network.parts[try poured.unplaced.find_where(work => work > 0)]
  var span = Span { release: short.release, deadline: short.deadline }

  // The search has visited the runs at the positions `left..right`.
  var left = first_run_after(network, poured, short.opens(poured.frame)), right = left
  loop {
    start = span.release.round_up(poured.frame)
    end = span.deadline.round_down(poured.frame)
    if end <= start { return span }
    if end - start >= network.cycle { return Span { release: 0, deadline: network.cycle } }

    var reached = repeated_run(network, poured, right)
    if reached.start < end {
      right += 1
    } else {
      reached = repeated_run(network, poured, left - 1)
      if reached.end <= start { return span }
      left -= 1
    }

    span.release = min(span.release, reached.window.release)
    span.deadline = max(span.deadline, reached.window.deadline)
  }
}

// The times of a run, and its job's window.
data RepeatedRun { start: Int, end: Int, window: Span }

// The runs repeat in every cycle, so a position may be before the first or after the last.
fn repeated_run(network: Network, poured: Flow, position: Int) -> RepeatedRun {
  run = poured.runs[position.floor_mod(poured.runs.size)]
  part = network.parts[run.part]
  shift = position.floor_div(poured.runs.size) * network.cycle
  window = Span { release: part.release + shift, deadline: part.deadline + shift }
  RepeatedRun { start: run.start + shift, end: run.end + shift, window }
}

// Returns the position of the first repeated run that ends after `time`.
fn first_run_after(network: Network, poured: Flow, time: Int) -> Int {
  within_cycle = poured.runs.partition_point(run => run.end <= time.floor_mod(network.cycle))
  time.floor_div(network.cycle) * poured.runs.size + within_cycle
}
