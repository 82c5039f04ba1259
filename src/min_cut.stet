// Finds the frames that keep a maximum flow from placing all the work.
//
// Start from the window of a job that was left short. Its frames are full, or the flow could grow.
// So are those of every job that has work in them, or that job could make room, and so on. Where
// this search ends is one side of a minimum cut.
import ./flow { Flow, Network }
import ./overload { Stretch }

// Returns none if all the work was placed.
pub fn bottleneck(network: Network, poured: Flow) -> Stretch? {
  claim if result is some(stretch) {
    stretch.cycle == network.cycle and stretch.frame == poured.frame
  }

  short = network.parts[try poured.unplaced.find_where(work => work > 0)]
  (cycle, frame) = (network.cycle, poured.frame)

  // The search covers the times `start..end`, which may pass either end of the cycle.
  var start = short.opens(frame).floor_mod(cycle)
  var end = start + max(short.closes(frame) - short.opens(frame), 0)

  // It has visited the runs at the positions `left..right`.
  var left = poured.runs.partition_point(run => run.end <= start), right = left
  while start < end < start + cycle {
    var reached = repeated_run(network, poured, right)
    if reached.start < end {
      right += 1
    } else {
      reached = repeated_run(network, poured, left - 1)
      if reached.end <= start { break }
      left -= 1
    }

    start = min(start, reached.opens)
    end = max(end, reached.closes)
  }

  if end - start >= cycle {
    return Stretch { cycle, frame, first: 0, count: cycle / frame }
  }

  Stretch { cycle, frame, first: start.floor_mod(cycle) / frame, count: (end - start) / frame }
}

// The times of a run, and of its job's window.
data RepeatedRun { start: Int, end: Int, opens: Int, closes: Int }

// The runs repeat in every cycle, so a position may be before the first or after the last.
fn repeated_run(network: Network, poured: Flow, position: Int) -> RepeatedRun {
  run = poured.runs[position.floor_mod(poured.runs.size)]
  part = network.parts[run.part]
  shift = position.floor_div(poured.runs.size) * network.cycle

  RepeatedRun {
    start: run.start + shift,
    end: run.end + shift,
    opens: part.opens(poured.frame) + shift,
    closes: part.closes(poured.frame) + shift,
  }
}
