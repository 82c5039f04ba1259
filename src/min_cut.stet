// Finds the frames that keep a maximum flow from placing all the work.
//
// Start from the window of a job that was left short. Its frames are full, or the flow could grow.
// So are those of every job that has work in them, or that job could make room, and so on. Where
// this search ends is one side of a minimum cut.
import ./duties { Duty, Ticks, max_ticks }
import ./flow { Flow, Network, Part, closes_at, opens_at }
import ./overload { Stretch }
import ./ticks

part proofs/repeating, proofs/cut, proofs/demand

// The search looks at most two cycles away, and a window adds up to one cycle and one deadline.
pub type Time = Int where -3 * max_ticks <= it <= 4 * max_ticks

// The time from the first release to the last deadline of some jobs. It may pass either end of the
// cycle. It isn't rounded to frames, so it can be tried with another frame length too.
pub data Span { release: Time, deadline: Time }

// Returns the whole frames in the span.
pub fn Span.frames(self, cycle: Ticks, frame: Ticks) -> Stretch {
  require cycle % frame == 0
  claim never panics
  claim result.cycle == cycle and result.frame == frame
  claim are_frames_of(self, result)

  start = @release.round_up(frame)
  length = max(@deadline.round_down(frame) - start, 0)
  proof span_has_whole_frames(self, cycle, frame, start, length)
  if length >= cycle {
    return Stretch { cycle, frame, first: 0, count: cycle / frame }
  }

  Stretch { cycle, frame, first: start.floor_mod(cycle) / frame, count: length / frame }
}

// Returns none if all the work was placed.
pub fn bottleneck(network: Network, poured: Flow) -> Span? {
  proved require network.pours(poured)
  claim never panics
  claim terminates
  claim (result is none) == every work in poured.unplaced { work == 0 }
  claim if result is some(span) { is_cut(network, poured, span) }

  first_short = try poured.unplaced.find_where(work => work > 0)
  short = network.parts[first_short]
  var span = Span { release: short.release, deadline: short.deadline }
  proof short_window_is_full(network, poured, first_short)

  // The search has visited the runs at the positions `left..right`.
  proof flow.opens_by(short.release, poured.frame, network.cycle)
  var left = first_run_after(network, poured, short.opens(poured.frame)), right = left
  spec origin = left
  loop {
    invariant -poured.runs.size <= left <= origin <= right <= 2 * poured.runs.size
    invariant span.release <= short.release and short.deadline <= span.deadline
    invariant is_full(network, poured, span)
    invariant holds_windows(network, poured, span, left, right)
    invariant opens_at(short.release, poured.frame) < closes_at(span.deadline, poured.frame)
      or span == Span { release: short.release, deadline: short.deadline }
    decreases 3 * poured.runs.size - (right - left)

    start = span.release.round_up(poured.frame)
    end = span.deadline.round_down(poured.frame)
    prove start == opens_at(span.release, poured.frame)
      and end == closes_at(span.deadline, poured.frame)
    if end <= start { return span }
    if end - start >= network.cycle {
      proof whole_cycle_is_cut(network, poured, span, first_short)
      return Span { release: 0, deadline: network.cycle }
    }

    proof search_stays_in_span(network, poured, span, short.release, origin, left, right)
    proof stays_near(network, poured, left - 1)
    proof stays_near(network, poured, right)
    var reached = repeated_run(network, poured, right)
    if reached.start < end {
      proof still_full(network, poured, span, right)
      right += 1
    } else {
      reached = repeated_run(network, poured, left - 1)
      if reached.end <= start {
        proof search_ends_at_cut(network, poured, span, first_short, left, right)
        return span
      }

      proof still_full(network, poured, span, left - 1)
      left -= 1
    }

    proof flow.closes_by(max(span.deadline, reached.window.deadline), poured.frame, end)
    span.release = min(span.release, reached.window.release)
    span.deadline = max(span.deadline, reached.window.deadline)
  }
}

// The times of a run, and its job's window.
data RepeatedRun { start: Int, end: Int, window: Span }

// The runs repeat in every cycle, so a position may be before the first or after the last.
fn repeated_run(network: Network, poured: Flow, position: Int) -> RepeatedRun {
  proved require network.pours(poured), poured.runs.size > 0
  proved require -poured.runs.size - 1 <= position <= 2 * poured.runs.size
  spec repeat = repeat_at(network, poured, position)
  claim never panics
  claim result.start == repeat.start and result.end == repeat.end
  claim result.window.release == repeat.release and result.window.deadline == repeat.deadline

  proof stays_near(network, poured, position)
  run = poured.runs[position.floor_mod(poured.runs.size)]
  part = network.parts[run.part]
  shift = position.floor_div(poured.runs.size) * network.cycle
  window = Span { release: part.release + shift, deadline: part.deadline + shift }
  RepeatedRun { start: run.start + shift, end: run.end + shift, window }
}

// Returns the position of the first repeated run that ends after `time`.
fn first_run_after(network: Network, poured: Flow, time: Int) -> Int {
  proved require network.pours(poured), -network.cycle <= time <= network.cycle
  claim never panics
  claim -poured.runs.size <= result <= 2 * poured.runs.size
  claim poured.runs.size == 0 or is_first_after(network, poured, time, result)

  within_cycle = poured.runs.partition_point(run => run.end <= time.floor_mod(network.cycle))
  proof if poured.runs.size > 0 { first_in_its_cycle(network, poured, time, within_cycle) }
  time.floor_div(network.cycle) * poured.runs.size + within_cycle
}
