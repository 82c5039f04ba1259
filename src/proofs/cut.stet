// Why the search for a bottleneck ends at a cut: frames that are full, of jobs that can run nowhere
// else, and that hold the window of a job that was left short.
part of min_cut

spec fn Span.start(self, frame: Ticks) -> Int { opens_at(@release, frame) }
spec fn Span.end(self, frame: Ticks) -> Int { closes_at(@deadline, frame) }

spec fn Span.holds(self, release: Int, deadline: Int) -> Bool {
  @release <= release and deadline <= @deadline
}

spec fn are_frames_of(span: Span, stretch: Stretch) -> Bool {
  start = span.start(stretch.frame)
  length = max(span.end(stretch.frame) - start, 0)
  stretch.count * stretch.frame == min(length, stretch.cycle)
    and (length >= stretch.cycle
      or stretch.first * stretch.frame == start - closes_at(start, stretch.cycle))
}

proof fn span_has_whole_frames(span: Span, cycle: Ticks, frame: Ticks, start: Int, length: Int) {
  require start == span.start(frame), length == max(span.end(frame) - start, 0)
  claim length / frame * frame == length
  claim start.floor_mod(cycle) == start - closes_at(start, cycle)
  claim cycle % frame != 0 or start.floor_mod(cycle) / frame * frame == start.floor_mod(cycle)

  flow.edges_add_up(span.end(frame), start, frame)
  if cycle % frame == 0 { flow.edges_add_up(start, closes_at(start, cycle), frame) }
}

spec fn is_never_idle(network: Network, poured: Flow) -> Bool {
  every tick in 0..network.cycle { poured.model.owner(tick) < network.parts.size }
}

// Whether the job that runs at a time has its whole window in the span.
spec fn is_filled_from_within(network: Network, poured: Flow, span: Span, time: Int) -> Bool {
  owner = owner_at(network, poured, time)
  shift = cycle_start(network, time)
  owner < network.parts.size
    and span.holds(network.parts[owner].release + shift, network.parts[owner].deadline + shift)
}

pub spec fn is_cut(network: Network, poured: Flow, span: Span) -> Bool {
  require network.pours(poured)

  if span.end(poured.frame) - span.start(poured.frame) >= network.cycle {
    return is_never_idle(network, poured) and any work in poured.unplaced { work > 0 }
  }

  (any p, part in network.parts {
    poured.unplaced[p] > 0 and span.holds(part.release, part.deadline)
  })
    and every time in span.start(poured.frame)..span.end(poured.frame) {
      is_filled_from_within(network, poured, span, time)
    }
}

// Whether the span is busy throughout. If the cycle has any idle time, it's also with work that's
// due within the span, so the search only ever moves the span's start.
spec fn is_full(network: Network, poured: Flow, span: Span) -> Bool {
  opaque
  is_never_idle(network, poured) or every time in span.start(poured.frame)..span.end(poured.frame) {
    is_busy(network, poured, time, span.deadline)
  }
}

// Whether the span holds the windows of the runs at the positions `left..right`.
spec fn holds_windows(network: Network, poured: Flow, span: Span, left: Int, right: Int) -> Bool {
  require network.pours(poured)

  poured.runs.size == 0 or every position in left..right {
    span.holds(
      repeat_at(network, poured, position).release,
      repeat_at(network, poured, position).deadline,
    )
  }
}

proof fn short_window_is_full(network: Network, poured: Flow, p: Int) {
  require network.pours(poured), 0 <= p < network.parts.size, poured.unplaced[p] > 0

  spec window = Span { release: network.parts[p].release, deadline: network.parts[p].deadline }
  claim is_full(network, poured, window)

  if not is_never_idle(network, poured) {
    prove every tick in 0..network.cycle {
      if poured.model.owner(tick) == network.parts.size { window.deadline <= network.cycle }
    } by {
      flow.nothing_more_to_carry(network, poured.frame, poured.model, p, tick)
    }

    prove every time in window.start(poured.frame)..window.end(poured.frame) {
      is_busy(network, poured, time, window.deadline)
    } by {
      window_is_busy(network, poured, p, network.cycle, 0, time)
    }
  }
}

proof fn full_has_no_idle_time(network: Network, poured: Flow, span: Span, time: Int) {
  require is_full(network, poured, span), span.start(poured.frame) <= time < span.end(poured.frame)
  claim owner_at(network, poured, time) < network.parts.size
}

proof fn whole_cycle_is_cut(network: Network, poured: Flow, span: Span, p: Int) {
  require network.pours(poured), is_full(network, poured, span)
  require span.end(poured.frame) - span.start(poured.frame) >= network.cycle
  require 0 <= p < network.parts.size, poured.unplaced[p] > 0
  claim is_cut(network, poured, Span { release: 0, deadline: network.cycle })

  prove every tick in 0..network.cycle { poured.model.owner(tick) < network.parts.size } by {
    shift = opens_at(span.start(poured.frame) - tick, network.cycle)
    starts_its_cycle(network, shift, shift + tick)
  }
}

// The search goes outward from a time in the span, so it can't step over the span.
proof fn search_stays_in_span(
  network: Network,
  poured: Flow,
  span: Span,
  release: Int,
  origin: Int,
  left: Int,
  right: Int,
) {
  require network.pours(poured), is_full(network, poured, span), left <= origin <= right
  require span.release <= release, span.start(poured.frame) < span.end(poured.frame)
  require opens_at(release, poured.frame) < span.end(poured.frame)
  require poured.runs.size == 0
    or is_first_after(network, poured, opens_at(release, poured.frame), origin)
  claim poured.runs.size > 0
  claim repeat_at(network, poured, right).end > span.start(poured.frame)
  claim repeat_at(network, poured, left - 1).start < span.end(poured.frame)

  full_has_no_idle_time(network, poured, span, span.start(poured.frame))
  repeats_are_in_order(network, poured, origin, right)
  repeats_are_in_order(network, poured, left - 1, origin - 1)
}

// A job that runs in the span waited only for more urgent ones, so its window is full too.
proof fn still_full(network: Network, poured: Flow, span: Span, position: Int) {
  require network.pours(poured), poured.runs.size > 0, is_full(network, poured, span)

  spec repeat = repeat_at(network, poured, position)
  spec (start, end) = (span.start(poured.frame), span.end(poured.frame))

  require start < end, repeat.start < end, repeat.end > start

  claim every wider: Span {
    if wider.release == min(span.release, repeat.release)
        and wider.deadline == max(span.deadline, repeat.deadline) {
      is_full(network, poured, wider)
    }
  }

  unfold is_full(network, poured, span)
  if not is_never_idle(network, poured) {
    shared = max(start, repeat.start)
    repeat_owns(network, poured, position, shared)
    prove is_busy(network, poured, shared, span.deadline) and repeat.deadline <= span.deadline
    cycles_are_edges(repeat.shift, network.cycle, poured.frame)
    flow.edges_move_with_cycle(network.parts[repeat.part].release, poured.frame, repeat.shift)
    prove every time in opens_at(repeat.release, poured.frame)..start {
      is_busy(network, poured, time, span.deadline)
    } by {
      window_is_busy(network, poured, repeat.part, shared - repeat.shift, repeat.shift, time)
    }
  }
}

proof fn cycles_are_edges(shift: Int, cycle: Int, frame: Int) {
  require cycle >= 1, frame >= 1, shift % cycle == 0, cycle % frame == 0
  claim shift % frame == 0
}

proof fn search_ends_at_cut(
  network: Network,
  poured: Flow,
  span: Span,
  p: Int,
  left: Int,
  right: Int,
) {
  spec (start, end) = (span.start(poured.frame), span.end(poured.frame))

  require network.pours(poured), poured.runs.size > 0, is_full(network, poured, span)
  require holds_windows(network, poured, span, left, right), end - start < network.cycle
  require repeat_at(network, poured, left - 1).end <= start,
    repeat_at(network, poured, right).start >= end
  require 0 <= p < network.parts.size, poured.unplaced[p] > 0
  require span.holds(network.parts[p].release, network.parts[p].deadline)

  claim is_cut(network, poured, span)

  prove every time in start..end { is_filled_from_within(network, poured, span, time) } by {
    position = position_at(network, poured, time)
    repeat_owns(network, poured, position, time)
    if position < left { repeats_are_in_order(network, poured, position, left - 1) }
    if position >= right { repeats_are_in_order(network, poured, right, position) }
  }
}
