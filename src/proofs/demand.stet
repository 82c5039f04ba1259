// Why a cut is an overload. Each of its ticks goes to a confined job, and those jobs need more than
// they got, since one of them was left short.
part of min_cut

pub proof fn cut_is_overloaded(
  duties: [Duty],
  network: Network,
  poured: Flow,
  span: Span,
  stretch: Stretch,
) {
  require network.is_for(duties), network.pours(poured), is_cut(network, poured, span)
  require stretch.cycle == network.cycle,
    stretch.frame == poured.frame,
    are_frames_of(span, stretch)
  claim overload.is_overload(duties, stretch)

  cut_is_confined(duties, network, poured, span, stretch)
  short = range_list(0, network.parts.size).find_where(
    p => poured.unplaced[p] > 0 and is_confined_at(duties, network, stretch, duties.size, p)
  ) else never
  confined_need_more(duties, network, poured, stretch, short, duties.size)

  // The stretch is the ticks from `start` to `end`, and then those from 0 to `wrapped`.
  start = stretch.first * stretch.frame
  end = min(start + stretch.count * stretch.frame, network.cycle)
  wrapped = start + stretch.count * stretch.frame - end
  counts_two_ranges(
    network.cycle,
    wrapped,
    start,
    end,
    tick => is_confined_at(duties, network, stretch, duties.size, poured.model.owner(tick)),
  )
}

proof fn counts_two_ranges(size: Int, wrapped: Int, start: Int, end: Int, test: fn(Int) -> Bool) {
  require 0 <= wrapped <= start <= end, size >= 0
  require every tick in 0..size { test(tick) or not (tick < wrapped or start <= tick < end) }
  claim range_list(0, size).count(test) >= min(wrapped, size) + min(end, size) - min(start, size)
  decreases size

  if size > 0 { counts_two_ranges(size - 1, wrapped, start, end, test) }
}

// Whether a position has a part of a confined job, of one of the first `count` duties.
spec fn is_confined_at(
  duties: [Duty],
  network: Network,
  stretch: Stretch,
  count: Int,
  p: Int,
) -> Bool {
  0 <= p < network.parts.size
    and network.parts[p].duty < min(count, duties.size)
    and overload.is_confined(stretch, duties[network.parts[p].duty], network.parts[p].job)
}

proof fn cut_is_confined(
  duties: [Duty],
  network: Network,
  poured: Flow,
  span: Span,
  stretch: Stretch,
) {
  spec start = stretch.first * stretch.frame
  spec end = start + stretch.count * stretch.frame

  require network.is_for(duties), network.pours(poured), is_cut(network, poured, span)
  require stretch.cycle == network.cycle,
    stretch.frame == poured.frame,
    are_frames_of(span, stretch)

  claim any p in 0..network.parts.size {
    poured.unplaced[p] > 0 and is_confined_at(duties, network, stretch, duties.size, p)
  }

  claim every tick in 0..network.cycle {
    if start <= tick < end or tick + network.cycle < end {
      is_confined_at(duties, network, stretch, duties.size, poured.model.owner(tick))
    }
  }

  if end - start < network.cycle {
    prove every p, part in network.parts {
      if span.holds(part.release, part.deadline) {
        is_confined_at(duties, network, stretch, duties.size, p)
      }
    } by {
      window_is_confined(duties, span, stretch, part, 0)
    }

    prove every tick in 0..network.cycle {
      if start <= tick < end or tick + network.cycle < end {
        is_confined_at(duties, network, stretch, duties.size, poured.model.owner(tick))
      }
    } by {
      first_cycle = cycle_start(network, span.start(poured.frame))
      shift = if tick >= start { first_cycle } else { first_cycle + network.cycle }
      starts_its_cycle(network, shift, shift + tick)
      prove is_filled_from_within(network, poured, span, shift + tick)
    }
  }
}

proof fn window_is_confined(duties: [Duty], span: Span, stretch: Stretch, part: Part, shift: Int) {
  require flow.is_part_of(duties, stretch.cycle, part), shift % stretch.cycle == 0
  require are_frames_of(span, stretch), stretch.count * stretch.frame < stretch.cycle
  require span.holds(part.release + shift, part.deadline + shift)
  claim overload.is_confined(stretch, duties[part.duty], part.job)

  // Moved by this much, the job's window is in the stretch. It's at most a cycle either way.
  cycle = stretch.cycle
  first_cycle = closes_at(span.start(stretch.frame), cycle)
  moved = shift - first_cycle - if part.release < 0 { cycle } else { 0 }
  flow.edges_add_up(shift - first_cycle, cycle, cycle)
  prove -2 < moved / cycle < 2 and moved == moved / cycle * cycle
}

// The confined jobs of the first `count` duties get no more than they need, and less if the job
// that was left short is among them.
proof fn confined_need_more(
  duties: [Duty],
  network: Network,
  poured: Flow,
  stretch: Stretch,
  short: Int,
  count: Int,
) {
  require network.is_for(duties), network.pours(poured), stretch.cycle == network.cycle
  require 0 <= short < network.parts.size, poured.unplaced[short] > 0, 0 <= count <= duties.size
  claim range_list(0, network.cycle)
        .count(tick => is_confined_at(duties, network, stretch, count, poured.model.owner(tick)))
      + Int(is_confined_at(duties, network, stretch, count, short))
    <= overload.total_demand(stretch, duties[..count])
  decreases count

  if count > 0 {
    duty = count - 1
    jobs = network.cycle / duties[duty].period
    confined_need_more(duties, network, poured, stretch, short, duty)
    duty_needs_more(duties, network, poured, stretch, short, duty, jobs)
    counts_add_up(
      range_list(0, network.cycle),
      tick => is_confined_at(duties, network, stretch, count, poured.model.owner(tick)),
      tick => is_confined_at(duties, network, stretch, duty, poured.model.owner(tick)),
      tick => is_early_job(duties, network, stretch, duty, jobs, poured.model.owner(tick)),
    )
  }
}

// Whether a position has a part of a confined job among the first `jobs` of one duty.
spec fn is_early_job(
  duties: [Duty],
  network: Network,
  stretch: Stretch,
  duty: Int,
  jobs: Int,
  p: Int,
) -> Bool {
  is_confined_at(duties, network, stretch, duties.size, p)
    and network.parts[p].duty == duty
    and network.parts[p].job < jobs
}

proof fn duty_needs_more(
  duties: [Duty],
  network: Network,
  poured: Flow,
  stretch: Stretch,
  short: Int,
  duty: Int,
  jobs: Int,
) {
  require network.is_for(duties), network.pours(poured)
  require 0 <= short < network.parts.size, poured.unplaced[short] > 0
  require 0 <= duty < duties.size, 0 <= jobs <= network.cycle / duties[duty].period
  claim range_list(0, network.cycle)
        .count(tick => is_early_job(duties, network, stretch, duty, jobs, poured.model.owner(tick)))
      + Int(is_early_job(duties, network, stretch, duty, jobs, short))
    <= overload.duty_demand(stretch, duties[duty], jobs)
  decreases jobs

  if jobs > 0 {
    job = jobs - 1
    duty_needs_more(duties, network, poured, stretch, short, duty, job)
    if overload.is_confined(stretch, duties[duty], job) {
      flow.no_work_is_lost(network, duties, poured.frame, poured.model, duty, job)
      counts_add_up(
        range_list(0, network.cycle),
        tick => is_early_job(duties, network, stretch, duty, jobs, poured.model.owner(tick)),
        tick => is_early_job(duties, network, stretch, duty, job, poured.model.owner(tick)),
        tick => network.has_job_at(poured.model.owner(tick), duty, job),
      )
    }
  }
}

proof fn counts_add_up(
  items: [Int],
  whole: fn(Int) -> Bool,
  one: fn(Int) -> Bool,
  other: fn(Int) -> Bool,
) {
  require every item in items { not whole(item) or one(item) or other(item) }
  claim items.count(whole) <= items.count(one) + items.count(other)
}
