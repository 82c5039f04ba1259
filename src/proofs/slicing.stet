// Why cutting a complete flow's runs at the edges of frames gives a valid table.
part of planner

// Whether an entry is one part's ticks from `start` on: some of one frame, or all of several.
spec fn is_slice(network: Network, poured: Flow, entry: Entry, start: Int) -> Bool {
  owner = poured.model.owner(start)
  owner < network.parts.size
    and entry.duty == network.parts[owner].duty
    and entry.job == network.parts[owner].job
    and entry.is_carried == (network.parts[owner].release < 0)
    and has_frames(entry, poured.frame, start, end_of(entry, start))
    and every tick in start..end_of(entry, start) { poured.model.owner(tick) == owner }
}

spec fn end_of(entry: Entry, start: Int) -> Int {
  opaque

  claim entry.first > entry.last or result > start

  start + validity.work_in(entry)
}

spec fn has_frames(entry: Entry, frame: Int, start: Int, end: Int) -> Bool {
  opaque

  claim if result { 0 <= start < end and entry.first <= entry.last }

  frame >= 1
    and 0 <= start < end
    and entry.first * frame <= start < (entry.first + 1) * frame
    and entry.last * frame < end <= (entry.last + 1) * frame
    and if entry.first == entry.last {
      entry.time == end - start
    } else {
      entry.first < entry.last
        and entry.time == frame
        and start == entry.first * frame
        and end == (entry.last + 1) * frame
    }
}

// Whether the entries, which begin at `starts`, are the flow's ticks before `now`.
spec fn lays_out(
  network: Network,
  poured: Flow,
  entries: [Entry],
  starts: [Int],
  now: Int,
) -> Bool {
  opaque
  starts.size == entries.size
    and now >= 0
    and (every i, entry in entries {
      is_slice(network, poured, entry, starts[i]) and end_of(entry, starts[i]) <= now
    })
    and (every j in 0..entries.size {
      every i in 0..j { end_of(entries[i], starts[i]) <= starts[j] }
    })
    and (every frame: Int {
      validity.load(entries, frame) <= ticks_before(now, frame, poured.frame)
    })
    and every duty: Int {
      every job: Int {
        validity.time_given(entries, duty, job) == network.ticks_given(poured.model, duty, job, now)
      }
    }
}

// How many of a frame's ticks are before `now`.
spec fn ticks_before(now: Int, frame: Int, length: Int) -> Int {
  max(min(now - frame * length, length), 0)
}

spec fn end_before(poured: Flow, at: Int) -> Int {
  if 0 < at <= poured.runs.size { poured.runs[at - 1].end } else { 0 }
}

proof fn ticks_go_to_owner(network: Network, poured: Flow, owner: Int, start: Int, end: Int) {
  require 0 <= start <= end, every tick in start..end { poured.model.owner(tick) == owner }
  claim every duty: Int {
    every job: Int {
      network.ticks_given(poured.model, duty, job, end)
        == network.ticks_given(poured.model, duty, job, start)
          + if network.has_job_at(owner, duty, job) { end - start } else { 0 }
    }
  }

  decreases end - start

  if start < end { ticks_go_to_owner(network, poured, owner, start, end - 1) }
}

proof fn skips_idle_time(
  network: Network,
  poured: Flow,
  entries: [Entry],
  starts: [Int],
  now: Int,
  next: Int,
) {
  require lays_out(network, poured, entries, starts, now), now <= next
  require every tick in now..next { poured.model.owner(tick) == network.parts.size }
  claim lays_out(network, poured, entries, starts, next)

  ticks_go_to_owner(network, poured, network.parts.size, now, next)
}

proof fn one_more_entry(
  network: Network,
  poured: Flow,
  entries: [Entry],
  starts: [Int],
  entry: Entry,
  now: Int,
) {
  require lays_out(network, poured, entries, starts, now), is_slice(network, poured, entry, now)
  claim lays_out(network, poured, entries + [entry], starts + [now], end_of(entry, now))

  end = end_of(entry, now)
  ticks_go_to_owner(network, poured, poured.model.owner(now), now, end)
}

// The entry that `table_of` makes at the time `now`, of a run that goes on to `end`.
proof fn next_slice(entry: Entry, frame: Int, now: Int, end: Int, count: Int) {
  require frame >= 1,
    0 <= now < end,
    entry.first == now / frame,
    entry.last == entry.first + count - 1
  require entry.time == min((entry.first + 1) * frame, end) - now
  require count == if entry.time == frame { (end - now) / frame } else { 1 }
  claim end_of(entry, now) == now + count * entry.time and end_of(entry, now) <= end
  claim has_frames(entry, frame, now, end_of(entry, now))
}

// What `table_of` makes of a flow, before the duties are brought in.
spec fn is_table_of(network: Network, poured: Flow, plan: Table, starts: [Int]) -> Bool {
  network.pours(poured)
    and plan.cycle == network.cycle
    and plan.frame == poured.frame
    and lays_out(network, poured, plan.entries, starts, network.cycle)
}

proof fn table_is_valid(
  duties: [Duty],
  network: Network,
  poured: Flow,
  plan: Table,
  starts: [Int],
) {
  require network.is_for(duties), is_table_of(network, poured, plan, starts)
  require every work in poured.unplaced { work == 0 }
  claim validity.is_valid(duties, plan) and validity.is_in_order(plan.entries)

  entries = plan.entries
  unfold lays_out(network, poured, entries, starts, network.cycle)
  prove every i, entry in entries { validity.is_in_window(duties, plan, entry) } by {
    slice_is_in_window(duties, network, poured, plan, entry, starts[i])
  }

  prove every position, duty in duties {
    every job in 0..plan.cycle / duty.period {
      validity.time_given(entries, position, job) == duty.running_time
    }
  } by {
    flow.no_work_is_lost(network, duties, poured.frame, poured.model, position, job)
  }
}

proof fn slice_is_in_window(
  duties: [Duty],
  network: Network,
  poured: Flow,
  plan: Table,
  entry: Entry,
  start: Int,
) {
  require network.is_for(duties),
    network.pours(poured),
    plan.cycle == network.cycle,
    plan.frame == poured.frame
  require is_slice(network, poured, entry, start), end_of(entry, start) <= network.cycle
  claim validity.is_in_window(duties, plan, entry)

  (owner, end) = (poured.model.owner(start), end_of(entry, start))
  prove poured.model.owner(end - 1) == owner
  prove flow.is_part_of(duties, network.cycle, network.parts[owner])
  frames_are_inside(
    entry,
    plan.frame,
    start,
    end,
    poured.model.opens[owner],
    poured.model.closes[owner],
  )
}

proof fn frames_are_inside(
  entry: Entry,
  frame: Int,
  start: Int,
  end: Int,
  opens: Int,
  closes: Int,
) {
  require frame >= 1, has_frames(entry, frame, start, end), opens <= start, end <= closes
  require opens % frame == 0, closes % frame == 0
  claim opens <= entry.first * frame
    and (entry.last + 1) * frame <= closes
    and entry.last < closes / frame
}
