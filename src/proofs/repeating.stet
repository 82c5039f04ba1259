// The flow of one cycle, repeated in all those before and after it.
part of min_cut

// The start of the cycle that a time is in.
spec fn cycle_start(network: Network, time: Int) -> Int { closes_at(time, network.cycle) }

spec fn owner_at(network: Network, poured: Flow, time: Int) -> Int {
  poured.model.owner(time - cycle_start(network, time))
}

// Whether some job runs at a time, and is due by `deadline`.
spec fn is_busy(network: Network, poured: Flow, time: Int, deadline: Int) -> Bool {
  owner = owner_at(network, poured, time)
  owner < network.parts.size
    and network.parts[owner].deadline + cycle_start(network, time) <= deadline
}

spec data Repeat { part: Int, shift: Int, start: Int, end: Int, release: Int, deadline: Int }

spec fn repeat_at(network: Network, poured: Flow, position: Int) -> Repeat {
  opaque

  require network.pours(poured), poured.runs.size > 0
  claim 0 <= result.part < network.parts.size and result.shift % network.cycle == 0
  claim result.shift <= result.start < result.end <= result.shift + network.cycle
  claim result.release == network.parts[result.part].release + result.shift
  claim result.deadline == network.parts[result.part].deadline + result.shift

  run = poured.runs[position.floor_mod(poured.runs.size)]
  part = network.parts[run.part]
  shift = position.floor_div(poured.runs.size) * network.cycle
  Repeat {
    part: run.part,
    shift,
    start: run.start + shift,
    end: run.end + shift,
    release: part.release + shift,
    deadline: part.deadline + shift,
  }
}

proof fn repeat_in_lap(network: Network, poured: Flow, laps: Int, index: Int) {
  require network.pours(poured), 0 <= index < poured.runs.size

  spec repeat = repeat_at(network, poured, laps * poured.runs.size + index)
  claim repeat.shift == laps * network.cycle and repeat.part == poured.runs[index].part
  claim repeat.start == poured.runs[index].start + repeat.shift
  claim repeat.end == poured.runs[index].end + repeat.shift
}

proof fn repeats_are_in_order(network: Network, poured: Flow, earlier: Int, later: Int) {
  require network.pours(poured), poured.runs.size > 0, earlier <= later
  claim earlier == later
    or repeat_at(network, poured, earlier).end <= repeat_at(network, poured, later).start
}

proof fn stays_near(network: Network, poured: Flow, position: Int) {
  spec size = poured.runs.size

  require network.pours(poured), size > 0, -size - 1 <= position <= 2 * size

  spec shift = repeat_at(network, poured, position).shift
  claim -2 <= position.floor_div(size) <= 2 and -2 * network.cycle <= shift <= 2 * network.cycle
  claim position >= -size or shift == -2 * network.cycle
  claim position < 2 * size or shift == 2 * network.cycle

  repeat_in_lap(network, poured, position.floor_div(size), position.floor_mod(size))
}

proof fn starts_its_cycle(network: Network, start: Int, time: Int) {
  require start % network.cycle == 0, start <= time < start + network.cycle
  claim cycle_start(network, time) == start
}

proof fn repeat_owns(network: Network, poured: Flow, position: Int, time: Int) {
  require network.pours(poured), poured.runs.size > 0

  spec repeat = repeat_at(network, poured, position)

  require repeat.start <= time < repeat.end

  claim cycle_start(network, time) == repeat.shift
    and owner_at(network, poured, time) == repeat.part
}

// Returns the position of the run that a busy time is in.
spec fn position_at(network: Network, poured: Flow, time: Int) -> Int {
  opaque

  require network.pours(poured), owner_at(network, poured, time) < network.parts.size
  claim poured.runs.size > 0
  claim repeat_at(network, poured, result).start <= time < repeat_at(network, poured, result).end

  start = cycle_start(network, time)
  index = poured.runs.find_where(run => run.start <= time - start < run.end) else never
  proof repeat_in_lap(network, poured, start / network.cycle, index)
  start / network.cycle * poured.runs.size + index
}

spec fn is_first_after(network: Network, poured: Flow, time: Int, position: Int) -> Bool {
  require network.pours(poured), poured.runs.size > 0

  repeat_at(network, poured, position - 1).end <= time < repeat_at(network, poured, position).end
}

proof fn first_in_its_cycle(network: Network, poured: Flow, time: Int, index: Int) {
  spec size = poured.runs.size
  spec laps = time.floor_div(network.cycle)

  require network.pours(poured), size > 0, 0 <= index <= size
  require index == 0 or poured.runs[index - 1].end <= time.floor_mod(network.cycle)
  require index == size or poured.runs[index].end > time.floor_mod(network.cycle)

  claim is_first_after(network, poured, time, laps * size + index)
}

// While a part has work left, its window is busy with work that's due no later. That holds in any
// cycle, and even where the window began in the cycle before.
proof fn window_is_busy(network: Network, poured: Flow, p: Int, later: Int, shift: Int, time: Int) {
  spec model = poured.model

  require network.pours(poured), 0 <= p < network.parts.size, shift % network.cycle == 0
  require later >= 0, model.left(later)[p] > 0
  require model.opens[p] <= time - shift < min(model.closes[p], network.cycle),
    time - shift <= later

  claim is_busy(network, poured, time, network.parts[p].deadline + shift)

  if time >= shift {
    ticks.is_never_passed_over(model, p, time - shift, later)
  } else {
    flow.carried_was_not_passed_over(network, poured.frame, model, p, time - shift + network.cycle)
  }
}
