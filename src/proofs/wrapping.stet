// Why two sweeps are enough for windows that wrap. The second loses no work, and it keeps to the
// order of urgency across the end of the cycle, as if the sweep went on forever.
part of flow

proof fn second_adds_work(network: Network, frame: Int, model: Sweep) {
  require network.is_second_sweep(frame, model)
  claim ticks.adds_work(network.model(frame, network.work), model, network.cycle)
  claim every p, part in network.parts { part.release < 0 or model.work[p] <= network.work[p] }
}

// Returns the position of the other part of a job that has two.
spec fn Network.twin(self, p: Int) -> Int {
  opaque

  require 0 <= p < @parts.size, @parts[p].release < 0 or wraps(@parts[p], @cycle)
  claim 0 <= result < @parts.size
  claim if @parts[p].release < 0 {
    are_twins(@parts[result], @parts[p], @cycle)
      and any carry in @carries { carry.from == result and carry.to == p }
  } else {
    are_twins(@parts[p], @parts[result], @cycle)
      and any carry in @carries { carry.from == p and carry.to == result }
  }

  proof unfold pairs_every_carry(@parts, @cycle, @carries)

  carry = @carries.first_where(each => each.from == p or each.to == p) else never
  if carry.from == p { Int(carry.to) } else { Int(carry.from) }
}

pub proof fn edges_move_with_cycle(time: Int, frame: Int, shift: Int) {
  require frame >= 1, shift % frame == 0
  claim opens_at(time + shift, frame) == opens_at(time, frame) + shift
  claim closes_at(time + shift, frame) == closes_at(time, frame) + shift

  edges_add_up(opens_at(time, frame), shift, frame)
  edges_add_up(closes_at(time, frame), shift, frame)
}

pub proof fn edges_add_up(a: Int, b: Int, frame: Int) {
  require frame >= 1, a % frame == 0, b % frame == 0
  claim (a + b) % frame == 0 and (a - b) % frame == 0
}

pub proof fn closes_by(deadline: Int, frame: Int, edge: Int) {
  require frame >= 1, edge % frame == 0
  claim (edge <= closes_at(deadline, frame)) == (edge <= deadline)
}

// If a job has work carried into the next cycle, nothing less urgent ran since its release.
pub proof fn carried_was_not_passed_over(
  network: Network,
  frame: Int,
  model: Sweep,
  p: Int,
  tick: Int,
) {
  require network.is_second_sweep(frame, model), 0 <= p < network.parts.size
  require network.parts[p].release < 0, model.work[p] > 0
  require model.opens[p] + network.cycle <= tick < network.cycle
  claim tick >= 0 and model.owner(tick) < model.idle()
  claim (
    network.parts[model.owner(tick)].deadline,
    index_in(network.order, network.parts[model.owner(tick)].duty),
  ) <= (network.parts[p].deadline + network.cycle, index_in(network.order, network.parts[p].duty))

  first = network.model(frame, network.work)
  from = network.twin(p)
  edges_move_with_cycle(network.parts[p].release, frame, network.cycle)
  ticks.is_never_passed_over(first, from, tick, network.cycle)
  second_adds_work(network, frame, model)
  ticks.second_lags(first, model, network.cycle, tick)
  unfold is_by_urgency(network.parts, network.order)
}

// Unless the whole cycle is busy, no third sweep could help: work is left only where it's overdue.
pub proof fn nothing_more_to_carry(
  network: Network,
  frame: Int,
  model: Sweep,
  p: Int,
  idle_tick: Int,
) {
  require network.is_second_sweep(frame, model), 0 <= p < network.parts.size
  require 0 <= idle_tick < network.cycle, model.owner(idle_tick) == model.idle()
  claim network.parts[p].deadline <= network.cycle or model.left(network.cycle)[p] == 0

  if network.parts[p].deadline > network.cycle and model.left(network.cycle)[p] > 0 {
    if model.opens[p] <= idle_tick {
      ticks.is_never_passed_over(model, p, idle_tick, network.cycle)
    } else {
      first = network.model(frame, network.work)

      ticks.second_catches_up(first, model, network.cycle, idle_tick, network.cycle)
    }
  }
}

// Whether a position has a part of this job.
pub spec fn Network.has_job_at(self, p: Int, duty: Int, job: Int) -> Bool {
  0 <= p < @parts.size and @parts[p].duty == duty and @parts[p].job == job
}

// How many of the ticks before `end` go to a job.
pub spec fn Network.ticks_given(self, model: Sweep, duty: Int, job: Int, end: Int) -> Int {
  range_list(0, end).count(tick => @has_job_at(model.owner(tick), duty, job))
}

// A job has one part, or two that are twins.
proof fn parts_differ(network: Network, duties: [Duty], p: Int, q: Int) {
  require network.is_for(duties), 0 <= p < network.parts.size
  require network.has_job_at(q, network.parts[p].duty, network.parts[p].job),
    network.parts[p].release >= 0
  claim q == p or (wraps(network.parts[p], network.cycle) and q == network.twin(p))
}

proof fn ticks_come_from_parts(
  network: Network,
  model: Sweep,
  duty: Int,
  job: Int,
  p: Int,
  q: Int,
  end: Int,
) {
  require model.work.size == network.parts.size, end >= 0
  require network.has_job_at(p, duty, job), network.has_job_at(q, duty, job)
  require every other in 0..network.parts.size {
    other == p or other == q or not network.has_job_at(other, duty, job)
  }

  claim network.ticks_given(model, duty, job, end)
    == model.work[p]
      - model.left(end)[p]
      + if q == p { 0 } else { model.work[q] - model.left(end)[q] }
  decreases end

  if end > 0 {
    ticks_come_from_parts(network, model, duty, job, p, q, end - 1)
  }
}

// No job gets more than its running time, and it gets less exactly when a part of it has work left.
pub proof fn no_work_is_lost(
  network: Network,
  duties: [Duty],
  frame: Int,
  model: Sweep,
  duty: Int,
  job: Int,
) {
  spec given = network.ticks_given(model, duty, job, network.cycle)

  require network.is_for(duties), network.is_second_sweep(frame, model)
  require 0 <= duty < duties.size, 0 <= job < network.cycle / duties[duty].period

  claim given <= duties[duty].running_time
  claim (given == duties[duty].running_time) == every p, left in model.left(network.cycle) {
    left == 0 or not network.has_job_at(p, duty, job)
  }

  p = network.parts.find_where(part => part.duty == duty and part.job == job and part.release >= 0)
    else never
  q = if wraps(network.parts[p], network.cycle) { network.twin(p) } else { p }
  prove every other in 0..network.parts.size {
    other == p or other == q or not network.has_job_at(other, duty, job)
  } by {
    parts_differ(network, duties, p, other)
  }

  ticks_come_from_parts(network, model, duty, job, p, q, network.cycle)
  prove model.work[p] + (if q == p { 0 } else { model.work[q] }) == duties[duty].running_time by {
    unfold network.is_second_sweep(frame, model)
  }
}
