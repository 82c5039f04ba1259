// What ties a sweep, which takes many ticks in a step, to the model that takes one at a time.
part of flow

pub spec fn opens_at(release: Int, frame: Int) -> Int {
  opaque

  require frame >= 1
  claim release <= result < release + frame and result % frame == 0

  -(-release).floor_div(frame) * frame
}

pub spec fn closes_at(deadline: Int, frame: Int) -> Int {
  opaque

  require frame >= 1
  claim deadline - frame < result <= deadline and result % frame == 0

  deadline.floor_div(frame) * frame
}

pub proof fn opens_by(release: Int, frame: Int, edge: Int) {
  require frame >= 1, edge % frame == 0
  claim (opens_at(release, frame) <= edge) == (release <= edge)
}

spec fn Network.model(self, frame: Int, work: [Int]) -> Sweep {
  opaque

  require frame >= 1, work.size == @parts.size, every amount in work { amount >= 0 }
  claim result.work == work and @has_windows(frame, result)

  Sweep {
    opens: @parts.map(part => opens_at(part.release, frame)),
    closes: @parts.map(part => closes_at(part.deadline, frame)),
    work,
  }
}

pub spec fn Network.has_windows(self, frame: Int, model: Sweep) -> Bool {
  frame >= 1 and model.work.size == @parts.size and every p, part in @parts {
    model.opens[p] == opens_at(part.release, frame)
      and model.closes[p] == closes_at(part.deadline, frame)
  }
}

// Whether the runs are the model's busy ticks before `now`, in order.
pub spec fn are_runs_of(model: Sweep, runs: [Run], now: Int) -> Bool {
  (every run in runs {
    run.part < model.idle()
      and 0 <= run.start < run.end <= now
      and every tick in run.start..run.end { model.owner(tick) == run.part }
  })
    and (every j in 0..runs.size {
      every i in 0..j { runs[i].end <= runs[j].start }
    })
    and every tick in 0..now {
      model.owner(tick) == model.idle() or any run in runs { run.start <= tick < run.end }
    }
}

pub spec fn follows(model: Sweep, runs: [Run], left: [Int], now: Int) -> Bool {
  are_runs_of(model, runs, now) and left == model.left(now)
}

// Whether a model has the network's work, with what the first sweep left at the end of the cycle
// carried to its start.
pub spec fn Network.is_second_sweep(self, frame: Int, model: Sweep) -> Bool {
  opaque

  claim if result { @has_windows(frame, model) and @cycle % frame == 0 }

  if not (@has_windows(frame, model) and @cycle % frame == 0) { return false }
  left = @model(frame, @work).left(@cycle)
  (every p, part in @parts {
    part.release < 0 or wraps(part, @cycle) or model.work[p] == @work[p]
  })
    and every carry in @carries {
      carry.from < @parts.size
        and carry.to < @parts.size
        and model.work[carry.to] == left[carry.from]
        and model.work[carry.from] == @work[carry.from] - left[carry.from]
    }
}

// Whether a flow is what the two sweeps give, when they go a tick at a time.
pub spec fn Network.pours(self, poured: Flow) -> Bool {
  @is_second_sweep(poured.frame, poured.model)
    and follows(poured.model, poured.runs, poured.unplaced, @cycle)
}

// Whether the queue has every part that has arrived and can still run, and only parts that have
// arrived.
spec fn is_queue(
  model: Sweep,
  queue: [u32],
  left: [Int],
  arrivals: [u32],
  arrived: Int,
  now: Int,
) -> Bool {
  left.size == model.work.size
    and 0 <= arrived <= arrivals.size
    and (every p in queue { p < left.size and model.opens[p] <= now })
    and every p in arrivals[..arrived] {
      p < left.size and (left[p] == 0 or model.closes[p] <= now or queue.has(p))
    }
}

proof fn arrivals_are_ordered(network: Network, frame: Int, model: Sweep) {
  require network.has_windows(frame, model)
  claim every p in network.arrivals { p < network.parts.size }
  claim every p in 0..network.parts.size {
    any listed in network.arrivals { listed == p }
  }

  claim every j in 0..network.arrivals.size {
    every i in 0..j {
      model.opens[network.arrivals[i]] <= model.opens[network.arrivals[j]]
    }
  }
}
