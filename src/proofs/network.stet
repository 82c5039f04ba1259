// What a Network's lists hold, and why `Network.new` makes them so.
part of flow

// Whether a part has the window of one of the cycle's jobs, in its own cycle or seen from the next.
pub spec fn is_part_of(duties: [Duty], cycle: Int, part: Part) -> Bool {
  part.duty < duties.size
    and part.job < cycle / duties[part.duty].period
    and part.release
      == duties[part.duty].offset
        + part.job * duties[part.duty].period
        - (if part.release < 0 { cycle } else { 0 })
    and part.deadline == part.release + duties[part.duty].deadline
    and -cycle <= part.release < cycle
    and part.deadline > 0
}

spec fn has_part(parts: [Part], duty: Int, job: Int, is_carried: Bool) -> Bool {
  any part in parts {
    part.duty == duty and part.job == job and (part.release < 0) == is_carried
  }
}

spec fn has_job(duties: [Duty], cycle: Int, parts: [Part], duty: Int, job: Int) -> Bool {
  require 0 <= duty < duties.size

  has_part(parts, duty, job, false)
    and (duties[duty].offset + job * duties[duty].period + duties[duty].deadline <= cycle
      or has_part(parts, duty, job, true))
}

pub spec fn are_parts_of(duties: [Duty], cycle: Int, parts: [Part]) -> Bool {
  (every part in parts { is_part_of(duties, cycle, part) }) and every position, duty in duties {
    every job in 0..cycle / duty.period { has_job(duties, cycle, parts, position, job) }
  }
}

spec fn jobs_in_ranks(duties: [Duty], positions: [Size], cycle: Int) -> Int {
  positions.sum(position => if position < duties.size {
    cycle / duties[position].period
  } else {
    0
  })
}

proof fn ranks_have_all_jobs(duties: [Duty], order: [Size], cycle: Ticks) {
  require has_each_once(order, duties.size)
  claim jobs_in_ranks(duties, order, cycle) == jobs_in(duties, cycle)
  claim every count in 0..=order.size {
    jobs_in_ranks(duties, order[..count], cycle) <= jobs_in(duties, cycle)
  }

  jobs_below(duties, order, cycle, duties.size)
}

spec fn jobs_if(duties: [Duty], cycle: Ticks, position: Int, is_counted: Bool) -> Int {
  if is_counted and 0 <= position < duties.size { cycle / duties[position].period } else { 0 }
}

proof fn jobs_below(duties: [Duty], order: [Size], cycle: Ticks, count: Int) {
  require has_each_once(order, duties.size), 0 <= count <= duties.size
  claim order.sum(position => jobs_if(duties, cycle, position, position < count))
    == jobs_in(duties[..count], cycle)
  decreases count

  if count > 0 {
    jobs_below(duties, order, cycle, count - 1)
    sums_differ_once(
      order,
      index_in(order, count - 1),
      position => jobs_if(duties, cycle, position, position < count),
      position => jobs_if(duties, cycle, position, position < count - 1),
    )
  }
}

proof fn sums_differ_once(order: [Size], at: Int, f: fn(Size) -> Int, g: fn(Size) -> Int) {
  require 0 <= at < order.size, every i, each in order { i == at or f(each) == g(each) }
  claim order.sum(f) - f(order[at]) == order.sum(g) - g(order[at])
}

spec fn ties_are_by_rank(parts: [Part], order: [Size]) -> Bool {
  every j in 0..parts.size {
    every i in 0..j {
      parts[i].deadline != parts[j].deadline
        or index_in(order, parts[i].duty) < index_in(order, parts[j].duty)
    }
  }
}

pub spec fn is_more_urgent(a: Part, b: Part, order: [Size]) -> Bool {
  a.deadline < b.deadline
    or (a.deadline == b.deadline and index_in(order, a.duty) < index_in(order, b.duty))
}

pub spec fn is_by_urgency(parts: [Part], order: [Size]) -> Bool {
  opaque
  every j in 0..parts.size {
    every i in 0..j { is_more_urgent(parts[i], parts[j], order) }
  }
}

spec fn lists_arrivals(parts: [Part], arrivals: [u32]) -> Bool {
  opaque
  arrivals.size == parts.size
    and (every position in arrivals { position < parts.size })
    and (every position in 0..parts.size {
      any listed in arrivals { listed == position }
    })
    and every j in 0..arrivals.size {
      every i in 0..j {
        arrivals[i] != arrivals[j] and parts[arrivals[i]].release <= parts[arrivals[j]].release
      }
    }
}

// Whether a job's window passes the end of the cycle.
spec fn wraps(part: Part, cycle: Int) -> Bool { part.release >= 0 and part.deadline > cycle }

// Whether `to` is what the job `from` carries into the next cycle.
spec fn are_twins(from: Part, to: Part, cycle: Int) -> Bool {
  wraps(from, cycle)
    and to.release < 0
    and to.duty == from.duty
    and to.job == from.job
    and to.release == from.release - cycle
    and to.deadline == from.deadline - cycle
}

spec fn has_twins(parts: [Part], cycle: Int) -> Bool {
  every part in parts {
    (not wraps(part, cycle) or any to in parts { are_twins(part, to, cycle) })
      and (part.release >= 0 or any from in parts { are_twins(from, part, cycle) })
  }
}

spec fn pairs_every_carry(parts: [Part], cycle: Int, carries: [Carry]) -> Bool {
  opaque
  (every carry in carries {
    carry.from < parts.size
      and carry.to < parts.size
      and are_twins(parts[carry.from], parts[carry.to], cycle)
  })
    and (every j in 0..carries.size {
      every i in 0..j {
        carries[i].from < carries[j].from and carries[i].to < carries[j].to
      }
    })
    and every position, part in parts {
      (not wraps(part, cycle) or any carry in carries { carry.from == position })
        and (part.release >= 0 or any carry in carries { carry.to == position })
    }
}

proof fn twins_exist(duties: [Duty], cycle: Int, parts: [Part]) {
  require are_parts_of(duties, cycle, parts)
  claim has_twins(parts, cycle)

  prove every part in parts { has_job(duties, cycle, parts, part.duty, part.job) }
}

spec fn is_rising(positions: [u32]) -> Bool {
  every j in 0..positions.size {
    every i in 0..j { positions[i] < positions[j] }
  }
}

// Whether `from` has the positions below `end` of the parts that wrap.
spec fn lists_wrapping(parts: [Part], cycle: Int, from: [u32], end: Int) -> Bool {
  end <= parts.size
    and is_rising(from)
    and (every position in from { position < end and wraps(parts[position], cycle) })
    and every position in 0..end {
      not wraps(parts[position], cycle) or any listed in from { listed == position }
    }
}

spec fn lists_carried(parts: [Part], to: [u32], end: Int) -> Bool {
  end <= parts.size
    and is_rising(to)
    and (every position in to { position < end and parts[position].release < 0 })
    and every position in 0..end {
      parts[position].release >= 0 or any listed in to { listed == position }
    }
}

// Moving two jobs by a cycle doesn't change which is more urgent, so the lists match item by item.
proof fn twins_line_up(
  parts: [Part],
  order: [Size],
  cycle: Int,
  from: [u32],
  to: [u32],
  count: Int,
) {
  require is_by_urgency(parts, order),
    has_twins(parts, cycle),
    0 <= count <= max(from.size, to.size)
  require lists_wrapping(parts, cycle, from, parts.size), lists_carried(parts, to, parts.size)
  claim count <= from.size and count <= to.size
  claim every i in 0..count { are_twins(parts[from[i]], parts[to[i]], cycle) }
  decreases count

  if count > 0 {
    at = count - 1
    twins_line_up(parts, order, cycle, from, to, at)
  }
}
