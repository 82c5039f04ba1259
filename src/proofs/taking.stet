// Why counting each duty's untaken leaders gives the ranking, and stops short only if there's none.
part of ranking

// Whether each duty taken so far was the first listed that was ready.
spec fn begins_ranking(duties: [Duty], order: [Size]) -> Bool {
  every rank, duty in order {
    rank_of(order, duty) == rank
      and is_ready(duties, order, rank, duty)
      and every earlier in 0..duty { not is_ready(duties, order, rank, earlier) }
  }
}

spec fn is_taken(order: [Size], duty: Int) -> Bool { rank_of(order, duty) < order.size }

spec fn untaken_among(leaders: [Size], order: [Size]) -> Int {
  leaders.count(leader => not is_taken(order, leader))
}

// Whether `ready` has, once each, just the untaken duties that wait for no leader.
spec fn lists_ready(ready: [Size], untaken_leaders: [Int], order: [Size]) -> Bool {
  (every duty in ready { duty < untaken_leaders.size }) and every duty, count in untaken_leaders {
    ready.count_of(duty) == Int(count == 0 and not is_taken(order, duty))
      and (count == 0 or not is_taken(order, duty))
  }
}

proof fn one_fewer_untaken(leaders: [Size], order: [Size], taken: Size) {
  require not is_taken(order, taken)
  claim untaken_among(leaders, order)
    == untaken_among(leaders, order + [taken]) + leaders.count_of(taken)
}

proof fn ready_by_count(duties: [Duty], order: [Size]) {
  claim every position, duty in duties {
    is_ready(duties, order, order.size, position)
      == (untaken_among(duty.after, order) == 0 and not is_taken(order, position))
  }
}

proof fn takes_first_ready(duties: [Duty], order: [Size], taken: Size) {
  require begins_ranking(duties, order), is_ready(duties, order, order.size, taken)
  require every earlier in 0..taken { not is_ready(duties, order, order.size, earlier) }
  claim begins_ranking(duties, order + [taken])
}

// If there's a ranking, the taking can't stop before any of its duties.
proof fn takes_all_of(duties: [Duty], order: [Size], full: [Size], count: Int) {
  require is_ranking(duties, full), 0 <= count <= full.size
  require every duty in 0..duties.size { not is_ready(duties, order, order.size, duty) }
  claim every rank in 0..count { is_taken(order, full[rank]) }
  decreases count

  if count > 0 { takes_all_of(duties, order, full, count - 1) }
}

proof fn ends_with_ranking(duties: [Duty], order: [Size]) {
  require begins_ranking(duties, order)
  require every duty in 0..duties.size { not is_ready(duties, order, order.size, duty) }
  claim if order.size == duties.size {
    is_ranking(duties, order)
  } else {
    not can_be_ranked(duties)
  }

  pigeonhole_in_range(order, duty => duty, 0, duties.size)
  prove every full: List<Size> {
    if is_ranking(duties, full) { order.size == duties.size }
  } by {
    takes_all_of(duties, order, full, full.size)
    pigeonhole(full, duty => duty, order)
  }
}
