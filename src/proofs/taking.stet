// Why counting each item's untaken leaders gives the ranking, and stops short only if there's none.
part of ranking

spec fn is_taken(order: [Size], item: Int) -> Bool { index_in(order, item) < order.size }

spec fn untaken_among(leaders: [Size], order: [Size]) -> Int {
  leaders.count(leader => not is_taken(order, leader))
}

// Whether `ready` has, once each, just the untaken items that wait for no leader, with their keys.
spec fn lists_ready(
  ready: [(Int, Size)],
  keys: [Int],
  untaken_leaders: [Int],
  order: [Size],
) -> Bool {
  keys.size == untaken_leaders.size
    and (every each in ready { each.1 < keys.size and each.0 == keys[each.1] })
    and every item, count in untaken_leaders {
      ready.count_of((keys[item], item)) == Int(count == 0 and not is_taken(order, item))
        and (count == 0 or not is_taken(order, item))
    }
}

proof fn one_fewer_untaken(leaders: [Size], order: [Size], taken: Size) {
  require not is_taken(order, taken)
  claim untaken_among(leaders, order)
    == untaken_among(leaders, order + [taken]) + leaders.count_of(taken)
}

proof fn ready_by_count(leaders: [List<Size>], order: [Size]) {
  claim every item, listed in leaders {
    is_ready(leaders, order, order.size, item)
      == (untaken_among(listed, order) == 0 and not is_taken(order, item))
  }
}

proof fn takes_first_ready(leaders: [List<Size>], keys: [Int], order: [Size], taken: Size) {
  require are_in_turn(leaders, keys, order), is_ready(leaders, order, order.size, taken)
  require every other in 0..leaders.size {
    if is_ready(leaders, order, order.size, other) { (keys[taken], taken) <= (keys[other], other) }
  }

  claim are_in_turn(leaders, keys, order + [taken])
}

// If there's a ranking, the taking can't stop before any of its duties.
proof fn takes_all_of(duties: [Duty], order: [Size], full: [Size], count: Int) {
  spec leaders = duties.map(duty => duty.after)

  require is_ranking(duties, full), 0 <= count <= full.size
  require every duty in 0..duties.size { not is_ready(leaders, order, order.size, duty) }

  claim every rank in 0..count { is_taken(order, full[rank]) }

  decreases count

  if count > 0 { takes_all_of(duties, order, full, count - 1) }
}

proof fn ends_with_ranking(duties: [Duty], keys: [Int], order: [Size]) {
  spec leaders = duties.map(duty => duty.after)

  require are_in_turn(leaders, keys, order), every key in keys { key == 0 }
  require every duty in 0..duties.size { not is_ready(leaders, order, order.size, duty) }

  claim if order.size == duties.size {
    is_ranking(duties, order)
  } else {
    not can_be_ranked(duties)
  }

  pigeonhole_in_range(order, duty => duty, 0, duties.size)
  prove every full: List<Size> {
    if is_ranking(duties, full) { order.size == duties.size }
  } by {
    takes_all_of(duties, order, full, full.size)
    pigeonhole(full, duty => duty, order)
  }
}
