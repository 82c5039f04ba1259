// Why taking the duties in turn gives their ranking, and stops short only if there's none.
part of ranking

// If there's a ranking, the taking can't stop before any of its duties.
proof fn takes_all_of(duties: [Duty], order: [Size], full: [Size], count: Int) {
  spec leaders = duties.map(duty => duty.after)

  require is_ranking(duties, full), 0 <= count <= full.size
  require every duty in 0..duties.size { not is_ready(leaders, order, order.size, duty) }

  claim every rank in 0..count { index_in(order, full[rank]) < order.size }

  decreases count

  if count > 0 { takes_all_of(duties, order, full, count - 1) }
}

proof fn ends_with_ranking(duties: [Duty], keys: [Int], order: [Size]) {
  spec leaders = duties.map(duty => duty.after)

  require are_in_turn(leaders, keys, order), every duty, key in keys { key == duties.size - duty }
  require every duty in 0..duties.size { not is_ready(leaders, order, order.size, duty) }

  claim if order.size == duties.size {
    is_ranking(duties, order)
  } else {
    not can_be_ranked(duties)
  }

  pigeonhole_in_range(order, duty => duty, 0, duties.size)
  prove every full: List<Size> {
    if is_ranking(duties, full) { order.size == duties.size }
  } by {
    takes_all_of(duties, order, full, full.size)
    pigeonhole(full, duty => duty, order)
  }
}
