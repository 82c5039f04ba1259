// Why counting each item's untaken prerequisites finds those that are ready.
part of turns

spec fn is_taken(order: [Size], item: Int) -> Bool { index_in(order, item) < order.size }

spec fn untaken_among(listed: [Size], order: [Size]) -> Int {
  listed.count(needed => not is_taken(order, needed))
}

// Whether `ready` has, once each, just the untaken items that wait for no other, with their keys.
spec fn lists_ready(
  ready: [(Int, Size)],
  keys: [Int],
  untaken_counts: [Int],
  order: [Size],
) -> Bool {
  keys.size == untaken_counts.size
    and (every each in ready { each.1 < keys.size and each.0 == keys[each.1] })
    and every item, count in untaken_counts {
      ready.count_of((keys[item], item)) == Int(count == 0 and not is_taken(order, item))
        and (count == 0 or not is_taken(order, item))
    }
}

proof fn one_fewer_untaken(listed: [Size], order: [Size], taken: Size) {
  require not is_taken(order, taken)
  claim untaken_among(listed, order)
    == untaken_among(listed, order + [taken]) + listed.count_of(taken)
}

proof fn ready_by_count(prerequisites: [List<Size>], order: [Size]) {
  claim every item, listed in prerequisites {
    is_ready(prerequisites, order, order.size, item)
      == (untaken_among(listed, order) == 0 and not is_taken(order, item))
  }
}

proof fn takes_first_ready(prerequisites: [List<Size>], keys: [Int], order: [Size], taken: Size) {
  require are_in_turn(prerequisites, keys, order), is_ready(prerequisites, order, order.size, taken)
  require every other in 0..prerequisites.size {
    if is_ready(prerequisites, order, order.size, other) {
      (keys[taken], taken) >= (keys[other], other)
    }
  }

  claim are_in_turn(prerequisites, keys, order + [taken])
}
