// Takes items one at a time, each only after its prerequisites have been taken. It's how the duties
// are ranked, and how --first orders a frame's lines.
//
// An item is a position in `prerequisites`, which lists those of each item.
import ./orders { index_in }

part proofs/taking

// Whether an item is still untaken after the first `taken` of the order, and none of its
// prerequisites is.
pub spec fn is_ready(prerequisites: [List<Size>], order: [Size], taken: Int, item: Int) -> Bool {
  0 <= item < prerequisites.size
    and index_in(order, item) >= taken
    and every needed in prerequisites[item] { index_in(order, needed) < taken }
}

// Whether each item of the order had the greatest key of those that were ready, and was the last
// listed if several had.
pub spec fn are_in_turn(prerequisites: [List<Size>], keys: [Int], order: [Size]) -> Bool {
  keys.size == prerequisites.size and every turn, item in order {
    index_in(order, item) == turn
      and is_ready(prerequisites, order, turn, item)
      and every other in 0..prerequisites.size {
        if is_ready(prerequisites, order, turn, other) {
          (keys[item], item) >= (keys[other], other)
        }
      }
  }
}

// Repeatedly takes the ready item with the greatest key, or the last listed of several, until none
// is ready.
pub fn take_in_turn(prerequisites: [List<Size>], keys: [Int]) -> List<Size> {
  proved require keys.size == prerequisites.size
  proved require every listed in prerequisites {
    every needed in listed { needed < prerequisites.size }
  }

  claim never panics
  claim are_in_turn(prerequisites, keys, result)
  claim every item in 0..prerequisites.size {
    not is_ready(prerequisites, result, result.size, item)
  }

  dependents = inverted(prerequisites)
  var untaken_counts: List<Int> = prerequisites.map(listed => listed.size)
  var ready = Heap<(Int, Size)>(), order = List<Size>()
  for item, listed in prerequisites {
    invariant is_heap(ready.items(), (a, b) => a > b)
    invariant every each in ready.items() { each.1 < item and each.0 == keys[each.1] }
    invariant every each in 0..prerequisites.size {
      ready.items().count_of((keys[each], each))
        == Int(each < item and prerequisites[each].is_empty())
    }

    if listed.is_empty() { ready.push((keys[item], item), (a, b) => a > b) }
  }

  while ready.pop((a, b) => a > b) is some((_, taken)) {
    invariant is_heap(ready.items(), (a, b) => a > b) and are_in_turn(prerequisites, keys, order)
    invariant untaken_counts.size == prerequisites.size
      and lists_ready(ready.items(), keys, untaken_counts, order)
    invariant every item, listed in prerequisites {
      untaken_counts[item] == untaken_among(listed, order)
    }

    proof ready_by_count(prerequisites, order)
    prove taken < prerequisites.size and untaken_counts[taken] == 0 and not is_taken(order, taken)
    prove every other in 0..prerequisites.size {
      untaken_counts[other] != 0
        or is_taken(order, other)
        or (keys[taken], taken) >= (keys[other], other)
    }

    proof takes_first_ready(prerequisites, keys, order, taken)
    prove every listed in prerequisites {
      untaken_among(listed, order)
        == untaken_among(listed, order + [taken]) + listed.count_of(taken)
    } by {
      one_fewer_untaken(listed, order, taken)
    }

    order.push(taken)
    for at, dependent in dependents[taken] {
      invariant is_heap(ready.items(), (a, b) => a > b)
      invariant untaken_counts.size == prerequisites.size
        and lists_ready(ready.items(), keys, untaken_counts, order)
      invariant every item, listed in prerequisites {
        untaken_counts[item]
          == untaken_among(listed, order) + dependents[taken][at..].count_of(item)
      }

      prove untaken_counts[dependent] > 0
      untaken_counts[dependent] -= 1
      if untaken_counts[dependent] == 0 {
        ready.push((keys[dependent], dependent), (a, b) => a > b)
      }
    }
  }

  proof ready_by_count(prerequisites, order)
  order
}

// Turns links between items around: for each item, those that list it, as often as they do.
pub fn inverted(links: [List<Size>]) -> List<List<Size>> {
  proved require every listed in links {
    every target in listed { target < links.size }
  }

  claim result.size == links.size and every target, sources in result {
    (every source in sources { source < links.size })
      and every item, listed in links { sources.count_of(item) == listed.count_of(target) }
  }

  var sources = List.filled(links.size, List<Size>())
  for item, targets in links {
    for at, target in targets {
      invariant sources.size == links.size and every each, listed in sources {
        (every source in listed { source <= item })
          and listed.count_of(item) == targets[..at].count_of(each)
          and every earlier in 0..item { listed.count_of(earlier) == links[earlier].count_of(each) }
      }

      sources[target].push(item)
    }
  }

  sources
}
