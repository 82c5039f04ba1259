// Ranks the duties, so that each comes after those that it follows. A tie between two jobs goes to
// the duty that's ranked first.
import graph
import ./duties { Duty, are_linked }
import ./orders { has_each_once, index_in }

part proofs/taking

// Whether an item is still untaken after the first `taken` of the order, and none of its leaders
// is. An item is a position in `leaders`.
pub spec fn is_ready(leaders: [List<Size>], order: [Size], taken: Int, item: Int) -> Bool {
  0 <= item < leaders.size
    and index_in(order, item) >= taken
    and every leader in leaders[item] { index_in(order, leader) < taken }
}

// `order` has the duties' positions by rank. Each rank goes to the first-listed duty that's ready.
pub spec fn is_ranking(duties: [Duty], order: [Size]) -> Bool {
  leaders = duties.map(duty => duty.after)
  has_each_once(order, duties.size) and every rank, duty in order {
    is_ready(leaders, order, rank, duty)
      and every earlier in 0..duty { not is_ready(leaders, order, rank, earlier) }
  }
}

pub spec fn can_be_ranked(duties: [Duty]) -> Bool {
  any order: List<Size> { is_ranking(duties, order) }
}

// Returns none if some duty follows itself.
pub fn rank(duties: [Duty]) -> List<Size>? {
  proved require are_linked(duties)
  claim never panics
  claim if result is some(order) { is_ranking(duties, order) } else { not can_be_ranked(duties) }

  equal_keys = List.filled(duties.size, 0)
  order = take_in_turn(duties.map(duty => duty.after), equal_keys)
  proof ends_with_ranking(duties, equal_keys, order)
  if order.size == duties.size { order } else { none }
}

// Whether each item of the order had the least key of those that were ready, and was the first
// listed if several had.
pub spec fn are_in_turn(leaders: [List<Size>], keys: [Int], order: [Size]) -> Bool {
  keys.size == leaders.size and every rank, item in order {
    index_in(order, item) == rank
      and is_ready(leaders, order, rank, item)
      and every other in 0..leaders.size {
        if is_ready(leaders, order, rank, other) { (keys[item], item) <= (keys[other], other) }
      }
  }
}

// Repeatedly takes the ready item with the least key, until none is ready.
pub fn take_in_turn(leaders: [List<Size>], keys: [Int]) -> List<Size> {
  proved require keys.size == leaders.size
  proved require every listed in leaders {
    every leader in listed { leader < leaders.size }
  }

  claim never panics
  claim are_in_turn(leaders, keys, result)
  claim every item in 0..leaders.size { not is_ready(leaders, result, result.size, item) }

  followers = followers_of(leaders)
  var untaken_leaders: List<Int> = leaders.map(listed => listed.size)
  var ready = Heap<(Int, Size)>(), order = List<Size>()
  for item, listed in leaders {
    invariant is_heap(ready.items(), (a, b) => a < b)
    invariant every each in ready.items() { each.1 < item and each.0 == keys[each.1] }
    invariant every each in 0..leaders.size {
      ready.items().count_of((keys[each], each)) == Int(each < item and leaders[each].is_empty())
    }

    if listed.is_empty() { ready.push((keys[item], item), (a, b) => a < b) }
  }

  while ready.pop((a, b) => a < b) is some((_, taken)) {
    invariant is_heap(ready.items(), (a, b) => a < b) and are_in_turn(leaders, keys, order)
    invariant untaken_leaders.size == leaders.size
      and lists_ready(ready.items(), keys, untaken_leaders, order)
    invariant every item, listed in leaders {
      untaken_leaders[item] == untaken_among(listed, order)
    }

    proof ready_by_count(leaders, order)
    prove taken < leaders.size and untaken_leaders[taken] == 0 and not is_taken(order, taken)
    prove every other in 0..leaders.size {
      untaken_leaders[other] != 0
        or is_taken(order, other)
        or (keys[taken], taken) <= (keys[other], other)
    }

    proof takes_first_ready(leaders, keys, order, taken)
    prove every listed in leaders {
      untaken_among(listed, order)
        == untaken_among(listed, order + [taken]) + listed.count_of(taken)
    } by {
      one_fewer_untaken(listed, order, taken)
    }

    order.push(taken)
    for at, follower in followers[taken] {
      invariant is_heap(ready.items(), (a, b) => a < b)
      invariant untaken_leaders.size == leaders.size
        and lists_ready(ready.items(), keys, untaken_leaders, order)
      invariant every item, listed in leaders {
        untaken_leaders[item]
          == untaken_among(listed, order) + followers[taken][at..].count_of(item)
      }

      prove untaken_leaders[follower] > 0
      untaken_leaders[follower] -= 1
      if untaken_leaders[follower] == 0 { ready.push((keys[follower], follower), (a, b) => a < b) }
    }
  }

  proof ready_by_count(leaders, order)
  order
}

// For each item, those that name it as a leader, once for each time that they do.
pub fn followers_of(leaders: [List<Size>]) -> List<List<Size>> {
  proved require every listed in leaders {
    every leader in listed { leader < leaders.size }
  }

  claim result.size == leaders.size and every leader, followers in result {
    (every follower in followers { follower < leaders.size })
      and every item, listed in leaders { followers.count_of(item) == listed.count_of(leader) }
  }

  var followers = List.filled(leaders.size, List<Size>())
  for item, named in leaders {
    for at, leader in named {
      invariant followers.size == leaders.size and every each, listed in followers {
        (every follower in listed { follower <= item })
          and listed.count_of(item) == named[..at].count_of(each)
          and every earlier in 0..item {
            listed.count_of(earlier) == leaders[earlier].count_of(each)
          }
      }

      followers[leader].push(item)
    }
  }

  followers
}

// A duty that's left unranked may only follow a circle, and not be in one.
pub fn first_to_follow_itself(duties: [Duty]) -> Size? {
  leaders =
    graph.Graph.of(duties, (edit edges, duty) => for leader in duty.after { edges.add(leader) })
  components = leaders.strongly_connected_components()
  for position in 0..duties.size {
    if leaders.is_on_cycle(components, position) { return position }
  }

  none
}
