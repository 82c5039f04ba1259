// Ranks the duties, so that each comes after those that it follows. A tie between two jobs goes to
// the duty that's ranked first.
import graph
import ./duties { Duty, are_linked }

part proofs/taking

// `order` has the duties' positions, from the first rank to the last.
pub spec fn rank_of(order: [Size], duty: Int) -> Int {
  opaque

  claim 0 <= result <= order.size and every rank in 0..result { order[rank] != duty }
  claim result == order.size or order[result] == duty

  order.find_where(each => each == duty) else order.size
}

// Whether `order` has each position below `count` once.
pub spec fn is_order(order: [Size], count: Int) -> Bool {
  order.size == count
    and (every rank, duty in order { duty < count and rank_of(order, duty) == rank })
    and every duty in 0..count { rank_of(order, duty) < count }
}

// Whether a duty is still untaken after the first `taken` of the order, and none of its leaders is.
spec fn is_ready(duties: [Duty], order: [Size], taken: Int, duty: Int) -> Bool {
  0 <= duty < duties.size
    and rank_of(order, duty) >= taken
    and every leader in duties[duty].after { rank_of(order, leader) < taken }
}

// Each rank goes to the first-listed duty that's ready.
pub spec fn is_ranking(duties: [Duty], order: [Size]) -> Bool {
  is_order(order, duties.size) and every rank, duty in order {
    is_ready(duties, order, rank, duty)
      and every earlier in 0..duty { not is_ready(duties, order, rank, earlier) }
  }
}

pub spec fn can_be_ranked(duties: [Duty]) -> Bool {
  any order: List<Size> { is_ranking(duties, order) }
}

// Returns none if some duty follows itself.
pub fn rank(duties: [Duty]) -> List<Size>? {
  proved require are_linked(duties)
  claim never panics
  claim if result is some(order) { is_ranking(duties, order) } else { not can_be_ranked(duties) }

  followers = followers_of(duties)
  var untaken_leaders: List<Int> = duties.map(duty => duty.after.size)
  var ready = Heap<Size>(), order = List<Size>()
  for position, duty in duties {
    invariant is_heap(ready.items(), (a, b) => a < b)
    invariant every each in ready.items() { each < position }
    invariant every each in 0..duties.size {
      ready.items().count_of(each) == Int(each < position and duties[each].after.is_empty())
    }

    if duty.after.is_empty() { ready.push(position, (a, b) => a < b) }
  }

  while ready.pop((a, b) => a < b) is some(taken) {
    invariant is_heap(ready.items(), (a, b) => a < b) and begins_ranking(duties, order)
    invariant untaken_leaders.size == duties.size
      and lists_ready(ready.items(), untaken_leaders, order)
    invariant every position, duty in duties {
      untaken_leaders[position] == untaken_among(duty.after, order)
    }

    proof ready_by_count(duties, order)
    prove taken < duties.size and untaken_leaders[taken] == 0 and not is_taken(order, taken)
    prove every earlier in 0..taken { untaken_leaders[earlier] != 0 or is_taken(order, earlier) }
    proof takes_first_ready(duties, order, taken)
    prove every duty in duties {
      untaken_among(duty.after, order)
        == untaken_among(duty.after, order + [taken]) + duty.after.count_of(taken)
    } by {
      one_fewer_untaken(duty.after, order, taken)
    }

    order.push(taken)
    for at, follower in followers[taken] {
      invariant is_heap(ready.items(), (a, b) => a < b)
      invariant untaken_leaders.size == duties.size
        and lists_ready(ready.items(), untaken_leaders, order)
      invariant every position, duty in duties {
        untaken_leaders[position]
          == untaken_among(duty.after, order) + followers[taken][at..].count_of(position)
      }

      prove untaken_leaders[follower] > 0
      untaken_leaders[follower] -= 1
      if untaken_leaders[follower] == 0 { ready.push(follower, (a, b) => a < b) }
    }
  }

  proof ready_by_count(duties, order)
  proof ends_with_ranking(duties, order)
  if order.size == duties.size { order } else { none }
}

// For each duty, those that name it, once for each `after` that does.
fn followers_of(duties: [Duty]) -> List<List<Size>> {
  proved require are_linked(duties)
  claim result.size == duties.size and every leader, followers in result {
    (every follower in followers { follower < duties.size }) and every position, duty in duties {
      followers.count_of(position) == duty.after.count_of(leader)
    }
  }

  var followers = List.filled(duties.size, List<Size>())
  for position, duty in duties {
    for at, leader in duty.after {
      invariant followers.size == duties.size and every each, listed in followers {
        (every follower in listed { follower <= position })
          and listed.count_of(position) == duty.after[..at].count_of(each)
          and every earlier in 0..position {
            listed.count_of(earlier) == duties[earlier].after.count_of(each)
          }
      }

      followers[leader].push(position)
    }
  }

  followers
}

// A duty that's left unranked may only follow a circle, and not be in one.
pub fn first_to_follow_itself(duties: [Duty]) -> Size? {
  leaders =
    graph.Graph.of(duties, (edit edges, duty) => for leader in duty.after { edges.add(leader) })
  components = leaders.strongly_connected_components()
  for position in 0..duties.size {
    if leaders.is_on_cycle(components, position) { return position }
  }

  none
}
