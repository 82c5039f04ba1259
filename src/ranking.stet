// Ranks the duties, so that each comes after those that it follows. A tie between two jobs goes to
// the duty that's ranked first.
import graph
import ./duties { Duty, are_linked }
import ./orders { has_each_once, index_in }
import ./turns { are_in_turn, is_ready }

part proofs/ranks

// `order` has the duties' positions by rank. Each rank goes to the first-listed duty that's ready.
pub spec fn is_ranking(duties: [Duty], order: [Size]) -> Bool {
  leaders = duties.map(duty => duty.after)
  has_each_once(order, duties.size) and every rank, duty in order {
    is_ready(leaders, order, rank, duty)
      and every earlier in 0..duty { not is_ready(leaders, order, rank, earlier) }
  }
}

pub spec fn can_be_ranked(duties: [Duty]) -> Bool {
  any order: List<Size> { is_ranking(duties, order) }
}

// Returns none if some duty follows itself.
pub fn rank(duties: [Duty]) -> List<Size>? {
  proved require are_linked(duties)
  claim never panics
  claim if result is some(order) { is_ranking(duties, order) } else { not can_be_ranked(duties) }

  // The sooner a duty is listed, the greater its key.
  keys = List.filled_by(duties.size, position => duties.size - position)
  order = turns.take_in_turn(duties.map(duty => duty.after), keys)
  proof ends_with_ranking(duties, keys, order)
  if order.size == duties.size { order } else { none }
}

// A duty that's left unranked may only follow a circle, and not be in one.
pub fn first_to_follow_itself(duties: [Duty]) -> Size? {
  leaders =
    graph.Graph.of(duties, (edit edges, duty) => for leader in duty.after { edges.add(leader) })
  components = leaders.strongly_connected_components()
  for position in 0..duties.size {
    if leaders.is_on_cycle(components, position) { return position }
  }

  none
}
