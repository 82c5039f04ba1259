// A slow, obvious scheduler to compare with. It's written from the spec, with an edge for each job
// and frame, and calls none of the planner's code.
import graph
import ./duties { Duty }

pub fn positions(duties: [Duty]) -> List<Size> { List.filled_by(duties.size, i => i) }

// The duties that this one follows, directly or through others.
pub fn followed_by(duties: [Duty], duty: Size) -> Set<Size> {
  var found = Set.of(duties[duty].after)
  for _ in duties {
    for leader in found.keys() { found.extend(duties[leader].after) }
  }

  found
}

// Repeatedly takes the first-listed duty that follows no duty still untaken.
pub fn ranked(duties: [Duty]) -> List<Size> {
  var taken = List<Size>()
  while positions(duties).find_where(
    duty => not taken.has(duty) and followed_by(duties, duty).all(other => taken.has(other))
  ) is some(next) {
    taken.push(next)
  }

  taken
}

// The first-listed duty with the latest release, among this one and those that it follows.
pub fn release_source(duties: [Duty], duty: Size) -> Size {
  leaders = followed_by(duties, duty)
  among = positions(duties).filter(other => other == duty or leaders.has(other))
  among.sorted_by(other => -duties[other].offset)[0]
}

// The first-listed duty with the earliest deadline, among this one and those that follow it.
pub fn deadline_source(duties: [Duty], duty: Size) -> Size {
  among = positions(duties).filter(other => other == duty or followed_by(duties, other).has(duty))
  among.sorted_by(other => duties[other].offset + duties[other].deadline)[0]
}

pub fn is_due_too_soon(duties: [Duty], duty: Size) -> Bool {
  duties[duty].offset + duties[duty].deadline <= duties[release_source(duties, duty)].offset
}

pub fn has_conflict(duties: [Duty]) -> Bool {
  positions(duties).any(duty => is_due_too_soon(duties, duty))
}

pub fn narrowed(duties: [Duty]) -> List<Duty> {
  positions(duties).map(duty => {
    (first, last) = (duties[release_source(duties, duty)], duties[deadline_source(duties, duty)])
    Duty {
      ..duties[duty],
      offset: first.offset,
      deadline: last.offset + last.deadline - first.offset,
    }
  })
}

// Whether a frame of the table lies wholly in a job's window, in this cycle or any later one.
pub fn may_use(duty: Duty, job: Int, cycle: Int, length: Int, frame: Int) -> Bool {
  release = duty.offset + job * duty.period
  for start in frame * length..release + duty.deadline by cycle {
    if start >= release and start + length <= release + duty.deadline { return true }
  }

  false
}

// Returns the work that can't be placed, by the library's maximum flow.
pub fn shortfall(duties: [Duty], cycle: Int, length: Int) -> Int {
  (source, sink) = (0, 1)
  frames = cycle / length
  var edges = List<(Int, Int)>(), capacities = List<u32>(), nodes = 2 + frames, work = 0
  for frame in 0..frames {
    edges.push((2 + frame, sink))
    capacities.push(u32(length))
  }

  for duty in duties {
    for job in 0..cycle / duty.period {
      edges.push((source, nodes))
      capacities.push(u32(duty.running_time))
      for frame in 0..frames {
        if not may_use(duty, job, cycle, length, frame) { continue }
        edges.push((nodes, 2 + frame))
        capacities.push(u32(length))
      }

      nodes += 1
      work += duty.running_time
    }
  }

  network = graph.Network.from_edges(nodes, edges) else panic("every edge joins two nodes")
  work - network.max_flow(source, sink, capacities).total
}
