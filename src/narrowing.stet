// Narrows each duty's window to the time in which it can really run: not before the duties that it
// follows are released, and not after those that follow it are due.
//
// A leader's narrowed window then opens and closes no later than its follower's, and it wins a tie.
// So running whatever is due first keeps the order, and the flow needn't know of it (Blazewicz,
// 1976). Linked duties share a period, so what holds for their jobs 0 holds for all their jobs.
import ./dispatch { Entry, Table }
import ./duties { Duty, Ticks, are_linked }
import ./orders { has_each_once, index_in }
import ./overload { is_impossible }
import ./ranking { can_be_ranked, is_ranking }
import ./urgency { is_unfinished, waits_for_leaders }
import ./validity { is_valid }

part proofs/following, proofs/waiting

// Whether at most `links` `after`s lead from one duty to the other.
spec fn leads_to(duties: [Duty], duty: Int, other: Int, links: Int) -> Bool {
  decreases links

  if not (0 <= duty < duties.size) { return false }
  duty == other
    or (links > 0
      and any leader in duties[duty].after { leads_to(duties, leader, other, links - 1) })
}

spec data Links { count: Int }

// Whether a duty is the other one, or follows it directly or through others.
pub spec fn is_or_follows(duties: [Duty], duty: Int, other: Int) -> Bool {
  opaque
  any links: Links { leads_to(duties, duty, other, links.count) }
}

// When job 0 is due.
pub spec fn due(duty: Duty) -> Int { duty.offset + duty.deadline }

// Whether `source` is released last among a duty and those it follows, and is listed first if
// several are.
pub spec fn sets_release(duties: [Duty], duty: Int, source: Int) -> Bool {
  0 <= source < duties.size
    and is_or_follows(duties, duty, source)
    and every position, other in duties {
      if is_or_follows(duties, duty, position) {
        (-duties[source].offset, source) <= (-other.offset, position)
      }
    }
}

// The same for the one that's due first, among a duty and those that follow it.
pub spec fn sets_deadline(duties: [Duty], duty: Int, source: Int) -> Bool {
  0 <= source < duties.size
    and is_or_follows(duties, source, duty)
    and every position, other in duties {
      if is_or_follows(duties, position, duty) {
        (due(duties[source]), source) <= (due(other), position)
      }
    }
}

// Whether a duty is due by the time that one it follows is released.
pub spec fn is_due_too_soon(duties: [Duty], duty: Int) -> Bool {
  0 <= duty < duties.size and any position, other in duties {
    is_or_follows(duties, duty, position) and due(duties[duty]) <= other.offset
  }
}

// The first duty that's due too soon, and the one that it takes its release from.
pub data Conflict { duty: Size, source: Size }

pub spec fn is_first_conflict(duties: [Duty], conflict: Conflict) -> Bool {
  conflict.duty < duties.size
    and sets_release(duties, conflict.duty, conflict.source)
    and due(duties[conflict.duty]) <= duties[conflict.source].offset
    and every earlier in 0..conflict.duty { not is_due_too_soon(duties, earlier) }
}

pub spec fn never_fits(duties: [Duty]) -> Bool {
  every cycle: Ticks {
    every frame: Ticks { is_impossible(duties, cycle, frame) }
  }
}

// The duties, and what planning works out from their `after`s. A duty has the same position in each
// list but `order`.
pub type Workload {
  pub readonly listed: List<Duty>,  // each with its own window
  pub readonly narrowed: List<Duty>,
  pub readonly release_from: List<Size>,
  pub readonly deadline_from: List<Size>,
  pub readonly order: List<Size>,  // the duties' positions, by rank
}
  claim are_linked(@listed) and is_ranking(@listed, @order)
  claim @narrowed.size == @listed.size
    and @release_from.size == @listed.size
    and @deadline_from.size == @listed.size
  claim every duty, source in @release_from {
    sets_release(@listed, duty, source) and @narrowed[duty].offset == @listed[source].offset
  }
  claim every duty, source in @deadline_from {
    sets_deadline(@listed, duty, source) and due(@narrowed[duty]) == due(@listed[source])
  }
  claim every position, duty in @narrowed {
    duty.name == @listed[position].name
      and duty.period == @listed[position].period
      and duty.running_time == @listed[position].running_time
      and duty.after == @listed[position].after
  }

pub fn Workload.new(duties: [Duty]) -> Workload fails Conflict {
  proved require are_linked(duties) and can_be_ranked(duties)
  claim never panics
  claim if succeeds { result.listed == duties }
  claim if succeeds {
    every duty in 0..duties.size { not is_due_too_soon(duties, duty) }
  }

  claim if fails conflict { is_first_conflict(duties, conflict) }

  order = ranking.rank(duties) else panic("a duty follows itself")
  release_from = release_sources(duties, order)
  for duty, source in release_from {
    if duties[duty].first_due() <= duties[source].offset { fail Conflict { duty, source } }
  }

  deadline_from = deadline_sources(duties, order)
  narrowed = List.filled_by(duties.size, position => {
    proof window_stays_open(duties, position, release_from[position], deadline_from[position])
    offset = duties[release_from[position]].offset
    Duty {
      ..duties[position],
      offset,
      deadline: duties[deadline_from[position]].first_due() - offset,
    }
  })

  Workload { listed: duties, narrowed, release_from, deadline_from, order }
}

// Each duty takes the latest release from its leaders, which have taken theirs already.
fn release_sources(duties: [Duty], order: [Size]) -> List<Size> {
  proved require are_linked(duties) and is_ranking(duties, order)
  claim result.size == duties.size
    and every duty, source in result { sets_release(duties, duty, source) }

  var sources: List<Size> = List.filled_by(duties.size, position => position)
  proof is_itself(duties)
  proof leaders_rank_first(duties, order)
  for rank, duty in order {
    for at, leader in duties[duty].after {
      invariant has_taken_releases(duties, order, sources, rank)
      invariant every done in duties[duty].after[..at] {
        is_released_last(duties, sources[duty], sources[done])
      }

      proof follows_through(duties, duty, leader, sources[leader])
      (offered, held) = (sources[leader], sources[duty])
      if (-duties[offered].offset, offered) < (-duties[held].offset, held) {
        sources[duty] = offered
      }
    }
  }

  proof releases_are_set(duties, order, sources)
  sources
}

// Each duty hands the earliest deadline to its leaders, once its followers have handed it theirs.
fn deadline_sources(duties: [Duty], order: [Size]) -> List<Size> {
  proved require are_linked(duties) and is_ranking(duties, order)
  claim result.size == duties.size
    and every duty, source in result { sets_deadline(duties, duty, source) }

  var sources: List<Size> = List.filled_by(duties.size, position => position)
  proof is_itself(duties)
  proof leaders_rank_first(duties, order)
  for rank, duty in reverse order {
    invariant has_handed_deadlines(duties, order, sources, rank)

    for at, leader in duties[duty].after {
      invariant has_handed_deadlines(duties, order, sources, rank + 1)
      invariant every done in duties[duty].after[..at] {
        is_due_first(duties, sources[done], sources[duty])
      }

      proof follows_its_leaders(duties, duty, leader)
      proof follows_in_turn(duties, sources[duty], duty, leader)
      (offered, held) = (sources[duty], sources[leader])
      if (duties[offered].first_due(), offered) < (duties[held].first_due(), held) {
        sources[leader] = offered
      }
    }
  }

  proof deadlines_are_set(duties, order, sources)
  sources
}
