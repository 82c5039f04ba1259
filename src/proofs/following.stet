// Why it's enough to pass releases and deadlines along each `after`, one at a time.
part of narrowing

proof fn holds_within(duties: [Duty], other: Int, links: Int, holds: fn(Int) -> Bool) {
  require are_linked(duties), holds(other)
  require every position, duty in duties {
    every leader in duty.after { holds(position) or not holds(leader) }
  }

  claim every duty in 0..duties.size { holds(duty) or not leads_to(duties, duty, other, links) }
  decreases links

  if links > 0 { holds_within(duties, other, links - 1, holds) }
}

// What holds of one duty, and passes from each leader to its followers, holds of all that follow
// it.
proof fn holds_of_followers(duties: [Duty], duty: Int, other: Int, holds: fn(Int) -> Bool) {
  require are_linked(duties), is_or_follows(duties, duty, other), holds(other)
  require every position, each in duties {
    every leader in each.after { holds(position) or not holds(leader) }
  }

  claim holds(duty)

  prove every links: Links {
    if leads_to(duties, duty, other, links.count) { holds(duty) }
  } by {
    holds_within(duties, other, links.count, holds)
  }
}

proof fn is_itself(duties: [Duty]) {
  claim every duty in 0..duties.size { is_or_follows(duties, duty, duty) }
}

proof fn follows_by(duties: [Duty], duty: Int, other: Int, links: Links) {
  require leads_to(duties, duty, other, links.count)
  claim is_or_follows(duties, duty, other)
}

proof fn follows_through(duties: [Duty], duty: Int, leader: Size, other: Int) {
  require 0 <= duty < duties.size,
    duties[duty].after.has(leader),
    is_or_follows(duties, leader, other)
  claim is_or_follows(duties, duty, other)

  prove every links: Links {
    if leads_to(duties, leader, other, links.count) { is_or_follows(duties, duty, other) }
  } by {
    follows_by(duties, duty, other, Links { count: max(links.count, 0) + 1 })
  }
}

proof fn follows_its_leaders(duties: [Duty], duty: Int, leader: Size) {
  require are_linked(duties), 0 <= duty < duties.size, duties[duty].after.has(leader)
  claim is_or_follows(duties, duty, leader)

  follows_through(duties, duty, leader, leader)
}

proof fn follows_in_turn(duties: [Duty], duty: Int, middle: Int, other: Int) {
  require are_linked(duties),
    is_or_follows(duties, duty, middle),
    is_or_follows(duties, middle, other)
  claim is_or_follows(duties, duty, other)

  prove every position, each in duties {
    every leader in each.after {
      if is_or_follows(duties, leader, other) { is_or_follows(duties, position, other) }
    }
  } by {
    follows_through(duties, position, leader, other)
  }

  holds_of_followers(duties, duty, middle, each => is_or_follows(duties, each, other))
}

proof fn leaders_rank_first(duties: [Duty], order: [Size]) {
  require is_ranking(duties, order)
  claim has_each_once(order, duties.size)
  claim every position, duty in duties {
    every leader in duty.after { index_in(order, leader) < index_in(order, position) }
  }
}

// Whether `a` is `b`, or wins over it as a source of a release.
spec fn is_released_last(duties: [Duty], a: Int, b: Int) -> Bool {
  0 <= a < duties.size and 0 <= b < duties.size and (-duties[a].offset, a) <= (-duties[b].offset, b)
}

spec fn is_due_first(duties: [Duty], a: Int, b: Int) -> Bool {
  0 <= a < duties.size and 0 <= b < duties.size and (due(duties[a]), a) <= (due(duties[b]), b)
}

// Whether each duty's source could be the right one, and those of the first `count` ranks are no
// worse than their leaders'.
spec fn has_taken_releases(duties: [Duty], order: [Size], sources: [Size], count: Int) -> Bool {
  sources.size == duties.size and every duty, source in sources {
    is_or_follows(duties, duty, source)
      and is_released_last(duties, source, duty)
      and (index_in(order, duty) >= count or every leader in duties[duty].after {
        leader < duties.size and is_released_last(duties, source, sources[leader])
      })
  }
}

// The same for deadlines, which the duties from the rank `count` on have handed to their leaders.
spec fn has_handed_deadlines(duties: [Duty], order: [Size], sources: [Size], count: Int) -> Bool {
  sources.size == duties.size and every duty, source in sources {
    is_or_follows(duties, source, duty)
      and is_due_first(duties, source, duty)
      and (index_in(order, duty) < count or every leader in duties[duty].after {
        leader < duties.size and is_due_first(duties, sources[leader], source)
      })
  }
}

proof fn releases_are_set(duties: [Duty], order: [Size], sources: [Size]) {
  require are_linked(duties),
    has_each_once(order, duties.size),
    has_taken_releases(duties, order, sources, duties.size)
  claim every duty, source in sources { sets_release(duties, duty, source) }

  prove every duty, source in sources {
    every other in 0..duties.size {
      if is_or_follows(duties, duty, other) { is_released_last(duties, source, other) }
    }
  } by {
    holds_of_followers(
      duties,
      duty,
      other,
      each => 0 <= each < sources.size and is_released_last(duties, sources[each], other),
    )
  }
}

proof fn deadlines_are_set(duties: [Duty], order: [Size], sources: [Size]) {
  require are_linked(duties), has_handed_deadlines(duties, order, sources, 0)
  claim every duty, source in sources { sets_deadline(duties, duty, source) }

  prove every duty, source in sources {
    every other in 0..duties.size {
      if is_or_follows(duties, other, duty) { is_due_first(duties, source, sources[other]) }
    }
  } by {
    holds_of_followers(
      duties,
      other,
      duty,
      each => 0 <= each < sources.size and is_due_first(duties, source, sources[each]),
    )
  }
}

// The duty that sets a deadline follows the one that sets the release, so it'd be due too soon.
proof fn window_stays_open(duties: [Duty], duty: Int, first: Int, last: Int) {
  require are_linked(duties),
    0 <= duty < duties.size,
    sets_release(duties, duty, first),
    sets_deadline(duties, duty, last)
  require not is_due_too_soon(duties, last)
  claim duties[duty].offset <= duties[first].offset < due(duties[last]) <= due(duties[duty])
  claim duties[first].period == duties[duty].period

  follows_in_turn(duties, last, duty, first)
  shares_period(duties, duty, first)
}

proof fn shares_period(duties: [Duty], duty: Int, other: Int) {
  require are_linked(duties), 0 <= other < duties.size, is_or_follows(duties, duty, other)
  claim 0 <= duty < duties.size and duties[duty].period == duties[other].period

  holds_of_followers(
    duties,
    duty,
    other,
    each => 0 <= each < duties.size and duties[each].period == duties[other].period,
  )
}
