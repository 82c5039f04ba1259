// What --first makes of a table. These definitions are only for claims, and share no code with
// placing.stet, which does the work.
import ./dispatch { Entry, Table }
import ./duties { Duty }
import ./orders { has_each_once, index_in }
import ./validity

// `first` has the positions of the named duties, in the order in which they were named. A duty's
// place is where it was first named, and those that weren't named share the last place.
pub spec fn places_for(duties: [Duty], first: [Size]) -> [Int] {
  range_list(0, duties.size).map(duty => index_in(first, duty))
}

pub spec fn place_of(places: [Int], line: Entry) -> Int { places.get(line.duty) else 0 }

// Whether the upper line is of a job that the lower one follows.
pub spec fn leads(duties: [Duty], upper: Entry, lower: Entry) -> Bool {
  lower.duty < duties.size
    and duties[lower.duty].after.has(upper.duty)
    and upper.job == lower.job
    and upper.is_carried == lower.is_carried
}

// Whether line `lower` has to wait for line `upper` directly. Both are positions in the plan.
pub spec fn must_stay_below(duties: [Duty], lines: [Entry], lower: Int, upper: Int) -> Bool {
  0 <= upper < lower < lines.size
    and lines[upper].first == lines[lower].first
    and (lines[upper].duty == lines[lower].duty or leads(duties, lines[upper], lines[lower]))
}

// The order that was asked for in a frame: by place, and otherwise as planned.
pub spec fn is_asked_sooner(places: [Int], lines: [Entry], one: Int, other: Int) -> Bool {
  require 0 <= one < lines.size, 0 <= other < lines.size

  (place_of(places, lines[one]), one) < (place_of(places, lines[other]), other)
}

// Whether the lines that end up at `i` and, lower down, at `j` are the right way around. `order`
// has the position that each line came from.
pub spec fn are_placed(
  duties: [Duty],
  places: [Int],
  lines: [Entry],
  order: [Size],
  i: Int,
  j: Int,
) -> Bool {
  require 0 <= i < j < order.size, every source in order { source < lines.size }

  (upper, lower) = (order[i], order[j])
  if lines[upper].first != lines[lower].first { return upper < lower }
  if must_stay_below(duties, lines, upper, lower) { return false }

  // A line is above one that was asked for sooner only if that, or one in between, waits for it.
  is_asked_sooner(places, lines, upper, lower)
    or any k in i + 1..=j { must_stay_below(duties, lines, order[k], upper) }
}

pub spec fn is_line_order(duties: [Duty], places: [Int], lines: [Entry], order: [Size]) -> Bool {
  has_each_once(order, lines.size) and every j in 0..order.size {
    every i in 0..j { are_placed(duties, places, lines, order, i, j) }
  }
}

// Whether `moved` has the lines from the positions in `order`.
pub spec fn in_order_of(lines: [Entry], order: [Size], moved: [Entry]) -> Bool {
  moved.size == order.size
    and every at, source in order { source < lines.size and moved[at] == lines[source] }
}

// Whether `placed` is what --first makes of a table.
pub spec fn is_placed(duties: [Duty], first: [Size], plan: Table, placed: Table) -> Bool {
  if first.is_empty() { return placed == plan }
  placed.cycle == plan.cycle and placed.frame == plan.frame and any order: List<Size> {
    is_line_order(duties, places_for(duties, first), plan.entries, order)
      and in_order_of(plan.entries, order, placed.entries)
  }
}

// When a line starts, from the start of its frames.
pub spec fn start_of(lines: [Entry], at: Int) -> Int {
  require 0 <= at < lines.size

  validity.load(lines[..at], lines[at].first)
}

// Whether each of a duty's lines starts no later than it was planned to.
pub spec fn is_never_later(duty: Size, plan: Table, placed: Table) -> Bool {
  every at, line in plan.entries {
    line.duty != duty or any now, moved in placed.entries {
      moved == line and start_of(placed.entries, now) <= start_of(plan.entries, at)
    }
  }
}

// Whether these duties' lines have the same positions in both tables, and start at the same times.
pub spec fn start_alike(named: [Size], one: [Entry], other: [Entry]) -> Bool {
  other.size == one.size and every at, line in one {
    if named.has(line.duty) {
      other[at] == line and start_of(other, at) == start_of(one, at)
    }
  }
}

// Whether a line is a named duty's, or a named line has to wait for it, directly or not.
pub spec fn is_wanted(duties: [Duty], first: [Size], lines: [Entry], at: Int) -> Bool {
  decreases lines.size - at

  0 <= at < lines.size
    and (first.has(lines[at].duty) or any lower in at + 1..lines.size {
      must_stay_below(duties, lines, lower, at) and is_wanted(duties, first, lines, lower)
    })
}
