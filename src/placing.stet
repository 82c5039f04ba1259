// Moves the lines of the duties that --first names to the top of their frames.
//
// A line never passes one of its own duty, or of a job that it follows, since it would then start
// before that had finished. So it takes those up with it.
import ./checker
import ./dispatch { Entry, Table }
import ./duties { Duty, are_linked }
import ./orders { has_each_once, index_in }
import ./turns { are_in_turn, is_ready }
import ./urgency
import ./validity

part proofs/reordering, proofs/starting

// `first` has the positions of the named duties, in the order in which they were named. A duty's
// place is where it was first named, and those that weren't named share the last place.
spec fn places_for(duties: [Duty], first: [Size]) -> [Int] {
  range_list(0, duties.size).map(duty => index_in(first, duty))
}

spec fn place_of(places: [Int], line: Entry) -> Int { places.get(line.duty) else 0 }

// Whether the upper line is of a job that the lower one follows.
spec fn leads(duties: [Duty], upper: Entry, lower: Entry) -> Bool {
  lower.duty < duties.size
    and duties[lower.duty].after.has(upper.duty)
    and upper.job == lower.job
    and upper.is_carried == lower.is_carried
}

// Whether line `lower` has to wait for line `upper` directly. Both are positions in the plan.
spec fn must_stay_below(duties: [Duty], lines: [Entry], lower: Int, upper: Int) -> Bool {
  0 <= upper < lower < lines.size
    and lines[upper].first == lines[lower].first
    and (lines[upper].duty == lines[lower].duty or leads(duties, lines[upper], lines[lower]))
}

// The order that was asked for in a frame: by place, and otherwise as planned.
spec fn is_asked_sooner(places: [Int], lines: [Entry], one: Int, other: Int) -> Bool {
  require 0 <= one < lines.size, 0 <= other < lines.size

  (place_of(places, lines[one]), one) < (place_of(places, lines[other]), other)
}

// Whether the lines that end up at `i` and, lower down, at `j` are the right way around. `order`
// has the position that each line came from.
spec fn are_placed(
  duties: [Duty],
  places: [Int],
  lines: [Entry],
  order: [Size],
  i: Int,
  j: Int,
) -> Bool {
  require 0 <= i < j < order.size, every source in order { source < lines.size }

  (upper, lower) = (order[i], order[j])
  if lines[upper].first != lines[lower].first { return upper < lower }
  if must_stay_below(duties, lines, upper, lower) { return false }

  // A line is above one that was asked for sooner only if that, or one in between, waits for it.
  is_asked_sooner(places, lines, upper, lower)
    or any k in i + 1..=j { must_stay_below(duties, lines, order[k], upper) }
}

spec fn is_line_order(duties: [Duty], places: [Int], lines: [Entry], order: [Size]) -> Bool {
  has_each_once(order, lines.size) and every j in 0..order.size {
    every i in 0..j { are_placed(duties, places, lines, order, i, j) }
  }
}

// Whether `moved` has the lines from the positions in `order`.
spec fn in_order_of(lines: [Entry], order: [Size], moved: [Entry]) -> Bool {
  moved.size == order.size
    and every at, source in order { source < lines.size and moved[at] == lines[source] }
}

// Whether `placed` is what --first makes of a table.
pub spec fn is_placed(duties: [Duty], first: [Size], plan: Table, placed: Table) -> Bool {
  if first.is_empty() { return placed == plan }
  placed.cycle == plan.cycle and placed.frame == plan.frame and any order: List<Size> {
    is_line_order(duties, places_for(duties, first), plan.entries, order)
      and in_order_of(plan.entries, order, placed.entries)
  }
}

// When a line starts, from the start of its frames.
spec fn start_of(lines: [Entry], at: Int) -> Int {
  require 0 <= at < lines.size

  validity.load(lines[..at], lines[at].first)
}

// Whether each of a duty's lines starts no later than it was planned to.
pub spec fn is_never_later(duty: Size, plan: Table, placed: Table) -> Bool {
  every at, line in plan.entries {
    line.duty != duty or any now, moved in placed.entries {
      moved == line and start_of(placed.entries, now) <= start_of(plan.entries, at)
    }
  }
}

// Whether these duties' lines have the same positions in both tables, and start at the same times.
spec fn start_alike(named: [Size], one: [Entry], other: [Entry]) -> Bool {
  other.size == one.size and every at, line in one {
    if named.has(line.duty) {
      other[at] == line and start_of(other, at) == start_of(one, at)
    }
  }
}

// Naming more duties never changes when those named so far start.
pub proof fn more_names_change_no_start(
  duties: [Duty],
  first: [Size],
  more: [Size],
  plan: Table,
  earlier: Table,
  later: Table,
) {
  require is_placed(duties, first, plan, earlier), is_placed(duties, first + more, plan, later)
  require every line in plan.entries { line.duty < duties.size }
  claim start_alike(first, earlier.entries, later.entries)

  if not first.is_empty() { named_lines_stay(duties, first, more, plan, earlier, later) }
}

// Whether a line is a named duty's, or a named line has to wait for it, directly or not.
spec fn is_wanted(duties: [Duty], first: [Size], lines: [Entry], at: Int) -> Bool {
  decreases lines.size - at

  0 <= at < lines.size
    and (first.has(lines[at].duty) or any lower in at + 1..lines.size {
      must_stay_below(duties, lines, lower, at) and is_wanted(duties, first, lines, lower)
    })
}

// Only such a line passes another, so the rest keep their order, and none of them moves up.
pub proof fn only_wanted_lines_pass(duties: [Duty], first: [Size], lines: [Entry], order: [Size]) {
  require is_line_order(duties, places_for(duties, first), lines, order)
  require every line in lines { line.duty < duties.size }
  claim every j in 0..order.size {
    every i in 0..j {
      order[i] < order[j] or is_wanted(duties, first, lines, order[i])
    }
  }

  prove every j in 0..order.size {
    every i in 0..j {
      order[i] < order[j] or is_wanted(duties, first, lines, order[i])
    }
  } by {
    passes_if_wanted(duties, first, lines, order, i, j)
  }
}

pub fn put_first(duties: [Duty], first: [Size], take plan: Table) -> Table {
  proved require are_linked(duties),
    validity.passes_check(duties, plan),
    every duty in first { duty < duties.size }
  claim is_placed(duties, first, old plan, result)

  // No job gains or loses any time in any frame, and a controller can still run the table.
  claim is_permutation(result.entries, (old plan).entries)
  claim validity.passes_check(duties, result)

  // Whatever else is named, the duty that's named first loses nothing by it.
  claim first.is_empty() or is_never_later(first[0], old plan, result)

  if first.is_empty() { return plan }

  spec planned = plan
  places = places_of(duties, first)
  order = line_order(duties, places, plan.entries)
  plan.entries = order.map(at => plan.entries[at])
  proof still_passes_check(duties, places, planned, order, plan)
  proof first_is_never_later(duties, first, planned, order, plan)

  checker.check_table(duties, plan) catch _ {
    prove false  // The new order is proved to be good, so this is never reached.
    panic("the reordered table doesn't pass the checker")
  }

  plan
}

fn places_of(duties: [Duty], first: [Size]) -> List<Int> {
  proved require every duty in first { duty < duties.size }
  claim result == places_for(duties, first)

  var places = List.filled(duties.size, first.size)
  for place, duty in first {
    invariant places.size == duties.size and every each, found in places {
      found == if index_in(first, each) < place { index_in(first, each) } else { first.size }
    }

    places[duty] = min(places[duty], place)
  }

  places
}

// Returns the positions of a table's lines, in their new order.
fn line_order(duties: [Duty], places: [Int], entries: [Entry]) -> List<Size> {
  proved require places.size == duties.size, validity.is_in_order(entries)
  proved require every entry in entries { entry.duty < duties.size and entry.first <= entry.last }
  claim is_line_order(duties, places, entries, result)

  var order = List<Size>()
  while order.size < entries.size {
    // Whole frames are done, and the next line begins a later one.
    invariant order.size <= entries.size
      and is_line_order(duties, places, entries[..order.size], order)
    invariant order.size == entries.size
      or every entry in entries[..order.size] { entry.first < entries[order.size].first }

    start = order.size
    var end = start + 1
    while end < entries.size and entries[end].first == entries[start].first { end += 1 }

    spec above = order
    within = frame_order(duties, places, entries[start..end])
    for at in within { order.push(start + at) }
    proof one_more_frame(duties, places, entries[..end], above, within, order)
  }

  order
}

// The same for the lines of one frame. It's filled from the bottom, each time with the line that
// was asked for last, of those that no line still left has to wait for. That gives the same order
// as README.md's rule, without listing all that each line has to wait for through others.
fn frame_order(duties: [Duty], places: [Int], lines: [Entry]) -> List<Size> {
  proved require places.size == duties.size,
    every line in lines { line.duty < duties.size and line.first == lines[0].first }
  claim is_line_order(duties, places, lines, result)

  blockers = blockers_of(duties, lines)
  waiters = turns.inverted(blockers)
  proof blockers_give_waiters(duties, lines, blockers, waiters)

  // From the bottom up, a line's turn comes only after those of the lines that wait for it.
  line_places = lines.map(line => places[line.duty])
  bottom_up = turns.take_in_turn(prerequisites: waiters, keys: line_places)
  order = bottom_up.reversed()
  proof turns_place_lines(duties, places, lines, waiters, line_places, bottom_up, order)
  order
}

// For each line of a frame, those that it can't pass: the nearest one above it of its own duty, and
// the nearest of each job that it follows.
fn blockers_of(duties: [Duty], lines: [Entry]) -> List<List<Size>> {
  proved require every line in lines { line.duty < duties.size and line.first == lines[0].first }
  claim result.size == lines.size
    and every at, listed in result { are_blockers(duties, lines, at, listed) }

  var last_of_duty = Map<Size, Size>(), last_of_job = Map<(Size, Int, Bool), Size>()
  var blockers = List<List<Size>>()
  for at, line in lines {
    invariant blockers.size == at
      and every done, listed in blockers { are_blockers(duties, lines, done, listed) }
    invariant every duty, last in last_of_duty { last < at and lines[last].duty == duty }
    invariant every i in 0..at { last_of_duty.get(lines[i].duty) is some(last) and i <= last }
    invariant every job, last in last_of_job {
      last < at and (lines[last].duty, lines[last].job, lines[last].is_carried) == job
    }

    invariant every i in 0..at {
      last_of_job.get((lines[i].duty, lines[i].job, lines[i].is_carried)) is some(last)
        and i <= last
    }

    var above = duties[line.duty].after.filter_map(
      leader => last_of_job.get((leader, line.job, line.is_carried))
    )
    if last_of_duty.get(line.duty) is some(last) { above.push(last) }
    prove are_blockers(duties, lines, at, above)
    blockers.push(above)
    last_of_duty[line.duty] = at
    last_of_job[(line.duty, line.job, line.is_carried)] = at
  }

  blockers
}
