// Moves the lines of the duties that --first names to the top of their frames.
//
// A line never passes one of its own duty, or of a job that it follows, since it would then start
// before that had finished. So it takes those up with it. first_rule.stet has the exact rule.
import ./checker
import ./dispatch { Entry, Table }
import ./duties { Duty, are_linked }
import ./first_rule {
  are_placed, in_order_of, is_asked_sooner, is_line_order, is_never_later, is_placed, is_wanted,
  leads, must_stay_below, place_of, places_for, start_alike, start_of,
}
import ./orders { has_each_once, index_in }
import ./turns { are_in_turn, is_ready }
import ./urgency
import ./validity

part proofs/reordering, proofs/starting

// `first` has the positions of the named duties, in the order in which they were named.
pub fn put_first(duties: [Duty], first: [Size], take plan: Table) -> Table {
  proved require are_linked(duties),
    validity.passes_check(duties, plan),
    every duty in first { duty < duties.size }
  claim is_placed(duties, first, old plan, result)

  // No job gains or loses any time in any frame, and a controller can still run the table.
  claim is_permutation(result.entries, (old plan).entries)
  claim validity.passes_check(duties, result)

  // Whatever else is named, the duty that's named first loses nothing by it.
  claim first.is_empty() or is_never_later(first[0], old plan, result)

  if first.is_empty() { return plan }

  spec planned = plan
  places = places_of(duties, first)
  order = line_order(duties, places, plan.entries)
  plan.entries = order.map(at => plan.entries[at])
  proof still_passes_check(duties, places, planned, order, plan)
  proof first_is_never_later(duties, first, planned, order, plan)

  checker.check_table(duties, plan) catch _ {
    prove false  // The new order is proved to be good, so this is never reached.
    panic("the reordered table doesn't pass the checker")
  }

  plan
}

fn places_of(duties: [Duty], first: [Size]) -> List<Int> {
  proved require every duty in first { duty < duties.size }
  claim result == places_for(duties, first)

  var places = List.filled(duties.size, first.size)
  for place, duty in first {
    invariant places.size == duties.size and every each, found in places {
      found == if index_in(first, each) < place { index_in(first, each) } else { first.size }
    }

    places[duty] = min(places[duty], place)
  }

  places
}

// Returns the positions of a table's lines, in their new order.
fn line_order(duties: [Duty], places: [Int], entries: [Entry]) -> List<Size> {
  proved require places.size == duties.size, validity.is_in_order(entries)
  proved require every entry in entries { entry.duty < duties.size and entry.first <= entry.last }
  claim is_line_order(duties, places, entries, result)

  var order = List<Size>()
  while order.size < entries.size {
    // The lines so far are in their new order.
    invariant order.size <= entries.size
      and is_line_order(duties, places, entries[..order.size], order)

    // They make up whole frames, so the next line begins a later one.
    invariant order.size == entries.size
      or every entry in entries[..order.size] { entry.first < entries[order.size].first }

    start = order.size
    var end = start + 1
    while end < entries.size and entries[end].first == entries[start].first { end += 1 }

    spec above = order
    within = frame_order(duties, places, entries[start..end])
    for at in within { order.push(start + at) }
    proof one_more_frame(duties, places, entries[..end], above, within, order)
  }

  order
}

// The same for the lines of one frame. It's filled from the bottom, each time with the line that
// was asked for last, of those that no line still left has to wait for. That gives the same order
// as README.md's rule, without listing all that each line has to wait for through others.
fn frame_order(duties: [Duty], places: [Int], lines: [Entry]) -> List<Size> {
  proved require places.size == duties.size,
    every line in lines { line.duty < duties.size and line.first == lines[0].first }
  claim is_line_order(duties, places, lines, result)

  blockers = blockers_of(duties, lines)
  waiters = turns.inverted(blockers)
  proof blockers_give_waiters(duties, lines, blockers, waiters)

  // From the bottom up, a line's turn comes only after those of the lines that wait for it.
  line_places = lines.map(line => places[line.duty])
  bottom_up = turns.take_in_turn(prerequisites: waiters, keys: line_places)
  order = bottom_up.reversed()
  proof turns_place_lines(duties, places, lines, waiters, line_places, bottom_up, order)
  order
}

// For each line of a frame, those that it can't pass: the nearest one above it of its own duty, and
// the nearest of each job that it follows.
fn blockers_of(duties: [Duty], lines: [Entry]) -> List<List<Size>> {
  proved require every line in lines { line.duty < duties.size and line.first == lines[0].first }
  claim result.size == lines.size
    and every at, listed in result { are_blockers(duties, lines, at, listed) }

  var last_of_duty = Map<Size, Size>(), last_of_job = Map<(Size, Int, Bool), Size>()
  var blockers = List<List<Size>>()
  for at, line in lines {
    invariant blockers.size == at
      and every done, listed in blockers { are_blockers(duties, lines, done, listed) }
    invariant every duty, last in last_of_duty { last < at and lines[last].duty == duty }
    invariant every i in 0..at { last_of_duty.get(lines[i].duty) is some(last) and i <= last }
    invariant every job, last in last_of_job {
      last < at and (lines[last].duty, lines[last].job, lines[last].is_carried) == job
    }

    invariant every i in 0..at {
      last_of_job.get((lines[i].duty, lines[i].job, lines[i].is_carried)) is some(last)
        and i <= last
    }

    var above = duties[line.duty].after.filter_map(
      leader => last_of_job.get((leader, line.job, line.is_carried))
    )
    if last_of_duty.get(line.duty) is some(last) { above.push(last) }
    prove are_blockers(duties, lines, at, above)
    blockers.push(above)
    last_of_duty[line.duty] = at
    last_of_job[(line.duty, line.job, line.is_carried)] = at
  }

  blockers
}
