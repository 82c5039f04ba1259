// Moves the lines of the duties that --first names to the top of their frames.
//
// A line never passes the job that it follows, since it would then start before that had finished.
// It comes as soon after that job as it can.
import ./checker
import ./dispatch { Entry, Table }
import ./duties { Duty }
import ./ranking

// `first` has the positions of the named duties, in the order in which they were named.
pub fn put_first(duties: [Duty], first: [Size], take plan: Table) -> Table {
  if first.is_empty() { return plan }

  order = line_order(duties, places_of(duties, first), plan.entries)
  plan.entries = order.map(at => plan.entries[at])
  checker.check_table(duties, plan) catch _ {
    panic("the reordered table doesn't pass the checker")
  }

  plan
}

// For each duty, where it was first named. Those that weren't named share the last place.
fn places_of(duties: [Duty], first: [Size]) -> List<Size> {
  var places: List<Size> = List.filled(duties.size, first.size)
  for place, duty in reverse first { places[duty] = place }
  places
}

// Returns the positions of a table's lines, in their new order.
fn line_order(duties: [Duty], places: [Size], entries: [Entry]) -> List<Size> {
  var order = List<Size>()
  while order.size < entries.size {
    start = order.size
    var end = start + 1
    while end < entries.size and entries[end].first == entries[start].first { end += 1 }
    for at in frame_order(duties, places, entries[start..end]) { order.push(start + at) }
  }

  order
}

// The same for the lines of one frame.
fn frame_order(duties: [Duty], places: [Size], lines: [Entry]) -> List<Size> {
  ranking.take_in_turn(lines_to_stay_below(duties, places, lines), at => places[lines[at].duty])
}

// For each line of a frame, the nearest one above it with the same place, and the nearest of each
// job that it follows.
fn lines_to_stay_below(duties: [Duty], places: [Size], lines: [Entry]) -> List<List<Size>> {
  var last_in_place = Map<Size, Size>(), last_of_job = Map<(Size, Int, Bool), Size>()
  var result = List<List<Size>>()
  for at, line in lines {
    var above = duties[line.duty].after.filter_map(
      leader => last_of_job.get((leader, line.job, line.is_carried))
    )
    if last_in_place.get(places[line.duty]) is some(last) { above.push(last) }
    result.push(above)
    last_in_place[places[line.duty]] = at
    last_of_job[(line.duty, line.job, line.is_carried)] = at
  }

  result
}
