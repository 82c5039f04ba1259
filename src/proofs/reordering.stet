// Why taking each frame's lines in turn gives the order that's claimed, and a table that still
// works.
part of placing

// Whether the line at `at` waits for each one that's listed, and any other that it waits for is
// above one of them of the same duty.
spec fn are_blockers(duties: [Duty], lines: [Entry], at: Int, listed: [Size]) -> Bool {
  0 <= at < lines.size
    and (every blocker in listed { must_stay_below(duties, lines, at, blocker) })
    and every i in 0..at {
      not must_stay_below(duties, lines, at, i)
        or any blocker in listed { i <= blocker and lines[i].duty == lines[blocker].duty }
    }
}

// Whether each line's waiters are those that list it as a blocker.
spec fn are_waiters(duties: [Duty], lines: [Entry], waiters: [List<Size>]) -> Bool {
  waiters.size == lines.size
    and (every at, listed in waiters {
      every waiter in listed { must_stay_below(duties, lines, waiter, at) }
    })
    and every j in 0..lines.size {
      every i in 0..j {
        not must_stay_below(duties, lines, j, i) or any k in i..j {
          lines[k].duty == lines[i].duty and waiters[k].any(each => each == j)
        }
      }
    }
}

proof fn blockers_give_waiters(
  duties: [Duty],
  lines: [Entry],
  blockers: [List<Size>],
  waiters: [List<Size>],
) {
  require blockers.size == lines.size, waiters.size == lines.size
  require every at, listed in blockers { are_blockers(duties, lines, at, listed) }
  require every blocker, listed in waiters {
    (every waiter in listed { waiter < lines.size })
      and every at, above in blockers { listed.count_of(at) == above.count_of(blocker) }
  }

  claim are_waiters(duties, lines, waiters)

  prove every at, listed in waiters {
    every waiter in listed { must_stay_below(duties, lines, waiter, at) }
  }
}

// Nothing that's left waits for the lowest line that's left, so the taking can't stop short.
proof fn takes_every_line(waiters: [List<Size>], taken: [Size], from: Int) {
  require 0 <= from <= waiters.size,
    every at, listed in waiters {
      every waiter in listed { at < waiter < waiters.size }
    }

  require every at in 0..waiters.size { not is_ready(waiters, taken, taken.size, at) }
  claim every at in from..waiters.size { index_in(taken, at) < taken.size }
  decreases waiters.size - from

  if from < waiters.size { takes_every_line(waiters, taken, from + 1) }
}

proof fn passes_no_blocker(
  duties: [Duty],
  lines: [Entry],
  waiters: [List<Size>],
  taken: [Size],
  count: Int,
) {
  require are_waiters(duties, lines, waiters), 0 <= count <= lines.size
  require every line in lines { line.first == lines[0].first }
  require every at, listed in waiters {
    every waiter in listed { index_in(taken, waiter) < index_in(taken, at) }
  }

  claim every j in 0..count {
    every i in 0..j {
      if must_stay_below(duties, lines, j, i) { index_in(taken, j) < index_in(taken, i) }
    }
  }

  decreases count

  if count > 0 { passes_no_blocker(duties, lines, waiters, taken, count - 1) }
}

proof fn turns_place_lines(
  duties: [Duty],
  places: [Int],
  lines: [Entry],
  waiters: [List<Size>],
  keys: [Int],
  taken: [Size],
  order: [Size],
) {
  require are_waiters(duties, lines, waiters), every line in lines { line.first == lines[0].first }
  require keys.size == lines.size, every at, line in lines { keys[at] == place_of(places, line) }
  require are_in_turn(waiters, keys, taken)
  require every at in 0..waiters.size { not is_ready(waiters, taken, taken.size, at) }
  require order.size == taken.size,
    every at, source in order { source == taken[taken.size - 1 - at] }
  claim is_line_order(duties, places, lines, order)

  takes_every_line(waiters, taken, 0)
  pigeonhole_in_range(taken, at => at, 0, lines.size)
  pigeonhole_in_range(range_list(0, lines.size), at => index_in(taken, at), 0, taken.size)

  passes_no_blocker(duties, lines, waiters, taken, lines.size)
  prove every j in 0..order.size {
    every i in 0..j { are_placed(duties, places, lines, order, i, j) }
  } by {
    if not is_asked_sooner(places, lines, order[i], order[j]) {
      // The upper line would have been taken first, if nothing had been waiting for it.
      prove not is_ready(waiters, taken, lines.size - 1 - j, order[i])
    }
  }
}

proof fn one_more_frame(
  duties: [Duty],
  places: [Int],
  lines: [Entry],
  above: [Size],
  within: [Size],
  order: [Size],
) {
  spec start = above.size

  require start < lines.size, order.size == start + within.size
  require is_line_order(duties, places, lines[..start], above),
    is_line_order(duties, places, lines[start..], within)
  require every i in 0..start { order[i] == above[i] and lines[i].first < lines[start].first }
  require every i in start..order.size { order[i] == start + within[i - start] }
  require every i in start..lines.size { lines[i].first == lines[start].first }

  claim is_line_order(duties, places, lines, order)

  prove every at, source in order { source < lines.size and index_in(order, source) == at }
  pigeonhole_in_range(order, at => at, 0, lines.size)
  prove every j in 0..order.size {
    every i in 0..j { are_placed(duties, places, lines, order, i, j) }
  } by {
    // Two lines that are both above the new frame, or both in it, were placed already.
    if j < start {
      prove are_placed(duties, places, lines[..start], above, i, j)
    } else if i >= start {
      prove are_placed(duties, places, lines[start..], within, i - start, j - start)
    }
  }
}

proof fn is_listed_once(numbers: [Int], at: Int) {
  require 0 <= at < numbers.size, every i, number in numbers { number != numbers[at] or i == at }
  claim numbers.count_of(numbers[at]) == 1
}

proof fn keeps_every_line(lines: [Entry], order: [Size], moved: [Entry]) {
  require has_each_once(order, lines.size), in_order_of(lines, order, moved)
  claim is_permutation(moved, lines)

  positions = range_list(0, lines.size)
  sources = positions.map(at => if 0 <= at < order.size { Int(order[at]) } else { 0 })
  prove every at in 0..lines.size { sources.count_of(at) == 1 and positions.count_of(at) == 1 } by {
    is_listed_once(sources, index_in(order, at))
  }

  // The positions are only reordered.
  prove is_permutation(sources, positions)
  if lines.size > 0 {
    // So are the lines at those positions.
    permutation_map(sources, positions, at => lines.get(at) else lines[0])
    prove sources.map(at => lines.get(at) else lines[0]) == moved
    prove positions.map(at => lines.get(at) else lines[0]) == lines
  }
}

proof fn was_in_job_order(duties: [Duty], plan: Table, i: Int, j: Int, laps: Int) {
  require urgency.keeps_job_order(duties, plan)
  require 0 <= i < plan.entries.size, 0 <= j < plan.entries.size, 0 <= laps <= 1

  spec (running, other) = (plan.entries[i], plan.entries[j])

  require other.duty == running.duty, urgency.runs_later(plan, i, running.first, j, laps)

  claim urgency.release_of(duties, plan, running)
    <= urgency.release_of(duties, plan, other) + laps * plan.cycle
}

proof fn still_passes_check(
  duties: [Duty],
  places: [Int],
  plan: Table,
  order: [Size],
  placed: Table,
) {
  require validity.passes_check(duties, plan), is_line_order(duties, places, plan.entries, order)
  require placed.cycle == plan.cycle, placed.frame == plan.frame
  require in_order_of(plan.entries, order, placed.entries)
  claim is_permutation(placed.entries, plan.entries)
  claim validity.passes_check(duties, placed)

  keeps_every_line(plan.entries, order, placed.entries)
  if order.size > 0 { checker.frames_only_advance(plan.entries, order.size - 1) }
  prove every i, running in placed.entries {
    every j, other in placed.entries {
      every laps in 0..=1 {
        if (other.duty == running.duty or leads(duties, other, running))
            and urgency.runs_later(placed, i, running.first, j, laps) {
          urgency.runs_later(plan, order[i], running.first, order[j], laps)
        }
      }
    }
  } by {
    // A line never ends up above one that it has to wait for.
    if i < j { prove are_placed(duties, places, plan.entries, order, i, j) }
  }

  prove every i, running in placed.entries {
    every j, other in placed.entries {
      every laps in 0..=1 {
        if other.duty == running.duty and urgency.runs_later(placed, i, running.first, j, laps) {
          urgency.release_of(duties, placed, running)
            <= urgency.release_of(duties, placed, other) + laps * plan.cycle
        }
      }
    }
  } by {
    was_in_job_order(duties, plan, order[i], order[j], laps)
  }
}
