// What follows from the order of a frame's lines: which of them move up, and when the named ones
// start. The first two are the results that README.md gives, and the rest are lemmas.
part of placing

// Naming more duties never changes when those named so far start.
pub proof fn more_names_change_no_start(
  duties: [Duty],
  first: [Size],
  more: [Size],
  plan: Table,
  earlier: Table,
  later: Table,
) {
  require is_placed(duties, first, plan, earlier), is_placed(duties, first + more, plan, later)
  require every line in plan.entries { line.duty < duties.size }
  claim start_alike(first, earlier.entries, later.entries)

  if not first.is_empty() { named_lines_stay(duties, first, more, plan, earlier, later) }
}

// Only a wanted line passes another, so the rest keep their order, and none of them moves up.
pub proof fn only_wanted_lines_pass(duties: [Duty], first: [Size], lines: [Entry], order: [Size]) {
  require is_line_order(duties, places_for(duties, first), lines, order)
  require every line in lines { line.duty < duties.size }
  claim every j in 0..order.size {
    every i in 0..j {
      order[i] < order[j] or is_wanted(duties, first, lines, order[i])
    }
  }

  prove every j in 0..order.size {
    every i in 0..j {
      order[i] < order[j] or is_wanted(duties, first, lines, order[i])
    }
  } by {
    passes_if_wanted(duties, first, lines, order, i, j)
  }
}

// `sources` has a different position in `all` for each of the lines that were picked from it.
proof fn picked_lines_load_less(picked: [Entry], all: [Entry], sources: [Int], frame: Int) {
  require sources.size == picked.size
  require every at, source in sources { 0 <= source < all.size and all[source] == picked[at] }
  require every j in 0..sources.size {
    every i in 0..j { sources[i] != sources[j] }
  }

  claim validity.load(picked, frame) <= validity.load(all, frame)
  decreases picked.size

  if picked.size > 0 {
    end = picked.size - 1
    others = sources[..end].map(source => if source > sources[end] { source - 1 } else { source })
    picked_lines_load_less(picked[..end], all.without(sources[end]), others, frame)
  }
}

// Each line that ends up above one with the first place was above it already.
proof fn nothing_passes_first(
  duties: [Duty],
  places: [Int],
  lines: [Entry],
  order: [Size],
  i: Int,
  j: Int,
) {
  require is_line_order(duties, places, lines, order), 0 <= i < j < order.size
  require every line in lines { place_of(places, lines[order[j]]) <= place_of(places, line) }
  claim order[i] < order[j]
  decreases j - i

  prove every k in i + 1..j { order[k] < order[j] } by {
    nothing_passes_first(duties, places, lines, order, k, j)
  }
}

proof fn first_is_never_later(
  duties: [Duty],
  first: [Size],
  plan: Table,
  order: [Size],
  placed: Table,
) {
  spec places = places_for(duties, first)

  require first.size > 0, first[0] < duties.size
  require is_line_order(duties, places, plan.entries, order)
  require in_order_of(plan.entries, order, placed.entries)

  claim is_never_later(first[0], plan, placed)

  prove every at, line in plan.entries {
    if line.duty == first[0] {
      placed.entries[index_in(order, at)] == line
        and start_of(placed.entries, index_in(order, at)) <= start_of(plan.entries, at)
    }
  } by {
    now = index_in(order, at)
    prove every i in 0..now { order[i] < at } by {
      nothing_passes_first(duties, places, plan.entries, order, i, now)
    }

    sources = order[..now].map(source => Int(source))
    picked_lines_load_less(placed.entries[..now], plan.entries[..at], sources, line.first)
  }
}

proof fn passes_if_wanted(
  duties: [Duty],
  first: [Size],
  lines: [Entry],
  order: [Size],
  i: Int,
  j: Int,
) {
  spec places = places_for(duties, first)

  require is_line_order(duties, places, lines, order), 0 <= i < j < order.size
  require every line in lines { line.duty < duties.size }

  claim order[i] < order[j] or is_wanted(duties, first, lines, order[i])

  decreases j - i

  prove every k in i + 1..j {
    order[k] < order[j] or is_wanted(duties, first, lines, order[k])
  } by {
    passes_if_wanted(duties, first, lines, order, k, j)
  }
}

// An order for a table's lines, and the places that it was made for.
spec data Placing { places: List<Int>, order: List<Size> }

// Whether both orders are right for their places, which are the same for the first `named`.
spec fn are_alike(
  duties: [Duty],
  lines: [Entry],
  one: Placing,
  other: Placing,
  named: Int,
) -> Bool {
  is_line_order(duties, one.places, lines, one.order)
    and is_line_order(duties, other.places, lines, other.order)
    and every line in lines {
      min(place_of(one.places, line), named) == min(place_of(other.places, line), named)
    }
}

// Positions here are in `one`. The named line at `i` was asked for sooner than that at `from`, and
// `other` keeps it above the named lines below that. Then it keeps it above all from `from` down,
// since one of those could pass it only with another that waits for it, and so on without end.
proof fn stays_above_rest(
  duties: [Duty],
  lines: [Entry],
  one: Placing,
  other: Placing,
  named: Int,
  i: Int,
  from: Int,
  j: Int,
) {
  require are_alike(duties, lines, one, other, named), 0 <= i < from <= j < lines.size

  spec (upper, lower) = (one.order[i], one.order[j])

  require place_of(one.places, lines[upper]) < named, lines[upper].first == lines[lower].first
  require is_asked_sooner(one.places, lines, upper, one.order[from])
  require every k in from + 1..lines.size {
    if place_of(one.places, lines[one.order[k]]) < named {
      index_in(other.order, upper) < index_in(other.order, one.order[k])
    }
  }

  claim index_in(other.order, upper) < index_in(other.order, lower)

  decreases lines.size - j

  prove every waiter in 0..lines.size {
    if must_stay_below(duties, lines, waiter, lower) {
      index_in(other.order, upper) < index_in(other.order, waiter)
    }
  } by {
    stays_above_rest(duties, lines, one, other, named, i, from, index_in(one.order, waiter))
  }
}

// What's above a named line in one order is above it in the other.
proof fn stays_above_named(
  duties: [Duty],
  lines: [Entry],
  one: Placing,
  other: Placing,
  named: Int,
  i: Int,
  j: Int,
) {
  require are_alike(duties, lines, one, other, named), 0 <= i < j < lines.size

  spec (upper, lower) = (one.order[i], one.order[j])

  require place_of(one.places, lines[lower]) < named

  claim index_in(other.order, upper) < index_in(other.order, lower)

  decreases (lines.size - j, j - i)

  if lines[upper].first == lines[lower].first and is_asked_sooner(one.places, lines, upper, lower) {
    // The upper line is named too, and stays above the named ones that are further down.
    prove every k in j + 1..lines.size {
      if place_of(one.places, lines[one.order[k]]) < named {
        index_in(other.order, upper) < index_in(other.order, one.order[k])
      }
    } by {
      stays_above_named(duties, lines, one, other, named, i, k)
    }

    stays_above_rest(duties, lines, one, other, named, i, j, j)
  } else {
    // It's in an earlier frame, or else a line at or above the named one waits for it.
    prove every k in i + 1..=j {
      if must_stay_below(duties, lines, one.order[k], upper) {
        index_in(other.order, upper) < index_in(other.order, lower)
      }
    } by {
      if k < j { stays_above_named(duties, lines, one, other, named, k, j) }
    }
  }
}

proof fn named_line_is_no_higher(
  duties: [Duty],
  lines: [Entry],
  one: Placing,
  other: Placing,
  named: Int,
  earlier: [Entry],
  later: [Entry],
  at: Int,
) {
  require are_alike(duties, lines, one, other, named), 0 <= at < lines.size
  require in_order_of(lines, one.order, earlier), in_order_of(lines, other.order, later)
  require place_of(one.places, earlier[at]) < named

  spec now = index_in(other.order, one.order[at])

  claim at <= now and start_of(earlier, at) <= start_of(later, now)

  sources = one.order[..at].map(source => index_in(other.order, source))
  prove every i in 0..at { sources[i] < now } by {
    stays_above_named(duties, lines, one, other, named, i, at)
  }

  pigeonhole_in_range(sources, source => source, 0, now)
  picked_lines_load_less(earlier[..at], later[..now], sources, earlier[at].first)
}

proof fn named_lines_stay(
  duties: [Duty],
  first: [Size],
  more: [Size],
  plan: Table,
  earlier: Table,
  later: Table,
) {
  require is_placed(duties, first, plan, earlier), is_placed(duties, first + more, plan, later)
  require not first.is_empty(), every line in plan.entries { line.duty < duties.size }
  claim start_alike(first, earlier.entries, later.entries)

  lines = plan.entries
  (places, more_places) = (places_for(duties, first), places_for(duties, first + more))

  prove every order: List<Size> {
    every longer: List<Size> {
      if is_line_order(duties, places, lines, order)
          and in_order_of(lines, order, earlier.entries)
          and is_line_order(duties, more_places, lines, longer)
          and in_order_of(lines, longer, later.entries) {
        start_alike(first, earlier.entries, later.entries)
      }
    }
  } by {
    (one, other) = (Placing { places, order }, Placing { places: more_places, order: longer })
    prove every at, line in earlier.entries {
      if first.has(line.duty) {
        later.entries[at] == line and start_of(later.entries, at) == start_of(earlier.entries, at)
      }
    } by {
      named_line_is_no_higher(
        duties, lines, one, other, first.size, earlier.entries, later.entries, at,
      )
      named_line_is_no_higher(
        duties,
        lines,
        other,
        one,
        first.size,
        later.entries,
        earlier.entries,
        index_in(longer, order[at]),
      )
    }
  }
}
