// Why that order delays no duty that was named sooner.
part of placing

// `sources` has a different position in `all` for each of the lines that were picked from it.
proof fn picked_lines_load_less(picked: [Entry], all: [Entry], sources: [Int], frame: Int) {
  require sources.size == picked.size
  require every at, source in sources { 0 <= source < all.size and all[source] == picked[at] }
  require every j in 0..sources.size {
    every i in 0..j { sources[i] != sources[j] }
  }

  claim validity.load(picked, frame) <= validity.load(all, frame)
  decreases picked.size

  if picked.size > 0 {
    end = picked.size - 1
    others = sources[..end].map(source => if source > sources[end] { source - 1 } else { source })
    picked_lines_load_less(picked[..end], all.without(sources[end]), others, frame)
  }
}

// Each line that ends up above one with the first place was above it already.
proof fn nothing_passes_first(
  duties: [Duty],
  places: [Int],
  lines: [Entry],
  order: [Size],
  i: Int,
  j: Int,
) {
  require is_line_order(duties, places, lines, order), 0 <= i < j < order.size
  require every line in lines { place_of(places, lines[order[j]]) <= place_of(places, line) }
  claim order[i] < order[j]
  decreases j - i

  prove are_placed(duties, places, lines, order, i, j)
  prove every k in i + 1..j { order[k] < order[j] } by {
    nothing_passes_first(duties, places, lines, order, k, j)
  }
}

proof fn first_is_never_later(
  duties: [Duty],
  first: [Size],
  plan: Table,
  order: [Size],
  placed: Table,
) {
  spec places = places_for(duties, first)

  require first.size > 0, first[0] < duties.size
  require is_line_order(duties, places, plan.entries, order), placed.entries.size == order.size
  require every at, source in order { placed.entries[at] == plan.entries[source] }

  claim is_never_later(first[0], plan, placed)

  prove every at, line in plan.entries {
    if line.duty == first[0] {
      placed.entries[rank_of(order, at)] == line
        and start_of(placed.entries, rank_of(order, at)) <= start_of(plan.entries, at)
    }
  } by {
    now = rank_of(order, at)
    prove place_of(places, line) == 0
      and every other in plan.entries { place_of(places, other) >= 0 }
    prove every i in 0..now { order[i] < at } by {
      nothing_passes_first(duties, places, plan.entries, order, i, now)
    }

    sources = order[..now].map(source => Int(source))
    picked_lines_load_less(placed.entries[..now], plan.entries[..at], sources, line.first)
  }
}
