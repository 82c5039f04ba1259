// Finds the period that does most to make a cycle long.
import ./duties { Duty, Ticks, cycle_of, is_common_multiple, is_cycle }

// The first duty that has the period, and what the cycle would be without any that do.
pub data OddPeriod { duty: Size, cycle_without: Ticks }

// Whether some duties have another period than this one, and all of those repeat after `length`.
spec fn repeats_without(duties: [Duty], period: Int, length: Int) -> Bool {
  (any duty in duties { duty.period != period })
    and every duty in duties { duty.period == period or length % duty.period == 0 }
}

// Removing this period shortens the cycle. Removing another leaves a longer one than that, or the
// same one if it's listed later.
pub spec fn is_oddest(duties: [Duty], cycle: Int, odd: OddPeriod) -> Bool {
  odd.duty < duties.size
    and odd.cycle_without < cycle
    and repeats_without(duties, duties[odd.duty].period, odd.cycle_without)
    and every position, duty in duties {
      every length in 1..=odd.cycle_without {
        if repeats_without(duties, duty.period, length) {
          length == odd.cycle_without and position >= odd.duty
        }
      }
    }
}

pub spec fn has_no_odd_period(duties: [Duty], cycle: Int) -> Bool {
  every duty in duties {
    every length in 1..cycle { not repeats_without(duties, duty.period, length) }
  }
}

pub fn find(duties: [Duty], cycle: Ticks) -> OddPeriod? {
  proved require is_cycle(duties, cycle)
  claim if result is some(odd) {
    is_oddest(duties, cycle, odd)
  } else {
    has_no_odd_period(duties, cycle)
  }

  var oddest: OddPeriod? = none, cycle_so_far: Ticks = 1
  for at, duty in duties {
    invariant every length in 1..=cycle {
      if is_common_multiple(duties[..at], length) { length % cycle_so_far == 0 }
    }

    invariant if oddest is some(odd) {
      odd.duty < at
        and odd.cycle_without < cycle
        and repeats_without(duties, duties[odd.duty].period, odd.cycle_without)
    }

    invariant every position in 0..at {
      every length in 1..cycle {
        if repeats_without(duties, duties[position].period, length) {
          oddest is some(odd) and (odd.cycle_without, odd.duty) <= (length, position)
        }
      }
    }

    // Such a period has been tried already, or else the duties above keep the cycle as long without
    // it. Any other at least doubles the cycle so far, so at most 59 are tried.
    if cycle_so_far % duty.period == 0 { continue }
    cycle_so_far = cycle_of_some(duties[..at + 1], cycle)

    others = duties.filter(other => other.period != duty.period)
    if others.is_empty() { continue }
    cycle_without = cycle_of_some(others, cycle)
    if cycle_without < (oddest?.cycle_without else cycle) {
      oddest = OddPeriod { duty: at, cycle_without }
    }
  }

  oddest
}

// Some of the duties can't have a longer cycle than all of them.
fn cycle_of_some(duties: [Duty], whole_cycle: Ticks) -> Ticks {
  proved require is_common_multiple(duties, whole_cycle)
  claim is_cycle(duties, result)
  claim every length in 1..=whole_cycle {
    if is_common_multiple(duties, length) { length % result == 0 }
  }

  cycle_of(duties) catch _ {
    prove false  // The whole cycle is within the limit, so this is never reached.
    panic("some duties have a longer cycle than {whole_cycle}")
  }
}
