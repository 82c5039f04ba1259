// Tries the frame lengths, longest first. The flow only proposes: a table has to pass the checker,
// and a rejection needs an overload that's checked too.
import ./checker
import ./dispatch { Entry, Table }
import ./divisors
import ./duties { Duty, Ticks }
import ./flow { Flow, Network }
import ./min_cut
import ./overload { Stretch, is_impossible }
import ./validity

// Why a frame length can't work. `shortfall` is the work that doesn't fit in the whole cycle.
pub data Rejection { stretch: Stretch, shortfall: i128 }

pub type Attempt = fits(Table) | rejected(Rejection)

pub fn try_length(duties: [Duty], network: Network, frame: Ticks) -> Attempt {
  claim if result is :fits(plan) {
    plan.cycle == network.cycle and plan.frame == frame and validity.is_valid(duties, plan)
  }

  claim if result is :rejected(rejection) {
    rejection.stretch.frame == frame
      and overload.total_demand(rejection.stretch, duties) > rejection.stretch.count * frame
      and is_impossible(duties, network.cycle, frame)
  }

  poured = network.max_flow(frame)
  if min_cut.bottleneck(network, poured) is some(stretch) {
    if not stretch.is_overloaded(duties) { panic("the flow's bottleneck isn't overloaded") }
    return :rejected(Rejection { stretch, shortfall: poured.shortfall() })
  }

  plan = Table { cycle: network.cycle, frame, entries: entries_of(network, poured) }
  checker.check_table(duties, plan) catch _ { panic("the flow's table doesn't pass the checker") }
  :fits(plan)
}

// Cuts each run at the edges of frames: the end of one frame, some whole ones, the start of
// another.
fn entries_of(network: Network, poured: Flow) -> List<Entry> {
  var entries = List<Entry>()
  for run in poured.runs {
    part = network.parts[run.part]
    var now = run.start
    while now < run.end {
      first = now / poured.frame
      time = min((first + 1) * poured.frame, run.end) - now
      count = if time == poured.frame { (run.end - now) / time } else { 1 }
      entries.push(Entry {
        first,
        last: first + count - 1,
        duty: part.duty,
        job: part.job,
        time,
        is_carried: part.is_carried(),
      })

      now += count * time
    }
  }

  entries
}

// The table with the longest frames, if there's any, and the longer lengths that were rejected.
pub data Search { found: Table?, rejections: List<Rejection> }

pub fn search(duties: [Duty], network: Network) -> Search {
  claim if result.found is some(plan) {
    plan.cycle == network.cycle and validity.is_valid(duties, plan)
  }

  claim every length in 1..=network.cycle {
    if network.cycle % length == 0 and length > (result.found?.frame else 0) {
      is_impossible(duties, network.cycle, length)
    }
  }

  lengths = divisors.largest_first(network.cycle)
  var rejections = List<Rejection>()
  for at, length in lengths {
    invariant every tried in lengths[..at] { is_impossible(duties, network.cycle, tried) }

    match take try_length(duties, network, length) {
      :fits(plan) => return Search { found: plan, rejections }
      :rejected(rejection) => rejections.push(rejection)
    }
  }

  Search { found: none, rejections }
}
