// Tries the frame lengths, longest first. The flow is proved to end in a good table or a true
// overload. Each still goes through a check that shares none of the flow's code.
import ./checker
import ./dispatch { Entry, Table }
import ./divisors
import ./duties { Duty, Ticks }
import ./flow { Flow, Network }
import ./min_cut { Span }
import ./narrowing { Workload }
import ./orders { index_in }
import ./overload { Stretch, is_impossible, is_overload }
import ./ticks
import ./urgency
import ./validity

part proofs/slicing, proofs/due_first

// Why a frame length can't work. `shortfall` is the work that doesn't fit in the whole cycle.
pub data Rejection { span: Span, stretch: Stretch, shortfall: i128 }

pub type Attempt = fits(Table) | rejected(Rejection)

// A planned table promises more of its order than the checker asks.
pub spec fn is_well_planned(workload: Workload, plan: Table) -> Bool {
  validity.passes_check(workload.listed, plan)
    and urgency.runs_due_first(workload.narrowed, workload.order, plan)
}

pub fn try_length(workload: Workload, network: Network, frame: Ticks) -> Attempt {
  require network.cycle % frame == 0
  proved require network.is_of(workload)
  claim never panics
  claim terminates
  claim if result is :fits(plan) {
    plan.cycle == network.cycle and plan.frame == frame and is_well_planned(workload, plan)
  }

  claim if result is :rejected(rejection) {
    rejection.stretch.cycle == network.cycle
      and rejection.stretch.frame == frame
      and is_overload(workload.narrowed, rejection.stretch)
      and is_impossible(workload.listed, network.cycle, frame)
  }

  poured = network.max_flow(frame)
  if min_cut.bottleneck(network, poured) is some(span) {
    stretch = span.frames(network.cycle, frame)
    proof min_cut.cut_is_overloaded(workload.narrowed, network, poured, span, stretch)

    // A cut is always an overload, so the check below passes.
    prove is_overload(workload.narrowed, stretch)
    if not stretch.is_overloaded(workload.narrowed) {
      panic("the flow's bottleneck isn't overloaded")
    }

    proof narrowing.loses_no_table(workload, network.cycle, frame)
    return :rejected(Rejection { span, stretch, shortfall: poured.shortfall() })
  }

  plan = table_of(network, poured)

  // A complete flow always gives a good table, so this check passes too.
  prove is_well_planned(workload, plan)
  checker.check_table(workload.listed, plan) catch _ {
    panic("the flow's table doesn't pass the checker")
  }

  :fits(plan)
}

// Cuts each run at the edges of frames: the end of one frame, some whole ones, the start of
// another.
fn table_of(network: Network, poured: Flow) -> Table {
  proved require network.pours(poured), every work in poured.unplaced { work == 0 }
  claim never panics
  claim terminates
  claim result.cycle == network.cycle and result.frame == poured.frame
  claim every workload: Workload {
    if network.is_of(workload) { is_well_planned(workload, result) }
  }

  var entries = List<Entry>()
  spec var starts: List<Int> = []
  for at, run in poured.runs {
    proof skips_idle_time(network, poured, entries, starts, end_before(poured, at), run.start)
    part = network.parts[run.part]
    var now = run.start
    while now < run.end {
      invariant run.start <= now <= run.end and lays_out(network, poured, entries, starts, now)

      first = now / poured.frame
      time = min((first + 1) * poured.frame, run.end) - now
      count = if time == poured.frame { (run.end - now) / time } else { 1 }
      entry = Entry {
        first,
        last: first + count - 1,
        duty: part.duty,
        job: part.job,
        time,
        is_carried: part.is_carried(),
      }

      proof next_slice(entry, poured.frame, now, run.end, count)
      proof one_more_entry(network, poured, entries, starts, entry, now)
      spec starts = starts + [now]
      entries.push(entry)
      now += count * time
    }
  }

  proof skips_idle_time(
    network,
    poured,
    entries,
    starts,
    end_before(poured, poured.runs.size),
    network.cycle,
  )
  plan = Table { cycle: network.cycle, frame: poured.frame, entries }
  prove every workload: Workload {
    if network.is_of(workload) { is_well_planned(workload, plan) }
  } by {
    table_is_valid(workload.narrowed, network, poured, plan, starts)
    table_runs_due_first(workload.narrowed, network, poured, plan, starts)
    due_first_keeps_job_order(workload.narrowed, workload.order, plan)
    narrowing.serves_listed_duties(workload, plan)
  }

  plan
}

// The last attempt, which is the first to fit or else the one at length 1, and an overload for each
// length before it.
pub data Search { last: Attempt, rejected: List<Stretch> }

pub fn search(workload: Workload, network: Network) -> Search {
  proved require network.is_of(workload)
  claim never panics
  claim terminates
  claim if result.last is :fits(plan) {
    plan.cycle == network.cycle and is_well_planned(workload, plan)
  }

  claim every length in 1..=network.cycle {
    is_rejected = if result.last is :fits(plan) { length > plan.frame } else { true }
    if is_rejected and network.cycle % length == 0 {
      is_impossible(workload.listed, network.cycle, length)
    }
  }

  claim if result.last is :rejected(rejection) {
    rejection.stretch.cycle == network.cycle
      and rejection.stretch.frame == 1
      and is_overload(workload.narrowed, rejection.stretch)
  }

  claim every stretch in result.rejected {
    stretch.cycle == network.cycle and is_overload(workload.narrowed, stretch)
  }

  lengths = divisors.largest_first(network.cycle)
  var rejected = List<Stretch>(), suspects = List<Span>()
  var fits_at = lengths.size  // the position of a length that's known to work, if there's one yet
  for at, length in lengths {
    invariant every tried in lengths[..at] { is_impossible(workload.listed, network.cycle, tried) }

    if length == 1 { break }

    // A cycle can have 100,000 divisors. The jobs that ruled out one length often rule out others,
    // and seeing that takes a step for each duty, where a flow takes several for each job.
    if known_overload(workload, suspects, network.cycle, length) is some(stretch) {
      rejected.push(stretch)
      continue
    }

    attempt = try_length(workload, network, length)
    :rejected(rejection) = attempt else return Search { last: attempt, rejected }
    rejected.push(rejection.stretch)
    suspects.push(rejection.span)

    // Those jobs may only just overload this length, so look ahead for another suspect. Jobs that
    // overload a much shorter one have less time to spare, and rule out most lengths in between.
    ahead = (at + fits_at) / 2
    if ahead > at {
      match min_cut.bottleneck(network, network.max_flow(lengths[ahead])) {
        some(span) => suspects.push(span)
        none => fits_at = ahead
      }
    }
  }

  Search { last: try_length(workload, network, 1), rejected }
}

// Returns the frames of the newest suspect that's overloaded at this length too.
fn known_overload(workload: Workload, suspects: [Span], cycle: Ticks, frame: Ticks) -> Stretch? {
  proved require cycle % frame == 0, overload.can_add_up(workload.narrowed, cycle)
  claim if result is some(stretch) {
    stretch.cycle == cycle
      and is_overload(workload.narrowed, stretch)
      and is_impossible(workload.listed, cycle, frame)
  }

  proof narrowing.loses_no_table(workload, cycle, frame)
  for _, span in reverse suspects {
    stretch = span.frames(cycle, frame)
    if stretch.is_overloaded(workload.narrowed) { return stretch }
  }

  none
}
