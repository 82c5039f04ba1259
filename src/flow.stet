// The maximum flow of work from jobs into frames.
//
// In this network the source gives each job its running time, a job passes work to any frame that
// lies wholly in its window, and each frame passes at most its length to the sink. A job's frames
// are consecutive, so the edges needn't be stored, and the flow needs no augmenting paths: filling
// the frames in order, always from the waiting job that's due first, gives a maximum (Glover,
// 1967).
//
// A window that passes the end of the cycle goes on at frame 0, and that takes a second sweep
// (Liang and Blum, 1995). Whatever such a job has left after the first is carried to the start of
// the cycle, where it competes with the other jobs in the second.
//
// Consecutive frames that one job fills are a single step, so a flow takes O(n log n) for n jobs,
// however many frames there are.
import ./duties { Duty, Ticks, is_common_multiple, jobs_in, max_ticks }
import ./narrowing { Workload }
import ./orders { has_each_once, index_in }
import ./ticks { Sweep }

part proofs/network, proofs/sweep, proofs/wrapping

// No controller could hold a table for more jobs. A job has at most two parts, so a part's position
// fits a u32.
pub const max_jobs = 10_000_000

// A job, or the part of one that's carried into the next cycle. Times are from the start of the
// cycle in which the part runs, so a carried part was released before 0.
pub data Part { duty: u32, job: u32, release: Int, deadline: Int }

pub fn Part.is_carried(self) -> Bool { @release < 0 }

// The start of the first frame in this part's window, and the end of the last.
pub fn Part.opens(self, frame: Ticks) -> Int {
  claim result == opens_at(@release, frame)

  @release.round_up(frame)
}

pub fn Part.closes(self, frame: Ticks) -> Int {
  claim result == closes_at(@deadline, frame)

  @deadline.round_down(frame)
}

// The positions of a job that may pass the end of the cycle, and of its carried part.
data Carry { from: u32, to: u32 }

// Rounding windows to frames keeps their order, so one Network serves for every frame length.
pub type Network {
  pub readonly cycle: Ticks,
  pub readonly parts: List<Part>,  // by deadline and then rank, so a lower position is more urgent
  work: List<Int>,                 // for each part, and 0 for a carried one
  arrivals: List<u32>,             // the positions of the parts, by release
  carries: List<Carry>,
  pub readonly order: ProofOnly<List<Size>>,  // the duties' positions, by rank
}
  claim is_by_urgency(@parts, @order)
  claim lists_arrivals(@parts, @arrivals)
  claim pairs_every_carry(@parts, @cycle, @carries)
  claim @work.size == @parts.size
  claim every position, amount in @work {
    0 <= amount <= max_ticks and (@parts[position].release >= 0 or amount == 0)
  }
  claim every part in @parts {
    -@cycle <= part.release < @cycle and 0 < part.deadline < @cycle + max_ticks
  }

// Whether the network has just the jobs of these duties, each with its window and its work.
pub spec fn Network.is_for(self, duties: [Duty]) -> Bool {
  is_common_multiple(duties, @cycle)
    and jobs_in(duties, @cycle) <= max_jobs
    and are_parts_of(duties, @cycle, @parts)
    and every position, part in @parts {
      part.duty < duties.size
        and @work[position] == if part.release < 0 { 0 } else { duties[part.duty].running_time }
    }
}

// Whether it has a workload's narrowed windows, and breaks ties by its ranks.
pub spec fn Network.is_of(self, workload: Workload) -> Bool {
  @is_for(workload.narrowed) and @order == workload.order
}

pub fn job_count(duties: [Duty], cycle: Ticks) -> i128 {
  claim result == jobs_in(duties, cycle)

  duties.sum(duty => i128(cycle / duty.period))
}

pub fn Network.new(workload: Workload, cycle: Ticks) -> Network {
  require workload.listed.all(duty => cycle % duty.period == 0),
    job_count(workload.listed, cycle) <= max_jobs
  claim never panics
  claim terminates
  claim result.cycle == cycle and result.is_of(workload)

  duties = workload.narrowed
  order: ProofOnly<List<Size>> = proof_only(workload.order)
  parts = by_deadline(parts_of(duties, workload.order, cycle), order)
  proof twins_exist(duties, cycle, parts)
  work: List<Int> =
    parts.map(part => if part.is_carried() { 0 } else { duties[part.duty].running_time })
  arrivals = by_release(parts)
  carries = pair_carries(parts, cycle, order)
  Network { cycle, parts, work, arrivals, carries, order }
}

// Lists the parts by rank, which the stable sort by deadline then keeps among those that tie.
fn parts_of(duties: [Duty], order: [Size], cycle: Ticks) -> List<Part> {
  proved require has_each_once(order, duties.size)
  proved require is_common_multiple(duties, cycle), jobs_in(duties, cycle) <= max_jobs
  claim never panics
  claim result.size <= 2 * max_jobs
  claim are_parts_of(duties, cycle, result) and ties_are_by_rank(result, order)

  proof ranks_have_all_jobs(duties, order, cycle)
  var parts = List<Part>()
  parts.reserve(Int(job_count(duties, cycle)))
  for rank, position in order {
    invariant ties_are_by_rank(parts, order)
      and parts.size <= 2 * jobs_in_ranks(duties, order[..rank], cycle)

    duty = duties[position]
    for job in 0..cycle / duty.period {
      invariant every part in parts {
        is_part_of(duties, cycle, part)
          and (index_in(order, part.duty) < rank or (part.duty == position and part.job < job))
      }

      invariant ties_are_by_rank(parts, order)
        and parts.size <= 2 * (jobs_in_ranks(duties, order[..rank], cycle) + job)
      invariant every earlier in order[..rank] {
        every each in 0..cycle / duties[earlier].period {
          has_job(duties, cycle, parts, earlier, each)
        }
      }

      invariant every each in 0..job { has_job(duties, cycle, parts, position, each) }

      release = duty.offset + job * duty.period
      deadline = release + duty.deadline
      part = Part { duty: u32(position), job: u32(job), release, deadline }
      parts.push(part)
      if deadline > cycle {
        parts.push(Part { ..part, release: release - cycle, deadline: deadline - cycle })
      }
    }
  }

  parts
}

fn by_deadline(take parts: List<Part>, order: ProofOnly<List<Size>>) -> List<Part> {
  proved require ties_are_by_rank(parts, order)
  claim is_permutation(result, parts) and is_by_urgency(result, order)

  var sorted = parts
  sorted.sort_by_int(part => part.deadline)
  sorted
}

fn by_release(parts: [Part]) -> List<u32> {
  claim lists_arrivals(parts, result)

  var arrivals = List.filled_by(parts.size, position => u32(position))
  arrivals.sort_by_int(position => parts[position].release)
  arrivals
}

// The sort by deadline is stable, so the carried parts are in the same order as their jobs.
fn pair_carries(parts: [Part], cycle: Ticks, order: ProofOnly<List<Size>>) -> List<Carry> {
  proved require is_by_urgency(parts, order) and has_twins(parts, cycle), parts.size <= 2 * max_jobs
  claim never panics
  claim pairs_every_carry(parts, cycle, result)

  var from = List<u32>(), to = List<u32>()
  for position, part in parts {
    if part.is_carried() {
      to.push(u32(position))
    } else if part.deadline > cycle {
      from.push(u32(position))
    }
  }

  proof twins_line_up(parts, order, cycle, from, to, max(from.size, to.size))
  List.filled_by(from.size, i => Carry { from: from[i], to: to[i] })
}

// A part's work fills the frames from the time `start` to the time `end`.
pub data Run { part: u32, start: Int, end: Int }

pub data Flow {
  frame: Ticks,
  runs: List<Run>,      // in order of time
  unplaced: List<Int>,  // for each part, the work that didn't fit
  model: ProofOnly<Sweep>,
}

pub fn Network.max_flow(self, frame: Ticks) -> Flow {
  require @cycle % frame == 0
  claim never panics
  claim terminates
  claim result.frame == frame and @pours(result)

  first = @sweep(frame, @work)
  proof unfold pairs_every_carry(@parts, @cycle, @carries)
  if @carries.all(carry => first.unplaced[carry.from] == 0) { return first }

  var work = copy @work
  for at, carry in @carries {
    invariant every p, part in @parts {
      part.release < 0 or wraps(part, @cycle) or work[p] == @work[p]
    }

    invariant every done in @carries[..at] {
      work[done.to] == first.unplaced[done.from]
        and work[done.from] == @work[done.from] - work[done.to]
    }

    invariant every i in at..@carries.size { work[@carries[i].from] == @work[@carries[i].from] }

    work[carry.to] = first.unplaced[carry.from]
    work[carry.from] -= work[carry.to]
  }

  @sweep(frame, work)
}

// Fills the frames of one cycle in order, from whichever waiting part is due first.
fn Network.sweep(self, frame: Ticks, take work: List<Int>) -> Flow {
  proved require @cycle % frame == 0,
    work.size == @parts.size,
    every amount in work { 0 <= amount <= max_ticks }
  spec model = @model(frame, old work)
  claim never panics
  claim terminates
  claim result.frame == frame and result.model == model
  claim follows(model, result.runs, result.unplaced, @cycle)

  var left = work, runs = List<Run>(), waiting = Heap<u32>(), arrived = 0, now = 0
  proof ticks.starts_with_all_work(model)
  proof arrivals_are_ordered(self, frame, model)
  while now < @cycle {
    invariant 0 <= now <= @cycle and now % frame == 0
    invariant follows(model, runs, left, now)
    invariant is_heap(waiting.items(), (a, b) => a < b)
    invariant is_queue(model, waiting.items(), left, @arrivals, arrived, now)

    // `now` is the start of a frame, so the windows that are open are those already released.
    while @arrivals.get(arrived) is some(position) and @parts[position].release <= now {
      invariant is_heap(waiting.items(), (a, b) => a < b)
      invariant is_queue(model, waiting.items(), left, @arrivals, arrived, now)

      proof opens_by(@parts[position].release, frame, now)
      if left[position] > 0 { waiting.push(position, (a, b) => a < b) }
      arrived += 1
    }

    next_arrival = if @arrivals.get(arrived) is some(next) {
      proof opens_by(@parts[next].release, frame, @cycle)
      @parts[next].opens(frame)
    } else {
      @cycle
    }

    prove now < next_arrival <= @cycle and next_arrival % frame == 0
    prove every at in arrived..@arrivals.size { model.opens[@arrivals[at]] >= next_arrival }
    while now < next_arrival and waiting.peek() is some(most_urgent) {
      invariant 0 <= now <= next_arrival
      invariant follows(model, runs, left, now)
      invariant is_heap(waiting.items(), (a, b) => a < b)
      invariant is_queue(model, waiting.items(), left, @arrivals, arrived, now)
      decreases (next_arrival - now, waiting.size)

      position = copy most_urgent
      proof heap_root_is_minimum(waiting.items(), (a, b) => a < b)
      closes = @parts[position].closes(frame)
      end = min(now + left[position], min(closes, next_arrival))
      if end > now {
        proof ticks.keeps_running(model, position, now, end)
        add_run(edit runs, Run { part: position, start: now, end })
        left[position] -= end - now
        now = end
      }

      if left[position] == 0 or closes <= now { _ = waiting.pop((a, b) => a < b) }
    }

    proof if now < next_arrival { ticks.keeps_running(model, model.idle(), now, next_arrival) }
    now = next_arrival
  }

  Flow { frame, runs, unplaced: left, model: proof_only(model) }
}

fn add_run(edit runs: List<Run>, run: Run) {
  if runs.last() is some(last) and last.part == run.part and last.end == run.start {
    runs[runs.size - 1].end = run.end
  } else {
    runs.push(run)
  }
}

// The work that the flow leaves out. It's 0 exactly when every job fits.
pub fn Flow.shortfall(self) -> i128 { @unplaced.sum(work => i128(work)) }
