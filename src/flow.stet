// The maximum flow of work from jobs into frames.
//
// In this network the source gives each job its running time, a job passes work to any frame that
// lies wholly in its window, and each frame passes at most its length to the sink. A job's frames
// are consecutive, so the edges needn't be stored, and the flow needs no augmenting paths: filling
// the frames in order, always from the waiting job that's due first, gives a maximum (Glover,
// 1967).
//
// A window that passes the end of the cycle goes on at frame 0, and that takes a second sweep
// (Liang and Blum, 1995). Whatever such a job has left after the first is carried to the start of
// the cycle, where it competes with the other jobs in the second.
//
// Consecutive frames that one job fills are a single step, so a flow takes O(n log n) for n jobs,
// however many frames there are.
import ./duties { Duty, Ticks }

// A job has at most two parts, and a part's position has to fit a u32.
pub const max_jobs = (1 << 31) - 1

// A job, or the part of one that's carried into the next cycle. Times are from the start of the
// cycle in which the part runs, so a carried part was released before 0.
pub data Part { duty: u32, job: u32, release: Int, deadline: Int }

pub fn Part.is_carried(self) -> Bool { @release < 0 }

// The start of the first frame in this part's window, and the end of the last.
pub fn Part.opens(self, frame: Ticks) -> Int { @release.round_up(frame) }
pub fn Part.closes(self, frame: Ticks) -> Int { @deadline.round_down(frame) }

// The positions of a job that may pass the end of the cycle, and of its carried part.
data Carry { from: u32, to: u32 }

// Rounding windows to frames keeps their order, so one Network serves for every frame length.
pub type Network {
  pub readonly cycle: Ticks,
  pub readonly parts: List<Part>,  // by deadline, so a lower position is more urgent
  work: List<Int>,                 // for each part, and 0 for a carried one
  arrivals: List<u32>,             // the positions of the parts, by release
  carries: List<Carry>,
}

pub fn job_count(duties: [Duty], cycle: Ticks) -> i128 {
  duties.sum(duty => i128(cycle / duty.period))
}

pub fn Network.new(duties: [Duty], cycle: Ticks) -> Network {
  require duties.all(duty => cycle % duty.period == 0), job_count(duties, cycle) <= max_jobs

  var parts = List<Part>()
  parts.reserve(Int(job_count(duties, cycle)))
  for position, duty in duties {
    for job in 0..cycle / duty.period {
      release = job * duty.period
      deadline = release + duty.deadline
      part = Part { duty: u32(position), job: u32(job), release, deadline }
      parts.push(part)
      if deadline > cycle {
        parts.push(Part { ..part, release: release - cycle, deadline: deadline - cycle })
      }
    }
  }

  parts.sort_by_int(part => part.deadline)
  work: List<Int> =
    parts.map(part => if part.is_carried() { 0 } else { duties[part.duty].running_time })
  var arrivals = List.filled_by(parts.size, position => u32(position))
  arrivals.sort_by_int(position => parts[position].release)
  carries = pair_carries(parts, cycle)
  Network { cycle, parts, work, arrivals, carries }
}

// The sort by deadline is stable, so the carried parts are in the same order as their jobs.
fn pair_carries(parts: [Part], cycle: Ticks) -> List<Carry> {
  var from = List<u32>(), to = List<u32>()
  for position, part in parts {
    if part.is_carried() {
      to.push(u32(position))
    } else if part.deadline > cycle {
      from.push(u32(position))
    }
  }

  List.filled_by(from.size, i => Carry { from: from[i], to: to[i] })
}

// A part's work fills the frames from the time `start` to the time `end`.
pub data Run { part: u32, start: Int, end: Int }

pub data Flow {
  frame: Ticks,
  runs: List<Run>,      // in order of time
  unplaced: List<Int>,  // for each part, the work that didn't fit
}

pub fn Network.max_flow(self, frame: Ticks) -> Flow {
  require @cycle % frame == 0
  claim result.frame == frame

  first = @sweep(frame, @work)
  if @carries.all(carry => first.unplaced[carry.from] == 0) { return first }

  var work = copy @work
  for carry in @carries {
    work[carry.to] = first.unplaced[carry.from]
    work[carry.from] -= work[carry.to]
  }

  @sweep(frame, work)
}

// Fills the frames of one cycle in order, from whichever waiting part is due first.
fn Network.sweep(self, frame: Ticks, take work: List<Int>) -> Flow {
  var left = work, runs = List<Run>(), waiting = Heap<u32>(), arrived = 0, now = 0
  while now < @cycle {
    // `now` is the start of a frame, so the windows that are open are those already released.
    while @arrivals.get(arrived) is some(position) and @parts[position].release <= now {
      if left[position] > 0 { waiting.push(position, (a, b) => a < b) }
      arrived += 1
    }

    next_arrival = if @arrivals.get(arrived) is some(next) {
      @parts[next].opens(frame)
    } else {
      @cycle
    }

    while now < next_arrival and waiting.peek() is some(most_urgent) {
      position = copy most_urgent
      closes = @parts[position].closes(frame)
      end = min(now + left[position], min(closes, next_arrival))
      if end > now {
        add_run(edit runs, Run { part: position, start: now, end })
        left[position] -= end - now
        now = end
      }

      if left[position] == 0 or closes <= now { _ = waiting.pop((a, b) => a < b) }
    }

    now = next_arrival
  }

  Flow { frame, runs, unplaced: left }
}

fn add_run(edit runs: List<Run>, run: Run) {
  if runs.last() is some(last) and last.part == run.part and last.end == run.start {
    runs[runs.size - 1].end = run.end
  } else {
    runs.push(run)
  }
}

// The work that the flow leaves out. It's 0 exactly when every job fits.
pub fn Flow.shortfall(self) -> i128 { @unplaced.sum(work => i128(work)) }
