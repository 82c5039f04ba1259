// The evidence for rejecting a frame length: a stretch of frames that's too short for the jobs that
// can run nowhere else. It's checked here from the duties alone, with none of the flow's code.
import ./dispatch { Entry, Table }
import ./duties { Duty, Ticks }
import ./validity

part proofs/counting, proofs/overload

// `count` frames of length `frame`, from number `first`. They may pass the end of the cycle and go
// on at frame 0. A count of 0 stands for a job whose window holds no whole frame.
pub data Stretch { cycle: Ticks, frame: Ticks, first: Int, count: Int }
  where cycle % frame == 0,
    0 <= first < cycle / frame,
    0 <= count <= cycle / frame,
    first == 0 or count < cycle / frame

pub fn Stretch.start(self) -> Int { @first * @frame }
pub fn Stretch.capacity(self) -> Int { @count * @frame }

// Whether a window has no whole frame that starts before the stretch or ends after it.
spec fn surrounds(stretch: Stretch, release: Int, deadline: Int) -> Bool {
  (stretch.first - 1) * stretch.frame < release
    and deadline < (stretch.first + stretch.count + 1) * stretch.frame
}

// Whether every frame that a job may use is in the stretch, in its own cycle or one next to it.
pub spec fn is_confined(stretch: Stretch, duty: Duty, job: Int) -> Bool {
  release = job * duty.period
  deadline = release + duty.deadline
  stretch.count == stretch.cycle / stretch.frame
    or surrounds(stretch, release, deadline)
    or surrounds(stretch, release + stretch.cycle, deadline + stretch.cycle)
    or surrounds(stretch, release - stretch.cycle, deadline - stretch.cycle)
}

// The work of those among a duty's first `jobs` jobs that are confined to the stretch.
pub spec fn duty_demand(stretch: Stretch, duty: Duty, jobs: Int) -> Int {
  if jobs <= 0 { return 0 }
  duty_demand(stretch, duty, jobs - 1)
    + if is_confined(stretch, duty, jobs - 1) { duty.running_time } else { 0 }
}

pub spec fn total_demand(stretch: Stretch, duties: [Duty]) -> Int {
  duties.sum(duty => duty_demand(stretch, duty, stretch.cycle / duty.period))
}

pub spec fn is_overload(duties: [Duty], stretch: Stretch) -> Bool {
  total_demand(stretch, duties) > stretch.count * stretch.frame
}

pub fn Stretch.confines(self, duty: Duty, job: Int) -> Bool {
  claim result == is_confined(self, duty, job)

  release = job * duty.period
  earliest = (@first - 1) * @frame + 1
  latest = (@first + @count + 1) * @frame - 1 - duty.deadline
  @count == @cycle / @frame
    or earliest <= release <= latest
    or earliest <= release + @cycle <= latest
    or earliest <= release - @cycle <= latest
}

// Counts a duty's confined jobs without visiting them. If jobs are numbered on through the cycles
// before and after, the confined ones are a single range.
fn Stretch.confined_count(self, duty: Duty) -> Int {
  require @cycle % duty.period == 0
  claim result * duty.running_time == duty_demand(self, duty, @cycle / duty.period)

  jobs = @cycle / duty.period
  if @count == @cycle / @frame { return jobs }

  from = ((@first - 1) * @frame).floor_div(duty.period) + 1
  to = ((@first + @count + 1) * @frame - 1 - duty.deadline).floor_div(duty.period) + 1
  proof a_range_is_confined(self, duty, from, to)
  min(max(to - from, 0), jobs)
}

// Returns the work of all the jobs that are confined to the stretch.
pub fn Stretch.demand(self, duties: [Duty]) -> i128 {
  claim result == total_demand(self, duties)

  duties.sum(duty => i128(@confined_count(duty)) * duty.running_time)
}

// No table with this cycle and frame length is valid, however it slices the jobs.
pub spec fn is_impossible(duties: [Duty], cycle: Int, frame: Int) -> Bool {
  every plan: Table {
    if plan.cycle == cycle and plan.frame == frame { not validity.is_valid(duties, plan) }
  }
}

pub fn Stretch.is_overloaded(self, duties: [Duty]) -> Bool {
  claim result == is_overload(duties, self)
  claim if result { is_impossible(duties, @cycle, @frame) } by {
    overload_rules_out_tables(self, duties)
  }

  @demand(duties) > @capacity()
}
