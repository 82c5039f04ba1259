// A sweep as it would go a tick at a time. This model is only for proofs, and never runs.

// Part p may run in the ticks `opens[p]..closes[p]`. A lower position is more urgent.
pub spec data Sweep { opens: List<Int>, closes: List<Int>, work: List<Int> }
  where opens.size == work.size, closes.size == work.size, every amount in work { amount >= 0 }

// The owner of a tick in which nothing runs. It's less urgent than any part.
pub spec fn Sweep.idle(self) -> Int { @work.size }

// The work that each part has left when a tick begins.
pub spec fn Sweep.left(self, tick: Int) -> List<Int> {
  opaque

  decreases tick
  claim result.size == @work.size
  claim every p in 0..@work.size { 0 <= result[p] <= @work[p] }

  if tick <= 0 { return @work }
  before = @left(tick - 1)
  owner = @first_waiting(before, tick - 1, @work.size)
  if owner == @idle() { before } else { before.with_item_at(owner, before[owner] - 1) }
}

// The most urgent of the first `count` parts that has work left and an open window, or else
// `count`.
spec fn Sweep.first_waiting(self, left: [Int], tick: Int, count: Int) -> Int {
  require left.size == @work.size, 0 <= count <= left.size
  decreases count
  claim 0 <= result <= count
  claim result == count or (left[result] > 0 and @opens[result] <= tick < @closes[result])
  claim every p in 0..result { not (left[p] > 0 and @opens[p] <= tick < @closes[p]) }

  if count == 0 { return 0 }
  last = count - 1
  earlier = @first_waiting(left, tick, last)
  is_waiting = left[last] > 0 and @opens[last] <= tick < @closes[last]
  if earlier < last or is_waiting { earlier } else { count }
}

pub spec fn Sweep.is_waiting(self, p: Int, tick: Int) -> Bool {
  0 <= p < @work.size and @left(tick)[p] > 0 and @opens[p] <= tick < @closes[p]
}

// The part that runs in a tick is the most urgent one that's waiting.
pub spec fn Sweep.owner(self, tick: Int) -> Int {
  opaque

  claim 0 <= result <= @idle()
  claim result == @idle() or @is_waiting(result, tick)
  claim every p in 0..result { not @is_waiting(p, tick) }

  @first_waiting(@left(tick), tick, @work.size)
}

pub proof fn starts_with_all_work(sweep: Sweep) { claim sweep.left(0) == sweep.work }

pub proof fn one_tick(sweep: Sweep, tick: Int) {
  require tick >= 0
  claim every p in 0..sweep.work.size {
    sweep.left(tick + 1)[p] == sweep.left(tick)[p] - Int(sweep.owner(tick) == p)
  }
}

// A part keeps the ticks until it's done, its window closes or a more urgent one can run.
pub proof fn keeps_running(sweep: Sweep, owner: Int, start: Int, end: Int) {
  require 0 <= start <= end, 0 <= owner <= sweep.idle()
  require owner == sweep.idle()
    or (sweep.opens[owner] <= start
      and end <= sweep.closes[owner]
      and end - start <= sweep.left(start)[owner])
  require every p in 0..owner {
    sweep.left(start)[p] == 0 or sweep.closes[p] <= start or sweep.opens[p] >= end
  }

  claim every tick in start..end { sweep.owner(tick) == owner }
  claim every p in 0..sweep.work.size {
    sweep.left(end)[p] == sweep.left(start)[p] - if p == owner { end - start } else { 0 }
  }

  decreases end - start

  if start < end { keeps_running(sweep, owner, start, end - 1) }
}

pub proof fn work_only_falls(sweep: Sweep, earlier: Int, later: Int) {
  require 0 <= earlier <= later
  claim every p in 0..sweep.work.size { sweep.left(later)[p] <= sweep.left(earlier)[p] }
  decreases later

  if earlier < later { work_only_falls(sweep, earlier, later - 1) }
}

// Until a part is done, nothing less urgent runs in its window.
pub proof fn is_never_passed_over(sweep: Sweep, p: Int, tick: Int, later: Int) {
  require 0 <= p < sweep.idle(), 0 <= tick <= later, sweep.left(later)[p] > 0
  require sweep.opens[p] <= tick < sweep.closes[p]
  claim sweep.owner(tick) <= p
}

// Whether the second sweep has all the work that the first placed before `end`, and maybe more.
pub spec fn adds_work(first: Sweep, second: Sweep, end: Int) -> Bool {
  first.opens == second.opens
    and first.closes == second.closes
    and every p in 0..first.work.size { second.work[p] >= first.work[p] - first.left(end)[p] }
}

// More work never lets a part get ahead, so the second sweep has at least as urgent a part for
// each tick.
pub proof fn second_lags(first: Sweep, second: Sweep, end: Int, tick: Int) {
  require adds_work(first, second, end), 0 <= tick <= end
  claim every p in 0..first.work.size {
    second.left(tick)[p] >= first.left(tick)[p] - first.left(end)[p]
  }

  claim tick == end or second.owner(tick) <= first.owner(tick)
  decreases tick

  if tick > 0 { second_lags(first, second, end, tick - 1) }

  if tick < end and first.owner(tick) < first.idle() {
    one_tick(first, tick)
    work_only_falls(first, tick + 1, end)
  }
}

proof fn waits_to_open(sweep: Sweep, tick: Int) {
  require tick >= 0
  claim every p in 0..sweep.work.size {
    sweep.opens[p] < tick or sweep.left(tick)[p] == sweep.work[p]
  }

  decreases tick

  if tick > 0 { waits_to_open(sweep, tick - 1) }
}

// Once the second sweep has been idle, the added work is behind it, and it repeats the first.
pub proof fn second_catches_up(first: Sweep, second: Sweep, end: Int, idle_tick: Int, tick: Int) {
  require adds_work(first, second, end), 0 <= idle_tick <= tick <= end
  require second.owner(idle_tick) == second.idle()
  require every p in 0..first.work.size {
    first.opens[p] <= idle_tick or second.work[p] <= first.work[p]
  }

  claim every p in 0..first.work.size {
    first.opens[p] <= idle_tick
      or second.work[p] - second.left(tick)[p] == first.work[p] - first.left(tick)[p]
  }

  decreases tick

  if tick == idle_tick {
    waits_to_open(first, tick)
    waits_to_open(second, tick)
  } else {
    before = tick - 1
    owner = second.owner(before)
    second_catches_up(first, second, end, idle_tick, before)
    second_lags(first, second, end, before)

    // Whatever runs now was released since the idle tick, so it's waiting in the first sweep too.
    if owner < second.idle() {
      if second.opens[owner] <= idle_tick { is_never_passed_over(second, owner, idle_tick, before) }
    }
  }
}
