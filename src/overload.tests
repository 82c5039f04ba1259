import ./duties { parse }
import ./mills { SmallMill }
import ./plain

test "a stretch is overloaded only when its jobs need more than it holds" {
  stretch = Stretch { cycle: 8, frame: 2, first: 0, count: 2 }
  expect not stretch.is_overloaded(parse("a 8 4 3\nb 4 3 1\nfree 8 6 2"))
  expect stretch.is_overloaded(parse("a 8 4 3\nb 4 3 2"))
}

test "a job whose window holds no whole frame overloads an empty stretch" {
  // Job 1 may run from 6 to 11, and the frames start at 4, 8 and 12.
  expect Stretch { cycle: 12, frame: 4, first: 2, count: 0 }.demand(parse("a 6 5 1")) == 1
}

test "a job is confined exactly when it may use no other frame" (mill: SmallMill) {
  duty = mills.duties_of(mill)[0]
  length = each(2, 3, 4, 8, 24)
  frames = 24 / length
  for job in 0..24 / duty.period {
    usable = List.filled_by(frames, k => k).filter(k => plain.may_use(duty, job, 24, length, k))
    if usable.is_empty() { continue }
    for first in 0..frames {
      for count in 0..frames {
        stretch = Stretch { cycle: 24, frame: length, first, count }
        expect stretch.confines(duty, job) == usable.all(k => (k - first).floor_mod(frames) < count)
      }
    }
  }
}

test "the demand is that of the confined jobs" (mill: SmallMill) {
  duty = mills.duties_of(mill)[0]
  length = each(1, 3, 8, 24)
  for first in 0..24 / length {
    for count in 0..24 / length + Int(first == 0) {
      stretch = Stretch { cycle: 24, frame: length, first, count }
      confined =
        List.filled_by(24 / duty.period, job => job).count(job => stretch.confines(duty, job))
      expect stretch.demand([duty]) == confined * duty.running_time
    }
  }
}
