import ./dispatch
import ./duties { parse }

// Job 0 of steam may run from 0 to 14, which is 2 ticks into the next cycle.
fn check_text(text: Str) {
  mill = parse("tension 6 4 1\nsteam 12 14 7")
  check_table(mill, dispatch.parse(text, mill))
}

fn check_entries(lines: Str) { check_text("cycle 12\nframe 2\n{lines}") }

test "good tables pass" {
  check_entries("0 tension 0 1\n0 steam 0 1\n1-2 steam 0 2\n3 tension 1 1\n5 steam 0 2")
  check_entries("0 steam 0 2 carried\n1 tension 0 1\n2 steam 0 1\n3 tension 1 1\n4-5 steam 0 2")
}

test "the cycle has to hold whole frames and whole periods" {
  expect check_text("cycle 12\nframe 5") fails Fault.frame_splits_cycle
  expect check_text("cycle 6\nframe 2") fails Fault.period_splits_cycle(1)
}

test "an entry has to name a job and frames of the cycle" {
  expect check_entries("0 tension 2 1") fails Fault.no_such_job(_)
  expect check_entries(
    each("6 steam 0 1", "5-6 steam 0 1", "2-1 steam 0 1")
  ) fails Fault.no_such_frames(_)
}

test "a slice before its release or after its deadline is refused" {
  early = ["2 tension 1 1", "2-3 tension 1 1"]
  late = ["2 tension 0 1", "1-2 tension 0 1", "0 tension 1 1 carried", "1 steam 0 1 carried"]
  expect check_entries(each(early)) fails Fault.outside_window(_)
  expect check_entries(each(late)) fails Fault.outside_window(_)
}

test "a frame that's only partly inside the window is refused" {
  expect check_text("cycle 12\nframe 4\n1 tension 1 1") fails Fault.outside_window(_)
  expect check_text("cycle 12\nframe 3\n1 tension 0 1") fails Fault.outside_window(_)
}

test "a frame can't hold too much, even by entries that are apart or overlap" {
  expect check_entries(each("0 steam 0 3", "0 tension 0 1\n0 steam 0 2")) fails Fault.overfull(_)
  expect check_entries("0 steam 0 2\n1 steam 0 2\n0 tension 0 1") fails Fault.out_of_order(_)
  expect check_entries("0-1 steam 0 2\n1 tension 0 1") fails Fault.out_of_order(_)
}

test "each job has to get exactly its running time" {
  expect check_entries("0-3 steam 0 2") fails Fault.too_much_time(1, 0)
  expect check_entries("0-1 tension 0 1") fails Fault.too_much_time(0, 0)
  expect check_entries("0 tension 0 1") fails Fault.too_little_time(0, 1, 0)
  expect check_entries(
    "0 tension 0 1\n1-2 steam 0 2\n3 tension 1 1\n5 steam 0 2"
  ) fails Fault.too_little_time(1, 0, 6)
}

test "a short table for a huge cycle is refused at once" {
  expect check_text("cycle 600000000000000000\nframe 2\n0 tension 0 1") fails Fault.too_little_time(
    0,
    1,
    0,
  )
}
