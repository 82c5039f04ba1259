import random
import ./controller
import ./dispatch
import ./duties { parse }
import ./mills
import ./planner { table_for }
import ./report

// Job 0 of steam may run from 0 to 14, which is 2 ticks into the next cycle.
fn check_text(text: Str) {
  mill = parse("tension 6 4 1\nsteam 12 14 7")
  check_table(mill, dispatch.parse(text, mill))
}

fn check_entries(lines: Str) { check_text("cycle 12\nframe 2\n{lines}") }

test "good tables pass" {
  check_entries("0 tension 0 1\n0 steam 0 1\n1-2 steam 0 2\n3 tension 1 1\n5 steam 0 2")
  check_entries("0 steam 0 2 carried\n1 tension 0 1\n2 steam 0 1\n3 tension 1 1\n4-5 steam 0 2")
}

test "the cycle has to hold whole frames and whole periods" {
  expect check_text("cycle 12\nframe 5") fails Fault.frame_splits_cycle
  expect check_text("cycle 6\nframe 2") fails Fault.period_splits_cycle(1)
}

test "an entry has to name a job and frames of the cycle" {
  expect check_entries("0 tension 2 1") fails Fault.no_such_job(_)
  expect check_entries(
    each("6 steam 0 1", "5-6 steam 0 1", "2-1 steam 0 1")
  ) fails Fault.no_such_frames(_)
}

test "a slice before its release or after its deadline is refused" {
  early = ["2 tension 1 1", "2-3 tension 1 1"]
  late = ["2 tension 0 1", "1-2 tension 0 1", "0 tension 1 1 carried", "1 steam 0 1 carried"]
  expect check_entries(each(early)) fails Fault.outside_window(_)
  expect check_entries(each(late)) fails Fault.outside_window(_)
}

test "a frame that's only partly inside the window is refused" {
  expect check_text("cycle 12\nframe 4\n1 tension 1 1") fails Fault.outside_window(_)
  expect check_text("cycle 12\nframe 3\n1 tension 0 1") fails Fault.outside_window(_)
}

test "a frame can't hold too much, even by entries that are apart or overlap" {
  expect check_entries(each("0 steam 0 3", "0 tension 0 1\n0 steam 0 2")) fails Fault.overfull(_)
  expect check_entries("0 steam 0 2\n1 steam 0 2\n0 tension 0 1") fails Fault.frames_unsorted(_)
  expect check_entries("0-1 steam 0 2\n1 tension 0 1") fails Fault.frames_unsorted(_)
}

test "each job has to get exactly its running time" {
  expect check_entries("0-3 steam 0 2") fails Fault.too_much_time(1, 0)
  expect check_entries("0-1 tension 0 1") fails Fault.too_much_time(0, 0)
  expect check_entries("0 tension 0 1") fails Fault.too_little_time(0, 1, 0)
  expect check_entries(
    "0 tension 0 1\n1-2 steam 0 2\n3 tension 1 1\n5 steam 0 2"
  ) fails Fault.too_little_time(1, 0, 6)
}

test "a short table for a huge cycle is refused at once" {
  expect check_text("cycle 600000000000000000\nframe 2\n0 tension 0 1") fails Fault.too_little_time(
    0,
    1,
    0,
  )
}

// Slips that leave a table's lines in order. Some of them leave it good, too.
fn slips(plan: Table, at: Int) -> List<Table> {
  entry = plan.entries[at]
  changed = [
    Entry { ..entry, is_carried: not entry.is_carried },
    Entry { ..entry, job: entry.job + 1 },
    Entry { ..entry, time: entry.time + 1 },
    Entry { ..entry, first: entry.last + 1, last: 2 * entry.last - entry.first + 1 },
    Entry { ..entry, first: max(entry.first - 1, 0), last: max(entry.last - 1, 0) },
  ]

  changed.map(slip => {
    var entries = copy plan.entries
    entries[at] = slip

    // With a line for each frame, any entries can be put in order.
    single = entries.flat_map(each => List.filled_by(each.last - each.first + 1, i => Entry {
      ..each,
      first: each.first + i,
      last: each.first + i,
    }))

    Table { ..plan, entries: single.sorted_by(each => each.first) }
  })
}

// The claims can't tell if validity.stet itself is wrong.
test "a table with a slip passes exactly when a controller could still run it" {
  var good = 0, bad = 0
  for mill in mills.mixed(unstaggered: 120, staggered: 60, linked: 60) {
    plan = table_for(mill, 24) else continue
    for at in 0..plan.entries.size {
      for slipped in slips(plan, at) {
        var passes = true
        check_table(mill, slipped) catch _ { passes = false }
        expect passes == controller.works(mill, slipped.render(mill))
        if passes { good += 1 } else { bad += 1 }
      }
    }
  }

  expect good >= 50 and bad >= 50
}

// Returns duties with long windows, and a scattered table for them.
fn scattered(seed: Int) -> (List<Duty>, Table) {
  var rng = random.new(seed)
  mill = List.filled_by(1 + rng.below(2), i => {
    period = [32, 64, 64, 128, 128][rng.below(5)]
    Duty { name: "d{i}", period, deadline: period + 32 * (1 + rng.below(4)), running_time: 2 }
  })

  plan = scatter(mill, edit rng)
  (mill, plan)
}

// Puts each half of each job anywhere in its window. Some frames are paired in ranges, whose lines
// give a job both halves.
fn scatter(mill: [Duty], edit rng: random.Rng) -> Table {
  is_paired = List.filled_by(4, _ => rng.below(2) == 0)
  var entries = List<Entry>()
  for position, duty in mill {
    for job in 0..128 / duty.period {
      var left = 2
      while left > 0 {
        frame = (job * duty.period + rng.below(duty.deadline)) / 16
        width = if is_paired[frame % 8 / 2] { 2 } else { 1 }
        if frame >= 16 or width > left { continue }
        first = (frame % 8).round_down(width)
        entry = Entry {
          first,
          last: first + width - 1,
          duty: position,
          job,
          time: 1,
          is_carried: frame >= 8,
        }

        entries.push(entry)
        left -= width
      }
    }
  }

  rng.shuffle(edit entries)
  Table { cycle: 128, frame: 16, entries: entries.sorted_by(entry => entry.first) }
}

fn message_for(found: controller.JobOutOfOrder) -> Text {
  "job {found.job} of {found.name} is out of order: it runs in frame {found.frame}, before job "
    + "{found.unfinished}{" of the cycle before".repeat(found.cycles_back)} has finished"
}

test "a table that meets its deadlines is refused just if a job is out of order, and names one" {
  var good = 0, bad = 0
  for seed in 0..3000 {
    (mill, plan) = scattered(seed)
    text = plan.render(mill)
    expect controller.meets_deadlines(mill, text)

    var refusal: Text? = none
    check_table(mill, plan) catch fault { refusal = report.fault(mill, plan, fault) }
    true_messages = controller.jobs_out_of_order(mill, text).map(message_for)
    if refusal is some(message) {
      expect true_messages.has(message)
      bad += 1
    } else {
      expect true_messages.is_empty()
      good += 1
    }
  }

  expect good >= 500 and bad >= 500
}

const linked_mills = [
  "a 128 192 2\nb 128 192 2 after a",
  "a 64 96 2 after b\nb 64 64 2",
  "a 128 128 2\nb 128 256 2 after c after a\nc 128 160 2",
  "a 128 256 2 after c\nb 128 64 2\nc 128 160 2 after b",
]

test "a job that's too early for its leader is found last, and the highest such line is named" {
  var good = 0, bad = 0
  for seed in 0..4000 {
    mill = parse(linked_mills[seed % 4])
    var rng = random.new(seed)
    plan = scatter(mill, edit rng)
    text = plan.render(mill)
    expect controller.meets_deadlines(mill, text)

    var refusal: Text? = none
    check_table(mill, plan) catch fault { refusal = report.fault(mill, plan, fault) }
    if not controller.jobs_out_of_order(mill, text).is_empty() {
      expect refusal is some(message) and message.contains("is out of order")
    } else if controller.jobs_too_early(mill, text).min_by(each => each.row) is some(first) {
      expect refusal
        == "job {first.job} of {first.name} is too early: it runs in frame {first.frame}, "
          + "before job {first.job} of {first.leader} has finished"
      bad += 1
    } else {
      expect refusal is none
      good += 1
    }
  }

  expect good >= 300 and bad >= 300
}
