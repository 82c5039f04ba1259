import ./duties { Ticks, cycle_of, parse }
import ./flow { Network }

fn details_for(text: Str, length: Int) -> Text {
  mill = parse(text)
  :rejected(rejected) =
    planner.try_length(mill, Network(mill, cycle_of(mill)), length) else return "it fits"
  overload_details(mill, rejected)
}

test "an overload lists the jobs that cause it, and no others" {
  expect details_for("tension 4 4 2\ntrim 24 8 5\nsteam 24 24 1", 2) == """
    frame length 2 is rejected: jobs that need 9 can run only in frames 0-3 (from 0 to 8), with room for 8
    duty     jobs  from  to  need
    tension  0-1      0   8     4
    trim     0        0   8     5
    in the whole cycle, 1 of the work doesn't fit
    """
}

test "an overload that passes the end of the cycle" {
  expect details_for("a 6 10 5\nb 24 4 4", 4) == """
    frame length 4 is rejected: jobs that need 9 can run only in frames 5 and 0 (from 20 to 28), with room for 8
    duty  jobs  from  to  need
    a     3       18  28     5
    b     0        0   4     4
    in the whole cycle, 2 of the work doesn't fit
    """
}

test "a job with no whole frame in its window" {
  expect details_for("a 6 5 1\nb 12 12 1", 4) == """
    frame length 4 is rejected: jobs that need 1 have no whole frame between release and deadline
    duty  jobs  from  to  need
    a     1        6  11     1
    in the whole cycle, 1 of the work doesn't fit
    """
}

test "a demand may be too large for an Int" {
  expect details_for("a 1 1 1000000000000000000\nb 10 10 1", 1)
    .contains("in the whole cycle, 9999999999999999991 of the work")
}

test "any fault of any table can be put into words" (
  duty: Duty,
  frame: Ticks,
  entries: List<Entry>,
) {
  plan = Table {
    cycle: duty.period,
    frame,
    entries: entries.map(entry => Entry { ..entry, duty: 0 }),
  }

  checker.check_table([duty], plan) catch found { expect fault([duty], plan, found) != "" }
}
