import ./controller { number, numbers }
import ./duties { Ticks, cycle_of, parse }
import ./flow { Network }
import ./mills
import ./narrowing { Workload }
import ./plain

// Returns none if the duties fit in frames of this length.
fn report_at(mill: [Duty], cycle: Ticks, length: Int) -> Text? {
  workload = Workload(mill)
  attempt = planner.try_length(workload, Network(workload, cycle), length)
  if attempt is :rejected(rejected) { overload_details(workload, rejected) } else { none }
}

fn details_for(text: Str, length: Int) -> Text {
  mill = parse(text)
  report_at(mill, cycle_of(mill), length) else "it fits"
}

test "an overload lists the jobs that cause it, and no others" {
  expect details_for("tension 4 4 2\ntrim 24 8 5\nsteam 24 24 1", 2) == """
    frame length 2 is rejected: jobs that need 9 can run only in frames 0-3 (from 0 to 8), with room for 8
    duty     jobs  from  to  need
    tension  0-1      0   8     4
    trim     0        0   8     5
    in the whole cycle, 1 of the work doesn't fit
    """
}

test "an overload that passes the end of the cycle" {
  expect details_for("a 6 10 5\nb 24 4 4", 4) == """
    frame length 4 is rejected: jobs that need 9 can run only in frames 5 and 0 (from 20 to 28), with room for 8
    duty  jobs  from  to  need
    a     3       18  28     5
    b     0        0   4     4
    in the whole cycle, 2 of the work doesn't fit
    """
}

test "a job with no whole frame in its window" {
  expect details_for("a 6 5 1\nb 12 12 1", 4) == """
    frame length 4 is rejected: jobs that need 1 have no whole frame between release and deadline
    duty  jobs  from  to  need
    a     1        6  11     1
    in the whole cycle, 1 of the work doesn't fit
    """
}

test "a demand may be too large for an Int" {
  expect details_for("a 1 1 1000000000000000000\nb 10 10 1", 1)
    .contains("in the whole cycle, 9999999999999999991 of the work")
}

test "any fault of any table can be put into words" (
  duty: Duty,
  frame: Ticks,
  entries: List<Entry>,
) {
  plan = Table {
    cycle: duty.period,
    frame,
    entries: entries.map(entry => Entry { ..entry, duty: 0 }),
  }

  mill = [Duty { ..duty, after: [] }]  // A drawn `after` names no duty, which the reader refuses.
  checker.check_table(mill, plan) catch found { expect fault(mill, plan, found) != "" }
}

fn narrowing_lines(mill: [Duty], names: [Str]) -> List<Text> {
  var lines = List<Text>()
  for position, duty in mill {
    if not names.has(duty.name) { continue }
    first = mill[plain.release_source(mill, position)]
    last = mill[plain.deadline_source(mill, position)]
    if first.offset > duty.offset {
      lines.push("{duty.name} takes its release from {first.name}")
    }

    if last.offset + last.deadline < duty.offset + duty.deadline {
      lines.push("{duty.name} takes its deadline from {last.name}")
    }
  }

  lines
}

// Reads a report as its engineer would, and checks what it says against the duties alone.
fn expect_true_report(mill: [Duty], length: Int, text: Str) {
  duties = plain.narrowed(mill)
  lines = text.lines().map(line => line.words().list())
  ["frame", "length", named, "is", "rejected:", "jobs", "that", "need", need] =
    lines[0].first_items(9) else panic("the first line has no figure")
  var frames = List<Int>()
  if lines[0][9] != "have" {
    frames = numbers(lines[0][14])
    if lines[0][15] == "and" { frames += numbers(lines[0][16]) }
    [.., "(from", start, "to", end, "with", "room", "for", room] = lines[0] else panic("no room")
    expect number(start) == frames[0] * length
    expect number(room) == frames.size * length
      and number(end.trim_suffix("),")) == number(start) + number(room)
  }

  expect number(named) == length and number(need) > frames.size * length
  var listed = Set<(Text, Int)>(), total = 0
  rows = lines[2..lines.size - 1].filter(line => line[1] != "takes")
  for row in rows {
    duty = duties.first_where(each => each.name == row[0]) else panic("there's no such duty")
    jobs = numbers(row[1])
    expect number(row[2]) == duty.offset + jobs[0] * duty.period
    expect number(row[3]) == duty.offset + jobs[jobs.size - 1] * duty.period + duty.deadline
    expect number(row[4]) == jobs.size * duty.running_time
    total += number(row[4])
    for job in jobs {
      expect job < 24 / duty.period and listed.add((duty.name, job))
      for frame in 0..24 / length {
        expect frames.has(frame) or not plain.may_use(duty, job, 24, length, frame)
      }
    }
  }

  expect text.lines()[2 + rows.size..lines.size - 1].join("\n")
    == narrowing_lines(mill, rows.map(row => row[0])).join("\n")
  expect total == number(need)
  expect number(lines[lines.size - 1][4]) == plain.shortfall(duties, 24, length)
}

// Returns the report for each length that's rejected, and expects each to be true.
fn checked_reports(mill: [Duty]) -> List<Text> {
  var reports = List<Text>()
  for length in mills.frame_lengths {
    text = report_at(mill, 24, length) else continue
    expect_true_report(mill, length, text)
    reports.push(text)
  }

  reports
}

test "every figure in a printed report is true of the duties" {
  var wrapped = 0, frameless = 0
  for seed in 0..1800 {
    mill = if seed < 600 {
      mills.tight_duties(seed)
    } else if seed < 1200 {
      mills.wrapping_duties(seed)
    } else {
      mills.staggered_duties(seed)
    }

    for text in checked_reports(mill) {
      wrapped += Int(text.contains(" and 0"))
      frameless += Int(text.contains("no whole frame"))
    }
  }

  expect wrapped >= 5 and frameless >= 5
}

test "every figure in a printed report is true when duties follow others" {
  var releases = 0, deadlines = 0
  for seed in 0..600 {
    mill = mills.linked_duties(seed)
    if plain.has_conflict(mill) { continue }
    for text in checked_reports(mill) {
      releases += Int(text.contains("its release"))
      deadlines += Int(text.contains("its deadline"))
    }
  }

  expect releases >= 100 and deadlines >= 100
}

test "a duty with two rows is explained once, and one with none isn't" {
  mill =
    "b 8 5 1 after a\na 8 9 1 offset 1\nc 24 13 13 offset 16\nd 24 90 1 offset 9\ne 24 90 1 after d"
  expect details_for(mill, 1) == """
    frame length 1 is rejected: jobs that need 17 can run only in frames 16-23 and 0-4 (from 16 to 29), with room for 13
    duty  jobs  from  to  need
    b     0        1   5     1
    b     2       17  21     1
    a     0        1   5     1
    a     2       17  21     1
    c     0       16  29    13
    b takes its release from a
    a takes its deadline from b
    in the whole cycle, 4 of the work doesn't fit
    """
}
