// A duty may be named like any of the table's own words.
const named: List<Duty> =
  ["steam", "carried", "frame"].map(name => Duty { name, period: 4, deadline: 4, running_time: 1 })

test "the format, written by hand" {
  text = "cycle 20\nframe 2\n# frames duty job time\n0 steam 3 1 carried\n1-2 carried 0 2\n"
  entries: List<Entry> = [
    Entry { first: 0, last: 0, duty: 0, job: 3, time: 1, is_carried: true },
    Entry { first: 1, last: 2, duty: 1, job: 0, time: 2 },
  ]

  expect parse(text, named) == Table { cycle: 20, frame: 2, entries }
  expect Table { cycle: 20, frame: 2, entries }.render(named) == text
}

test "a table reads back as it was written" (drawn: Table) {
  entries = drawn.entries.map(entry => Entry { ..entry, duty: entry.duty % named.size })
  written = Table { ..drawn, entries }
  expect parse(written.render(named), named) == written
}

test "both headings have to come first" {
  expect parse(each("", "frame 2", "cycle 0", "cycle 4 4"), named) fails TableError {
    line_number: 1,
    problem: :no_cycle,
  }

  expect parse(
    each("cycle 4\n", "cycle 4\n0 steam 0 1", "cycle 4\nframe x"),
    named,
  ) fails TableError { line_number: 2, problem: :no_frame }
}

fn problem_with(entry: Str) -> LineProblem? {
  _ = parse("cycle 4\n\nframe 2\n{entry}", named) catch e {
    return if e.line_number == 4 { e.problem } else { none }
  }

  none
}

test "a bad entry is refused, with its line's number" {
  expect problem_with(each("0 steam 0", "0 steam 0 1 late", "0 steam 0 1 carried 1"))
    == :wrong_fields
  expect problem_with(each("-1 steam 0 1", "0- steam 0 1", "0-1-2 steam 0 1", "0 steam x 1"))
    == :bad_number
  expect problem_with("0 steam 0 0") == :bad_time
  expect problem_with("0 stem 0 1") == :unknown_duty
}
