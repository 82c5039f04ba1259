// Files that can't be read, or that have a mistake.
import server/scenarios { run_command, start_command, write_file }
import /src/main { check_six_frames, passed, printed_table, stopped, two_duties, with_duties }

const input_named_twice = "only one of the two files can be standard input"

fn expect_both_refuse(text: Str, message: Str) {
  for command in ["plan -", "check - duties"] {
    expect run_command(command, input: text) == stopped(2, "-: {message}")
  }
}

const stray_break = "it has a line break that isn't LF or CR LF"

// All that Unicode counts as the end of a line, so an editor or a terminal may show it as one.
table LineEnd         | text: Str {
  lf                  | "\n"
  cr_lf               | "\r\n"
  cr                  | "\r"
  vertical_tab        | "\u{b}"
  form_feed           | "\u{c}"
  next_line           | "\u{85}"
  line_separator      | "\u{2028}"
  paragraph_separator | "\u{2029}"
}

// What comes after the words of one line, and before those of the next.
data Gap { has_comment: Bool, end: LineEnd }
type Gaps = List<Gap> where it.size <= 2

fn Gap.text(self) -> Text {
  (if @has_comment { " # a note" } else { "" }) + @end.text
}

// Changes one byte of the text, or cuts the text there.
fn damaged(text: Str, position: u16, new_byte: u8?) -> List<u8> {
  var bytes = copy text.bytes
  index = Int(position) % bytes.size
  if new_byte is some(byte) { bytes[index] = byte } else { bytes.truncate(index) }
  bytes
}

test "input that can't be read exits with 2" with scenarios {
  with_duties(two_duties, () => {
    write_file("binary", [u8(0xff)])
    expect run_command("check duties x") == stopped(2, "x: no such file or folder")
    expect run_command("check binary -") == stopped(2, "binary: it isn't UTF-8 text")
    expect run_command("check - duties", input: "a 1 0 1")
      == stopped(2, "-: line 1: a time has to be a whole number from 1 to 10^18")
    expect check_six_frames("0 stem 0 1") == stopped(2, "-: line 3: there's no such duty")
    expect run_command("check duties").exit_code == 2
  })
}

test "check refuses standard input as both files, and blames neither" with scenarios {
  mill = "read 8 8 1\ntrim 8 8 1 after read\nlog 8 8 4\n"
  good = printed_table(8, 8, "0 read 0 1\n0 trim 0 1\n0 log 0 4\n").stdout
  verdict = passed("3 jobs in 1 frame of length 8")
  with_duties(mill, () => {
    expect run_command("check - -", input: mill) == stopped(2, input_named_twice)
    expect run_command("check - -", input: mill + good) == stopped(2, input_named_twice)

    write_file("table.txt", good)
    expect run_command("check - table.txt", input: mill) == verdict
    expect run_command("check duties -", input: good) == verdict
  })
}

test "refusing standard input as both files doesn't wait for any input" with scenarios {
  with_duties("", () => { expect start_command("check - -").wait_for_exit(1m) == 2 })
}

test "both commands refuse a bad offset or `after`, with the line and the reason" with scenarios {
  with_duties("", () => {
    expect_both_refuse(
      "a 8 8 1 offset 8",
      "line 1: an offset has to be a whole number from 0 to one less than the period",
    )
    expect_both_refuse("a 8 8 1 offset 1 offset 1", "line 1: a duty can have only one offset")
    expect_both_refuse("a 8 8 1 offset", "line 1: expected a time after `offset`")
    expect_both_refuse("a 8 8 1 after", "line 1: expected a duty's name after `after`")
    expect_both_refuse("\na 8 8 1 after b", "line 2: there's no duty named b")
    expect_both_refuse(
      "a 8 8 1 after b\nb 4 4 1",
      "line 1: b has a different period, so this duty can't follow it",
    )
    expect_both_refuse(
      "a 8 8 1 before b",
      "line 1: expected a name, a period, a deadline and a running time, "
        + "and then only `offset TIME` or `after NAME`",
    )
  })
}

test "both commands refuse the first-listed duty that follows itself" with scenarios {
  with_duties("", () => {
    expect_both_refuse(
      "log 8 8 1 after trim\npid 8 8 1 after trim\ntrim 8 8 1 after pid\n",
      "line 2: pid follows itself",
    )
    expect_both_refuse("# alone\na 8 8 1 after a", "line 2: a follows itself")

    // The first duty is only between two circles.
    expect_both_refuse(
      "a 8 8 1 after c\nb 8 8 1 after a after b\nc 8 8 1 after c",
      "line 2: b follows itself",
    )
  })
}

test "a duty isn't lost in a comment that ends with a lone CR" with scenarios {
  with_duties("tension 4 4 1 # fast\rsteam 4 4 4\r", () => {
    expect run_command("plan duties") == stopped(2, "duties: line 1: {stray_break}")
    expect run_command("check duties -", input: "cycle 4\nframe 4\n0 tension 0 1\n")
      == stopped(2, "duties: line 1: {stray_break}")
  })
}

test "every line that a person sees is read, or else the file is refused" (more: Gaps)
    with scenarios {
  gaps = [Gap { has_comment: each(true, false), end: each(LineEnd.all) }] + more
  var mill = "first 4 4 1", lines = "0 first 0 1\n"
  var overfull = "cycle 4\nframe 4\n0 first 0 1"
  for at, gap in gaps {
    mill.add("{gap.text()}d{at} 4 4 1")
    lines.add("0 d{at} 0 1\n")
    overfull.add("{gap.text()}0 first 0 4")
  }

  with_duties("first 4 4 1", () => {
    planned = run_command("plan -", input: mill)
    checked = run_command("check duties -", input: overfull)
    if gaps.find_where(gap => gap.end is not :lf | :cr_lf) is some(at) {
      expect planned == stopped(2, "-: line {at + 1}: {stray_break}")
      expect checked == stopped(2, "-: line {at + 3}: {stray_break}")
    } else {
      expect planned == printed_table(4, 4, lines)
      expect checked == stopped(1, "frame 0 holds more work than its length, 4")
    }
  })
}

test "a byte order mark, a page break and a doubled CR hide nothing, and are allowed"
    with scenarios {
  with_duties("\u{feff}a 4 4 1 # fast\r\r\n\u{c}\nb 4 4 1\r", () => {
    expect run_command("plan duties") == printed_table(4, 4, "0 a 0 1\n0 b 0 1\n")
  })
}

test "damaged files get a verdict, and never a crash" (position: u16, new_byte: u8?)
    with scenarios {
  good = "cycle 12\nframe 2\n0 steam 0 2 carried\n1 tension 0 1\n1 steam 0 1\n3 tension 1 1\n"
    + "4-5 steam 0 2\n"
  with_duties(two_duties, () => {
    write_file("bad-duties", damaged(two_duties, position, new_byte))
    write_file("bad-table", damaged(good, position, new_byte))
    expect run_command("check duties -", input: good).exit_code == 0
    expect run_command("plan bad-duties").exit_code <= 2
    expect run_command("check bad-duties -", input: good).exit_code <= 2
    expect run_command("check duties bad-table").exit_code <= 2
  })
}
