// The dispatch table, and its text.
//
//   cycle 20
//   frame 2
//   0 steam 3 1 carried
//   0 tension 0 1
//   1-2 trim 0 2
//
// After the two headings, each line has a frame or a range of frames, a duty, the number of one of
// its jobs, and how long that job runs in each of those frames. A # begins a comment.
import ./duties { Duty, Ticks, are_positions_of, fields_of, max_ticks, parse_ticks }
import ./formats {
  are_well_named, is_entry, is_heading, is_word, lists_table, rows_of, spells, words_of,
}

part proofs/reading, proofs/writing

// The number of a frame or a job within the cycle, from 0.
pub type Number = Int where 0 <= it < max_ticks

// One slice of a job in each frame from `first` to `last`. With ranges, a table's size depends on
// its jobs, and not on how short its frames are.
pub data Entry {
  first: Number,
  last: Number,
  duty: Size,  // a position in the list of duties
  job: Number,
  time: Ticks,
  is_carried: Bool = false,  // whether the job was released in the cycle before
}

pub data Table { cycle: Ticks, frame: Ticks, entries: List<Entry> }

pub fn range_text(first: Int, last: Int) -> Text {
  if first == last { "{first}" } else { "{first}-{last}" }
}

pub fn Table.render(self, duties: [Duty]) -> Text {
  proved require are_well_named(duties), every entry in @entries { entry.duty < duties.size }
  claim lists_table(rows_of(result.lines()), duties, self)

  var text = "cycle {@cycle}\nframe {@frame}\n# frames duty job time\n"
  proof headings_are_joined(duties, self)
  for at, entry in @entries {
    invariant text == joined(lines_for(duties, self, at))

    proof one_more_line(duties, self, at)
    add_line(edit text, duties, entry)
  }

  proof text_lists_table(duties, self, text)
  text
}

fn add_line(edit text: Text, duties: [Duty], entry: Entry) {
  claim text == old text + line_for(duties, entry) + "\n"

  frames = range_text(entry.first, entry.last)
  ending = if entry.is_carried { " carried\n" } else { "\n" }
  text.add("{frames} {duties[entry.duty].name} {entry.job} {entry.time}{ending}")
}

pub table LineProblem | message: Str {
  no_cycle            | "expected `cycle` and a length from 1 to 10^18"
  no_frame            | "expected `frame` and a length from 1 to 10^18"
  wrong_fields        | "expected frames, a duty, a job and a time, and then only `carried`"
  bad_number          | "the number of a frame or a job has to be a whole number below 10^18"
  bad_time            | "a time has to be a whole number from 1 to 10^18"
  unknown_duty        | "there's no such duty"
}

pub data TableError { line_number: Int, problem: LineProblem }

TableError is Shown {
  fn text(self) -> Text { "line {@line_number}: {@problem.message}" }
}

fn parse_heading(fields: [Str], name: Str) -> Ticks? {
  claim every length: Ticks { (result == length) == is_heading(fields, name, length) }

  if fields is [word, length] and word == name { parse_ticks(length) } else { none }
}

fn parse_number(word: Str) -> Number {
  number = word.parse_digits(10) else fail LineProblem.bad_number
  Number.of(number) else fail LineProblem.bad_number
}

fn parse_entry(fields: [Str], positions: Map<Text, Size>) -> Entry {
  claim every duties: List<Duty> {
    every entry: Entry {
      if are_positions_of(duties, positions) {
        (succeeds and result == entry) == is_entry(fields, duties, entry)
      }
    }
  }

  is_carried = fields is [_, _, _, _, "carried"]
  [frames, name, job, time] =
    (if is_carried { fields[..4] } else { fields }) else fail LineProblem.wrong_fields
  (first, last) = frames.cut('-')

  Entry {
    first: parse_number(first),
    last: parse_number(last else first),
    duty: positions.get(name) else fail LineProblem.unknown_duty,
    job: parse_number(job),
    time: parse_ticks(time) else fail LineProblem.bad_time,
    is_carried,
  }
}

fn positions_of(duties: [Duty]) -> Map<Text, Size> {
  proved require are_well_named(duties)
  claim are_positions_of(duties, result)

  var positions = Map<Text, Size>()
  for position, duty in duties { positions[duty.name] = position }

  positions
}

// Reads a table's text. Whether it's a good table is for the checker to say.
pub fn parse(text: Str, duties: [Duty]) -> Table {
  proved require are_well_named(duties)
  spec rows = rows_of(text.lines())
  claim if succeeds { lists_table(rows, duties, result) }
  claim every plan: Table {
    if lists_table(rows, duties, plan) { succeeds and result == plan }
  }

  positions = positions_of(duties)
  lines = text.lines()
  var cycle: Ticks? = none, frame: Ticks? = none, entries = List<Entry>()
  for index, line in lines {
    invariant has_read(rows_of(lines[..index]), duties, cycle, frame, entries)

    proof rows_only_grow(lines, index + 1)
    fields = fields_of(line)
    if fields.is_empty() { continue }
    {
      if cycle is none {
        cycle = parse_heading(fields, "cycle") else fail LineProblem.no_cycle
      } else if frame is none {
        frame = parse_heading(fields, "frame") else fail LineProblem.no_frame
      } else {
        entries.push(parse_entry(fields, positions))
      }
    } catch problem {
      fail TableError { line_number: index + 1, problem }
    }
  }

  Table {
    cycle: cycle else fail TableError { line_number: lines.size + 1, problem: :no_cycle },
    frame: frame else fail TableError { line_number: lines.size + 1, problem: :no_frame },
    entries,
  }
}
