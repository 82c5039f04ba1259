// The controller's periodic duties, and the file that lists them.
//
// Each line has a duty's name, period, deadline and worst-case running time, and may go on with
// one `offset TIME` and any number of `after NAME`. A # begins a comment.
import ./formats {
  are_well_named, is_duty, is_word, leader_names, lists_duties, names_duties, rows_of, spells,
  values_of, words_of,
}
import ./ranking

part proofs/multiples

// Times are whole numbers in a unit that the engineer chooses. This limit is over 31 years in
// nanoseconds, and leaves room in an Int for a window that reaches into the next cycle.
pub const max_ticks = 1_000_000_000_000_000_000

pub type Ticks = Int where 1 <= it <= max_ticks

pub type Offset = Int where 0 <= it < max_ticks

// Job n of a duty is released at offset + n * period, and has to be done `deadline` ticks after
// that. It starts only once job n of each of its leaders has finished.
pub data Duty {
  name: Text,
  period: Ticks,
  deadline: Ticks,
  running_time: Ticks,
  offset: Offset = 0,
  after: List<Size> = [],  // its leaders, as positions in the list of duties
} where offset < period

// When job 0 is due.
pub fn Duty.first_due(self) -> Int { @offset + @deadline }

pub table LineProblem | message: Str {
  wrong_fields        | "expected a name, a period, a deadline and a running time"
  bad_time            | "a time has to be a whole number from 1 to 10^18"
  unprintable_name    | "the name has a character that can't be printed"
  repeated_name       | "an earlier duty has the same name"
  unknown_word        | "expected a name, a period, a deadline and a running time, and then only `offset TIME` or `after NAME`"
  missing_time        | "expected a time after `offset`"
  missing_name        | "expected a duty's name after `after`"
  bad_offset          | "an offset has to be a whole number from 0 to one less than the period"
  repeated_offset     | "a duty can have only one offset"
}

pub type DutiesError =
  | bad_line(line_number: Int, LineProblem)
  | unknown_leader(line_number: Int, name: Text)
  | other_period(line_number: Int, name: Text)
  | follows_itself(line_number: Int, name: Text)
  | no_duties
  | cycle_too_long(Text)

DutiesError is Shown {
  fn text(self) -> Text {
    match self {
      :bad_line(line_number, problem) => "line {line_number}: {problem.message}"
      :unknown_leader(line_number, name) => "line {line_number}: there's no duty named {name}"
      :other_period(line_number, name) =>
        "line {line_number}: {name} has a different period, so this duty can't follow it"
      :follows_itself(line_number, name) => "line {line_number}: {name} follows itself"
      :no_duties => "there are no duties"
      :cycle_too_long(name) => "the period of {name} makes the cycle longer than 10^18"
    }
  }
}

// Returns the words of a line, without its comment.
pub fn fields_of(line: Str) -> List<Str> {
  claim result == words_of(line)
  claim every word in result { is_word(word) }

  line.cut('#').0.words().list()
}

pub fn parse_ticks(word: Str) -> Ticks? { Ticks.of(try word.parse_digits(10)) }

// What a line says after the running time.
data Clauses { offset: Str? = none, after: List<Str> = [] }

spec fn are_clauses_of(words: [List<u8>], clauses: Clauses) -> Bool {
  offsets = values_of(words, "offset")
  words.size == 2 * (offsets.size + clauses.after.size)
    and clauses.after == values_of(words, "after")
    and if clauses.offset is some(word) {
      offsets.size == 1 and offsets[0] == word
    } else {
      offsets.is_empty()
    }
}

fn parse_clauses(words: [Str]) -> Clauses {
  claim if succeeds { are_clauses_of(words, result) }

  var clauses = Clauses {}
  for at in 0..words.size by 2 {
    if words[at] == "after" {
      clauses.after.push(words.get(at + 1) else fail LineProblem.missing_name)
    } else if words[at] == "offset" {
      if clauses.offset is not none { fail LineProblem.repeated_offset }
      clauses.offset = words.get(at + 1) else fail LineProblem.missing_time
    } else {
      fail LineProblem.unknown_word
    }
  }

  clauses
}

fn parse_offset(word: Str, period: Ticks) -> Offset {
  offset = word.parse_digits(10) else fail LineProblem.bad_offset
  if offset >= period { fail LineProblem.bad_offset }
  Int(offset)
}

// Returns a duty that follows nothing yet, and the names in its `after`s.
fn parse_duty(fields: [Str]) -> (Duty, List<Str>) {
  claim if succeeds {
    is_duty(fields, result.0) and result.0.after.is_empty() and result.1 == leader_names(fields)
  }

  [name, period_word, deadline, running_time, ..] = fields else fail LineProblem.wrong_fields
  Clauses { offset, after } = parse_clauses(fields[4..])
  if name.char_list().any(c => c.is_unsafe_to_print()) { fail LineProblem.unprintable_name }

  period = parse_ticks(period_word) else fail LineProblem.bad_time
  duty = Duty {
    name,
    period,
    deadline: parse_ticks(deadline) else fail LineProblem.bad_time,
    running_time: parse_ticks(running_time) else fail LineProblem.bad_time,
    offset: if offset is some(word) { parse_offset(word, period) } else { 0 },
  }

  (duty, after)
}

pub spec fn are_positions_of(duties: [Duty], positions: Map<Text, Size>) -> Bool {
  (every position, duty in duties { positions.get(duty.name) == position })
    and every name, position in positions {
      position < duties.size and duties[position].name == name
    }
}

// Where a duty is listed, and the names in its `after`s, which may be listed further down.
data Listing { line_number: Int, after: List<Str> }

spec fn are_listings_of(rows: [formats.Row], duties: [Duty], listings: [Listing]) -> Bool {
  rows.size == duties.size and listings.size == duties.size and every at, duty in duties {
    is_duty(rows[at], duty) and listings[at].after == leader_names(rows[at])
  }
}

pub fn parse(text: Str) -> List<Duty> {
  claim if succeeds {
    lists_duties(rows_of(text.lines()), result)
      and are_well_named(result)
      and are_linked(result)
      and ranking.can_be_ranked(result)
  }

  var duties = List<Duty>(), listings = List<Listing>(), positions = Map<Text, Size>()
  for index, line in text.lines() {
    invariant are_listings_of(rows_of(text.lines()[..index]), duties, listings)
      and are_well_named(duties)
    invariant are_positions_of(duties, positions)

    fields = fields_of(line)
    if fields.is_empty() { continue }
    (duty, after) = parse_duty(fields) catch problem {
      fail DutiesError.bad_line(index + 1, problem)
    }

    if positions.has(duty.name) { fail DutiesError.bad_line(index + 1, :repeated_name) }
    positions[duty.name] = duties.size
    duties.push(duty)
    listings.push(Listing { line_number: index + 1, after })
  }

  if duties.is_empty() { fail DutiesError.no_duties }
  for position, listing in listings {
    duties[position].after = find_leaders(duties, positions, listing, duties[position].period)
  }

  if ranking.rank(duties) is none {
    first = ranking.first_to_follow_itself(duties) else panic("only a circle stops the ranking")
    fail DutiesError.follows_itself(listings[first].line_number, duties[first].name)
  }

  duties
}

fn find_leaders(
  duties: [Duty],
  positions: Map<Text, Size>,
  listing: Listing,
  period: Ticks,
) -> List<Size> {
  proved require are_positions_of(duties, positions)
  claim if succeeds {
    names_duties(listing.after, duties, result)
      and every leader in result { duties[leader].period == period }
  }

  var leaders = List<Size>()
  for name in listing.after {
    leader = positions.get(name) else fail DutiesError.unknown_leader(listing.line_number, name)
    if duties[leader].period != period { fail DutiesError.other_period(listing.line_number, name) }
    leaders.push(leader)
  }

  leaders
}

// Each `after` names a duty with the same period.
pub spec fn are_linked(duties: [Duty]) -> Bool {
  every duty in duties {
    every leader in duty.after {
      leader < duties.size and duties[leader].period == duty.period
    }
  }
}

pub spec fn is_common_multiple(duties: [Duty], length: Int) -> Bool {
  every duty in duties { length % duty.period == 0 }
}

pub spec fn jobs_in(duties: [Duty], cycle: Int) -> Int { duties.sum(duty => cycle / duty.period) }

// The full repeating cycle is the least common multiple of the periods.
pub spec fn is_cycle(duties: [Duty], cycle: Int) -> Bool {
  cycle >= 1
    and is_common_multiple(duties, cycle)
    and every shorter in 1..cycle { not is_common_multiple(duties, shorter) }
}

pub fn cycle_of(duties: [Duty]) -> Ticks {
  claim if succeeds { is_cycle(duties, result) }
  claim if succeeds {
    every length in 1..=max_ticks {
      if is_common_multiple(duties, length) { length % result == 0 }
    }
  }

  claim if fails {
    every length in 1..=max_ticks { not is_common_multiple(duties, length) }
  }

  var cycle: Ticks = 1
  for at, duty in duties {
    invariant every length in 1..=max_ticks {
      if is_common_multiple(duties, length) { length % cycle == 0 }
    }

    factor = duty.period / cycle.gcd(duty.period)
    proof one_more_period(duties, at, cycle, factor)
    longer = cycle.checked_mul(factor) else fail DutiesError.cycle_too_long(duty.name)
    cycle = Ticks.of(longer) else fail DutiesError.cycle_too_long(duty.name)
  }

  cycle
}
