// What the two files say, as README.md describes them. These definitions are only for claims, and
// share no code with the program's readers or its writer.
import ./dispatch { Entry, Table }
import ./duties { Duty }

pub type Row = List<List<u8>>

pub spec fn words_of(line: [u8]) -> Row { line.cut('#').0.word_list() }

// The words of each line that has any, without its comment.
pub spec fn rows_of(lines: [List<u8>]) -> List<Row> {
  line = lines.last() else return []
  above = rows_of(lines[..lines.size - 1])
  if words_of(line).is_empty() { above } else { above + [words_of(line)] }
}

pub spec fn spells(word: [u8], number: Int) -> Bool {
  word.parse_digits(10) is some(n) and n == number
}

// The words after the running time are pairs. This is the second word of each that has `keyword`.
pub spec fn values_of(pairs: [List<u8>], keyword: [u8]) -> Row {
  if pairs.size < 2 { return [] }
  before = values_of(pairs[..pairs.size - 2], keyword)
  if pairs[pairs.size - 2] == keyword { before + [pairs[pairs.size - 1]] } else { before }
}

pub spec fn leader_names(row: Row) -> Row {
  if row.size < 4 { [] } else { values_of(row[4..], "after") }
}

// All that a row says of a duty, apart from whom it follows.
pub spec fn is_duty(row: Row, duty: Duty) -> Bool {
  if row.size < 4 { return false }
  offsets = values_of(row[4..], "offset")
  row.size == 4 + 2 * (offsets.size + leader_names(row).size)
    and row[0] == duty.name
    and spells(row[1], duty.period)
    and spells(row[2], duty.deadline)
    and spells(row[3], duty.running_time)
    and if offsets.is_empty() {
      duty.offset == 0
    } else {
      offsets.size == 1 and spells(offsets[0], duty.offset)
    }
}

// Whether each position is that of the duty with the matching name.
pub spec fn names_duties(names: Row, duties: [Duty], positions: [Size]) -> Bool {
  names.size == positions.size and every at, position in positions {
    position < duties.size and duties[position].name == names[at]
  }
}

pub spec fn lists_duties(rows: [Row], duties: [Duty]) -> Bool {
  rows.size == duties.size and every at, duty in duties {
    is_duty(rows[at], duty) and names_duties(leader_names(rows[at]), duties, duty.after)
  }
}

pub spec fn is_word(word: [u8]) -> Bool {
  word.size > 0 and every byte in word { not byte.is_space() and byte != '#' }
}

// A table can name each of these duties.
pub spec fn are_well_named(duties: [Duty]) -> Bool {
  every j, duty in duties {
    is_word(duty.name) and every i in 0..j { duties[i].name != duty.name }
  }
}

pub spec fn is_heading(row: Row, name: [u8], length: Int) -> Bool {
  row.size == 2 and row[0] == name and spells(row[1], length)
}

// Frames, a duty, a job and a time, and then `carried` if the job is from the cycle before.
pub spec fn is_entry(row: Row, duties: [Duty], entry: Entry) -> Bool {
  if row.size != 4 + Int(entry.is_carried) or entry.duty >= duties.size { return false }
  (first, last) = row[0].cut('-')
  spells(first, entry.first)
    and spells(last else first, entry.last)
    and row[1] == duties[entry.duty].name
    and spells(row[2], entry.job)
    and spells(row[3], entry.time)
    and (not entry.is_carried or row[4] == "carried")
}

pub spec fn lists_table(rows: [Row], duties: [Duty], plan: Table) -> Bool {
  rows.size == 2 + plan.entries.size
    and is_heading(rows[0], "cycle", plan.cycle)
    and is_heading(rows[1], "frame", plan.frame)
    and every at, entry in plan.entries { is_entry(rows[2 + at], duties, entry) }
}
