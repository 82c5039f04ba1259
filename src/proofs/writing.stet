// Why a table's text, split into lines and words, says just that table.
part of dispatch

spec fn joined(lines: [List<u8>]) -> [u8] {
  opaque
  lines.flat_map(line => line + "\n")
}

spec fn frames_word(entry: Entry) -> [u8] {
  if entry.first == entry.last { "{entry.first}" } else { "{entry.first}-{entry.last}" }
}

spec fn line_for(duties: [Duty], entry: Entry) -> [u8] {
  opaque
  if entry.duty >= duties.size { return [] }
  frames_word(entry)
    + " {duties[entry.duty].name} {entry.job} {entry.time}"
    + if entry.is_carried { " carried" } else { "" }
}

// The lines of a table's text, as far as its first `count` entries.
spec fn lines_for(duties: [Duty], plan: Table, count: Int) -> List<List<u8>> {
  require 0 <= count <= plan.entries.size

  if count == 0 {
    return ["cycle {plan.cycle}", "frame {plan.frame}", "# frames duty job time"]
  }

  lines_for(duties, plan, count - 1) + [line_for(duties, plan.entries[count - 1])]
}

proof fn headings_are_joined(duties: [Duty], plan: Table) {
  spec cycle = "cycle {plan.cycle}"
  spec frame = "frame {plan.frame}"
  claim joined(lines_for(duties, plan, 0)) == "{cycle}\n{frame}\n# frames duty job time\n"

  joins_three(cycle, frame, "# frames duty job time")
}

proof fn joins_three(a: [u8], b: [u8], c: [u8]) {
  claim joined([a, b, c]) == a + "\n" + b + "\n" + c + "\n"
}

proof fn one_more_line(duties: [Duty], plan: Table, count: Int) {
  require 0 <= count < plan.entries.size
  claim joined(lines_for(duties, plan, count + 1))
    == joined(lines_for(duties, plan, count)) + line_for(duties, plan.entries[count]) + "\n"
}

spec fn is_one_line(line: [u8]) -> Bool {
  every byte in line { byte != '\n' and byte != '\r' }
}

proof fn text_lists_table(duties: [Duty], plan: Table, text: Str) {
  spec lines = lines_for(duties, plan, plan.entries.size)

  require are_well_named(duties), every entry in plan.entries { entry.duty < duties.size }
  require text == joined(lines)

  claim lists_table(rows_of(text.lines()), duties, plan)

  lines_list_entries(duties, plan, plan.entries.size)
  lines_split_again(lines)
}

proof fn lines_split_again(lines: [List<u8>]) {
  require every line in lines { is_one_line(line) }
  claim joined(lines).line_list() == lines
  decreases lines.size

  if lines.size > 0 {
    lines_split_again(lines[1..])
    prove joined(lines) == lines[0] + "\n" + joined(lines[1..])
  }
}

proof fn lines_list_entries(duties: [Duty], plan: Table, count: Int) {
  spec lines = lines_for(duties, plan, count)

  require are_well_named(duties), every entry in plan.entries { entry.duty < duties.size }
  require 0 <= count <= plan.entries.size

  claim lines.size > 0
    and lines[0] == "cycle {plan.cycle}"
    and every line in lines { is_one_line(line) }
  claim has_read(rows_of(lines), duties, plan.cycle, plan.frame, plan.entries[..count])

  decreases count

  if count == 0 {
    heading_reads_back("cycle", plan.cycle)
    heading_reads_back("frame", plan.frame)
    prove words_of("# frames duty job time").is_empty()
    unfold rows_of(lines) 4
  } else {
    lines_list_entries(duties, plan, count - 1)
    entry_reads_back(duties, plan.entries[count - 1])
  }
}

proof fn heading_reads_back(name: [u8], length: Ticks) {
  spec line = name + " {length}"

  require is_word(name)

  claim is_one_line(line) and is_heading(words_of(line), name, length)
}

proof fn entry_reads_back(duties: [Duty], entry: Entry) {
  spec line = line_for(duties, entry)

  require entry.duty < duties.size, is_word(duties[entry.duty].name)

  claim is_one_line(line) and is_entry(words_of(line), duties, entry)

  frames_read_back(entry)
  number_reads_back(entry.job)
  number_reads_back(entry.time)
  ending = "{entry.time}" + if entry.is_carried { " carried" } else { "" }
  if entry.is_carried {
    is_only_word("carried")
    one_more_word("{entry.time}", "carried")
  } else {
    is_only_word("{entry.time}")
  }

  name = duties[entry.duty].name
  one_more_word("{entry.job}", ending)
  one_more_word(name, "{entry.job} " + ending)
  one_more_word(frames_word(entry), "{name} {entry.job} " + ending)
  prove line == frames_word(entry) + " " + ("{name} {entry.job} " + ending)
}

proof fn frames_read_back(entry: Entry) {
  spec halves = frames_word(entry).cut('-')
  claim is_word(frames_word(entry))
    and spells(halves.0, entry.first)
    and spells(halves.1 else halves.0, entry.last)
}

proof fn number_reads_back(number: Int) {
  require 0 <= number <= max_ticks
  claim is_word("{number}") and spells("{number}", number) and not "{number}".has('-')
}

// Whether some bytes are one line, with no comment.
spec fn is_plain(line: [u8]) -> Bool { is_one_line(line) and not line.has('#') }

proof fn is_only_word(word: [u8]) {
  require is_word(word)
  claim is_plain(word) and word.word_list() == [word]
}

proof fn one_more_word(word: [u8], rest: [u8]) {
  spec line = word + " " + rest

  require is_word(word), is_plain(rest)

  claim is_plain(line) and line.word_list() == [word] + rest.word_list()
}
