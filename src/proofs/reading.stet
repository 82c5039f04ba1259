// What the table's reader knows partway through a text.
part of dispatch

spec fn has_read(
  rows: [formats.Row],
  duties: [Duty],
  cycle: Int?,
  frame: Int?,
  entries: [Entry],
) -> Bool {
  cycle_length = cycle else return rows.is_empty() and frame is none and entries.is_empty()
  if rows.is_empty() or not is_heading(rows[0], "cycle", cycle_length) { return false }
  frame_length = frame else return rows.size == 1 and entries.is_empty()
  rows.size == 2 + entries.size
    and is_heading(rows[1], "frame", frame_length)
    and every at, entry in entries { is_entry(rows[2 + at], duties, entry) }
}

proof fn rows_only_grow(lines: [List<u8>], count: Int) {
  require 0 <= count <= lines.size
  claim rows_of(lines[..count]).is_prefix_of(rows_of(lines))
  decreases lines.size

  if count < lines.size { rows_only_grow(lines[..lines.size - 1], count) }
}
