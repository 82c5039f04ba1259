test "comments, blank lines and any spacing are allowed" {
  expect parse("# name period deadline time\r\n\n  tension\t4 3 1 # fast\nsteam 20 25 5") == [
    Duty { name: "tension", period: 4, deadline: 3, running_time: 1 },
    Duty { name: "steam", period: 20, deadline: 25, running_time: 5 },
  ]
}

test "a file with any times in range is accepted" (times: List<(Ticks, Ticks, Ticks)>) {
  var text = "first 1 2 3", expected = parse(text)
  for at, (period, deadline, running_time) in times {
    text.add("\nséchoir-{at} {period} {deadline} {running_time}")
    expected.push(Duty { name: "séchoir-{at}", period, deadline, running_time })
  }

  expect parse(text) == expected
}

test "a bad line is refused, with its number" {
  expect parse("\na 1 1") fails :bad_line(2, :wrong_fields)
  expect parse(each("\na 1 1 1 1", "\na web 1 1 1")) fails :bad_line(2, :unknown_word)
  expect parse("a\u{1b}b 1 1 1") fails :bad_line(1, :unprintable_name)
  expect parse("a 1 1 1\nb 1 1 1\na 2 2 1") fails :bad_line(3, :repeated_name)
  expect parse(each("", "# nothing\n")) fails :no_duties
}

test "each time is a whole number from 1 to 10^18" {
  bad = each("0", "-1", "1.5", "2ms", "1000000000000000001", "99999999999999999999")
  expect parse(each("a {bad} 1 1", "a 1 {bad} 1", "a 1 1 {bad}")) fails :bad_line(1, :bad_time)
  expect parse("a 1000000000000000000 1 1")[0].period == max_ticks
}

test "an offset is a whole number from 0 to one less than the period, and is given once" {
  expect parse("a 8 1 1 offset 0\noffset 8 1 1 offset 7").map(duty => duty.offset) == [0, 7]
  bad = each("8", "-1", "+1", "1.5", "offset", "9999999999999999999", "99999999999999999999")
  expect parse("a 8 9 1 offset {bad}") fails :bad_line(1, :bad_offset)
  expect parse("a 8 1 1 offset 0 offset 0") fails :bad_line(1, :repeated_offset)
  expect parse("a 8 1 1 offset # 2") fails :bad_line(1, :missing_time)
  expect parse(each("a 8 1 1 Offset 1", "a 8 1 1 offset 1 2")) fails :bad_line(1, :unknown_word)
}

test "clauses come in any order, and may name a duty that's listed anywhere" {
  duties =
    parse("after 8 1 1\npid 8 1 1 after offset offset 3 after after after offset\noffset 8 1 1")
  expect duties.map(duty => duty.after) == [[], [2, 0, 2], []]
  expect duties[1].offset == 3
}

test "an `after` has to name a duty with the same period" {
  expect parse("a 8 1 1\nb 8 1 1 after a after") fails :bad_line(2, :missing_name)
  expect parse("a 8 1 1\nb 8 1 1 after a a") fails :bad_line(2, :unknown_word)
  expect parse("a 8 1 1\n\nb 8 1 1 after a after c") fails :unknown_leader(3, "c")
  expect parse("#\nb 8 1 1 after a\na {each(4, 16)} 1 1") fails :other_period(2, "a")
}

type SmallPeriod = Int where 1 <= it <= 30

test "the cycle is the first time at which every period ends" (periods: [SmallPeriod; 3]) {
  duties = periods.map(period => Duty { name: "a", period, deadline: 1, running_time: 1 })
  var expected = 1
  while periods.any(period => expected % period != 0) { expected += 1 }
  expect cycle_of(duties) == expected
}

test "a cycle that's too long is refused, whether or not it fits an Int" {
  other = each(3, 999_999_999_999_999_999)
  duties = parse("a 1000000000000000000 1 1\nb {other} 1 1")
  expect cycle_of(duties) fails :cycle_too_long("b")
  expect cycle_of(duties[..1]) == max_ticks
}
