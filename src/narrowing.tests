import ./duties { max_ticks, parse }
import ./mills
import ./plain

fn windows_of(text: Str) -> List<(Int, Int)> {
  Workload(parse(text)).narrowed.map(duty => (Int(duty.offset), duty.offset + duty.deadline))
}

test "releases pass down a chain, and deadlines pass up it" {
  expect windows_of(
    "read 10 10 2 offset 2\npid 10 10 2 after read\ntrim 10 6 1 after pid\nfree 10 9 1"
  ) == [(2, 6), (2, 6), (2, 6), (0, 9)]
}

test "two duties that share a leader or a follower don't narrow each other" {
  expect windows_of("a 8 9 1\nb 8 4 1 after a offset 3\nc 8 8 1 after a\nd 8 20 1 after b after c")
    == [(0, 7), (3, 7), (0, 8), (3, 20)]
}

test "of several duties that set an end, the first listed is named, however far away it is" {
  workload = Workload(parse("a 8 8 1 offset 2\nb 8 8 1 offset 2 after a\nc 8 9 1 after b"))
  expect workload.release_from[2] == 0
  expect Workload(parse("c 8 4 1 after b\nb 8 4 1 after a\na 8 8 1")).deadline_from[2] == 0
}

test "a duty that's due just as its leader is released is a conflict" {
  expect windows_of("read 8 8 1 offset 4\ntrim 8 5 1 after read") == [(4, 5), (4, 5)]
  expect windows_of("read 8 8 1 offset 4\ntrim 8 4 1 after read") fails Conflict {
    duty: 1,
    source: 0,
  }
}

test "the largest times don't overflow" {
  (most, last) = (max_ticks, max_ticks - 1)
  expect windows_of(
    "a {most} {most} 1 offset {last}\nb {most} {most} 1 after a\nc {most} {most} 1 after a offset {last}"
  ) == [(last, most), (last, most), (last, last + most)]
}

test "windows, their sources and conflicts are those that a slow search finds" {
  var narrowed = 0, conflicts = 0
  for seed in 0..2000 {
    mill = mills.linked_duties(seed)
    all = plain.positions(mill)
    if all.first_where(duty => plain.is_due_too_soon(mill, duty)) is some(duty) {
      expect Workload(mill) fails conflict
        and conflict == Conflict { duty, source: plain.release_source(mill, duty) }
      conflicts += 1
      continue
    }

    workload = Workload(mill)
    expect workload.narrowed == plain.narrowed(mill)
    expect workload.release_from == all.map(duty => plain.release_source(mill, duty))
    expect workload.deadline_from == all.map(duty => plain.deadline_source(mill, duty))
    narrowed += Int(workload.narrowed != mill)
  }

  expect narrowed >= 500 and conflicts >= 100
}
