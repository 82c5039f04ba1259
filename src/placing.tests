import random
import ./controller
import ./duties { cycle_of, parse }
import ./mills
import ./plain
import ./planner { table_for }

// Returns the table's lines without its headings, with commas between them.
fn placed_lines(text: Str, names: [Str]) -> Text {
  mill = parse(text)
  first: List<Size> = names.filter_map(name => mill.find_where(duty => duty.name == name))
  plan = table_for(mill, cycle_of(mill)) else panic("there's no table")
  put_first(mill, first, plan).render(mill).lines()[3..].join(", ")
}

const control_loop = "panel 8 8 1\nread 8 8 1\nsteam 8 8 1\ntrim 8 8 1 after read\nlog 8 8 1"

test "a follower takes its leader to the top with it" {
  expect placed_lines(control_loop, ["trim"])
    == "0 read 0 1, 0 trim 0 1, 0 panel 0 1, 0 steam 0 1, 0 log 0 1"
}

test "a leader that's named goes to the top with its follower, whichever is named first" {
  expect placed_lines(control_loop, each(["read", "trim"], ["trim", "read"]))
    == "0 read 0 1, 0 trim 0 1, 0 panel 0 1, 0 steam 0 1, 0 log 0 1"
}

test "the next named duty doesn't pass a follower that has to wait" {
  expect placed_lines(control_loop, ["trim", "log"])
    == "0 read 0 1, 0 trim 0 1, 0 log 0 1, 0 panel 0 1, 0 steam 0 1"
}

test "followers of one leader come in the order in which they were named" {
  expect placed_lines("read 8 8 1\na 8 8 1 after read\nb 8 8 1 after read", ["b", "a"])
    == "0 read 0 1, 0 b 0 1, 0 a 0 1"
}

test "a follower goes to the top if its leader finished in an earlier frame" {
  expect placed_lines("read 8 4 4\nsteam 8 8 2\ntrim 8 8 1 after read", ["trim"])
    == "0 read 0 4, 1 trim 0 1, 1 steam 0 2"
}

test "a carried follower goes above its leader's next job" {
  mill = parse("read 8 16 2\ntrim 8 16 2 after read")
  headings = "cycle 8\nframe 8\n# frames duty job time\n"
  plan = dispatch.parse("{headings}0 read 0 2\n0 trim 0 1 carried\n0 trim 0 1\n", mill)
  expect put_first(mill, [1], plan).render(mill)
    == "{headings}0 trim 0 1 carried\n0 read 0 2\n0 trim 0 1\n"
}

// The positions of the lines in the order that was asked for, with no thought for `after`.
fn as_asked(first: [Size], entries: [Entry]) -> List<Size> {
  positions: List<Size> = List.filled_by(entries.size, at => at)
  positions.sorted_by(at => (entries[at].first, first.find(entries[at].duty) else first.size))
}

// The positions of the lines that this one has to wait for, directly or through others.
fn awaited(mill: [Duty], entries: [Entry], at: Size) -> Set<Size> {
  line = entries[at]
  var found = Set<Size>()
  for above, other in entries[..at] {
    if other.first != line.first { continue }
    is_same_job = other.job == line.job and other.is_carried == line.is_carried
    is_followed = is_same_job and plain.followed_by(mill, line.duty).has(other.duty)
    if other.duty == line.duty or is_followed {
      found.add(above)
      found.add_all(awaited(mill, entries, above))
    }
  }

  found
}

// Places the lines in the order given, each after those that it has to wait for, by the same rule.
fn place_all(mill: [Duty], entries: [Entry], asked: [Size], edit placed: List<Size>) {
  for at in asked {
    if placed.has(at) { continue }
    needed = awaited(mill, entries, at)
    place_all(mill, entries, asked.filter(other => needed.has(other)), edit placed)
    placed.push(at)
  }
}

fn by_the_rule(mill: [Duty], first: [Size], plan: Table) -> Table {
  var placed = List<Size>()
  place_all(mill, plan.entries, as_asked(first, plan.entries), edit placed)
  Table { ..plan, entries: placed.map(at => plan.entries[at]) }
}

test "the order is the one asked for wherever a controller can run that, and always the rule's" {
  var moved = 0, held = 0
  for seed, mill in mills.mixed(unstaggered: 120, staggered: 60, linked: 1320) {
    plan = table_for(mill, cycle_of(mill)) else continue
    var rng = random.new(seed)
    first: List<Size> = List.filled_by(rng.below(5), _ => rng.below(mill.size))
    placed = put_first(mill, first, plan)
    expect controller.works(mill, placed.render(mill))
    expect placed == by_the_rule(mill, first, plan)

    asked = Table { ..plan, entries: as_asked(first, plan.entries).map(at => plan.entries[at]) }
    if controller.works(mill, asked.render(mill)) {
      expect placed == asked
      moved += Int(placed != plan)
    } else {
      held += 1
    }
  }

  expect moved >= 100 and held >= 50
}

// Returns up to eight duties that follow each other at random. Their jobs share a few long
// frames, which often have several of one duty, carried or not.
fn crowded(seed: Int) -> List<Duty> {
  var rng = random.new(seed), mill = List<Duty>()
  for i in 0..3 + rng.below(6) {
    period = [12, 12, 48][rng.below(3)]
    after =
      plain.positions(mill).filter(other => mill[other].period == period and rng.below(3) == 0)
    deadline = 60 + rng.below(20)
    mill.push(Duty {
      name: "d{i}",
      period,
      deadline,
      running_time: 1,
      offset: rng.below(12),
      after,
    })
  }

  mill
}

test "the order is the rule's in crowded frames too" {
  var held = 0
  for seed in 0..400 {
    mill = crowded(seed)
    plan = table_for(mill, cycle_of(mill)) else continue
    names = shuffled(mill, seed)
    first = names.first_items(1 + seed % 5)
    placed = put_first(mill, first, plan)
    expect placed == by_the_rule(mill, first, plan)
    held += Int(placed.entries != as_asked(first, plan.entries).map(at => plan.entries[at]))
  }

  expect held >= 150
}

// When each of a duty's lines starts, from the start of its frames.
fn starts_of(duty: Size, plan: Table) -> List<Int> {
  var starts = List<Int>()
  for at, line in plan.entries {
    if line.duty != duty { continue }
    starts.push(plan.entries[..at].sum(above => if above.first == line.first {
      above.time
    } else {
      0
    }))
  }

  starts
}

// Returns the positions of all the duties, in a random order.
fn shuffled(mill: [Duty], seed: Int) -> List<Size> {
  var rng = random.new(-1 - seed), names = plain.positions(mill)
  rng.shuffle(edit names)
  names
}

test "the duty that's named first never starts later than it was planned to" {
  var sooner = 0
  for seed, mill in mills.mixed(unstaggered: 120, staggered: 60, linked: 1320) {
    plan = table_for(mill, cycle_of(mill)) else continue
    names = shuffled(mill, seed)
    planned = starts_of(names[0], plan)
    for count in 1..=names.size {
      starts = starts_of(names[0], put_first(mill, names[..count], plan))
      expect every at, start in starts { start <= planned[at] }
      sooner += Int(starts != planned)
    }
  }

  expect sooner >= 100
}

test "naming another duty never changes when those named so far start" {
  var changed = 0
  for seed, mill in mills.mixed(unstaggered: 120, staggered: 60, linked: 1320) {
    plan = table_for(mill, cycle_of(mill)) else continue
    names = shuffled(mill, seed)
    for count in 1..names.size {
      fewer = put_first(mill, names[..count], plan)
      more = put_first(mill, names[..count + 1], plan)
      for duty in names[..count] { expect starts_of(duty, more) == starts_of(duty, fewer) }
      changed += Int(more != fewer)
    }
  }

  expect changed >= 100
}
