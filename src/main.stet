import cli
import io
import system
import ./checker
import ./dispatch { Table }
import ./duties { Duty, Ticks }
import ./first_rule
import ./flow { Network }
import ./formats { are_well_named, lists_duties, lists_table, names_duties, rows_of }
import ./narrowing { Workload }
import ./overload { is_impossible }
import ./placing
import ./planner
import ./ranking
import ./report
import ./validity

// Only `print` writes to standard output, apart from the text for --help.
claim never uses Stdout except [print, cli.read, cli.report]
claim never uses print except [print_table, run_check]
claim never uses print_table except [run_plan]

// Reading standard input uses it up, so it's never read for a second file.
claim never uses Stdin except [read_text]

claim before read_text(file) {
  not is_standard_input(file)
    or every read_text(earlier) returned _ { not is_standard_input(earlier) }
}

// All planning needs a Network, so no work starts on a cycle that's too big.
claim before Network.new(workload, cycle) { is_plannable(workload.listed, cycle) }

// The figure is the owner's. It's spelled out here so that a slip in flow.max_jobs can't change it.
spec fn is_plannable(mill: [Duty], cycle: Int) -> Bool {
  duties.is_cycle(mill, cycle) and duties.jobs_in(mill, cycle) <= 10_000_000
}

// Fits periodic duties into the frames of one constant dispatch table.
type Command =
  | plan(duties: cli.FileOrDash, PlanOptions)  // print the table with the longest frames
  | check(duties: cli.FileOrDash, dispatch_table: cli.FileOrDash)  // check a table's deadlines

data PlanOptions {
  frame: Ticks?,      // try only this frame length
  explain: Bool,      // say why each longer frame length was rejected
  first: List<Text>,  // run this duty first in its frames, taking up what it has to wait for
}

Command is cli.Cli
PlanOptions is cli.Cli { frame as "--frame LENGTH", first as "--first NAME" }

table Outcome | exit_code: u8 {
  refused     | 1
  bad_input   | 2
  lost_output | 3
}

// Why a run ended early, in words for the user.
data Stop { outcome: Outcome, message: Text }

fn bad_input(file: cli.FileOrDash, problem: Str) -> Stop {
  Stop { outcome: :bad_input, message: "{file.text()}: {problem}" }
}

fn is_standard_input(file: cli.FileOrDash) -> Bool {
  claim result or file.path() is not none

  file.path() is none or file.text() is "/dev/stdin" | "/dev/fd/0"
}

fn read_text(file: cli.FileOrDash) -> Text {
  bytes = io.reader_or_stdin(file.path()).read_all() catch e {
    fail Stop { outcome: :bad_input, message: "{e.unquoted()}" }
  }

  text = bytes.into_text() else fail bad_input(file, "it isn't UTF-8 text")
  if text.lines().find_where(has_stray_break) is some(index) {
    fail bad_input(file, "line {index + 1}: it has a line break that isn't LF or CR LF")
  }

  text
}

// Whether an editor may show this as several lines. A comment would swallow all but the first.
fn has_stray_break(line: Str) -> Bool {
  line.trim().chars.any(c => c is '\r' | '\u{b}' | '\u{c}' | '\u{85}' | '\u{2028}' | '\u{2029}')
}

fn read_duties(file: cli.FileOrDash) -> List<Duty> {
  claim if succeeds {
    are_well_named(result)
      and duties.are_linked(result)
      and ranking.can_be_ranked(result)
      and any read_text(from) returned text {
        from == file and lists_duties(rows_of(text.lines()), result)
      }
  }

  text = read_text(file)
  duties.parse(text) catch e { fail bad_input(file, e.text()) }
}

// Returns the positions of the duties that --first names.
fn find_first(mill: [Duty], names: [Text]) -> List<Size> {
  claim succeeds == every name in names {
    any duty in mill { duty.name == name }
  }

  claim if succeeds { names_duties(names, mill, result) }

  var positions = List<Size>()
  for name in names {
    position = mill.find_where(duty => duty.name == name) else {
      message = "--first has to name a duty, and there's none named {name}"
      fail Stop { outcome: :bad_input, message }
    }

    positions.push(position)
  }

  positions
}

fn print(text: Str) {
  io.write_stdout(text) catch e {
    fail Stop { outcome: :lost_output, message: "the output is incomplete: {e.unquoted()}" }
  }
}

fn cycle_for(file: cli.FileOrDash, mill: [Duty]) -> Ticks {
  claim if succeeds { is_plannable(mill, result) }
  claim if fails {
    every length in 1..=duties.max_ticks { not is_plannable(mill, length) }
  }

  cycle = duties.cycle_of(mill) catch e { fail bad_input(file, e.text()) }
  if flow.job_count(mill, cycle) > flow.max_jobs {
    fail bad_input(file, report.too_many_jobs(mill, cycle))
  }

  cycle
}

// Whether no length works that's longer than `found`, which is 0 if there's no table. With --frame,
// only that length counts.
spec fn rules_out_longer(mill: [Duty], cycle: Int, options: PlanOptions, found: Int) -> Bool {
  if options.frame is some(frame) {
    return found == frame or (found == 0 and is_impossible(mill, cycle, frame))
  }

  every length in found + 1..=cycle { cycle % length != 0 or is_impossible(mill, cycle, length) }
}

// Tries the length that was asked for, or else searches for the longest.
fn attempt(workload: Workload, network: Network, options: PlanOptions) -> planner.Attempt {
  proved require network.is_of(workload)

  if options.frame is some(frame) { return planner.try_length(workload, network, frame) }

  search = planner.search(workload, network)
  if options.explain {
    for stretch in search.rejected { io.print_error(report.rejection(workload.narrowed, stretch)) }
  }

  search.last
}

spec fn was_read(file: cli.FileOrDash, mill: [Duty]) -> Bool { read_duties(file) returned mill }

fn run_plan(file: cli.FileOrDash, options: PlanOptions) {
  // A table is for the duties that were read, and has the longest frames that can work.
  claim before print_table(workload, first, plan) {
    was_read(file, workload.listed)
      and names_duties(options.first, workload.listed, first)
      and rules_out_longer(workload.listed, plan.cycle, options, plan.frame)
  }

  claim if succeeds { print_table returned _ }

  // An overload is shown only if no length can work.
  claim before report.overload_details(workload, rejection) {
    was_read(file, workload.listed)
      and duties.is_cycle(workload.listed, rejection.stretch.cycle)
      and rules_out_longer(workload.listed, rejection.stretch.cycle, options, 0)
  }

  // A duty is said to be due too soon only if no table can work, with any cycle or frames.
  claim before report.conflict(mill, _) { was_read(file, mill) and narrowing.never_fits(mill) }

  // A cycle that's said to have too many jobs is that of the duties that were read.
  claim before report.too_many_jobs(mill, _) { read_duties(file) returned mill }

  mill = read_duties(file)
  first = find_first(mill, options.first)
  cycle = cycle_for(file, mill)
  if options.frame is some(frame) and cycle % frame != 0 {
    fail Stop { outcome: :bad_input, message: "--frame has to divide the cycle, {cycle}" }
  }

  workload = Workload(mill) catch conflict {
    proof narrowing.conflict_rules_out_tables(mill, conflict)
    fail Stop { outcome: :refused, message: report.conflict(mill, conflict) }
  }

  match take attempt(workload, Network(workload, cycle), options) {
    :fits(plan) => print_table(workload, first, plan)
    :rejected(rejection) => {
      io.print_error(report.overload_details(workload, rejection))
      message = if options.frame is some(frame) {
        "no table has frames of length {frame}"
      } else {
        "no frame length works"
      }

      fail Stop { outcome: :refused, message }
    }
  }
}

fn print_table(workload: Workload, first: [Size], take planned: Table) {
  proved require are_well_named(workload.listed),
    every duty in first { duty < workload.listed.size }
  proved require duties.is_cycle(workload.listed, planned.cycle)
    and planner.is_well_planned(workload, planned)
  claim before print(text) {
    any placing.put_first(_, _, _) returned plan {
      lists_table(rows_of(text.lines()), workload.listed, plan)
        and first_rule.is_placed(workload.listed, first, old planned, plan)
        and is_permutation(plan.entries, (old planned).entries)
        and validity.passes_check(workload.listed, plan)
    }
  }

  claim if succeeds { print returned _ }

  plan = placing.put_first(workload.listed, first, planned)

  // The checker passed the table, so make sure that the text says just the same.
  text = plan.render(workload.listed)
  read_back = dispatch.parse(text, workload.listed) catch _ {
    prove false  // The writer and the reader are both proved, so this is never reached.
    panic("the table's text can't be read")
  }

  prove read_back == plan  // Nor is the panic below.
  if read_back != plan { panic("the table's text reads back as another table") }
  print(text)
}

fn run_check(duties_file: cli.FileOrDash, table_file: cli.FileOrDash) {
  // It passes only a valid table whose lines and jobs are in order, going by what the files say.
  claim before print(_) {
    any read_duties(from) returned mill {
      from == duties_file and any dispatch.parse(text, _) returned plan {
        read_text(table_file) returned text
          and lists_table(rows_of(text.lines()), mill, plan)
          and validity.passes_check(mill, plan)
      }
    }
  }

  claim if succeeds { print returned _ }

  if is_standard_input(duties_file) and is_standard_input(table_file) {
    fail Stop { outcome: :bad_input, message: "only one of the two files can be standard input" }
  }

  mill = read_duties(duties_file)
  text = read_text(table_file)
  plan = dispatch.parse(text, mill) catch e { fail bad_input(table_file, e.text()) }
  checker.check_table(mill, plan) catch fault {
    fail Stop { outcome: :refused, message: report.fault(mill, plan, fault) }
  }

  print("{report.passed(mill, plan)}\n")
}

fn main() -> u8 {
  command = cli.read<Command>("mill") catch e { return cli.report(e) }
  match command {
    :plan(duties_file, options) => run_plan(duties_file, options)
    :check(duties_file, table_file) => run_check(duties_file, table_file)
  } catch stop {
    return io.report(stop.outcome.exit_code, "mill: {system.unquoted_line(stop.message)}")
  }

  0
}
