import cli
import io
import system
import ./checker
import ./dispatch { Table }
import ./duties { Duty, Ticks }
import ./flow { Network }
import ./formats
import ./planner
import ./report

// Fits periodic duties into the frames of one constant dispatch table.
type Command =
  | plan(duties: cli.FileOrDash, PlanOptions)  // print the table with the longest frames
  | check(duties: cli.FileOrDash, dispatch_table: cli.FileOrDash)  // check a table's deadlines

data PlanOptions {
  frame: Ticks?,  // try only this frame length
  explain: Bool,  // say why each longer frame length was rejected
}

Command is cli.Cli
PlanOptions is cli.Cli { frame as "--frame LENGTH" }

table Outcome | exit_code: u8 {
  refused     | 1
  bad_input   | 2
  lost_output | 3
}

// Why a run ended early, in words for the user.
data Stop { outcome: Outcome, message: Text }

fn bad_input(file: cli.FileOrDash, problem: Str) -> Stop {
  Stop { outcome: :bad_input, message: "{file.text()}: {problem}" }
}

fn read_text(file: cli.FileOrDash) -> Text {
  bytes = io.reader_or_stdin(file.path()).read_all() catch e {
    fail Stop { outcome: :bad_input, message: "{e.unquoted()}" }
  }

  bytes.into_text() else fail bad_input(file, "it isn't UTF-8 text")
}

fn read_duties(file: cli.FileOrDash) -> List<Duty> {
  claim if succeeds { formats.are_well_named(result) }

  text = read_text(file)
  duties.parse(text) catch e { fail bad_input(file, e.text()) }
}

fn print(text: Str) {
  io.write_stdout(text) catch e {
    fail Stop { outcome: :lost_output, message: "the output is incomplete: {e.unquoted()}" }
  }
}

fn network_for(file: cli.FileOrDash, mill: [Duty]) -> Network {
  claim if succeeds { duties.is_cycle(mill, result.cycle) and result.is_for(mill) }

  cycle = duties.cycle_of(mill) catch e { fail bad_input(file, e.text()) }
  jobs = flow.job_count(mill, cycle)
  if jobs > flow.max_jobs {
    fail bad_input(file, "the cycle, {cycle}, has {jobs} jobs, and the most is {flow.max_jobs}")
  }

  Network(mill, cycle)
}

// Tries the length that was asked for, or else searches for the longest.
fn attempt(mill: [Duty], network: Network, options: PlanOptions) -> planner.Attempt {
  proved require network.is_for(mill)

  if options.frame is some(frame) {
    if network.cycle % frame != 0 {
      fail Stop { outcome: :bad_input, message: "--frame has to divide the cycle, {network.cycle}" }
    }

    return planner.try_length(mill, network, frame)
  }

  search = planner.search(mill, network)
  if options.explain {
    for stretch in search.rejected { io.print_error(report.rejection(mill, stretch)) }
  }

  search.last
}

fn run_plan(file: cli.FileOrDash, options: PlanOptions) {
  mill = read_duties(file)
  match attempt(mill, network_for(file, mill), options) {
    :fits(plan) => print_table(mill, plan)
    :rejected(rejection) => {
      io.print_error(report.overload_details(mill, rejection))
      message = if options.frame is some(frame) {
        "no table has frames of length {frame}"
      } else {
        "no frame length works"
      }

      fail Stop { outcome: :refused, message }
    }
  }
}

fn print_table(mill: [Duty], plan: Table) {
  proved require formats.are_well_named(mill)
  proved require duties.is_cycle(mill, plan.cycle) and planner.is_well_planned(mill, plan)
  claim before print(text) {
    formats.lists_table(formats.rows_of(text.lines()), mill, plan)
  }

  claim if succeeds { print returned _ }

  // The checker passed the table, so make sure that the text says just the same.
  text = plan.render(mill)
  read_back = dispatch.parse(text, mill) catch _ {
    prove false  // The writer and the reader are both proved, so this is never reached.
    panic("the table's text can't be read")
  }

  prove read_back == plan  // Nor is the panic below.
  if read_back != plan { panic("the table's text reads back as another table") }
  print(text)
}

fn run_check(duties_file: cli.FileOrDash, table_file: cli.FileOrDash) {
  mill = read_duties(duties_file)
  text = read_text(table_file)
  plan = dispatch.parse(text, mill) catch e { fail bad_input(table_file, e.text()) }
  checker.check_table(mill, plan) catch fault {
    fail Stop { outcome: :refused, message: report.fault(mill, plan, fault) }
  }

  print("{report.passed(mill, plan)}\n")
}

fn main() -> u8 {
  command = cli.read<Command>("mill") catch e { return cli.report(e) }
  match command {
    :plan(duties_file, options) => run_plan(duties_file, options)
    :check(duties_file, table_file) => run_check(duties_file, table_file)
  } catch stop {
    return io.report(stop.outcome.exit_code, "mill: {system.unquoted_line(stop.message)}")
  }

  0
}
