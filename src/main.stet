import cli
import io
import system
import ./checker
import ./dispatch
import ./duties { Duty }
import ./report

// Fits periodic duties into the frames of one constant dispatch table.
type Command =
  | check(duties: cli.FileOrDash, dispatch_table: cli.FileOrDash)  // check a table's deadlines

Command is cli.Cli

table Outcome | exit_code: u8 {
  refused     | 1
  bad_input   | 2
  lost_output | 3
}

// Why a run ended early, in words for the user.
data Stop { outcome: Outcome, message: Text }

fn bad_input(file: cli.FileOrDash, problem: Str) -> Stop {
  Stop { outcome: :bad_input, message: "{file.text()}: {problem}" }
}

fn read_text(file: cli.FileOrDash) -> Text {
  bytes = io.reader_or_stdin(file.path()).read_all() catch e {
    fail Stop { outcome: :bad_input, message: "{e.unquoted()}" }
  }

  bytes.into_text() else fail bad_input(file, "it isn't UTF-8 text")
}

fn read_duties(file: cli.FileOrDash) -> List<Duty> {
  text = read_text(file)
  duties.parse(text) catch e { fail bad_input(file, e.text()) }
}

fn print(text: Str) {
  io.write_stdout(text) catch e {
    fail Stop { outcome: :lost_output, message: "the output is incomplete: {e.unquoted()}" }
  }
}

fn run_check(duties_file: cli.FileOrDash, table_file: cli.FileOrDash) {
  mill = read_duties(duties_file)
  text = read_text(table_file)
  plan = dispatch.parse(text, mill) catch e { fail bad_input(table_file, e.text()) }
  checker.check_table(mill, plan) catch fault {
    fail Stop { outcome: :refused, message: report.fault(mill, plan, fault) }
  }

  print("{report.passed(mill, plan)}\n")
}

fn main() -> u8 {
  command = cli.read<Command>("mill") catch e { return cli.report(e) }
  match command {
    :check(duties_file, table_file) => run_check(duties_file, table_file)
  } catch stop {
    return io.report(stop.outcome.exit_code, "mill: {system.unquoted_line(stop.message)}")
  }

  0
}
