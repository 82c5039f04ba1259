// These tests run the real main on a simulated machine. This file has the helpers that they share,
// and the tests of the tables that `plan` prints. Each other subject has a file in commands/.
import server/scenarios { CommandResult, run_command, start_command }
import ./controller
import ./mills
import ./plain

pub fn with_duties(text: Str, scene: fn()) {
  scenarios.run(main, autostart: false, files: [("duties", text)], scene)
}

pub fn stopped(exit_code: u8, message: Str) -> CommandResult {
  CommandResult { exit_code, stderr: "mill: {message}\n" }
}

pub fn printed_table(cycle: Int, frame: Int, lines: Str) -> CommandResult {
  CommandResult { stdout: "cycle {cycle}\nframe {frame}\n# frames duty job time\n{lines}" }
}

pub fn passed(summary: Str) -> CommandResult {
  CommandResult { stdout: "every deadline is met: {summary}\n" }
}

// Checks a table with two frames of length 4.
pub fn check_two_frames(lines: Str) -> CommandResult {
  run_command("check duties -", input: "cycle 8\nframe 4\n{lines}")
}

// Checks a table with six frames of length 2.
pub fn check_six_frames(lines: Str) -> CommandResult {
  run_command("check duties -", input: "cycle 12\nframe 2\n{lines}")
}

// The duties of examples/mill.txt, with one at 60 Hz and one that runs every second.
pub const mill_with_odd_period = """
  web-tension 2000 2000 300
  sheet-break 4000 3000 250
  wire-speed 5000 5000 400
  press-speed 5000 5000 400
  reel-speed 5000 7000 350
  headbox-pressure 10000 10000 900
  dryer-steam 20000 20000 3500
  moisture-scan 20000 30000 2600
  operator-panel 20000 20000 1200
  mains-sync 16667 16667 50
  logger 1000000 1000000 500
  """

pub const two_duties = "tension 6 4 1\nsteam 12 14 7\n"
const textbook = "tension 4 4 1\ntrim 5 7 2\nsteam 20 20 5\n"
pub const due_too_soon = "read 8 8 1 offset 6\npid 8 12 1 after read\ntrim 8 4 1 after pid\n"

test "plan prints a table, which check passes" with scenarios {
  lines = """
    0 tension 0 1
    0 trim 0 2
    0 steam 0 1
    1 tension 1 1
    1 steam 0 3
    2 tension 2 1
    2 trim 1 2
    2 steam 0 1
    3 tension 3 1
    3 trim 2 2
    4 tension 4 1
    4 trim 3 2

    """
  expected = printed_table(20, 4, lines)
  with_duties(textbook, () => {
    expect run_command("plan duties") == expected
    expect run_command("plan -", input: textbook) == expected
    expect run_command("check duties -", input: expected.stdout).exit_code == 0
  })
}

test "an offset staggers two urgent duties" with scenarios {
  with_duties("scan 8 2 2 offset 4\ntension 8 2 2\nsteam 8 8 3\n", () => {
    expect run_command("plan duties")
      == printed_table(8, 2, "0 tension 0 2\n1 steam 0 2\n2 scan 0 2\n3 steam 0 1\n")
    expect check_two_frames("0 scan 0 2\n")
      == stopped(1, "job 0 of scan may run from 4 to 6, but is in frame 0, from 0 to 4")
  })
}

test "a duty runs after the one that it follows, though it's due sooner" with scenarios {
  with_duties("trim 8 4 1 after read\nsteam 8 6 2\nread 8 8 2\n", () => {
    expect run_command("plan duties")
      == printed_table(8, 2, "0 read 0 2\n1 trim 0 1\n1 steam 0 1\n2 steam 0 1\n")
  })
}

test "a follower is carried into the next cycle with its leader" with scenarios {
  with_duties("trim 8 12 1 after read\nread 8 8 3 offset 6\nsteam 8 8 3\n", () => {
    expect run_command("plan duties")
      == printed_table(8, 4, "0 read 0 3 carried\n0 trim 0 1 carried\n1 steam 0 3\n")
  })
}

test "ties go by rank" with scenarios {
  mill = "drive 8 8 1 after pid\npanel 8 8 1\npid 8 8 2 after speed offset 0 after tension\n"
    + "tension 8 8 1\nlog 8 8 1\nspeed 8 8 1\n"
  lines = "0 panel 0 1\n0 tension 0 1\n0 log 0 1\n0 speed 0 1\n0 pid 0 2\n0 drive 0 1\n"
  with_duties(mill, () => {
    expect run_command("plan duties") == printed_table(8, 8, lines)
  })
}

test "what plan prints works on a controller that reads it for itself" with scenarios {
  var printed = 0, carried = 0
  with_duties(
    "",
    () => for mill in mills.mixed(unstaggered: 120, staggered: 60, linked: 60) {
      planned = run_command("plan -", input: mills.text_of(mill))
      fits = not plain.has_conflict(mill) and plain.shortfall(plain.narrowed(mill), 24, 1) == 0
      expect planned.exit_code == Int(not fits) and controller.works(mill, planned.stdout) == fits
      printed += Int(fits)
      carried += Int(planned.stdout.contains("carried"))
    },
  )

  expect printed >= 30 and carried >= 5
}

test "--explain gives a reason for each longer length" with scenarios {
  with_duties("a 4 2 1", () => {
    expect run_command("plan duties --explain") == CommandResult {
      ..printed_table(4, 2, "0 a 0 1\n"),
      stderr: "frame length 4 is rejected: "
        + "jobs that need 1 have no whole frame between release and deadline\n",
    }
  })
}

test "--frame tries just one length" with scenarios {
  with_duties("a 4 2 2", () => {
    expect run_command("plan duties --frame 1") == printed_table(4, 1, "0-1 a 0 1\n")
    expect run_command("plan duties --frame 3") == stopped(2, "--frame has to divide the cycle, 4")
    expect run_command("plan duties --frame 0").exit_code == 2

    refused = run_command("plan duties --frame 4")
    expect refused.exit_code == 1 and refused.stdout == ""
    expect refused.stderr.starts_with("frame length 4 is rejected")
    expect refused.stderr.ends_with("mill: no table has frames of length 4\n")
  })
}

test "a table that can't be written exits with 3" with scenarios {
  with_duties(textbook, () => {
    process = start_command("plan duties")
    process.close_output()
    expect process.wait_for_exit(1m) == 3
  })
}
