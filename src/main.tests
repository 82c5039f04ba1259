// These tests run the real main on a simulated machine.
import server/scenarios { CommandResult, run_command, write_file }

fn with_duties(text: Str, scene: fn()) {
  scenarios.run(main, autostart: false, files: [("duties", text)], scene)
}

fn stopped(exit_code: u8, message: Str) -> CommandResult {
  CommandResult { exit_code, stderr: "mill: {message}\n" }
}

const two_duties = "tension 6 4 1\nsteam 12 14 7\n"

test "check passes a good table" with scenarios {
  text =
    "cycle 12\nframe 2\n0 tension 0 1\n0 steam 0 1\n1-2 steam 0 2\n3 tension 1 1\n5 steam 0 2\n"
  with_duties(two_duties, () => {
    expect run_command("check duties -", input: text)
      == CommandResult { stdout: "every deadline is met: 3 jobs in 6 frames of length 2\n" }
  })
}

fn check_entries(lines: Str) -> CommandResult {
  run_command("check duties -", input: "cycle 12\nframe 2\n{lines}")
}

test "check says what's wrong with a table" with scenarios {
  with_duties(two_duties, () => {
    expect run_command("check duties -", input: "cycle 12\nframe 5")
      == stopped(1, "the frame length 5 doesn't divide the cycle, 12")
    expect run_command("check duties -", input: "cycle 6\nframe 2")
      == stopped(1, "the period of steam doesn't divide the cycle, 6")
    expect check_entries("0 tension 2 1") == stopped(1, "the cycle has no job 2 of tension")
    expect check_entries("5-6 steam 0 1") == stopped(1, "the cycle has no frames 5-6")
    expect check_entries("1 steam 0 1 carried")
      == stopped(1, "job 0 of steam may run from 0 to 14, but is in frame 1, from 14 to 16")
    expect check_entries("1 steam 0 1\n0 steam 0 1") == stopped(
      1,
      "the entry for frame 0 has neither the same frames as the one above nor later ones",
    )
    expect check_entries("1 steam 0 3") == stopped(1, "frame 1 holds more work than its length, 2")
    expect check_entries("0-3 steam 0 2")
      == stopped(1, "job 0 of steam gets more than its running time, 7")
    expect check_entries("") == stopped(1, "job 0 of tension gets 0 of its running time, 1")
  })
}

test "input that can't be read exits with 2" with scenarios {
  with_duties(two_duties, () => {
    write_file("binary", [u8(0xff)])
    expect run_command("check duties x") == stopped(2, "x: no such file or folder")
    expect run_command("check binary -") == stopped(2, "binary: it isn't UTF-8 text")
    expect run_command("check - duties", input: "a 1 0 1")
      == stopped(2, "-: line 1: a time has to be a whole number from 1 to 10^18")
    expect check_entries("0 stem 0 1") == stopped(2, "-: line 3: there's no such duty")
    expect run_command("check duties").exit_code == 2
  })
}
