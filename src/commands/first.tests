// `plan --first`.
import server/scenarios { CommandResult, run_command }
import /src/main { due_too_soon, mill_with_odd_period, printed_table, stopped, with_duties }

const uneven = "sheet-break 8 4 2\ntension 4 6 1\n"

fn no_duty_named(name: Str) -> CommandResult {
  stopped(2, "--first has to name a duty, and there's none named {name}")
}

test "--first puts a duty above one that's due sooner" with scenarios {
  with_duties(uneven, () => {
    expect run_command("plan duties")
      == printed_table(8, 4, "0 sheet-break 0 2\n0 tension 0 1\n1 tension 1 1\n")
    expect run_command("plan duties --first tension")
      == printed_table(8, 4, "0 tension 0 1\n0 sheet-break 0 2\n1 tension 1 1\n")
  })
}

test "duties come in the order in which they were first named" with scenarios {
  with_duties("log 8 12 1\ntension 8 10 1\npanel 8 8 2\nspeed 8 14 1\nsteam 8 9 2\n", () => {
    expect run_command("plan duties --first speed --first tension --first speed")
      == printed_table(8, 8, "0 speed 0 1\n0 tension 0 1\n0 panel 0 2\n0 steam 0 2\n0 log 0 1\n")
  })
}

test "a named duty's lines keep their order, carried or not" with scenarios {
  with_duties("tension 4 16 1\nalarm 8 8 2\nsteam 8 8 3\n", () => {
    expect run_command("plan duties --first tension")
      == printed_table(8, 8, "0 tension 1 1 carried\n0 tension 0 1\n0 alarm 0 2\n0 steam 0 3\n")
  })
}

test "--first works with --frame and --explain, and leaves a range as it is" with scenarios {
  lines = "0 steam 0 1\n0 alarm 0 1\n0 tension 0 1\n1-2 steam 0 3\n3 steam 0 2\n3 tension 1 1\n"
  with_duties("alarm 12 3 1\nsteam 12 12 9\ntension 6 9 1\n", () => {
    expect run_command("plan duties --frame 3 --explain --first steam")
      == printed_table(12, 3, lines)

    explained = run_command("plan duties --explain").stderr
    expect explained.starts_with("frame length 12 is rejected")
    expect run_command("plan duties --explain --first steam")
      == CommandResult { ..printed_table(12, 3, lines), stderr: explained }
  })
}

test "--first doesn't put a duty above the job that it follows" with scenarios {
  with_duties("read 8 8 1\nsteam 8 8 2\ntrim 8 8 1 after read\n", () => {
    planned = run_command("plan duties --first trim")
    expect planned == printed_table(8, 8, "0 read 0 1\n0 trim 0 1\n0 steam 0 2\n")
    expect run_command("check duties -", input: planned.stdout).exit_code == 0
  })
}

test "naming a second duty doesn't delay the first, which has to wait for another" with scenarios {
  with_duties("read 8 8 1\ntrim 8 8 1 after read\nlog 8 8 4\n", () => {
    expect run_command("plan duties --first trim --first log")
      == printed_table(8, 8, "0 read 0 1\n0 trim 0 1\n0 log 0 4\n")
  })
}

test "a named duty takes the job that it follows above one that isn't named" with scenarios {
  lines = "0 alarm 0 1\n0 read 0 3\n1 read 0 1\n1 trim 0 1\n1 alarm 1 1\n"
  with_duties("alarm 4 4 1\nread 8 8 4\ntrim 8 8 1 after read\n", () => {
    expect run_command("plan duties --first trim") == printed_table(8, 4, lines)
  })
}

test "the lines that are taken up come in the order that was asked for" with scenarios {
  mill = "drive 8 8 1 after pid\npanel 8 8 1\npid 8 8 2 after speed after tension\n"
    + "tension 8 8 1\nlog 8 8 1\nspeed 8 8 1\n"
  lines = "0 speed 0 1\n0 tension 0 1\n0 pid 0 2\n0 drive 0 1\n0 log 0 1\n0 panel 0 1\n"
  with_duties(mill, () => {
    expect run_command("plan duties --first drive --first log --first speed")
      == printed_table(8, 8, lines)
  })
}

test "each of a named duty's jobs takes up just the job that it follows" with scenarios {
  lines = "0 read 1 1 carried\n0 trim 1 1 carried\n0 read 0 1\n0 trim 0 1\n0 alarm 0 2\n"
  with_duties("alarm 8 8 2\nread 4 12 1\ntrim 4 16 1 after read\n", () => {
    expect run_command("plan duties --first trim") == printed_table(8, 8, lines)
  })
}

test "a carried job doesn't take up its leader's next one" with scenarios {
  with_duties("panel 8 8 2\nread 8 8 1\ntrim 8 16 1 offset 4 after read\n", () => {
    expect run_command("plan duties --first trim")
      == printed_table(8, 8, "0 trim 0 1 carried\n0 panel 0 2\n0 read 0 1\n")
  })
}

test "the first name that isn't a duty's is refused, before plan's other refusals" with scenarios {
  with_duties(uneven, () => {
    expect run_command("plan duties --frame 3 --first tension --first tensoin --first sped")
      == no_duty_named("tensoin")

    too_long = "a 1000000000000000000 1 1\nb 3 3 1"
    for mill in [too_long, mill_with_odd_period, due_too_soon, "a 4 4 5"] {
      expect run_command("plan - --explain --first tensoin", input: mill)
        == no_duty_named("tensoin")
    }
  })
}

test "a mistake in the file of duties comes before an unknown name" with scenarios {
  with_duties("sheet-break 8 4 2\ntension 4 6 1 offset 4\n", () => {
    expect run_command("plan duties --first tensoin") == stopped(
      2,
      "duties: line 2: an offset has to be a whole number from 0 to one less than the period",
    )
    expect run_command("plan - --first tensoin", input: "a 8 8 1 after a")
      == stopped(2, "-: line 1: a follows itself")
  })
}

test "when there's no table, --first changes nothing" with scenarios {
  with_duties("sheet-break 8 4 3\ntension 4 4 2\n", () => {
    refused = run_command("plan duties --first tension")
    expect refused == run_command("plan duties") and refused.exit_code == 1 and refused.stdout == ""
    expect refused.stderr.starts_with(
      "frame length 1 is rejected: "
        + "jobs that need 5 can run only in frames 0-3 (from 0 to 4), with room for 4\n"
    )
    expect run_command("plan - --first trim", input: due_too_soon)
      == run_command("plan -", input: due_too_soon)
  })
}

test "only plan takes --first" with scenarios {
  with_duties(uneven, () => {
    expect run_command("plan --help").stdout.contains("--first NAME")
    expect run_command("check duties - --first tension")
      == stopped(2, "unknown option --first (see --help)")
  })
}
