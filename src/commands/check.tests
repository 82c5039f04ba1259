// The verdicts of `check`.
import server/scenarios { run_command }
import /src/main {
  check_six_frames, check_two_frames, mill_with_odd_period, passed, stopped, two_duties,
  with_duties,
}

test "check passes a good table" with scenarios {
  text =
    "cycle 12\nframe 2\n0 tension 0 1\n0 steam 0 1\n1-2 steam 0 2\n3 tension 1 1\n5 steam 0 2\n"
  with_duties(two_duties, () => {
    expect run_command("check duties -", input: text) == passed("3 jobs in 6 frames of length 2")
  })
}

test "check says what's wrong with a table" with scenarios {
  with_duties(two_duties, () => {
    expect run_command("check duties -", input: "cycle 12\nframe 5")
      == stopped(1, "the frame length 5 doesn't divide the cycle, 12")
    expect run_command("check duties -", input: "cycle 6\nframe 2")
      == stopped(1, "the period of steam doesn't divide the cycle, 6")
    expect check_six_frames("0 tension 2 1") == stopped(1, "the cycle has no job 2 of tension")
    expect check_six_frames("5-6 steam 0 1") == stopped(1, "the cycle has no frames 5-6")
    expect check_six_frames("1 steam 0 1 carried")
      == stopped(1, "job 0 of steam may run from 0 to 14, but is in frame 1, from 14 to 16")
    expect check_six_frames("1 steam 0 1\n0 steam 0 1") == stopped(
      1,
      "the entry for frame 0 has neither the same frames as the one above nor later ones",
    )
    expect check_six_frames("1 steam 0 3")
      == stopped(1, "frame 1 holds more work than its length, 2")
    expect check_six_frames("0-3 steam 0 2")
      == stopped(1, "job 0 of steam gets more than its running time, 7")
    expect check_six_frames("") == stopped(1, "job 0 of tension gets 0 of its running time, 1")
  })
}

test "check has no limit on jobs" with scenarios {
  with_duties(mill_with_odd_period, () => {
    expect run_command("check duties -", input: "cycle 16667000000\nframe 1000")
      == stopped(1, "job 0 of web-tension gets 0 of its running time, 300")
  })
}

test "check refuses a job that runs before the one that was released before it" with scenarios {
  with_duties("trim 4 8 2\nsteam 8 8 2\n", () => {
    expect check_two_frames("0 steam 0 2\n1 trim 1 2\n1 trim 0 2\n")
      == stopped(1, "job 1 of trim is out of order: it runs in frame 1, before job 0 has finished")
    expect check_two_frames("0 trim 1 2 carried\n0 trim 0 1\n1 steam 0 2\n1 trim 0 1\n")
      == passed("3 jobs in 2 frames of length 4")
  })
}

test "the order of jobs holds across the end of the cycle" with scenarios {
  with_duties("trim 4 16 2\nsteam 8 8 2\n", () => {
    expect check_two_frames("0 trim 0 2 carried\n0 steam 0 2\n1 trim 1 2\n")
      == stopped(1, "job 1 of trim is out of order: it runs in frame 1, before job 0 has finished")
  })
}

test "a duty's only job can't take turns with that of the cycle before" with scenarios {
  with_duties("scan 8 16 4\n", () => {
    expect check_two_frames("0-1 scan 0 1 carried\n0-1 scan 0 1\n") == stopped(
      1,
      "job 0 of scan is out of order: it runs in frame 0, "
        + "before job 0 of the cycle before has finished",
    )
    expect check_two_frames("0 scan 0 2 carried\n0 scan 0 1\n1 scan 0 1\n")
      == passed("1 job in 2 frames of length 4")
  })
}

test "any other fault is reported before jobs that are out of order" with scenarios {
  with_duties("trim 4 8 2\nsteam 8 8 2\n", () => {
    expect check_two_frames("1 trim 1 2\n1 trim 0 2\n")
      == stopped(1, "job 0 of steam gets 0 of its running time, 2")
    expect check_two_frames("1 trim 1 2\n1 trim 0 2\n1 steam 0 2\n")
      == stopped(1, "frame 1 holds more work than its length, 4")
  })
}

test "check refuses a job that runs before its leader has finished" with scenarios {
  too_early = "job 0 of trim is too early: it runs in frame"
  with_duties("read 8 16 2\ntrim 8 16 1 after read\n", () => {
    expect check_two_frames("0 read 0 1 carried\n1 read 0 1\n1 trim 0 1\n")
      == stopped(1, "{too_early} 1, before job 0 of read has finished")
    expect check_two_frames("0 trim 0 1\n0 read 0 2\n")
      == stopped(1, "{too_early} 0, before job 0 of read has finished")

    // The next job of read isn't held back.
    expect check_two_frames("0 read 0 2\n0 trim 0 1 carried\n").exit_code == 0
  })
}

test "check goes by each duty's own window, even where plan finds a conflict" with scenarios {
  with_duties("read 8 8 1 offset 4\ntrim 8 4 1 after read\n", () => {
    expect check_two_frames("0 trim 0 1\n1 read 0 1\n") == stopped(
      1,
      "job 0 of trim is too early: it runs in frame 0, before job 0 of read has finished",
    )
  })
}
