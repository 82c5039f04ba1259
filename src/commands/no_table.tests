// What `plan` says when no table can work: an overload, or a duty that's due too soon.
import server/scenarios { CommandResult, run_command }
import /src/main { due_too_soon, stopped, with_duties }

test "when no length works, plan shows the overload and prints no table" with scenarios {
  stderr = """
    frame length 1 is rejected: jobs that need 5 can run only in frames 0-3 (from 0 to 4), with room for 4
    duty  jobs  from  to  need
    a     0        0   3     2
    b     0        0   4     3
    in the whole cycle, 1 of the work doesn't fit
    mill: no frame length works

    """
  with_duties("a 10 3 2\nb 10 4 3\nc 10 10 1", () => {
    expect run_command("plan duties") == CommandResult { exit_code: 1, stderr }
  })
}

test "the overload that's shown goes by where a late deadline falls in the next cycle"
    with scenarios {
  stderr = """
    frame length 1 is rejected: jobs that need 5 can run only in frames 6-7 and 0-1 (from 6 to 10), with room for 4
    duty  jobs  from  to  need
    trim  0        6  10     5
    in the whole cycle, 2 of the work doesn't fit
    mill: no frame length works

    """
  with_duties("scan 8 2 3 offset 2\ntrim 8 4 5 offset 6\n", () => {
    expect run_command("plan duties") == CommandResult { exit_code: 1, stderr }

    // Here trim's deadline counts as 4, and scan's is sooner.
    expect run_command("plan -", input: "scan 16 1 2 offset 1\ntrim 16 6 7 offset 14\n").stderr
      .contains("only in frame 1 (from 1 to 2)")
  })
}

test "an overload goes by narrowed windows, and says what narrowed them" with scenarios {
  stderr = """
    frame length 1 is rejected: jobs that need 5 can run only in frames 2-5 (from 2 to 6), with room for 4
    duty  jobs  from  to  need
    read  0        2   6     2
    pid   0        2   6     2
    trim  0        2   6     1
    read takes its deadline from trim
    pid takes its release from read
    pid takes its deadline from trim
    trim takes its release from read
    in the whole cycle, 1 of the work doesn't fit
    mill: no frame length works

    """
  with_duties("read 10 10 2 offset 2\npid 10 10 2 after read\ntrim 10 6 1 after pid\n", () => {
    expect run_command("plan duties") == CommandResult { exit_code: 1, stderr }
  })
}

test "a duty that's due before it could start gets one line, whatever the options" with scenarios {
  with_duties(due_too_soon, () => {
    for options in ["", " --explain", " --frame 2"] {
      expect run_command("plan duties{options}")
        == stopped(1, "trim is due at 4, but follows read, which is released at 6")
    }
  })
}

test "refusals with exit code 2 come before a duty that's due too soon" with scenarios {
  with_duties(due_too_soon + "fast 1 1 1\nslow 80000000 9 1", () => {
    expect run_command("plan duties").exit_code == 2
    expect run_command("plan - --frame 3", input: due_too_soon)
      == stopped(2, "--frame has to divide the cycle, 8")
  })
}
