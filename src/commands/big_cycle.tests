// Cycles that are too big for `plan`.
import server/scenarios { CommandResult, run_command }
import /src/main { mill_with_odd_period, stopped, with_duties }

fn too_many_jobs(cycle: Int, jobs: Int, hint: Str = "") -> CommandResult {
  stopped(2, "duties: the cycle, {cycle}, has {jobs} jobs, and the most is 10000000{hint}")
}

test "a cycle that's too long or has too many jobs is refused" with scenarios {
  with_duties("a 1 1 1\nb 2147483647 9 1", () => {
    expect run_command("plan duties") == too_many_jobs(
      2147483647,
      2147483648,
      "; without the period 2147483647 (b), the cycle would be 1",
    )
    expect run_command("plan -", input: "a 1000000000000000000 1 1\nb 3 3 1")
      == stopped(2, "-: the period of b makes the cycle longer than 10^18")
  })
}

test "one odd period gets a refusal, and doesn't use up the memory" with scenarios {
  hint = "; without the period 16667 (mains-sync), the cycle would be 1000000"
  with_duties(mill_with_odd_period, () => {
    for options in ["", " --explain", " --frame 1000", " --frame 7"] {
      expect run_command("plan duties{options}") == too_many_jobs(16667000000, 27683867, hint)
    }
  })
}

test "of several odd periods, the one that leaves the shortest cycle is named" with scenarios {
  mill = "wire 9973 9973 100\npress 10007 10007 100\nreel 10009 10009 100\nwinder 10009 20000 50\n"
  hint = "; without the period 10009 (reel), the cycle would be 99799811"
  with_duties(mill, () => {
    expect run_command("plan duties --explain") == too_many_jobs(998896308299, 399579442, hint)
  })
}

test "one job too many is refused" with scenarios {
  hint = "; without the period 10000000 (report), the cycle would be 1"
  with_duties("tension 1 1 1\nreport 10000000 10000000 1\n", () => {
    expect run_command("plan duties --frame 1") == too_many_jobs(10000000, 10000001, hint)
  })
}

test "no period is named if the cycle is as long without any one of them" with scenarios {
  with_duties("a 1 1 1\nb 6000000 9 1\nc 10000000 9 1\nd 15000000 9 1", () => {
    expect run_command("plan duties") == too_many_jobs(30000000, 30000010)
  })
}
