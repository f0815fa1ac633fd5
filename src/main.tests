// These tests run the real main on a simulated machine.
import server/scenarios {
  CommandResult, becomes_true, check_concurrent, run_command, start_command,
}
import ./end_to_end/site { record_lines, with_job, with_new_job, with_traverse }

test "each line is answered as it arrives, and a second recorder is kept out" with scenarios {
  with_job(() => {
    first = start_command("site record")
    first.type_text("check A 0 90 30 1.5\n")
    expect becomes_true(1s, () => first.stdout().contains("saved 8: A fits"))
    expect record_lines("moved\n")
      == CommandResult { exit_code: 1, stderr: "survey: another recorder is running on this job\n" }

    first.signal(:kill)
    _ = first.wait_for_exit(1s)
    expect record_lines("").stdout.starts_with("saved 9: 1 point awaiting a check.")
  })
}

test "the exit codes" with scenarios {
  with_job(() => {
    expect run_command("site init")
      == CommandResult { exit_code: 1, stderr: "survey: there's already a job in that folder\n" }
    expect run_command("elsewhere record").exit_code == 1
    expect run_command("elsewhere init --tolerance 0").exit_code == 2

    saved = scenarios.read_file("site/journal") else panic("there's a journal")
    scenarios.write_file("site/journal", saved.replace("230", "231"))
    expect record_lines("") == CommandResult {
      exit_code: 3,
      stderr: "survey: record 2 of the journal is damaged or missing, before line 4\n",
    }
  })
}

test "a day of stray spaces, reused names, a twisted tripod and lost setups" with scenarios {
  with_new_job(() => {
    first = record_lines("""
      marker A 100 230 50
      marker B 140 200 50
      check A 0 90 30 1.5
      check B 90 90 40 1.5
      point muro 3 180 90 10 1.5
      point muro3 180 90 10 1 5
      point muro3 180 90 10 1 .5 top
      point muro3 180 90 10 1.5 -2
      point muro3 180 90 10 1.5 3rd course
      point 1 270 90 5 1.5 #3
      check A 0 90 30 1.5 2
      check B 90 90 40 1.5

      """)
    expect first.exit_code == 1 and first.stdout == """
      saved 1: Enter at least two known markers, or `help`.
      saved 2: A is a marker.
      saved 3: B is a marker.
      saved 4: A is sighted. Sight another marker, well apart from it.
      saved 5: Solved setup 1 at E 100.0000 N 200.0000 H 51.5000. Measure points.
      saved 6: muro3 is awaiting a check.
      saved 7: 1 is awaiting a check.
      saved 8: A fits setup 1, off by 0.0 mm. Sight another.
      saved 9: The instrument hasn't moved. 2 points confirmed. Setup 1 continues.

      """
    expect first.stderr.lines().map(line => line.contains("note")) == [true, true, true, true]

    second = record_lines("""
      point muro3 180 90 10 1.5
      check A 0 90 30 1.5
      check B 90 90 40 1.5
      point 1 180 90 20 1.5 drain
      point 1 180 90 21 1.5 drain
      check A 0 90 30 1.5
      check B 90 90 40 1.5

      """)
    expect second.exit_code == 0 and second.stdout == """
      saved 10: Sight two markers to show whether the instrument is still on setup 1.
      saved 11: muro3 has no check before it, so measure it again. This supersedes record 6, which was confirmed. Sight two markers to show whether the instrument is still on setup 1.
      saved 12: A fits setup 1, off by 0.0 mm. Sight another.
      saved 13: The instrument hasn't moved. Setup 1 continues.
      saved 14: 1 is awaiting a check. This supersedes record 7, which was confirmed.
      saved 15: 1 is awaiting a check. This supersedes record 14.
      saved 16: A fits setup 1, off by 0.0 mm. Sight another.
      saved 17: The instrument hasn't moved. 1 point confirmed. Setup 1 continues.

      """

    third = record_lines("""
      check A 0 90 30 1.5
      check B 90 90 40 1.5
      point far 180 90 100 1.5
      check A 0.02 90 30 1.5
      check B 90.02 90 40 1.5
      point far 180.02 90 100 1.5
      point near 180.02 90 5 1.5
      check A 0.02 90 30 1.5
      check B 90.02 90 40 1.5
      moved
      check A 0.02 90 30 1.5
      check B 90.02 90 40 1.5
      point far 180.02 90 100 1.5
      check A 0.02 90 30 1.5
      check B 90.02 90 40 1.5

      """)
    expect third.exit_code == 0 and third.stdout == """
      saved 18: Sight two markers to show whether the instrument is still on setup 1.
      saved 19: A fits setup 1, off by 0.0 mm. Sight another.
      saved 20: The instrument hasn't moved. Setup 1 continues.
      saved 21: far is awaiting a check.
      saved 22: A fits setup 1, off by 10.5 mm. Sight another.
      saved 23: The instrument hasn't moved. 1 point to measure again. Setup 1 continues.
      saved 24: far is awaiting a check. This supersedes record 21.
      saved 25: near is awaiting a check.
      saved 26: A fits setup 1, off by 10.5 mm. Sight another.
      saved 27: The instrument hasn't moved. 1 point confirmed. 1 point to measure again. Setup 1 continues. Before measuring again, enter `moved` to solve a fresh setup.
      saved 28: Sight two markers to solve a setup.
      saved 29: A is sighted. Sight another marker, well apart from it.
      saved 30: Solved setup 2 at E 100.0000 N 200.0000 H 51.5000. Measure points.
      saved 31: far is awaiting a check. This supersedes record 24.
      saved 32: A fits setup 2, off by 0.0 mm. Sight another.
      saved 33: The instrument hasn't moved. 1 point confirmed. Setup 2 continues.

      """

    expect run_command("site correct B 140.5 200 50") == CommandResult {
      stdout: "saved 34: Recalculated 0 setups. 2 setups removed. 3 points no longer confirmed. Sight two markers to solve a setup.\n",
    }

    fourth = record_lines("""
      correct B 140 200 50
      marker C 100 170 50
      check A 0.02 90 30 1.5
      check B 90.02 90 40 1.5
      point gate 270.02 90 8 1.5
      check A 0.02 90 30 1.5
      check C 180.02 90 30 1.5
      correct C 100 169.5 50
      correct C 100 170 50
      grid 1.01
      grid ground
      moved
      correct B 140 200 51

      """)
    expect fourth.exit_code == 0 and fourth.stdout == """
      saved 35: Sight two markers to solve a setup.
      saved 36: Recalculated 2 setups. 3 points newly confirmed.
      saved 37: C is a marker.
      saved 38: A fits setup 2, off by 0.0 mm. Sight another.
      saved 39: The instrument hasn't moved. Setup 2 continues.
      saved 40: gate is awaiting a check.
      saved 41: A fits setup 2, off by 0.0 mm. Sight another.
      saved 42: The instrument hasn't moved. 1 point confirmed. Setup 2 continues.
      saved 43: Recalculated 0 setups. 1 point no longer confirmed. Setup 2 failed a check, so sight two markers.
      saved 44: Recalculated 0 setups. 1 point newly confirmed.
      saved 45: Recalculated 0 setups. 2 setups removed. 4 points no longer confirmed. Sight two markers to solve a setup.
      saved 46: Recalculated 2 setups. 4 points newly confirmed.
      saved 47: Sight two markers to solve a setup.
      saved 48: Recalculated 1 setup. 1 setup removed. 4 points no longer confirmed.

      """
  })
}

table Concurrent | arguments: Str {
  correct_a      | "site correct A 100 230 50.01"
  correct_b      | "site correct B 140 200 50.02"
  grid           | "site grid 1.0002"
  record         | "site record"
  status         | "site status"
  export         | "site export out"
}

test "two commands at once act as if one ran after the other" with scenarios {
  set_time_limit(120s)
  first = each(Concurrent.all)
  second = each(Concurrent.all)
  busy: List<Text> = ["another recorder"]
  with_traverse(() => {
    check_concurrent(first.arguments, second.arguments, reads: ["site status"], busy: busy)
  })
}
