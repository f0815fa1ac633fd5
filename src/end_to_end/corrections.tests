// Correcting a marker, and what the reply says of it.
import server/scenarios {
  CommandResult, becomes_true, check_all_or_nothing, run_command, start_command,
}
import ./site {
  check_a_and_b, markers, record_lines, twisted_check, wall, with_job, with_new_job, with_traverse,
}

test "only a marker that exists can be corrected" with scenarios {
  with_job(() => {
    expect run_command("site correct C -1 -2 -3")
      == CommandResult { exit_code: 1, stderr: "survey: there's no marker of that name\n" }
  })
}

test "a correction says what became of the points that were waiting" with scenarios {
  with_job(() => {
    expect run_command("site correct B 141 200 50").stdout
      == "saved 7: Recalculated 0 setups. 1 setup removed. 1 point no longer awaiting a check, to measure again. Sight two markers to solve a setup.\n"
    expect run_command("site correct B 140 200 50").stdout
      == "saved 8: Recalculated 1 setup. 1 point now awaiting a check.\n"
  })
}

test "a correction or a grid that takes the setup says so, and says what comes next"
    with scenarios {
  change = each("correct B 140.5 200 50", "grid 1.01")
  news = "Recalculated 0 setups. 1 setup removed. Sight two markers to solve a setup.\n"
  with_new_job(() => {
    if each("line", "command") == "line" {
      expect record_lines("{markers}{check_a_and_b}{change}\n").stdout.ends_with("saved 6: {news}")
    } else {
      _ = record_lines(markers + check_a_and_b)
      expect run_command("site {change}") == CommandResult { stdout: "saved 6: {news}" }
    }
  })
}

test "each correction or grid says how many setups it removes, and when markers are needed again"
    with scenarios {
  with_new_job(() => {
    // There are two setups and three confirmed points. The replies don't count the point that has
    // no check before it, or the wall's first measurement, which is replaced.
    early = "point early 0 90 1 0\n"
    first_setup = check_a_and_b + wall + check_a_and_b + wall + "point stair 270 90 5 1.5\n"
    second_setup = "moved\n" + twisted_check + "point far 180.02 90 100 1.5\n" + twisted_check
    expect record_lines(markers + early + first_setup + check_a_and_b + second_setup).exit_code == 0

    expect run_command("site correct B 140.5 200 50") == CommandResult {
      stdout: "saved 20: Recalculated 0 setups. 2 setups removed. 3 points no longer confirmed. Sight two markers to solve a setup.\n",
    }

    result = record_lines("""
      correct B 140 200 50
      marker C 100 170 50
      check A 0.02 90 30 1.5
      check B 90.02 90 40 1.5
      point gate 270.02 90 8 1.5
      check A 0.02 90 30 1.5
      check C 180.02 90 30 1.5
      correct C 100 169.5 50
      correct C 100 170 50
      grid 1.01
      grid ground
      moved
      correct B 140 200 51

      """)
    expect result.exit_code == 0 and result.stdout == """
      saved 21: Sight two markers to solve a setup.
      saved 22: Recalculated 2 setups. 3 points newly confirmed.
      saved 23: C is a marker.
      saved 24: A fits setup 2, off by 0.0 mm. Sight another.
      saved 25: The instrument hasn't moved. Setup 2 continues.
      saved 26: gate is awaiting a check.
      saved 27: A fits setup 2, off by 0.0 mm. Sight another.
      saved 28: The instrument hasn't moved. 1 point confirmed. Setup 2 continues.
      saved 29: Recalculated 0 setups. 1 point no longer confirmed. Setup 2 failed a check, so sight two markers.
      saved 30: Recalculated 0 setups. 1 point newly confirmed.
      saved 31: Recalculated 0 setups. 2 setups removed. 4 points no longer confirmed. Sight two markers to solve a setup.
      saved 32: Recalculated 2 setups. 4 points newly confirmed.
      saved 33: Sight two markers to solve a setup.
      saved 34: Recalculated 1 setup. 1 setup removed. 4 points no longer confirmed.

      """
  })
}

test "a correction that withdraws a promoted point takes its dependent setup too" with scenarios {
  with_traverse(() => {
    expect run_command("site correct B 141 200 50").stdout
      == "saved 17: Recalculated 0 setups. 2 setups removed. 2 points no longer confirmed. Sight two markers to solve a setup.\n"
    expect run_command("site status").stdout.lines()[4..] == [
      "Marker wall: no longer confirmed",
      "Points: 0 confirmed, 0 awaiting a check, 2 to measure again",
    ]

    expect record_lines("check wall 180 90 20 1.5\n").stdout.lines()[1]
      == "saved 19: wall is a point that's no longer confirmed. Sight two other markers."
  })
}

test "a correction from another terminal reaches a recorder that's running" with scenarios {
  with_job(() => {
    session = start_command("site record")
    session.type_text(check_a_and_b)
    expect becomes_true(1s, () => session.stdout().contains("1 point confirmed"))
    expect run_command("site correct B 140 200 50.01").stdout
      == "saved 10: Recalculated 1 setup. 1 point moved, by up to 5.0 mm.\n"

    session.type_text(wall + "check B 90 90 40 1.5\n")
    expect becomes_true(1s, () => session.stdout().contains("12: B fits setup 1, off by 5.0 mm."))
    session.close_input()
    expect session.wait_for_exit(1s) == 0
    expect run_command("site status").stdout == """
      Tolerance: 20.0 mm
      Grid: ground
      Marker A: E 100.0000 N 230.0000 H 50.0000
      Marker B: E 140.0000 N 200.0000 H 50.0100
      Setup 1: E 100.0000 N 200.0000 H 51.5050, from A B
      Points: 0 confirmed, 1 awaiting a check, 0 to measure again

      """
  })
}

test "whatever fails, a correction reaches both setups or neither" with scenarios {
  with_traverse(() => {
    check_all_or_nothing("site correct B 140 200 50.02", reads: ["site status"], ignored_files: [
      "site/journal",
    ])
  })
}
