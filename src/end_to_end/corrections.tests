// Correcting a marker, and what the reply says of it.
import server/scenarios {
  CommandResult, becomes_true, check_all_or_nothing, run_command, start_command,
}
import ./site { check_a_and_b, markers, record_lines, wall, with_job, with_new_job, with_traverse }

test "only a marker that exists can be corrected" with scenarios {
  with_job(() => {
    expect run_command("site correct C -1 -2 -3")
      == CommandResult { exit_code: 1, stderr: "survey: there's no marker of that name\n" }
  })
}

test "a correction says what became of the points that were waiting" with scenarios {
  with_job(() => {
    expect run_command("site correct B 141 200 50").stdout
      == "saved 7: Recalculated 0 setups. 1 setup removed. 1 point no longer awaiting a check, to measure again. Sight two markers to solve a setup.\n"
    expect run_command("site correct B 140 200 50").stdout
      == "saved 8: Recalculated 1 setup. 1 point now awaiting a check.\n"
  })
}

test "a correction or a grid that takes the setup says so, and says what comes next"
    with scenarios {
  change = each("correct B 140.5 200 50", "grid 1.01")
  news = "Recalculated 0 setups. 1 setup removed. Sight two markers to solve a setup.\n"
  with_new_job(() => {
    if each("line", "command") == "line" {
      expect record_lines("{markers}{check_a_and_b}{change}\n").stdout.ends_with("saved 6: {news}")
    } else {
      _ = record_lines(markers + check_a_and_b)
      expect run_command("site {change}") == CommandResult { stdout: "saved 6: {news}" }
    }
  })
}

test "a correction that withdraws a promoted point takes its dependent setup too" with scenarios {
  with_traverse(() => {
    expect run_command("site correct B 141 200 50").stdout
      == "saved 17: Recalculated 0 setups. 2 setups removed. 2 points no longer confirmed. Sight two markers to solve a setup.\n"
    expect run_command("site status").stdout.lines()[4..] == [
      "Marker wall: no longer confirmed",
      "Points: 0 confirmed, 0 awaiting a check, 2 to measure again",
    ]

    expect record_lines("check wall 180 90 20 1.5\n").stdout.lines()[1]
      == "saved 19: wall is a point that's no longer confirmed. Sight two other markers."
  })
}

test "a correction from another terminal reaches a recorder that's running" with scenarios {
  with_job(() => {
    session = start_command("site record")
    session.type_text(check_a_and_b)
    expect becomes_true(1s, () => session.stdout().contains("1 point confirmed"))
    expect run_command("site correct B 140 200 50.01").stdout
      == "saved 10: Recalculated 1 setup. 1 point moved, by up to 5.0 mm.\n"

    session.type_text(wall + "check B 90 90 40 1.5\n")
    expect becomes_true(1s, () => session.stdout().contains("12: B fits setup 1, off by 5.0 mm."))
    session.close_input()
    expect session.wait_for_exit(1s) == 0
    expect run_command("site status").stdout == """
      Tolerance: 20.0 mm
      Grid: ground
      Marker A: E 100.0000 N 230.0000 H 50.0000
      Marker B: E 140.0000 N 200.0000 H 50.0100
      Setup 1: E 100.0000 N 200.0000 H 51.5050, from A B
      Points: 0 confirmed, 1 awaiting a check, 0 to measure again

      """
  })
}

test "whatever fails, a correction reaches both setups or neither" with scenarios {
  with_traverse(() => {
    check_all_or_nothing("site correct B 140 200 50.02", reads: ["site status"], ignored_files: [
      "site/journal",
    ])
  })
}
