// What the recorder asks for and decides after a restart.
import server/scenarios { run_command }
import ./site { check_a_and_b, record_lines, wall, with_job }

test "after a restart, the recorder continues the setup if the instrument hasn't moved"
    with scenarios {
  with_job(() => {
    expect record_lines("check A 0 90 30.003 1.5\ncheck B 90 90 40 1.5\n").stdout == """
      saved 7: 1 point awaiting a check. Sight two markers to show whether the instrument is still on setup 1.
      saved 8: A fits setup 1, off by 3.0 mm. Sight another.
      saved 9: The instrument hasn't moved. 1 point confirmed. Setup 1 continues.

      """
  })
}

test "after a restart, the recorder solves a new setup if the instrument has moved" with scenarios {
  with_job(() => {
    expect record_lines("check A 80 90 40 1.5\ncheck B 350 90 30 1.5\n" + wall).stdout.lines()[1..]
      == [
        "saved 8: A doesn't fit setup 1, off by 45.6426 m. 1 point to measure again. Sight another.",
        "saved 9: The instrument has moved 50.0000 m and turned 170.000 degrees. Solved setup 2 at E 140.0000 N 230.0000 H 51.5000. Measure points.",
        "saved 10: wall is awaiting a check. This supersedes record 6.",
        "1 point awaiting a check.",
      ]
  })
}

test "after a restart, a point isn't trusted until two markers have been sighted" with scenarios {
  with_job(() => {
    first = each("", "check A 0 90 30 1.5\n")
    replies = record_lines(first + "point stair 270 90 5 1.5\n" + check_a_and_b).stdout
    expect replies.contains("stair has no check before it, so measure it again.")
    expect run_command("site status").stdout
      .ends_with("Points: 1 confirmed, 0 awaiting a check, 1 to measure again\n")
  })
}
