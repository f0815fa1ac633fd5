// Checks: their tolerance, the points that they reject, and the marker that gets the blame.
import server/scenarios { CommandResult, run_command }
import ./site {
  at_canal, check_a_and_b, markers, record_lines, twisted_check, wall, with_empty_disk, with_job,
  with_new_job,
}

fn disagreement(record: Int, finding: Str) -> Text {
  advice = "Sight them again, correct one, or start afresh with `moved`."
  "saved {record}: The markers disagree{finding} {advice}"
}

test "the tolerance that a job starts with is the one that its checks are held to" with scenarios {
  (tolerance, distance, fits) = each(
    ("", "30.02", true),
    ("", "30.0201", false),
    (" --tolerance 0.005", "30.005", true),
    (" --tolerance 0.005", "30.0051", false),
    (" --tolerance 0.1", "30.1", true),
  )

  with_empty_disk(() => {
    expect run_command("site init{tolerance}") == CommandResult {}
    _ = record_lines(markers + check_a_and_b + wall + "check A 0 90 {distance} 1.5\n")
    expect run_command("site status").stdout.ends_with(
      if fits {
        "1 awaiting a check, 0 to measure again\n"
      } else {
        "0 awaiting a check, 1 to measure again\n"
      }
    )
  })
}

test "a check takes either face and the very edge of the tolerance, and passes over an unknown marker"
    with scenarios {
  at_canal(result => {
    expect result.exit_code == 0 and result.stdout == """
      saved 1: Enter at least two known markers, or `help`.
      saved 2: A is a marker.
      saved 3: B is a marker.
      saved 4: C is a marker.
      saved 5: A is sighted. Sight another marker, well apart from it.
      saved 6: Solved setup 1 at E 100.0000 N 200.0000 H 51.5000. Measure points.
      saved 7: Refined setup 1 at E 100.0000 N 200.0000 H 51.5000. Measure points.
      saved 8: wall is awaiting a check.
      saved 9: There's no marker c, so this isn't used. Sight a known one.
      saved 10: A fits setup 1, off by 5.0 mm. Sight another.
      saved 11: A fits setup 1, off by 0.0 mm. Sight another.
      saved 12: The instrument hasn't moved. 1 point confirmed. Setup 1 continues.
      saved 13: stair is awaiting a check.
      saved 14: A doesn't fit setup 1, off by 5.1 mm. 1 point to measure again. Sight another.

      """
  })
}

test "the operator is told when a third marker withdraws a point, and so is the export"
    with scenarios {
  with_job(() => {
    lines = "marker C 80 200 50\n{check_a_and_b}check C 270 90 20.2 1.5\ncheck c 270 90 20 1.5\n"
    expect record_lines(lines).stdout.lines()[3..] == [
      "saved 10: The instrument hasn't moved. 1 point confirmed. Setup 1 continues.",
      "saved 11: The markers disagree: C doesn't fit setup 1, off by 200.0 mm. 1 point to measure again. Sight them again, correct one, or start afresh with `moved`.",
      "saved 12: There's no marker c, so this isn't used. Sight a known one.",
    ]

    expect record_lines("").stdout == "saved 13: Setup 1 failed a check, so sight two markers.\n"
    expect run_command("site export out").stdout == "0 confirmed, 1 to measure again\n"
    expect scenarios.read_file("out/remeasure.csv")
      == "point,reason,note,record\nwall,the check after it failed,top course,6\n"

    // It was C's coordinates that were wrong, so the wall needn't be measured again after all.
    expect run_command("site correct C 79.8 200 50").stdout
      == "saved 14: Recalculated 0 setups. 1 point newly confirmed.\n"
  })
}

test "a point that identical checks put away from its setup gets a true reason, and advice that works"
    with scenarios {
  far = twisted_check + "point far 180.02 90 100 1.5\n" + twisted_check
  with_job(() => {
    replies = record_lines(far).stdout.lines()
    expect run_command("site export out").stdout == "1 confirmed, 1 to measure again\n"
    expect scenarios.read_file("out/remeasure.csv")
      == "point,reason,note,record\nfar,its checks agree but not with the setup,,10\n"
    expect replies.last()
      == "saved 12: The instrument hasn't moved. 1 point to measure again. Setup 1 continues. Before measuring again, enter `moved` to solve a fresh setup."

    expect record_lines("moved\n" + far).stdout.ends_with("1 point confirmed. Setup 2 continues.\n")
  })
}

test "a twisted tripod costs only distant points, until `moved` gives it a fresh setup"
    with scenarios {
  with_new_job(() => {
    expect record_lines(markers + check_a_and_b).exit_code == 0

    result = record_lines("""
      check A 0 90 30 1.5
      check B 90 90 40 1.5
      point far 180 90 100 1.5
      check A 0.02 90 30 1.5
      check B 90.02 90 40 1.5
      point far 180.02 90 100 1.5
      point near 180.02 90 5 1.5
      check A 0.02 90 30 1.5
      check B 90.02 90 40 1.5
      moved
      check A 0.02 90 30 1.5
      check B 90.02 90 40 1.5
      point far 180.02 90 100 1.5
      check A 0.02 90 30 1.5
      check B 90.02 90 40 1.5

      """)
    expect result.exit_code == 0 and result.stdout == """
      saved 6: Sight two markers to show whether the instrument is still on setup 1.
      saved 7: A fits setup 1, off by 0.0 mm. Sight another.
      saved 8: The instrument hasn't moved. Setup 1 continues.
      saved 9: far is awaiting a check.
      saved 10: A fits setup 1, off by 10.5 mm. Sight another.
      saved 11: The instrument hasn't moved. 1 point to measure again. Setup 1 continues.
      saved 12: far is awaiting a check. This supersedes record 9.
      saved 13: near is awaiting a check.
      saved 14: A fits setup 1, off by 10.5 mm. Sight another.
      saved 15: The instrument hasn't moved. 1 point confirmed. 1 point to measure again. Setup 1 continues. Before measuring again, enter `moved` to solve a fresh setup.
      saved 16: Sight two markers to solve a setup.
      saved 17: A is sighted. Sight another marker, well apart from it.
      saved 18: Solved setup 2 at E 100.0000 N 200.0000 H 51.5000. Measure points.
      saved 19: far is awaiting a check. This supersedes record 12.
      saved 20: A fits setup 2, off by 0.0 mm. Sight another.
      saved 21: The instrument hasn't moved. 1 point confirmed. Setup 2 continues.

      """
  })
}

test "when two markers disagree, the one that's named is the one that doesn't fit the setup"
    with scenarios {
  with_job(() => {
    expect record_lines("check A 0 90 30 1.5\ncheck B 90 90 40 2\n").stdout.lines()[1..] == [
      "saved 8: A fits setup 1, off by 0.0 mm. Sight another.",
      disagreement(9, ": B doesn't fit setup 1, off by 500.0 mm. 1 point to measure again."),
    ]
  })
}

test "a day of misread markers names one only when the setup has another in place" with scenarios {
  wall_again = "point wall 180 90 10 1.5 andén 3\n"
  with_new_job(() => {
    expect record_lines(markers + "marker C 100 170 50\n").exit_code == 0

    // There's no setup to judge by.
    misread = "check A 0 90 30 1.5\ncheck B 90 90 40 2\n"
    expect record_lines(misread + "check B 90 90 40 1.5\n" + wall_again).stdout.lines()[2..] == [
      disagreement(7, ", by up to 250.0 mm."),
      "saved 8: Solved setup 1 at E 100.0000 N 200.0000 H 51.5000. Measure points.",
      "saved 9: wall is awaiting a check.",
      "1 point awaiting a check.",
    ]

    expect record_lines(misread).stdout.lines()[2..]
      == [disagreement(12, ": B doesn't fit setup 1, off by 500.0 mm. 1 point to measure again.")]

    // The third marker is out across the line of sight.
    turned = check_a_and_b + wall_again + check_a_and_b + "check C 180.2 90 30 1.5\n"
    expect record_lines(turned).stdout.lines()[5..] == [
      "saved 18: The instrument hasn't moved. 1 point confirmed. Setup 1 continues.",
      disagreement(19, ": C doesn't fit setup 1, off by 104.7 mm. 1 point to measure again."),
    ]

    // None is in place until B is sighted, and at the end A ties with C.
    both_out = "check C 180 90 30.3 1.5\ncheck A 0 90 30.1 1.5\n"
    expect record_lines(both_out + "check B 90 90 40 1.5\ncheck A 0 90 30.3 1.5\n").stdout
        .lines()[1..]
      == [
        "saved 21: C doesn't fit setup 1, off by 300.0 mm. Sight another.",
        disagreement(22, ", by up to 200.0 mm."),
        disagreement(23, ": C doesn't fit setup 1, off by 300.0 mm."),
        disagreement(24, ": A doesn't fit setup 1, off by 300.0 mm."),
      ]
  })
}

test "a setup that was solved from a wrong marker makes a good one look out" with scenarios {
  with_new_job(() => {
    // B is entered half a metre across the line from A, which turns the setup.
    entered = "marker A 100 230 50\nmarker B 140.3 200.4 50\nmarker C 100 170 50\n"
    expect record_lines(entered + check_a_and_b + "check C 180 90 30 1.5\n").stdout
      .contains("saved 7: The markers disagree: C doesn't fit setup 1, off by ")
  })
}
