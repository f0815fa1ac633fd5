// Taking back a hasty `moved` with `stayed`.
import server/scenarios { CommandResult, becomes_true, run_command, start_command }
import ./site { check_a_and_b, record_lines, with_job, with_new_job }

fn nothing_to_take_back(line: Int) -> Text {
  "line {line} wasn't saved: there's no `moved` to take back since the last sighting\n"
}

test "`help` lists `stayed`, and one that's refused saves nothing" with scenarios {
  with_job(() => {
    result = record_lines("help\nstayed\n")
    expect result.exit_code == 1 and result.stderr == nothing_to_take_back(2)
    expect result.stdout.contains("\nstayed ")
    expect record_lines("").stdout.starts_with("saved 8: 1 point awaiting a check.")
  })
}

test "a day of hasty moves costs only the point whose `moved` wasn't taken back in time"
    with scenarios {
  with_new_job(() => {
    first = record_lines("""
      marker A 100 230 50
      marker B 140 200 50
      moved
      stayed
      check A 0 90 30 1.5
      check B 90 90 40 1.5
      point wall 180 90 10 1.5
      point stair 270 90 5 1.5
      moved
      stayed
      point niche 90 90 8 1.5
      check A 0 90 30 1.5
      check B 90 90 40 1.5

      """)
    expect first.exit_code == 0 and first.stdout == """
      saved 1: Enter at least two known markers, or `help`.
      saved 2: A is a marker.
      saved 3: B is a marker.
      saved 4: Sight two markers to solve a setup.
      saved 5: Sight two markers to solve a setup.
      saved 6: A is sighted. Sight another marker, well apart from it.
      saved 7: Solved setup 1 at E 100.0000 N 200.0000 H 51.5000. Measure points.
      saved 8: wall is awaiting a check.
      saved 9: stair is awaiting a check.
      saved 10: 2 points to measure again. Sight two markers to solve a setup.
      saved 11: 2 points awaiting a check. Setup 1 is ready for points.
      saved 12: niche is awaiting a check.
      saved 13: A fits setup 1, off by 0.0 mm. Sight another.
      saved 14: The instrument hasn't moved. 3 points confirmed. Setup 1 continues.

      """

    second = record_lines("""
      check A 0 90 30 1.5
      check B 90 90 40 1.5
      point gate 0 90 12 1.5
      check A 0 90 30 1.5
      moved
      moved
      stayed
      check B 90 90 40 1.5
      check A 0 90 30 1.5
      moved
      stayed
      stayed

      """)
    expect second.exit_code == 1 and second.stdout == """
      saved 15: Sight two markers to show whether the instrument is still on setup 1.
      saved 16: A fits setup 1, off by 0.0 mm. Sight another.
      saved 17: The instrument hasn't moved. Setup 1 continues.
      saved 18: gate is awaiting a check.
      saved 19: A fits setup 1, off by 0.0 mm. Sight another.
      saved 20: 1 point to measure again. Sight two markers to solve a setup.
      saved 21: Sight two markers to solve a setup.
      saved 22: 1 point awaiting a check. Setup 1 is ready for points.
      saved 23: B fits setup 1, off by 0.0 mm. Sight another.
      saved 24: The instrument hasn't moved. 1 point confirmed. Setup 1 continues.
      saved 25: Sight two markers to solve a setup.
      saved 26: Setup 1 is ready for points.

      """
    expect second.stderr == nothing_to_take_back(12)

    third = record_lines("""
      check A 0 90 30 1.5
      check B 90 90 40 1.5
      point drain 180 90 20 1.5
      moved
      correct B 140 200 50.01
      stayed

      """)
    expect third.exit_code == 0 and third.stdout == """
      saved 27: Sight two markers to show whether the instrument is still on setup 1.
      saved 28: A fits setup 1, off by 0.0 mm. Sight another.
      saved 29: The instrument hasn't moved. Setup 1 continues.
      saved 30: drain is awaiting a check.
      saved 31: 1 point to measure again. Sight two markers to solve a setup.
      saved 32: Recalculated 1 setup. 4 points moved, by up to 5.0 mm.
      saved 33: 1 point awaiting a check. Setup 1 is ready for points.
      1 point awaiting a check.

      """

    expect run_command("site status").stdout == """
      Tolerance: 20.0 mm
      Grid: ground
      Marker A: E 100.0000 N 230.0000 H 50.0000
      Marker B: E 140.0000 N 200.0000 H 50.0100
      Setup 1: E 100.0000 N 200.0000 H 51.5050, from A B
      Points: 4 confirmed, 1 awaiting a check, 0 to measure again

      """

    fourth = record_lines("""
      check A 0 90 30 1.5
      check B 90 90 40 1.5
      point ramp 270 90 15 1.5
      moved
      check A 270 90 40 1.5
      stayed
      check B 180 90 30 1.5

      """)
    expect fourth.exit_code == 1 and fourth.stdout == """
      saved 34: 1 point awaiting a check. Sight two markers to show whether the instrument is still on setup 1.
      saved 35: A fits setup 1, off by 5.0 mm. Sight another.
      saved 36: The instrument hasn't moved. 1 point confirmed. Setup 1 continues.
      saved 37: ramp is awaiting a check.
      saved 38: 1 point to measure again. Sight two markers to solve a setup.
      saved 39: A is sighted. Sight another marker, well apart from it.
      saved 40: Solved setup 2 at E 140.0000 N 230.0000 H 51.5050. Measure points.

      """
    expect fourth.stderr == nothing_to_take_back(6)

    expect run_command("site export out")
      == CommandResult { stdout: "5 confirmed, 1 to measure again\n" }
  })
}

test "a `moved` can be taken back in a later run, which still asks for markers" with scenarios {
  with_job(() => {
    _ = record_lines(check_a_and_b + "point stair 270 90 5 1.5\nmoved\n")
    expect record_lines("point P 400 90 10 1.5\nstayed\n" + check_a_and_b).stdout.lines() == [
      "saved 12: Sight two markers to solve a setup.",
      "saved 13: 1 point awaiting a check. Sight two markers to show whether the instrument is still on setup 1.",
      "saved 14: A fits setup 1, off by 0.0 mm. Sight another.",
      "saved 15: The instrument hasn't moved. 1 point confirmed. Setup 1 continues.",
    ]
  })
}

test "other terminals can export and correct between `moved` and `stayed`" with scenarios {
  with_job(() => {
    session = start_command("site record")
    session.type_text(check_a_and_b + "point stair 270 90 5 1.5\nmoved\n")
    expect becomes_true(1s, () => session.stdout().contains("saved 11: "))
    expect run_command("site export out").stdout == "1 confirmed, 1 to measure again\n"
    expect run_command("site correct B 140 200 50.01").exit_code == 0

    session.type_text("stayed\n" + check_a_and_b)
    session.close_input()
    expect session.wait_for_exit(1s) == 0
    expect session.stdout().lines()[5]
      == "saved 13: 1 point awaiting a check. Setup 1 is ready for points."
    expect run_command("site export later").stdout == "2 confirmed, 0 to measure again\n"
    expect scenarios.read_file("later/confirmed.csv") is some(rows)
      and rows.ends_with("stair,95.0000,200.0000,50.0050,,1,10\n")
  })
}

test "whatever fails around a hasty `moved`, the waiting point can still be confirmed"
    with scenarios {
  with_job(() => {
    replies = simulate(() => record_lines("moved\nstayed\n")).stdout
    scenarios.power_loss()

    // This `stayed` is refused if the first was saved, or if `moved` wasn't.
    again = record_lines("stayed\n" + check_a_and_b)
    if replies.contains("saved 9: ") { expect again.exit_code == 1 }
    expect again.stdout.ends_with("1 point confirmed. Setup 1 continues.\n")
  })
}
