// Putting a job on a grid: a fixed scale, UTM, and back.
import server/scenarios {
  CommandResult, becomes_true, check_all_or_nothing, check_concurrent, run_command, start_command,
}
import ./site { record_lines, with_job, with_new_job, with_traverse }

// At Andamarca, 100 m on the ground is 99.922 m on the grid. The wall is confirmed and promoted
// once the job is on UTM, and the stair is awaiting a check.
fn at_andamarca(scene: fn()) {
  with_new_job(() => {
    first = record_lines("""
      marker A 612000 8400099.9221 3400
      marker B 612079.9377 8400000 3400
      check A 0 90 100 1.5
      check B 90 90 80 1.5
      point wall 180 90 60 1.5
      check A 0 90 100 1.5
      check B 90 90 80 1.5
      grid utm
      promote wall
      point stair 270 60 40 1.5

      """)
    expect first.exit_code == 0 and first.stdout == """
      saved 1: Enter at least two known markers, or `help`.
      saved 2: A is a marker. If that's UTM, enter `grid utm`.
      saved 3: B is a marker. If that's UTM, enter `grid utm`.
      saved 4: A is sighted. Sight another marker, well apart from it.
      saved 5: The markers disagree, by up to 49.9 mm. Sight them again, correct one, or start afresh with `moved`.
      saved 6: wall has no check before it, so measure it again. Sight two markers to solve a setup.
      saved 7: A is sighted. Sight another marker, well apart from it.
      saved 8: The markers disagree, by up to 49.9 mm. Sight them again, correct one, or start afresh with `moved`.
      saved 9: Recalculated 1 setup. 1 point newly confirmed.
      saved 10: wall is a marker.
      saved 11: stair is awaiting a check.
      1 point awaiting a check.

      """
    scene()
  })
}

test "both helps list `grid`, and a grid that's wrong saves nothing" with scenarios {
  wrong = each("0.9899", "1.0101", "0.999250001", "-1", "UTM", "ground 1")
  with_job(() => {
    expect run_command("--help").stdout.contains("\n  grid GRID ")
    expect run_command("site grid {wrong}") is CommandResult { exit_code: 2, stdout: "", .. }
    expect run_command("site grid").exit_code == 2

    result = record_lines("help\ngrid {wrong}\n")
    expect result.exit_code == 1 and result.stderr.starts_with("line 2 wasn't saved: ")
    expect result.stdout.starts_with("saved 7: ") and not result.stdout.contains("saved 8")
    expect result.stdout.contains("\ngrid GRID ")
  })
}

test "a fixed scale reaches the whole job, and doesn't end the check that's going on"
    with scenarios {
  with_job(() => {
    lines = "check A 0 90 30 1.5\ngrid 1.0002\ncheck B 90 90 40 1.5\ngrid 1.0002\n"
    expect record_lines(lines).stdout.lines()[2..] == [
      "saved 9: Recalculated 1 setup.",
      "saved 10: The instrument hasn't moved. 1 point confirmed. Setup 1 continues.",
      "saved 11: Recalculated 0 setups.",
    ]

    expect run_command("site status").stdout == """
      Tolerance: 20.0 mm
      Grid: 1.00020000
      Marker A: E 100.0000 N 230.0000 H 50.0000
      Marker B: E 140.0000 N 200.0000 H 50.0000
      Setup 1: E 99.9960 N 199.9970 H 51.5000, from A B, scale 1.00020000
      Points: 1 confirmed, 0 awaiting a check, 0 to measure again

      """
    expect record_lines("grid 1.01\ngrid ground\n").stdout.lines()[1..] == [
      "saved 13: Recalculated 0 setups. 1 setup removed. 1 point no longer confirmed.",
      "saved 14: Recalculated 1 setup. 1 point newly confirmed.",
    ]
  })
}

test "markers that disagree on the ground confirm a point once the job is on UTM" with scenarios {
  at_andamarca(() => {
    expect run_command("site status").stdout == """
      Tolerance: 20.0 mm
      Grid: utm
      Marker A: E 612000.0000 N 8400099.9221 H 3400.0000
      Marker B: E 612079.9377 N 8400000.0000 H 3400.0000
      Marker wall: E 612000.0000 N 8399940.0467 H 3400.0000
      Setup 1: E 612000.0000 N 8400000.0000 H 3401.5000, from A B, scale 0.99922132
      Points: 1 confirmed, 1 awaiting a check, 0 to measure again

      """
  })
}

test "a job goes from one grid to another and back to UTM, and its scales follow its markers"
    with scenarios {
  at_andamarca(() => {
    second = record_lines("""
      check A 0 90 100 1.5
      grid 0.99925
      check B 90 90 80 1.5
      promote stair
      moved
      check wall 90 90 34.641 1.5
      check stair 0 90 60 -18.5

      """)
    expect second.exit_code == 0 and second.stdout == """
      saved 12: 1 point awaiting a check. Sight two markers to show whether the instrument is still on setup 1.
      saved 13: A fits setup 1, off by 0.0 mm. Sight another.
      saved 14: Recalculated 1 setup. 1 point moved, by up to 3.4 mm.
      saved 15: The instrument hasn't moved. 1 point confirmed. Setup 1 continues.
      saved 16: stair is a marker.
      saved 17: Sight two markers to solve a setup.
      saved 18: wall is sighted. Sight another marker, well apart from it.
      saved 19: Solved setup 2 at E 611965.3839 N 8399940.0435 H 3401.5000. Measure points.

      """
    expect run_command("site grid ground") == CommandResult {
      stdout: "saved 20: Recalculated 0 setups. 2 setups removed. 2 points no longer confirmed. Sight two markers to solve a setup.\n",
    }

    third = record_lines("""
      marker C 8400000 612000 3400
      grid utm
      correct C 612000 8399900 3400
      grid utm
      marker D 99999.9999 8400000 3400
      correct A 612000 8400099.9221 9000.0001
      grid 1.0101
      marker D 900000 8400000 -500
      correct A 612000 8400099.9221 3400.01

      """)
    expect third.exit_code == 1 and third.stdout == """
      saved 21: Sight two markers to solve a setup.
      saved 22: C is a marker.
      saved 23: Recalculated 0 setups.
      saved 24: Recalculated 2 setups. 2 points newly confirmed.
      saved 25: D is a marker.
      saved 26: Recalculated 2 setups. 2 points moved, by up to 5.0 mm.

      """
    expect third.stderr.lines().map(line => line.contains("UTM")) == [true, true, true, false]
    expect run_command("site status").stdout == """
      Tolerance: 20.0 mm
      Grid: utm
      Marker A: E 612000.0000 N 8400099.9221 H 3400.0100
      Marker B: E 612079.9377 N 8400000.0000 H 3400.0000
      Marker wall: E 612000.0000 N 8399940.0467 H 3400.0050
      Marker stair: E 611965.3860 N 8400000.0000 H 3420.0050
      Marker C: E 612000.0000 N 8399900.0000 H 3400.0000
      Marker D: E 900000.0000 N 8400000.0000 H -500.0000
      Setup 1: E 612000.0000 N 8400000.0000 H 3401.5050, from A B, scale 0.99922132
      Setup 2: E 611965.3860 N 8399940.0468 H 3401.5050, from wall stair, scale 0.99921959
      Points: 2 confirmed, 0 awaiting a check, 0 to measure again

      """
    expect run_command("site grid 0.9899") is CommandResult { exit_code: 2, stdout: "", .. }

    expect run_command("site export out").stdout == "2 confirmed, 0 to measure again\n"
    expect scenarios.read_file("out/setups.csv") == """
      setup,east,north,height,zero_bearing,markers,scale
      1,612000.0000,8400000.0000,3401.5050,359.99999,A B,0.99922132
      2,611965.3860,8399940.0468,3401.5050,0.00003,wall stair,0.99921959

      """
  })
}

test "a marker that could be UTM gets a reminder, until the job has had any grid" with scenarios {
  grid = each("ground", "1", "utm")
  with_new_job(() => {
    lines = "marker A 8400000 612000 3400\ngrid utm\nmarker B 100000 0 9000\ncorrect A 612000 0 0\n"
    expect record_lines("{lines}grid {grid}\nmarker C 612000 0 0\n").stdout.lines()[1..] == [
      "saved 2: A is a marker.",
      "saved 3: B is a marker. If that's UTM, enter `grid utm`.",
      "saved 4: Recalculated 0 setups.",
      "saved 5: Recalculated 0 setups.",
      "saved 6: C is a marker.",
    ]

    expect record_lines("marker D 612000 0 0\n").stdout.lines()[1] == "saved 8: D is a marker."
  })
}

test "a command that's refused for UTM's limits names the marker, and saves nothing"
    with scenarios {
  refusal = CommandResult {
    exit_code: 1,
    stderr: "survey: UTM needs an east from 100,000 to 900,000 and a height from -500 to 9,000, and marker B is outside that\n",
  }

  with_job(() => {
    expect run_command("site correct A 612000 8400100 3400").exit_code == 0
    expect run_command("site grid utm") == refusal
    expect run_command("site correct B 612080 8400000 3400").stdout.starts_with("saved 8: ")
    expect run_command("site grid utm").stdout.starts_with("saved 9: ")

    saved = scenarios.read_file("site/journal")
    expect run_command("site correct B 8400000 612080 3400") == refusal
    expect scenarios.read_file("site/journal") == saved
  })
}

test "a grid from another terminal reaches a recorder in the middle of a check" with scenarios {
  with_job(() => {
    session = start_command("site record")
    session.type_text("check A 0 90 30 1.5\n")
    expect becomes_true(1s, () => session.stdout().contains("saved 8: A fits"))
    expect run_command("site grid 1.0002")
      == CommandResult { stdout: "saved 9: Recalculated 1 setup.\n" }

    session.type_text("check B 90 90 40 1.5\ngrid ground\n")
    session.close_input()
    expect session.wait_for_exit(1s) == 0
    expect session.stdout().lines()[2..] == [
      "saved 10: The instrument hasn't moved. 1 point confirmed. Setup 1 continues.",
      "saved 11: Recalculated 1 setup. 1 point moved, by up to 6.4 mm.",
    ]
  })
}

test "of `grid utm` and a marker that can't be UTM at once, only one is saved" with scenarios {
  with_new_job(() => {
    _ = record_lines("marker A 612000 8400100 3400\n")
    check_concurrent("site grid utm", "site correct A 8400100 612000 3400", reads: ["site status"])
  })
}

test "whatever fails, a new grid reaches both setups or neither" with scenarios {
  with_traverse(() => {
    check_all_or_nothing("site grid 1.0002", reads: ["site status"], ignored_files: [
      "site/journal",
    ])
  })
}
