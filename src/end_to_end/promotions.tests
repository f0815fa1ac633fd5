// Making a confirmed point a marker.
import server/scenarios { CommandResult, run_command }
import ./site { at_canal, record_lines }

// The tripod has moved 10 m north, and the wall and A solve the new setup.
const from_the_wall = """
    promote stair
    promote wall
    promote wall
    check A 270 90 20 1.5
    check wall 90 90 20 1.5
    point gate 0 90 5 1.5

    """

test "only a confirmed point is promoted, and only once, and it can then solve a move"
    with scenarios {
  at_canal(_ => {
    result = record_lines(from_the_wall)
    expect result.exit_code == 1 and result.stdout == """
      saved 15: Setup 1 failed a check, so sight two markers.
      saved 16: wall is a marker.
      saved 17: A doesn't fit setup 1, off by 36.0555 m. Sight another.
      saved 18: The instrument has moved 10.0000 m and turned 90.000 degrees. Solved setup 2 at E 100.0000 N 210.0000 H 51.5000. Measure points.
      saved 19: gate is awaiting a check.
      1 point awaiting a check.

      """
    expect result.stderr == """
      line 1 wasn't saved: only a confirmed point can become a marker
      line 3 wasn't saved: there's already a marker of that name, so use `correct` to change it

      """
  })
}

test "a promoted marker that one correction withdraws counts again after another" with scenarios {
  at_canal(_ => {
    _ = record_lines(from_the_wall)
    expect run_command("site correct A 100 231 50") == CommandResult {
      stdout: "saved 20: Recalculated 0 setups. 2 setups removed. 1 point no longer confirmed. 1 point no longer awaiting a check, to measure again. Sight two markers to solve a setup.\n",
    }

    result = record_lines("""
      check wall 90 90 20 1.5
      correct A 100 230 50
      check A 270 90 20 1.5
      point sluice 0 90 6 1.5
      """)
    expect result.stdout == """
      saved 21: Sight two markers to solve a setup.
      saved 22: wall is a point that's no longer confirmed. Sight two other markers.
      saved 23: Recalculated 2 setups. 1 point newly confirmed. 1 point now awaiting a check.
      saved 24: The instrument hasn't moved. 1 point confirmed. Setup 2 continues.

      """
    expect result.exit_code == 1
      and result.stderr == "line 4 wasn't saved: the input ended in the middle of the line\n"
  })
}
