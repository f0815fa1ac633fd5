// Using a point's name again, and the list of replaced points.
import server/scenarios { run_command }
import ./site { check_a_and_b, markers, record_lines, wall, with_job, with_new_job }

const replaced_header = "point,east,north,height,note,setup,record,replaced_by\n"

test "a confirmed point whose name is used again stays in the export, and the operator is told"
    with scenarios {
  with_job(() => {
    _ = record_lines(check_a_and_b)
    next_day = check_a_and_b + "point wall 270 90 5 1.5 stair\n" + check_a_and_b
    replies = record_lines(next_day).stdout.lines()
    expect run_command("site export out").stdout == "1 confirmed, 0 to measure again\n"
    expect scenarios.read_file("out/replaced.csv")
      == replaced_header + "wall,100.0000,190.0000,50.0000,top course,1,6,13\n"
    expect scenarios.read_file("out/confirmed.csv") is some(rows)
      and rows.lines()[1..] == ["wall,95.0000,200.0000,50.0000,stair,1,13"]
    expect replies[3]
      == "saved 13: wall is awaiting a check. This supersedes record 6, which was confirmed."
  })
}

test "the reply names the record that's superseded, and says if that was confirmed" with scenarios {
  with_new_job(() => {
    points = "point muro3 180 90 10 1.5 3rd course\npoint 1 270 90 5 1.5 #3\n"
    expect record_lines(markers + check_a_and_b + points + check_a_and_b).exit_code == 0

    result = record_lines("""
      point muro3 180 90 10 1.5
      check A 0 90 30 1.5
      check B 90 90 40 1.5
      point 1 180 90 20 1.5 drain
      point 1 180 90 21 1.5 drain
      check A 0 90 30 1.5
      check B 90 90 40 1.5

      """)
    expect result.exit_code == 0 and result.stdout == """
      saved 10: Sight two markers to show whether the instrument is still on setup 1.
      saved 11: muro3 has no check before it, so measure it again. This supersedes record 6, which was confirmed. Sight two markers to show whether the instrument is still on setup 1.
      saved 12: A fits setup 1, off by 0.0 mm. Sight another.
      saved 13: The instrument hasn't moved. Setup 1 continues.
      saved 14: 1 is awaiting a check. This supersedes record 7, which was confirmed.
      saved 15: 1 is awaiting a check. This supersedes record 14.
      saved 16: A fits setup 1, off by 0.0 mm. Sight another.
      saved 17: The instrument hasn't moved. 1 point confirmed. Setup 1 continues.

      """
  })
}

test "replaced points are listed in record order, and follow corrections and grids" with scenarios {
  with_job(() => {
    expect run_command("site export first").exit_code == 0
    expect scenarios.read_file("first/replaced.csv") == replaced_header

    // The stair is replaced before the wall, and then once more while it's only waiting.
    stair = "point stair 270 90 5 1.5\n"
    _ = record_lines(check_a_and_b + stair + check_a_and_b + stair + stair + wall)
    expect run_command("site correct B 140 200 50.02").stdout == "saved 16: Recalculated 1 setup.\n"
    expect run_command("site export raised").stdout == "0 confirmed, 2 to measure again\n"
    rows = scenarios.read_file("raised/replaced.csv")
    expect rows == replaced_header + """
      wall,100.0000,190.0000,50.0100,top course,1,6,15
      stair,95.0000,200.0000,50.0100,,1,10,13

      """

    expect run_command("site grid 1.01").exit_code == 0
    expect run_command("site export lost").exit_code == 0
    expect scenarios.read_file("lost/replaced.csv") == replaced_header

    expect run_command("site grid ground").exit_code == 0
    expect run_command("site export back").exit_code == 0
    expect scenarios.read_file("back/replaced.csv") == rows
  })
}
