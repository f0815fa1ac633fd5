// Using a point's name again, and the list of replaced points.
import server/scenarios { run_command }
import ./site { check_a_and_b, record_lines, wall, with_job }

const replaced_header = "point,east,north,height,note,setup,record,replaced_by\n"

test "a confirmed point whose name is used again stays in the export, and the operator is told"
    with scenarios {
  with_job(() => {
    _ = record_lines(check_a_and_b)
    next_day = check_a_and_b + "point wall 270 90 5 1.5 stair\n" + check_a_and_b
    replies = record_lines(next_day).stdout.lines()
    expect run_command("site export out").stdout == "1 confirmed, 0 to measure again\n"
    expect scenarios.read_file("out/replaced.csv")
      == replaced_header + "wall,100.0000,190.0000,50.0000,top course,1,6,13\n"
    expect scenarios.read_file("out/confirmed.csv") is some(rows)
      and rows.lines()[1..] == ["wall,95.0000,200.0000,50.0000,stair,1,13"]
    expect replies[3]
      == "saved 13: wall is awaiting a check. This supersedes record 6, which was confirmed."
  })
}

test "replaced points are listed in record order, and follow corrections and grids" with scenarios {
  with_job(() => {
    expect run_command("site export first").exit_code == 0
    expect scenarios.read_file("first/replaced.csv") == replaced_header

    // The stair is replaced before the wall, and then once more while it's only waiting.
    stair = "point stair 270 90 5 1.5\n"
    _ = record_lines(check_a_and_b + stair + check_a_and_b + stair + stair + wall)
    expect run_command("site correct B 140 200 50.02").stdout == "saved 16: Recalculated 1 setup.\n"
    expect run_command("site export raised").stdout == "0 confirmed, 2 to measure again\n"
    rows = scenarios.read_file("raised/replaced.csv")
    expect rows == replaced_header + """
      wall,100.0000,190.0000,50.0100,top course,1,6,15
      stair,95.0000,200.0000,50.0100,,1,10,13

      """

    expect run_command("site grid 1.01").exit_code == 0
    expect run_command("site export lost").exit_code == 0
    expect scenarios.read_file("lost/replaced.csv") == replaced_header

    expect run_command("site grid ground").exit_code == 0
    expect run_command("site export back").exit_code == 0
    expect scenarios.read_file("back/replaced.csv") == rows
  })
}
