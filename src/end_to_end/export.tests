// The files that `export` writes. reused_names.tests has the tests of replaced.csv.
import server/scenarios { CommandResult, check_all_or_nothing, run_command }
import ./site { markers, record_lines, with_job, with_new_job, with_traverse }

test "an export has each point in one list, and follows a correction" with scenarios {
  with_traverse(() => {
    round = "check A 0 90 20 1.5\ncheck wall 180 90 20 1.5\n"
    _ = record_lines("point early 0 90 1 0 =1+1\n{round}point late 0 90 2 0 by the door, left\n")
    expect run_command("site correct B 140 200 50.02").exit_code == 0
    expect run_command("site export out").stdout == "2 confirmed, 2 to measure again\n"
    expect scenarios.read_file("out/confirmed.csv") == """
      point,east,north,height,note,setup,record
      wall,100.0000,190.0000,50.0100,top course,1,6
      stair,95.0000,210.0000,50.0050,,2,14

      """
    expect scenarios.read_file("out/remeasure.csv") == """
      point,reason,note,record
      "early","no check before it","'=1+1","18"
      late,no check after it yet,"by the door, left",21

      """
    expect scenarios.read_file("out/setups.csv") == """
      setup,east,north,height,zero_bearing,markers,scale
      1,100.0000,200.0000,51.5100,0.00000,A B,1.00000000
      2,100.0000,210.0000,51.5050,0.00000,A wall,1.00000000

      """
  })
}

test "a zero that's a hair west of north is exported as a bearing of 0" with scenarios {
  with_new_job(() => {
    _ = record_lines(markers + "check A 0:00:00.01 90 30 1.5\ncheck B 90:00:00.01 90 40 1.5\n")
    expect run_command("site export out").exit_code == 0
    expect scenarios.read_file("out/setups.csv") == """
      setup,east,north,height,zero_bearing,markers,scale
      1,100.0000,200.0000,51.5000,0.00000,A B,1.00000000

      """
  })
}

test "an export replaces nothing" with scenarios {
  with_job(() => {
    expect run_command("site export {each("site", "site/journal")}")
      == CommandResult { exit_code: 1, stderr: "survey: an export needs a folder that's new\n" }
  })
}

test "whatever fails, an export is whole or isn't there" with scenarios {
  with_traverse(() => check_all_or_nothing("site export out"))
}
