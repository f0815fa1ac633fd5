// What the journal keeps: through faults, and from one version of the program to the next.
import server/scenarios { CommandResult, check_all_or_nothing, run_command }
import ./site { check_a_and_b, record_lines, with_empty_disk, with_job }

// An earlier version recorded this job, and exported these lists. Its markers disagree once, and
// three of its names differ only in how they're encoded.
const earlier_job: [u8] = embed "../samples/earlier_job.journal"

const numbered_note: [u8] = embed "../samples/numbered_note.journal"

test "whatever fails, a new job is whole or isn't there" with scenarios {
  with_empty_disk(() => check_all_or_nothing("site init", reads: ["site status"]))
}

test "whatever fails, a sighting that was acknowledged is kept, and the job can go on"
    with scenarios {
  with_job(() => {
    before = scenarios.read_file_bytes("site/journal") else panic("there's a journal")
    replies = simulate(() => record_lines(check_a_and_b + "point stair 270 90 5 1.5\n")).stdout
    expect record_lines(check_a_and_b).exit_code == 0
    scenarios.power_loss()

    expect scenarios.read_file_bytes("site/journal") is some(after) and after.starts_with(before)
    survey = run_command("site status").stdout
    has_stair = survey.contains("2 confirmed, 0 awaiting a check, 0 to measure again")
    expect has_stair or survey.contains("1 confirmed, 0 awaiting a check, 0 to measure again")
    if replies.contains("stair is awaiting a check") { expect has_stair }
  })
}

test "an existing job opens with the same points in the same places" with scenarios {
  with_empty_disk(() => {
    scenarios.write_file("site/journal", earlier_job)
    expect run_command("site export out")
      == CommandResult { stdout: "3 confirmed, 1 to measure again\n" }
    expect scenarios.read_file("out/confirmed.csv") == """
      point,east,north,height,note,setup,record
      andén,100.0000,190.0000,50.0050,peña,1,11
      and\\xE9n,101.7365,190.1519,50.0050,,1,12
      "\u{feff}andén","103.4202","190.6031","50.0050","","1","13"

      """
    expect scenarios.read_file("out/remeasure.csv")
      == "point,reason,note,record\nstair,the check after it failed,,7\n"
  })
}

test "a point that was saved with a number at the start of its note stays on the map"
    with scenarios {
  with_empty_disk(() => {
    scenarios.write_file("old/journal", numbered_note)
    expect run_command("old export out")
      == CommandResult { stdout: "1 confirmed, 0 to measure again\n" }
    expect scenarios.read_file("out/confirmed.csv") is some(rows)
      and rows.ends_with("\nwall,100.0000,190.0000,50.0000,3 courses,1,6\n")
  })
}
