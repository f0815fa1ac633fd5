// What the journal keeps: through faults, and from one version of the program to the next.
import server/scenarios { CommandResult, check_all_or_nothing, run_command }
import ./site { check_a_and_b, record_lines, with_empty_disk, with_job }

// An earlier version recorded this job, and exported these lists. Its markers disagree once, and
// three of its names differ only in how they're encoded.
const earlier_job: [u8] = embed "../samples/earlier_job.journal"

const numbered_note: [u8] = embed "../samples/numbered_note.journal"

test "whatever fails, a new job is whole or isn't there" with scenarios {
  with_empty_disk(() => check_all_or_nothing("site init", reads: ["site status"]))
}

test "whatever fails, a sighting that was acknowledged is kept, and the job can go on"
    with scenarios {
  with_job(() => {
    before = scenarios.read_file_bytes("site/journal") else panic("there's a journal")
    replies = simulate(() => record_lines(check_a_and_b + "point stair 270 90 5 1.5\n")).stdout
    expect record_lines(check_a_and_b).exit_code == 0
    scenarios.power_loss()

    expect scenarios.read_file_bytes("site/journal") is some(after) and after.starts_with(before)
    survey = run_command("site status").stdout
    has_stair = survey.contains("2 confirmed, 0 awaiting a check, 0 to measure again")
    expect has_stair or survey.contains("1 confirmed, 0 awaiting a check, 0 to measure again")
    if replies.contains("stair is awaiting a check") { expect has_stair }
  })
}

test "an existing job opens with the same points in the same places" with scenarios {
  with_empty_disk(() => {
    scenarios.write_file("site/journal", earlier_job)
    expect run_command("site export out")
      == CommandResult { stdout: "3 confirmed, 1 to measure again\n" }
    expect scenarios.read_file("out/confirmed.csv") == """
      point,east,north,height,note,setup,record
      andén,100.0000,190.0000,50.0050,peña,1,11
      and\\xE9n,101.7365,190.1519,50.0050,,1,12
      "\u{feff}andén","103.4202","190.6031","50.0050","","1","13"

      """
    expect scenarios.read_file("out/remeasure.csv")
      == "point,reason,note,record\nstair,the check after it failed,,7\n"
  })
}

test "a point that was saved with a number at the start of its note stays on the map"
    with scenarios {
  with_empty_disk(() => {
    scenarios.write_file("old/journal", numbered_note)
    expect run_command("old export out")
      == CommandResult { stdout: "1 confirmed, 0 to measure again\n" }
    expect scenarios.read_file("out/confirmed.csv") is some(rows)
      and rows.ends_with("\nwall,100.0000,190.0000,50.0000,3 courses,1,6\n")
  })
}

test "a job whose last record was cut short opens without it, and warns of that" with scenarios {
  with_empty_disk(() => {
    scenarios.write_file("torn/journal", numbered_note[..numbered_note.size - 40])
    expect run_command("torn status") == CommandResult {
      stdout: """
        Tolerance: 20.0 mm
        Grid: ground
        Marker A: E 100.0000 N 230.0000 H 50.0000
        Marker B: E 140.0000 N 200.0000 H 50.0000
        Setup 1: E 100.0000 N 200.0000 H 51.5000, from A B
        Points: 0 confirmed, 1 awaiting a check, 0 to measure again

        """,
      stderr: "survey: line 9 of the journal was cut short or damaged, and isn't used\n",
    }
  })
}

test "a job with a damaged record isn't exported" with scenarios {
  with_empty_disk(() => {
    scenarios.write_file("spoiled/journal", numbered_note.replace("230.0000", "231.0000"))
    result = run_command("spoiled export monday")
    expect result is CommandResult { exit_code: 3, stdout: "", .. }
      and result.stderr.contains("damaged")
    expect scenarios.read_file("monday/confirmed.csv") is none
  })
}
