// The command line as a whole, on a simulated machine. The other tests that run the real main are
// in end_to_end/, which has a file for each subject.
import server/scenarios { CommandResult, check_concurrent, run_command }
import ./end_to_end/site { record_lines, with_job, with_traverse }

test "the exit codes" with scenarios {
  with_job(() => {
    expect run_command("site init")
      == CommandResult { exit_code: 1, stderr: "survey: there's already a job in that folder\n" }
    expect run_command("elsewhere record").exit_code == 1
    expect run_command("elsewhere init --tolerance 0").exit_code == 2

    saved = scenarios.read_file("site/journal") else panic("there's a journal")
    scenarios.write_file("site/journal", saved.replace("230", "231"))
    expect record_lines("") == CommandResult {
      exit_code: 3,
      stderr: "survey: record 2 of the journal is damaged or missing, before line 4\n",
    }
  })
}

table Concurrent | arguments: Str {
  correct_a      | "site correct A 100 230 50.01"
  correct_b      | "site correct B 140 200 50.02"
  grid           | "site grid 1.0002"
  record         | "site record"
  status         | "site status"
  export         | "site export out"
}

test "two commands at once act as if one ran after the other" with scenarios {
  set_time_limit(120s)
  first = each(Concurrent.all)
  second = each(Concurrent.all)
  busy: List<Text> = ["another recorder"]
  with_traverse(() => {
    check_concurrent(first.arguments, second.arguments, reads: ["site status"], busy: busy)
  })
}
