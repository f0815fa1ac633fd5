// Starts recorders on a job and on each kind of copy of it, and has them take turns in any order,
// with commands from another terminal in between.
import file_details
import io
import server/scenarios {
  CommandResult, HostProcess, becomes_true, main_host, run_command, start_command,
}
import ./site { record_lines, with_job, with_new_job }

type Route = same_folder | restored | hard_link | true_copy
type Step = start(Route) | sight(recorder: u8) | bad_line(recorder: u8) | correct | grid
type Steps = List<Step> where it.size <= 8

// Returns the folder to start a recorder on. `spare` is a name that's still free.
fn copy_site(route: Route, spare: Str) -> Text {
  if route is :same_folder { return "site" }
  if route is :restored { io.rename("site", "./{spare}") }
  (from, to): (Str, Str) = if route is :restored { (spare, "site") } else { ("site", spare) }
  io.make_folders("./{to}")
  if route is :hard_link {
    file_details.make_hard_link("./{from}/journal", "./{to}/journal")
  } else {
    io.copy_file("./{from}/journal", "./{to}/journal")
  }

  to
}

// `scenarios.read_file` knows a hard-linked file by only one of its names.
fn journal_of(folder: Str) -> List<u8> {
  main_host().run_function(() => io.read("./{folder}/journal") catch e { panic("it's there: {e}") })
}

data Recorder { process: HostProcess, folder: Text }

// Journals are numbered, and a journal is its latest recorder's alone.
type Camp {
  recorders: List<Recorder> = [],
  journal_in: Map<Text, Int> = Map.of_pairs([("site", 0)]),
  latest_on: Map<Int, HostProcess> = Map(),
}

// Waits until the recorder has printed more than it had, or has stopped.
fn await_answer(process: HostProcess, printed: Size) {
  expect becomes_true(1s, () => printed_by(process) > printed or process.exit_code() is not none)
}

fn printed_by(process: HostProcess) -> Size { process.stdout().size + process.stderr().size }

fn Camp.start(edit self, route: Route, step_number: Int) {
  folder = main_host().run_function(() => {
    copy_site(route, "copy{step_number}") catch e { panic("a job can be copied: {e}") }
  })

  original = @journal_in["site"]
  journal = if route is :restored | :true_copy { step_number } else { original }
  @journal_in[folder] = journal
  if @latest_on.get(original) is some(latest) { @latest_on[journal] = latest }

  process = start_command("{folder} record")
  await_answer(process, 0)
  if process.stdout().starts_with("saved ") {
    @recorders.push(Recorder { process, folder })
    @latest_on[journal] = process
  } else {
    expect route is not :true_copy and process.wait_for_exit(1s) == 1
    expect process.stderr() == "survey: another recorder is running on this job\n"
  }
}

fn Camp.enter(self, pick: u8, line: Str, is_allowed: Bool) {
  Recorder { process, folder } = @recorders[Int(pick) % @recorders.size]
  if process.exit_code() is not none { return }

  before = journal_of(folder)
  printed = printed_by(process)
  process.type_text(line)
  await_answer(process, printed)
  is_latest = @latest_on[@journal_in[folder]] == process
  was_saved = journal_of(folder) != before
  expect was_saved == (is_latest and is_allowed)
  expect process.wait_for_exit(1s) == if is_latest { none } else { some(3) }
}

fn play(steps: [Step]) {
  with_new_job(() => {
    var camp = Camp {}
    camp.start(:same_folder, 0)
    camp.enter(0, "marker A 100 230 50\n", true)
    for index, step in steps {
      match step {
        :start(route) => camp.start(route, index + 1)
        :sight(pick) => camp.enter(pick, "point P{index} 180 90 10 1.5\n", true)
        :bad_line(pick) => camp.enter(pick, "stayed\n", false)
        :correct => expect run_command("site correct A 100 230 51").exit_code == 0
        :grid => expect run_command("site grid 1").exit_code == 0
      }
    }

    for recorder in camp.recorders {
      recorder.process.close_input()
      _ = recorder.process.wait_for_exit(1s)
    }
  })
}

test "only the recorder that started last on a journal saves to it, and nothing else stops one" (
  steps: Steps,
) with scenarios {
  play(steps)
}

test "so it is for a second recorder by each route, whatever the first is given next"
    with scenarios {
  next: Step = each(:sight(0), :bad_line(0), :sight(1), :correct, :grid)
  play([:start(each(Route.all)), next, :sight(0), :sight(1)])
}

test "each line is answered as it arrives, and a second recorder is kept out" with scenarios {
  with_job(() => {
    first = start_command("site record")
    first.type_text("check A 0 90 30 1.5\n")
    expect becomes_true(1s, () => first.stdout().contains("saved 8: A fits"))
    expect record_lines("moved\n")
      == CommandResult { exit_code: 1, stderr: "survey: another recorder is running on this job\n" }

    first.signal(:kill)
    _ = first.wait_for_exit(1s)
    expect record_lines("").stdout.starts_with("saved 9: 1 point awaiting a check.")
  })
}
