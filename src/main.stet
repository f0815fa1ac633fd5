// The command line, and the exit codes.
import cli
import error
import io
import system
import ./events { Marker, Name }
import ./export
import ./geometry { Coordinate, Tolerance }
import ./grids { Grid }
import ./job { Refusal }
import ./journal { Journal, JournalError }
import ./messages
import ./recorder
import ./records { Damage }

// Records survey points, and keeps them provisional until a check confirms them.
data Options {
  job: cli.File,  // the job's folder
  command: Command,
}

type Command =
  // start a job
  | init(Init)
  // read sightings from standard input
  | record
  // put a marker's coordinates right
  | correct(marker: Name, east: Coordinate, north: Coordinate, height: Coordinate)
  // put the whole job on a grid: ground, utm or a scale
  | grid(grid: Grid)
  // say where the job stands
  | status
  // write the lists of points to a new folder
  | export(folder: cli.File)

data Init {
  tolerance: Tolerance = 0.02,  // how closely checks have to agree
}

Options is cli.Cli { job as "JOB", command as "COMMAND" }
Init is cli.Cli { tolerance as "--tolerance METRES" }

// The journal is only ever made new or added to, and nothing else is written but a new export.
claim never uses files except [
  files.read,
  io.make_folders,
  io.save_new,
  io.lock,
  io.File.lock,
  io.open_appender,
  io.Appender.add,
  io.Appender.sync,
  io.Appender.into_bookmark,
  export.save,
]

// Only `Journal.record` adds to it, so the rules on that cover every command.
claim never uses io.Appender.add except [Journal.record]

// A run saves its restart before it takes any sighting, so none can lean on an earlier run's check.
claim before Journal.record(_, event) {
  event is :restart | :correct(_) | :grid(_)
    or any Journal.record(_, earlier) returned _ { earlier is :restart }
}

const refused: u8 = 1
const storage_failed: u8 = 3

fn open_job(folder: Path) -> Journal {
  opened = journal.open(folder)
  for line in opened.cursor.unreadable_lines() {
    Log.line("survey: line {line} of the journal was cut short or damaged, and isn't used")
  }

  opened
}

fn record(folder: Path) -> u8 {
  var opened = open_job(folder)

  // A job follows one instrument, so the sightings of two recorders mustn't mix. If one reaches the
  // journal through another folder, `Journal.record` stops the earlier of the two.
  _lock = io.lock("{folder}/", 0s) catch io.Error { reason: :busy, .. } {
    return report(refused, "another recorder is running on this job")
  }

  if recorder.run(edit opened) == 0 { 0 } else { refused }
}

fn export_lists(folder: Path, destination: Path) -> u8 {
  opened = open_job(folder)
  lists = export.save(opened.job.survey, destination) catch error.Error(e) {
    if e.code is "exists" | "busy" {
      return report(refused, "an export needs a folder that's new")
    }

    return report(storage_failed, e.operator_message())
  }

  io.write_stdout("{lists.confirmed.size} confirmed, {lists.remeasure.size} to measure again\n")
  0
}

fn run(options: Options) -> u8 {
  folder = options.job.path()
  match options.command {
    :init(init) => journal.create(folder, init.tolerance)
    :record => return record(folder)
    :correct(name, east, north, height) => {
      var opened = open_job(folder)
      recorder.record_and_reply(edit opened, :correct(Marker { name, east, north, height }))
    }
    :grid(grid) => {
      var opened = open_job(folder)
      recorder.record_and_reply(edit opened, :grid(grid))
    }
    :status => io.write_stdout(messages.status(open_job(folder).job.survey))
    :export(destination) => return export_lists(folder, destination.path())
  }

  0
}

fn report(exit_code: u8, message: Str) -> u8 {
  io.report(exit_code, "survey: {system.unquoted_line(message)}")
}

fn main() -> u8 {
  options = cli.read<Options>("survey") catch e { return cli.report(e) }
  run(options) catch e {
    match e {
      Refusal(refusal) => report(refused, refusal.text())
      JournalError(reason) => report(
        if reason is :rewritten | :taken_over { storage_failed } else { refused },
        reason.text,
      )
      Damage(damage) => report(storage_failed, "{damage}")
      io.Error(reason) => report(storage_failed, "{reason}")
    }
  }
}
