// A job on disk: one file that only ever grows. Several runs may share it, taking turns by its
// lock.
import io
import ./events { Event }
import ./geometry { Tolerance }
import ./job { Job, Outcome }
import ./records { Cursor, Record }

pub table JournalError | text: Str {
  no_job               | "there's no job in that folder, so start one with `init`"
  job_exists           | "there's already a job in that folder"
  rewritten            | "the journal was replaced or edited while it was in use"
  taken_over           | "another recorder has started on this journal, so the last line wasn't saved"
}

pub type Journal {
  path: Path,
  pub readonly cursor: Cursor,
  pub readonly job: Job,
  bookmark: io.Bookmark? = none,
  synced_size: Size,          // how much of the file this run knows to be on the disk
  own_restart: Size? = none,  // the record that this run began with, if it's a recorder
}

fn journal_path(folder: Path) -> Path { "{folder}/journal" }

pub fn create(folder: Path, tolerance: Tolerance) {
  io.make_folders(folder)
  io.save_new(
    journal_path(folder),
    records.header_line(tolerance),
  ) catch io.Error { reason: :exists, .. } {
    fail JournalError.job_exists
  }
}

// This only reads, so it works on a full or read-only disk.
pub fn open(folder: Path) -> Journal {
  path = journal_path(folder)
  contents = read_between_turns(path) catch io.Error { reason: :missing, .. } {
    fail JournalError.no_job
  }

  var cursor = Cursor.new(contents)
  header_size = cursor.end
  job = Job.new(cursor.tolerance, cursor.read_on(contents[header_size..]))
  Journal { path, cursor, job, synced_size: header_size }
}

// Without the lock, this could see a record that its writer then fails to save.
fn read_between_turns(path: Path) -> List<u8> {
  file = io.open(path)
  file.lock(shared: true)
  file.read_all()
}

// Saves the event so that it survives a power cut, and only then lets it change the job.
pub fn Journal.record(edit self, event: Event) -> Outcome {
  claim if succeeds { io.Appender.add returned _ and io.Appender.sync returned _ }
  claim after io.Appender.add(_, _) returned _ { io.Appender.sync called }

  // What was synced is the job's own journal, and it ends with a line that has this very event,
  // under the next number.
  claim if succeeds {
    any io.Appender.sync(log) returned _ {
      log.file.name == @path.display()
        and log.synced_size == log.size
        and any records.record_line(record) returned line {
          record.event == event
            and record.number == @cursor.record_count
            and records.is_line_of(line, record)
            and log.added.ends_with(line)
        }
    }
  }

  claim if succeeds { @job.events.last() == event }

  // A run that has saved a restart saves nothing after another run's, so two recorders never mix.
  claim @own_restart
    == if succeeds and event is :restart { some(@job.events.size) } else { old @own_restart }
  claim if succeeds and old @own_restart is some(own) {
    every index in own..@job.events.size - 1 { @job.events[index] is not :restart }
  }

  // Nothing but a seal is added after bytes that this run hasn't synced.
  claim before io.Appender.add(log, data) {
    log.size == old @synced_size
      or (io.Appender.sync returned _ and log.synced_size == log.size)
      or any Cursor.seal(_, _) returned seal { data == seal }
  }

  var log = io.open_appender(@path, @bookmark.take())
  torn_end = @catch_up(log)
  if @own_restart is some(own) and own != @job.survey.last_restart { fail JournalError.taken_over }
  if @job.refusal(event) is some(refusal) { fail refusal }

  // The seal has a sync of its own, so that only the last record can ever be in doubt.
  if log.size != @synced_size {
    seal = @cursor.seal(torn_end)
    log.add(seal)
    log.sync()
    _ = @cursor.read_on(torn_end + seal)
  }

  line = records.record_line(Record { number: @cursor.record_count + 1, time: Clock.now(), event })
  log.add(line)
  log.sync()
  @synced_size = log.size
  @bookmark = log.into_bookmark()

  _ = @cursor.read_on(line)
  outcome = @job.add(event)
  if event is :restart { @own_restart = @job.survey.last_restart }
  outcome
}

// Takes in what other runs have added, and returns any torn line that's at the end.
fn Journal.catch_up(edit self, log: io.Appender) -> List<u8> {
  if log.change is :other and not @cursor.is_in(log.file.read_all()) { fail JournalError.rewritten }

  start = @cursor.end
  var rest = List<u8>()
  log.file.read_with(at: start, piece => rest.extend(piece))
  for event in @cursor.read_on(rest) { _ = @job.add(event) }
  rest.split_off(@cursor.end - start)
}
