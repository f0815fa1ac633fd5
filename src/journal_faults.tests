// Runs one recorder after another on a disk that fails, with kills and power cuts in any order.
// A simulation mostly tries one fault at a time, and these losses take three or more.
import system { FakeDisk }
import ./events { Event, Sighting }
import ./field { first_stand, wall }
import ./journal

// A failed sync loses whole blocks of 4,096 bytes, and a power cut tears a write into pieces
// of 512. So the size of a note decides what a record can lose.
type NoteSize = Int where 0 <= it <= 4500

// The writes, syncs and other changes that a run makes, counted from 0.
type Change = Int where 0 <= it <= 8

data Run { note_size: NoteSize, failing: Change? = none, killed_before: Change? = none }

type Step = run(Run) | power_cut(seed: u8) | drop_cache

type Site { disk: FakeDisk, attempts: Size = 0, acknowledged: List<Event> = [] }

fn Site.new() -> Site {
  var disk = FakeDisk.new()
  with Fs, Disk, FileInfo, FileControl = edit disk { journal.create("site", 0.02) }
  Site { disk }
}

// Starts the program, and records two points. Returns true if both were saved.
fn Site.run(edit self, run: Run) -> Bool {
  @disk.failing_changes = if run.failing is some(change) { [change] } else { [] }
  @disk.snapshot_at = run.killed_before else -1
  var saved = 0
  with Fs, Disk, FileInfo, FileControl = edit @disk {
    var opened = journal.open("site")
    for note in ["x".repeat(run.note_size), ""] {
      @attempts += 1
      event = Event.point(Sighting { name: "P{@attempts}", reading: first_stand.read(wall), note })
      _ = opened.record(event) catch _ { break }
      if Disk.has_snapshot() { break }
      @acknowledged.push(event)
      saved += 1
    }
  }

  @disk = @disk.at_snapshot()
  saved == 2
}

fn play(steps: [Step], garbles_torn_writes: Bool = false) {
  var site = Site.new()
  site.disk.garbles_torn_writes = garbles_torn_writes
  for step in steps {
    match step {
      :run(run) => _ = site.run(run)
      :power_cut(seed) => site.disk.restart(Int(seed))
      :drop_cache => site.disk.drop_cache()
    }
  }

  expect site.run(Run { note_size: 0 })
  site.disk.restart(0)
  with Fs, Disk, FileInfo, FileControl = edit site.disk {
    kept = journal.open("site").job.events
    expect kept.filter(event => site.acknowledged.has(event)) == site.acknowledged
  }
}

// A new job's first change is its first record's write, and its second is the sync. This fails that
// sync, and kills the program before it can cut the record off.
fn killed_after_failed_sync(note_size: NoteSize) -> Step {
  :run(Run { note_size, failing: 1, killed_before: 1 })
}

test "what's saved after a failed sync and a kill survives a power cut" {
  play([killed_after_failed_sync(each(0, 4000, 4500))])
}

test "so it does wherever the record that wasn't synced ends, around the end of a block" {
  var site = Site.new()
  _ = site.run(Run { note_size: 0, killed_before: 1 })
  room = 4096 - site.disk.files["site/journal"].size
  play([killed_after_failed_sync(room + each(-4..=4))])
}

test "the next run may meet faults too, and leaves no gap behind that record" {
  note_size: NoteSize = each(500, 4000)
  change: Change = each(0..6)
  play(
    [
      each(killed_after_failed_sync(note_size), :run(Run { note_size, killed_before: 1 })),
      :run(Run { note_size: 0, failing: each(none, change), killed_before: change }),
    ] + each([], [Step.power_cut(u8(each(0..10)))])
  )
}

test "a sync that succeeds doesn't save a record whose sync failed, but the seal does" {
  var site = Site.new()
  _ = site.run(Run { note_size: 500, failing: 1, killed_before: 1 })
  expect site.disk.has_lost_writes()

  _ = site.run(Run { note_size: 0, killed_before: 2 })  // It gets as far as the seal's sync.
  site.disk.restart(0)
  with Fs, Disk, FileInfo, FileControl = edit site.disk {
    expect journal.open("site").job.events is [:point(Sighting { name: "P1", .. })]
  }
}

test "whatever faults follow one another, what was saved is kept, and the job can go on" (
  steps: List<Step>,
  garbles_torn_writes: Bool,
) {
  play(steps, garbles_torn_writes)
}
