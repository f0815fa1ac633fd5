import system { FakeDisk }
import ./field { first_stand, marker_a, marker_at, site_markers, wall }
import ./job { Refusal }

with Fs, Disk, FileInfo, FileControl = FakeDisk.new()

fn new_journal() -> Journal {
  create("site", 0.02)
  var journal = open("site")
  for event in site_markers() { _ = journal.record(event) }
  journal
}

test "a job is created once, and has to exist to be opened" {
  expect open("site") fails JournalError.no_job
  _ = new_journal()
  expect create("site", 0.05) fails JournalError.job_exists
  expect open("site").job == Job.new(0.02, site_markers())
}

test "two runs each see what the other has added" {
  var first = new_journal(), second = open("site")
  _ = first.record(:marker(marker_at("D", wall)))
  expect second.record(:marker(marker_at("D", marker_a))) fails Refusal.marker_exists
  _ = second.record(:correct(marker_at("D", marker_a)))
  _ = first.record(:moved)
  expect first.job == open("site").job and first.job.survey.marker_position("D") == marker_a
}

test "of two recorders that open a job at once, the one whose restart is saved last has it" {
  var first = new_journal(), second = open("site")
  _ = second.record(:restart)
  _ = first.record(:restart)
  saved = io.read("site/journal")
  for event in [Event.moved, :restart] { expect second.record(event) fails JournalError.taken_over }

  expect io.read("site/journal") == saved
  _ = first.record(:moved)
}

test "a torn end is kept, and the next record goes after it" {
  var journal = new_journal()
  Fs.files["site/journal"].extend("1234abcd \{\"number\":4,")
  before = io.read("site/journal")
  _ = journal.record(:restart)
  _ = journal.record(:moved)
  expect io.read("site/journal").starts_with(before)
  expect open("site").job.events == site_markers() + [Event.restart, :moved]
}

test "a run seals the journal only where another has written" {
  _ = new_journal()
  var second = open("site")
  for _ in 0..3 { _ = second.record(:moved) }
  expect io.read_text("site/journal").lines().map(line => line == " ")
    == [false, false, false, false, true, false, false, false]
}

test "an event that can't be saved doesn't change the job" {
  var journal = new_journal()
  Fs.free_bytes = 0
  expect journal.record(first_stand.point("wall", wall)) fails io.Error { reason: :full, .. }
  expect journal.job.events == site_markers() and open("site").job == journal.job
}

test "nothing is added to a journal that has been swapped for an older copy" {
  var journal = new_journal()
  backup = io.read("site/journal")
  _ = journal.record(:moved)
  io.save("site/journal", backup)
  expect journal.record(:restart) fails JournalError.rewritten
  expect io.read("site/journal") == backup
}

test "an event that was recorded survives a power cut, wherever the next one is cut off" {
  var journal = new_journal()
  Disk.power_loss_after = each(0..4)
  was_saved = (journal.record(:moved) is :moved(_)) catch _ { false }
  Disk.restart(each(0..10))

  var recovered = open("site")
  _ = recovered.record(:restart)
  events = open("site").job.events
  expect events == site_markers() + [Event.moved, :restart]
    or (not was_saved and events == site_markers() + [Event.restart])
}
