// The session in the field: it reads lines, saves each one, and then answers it.
import io
import system
import ./events { Event }
import ./job { Refusal }
import ./journal { Journal }
import ./lines { Mistake }
import ./messages

// Runs until the input ends, and returns how many lines weren't saved. It stops at once if the disk
// fails, since the sighting that's lost might be the one that shows a move.
pub fn run(edit journal: Journal) -> Size {
  // Nothing watched the instrument while no recorder ran, whether or not the last one ended
  // cleanly.
  record_and_reply(edit journal, :restart)

  var input = io.stdin(), line_number = 0, unsaved: Size = 0
  loop {
    start = input.position()
    line = input.read_until('\n') else break
    line_number += 1
    is_whole = input.position() > start + line.size
    if handle_line(edit journal, line, is_whole) is some(reason) {
      Log.line("line {line_number} wasn't saved: {system.unquoted_line(reason)}")
      unsaved += 1
    }
  }

  for sentence in messages.awaiting(journal.job.survey) { io.write_stdout("{sentence}\n") }
  unsaved
}

// Returns the reason if the line is turned down.
fn handle_line(edit journal: Journal, line: [u8], is_whole: Bool) -> Text? {
  match lines.parse(line) catch mistake { return mistake.text } {
    :nothing => {}
    :help => io.write_stdout("{lines.help}\n")
    :record(event) => {
      // A cable that's pulled out can turn a target height of 1.55 into 1.5.
      if not is_whole { return Mistake.cut_off.text }
      record_and_reply(edit journal, event) catch Refusal(refusal) { return refusal.text() }
    }
  }

  none
}

pub fn record_and_reply(edit journal: Journal, event: Event) {
  // Nothing is called saved until it's on the disk.
  claim before io.write_stdout(_) { Journal.record(_, event) returned _ }

  outcome = journal.record(event)
  job = journal.job
  io.write_stdout("saved {job.survey.event_count}: {messages.reply(outcome, job)}\n")
}
