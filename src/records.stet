// The journal's format. Each line is a CRC-32 in hex, a space and some JSON. The first line is the
// header, and the others are events, numbered from 1.
//
// A power cut can leave part of a line at the end. It's never removed, but is closed off so that it
// can't be read as a record. The numbers tell such a line from a record that has been damaged
// since.
//
// A line that begins with a space is part of a seal. It's blank, or is a spare copy of a record.
import crc
import json { Json }
import ./events { Event }
import ./geometry { Tolerance }

data Header { tolerance: Tolerance }
Header is Json { is_saved = true }

pub data Record { number: Size, time: Moment, event: Event }
pub Record is Json { is_saved = true }

// This ends a torn line. The mark spoils the checksum of one that only lacks its newline, which was
// never acknowledged and has already been passed over.
const torn_line_ending = "!\n"

// A record's JSON begins like this. A name or a note can't, since its quotes are escaped.
const record_start = `{"number":`

// A disk saves a file in blocks of this size.
const block_size = 4096

pub fn header_line(tolerance: Tolerance) -> Text {
  with_checksum(json.encode(Header { tolerance }))
}

// The bytes are one whole line, which has all of the record and the right checksum.
pub spec fn is_line_of(line: [u8], record: Record) -> Bool {
  line.find('\n') == line.size - 1 and has_record(line[..line.size - 1], record)
}

spec fn has_record(text: [u8], record: Record) -> Bool {
  text.size > 9
    and text[..8] == checksum(text[9..]).bytes
    and text[8] == ' '
    and json.spells(text[9..], record)
}

pub fn record_line(record: Record) -> Text {
  claim is_line_of(result, record)

  with_checksum(json.encode(record))
}

fn checksum(body: [u8]) -> Text {
  claim result.size == 8 and every byte in result.bytes { byte is '0'..='9' | 'a'..='f' }

  Int(crc.crc32(0, body)).hex(8)
}

fn with_checksum(body: Str) -> Text { "{checksum(body)} {body}\n" }

fn checked_body(line: [u8]) -> [u8]? {
  (sum, some(body)) = line.cut(' ') else return none
  if sum == checksum(body).bytes { body } else { none }
}

pub type Damage = no_header | unknown_record(line: Size) | missing_record(number: Size, line: Size)

pub Damage is Shown {
  fn text(self) -> LogLine {
    match self {
      :no_header => "the journal doesn't begin with a header"
      :unknown_record(line) => "line {line} of the journal isn't one that this version can read"
      :missing_record(number, line) =>
        "record {number} of the journal is damaged or missing, before line {line}"
    }
  }
}

// How far a journal has been read. `end` is where its last whole line ends.
pub type Cursor {
  pub readonly tolerance: Tolerance,
  pub readonly end: Size,
  pub readonly record_count: Size = 0,
  checksum: u32,  // of all that's before `end`
  line_count: Size = 1,
  skipped_lines: List<Size> = [],
  has_torn_end: Bool = false,
  last_record: List<u8> = [],  // its line, with no newline
  last_record_start: Size,
}

// Reads the header at the start of a journal.
pub fn Cursor.new(contents: [u8]) -> Cursor fails Damage {
  line_end = contents.find('\n') else fail Damage.no_header
  body = checked_body(contents[..line_end]) else fail Damage.no_header
  header = json.decode_saved<Header>(body) catch _ { fail Damage.unknown_record(1) }
  end = line_end + 1
  Cursor {
    tolerance: header.tolerance,
    end,
    checksum: crc.crc32(0, contents[..end]),
    last_record_start: end,
  }
}

// Returns the events in `rest`, which is all of the journal from `end` on.
pub fn Cursor.read_on(edit self, rest: [u8]) -> List<Event> fails Damage {
  claim if succeeds { @record_count == old @record_count + result.size }
  claim if succeeds and rest.last() == '\n' { @end == old @end + rest.size }

  // The next record is read back as just the event that was saved.
  claim every record: Record {
    if is_line_of(rest, record) and record.number == old @record_count + 1 {
      succeeds and result == [record.event]
    }
  }

  var events = List<Event>(), unread = rest
  while unread.cut('\n') is (line, some(following)) {
    invariant every record: Record {
      if is_line_of(rest, record) and record.number == old @record_count + 1 {
        (unread == rest and events.is_empty() and @record_count == old @record_count)
          or (unread.is_empty() and events == [record.event])
      }
    }

    if @read_line(line) is some(event) { events.push(event) }
    @end += line.size + 1
    unread = following
  }

  if shows_a_gap(unread, @record_count + 1) {
    fail Damage.missing_record(@record_count + 1, @line_count + 1)
  }

  @checksum = crc.crc32(@checksum, rest[..rest.size - unread.size])
  @has_torn_end = not unread.is_empty()
  events
}

fn Cursor.read_line(edit self, line: [u8]) -> Event? fails Damage {
  claim if succeeds {
    @record_count == old @record_count + if result is none { 0 } else { 1 }
  }

  claim every record: Record {
    if has_record(line, record) and record.number == old @record_count + 1 {
      succeeds and result == record.event
    }
  }

  @line_count += 1
  is_in_seal = line.starts_with(" ")
  text = line.trim_start()
  if is_in_seal and (text.is_empty() or text == @last_record) { return none }

  expected = @record_count + 1
  if checked_body(text) is some(body) {
    record = json.decode_saved<Record>(body) catch _ { fail Damage.unknown_record(@line_count) }
    if record.number > expected { fail Damage.missing_record(expected, @line_count) }
    if record.number == expected {
      @record_count = expected
      @last_record.clear()
      @last_record.extend(text)
      if not is_in_seal { @last_record_start = @end }
      return record.event
    }
  }

  if shows_a_gap(text, expected) { fail Damage.missing_record(expected, @line_count) }

  // This is a torn line, or a stale copy of an earlier one that a power cut has left.
  @skipped_lines.push(@line_count)
  none
}

// A record is only begun once the one before it is on the disk. So even a scrap of a later record
// shows that the expected one was saved, and wasn't torn by a crash.
fn shows_a_gap(unreadable: [u8], expected: Int) -> Bool {
  (_, some(starts)) = unreadable.cut_bytes(record_start) else return false
  starts.split_bytes(record_start).any(start => {
    start.cut_bytes(`,"time"`) is (digits, some(_))
      and digits.parse_digits(10) is some(number)
      and number > expected
  })
}

// Returns what to add and sync before building on a journal that another run wrote last.
//
// That run may have been killed before its last record was synced, or just after the sync failed.
// The record still reads back, but a power cut could take it and leave a gap in the numbers. If it
// lies within a block that was on the disk already, any further write to that block saves it. But a
// new block whose sync failed is lost for good, with all that's added to it. So if the record may
// have reached one, the seal fills that up, and repeats the record in the next.
pub fn Cursor.seal(self, torn_end: [u8]) -> List<u8> {
  claim result.last() == '\n'  // So the next record begins a line.

  closing = if torn_end.is_empty() { "" } else { torn_line_ending }
  size = @end + torn_end.size
  if size < @last_record_start.round_up(block_size) { return concat([closing, " \n"]) }

  padding = " ".repeat(block_size - (size + closing.size) % block_size)
  concat([closing, padding, "\n ", @last_record, "\n"])
}

// Returns true if a journal with these contents still begins with all that has been read.
pub fn Cursor.is_in(self, contents: [u8]) -> Bool {
  contents.size >= @end and crc.crc32(0, contents[..@end]) == @checksum
}

// Returns the numbers of the lines that were passed over, counting from 1.
pub fn Cursor.unreadable_lines(self) -> List<Size> {
  if @has_torn_end { @skipped_lines + [@line_count + 1] } else { @skipped_lines }
}
