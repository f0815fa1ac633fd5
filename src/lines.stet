// Reads the lines that an operator types, or that an instrument's adapter sends.
import ./events { Event, Marker, Name, Note, Sighting }
import ./geometry { Angle, Coordinate, Distance, Metres, Reading, TargetHeight }
import ./grids { Grid }

pub const help = """
    marker NAME EAST NORTH HEIGHT     enter a known marker
    check MARKER READING [NOTE]       sight a marker
    point NAME READING [NOTE]         measure a point
    moved                             say that you've moved the tripod
    stayed                            take back `moved`, if you haven't touched the tripod
    promote POINT                     make a confirmed point a marker
    correct MARKER EAST NORTH HEIGHT  put a marker's coordinates right
    grid GRID                         put the whole job on a grid: ground, utm or a scale
    A READING is HORIZONTAL ZENITH DISTANCE TARGET_HEIGHT, in degrees and metres.
    """

const byte_order_mark = "\u{feff}"

pub table Mistake   | text: Str {
  cut_off           | "the input ended in the middle of the line"
  run_together      | "there's a line break inside it, and only a newline ends a line"
  unknown_form      | "that isn't one of the forms that `help` lists"
  bad_name          | "a name can't have control characters"
  bad_note          | "a note can't have control characters"
  number_in_note    | "a point's note can't begin with a number, so look for a stray space"
  bad_coordinate    | "a coordinate is up to a billion metres either way, with at most 4 decimals"
  bad_angle         | "an angle is from 0 to 360 degrees, written as 12.5125 or 12:30:45"
  bad_distance      | "a distance is over 0 and up to 100,000 metres, with at most 4 decimals"
  bad_target_height | "a target's height is up to 100 metres either way, with at most 4 decimals"
  bad_grid          | "a grid is {grids.choices}"
}

pub type Request = nothing | help | record(Event)

// Spells out each byte that isn't part of valid UTF-8, as in \xE9. That loses nothing, and needs no
// guess at the encoding.
fn decode(line: [u8]) -> Text {
  var text = "", at = 0
  while at < line.size {
    if line.decode_char(at) is some((char, size)) {
      text.push_char(char)
      at += size
    } else {
      text.add("\\x{Int(line[at]).hex(2).upper_ascii()}")
      at += 1
    }
  }

  text
}

pub fn parse(line: [u8]) -> Request fails Mistake {
  // Files get joined, so any line may have been the first of one.
  text = decode(line.strip_prefix(byte_order_mark) else line)

  // Whatever follows a carriage return would otherwise pass for a note or a comment.
  if text.trim().bytes.any(byte => byte.is_space() and byte is not ' ' | '\t') {
    fail Mistake.run_together
  }

  if text.is_blank() or text.trim_start().starts_with("#") { return :nothing }

  words = text.words().list()
  match words {
    ["help"] => :help
    ["marker", name, east, north, height] =>
      :record(:marker(parse_marker(name, east, north, height)))
    ["correct", name, east, north, height] =>
      :record(:correct(parse_marker(name, east, north, height)))
    ["promote", name] => :record(:promote(parse_name(name)))
    ["check", ..] => :record(:check(parse_sighting(words[1..])))
    // A stray space pushes each later number along, and the last one into the note.
    ["point", _, _, _, _, _, note, ..] if is_number(note) => fail Mistake.number_in_note
    ["point", ..] => :record(:point(parse_sighting(words[1..])))
    ["grid", word] => :record(:grid(Grid.read(word) else fail Mistake.bad_grid))
    ["moved"] => :record(:moved)
    ["stayed"] => :record(:stayed)
    else => fail Mistake.unknown_form
  }
}

// Digits, with or without a sign or a decimal point.
fn is_number(word: Str) -> Bool {
  unsigned = word.strip_prefix("+") else word.trim_prefix("-")
  (whole, decimals) = unsigned.cut('.')
  digits = whole + (decimals else "")
  not digits.is_empty() and digits.bytes.all(byte => byte.is_digit())
}

fn parse_name(word: Str) -> Name { Name.of(word) else fail Mistake.bad_name }

fn parse_marker(name: Str, east: Str, north: Str, height: Str) -> Marker {
  Marker {
    name: parse_name(name),
    east: parse_coordinate(east) else fail Mistake.bad_coordinate,
    north: parse_coordinate(north) else fail Mistake.bad_coordinate,
    height: parse_coordinate(height) else fail Mistake.bad_coordinate,
  }
}

fn parse_sighting(words: [Str]) -> Sighting {
  [name, horizontal, zenith, distance, target_height, ..] = words else fail Mistake.unknown_form
  reading = Reading {
    horizontal: Angle.of(horizontal) else fail Mistake.bad_angle,
    zenith: Angle.of(zenith) else fail Mistake.bad_angle,
    distance: parse_distance(distance) else fail Mistake.bad_distance,
    target_height: parse_target_height(target_height) else fail Mistake.bad_target_height,
  }

  note = Note.of(words[5..].join(" ")) else fail Mistake.bad_note
  Sighting { name: parse_name(name), reading, note }
}

fn parse_coordinate(word: Str) -> Coordinate? { Coordinate.of(try Metres.read(word)) }

fn parse_distance(word: Str) -> Distance? { Distance.of(try Metres.read(word)) }

fn parse_target_height(word: Str) -> TargetHeight? { TargetHeight.of(try Metres.read(word)) }
