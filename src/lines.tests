test "each form of line" {
  marker = Marker { name: "A", east: -10, north: 8_500_000.1234, height: 3400.5 }
  expect parse("marker A -10 8500000.1234 3400.5") == :record(:marker(marker))
  expect parse("correct A -10 8500000.1234 3400.5") == :record(:correct(marker))

  reading = Reading { horizontal: "12:30:45", zenith: "91.50", distance: 20.5, target_height: 1.5 }
  expect parse(" check\tA 12:30:45 91.50 20.5 1.5\r")
    == :record(:check(Sighting { name: "A", reading }))
  expect parse("point andén-1 12:30:45 91.50 20.5 1.5 top of  wall #2")
    == :record(:point(Sighting { name: "andén-1", reading, note: "top of wall #2" }))

  expect parse("promote T1") == :record(:promote("T1"))
  expect parse("grid 0.99925") == :record(:grid(:fixed(0.99925)))
  expect parse("moved") == :record(:moved)
  expect parse("stayed") == :record(:stayed)
  expect parse("help") == :help
  expect parse(each("", " \r", "# Tuesday")) == :nothing
}

test "each mistake" {
  expect parse([0xff]) fails :unknown_form
  expect parse(
    each("restart", "moved 1", "point", "point P 1 90 10", "marker A 1 2", "grid", "grid 1 1")
  ) fails :unknown_form
  expect parse("stayed 1") fails :unknown_form
  expect parse("promote a\u{1b}b") fails :bad_name
  expect parse("point P 1 90 10 0 a\u{7}") fails :bad_note
  expect parse("marker A 1 2 {each("1,5", "0.00001", "1000000000.0001")}") fails :bad_coordinate
  expect parse(each("point P 361 90 10 0", "point P 1 -90 10 0")) fails :bad_angle
  expect parse("point P 1 90 {each("0", "-1", "100000.0001", "nan")} 0") fails :bad_distance
  expect parse("point P 1 90 10 150") fails :bad_target_height
  expect parse("grid 1.0101") fails :bad_grid
}

test "a damaged line is read or refused, and never panics" (position: u8, new_byte: u8) {
  var line = copy "point P1 12:30:45.5 91.50 20.5 1.5 wall".bytes
  line[Int(position) % line.size] = new_byte
  _ = parse(line) catch _ { return }
}

type Degrees = Decimal(2) where 0 <= it <= 360
type ShortDistance = Distance where it <= 100  // Such a one could pass for a target's height.

test "a stray space in a point's name or numbers never gives it another reading" (
  angles: (Degrees, Degrees),
  distance: ShortDistance,
  target_height: TargetHeight,
) {
  fields = "muro3 {angles.0} {angles.1} {distance} {target_height}"
  for note in ["", " top course"] {
    meant = parse("point {fields}{note}")
    for at, byte in fields.bytes {
      // The space is one key too many, or is hit in place of a decimal point.
      for rest in [fields[at..], fields[if byte == '.' { at + 1 } else { at }..]] {
        found = parse("point {fields[..at]} {rest}{note}") catch _ { continue }
        expect found == meant
      }
    }
  }
}

test "a point is refused just if its note's first word is a number, and a check never is" {
  keys: List<Text> = ["", "0", "7", ".", "+", "-", "#", "r"]
  word = each(keys) + each(keys) + each(keys) + each(keys)
  note = "{word} course 3".trim()
  if word.to_float() is none {
    expect note_of(note) == note
  } else {
    expect parse("point P 1 90 10 1.5 {note}") fails :number_in_note
  }

  expect parse("check A 1 90 10 1.5 {note}") is :record(:check(sighting)) and sighting.note == note
}

test "a number in the note is what's reported, whatever the space has done to the other fields" {
  expect parse(
    each(
      "point muro norte 180 90 10 1.5",
      "point muro 3 180 90 150 1.5",
      "point P 1 90 10 1.5 {"9".repeat(400)}",
    )
  ) fails :number_in_note
}

test "a note may begin with other words that have digits" {
  note = each("3rd course", "#3", "1e3", "1,5", "12:30", "3²")
  expect note_of(note) == note
}

test "lines that only a carriage return divides aren't taken for a note or a comment" {
  first = each("point P 1 90 10 1.5", "# Tuesday")
  expect parse("{first}\rmoved\rpoint Q 2 90 10 1.5\r") fails :run_together
}

test "no control character but a tab lets one line swallow another" {
  first = each("point P 1 90 10 1.5", "check A 1 90 10 1.5 by the gate", "moved", "promote P")
  between = Char(u8(each(0..32)))
  if between != '\t' {
    expect parse("{first}{each("", " ")}{between}point Q 2 90 10 1.5") fails
  }
}

type Accent = u8 where it >= 0xa0
type Unaccented = u8 where 0x20 <= it < 0x7f
type Letter = accent(Accent) | unaccented(Unaccented)

fn without_note(request: Request) -> Request {
  match request {
    :record(:point(sighting)) => :record(:point(Sighting { ..sighting, note: "" }))
    :record(:check(sighting)) => :record(:check(Sighting { ..sighting, note: "" }))
    else => request
  }
}

test "a sighting is the same whether its note is in UTF-8 or Latin-1" (note: List<Letter>) {
  command = each("point", "check")
  bare = "{command} C 180 90 30.5 1.5 "
  var in_latin_1 = copy bare.bytes, in_utf8 = copy bare
  for letter in note {
    byte: u8 = match letter {
      :accent(accent) => accent
      :unaccented(unaccented) => unaccented
    }

    in_latin_1.push(byte)
    in_utf8.push_char(Char(byte))
  }

  if command == "point" and in_utf8[bare.size..].words().first() is some(word) and is_number(word) {
    expect parse(in_utf8) fails :number_in_note
    expect parse(in_latin_1) fails :number_in_note
  } else {
    expect without_note(parse(in_utf8)) == parse(bare)
    expect without_note(parse(in_latin_1)) == parse(bare)
  }
}

type Outcome = read(Request) | refused(Mistake)

fn outcome_of(line: [u8]) -> Outcome {
  request = parse(line) catch mistake { return :refused(mistake) }
  :read(request)
}

// A slow model. A byte is part of valid UTF-8 if any stretch of the line that includes it is valid.
fn spelled_out(line: [u8]) -> List<u8> {
  digits = "0123456789ABCDEF".bytes
  var spelled = List<u8>()
  for at, byte in line {
    var is_valid = false
    for start in max(at - 3, 0)..=at {
      for end in at + 1..=min(at + 4, line.size) {
        if line[start..end].utf8() is not none { is_valid = true }
      }
    }

    if is_valid {
      spelled.push(byte)
    } else {
      spelled += ['\\', 'x', digits[byte / 16], digits[byte % 16]]
    }
  }

  spelled
}

type Piece = byte(u8) | accent(Accent) | character(Char) | cut_short(Char)

test "anywhere in any line, a byte that isn't UTF-8 reads as if it had been spelled out" (
  pieces: List<Piece>,
) {
  middle = pieces.flat_map(piece => match piece {
    :byte(byte) => [byte]
    :accent(accent) => [u8(accent)]
    :character(char) => copy "{char}".bytes
    :cut_short(char) => copy "{char}".bytes[..char.utf8_size() - 1]
  })

  (start, end) = each(
    ("point P 1 90 10 1.5 ", ""),
    ("check ", " 1 90 10 1.5"),
    ("point P 1 90 1", " 1.5"),
    ("marker ", " 1 2 3"),
    ("correct ", " 1 2 3"),
    ("promote ", ""),
    ("#", ""),
    ("", ""),
  )

  line = concat([start, middle, end])
  expect outcome_of(line) == outcome_of(spelled_out(line))
}

fn note_of(bytes: [u8]) -> Text {
  :record(:point(sighting)) =
    parse(concat(["point P 1 90 10 1.5 ", bytes])) else panic("it's a point")
  sighting.note
}

test note_of {
  [0xc3, 0xa9, 0xe9, 0xc3, 0xa9] => `é\xE9é`
  [0xe2, 0x82, ' ', 0xe2, 0x82]  => `\xE2\x82 \xE2\x82`  // cut short
  [0xc0, 0x8a]                   => `\xC0\x8A`           // an overlong newline
  [0xed, 0xa0, 0x80]             => `\xED\xA0\x80`       // a surrogate
  [0xf4, 0x90, 0x80, 0x80]       => `\xF4\x90\x80\x80`   // beyond Unicode
  [0xf0, 0x9f, 0x93, 0x90, 0x85] => `📐\x85`
}

test "a byte-order mark before a line changes nothing, even why it's refused" (rest: List<u8>) {
  start = each(
    "",
    " ",
    "#",
    "help",
    "moved",
    "marker A 1 2 3",
    "correct A 1 2 3",
    "promote P",
    "check A 1 90 10 1.5 ",
    "point P 1 90 10 1.5 top\u{1e}",
  )
  line = concat([start, rest])
  if not line.starts_with("\u{feff}") {
    expect outcome_of(concat(["\u{feff}", line])) == outcome_of(line)
  }
}

test "any other U+FEFF is read like any character" {
  expect parse(each("\u{feff}\u{feff}moved", " \u{feff}moved")) fails :unknown_form
  expect note_of("\u{feff}a\u{feff}") == "\u{feff}a\u{feff}"
}
