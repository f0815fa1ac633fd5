test "each form of line" {
  marker = Marker { name: "A", east: -10, north: 8_500_000.1234, height: 3400.5 }
  expect parse("marker A -10 8500000.1234 3400.5") == :record(:marker(marker))
  expect parse("correct A -10 8500000.1234 3400.5") == :record(:correct(marker))

  reading = Reading { horizontal: "12:30:45", zenith: "91.50", distance: 20.5, target_height: 1.5 }
  expect parse(" check\tA 12:30:45 91.50 20.5 1.5\r")
    == :record(:check(Sighting { name: "A", reading }))
  expect parse("point andén-1 12:30:45 91.50 20.5 1.5 top of  wall #2")
    == :record(:point(Sighting { name: "andén-1", reading, note: "top of wall #2" }))

  expect parse("promote T1") == :record(:promote("T1"))
  expect parse("moved") == :record(:moved)
  expect parse("help") == :help
  expect parse(each("", " \r", "# Tuesday")) == :nothing
}

test "each mistake" {
  expect parse([0xff]) fails :not_utf8
  expect parse(
    each("restart", "moved 1", "point", "point P 1 90 10", "marker A 1 2")
  ) fails :unknown_form
  expect parse("promote a\u{1b}b") fails :bad_name
  expect parse("point P 1 90 10 0 a\u{7}") fails :bad_note
  expect parse("marker A 1 2 {each("1,5", "0.00001", "1000000000.0001")}") fails :bad_coordinate
  expect parse(each("point P 361 90 10 0", "point P 1 -90 10 0")) fails :bad_angle
  expect parse("point P 1 90 {each("0", "-1", "100000.0001", "nan")} 0") fails :bad_distance
  expect parse("point P 1 90 10 150") fails :bad_target_height
}

test "a damaged line is read or refused, and never panics" (position: u8, new_byte: u8) {
  var line = copy "point P1 12:30:45.5 91.50 20.5 1.5 wall".bytes
  line[Int(position) % line.size] = new_byte
  _ = parse(line) catch _ { return }
}

test "lines that only a carriage return divides aren't taken for a note or a comment" {
  first = each("point P 1 90 10 1.5", "# Tuesday")
  expect parse("{first}\rmoved\rpoint Q 2 90 10 1.5\r") fails :run_together
}

test "no control character but a tab lets one line swallow another" {
  first = each("point P 1 90 10 1.5", "check A 1 90 10 1.5 by the gate", "moved", "promote P")
  between = Char(u8(each(0..32)))
  if between != '\t' {
    expect parse("{first}{each("", " ")}{between}point Q 2 90 10 1.5") fails
  }
}
