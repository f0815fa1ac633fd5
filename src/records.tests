import ./events { Marker, Sighting }
import ./field { first_stand, site_markers, wall }
import ./geometry { Reading }

fn line_of(number: Size, event: Event) -> Text {
  record_line(Record { number, time: Moment.epoch(), event })
}

fn journal_of(events: [Event]) -> Text {
  var journal = header_line(0.02)
  for index, event in events { journal += line_of(index + 1, event) }
  journal
}

// Returns the events, and the numbers of the lines that were passed over.
fn read_all(contents: [u8]) -> (List<Event>, List<Size>) {
  var cursor = Cursor.new(contents)
  events = cursor.read_on(contents[cursor.end..])
  (events, cursor.unreadable_lines())
}

test "every kind of event reads back exactly as it was saved" {
  reading = Reading {
    horizontal: "012:30:05.50",
    zenith: "91.",
    distance: 1.0001,
    target_height: 0,
  }

  sighting = Sighting { name: "andén-1", reading, note: `muro "alto" \ 1,5 m` }
  marker = Marker { name: "A", east: -1_000_000_000, north: 8_512_345.6789, height: 0 }
  events: List<Event> = [
    :marker(marker),
    :correct(marker),
    :promote("T1"),
    :check(sighting),
    :point(sighting),
    :moved,
    :restart,
    :grid(:ground),
    :grid(:utm),
    :grid(:fixed(0.99922132)),
  ]

  expect read_all(journal_of(events)) == (events, [])
}

test "a line that's torn anywhere is passed over, both before and after it's closed off" {
  line = line_of(4, first_stand.point("wall", wall))
  torn = journal_of(site_markers()) + line[..each(1..line.size)]
  expect read_all(torn) == (site_markers(), [5])
  expect read_all(torn + torn_line_ending + line_of(4, :restart))
    == (site_markers() + [Event.restart], [5])
}

// Two of these reach from the journal's first block into its second.
fn long_point() -> Event {
  :point(Sighting { name: "P", reading: first_stand.read(wall), note: "x".repeat(2048) })
}

test "a seal ends a torn line, and adds no event and no other warning" {
  events = [long_point(), each(Event.moved, long_point())]
  torn_end = each("", "1234abcd \{")
  whole = journal_of(events)
  var cursor = Cursor.new(whole)
  _ = cursor.read_on(whole[cursor.end..] + torn_end)
  expect read_all(concat([whole, torn_end, cursor.seal(torn_end), line_of(3, :restart)]))
    == (events + [Event.restart], if torn_end.is_empty() { [] } else { [4] })
}

test "a seal's spare copy stands in for a lost record, and is in just as much doubt" {
  events = [long_point(), long_point()]
  var contents = journal_of(events).into_bytes()
  for lost_block in [1, 2] {
    var cursor = Cursor.new(contents)
    expect cursor.read_on(contents[cursor.end..]) == events
    contents.append(cursor.seal([]))
    contents[4096 * lost_block] = 0
  }

  expect read_all(contents).0 == events
}

test "a stale copy of a record isn't taken twice" {
  expect read_all(journal_of([:moved]) + line_of(1, :moved)) == ([Event.moved], [3])
}

test "damage to any byte before the last record is refused" {
  var contents = journal_of(site_markers() + [Event.restart]).into_bytes()
  contents[each(0..journal_of(site_markers()).size)] ^= each(1, 0x20)
  expect read_all(contents) fails
}

// A record is only begun once the one before it is on the disk, so no crash explains such a loss.
test "whatever the damage, no record is dropped while the start of a later one can be seen" (
  hits: List<(u16, u8)>,
  cut: u8,
) {
  events = site_markers() + [Event.moved, :restart]
  whole = journal_of(events)
  var contents = copy whole.bytes
  for (at, byte) in hits { contents[Int(at) % contents.size] = byte }
  contents.truncate(contents.size - Int(cut))

  (kept, _) = read_all(contents) catch _ { return }
  expect events.starts_with(kept)
  for index in 0..events.size {
    if contents.contains("\{\"number\":{index + 1},\"time\"") { expect kept.size >= index }
  }
}

test "a note can't make a torn line look like a later record" {
  note = `\{"number":9,"time" {"number":9,"time":`
  line = line_of(1, :point(Sighting { name: "\{", reading: first_stand.read(wall), note }))
  expect read_all(journal_of([]) + line[..line.size - 2]) == ([], [2])
}

test "a damaged record isn't taken for a torn one, though the last is damaged too" {
  whole = journal_of(site_markers())
  damaged = each(
    whole.replace(`"B"`, `"b"`).replace(`"C"`, `"c"`),
    whole.replace(`"B"`, `"b"`)[..whole.size - 20],
    whole.replace(line_of(2, site_markers()[1]), line_of(2, site_markers()[1]).replace("\n", "*")),
  )

  expect read_all(damaged) fails Damage.missing_record(2, _)
}

test "a missing record, a newer version's record and another kind of file are each named" {
  expect read_all(journal_of([:moved]) + line_of(3, :moved)) fails Damage.missing_record(2, 3)
  newer = with_checksum(`{"number":1,"time":"2027-01-09T00:00:00Z","event":"levelled"}`)
  expect read_all(journal_of([]) + newer) fails Damage.unknown_record(2)
  expect read_all(each("", "east,north\n")) fails Damage.no_header
}
