import ./field { Tripod, at }

const tripod = Tripod { station: at(20, 10, 101.5), zero: 73.0 }

// A sighting of a marker that's recorded at one position, and really is at another.
fn misplaced(marker: Str, recorded: Position, real: Position) -> MarkerSighting {
  reference = Reference { position: recorded, reading: tripod.read(real) }
  MarkerSighting { record: 1, marker, reference }
}

fn in_place(marker: Str, position: Position) -> MarkerSighting {
  misplaced(marker, position, position)
}

test "two markers say where the instrument stands" {
  sightings = [in_place("A", at(0, 0, 100)), in_place("B", at(60, 0, 103))]
  :passed(passed) = judge(sightings, 0.02, :ground) else panic("the check should pass")
  expect is_within(passed.pose.station, tripod.station, 0.0005)
}

test "one marker isn't enough, and nor are two that are side by side or one above the other" {
  a = in_place("A", at(0, 0, 100))
  expect judge([], 0.02, :ground) is :too_few_markers
  expect judge([a], 0.02, :ground) is :too_few_markers
  expect judge([a, in_place("B", at(1, 0, 100))], 0.02, :ground) is :too_few_markers
  expect judge([a, in_place("B", at(0, 0, 130))], 0.02, :ground) is :too_few_markers
  expect judge([a, in_place("B", at(1.001, 0, 100))], 0.02, :ground) is :passed(_)
}

test "two markers share an error in the distance between them" {
  a = in_place("A", at(0, 0, 100))
  expect judge([a, misplaced("B", at(60.039, 0, 103), at(60, 0, 103))], 0.02, :ground) is :passed(_)
  expect judge([a, misplaced("B", at(60.041, 0, 103), at(60, 0, 103))], 0.02, :ground)
    is :markers_disagree(_)
}

test "three markers share an error in one's height" {
  sightings = [
    in_place("A", at(0, 0, 100)),
    misplaced("B", at(60, 0, 103.3), at(60, 0, 103)),
    in_place("C", at(30, 50, 98)),
  ]

  expect judge(sightings, 0.02, :ground) is :markers_disagree(miss) and 0.199 < miss < 0.201
}
