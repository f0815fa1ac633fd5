import ./field { Tripod, at }

test "angles are decimal degrees, or degrees, minutes and seconds" {
  expect parse_degrees("12.5") == 12.5
  expect parse_degrees("12:30:00") == 12.5
  expect parse_degrees("0:00:56.25") == 0.015625
  expect parse_degrees("360") == 360.0
  bad = each("", ".", "-1", "360.1", "1e2", "nan", "1:2", "1:60:0", "1:0:60", "1.5:0:0", "1:2:3:4")
  expect parse_degrees(bad) is none
}

test "a reading that was worked out by hand" {
  pose = Pose { station: at(100, 200, 50), orientation: F64(60).to_radians(), scale: 1 }

  // It bears 30 + 60 degrees, which is due east, and climbs at 30 degrees.
  face_left = Reading { horizontal: "30", zenith: "60", distance: 10, target_height: 2 }
  expect pose.locate(face_left) == at(108.6603, 200, 53)

  face_right = Reading { ..face_left, horizontal: "210", zenith: "300" }
  expect pose.locate(face_right) == at(108.6603, 200, 53)
}

test "a scale changes a reading's level distance, and not its height or its bearing" {
  pose = Pose { station: at(100, 200, 50), orientation: 0.0, scale: 0.99 }

  // It goes 30 m east, 40 m north and 50 m up.
  reading = Reading { horizontal: "36.869898", zenith: "45", distance: 70.7107, target_height: 2 }
  expect pose.locate(reading) == at(129.7, 239.6, 98)
  expect Pose { ..pose, scale: 1.01 }.locate(reading) == at(130.3, 240.4, 98)
}

type Offset = Int where -200 <= it <= 200
type Bearing = Int where 0 <= it < 360

test "a resection finds the tripod, wherever it stands and at any scale" (
  east: Offset,
  north: Offset,
  zero: Bearing,
  any_scale: Scale,
) {
  scale: Scale = each(1, any_scale)
  station = at(Metres(800_000 + east), Metres(8_500_000 + north), 3410)
  tripod = Tripod { station, zero: F64(zero), scale: F64(scale) }
  markers = [
    at(800_060, 8_500_000, 3400),
    at(799_950, 8_500_070, 3420),
    at(800_000, 8_499_920, 3390),
  ]
  references = markers.map(position => Reference { position, reading: tripod.read(position) })
  pose = resect(references[..each(2, 3)], scale)
  expect is_within(pose.station, station, 0.001)

  wall = at(800_012.345, 8_500_067.891, 3402.5)
  expect is_within(pose.locate(tripod.read(wall)), wall, 0.001)
}

test "a distance of exactly the tolerance is within it" {
  expect is_within(at(0, 0, 0), at(0.002, -0.003, 0.006), 0.007)
  expect not is_within(at(0, 0, 0), at(0.002, -0.003, 0.0061), 0.007)
  expect not is_within(at(-1_000_000_000, 0, 0), at(1_000_000_000, 0, 0), 0.007)
  expect distance(at(0, 0, 0), at(2, -3, 6)) == 7
}
