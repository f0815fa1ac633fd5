// Knocks the tripod after a check, by any amount and among markers in any directions. The models of
// days use knocks so plain that sightings from before and after one can never agree. These can.
import ./events { Event }
import ./field { Millimetres, Tripod, at, is_at, marker_at, shifted }
import ./geometry { Metres, Position }
import ./survey { Survey }

const tripod = Tripod { station: at(1000, 2000, 3401), zero: 73.0 }

type Bearing = Int where 0 <= it < 360
type Shift = Millimetres where -60 <= it <= 60
type Twist = Int where -3600 <= it <= 3600  // in seconds of arc
type Passes = Int where 1 <= it <= 3
type Picks = List<u8> where it.size <= 5

// Each is 15 m further out than the last, so any two are well apart.
fn marker_place(number: Int, bearing: Bearing) -> Position {
  (range, radians) = (F64(20 + 15 * number), F64(bearing).to_radians())
  east = (range * radians.sin()).to_int_clamped(-50, 50)
  north = (range * radians.cos()).to_int_clamped(-50, 50)
  at(Metres(1000 + east), Metres(2000 + north), 3400)
}

test "once a marker shows a knock, points wait for two that have been sighted since" (
  bearings: [Bearing; 3],
  has_third_marker: Bool,
  has_points: Bool,
  passes: Passes,
  knock: (Shift, Shift, Twist),
  picks: Picks,
) {
  count = if has_third_marker { 3 } else { 2 }
  places = List.filled_by(count, number => marker_place(number, bearings[number]))
  var survey = Survey.new(0.02), before = List<Event>()
  for number, place in places { before.push(:marker(marker_at("M{number}", place))) }
  check = List.filled_by(count, number => tripod.check("M{number}", places[number]))
  if has_points {
    before += check + [tripod.point("wall", at(1005, 2005, 3400))]
  }

  for _ in 0..passes { before += check }
  for event in before { _ = survey.apply(event) }

  old_pose = survey.setups[0].pose
  var knocked = tripod.twisted(F64(knock.2) / 3600.0)
  knocked.station = shifted(tripod.station, knock.0, knock.1)

  // The markers come in any order, and then all of them in turn.
  var sighted = Set<Int>(), has_shown = false
  for number in picks.map(pick => Int(pick) % count) + List.filled_by(count, number => number) {
    _ = survey.apply(knocked.check("M{number}", places[number]))
    sighted.add(number)
    miss = geometry.distance(old_pose.locate(knocked.read(places[number])), places[number])
    if miss > 0.0201 { has_shown = true }
    if has_shown and sighted.size < 2 { expect survey.standing is :in_doubt(_) }
  }

  expect survey.standing is :checked(latest) and is_at(latest.check.pose.station, knocked.station)
  if has_points { expect survey.position_of("wall") is not none }
}
