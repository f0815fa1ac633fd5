import ./field {
  Millimetres, Tripod, at, first_stand, is_at, is_near, marker_a, marker_at, marker_b, marker_c,
  second_stand, shifted, stair, wall,
}

// The first setup rests on A and B, and measures the wall. The second rests on the wall and A, and
// measures the stair, so it depends on B without ever sighting it.
fn traverse(recorded_b: Position) -> List<Event> {
  markers: List<Event> = [:marker(marker_at("A", marker_a)), :marker(marker_at("B", recorded_b))]
  first_round = first_stand.check_a_and_b()
  second_round = [second_stand.check("wall", wall), second_stand.check("A", marker_a)]
  markers
    + first_round
    + [first_stand.point("wall", wall)]
    + first_round
    + [Event.promote("wall"), :moved]
    + second_round
    + [second_stand.point("stair", stair)]
    + second_round
}

fn Job.correct(edit self, name: Str, position: Position) -> Recalculation {
  :recalculated(changes) = @add(:correct(marker_at(name, position))) else panic("it's a correction")
  changes
}

test "a correction reaches a setup that depends on the marker through another setup" {
  // An error across the line from A to B turns the whole map, and no check can see it.
  var job = Job.new(0.02, traverse(at(1060, 2000.5, 3403)))
  expect job.survey.position_of("stair") is some(found) and not is_near(found, stair, 0.002)

  expect job.correct("B", marker_b) is Recalculation { setups: 2, moved: 2, withdrawn: 0, .. }
  expect is_at(job.survey.position_of("wall"), wall)
  expect is_at(job.survey.position_of("stair"), stair)
}

test "a correction judges the checks again, and so withdraws or confirms points" {
  var job = Job.new(0.02, traverse(marker_b))
  expect job.correct("B", at(1061, 2000, 3403))
    == Recalculation { setups: 0, removed: 2, withdrawn: 2, is_no_longer_ready: true }
  expect job.survey.marker_position("wall") is none

  expect job.correct("B", marker_b) == Recalculation { setups: 2, confirmed: 2 }
  expect is_at(job.survey.position_of("stair"), stair)
}

test "correcting a marker that nothing rests on changes nothing" {
  var job = Job.new(0.02, traverse(marker_b) + [:marker(marker_at("C", marker_c))])
  expect job.correct("C", at(0, 0, 0)) == Recalculation { setups: 0 }
}

test "a promoted marker that's corrected no longer depends on its point" {
  var job = Job.new(0.02, traverse(at(1061, 2000, 3403)))
  _ = job.correct("wall", wall)
  expect job.survey.position_of("wall") is none and is_at(job.survey.position_of("stair"), stair)
}

type Slip = Millimetres where -80 <= it <= 80

test "whenever a correction comes, it's as if the marker had been right all along" (
  wrong: (Slip, Slip),
  right: (Slip, Slip),
  when: u8,
) {
  events = traverse(shifted(marker_b, wrong.0, wrong.1))
  corrected_after = 1 + Int(when) % (events.size - 1)
  var job = Job.new(0.02, [])
  for index, event in events {
    _ = job.add(event)
    if index == corrected_after { _ = job.correct("B", shifted(marker_b, right.0, right.1)) }
  }

  expect job == Job.new(0.02, job.events)

  // An unused marker takes the correction's place, so that the records have the same numbers.
  var right_events = traverse(shifted(marker_b, right.0, right.1))
  right_events.insert(corrected_after + 1, :marker(marker_at("C", marker_c)))
  all_along = Job.new(0.02, right_events).survey
  expect job.survey.setups == all_along.setups
  for name in ["wall", "stair"] {
    expect job.survey.position_of(name) == all_along.position_of(name)
  }
}

// A network has three entered markers, M0 to M2. Each leg is a setup that rests on two earlier
// markers, and measures and promotes the next one.
type Leg = (Int, Int)

// They're spread round a ring, so that any two are well apart.
fn network_place(number: Int) -> Position {
  bearing = F64(137 * number).to_radians()
  (east, north) =
    ((60.0 * bearing.sin()).to_int_clamped(-60, 60), (60.0 * bearing.cos()).to_int_clamped(-60, 60))
  at(Metres(1000 + east), Metres(2000 + north), Metres(3400 + number))
}

fn network(recorded: [Position], legs: [Leg]) -> List<Event> {
  var events = List<Event>()
  for number, position in recorded { events.push(:marker(marker_at("M{number}", position))) }
  for index, leg in legs {
    tripod = Tripod { station: at(Metres(990 + index), 2003, 3402), zero: F64(29 * index) }
    round = [leg.0, leg.1].map(number => tripod.check("M{number}", network_place(number)))
    name = "M{index + 3}"
    events += round + [tripod.point(name, network_place(index + 3))] + round
    events += [Event.promote(name), :moved]
  }

  events
}

const network_bound: Metres = 0.005

test "a correction reaches the end of a traverse of twelve setups" {
  truth = [0, 1, 2].map(number => network_place(number))
  legs: List<Leg> = [(0, 1), (0, 3)] + List.filled_by(10, index => (index + 3, index + 4))

  // This is half a metre across the line from M0, which no check here can see.
  var job = Job.new(0.02, network([truth[0], at(1040.4657, 1957.1821, 3401), truth[2]], legs))
  for number in 3..15 {
    expect job.survey.position_of("M{number}") is some(found)
      and not is_near(found, network_place(number), network_bound)
  }

  expect job.correct("M1", truth[1])
    is Recalculation { setups: 12, moved: 12, confirmed: 0, withdrawn: 0, .. }
  for number in 3..15 {
    expect is_near(job.survey.position_of("M{number}"), network_place(number), network_bound)
    expect job.survey.marker_position("M{number}") == job.survey.position_of("M{number}")
  }
}

type Picks = List<(u8, u8)> where it.size <= 6
type Entered = Int where 0 <= it <= 2

test "in any network, a correction reaches all that depends on the marker, and nothing else" (
  picks: Picks,
  wrong: Entered,
  error: (Slip, Slip, Slip),
  when: u8,
) {
  var legs = List<Leg>(), depends = [0, 1, 2].map(number => number == wrong)
  for pick in picks {
    first = Int(pick.0) % depends.size
    second = (first + 1 + Int(pick.1) % (depends.size - 1)) % depends.size
    legs.push((first, second))
    depends.push(depends[first] or depends[second])
  }

  truth = [0, 1, 2].map(number => network_place(number))
  var recorded = copy truth
  recorded[wrong] = shifted(truth[wrong], error.0, error.1, error.2)
  events = network(recorded, legs)
  uncorrected = Job.new(0.02, events).survey

  corrected_at = 3 + Int(when) % (events.size - 2)
  var job = Job.new(0.02, copy events[..corrected_at])
  _ = job.correct("M{wrong}", truth[wrong])
  for event in events[corrected_at..] { _ = job.add(event) }

  all_along = Job.new(0.02, network(truth, legs)).survey
  expect job.survey.markers == all_along.markers
  expect job.survey.setups.map(setup => setup.pose) == all_along.setups.map(setup => setup.pose)
  for number in 3..depends.size {
    found = job.survey.position_of("M{number}")
    expect is_near(found, network_place(number), network_bound)
      and found == all_along.position_of("M{number}")
    if not depends[number] { expect found == uncorrected.position_of("M{number}") }
  }
}

test "events that make no sense are refused" {
  job = Job.new(0.02, traverse(marker_b))
  expect job.refusal(:marker(marker_at("A", marker_c))) == :marker_exists
  expect job.refusal(:correct(marker_at("C", marker_c))) == :no_such_marker
  expect job.refusal(:promote("wall")) == :marker_exists
  expect job.refusal(:promote("ridge")) == :not_confirmed
  expect job.refusal(:promote("stair")) is none
}

test "a setup is recalculated if its scale changes, though it stays just where it was" {
  var job = Job.new(0.02, traverse(marker_b))
  stations = job.survey.setups.map(setup => setup.pose.station)
  expect job.add(:grid(:fixed(1))) == :recalculated(Recalculation { setups: 0 })
  expect job.add(:grid(:fixed(1.00000001))) is :recalculated(Recalculation { setups: 2, .. })
  expect job.survey.setups.map(setup => setup.pose.station) == stations
}

test "UTM's limits include their ends, and hold a marker only while the grid is utm" {
  (east, is_east_within): (Metres, Bool) =
    each((99_999.9999, false), (100_000, true), (900_000, true), (900_000.0001, false))
  (height, is_height_within): (Metres, Bool) =
    each((-500.0001, false), (-500, true), (9000, true), (9000.0001, false))
  marker = marker_at("M", at(east, -1, height))
  expected: Refusal? = if is_east_within and is_height_within { none } else { :outside_utm("M") }
  expect Job.new(0.02, [:marker(marker)]).refusal(:grid(:utm)) == expected

  var job = Job.new(0.02, [:grid(:utm)])
  expect job.refusal(:marker(marker)) == expected
  _ = job.add(:marker(marker_at("M", at(612_000, 8_400_000, 3400))))
  expect job.refusal(:correct(marker)) == expected
  _ = job.add(:grid(each(:ground, :fixed(0.99925))))
  expect job.refusal(:correct(marker)) is none
}

test "utm is refused for the first marker that's now outside, unless it was only promoted" {
  tripod = Tripod { station: at(899_990, 0, 1.5), zero: 0.0, scale: 1.00157 }
  (a, b, beyond) = (at(899_990, 30, 0), at(899_950, 0, 0), at(900_010, 0, 0))
  round = [tripod.check("A", a), tripod.check("B", b)]
  start: List<Event> = [:grid(:utm), :marker(marker_at("A", a)), :marker(marker_at("B", b))]
  var job = Job.new(0.02, start + round + [tripod.point("P", beyond)] + round)
  expect job.refusal(:promote("P")) is none
  _ = job.add(:promote("P"))
  expect is_at(job.survey.marker_position("P"), beyond) and job.refusal(:grid(:utm)) is none

  _ = job.add(:grid(:ground))
  _ = job.add(:marker(marker_at("C", beyond)))
  expect job.refusal(:grid(:utm)) == :outside_utm("C")
  _ = job.correct("P", beyond)
  expect job.refusal(:grid(:utm)) == :outside_utm("P")
  _ = job.correct("P", a)
  _ = job.correct("C", b)
  expect job.refusal(:grid(:utm)) is none
}

test "`stayed` is refused unless there's a `moved` since the last sighting that's not taken back" {
  start = traverse(marker_b)
  too_late: List<Event> = each(
    [],
    [:moved, :stayed],
    [:moved, :moved, :stayed],
    [:moved, second_stand.check("A", marker_a)],
    [:moved, second_stand.check("unknown", marker_a)],
    [:moved, second_stand.point("wall", wall)],
    [:moved, second_stand.point("wall", wall), :moved, :stayed],
  )

  expect Job.new(0.02, []).refusal(:stayed) == :nothing_to_take_back
  expect Job.new(0.02, start + too_late).refusal(:stayed) == :nothing_to_take_back
  expect Job.new(0.02, start + too_late + [Event.moved]).refusal(:stayed) is none
}

test "what comes between `moved` and `stayed` counts as if there had been no `moved`" {
  start = traverse(marker_b) + [second_stand.point("niche", marker_c)]
  between: Event = each(
    :marker(marker_at("C", marker_c)),
    :promote("stair"),
    :correct(marker_at("B", shifted(marker_b, 0, 30))),
    :correct(marker_at("B", at(1061, 2000, 3403))),
    :grid(:fixed(1.0001)),
    :restart,
  )

  var job = Job.new(0.02, start + [Event.moved])
  _ = job.add(between)
  expect job.refusal(:stayed) is none
  _ = job.add(:stayed)

  (found, unmoved) = (job.survey, Job.new(0.02, start + [between]).survey)
  expect found.markers == unmoved.markers and found.setups == unmoved.setups
  expect found.standing == unmoved.standing
  expect found.awaiting == unmoved.awaiting and found.settled == unmoved.settled
}
