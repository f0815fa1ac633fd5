import ./field {
  at, first_stand, is_at, marker_a, marker_b, marker_c, second_stand, site_markers, stair, wall,
}

fn Survey.apply_all(edit self, events: [Event]) -> Report {
  var last = Report {}
  for event in events { last = @apply(event) }
  last
}

fn Survey.doubt_of(self, name: Str) -> Doubt? {
  if (try @settled.get(name)).fate is :measure_again(doubt) { doubt } else { none }
}

// The first setup has been solved, and the wall has been measured from it.
fn with_wall_awaiting() -> Survey {
  var survey = Survey.new(0.02)
  _ = survey.apply_all(site_markers() + first_stand.check_a_and_b())
  _ = survey.apply(first_stand.point("wall", wall))
  survey
}

test "a point waits until both markers of the next check are sighted" {
  var survey = with_wall_awaiting()
  expect survey.apply(first_stand.check("C", marker_c)).finding is some(:fits(1, _))
  _ = survey.apply(first_stand.check("C", marker_c))
  expect survey.awaiting.has("wall") and survey.position_of("wall") is none

  expect survey.apply(first_stand.check("A", marker_a))
    is Report { finding: some(:same_setup(_)), confirmed: 1, rejected: 0, .. }
  expect is_at(survey.position_of("wall"), wall) and survey.awaiting.is_empty()
}

test "a point with no check before it is never confirmed" {
  var survey = Survey.new(0.02)
  _ = survey.apply_all(site_markers() + [first_stand.point("wall", wall)])
  _ = survey.apply_all(first_stand.check_a_and_b() + first_stand.check_a_and_b())
  expect survey.doubt_of("wall") == :no_check_before
}

test "a knocked tripod costs the waiting points, and gets a new setup" {
  var survey = with_wall_awaiting()
  knocked = first_stand.twisted(0.5)
  expect survey.apply(knocked.check("A", marker_a))
    is Report { finding: some(:misses(1, _)), rejected: 1, .. }
  expect survey.apply(knocked.check("B", marker_b)).finding is some(:new_setup(_, some(_)))
  expect survey.doubt_of("wall") == :check_failed

  _ = survey.apply_all([knocked.point("wall", wall)] + knocked.check_a_and_b())
  expect is_at(survey.position_of("wall"), wall) and survey.setups.size == 2
}

test "a good check doesn't make up for a failed one, though the setup goes on" {
  var survey = with_wall_awaiting()
  _ = survey.apply(first_stand.twisted(0.5).check("A", marker_a))
  expect survey.apply_all(first_stand.check_a_and_b()).finding is some(:same_setup(_))
  expect survey.doubt_of("wall") == :check_failed
}

test "a twist that the markers hardly show still costs a distant point" {
  var survey = with_wall_awaiting()
  twisted = first_stand.twisted(0.02)  // This is 14 mm at B, and 100 mm at the ridge.
  _ = survey.apply(twisted.point("ridge", at(1020, 2300, 3450)))
  expect survey.apply_all(twisted.check_a_and_b()) is Report { confirmed: 1, rejected: 1, .. }
  expect survey.doubt_of("ridge") == :checks_disagree
}

// At the ridge, a thousandth of a degree is 5 mm.
fn with_ridge_awaiting(twist: F64) -> Survey {
  var survey = with_wall_awaiting()
  twisted = first_stand.twisted(twist)
  _ = survey.apply_all(twisted.check_a_and_b() + [twisted.point("ridge", at(1020, 2310, 3402))])
  survey
}

test "a point's reason says whether its checks are at odds with each other, or only with the setup" {
  (before, after) = (each(-7..=7), each(-7..=7))
  expected: Doubt? = if (before - after).abs() > 3 {
    :checks_disagree
  } else if before.abs() > 3 or after.abs() > 3 {
    :setup_disagrees
  } else {
    none
  }

  var survey = with_ridge_awaiting(F64(before) / 1000.0)
  twisted = first_stand.twisted(F64(after) / 1000.0)
  report = survey.apply_all([twisted.point("stair", stair)] + twisted.check_a_and_b())
  expect survey.doubt_of("ridge") == expected and survey.position_of("stair") is not none
  expect report.needs_fresh_setup == (expected == :setup_disagrees)
}

test "a further marker can withdraw a point for its setup, and only that sighting asks for a fresh one" {
  var survey = with_ridge_awaiting(0.003)
  expect survey.apply_all(first_stand.twisted(0.003).check_a_and_b())
    is Report { confirmed: 1, needs_fresh_setup: false, .. }

  further = first_stand.twisted(0.008).check("C", marker_c)
  expect survey.apply(further) is Report { rejected: 1, needs_fresh_setup: true, .. }
  expect survey.doubt_of("ridge") == :setup_disagrees
  expect survey.apply(further) is Report { rejected: 0, needs_fresh_setup: false, .. }
}

test "moving the tripod costs only the points that were waiting" {
  var survey = with_wall_awaiting()
  _ = survey.apply_all(first_stand.check_a_and_b() + [first_stand.point("stair", stair), :moved])
  expect survey.apply_all(second_stand.check_a_and_b()).finding is some(:new_setup(_, none))
  expect is_at(survey.position_of("wall"), wall) and survey.doubt_of("stair") == :tripod_moved
}

test "a third marker refines a new setup, or puts it in doubt" {
  var survey = Survey.new(0.02)
  _ = survey.apply_all(site_markers() + first_stand.check_a_and_b())
  expect survey.apply(first_stand.check("C", at(1030, 2050, 3398.3))).finding
    is some(:markers_disagree(some(Suspect { marker: "C", .. }), _))
  expect survey.standing is :in_doubt(_)

  expect survey.apply(first_stand.check("C", marker_c)).finding is some(:refined_setup(_))
  expect survey.setups.map(setup => setup.markers().join(" ")) == ["A B C"]
}

test "a mistyped marker's name costs nothing" {
  var survey = with_wall_awaiting()
  expect survey.apply(first_stand.check("a", marker_a)).finding is some(:unknown_marker)
  expect survey.apply_all(first_stand.check_a_and_b()).confirmed == 1
}

test "the latest measurement of a point is the one that counts" {
  var survey = with_wall_awaiting()
  _ = survey.apply_all(first_stand.check_a_and_b() + [first_stand.point("wall", stair)])
  expect survey.position_of("wall") is none
  _ = survey.apply_all(first_stand.check_a_and_b())
  expect is_at(survey.position_of("wall"), stair)
}

test "after a restart, markers that are in place continue the setup and confirm its points" {
  var survey = with_wall_awaiting()
  expect survey.apply_all([:restart, :restart] + first_stand.check_a_and_b())
    is Report { finding: some(:same_setup(_)), confirmed: 1, rejected: 0, .. }
  expect is_at(survey.position_of("wall"), wall)
}

test "after a restart, markers that are out of place solve a new setup" {
  var survey = with_wall_awaiting()
  now = each(second_stand, first_stand.twisted(90.0))  // An instrument may forget its zero.
  expect survey.apply_all([:restart] + now.check_a_and_b()).finding is some(:new_setup(setup, _))
    and is_at(setup.pose.station, now.station)
  expect survey.doubt_of("wall") == :check_failed
}

test "a sighting from before a restart is no part of the check after it" {
  var survey = with_wall_awaiting()
  _ = survey.apply_all([first_stand.check("A", marker_a), :restart])
  _ = survey.apply_all([first_stand.check("B", marker_b), first_stand.point("stair", stair)])
  expect survey.awaiting.has("wall") and survey.doubt_of("stair") == :no_check_before
}

test "a promoted point is a marker for later setups, and stays put if it's measured again" {
  var survey = with_wall_awaiting()
  _ = survey.apply_all(first_stand.check_a_and_b() + [:promote("wall"), :moved])
  round = [second_stand.check("wall", wall), second_stand.check("C", marker_c)]
  _ = survey.apply_all(round + [second_stand.point("wall", stair)] + round)
  expect is_at(survey.position_of("wall"), stair) and is_at(survey.marker_position("wall"), wall)
}

test "a marker whose point isn't confirmed fails any check that it's in" {
  var survey = with_wall_awaiting()
  expect survey.apply_all([:promote("wall"), first_stand.check("wall", wall)])
    is Report { finding: some(:unconfirmed_marker), rejected: 1, .. }
}

// Sights the markers in this order. C is 200 mm from where it's recorded.
fn with_c_out(order: Str) -> List<Event> {
  order.words().map(name => first_stand.check(name, match name {
    "A" => marker_a
    "B" => marker_b
    else => at(1030.2, 2050, 3398)
  }))
}

test "a marker that's out of place fails a closing check, wherever it comes in it" {
  var survey = with_wall_awaiting()
  order = each("A B C", "A C B", "B A C", "B C A", "C A B", "C B A", "A A B B C C")
  _ = survey.apply_all(with_c_out(order) + first_stand.check_a_and_b())
  expect survey.doubt_of("wall") == :check_failed
}

test "a further marker withdraws only the points that its own check confirmed" {
  var survey = with_wall_awaiting()
  _ = survey.apply_all(first_stand.check_a_and_b() + [first_stand.point("stair", stair)])
  expect survey.apply_all(with_c_out("A B C")) is Report { confirmed: 0, rejected: 1, .. }
  expect is_at(survey.position_of("wall"), wall) and survey.doubt_of("stair") == :check_failed
}

test "a further marker that's in place confirms nothing twice" {
  var survey = with_wall_awaiting()
  expect survey.apply_all(first_stand.check_a_and_b() + [first_stand.check("C", marker_c)])
    is Report { finding: some(:same_setup(_)), confirmed: 0, rejected: 0, .. }
  expect is_at(survey.position_of("wall"), wall)
}

test "a distant point has to agree with the whole of its closing check, in any order" {
  var survey = with_wall_awaiting()
  _ = survey.apply(first_stand.point("ridge", at(1020, 2300, 3450)))
  c = first_stand.check("C", at(1030.015, 2050, 3398))  // This fits, but turns the check a little.
  round = first_stand.check_a_and_b()
  _ = survey.apply_all(each(round + [c], [c] + round))
  expect is_at(survey.position_of("wall"), wall) and survey.doubt_of("ridge") == :checks_disagree
}

test "a marker that was in place and no longer is shows a later knock, which costs no points" {
  var survey = with_wall_awaiting()
  knocked = first_stand.twisted(0.5)
  _ = survey.apply_all(first_stand.check_a_and_b() + knocked.check_a_and_b())
  _ = survey.apply(knocked.check("C", marker_c))
  expect is_at(survey.position_of("wall"), wall) and survey.setups.size == 2
}

test "a check is over at the next point, promotion, move or restart" {
  var survey = with_wall_awaiting()
  next: Event = each(first_stand.point("stair", stair), :promote("wall"), :moved, :restart)
  _ = survey.apply_all(first_stand.check_a_and_b() + [next] + with_c_out("C"))
  expect is_at(survey.position_of("wall"), wall)
}

test "a knock that a marker shows isn't solved from a sighting that came before it" {
  var survey = with_wall_awaiting()
  knocked = first_stand.twisted(0.06)  // This is 23 mm at A, and mostly across the line to B.
  _ = survey.apply_all(first_stand.check_a_and_b())
  expect survey.apply(knocked.check("A", marker_a)).finding is some(:misses(1, _))
  expect survey.apply(knocked.check("A", marker_a)).finding is some(:misses(1, _))
  expect survey.apply(knocked.check("B", marker_b)).finding is some(:new_setup(setup, _))
    and is_at(setup.pose.station, knocked.station)
}

test "but a marker that the knock left in place counts, once it's been sighted again" {
  var survey = with_wall_awaiting()
  knocked = first_stand.twisted(0.04)  // This is 16 mm at A, and 29 mm at B.
  expect survey.apply_all(first_stand.check_a_and_b() + knocked.check_a_and_b()).finding
      is some(:new_setup(setup, _))
    and is_at(setup.pose.station, knocked.station)
}

test "a marker that's misread after a check needs only sighting again" {
  var survey = with_wall_awaiting()
  again = [first_stand.twisted(0.06).check("A", marker_a), first_stand.check("A", marker_a)]
  expect survey.apply_all(first_stand.check_a_and_b() + again).finding is some(:same_setup(_))
  expect survey.setups.size == 1
}

test "`stayed` brings back the waiting points and the setup, however many times `moved` came" {
  var survey = with_wall_awaiting()
  _ = survey.apply_all(List.filled(each(1, 2, 3), Event.moved))
  expect survey.doubt_of("wall") == :tripod_moved

  _ = survey.apply_all([:stayed, first_stand.point("stair", stair)])
  expect survey.awaiting.keys() == ["wall", "stair"] and survey.settled.is_empty()
  expect survey.apply_all(first_stand.check_a_and_b()).confirmed == 2 and survey.setups.size == 1
  expect is_at(survey.position_of("wall"), wall) and is_at(survey.position_of("stair"), stair)
}

test "`stayed` doesn't reach a `moved` from before the last sighting" {
  var survey = with_wall_awaiting()
  _ = survey.apply_all([Event.moved] + second_stand.check_a_and_b())
  _ = survey.apply_all([second_stand.point("stair", stair), :moved, :stayed])
  expect survey.awaiting.keys() == ["stair"] and survey.doubt_of("wall") == :tripod_moved
  expect survey.standing is :checked(before) and before.setup.number == 2
}

test "`stayed` doesn't take back a restart, on either side of the `moved`" {
  var survey = with_wall_awaiting()
  between: List<Event> = each([:restart, :moved], [:moved, :restart], [:moved, :restart, :moved])
  _ = survey.apply_all(between + [Event.stayed, first_stand.point("stair", stair)])
  expect survey.awaiting.has("wall") and survey.doubt_of("stair") == :no_check_before
  _ = survey.apply_all(first_stand.check_a_and_b())
  expect is_at(survey.position_of("wall"), wall) and survey.setups.size == 1
}

test "nor a failed check" {
  var survey = with_wall_awaiting()
  _ = survey.apply_all(with_c_out("C") + [Event.moved, :stayed, first_stand.point("stair", stair)])
  expect survey.apply_all(first_stand.check_a_and_b()).finding is some(:same_setup(_))
  expect survey.doubt_of("wall") == :check_failed and survey.doubt_of("stair") == :no_check_before
}

test "a check that `moved` ended can't be finished, spoiled or added to after `stayed`" {
  hasty: List<Event> = [:moved, :stayed]
  var unfinished = with_wall_awaiting(), passed = with_wall_awaiting(), solved = Survey.new(0.02)
  _ = unfinished.apply_all(with_c_out("A") + hasty + with_c_out("B"))
  expect unfinished.awaiting.has("wall")

  _ = passed.apply_all(with_c_out("A B") + hasty + with_c_out("C"))
  expect is_at(passed.position_of("wall"), wall)

  _ = solved.apply_all(site_markers() + first_stand.check_a_and_b() + hasty)
  _ = solved.apply_all([first_stand.check("C", marker_c), first_stand.check("A", marker_a)])
  expect solved.setups.map(setup => setup.markers().join(" ")) == ["A B"]
}

test "if the tripod did move after all, the next check costs the points that `stayed` brought back" {
  var survey = with_wall_awaiting()
  _ = survey.apply_all([Event.moved, :stayed] + second_stand.check_a_and_b())
  expect survey.doubt_of("wall") == :check_failed and survey.setups.size == 2
}
