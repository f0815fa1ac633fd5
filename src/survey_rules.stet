// The terms that the survey's claims are written in. None of this is built into the program, and
// it's kept apart from the code so that one slip can't change both.
part of survey

// ---- What's true of every Survey ----

// The point's two checks vouch for it, by the markers and the grid as they are now. It was measured
// from a listed setup, and not from the newest while that can still be refined.
spec fn Survey.is_sound_confirmation(self, shot: Shot, found: Confirmation) -> Bool {
  is_vouched_for(shot, found, @tolerance)
    and @is_current(found.before.check)
    and @is_current(found.after.check)
    and is_under_its_number(found.before.setup, @setups)
    and not (@round.has_solved_setup and found.before.setup.number == @setups.size)
}

// Checks before and after the point agree about it, for the same setup.
pub spec fn is_vouched_for(shot: Shot, found: Confirmation, tolerance: Metres) -> Bool {
  (before, after) = (found.before, found.after)
  identical(before.setup, after.setup)
    and came_before(before.check, shot.record)
    and came_after(after.check, shot.record)
    and found.position == before.setup.pose.locate(shot.reading)
    and agree_on(shot.reading, before, after, tolerance)
}

// The setup and its two checks put the point in three places, each near the other two.
pub spec fn agree_on(
  reading: Reading,
  before: SetupCheck,
  after: SetupCheck,
  tolerance: Metres,
) -> Bool {
  by_setup = before.setup.pose.locate(reading)
  by_before = before.check.pose.locate(reading)
  by_after = after.check.pose.locate(reading)
  are_near(by_before, by_after, tolerance)
    and are_near(by_setup, by_before, tolerance)
    and are_near(by_setup, by_after, tolerance)
}

// Its setup is listed, and points wait only behind a current check that came before them. The check
// that a new point would wait behind was sighted since the last restart.
spec fn Survey.is_sound_standing(self, standing: Standing, awaiting: Map<Text, Shot>) -> Bool {
  (if standing.setup() is some(setup) { is_under_its_number(setup, @setups) })
    and (every _, shot in awaiting {
      standing is :restarted(before) | :checked(before) and came_before(before.check, shot.record)
    })
    and (if standing is :restarted(before) | :checked(before) {
      @is_current(before.check) and came_before(before.check, @event_count + 1)
    })
    and if standing is :checked(before) { came_after(before.check, @last_restart) }
}

// The check was held to the job's tolerance, on its grid, and rests on its markers as they are now.
spec fn Survey.is_current(self, check: Check) -> Bool {
  check.tolerance == @tolerance
    and check.grid == @grid
    and are_up_to_date(check.sightings, @markers)
}

spec fn are_up_to_date(sightings: [MarkerSighting], markers: Map<Text, Position?>) -> Bool {
  every sighting in sightings {
    markers.get(sighting.marker) is some(some(position)) and sighting.reference.position == position
  }
}

spec fn is_under_its_number(setup: Setup, setups: [Setup]) -> Bool {
  1 <= setup.number <= setups.size and identical(setups[setup.number - 1], setup)
}

spec fn came_before(check: Check, record: Int) -> Bool {
  every sighting in check.sightings { sighting.record < record }
}

spec fn came_after(check: Check, record: Int) -> Bool {
  every sighting in check.sightings { sighting.record > record }
}

// While `moved` can be taken back, there's no setup and no check, and the points that it set aside
// are to be measured again.
spec fn Survey.has_given_up(self, left: Departure) -> Bool {
  @standing is :unknown
    and @round.sightings.is_empty()
    and not @round.has_solved_setup
    and every name, shot in left.awaiting {
      @settled.get(name) is some(point) and point.shot == shot and point.fate is :measure_again(_)
    }
}

// The check that's going on comes after every point, and after the last restart.
spec fn Survey.has_records_in_order(self) -> Bool {
  @last_restart <= @event_count
    and @last_point <= @event_count
    and (every _, shot in @awaiting { shot.record <= @last_point })
    and (every _, point in @settled { point.shot.record <= @last_point })
    and every sighting in @round.sightings {
      @last_point < sighting.record and @last_restart < sighting.record <= @event_count
    }
}

// The round rests on its markers as they are now, and a setup that it has solved has no points.
// While it can still withdraw its points, it's the check that the instrument last passed.
spec fn Survey.has_sound_round(self) -> Bool {
  are_up_to_date(@round.sightings, @markers)
    and (if @round.has_solved_setup { @awaiting.is_empty() and @round.judged.is_empty() })
    and every name in @round.judged {
      @settled.get(name) is some(point)
        and @standing is :checked(latest)
        and if point.fate is :confirmed(found) { identical(found.before.setup, latest.setup) }
    }
}

// ---- What an event does to the markers and the points, which `was` has before it and `now`
// after ----

// Each event takes the next number, and none changes what the survey began with. A `grid` does
// nothing else here, so it ends no check, and an earlier one leaves no trace.
spec fn counts_the_event(was: Survey, now: Survey, event: Event) -> Bool {
  now.event_count == was.event_count + 1
    and identical(now.corrections, was.corrections)
    and now.tolerance == was.tolerance
    and now.grid == was.grid
    and now.last_restart == (if event is :restart { now.event_count } else { was.last_restart })
    and if event is :grid(_) {
      identical(now, Survey { ..was, event_count: now.event_count })
    }
}

// Only `marker` and `promote` place a marker, and once it has a position, it keeps it.
spec fn places_markers_rightly(was: Survey, now: Survey, event: Event) -> Bool {
  every name: Text {
    if was.marker_position(name) is none and is_placed_by(event, name) {
      now.markers.has(name) and now.marker_position(name) == was.place_for(name, event)
    } else {
      now.markers.get(name) == was.markers.get(name)
    }
  }
}

spec fn is_placed_by(event: Event, name: Text) -> Bool {
  (event is :marker(marker) and marker.name == name) or (event is :promote(point) and point == name)
}

// Unless it's corrected, a marker is where it was entered, or just where its point is confirmed.
spec fn Survey.place_for(self, name: Text, event: Event) -> Position? {
  if @corrections.get(name) is some(right) { return right }
  if event is :marker(marker) {
    return Position { east: marker.east, north: marker.north, height: marker.height }
  }

  if (try @settled.get(name)).fate is :confirmed(found) { found.position } else { none }
}

// No point is ever lost or made up.
spec fn loses_no_point(was: Survey, now: Survey, event: Event) -> Bool {
  every name: Text {
    now.has_point(name) == (was.has_point(name) or measures(event, name))
  }
}

spec fn measures(event: Event, name: Text) -> Bool { event is :point(new) and new.name == name }

pub spec fn Survey.has_point(self, name: Text) -> Bool { @awaiting.has(name) or @settled.has(name) }

spec fn Survey.is_to_measure_again(self, name: Text) -> Bool {
  @settled.get(name) is some(point) and point.fate is :measure_again(_)
}

// A new measurement isn't confirmed, so it takes any earlier one off the map.
spec fn keeps_the_measurement(now: Survey, event: Event) -> Bool {
  if event is :point(new) {
    shot = Shot { record: now.event_count, reading: new.reading, note: new.note }
    now.awaiting.get(new.name) == shot
      or (now.is_to_measure_again(new.name) and now.settled[new.name].shot == shot)
  }
}

// If the earlier one was confirmed, it's kept just as it was. Nothing else is, and none is dropped.
spec fn keeps_replaced_points(was: Survey, now: Survey, event: Event) -> Bool {
  if event is :point(new)
      and was.settled.get(new.name) is some(SettledPoint { shot, fate: :confirmed(found) }) {
    kept = ReplacedPoint { name: new.name, shot, found, replaced_by: now.event_count }
    identical(now.replaced, was.replaced + [kept])
  } else {
    identical(now.replaced, was.replaced)
  }
}

// A point starts to wait only when it's measured, and only if there's a check before it. It can
// also go back to waiting, by `stayed`.
spec fn starts_waiting_rightly(was: Survey, now: Survey, event: Event) -> Bool {
  every name, shot in now.awaiting {
    was.awaiting.get(name) == shot
      or (was.brings_back(event, name) and was.settled.get(name)?.shot == shot)
      or (event is :point(new)
        and new.name == name
        and shot.reading == new.reading
        and shot.record == now.event_count
        and was.standing is :checked(_))
  }
}

// Only a waiting point can become confirmed, and only by a marker's sighting.
spec fn confirms_only_waiting_points(was: Survey, now: Survey, event: Event) -> Bool {
  every name, point in now.settled {
    if point.fate is :confirmed(_) {
      (was.settled.get(name) is some(earlier) and is_no_surer(point, earlier))
        or (event is :check(_) and was.awaiting.get(name) == point.shot)
    }
  }
}

// Once its check is over, only measuring a point again changes it, or taking back the `moved` that
// it was lost to.
spec fn leaves_settled_points(was: Survey, now: Survey, event: Event) -> Bool {
  every name, point in was.settled {
    identical(now.settled.get(name), point)
      or measures(event, name)
      or was.brings_back(event, name)
      or (event is :check(_) and was.round.judged.has(name) and only_settles(was, now))
  }
}

// No point comes or goes. A waiting one may be settled, and a settled one may be judged again, if
// its check is still going on.
spec fn only_settles(was: Survey, now: Survey) -> Bool {
  (every name, shot in now.awaiting { was.awaiting.get(name) == shot })
    and (every name, shot in was.awaiting {
      now.awaiting.has(name) or (now.settled.get(name) is some(point) and point.shot == shot)
    })
    and (every name, _ in now.settled { was.has_point(name) })
    and every name, earlier in was.settled {
      now.settled.get(name) is some(point)
        and is_no_surer(point, earlier)
        and (was.round.judged.has(name) or identical(point, earlier))
    }
}

// It's the same measurement, and if it's confirmed, it already was, in the same place.
spec fn is_no_surer(now: SettledPoint, was: SettledPoint) -> Bool {
  now.shot == was.shot
    and if now.fate is :confirmed(found) {
      was.fate is :confirmed(earlier) and found.position == earlier.position
    }
}

// ---- What an event does to the check that's going on ----

spec fn follows_the_rules_of_a_check(
  was: Survey,
  now: Survey,
  event: Event,
  report: Report,
) -> Bool {
  has_only_real_sightings(was, now, event)
    and judges_only_waiting_points(was, now)
    and fails_rightly(was, now, event, report)
    and is_rightly_ready(was, now, event, report)
    and ends_the_check_rightly(now, event)
    and if event is :check(new) {
      counts_a_further_marker(was, now, new) and is_rightly_blamed(was, now, new, report)
    } else {
      identical(now.setups, was.setups)
    }
}

// Checks are made of what was really sighted, and of where the markers are known to be.
spec fn has_only_real_sightings(was: Survey, now: Survey, event: Event) -> Bool {
  every seen in now.round.sightings {
    was.round.sightings.has(seen) or (event is :check(new) and now.is_latest_sighting(seen, new))
  }
}

spec fn Survey.is_latest_sighting(self, seen: MarkerSighting, sighting: Sighting) -> Bool {
  seen.record == @event_count
    and seen.marker == sighting.name
    and seen.reference.reading == sighting.reading
    and @markers.get(sighting.name) is some(some(known))
    and seen.reference.position == known
}

spec fn judges_only_waiting_points(was: Survey, now: Survey) -> Bool {
  every name in now.round.judged { was.round.judged.has(name) or was.awaiting.has(name) }
}

// A point that's waiting when a check fails has to be measured again, so no later one confirms it.
spec fn fails_rightly(was: Survey, now: Survey, event: Event, report: Report) -> Bool {
  if was.shows_a_move(event) or report.finding is some(:markers_disagree(_, _)) {
    rejects_waiting_points(was, now)
  }
}

// The operator says so, or a marker isn't where the setup expects it, or has no place to be.
spec fn Survey.shows_a_move(self, event: Event) -> Bool {
  event is :moved
    or (event is :check(sighting) and @markers.get(sighting.name) is some(none))
    or (event is :check(sighting)
      and @marker_position(sighting.name) is some(position)
      and @standing.setup() is some(setup)
      and not are_near(setup.pose.locate(sighting.reading), position, @tolerance))
}

spec fn rejects_waiting_points(was: Survey, now: Survey) -> Bool {
  every name, _ in was.awaiting { now.is_to_measure_again(name) }
}

// Points can be measured only behind the check that this very sighting completes, or behind the
// same one as before, if nothing has cast doubt on it but a `moved` that's now taken back.
spec fn is_rightly_ready(was: Survey, now: Survey, event: Event, report: Report) -> Bool {
  if now.standing is :checked(_) {
    report.finding is not some(:markers_disagree(_, _))
      and ((identical(was.standing, now.standing) and not was.shows_a_move(event))
        or (event is :stayed and identical(was.departure?.standing, now.standing))
        or (event is :check(_)
          and now.stands_on_this_round()
          and now.round.sightings.last()?.record == now.event_count))
  }
}

// A point or a `moved` begins a new round. A promotion only ends the judging, so that no marker is
// left standing on a point that's withdrawn.
spec fn ends_the_check_rightly(now: Survey, event: Event) -> Bool {
  (if event is :point(_) | :moved { now.round.sightings.is_empty() })
    and if event is :promote(_) { now.round.judged.is_empty() }
}

// A marker that's new to the check is part of it, even if the others have already passed it.
spec fn counts_a_further_marker(was: Survey, now: Survey, sighting: Sighting) -> Bool {
  if every earlier in was.round.sightings { earlier.marker != sighting.name } {
    keeps_judging(was, now)
      and if was.shows_a_move(:check(sighting)) { withdraws_judged_points(was, now) }
  }
}

// A check goes on judging the same points, until it fails them.
spec fn keeps_judging(was: Survey, now: Survey) -> Bool {
  every name: Text {
    if was.standing.setup() is some(setup) and was.is_at_stake(name, setup) {
      now.is_at_stake(name, setup) or now.is_to_measure_again(name)
    }
  }
}

// The point is waiting, or its check is still going on. Either way, its setup is still this one.
spec fn Survey.is_at_stake(self, name: Text, setup: Setup) -> Bool {
  (@awaiting.has(name) or @round.judged.has(name)) and identical(@standing.setup(), setup)
}

spec fn withdraws_judged_points(was: Survey, now: Survey) -> Bool {
  every name in was.round.judged { now.is_to_measure_again(name) }
}

// A marker is named as out of place only if the setup that the instrument was last on shows it so.
spec fn is_rightly_blamed(was: Survey, now: Survey, sighting: Sighting, report: Report) -> Bool {
  match report.finding {
    some(:misses(_, _)) => was.standing.setup() is some(setup)
      and now.round.shows_out(sighting.name, setup, now.tolerance)
    some(:markers_disagree(some(suspect), _)) => was.standing.setup() is some(setup)
      and now.round.shows_out(suspect.marker, setup, now.tolerance)
    else => true
  }
}

// The check has sighted the marker, and the setup doesn't put it where it's known to be.
spec fn Round.shows_out(self, marker: Text, setup: Setup, tolerance: Metres) -> Bool {
  (any seen in @sightings { seen.marker == marker }) and every seen in @sightings {
    if seen.marker == marker { not is_seen_in_place(seen, setup.pose, tolerance) }
  }
}

// ---- What `moved` sets aside, and `stayed` brings back ----

// Only the first `moved` of a run sets anything aside. That's kept just as it was until `stayed` or
// a sighting, except that a restart reaches it too.
spec fn is_rightly_set_aside(was: Survey, now: Survey, event: Event) -> Bool {
  match (event, was.departure) {
    (:check(_) | :point(_) | :stayed, _) => now.departure is none
    (:moved, none) => now.departure is some(left)
      and identical(left.awaiting, was.awaiting)
      and identical(left.standing, was.standing)
    (:restart, some(earlier)) => now.departure is some(left)
      and identical(left.awaiting, earlier.awaiting)
      and if earlier.standing is :checked(before) {
        identical(left.standing, Standing.restarted(before))
      } else {
        identical(left.standing, earlier.standing)
      }
    else => identical(now.departure, was.departure)
  }
}

// `stayed` brings back just what `moved` set aside, and not the check that it ended.
spec fn is_rightly_brought_back(was: Survey, now: Survey, event: Event) -> Bool {
  if event is :stayed and was.departure is some(left) {
    identical(now.awaiting, left.awaiting)
      and identical(now.standing, left.standing)
      and now.round.sightings.is_empty()
  }
}

// The event is a `stayed`, and this is one of the points that it brings back.
spec fn Survey.brings_back(self, event: Event, name: Text) -> Bool {
  event is :stayed and @departure is some(left) and left.awaiting.has(name)
}

// ---- What the steps of a sighting tell each other ----

// `apply` has given the sighting its number, and it's too late for `stayed`.
spec fn Survey.is_taking_a_sighting(self) -> Bool {
  @last_restart < @event_count and @last_point < @event_count and @departure is none
}

spec fn Survey.is_of_this_round(self, check: Check) -> Bool {
  check.sightings == @round.sightings and check.tolerance == @tolerance and check.grid == @grid
}

spec fn Survey.stands_on_this_round(self) -> Bool {
  @standing is :checked(latest) and latest.check.sightings == @round.sightings
}

// The measurement is settled, and if it's confirmed, these two checks vouch for it.
spec fn is_judged(
  point: SettledPoint?,
  shot: Shot,
  before: Frozen<SetupCheck>,
  after: Frozen<SetupCheck>,
  tolerance: Metres,
) -> Bool {
  point is some(settled)
    and settled.shot == shot
    and if settled.fate is :confirmed(found) {
      identical(found.before, before)
        and identical(found.after, after)
        and is_vouched_for(shot, found, tolerance)
    }
}
