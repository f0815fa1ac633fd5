// The terms that the survey's claims are written in. None of this is built into the program.
part of survey

// What's true of every Survey
// ---------------------------

// The point's two checks vouch for it, by the markers and the grid as they are now. It was measured
// from a listed setup, and not from the newest while that can still be refined.
spec fn Survey.is_sound_confirmation(self, shot: Shot, found: Confirmation) -> Bool {
  is_vouched_for(shot, found, @tolerance)
    and @is_current(found.before.check)
    and @is_current(found.after.check)
    and is_listed(found.before.setup, @setups)
    and not (@round.has_solved_setup and found.before.setup.number == @setups.size)
}

// Its setup is listed, and points wait only behind a current check that came before them. The check
// that a new point would wait behind was sighted since the last restart.
spec fn Survey.is_sound_standing(self, standing: Standing, awaiting: Map<Text, Shot>) -> Bool {
  (if standing.setup() is some(setup) { is_listed(setup, @setups) })
    and (every _, shot in awaiting {
      standing is :restarted(before) | :checked(before) and came_before(before.check, shot.record)
    })
    and (if standing is :restarted(before) | :checked(before) {
      @is_current(before.check) and came_before(before.check, @event_count + 1)
    })
    and if standing is :checked(before) { came_after(before.check, @last_restart) }
}

// The check was held to the job's tolerance, on its grid, and rests on its markers as they are now.
spec fn Survey.is_current(self, check: Check) -> Bool {
  check.tolerance == @tolerance
    and check.grid == @grid
    and are_up_to_date(check.sightings, @markers)
}

spec fn came_before(check: Check, record: Int) -> Bool {
  every sighting in check.sightings { sighting.record < record }
}

spec fn came_after(check: Check, record: Int) -> Bool {
  every sighting in check.sightings { sighting.record > record }
}

// While `moved` can be taken back, there's no setup and no check, and the points that it set aside
// are to be measured again.
spec fn Survey.has_given_up(self, left: Departure) -> Bool {
  @standing is :unknown
    and @round.sightings.is_empty()
    and not @round.has_solved_setup
    and every name, shot in left.awaiting {
      @settled.get(name) is some(point) and point.shot == shot and point.fate is :measure_again(_)
    }
}

// The check that's going on comes after every point, and after the last restart.
spec fn Survey.has_records_in_order(self) -> Bool {
  @last_restart <= @event_count
    and @last_point <= @event_count
    and (every _, shot in @awaiting { shot.record <= @last_point })
    and (every _, point in @settled { point.shot.record <= @last_point })
    and every sighting in @round.sightings {
      @last_point < sighting.record and @last_restart < sighting.record <= @event_count
    }
}

// The round rests on its markers as they are now, and a setup that it has solved has no points.
// While it can still withdraw its points, it's the check that the instrument last passed.
spec fn Survey.has_sound_round(self) -> Bool {
  are_up_to_date(@round.sightings, @markers)
    and (if @round.has_solved_setup { @awaiting.is_empty() and @round.judged.is_empty() })
    and every name in @round.judged {
      @settled.get(name) is some(point)
        and @standing is :checked(latest)
        and if point.fate is :confirmed(found) { identical(found.before.setup, latest.setup) }
    }
}

spec fn are_up_to_date(sightings: [MarkerSighting], markers: Map<Text, Position?>) -> Bool {
  every sighting in sightings {
    markers.get(sighting.marker) is some(some(position)) and sighting.reference.position == position
  }
}

spec fn is_listed(setup: Setup, setups: [Setup]) -> Bool {
  1 <= setup.number <= setups.size and identical(setups[setup.number - 1], setup)
}

pub spec fn is_vouched_for(shot: Shot, found: Confirmation, tolerance: Metres) -> Bool {
  (before, after) = (found.before, found.after)
  identical(before.setup, after.setup)
    and came_before(before.check, shot.record)
    and came_after(after.check, shot.record)
    and found.position == before.setup.pose.locate(shot.reading)
    and agree_on(shot.reading, before, after, tolerance)
}

// The setup and its two checks put the point in three places, each near the other two.
pub spec fn agree_on(
  reading: Reading,
  before: SetupCheck,
  after: SetupCheck,
  tolerance: Metres,
) -> Bool {
  by_setup = before.setup.pose.locate(reading)
  by_before = before.check.pose.locate(reading)
  by_after = after.check.pose.locate(reading)
  are_near(by_before, by_after, tolerance)
    and are_near(by_setup, by_before, tolerance)
    and are_near(by_setup, by_after, tolerance)
}

pub spec fn Survey.has_point(self, name: Text) -> Bool { @awaiting.has(name) or @settled.has(name) }

spec fn Survey.is_to_measure_again(self, name: Text) -> Bool {
  @settled.get(name) is some(point) and point.fate is :measure_again(_)
}

spec fn Survey.is_latest_sighting(self, seen: MarkerSighting, sighting: Sighting) -> Bool {
  seen.record == @event_count
    and seen.marker == sighting.name
    and seen.reference.reading == sighting.reading
    and @markers.get(sighting.name) is some(some(known))
    and seen.reference.position == known
}

// It's the same measurement, and if it's confirmed, it already was, in the same place.
spec fn is_no_surer(now: SettledPoint, was: SettledPoint) -> Bool {
  now.shot == was.shot
    and if now.fate is :confirmed(found) {
      was.fate is :confirmed(earlier) and found.position == earlier.position
    }
}

// No point comes or goes. A waiting one may be settled, and a settled one may be judged again, if
// its check is still going on.
spec fn only_settles(was: Survey, now: Survey) -> Bool {
  (every name, shot in now.awaiting { was.awaiting.get(name) == shot })
    and (every name, shot in was.awaiting {
      now.awaiting.has(name) or (now.settled.get(name) is some(point) and point.shot == shot)
    })
    and (every name, _ in now.settled { was.has_point(name) })
    and every name, earlier in was.settled {
      now.settled.get(name) is some(point)
        and is_no_surer(point, earlier)
        and (was.round.judged.has(name) or identical(point, earlier))
    }
}

spec fn is_placed_by(event: Event, name: Text) -> Bool {
  (event is :marker(marker) and marker.name == name) or (event is :promote(point) and point == name)
}

// Unless it's corrected, a marker is where it was entered, or just where its point is confirmed.
spec fn Survey.place_for(self, name: Text, event: Event) -> Position? {
  if @corrections.get(name) is some(right) { return right }
  if event is :marker(marker) {
    return Position { east: marker.east, north: marker.north, height: marker.height }
  }

  if (try @settled.get(name)).fate is :confirmed(found) { found.position } else { none }
}

// The operator says so, or a marker isn't where the setup expects it, or has no place to be.
spec fn Survey.shows_a_move(self, event: Event) -> Bool {
  event is :moved
    or (event is :check(sighting) and @markers.get(sighting.name) is some(none))
    or (event is :check(sighting)
      and @marker_position(sighting.name) is some(position)
      and @standing.setup() is some(setup)
      and not are_near(setup.pose.locate(sighting.reading), position, @tolerance))
}

// The check has sighted the marker, and the setup doesn't put it where it's known to be.
spec fn Round.shows_out(self, marker: Text, setup: Setup, tolerance: Metres) -> Bool {
  (any seen in @sightings { seen.marker == marker }) and every seen in @sightings {
    if seen.marker == marker { not is_seen_in_place(seen, setup.pose, tolerance) }
  }
}

// A marker is named as out of place only if the setup that the instrument was last on shows it so.
spec fn is_rightly_blamed(was: Survey, now: Survey, sighting: Sighting, report: Report) -> Bool {
  match report.finding {
    some(:misses(_, _)) => was.standing.setup() is some(setup)
      and now.round.shows_out(sighting.name, setup, now.tolerance)
    some(:markers_disagree(some(suspect), _)) => was.standing.setup() is some(setup)
      and now.round.shows_out(suspect.marker, setup, now.tolerance)
    else => true
  }
}

// The marker is new to the check that's going on.
spec fn Survey.is_further(self, sighting: Sighting) -> Bool {
  every earlier in @round.sightings { earlier.marker != sighting.name }
}

// The point is waiting, or its check is still going on. Either way, its setup is still this one.
spec fn Survey.is_at_stake(self, name: Text, setup: Setup) -> Bool {
  (@awaiting.has(name) or @round.judged.has(name)) and identical(@standing.setup(), setup)
}

// A check goes on judging the same points, until it fails them.
spec fn keeps_judging(was: Survey, now: Survey) -> Bool {
  every name: Text {
    if was.standing.setup() is some(setup) and was.is_at_stake(name, setup) {
      now.is_at_stake(name, setup) or now.is_to_measure_again(name)
    }
  }
}

// The event is a `stayed`, and this is one of the points that it brings back.
spec fn Survey.brings_back(self, event: Event, name: Text) -> Bool {
  event is :stayed and @departure is some(left) and left.awaiting.has(name)
}

// Only the first `moved` of a run sets anything aside. That's kept just as it was until `stayed` or
// a sighting, except that a restart reaches it too.
spec fn is_rightly_set_aside(was: Survey, now: Survey, event: Event) -> Bool {
  match (event, was.departure) {
    (:check(_) | :point(_) | :stayed, _) => now.departure is none
    (:moved, none) => now.departure is some(left)
      and identical(left.awaiting, was.awaiting)
      and identical(left.standing, was.standing)
    (:restart, some(earlier)) => now.departure is some(left)
      and identical(left.awaiting, earlier.awaiting)
      and if earlier.standing is :checked(before) {
        identical(left.standing, Standing.restarted(before))
      } else {
        identical(left.standing, earlier.standing)
      }
    else => identical(now.departure, was.departure)
  }
}

// Points can be measured only behind the check that this very sighting completes, or behind the
// same one as before, if nothing has cast doubt on it but a `moved` that's now taken back.
spec fn is_rightly_ready(was: Survey, now: Survey, event: Event, report: Report) -> Bool {
  if now.standing is :checked(latest) {
    report.finding is not some(:markers_disagree(_, _))
      and ((identical(was.standing, now.standing) and not was.shows_a_move(event))
        or (event is :stayed and identical(was.departure?.standing, now.standing))
        or (event is :check(_)
          and latest.check.sightings == now.round.sightings
          and now.round.sightings.last()?.record == now.event_count))
  }
}

// The measurement is settled, and if it's confirmed, these two checks vouch for it.
spec fn is_judged(
  point: SettledPoint?,
  shot: Shot,
  before: Frozen<SetupCheck>,
  after: Frozen<SetupCheck>,
  tolerance: Metres,
) -> Bool {
  point is some(settled)
    and settled.shot == shot
    and if settled.fate is :confirmed(found) {
      identical(found.before, before)
        and identical(found.after, after)
        and is_vouched_for(shot, found, tolerance)
    }
}
