// Decides, one event at a time, where the instrument stands and which points are confirmed.
//
// survey_round.stet works out what a check's sightings show. The terms in the claims are defined in
// survey_rules.stet, and survey_proofs.stet has the claims about several events in a row.
part survey_proofs, survey_round, survey_rules

import ./checks { Check, MarkerSighting, is_seen_in_place }
import ./events { Event, Sighting }
import ./geometry { Metres, Pose, Position, Reading, Reference, Tolerance, are_near, is_within }
import ./grids { Grid }

// One stand of the tripod. Setups are numbered from 1.
pub data Setup { number: Size, pose: Pose, solved_by: Frozen<Check> }

pub fn Setup.markers(self) -> List<Text> { @solved_by.sightings.map(each => copy each.marker) }

// A check that found the instrument on this setup. Its points share it.
pub type SetupCheck { pub readonly setup: Setup, pub readonly check: Check }
  claim every sighting in @check.sightings {
    is_seen_in_place(sighting, @setup.pose, @check.tolerance)
  }

// A measurement of a point. `record` is its event's number, counting from 1.
pub data Shot { record: Size, reading: Reading, note: Text }

pub data Confirmation { position: Position, before: Frozen<SetupCheck>, after: Frozen<SetupCheck> }

pub table Doubt   | text: Str {
  no_check_before | "no check before it"
  check_failed    | "the check after it failed"
  checks_disagree | "the checks before and after it disagree"
  setup_disagrees | "its checks agree but not with the setup"
  tripod_moved    | "the tripod was moved before a check"
}

pub type Fate = confirmed(Confirmation) | measure_again(Doubt)
pub data SettledPoint { shot: Shot, fate: Fate }

// Using a point's name again supersedes its earlier measurement, which goes one of two ways.
pub type Superseded =
  | dropped(record: Size)   // It wasn't confirmed, so only the journal has it.
  | replaced(record: Size)  // It was confirmed, so it's kept as a ReplacedPoint.

// `replaced_by` is the record that used its name again.
pub data ReplacedPoint { name: Text, shot: Shot, found: Confirmation, replaced_by: Size }

// What's known of the instrument.
pub type Standing =
  | unknown                        // It has no setup yet, or has been moved.
  | in_doubt(Setup)                // A check of this setup has failed.
  | restarted(Frozen<SetupCheck>)  // This is the check before the points that are waiting.
  | checked(Frozen<SetupCheck>)    // This is the check before the next point.

// Returns the setup that the instrument was last known to be on.
pub fn Standing.setup(self) -> Setup? {
  match self {
    :unknown => none
    :in_doubt(setup) => setup
    :restarted(before) | :checked(before) => before.setup
  }
}

// Nothing watched the instrument while no recorder ran.
fn Standing.after_restart(self) -> Standing {
  if self is :checked(before) { :restarted(before) } else { self }
}

// What `moved` gave up, and `stayed` can bring back.
pub data Departure { standing: Standing, awaiting: Map<Text, Shot> }

// What an event did.
pub data Report {
  finding: Finding? = none,
  confirmed: Size = 0,  // points that were waiting
  rejected: Size = 0,   // points that now have to be measured again
  // One of those points has checks that agree, but not with the setup.
  needs_fresh_setup: Bool = false,
  superseded: Superseded? = none,
}

fn Report.count_rejected(edit self, doubt: Doubt) {
  @rejected += 1
  if doubt is :setup_disagrees { @needs_fresh_setup = true }
}

pub type Survey {
  pub readonly tolerance: Tolerance,
  pub readonly corrections: Map<Text, Position>,
  pub readonly grid: Grid,
  pub readonly event_count: Size = 0,
  pub readonly markers: Map<Text, Position?> = Map(),  // none if it's a point that isn't confirmed
  pub readonly setups: List<Setup> = [],
  pub readonly standing: Standing = :unknown,
  pub readonly awaiting: Map<Text, Shot> = Map(),
  pub readonly settled: Map<Text, SettledPoint> = Map(),
  pub readonly replaced: List<ReplacedPoint> = [],
  pub readonly departure: Departure? = none,  // from `moved` until `stayed` or the next sighting
  pub readonly last_restart: Size = 0,        // the number of its event
  round: Round = Round {},
  last_point: Size = 0,  // the number of its event, which only the claims read
}
  // Every confirmed point can be relied on, whether it's on the map or has been replaced.
  claim every _, point in @settled {
    if point.fate is :confirmed(found) { @is_sound_confirmation(point.shot, found) }
  }
  claim every point in @replaced { @is_sound_confirmation(point.shot, point.found) }

  // So can the standing that points wait behind, and the one that `stayed` would bring back.
  claim @is_sound_standing(@standing, @awaiting)
  claim if @departure is some(left) {
    @is_sound_standing(left.standing, left.awaiting) and @has_given_up(left)
  }

  // Each setup is just what its check gave.
  claim every setup in @setups {
    identical(setup.pose, setup.solved_by.pose) and @is_current(setup.solved_by)
  }

  // No point is both waiting and settled.
  claim every name, _ in @awaiting { not @settled.has(name) }

  // A corrected marker is where its correction says.
  claim every name, position in @markers {
    if @corrections.get(name) is some(right) { position == right }
  }

  claim @has_records_in_order() and @has_sound_round()

// A Survey's corrections and grid are fixed from the start. To change them, a Job makes a new one.
pub fn Survey.new(
  tolerance: Tolerance,
  take corrections: Map<Text, Position> = Map(),
  grid: Grid = :ground,
) -> Survey {
  Survey { tolerance, corrections, grid }
}

pub fn Survey.apply(edit self, event: Event) -> Report {
  claim counts_the_event(old self, self, event)
  claim places_markers_rightly(old self, self, event)
  claim loses_no_point(old self, self, event)
  claim keeps_the_measurement(self, event)
  claim keeps_replaced_points(old self, self, event)
  claim starts_waiting_rightly(old self, self, event)
  claim confirms_only_waiting_points(old self, self, event)
  claim leaves_settled_points(old self, self, event)
  claim follows_the_rules_of_a_check(old self, self, event, result)
  claim is_rightly_set_aside(old self, self, event)
  claim is_rightly_brought_back(old self, self, event)

  @event_count += 1
  if event is :check(_) | :point(_) { @departure = none }
  match event {
    :marker(marker) => {
      @place_marker(marker.name, marker.position())
      Report {}
    }
    :correct(_) | :grid(_) => Report {}
    :promote(name) => {
      @round.judged = []  // Later setups may rest on the point, so its check has to be over.
      @place_marker(name, @position_of(name))
      Report {}
    }
    :check(sighting) => @sight_marker(sighting)
    :point(sighting) => @measure_point(sighting)
    :moved => {
      awaiting = @reject_awaiting(:tripod_moved)
      rejected = awaiting.size

      // Another `moved` in a row has nothing left to give up.
      if @departure is none { @departure = Departure { standing: @standing, awaiting } }
      @standing = :unknown
      @round = Round {}
      Report { rejected }
    }
    :stayed => {
      @take_back_move()
      Report {}
    }
    :restart => {
      @standing = @standing.after_restart()
      if edit @departure is some(left) { left.standing = left.standing.after_restart() }
      @round = Round {}
      @last_restart = @event_count
      Report {}
    }
  }
}

pub fn Survey.marker_position(self, name: Str) -> Position? { try @markers.get(name) }

// A marker that has a position keeps it, since setups may have been solved from it.
fn Survey.place_marker(edit self, name: Str, position: Position?) {
  if @marker_position(name) is none { @markers[name] = @corrections.get(name) else position }
}

fn Survey.measure_point(edit self, sighting: Sighting) -> Report {
  proved require @departure is none
  proved require if @standing is :checked(before) { came_before(before.check, @event_count) }

  superseded = @supersede(sighting.name)
  shot = Shot { record: @event_count, reading: sighting.reading, note: sighting.note }
  @round = Round {}
  @last_point = @event_count
  if @standing is :checked(_) {
    _ = @settled.swap_remove(sighting.name)
    @awaiting[sighting.name] = shot
  } else {
    _ = @awaiting.swap_remove(sighting.name)
    @settled[sighting.name] = SettledPoint { shot, fate: :measure_again(:no_check_before) }
  }

  Report { superseded }
}

// Keeps the name's earlier measurement if it's confirmed. Returns none if the name is new.
fn Survey.supersede(edit self, name: Str) -> Superseded? {
  if @awaiting.get(name) is some(shot) { return :dropped(shot.record) }
  earlier = try @settled.get(name)
  :confirmed(found) = earlier.fate else return :dropped(earlier.shot.record)
  @replaced.push(ReplacedPoint { name, shot: earlier.shot, found, replaced_by: @event_count })
  :replaced(earlier.shot.record)
}

// The check that `moved` ended stays ended.
fn Survey.take_back_move(edit self) {
  claim @departure is none and is_rightly_brought_back(old self, self, :stayed)
  claim if old @departure is none { identical(self, old self) }
  claim if old @departure is some(left) {
    (every name, _ in left.awaiting { not @settled.has(name) }) and every name: Text {
      left.awaiting.has(name) or identical(@settled.get(name), (old @settled).get(name))
    }
  }

  Departure { standing, awaiting } = @departure.take() else return
  for name, _ in awaiting { _ = @settled.swap_remove(name) }
  @standing = standing
  @awaiting = awaiting
}

// Adds the sighting to the check that's going on, and acts on what that check now shows.
fn Survey.sight_marker(edit self, sighting: Sighting) -> Report {
  proved require @is_taking_a_sighting()
  claim only_settles(old self, self)
  claim follows_the_rules_of_a_check(old self, self, :check(sighting), result)

  if not @markers.has(sighting.name) { return Report { finding: :unknown_marker } }

  // A further marker belongs to the same check, even if that has passed without it. One that the
  // check has already seen can only show that something has shifted since.
  is_further = not @round.has_seen(sighting.name)

  match @add_to_round(sighting) {
    :undecided(finding) => Report { finding }
    :failed(finding) => Report { finding, rejected: @fail_check(is_further) }
    :same_setup(passed) => @continue_setup(passed, is_further)
    :refined_setup(check) => Report { finding: :refined_setup(@solve_setup(check)) }
    :new_setup(check, previous) => {
      rejected = @fail_check(is_further)  // No check can now confirm the last setup's points.
      Report { finding: :new_setup(@solve_setup(check), previous), rejected }
    }
  }
}

// Returns what the round shows, now that it has this sighting.
fn Survey.add_to_round(edit self, sighting: Sighting) -> Conclusion {
  proved require @is_taking_a_sighting()

  // If the marker has no place, nobody can tell whether it shows a move. So it can't be passed
  // over.
  position = @marker_position(sighting.name) else return :failed(:unconfirmed_marker)
  reference = Reference { position, reading: sighting.reading }
  latest = MarkerSighting { record: @event_count, marker: sighting.name, reference }
  setup = @standing.setup()
  @round.add(latest, setup, @tolerance)
  @round.conclusion(latest, setup, @tolerance, @grid)
}

// Puts the setup in doubt, rejects the points that depend on this check, and returns how many.
fn Survey.fail_check(edit self, is_further: Bool) -> Size {
  claim only_settles(old self, self) and @awaiting.is_empty() and @round.judged.is_empty()
  claim @standing is :unknown | :in_doubt(_)
  claim rejects_waiting_points(old self, self)
  claim if is_further { withdraws_judged_points(old self, self) }

  withdrawn = if is_further { @withdraw_judged() } else { 0 }
  rejected = @reject_awaiting(:check_failed).size
  @round.judged = []
  if @standing.setup() is some(setup) { @standing = :in_doubt(setup) }
  withdrawn + rejected
}

// Takes the points that this check has confirmed off the map, and returns how many there were.
fn Survey.withdraw_judged(edit self) -> Size {
  claim only_settles(old self, self) and withdraws_judged_points(old self, self)

  var withdrawn: Size = 0
  for name in @round.judged {
    edit point = @settled.get(name) else panic("a point that's been judged is settled")
    if point.fate is :confirmed(_) {
      point.fate = :measure_again(:check_failed)
      withdrawn += 1
    }
  }

  withdrawn
}

// Holds the points that this check has confirmed to the whole of it. Reports those that it
// withdrew.
fn Survey.judge_again(edit self, whole: Frozen<SetupCheck>) -> Report {
  proved require identical(@standing.setup(), whole.setup) and @is_of_this_round(whole.check)
  claim only_settles(old self, self)

  var report = Report {}
  for name in @round.judged {
    edit point = @settled.get(name) else panic("a point that's been judged is settled")
    :confirmed(found) = point.fate else continue
    point.fate = fate_between(found.before, point.shot.reading, whole, @tolerance)
    if point.fate is :measure_again(doubt) { report.count_rejected(doubt) }
  }

  report
}

// Returns the points that were waiting.
fn Survey.reject_awaiting(edit self, doubt: Doubt) -> Map<Text, Shot> {
  claim identical(result, old @awaiting)
  claim every name, point in old @settled { identical(@settled.get(name), point) }
  claim only_settles(old self, self) and @awaiting.is_empty()
  claim rejects_waiting_points(old self, self)

  shots = replace(edit @awaiting, Map())
  for name, shot in shots {
    invariant every other: Text {
      if shots.get(other) is some(done) and not _rest.has(other) {
        @settled.get(other) is some(point)
          and point.shot == done
          and point.fate is :measure_again(_)
      } else {
        identical(@settled.get(other), (old @settled).get(other))
      }
    }

    @settled[name] = SettledPoint { shot, fate: :measure_again(doubt) }
  }

  shots
}

// Puts the instrument on the setup that this check gives. A round has only one, its latest.
fn Survey.solve_setup(edit self, take check: Check) -> Setup {
  proved require @awaiting.is_empty() and @round.judged.is_empty()
  proved require @is_of_this_round(check) and @departure is none
  claim @stands_on_this_round()

  if @round.has_solved_setup { _ = @setups.pop() }
  setup = Setup { number: @setups.size + 1, pose: check.pose, solved_by: Frozen.of(check) }
  @setups.push(setup)
  @round.has_solved_setup = true
  @standing = :checked(Frozen.of(SetupCheck { setup, check }))
  setup
}

// Judges the waiting points by a check that has passed, and makes it the check before the next one.
fn Survey.continue_setup(edit self, take passed: SetupCheck, is_further: Bool) -> Report {
  proved require identical(@standing.setup(), passed.setup) and not @round.has_solved_setup
  proved require @is_of_this_round(passed.check)
  claim result.finding is some(:same_setup(_)) and @stands_on_this_round()
  claim only_settles(old self, self) and keeps_judging(old self, self)
  claim judges_only_waiting_points(old self, self)

  after = Frozen.of(passed)
  var report = if is_further { @judge_again(after) } else { Report {} }
  report.finding = :same_setup(after.setup)
  if @standing is :restarted(before) | :checked(before) {
    shots = replace(edit @awaiting, Map())
    spec rejudged = @settled
    for name, shot in shots {
      invariant every other: Text {
        if shots.get(other) is some(done) and not _rest.has(other) {
          @round.judged.has(other)
            and is_judged(@settled.get(other), done, before, after, @tolerance)
        } else {
          identical(@settled.get(other), rejudged.get(other))
        }
      }

      fate = fate_between(before, shot.reading, after, @tolerance)
      match fate {
        :confirmed(_) => report.confirmed += 1
        :measure_again(doubt) => report.count_rejected(doubt)
      }

      @settled[name] = SettledPoint { shot, fate }
      @round.judged.push(name)
    }
  }

  @standing = :checked(after)
  report
}

// The checks are compared at the point itself, because a twist of the tripod that's too small to
// show at a nearby marker can still throw a distant point well out.
fn fate_between(
  before: Frozen<SetupCheck>,
  reading: Reading,
  after: Frozen<SetupCheck>,
  tolerance: Tolerance,
) -> Fate {
  claim (result is :confirmed(_)) == agree_on(reading, before, after, tolerance)
  claim if result is :confirmed(found) {
    identical(found.before, before)
      and identical(found.after, after)
      and found.position == before.setup.pose.locate(reading)
  }

  // The checks are said to disagree just when they do. Otherwise it's the setup that's at odds.
  claim if result is :measure_again(doubt) { doubt is :checks_disagree | :setup_disagrees }
  claim (result is :measure_again(:checks_disagree))
    == not are_near(before.check.pose.locate(reading), after.check.pose.locate(reading), tolerance)

  position = before.setup.pose.locate(reading)
  by_before = before.check.pose.locate(reading)
  by_after = after.check.pose.locate(reading)
  if not is_within(by_before, by_after, tolerance) { return :measure_again(:checks_disagree) }
  if not is_within(position, by_before, tolerance) or not is_within(position, by_after, tolerance) {
    return :measure_again(:setup_disagrees)
  }

  :confirmed(Confirmation { position, before, after })
}

// Returns where the point is, if it's confirmed.
pub fn Survey.position_of(self, name: Str) -> Position? {
  if (try @settled.get(name)).fate is :confirmed(found) { found.position } else { none }
}
