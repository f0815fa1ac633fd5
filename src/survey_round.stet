// The marker sightings of the check that's going on, and what they show. Nothing here changes a
// point or a setup: `Survey.sight_marker` does that, by the conclusion that's drawn here.
part of survey

// The marker sightings since the last point, move or restart, with only the latest of each marker.
type Round {
  sightings: List<MarkerSighting> = [],
  has_solved_setup: Bool = false,
  judged: List<Text> = [],  // the points that it has settled, which a further marker can withdraw
  pass_start: Size = 0,  // the record at which the operator last began to go over its markers again
}
  claim every a in @sightings {
    every b in @sightings {
      if a.marker == b.marker { a == b }
    }
  }

// Of markers that disagree, the one that a setup puts farthest out of place.
pub data Suspect { marker: Text, setup: Size, miss: Metres }

// What a marker's sighting showed. A `miss` is a distance from where a marker should be.
pub type Finding =
  | unknown_marker
  | unconfirmed_marker
  | too_few_markers
  | fits(setup: Size, miss: Metres)
  | misses(setup: Size, miss: Metres)
  | markers_disagree(Suspect?, miss: Metres)
  | same_setup(Setup)
  | new_setup(Setup, previous: Setup?)
  | refined_setup(Setup)

// What the survey has to do about a round, as it stands.
type Conclusion =
  | undecided(Finding)                  // Nothing is wrong so far, but it takes another marker.
  | failed(Finding)                     // Something is wrong, and there's no new setup either.
  | same_setup(SetupCheck)              // The instrument hasn't moved.
  | refined_setup(Check)                // This improves the setup that the round itself solved.
  | new_setup(Check, previous: Setup?)  // The instrument has moved, or had no setup.

fn Round.has_seen(self, marker: Str) -> Bool { @sightings.any(earlier => earlier.marker == marker) }

// In this file, `last_setup` is the one that the instrument was last known to be on.
fn Round.add(edit self, latest: MarkerSighting, last_setup: Setup?, tolerance: Tolerance) {
  if last_setup is some(setup) and @begins_a_pass(latest.marker, setup, tolerance) {
    @pass_start = latest.record
  }

  @sightings.retain(earlier => earlier.marker != latest.marker)
  @sightings.push(latest)
}

// To come back to a marker that this pass has already seen in place is to begin another pass.
fn Round.begins_a_pass(self, marker: Str, setup: Setup, tolerance: Tolerance) -> Bool {
  @sightings.any(earlier => {
    earlier.marker == marker
      and earlier.record >= @pass_start
      and earlier.fits(setup.pose, tolerance)
  })
}

fn Round.conclusion(
  self,
  latest: MarkerSighting,
  last_setup: Setup?,
  tolerance: Tolerance,
  grid: Grid,
) -> Conclusion {
  // First the markers have to agree with each other.
  passed: Check? = match checks.judge(@sightings, tolerance, grid) {
    :markers_disagree(miss) =>
      return :failed(:markers_disagree(@suspect(last_setup, tolerance), miss))
    :too_few_markers => none
    :passed(check) => check
  }

  // Then they're compared with the setup, if there is one.
  setup = last_setup else {
    check = passed else return :undecided(:too_few_markers)
    return :new_setup(check, none)
  }

  if @sightings.all(each => each.fits(setup.pose, tolerance)) {
    check = passed else return :undecided(@finding_so_far(latest, setup, tolerance))
    if @has_solved_setup { return :refined_setup(check) }
    return :same_setup(SetupCheck { setup, check })
  }

  // One marker that's out of place is enough to fail a check, though it takes two to solve a move.
  if passed is some(check) and @can_solve_move(setup, tolerance) {
    return if @has_solved_setup { :refined_setup(check) } else { :new_setup(check, setup) }
  }

  :failed(@finding_so_far(latest, setup, tolerance))
}

// A marker that an earlier pass saw in place says nothing of where the instrument has gone since.
fn Round.can_solve_move(self, from: Setup, tolerance: Tolerance) -> Bool {
  fresh =
    @sightings.filter(each => each.record >= @pass_start or not each.fits(from.pose, tolerance))
  checks.fix_a_direction(fresh, tolerance)
}

// Describes a sighting that doesn't yet complete a check.
fn Round.finding_so_far(
  self,
  latest: MarkerSighting,
  setup: Setup,
  tolerance: Tolerance,
) -> Finding {
  miss = latest.miss(setup.pose)
  if not latest.fits(setup.pose, tolerance) { return :misses(setup.number, miss) }
  if @sightings.size == 1 { :fits(setup.number, miss) } else { :too_few_markers }
}

// A setup that has none of the markers in place may just have been left, so it blames none of them.
fn Round.suspect(self, last_setup: Setup?, tolerance: Tolerance) -> Suspect? {
  claim if result is some(named) {
    last_setup is some(setup) and @shows_out(named.marker, setup, tolerance)
  }

  setup = try last_setup
  misplaced = @sightings.filter(each => not each.fits(setup.pose, tolerance))
  if misplaced.size == @sightings.size { return none }
  worst = try misplaced.max_by(each => (each.miss(setup.pose), each.record))
  Suspect { marker: worst.marker, setup: setup.number, miss: worst.miss(setup.pose) }
}
