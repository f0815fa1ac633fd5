// A job's events, with the survey that follows from them.
//
// Coordinates are never patched. A correction is one more event, and the whole survey is then
// worked out afresh, as if the marker had been right all along. So it can't reach only some of
// them. The same goes for a change of grid.
import ./events { Event, Marker, Name }
import ./geometry { Metres, Position, Tolerance }
import ./grids { Grid }
import ./survey { Report, Survey }

pub type Job {
  pub readonly events: List<Event>,
  pub readonly survey: Survey,
  pub readonly has_had_grid: Bool,
}
  // The survey has taken in every event, the latest correction of every marker and the latest grid.
  claim @survey.event_count == @events.size
  claim every name: Text {
    @survey.corrections.get(name) == latest_correction(@events, name)
  }

  claim @survey.grid == (latest_grid(@events) else :ground)
  claim @has_had_grid == (latest_grid(@events) is not none)
  claim (@survey.departure is not none) == has_move_to_take_back(@events)
  claim every index in @survey.last_restart..@events.size { @events[index] is not :restart }

  // It's exactly what the events give from the start, with those corrections and that grid known
  // all along. So it keeps nothing that was worked out before one of them, however indirectly.
  claim identical(
    survey_after(@events, @survey.tolerance, @survey.corrections, @survey.grid),
    @survey,
  )

spec fn survey_after(
  events: [Event],
  tolerance: Tolerance,
  corrections: Map<Text, Position>,
  grid: Grid,
) -> Survey? {
  last = events.last() else return new_survey(tolerance, corrections, grid)
  with_event(try survey_after(events[..events.size - 1], tolerance, corrections, grid), last)
}

// Only the claims call these two. To a proof, their result is none if the call doesn't return.
fn new_survey(tolerance: Tolerance, corrections: Map<Text, Position>, grid: Grid) -> Survey? {
  Survey.new(tolerance, corrections, grid)
}

fn with_event(survey: Survey, event: Event) -> Survey? {
  var next = copy survey
  _ = next.apply(event)
  next
}

spec fn latest_correction(events: [Event], name: Text) -> Position? {
  last = events.last() else return none
  if last is :correct(marker) and marker.name == name {
    return Position { east: marker.east, north: marker.north, height: marker.height }
  }

  latest_correction(events[..events.size - 1], name)
}

spec fn latest_grid(events: [Event]) -> Grid? {
  last = events.last() else return none
  if last is :grid(grid) { return grid }
  latest_grid(events[..events.size - 1])
}

// There's a `moved` with no sighting and no `stayed` after it.
spec fn has_move_to_take_back(events: [Event]) -> Bool {
  last = events.last() else return false
  if last is :moved { return true }
  last is not :check(_) | :point(_) | :stayed and has_move_to_take_back(events[..events.size - 1])
}

pub fn Job.new(tolerance: Tolerance, take events: List<Event>) -> Job {
  claim result.events == old events and result.survey.tolerance == tolerance

  survey = replay(tolerance, events)
  has_had_grid = chosen_grid(events) is not none
  Job { events, survey, has_had_grid }
}

fn latest_corrections(events: [Event]) -> Map<Text, Position> {
  claim every name: Text { result.get(name) == latest_correction(events, name) }

  var corrections = Map<Text, Position>()
  for event in events {
    if event is :correct(marker) { corrections[marker.name] = marker.position() }
  }

  corrections
}

fn chosen_grid(events: [Event]) -> Grid? {
  claim result == latest_grid(events)

  var chosen: Grid? = none
  for event in events {
    if event is :grid(grid) { chosen = grid }
  }

  chosen
}

fn replay(tolerance: Tolerance, events: [Event]) -> Survey {
  var survey = Survey.new(tolerance, latest_corrections(events), chosen_grid(events) else :ground)
  for index, event in events {
    invariant identical(
      survey_after(events[..index], tolerance, survey.corrections, survey.grid),
      survey,
    )

    invariant (survey.departure is not none) == has_move_to_take_back(events[..index])

    _ = survey.apply(event)
  }

  survey
}

// How a correction or a new grid changed the survey.
pub data Recalculation {
  setups: Size,       // that are new, or have a new pose or scale
  removed: Size = 0,  // how many fewer setups there are
  moved: Size = 0,    // points that are still confirmed, in a new place
  largest_move: Metres = 0,
  confirmed: Size = 0,               // points that weren't confirmed before
  withdrawn: Size = 0,               // points that are no longer confirmed
  rejected: Size = 0,                // points that were waiting, and now have to be measured again
  reprieved: Size = 0,               // points that had to be measured again, and are now waiting
  is_no_longer_ready: Bool = false,  // for points
}

// What came of adding an event to the job.
pub type Outcome =
  | entered(Marker)
  | promoted(Name)
  | sighted(marker: Name, Report)
  | measured(point: Name, Report)
  | moved(Report)
  | resumed                      // after a restart, or by `stayed`
  | recalculated(Recalculation)  // for a correction or a grid

pub fn Job.add(edit self, event: Event) -> Outcome {
  // No earlier event is changed or dropped, even by a correction or a new grid.
  claim @events == old @events + [event]
  claim @survey.tolerance == old @survey.tolerance

  @events.push(event)
  if event is :grid(_) { @has_had_grid = true }
  report = @survey.apply(event)  // For a correction or a grid, this only takes up a number.
  match event {
    :marker(marker) => :entered(marker)
    :promote(name) => :promoted(name)
    :check(sighting) => :sighted(sighting.name, report)
    :point(sighting) => :measured(sighting.name, report)
    :moved => :moved(report)
    :restart | :stayed => :resumed
    :correct(_) | :grid(_) => {
      was = replace(edit @survey, replay(@survey.tolerance, @events))
      :recalculated(compare(was, @survey))
    }
  }
}

fn compare(was: Survey, now: Survey) -> Recalculation {
  var changes = Recalculation {
    setups: now.setups.count(setup => was.setups.get(setup.number - 1)?.pose != setup.pose),
    removed: max(was.setups.size - now.setups.size, 0),
    is_no_longer_ready: was.standing is :checked(_) and now.standing is not :checked(_),
  }

  for name in was.awaiting.keys() + was.settled.keys() {
    match (was.position_of(name), now.position_of(name)) {
      (none, none) => match (was.awaiting.has(name), now.awaiting.has(name)) {
        (true, false) => changes.rejected += 1
        (false, true) => changes.reprieved += 1
        else => {}
      }
      (none, some(_)) => changes.confirmed += 1
      (some(_), none) => changes.withdrawn += 1
      (some(from), some(to)) => if from != to {
        changes.moved += 1
        changes.largest_move = max(changes.largest_move, geometry.distance(from, to))
      }
    }
  }

  changes
}

pub type Refusal =
  | marker_exists
  | no_such_marker
  | not_confirmed
  | outside_utm(marker: Text)
  | nothing_to_take_back

pub fn Refusal.text(self) -> Text {
  match self {
    :marker_exists => "there's already a marker of that name, so use `correct` to change it"
    :no_such_marker => "there's no marker of that name"
    :not_confirmed => "only a confirmed point can become a marker"
    :outside_utm(marker) => "UTM needs {grids.utm_limits}, and marker {marker} is outside that"
    :nothing_to_take_back => "there's no `moved` to take back since the last sighting"
  }
}

spec fn is_typed_in(events: [Event], name: Text) -> Bool {
  any event in events {
    event is :marker(marker) | :correct(marker) and marker.name == name
  }
}

spec fn Job.could_be_on_utm(self) -> Bool {
  every name, place in @survey.markers {
    if is_typed_in(@events, name) and place is some(position) { grids.is_within_utm(position) }
  }
}

// Says why an event makes no sense, if it doesn't. A sighting is never refused.
pub fn Job.refusal(self, event: Event) -> Refusal? {
  claim if event is :check(_) | :point(_) { result is none }
  claim if event is :stayed { (result is none) == has_move_to_take_back(@events) }

  // Only UTM has limits, and they hold just the markers that the operator has typed in.
  claim if event is :grid(grid) { (result is none) == (grid is not :utm or @could_be_on_utm()) }
  claim if event is :promote(_) { result is not some(:outside_utm(_)) }
  claim if event is :marker(marker) | :correct(marker) {
    (result is none)
      == (@survey.markers.has(marker.name) == (event is :correct(_))
        and (@survey.grid is not :utm or grids.is_within_utm(marker.position())))
  }

  match event {
    :marker(marker) => if @survey.markers.has(marker.name) {
      :marker_exists
    } else {
      @off_the_grid(marker)
    }
    :correct(marker) => if @survey.markers.has(marker.name) {
      @off_the_grid(marker)
    } else {
      :no_such_marker
    }
    :promote(name) => {
      if @survey.marker_position(name) is not none { return :marker_exists }
      if @survey.position_of(name) is none { :not_confirmed } else { none }
    }
    :grid(:utm) => :outside_utm(try @first_outside_utm())
    :stayed => if @survey.departure is none { :nothing_to_take_back } else { none }
    :check(_) | :point(_) | :moved | :restart | :grid(:ground | :fixed(_)) => none
  }
}

fn Job.off_the_grid(self, marker: Marker) -> Refusal? {
  if @survey.grid is not :utm or grids.could_be_utm(marker.position()) { return none }
  :outside_utm(marker.name)
}

// A marker that was only promoted doesn't count, since the grid itself decides where that is.
fn Job.first_outside_utm(self) -> Text? {
  claim (result is none) == @could_be_on_utm()

  var typed_in = Set<Text>()
  for index, event in @events {
    invariant every name: Text { typed_in.has(name) == is_typed_in(@events[..index], name) }

    if event is :marker(marker) | :correct(marker) { typed_in.add(marker.name) }
  }

  for name, place in @survey.markers {
    if typed_in.has(name) and place is some(position) and not grids.could_be_utm(position) {
      return name
    }
  }

  none
}
