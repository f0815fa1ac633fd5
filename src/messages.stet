// What the operator is told.
import ./events { Event }
import ./geometry { Metres, Position }
import ./grids
import ./job { Job, Outcome, Recalculation }
import ./survey { Finding, Report, Setup, Survey, Suspect }

// Says in one line what an event did. `job` is as the event left it.
pub fn reply(event: Event, outcome: Outcome, job: Job) -> Text {
  survey = job.survey
  report = match outcome {
    :applied(applied) => applied
    :recalculated(changes) => return describe_recalculation(changes, survey)
  }

  sentences: List<Text> = match event {
    :marker(marker) if not job.has_had_grid and grids.could_be_utm(marker.position()) => [
      "{marker.name} is a marker.",
      "If that's UTM, enter `grid utm`.",
    ]
    :marker(marker) | :correct(marker) => ["{marker.name} is a marker."]
    :promote(name) => ["{name} is a marker."]
    :check(sighting) => {
      finding = report.finding else panic("a marker's sighting has a finding")
      describe_finding(sighting.name, finding, tally(report)) + advice_on_setup(report)
    }
    :point(sighting) => describe_point(sighting.name, report, survey)
    :moved => tally(report) + [next_step(survey)]
    :restart | :stayed => awaiting(survey) + [next_step(survey)]
    :grid(_) => panic("a new grid has the job recalculated")
  }

  sentences.join(" ")
}

pub fn status(survey: Survey) -> Text {
  var text = "Tolerance: {length(survey.tolerance)}\nGrid: {survey.grid}\n"
  for name, position in survey.markers {
    text += "Marker {name}: {position.map(known => place(known)) else "no longer confirmed"}\n"
  }

  for setup in survey.setups {
    text += "Setup {setup.number}: {place(setup.pose.station)}, from {setup.markers().join(" ")}"
    text += if survey.grid is :ground { "\n" } else { ", scale {setup.pose.scale}\n" }
  }

  confirmed = survey.settled.count((_, point) => point.fate is :confirmed(_))
  text += "Points: {confirmed} confirmed, {survey.awaiting.size} awaiting a check, "
  text + "{survey.settled.size - confirmed} to measure again\n"
}

fn next_step(survey: Survey) -> Text {
  if survey.markers.size < 2 { return "Enter at least two known markers, or `help`." }
  match survey.standing {
    :unknown => "Sight two markers to solve a setup."
    :in_doubt(setup) => "Setup {setup.number} failed a check, so sight two markers."
    :restarted(before) =>
      "Sight two markers to show whether the instrument is still on setup {before.setup.number}."
    :checked(before) => "Setup {before.setup.number} is ready for points."
  }
}

// Returns a sentence about the points that are waiting, if there are any.
pub fn awaiting(survey: Survey) -> List<Text> {
  if survey.awaiting.is_empty() { [] } else { ["{points(survey.awaiting.size)} awaiting a check."] }
}

fn tally(report: Report) -> List<Text> {
  var sentences = List<Text>()
  if report.confirmed > 0 { sentences.push("{points(report.confirmed)} confirmed.") }
  if report.rejected > 0 {
    sentences.push("{points(report.rejected)} to measure again.")
  }

  sentences
}

fn advice_on_setup(report: Report) -> List<Text> {
  if not report.needs_fresh_setup { return [] }
  ["Before measuring again, enter `moved` to solve a fresh setup."]
}

fn describe_point(name: Str, report: Report, survey: Survey) -> List<Text> {
  sentences: List<Text> = match report.superseded {
    none => []
    some(:dropped(record)) => ["This supersedes record {record}."]
    some(:replaced(record)) => ["This supersedes record {record}, which was confirmed."]
  }

  if survey.awaiting.has(name) { return [Text("{name} is awaiting a check.")] + sentences }
  [Text("{name} has no check before it, so measure it again.")] + sentences + [next_step(survey)]
}

// Says what was found, then what became of the waiting points, and then what to do.
fn describe_finding(name: Str, finding: Finding, tally_of_points: [Text]) -> List<Text> {
  (found, advice): (Text, Text) = match finding {
    :unknown_marker => ("There's no marker {name}, so this isn't used.", "Sight a known one.")
    :unconfirmed_marker =>
      ("{name} is a point that's no longer confirmed.", "Sight two other markers.")
    :too_few_markers => ("{name} is sighted.", "Sight another marker, well apart from it.")
    :fits(setup, miss) => ("{name} fits setup {setup}, off by {length(miss)}.", "Sight another.")
    :misses(setup, miss) => (describe_miss(name, setup, miss), "Sight another.")
    :markers_disagree(suspect, miss) => (
      describe_disagreement(suspect, miss),
      "Sight them again, correct one, or start afresh with `moved`.",
    )
    :same_setup(setup) => ("The instrument hasn't moved.", "Setup {setup.number} continues.")
    :new_setup(setup, none) => ("Solved {describe_setup(setup)}.", "Measure points.")
    :new_setup(setup, some(previous)) => (
      "The instrument has moved {describe_move(previous, setup)}. Solved {describe_setup(setup)}.",
      "Measure points.",
    )
    :refined_setup(setup) => ("Refined {describe_setup(setup)}.", "Measure points.")
  }

  [found] + tally_of_points + [advice]
}

fn describe_miss(marker: Str, setup: Size, miss: Metres) -> Text {
  "{marker} doesn't fit setup {setup}, off by {length(miss)}."
}

fn describe_disagreement(suspect: Suspect?, miss: Metres) -> Text {
  named = suspect else return "The markers disagree, by up to {length(miss)}."
  "The markers disagree: {describe_miss(named.marker, named.setup, named.miss)}"
}

fn describe_setup(setup: Setup) -> Text { "setup {setup.number} at {place(setup.pose.station)}" }

fn describe_move(from: Setup, to: Setup) -> Text {
  turn = (to.pose.zero_bearing() - from.pose.zero_bearing()).abs()
  shift = geometry.distance(from.pose.station, to.pose.station)
  "{length(shift)} and turned {min(turn, 360.0 - turn).to_fixed(3)} degrees"
}

fn describe_recalculation(changes: Recalculation, survey: Survey) -> Text {
  var text = "Recalculated {setups(changes.setups)}."
  if changes.removed > 0 { text += " {setups(changes.removed)} removed." }
  if changes.moved > 0 {
    text += " {points(changes.moved)} moved, by up to {length(changes.largest_move)}."
  }

  if changes.confirmed > 0 { text += " {points(changes.confirmed)} newly confirmed." }
  if changes.withdrawn > 0 { text += " {points(changes.withdrawn)} no longer confirmed." }
  if changes.rejected > 0 {
    text += " {points(changes.rejected)} no longer awaiting a check, to measure again."
  }

  if changes.reprieved > 0 { text += " {points(changes.reprieved)} now awaiting a check." }
  if changes.is_no_longer_ready { text += " {next_step(survey)}" }
  text
}

fn points(count: Size) -> Text { count.with_noun("point", "points") }

fn setups(count: Size) -> Text { count.with_noun("setup", "setups") }

fn place(position: Position) -> Text { "E {position.east} N {position.north} H {position.height}" }

fn length(metres: Metres) -> Text {
  if metres < 1 { "{(F64(metres) * 1000.0).to_fixed(1)} mm" } else { "{metres} m" }
}
