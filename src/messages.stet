// What the operator is told.
import ./events { Marker }
import ./geometry { Metres, Position }
import ./grids
import ./job { Job, Outcome, Recalculation }
import ./survey { Report, Setup, Survey, Suspect }

// Says in one line what an event did. `job` is as the event left it.
pub fn reply(outcome: Outcome, job: Job) -> Text {
  survey = job.survey
  sentences: List<Text> = match outcome {
    :entered(marker) => [now_a_marker(marker.name)] + reminder_of_utm(marker, job)
    :promoted(name) => [now_a_marker(name)]
    :sighted(marker, report) => describe_sighting(marker, report)
    :measured(point, report) => describe_point(point, report, survey)
    :moved(report) => tally(report) + [next_step(survey)]
    :resumed => awaiting(survey) + [next_step(survey)]
    :recalculated(changes) => describe_recalculation(changes, survey)
  }

  sentences.join(" ")
}

pub fn status(survey: Survey) -> Text {
  var text = "Tolerance: {length(survey.tolerance)}\nGrid: {survey.grid}\n"
  for name, position in survey.markers {
    text += "Marker {name}: {position.map(known => place(known)) else "no longer confirmed"}\n"
  }

  for setup in survey.setups {
    text += "Setup {setup.number}: {place(setup.pose.station)}, from {setup.markers().join(" ")}"
    text += if survey.grid is :ground { "\n" } else { ", scale {setup.pose.scale}\n" }
  }

  confirmed = survey.settled.count((_, point) => point.fate is :confirmed(_))
  text += "Points: {confirmed} confirmed, {survey.awaiting.size} awaiting a check, "
  text + "{survey.settled.size - confirmed} to measure again\n"
}

fn next_step(survey: Survey) -> Text {
  if survey.markers.size < 2 { return "Enter at least two known markers, or `help`." }
  match survey.standing {
    :unknown => "Sight two markers to solve a setup."
    :in_doubt(setup) => "Setup {setup.number} failed a check, so sight two markers."
    :restarted(before) =>
      "Sight two markers to show whether the instrument is still on setup {before.setup.number}."
    :checked(before) => "Setup {before.setup.number} is ready for points."
  }
}

// Returns a sentence about the points that are waiting, if there are any.
pub fn awaiting(survey: Survey) -> List<Text> {
  if survey.awaiting.is_empty() { [] } else { ["{points(survey.awaiting.size)} awaiting a check."] }
}

fn tally(report: Report) -> List<Text> {
  var sentences = List<Text>()
  if report.confirmed > 0 { sentences.push("{points(report.confirmed)} confirmed.") }
  if report.rejected > 0 {
    sentences.push("{points(report.rejected)} to measure again.")
  }

  sentences
}

fn now_a_marker(name: Str) -> Text { "{name} is a marker." }

fn reminder_of_utm(marker: Marker, job: Job) -> List<Text> {
  if job.has_had_grid or not grids.could_be_utm(marker.position()) { return [] }
  ["If that's UTM, enter `grid utm`."]
}

fn describe_point(name: Str, report: Report, survey: Survey) -> List<Text> {
  sentences: List<Text> = match report.superseded {
    none => []
    some(:dropped(record)) => ["This supersedes record {record}."]
    some(:replaced(record)) => ["This supersedes record {record}, which was confirmed."]
  }

  if survey.awaiting.has(name) { return [Text("{name} is awaiting a check.")] + sentences }
  [Text("{name} has no check before it, so measure it again.")] + sentences + [next_step(survey)]
}

// Says what was found, then what became of the waiting points, and then what to do.
fn describe_sighting(name: Str, report: Report) -> List<Text> {
  finding = report.finding else panic("a marker's sighting has a finding")
  (found, advice): (Text, Text) = match finding {
    :unknown_marker => ("There's no marker {name}, so this isn't used.", "Sight a known one.")
    :unconfirmed_marker =>
      ("{name} is a point that's no longer confirmed.", "Sight two other markers.")
    :too_few_markers => ("{name} is sighted.", "Sight another marker, well apart from it.")
    :fits(setup, miss) => ("{name} fits setup {setup}, off by {length(miss)}.", "Sight another.")
    :misses(setup, miss) => (describe_miss(name, setup, miss), "Sight another.")
    :markers_disagree(suspect, miss) => (
      describe_disagreement(suspect, miss),
      "Sight them again, correct one, or start afresh with `moved`.",
    )
    :same_setup(setup) => ("The instrument hasn't moved.", "Setup {setup.number} continues.")
    :new_setup(setup, none) => ("Solved {describe_setup(setup)}.", "Measure points.")
    :new_setup(setup, some(previous)) => (
      "The instrument has moved {describe_move(previous, setup)}. Solved {describe_setup(setup)}.",
      "Measure points.",
    )
    :refined_setup(setup) => ("Refined {describe_setup(setup)}.", "Measure points.")
  }

  var sentences = [found] + tally(report) + [advice]
  if report.needs_fresh_setup {
    sentences.push("Before measuring again, enter `moved` to solve a fresh setup.")
  }

  sentences
}

fn describe_miss(marker: Str, setup: Size, miss: Metres) -> Text {
  "{marker} doesn't fit setup {setup}, off by {length(miss)}."
}

fn describe_disagreement(suspect: Suspect?, miss: Metres) -> Text {
  named = suspect else return "The markers disagree, by up to {length(miss)}."
  "The markers disagree: {describe_miss(named.marker, named.setup, named.miss)}"
}

fn describe_setup(setup: Setup) -> Text { "setup {setup.number} at {place(setup.pose.station)}" }

fn describe_move(from: Setup, to: Setup) -> Text {
  turn = (to.pose.zero_bearing() - from.pose.zero_bearing()).abs()
  shift = geometry.distance(from.pose.station, to.pose.station)
  "{length(shift)} and turned {min(turn, 360.0 - turn).to_fixed(3)} degrees"
}

fn describe_recalculation(changes: Recalculation, survey: Survey) -> List<Text> {
  var sentences: List<Text> = ["Recalculated {setups(changes.setups)}."]
  if changes.removed > 0 { sentences.push("{setups(changes.removed)} removed.") }
  if changes.moved > 0 {
    sentences.push("{points(changes.moved)} moved, by up to {length(changes.largest_move)}.")
  }

  if changes.confirmed > 0 {
    sentences.push("{points(changes.confirmed)} newly confirmed.")
  }

  if changes.withdrawn > 0 {
    sentences.push("{points(changes.withdrawn)} no longer confirmed.")
  }

  if changes.rejected > 0 {
    sentences.push("{points(changes.rejected)} no longer awaiting a check, to measure again.")
  }

  if changes.reprieved > 0 {
    sentences.push("{points(changes.reprieved)} now awaiting a check.")
  }

  if changes.is_no_longer_ready { sentences.push(next_step(survey)) }
  sentences
}

fn points(count: Size) -> Text { count.with_noun("point", "points") }

fn setups(count: Size) -> Text { count.with_noun("setup", "setups") }

fn place(position: Position) -> Text { "E {position.east} N {position.north} H {position.height}" }

fn length(metres: Metres) -> Text {
  if metres < 1 { "{(F64(metres) * 1000.0).to_fixed(1)} mm" } else { "{metres} m" }
}
