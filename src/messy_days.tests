// Plays days with wrong markers, corrections, promotions, repeated names, unsteady readings and a
// tripod that's knocked and put back, and compares the job with a model after every step.
//
// Each knock and each mistake is a whole number of metres straight up or down. So the model needs
// no geometry, and can still say how far out a point is when no check could have seen it.
import ./events { Event, Sighting }
import ./export
import ./field { Millimetres, Tripod, at, in_metres, is_near, marker_at }
import ./geometry { Metres, Position }
import ./job { Job }
import ./messages

const tolerance: Metres = 0.05
const noise_bound: Metres = 0.025  // This allows for three setups in a row.

// The first three are entered as markers. The others have to be measured and promoted.
table Place | ground: Position {
  a         | at(1000, 2040, 3400)
  b         | at(1038, 2012, 3403)
  c         | at(1024, 1968, 3398)
  gate      | at(976, 1968, 3401)
  tower     | at(962, 2012, 3405)
}

type Mistake = Int where -1 <= it <= 1        // in metres of height
type Noise = Millimetres where -2 <= it <= 2  // and twice that in seconds of arc

type Step =
  | sight(Place)
  | measure(Place)
  | measure_wall  // Each time, it's a different part of the wall.
  | promote(Place)
  | correct(Place, Mistake)
  | knock
  | put_back
  | announced_move
  | stayed
  | restart

// Single steps seldom add up to a traverse, so a day is generated from longer chores too.
type Chore =
  | step(Step)
  | check(Place, Place)
  | between_checks(Step, Place, Place)
  | traverse(to: Place, from: Place, Place)
  | hasty_move(meanwhile: Step, Place, Place)

fn steps_of(chore: Chore) -> List<Step> {
  match chore {
    :step(step) => [step]
    :check(first, second) => [:sight(first), :sight(second)]
    :between_checks(step, first, second) => {
      check = steps_of(:check(first, second))
      check + [Step.measure_wall, step] + check
    }
    :traverse(to, first, second) => {
      check = steps_of(:check(first, second))
      check + [Step.measure(to)] + check + [Step.promote(to), :announced_move]
    }
    :hasty_move(meanwhile, first, second) => {
      check = steps_of(:check(first, second))
      check + [Step.measure_wall, :announced_move, meanwhile, :stayed] + check
    }
  }
}

// A step that the job accepted. `lift` is how far the tripod had been knocked up, in metres.
data Done { step: Step, record: Int, lift: Int, ground: Position }

data Replaced { name: Text, position: Position, record: Int, replaced_by: Int }

fn Step.is_sighting(self) -> Bool { self is :sight(_) | :measure(_) | :measure_wall }

// Says whether the `moved` that came just before these steps was taken back.
fn takes_back(later: [Done]) -> Bool {
  later.first_where(done => done.step.is_sighting() or done.step is :stayed)?.step == :stayed
}

fn lifted(position: Position, metres: Int) -> Position {
  Position { ..position, height: position.height + Metres(metres) }
}

// It follows NOTES.md. A setup is just the lift that its markers made it seem to have.
type Model {
  markers: Map<Place, Int?>,  // how far out each is, or none if its point isn't confirmed
  setup: Int? = none,
  setup_count: Int = 0,
  has_solved_setup: Bool = false,  // in this check, so any further one takes that one's place
  is_checked: Bool = false,
  seen: Map<Place, Int> = Map(),  // the lift that each marker of this check shows
  waiting: Map<Text, Position> = Map(),
  just_confirmed: List<Text> = [],
  map: Map<Text, Position> = Map(),
  measured: Map<Text, Int> = Map(),  // the record of each point's latest measurement
  replaced: List<Replaced> = [],
  can_stay: Bool = false,
}

fn Model.fail_check(edit self, is_further: Bool) {
  if is_further { @map.retain((name, _) => not @just_confirmed.has(name)) }
  @just_confirmed.clear()
  @waiting.clear()
  @is_checked = false
}

fn Model.end_check(edit self) {
  @seen.clear()
  @has_solved_setup = false
  @just_confirmed.clear()
}

fn Model.sight(edit self, place: Place, lift: Int) {
  marker = @markers.get(place) else return
  is_further = not @seen.has(place)
  mistake = marker else return @fail_check(is_further)
  shown = lift + mistake
  @seen[place] = shown
  if @seen.any((_, other) => other != @setup) { @fail_check(is_further) }
  if @seen.size < 2 or @seen.any((_, other) => other != shown) { return }

  if @setup != shown and not replace(edit @has_solved_setup, true) { @setup_count += 1 }
  (@setup, @is_checked) = (shown, true)
  for name, position in replace(edit @waiting, Map()) {
    @map[name] = position
    @just_confirmed.push(name)
  }
}

fn Model.measure(edit self, name: Str, done: Done) {
  @end_check()
  if @map.swap_remove(name) is some(position) {
    @replaced.push(Replaced { name, position, record: @measured[name], replaced_by: done.record })
  }

  @measured[name] = done.record
  _ = @waiting.swap_remove(name)
  if @is_checked and @setup is some(setup) {
    @waiting[name] = lifted(done.ground, setup - done.lift)
  }
}

fn Model.of(entered: [Mistake; 3], day: [Done]) -> Model {
  var corrections = Map<Place, Int>()
  for done in day {
    if done.step is :correct(place, mistake) { corrections[place] = mistake }
  }

  var model = Model { markers: Map() }
  for index, mistake in entered {
    model.markers[Place.all[index]] = corrections.get(Place.all[index]) else mistake
  }

  for index, done in day {
    if done.step.is_sighting() { model.can_stay = false }
    match done.step {
      :sight(place) => model.sight(place, done.lift)
      :measure(place) => model.measure(place.name, done)
      :measure_wall => model.measure("wall", done)
      :promote(place) => {
        model.just_confirmed.clear()
        if model.markers.get(place) is some(some(_)) { continue }
        mistake = model.map.get(place.name)
          .map(point => (point.height - place.ground.height).units / 10_000)
        model.markers[place] = corrections.get(place) else mistake
      }
      :announced_move => {
        model.end_check()
        if takes_back(day[index + 1..]) { continue }
        model.fail_check(false)
        model.setup = none
        model.can_stay = true
      }
      :restart => {
        model.end_check()
        model.is_checked = false
      }
      :correct(_, _) | :knock | :put_back | :stayed => {}
    }
  }

  model
}

fn Model.refuses(self, step: Step) -> Bool {
  match step {
    :promote(place) => @markers.get(place) is some(some(_)) or not @map.has(place.name)
    :correct(place, _) => not @markers.has(place)
    :stayed => not @can_stay
    else => false
  }
}

fn expect_same_lists(job: Job, model: Model) {
  lists = export.lists(job.survey)
  expect lists.confirmed.map(point => copy point.name).sorted() == model.map.keys().sorted()
  expect lists.confirmed.all(point => is_near(point.position, model.map[point.name], noise_bound))
  expect lists.remeasure.map(errand => copy errand.name).sorted()
    == model.measured.keys().filter(name => not model.map.has(name)).sorted()
  expect job.survey.awaiting.keys().sorted() == model.waiting.keys().sorted()

  expect job.survey.setups.size == model.setup_count

  expect lists.replaced.size == model.replaced.size
  for index, expected in model.replaced.sorted_by(each => each.record) {
    row = lists.replaced[index]
    expect row.point.name == expected.name
      and is_near(row.point.position, expected.position, noise_bound)
    expect row.point.shot.record == expected.record and row.replaced_by == expected.replaced_by
  }
}

type State = confirmed | waiting | to_measure

fn Model.state_of(self, name: Text) -> State {
  if @map.has(name) { :confirmed } else if @waiting.has(name) { :waiting } else { :to_measure }
}

table news_of(from: State, to: State, is_correction: Bool) -> Str {
  _          | :confirmed  | false => "confirmed."
  _          | :confirmed  | true  => "newly confirmed."
  :confirmed | _           | true  => "no longer confirmed."
  _          | :waiting    | false => "awaiting a check."
  _          | :waiting    | true  => "now awaiting a check."
  _          | :to_measure | false => "to measure again."
  _          | :to_measure | true  => "no longer awaiting a check, to measure again."
}

// No point's fate changes without the operator being told. One that's measured has its own reply.
fn expect_news(reply: Str, event: Event, was: Model, now: Model) {
  var counts = Map<Text, Int>()
  for name, _ in was.measured {
    (from, to) = (was.state_of(name), now.state_of(name))
    if from == to or (event is :point(measured) and measured.name == name) { continue }
    counts.increment(news_of(from, to, event is :correct(_)))
  }

  for news, count in counts {
    expect reply.contains(" {count.with_noun("point", "points")} {news}")
  }
}

// Nor does a correction take a setup, or the right to measure, without the operator being told.
fn expect_setup_news(reply: Str, was: Model, now: Model) {
  fewer = was.setup_count - now.setup_count
  if fewer > 0 {
    expect reply.cut_text(". ").1 is some(rest)
      and rest.starts_with("{fewer.with_noun("setup", "setups")} removed.")
  } else {
    expect not reply.contains("removed")
  }

  asks_for_markers = reply.lower_ascii().contains("sight two markers")
  expect asks_for_markers == (was.is_checked and not now.is_checked)
}

fn expect_superseded(reply: Str, name: Str, was: Model) {
  record = was.measured.get(name) else {
    expect not reply.contains("supersedes")
    return
  }

  ending = if was.map.has(name) { ", which was confirmed." } else { "." }
  expect reply.contains(" This supersedes record {record}{ending}")
}

// The noise breaks any tie, so this takes any of the markers that are farthest out.
fn expect_blame(reply: Str, model: Model) {
  lifts = model.seen.values()
  if lifts.min() == lifts.max() { return }
  if model.setup is some(setup) and lifts.has(setup) {
    farthest = lifts.map(lift => (lift - setup).abs()).max()
    expect model.seen.any((place, lift) => {
      (lift - setup).abs() == farthest
        and reply.starts_with("The markers disagree: {place.name} doesn't fit setup ")
    })
  } else {
    expect reply.starts_with("The markers disagree, by up to ")
  }
}

fn unsteady(tripod: Tripod, name: Str, ground: Position, noise: Noise) -> Sighting {
  var reading = tripod.twisted(F64(2 * noise) / 3600.0).read(ground)
  reading.distance += in_metres(noise)
  Sighting { name, reading }
}

// Returns the job as the day leaves it.
fn play(entered: [Mistake; 3], steps: [Step], noises: [Noise]) -> Job {
  var job = Job.new(tolerance, []), day = List<Done>(), moves = 0, lift = 0
  for index, mistake in entered {
    place = Place.all[index]
    _ = job.add(:marker(marker_at(place.name, lifted(place.ground, mistake))))
  }

  // The tripod isn't lifted until the first sighting after `moved`, so `stayed` is always true.
  var announced = 0
  for index, step in steps {
    if step.is_sighting() { moves += replace(edit announced, 0) }
    station = at(Metres(995 + moves % 10), 2000, 3402)
    tripod = Tripod { station: lifted(station, lift), zero: F64(47 * moves) }
    noise = if noises.is_empty() { 0 } else { noises[index % noises.size] }
    ground = match step {
      :sight(place) | :measure(place) => place.ground
      else => at(Metres(990 + index % 20), 2010, 3400)
    }

    event: Event = match step {
      :sight(place) => :check(unsteady(tripod, place.name, ground, noise))
      :measure(place) => :point(unsteady(tripod, place.name, ground, noise))
      :measure_wall => :point(unsteady(tripod, "wall", ground, noise))
      :promote(place) => :promote(place.name)
      :correct(place, mistake) => :correct(marker_at(place.name, lifted(place.ground, mistake)))
      :restart => :restart
      :announced_move => {
        announced += 1
        :moved
      }
      :stayed => {
        announced = 0
        :stayed
      }
      :knock | :put_back => {
        lift = if step is :knock { lift + 1 } else { 0 }
        continue
      }
    }

    was = Model.of(entered, day)
    is_refused = job.refusal(event) is not none
    expect is_refused == was.refuses(step)
    if is_refused { continue }

    outcome = job.add(event)
    day.push(Done { step, record: job.events.size, lift, ground })
    now = Model.of(entered, day)
    expect_same_lists(job, now)
    reply = messages.reply(outcome, job)
    expect_news(" " + reply, event, was, now)
    if event is :correct(_) { expect_setup_news(reply, was, now) }
    if event is :point(measured) { expect_superseded(reply, measured.name, was) }
    if step is :sight(place) and now.markers.get(place) is some(some(_)) {
      expect_blame(reply, now)
    }
  }

  job
}

type Chores = List<Chore> where it.size <= 24

test "a messy day leaves just the points on the map that it should, each where it should be" (
  entered: [Mistake; 3],
  chores: Chores,
  noises: List<Noise>,
) {
  _ = play(entered, chores.flat_map(chore => steps_of(chore)), noises)
}

// The third setup rests on two promoted markers, and sights none of those that were entered.
fn long_traverse() -> List<Step> {
  chores: List<Chore> = [
    :traverse(:gate, :a, :b),
    :traverse(:tower, :gate, :c),
    :between_checks(:restart, :gate, :tower),
  ]

  chores.flat_map(chore => steps_of(chore))
}

test "so does a long traverse, whatever else happens at any moment of it" (
  entered: Mistake,
  extras: [(u8, Step); 3],
  noises: List<Noise>,
) {
  var steps = long_traverse()
  for (when, step) in extras { steps.insert(Int(when) % (steps.size + 1), step) }
  _ = play([entered; 3], steps, noises)
}

// Generated days seldom line these up, so every order of them is tried.
const telling_steps: List<Step> = [
  :sight(:b),
  :sight(:c),
  :sight(:gate),
  :measure(:gate),
  :promote(:gate),
  :correct(:a, 0),
  :knock,
  :put_back,
  :restart,
]

test "so does every way to spend four steps after a check, or after a promoted marker is lost" {
  start = each(
    steps_of(:between_checks(:measure(:gate), :a, :b)),
    steps_of(:traverse(:gate, :a, :b))
      + [Step.correct(:a, 1)]
      + steps_of(:check(:b, :c))
      + [Step.measure(:gate)],
  )

  (first, second) = (each(telling_steps), each(telling_steps))
  for third in telling_steps {
    for fourth in telling_steps {
      _ = play([0; 3], start + [first, second, third, fourth] + steps_of(:check(:c, :b)), [1, -2])
    }
  }
}

const hasty_steps: List<Step> = [
  :announced_move,
  :stayed,
  :sight(:a),
  :sight(:gate),
  :measure_wall,
  :correct(:a, 1),
  :knock,
  :restart,
]

test "so does every way to spend three steps around a `moved` and a `stayed`" {
  (before, between, after) = (each(hasty_steps), each(hasty_steps), each(hasty_steps))
  start = steps_of(:check(:a, :b)) + [Step.measure(:gate)]
  middle = [before, :announced_move, between, :stayed, after, :measure(:tower)]
  _ = play([0; 3], start + middle + steps_of(:check(:c, :b)), [1, -2])
}

test "markers that were all wrong are put right one by one, and so is every point behind them" {
  corrections: List<Step> = [:correct(:a, 0), :correct(:b, 0), :correct(:c, 0)]
  survey = play([1; 3], long_traverse() + corrections, [2, -2, 1]).survey
  expect survey.setups.size == 3
    and survey.position_of("wall") is some(wall)
    and F64(wall.height - 3400).abs() < 0.001
}

test "a knock that's put back costs the waiting points, if any marker was sighted meanwhile" {
  check = steps_of(:check(:a, :b))
  meanwhile = Step.sight(each(:a, :b, :c))
  steps = check + [Step.measure(:gate), :knock, meanwhile, :put_back, :sight(:c)] + check
  expect play([0; 3], steps, []).survey.position_of("gate") is none
}

test "but no check can see one that's put back before the next sighting of a marker" {
  check = steps_of(:check(:a, :b))
  survey = play([0; 3], check + [Step.knock, :measure(:gate), :put_back] + check, []).survey
  expect survey.position_of("gate") is some(gate)
    and is_near(gate, lifted(Place.gate.ground, -1), noise_bound)
}
