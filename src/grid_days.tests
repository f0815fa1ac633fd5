// Plays days on a steep site in UTM, with the grid chosen and changed at any moment.
import ./events { Event }
import ./export
import ./field { Millimetres, Tripod, at, is_at, marker_at, shifted, utm_scale_at }
import ./geometry { Metres, Position, Scale }
import ./grids { Grid }
import ./job { Job }
import ./messages
import ./survey { Survey }

// The first four are entered as markers. Only A and B are near enough to agree at ground scale.
table Place | ground: Position {
  a         | at(612_000, 8_400_020, 3400)
  b         | at(612_020, 8_400_000, 3403)
  c         | at(611_900, 8_399_920, 3350)
  d         | at(612_110, 8_399_890, 3470)
  gate      | at(611_950, 8_400_070, 3420)
  tower     | at(612_090, 8_400_100, 3440)
}

const entered: List<Place> = [:a, :b, :c, :d]
const tripod = Tripod { station: at(612_000, 8_400_000, 3402), zero: 73.0, scale: 0.999221 }

fn entries() -> List<Event> {
  entered.map(place => Event.marker(marker_at(place.name, place.ground)))
}

fn sight(place: Place) -> Event { tripod.check(place.name, place.ground) }

type Slip = Millimetres where -60 <= it <= 60

type Chore =
  | sight(Place)
  | measure(Place)
  | traverse(to: Place, from: Place, Place)
  | promote(Place)
  | correct(Place, east: Slip, height: Slip)
  | knocked_sight(Place)
  | moved
  | hasty_move
  | restart

fn events_of(chore: Chore) -> List<Event> {
  match chore {
    :sight(place) => [sight(place)]
    :measure(place) => [tripod.point(place.name, place.ground)]
    :traverse(to, first, second) => {
      check = [sight(first), sight(second)]
      check + events_of(:measure(to)) + check + [Event.promote(to.name), :moved]
    }
    :promote(place) => [:promote(place.name)]
    :correct(place, east, height) => [
      :correct(marker_at(place.name, shifted(place.ground, east: east, height: height))),
    ]
    :knocked_sight(place) => [tripod.twisted(0.05).check(place.name, place.ground)]
    :moved => [:moved]
    :hasty_move => [:moved, :stayed]
    :restart => [:restart]
  }
}

// It's all that an export says, but for the records' numbers, which each `grid` pushes on.
fn map_of(survey: Survey) -> List<Text> {
  lists = export.lists(survey)
  lists.confirmed.map(point => "{point.name} {point.position} {point.setup}")
    + lists.remeasure.map(errand => "{errand.name} {errand.doubt?.text else "waiting"}")
    + lists.replaced.map(row => "{row.point.name} was {row.point.position}")
    + survey.setups.map(setup => "{setup.pose} {setup.markers()}")
}

// A scale that's drawn from the whole range would seldom confirm a point.
type NearScale = Scale where 0.999 <= it <= 1
type Choice = any_grid(Grid) | near(NearScale)

fn Choice.grid(self) -> Grid {
  match self {
    :any_grid(grid) => grid
    :near(scale) => :fixed(scale)
  }
}

type Chores = List<Chore> where it.size <= 16
type Tries = List<(u8, Choice)> where it.size <= 4

test "the map is the same whether the grid came first, last or after others, even if it's ground" (
  chores: Chores,
  tries: Tries,
  last: (u8, Choice),
) {
  set_time_limit(120s)
  start: List<Chore> = [:traverse(:gate, :a, :b), :traverse(:tower, :gate, :c)]
  day = entries() + (start + chores).flat_map(chore => events_of(chore))
  grid: Grid = each(:ground, :utm, last.1.grid())
  var events = copy day
  chosen_at = Int(last.0) % (day.size + 1)
  events.insert(chosen_at, :grid(grid))
  for (when, choice) in tries {
    events.insert(Int(when) % (chosen_at + 1), :grid(choice.grid()))
  }

  var job = Job.new(0.02, [])
  for event in events { _ = job.add(event) }
  expect job.events == events and job == Job.new(0.02, events)

  all_along = Job.new(0.02, if grid is :ground { day } else { [Event.grid(grid)] + day }).survey
  expect map_of(job.survey) == map_of(all_along)
  expect messages.status(job.survey) == messages.status(all_along)
  expect map_of(Job.new(0.02, day + [Event.grid(grid)]).survey) == map_of(all_along)
}

type East = Metres where 101_000 <= it <= 899_000
type Height = Metres where -300 <= it <= 8800

test "anywhere in a zone, good points are confirmed in their true places" (
  east: East,
  height: Height,
) {
  station = at(east, 8_400_000, height)
  (a, b) = (at(east - 200, 8_400_150, height - 60), at(east + 300, 8_400_050, height + 90))
  far = at(east + 100, 8_399_500, height - 150)
  there = Tripod { station, zero: 211.0, scale: utm_scale_at([a, b]) }
  check = [there.check("A", a), there.check("B", b)]
  start: List<Event> = [:grid(:utm), :marker(marker_at("A", a)), :marker(marker_at("B", b))]
  survey = Job.new(0.02, start + check + [there.point("far", far)] + check).survey
  expect is_at(survey.setups[0].pose.station, station) and is_at(survey.position_of("far"), far)
}

test "a further marker gives a new setup a new scale, and a later check doesn't" {
  var job = Job.new(0.02, entries() + [Event.grid(:utm), sight(:a), sight(:b)])
  expect job.survey.setups[0].pose.scale == 0.99922100
  _ = job.add(sight(:d))
  expect job.survey.setups[0].pose.scale == 0.99921751

  for event in [Event.restart, sight(:a), sight(:c)] { _ = job.add(event) }
  expect job.survey.standing is :checked(latest)
    and latest.setup.pose.scale == 0.99921751
    and latest.check.pose.scale == 0.99922499
}

test "a check places a point at its own scale, which can cost a distant one" {
  // These are 300 m above A and B, so their scale is 47 mm a kilometre smaller.
  (ledge, crag) = (at(612_000, 8_400_100, 3700), at(612_100, 8_400_000, 3700))
  (near, far) = (at(612_000, 8_399_900, 3400), at(612_000, 8_399_000, 3400))
  start: List<Event> = [:marker(marker_at("ledge", ledge)), :marker(marker_at("crag", crag))]
  var job = Job.new(
    0.02,
    entries() + start + [
      Event.grid(:utm),
      sight(:a),
      sight(:b),
      tripod.point("near", near),
      tripod.point("far", far),
      tripod.check("ledge", ledge),
      tripod.check("crag", crag),
    ],
  )

  expect is_at(job.survey.position_of("near"), near)
  expect job.survey.settled["far"].fate == :measure_again(:checks_disagree)
  _ = job.add(:grid(:fixed(0.999221)))
  expect job.survey.position_of("far") is not none
}

test "on a grid, the marker that's blamed is the one that's out at the setup's scale" {
  grid: Grid = each(:utm, :fixed(0.999221))
  var job = Job.new(0.02, entries() + [Event.grid(grid), sight(:a), sight(:b), :restart, sight(:d)])

  // At ground scale D would be 121 mm out, which is farther than A.
  misread = tripod.check("a", at(612_000, 8_400_020, 3400.1))
  outcome = job.add(misread)
  expect messages.reply(outcome, job)
    .starts_with("The markers disagree: a doesn't fit setup 1, off by 100.0 mm.")
}
