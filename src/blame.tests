// Misreads markers in any order, and compares what the operator is told with a model.
//
// The instrument is level with the prisms, and the markers are due north, east, south and west of
// it. So a mistake in a distance or a prism's height puts a marker out by exactly that much.
import ./events { Event, Sighting }
import ./field { at, marker_at }
import ./geometry { Angle, Metres, Position, Reading, Reference }
import ./job { Job }
import ./messages

table Marker | ground: Position | bearing: Angle | distance: Metres {
  a          | at(100, 230, 50) | "0"            | 30
  b          | at(140, 200, 50) | "90"           | 40
  c          | at(100, 170, 50) | "180"          | 30
  d          | at(60, 200, 50)  | "270"          | 40
}

// `miss` is how far out it puts a marker, to the nearest 0.1 mm. The tolerance is 20 mm.
table Mistake  | longer: Metres | taller: Metres | miss: Metres | is_out: Bool {
  exact        | 0              | 0              | 0            | false
  just_high    | 0              | -0.02          | 0.02         | false
  just_low     | 0              | 0.02           | 0.02         | false
  barely_out   | 0.0001         | 0.02           | 0.02         | true
  high         | 0              | -0.1           | 0.1          | true
  short        | -0.3           | 0              | 0.3          | true
  low          | 0              | 0.3            | 0.3          | true
  long_and_low | 0.3            | 0.4            | 0.5          | true
}

data Shot { marker: Marker, mistake: Mistake = :exact }

fn Shot.reading(self) -> Reading {
  Reading {
    horizontal: @marker.bearing,
    zenith: "90",
    distance: @marker.distance + @mistake.longer,
    target_height: 1.5 + @mistake.taller,
  }
}

fn Shot.event(self) -> Event { :check(Sighting { name: @marker.name, reading: @reading() }) }

fn millimetres(length: Metres) -> Text { "{length.units / 10}.{length.units % 10} mm" }

// `round` has the latest shot of each marker, in the order that they were sighted.
fn disagreement(round: [Shot], has_setup: Bool) -> Text {
  var farthest: Shot? = none
  for shot in round {
    if shot.mistake.is_out and shot.mistake.miss >= (farthest?.mistake.miss else 0) {
      farthest = shot
    }
  }

  if has_setup and farthest is some(shot) and round.any(other => not other.mistake.is_out) {
    miss = millimetres(shot.mistake.miss)
    return "The markers disagree: {shot.marker.name} doesn't fit setup 1, off by {miss}. "
  }

  references =
    round.map(shot => Reference { position: shot.marker.ground, reading: shot.reading() })
  best_fit = geometry.resect(references, 1)
  misses = round.map(shot => geometry.distance(best_fit.locate(shot.reading()), shot.marker.ground))
  "The markers disagree, by up to {millimetres(misses.max() else panic("there are two or more"))}. "
}

type Start = no_setup | measuring | restarted | in_doubt | moved

fn events_of(start: Start) -> List<Event> {
  markers = Marker.all.map(marker => Event.marker(marker_at(marker.name, marker.ground)))
  solved = markers + [Shot { marker: :a }.event(), Shot { marker: :b }.event()]
  match start {
    :no_setup => markers
    :measuring =>
      solved + [Event.point(Sighting { name: "wall", reading: Shot { marker: :c }.reading() })]
    :restarted => solved + [Event.restart]
    :in_doubt => solved + [Shot { marker: :c, mistake: :low }.event(), :restart]
    :moved => solved + [Event.moved]
  }
}

// Returns how many of the shots left the markers disagreeing. It stops if they solve a new setup.
fn play(start: Start, shots: [Shot]) -> Int {
  var job = Job.new(0.02, events_of(start)), round = List<Shot>(), disagreements = 0
  for shot in shots {
    round.retain(earlier => earlier.marker != shot.marker)
    round.push(shot)
    outcome = job.add(shot.event())
    reply = messages.reply(outcome, job)
    if reply.contains("Solved") { break }
    if not shot.mistake.is_out { expect not reply.contains("{shot.marker.name} doesn't fit") }
    if reply.contains("disagree") {
      expect reply.starts_with(disagreement(round, start is not :no_setup | :moved))
      disagreements += 1
    }
  }

  disagreements
}

test "markers that disagree are judged by the last setup, if there is one" (shots: List<Shot>) {
  _ = play(each(Start.all), shots)
}

test "so are any three, with ties and with markers at the very edge of the tolerance" {
  (start, first, second) = (each(Start.all), each(Mistake.all), each(Mistake.all))
  for third in Mistake.all {
    _ = play(start, [
      Shot { marker: :c, mistake: first },
      Shot { marker: :a, mistake: second },
      Shot { marker: :b, mistake: third },
    ])
  }
}

test "markers that are all in place can still disagree, and then none is named" {
  shots = [
    Shot { marker: :a, mistake: :just_high },
    Shot { marker: :b, mistake: :just_high },
    Shot { marker: :c, mistake: :just_low },
  ]
  expect play(:measuring, shots) == 1
}
