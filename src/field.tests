// A pretend instrument for the tests. It works out readings from true places, which is the reverse
// of what the program does, and shares none of the program's arithmetic.
import ./events { Event, Marker, Sighting }
import ./geometry { Distance, Metres, Position, Reading }

pub fn at(east: Metres, north: Metres, height: Metres) -> Position {
  Position { east, north, height }
}

pub type Millimetres = Int

pub fn in_metres(length: Millimetres) -> Metres { Metres.units(10 * length) }

pub fn shifted(
  position: Position,
  east: Millimetres = 0,
  north: Millimetres = 0,
  height: Millimetres = 0,
) -> Position {
  at(
    position.east + in_metres(east),
    position.north + in_metres(north),
    position.height + in_metres(height),
  )
}

// `zero` is the bearing of the instrument's zero, in degrees. `scale` is how long a level metre is
// on the grid that the places are given in.
pub data Tripod { station: Position, zero: F64, scale: F64 = 1.0 }

// Returns what the instrument shows for a prism that's 1.5 m above this ground.
pub fn Tripod.read(self, ground: Position) -> Reading {
  east = F64(ground.east - @station.east)
  north = F64(ground.north - @station.north)
  rise = F64(ground.height - @station.height) + 1.5
  level = east.hypot(north) / @scale
  slope = Metres.from_float(level.hypot(rise), :half_even) else panic("the target is in sight")
  Reading {
    horizontal: (east.atan2(north).to_degrees() - @zero).floor_mod(360.0).abs().to_fixed(6),
    zenith: level.atan2(rise).to_degrees().to_fixed(6),
    distance: Distance.of(slope) else panic("the target is in range"),
    target_height: 1.5,
  }
}

// A small site, with three markers and two places for the tripod.
pub const marker_a = at(1000, 2000, 3400)
pub const marker_b = at(1060, 2000, 3403)
pub const marker_c = at(1030, 2050, 3398)
pub const wall = at(1025.5, 2020.25, 3401)
pub const stair = at(1040, 1990, 3399.5)
pub const first_stand = Tripod { station: at(1020, 2010, 3402.5), zero: 73.0 }
pub const second_stand = Tripod { station: at(1045, 2025, 3401), zero: 301.5 }

pub fn marker_at(name: Str, position: Position) -> Marker {
  Marker { name, east: position.east, north: position.north, height: position.height }
}

pub fn site_markers() -> List<Event> {
  [
    :marker(marker_at("A", marker_a)),
    :marker(marker_at("B", marker_b)),
    :marker(marker_at("C", marker_c)),
  ]
}

pub fn Tripod.check(self, name: Str, ground: Position) -> Event {
  :check(Sighting { name, reading: @read(ground) })
}

pub fn Tripod.point(self, name: Str, ground: Position) -> Event {
  :point(Sighting { name, reading: @read(ground) })
}

pub fn Tripod.check_a_and_b(self) -> List<Event> { [@check("A", marker_a), @check("B", marker_b)] }

pub fn Tripod.twisted(self, degrees: F64) -> Tripod { Tripod { ..self, zero: @zero + degrees } }

// The straight distance, to the nearest 0.1 mm, is under the bound.
pub fn is_near(found: Position?, truth: Position, bound: Metres) -> Bool {
  position = found else return false
  distance = F64(position.east - truth.east)
    .hypot(F64(position.north - truth.north))
    .hypot(F64(position.height - truth.height))
  Metres.from_float(distance, :half_even) is some(rounded) and rounded < bound
}

// Allows only for the rounding of the readings.
pub fn is_at(found: Position?, truth: Position) -> Bool { is_near(found, truth, 0.001) }

// UTM's scale by the formula in README.md, in floats and before it's rounded.
pub fn utm_scale_at(markers: [Position]) -> F64 {
  count = F64(markers.size)
  east = (markers.sum(marker => F64(marker.east)) / count).clamp(100_000.0, 900_000.0)
  height = (markers.sum(marker => F64(marker.height)) / count).clamp(-500.0, 9_000.0)
  radius = 6_371_000.0
  0.9996 * (1.0 + (east - 500_000.0).powi(2) / (2.0 * radius.powi(2))) * radius / (radius + height)
}
