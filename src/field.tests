// A pretend instrument for the tests. It works out readings from true places, which is the reverse
// of what the program does, and shares none of the program's arithmetic.
import ./geometry { Distance, Metres, Position, Reading }

pub fn at(east: Metres, north: Metres, height: Metres) -> Position {
  Position { east, north, height }
}

// `zero` is the bearing of the instrument's zero, in degrees.
pub data Tripod { station: Position, zero: F64 }

// Returns what the instrument shows for a prism that's 1.5 m above this ground.
pub fn Tripod.read(self, ground: Position) -> Reading {
  east = F64(ground.east - @station.east)
  north = F64(ground.north - @station.north)
  rise = F64(ground.height - @station.height) + 1.5
  level = east.hypot(north)
  slope = Metres.from_float(level.hypot(rise), :half_even) else panic("the target is in sight")
  Reading {
    horizontal: (east.atan2(north).to_degrees() - @zero).floor_mod(360.0).abs().to_fixed(6),
    zenith: level.atan2(rise).to_degrees().to_fixed(6),
    distance: Distance.of(slope) else panic("the target is in range"),
    target_height: 1.5,
  }
}
