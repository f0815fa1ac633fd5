// The arithmetic of a total station: from angles and distances to places on a flat grid.
// Trigonometry is done in floats, but places are exact, so a tolerance is never a matter of
// rounding.

pub type Metres = Decimal(4)

// These ranges are wider than any survey. They keep a float's error far below the last decimal.
pub type Coordinate = Metres where -1_000_000_000 <= it <= 1_000_000_000
pub type Distance = Metres where 0 < it <= 100_000
pub type TargetHeight = Metres where -100 <= it <= 100
pub type Tolerance = Metres where 0 < it <= 10

// The length on the grid of a level metre on the ground.
pub type Ratio = Decimal(8)
pub type Scale = Ratio where 0.99 <= it <= 1.01

// An angle is kept as it was written, since neither notation converts exactly to the other.
pub type Angle = Text where parse_degrees(it) is not none

// What the instrument read for one target.
pub data Reading {
  horizontal: Angle,            // clockwise from the instrument's own zero
  zenith: Angle,                // 0 is straight up, and 90 is level
  distance: Distance,           // along the line of sight
  target_height: TargetHeight,  // of the prism above the ground
}

pub data Position { east: Metres, north: Metres, height: Metres }

// Where the instrument's axes cross, the bearing of its zero in radians, and the scale at which it
// places a reading.
pub data Pose { station: Position, orientation: F64, scale: Scale }

// A reading of a target whose position is known.
pub data Reference { position: Position, reading: Reading }

data Vector { east: F64, north: F64, height: F64 }

// Reads an angle from 0 to 360, as decimal degrees (12.5125) or with minutes and seconds
// (12:30:45).
pub fn parse_degrees(text: Str) -> F64? {
  degrees = match text.split(':').list() {
    [decimal] => try parse_unsigned(decimal)
    [whole, minutes_text, seconds_text] => {
      minutes = F64(try minutes_text.parse_digits(10))
      seconds = try parse_unsigned(seconds_text)
      if minutes >= 60.0 or seconds >= 60.0 { return none }
      F64(try whole.parse_digits(10)) + minutes / 60.0 + seconds / 3600.0
    }
    else => return none
  }

  if degrees <= 360.0 { degrees } else { none }
}

fn parse_unsigned(text: Str) -> F64? {
  if text.bytes.all(byte => byte.is_digit() or byte == '.') { text.to_float() } else { none }
}

fn radians(angle: Angle) -> F64 {
  (parse_degrees(angle) else panic("an Angle can be parsed")).to_radians()
}

// Returns the way from the instrument to the ground under the target.
fn Reading.offset(self, orientation: F64, scale: Scale) -> Vector {
  bearing = radians(@horizontal) + orientation
  zenith = radians(@zenith)
  level_distance = F64(@distance) * zenith.sin() * F64(scale)
  Vector {
    east: level_distance * bearing.sin(),
    north: level_distance * bearing.cos(),
    height: F64(@distance) * zenith.cos() - F64(@target_height),
  }
}

fn Position.vector(self) -> Vector {
  Vector { east: F64(@east), north: F64(@north), height: F64(@height) }
}

fn Vector.position(self) -> Position {
  Position { east: to_metres(@east), north: to_metres(@north), height: to_metres(@height) }
}

fn to_metres(length: F64) -> Metres {
  Metres.units((length * 10_000.0).round().to_int() else panic("a survey spans under 10^14 m"))
}

fn Vector.plus(self, other: Vector) -> Vector {
  Vector { east: @east + other.east, north: @north + other.north, height: @height + other.height }
}

fn Vector.minus(self, other: Vector) -> Vector {
  Vector { east: @east - other.east, north: @north - other.north, height: @height - other.height }
}

fn mean(vectors: [Vector]) -> Vector {
  var sum = Vector { east: 0.0, north: 0.0, height: 0.0 }
  for vector in vectors { sum = sum.plus(vector) }
  count = F64(vectors.size)
  Vector { east: sum.east / count, north: sum.north / count, height: sum.height / count }
}

// Returns the position of the ground under the target.
pub fn Pose.locate(self, reading: Reading) -> Position {
  @station.vector().plus(reading.offset(@orientation, @scale)).position()
}

// Nothing calls this: its claim is the point.
pub fn height_ignores_scale(pose: Pose, scale: Scale, reading: Reading) -> Bool {
  claim result

  Pose { ..pose, scale }.locate(reading).height == pose.locate(reading).height
}

// Returns the bearing of the instrument's zero, in degrees from 0 to 360.
pub fn Pose.zero_bearing(self) -> F64 { @orientation.to_degrees().floor_mod(360.0) }

// Returns the pose that puts the targets nearest to their known positions, by least squares.
pub fn resect(references: [Reference], scale: Scale) -> Pose {
  require references.size >= 2
  claim result.scale == scale

  known_centre = mean(references.map(each => each.position.vector()))
  offsets = references.map(each => each.reading.offset(0.0, scale))
  seen_centre = mean(offsets)
  var sine = 0.0, cosine = 0.0
  for index, reference in references {
    known = reference.position.vector().minus(known_centre)
    seen = offsets[index].minus(seen_centre)
    sine += known.east * seen.north - known.north * seen.east
    cosine += known.east * seen.east + known.north * seen.north
  }

  orientation = sine.atan2(cosine)
  turned_centre = mean(references.map(each => each.reading.offset(orientation, scale)))
  Pose { station: known_centre.minus(turned_centre).position(), orientation, scale }
}

// Returns the straight distance between two positions, for messages. Rules use `is_within`.
pub fn distance(a: Position, b: Position) -> Metres {
  way = a.vector().minus(b.vector())
  to_metres(way.east.hypot(way.north).hypot(way.height))
}

pub spec fn square(n: Int) -> Int { n * n }

// The straight distance between the two positions is no more than the limit.
pub spec fn are_near(a: Position, b: Position, limit: Metres) -> Bool {
  square(a.east.units - b.east.units)
      + square(a.north.units - b.north.units)
      + square(a.height.units - b.height.units)
    <= square(limit.units)
}

pub fn is_within(a: Position, b: Position, limit: Distance) -> Bool {
  claim result == are_near(a, b, limit)

  east = gap(a.east, b.east, limit) else return false
  north = gap(a.north, b.north, limit) else return false
  height = gap(a.height, b.height, limit) else return false
  east * east + north * north + height * height <= limit.units * limit.units
}

// Returns the difference in units, or none if it's over the limit, when its square might overflow.
fn gap(a: Metres, b: Metres, limit: Distance) -> Int? {
  difference = i128(a.units) - i128(b.units)
  if -limit.units <= difference <= limit.units { Int(difference) } else { none }
}
