// The grid that a job's coordinates are on, which says how long a level metre is on the map.
import json { Json }
import ./geometry { Metres, Position, Ratio, Reference, Scale, square }

pub type Grid = ground | fixed(Scale) | utm

pub const choices = "`ground`, `utm` or a scale from 0.99 to 1.01 with at most 8 decimals"

pub Grid is Json

pub Grid is Shown {
  fn text(self) -> Text {
    match self {
      :ground => "ground"
      :fixed(scale) => "{scale}"
      :utm => "utm"
    }
  }
}

pub Grid is FromText {
  misfit = "must be {choices}"

  fn read(word: Str) -> Grid? {
    match word {
      "ground" => :ground
      "utm" => :utm
      else => :fixed(try Scale.of(try Ratio.read(word)))
    }
  }
}

pub spec fn is_scale_at(scale: Scale, grid: Grid, markers: [Reference]) -> Bool {
  match grid {
    :ground => scale == 1
    :fixed(chosen) => scale == chosen
    :utm => is_utm_scale(scale, markers)
  }
}

// The scale is within half an eighth decimal of UTM's formula, whose fractions are multiplied out.
pub spec fn is_utm_scale(scale: Scale, markers: [Reference]) -> Bool {
  metre = 10_000 * markers.size  // in a total of the markers' units
  east = min(max(markers.sum(each => each.position.east.units), 100_000 * metre), 900_000 * metre)
  height = min(max(markers.sum(each => each.position.height.units), -500 * metre), 9_000 * metre)
  radius = 6_371_000 * metre
  above = 99_960_000 * (2 * square(radius) + square(east - 500_000 * metre))
  below = 2 * radius * (radius + height)
  -below <= 2 * (scale.units * below - above) <= below
}

// Returns the scale of a setup or a check that has these markers.
pub fn Grid.scale_at(self, markers: [Reference]) -> Scale {
  require markers.size > 0
  claim is_scale_at(result, self, markers)

  match self {
    :ground => 1
    :fixed(scale) => scale
    :utm => utm_scale(markers)
  }
}

const earth_radius: Metres = 6_371_000
const central_east: Metres = 500_000
const central_scale: Scale = 0.9996

// UTM's limits, ends included.
const min_east: Metres = 100_000
const max_east: Metres = 900_000
const min_height: Metres = -500
const max_height: Metres = 9_000

pub const utm_limits = "an east from 100,000 to 900,000 and a height from -500 to 9,000"

pub spec fn is_within_utm(position: Position) -> Bool {
  100_000 <= position.east <= 900_000 and -500 <= position.height <= 9_000
}

pub fn could_be_utm(position: Position) -> Bool {
  claim result == is_within_utm(position)

  min_east <= position.east <= max_east and min_height <= position.height <= max_height
}

// This is 0.9996 × (1 + x² / 2R²) × R / (R + H), where x is the mean east from the zone's middle
// and H is the mean height. A promoted marker can be outside UTM's limits, so the means stop there.
//
// The formula has only ratios of lengths, so it uses totals in place of means. That keeps it exact
// until it's rounded, whatever order the markers come in.
fn utm_scale(markers: [Reference]) -> Scale {
  require markers.size > 0
  claim is_utm_scale(result, markers)

  count = i128(markers.size)
  east = markers
    .sum(marker => i128(marker.position.east.units))
    .clamp(count * min_east.units, count * max_east.units)
  height = markers
    .sum(marker => i128(marker.position.height.units))
    .clamp(count * min_height.units, count * max_height.units)
  offset = east - count * central_east.units
  radius = count * earth_radius.units
  units = (2 * radius * radius + offset * offset).mul_div(
    central_scale.units,
    2 * radius * (radius + height),
    :half_up,
  ) else panic("the scale is near 1")
  Ratio.units(Int(units))
}
