import ./events { Event, Sighting }
import ./field { at, marker_at }
import ./geometry { Reading }
import ./job { Job }

// Angles here are whole numbers of ten-millionths of a degree.
const full_turn = 3_600_000_000
type Bearing = Int where 0 <= it < full_turn

fn level_check(marker: Str, horizontal: Int) -> Event {
  angle = horizontal.floor_mod(full_turn)
  degrees = "{angle / 10_000_000}.{(angle % 10_000_000).zero_pad(7)}"
  reading = Reading { horizontal: degrees, zenith: "90", distance: 30, target_height: 1.5 }
  :check(Sighting { name: marker, reading })
}

fn expect_exported(zero: Bearing) {
  job = Job.new(0.02, [
    :marker(marker_at("north", at(100, 230, 50))),
    :marker(marker_at("east", at(130, 200, 50))),
    level_check("north", -zero),
    level_check("east", full_turn / 4 - zero),
  ])

  [_, _, _, _, cell, _, _] =
    setups_csv(job.survey).lines()[1].split(',').list() else panic("a row has seven cells")
  (whole, some(decimals)) = cell.cut('.') else panic("a bearing has decimals")
  expect decimals.size == 5
  exported = 100 * Int("{whole}{decimals}".parse_digits(10) else panic("a bearing has no sign"))
  expect exported < full_turn
  expect min((exported - zero).floor_mod(full_turn), (zero - exported).floor_mod(full_turn)) <= 50
}

test "a bearing is exported to the nearest fifth decimal, and is always under 360" (zero: Bearing) {
  expect_exported(zero)
}

test "so is each bearing around north" {
  for offset in -200..=200 { expect_exported(offset.floor_mod(full_turn)) }
}
