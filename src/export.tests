import system { FakeDisk }
import unix { FakeProcess }
import ./events { Event, Sighting }
import ./field { at, first_stand, marker_a, marker_at, site_markers }
import ./geometry { Metres, Reading }
import ./job { Job }

// Angles here are whole numbers of ten-millionths of a degree.
const full_turn = 3_600_000_000
type Bearing = Int where 0 <= it < full_turn

fn level_check(marker: Str, horizontal: Int) -> Event {
  angle = horizontal.floor_mod(full_turn)
  degrees = "{angle / 10_000_000}.{(angle % 10_000_000).zero_pad(7)}"
  reading = Reading { horizontal: degrees, zenith: "90", distance: 30, target_height: 1.5 }
  :check(Sighting { name: marker, reading })
}

fn expect_exported(zero: Bearing) {
  job = Job.new(0.02, [
    :marker(marker_at("north", at(100, 230, 50))),
    :marker(marker_at("east", at(130, 200, 50))),
    level_check("north", -zero),
    level_check("east", full_turn / 4 - zero),
  ])

  [_, _, _, _, cell, _, _] =
    setups_csv(job.survey).lines()[1].split(',').list() else panic("a row has seven cells")
  (whole, some(decimals)) = cell.cut('.') else panic("a bearing has decimals")
  expect decimals.size == 5
  exported = 100 * Int("{whole}{decimals}".parse_digits(10) else panic("a bearing has no sign"))
  expect exported < full_turn
  expect min((exported - zero).floor_mod(full_turn), (zero - exported).floor_mod(full_turn)) <= 50
}

test "a bearing is exported to the nearest fifth decimal, and is always under 360" (zero: Bearing) {
  expect_exported(zero)
}

test "so is each bearing around north" {
  for offset in -200..=200 { expect_exported(offset.floor_mod(full_turn)) }
}

// Returns the rows that give a point's place, in any file of an export.
fn placed_rows(survey: Survey) -> List<Text> {
  var disk = FakeDisk.new()
  with Fs, Disk, FileInfo, FileControl = edit disk { _ = save(survey, "out") }
  files = disk.files.values().map(contents => contents.utf8_lossy())
  files
    .filter(file => file.starts_with("point,east,north,height,"))
    .flat_map(file => file.lines()[1..].map(row => Text(row)))
}

type PointName = wall | stair | gate
type Step = measure(PointName) | check | knock | moved | restart
type Steps = List<Step> where it.size <= 16

test "measuring a point takes no confirmed measurement out of the export, and adds none" (
  steps: Steps,
) with Process = FakeProcess.new() {
  var job = Job.new(0.02, site_markers() + first_stand.check_a_and_b())
  for index, step in [Step.measure(:wall), :check] + steps {
    was = placed_rows(job.survey)
    events: List<Event> = match step {
      :measure(point) => [first_stand.point(point.name, at(Metres(1000 + index), 2030, 3400))]
      :check => first_stand.check_a_and_b()
      :knock => [first_stand.twisted(0.5).check("A", marker_a)]
      :moved => [:moved]
      :restart => [:restart]
    }

    for event in events { _ = job.add(event) }
    if step is :measure(_) {
      now = placed_rows(job.survey)
      expect now.size == was.size
      expect was.all(row => now.any(kept => kept == row or kept.starts_with("{row},")))
    }
  }
}
