// The lists that leave the recorder, as CSV. They're saved together, so they always match.
import csv
import file_trees
import system
import ./geometry { Position }
import ./survey { Confirmation, Doubt, Shot, Survey }

pub data MapPoint { name: Text, position: Position, setup: Size, shot: Shot }

fn MapPoint.new(name: Str, shot: Shot, found: Confirmation) -> MapPoint {
  MapPoint { name, position: found.position, setup: found.before.setup.number, shot }
}

// `doubt` is none if the point is still awaiting a check.
pub data Errand { name: Text, doubt: Doubt?, shot: Shot }

// A point that was on the map until the record `replaced_by` used its name again.
pub data ReplacedMapPoint { point: MapPoint, replaced_by: Size }

// Each item is a row that's ready to write.
pub data Lists {
  confirmed: List<MapPoint> = [],
  remeasure: List<Errand> = [],
  replaced: List<ReplacedMapPoint> = [],
}

spec fn is_in_either_list(name: Text, confirmed: [MapPoint], remeasure: [Errand]) -> Bool {
  (any point in confirmed { point.name == name })
    or (any errand in remeasure { errand.name == name })
}

spec fn is_mapped_from(point: MapPoint, shot: Shot, found: Confirmation) -> Bool {
  point.position == found.position
    and point.setup == found.before.setup.number
    and point.shot == shot
}

spec fn is_as_confirmed(point: MapPoint, survey: Survey) -> Bool {
  survey.settled.get(point.name) is some(settled)
    and settled.fate is :confirmed(found)
    and is_mapped_from(point, settled.shot, found)
}

// Puts each point's latest measurement in one list, and the confirmed ones that it replaced in a
// third. Each list is in the order that they were measured.
pub fn lists(survey: Survey) -> Lists {
  // The map has just the confirmed points, each where it was confirmed.
  claim every point in result.confirmed { is_as_confirmed(point, survey) }
  claim every errand in result.remeasure {
    survey.has_point(errand.name) and survey.position_of(errand.name) is none
  }

  claim every name: Text {
    if survey.has_point(name) { is_in_either_list(name, result.confirmed, result.remeasure) }
  }

  // So none is listed twice.
  claim result.confirmed.size + result.remeasure.size == survey.settled.size + survey.awaiting.size

  // Each replaced point is listed as it was confirmed.
  claim result.replaced.size == survey.replaced.size
  claim every kept in survey.replaced {
    any row in result.replaced {
      row.point.name == kept.name
        and is_mapped_from(row.point, kept.shot, kept.found)
        and row.replaced_by == kept.replaced_by
    }
  }

  var confirmed = List<MapPoint>(), remeasure = List<Errand>()
  for name, point in survey.settled {
    invariant every done, _ in survey.settled {
      _rest.has(done) or is_in_either_list(done, confirmed, remeasure)
    }

    match point.fate {
      :confirmed(found) => confirmed.push(MapPoint(name, point.shot, found))
      :measure_again(doubt) => remeasure.push(Errand { name, doubt, shot: point.shot })
    }
  }

  // Whoever packs up without another check has to measure these again too.
  for name, shot in survey.awaiting { remeasure.push(Errand { name, doubt: none, shot }) }

  var replaced = survey.replaced.map(kept => ReplacedMapPoint {
    point: MapPoint(kept.name, kept.shot, kept.found),
    replaced_by: kept.replaced_by,
  })

  confirmed.sort_by(point => point.shot.record)
  remeasure.sort_by(errand => errand.shot.record)
  replaced.sort_by(row => row.point.shot.record)
  Lists { confirmed, remeasure, replaced }
}

fn to_csv<T>(header: [Text], items: [T], cells: fn(T) -> List<Text>) -> Text {
  var writer = csv.Writer.for_people(',', line_ending: :lf)
  writer.write_row(header)
  for item in items { writer.write_row(cells(item)) }
  writer.take_text()
}

fn position_cells(position: Position) -> List<Text> {
  ["{position.east}", "{position.north}", "{position.height}"]
}

fn bearing_cell(degrees: F64) -> Text {
  rounded = degrees.to_fixed(5)
  if rounded == "360.00000" { "0.00000" } else { rounded }
}

const map_columns: List<Text> = ["point", "east", "north", "height", "note", "setup", "record"]

fn map_cells(point: MapPoint) -> List<Text> {
  [point.name]
    + position_cells(point.position)
    + [point.shot.note, "{point.setup}", "{point.shot.record}"]
}

fn confirmed_csv(points: [MapPoint]) -> Text { to_csv(map_columns, points, map_cells) }

fn replaced_csv(rows: [ReplacedMapPoint]) -> Text {
  to_csv(map_columns + ["replaced_by"], rows, row => map_cells(row.point) + ["{row.replaced_by}"])
}

fn remeasure_csv(errands: [Errand]) -> Text {
  to_csv(["point", "reason", "note", "record"], errands, errand => {
    reason = errand.doubt?.text else "no check after it yet"
    [errand.name, reason, errand.shot.note, "{errand.shot.record}"]
  })
}

fn setups_csv(survey: Survey) -> Text {
  header: List<Text> = ["setup", "east", "north", "height", "zero_bearing", "markers", "scale"]
  to_csv(header, survey.setups, setup => {
    [Text("{setup.number}")]
      + position_cells(setup.pose.station)
      + [bearing_cell(setup.pose.zero_bearing()), setup.markers().join(" "), "{setup.pose.scale}"]
  })
}

// Makes a new folder, which appears whole or not at all. Returns the lists that are in it.
pub fn save(survey: Survey, folder: Path) -> Lists {
  claim never uses files except [file_trees.save_tree_with, file_trees.TreeWriter.add_file]
  claim before file_trees.save_tree_with(_, how, _) { not how.replace_target }

  sorted = lists(survey)
  options = system.TreeOptions { max_total_bytes: Size.largest(), mode: 0o666 }
  file_trees.save_tree_with(folder, options, (edit tree) => {
    tree.add_file("confirmed.csv", add => add(confirmed_csv(sorted.confirmed)))
    tree.add_file("remeasure.csv", add => add(remeasure_csv(sorted.remeasure)))
    tree.add_file("replaced.csv", add => add(replaced_csv(sorted.replaced)))
    tree.add_file("setups.csv", add => add(setups_csv(survey)))
  })

  sorted
}
