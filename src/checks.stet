// A check: sightings of known markers that together say where the instrument stands.
import ./geometry { Metres, Pose, Position, Reference, Tolerance, are_near, is_within }
import ./grids { Grid }

// Markers that are this many tolerances apart fix a direction to about a degree. Nearer ones would
// fit almost any direction.
const spread_in_tolerances = 50

// `record` is the number of the sighting's event.
pub data MarkerSighting { record: Size, marker: Text, reference: Reference }

// Only `judge` makes one, so every Check has passed.
pub type Check {
  pub readonly sightings: List<MarkerSighting>,
  pub readonly pose: Pose,
  pub readonly tolerance: Tolerance,
  pub readonly grid: Grid,
}
  // It saw at least two markers that are in different places.
  claim any a in @sightings {
    any b in @sightings { a.reference.position != b.reference.position }
  }

  // Its pose is worked out from those sightings on that grid, and from nothing else.
  claim identical(pose_from(@sightings, @grid), @pose)

  // Its scale is the one that the grid has at those markers.
  claim grids.is_scale_at(@pose.scale, @grid, @sightings.map(sighting => sighting.reference))

  // Each was seen where it's known to be.
  claim every sighting in @sightings { is_seen_in_place(sighting, @pose, @tolerance) }

pub spec fn is_seen_in_place(sighting: MarkerSighting, pose: Pose, tolerance: Metres) -> Bool {
  are_near(pose.locate(sighting.reference.reading), sighting.reference.position, tolerance)
}

// `miss` is the largest under the pose that fits them best. That pose shares an error among the
// markers, so it can't say which one is wrong.
pub type Verdict = too_few_markers | markers_disagree(miss: Metres) | passed(Check)

pub fn MarkerSighting.fits(self, pose: Pose, tolerance: Tolerance) -> Bool {
  claim result == is_seen_in_place(self, pose, tolerance)

  is_within(pose.locate(@reference.reading), @reference.position, tolerance)
}

// Returns how far from its known position this pose puts the marker.
pub fn MarkerSighting.miss(self, pose: Pose) -> Metres {
  geometry.distance(pose.locate(@reference.reading), @reference.position)
}

fn are_apart(a: Position, b: Position, tolerance: Tolerance) -> Bool {
  claim if result { a != b }

  not is_within(a, Position { ..b, height: a.height }, tolerance * spread_in_tolerances)
}

pub fn fix_a_direction(sightings: [MarkerSighting], tolerance: Tolerance) -> Bool {
  sightings.any(a => {
    sightings.any(b => are_apart(a.reference.position, b.reference.position, tolerance))
  })
}

fn pose_from(sightings: [MarkerSighting], grid: Grid) -> Pose {
  references = sightings.map(sighting => sighting.reference)
  geometry.resect(references, grid.scale_at(references))
}

pub fn judge(sightings: [MarkerSighting], tolerance: Tolerance, grid: Grid) -> Verdict {
  claim if result is :passed(passed) {
    passed.sightings == sightings and passed.tolerance == tolerance and passed.grid == grid
  }

  if not fix_a_direction(sightings, tolerance) { return :too_few_markers }
  pose = pose_from(sightings, grid)
  if sightings.all(sighting => sighting.fits(pose, tolerance)) {
    return :passed(Check { sightings: copy sightings, pose, tolerance, grid })
  }

  misses = sightings.map(sighting => sighting.miss(pose))
  :markers_disagree(misses.max() else panic("there are two or more"))
}
