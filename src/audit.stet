// Checks a finished map against the original, without relying on how it was simplified.
import parallel
import ./atlas { Atlas, Ring, RoutePart }
import ./borders
import ./geometry { Point }
import ./junctions
import ./landmarks { Landmarks }
import ./revision { Revision }
import ./rules
import ./survey { Survey }
import ./tolerance { Tolerance, zero }

pub type Fault =
  | strayed
  | passed_a_landmark
  | invalid
  | junctions_changed
  | borders_changed
  | town_moved

// `before` is the survey of `map`, and `rings` and `parts` are to replace its own.
pub fn find_fault(
  map: Atlas,
  before: Survey,
  rings: [Ring],
  parts: [RoutePart],
  tolerance: Tolerance,
) -> Fault? {
  claim if result is none { rules.is_faithful(map, before.rings, rings, tolerance) }

  if rings.map(ring => ring.role()) != map.rings.map(ring => ring.role()) { return :strayed }
  if before.rings.size != rings.size { return :strayed }
  towns = map.towns.map(town => town.point)
  if not has_same_lines(map.rings, before.rings, towns) { return :strayed }

  // The two halves take about as long as each other.
  (surveyed, compared) = parallel.both_complete(
    () => fault_in_survey(map, before, rings, parts),
    () => fault_in_rings(before.rings, rings, vertices_of(rings), towns, tolerance),
  )

  surveyed else compared
}

// The sweep adds vertices to the rings. If it did that right, taking them out again moves nothing.
fn has_same_lines(input: [Ring], split: [Ring], towns: [Point]) -> Bool {
  require input.size == split.size
  claim if result {
    rules.only_gains_vertices(input, split) and rules.passes_over_none(input, split, towns)
  }

  landmarks = Landmarks.new(towns)
  for i, ring in input {
    if split[i].points == ring.points { continue }
    own = Set.of(ring.points)
    revision = Revision.of(split[i].points, ring.points, own) else return false
    if not revision.is_within(zero) or not revision.spares_all(landmarks) { return false }
  }

  true
}

fn vertices_of(rings: [Ring]) -> Set<Point> {
  var vertices = Set<Point>()
  for ring in rings { vertices.extend(ring.points) }
  vertices
}

// Compares each ring with the one that it replaces. This half of the check is proved.
fn fault_in_rings(
  before: [Ring],
  after: [Ring],
  kept: Set<Point>,
  towns: [Point],
  tolerance: Tolerance,
) -> Fault? {
  require before.size == after.size
  claim if result is none { rules.hold(before, after, kept, towns, tolerance) }

  if not junctions.check_kept(before, kept) { return :junctions_changed }
  landmarks = Landmarks.new(kept.keys() + towns)
  for i, ring in before {
    // These three rules are shown a ring at a time.
    invariant rules.only_loses_vertices(before[..i], after[..i], kept)
    invariant rules.stays_close(before[..i], after[..i], kept, tolerance)
    invariant rules.passes_over_none(before[..i], after[..i], landmarks.points)

    revision = Revision.of(ring.points, after[i].points, kept) else return :strayed
    if not revision.is_within(tolerance) { return :strayed }
    if not revision.spares_all(landmarks) { return :passed_a_landmark }
  }

  proof rules.stays_untangled(before, after, kept, landmarks.points)
  none
}

// Surveys the new map as if it were the input. This half relies on the sweep, which is only tested.
fn fault_in_survey(map: Atlas, before: Survey, rings: [Ring], parts: [RoutePart]) -> Fault? {
  after = survey.of(Atlas { ..map, rings, route_parts: parts }) catch _ { return :invalid }
  if after.junctions != before.junctions { return :junctions_changed }
  if after.rings != rings or after.route_parts != parts { return :borders_changed }
  if neighbors(after) != neighbors(before) { return :borders_changed }
  if after.places != before.places { return :town_moved }
  none
}

// Lists the regions on the sides of each border, along with its junctions. A gap that opened
// between two neighbors would turn their border into two.
fn neighbors(map: Survey) -> List<(List<Size>, List<Point>)> {
  borders.find(map)
    .map(border => {
      (border.regions, border.points.filter(point => map.junctions.has(point)))
    })
    .sorted()
}
