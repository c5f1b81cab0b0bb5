// Checks a finished map against the original, without relying on how it was simplified.
import parallel
import ./atlas { Atlas, Lines, Outline, Polyline, Ring, RoutePart, Tolerances }
import ./stretches
import ./geometry { Point }
import ./junctions
import ./landmarks { Landmarks }
import ./revision { Revision }
import ./route_revision { check_shortens }
import ./rules
import ./survey { Survey }
import ./tolerance { Tolerance, zero }

pub type Fault =
  | strayed
  | passed_a_landmark
  | route_changed
  | invalid
  | junctions_changed
  | stretches_changed
  | town_moved

// `before` is the survey of `map`, and `rings` and `parts` are to replace its own.
pub fn find_fault(
  map: Atlas,
  before: Survey,
  rings: [Ring],
  parts: [RoutePart],
  general: Tolerance,
) -> Fault? {
  claim if result is none {
    split = Lines { rings: before.rings, parts: before.route_parts }
    rules.is_faithful(map, split, Lines { rings, parts }, general)
  }

  if rings.map(ring => ring.role()) != map.rings.map(ring => ring.role()) { return :strayed }
  if before.rings.size != rings.size { return :strayed }
  towns = map.towns.map(town => town.point)
  if fault_in_split(map, before, Landmarks.new(towns)) is some(fault) { return fault }
  tolerances = map.tolerances(general)

  // The two halves take about as long as each other.
  (surveyed, compared) = parallel.both_complete(
    () => fault_in_survey(map, before, rings, parts),
    () => fault_in_lines(before, rings, parts, vertices_of(rings, parts), towns, tolerances),
  )

  surveyed else compared
}

// Compares the lines that the survey gave with the map's own.
fn fault_in_split(map: Atlas, found: Survey, towns: Landmarks) -> Fault? {
  require found.rings.size == map.rings.size
  claim if result is none {
    input = Lines { rings: map.rings, parts: map.route_parts }
    rules.stay_in_place(input, Lines { rings: found.rings, parts: found.route_parts }, towns.points)
      and rules.passes_over_none(map.rings, found.rings, towns.points)
  }

  gone = found.left_out
  if gone.is_empty() {
    return fault_in_gains(map, found.rings, found.route_parts, towns)
  }

  if found.rings.any(ring => ring.points.any(point => gone.has(point))) { return :strayed }
  if found.route_parts.any(part => part.points.any(point => gone.has(point))) {
    return :route_changed
  }

  // The lines before and after both have to be these, with more vertices along them.
  bare = without(map, gone) else return :strayed
  fault_in_gains(bare, map.rings, map.route_parts, towns)
    else fault_in_gains(bare, found.rings, found.route_parts, towns)
}

// Returns none if a line would have too few vertices left.
fn without(map: Atlas, gone: Set<Point>) -> Atlas? {
  claim if result is some(bare) {
    rules.all_lose(
      Lines { rings: map.rings, parts: map.route_parts },
      Lines { rings: bare.rings, parts: bare.route_parts },
      gone,
    )
  }

  var rings = List<Ring>(), route_parts = List<RoutePart>()
  for ring in map.rings {
    rings.push(Ring { ..ring, points: try Outline.of(ring.points.filter(p => not gone.has(p))) })
  }

  for part in map.route_parts {
    points = try Polyline.of(part.points.filter(p => not gone.has(p)))
    route_parts.push(RoutePart { ..part, points })
  }

  Atlas { ..map, rings, route_parts }
}

fn fault_in_gains(map: Atlas, rings: [Ring], parts: [RoutePart], towns: Landmarks) -> Fault? {
  require rings.size == map.rings.size
  claim if result is none {
    rules.only_gain(
      Lines { rings: map.rings, parts: map.route_parts },
      Lines { rings, parts },
      towns.points,
    ) and rules.passes_over_none(map.rings, rings, towns.points)
  }

  if not has_same_lines(map.rings, rings, towns) { return :strayed }
  if not has_same_routes(map.route_parts, parts, towns) { return :route_changed }
  none
}

// The sweep adds vertices to the rings. If it did that right, taking them out again moves nothing.
fn has_same_lines(input: [Ring], split: [Ring], towns: Landmarks) -> Bool {
  require input.size == split.size
  claim if result {
    rules.only_gains_vertices(input, split) and rules.passes_over_none(input, split, towns.points)
  }

  for i, ring in input {
    if split[i].points == ring.points { continue }
    own = Set.of(ring.points)
    revision = Revision.of(split[i].points, ring.points, own) else return false
    if not revision.is_within(zero) or not revision.spares_all(towns) { return false }
  }

  true
}

fn has_same_routes(input: [RoutePart], split: [RoutePart], towns: Landmarks) -> Bool {
  claim if result { rules.routes_only_gain_vertices(input, split, towns.points) }

  if input.size != split.size { return false }
  for i, part in input {
    if split[i].route != part.route { return false }
    if not check_shortens(split[i].points, part.points, Set(), zero, towns) { return false }
  }

  true
}

fn vertices_of(rings: [Ring], parts: [RoutePart]) -> Set<Point> {
  var vertices = Set<Point>()
  for ring in rings { vertices.extend(ring.points) }
  for part in parts { vertices.extend(part.points) }
  vertices
}

// Compares each line with the one that it replaces. This half of the check is proved.
fn fault_in_lines(
  before: Survey,
  rings: [Ring],
  parts: [RoutePart],
  kept: Set<Point>,
  towns: [Point],
  tolerances: Tolerances,
) -> Fault? {
  require before.rings.size == rings.size
  spec split = Lines { rings: before.rings, parts: before.route_parts }
  claim if result is none {
    rules.hold(split, Lines { rings, parts }, kept, towns, tolerances)
  }

  if not junctions.check_kept(before.rings, before.route_parts, kept) { return :junctions_changed }
  landmarks = Landmarks.new(kept.keys() + towns)
  if fault_in_rings(before.rings, rings, kept, tolerances, landmarks) is some(fault) {
    return fault
  }

  if not are_shortened(before.route_parts, parts, kept, tolerances, landmarks) {
    return :route_changed
  }

  proof rules.rings_stay_untangled(split, rings, kept, tolerances, landmarks.points)
  proof rules.fixed_edges_stay(split, Lines { rings, parts }, kept, tolerances, landmarks.points)
  proof rules.nothing_new_crosses(split, Lines { rings, parts }, kept, tolerances, landmarks.points)
  none
}

fn fault_in_rings(
  before: [Ring],
  after: [Ring],
  kept: Set<Point>,
  tolerances: Tolerances,
  landmarks: Landmarks,
) -> Fault? {
  require before.size == after.size
  claim if result is none {
    rules.only_loses_vertices(before, after, kept)
      and rules.stays_close(before, after, kept, tolerances)
      and rules.passes_over_none(before, after, landmarks.points)
      and rules.rings_spare(before, after, kept, landmarks.points)
  }

  for i, ring in before {
    // These three rules are shown a ring at a time.
    invariant rules.only_loses_vertices(before[..i], after[..i], kept)
    invariant rules.stays_close(before[..i], after[..i], kept, tolerances)
    invariant rules.passes_over_none(before[..i], after[..i], landmarks.points)

    revision = Revision.of(ring.points, after[i].points, kept) else return :strayed
    if not revision.is_within(tolerances.of_ring(ring)) { return :strayed }
    if not revision.spares_all(landmarks) { return :passed_a_landmark }
  }

  none
}

fn are_shortened(
  before: [RoutePart],
  after: [RoutePart],
  kept: Set<Point>,
  tolerances: Tolerances,
  landmarks: Landmarks,
) -> Bool {
  claim if result {
    rules.routes_are_shortened(before, after, kept, tolerances, landmarks.points)
  }

  if before.size != after.size { return false }
  for i, part in before {
    if after[i].route != part.route { return false }
    if after[i].points != part.points.filter(point => kept.has(point)) { return false }
    tolerance = tolerances.of_part(part)
    if not check_shortens(part.points, after[i].points, kept, tolerance, landmarks) { return false }
  }

  true
}

// Surveys the new map as if it were the input. This half relies on the sweep, which is only tested.
fn fault_in_survey(map: Atlas, before: Survey, rings: [Ring], parts: [RoutePart]) -> Fault? {
  after = survey.of(Atlas { ..map, rings, route_parts: parts }) catch _ { return :invalid }
  if after.junctions != before.junctions { return :junctions_changed }
  if after.rings != rings or after.route_parts != parts { return :stretches_changed }
  if neighbors(after) != neighbors(before) { return :stretches_changed }
  if after.places != before.places { return :town_moved }
  none
}

// Lists the regions on the sides of each stretch, along with its junctions. A gap that opened
// between two neighbors would turn their border into two.
fn neighbors(map: Survey) -> List<(List<Size>, List<Point>)> {
  stretches.find(map)
    .map(stretch => {
      (stretch.regions, stretch.points.filter(point => map.junctions.has(point)))
    })
    .sorted()
}
