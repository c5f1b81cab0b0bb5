// Checks a finished map against the original, without relying on how it was simplified.
import parallel
import ./atlas { Atlas, Lines, Outline, Polyline, Ring, RoutePart, Tolerances }
import ./geometry { Point }
import ./junctions
import ./landmarks { Landmarks }
import ./revision { Revision }
import ./route_revision { check_shortens }
import ./rules
import ./stretches
import ./survey { Survey }
import ./tolerance { Tolerance, zero }

pub type Fault =
  | strayed
  | passed_a_landmark
  | route_changed
  | invalid
  | junctions_changed
  | stretches_changed
  | town_moved

// `found` is the survey of `map`, and `after` is to replace its lines.
pub fn find_fault(map: Atlas, found: Survey, after: Lines, general: Tolerance) -> Fault? {
  claim if result is none { rules.is_faithful(map, found.lines, after, general) }

  roles = map.lines.rings.map(ring => ring.role())
  if after.rings.map(ring => ring.role()) != roles { return :strayed }
  if found.lines.rings.size != after.rings.size { return :strayed }
  towns = map.towns.map(town => town.point)
  if fault_in_split(map.lines, found, Landmarks.new(towns)) is some(fault) { return fault }
  tolerances = map.tolerances(general)

  // The two halves take about as long as each other.
  (surveyed, compared) = parallel.both_complete(
    () => fault_in_survey(map, found, after),
    () => fault_in_thinning(found.lines, after, vertices_of(after), towns, tolerances),
  )

  surveyed else compared
}

// Compares the lines that the survey gave with the map's own.
fn fault_in_split(input: Lines, found: Survey, towns: Landmarks) -> Fault? {
  require found.lines.rings.size == input.rings.size
  claim if result is none {
    rules.is_safe_split(input, found.lines, towns.points)
      and rules.rings_pass_over_none(input.rings, found.lines.rings, towns.points)
  }

  if found.left_out.is_empty() {
    fault_in_gains(input, found.lines, towns)
  } else {
    fault_in_split_without(input, found.lines, found.left_out, towns)
  }
}

fn fault_in_split_without(
  input: Lines,
  split: Lines,
  left_out: Set<Point>,
  towns: Landmarks,
) -> Fault? {
  require split.rings.size == input.rings.size
  claim if result is none {
    rules.is_safe_split_without(input, split, left_out, towns.points)
      and rules.rings_pass_over_none(input.rings, split.rings, towns.points)
  }

  if split.rings.any(ring => ring.points.any(p => left_out.has(p))) { return :strayed }
  if split.parts.any(part => part.points.any(p => left_out.has(p))) { return :route_changed }
  bare = bare_lines(input, left_out) else return :strayed
  if fault_in_gains(bare, input, towns) is some(fault) { return fault }
  if not junctions.check_not_left_out(input, left_out) { return :junctions_changed }
  fault_in_gains(bare, split, towns)
}

// Returns none if a line would have too few vertices left.
fn bare_lines(input: Lines, left_out: Set<Point>) -> Lines? {
  claim if result is some(bare) { rules.lose_just(input, bare, left_out) }

  var bare = Lines {}
  for i, ring in input.rings {
    invariant rules.lose_just(Lines { rings: input.rings[..i] }, bare, left_out)

    points = try Outline.of(ring.points.filter(p => not left_out.has(p)))
    bare.rings.push(Ring { ..ring, points })
  }

  for i, part in input.parts {
    invariant rules.lose_just(Lines { ..input, parts: input.parts[..i] }, bare, left_out)

    points = try Polyline.of(part.points.filter(p => not left_out.has(p)))
    bare.parts.push(RoutePart { ..part, points })
  }

  bare
}

// If vertices were only added along the edges, then taking them out again moves nothing.
fn fault_in_gains(before: Lines, after: Lines, towns: Landmarks) -> Fault? {
  require after.rings.size == before.rings.size
  claim if result is none {
    rules.only_gain_vertices(before, after, towns.points)
      and rules.rings_pass_over_none(before.rings, after.rings, towns.points)
  }

  for i, ring in before.rings {
    if after.rings[i].points == ring.points { continue }
    own = Set.of(ring.points)
    revision = Revision.of(after.rings[i].points, ring.points, own) else return :strayed
    if not revision.is_within(zero) or not revision.spares_all(towns) { return :strayed }
  }

  if after.parts.size != before.parts.size { return :route_changed }
  for i, part in before.parts {
    if after.parts[i].route != part.route { return :route_changed }
    if not check_shortens(after.parts[i].points, part.points, Set(), zero, towns) {
      return :route_changed
    }
  }

  none
}

fn vertices_of(lines: Lines) -> Set<Point> {
  var vertices = Set<Point>()
  for ring in lines.rings { vertices.extend(ring.points) }
  for part in lines.parts { vertices.extend(part.points) }
  vertices
}

// Compares each line with the one that it replaces. This half of the check is proved.
fn fault_in_thinning(
  split: Lines,
  after: Lines,
  kept: Set<Point>,
  towns: [Point],
  tolerances: Tolerances,
) -> Fault? {
  require split.rings.size == after.rings.size
  claim if result is none {
    rules.is_safe_thinning(split, after, kept, towns, tolerances)
  }

  if not junctions.check_kept(split, kept) { return :junctions_changed }
  landmarks = Landmarks.new(kept.keys() + towns)
  if fault_in_rings(split.rings, after.rings, kept, tolerances, landmarks) is some(fault) {
    return fault
  }

  if fault_in_parts(split.parts, after.parts, kept, tolerances, landmarks) is some(fault) {
    return fault
  }

  proof rules.rings_stay_untangled(split, after.rings, kept, tolerances, landmarks.points)
  proof rules.fixed_edges_stay(split, after, kept, tolerances, landmarks.points)
  proof rules.nothing_new_crosses(split, after, kept, tolerances, landmarks.points)
  none
}

fn fault_in_rings(
  before: [Ring],
  after: [Ring],
  kept: Set<Point>,
  tolerances: Tolerances,
  landmarks: Landmarks,
) -> Fault? {
  require before.size == after.size
  claim if result is none {
    rules.rings_only_lose_vertices(before, after, kept)
      and rules.rings_stay_close(before, after, kept, tolerances)
      and rules.rings_pass_over_none(before, after, landmarks.points)
      and rules.rings_spare(before, after, kept, landmarks.points)
  }

  for i, ring in before {
    // These three rules are shown a ring at a time.
    invariant rules.rings_only_lose_vertices(before[..i], after[..i], kept)
    invariant rules.rings_stay_close(before[..i], after[..i], kept, tolerances)
    invariant rules.rings_pass_over_none(before[..i], after[..i], landmarks.points)

    revision = Revision.of(ring.points, after[i].points, kept) else return :strayed
    if not revision.is_within(tolerances.of_ring(ring)) { return :strayed }
    if not revision.spares_all(landmarks) { return :passed_a_landmark }
  }

  none
}

fn fault_in_parts(
  before: [RoutePart],
  after: [RoutePart],
  kept: Set<Point>,
  tolerances: Tolerances,
  landmarks: Landmarks,
) -> Fault? {
  claim if result is none {
    rules.parts_are_shortened(before, after, kept, tolerances, landmarks.points)
  }

  if before.size != after.size { return :route_changed }
  for i, part in before {
    if after[i].route != part.route { return :route_changed }
    if after[i].points != part.points.filter(point => kept.has(point)) { return :route_changed }
    tolerance = tolerances.of_part(part)
    if not check_shortens(part.points, after[i].points, kept, tolerance, landmarks) {
      return :route_changed
    }
  }

  none
}

// Surveys the new map as if it were the input. This half relies on the sweep, which is only tested.
fn fault_in_survey(map: Atlas, before: Survey, lines: Lines) -> Fault? {
  after = survey.of(Atlas { ..map, lines }) catch _ { return :invalid }
  if after.junctions != before.junctions { return :junctions_changed }
  if after.lines != lines { return :stretches_changed }
  if neighbors(after) != neighbors(before) { return :stretches_changed }
  if after.places != before.places { return :town_moved }
  none
}

// Lists the regions on the sides of each stretch, along with its junctions. A gap that opened
// between two neighbors would turn their border into two.
fn neighbors(map: Survey) -> List<(List<Size>, List<Point>)> {
  stretches.find(map)
    .map(stretch => {
      (stretch.regions, stretch.points.filter(point => map.junctions.has(point)))
    })
    .sorted()
}
