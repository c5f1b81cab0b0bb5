// Checks a finished map against the original, without relying on how it was simplified.
import ./atlas { Atlas, Ring }
import ./borders
import ./geometry { Point }
import ./survey { Survey }
import ./tolerance { Tolerance }

pub type Fault = strayed | invalid | junctions_changed | borders_changed | town_moved

// `before` is the survey of `map`, and `rings` are to replace its rings.
pub fn find_fault(map: Atlas, before: Survey, rings: [Ring], tolerance: Tolerance) -> Fault? {
  claim if result is none {
    rings.size == before.rings.size
      and every i in 0..rings.size { is_close(before.rings[i].points, rings[i].points, tolerance) }
  }

  if rings.size != before.rings.size { return :strayed }
  for i, ring in rings {
    if not follows(before.rings[i].points, ring.points, tolerance) { return :strayed }
  }

  after = survey.of(Atlas { ..map, rings }) catch _ { return :invalid }
  if after.junctions != before.junctions { return :junctions_changed }
  if after.rings != rings or neighbors(after) != neighbors(before) { return :borders_changed }
  if after.places != before.places { return :town_moved }
  none
}

// The new ring has only original vertices, and passes within the tolerance of all the others.
pub spec fn is_close(original: [Point], ring: [Point], tolerance: Tolerance) -> Bool {
  (every vertex in ring { original.has(vertex) })
    and every vertex in original { is_near(vertex, ring, tolerance) }
}

spec fn is_near(point: Point, ring: [Point], tolerance: Tolerance) -> Bool {
  any i in 0..ring.size {
    tolerance.covers(ring[if i == 0 { ring.size - 1 } else { i - 1 }], ring[i], point)
  }
}

// Walks along both rings, and measures each original vertex from the edge that replaced it.
fn follows(original: [Point], ring: [Point], tolerance: Tolerance) -> Bool {
  require ring.size > 0
  claim if result { is_close(original, ring, tolerance) }

  var passed = 0
  for at, vertex in original {
    invariant every i in 0..passed { original.has(ring[i]) }
    invariant every i in 0..at { is_near(original[i], ring, tolerance) }

    if passed < ring.size and vertex == ring[passed] { passed += 1 }
    ahead = if passed == ring.size { 0 } else { passed }
    behind = if ahead == 0 { ring.size - 1 } else { ahead - 1 }
    if not tolerance.allows(ring[behind], ring[ahead], vertex) { return false }
  }

  passed == ring.size
}

// Lists the regions on the sides of each border, along with its junctions. A gap that opened
// between two neighbors would turn their border into two.
fn neighbors(map: Survey) -> List<(List<Size>, List<Point>)> {
  borders.find(map)
    .map(border => {
      (border.regions, border.points.filter(point => map.junctions.has(point)))
    })
    .sorted()
}
