// What a new map owes to the old one, in a form that claims can use. Nothing here depends on the
// sweep, or on how the map was simplified.
import ./atlas { Ring }
import ./geometry { Point }
import ./junctions
import ./revision { is_close, leaves_in_place }
import ./tolerance { Tolerance }

// `kept` has the vertices that remain.
pub spec fn hold(
  before: [Ring],
  after: [Ring],
  kept: Set<Point>,
  towns: [Point],
  tolerance: Tolerance,
) -> Bool {
  only_loses_vertices(before, after, kept)
    and junctions.are_kept(before, kept)
    and stays_close(before, after, kept, tolerance)
    and passes_over_none(before, after, towns)
    and passes_over_none(before, after, kept.keys())
}

// Each ring keeps its vertices in order, and one that leaves a ring leaves them all.
pub spec fn only_loses_vertices(before: [Ring], after: [Ring], kept: Set<Point>) -> Bool {
  after.size == before.size and every i, ring in before {
    after[i].points == ring.points.filter(point => kept.has(point))
  }
}

pub spec fn stays_close(
  before: [Ring],
  after: [Ring],
  kept: Set<Point>,
  tolerance: Tolerance,
) -> Bool {
  after.size == before.size
    and every i, ring in before { is_close(ring.points, after[i].points, kept, tolerance) }
}

// No point changes between being inside a ring, outside it and on it.
pub spec fn passes_over_none(before: [Ring], after: [Ring], points: [Point]) -> Bool {
  after.size == before.size
    and every i, ring in before { leaves_in_place(ring.points, after[i].points, points) }
}
