// What a new map owes to the old one, in a form that claims can use. Nothing here depends on the
// sweep, or on how the map was simplified.
part proofs/untangled

import ./atlas { Atlas, Ring }
import ./chords
import ./geometry { Point, are_crossing, in_order, lies_on }
import ./junctions
import ./landmarks { spares }
import ./rays { closed, has_edge, is_on_chord, is_on_path }
import ./revision { each_edge_spares, is_close, joins, leaves_in_place }
import ./sliver
import ./tolerance { Tolerance, zero }

// The new map comes from the old one in two moves. Vertices are added along its edges, which gives
// the rings in `split`, and then those that aren't in `kept` are removed.
pub spec fn is_faithful(before: Atlas, split: [Ring], after: [Ring], tolerance: Tolerance) -> Bool {
  towns = before.towns.map(town => town.point)
  after.map(ring => ring.role()) == before.rings.map(ring => ring.role())
    and passes_over_none(before.rings, after, towns)
    and only_gains_vertices(before.rings, split)
    and any kept: Set<Point> { hold(split, after, kept, towns, tolerance) }
}

// Each ring keeps its vertices in order, and runs along exactly the same line.
pub spec fn only_gains_vertices(before: [Ring], after: [Ring]) -> Bool {
  zero.is_written_as("0") and after.size == before.size and every i, ring in before {
    after[i].points == ring.points or any own: Set<Point> {
      ring.points == after[i].points.filter(point => own.has(point))
        and is_close(after[i].points, ring.points, own, zero)
    }
  }
}

pub spec fn hold(
  before: [Ring],
  after: [Ring],
  kept: Set<Point>,
  towns: [Point],
  tolerance: Tolerance,
) -> Bool {
  only_loses_vertices(before, after, kept)
    and junctions.are_kept(before, kept)
    and stays_close(before, after, kept, tolerance)
    and passes_over_none(before, after, towns)
    and passes_over_none(before, after, kept.keys())
    and if is_untangled(before) { is_untangled(after) }
}

// Each ring keeps its vertices in order, and one that leaves a ring leaves them all.
pub spec fn only_loses_vertices(before: [Ring], after: [Ring], kept: Set<Point>) -> Bool {
  after.size == before.size and every i, ring in before {
    after[i].points == ring.points.filter(point => kept.has(point))
  }
}

pub spec fn stays_close(
  before: [Ring],
  after: [Ring],
  kept: Set<Point>,
  tolerance: Tolerance,
) -> Bool {
  after.size == before.size
    and every i, ring in before { is_close(ring.points, after[i].points, kept, tolerance) }
}

// No point changes between being inside a ring, outside it and on it.
pub spec fn passes_over_none(before: [Ring], after: [Ring], points: [Point]) -> Bool {
  after.size == before.size
    and every i, ring in before { leaves_in_place(ring.points, after[i].points, points) }
}

// No two edges cross, and no vertex is on an edge unless it's one of its ends.
pub spec fn is_untangled(rings: [Ring]) -> Bool {
  every first: Edge {
    every second: Edge {
      if first.is_in(rings) and second.is_in(rings) { first.is_clear_of(second) }
    }
  }
}

data Edge { from: Point, to: Point }

spec fn Edge.is_in(self, rings: [Ring]) -> Bool {
  any ring in rings { has_edge(closed(ring.points), @from, @to) }
}

spec fn Edge.is_clear_of(self, other: Edge) -> Bool {
  not are_crossing(@from, @to, other.from, other.to)
    and not @passes_through(other.from)
    and not @passes_through(other.to)
}

spec fn Edge.passes_through(self, point: Point) -> Bool {
  lies_on(@from, @to, point) and point != @from and point != @to
}
