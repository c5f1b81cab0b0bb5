// What a new map owes to the old one, in a form that claims can use. Nothing here depends on the
// sweep, or on how the map was simplified.
//
// A rule whose name begins with `rings_` or `parts_` is about those lines alone.
part proofs/fixed_edges, proofs/untangled

import ./atlas { Atlas, Lines, Ring, RoutePart, Tolerances }
import ./chords
import ./geometry { Point, are_crossing, in_order, lies_on }
import ./junctions
import ./landmarks { spares }
import ./rays { closed, has_edge, is_on_chord, is_on_path }
import ./revision { each_edge_spares, is_close, joins, leaves_in_place }
import ./route_revision { may_replace, shortens }
import ./sliver
import ./tolerance { Tolerance, zero }

// The new map comes from the old one in two moves. Its lines are given the same vertices where they
// run together, which gives those in `split`, and then the ones that aren't in `kept` are removed.
pub spec fn is_faithful(before: Atlas, split: Lines, after: Lines, general: Tolerance) -> Bool {
  towns = before.towns.map(town => town.point)
  tolerances = Tolerances {
    regions: before.region_tolerances,
    routes: before.route_tolerances,
    general,
  }

  after.rings.map(ring => ring.role()) == before.lines.rings.map(ring => ring.role())
    and rings_pass_over_none(before.lines.rings, after.rings, towns)
    and is_safe_split(before.lines, split, towns)
    and any kept: Set<Point> { is_safe_thinning(split, after, kept, towns, tolerances) }
}

// A line is held to its own feature's tolerance, whatever the lines that it shares a stretch with
// were given.
pub spec fn given_to_ring(ring: Ring, tolerances: Tolerances) -> Tolerance {
  tolerances.regions.get(ring.region)?.value else tolerances.general
}

pub spec fn given_to_part(part: RoutePart, tolerances: Tolerances) -> Tolerance {
  tolerances.routes.get(part.route)?.value else tolerances.general
}

// The first move, in which no line changes its course. The lines gain vertices, and on some maps
// they also leave some out.
pub spec fn is_safe_split(input: Lines, split: Lines, towns: [Point]) -> Bool {
  only_gain_vertices(input, split, towns)
    or any left_out: Set<Point> { is_safe_split_without(input, split, left_out, towns) }
}

// No junction is left out. The bare lines are the input's, less the vertices that are. The input
// and the split lines are both those, with more vertices along them.
pub spec fn is_safe_split_without(
  input: Lines,
  split: Lines,
  left_out: Set<Point>,
  towns: [Point],
) -> Bool {
  junctions.are_not_left_out(input, left_out)
    and have_none_of(split, left_out)
    and any bare: Lines {
      lose_just(input, bare, left_out)
        and only_gain_vertices(bare, input, towns)
        and only_gain_vertices(bare, split, towns)
    }
}

pub spec fn lose_just(input: Lines, bare: Lines, left_out: Set<Point>) -> Bool {
  bare.rings.size == input.rings.size
    and bare.parts.size == input.parts.size
    and (every i, ring in input.rings { bare.rings[i].points == without(ring.points, left_out) })
    and every i, part in input.parts { bare.parts[i].points == without(part.points, left_out) }
}

spec fn without(line: [Point], left_out: Set<Point>) -> [Point] {
  line.filter(point => not left_out.has(point))
}

spec fn have_none_of(lines: Lines, left_out: Set<Point>) -> Bool {
  (every ring in lines.rings {
    every point in ring.points { not left_out.has(point) }
  })
    and every part in lines.parts {
      every point in part.points { not left_out.has(point) }
    }
}

// Each line keeps its vertices in order, and runs along exactly the same course. A part of a route
// may gain one of its own vertices, where it touches itself.
pub spec fn only_gain_vertices(before: Lines, after: Lines, towns: [Point]) -> Bool {
  zero.is_written_as("0")
    and after.rings.size == before.rings.size
    and after.parts.size == before.parts.size
    and (every i, ring in before.rings { is_same_ring(ring.points, after.rings[i].points) })
    and every i, part in before.parts {
      after.parts[i].route == part.route
        and shortens(after.parts[i].points, part.points, Set(), zero, towns)
    }
}

// `detailed` is the ring with more vertices along its edges, or with none.
spec fn is_same_ring(ring: [Point], detailed: [Point]) -> Bool {
  detailed == ring or any own: Set<Point> {
    ring == detailed.filter(point => own.has(point)) and is_close(detailed, ring, own, zero)
  }
}

// The second move. The lines lose the vertices that aren't in `kept`, and that does no harm.
pub spec fn is_safe_thinning(
  before: Lines,
  after: Lines,
  kept: Set<Point>,
  towns: [Point],
  tolerances: Tolerances,
) -> Bool {
  rings_only_lose_vertices(before.rings, after.rings, kept)
    and junctions.are_kept(before, kept)
    and rings_stay_close(before.rings, after.rings, kept, tolerances)
    and rings_pass_over_none(before.rings, after.rings, towns)
    and rings_pass_over_none(before.rings, after.rings, kept.keys())
    and parts_are_shortened(before.parts, after.parts, kept, tolerances, kept.keys() + towns)
    and (if rings_are_untangled(before.rings) { rings_are_untangled(after.rings) })
    and if has_fixed_crossings(before, kept) { has_no_new_tangle(before, after) }
    and keeps_fixed_edges(before, after, kept)
}

// Each part keeps its route, its ends and just the vertices in `kept`. Each of its new edges is
// close to the path that it replaced, and neither passes over, hits nor leaves any of the points.
pub spec fn parts_are_shortened(
  before: [RoutePart],
  after: [RoutePart],
  kept: Set<Point>,
  tolerances: Tolerances,
  points: [Point],
) -> Bool {
  after.size == before.size and every i, part in before {
    after[i].route == part.route
      and after[i].points == part.points.filter(point => kept.has(point))
      and shortens(part.points, after[i].points, kept, given_to_part(part, tolerances), points)
  }
}

// Each ring keeps its vertices in order, and one that leaves a ring leaves them all.
pub spec fn rings_only_lose_vertices(before: [Ring], after: [Ring], kept: Set<Point>) -> Bool {
  after.size == before.size and every i, ring in before {
    after[i].points == ring.points.filter(point => kept.has(point))
  }
}

pub spec fn rings_stay_close(
  before: [Ring],
  after: [Ring],
  kept: Set<Point>,
  tolerances: Tolerances,
) -> Bool {
  after.size == before.size and every i, ring in before {
    is_close(ring.points, after[i].points, kept, given_to_ring(ring, tolerances))
  }
}

// No point changes between being inside a ring, outside it and on it.
pub spec fn rings_pass_over_none(before: [Ring], after: [Ring], points: [Point]) -> Bool {
  after.size == before.size
    and every i, ring in before { leaves_in_place(ring.points, after[i].points, points) }
}

// No two edges cross, and no vertex is on an edge unless it's one of its ends.
pub spec fn rings_are_untangled(rings: [Ring]) -> Bool {
  every first: Edge {
    every second: Edge {
      if first.is_in_a_ring(rings) and second.is_in_a_ring(rings) {
        not first.crosses(second) and first.misses_ends_of(second)
      }
    }
  }
}

// No vertex is in the middle of an edge, and two edges only cross if their four ends are kept.
pub spec fn has_fixed_crossings(lines: Lines, kept: Set<Point>) -> Bool {
  every first: Edge {
    every second: Edge {
      if first.is_in(lines) and second.is_in(lines) {
        first.misses_ends_of(second)
          and if first.crosses(second) { first.is_kept(kept) and second.is_kept(kept) }
      }
    }
  }
}

// No vertex is in the middle of an edge, and two edges only cross if the old map had them both.
pub spec fn has_no_new_tangle(before: Lines, after: Lines) -> Bool {
  every first: Edge {
    every second: Edge {
      if first.is_in(after) and second.is_in(after) { first.is_no_worse_with(second, before) }
    }
  }
}

// An edge stays if both of its ends do. So no crossing is lost.
pub spec fn keeps_fixed_edges(before: Lines, after: Lines, kept: Set<Point>) -> Bool {
  every edge: Edge {
    if edge.is_in(before) and edge.is_kept(kept) { edge.is_in(after) }
  }
}

data Edge { from: Point, to: Point }

spec fn Edge.is_in(self, lines: Lines) -> Bool {
  @is_in_a_ring(lines.rings) or any part in lines.parts { has_edge(part.points, @from, @to) }
}

spec fn Edge.is_in_a_ring(self, rings: [Ring]) -> Bool {
  any ring in rings { has_edge(closed(ring.points), @from, @to) }
}

spec fn Edge.is_kept(self, kept: Set<Point>) -> Bool { kept.has(@from) and kept.has(@to) }

spec fn Edge.is_no_worse_with(self, other: Edge, before: Lines) -> Bool {
  @misses_ends_of(other) and if @crosses(other) { @is_in(before) and other.is_in(before) }
}

spec fn Edge.crosses(self, other: Edge) -> Bool { are_crossing(@from, @to, other.from, other.to) }

spec fn Edge.misses_ends_of(self, other: Edge) -> Bool {
  not @passes_through(other.from) and not @passes_through(other.to)
}

spec fn Edge.passes_through(self, point: Point) -> Bool {
  lies_on(@from, @to, point) and point != @from and point != @to
}
