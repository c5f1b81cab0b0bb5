// If no shortcut affects a remaining vertex or replaces an edge that's crossed, the new map is no
// more tangled than the old one.
part of rules

pub spec fn rings_spare(before: [Ring], after: [Ring], kept: Set<Point>, points: [Point]) -> Bool {
  after.size == before.size
    and every i, ring in before { each_edge_spares(ring.points, after[i].points, kept, points) }
}

pub proof fn nothing_new_crosses(
  before: Lines,
  after: Lines,
  kept: Set<Point>,
  tolerances: Tolerances,
  points: [Point],
) {
  require rings_only_lose_vertices(before.rings, after.rings, kept),
    junctions.are_kept(before, kept)
  require every point in kept { points.has(point) }
  require rings_spare(before.rings, after.rings, kept, points)
  require parts_are_shortened(before.parts, after.parts, kept, tolerances, points)
  claim if has_fixed_crossings(before, kept) { has_no_new_tangle(before, after) }

  prove every edge: Edge {
    if edge.is_in(after) { has_safe_path(before, kept, edge) }
  } by {
    if edge.is_in_a_ring(after.rings) {
      ring_edge_has_safe_path(before, after.rings, kept, points, edge)
    } else {
      route_edge_has_safe_path(before, after.parts, kept, tolerances, points, edge)
    }
  }

  prove every first: Edge {
    every second: Edge {
      if has_fixed_crossings(before, kept) and first.is_in(after) and second.is_in(after) {
        first.is_no_worse_with(second, before)
      }
    }
  } by {
    edges_are_clear(before, kept, first, second)
  }
}

// This is the same fact, about the map without its routes.
pub proof fn rings_stay_untangled(
  before: Lines,
  after: [Ring],
  kept: Set<Point>,
  tolerances: Tolerances,
  points: [Point],
) {
  require rings_only_lose_vertices(before.rings, after, kept), junctions.are_kept(before, kept)
  require every point in kept { points.has(point) }
  require rings_spare(before.rings, after, kept, points)
  claim if rings_are_untangled(before.rings) { rings_are_untangled(after) }

  (old_rings, new_rings) = (Lines { ..before, parts: [] }, Lines { rings: after, parts: [] })
  nothing_new_crosses(old_rings, new_rings, kept, tolerances, points)
}

// The path follows an old line from one kept vertex to the next, and its chord affects none.
spec fn is_safe_path(lines: Lines, kept: Set<Point>, path: [Point]) -> Bool {
  path.size >= 2
    and kept.has(path[0])
    and kept.has(path[path.size - 1])
    and (every i in 1..path.size { Edge { from: path[i - 1], to: path[i] }.is_in(lines) })
    and (every i in 1..path.size - 1 {
      not kept.has(path[i]) and has_corner(lines, path[i - 1], path[i], path[i + 1])
    })
    and every point in kept { sliver.effect(path, point) == :unaffected }
}

spec fn has_corner(lines: Lines, from: Point, vertex: Point, to: Point) -> Bool {
  junctions.has_corner(lines, vertex, in_order(from, to))
}

spec data AnyPath { points: List<Point> }

spec fn has_safe_path(lines: Lines, kept: Set<Point>, edge: Edge) -> Bool {
  any path: AnyPath {
    is_safe_path(lines, kept, path.points) and chord(path.points) == edge
  }
}

spec fn chord(path: [Point]) -> Edge {
  require path.size > 0

  Edge { from: path[0], to: path[path.size - 1] }
}

proof fn ring_edge_has_safe_path(
  before: Lines,
  after: [Ring],
  kept: Set<Point>,
  points: [Point],
  edge: Edge,
) {
  require rings_only_lose_vertices(before.rings, after, kept), edge.is_in_a_ring(after)
  require every point in kept { points.has(point) }
  require rings_spare(before.rings, after, kept, points)
  claim has_safe_path(before, kept, edge)

  i = after.find_where(ring => has_edge(closed(ring.points), edge.from, edge.to)) else return
  ring = before.rings[i].points
  prove every start in 0..2 * ring.size {
    every end in 0..2 * ring.size {
      if joins(ring, kept, start, end, edge.from, edge.to)
          and spares((ring + ring)[start..end + 1], points) {
        has_safe_path(before, kept, edge)
      }
    }
  } by {
    ring_path_is_safe(before, i, kept, points, start, end, edge)
  }
}

proof fn ring_path_is_safe(
  lines: Lines,
  index: Int,
  kept: Set<Point>,
  points: [Point],
  start: Int,
  end: Int,
  edge: Edge,
) {
  require 0 <= index < lines.rings.size, kept.has(edge.from), kept.has(edge.to)

  spec ring = lines.rings[index].points

  require joins(ring, kept, start, end, edge.from, edge.to)

  spec path = (ring + ring)[start..end + 1]

  require spares(path, points), every point in kept { points.has(point) }

  claim has_safe_path(lines, kept, edge)

  prove every i in 1..path.size { has_edge(closed(ring), path[i - 1], path[i]) }

  prove every i in 1..path.size - 1 { has_corner(lines, path[i - 1], path[i], path[i + 1]) } by {
    at = if start + i < ring.size { start + i } else { start + i - ring.size }
    prove ring[at] == path[i]
      and junctions.joined_to(ring, at) == in_order(path[i - 1], path[i + 1])
  }
}

proof fn route_edge_has_safe_path(
  before: Lines,
  after: [RoutePart],
  kept: Set<Point>,
  tolerances: Tolerances,
  points: [Point],
  edge: Edge,
) {
  require parts_are_shortened(before.parts, after, kept, tolerances, points)
  require any part in after { has_edge(part.points, edge.from, edge.to) }
  require every point in kept { points.has(point) }
  claim has_safe_path(before, kept, edge)

  i = after.find_where(part => has_edge(part.points, edge.from, edge.to)) else return
  line = before.parts[i].points
  tolerance = given_to_part(before.parts[i], tolerances)
  prove every start in 0..line.size {
    every end in start..line.size {
      if edge == (Edge { from: line[start], to: line[end] })
          and may_replace(line[start..end + 1], kept, tolerance, points) {
        has_safe_path(before, kept, edge)
      }
    }
  } by {
    route_path_is_safe(before, i, kept, tolerance, points, start, end)
  }
}

proof fn route_path_is_safe(
  lines: Lines,
  index: Int,
  kept: Set<Point>,
  tolerance: Tolerance,
  points: [Point],
  start: Int,
  end: Int,
) {
  require 0 <= index < lines.parts.size

  spec line = lines.parts[index].points

  require 0 <= start <= end < line.size, kept.has(line[start]), kept.has(line[end])

  spec path = line[start..end + 1]

  require may_replace(path, kept, tolerance, points), every point in kept { points.has(point) }

  claim has_safe_path(lines, kept, Edge { from: line[start], to: line[end] })

  prove every i in 1..path.size { has_edge(line, path[i - 1], path[i]) }

  prove every i in 1..path.size - 1 { has_corner(lines, path[i - 1], path[i], path[i + 1]) }
}

proof fn edges_are_clear(lines: Lines, kept: Set<Point>, first: Edge, second: Edge) {
  require has_fixed_crossings(lines, kept), junctions.are_kept(lines, kept)
  require has_safe_path(lines, kept, first), has_safe_path(lines, kept, second)
  claim first.is_no_worse_with(second, lines)

  prove every a: AnyPath {
    every b: AnyPath {
      if is_safe_path(lines, kept, a.points) and is_safe_path(lines, kept, b.points) {
        chord(a.points).is_no_worse_with(chord(b.points), lines)
      }
    }
  } by {
    chords_are_clear(lines, kept, a.points, b.points)
  }
}

proof fn chords_are_clear(lines: Lines, kept: Set<Point>, first: [Point], second: [Point]) {
  require has_fixed_crossings(lines, kept), junctions.are_kept(lines, kept)
  require is_safe_path(lines, kept, first), is_safe_path(lines, kept, second)
  claim chord(first).is_no_worse_with(chord(second), lines)

  (a, b) = (first[0], first[first.size - 1])
  (c, d) = (second[0], second[second.size - 1])
  chord_misses_vertex(lines, kept, first, Edge { from: c, to: second[1] }, c)
  chord_misses_vertex(lines, kept, first, Edge { from: second[second.size - 2], to: d }, d)
  if are_crossing(a, b, c, d) and (first.size > 2 or second.size > 2) {
    // No end is on the other chord, so none is on the other path either.
    prove not chords.touch(a, b, c, d)
    prove rays.is_outside(first, c) and rays.is_outside(first, d)
    prove rays.is_outside(second, a) and rays.is_outside(second, b)
    prove every i in 0..first.size { not second.has(first[i]) } by {
      paths_never_join(lines, kept, first, second, i)
    }

    paths_are_apart(lines, kept, first, second)
    chords.chords_do_not_cross(first, second)
  }
}

// A kept vertex that's on the chord was on the path, so it's one of the path's own.
proof fn chord_misses_vertex(
  lines: Lines,
  kept: Set<Point>,
  path: [Point],
  edge: Edge,
  vertex: Point,
) {
  require has_fixed_crossings(lines, kept), is_safe_path(lines, kept, path)
  require edge.is_in(lines), vertex == edge.from or vertex == edge.to, kept.has(vertex)
  claim not chord(path).passes_through(vertex)
}

// Paths that share an inner vertex share the one before it too, and so on back to an end.
proof fn paths_never_join(lines: Lines, kept: Set<Point>, first: [Point], second: [Point], i: Int) {
  require junctions.are_kept(lines, kept), 0 <= i < first.size
  require is_safe_path(lines, kept, first), is_safe_path(lines, kept, second)
  require not second.has(first[0]), not second.has(first[first.size - 1])
  claim not second.has(first[i])

  if 0 < i < first.size - 1 and second.find(first[i]) is some(j) {
    paths_never_join(lines, kept, first, second, i - 1)
    corners_agree(
      lines,
      kept,
      first[i],
      (first[i - 1], first[i + 1]),
      (second[j - 1], second[j + 1]),
    )
  }
}

proof fn corners_agree(
  lines: Lines,
  kept: Set<Point>,
  vertex: Point,
  a: (Point, Point),
  b: (Point, Point),
) {
  require junctions.are_kept(lines, kept), not kept.has(vertex)
  require has_corner(lines, a.0, vertex, a.1), has_corner(lines, b.0, vertex, b.1)
  claim a.0 == b.0 or a.0 == b.1
}

// Each edge of a path that has lost a vertex has an end that isn't kept, so nothing crosses it.
proof fn paths_are_apart(lines: Lines, kept: Set<Point>, first: [Point], second: [Point]) {
  require has_fixed_crossings(lines, kept),
    is_safe_path(lines, kept, first),
    is_safe_path(lines, kept, second)
  require every i in 0..first.size { not second.has(first[i]) }
  require first.size > 2 or second.size > 2
  claim chords.are_apart(first, second)

  prove every j in 1..second.size {
    every i in 1..first.size {
      a = Edge { from: first[i - 1], to: first[i] }
      b = Edge { from: second[j - 1], to: second[j] }
      not a.crosses(b) and a.misses_ends_of(b) and b.misses_ends_of(a)
    }
  }
}
