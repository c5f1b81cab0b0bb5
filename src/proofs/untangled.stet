// If the old map was untangled, and no shortcut affects a remaining vertex, so is the new one.
part of rules

pub proof fn stays_untangled(before: [Ring], after: [Ring], kept: Set<Point>, points: [Point]) {
  require only_loses_vertices(before, after, kept),
    junctions.are_kept(Lines { rings: before, parts: [] }, kept)
  require every point in kept { points.has(point) }
  require every i, ring in before { each_edge_spares(ring.points, after[i].points, kept, points) }
  claim if is_untangled(before) { is_untangled(after) }

  prove every edge: Edge {
    if edge.is_in(after) { has_safe_path(before, kept, edge) }
  } by {
    new_edge_has_safe_path(before, after, kept, points, edge)
  }

  prove every first: Edge {
    every second: Edge {
      if is_untangled(before) and first.is_in(after) and second.is_in(after) {
        first.is_clear_of(second)
      }
    }
  } by {
    edges_are_clear(before, kept, first, second)
  }
}

// The path follows an old ring from one kept vertex to the next, and its chord affects none.
spec fn is_safe_path(rings: [Ring], kept: Set<Point>, path: [Point]) -> Bool {
  path.size >= 2
    and kept.has(path[0])
    and kept.has(path[path.size - 1])
    and (every i in 1..path.size { Edge { from: path[i - 1], to: path[i] }.is_in(rings) })
    and (every i in 1..path.size - 1 {
      not kept.has(path[i]) and has_corner(rings, path[i - 1], path[i], path[i + 1])
    })
    and every point in kept { sliver.effect(path, point) == :unaffected }
}

spec fn has_corner(rings: [Ring], from: Point, vertex: Point, to: Point) -> Bool {
  any ring in rings {
    any at in 0..ring.points.size {
      ring.points[at] == vertex and junctions.joined_to(ring.points, at) == in_order(from, to)
    }
  }
}

spec data Stretch { path: List<Point> }

spec fn has_safe_path(rings: [Ring], kept: Set<Point>, edge: Edge) -> Bool {
  any stretch: Stretch {
    is_safe_path(rings, kept, stretch.path) and chord(stretch.path) == edge
  }
}

spec fn chord(path: [Point]) -> Edge {
  require path.size > 0

  Edge { from: path[0], to: path[path.size - 1] }
}

proof fn new_edge_has_safe_path(
  before: [Ring],
  after: [Ring],
  kept: Set<Point>,
  points: [Point],
  edge: Edge,
) {
  require only_loses_vertices(before, after, kept), edge.is_in(after)
  require every point in kept { points.has(point) }
  require every i, ring in before { each_edge_spares(ring.points, after[i].points, kept, points) }
  claim has_safe_path(before, kept, edge)

  i = after.find_where(ring => has_edge(closed(ring.points), edge.from, edge.to)) else return
  ring = before[i].points
  prove every start in 0..2 * ring.size {
    every end in 0..2 * ring.size {
      if joins(ring, kept, start, end, edge.from, edge.to)
          and spares((ring + ring)[start..end + 1], points) {
        has_safe_path(before, kept, edge)
      }
    }
  } by {
    stretch_is_safe_path(before, i, kept, points, start, end, edge)
  }
}

proof fn stretch_is_safe_path(
  rings: [Ring],
  index: Int,
  kept: Set<Point>,
  points: [Point],
  start: Int,
  end: Int,
  edge: Edge,
) {
  require 0 <= index < rings.size, kept.has(edge.from), kept.has(edge.to)

  spec ring = rings[index].points

  require joins(ring, kept, start, end, edge.from, edge.to)

  spec path = (ring + ring)[start..end + 1]

  require spares(path, points), every point in kept { points.has(point) }

  claim has_safe_path(rings, kept, edge)

  prove every i in 1..path.size { has_edge(closed(ring), path[i - 1], path[i]) }

  prove every i in 1..path.size - 1 { has_corner(rings, path[i - 1], path[i], path[i + 1]) } by {
    at = if start + i < ring.size { start + i } else { start + i - ring.size }
    prove ring[at] == path[i]
      and junctions.joined_to(ring, at) == in_order(path[i - 1], path[i + 1])
  }

  stretch = Stretch { path }
  prove is_safe_path(rings, kept, stretch.path) and chord(stretch.path) == edge
}

proof fn edges_are_clear(rings: [Ring], kept: Set<Point>, first: Edge, second: Edge) {
  require is_untangled(rings), junctions.are_kept(Lines { rings, parts: [] }, kept)
  require has_safe_path(rings, kept, first), has_safe_path(rings, kept, second)
  claim first.is_clear_of(second)

  prove every a: Stretch {
    every b: Stretch {
      if is_safe_path(rings, kept, a.path) and is_safe_path(rings, kept, b.path) {
        chord(a.path).is_clear_of(chord(b.path))
      }
    }
  } by {
    chords_are_clear(rings, kept, a.path, b.path)
  }
}

proof fn chords_are_clear(rings: [Ring], kept: Set<Point>, first: [Point], second: [Point]) {
  require is_untangled(rings), junctions.are_kept(Lines { rings, parts: [] }, kept)
  require is_safe_path(rings, kept, first), is_safe_path(rings, kept, second)
  claim chord(first).is_clear_of(chord(second))

  (a, b) = (first[0], first[first.size - 1])
  (c, d) = (second[0], second[second.size - 1])
  chord_misses_vertex(rings, kept, first, Edge { from: c, to: second[1] }, c)
  chord_misses_vertex(rings, kept, first, Edge { from: second[second.size - 2], to: d }, d)
  if are_crossing(a, b, c, d) {
    // No end is on the other chord, so none is on the other path either.
    prove not chords.touch(a, b, c, d)
    prove rays.is_outside(first, c) and rays.is_outside(first, d)
    prove rays.is_outside(second, a) and rays.is_outside(second, b)
    prove every i in 0..first.size { not second.has(first[i]) } by {
      paths_never_join(rings, kept, first, second, i)
    }

    paths_are_apart(rings, kept, first, second)
    chords.chords_do_not_cross(first, second)
  }
}

// A kept vertex that's on the chord was on the path, so it's one of the path's own.
proof fn chord_misses_vertex(
  rings: [Ring],
  kept: Set<Point>,
  path: [Point],
  edge: Edge,
  vertex: Point,
) {
  require is_untangled(rings), is_safe_path(rings, kept, path)
  require edge.is_in(rings), vertex == edge.from or vertex == edge.to, kept.has(vertex)
  claim not chord(path).passes_through(vertex)
}

// Paths that share an inner vertex share the one before it too, and so on back to an end.
proof fn paths_never_join(
  rings: [Ring],
  kept: Set<Point>,
  first: [Point],
  second: [Point],
  i: Int,
) {
  require junctions.are_kept(Lines { rings, parts: [] }, kept), 0 <= i < first.size
  require is_safe_path(rings, kept, first), is_safe_path(rings, kept, second)
  require not second.has(first[0]), not second.has(first[first.size - 1])
  claim not second.has(first[i])

  if 0 < i < first.size - 1 and second.find(first[i]) is some(j) {
    paths_never_join(rings, kept, first, second, i - 1)
    corners_agree(
      rings,
      kept,
      first[i],
      (first[i - 1], first[i + 1]),
      (second[j - 1], second[j + 1]),
    )
  }
}

proof fn corners_agree(
  rings: [Ring],
  kept: Set<Point>,
  vertex: Point,
  a: (Point, Point),
  b: (Point, Point),
) {
  require junctions.are_kept(Lines { rings, parts: [] }, kept), not kept.has(vertex)
  require has_corner(rings, a.0, vertex, a.1), has_corner(rings, b.0, vertex, b.1)
  claim a.0 == b.0 or a.0 == b.1
}

proof fn paths_are_apart(rings: [Ring], kept: Set<Point>, first: [Point], second: [Point]) {
  require is_untangled(rings), is_safe_path(rings, kept, first), is_safe_path(rings, kept, second)
  require every i in 0..first.size { not second.has(first[i]) }
  claim chords.are_apart(first, second)

  prove every j in 1..second.size {
    every i in 1..first.size {
      a = Edge { from: first[i - 1], to: first[i] }
      b = Edge { from: second[j - 1], to: second[j] }
      a.is_clear_of(b) and b.is_clear_of(a)
    }
  }
}
