// A revision's paths go once around the old ring, so what's true of each path and its new edge is
// true of the two rings.
part of revision

proof fn rings_are_close(revision: Revision, tolerance: Tolerance) {
  require every edge in 0..revision.after.size {
    tolerance.spans(revision.path(edge), revision.chord(edge))
  }

  claim is_close(revision.before, revision.after, revision.kept, tolerance)

  (before, after) = (closed(revision.before), closed(revision.after))
  prove every edge in 0..revision.after.size {
    every spot: Spot {
      (if spot.is_along(revision.path(edge)) { spot.is_along(before) })
        and if spot.is_along(revision.chord(edge)) { spot.is_along(after) }
    }
  }

  prove every spot: Spot {
    if spot.is_along(before) { tolerance.is_near(spot, after) }
  } by {
    edge_is_in_a_path(revision, spot.from, spot.to)
  }

  prove every spot: Spot {
    if spot.is_along(after) { tolerance.is_near(spot, before) }
  }

  prove every edge in 0..revision.after.size {
    joins(
      revision.before,
      revision.kept,
      revision.cuts[edge],
      revision.cuts[edge + 1],
      after[edge],
      after[edge + 1],
    )
  }
}

proof fn edge_is_in_a_path(revision: Revision, from: Point, to: Point) {
  require has_edge(closed(revision.before), from, to)
  claim any edge in 0..revision.after.size { has_edge(revision.path(edge), from, to) }
}

proof fn rings_agree(revision: Revision, points: [Point]) {
  require every edge in 0..revision.after.size { spares(revision.path(edge), points) }
  claim leaves_in_place(revision.before, revision.after, points)
  claim each_edge_spares(revision.before, revision.after, revision.kept, points)

  prove every point in points {
    standing(revision.after, point) == standing(revision.before, point)
  } by {
    paths_agree_so_far(revision, revision.after.size, point)
    lap_may_start_anywhere(revision.before, revision.cuts[0], point)
  }
}

// The point is on both paths, or it's on neither and its ray crosses both an odd or an even number
// of times.
spec fn agree(first: [Point], second: [Point], point: Point) -> Bool {
  is_on_path(first, point) == is_on_path(second, point)
    and (is_on_path(first, point) or crossings(first, point) % 2 == crossings(second, point) % 2)
}

proof fn paths_agree_so_far(revision: Revision, edges: Int, point: Point) {
  require 0 <= edges <= revision.after.size
  require every edge in 0..edges { sliver.effect(revision.path(edge), point) == :unaffected }
  claim revision.cuts[0] <= revision.cuts[edges] < revision.twice.size
  claim agree(
    revision.twice[revision.cuts[0]..revision.cuts[edges] + 1],
    closed(revision.after)[..edges + 1],
    point,
  )

  if edges > 0 {
    paths_agree_so_far(revision, edges - 1, point)
    (start, middle, end) = (revision.cuts[0], revision.cuts[edges - 1], revision.cuts[edges])
    one_more_edge_agrees(
      revision.twice[start..end + 1],
      middle - start,
      closed(revision.after)[..edges + 1],
      point,
    )
  }
}

proof fn one_more_edge_agrees(path: [Point], middle: Int, line: [Point], point: Point) {
  require 0 <= middle < path.size, line.size >= 2
  require agree(path[..middle + 1], line[..line.size - 1], point)
  require path[middle] == line[line.size - 2], path[path.size - 1] == line[line.size - 1]
  require sliver.effect(path[middle..], point) == :unaffected
  claim agree(path, line, point)

  rays.path_splits(path, middle, point)
}

proof fn lap_may_start_anywhere(ring: [Point], start: Int, point: Point) {
  require 0 <= start < ring.size

  spec lap = (ring + ring)[start..start + ring.size + 1]
  claim agree(lap, closed(ring), point)

  rays.path_splits(closed(ring), start, point)
  rays.path_splits(lap, ring.size - start, point)
}
