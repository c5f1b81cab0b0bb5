// A revision's stretches go once around the old ring, so what's true of each stretch and its new
// edge is true of the two rings.
part of revision

proof fn rings_are_close(revision: Revision, tolerance: Tolerance) {
  require every edge in 0..revision.after.size {
    tolerance.spans(revision.path(edge), revision.chord(edge))
  }

  claim is_close(revision.before, revision.after, revision.kept, tolerance)

  (before, after) = (closed(revision.before), closed(revision.after))
  prove every edge in 0..revision.after.size {
    every spot: Spot {
      (if spot.is_along(revision.path(edge)) { spot.is_along(before) })
        and if spot.is_along(revision.chord(edge)) { spot.is_along(after) }
    }
  } by {
    stretch_is_on_ring(
      revision.before,
      revision.cuts[edge],
      revision.cuts[edge + 1],
      spot.from,
      spot.to,
    )
  }

  prove every spot: Spot {
    if spot.is_along(before) { tolerance.is_near(spot, after) }
  } by {
    edge_is_in_a_stretch(revision, spot.from, spot.to)
  }

  prove every spot: Spot {
    if spot.is_along(after) {
      any edge in 0..revision.after.size { spot.is_along(revision.chord(edge)) }
    }
  }

  prove every spot: Spot {
    if spot.is_along(after) { tolerance.is_near(spot, before) }
  }

  prove every edge in 0..revision.after.size {
    joins(
      revision.before,
      revision.kept,
      revision.cuts[edge],
      revision.cuts[edge + 1],
      after[edge],
      after[edge + 1],
    )
  }
}

pub proof fn stretch_is_on_ring(ring: [Point], start: Int, end: Int, from: Point, to: Point) {
  require 0 <= start < end < 2 * ring.size
  claim if has_edge((ring + ring)[start..end + 1], from, to) { has_edge(closed(ring), from, to) }

  prove every at in start + 1..end + 1 {
    i = if at > ring.size { at - ring.size } else { at }
    closed(ring)[i - 1] == (ring + ring)[at - 1] and closed(ring)[i] == (ring + ring)[at]
  }
}

proof fn edge_is_in_a_stretch(revision: Revision, from: Point, to: Point) {
  require has_edge(closed(revision.before), from, to)
  claim any edge in 0..revision.after.size { has_edge(revision.path(edge), from, to) }

  ring = closed(revision.before)
  prove every i in 1..ring.size {
    any edge in 0..revision.after.size { has_edge(revision.path(edge), ring[i - 1], ring[i]) }
  } by {
    at = if i > revision.cuts[0] { i } else { i + revision.before.size }
    edge = edge_reaching(revision.cuts, at, revision.after.size - 1)
    inner = at - revision.cuts[edge]
    prove revision.path(edge)[inner - 1] == ring[i - 1] and revision.path(edge)[inner] == ring[i]
  }
}

// Returns the edge, up to `last`, whose stretch arrives at this position.
spec fn edge_reaching(cuts: [Size], at: Int, last: Int) -> Int {
  require 0 <= last < cuts.size - 1
  claim 0 <= result <= last
  claim if cuts[0] < at <= cuts[last + 1] { cuts[result] < at <= cuts[result + 1] }

  if last == 0 or cuts[last] < at { last } else { edge_reaching(cuts, at, last - 1) }
}
