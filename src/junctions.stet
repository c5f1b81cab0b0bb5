// Finds where rings part ways by looking only at their vertices, so that the final check needn't
// take the sweep's word for it.
import ./atlas { Ring }
import ./geometry { Point, in_order }

// The two vertices that a ring's vertex is joined to, whichever way the ring runs.
pub spec fn joined_to(ring: [Point], at: Int) -> (Point, Point) {
  require 0 <= at < ring.size

  in_order(
    ring[if at == 0 { ring.size - 1 } else { at - 1 }],
    ring[if at == ring.size - 1 { 0 } else { at + 1 }],
  )
}

// A vertex that isn't kept is joined to the same two vertices in every ring that has it. So each
// junction is kept, and so is each end of a border that two neighbors share.
pub spec fn are_kept(rings: [Ring], kept: Set<Point>) -> Bool {
  every first in rings {
    every second in rings {
      every i, vertex in first.points {
        every j, other in second.points {
          if vertex == other and not kept.has(vertex) {
            joined_to(first.points, i) == joined_to(second.points, j)
          }
        }
      }
    }
  }
}

pub fn check_kept(rings: [Ring], kept: Set<Point>) -> Bool {
  claim if result { are_kept(rings, kept) }

  var joins = Map<Point, (Point, Point)>()
  for index, ring in rings {
    for at, vertex in ring.points {
      invariant every done in rings[..index] {
        is_listed(done.points, done.points.size, kept, joins)
      }

      invariant is_listed(ring.points, at, kept, joins)

      if kept.has(vertex) { continue }
      ends = in_order(ring.vertex(at - 1), ring.vertex(at + 1))
      if joins.get_or_insert(vertex, ends) != ends { return false }
    }
  }

  true
}

spec fn is_listed(
  ring: [Point],
  end: Int,
  kept: Set<Point>,
  joins: Map<Point, (Point, Point)>,
) -> Bool {
  end <= ring.size and every at in 0..end {
    kept.has(ring[at]) or joins.get(ring[at]) == joined_to(ring, at)
  }
}
