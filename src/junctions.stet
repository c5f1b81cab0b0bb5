// Finds where lines part ways by looking only at their vertices, so that the final check needn't
// take the sweep's word for it.
import ./atlas { Lines }
import ./geometry { Point, in_order }

// The two vertices that a ring's vertex is joined to, whichever way the ring runs.
pub spec fn joined_to(ring: [Point], at: Int) -> (Point, Point) {
  require 0 <= at < ring.size

  in_order(
    ring[if at == 0 { ring.size - 1 } else { at - 1 }],
    ring[if at == ring.size - 1 { 0 } else { at + 1 }],
  )
}

// Some ring or route passes through the vertex, and joins it to these two.
pub spec fn has_corner(lines: Lines, vertex: Point, ends: (Point, Point)) -> Bool {
  (any ring in lines.rings {
    any at, point in ring.points { point == vertex and joined_to(ring.points, at) == ends }
  })
    or any part in lines.parts {
      any at in 1..part.points.size - 1 {
        part.points[at] == vertex and joined_to(part.points, at) == ends
      }
    }
}

// A vertex that isn't kept is joined to the same two vertices wherever a line passes through it,
// and those differ. So a vertex is kept if lines part ways there, or if one turns straight back.
pub spec fn are_kept(lines: Lines, kept: Set<Point>) -> Bool {
  every vertex: Point {
    every first: (Point, Point) {
      every second: (Point, Point) {
        if not kept.has(vertex)
            and has_corner(lines, vertex, first)
            and has_corner(lines, vertex, second) {
          first == second and first.0 != first.1
        }
      }
    }
  }
}

// What each vertex that isn't kept is joined to.
type Joins = Map<Point, (Point, Point)>

pub fn check_kept(lines: Lines, kept: Set<Point>) -> Bool {
  claim if result { are_kept(lines, kept) }

  var joins: Joins = Map()
  for index, ring in lines.rings {
    invariant every done in lines.rings[..index] {
      is_listed(done.points, 0, done.points.size, kept, joins)
    }

    if not list_joins(ring.points, 0, ring.points.size, kept, edit joins) { return false }
  }

  for index, part in lines.parts {
    invariant every done in lines.rings { is_listed(done.points, 0, done.points.size, kept, joins) }
    invariant every done in lines.parts[..index] {
      is_listed(done.points, 1, done.points.size - 1, kept, joins)
    }

    if not list_joins(part.points, 1, part.points.size - 1, kept, edit joins) { return false }
  }

  true
}

// Returns false if a vertex from start to end should have been kept.
fn list_joins(line: [Point], start: Size, end: Size, kept: Set<Point>, edit joins: Joins) -> Bool {
  require start <= end <= line.size
  claim if result { is_listed(line, start, end, kept, joins) }
  claim every vertex, ends in old joins { joins.get(vertex) == ends }

  for at in start..end {
    invariant is_listed(line, start, at, kept, joins)

    if kept.has(line[at]) { continue }
    ends = in_order(line[(at - 1).floor_mod(line.size)], line[(at + 1) % line.size])
    if ends.0 == ends.1 or joins.get_or_insert(line[at], ends) != ends { return false }
  }

  true
}

spec fn is_listed(line: [Point], start: Int, end: Int, kept: Set<Point>, joins: Joins) -> Bool {
  0 <= start and end <= line.size and every at in start..end {
    ends = joined_to(line, at)
    kept.has(line[at]) or (joins.get(line[at]) == ends and ends.0 != ends.1)
  }
}
