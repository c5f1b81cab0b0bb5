// Finds where lines part ways by looking only at their vertices, so that the final check needn't
// take the sweep's word for it.
import ./atlas { Lines }
import ./geometry { Point, cross, in_order, is_on_segment, lies_on, turn }

// The two vertices that a ring's vertex is joined to, whichever way the ring runs.
pub spec fn joined_to(ring: [Point], at: Int) -> (Point, Point) {
  require 0 <= at < ring.size

  in_order(
    ring[if at == 0 { ring.size - 1 } else { at - 1 }],
    ring[if at == ring.size - 1 { 0 } else { at + 1 }],
  )
}

// Some ring or route passes through the vertex, and joins it to these two.
pub spec fn has_corner(lines: Lines, vertex: Point, ends: (Point, Point)) -> Bool {
  (any ring in lines.rings {
    any at, point in ring.points { point == vertex and joined_to(ring.points, at) == ends }
  })
    or any part in lines.parts {
      any at in 1..part.points.size - 1 {
        part.points[at] == vertex and joined_to(part.points, at) == ends
      }
    }
}

// A vertex that isn't kept is joined to the same two vertices wherever a line passes through it,
// and those differ. So a vertex is kept if lines part ways there, or if one turns straight back.
pub spec fn are_kept(lines: Lines, kept: Set<Point>) -> Bool {
  every vertex: Point {
    every first: (Point, Point) {
      every second: (Point, Point) {
        if not kept.has(vertex)
            and has_corner(lines, vertex, first)
            and has_corner(lines, vertex, second) {
          first == second and first.0 != first.1
        }
      }
    }
  }
}

// The same rule for vertices that are left out. Lines that run together don't list the same
// vertices yet, so it's worded by direction: each line that lists one runs straight on through it,
// and all of them are parallel there. So none parts from the others, or turns straight back.
pub spec fn are_not_left_out(lines: Lines, left_out: Set<Point>) -> Bool {
  every vertex: Point {
    every first: (Point, Point) {
      every second: (Point, Point) {
        if left_out.has(vertex)
            and has_corner(lines, vertex, first)
            and has_corner(lines, vertex, second) {
          is_between(first, vertex) and are_parallel(first, second)
        }
      }
    }
  }
}

spec fn is_between(ends: (Point, Point), vertex: Point) -> Bool {
  lies_on(ends.0, ends.1, vertex) and vertex != ends.0 and vertex != ends.1
}

spec fn are_parallel(first: (Point, Point), second: (Point, Point)) -> Bool {
  cross(first.0, first.1, second.0, second.1) == 0
}

pub fn check_kept(lines: Lines, kept: Set<Point>) -> Bool {
  claim if result { are_kept(lines, kept) }

  joins_in(lines, :all_but(kept)) is not none
}

pub fn check_not_left_out(lines: Lines, left_out: Set<Point>) -> Bool {
  claim if result { are_not_left_out(lines, left_out) }

  joins_in(lines, :left_out(left_out)) is not none
}

// The vertices that go, none of which may be a junction.
type Removal = all_but(kept: read Set<Point>) | left_out(read Set<Point>)

fn Removal.has(self, vertex: Point) -> Bool {
  match self {
    :all_but(kept) => not kept.has(vertex)
    :left_out(vertices) => vertices.has(vertex)
  }
}

// Says whether a vertex may go that one line joins to `ends`, and the first line to `first`.
fn Removal.allows(self, vertex: Point, ends: (Point, Point), first: (Point, Point)) -> Bool {
  (a, b) = ends
  match self {
    :all_but(_) => ends == first and a != b
    :left_out(_) => is_on_segment(a, b, vertex)
      and vertex != a
      and vertex != b
      and first.0 != first.1
      and turn(a, b, first.0, first.1) == :straight
  }
}

// What each vertex that goes is joined to, in the first line that has it.
type Joins = Map<Point, (Point, Point)>

// Returns none if one of the vertices should have stayed.
fn joins_in(lines: Lines, removal: Removal) -> Joins? {
  claim every vertex: Point {
    every ends: (Point, Point) {
      if result is some(joins) and has_corner(lines, vertex, ends) {
        is_listed(vertex, ends, removal, joins)
      }
    }
  }

  var joins: Joins = Map()
  for index, ring in lines.rings {
    invariant every done in lines.rings[..index] {
      are_listed(done.points, 0, done.points.size, removal, joins)
    }

    if not list_joins(ring.points, 0, ring.points.size, removal, edit joins) { return none }
  }

  for index, part in lines.parts {
    invariant every done in lines.rings {
      are_listed(done.points, 0, done.points.size, removal, joins)
    }

    invariant every done in lines.parts[..index] {
      are_listed(done.points, 1, done.points.size - 1, removal, joins)
    }

    if not list_joins(part.points, 1, part.points.size - 1, removal, edit joins) { return none }
  }

  joins
}

// Returns false if a vertex from start to end should have stayed.
fn list_joins(line: [Point], start: Size, end: Size, removal: Removal, edit joins: Joins) -> Bool {
  require start <= end <= line.size
  claim if result { are_listed(line, start, end, removal, joins) }
  claim every vertex, ends in old joins { joins.get(vertex) == ends }

  for at in start..end {
    vertex = line[at]
    if not removal.has(vertex) { continue }
    ends = in_order(line[(at - 1).floor_mod(line.size)], line[(at + 1) % line.size])
    if not removal.allows(vertex, ends, joins.get_or_insert(vertex, ends)) { return false }
  }

  true
}

spec fn are_listed(line: [Point], start: Int, end: Int, removal: Removal, joins: Joins) -> Bool {
  0 <= start
    and end <= line.size
    and every at in start..end { is_listed(line[at], joined_to(line, at), removal, joins) }
}

spec fn is_listed(vertex: Point, ends: (Point, Point), removal: Removal, joins: Joins) -> Bool {
  if removal.has(vertex) {
    joins.get(vertex) is some(first) and removal.allows(vertex, ends, first)
  }
}
