// What it means for a point to be on a path or inside a ring, for claims to use.
//
// Each point has a ray, which goes right from just above it. A ring encloses the point if the ray
// crosses the ring an odd number of times.
import ./geometry { Bounds, Point, cross, lies_on }

// The path that goes once around a ring.
pub spec fn closed(ring: [Point]) -> [Point] { ring + ring.first_items(1) }

pub spec fn has_edge(path: [Point], from: Point, to: Point) -> Bool {
  any i in 1..path.size { path[i - 1] == from and path[i] == to }
}

pub spec fn is_on_path(path: [Point], point: Point) -> Bool {
  any i in 1..path.size { lies_on(path[i - 1], path[i], point) }
}

// Returns 1 if the point's ray crosses the segment from a to b, or else 0.
pub spec fn crossing(a: Point, b: Point, point: Point) -> Int {
  claim 0 <= result <= 1

  is_up = a.y <= point.y < b.y and cross(a, b, a, point) > 0
  is_down = b.y <= point.y < a.y and cross(a, b, a, point) < 0
  Int(is_up or is_down)
}

pub spec fn crossings(path: [Point], point: Point) -> Int {
  claim result >= 0

  if path.size < 2 { return 0 }
  last = path.size - 1
  crossings(path[..last], point) + crossing(path[last - 1], path[last], point)
}

// Like `crossing`, but -1 if the segment runs downward.
pub spec fn winding(a: Point, b: Point, point: Point) -> Int {
  if a.y < b.y { crossing(a, b, point) } else { -crossing(a, b, point) }
}

// For a closed path, this is how many times it goes counterclockwise around the point.
pub spec fn windings(path: [Point], point: Point) -> Int {
  claim (crossings(path, point) - result) % 2 == 0

  if path.size < 2 { return 0 }
  last = path.size - 1
  windings(path[..last], point) + winding(path[last - 1], path[last], point)
}

pub type Standing = on_ring | inside | outside

pub spec fn standing(ring: [Point], point: Point) -> Standing {
  if is_on_path(closed(ring), point) { return :on_ring }
  if crossings(closed(ring), point) % 2 == 1 { :inside } else { :outside }
}

// A path's chord is the segment from its first point to its last.
pub spec fn is_on_chord(path: [Point], point: Point) -> Bool {
  path.size > 0 and lies_on(path[0], path[path.size - 1], point)
}

// The path and its chord go around the point, once or more. A route that spirals may do so twice.
pub spec fn is_enclosed(path: [Point], point: Point) -> Bool {
  path.size > 0 and windings(path, point) != winding(path[0], path[path.size - 1], point)
}

pub spec fn is_outside(path: [Point], point: Point) -> Bool {
  not is_on_path(path, point) and not is_on_chord(path, point) and not is_enclosed(path, point)
}

pub proof fn path_splits(path: [Point], middle: Int, point: Point) {
  require 0 <= middle < path.size
  claim crossings(path, point)
    == crossings(path[..middle + 1], point) + crossings(path[middle..], point)
  claim windings(path, point)
    == windings(path[..middle + 1], point) + windings(path[middle..], point)
  claim is_on_path(path, point)
    == (is_on_path(path[..middle + 1], point) or is_on_path(path[middle..], point))
}

// A point is outside a path that stays to its right, for someone who looks in the direction (dx,
// dy).
pub proof fn outside_half_plane(path: [Point], dx: Int, dy: Int, point: Point) {
  require path.size > 0
  require every vertex in path { is_to_right(vertex, dx, dy, point) }
  claim is_outside(path, point)

  last = path.size - 1
  segment_to_right(path[0], path[last], dx, dy, point)
  if last > 0 {
    outside_half_plane(path[..last], dx, dy, point)
    segment_to_right(path[last - 1], path[last], dx, dy, point)
  }
}

pub proof fn outside_bounds(path: [Point], bounds: Bounds, point: Point) {
  require path.size > 0, not bounds.has(point)
  require every vertex in path { bounds.has(vertex) }
  claim is_outside(path, point)

  // The point is beyond one of the four sides.
  if point.x < bounds.low.x {
    outside_half_plane(path, 0, 1, point)
  } else if point.x > bounds.high.x {
    outside_half_plane(path, 0, -1, point)
  } else if point.y < bounds.low.y {
    outside_half_plane(path, -1, 0, point)
  } else {
    outside_half_plane(path, 1, 0, point)
  }
}

pub spec fn is_to_right(vertex: Point, dx: Int, dy: Int, point: Point) -> Bool {
  dx * (vertex.y - point.y) < dy * (vertex.x - point.x)
}

// If the ray points into the half plane, it crosses each segment there that spans its height.
// Otherwise it crosses none.
proof fn segment_to_right(a: Point, b: Point, dx: Int, dy: Int, point: Point) {
  require is_to_right(a, dx, dy, point), is_to_right(b, dx, dy, point)
  claim not lies_on(a, b, point)
  claim crossing(a, b, point) == Int(dy > 0 and (a.y > point.y) != (b.y > point.y))
}
