// Why only points have to be searched for, and not edges: if two paths are apart, and neither has
// an end on the ground between the other and its chord, then their chords don't cross.
//
// Whether two segments cross can be told by counting rays from their four ends. Added up over all
// the edges of two paths, the counts for the inner vertices cancel, which leaves just the ends.
part proofs/clearances

import ./geometry { Point, are_crossing, cross, lies_on }
import ./rays { crossing, crossings, is_on_chord, is_on_path, is_outside, winding, windings }

pub proof fn chords_do_not_cross(first: [Point], second: [Point]) {
  require first.size >= 2, second.size >= 2, are_apart(first, second)

  spec a = first[0]
  spec b = first[first.size - 1]
  spec c = second[0]
  spec d = second[second.size - 1]

  require is_outside(first, c), is_outside(first, d), is_outside(second, a), is_outside(second, b)

  claim not are_crossing(a, b, c, d)

  paths_count_even(first, second)
  count_tells_crossing(a, b, c, d)
}

// The paths neither cross nor touch.
pub spec fn are_apart(first: [Point], second: [Point]) -> Bool {
  every j in 1..second.size { misses(first, second[j - 1], second[j]) }
}

pub spec fn misses(path: [Point], c: Point, d: Point) -> Bool {
  every i in 1..path.size {
    not are_crossing(path[i - 1], path[i], c, d) and not touch(path[i - 1], path[i], c, d)
  }
}

pub spec fn touch(a: Point, b: Point, c: Point, d: Point) -> Bool {
  lies_on(a, b, c) or lies_on(a, b, d) or lies_on(c, d, a) or lies_on(c, d, b)
}

// Tilts the plane so slightly that no ray changes what it crosses, but no two points are level.
spec fn height(point: Point) -> Int { point.y * (1 << 65) - point.x }

// The number of the points c and d that are lower than this one.
spec fn lower(point: Point, c: Point, d: Point) -> Int {
  Int(height(c) < height(point)) + Int(height(d) < height(point))
}

// One end's share of the count for its segment and the one from c to d.
spec fn share(end: Point, c: Point, d: Point) -> Int { crossing(c, d, end) + lower(end, c, d) }

proof fn paths_count_even(first: [Point], second: [Point]) {
  require first.size > 0, second.size > 0, are_apart(first, second)

  spec a = first[0]
  spec b = first[first.size - 1]
  spec c = second[0]
  spec d = second[second.size - 1]
  claim (
    crossings(first, c) + crossings(first, d) + crossings(second, a) + crossings(second, b)
      + lower(a, c, d) + lower(b, c, d)
  ) % 2 == 0

  if second.size > 1 {
    paths_count_even(first, second[..second.size - 1])
    path_and_edge_count_even(first, second[second.size - 2], d)
  }
}

proof fn path_and_edge_count_even(path: [Point], c: Point, d: Point) {
  require path.size > 0, misses(path, c, d)

  spec last = path.size - 1
  claim (crossings(path, c) + crossings(path, d) + share(path[0], c, d) + share(path[last], c, d))
      % 2
    == 0

  if last > 0 {
    path_and_edge_count_even(path[..last], c, d)
    count_tells_crossing(path[last - 1], path[last], c, d)
  }
}

proof fn count_tells_crossing(a: Point, b: Point, c: Point, d: Point) {
  require not touch(a, b, c, d)
  claim (crossing(a, b, c) + crossing(a, b, d) + share(a, c, d) + share(b, c, d)) % 2
    == Int(are_crossing(a, b, c, d))

  tilt_keeps_crossing(a, b, c)
  tilt_keeps_crossing(a, b, d)
  tilt_keeps_crossing(c, d, a)
  tilt_keeps_crossing(c, d, b)
  four_ends(end_of(a, c, d), end_of(b, c, d), end_of(c, a, b), end_of(d, a, b))
}

// An end of one segment: its height, and its cross product with the other segment.
spec data End { height: Int, area: Int }

spec fn end_of(point: Point, from: Point, to: Point) -> End {
  End { height: height(point), area: cross(from, to, from, point) }
}

spec fn End.crossing(self, from: Int, to: Int) -> Int {
  Int((from < @height < to and @area > 0) or (to < @height < from and @area < 0))
}

spec fn End.is_off(self, from: Int, to: Int) -> Bool {
  @height != from and @height != to and (@area != 0 or (from < @height) == (to < @height))
}

proof fn tilt_keeps_crossing(a: Point, b: Point, point: Point) {
  require not lies_on(a, b, point)
  claim end_of(point, a, b).is_off(height(a), height(b))
  claim crossing(a, b, point) == end_of(point, a, b).crossing(height(a), height(b))

  if a.y == point.y {
    prove cross(a, b, a, point) == (b.y - a.y) * (a.x - point.x)
  } else if b.y == point.y {
    prove cross(a, b, a, point) == (b.y - a.y) * (b.x - point.x)
  }
}

proof fn four_ends(a: End, b: End, c: End, d: End) {
  require a.is_off(c.height, d.height), b.is_off(c.height, d.height)
  require c.is_off(a.height, b.height), d.is_off(a.height, b.height)

  // These two hold for any four points.
  require c.area - d.area == b.area - a.area
  require c.area * d.height - d.area * c.height == b.area * a.height - a.area * b.height
  claim (
    c.crossing(a.height, b.height) + d.crossing(a.height, b.height) + a.crossing(c.height, d.height)
      + b.crossing(c.height, d.height) + Int(c.height < a.height) + Int(d.height < a.height)
      + Int(c.height < b.height) + Int(d.height < b.height)
  ) % 2 == Int(c.area * d.area < 0 and a.area * b.area < 0)
}
