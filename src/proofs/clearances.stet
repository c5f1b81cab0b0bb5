// Why one point can stand for a whole cell: if the segment between two points meets neither a path
// nor its chord, then those go around both points equally often.
part of chords

// The segments from a to b and from c to d neither cross nor touch.
pub spec fn are_clear(a: Point, b: Point, c: Point, d: Point) -> Bool {
  not are_crossing(a, b, c, d) and not touch(a, b, c, d)
}

pub proof fn points_fare_alike(path: [Point], c: Point, d: Point) {
  require path.size > 0, misses(path, c, d), are_clear(path[0], path[path.size - 1], c, d)
  claim is_outside(path, c) == is_outside(path, d)
  claim not is_on_path(path, c) and not is_on_chord(path, c)
  claim not is_on_path(path, d) and not is_on_chord(path, d)

  path_enters_band(path, c, d)
  edge_enters_band(path[0], path[path.size - 1], c, d)
}

// This is 0 unless the point is in the band between the rays from c and d, beyond their segment.
// A line that misses the segment can only go in or out across one of those rays.
spec fn in_band(point: Point, c: Point, d: Point) -> Int {
  Int(height(c) < height(point)) - Int(height(d) < height(point)) - winding(c, d, point)
}

proof fn path_enters_band(path: [Point], c: Point, d: Point) {
  require path.size > 0, misses(path, c, d)

  spec last = path.size - 1
  claim windings(path, c) - windings(path, d) == in_band(path[last], c, d) - in_band(path[0], c, d)

  if last > 0 {
    path_enters_band(path[..last], c, d)
    edge_enters_band(path[last - 1], path[last], c, d)
  }
}

proof fn edge_enters_band(a: Point, b: Point, c: Point, d: Point) {
  require are_clear(a, b, c, d)
  claim winding(a, b, c) - winding(a, b, d) == in_band(b, c, d) - in_band(a, c, d)

  tilt_keeps_winding(a, b, c)
  tilt_keeps_winding(a, b, d)
  tilt_keeps_winding(c, d, a)
  tilt_keeps_winding(c, d, b)
  four_ends_wind(end_of(a, c, d), end_of(b, c, d), end_of(c, a, b), end_of(d, a, b))
}

spec fn End.winding(self, from: Int, to: Int) -> Int {
  if from < to { @crossing(from, to) } else { -@crossing(from, to) }
}

proof fn tilt_keeps_winding(a: Point, b: Point, point: Point) {
  require not lies_on(a, b, point)
  claim end_of(point, a, b).is_off(height(a), height(b))
  claim winding(a, b, point) == end_of(point, a, b).winding(height(a), height(b))

  tilt_keeps_crossing(a, b, point)
}

proof fn four_ends_wind(a: End, b: End, c: End, d: End) {
  require a.is_off(c.height, d.height), b.is_off(c.height, d.height)
  require c.is_off(a.height, b.height), d.is_off(a.height, b.height)
  require c.area - d.area == b.area - a.area
  require c.area * d.height - d.area * c.height == b.area * a.height - a.area * b.height
  require not (c.area * d.area < 0 and a.area * b.area < 0)
  claim c.winding(a.height, b.height) - d.winding(a.height, b.height)
    == Int(c.height < b.height)
      - Int(d.height < b.height)
      - b.winding(c.height, d.height)
      - Int(c.height < a.height)
      + Int(d.height < a.height)
      + a.winding(c.height, d.height)
}

// How far the point is to the left, for someone who looks in the direction (dx, dy).
spec fn leftness(point: Point, dx: Int, dy: Int) -> Int { dx * point.y - dy * point.x }

// Two segments are clear of each other if a line runs between them.
pub proof fn line_parts(a: Point, b: Point, c: Point, d: Point, dx: Int, dy: Int) {
  require max(leftness(a, dx, dy), leftness(b, dx, dy))
    < min(leftness(c, dx, dy), leftness(d, dx, dy))
  claim are_clear(a, b, c, d)

  off_segment(a, b, c, dx, dy)
  off_segment(a, b, d, dx, dy)
  off_segment(c, d, a, -dx, -dy)
  off_segment(c, d, b, -dx, -dy)
  no_crossing(
    End { height: leftness(a, dx, dy), area: cross(c, d, c, a) },
    End { height: leftness(b, dx, dy), area: cross(c, d, c, b) },
    End { height: leftness(c, dx, dy), area: cross(a, b, a, c) },
    End { height: leftness(d, dx, dy), area: cross(a, b, a, d) },
  )
}

proof fn off_segment(a: Point, b: Point, point: Point, dx: Int, dy: Int) {
  require max(leftness(a, dx, dy), leftness(b, dx, dy)) < leftness(point, dx, dy)
  claim not lies_on(a, b, point)

  rays.outside_half_plane([a, b], dx, dy, point)
}

proof fn no_crossing(a: End, b: End, c: End, d: End) {
  require max(a.height, b.height) < min(c.height, d.height)
  require c.area - d.area == b.area - a.area
  require c.area * d.height - d.area * c.height == b.area * a.height - a.area * b.height
  claim not (c.area * d.area < 0 and a.area * b.area < 0)
}
