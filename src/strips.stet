// The ground between two parallel lines. Unlike a rectangle, it can fit a slanted path closely.
import ./chords { are_clear, line_parts }
import ./geometry { Bounds, Point, cross, grid_distance, turn }
import ./rays { is_outside }

// The lines have the direction from a to b, and pass through `leftmost` and `rightmost`.
pub type Strip { a: Point, b: Point, pub readonly leftmost: Point, rightmost: Point }

pub spec fn Strip.has(self, point: Point) -> Bool {
  cross(@a, @b, @a, @rightmost) <= cross(@a, @b, @a, point) <= cross(@a, @b, @a, @leftmost)
}

pub spec fn Strip.holds(self, path: [Point]) -> Bool {
  every vertex in path { @has(vertex) }
}

// Returns the narrowest strip around the path that has the direction from a to b.
pub fn Strip.along(a: Point, b: Point, path: [Point]) -> Strip {
  require path.size > 0
  claim result.holds(path)

  var leftmost = path[0], rightmost = path[0]
  for point in path {
    if turn(a, b, leftmost, point) == :left { leftmost = point }
    if turn(a, b, rightmost, point) == :right { rightmost = point }
  }

  Strip { a, b, leftmost, rightmost }
}

// Returns a strip around the path that points from its start to a far vertex. That's at most a few
// times as wide as the narrowest.
pub fn Strip.lengthwise(path: [Point]) -> Strip {
  require path.size > 0
  claim result.holds(path)

  start = path[0]
  far = path.max_by(point => grid_distance(start, point)) else panic("a path has vertices")
  Strip.along(start, far, path)
}

pub fn Strip.misses(self, bounds: Bounds) -> Bool {
  claim every point: Point {
    if result and bounds.has(point) { not @has(point) }
  }

  claim every from: Point {
    every to: Point {
      if result and @has(from) and @has(to) { clears(from, to, bounds) }
    }
  } by {
    beyond_is_cleared(from, to, bounds, @a, @b, @leftmost)
    beyond_is_cleared(from, to, bounds, @b, @a, @rightmost)
  }

  is_beyond(bounds, @a, @b, @leftmost) or is_beyond(bounds, @b, @a, @rightmost)
}

pub fn Strip.misses_segment(self, from: Point, to: Point) -> Bool {
  claim every c: Point {
    every d: Point {
      if result and @has(c) and @has(d) { are_clear(from, to, c, d) }
    }
  } by {
    if cross(@a, @b, @leftmost, from) > 0 {
      line_parts(from, to, c, d, @a.x - @b.x, @a.y - @b.y)
    } else {
      line_parts(from, to, c, d, @b.x - @a.x, @b.y - @a.y)
    }
  }

  (@has_on_left(from) and @has_on_left(to)) or (@has_on_right(from) and @has_on_right(to))
}

fn Strip.has_on_left(self, point: Point) -> Bool { turn(@a, @b, @leftmost, point) == :left }
pub fn Strip.has_on_right(self, point: Point) -> Bool { turn(@a, @b, @rightmost, point) == :right }

// The segment from a to b is clear of every segment in the rectangle.
pub spec fn clears(a: Point, b: Point, bounds: Bounds) -> Bool {
  every c: Point {
    every d: Point {
      if bounds.has(c) and bounds.has(d) { are_clear(a, b, c, d) }
    }
  }
}

// Returns true if the segment from a to b doesn't meet the rectangle.
pub fn segment_misses(a: Point, b: Point, bounds: Bounds) -> Bool {
  claim if result { clears(a, b, bounds) } by {
    apart_is_cleared(a, b, Bounds.around(a).including(b), bounds)
  }

  if bounds.has(a) or bounds.has(b) { return false }
  not Bounds.around(a).including(b).meets(bounds)
    or is_beyond(bounds, a, b, a)
    or is_beyond(bounds, b, a, a)
}

// Returns true if the whole rectangle is to the left of the line through `limit` that has the
// direction from a to b.
fn is_beyond(bounds: Bounds, a: Point, b: Point, limit: Point) -> Bool {
  claim every point: Point {
    if result and bounds.has(point) { cross(a, b, limit, point) > 0 }
  }

  rightmost_corner = Point {
    x: if b.y > a.y { bounds.high.x } else { bounds.low.x },
    y: if b.x > a.x { bounds.low.y } else { bounds.high.y },
  }

  turn(a, b, limit, rightmost_corner) == :left
}

pub proof fn outside_strip(path: [Point], strip: Strip, point: Point) {
  require path.size > 0, strip.holds(path), not strip.has(point)
  claim is_outside(path, point)

  (a, b) = (strip.a, strip.b)
  if cross(a, b, strip.leftmost, point) > 0 {
    rays.outside_half_plane(path, b.x - a.x, b.y - a.y, point)
  } else {
    rays.outside_half_plane(path, a.x - b.x, a.y - b.y, point)
  }
}

proof fn beyond_is_cleared(
  from: Point,
  to: Point,
  bounds: Bounds,
  a: Point,
  b: Point,
  limit: Point,
) {
  spec is_behind = cross(a, b, limit, from) <= 0 and cross(a, b, limit, to) <= 0
  spec are_parted = is_behind and is_beyond(bounds, a, b, limit)
  claim if are_parted { clears(from, to, bounds) }

  prove every c: Point {
    every d: Point {
      if are_parted and bounds.has(c) and bounds.has(d) { are_clear(from, to, c, d) }
    }
  } by {
    line_parts(from, to, c, d, b.x - a.x, b.y - a.y)
  }
}

pub proof fn apart_is_cleared(from: Point, to: Point, around: Bounds, bounds: Bounds) {
  require around.has(from), around.has(to)
  claim if not around.meets(bounds) { clears(from, to, bounds) }

  prove every c: Point {
    every d: Point {
      if not around.meets(bounds) and bounds.has(c) and bounds.has(d) { are_clear(from, to, c, d) }
    }
  } by {
    if around.high.y < bounds.low.y {
      line_parts(from, to, c, d, 1, 0)
    } else if around.low.y > bounds.high.y {
      line_parts(from, to, c, d, -1, 0)
    } else if around.high.x < bounds.low.x {
      line_parts(from, to, c, d, 0, -1)
    } else {
      line_parts(from, to, c, d, 0, 1)
    }
  }
}
