// Measuring from each vertex of a path to its shortcut is enough: the two lines are then within the
// tolerance of each other everywhere, between the vertices too.
part of tolerance

pub proof fn vertices_are_enough(tolerance: Tolerance, path: [Point]) {
  require path.size >= 2

  spec a = path[0]
  spec b = path[path.size - 1]

  require every at in 1..path.size - 1 { tolerance.covers(a, b, path[at]) }

  claim tolerance.spans(path, [a, b])

  prove every spot: Spot {
    if spot.is_along(path) { tolerance.is_near(spot, [a, b]) }
  } by {
    path_is_near_shortcut(tolerance, a, b, spot)
  }

  prove every spot: Spot {
    if spot.is_along([a, b]) { tolerance.is_near(spot, path) }
  } by {
    shortcut_is_near_path(tolerance, path, spot)
  }
}

// Every spot on an edge whose ends are near the shortcut from a to b is near a spot on the
// shortcut.
proof fn path_is_near_shortcut(tolerance: Tolerance, a: Point, b: Point, spot: Spot) {
  require tolerance.covers(a, b, spot.from), tolerance.covers(a, b, spot.to)
  require spot.is_on(spot.from, spot.to)
  claim any other: Spot { other.is_on(a, b) and tolerance.reaches(spot, other) }

  (first, second) = (foot(a, b, spot.from), foot(a, b, spot.to))
  rest = spot.whole - spot.part
  other = Spot {
    from: a,
    to: b,
    part: rest * first + spot.part * second,
    whole: spot.whole * span(a, b),
  }

  // Both feet are on the shortcut, so their mixture is too.
  product_grows(rest, first, rest, span(a, b))
  product_grows(spot.part, second, spot.part, span(a, b))
  spots_in_step_are_near(tolerance, spot, other)
}

// Every spot on a shortcut is near a spot on the path, if all the path's vertices are near it.
proof fn shortcut_is_near_path(tolerance: Tolerance, path: [Point], spot: Spot) {
  require path.size >= 2, spot.is_on(path[0], path[path.size - 1])
  require every vertex in path { tolerance.covers(spot.from, spot.to, vertex) }
  claim any i in 1..path.size {
    any other: Spot {
      other.is_on(path[i - 1], path[i]) and tolerance.reaches(other, spot)
    }
  }

  (a, b) = (spot.from, spot.to)
  if a == b {
    start = Spot { from: a, to: path[1], part: 0, whole: 1 }
    prove start.is_along(path) and tolerance.reaches(spot, start)
  } else {
    // The vertices' feet go from one end of the shortcut to the other, so some edge passes the
    // spot.
    feet_of_ends(a, b)
    i = edge_passing(path, spot, path.size - 1)
    edge_that_passes_is_near(tolerance, spot, path[i - 1], path[i])
  }
}

// Nor does `covers` ask too much: it accepts each point that's near any spot on the segment.
pub proof fn near_point_is_covered(tolerance: Tolerance, point: Point, spot: Spot) {
  require spot.is_on(spot.from, spot.to)
  require tolerance.reaches(Spot { from: point, to: point, part: 0, whole: 1 }, spot)
  claim tolerance.covers(spot.from, spot.to, point)

  (a, b, part, whole) = (spot.from, spot.to, spot.part, spot.whole)
  (x, y) = (offset(a.x, b.x, point.x, part, whole), offset(a.y, b.y, point.y, part, whole))
  if dot(a, b, a, point) <= 0 {
    end_is_nearer(tolerance, point.x - a.x, point.y - a.y, b.x - a.x, b.y - a.y, part, whole)
  } else if dot(a, b, b, point) >= 0 {
    rest = whole - part
    end_is_nearer(tolerance, point.x - b.x, point.y - b.y, a.x - b.x, a.y - b.y, rest, whole)
  } else {
    line_is_nearer(tolerance, x, y, b.x - a.x, b.y - a.y, cross(a, b, a, point), whole)
  }
}

// A rectangle is covered if its corners are.
proof fn corners_are_enough(
  tolerance: Tolerance,
  a: Point,
  b: Point,
  bounds: Bounds,
  point: Point,
) {
  spec top_left = Point { x: bounds.low.x, y: bounds.high.y }
  spec bottom_right = Point { x: bounds.high.x, y: bounds.low.y }

  require tolerance.covers(a, b, bounds.low), tolerance.covers(a, b, top_left)
  require tolerance.covers(a, b, bottom_right), tolerance.covers(a, b, bounds.high)
  require bounds.has(point)

  claim tolerance.covers(a, b, point)

  (low, high) = (bounds.low, bounds.high)
  (left, right) = (Point { x: low.x, y: point.y }, Point { x: high.x, y: point.y })
  between_is_covered(tolerance, a, b, left, spot_at(low, top_left, left))
  between_is_covered(tolerance, a, b, right, spot_at(bottom_right, high, right))
  between_is_covered(tolerance, a, b, point, spot_at(left, right, point))
}

// For a point on a segment that runs up or to the right.
spec fn spot_at(from: Point, to: Point, point: Point) -> Spot {
  whole = max(1, to.x - from.x + to.y - from.y)
  Spot { from, to, part: point.x - from.x + point.y - from.y, whole }
}

// A point is covered if it's at a spot between two that are.
proof fn between_is_covered(tolerance: Tolerance, a: Point, b: Point, point: Point, spot: Spot) {
  require tolerance.covers(a, b, spot.from), tolerance.covers(a, b, spot.to)
  require spot.is_on(spot.from, spot.to)
  require spot.x() == point.x * spot.whole, spot.y() == point.y * spot.whole
  claim tolerance.covers(a, b, point)

  path_is_near_shortcut(tolerance, a, b, spot)
  prove every other: Spot {
    if other.is_on(a, b) and tolerance.reaches(spot, other) { tolerance.covers(a, b, point) }
  } by {
    scaling_keeps_fit(
      tolerance,
      point.x * other.whole - other.x(),
      point.y * other.whole - other.y(),
      other.whole,
      spot.whole,
    )
    near_point_is_covered(tolerance, point, other)
  }
}

// A step away from a point, in the direction (dx, dy), doesn't get any nearer to it.
proof fn end_is_nearer(
  tolerance: Tolerance,
  x: Int,
  y: Int,
  dx: Int,
  dy: Int,
  part: Int,
  whole: Int,
) {
  require part >= 0, whole > 0, dx * x + dy * y <= 0
  require tolerance.fits(whole * x - part * dx, whole * y - part * dy, whole)
  claim tolerance.fits(x, y, 1)

  prove (part * dx) * (part * dx) + (part * dy) * (part * dy) >= 0
}

// The part of a vector that's at right angles to (dx, dy) is no longer than all of it.
proof fn line_is_nearer(
  tolerance: Tolerance,
  x: Int,
  y: Int,
  dx: Int,
  dy: Int,
  area: Int,
  whole: Int,
) {
  require whole > 0, tolerance.fits(x, y, whole), dx * y - dy * x == area * whole
  claim area * area * tolerance.bottom.value() <= tolerance.top.value() * (dx * dx + dy * dy)

  (top, bottom, size) = (tolerance.top.value(), tolerance.bottom.value(), dx * dx + dy * dy)
  (along, across) = (dx * x + dy * y, dx * y - dy * x)
  prove along * along >= 0 and size >= 0 and whole * whole > 0
  mul_monotonic((area * whole) * (area * whole), (x * x + y * y) * size, bottom)
  mul_monotonic((x * x + y * y) * bottom, top * (whole * whole), size)
}

// The spot from a to b that's nearest to a point is foot / span of the way along.
spec fn foot(a: Point, b: Point, point: Point) -> Int {
  claim 0 <= result <= span(a, b)

  max(0, min(dot(a, b, a, point), dot(a, b, a, b)))
}

spec fn span(a: Point, b: Point) -> Int {
  claim result > 0

  max(1, dot(a, b, a, b))
}

proof fn feet_of_ends(a: Point, b: Point) {
  require a != b
  claim foot(a, b, a) == 0 and foot(a, b, b) == span(a, b)
}

// This is above 0 if the point's foot is farther along than the spot.
spec fn lead(spot: Spot, point: Point) -> Int {
  foot(spot.from, spot.to, point) * spot.whole - spot.part * span(spot.from, spot.to)
}

// Returns the end of an edge whose feet are on both sides of the spot.
spec fn edge_passing(path: [Point], spot: Spot, end: Int) -> Int {
  require 1 <= end < path.size
  claim 1 <= result <= end
  claim if lead(spot, path[0]) <= 0 <= lead(spot, path[end]) {
    lead(spot, path[result - 1]) <= 0 <= lead(spot, path[result])
  }

  if end == 1 or lead(spot, path[end - 1]) <= 0 { end } else { edge_passing(path, spot, end - 1) }
}

proof fn edge_that_passes_is_near(tolerance: Tolerance, spot: Spot, from: Point, to: Point) {
  require spot.whole > 0, lead(spot, from) <= 0 <= lead(spot, to)
  require tolerance.covers(spot.from, spot.to, from), tolerance.covers(spot.from, spot.to, to)
  claim any other: Spot { other.is_on(from, to) and tolerance.reaches(spot, other) }

  (behind, ahead) = (-lead(spot, from), lead(spot, to))
  other = Spot { from, to, part: behind, whole: max(1, behind + ahead) }
  spots_in_step_are_near(tolerance, other, spot)
}

// As a spot moves along an edge, let another move steadily from the foot of one end to the foot of
// the other. They start and finish near each other, so they're near all the way.
proof fn spots_in_step_are_near(tolerance: Tolerance, spot: Spot, other: Spot) {
  require spot.is_on(spot.from, spot.to), other.whole > 0
  require tolerance.covers(other.from, other.to, spot.from)
  require tolerance.covers(other.from, other.to, spot.to)
  require (spot.whole - spot.part) * lead(other, spot.from) + spot.part * lead(other, spot.to) == 0
  claim tolerance.reaches(spot, other)

  (a, b, p, q) = (other.from, other.to, spot.from, spot.to)
  (m, n, size) = (spot.whole - spot.part, spot.part, span(a, b))
  (u, v) = (foot(a, b, p), foot(a, b, q))
  foot_is_near(tolerance, a, b, p)
  foot_is_near(tolerance, a, b, q)
  (px, py) = (offset(a.x, b.x, p.x, u, size), offset(a.y, b.y, p.y, u, size))
  (qx, qy) = (offset(a.x, b.x, q.x, v, size), offset(a.y, b.y, q.y, v, size))
  mixture_fits(tolerance, px, py, qx, qy, size, m, n)
  (mixed_x, mixed_y) = (m * px + n * qx, m * py + n * qy)
  scaling_keeps_fit(tolerance, mixed_x, mixed_y, spot.whole * size, other.whole)

  x = spot.x() * other.whole - other.x() * spot.whole
  y = spot.y() * other.whole - other.y() * spot.whole

  // The mixture is the vector between the two spots, at another scale.
  offsets_mix(a.x, b.x, p.x, q.x, u, v, size, m, n, other.part, other.whole)
  offsets_mix(a.y, b.y, p.y, q.y, u, v, size, m, n, other.part, other.whole)
  prove mixed_x * other.whole == x * size
  prove mixed_y * other.whole == y * size
  scaling_keeps_fit(tolerance, x, y, spot.whole * other.whole, size)
}

// Along one axis, how far p is from the spot that's part / whole of the way from a to b, times
// whole.
spec fn offset(a: Int, b: Int, p: Int, part: Int, whole: Int) -> Int {
  whole * (p - a) - part * (b - a)
}

proof fn offsets_mix(
  a: Int,
  b: Int,
  p: Int,
  q: Int,
  u: Int,
  v: Int,
  size: Int,
  m: Int,
  n: Int,
  part: Int,
  whole: Int,
) {
  require whole * (m * u + n * v) == part * (m + n) * size
  claim (m * offset(a, b, p, u, size) + n * offset(a, b, q, v, size)) * whole
    == ((m * p + n * q) * whole - (whole * a + part * (b - a)) * (m + n)) * size
}

// The formula in `covers` measures to the point's foot.
proof fn foot_is_near(tolerance: Tolerance, a: Point, b: Point, point: Point) {
  require tolerance.covers(a, b, point)
  claim tolerance.fits(
    offset(a.x, b.x, point.x, foot(a, b, point), span(a, b)),
    offset(a.y, b.y, point.y, foot(a, b, point), span(a, b)),
    span(a, b),
  )

  size = span(a, b)
  if dot(a, b, a, point) <= 0 {
    scaling_keeps_fit(tolerance, point.x - a.x, point.y - a.y, 1, size)
  } else if dot(a, b, b, point) >= 0 {
    prove a != b
    prove foot(a, b, point) == size
    scaling_keeps_fit(tolerance, point.x - b.x, point.y - b.y, 1, size)
  } else {
    area = cross(a, b, a, point)
    upright_fits(tolerance, b.x - a.x, b.y - a.y, area, size)
    prove offset(a.x, b.x, point.x, dot(a, b, a, point), dot(a, b, a, b)) == area * (a.y - b.y)

    // So the vector from the foot to the point is at right angles to the segment.
    prove offset(a.y, b.y, point.y, dot(a, b, a, point), dot(a, b, a, b)) == area * (b.x - a.x)
  }
}

// For a vector at right angles to (dx, dy).
proof fn upright_fits(tolerance: Tolerance, dx: Int, dy: Int, area: Int, size: Int) {
  require size == dx * dx + dy * dy
  require area * area * tolerance.bottom.value() <= tolerance.top.value() * size
  claim tolerance.fits(area * -dy, area * dx, size)
}

proof fn scaling_keeps_fit(tolerance: Tolerance, x: Int, y: Int, scale: Int, factor: Int) {
  require factor > 0
  claim tolerance.fits(x * factor, y * factor, scale * factor) == tolerance.fits(x, y, scale)
}

// A disk is convex.
proof fn mixture_fits(
  tolerance: Tolerance,
  px: Int,
  py: Int,
  qx: Int,
  qy: Int,
  scale: Int,
  m: Int,
  n: Int,
) {
  require tolerance.fits(px, py, scale), tolerance.fits(qx, qy, scale), m >= 0, n >= 0
  claim tolerance.fits(m * px + n * qx, m * py + n * qy, (m + n) * scale)

  bottom = tolerance.bottom.value()
  gap = (px - qx) * (px - qx) + (py - qy) * (py - qy)
  mul_nonnegative(m * n * gap, bottom)
}

proof fn smaller_is_within(fine: Tolerance, coarse: Tolerance) {
  spec is_smaller =
    fine.top.value() * coarse.bottom.value() <= coarse.top.value() * fine.bottom.value()
  claim if is_smaller { fine.is_within(coarse) }

  prove every a: Spot {
    every b: Spot {
      if is_smaller and fine.reaches(a, b) { coarse.reaches(a, b) }
    }
  } by {
    (x, y) = (a.x() * b.whole - b.x() * a.whole, a.y() * b.whole - b.y() * a.whole)
    fits_larger(fine, coarse, x, y, a.whole * b.whole)
  }
}

proof fn fits_larger(fine: Tolerance, coarse: Tolerance, x: Int, y: Int, scale: Int) {
  require fine.top.value() * coarse.bottom.value() <= coarse.top.value() * fine.bottom.value()
  require fine.fits(x, y, scale)
  claim coarse.fits(x, y, scale)
}
