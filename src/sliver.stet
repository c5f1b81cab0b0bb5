// The ground between a path and the shortcut that joins its ends. This is the ground that would
// change hands, so a shortcut is safe if there's no town or other vertex on it.
import ./geometry { Bounds, Point, Side, is_on_segment, side, turn }

const edges_per_leaf = 8

pub type Sliver {
  path: List<Point>,
  // The bounds of the whole path are at 1, and the halves of the part at n are at 2n and 2n + 1.
  parts: List<Bounds>,
  // The path's farthest points on each side of the shortcut.
  leftmost: Point,
  rightmost: Point,
}

// What happens to a point if the shortcut replaces the path. One that's on both is unaffected.
pub type Effect = unaffected | left_behind | hit | passed_over

pub fn Sliver.new(take path: List<Point>) -> Sliver {
  require path.size >= 2

  (from, to) = (path[0], path[path.size - 1])
  var leftmost = from, rightmost = from, parts = List<Bounds>()
  for point in path[1..path.size - 1] {
    if turn(from, to, leftmost, point) == :left { leftmost = point }
    if turn(from, to, rightmost, point) == :right { rightmost = point }
  }

  _ = measure(path, 1, edit parts)
  Sliver { path, parts, leftmost, rightmost }
}

// Stores the bounds of this part of the path and of its halves, and returns the first.
fn measure(path: [Point], at: Size, edit parts: List<Bounds>) -> Bounds {
  var bounds = Bounds.around(path[0])
  if middle_of(path) is some(middle) {
    first = measure(path[..middle + 1], 2 * at, edit parts)
    second = measure(path[middle..], 2 * at + 1, edit parts)
    bounds = first.including(second.low).including(second.high)
  } else {
    for point in path { bounds = bounds.including(point) }
  }

  parts.grow_to(at + 1, bounds)
  parts[at] = bounds
  bounds
}

// Returns none if the part is short enough to leave whole.
fn middle_of(path: [Point]) -> Size? {
  if path.size > edges_per_leaf + 1 { path.size / 2 } else { none }
}

pub fn Sliver.from(self) -> Point { @path[0] }
pub fn Sliver.to(self) -> Point { @path[@path.size - 1] }

// If this is false, no point in the rectangle is affected. The sliver lies between two lines that
// are parallel to the shortcut, which rules out most of the bounds of a long diagonal.
pub fn Sliver.may_reach(self, bounds: Bounds) -> Bool {
  // An end is never affected, and a busy junction is in the index once for each of its borders.
  if bounds == Bounds.around(@from()) or bounds == Bounds.around(@to()) { return false }
  bounds.meets(@parts[1])
    and not is_beyond(bounds, @from(), @to(), @leftmost)
    and not is_beyond(bounds, @to(), @from(), @rightmost)
}

// Returns true if the whole rectangle is to the left of the line through `limit` that has the
// direction from a to b.
fn is_beyond(bounds: Bounds, a: Point, b: Point, limit: Point) -> Bool {
  claim every point: Point {
    if result and bounds.has(point) { geometry.cross(a, b, limit, point) > 0 }
  }

  rightmost_corner = Point {
    x: if b.y > a.y { bounds.high.x } else { bounds.low.x },
    y: if b.x > a.x { bounds.low.y } else { bounds.high.y },
  }

  turn(a, b, limit, rightmost_corner) == :left
}

// A point changes sides if a ray from it crosses the path and the shortcut an odd number of times.
pub fn Sliver.effect_on(self, point: Point) -> Effect {
  if not @parts[1].has(point) { return :unaffected }
  is_on_shortcut = is_on_segment(@from(), @to(), point)
  path_crossings = @count_crossings(@path, 1, point)
    else return if is_on_shortcut { :unaffected } else { :left_behind }
  if is_on_shortcut { return :hit }
  crossings = path_crossings + ray_crossings(@from(), @to(), point)
  if crossings % 2 == 1 { :passed_over } else { :unaffected }
}

// Returns a number that's odd if the ray crosses this part of the path an odd number of times, or
// none if the point is on it.
fn Sliver.count_crossings(self, path: [Point], at: Size, point: Point) -> Int? {
  // This part and its chord can't enclose a point outside its bounds, so the chord can stand in.
  if not @parts[at].has(point) { return ray_crossings(path[0], path[path.size - 1], point) }
  if middle_of(path) is some(middle) {
    first = try @count_crossings(path[..middle + 1], 2 * at, point)
    second = try @count_crossings(path[middle..], 2 * at + 1, point)
    return first + second
  }

  var count = 0
  for i in 1..path.size {
    if is_on_segment(path[i - 1], path[i], point) { return none }
    count += ray_crossings(path[i - 1], path[i], point)
  }

  count
}

// Returns 1 if the ray that goes right from just above the point crosses the segment, or else 0.
fn ray_crossings(a: Point, b: Point, point: Point) -> Int {
  if (a.y > point.y) == (b.y > point.y) { return 0 }
  west: Side = if b.y > a.y { :left } else { :right }
  Int(side(a, b, point) == west)
}
