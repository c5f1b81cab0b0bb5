// Exact tests on the points and segments of the integer grid. Every Int is a valid coordinate.
import ./wide { Wide, difference }

// Points are ordered by x, and then by y.
pub data Point { x: Int, y: Int }

pub Point is Ordered

pub Point is Shown {
  fn text(self) -> Text { "({@x}, {@y})" }
}

pub fn in_order(a: Point, b: Point) -> (Point, Point) {
  claim result.0 <= result.1 and (result == (a, b) or result == (b, a))

  if a < b { (a, b) } else { (b, a) }
}

// The cross product of the vectors from a to b and from c to d.
pub spec fn cross(a: Point, b: Point, c: Point, d: Point) -> Int {
  (b.x - a.x) * (d.y - c.y) - (b.y - a.y) * (d.x - c.x)
}

// The dot product of the vectors from a to b and from c to d.
pub spec fn dot(a: Point, b: Point, c: Point, d: Point) -> Int {
  (b.x - a.x) * (d.x - c.x) + (b.y - a.y) * (d.y - c.y)
}

pub fn cross_product(a: Point, b: Point, c: Point, d: Point) -> Wide {
  claim result.value() == cross(a, b, c, d)

  first = difference(b.x, a.x).mul(difference(d.y, c.y))
  first.sub(difference(b.y, a.y).mul(difference(d.x, c.x)))
}

pub fn dot_product(a: Point, b: Point, c: Point, d: Point) -> Wide {
  claim result.value() == dot(a, b, c, d)

  first = difference(b.x, a.x).mul(difference(d.x, c.x))
  first.add(difference(b.y, a.y).mul(difference(d.y, c.y)))
}

// The distance along the grid's lines, which is quick to work out.
pub fn grid_distance(a: Point, b: Point) -> i128 {
  (i128(b.x) - i128(a.x)).abs() + (i128(b.y) - i128(a.y)).abs()
}

pub type Side = left | straight | right

// Says which way the direction from c to d turns from the direction from a to b.
pub fn turn(a: Point, b: Point, c: Point, d: Point) -> Side {
  claim (result == :left) == (cross(a, b, c, d) > 0)
  claim (result == :right) == (cross(a, b, c, d) < 0)

  sign = quick_cross_sign(a, b, c, d) else cross_product(a, b, c, d).sign()
  if sign > 0 { :left } else if sign < 0 { :right } else { :straight }
}

// Returns none if a vector doesn't fit in Ints, which takes a map that spans half of the grid.
fn quick_cross_sign(a: Point, b: Point, c: Point, d: Point) -> Int? {
  first = i128(try b.x.checked_sub(a.x)) * i128(try d.y.checked_sub(c.y))
  second = i128(try b.y.checked_sub(a.y)) * i128(try d.x.checked_sub(c.x))
  Int(first > second) - Int(first < second)
}

// The lines through a and b and through c and d are within about 7 degrees of each other.
pub fn are_nearly_parallel(a: Point, b: Point, c: Point, d: Point) -> Bool {
  dot_product(a, b, c, d).squared().is_above(cross_product(a, b, c, d).mul(:small(8)).squared())
}

// Says where a point is, for someone who looks from a to b.
pub fn side(a: Point, b: Point, point: Point) -> Side {
  claim (result == :left) == (cross(a, b, a, point) > 0)
  claim (result == :right) == (cross(a, b, a, point) < 0)

  turn(a, b, a, point)
}

// The segment from a to b includes its ends.
pub spec fn lies_on(a: Point, b: Point, point: Point) -> Bool {
  cross(a, b, a, point) == 0
    and min(a.x, b.x) <= point.x <= max(a.x, b.x)
    and min(a.y, b.y) <= point.y <= max(a.y, b.y)
}

pub fn is_on_segment(a: Point, b: Point, point: Point) -> Bool {
  claim result == lies_on(a, b, point)

  Bounds.around(a).including(b).has(point) and side(a, b, point) == :straight
}

// Each segment passes from one side of the other to its far side. Segments that only touch, or that
// run along each other, don't cross.
pub spec fn are_crossing(a: Point, b: Point, c: Point, d: Point) -> Bool {
  cross(a, b, a, c) * cross(a, b, a, d) < 0 and cross(c, d, c, a) * cross(c, d, c, b) < 0
}

pub fn segments_cross(a: Point, b: Point, c: Point, d: Point) -> Bool {
  claim result == are_crossing(a, b, c, d)

  are_opposite(side(a, b, c), side(a, b, d)) and are_opposite(side(c, d, a), side(c, d, b))
}

fn are_opposite(first: Side, second: Side) -> Bool {
  first != second and first != :straight and second != :straight
}

// An upright rectangle, which includes its edges.
pub data Bounds { low: Point, high: Point }

pub fn Bounds.around(point: Point) -> Bounds { Bounds { low: point, high: point } }

pub fn Bounds.including(self, point: Point) -> Bounds {
  Bounds {
    low: Point { x: min(@low.x, point.x), y: min(@low.y, point.y) },
    high: Point { x: max(@high.x, point.x), y: max(@high.y, point.y) },
  }
}

pub fn Bounds.has(self, point: Point) -> Bool {
  @low.x <= point.x <= @high.x and @low.y <= point.y <= @high.y
}

pub fn Bounds.meets(self, other: Bounds) -> Bool {
  @low.x <= other.high.x
    and other.low.x <= @high.x
    and @low.y <= other.high.y
    and other.low.y <= @high.y
}

// It may be off by one.
pub fn Bounds.center(self) -> Point {
  Point { x: @low.x / 2 + @high.x / 2, y: @low.y / 2 + @high.y / 2 }
}

pub fn Bounds.is_wide(self) -> Bool {
  difference(@high.x, @low.x).is_above(difference(@high.y, @low.y))
}
