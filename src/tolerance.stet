// How far a border may stray, and the exact distance from a point to a segment.
import big
import ./geometry { Point, cross, cross_product, dot, dot_product }
import ./wide { Wide }

// The square of the distance is the fraction top / bottom. Comparing squares avoids a square root.
pub type Tolerance { top: Wide, bottom: Wide }

// Reads a decimal number that isn't negative, such as 10 or 2.5, without rounding it.
pub fn Tolerance.parse(text: Str) -> Tolerance? {
  (whole, after_point) = text.cut('.')
  if not is_digits(whole) or (after_point is some(digits) and not is_digits(digits)) { return none }
  fraction = after_point else ""
  numerator = try big.Integer.parse_decimal("{whole}{fraction}", max_digits: text.size)
  denominator = big.Integer.from_int(10).pow(fraction.size)
  Tolerance {
    top: wide.from_big(numerator).squared(),
    bottom: wide.from_big(denominator).squared(),
  }
}

fn is_digits(text: Str) -> Bool { not text.is_empty() and text.bytes.all(c => c.is_digit()) }

// The point is within the tolerance of the segment from a to b.
pub spec fn Tolerance.covers(self, a: Point, b: Point, point: Point) -> Bool {
  if dot(a, b, a, point) <= 0 {
    dot(a, point, a, point) * @bottom.value() <= @top.value()
  } else if dot(a, b, b, point) >= 0 {
    dot(b, point, b, point) * @bottom.value() <= @top.value()
  } else {
    cross(a, b, a, point) * cross(a, b, a, point) * @bottom.value()
      <= @top.value() * dot(a, b, a, b)
  }
}

// The point is within the tolerance of the spot that's part / whole of the way from a to b.
spec fn Tolerance.reaches(self, a: Point, b: Point, part: Int, whole: Int, point: Point) -> Bool {
  x = whole * (point.x - a.x) - part * (b.x - a.x)
  y = whole * (point.y - a.y) - part * (b.y - a.y)
  0 <= part <= whole
    and whole > 0
    and (x * x + y * y) * @bottom.value() <= @top.value() * whole * whole
}

// The formula in `covers` never accepts a point that's too far away: some spot on the segment
// itself, and not just on its line, is near enough by Pythagoras.
pub proof fn some_spot_is_near(tolerance: Tolerance, a: Point, b: Point, point: Point) {
  require tolerance.covers(a, b, point)
  claim tolerance.reaches(a, b, 0, 1, point)
    or tolerance.reaches(a, b, 1, 1, point)
    or tolerance.reaches(a, b, dot(a, b, a, point), dot(a, b, a, b), point)

  part = dot(a, b, a, point)
  whole = dot(a, b, a, b)
  area = cross(a, b, a, point)
  x = whole * (point.x - a.x) - part * (b.x - a.x)
  y = whole * (point.y - a.y) - part * (b.y - a.y)
  prove x == area * (a.y - b.y) and y == area * (b.x - a.x)
  prove x * x + y * y == area * area * whole
  if 0 < part < whole {
    scale_both_sides(area * area * tolerance.bottom.value(), tolerance.top.value() * whole, whole)
  }
}

proof fn scale_both_sides(low: Int, high: Int, factor: Int) {
  require low <= high, factor >= 0
  claim low * factor <= high * factor
}

// Returns true if the point is no farther than the tolerance from the segment from a to b.
pub fn Tolerance.allows(self, a: Point, b: Point, point: Point) -> Bool {
  claim result == @covers(a, b, point)

  distance = squared_distance(a, b, point)
  not distance.top.mul(@bottom).is_above(@top.mul(distance.bottom))
}

// The fraction top / bottom, where bottom is positive.
pub type SquaredDistance { top: Wide, bottom: Wide }

// Measures from the point to the nearest spot on the segment from a to b.
pub fn squared_distance(a: Point, b: Point, point: Point) -> SquaredDistance {
  if dot_product(a, b, a, point).sign() <= 0 {
    SquaredDistance { top: dot_product(a, point, a, point), bottom: :small(1) }
  } else if dot_product(a, b, b, point).sign() >= 0 {
    SquaredDistance { top: dot_product(b, point, b, point), bottom: :small(1) }
  } else {
    SquaredDistance {
      top: cross_product(a, b, a, point).squared(),
      bottom: dot_product(a, b, a, b),
    }
  }
}

pub fn SquaredDistance.is_above(self, other: SquaredDistance) -> Bool {
  // Along one segment most denominators are the same, and skipping them keeps the numbers small.
  if @bottom == other.bottom { return @top.is_above(other.top) }
  @top.mul(other.bottom).is_above(other.top.mul(@bottom))
}
