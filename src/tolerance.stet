// How far a border may stray, and the exact distance from a point to a segment.
import big
import ./geometry { Point, cross, cross_product, dot, dot_product }
import ./wide { Wide }

// The square of the distance is the fraction top / bottom. Comparing squares avoids a square root.
pub type Tolerance { top: Wide, bottom: Wide }
  claim @top.value() >= 0 and @bottom.value() > 0

// Reads a decimal number that isn't negative, such as 10 or 2.5, without rounding it.
pub fn Tolerance.parse(text: Str) -> Tolerance? {
  claim (result is not none) == is_decimal(text)
  claim if result is some(tolerance) { tolerance.is_written_as(text) }

  (whole, after_point) = text.cut('.')
  var numerator = try parse_digits(whole), scale = big.Nat.from_u64(1)
  if after_point is some(fraction) {
    scale = big.Nat.from_u64(10).pow(fraction.size)
    numerator = numerator.mul(scale).add(try parse_digits(fraction))
  }

  Tolerance {
    top: wide.from_big(numerator.to_integer()).squared(),
    bottom: wide.from_big(scale.to_integer()).squared(),
  }
}

fn parse_digits(text: Str) -> big.Nat? { big.Nat.parse_decimal(text, max_digits: text.size) }

// The text is some digits, which may be followed by a point and more digits.
spec fn is_decimal(text: Str) -> Bool {
  (whole, after_point) = text.cut('.')
  is_digits(whole) and if after_point is some(fraction) { is_digits(fraction) }
}

spec fn is_digits(text: [u8]) -> Bool {
  text.size > 0 and every c in text { '0' <= c <= '9' }
}

// The tolerance is exactly the decimal number in the text.
pub spec fn Tolerance.is_written_as(self, text: Str) -> Bool {
  (whole, after_point) = text.cut('.')
  fraction = after_point else []
  scale = big.power(10, fraction.size)
  numerator = value_of_digits(whole, 10) * scale + value_of_digits(fraction, 10)
  @top.value() == numerator * numerator and @bottom.value() == scale * scale
}

// The point is within the tolerance of the segment from a to b.
pub spec fn Tolerance.covers(self, a: Point, b: Point, point: Point) -> Bool {
  if dot(a, b, a, point) <= 0 {
    dot(a, point, a, point) * @bottom.value() <= @top.value()
  } else if dot(a, b, b, point) >= 0 {
    dot(b, point, b, point) * @bottom.value() <= @top.value()
  } else {
    cross(a, b, a, point) * cross(a, b, a, point) * @bottom.value()
      <= @top.value() * dot(a, b, a, b)
  }
}

// The point is within the tolerance of the spot that's part / whole of the way from a to b.
spec fn Tolerance.reaches(self, a: Point, b: Point, part: Int, whole: Int, point: Point) -> Bool {
  x = whole * (point.x - a.x) - part * (b.x - a.x)
  y = whole * (point.y - a.y) - part * (b.y - a.y)
  0 <= part <= whole
    and whole > 0
    and (x * x + y * y) * @bottom.value() <= @top.value() * whole * whole
}

// The formula in `covers` never accepts a point that's too far away: some spot on the segment
// itself, and not just on its line, is near enough by Pythagoras.
pub proof fn some_spot_is_near(tolerance: Tolerance, a: Point, b: Point, point: Point) {
  require tolerance.covers(a, b, point)
  claim tolerance.reaches(a, b, 0, 1, point)
    or tolerance.reaches(a, b, 1, 1, point)
    or tolerance.reaches(a, b, dot(a, b, a, point), dot(a, b, a, b), point)

  part = dot(a, b, a, point)
  whole = dot(a, b, a, b)
  area = cross(a, b, a, point)
  x = whole * (point.x - a.x) - part * (b.x - a.x)
  y = whole * (point.y - a.y) - part * (b.y - a.y)
  prove x == area * (a.y - b.y) and y == area * (b.x - a.x)
  prove x * x + y * y == area * area * whole
  if 0 < part < whole {
    scale_both_sides(area * area * tolerance.bottom.value(), tolerance.top.value() * whole, whole)
  }
}

proof fn scale_both_sides(low: Int, high: Int, factor: Int) {
  require low <= high, factor >= 0
  claim low * factor <= high * factor
}

// Returns true if the point is no farther than the tolerance from the segment from a to b.
pub fn Tolerance.allows(self, a: Point, b: Point, point: Point) -> Bool {
  claim result == @covers(a, b, point)

  distance = squared_distance(a, b, point)
  not distance.top.mul(@bottom).is_above(@top.mul(distance.bottom))
}

// The fraction top / bottom, where bottom is positive.
pub type SquaredDistance { top: Wide, bottom: Wide }

// Measures from the point to the nearest spot on the segment from a to b.
pub fn squared_distance(a: Point, b: Point, point: Point) -> SquaredDistance {
  if dot_product(a, b, a, point).sign() <= 0 {
    SquaredDistance { top: dot_product(a, point, a, point), bottom: :small(1) }
  } else if dot_product(a, b, b, point).sign() >= 0 {
    SquaredDistance { top: dot_product(b, point, b, point), bottom: :small(1) }
  } else {
    SquaredDistance {
      top: cross_product(a, b, a, point).squared(),
      bottom: dot_product(a, b, a, b),
    }
  }
}

pub fn SquaredDistance.is_above(self, other: SquaredDistance) -> Bool {
  // Along one segment most denominators are the same, and skipping them keeps the numbers small.
  if @bottom == other.bottom { return @top.is_above(other.top) }
  @top.mul(other.bottom).is_above(other.top.mul(@bottom))
}
