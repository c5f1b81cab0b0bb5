// How far a line may stray, and the exact distance from a point to a segment.
part proofs/distance

import big
import ./bracket { Bracket }
import ./geometry { Bounds, Point, cross, cross_product, dot, dot_product }
import ./rays { has_edge }
import ./wide { Wide }

// The square of the distance is the fraction top / bottom. Comparing squares avoids a square root.
pub type Tolerance { top: Wide, bottom: Wide, bracket: Box<Bracket>? = none }
  claim @top.value() >= 0 and @bottom.value() > 0
  claim if @bracket is some(near) { near.value.holds(@top.value(), @bottom.value()) }

// A tolerance that's written with more characters than this gets a bracket, or each vertex would
// cost time for all of its digits.
const max_short_size = 200

pub const zero = Tolerance { top: :small(0), bottom: :small(1) }

// Reads a decimal number that isn't negative, such as 10 or 2.5, without rounding it.
pub fn Tolerance.parse(text: Str) -> Tolerance? {
  claim (result is not none) == is_decimal(text)
  claim if result is some(tolerance) { tolerance.is_written_as(text) }

  (whole, after_point) = text.cut('.')
  var numerator = try parse_digits(whole), scale = big.Nat.from_u64(1)
  if after_point is some(fraction) {
    scale = big.Nat.from_u64(10).pow(fraction.size)
    numerator = numerator.mul(scale).add(try parse_digits(fraction))
  }

  (top, bottom) = (numerator.mul(numerator), scale.mul(scale))
  Tolerance {
    bracket: if text.size > max_short_size { Box.of(Bracket.around(top, bottom)) } else { none },
    top: wide.from_big(top.to_integer()),
    bottom: wide.from_big(bottom.to_integer()),
  }
}

fn parse_digits(text: Str) -> big.Nat? { big.Nat.parse_decimal(text, max_digits: text.size) }

// The text is some digits, which may be followed by a point and more digits.
spec fn is_decimal(text: Str) -> Bool {
  (whole, after_point) = text.cut('.')
  is_digits(whole) and if after_point is some(fraction) { is_digits(fraction) }
}

spec fn is_digits(text: [u8]) -> Bool {
  text.size > 0 and every c in text { '0' <= c <= '9' }
}

// The tolerance is exactly the decimal number in the text.
pub spec fn Tolerance.is_written_as(self, text: Str) -> Bool {
  (whole, after_point) = text.cut('.')
  fraction = after_point else []
  scale = big.power(10, fraction.size)
  numerator = value_of_digits(whole, 10) * scale + value_of_digits(fraction, 10)
  @top.value() == numerator * numerator and @bottom.value() == scale * scale
}

// The 64-bit digits that it takes up. Comparing two tolerances costs time for all of theirs.
pub fn Tolerance.limbs(self) -> Int { @top.limbs() + @bottom.limbs() }

pub fn Tolerance.is_finer_than(self, other: Tolerance) -> Bool {
  // Whichever of the two it picks, that one allows nothing that the other refuses.
  claim if result { @is_within(other) } else { other.is_within(self) } by {
    // There's a step for each answer.
    smaller_is_within(self, other)
    smaller_is_within(other, self)
  }

  other.top.mul(@bottom).is_above(@top.mul(other.bottom))
}

pub spec fn Tolerance.is_within(self, other: Tolerance) -> Bool {
  every first: Spot {
    every second: Spot {
      if @reaches(first, second) { other.reaches(first, second) }
    }
  }
}

// The point is within the tolerance of the segment from a to b.
pub spec fn Tolerance.covers(self, a: Point, b: Point, point: Point) -> Bool {
  if dot(a, b, a, point) <= 0 {
    dot(a, point, a, point) * @bottom.value() <= @top.value()
  } else if dot(a, b, b, point) >= 0 {
    dot(b, point, b, point) * @bottom.value() <= @top.value()
  } else {
    cross(a, b, a, point) * cross(a, b, a, point) * @bottom.value()
      <= @top.value() * dot(a, b, a, b)
  }
}

// The spot that's part / whole of the way along a segment. It needn't be on the grid.
pub spec data Spot { from: Point, to: Point, part: Int, whole: Int }

pub spec fn Spot.is_on(self, from: Point, to: Point) -> Bool {
  @from == from and @to == to and 0 <= @part <= @whole and @whole > 0
}

pub spec fn Spot.is_along(self, path: [Point]) -> Bool {
  has_edge(path, @from, @to) and @is_on(@from, @to)
}

// Every spot on each path is within the tolerance of a spot on the other.
pub spec fn Tolerance.spans(self, first: [Point], second: [Point]) -> Bool {
  every spot: Spot {
    (if spot.is_along(first) { @is_near(spot, second) })
      and if spot.is_along(second) { @is_near(spot, first) }
  }
}

pub spec fn Tolerance.is_near(self, spot: Spot, path: [Point]) -> Bool {
  any other: Spot { other.is_along(path) and @reaches(spot, other) }
}

// A spot's coordinates, multiplied by its `whole`.
spec fn Spot.x(self) -> Int { @whole * @from.x + @part * (@to.x - @from.x) }
spec fn Spot.y(self) -> Int { @whole * @from.y + @part * (@to.y - @from.y) }

// Two spots are within the tolerance of each other.
pub spec fn Tolerance.reaches(self, first: Spot, second: Spot) -> Bool {
  @fits(
    first.x() * second.whole - second.x() * first.whole,
    first.y() * second.whole - second.y() * first.whole,
    first.whole * second.whole,
  )
}

// By Pythagoras, the vector (x / scale, y / scale) is no longer than the tolerance.
spec fn Tolerance.fits(self, x: Int, y: Int, scale: Int) -> Bool {
  (x * x + y * y) * @bottom.value() <= @top.value() * (scale * scale)
}

// Returns true if the point is no farther than the tolerance from the segment from a to b.
pub fn Tolerance.allows(self, a: Point, b: Point, point: Point) -> Bool {
  claim result == @covers(a, b, point)

  distance = squared_distance(a, b, point)
  if @bracket is some(near)
      and near.value.is_at_least(distance.top, distance.bottom) is some(answer) {
    return answer
  }

  not distance.top.mul(@bottom).is_above(@top.mul(distance.bottom))
}

// Returns true if the whole rectangle is within the tolerance of the segment from a to b.
pub fn Tolerance.allows_all(self, a: Point, b: Point, bounds: Bounds) -> Bool {
  claim every point: Point {
    if result and bounds.has(point) { @covers(a, b, point) }
  } by {
    corners_are_enough(self, a, b, bounds, point)
  }

  (low, high) = (bounds.low, bounds.high)
  @allows(a, b, low)
    and @allows(a, b, Point { x: low.x, y: high.y })
    and @allows(a, b, Point { x: high.x, y: low.y })
    and @allows(a, b, high)
}

// The fraction top / bottom, where bottom is positive.
pub type SquaredDistance { top: Wide, bottom: Wide }

// Measures from the point to the nearest spot on the segment from a to b.
pub fn squared_distance(a: Point, b: Point, point: Point) -> SquaredDistance {
  claim result.bottom.value() > 0

  if dot_product(a, b, a, point).sign() <= 0 {
    SquaredDistance { top: dot_product(a, point, a, point), bottom: :small(1) }
  } else if dot_product(a, b, b, point).sign() >= 0 {
    SquaredDistance { top: dot_product(b, point, b, point), bottom: :small(1) }
  } else {
    SquaredDistance {
      top: cross_product(a, b, a, point).squared(),
      bottom: dot_product(a, b, a, b),
    }
  }
}

pub fn SquaredDistance.is_above(self, other: SquaredDistance) -> Bool {
  // Along one segment most denominators are the same, and skipping them keeps the numbers small.
  if @bottom == other.bottom { return @top.is_above(other.top) }
  @top.mul(other.bottom).is_above(other.top.mul(@bottom))
}
