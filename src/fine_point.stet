// A point that needn't be on the grid, such as the one where two edges cross.
import ./geometry { Point, Side, are_crossing, cross_product }
import ./wide { Wide, difference }

// Its coordinates are the fractions x / scale and y / scale.
pub type FinePoint { x: Wide, y: Wide, scale: Wide }
  claim @scale.value() > 0

pub fn FinePoint.of(point: Point) -> FinePoint {
  FinePoint { x: :small(point.x), y: :small(point.y), scale: :small(1) }
}

// Returns the point where the segment from a to b crosses the one from c to d.
pub fn FinePoint.at_crossing(a: Point, b: Point, c: Point, d: Point) -> FinePoint {
  proved require are_crossing(a, b, c, d)
  claim result.cross_from(a, b) == 0 and result.cross_from(c, d) == 0

  // It divides the first segment in the ratio of its ends' distances from the second.
  (left, right) = if cross_product(c, d, c, a).sign() > 0 { (a, b) } else { (b, a) }
  (to_left, to_right) = (cross_product(c, d, c, left), cross_product(c, d, right, c))
  FinePoint {
    x: to_right.mul(:small(left.x)).add(to_left.mul(:small(right.x))),
    y: to_right.mul(:small(left.y)).add(to_left.mul(:small(right.y))),
    scale: to_left.add(to_right),
  }
}

// The cross product of the vectors from a to b and from a to this point, times its scale.
pub spec fn FinePoint.cross_from(self, a: Point, b: Point) -> Int {
  (b.x - a.x) * (@y.value() - a.y * @scale.value())
    - (b.y - a.y) * (@x.value() - a.x * @scale.value())
}

// Says where this point is, for someone who looks from a to b.
pub fn FinePoint.side_of(self, a: Point, b: Point) -> Side {
  claim (result == :left) == (@cross_from(a, b) > 0)
  claim (result == :right) == (@cross_from(a, b) < 0)

  (dx, dy) = (@x.sub(@scale.mul(:small(a.x))), @y.sub(@scale.mul(:small(a.y))))
  sign = difference(b.x, a.x).mul(dy).sub(difference(b.y, a.y).mul(dx)).sign()
  if sign > 0 { :left } else if sign < 0 { :right } else { :straight }
}

// These are ordered as the grid's points are, by x and then by y.
pub fn FinePoint.is_before(self, other: FinePoint) -> Bool {
  spec dx = other.x.value() * @scale.value() - @x.value() * other.scale.value()
  spec dy = other.y.value() * @scale.value() - @y.value() * other.scale.value()
  claim result == (dx > 0 or (dx == 0 and dy > 0))

  sign = @x.mul(other.scale).sub(other.x.mul(@scale)).sign()
  if sign != 0 { sign < 0 } else { other.y.mul(@scale).is_above(@y.mul(other.scale)) }
}
