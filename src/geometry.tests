fn at(x: Int, y: Int) -> Point { Point { x, y } }

test "a point one unit off the longest line is on the right side of it" {
  low = at(Int.min_value(), Int.min_value())
  high = at(Int.max_value(), Int.max_value())
  expect side(low, high, at(7, 8)) == :left
  expect side(low, high, at(7, 7)) == :straight
  expect side(low, high, at(8, 7)) == :right
}

test "a nearly straight line isn't straight" {
  // The cross product is 1, as the difference of two numbers near 2^124.
  n = 1 << 62
  expect side(at(0, 0), at(n, n - 1), at(n + 1, n)) == :left
  expect not is_on_segment(at(0, 0), at(n + 1, n), at(n, n - 1))
}

test "a segment has its ends, and nothing beyond them" {
  expect is_on_segment(at(0, 0), at(4, 2), each(at(0, 0), at(2, 1), at(4, 2)))
  expect not is_on_segment(at(0, 0), at(4, 2), at(6, 3))
}

test "segments that touch or overlap don't cross" {
  expect segments_cross(at(0, 0), at(4, 0), at(1, -1), at(2, 1))
  expect not segments_cross(at(0, 0), at(4, 0), at(2, 0), at(2, 1))
  expect not segments_cross(at(0, 0), at(4, 0), at(2, 0), at(6, 0))
  expect not segments_cross(at(0, 0), at(4, 0), at(5, -1), at(5, 1))
}

test "a side is exact whether or not the differences fit in an Int" {
  low = each(0, -1, Int.min_value())
  (a, b) = (Point { x: low, y: low }, Point { x: Int.max_value(), y: Int.max_value() })
  expect side(a, b, Point { x: 7, y: 8 }) == :left
  expect side(a, b, Point { x: 7, y: 7 }) == :straight
  expect side(b, a, Point { x: 7, y: 8 }) == :right
}
