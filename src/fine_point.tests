import ./samples { points_of }

fn at(x: Int, y: Int) -> Point { Point { x, y } }

fn crossing_of(ends: Str) -> FinePoint {
  [a, b, c, d] = points_of(ends) else panic("two segments have four ends")
  FinePoint.at_crossing(a, b, c, d)
}

test "a crossing has its place among the grid's points, whichever way the segments run" {
  middle = crossing_of(each("0,0 1,1 0,1 1,0", "1,1 0,0 0,1 1,0", "1,0 0,1 0,0 1,1"))
  expect FinePoint.of(at(0, 99)).is_before(middle) and middle.is_before(FinePoint.of(at(1, -99)))
  expect not middle.is_before(middle)

  upright = crossing_of("5,0 5,9 0,3 10,4")
  expect FinePoint.of(at(5, 3)).is_before(upright) and upright.is_before(FinePoint.of(at(5, 4)))
}

test "the crossing of the grid's longest lines is exact" {
  (low, high) = (Int.min_value(), Int.max_value())
  middle = FinePoint.at_crossing(at(low, low), at(high, high), at(low, high), at(high, low))
  expect middle.side_of(at(-1, 0), at(0, -1)) == :straight
  expect middle.side_of(at(low, low), at(high, high - 1)) == :left
  expect middle.side_of(at(low, low), at(high - 1, high)) == :right
}
