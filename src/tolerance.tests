fn at(x: Int, y: Int) -> Point { Point { x, y } }

fn of(text: Str) -> Tolerance { Tolerance.parse(text) else panic("not a tolerance") }

test "a tolerance is a plain decimal number" {
  expect Tolerance.parse(each("0", "007", "2.50", "123456789012345678901234567890.5")) is not none
  expect Tolerance.parse(each("", "-1", "+1", "1.", ".5", "1.2.3", "1e3", " 1", "one")) is none
}

test "a point that's exactly at the tolerance is allowed" {
  // These are 5 from the segment's start, its middle and its end.
  point = each(at(-3, -4), at(1, 7), at(8, 11))
  expect of("5").allows(at(0, 0), at(8, 6), point)
  expect not of("4.99999999999999999999999999999").allows(at(0, 0), at(8, 6), point)
}

test "the distance is to the segment, and not to its line" {
  expect not of("5").allows(at(0, 0), at(10, 0), each(at(16, 0), at(-6, 0)))
  expect not of("5").allows(at(0, 0), at(0, 0), at(0, 6))
}

test "distances from the longest line are exact" {
  // The point is 0.70710678118654752440… from the diagonal.
  low = at(Int.min_value(), Int.min_value())
  high = at(Int.max_value(), Int.max_value())
  expect of("0.70710678118654752441").allows(low, high, at(1, 0))
  expect not of("0.70710678118654752440").allows(low, high, at(1, 0))
}

test "a tolerance may have more digits than fit in 128 bits" {
  zeros = "0".repeat(60)
  expect of("{zeros}5.{zeros}").allows(at(0, 0), at(8, 6), at(1, 7))
  expect not of("5.{zeros}1").allows(at(0, 0), at(9, 0), at(1, 6))
  expect of("1{zeros}").allows(at(0, 0), at(9, 0), at(Int.min_value(), Int.max_value()))
}

test "tolerances are compared by their exact values" {
  rising: List<Str> = ["0", "0.59999999999999999999", "0.6", "0.60000000000000000001", "9", "10"]
  for i, first in rising {
    for j, second in rising { expect of(first).is_finer_than(of(second)) == (i < j) }
  }

  expect not of("3").is_finer_than(of("3.0")) and not of("3.0").is_finer_than(of("3"))
}

test "the last digit of a long tolerance counts" {
  length = each(10, 33, 197, 198, 199, 3000)
  (zeros, nines) = ("0".repeat(length), "9".repeat(length))
  expect of("0.6{zeros}{each("", "1")}").allows(at(0, 0), at(40, 30), at(21, 15))
  expect not of("0.5{nines}").allows(at(0, 0), at(40, 30), at(21, 15))
  expect of("0.{zeros}").allows(at(0, 0), at(40, 30), at(20, 15))

  // This point is 5/13 from the segment, and no decimal is exactly that.
  digits = "384615".repeat(length)
  expect of("0.{digits}4").allows(at(0, 0), at(12, 5), at(1, 0))
  expect not of("0.{digits}3").allows(at(0, 0), at(12, 5), at(1, 0))
}

test "zeros at the end of a tolerance change nothing" (a: Point, b: Point, point: Point, n: u64) {
  expect of("{n}.5{"0".repeat(300)}").allows(a, b, point) == of("{n}.5").allows(a, b, point)
}

test "a tolerance that's far wider than the grid allows every point" (
  a: Point,
  b: Point,
  p: Point,
) {
  expect of("9".repeat(300)).allows(a, b, p)
}
