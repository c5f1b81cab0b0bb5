import random
import ./samples { map_of, tolerance_of }
import ./survey

// The general tolerance is 5.
fn expect_tolerances(features: [Str], expected: [Str]) {
  map = map_of(features)
  expect along(stretches.find(survey.of(map)), map, tolerance_of("5"))
    == expected.map(text => Frozen.of(tolerance_of(text)))
}

test "neighbors share the finer tolerance, and keep their own elsewhere" {
  (west, east, shared) = each(("1", "9", "1"), ("10", "9.5", "9.5"), ("7", "7", "7"))
  expect_tolerances(["A @ {west}: 0,5 9,0 9,9", "B @ {east}: 9,0 20,5 9,9"], [shared, west, east])
}

test "a feature without a tolerance counts with the general one" {
  expect_tolerances(["A @ 9: 0,5 9,0 9,9", "B: 9,0 20,5 9,9"], ["5", "9", "5"])
  expect_tolerances(["A: 0,5 9,0 9,9", "B @ 1: 9,0 20,5 9,9"], ["1", "5", "1"])
  expect_tolerances(["A @ 9: 0,5 9,0 9,9", "R: ~ 9,0 9,9"], ["5", "9"])
}

test "any route along a stretch can make it finer" {
  features: List<Str> = ["R @ 9: ~ 0,0 30,0", "S @ 2: ~ 20,0 10,0", "U @ 7: ~ 10,0 30,0"]
  expect_tolerances(features, ["9", "2", "7"])
}

test "lines that only cross or meet keep their own tolerances" {
  features: List<Str> = ["A @ 9: 0,5 9,0 9,9", "R @ 0: ~ 5,5 20,5", "S @ 1: ~ 0,5 -9,5"]
  expect_tolerances(features, ["9", "9", "9", "0", "1"])
}

test "tolerances of very different lengths are ranked by their exact values" (seed: u32) {
  var rng = random.new(seed), map = map_of([])
  for route in 0..rng.below(30) {
    digit = rng.choice(["0", "3", "9"]) else panic("there are choices")
    text = "{rng.between(4, 5)}.{digit.repeat(1 << rng.below(10))}{rng.below(2)}"
    map.route_tolerances[route] = Frozen.of(tolerance_of(text))
  }

  ranked = finest_first(map, tolerance_of("5"))
  expect Set.of(ranked.map(given => given.holder)).size == map.route_tolerances.size + 1
  for i in 1..ranked.size { expect not ranked[i].is_finer_than(ranked[i - 1]) }
}
