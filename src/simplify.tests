import random
import ./audit
import ./model { expect_sound }
import ./random_maps {
  give_tolerances, moved, random_bay, random_contours, random_map, random_map_with_routes,
  with_stops,
}
import ./reason_model { is_right_by_geometry, is_right_by_trial, route_at }
import ./route_model
import ./samples { map_of, spelled, tolerance_of }

fn simplified(features: [Str], tolerance: Str) -> List<Text> {
  map = map_of(features)
  outcome = run(map, survey.of(map), tolerance_of(tolerance))
  outcome.lines.rings.map(ring => spelled(ring.points))
    + outcome.lines.parts.map(p => spelled(p.points))
}

test "with no tolerance, only the vertices on straight lines go" {
  expect simplified(["A: 5,0 9,0 9,4 9,9 5,8 0,9 0,0"], "0") == ["9,0 9,9 5,8 0,9 0,0"]
}

test "neighbors lose the same vertices, and keep their junctions" {
  expect simplified(["A: 0,0 20,0 21,5 19,9 20,20 0,20", "B: 20,20 19,9 21,5 20,0 40,0 40,20"], "2")
    == ["0,0 20,0 20,20 0,20", "20,20 20,0 40,0 40,20"]
}

test "a junction in the middle of an edge is in both rings afterward" {
  expect simplified(["A: 0,0 20,0 20,20 0,20", "B: 20,5 30,5 20,9 20,7"], "1")
    == ["0,0 20,0 20,5 20,9 20,20 0,20", "20,5 30,5 20,9"]
}

test "an enclave still fills its hole" {
  expect simplified(["A: 0,0 90,0 0,90 / 9,9 15,8 30,9 9,30", "B: 30,9 15,8 9,9 9,30"], "1")
    == ["0,0 90,0 0,90", "9,9 30,9 9,30", "30,9 9,9 9,30"]
}

test "an island that's smaller than the tolerance keeps three wide vertices" {
  expect simplified(["A: 0,0 10,-1 20,0 15,7 10,9 5,7"], "1000") == ["0,0 20,0 10,9"]
}

test "a zigzag goes as a whole, though none of its vertices could go alone" {
  zigzag = "0,0 10,2 20,-2 30,2 40,-2 50,0"
  expect simplified(["A: {zigzag} 25,40", "B: {zigzag} 25,-40"], "2")
    == ["0,0 50,0 25,40", "0,0 50,0 25,-40"]
}

test "a town on each side keeps a zigzag's teeth" {
  zigzag = "0,0 10,2 20,-2 30,2 40,-2 50,0"
  expect simplified(["A: {zigzag} 25,40", "B: {zigzag} 25,-40", "T: 10,1", "U: 40,-1"], "4")
    == ["0,0 10,2 40,-2 50,0 25,40", "0,0 10,2 40,-2 50,0 25,-40"]
}

test "a growing zigzag, which splits unevenly, keeps its teeth and loses the vertices between" {
  teeth = List.filled_by(100, i => (i * 20, i % 2 * (20 + 2 * i)))
  var detailed = "A: 2000,-99 0,-99", expected = "2000,-99 0,-99"
  for i, (x, y) in teeth {
    if teeth.get(i - 1) is some(last) { detailed.add(" {x - 10},{(y + last.1) / 2}") }
    detailed.add(" {x},{y}")
    expected.add(" {x},{y}")
  }

  expect simplified([detailed], "1") == [expected]
}

test "a vertex goes once the vertex in its way has gone" {
  low = "0,0 50,3 100,0 100,-50 0,-50"
  high = "0,2 50,5 100,2 100,50 0,50"
  (first, second) = each((low, high), (high, low))
  expect simplified(["A: {first}", "B: {second}"], "3").sorted()
    == ["0,0 100,0 100,-50 0,-50", "0,2 100,2 100,50 0,50"]
}

test "a map may have no regions" { expect simplified(["T: 1,1"], "1").is_empty() }

test "a river that was a border still is, and keeps its direction" {
  bank = "20,0 26,5 25,7 26,9 20,20"
  expect simplified(["A: {bank} 0,9", "R: ~ 20,40 21,30 20,20 26,9 26,5 20,0"], "0")
    == ["{bank} 0,9", "20,40 21,30 20,20 26,9 26,5 20,0"]
  expect simplified(["A: {bank} 0,9", "R: ~ 20,40 21,30 20,20 26,9 25,7 26,5 20,0"], "3")
    == ["20,0 26,5 20,20 0,9", "20,40 20,20 26,5 20,0"]
}

test "a bridge never moves" {
  expect simplified(["R: ~ 0,0 5,1 9,0 11,1 15,0 20,0", "S: ~ 10,-9 11,-5 10,-2 10,2 10,9"], "99")
    == ["0,0 9,0 11,1 20,0", "10,-9 10,-2 10,2 10,9"]
}

test "a road doesn't cut across the next district's corner" {
  expect simplified(["A: 10,2 0,-20 20,-20", "R: ~ 0,0 5,3 10,4 20,0"], "9")[1] == "0,0 10,4 20,0"
}

test "a closed route isn't flattened, and two routes aren't laid onto one edge" {
  expect simplified(["R: ~ 0,0 9,0 9,9 4,8 0,0"], "99") == ["0,0 9,0 9,9 0,0"]
  expect simplified(["R: ~ 0,0 5,1 9,0", "S: ~ 0,0 5,-1 9,0"], "99") == ["0,0 9,0", "0,0 5,-1 9,0"]
}

test "a route that spirals twice around a town still does" {
  spiral = "R: ~ 2,0 0,3 -4,0 0,-5 6,0 0,7 -8,0 0,-9 10,0"
  expect simplified([spiral], "99") == ["2,0 10,0"]
  expect simplified([spiral, "T: 0,0"], "99")[0].words().count() > 6
}

test "on random maps every rule holds, and each vertex stays for the first true reason" (
  seed: u32,
) {
  set_time_limit(120s)
  map = random_map(seed)
  found = survey.of(map)
  for tolerance in [0, 1, 2, 99] {
    outcome = run(map, found, tolerance_of("{tolerance}"))
    expect_sound(found.lines.rings, outcome.lines.rings, map.towns, tolerance)
    expect audit.find_fault(map, found, outcome.lines, tolerance_of("{tolerance}")) is none

    blocked = outcome.stretches.flat_map(entry => entry.blocked)
    for entry in blocked {
      expect is_right_by_trial(entry, found.lines.rings, outcome.lines.rings, map.towns, tolerance)
    }

    expect (blocked.map(entry => entry.vertex) + model.junctions(outcome.lines.rings)).sorted()
      == Set.of(outcome.lines.rings.flat_map(ring => ring.points)).keys().sorted()
  }
}

fn expect_sound_with_true_reasons(map: Atlas, found: Survey, tolerances: [Int]) {
  before = route_model.split(map)
  for tolerance in tolerances {
    limit = tolerance_of("{tolerance}")
    outcome = run(map, found, limit)
    after = Atlas { ..map, lines: outcome.lines }
    route_model.expect_sound(before, after, tolerance)
    expect audit.find_fault(map, found, after.lines, limit) is none

    for entry in outcome.stretches {
      for blocked in entry.blocked {
        expect is_right_by_geometry(blocked, before, after, tolerance)
        expect entry.stretch.route() == route_at(after, blocked.vertex)
      }
    }

    listed = outcome.stretches.flat_map(entry => entry.blocked.map(blocked => blocked.vertex))
    expect (listed + route_model.junctions(before).keys()).sorted()
      == route_model.vertices(after).sorted()
  }
}

test "with routes every rule holds, and each vertex stays for the first true reason" (seed: u32) {
  set_time_limit(120s)
  map = random_map_with_routes(seed)
  expect_sound_with_true_reasons(map, survey.of(map), [0, 1, 3, 99])
}

test "the same holds if the lines leave out the vertices that they'd have gained" (seed: u32) {
  set_time_limit(120s)
  map = with_stops(random_map_with_routes(seed), seed)
  expect_sound_with_true_reasons(map, survey.of(map, max_gains: 0), [0, 12])
}

test "whatever a shortcut across a crowded bay is said to meet is at the place named" (seed: u32) {
  set_time_limit(120s)
  map = random_bay(seed)
  expect_sound_with_true_reasons(map, survey.of(map), [30])
}

test "lines that wait for each other keep every rule, and no vertex that could go" (seed: u32) {
  set_time_limit(120s)
  map = random_contours(seed)
  expect_sound_with_true_reasons(map, survey.of(map), [if seed % 2 == 0 { 9 } else { 99 }])
}

test "each feature keeps to its own tolerance, and no vertex stays that all could spare" (
  seed: u32,
) {
  set_time_limit(120s)
  var rng = random.new(seed)
  var map = if seed % 4 == 0 { random_map(seed) } else { random_map_with_routes(seed) }
  (found, before) = (survey.of(map), route_model.split(map))
  for general in [0, 2, 99] {
    limits = give_tolerances(edit map, edit rng, general)
    typed = tolerance_of("{general}")
    outcome = run(map, found, typed)
    after = Atlas { ..map, lines: outcome.lines }
    expect route_model.is_within_limits(before, after, limits)
    route_model.expect_sound(before, after, 99)
    expect audit.find_fault(map, found, after.lines, typed) is none

    blocked = outcome.stretches.flat_map(entry => entry.blocked)
    for entry in blocked {
      limit = route_model.limit_at(after, limits, entry.vertex)
      expect is_right_by_geometry(entry, before, after, limit)
    }

    expect (blocked.map(entry => entry.vertex) + route_model.junctions(before).keys()).sorted()
      == route_model.vertices(after).sorted()
  }
}

fn simplified_elsewhere(map: Atlas, tolerance: Int, move: fn(Point) -> Point) -> Atlas {
  far_map = moved(map, move)
  (found, limit) = (survey.of(far_map), tolerance_of("{tolerance}"))
  outcome = run(far_map, found, limit)
  expect audit.find_fault(far_map, found, outcome.lines, limit) is none
  Atlas { ..far_map, lines: outcome.lines }
}

// A random map's coordinates are well within -64 to 64.
fn magnified(point: Point) -> Point { Point { x: point.x * (1 << 57), y: point.y * (1 << 57) } }

test "a map that's magnified to fill 64 bits is simplified in the same way" (seed: u32) {
  set_time_limit(120s)
  map = random_map(seed)
  small = simplified_elsewhere(map, 2, point => point)
  expect simplified_elsewhere(map, 2 << 57, magnified) == moved(small, magnified)
}

// A random map with routes is within -256 to 256.
fn magnified_less(point: Point) -> Point {
  Point { x: point.x * (1 << 55), y: point.y * (1 << 55) }
}

test "a map with routes that's magnified is simplified in the same way" (seed: u32) {
  set_time_limit(120s)
  map = random_map_with_routes(seed)
  small = simplified_elsewhere(map, 3, point => point)
  expect simplified_elsewhere(map, 3 << 55, magnified_less) == moved(small, magnified_less)
}

// Keeps areas and sides, but makes every line so nearly parallel that floats couldn't tell them
// apart.
fn sheared(p: Point) -> Point {
  x = p.x + p.y * (1 << 54)
  Point { x, y: x + p.y }
}

fn unsheared(p: Point) -> Point { Point { x: p.x - (p.y - p.x) * (1 << 54), y: p.y - p.x } }

test "the rules hold on a map whose lines are all nearly parallel" (seed: u32) {
  set_time_limit(120s)
  map = random_map(seed)
  after = moved(simplified_elsewhere(map, Int.max_value(), sheared), unsheared)
  expect_sound(survey.of(map).lines.rings, after.lines.rings, map.towns, 999)
}

test "the rules hold for routes that are all nearly parallel" (seed: u32) {
  set_time_limit(120s)
  map = random_map_with_routes(seed)
  after = moved(simplified_elsewhere(map, Int.max_value(), sheared), unsheared)
  route_model.expect_sound(route_model.split(map), after, 999)
}

test "a coarse region stays detailed only where a finer neighbor or river runs along it" {
  moor = "A @ 9: 0,0 50,3 100,0 78,40 50,80"
  expect simplified([moor, "B @ 2: 0,0 50,3 100,0 50,-80"], "5")
    == ["0,0 50,3 100,0 50,80", "0,0 50,3 100,0 50,-80"]
  expect simplified([moor, "R: ~ 0,0 50,3 100,0"], "2")
    == ["0,0 50,3 100,0 50,80", "0,0 50,3 100,0"]
  expect simplified([moor, "R @ 3: ~ 0,0 50,3 100,0"], "0") == ["0,0 100,0 50,80", "0,0 100,0"]
}
