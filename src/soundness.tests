// Simplifies random maps, and has the plain models judge each result and each reason.
import random
import ./atlas { Atlas }
import ./audit
import ./geometry { Point }
import ./model { expect_sound }
import ./random_maps {
  give_tolerances, moved, random_bay, random_contours, random_map, random_map_with_routes,
  with_stops,
}
import ./reason_model { is_right_by_geometry, is_right_by_trial, route_at }
import ./route_model
import ./samples { tolerance_of }
import ./simplify
import ./survey { Survey }

test "on random maps every rule holds, and each vertex stays for the first true reason" (
  seed: u32,
) {
  set_time_limit(120s)
  map = random_map(seed)
  found = survey.of(map)
  for tolerance in [0, 1, 2, 99] {
    outcome = simplify.run(map, found, tolerance_of("{tolerance}"))
    expect_sound(found.lines.rings, outcome.lines.rings, map.towns, tolerance)
    expect audit.find_fault(map, found, outcome.lines, tolerance_of("{tolerance}")) is none

    blocked = outcome.stretches.flat_map(entry => entry.blocked)
    for entry in blocked {
      expect is_right_by_trial(entry, found.lines.rings, outcome.lines.rings, map.towns, tolerance)
    }

    expect (blocked.map(entry => entry.vertex) + model.junctions(outcome.lines.rings)).sorted()
      == Set.of(outcome.lines.rings.flat_map(ring => ring.points)).keys().sorted()
  }
}

// `limits` has how far each ring may stray, followed by each part of a route.
fn expect_sound_with_true_reasons(map: Atlas, found: Survey, general: Int, limits: [Int]) {
  typed = tolerance_of("{general}")
  outcome = simplify.run(map, found, typed)
  (before, after) = (route_model.split(map), Atlas { ..map, lines: outcome.lines })
  expect route_model.is_within_limits(before, after, limits)
  route_model.expect_sound(before, after, limits.max() else general)
  expect audit.find_fault(map, found, after.lines, typed) is none

  for entry in outcome.stretches {
    for blocked in entry.blocked {
      limit = route_model.limit_at(after, limits, blocked.vertex)
      expect is_right_by_geometry(blocked, before, after, limit)
      expect entry.stretch.route() == route_at(after, blocked.vertex)
    }
  }

  listed = outcome.stretches.flat_map(entry => entry.blocked.map(blocked => blocked.vertex))
  expect (listed + route_model.junctions(before).keys()).sorted()
    == route_model.vertices(after).sorted()
}

// For a map whose features have no tolerances of their own.
fn expect_sound_at_each(map: Atlas, found: Survey, tolerances: [Int]) {
  for general in tolerances {
    expect_sound_with_true_reasons(map, found, general, route_model.paths(map).map(_ => general))
  }
}

test "with routes every rule holds, and each vertex stays for the first true reason" (seed: u32) {
  set_time_limit(120s)
  map = random_map_with_routes(seed)
  expect_sound_at_each(map, survey.of(map), [0, 1, 3, 99])
}

test "the same holds if the lines leave out the vertices that they'd have gained" (seed: u32) {
  set_time_limit(120s)
  map = with_stops(random_map_with_routes(seed), seed)
  expect_sound_at_each(map, survey.of(map, max_gains: 0), [0, 12])
}

test "whatever a shortcut across a crowded bay is said to meet is at the place named" (seed: u32) {
  set_time_limit(120s)
  map = random_bay(seed)
  expect_sound_at_each(map, survey.of(map), [30])
}

test "lines that wait for each other keep every rule, and no vertex that could go" (seed: u32) {
  set_time_limit(120s)
  map = random_contours(seed)
  expect_sound_at_each(map, survey.of(map), [if seed % 2 == 0 { 9 } else { 99 }])
}

test "each feature keeps to its own tolerance, and no vertex stays that all could spare" (
  seed: u32,
) {
  set_time_limit(120s)
  var rng = random.new(seed)
  var map = if seed % 4 == 0 { random_map(seed) } else { random_map_with_routes(seed) }
  found = survey.of(map)
  for general in [0, 2, 99] {
    limits = give_tolerances(edit map, edit rng, general)
    expect_sound_with_true_reasons(map, found, general, limits)
  }
}

fn simplified_elsewhere(map: Atlas, tolerance: Int, move: fn(Point) -> Point) -> Atlas {
  far_map = moved(map, move)
  (found, limit) = (survey.of(far_map), tolerance_of("{tolerance}"))
  outcome = simplify.run(far_map, found, limit)
  expect audit.find_fault(far_map, found, outcome.lines, limit) is none
  Atlas { ..far_map, lines: outcome.lines }
}

// A random map's coordinates are well within -64 to 64.
fn magnified(point: Point) -> Point { Point { x: point.x * (1 << 57), y: point.y * (1 << 57) } }

test "a map that's magnified to fill 64 bits is simplified in the same way" (seed: u32) {
  set_time_limit(120s)
  map = random_map(seed)
  small = simplified_elsewhere(map, 2, point => point)
  expect simplified_elsewhere(map, 2 << 57, magnified) == moved(small, magnified)
}

// A random map with routes is within -256 to 256.
fn magnified_less(point: Point) -> Point {
  Point { x: point.x * (1 << 55), y: point.y * (1 << 55) }
}

test "a map with routes that's magnified is simplified in the same way" (seed: u32) {
  set_time_limit(120s)
  map = random_map_with_routes(seed)
  small = simplified_elsewhere(map, 3, point => point)
  expect simplified_elsewhere(map, 3 << 55, magnified_less) == moved(small, magnified_less)
}

// Keeps areas and sides, but makes every line so nearly parallel that floats couldn't tell them
// apart.
fn sheared(p: Point) -> Point {
  x = p.x + p.y * (1 << 54)
  Point { x, y: x + p.y }
}

fn unsheared(p: Point) -> Point { Point { x: p.x - (p.y - p.x) * (1 << 54), y: p.y - p.x } }

test "the rules hold on a map whose lines are all nearly parallel" (seed: u32) {
  set_time_limit(120s)
  map = random_map(seed)
  after = moved(simplified_elsewhere(map, Int.max_value(), sheared), unsheared)
  expect_sound(survey.of(map).lines.rings, after.lines.rings, map.towns, 999)
}

test "the rules hold for routes that are all nearly parallel" (seed: u32) {
  set_time_limit(120s)
  map = random_map_with_routes(seed)
  after = moved(simplified_elsewhere(map, Int.max_value(), sheared), unsheared)
  route_model.expect_sound(route_model.split(map), after, 999)
}
