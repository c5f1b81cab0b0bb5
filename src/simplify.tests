import random
import ./atlas { Town }
import ./audit
import ./model { expect_sound }
import ./random_maps {
  give_tolerances, moved, random_bay, random_contours, random_map, random_map_with_routes,
  with_stops,
}
import ./route_model
import ./samples { map_of, spelled, tolerance_of }

fn simplified(features: [Str], tolerance: Str) -> List<Text> {
  map = map_of(features)
  outcome = run(map, survey.of(map), tolerance_of(tolerance))
  outcome.lines.rings.map(ring => spelled(ring.points))
    + outcome.lines.parts.map(p => spelled(p.points))
}

test "with no tolerance, only the vertices on straight lines go" {
  expect simplified(["A: 5,0 9,0 9,4 9,9 5,8 0,9 0,0"], "0") == ["9,0 9,9 5,8 0,9 0,0"]
}

test "neighbors lose the same vertices, and keep their junctions" {
  expect simplified(["A: 0,0 20,0 21,5 19,9 20,20 0,20", "B: 20,20 19,9 21,5 20,0 40,0 40,20"], "2")
    == ["0,0 20,0 20,20 0,20", "20,20 20,0 40,0 40,20"]
}

test "a junction in the middle of an edge is in both rings afterward" {
  expect simplified(["A: 0,0 20,0 20,20 0,20", "B: 20,5 30,5 20,9 20,7"], "1")
    == ["0,0 20,0 20,5 20,9 20,20 0,20", "20,5 30,5 20,9"]
}

test "an enclave still fills its hole" {
  expect simplified(["A: 0,0 90,0 0,90 / 9,9 15,8 30,9 9,30", "B: 30,9 15,8 9,9 9,30"], "1")
    == ["0,0 90,0 0,90", "9,9 30,9 9,30", "30,9 9,9 9,30"]
}

test "an island that's smaller than the tolerance keeps three wide vertices" {
  expect simplified(["A: 0,0 10,-1 20,0 15,7 10,9 5,7"], "1000") == ["0,0 20,0 10,9"]
}

test "a zigzag goes as a whole, though none of its vertices could go alone" {
  zigzag = "0,0 10,2 20,-2 30,2 40,-2 50,0"
  expect simplified(["A: {zigzag} 25,40", "B: {zigzag} 25,-40"], "2")
    == ["0,0 50,0 25,40", "0,0 50,0 25,-40"]
}

test "a town on each side keeps a zigzag's teeth" {
  zigzag = "0,0 10,2 20,-2 30,2 40,-2 50,0"
  expect simplified(["A: {zigzag} 25,40", "B: {zigzag} 25,-40", "T: 10,1", "U: 40,-1"], "4")
    == ["0,0 10,2 40,-2 50,0 25,40", "0,0 10,2 40,-2 50,0 25,-40"]
}

test "a growing zigzag, which splits unevenly, keeps its teeth and loses the vertices between" {
  teeth = List.filled_by(100, i => (i * 20, i % 2 * (20 + 2 * i)))
  var detailed = "A: 2000,-99 0,-99", expected = "2000,-99 0,-99"
  for i, (x, y) in teeth {
    if teeth.get(i - 1) is some(last) { detailed.add(" {x - 10},{(y + last.1) / 2}") }
    detailed.add(" {x},{y}")
    expected.add(" {x},{y}")
  }

  expect simplified([detailed], "1") == [expected]
}

test "a vertex goes once the vertex in its way has gone" {
  low = "0,0 50,3 100,0 100,-50 0,-50"
  high = "0,2 50,5 100,2 100,50 0,50"
  (first, second) = each((low, high), (high, low))
  expect simplified(["A: {first}", "B: {second}"], "3").sorted()
    == ["0,0 100,0 100,-50 0,-50", "0,2 100,2 100,50 0,50"]
}

test "a map may have no regions" { expect simplified(["T: 1,1"], "1").is_empty() }

test "a river that was a border still is, and keeps its direction" {
  bank = "20,0 26,5 25,7 26,9 20,20"
  expect simplified(["A: {bank} 0,9", "R: ~ 20,40 21,30 20,20 26,9 26,5 20,0"], "0")
    == ["{bank} 0,9", "20,40 21,30 20,20 26,9 26,5 20,0"]
  expect simplified(["A: {bank} 0,9", "R: ~ 20,40 21,30 20,20 26,9 25,7 26,5 20,0"], "3")
    == ["20,0 26,5 20,20 0,9", "20,40 20,20 26,5 20,0"]
}

test "a bridge never moves" {
  expect simplified(["R: ~ 0,0 5,1 9,0 11,1 15,0 20,0", "S: ~ 10,-9 11,-5 10,-2 10,2 10,9"], "99")
    == ["0,0 9,0 11,1 20,0", "10,-9 10,-2 10,2 10,9"]
}

test "a road doesn't cut across the next district's corner" {
  expect simplified(["A: 10,2 0,-20 20,-20", "R: ~ 0,0 5,3 10,4 20,0"], "9")[1] == "0,0 10,4 20,0"
}

test "a closed route isn't flattened, and two routes aren't laid onto one edge" {
  expect simplified(["R: ~ 0,0 9,0 9,9 4,8 0,0"], "99") == ["0,0 9,0 9,9 0,0"]
  expect simplified(["R: ~ 0,0 5,1 9,0", "S: ~ 0,0 5,-1 9,0"], "99") == ["0,0 9,0", "0,0 5,-1 9,0"]
}

test "a route that spirals twice around a town still does" {
  spiral = "R: ~ 2,0 0,3 -4,0 0,-5 6,0 0,7 -8,0 0,-9 10,0"
  expect simplified([spiral], "99") == ["2,0 10,0"]
  expect simplified([spiral, "T: 0,0"], "99")[0].words().count() > 6
}

// Returns the position of a ring that has the vertex, and the edge that would replace it there.
fn edge_past(rings: [Ring], vertex: Point) -> (Size, model.Segment) {
  for i, ring in rings {
    if ring.points.find(vertex) is some(at) {
      return (i, (ring.vertex(at - 1), ring.vertex(at + 1)))
    }
  }

  panic("a vertex was reported that isn't on the new map")
}

fn edges_both_ways(rings: [Ring]) -> List<model.Segment> {
  rings.flat_map(model.edges).flat_map(((a, b)) => [(a, b), (b, a)].map(e => e))
}

// Removes the vertex anyway, to see whether the harm that the reason names comes about.
fn is_true(blocked: Blocked, before: [Ring], after: [Ring], towns: [Town], tolerance: Int) -> Bool {
  (i, edge) = edge_past(after, blocked.vertex)
  edges = edges_both_ways(after)
  match blocked.reason {
    :too_far(point) =>
      model.replaced_by(before[i], edge).has(point) and not model.is_within(edge, point, tolerance)
    :collapses => edges.has(edge)
    :touches(point) => point != blocked.vertex
      and point != edge.0
      and point != edge.1
      and edges.any(other => other.0 == point)
      and model.is_on(edge, point)
    :crosses(from, to) => edges.has((from, to)) and model.cross(edge, (from, to))
    :jumps_over_border(point) => not edges.any(other => model.cross(edge, other))
      and edges.any(other => other.0 == point)
      and model.is_in_triangle(edge.0, blocked.vertex, edge.1, point)
      and is_spoiled_without(after, blocked.vertex)
    :jumps_over_route(_, _) => false  // These maps have no routes.
    :moves_town(town, _) => {
      point = towns[town].point
      model.place(without(after, blocked.vertex), point) != model.place(after, point)
    }
  }
}

fn without(rings: [Ring], vertex: Point) -> List<Ring> {
  rings.map(ring => Ring { ..ring, points: ring.points.filter(point => point != vertex) })
}

fn is_spoiled_without(rings: [Ring], vertex: Point) -> Bool {
  forced = without(rings, vertex)
  forced.map(model.is_counterclockwise) != rings.map(model.is_counterclockwise)
    or not model.is_valid(forced)
}

// Removes the vertex anyway, to see that it does no harm that comes before the reason in the order
// of tolerance, collapse, line and town.
fn is_first(blocked: Blocked, before: [Ring], after: [Ring], tolerance: Int) -> Bool {
  (i, edge) = edge_past(after, blocked.vertex)
  strays = model.replaced_by(before[i], edge).any(p => not model.is_within(edge, p, tolerance))
  collapses = edges_both_ways(after).has(edge)
  match blocked.reason {
    :too_far(_) => true
    :collapses => not strays
    :touches(_) | :crosses(_, _) | :jumps_over_border(_) | :jumps_over_route(_, _) =>
      not strays and not collapses
    :moves_town(_, _) => not strays
      and not collapses
      and not is_spoiled_without(after, blocked.vertex)
      and model.junctions(without(after, blocked.vertex)) == model.junctions(after)
  }
}

test "on random maps every rule holds, and each vertex stays for the first true reason" (
  seed: u32,
) {
  set_time_limit(120s)
  map = random_map(seed)
  found = survey.of(map)
  for tolerance in [0, 1, 2, 99] {
    outcome = run(map, found, tolerance_of("{tolerance}"))
    expect_sound(found.lines.rings, outcome.lines.rings, map.towns, tolerance)
    expect audit.find_fault(map, found, outcome.lines, tolerance_of("{tolerance}")) is none

    blocked = outcome.stretches.flat_map(entry => entry.blocked)
    for entry in blocked {
      expect is_true(entry, found.lines.rings, outcome.lines.rings, map.towns, tolerance)
      expect is_first(entry, found.lines.rings, outcome.lines.rings, tolerance)
    }

    expect (blocked.map(entry => entry.vertex) + model.junctions(outcome.lines.rings)).sorted()
      == Set.of(outcome.lines.rings.flat_map(ring => ring.points)).keys().sorted()
  }
}

// Returns the first route in the file that has the vertex, or none if a ring has it.
fn route_at(map: Atlas, vertex: Point) -> Size? {
  if map.lines.rings.any(ring => ring.points.has(vertex)) { return none }
  map.lines.parts.first_where(part => part.points.has(vertex))?.route
}

// Works out all the harm that removing the vertex would do, on a map with routes.
fn is_first_true_reason(blocked: Blocked, before: Atlas, after: Atlas, tolerance: Int) -> Bool {
  (vertex, lines) = (blocked.vertex, route_model.paths(after))
  i = lines.find_where(line => line.has(vertex)) else return false
  paths = route_model.replaced(route_model.paths(before)[i], lines[i])
  at = paths.find_where(path => path.last() == vertex) else return false
  original = paths[at] + paths[(at + 1) % paths.size]
  (a, b) = (original[0], original[original.size - 1])
  edges = lines.flat_map(line => route_model.edges(line) + route_model.edges(line.reversed()))

  strays = original.filter(p => not model.is_within((a, b), p, tolerance))
  if not strays.is_empty() { return blocked.reason is :too_far(p) and strays.has(p) }
  if edges.has((a, b)) { return blocked.reason == :collapses }

  crossed = edges.filter(edge => model.cross((a, b), edge))
  others = route_model.vertices(after).filter(p => p != a and p != vertex and p != b)
  touched = others.filter(p => model.is_on((a, b), p))
  jumped = others.filter(p => crossed.is_empty() and model.is_in_triangle(a, vertex, b, p))
  match blocked.reason {
    :too_far(_) | :collapses => false
    :touches(p) => touched.has(p)
    :crosses(from, to) => crossed.has((from, to))
    :jumps_over_border(p) => jumped.has(p) and route_at(after, p) is none
    :jumps_over_route(route, p) => jumped.has(p)
      and route_at(after, p) == route
      and jumped.all(other => route_at(after, other) is some(named) and route <= named)
    :moves_town(town, effect) => {
      p = after.towns[town].point
      crossed.is_empty()
        and touched.is_empty()
        and jumped.is_empty()
        and not route_model.is_spared([a, vertex, b], p)
        and (effect == :hit) == model.is_on((a, b), p)
        and (effect == :passed_over) == model.is_in_triangle(a, vertex, b, p)
    }
  }
}

fn expect_sound_with_true_reasons(map: Atlas, found: Survey, tolerances: [Int]) {
  before = route_model.split(map)
  for tolerance in tolerances {
    limit = tolerance_of("{tolerance}")
    outcome = run(map, found, limit)
    after = Atlas { ..map, lines: outcome.lines }
    route_model.expect_sound(before, after, tolerance)
    expect audit.find_fault(map, found, after.lines, limit) is none

    for entry in outcome.stretches {
      for blocked in entry.blocked {
        expect is_first_true_reason(blocked, before, after, tolerance)
        expect entry.stretch.route() == route_at(after, blocked.vertex)
      }
    }

    listed = outcome.stretches.flat_map(entry => entry.blocked.map(blocked => blocked.vertex))
    expect (listed + route_model.junctions(before).keys()).sorted()
      == route_model.vertices(after).sorted()
  }
}

test "with routes every rule holds, and each vertex stays for the first true reason" (seed: u32) {
  set_time_limit(120s)
  map = random_map_with_routes(seed)
  expect_sound_with_true_reasons(map, survey.of(map), [0, 1, 3, 99])
}

test "the same holds if the lines leave out the vertices that they'd have gained" (seed: u32) {
  set_time_limit(120s)
  map = with_stops(random_map_with_routes(seed), seed)
  expect_sound_with_true_reasons(map, survey.of(map, max_gains: 0), [0, 12])
}

test "whatever a shortcut across a crowded bay is said to meet is at the place named" (seed: u32) {
  set_time_limit(120s)
  map = random_bay(seed)
  expect_sound_with_true_reasons(map, survey.of(map), [30])
}

test "lines that wait for each other keep every rule, and no vertex that could go" (seed: u32) {
  set_time_limit(120s)
  map = random_contours(seed)
  expect_sound_with_true_reasons(map, survey.of(map), [if seed % 2 == 0 { 9 } else { 99 }])
}

test "each feature keeps to its own tolerance, and no vertex stays that all could spare" (
  seed: u32,
) {
  set_time_limit(120s)
  var rng = random.new(seed)
  var map = if seed % 4 == 0 { random_map(seed) } else { random_map_with_routes(seed) }
  (found, before) = (survey.of(map), route_model.split(map))
  for general in [0, 2, 99] {
    limits = give_tolerances(edit map, edit rng, general)
    typed = tolerance_of("{general}")
    outcome = run(map, found, typed)
    after = Atlas { ..map, lines: outcome.lines }
    expect route_model.is_within_limits(before, after, limits)
    route_model.expect_sound(before, after, 99)
    expect audit.find_fault(map, found, after.lines, typed) is none

    blocked = outcome.stretches.flat_map(entry => entry.blocked)
    for entry in blocked {
      limit = route_model.limit_at(after, limits, entry.vertex)
      expect is_first_true_reason(entry, before, after, limit)
    }

    expect (blocked.map(entry => entry.vertex) + route_model.junctions(before).keys()).sorted()
      == route_model.vertices(after).sorted()
  }
}

fn simplified_elsewhere(map: Atlas, tolerance: Int, move: fn(Point) -> Point) -> Atlas {
  far_map = moved(map, move)
  (found, limit) = (survey.of(far_map), tolerance_of("{tolerance}"))
  outcome = run(far_map, found, limit)
  expect audit.find_fault(far_map, found, outcome.lines, limit) is none
  Atlas { ..far_map, lines: outcome.lines }
}

// A random map's coordinates are well within -64 to 64.
fn magnified(point: Point) -> Point { Point { x: point.x * (1 << 57), y: point.y * (1 << 57) } }

test "a map that's magnified to fill 64 bits is simplified in the same way" (seed: u32) {
  set_time_limit(120s)
  map = random_map(seed)
  small = simplified_elsewhere(map, 2, point => point)
  expect simplified_elsewhere(map, 2 << 57, magnified) == moved(small, magnified)
}

// A random map with routes is within -256 to 256.
fn magnified_less(point: Point) -> Point {
  Point { x: point.x * (1 << 55), y: point.y * (1 << 55) }
}

test "a map with routes that's magnified is simplified in the same way" (seed: u32) {
  set_time_limit(120s)
  map = random_map_with_routes(seed)
  small = simplified_elsewhere(map, 3, point => point)
  expect simplified_elsewhere(map, 3 << 55, magnified_less) == moved(small, magnified_less)
}

// Keeps areas and sides, but makes every line so nearly parallel that floats couldn't tell them
// apart.
fn sheared(p: Point) -> Point {
  x = p.x + p.y * (1 << 54)
  Point { x, y: x + p.y }
}

fn unsheared(p: Point) -> Point { Point { x: p.x - (p.y - p.x) * (1 << 54), y: p.y - p.x } }

test "the rules hold on a map whose lines are all nearly parallel" (seed: u32) {
  set_time_limit(120s)
  map = random_map(seed)
  after = moved(simplified_elsewhere(map, Int.max_value(), sheared), unsheared)
  expect_sound(survey.of(map).lines.rings, after.lines.rings, map.towns, 999)
}

test "the rules hold for routes that are all nearly parallel" (seed: u32) {
  set_time_limit(120s)
  map = random_map_with_routes(seed)
  after = moved(simplified_elsewhere(map, Int.max_value(), sheared), unsheared)
  route_model.expect_sound(route_model.split(map), after, 999)
}

test "a coarse region stays detailed only where a finer neighbor or river runs along it" {
  moor = "A @ 9: 0,0 50,3 100,0 78,40 50,80"
  expect simplified([moor, "B @ 2: 0,0 50,3 100,0 50,-80"], "5")
    == ["0,0 50,3 100,0 50,80", "0,0 50,3 100,0 50,-80"]
  expect simplified([moor, "R: ~ 0,0 50,3 100,0"], "2")
    == ["0,0 50,3 100,0 50,80", "0,0 50,3 100,0"]
  expect simplified([moor, "R @ 3: ~ 0,0 50,3 100,0"], "0") == ["0,0 100,0 50,80", "0,0 100,0"]
}
