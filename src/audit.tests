import random
import ./atlas { Outline, Polyline }
import ./model
import ./random_maps { give_tolerances, random_map, random_map_with_routes, with_stops }
import ./route_model
import ./samples { map_of, points_of, tolerance_of }
import ./simplify

const north = "A: 0,0 10,2 20,0 10,30"
const south = "B: 0,0 10,2 20,0 10,-30"
const straight_north = "A: 0,0 20,0 10,30"
const straight_south = "B: 0,0 20,0 10,-30"

fn fault_of(old_features: [Str], new_features: [Str], tolerance: Str = "2") -> Fault? {
  (map, after) = (map_of(old_features), map_of(new_features))
  find_fault(map, survey.of(map), after.lines, tolerance_of(tolerance))
}

test "a sound simplification passes" {
  expect fault_of([north, south, "T: 10,3"], [straight_north, straight_south]) is none
  expect fault_of(["A: 10,2 20,0 10,30 0,0"], ["A: 20,0 10,30 0,0"]) is none
}

test "a ring that strays, gains a vertex, turns around or vanishes is caught" {
  expect fault_of([north], [straight_north], "1.9") == :strayed
  expect fault_of([north], [each("A: 0,0 10,1 20,0 10,30", "A: 0,0 10,30 20,0")], "99") == :strayed
  expect fault_of([north, south], [north]) == :strayed
}

test "an overlap, a gap and a new touch are caught" {
  expect fault_of([north, south], [straight_north, south]) == :invalid
  expect fault_of([north, south], [north, straight_south]) == :stretches_changed
  island = "C: 10,0 12,-5 8,-5"
  expect fault_of([north, island], [straight_north, island]) == :junctions_changed
}

test "a lake that closes between two neighbors is caught" {
  expect fault_of([north, straight_south], [straight_north, straight_south]) == :stretches_changed
}

test "a town that changes its place is caught" {
  town = each("T: 10,1", "T: 10,0", "T: 5,1")
  expect fault_of([north, south, town], [straight_north, straight_south]) == :town_moved
}

// Leaves the sweep out, as if it had a slip that hid the fault.
fn fault_without_sweep(old_features: [Str], new_features: [Str], tolerance: Str = "2") -> Fault? {
  (map, after) = (map_of(old_features), map_of(new_features))
  towns = map.towns.map(town => town.point)
  tolerances = map.tolerances(tolerance_of(tolerance))
  fault_in_thinning(map.lines, after.lines, vertices_of(after.lines), towns, tolerances)
}

test "a vertex that only one neighbor loses is caught without the sweep" {
  expect fault_without_sweep([north, south], [straight_north, straight_south]) is none
  expect fault_without_sweep([north, south], [north, straight_south]) == :strayed
}

test "a vertex is measured from the edge that replaced it, even if another edge is nearer" {
  hook = "A: 0,0 10,9 20,0 20,10 0,10"
  expect fault_of([hook], ["A: 0,0 20,0 20,10 0,10"], "8") == :strayed
  expect fault_of([hook], ["A: 0,0 20,0 20,10 0,10"], "9") is none
}

test "a town or an island that a border passes, hits or leaves is caught without the sweep" {
  town = each("T: 10,1", "T: 10,0", "T: 5,1")
  expect fault_without_sweep([north, town], [straight_north]) == :passed_a_landmark
  island = each("C: 10,0 12,-5 8,-5", "C: 10,1 12,-5 8,-5", "C: 9,1 11,1 10,-5")
  expect fault_without_sweep([north, island], [straight_north, island]) == :passed_a_landmark
}

test "a junction that all of its rings lose is caught without the sweep" {
  tip = "B: 10,2 20,4 10,-30 0,4"
  expect fault_without_sweep(
    ["A: 0,5 10,2 20,5 10,30", tip],
    ["A: 0,5 20,5 10,30", "B: 20,4 10,-30 0,4"],
    "3",
  ) == :junctions_changed
}

test "a survey that bends an edge or loses a corner is caught" {
  map = map_of(["A: 0,0 20,0 20,20 0,20"])
  (ring, fault) = each(
    ("0,0 5,0 9,0 20,0 20,20 0,20", none),
    ("0,0 9,1 20,0 20,20 0,20", some(Fault.strayed)),
    ("0,0 20,0 20,20", some(Fault.strayed)),
  )

  wrong = survey.of(map_of(["A: {ring}"]))
  expect find_fault(map, wrong, wrong.lines, tolerance_of("99")) == fault
}

test "a ring that moves to another region is caught" {
  expect fault_of(
    [north, "B: 50,0 60,0 50,9 + 70,0 80,0 70,9"],
    ["{north} + 50,0 60,0 50,9", "B: 70,0 80,0 70,9"],
  ) == :strayed
}

const road = "R: ~ 0,0 10,2 20,0"
const straight_road = "R: ~ 0,0 20,0"

test "a route that strays, turns around, loses an end or vanishes is caught without the sweep" {
  expect fault_without_sweep([road], [straight_road]) is none
  expect fault_without_sweep([road], [straight_road], "1.9") == :route_changed
  wrong = each("R: ~ 20,0 0,0", "R: ~ 0,0 10,2", "R: ~ 10,2 20,0", "R: ~ 0,0 10,1 20,0", "T: 9,9")
  expect fault_without_sweep([road], [wrong], "99") == :route_changed
}

test "a town or a line that a route passes, hits or leaves is caught without the sweep" {
  other = each("T: 10,1", "T: 10,0", "T: 5,1", "C: 9,1 11,1 10,-5", "S: ~ 10,1 10,-5")
  expect fault_without_sweep([road, other], [straight_road, other]) == :route_changed
}

test "a border that leaves its river or passes a route is caught without the sweep" {
  expect fault_without_sweep([north, road], [straight_north, straight_road]) is none
  expect fault_without_sweep([north, road], [north, straight_road]) == :route_changed
  expect fault_without_sweep([north, road], [straight_north, road]) == :strayed
  track = "S: ~ 0,0 10,1"
  expect fault_without_sweep([north, track], [straight_north, track]) == :passed_a_landmark
}

test "a fork or a turn that a route loses is caught without the sweep" {
  expect fault_without_sweep([road, "S: ~ 0,0 10,2 20,4"], [straight_road, "S: ~ 0,0 20,4"], "9")
    == :junctions_changed
  expect fault_without_sweep(["R: ~ 0,0 9,0 11,1 9,0 20,0"], [straight_road]) == :junctions_changed
}

test "a bridge that moves and two routes on one edge are caught" {
  river = "S: ~ 4,-9 4,9"
  expect fault_of([road, river], [straight_road, river]) == :junctions_changed
  expect fault_of(["R: ~ 0,0 10,2 20,0 ~ 0,0 20,0"], ["R: ~ 0,0 20,0 ~ 0,0 20,0"])
    == :stretches_changed
}

test "a survey that bends a route is caught" {
  wrong = survey.of(map_of([road]))
  expect find_fault(map_of([straight_road]), wrong, wrong.lines, tolerance_of("99"))
    == :route_changed
}

test "a survey may only leave out a vertex that every line loses, and runs straight through" {
  map = map_of(["A: 0,0 5,0 20,0 10,2", "R: ~ 0,0 5,0 20,0 30,5 40,0"])
  (left_out, ring, route, fault) = each(
    ("5,0", "0,0 20,0 10,2", "0,0 20,0 30,5 40,0", none),
    ("5,0", "0,0 20,0 10,2", "0,0 5,0 20,0 30,5 40,0", some(Fault.route_changed)),
    ("5,0", "0,0 5,0 20,0 10,2", "0,0 20,0 30,5 40,0", some(Fault.strayed)),
    ("5,0", "0,0 20,0 10,2", "0,0 20,0 40,0", some(Fault.route_changed)),
    ("5,0 30,5", "0,0 20,0 10,2", "0,0 20,0 40,0", some(Fault.route_changed)),
    ("20,0", "0,0 5,0 10,2", "0,0 5,0 30,5 40,0", some(Fault.strayed)),
  )

  lines = map_of(["A: {ring}", "R: ~ {route}"]).lines
  found = Survey { ..survey.of(map), lines, left_out: Set.of(points_of(left_out)) }
  expect fault_in_split(map.lines, found, Landmarks.new([])) == fault
}

// Returns what the proved check makes of a survey that takes these vertices out of every line.
fn fault_in_leaving_out(input: Lines, left_out: [Point]) -> Fault? {
  lines = bare_lines(input, Set.of(left_out)) else return :strayed
  found = Survey { lines, left_out: Set.of(left_out), junctions: Set(), places: [] }
  fault_in_split(input, found, Landmarks.new([]))
}

test "a survey may not leave out a vertex where lines part ways" {
  other = each("S: ~ 5,0 5,5 5,10", "S: ~ 9,9 5,5 0,0", "A: 5,0 5,5 5,10 20,20")
  expect fault_in_leaving_out(map_of(["R: ~ 0,5 5,5 10,5", other]).lines, points_of("5,5"))
    == :junctions_changed
  expect fault_in_leaving_out(map_of(["R: ~ 0,5 5,5 10,5 5,10 5,5 5,0"]).lines, points_of("5,5"))
    == :junctions_changed
}

test "a survey may not leave out a vertex where a route turns straight back" {
  route = each("R: ~ 0,0 5,0 10,0 5,0 10,0 20,0", "R: ~ 0,0 10,0 5,0 20,0")
  expect fault_in_leaving_out(map_of([route]).lines, points_of("5,0 10,0")) == :junctions_changed
}

test "lines that run together may leave out a vertex, whichever others they list" {
  routes = map_of(["R: ~ 0,0 1,1 5,5 6,6 9,9", "S: ~ 20,20 5,5 3,3 0,0", "U: ~ 0,0 9,9"]).lines
  expect fault_in_leaving_out(routes, points_of("1,1 3,3 5,5 6,6")) is none
}

test "a vertex may be left out just if all its lines run straight on together" (seed: u32) {
  set_time_limit(120s)
  map = route_model.split(with_stops(random_map_with_routes(seed), seed))
  edges = route_model.paths(map).flat_map(route_model.edges)
  turns = route_model.ends_and_turns(map)
  for vertex in route_model.vertices(map) {
    joined = Set.of(edges.filter_map(((a, b)) => {
      if a == vertex { b } else if b == vertex { a } else { none }
    }))

    is_plain = joined.keys() is [a, b] and model.is_on((a, b), vertex) and not turns.has(vertex)
    expect (fault_in_leaving_out(map.lines, [vertex]) is none) == is_plain
  }
}

test "each line is held to its own tolerance, even on a stretch that it shares" {
  (a, b, r, fault) = each(
    (" @ 2", " @ 2", " @ 2", none),
    (" @ 1.9", " @ 9", " @ 9", some(Fault.strayed)),
    (" @ 9", " @ 1.9", " @ 9", some(Fault.strayed)),
    (" @ 9", " @ 9", " @ 1.9", some(Fault.route_changed)),
  )

  expect fault_of(
    ["A{a}: 0,0 10,2 20,0 10,30", "B{b}: 0,0 10,2 20,0 10,-30", "R{r}: ~ 0,0 10,2 20,0"],
    [straight_north, straight_south, straight_road],
    each("0", "99"),
  ) == fault
}

// Removes a few vertices without a thought. Now and then a ring keeps one that its neighbors lose.
fn carelessly_thinned(rings: [Ring], edit rng: random.Rng) -> List<Ring> {
  vertices = vertices_of(Lines { rings }).keys()
  gone = List.filled_by(rng.between(1, 3), _ => rng.choice(vertices))
  rings.map(ring => {
    thinned = Outline.of(ring.points.filter(point => not gone.has(point)))
    if thinned is some(points) and rng.chance(0.9) { Ring { ..ring, points } } else { ring }
  })
}

test "whatever passes the final check keeps every rule, by the plain model" (seed: u32) {
  set_time_limit(120s)
  map = random_map(seed)
  found = survey.of(map)
  towns = map.towns.map(town => town.point)
  var rng = random.new(seed)
  for _ in 0..30 {
    tolerance = rng.choice([1, 2, 99]) else panic("there are choices")
    limit = tolerance_of("{tolerance}")
    rings = carelessly_thinned(found.lines.rings, edit rng)
    after = Lines { rings }
    if find_fault(map, found, after, limit) is none {
      model.expect_sound(found.lines.rings, rings, map.towns, tolerance)
    }

    // The claims on the proved half are worded with rays, and the model's tests aren't.
    if fault_in_thinning(found.lines, after, vertices_of(after), towns, map.tolerances(limit))
        is none {
      edges = rings.flat_map(model.edges)
      expect edges.all(edge => not edges.any(other => model.cross(edge, other)))
      expect towns.all(town => model.place(rings, town) == model.place(map.lines.rings, town))
      expect vertices_of(after).has_all(Set.of(model.junctions(map.lines.rings)))
    }
  }
}

test "whatever passes the final check keeps every rule for routes too" (seed: u32) {
  set_time_limit(120s)
  map = random_map_with_routes(seed)
  found = survey.of(map)
  before = route_model.split(map)
  var rng = random.new(seed)
  for _ in 0..30 {
    tolerance = rng.choice([1, 3, 99]) else panic("there are choices")
    gone = List.filled_by(rng.between(1, 2), _ => rng.choice(route_model.vertices(map)))
    var after = copy before
    for edit ring in after.lines.rings {
      ring.points = Outline.of(ring.points.filter(point => not gone.has(point))) else continue
    }

    for edit part in after.lines.parts {
      var points = part.points.filter(point => not gone.has(point))
      points.dedup()
      if rng.chance(0.9) { part.points = Polyline.of(points) else continue }
    }

    if find_fault(map, found, after.lines, tolerance_of("{tolerance}")) is none {
      route_model.expect_sound(before, after, tolerance)
    }
  }
}

test "a map that was simplified at other tolerances passes only if no line strays" (seed: u32) {
  set_time_limit(120s)
  var map = random_map_with_routes(seed), rng = random.new(seed)
  (found, before) = (survey.of(map), route_model.split(map))
  outcome = simplify.run(map, found, tolerance_of("2"))
  after = Atlas { ..map, lines: outcome.lines }
  for _ in 0..10 {
    general = rng.below(3)
    limits = give_tolerances(edit map, edit rng, general)
    fault = find_fault(map, found, after.lines, tolerance_of("{general}"))
    expect (fault is none) == route_model.is_within_limits(before, after, limits)
  }
}
