import ./model
import ./random_maps { is_accepted }
import ./samples { map_of }

const square = "A: 0,0 10,0 10,10 0,10"

fn verdict(features: [Str]) -> Text {
  map = map_of(features)
  _ = of(map) catch flaw { return flaw.message(map.regions) }
  "valid"
}

fn junctions(features: [Str]) -> Text { "{of(map_of(features)).junctions.keys()}" }

test "holes, islands and enclaves are valid, whichever way their rings run" {
  hole = each("2,2 8,2 8,8 2,8", "2,8 8,8 8,2 2,2")
  enclave = each("2,2 8,2 8,8 2,8", "8,8 8,2 2,2 2,8")
  expect verdict(["{square} / {hole} + 4,4 6,4 5,6", "B: {enclave} / 4,4 6,4 5,6"]) == "valid"
  expect junctions(["{square} / {hole}", "B: {enclave}"]) == "[]"
}

test "rings may touch at a point, which is a junction" {
  expect junctions([square, "B: 10,10 20,10 20,20"]) == "[(10, 10)]"
  expect junctions(["{square} / 5,0 7,3 3,3"]) == "[(5, 0)]"
}

test "a vertex in the middle of a neighbor's edge is added to that edge" {
  features = [square, "B: 10,2 20,2 10,8 10,5", "C: -5,5 0,3 0,7"]
  expect of(map_of(features)).lines.rings[0]
    == map_of(["A: 0,0 10,0 10,2 10,5 10,8 10,10 0,10 0,7 0,3"]).lines.rings[0]
  expect junctions(features) == "[(0, 3), (0, 7), (10, 2), (10, 8)]"
}

test "edges may not cross" {
  expect verdict([square, "B: -5,5 5,5 -5,6"])
    == `the edge of "A" from (0, 0) to (0, 10) crosses the edge of "B" from (-5, 5) to (5, 5)`
  expect verdict(["A: 0,0 9,9 9,0 0,9"])
    == `the edge of "A" from (0, 0) to (9, 9) crosses the edge of "A" from (0, 9) to (9, 0)`
}

test "a ring may not touch itself" {
  expect verdict(["A: 0,0 5,5 9,9 9,0 5,5 0,9"]) == `a ring of "A" touches itself at (5, 5)`
  expect verdict(["A: 0,0 10,0 10,9 5,0 0,9"]) == `a ring of "A" touches itself at (5, 0)`
  expect verdict(["A: 0,0 5,5 9,9"]) == `a ring of "A" touches itself at (0, 0)`
  expect verdict(["A: 0,0 9,0 20,0 9,0 0,9"]) == `a ring of "A" touches itself at (9, 0)`
}

test "a ring that crosses itself is reported by two edges that cross" {
  crossing =
    `the edge of "Moor" from (30, 0) to (50, 60) crosses the edge of "Moor" from (0, 0) to (50, 30)`
  twisted = "0,0 50,30 30,0 50,60"
  expect verdict(["Moor: {twisted}"]) == crossing
  expect verdict(["Moor: -10,-10 100,-10 100,100 -10,100 / {twisted}"]) == crossing
  expect verdict(["Moor: 0,0 40,10 30,10 60,0 60,60"])
    == `the edge of "Moor" from (0, 0) to (40, 10) crosses `
      + `the edge of "Moor" from (30, 10) to (60, 0)`
}

test "a shared border that crosses itself is reported by two edges that cross" {
  west = "West: 0,0 50,0 70,30 55,25 80,20 50,60 0,60"
  east = "East: 100,0 100,60 50,60 80,20 55,25 70,30 50,0"
  expect verdict([west, east])
    == `the edge of "West" from (50, 0) to (70, 30) crosses `
      + `the edge of "West" from (55, 25) to (80, 20)`
}

test "edges that cross at another ring's vertex still cross" {
  expect verdict(["A: 0,0 10,10 10,0 0,10 / 0,5 5,5 2,6"])
    == `the edge of "A" from (0, 0) to (10, 10) crosses the edge of "A" from (0, 10) to (10, 0)`
}

test "a route doesn't hide a crossing by having a vertex there" {
  twisted = "A: 0,0 10,10 10,0 0,10"
  expect verdict([twisted, "R: ~ 5,5 5,20"]) == verdict([twisted])
}

test "a ring that crosses itself at a vertex is reported by that point" {
  expect verdict(["Moor: 0,0 40,20 60,30 30,0 40,20 50,60"])
    == `a ring of "Moor" touches itself at (40, 20)`
}

test "regions may not overlap, even if no edges cross" {
  expect verdict([square, "B: 2,2 8,2 5,8"]) == `"A" and "B" overlap at (2, 2)`
  expect verdict([square, "B: 0,0 10,0 10,10 0,10"]) == `"A" and "B" overlap at (0, 0)`
  expect verdict([square, "B: 10,0 20,5 10,10 5,5"]) == `"A" and "B" overlap at (5, 5)`
  expect verdict(["{square} + 2,2 8,2 5,8"]) == `two polygons of "A" overlap at (2, 2)`
}

test "a hole has to be inside its own polygon" {
  stray = `a hole of "A" is outside its polygon or overlaps another hole, at (22, 2)`
  expect verdict(["{square} / 22,2 28,2 25,8"]) == stray
  expect verdict(["{square} / 22,2 28,2 25,8 + 20,0 30,0 30,10 20,10"]) == stray
  expect verdict(["A: 0,0 90,0 0,90 / 1,1 70,1 1,70 / 22,2 28,2 25,8"]) == stray
}

test "a region may not share an edge with itself" {
  expect verdict([square + each(" + 10,0 20,5 10,10", " / 10,0 5,5 10,10")])
    == `two rings of "A" share an edge at (10, 0)`
}

test "a hole on its polygon's edge shares that edge, even if a neighbor does too" {
  expect verdict(["{square} / 2,10 8,10 5,5", "B: 0,10 10,10 5,15"])
    == `two rings of "A" share an edge at (2, 10)`
  expect verdict(["{square} / 2,0 8,0 5,5", "B: 2,0 8,0 5,-5"])
    == `two rings of "A" share an edge at (2, 0)`
}

test "a town is inside a region, on a border or outside them all" {
  regions: List<Str> = [
    "A: 0,0 10,0 10,10 0,10 / 2,2 8,2 8,8 2,8",
    "B: 10,0 20,0 10,10",
    "C: 4,4 6,4 5,7",
  ]
  (town, place) = each(
    ("1,1", Place.inside(0)),
    ("5,9", Place.inside(0)),
    ("5,5", Place.inside(2)),
    ("3,3", Place.outside),
    ("-1,0", Place.outside),
    ("0,11", Place.outside),
    ("0,0", Place.on_border([0])),
    ("15,5", Place.on_border([1])),
    ("10,5", Place.on_border([0, 1])),
    ("10,10", Place.on_border([0, 1])),
  )

  found = of(map_of(regions + ["T: {town}", "Twin: {town}"]))
  expect found.places == [place, place]
  expect found.lines.rings == map_of(regions).lines.rings
}

test "random maps get the same verdict, junctions and places as in a plain model" (seed: u32) {
  set_time_limit(120s)
  map = random_maps.grow(seed, 50, candidate => {
    is_valid = model.is_valid(candidate.lines.rings)
    expect is_accepted(candidate) == is_valid
    is_valid
  })

  found = of(map)
  expect found.junctions.keys() == model.junctions(map.lines.rings)
  expect found.places == map.towns.map(town => model.place(map.lines.rings, town.point))
  vertices = map.lines.rings.flat_map(ring => ring.points)
  for (a, b) in found.lines.rings.flat_map(model.edges) {
    expect vertices.all(vertex => vertex == a or vertex == b or not model.is_on((a, b), vertex))
  }
}

test "a map is only refused for a flaw that it really has" (seed: u32) {
  set_time_limit(120s)
  valid = random_maps.grow(seed, 50, is_accepted)
  for map in random_maps.spoil(valid, seed, copies: 100) {
    if flaw_of(map) is some(flaw) {
      expect model.has_flaw(map.lines.rings, flaw)
    } else {
      expect model.is_valid(map.lines.rings)
    }
  }
}

fn flaw_of(map: Atlas) -> Flaw? {
  _ = of(map) catch flaw { return flaw }
  none
}
