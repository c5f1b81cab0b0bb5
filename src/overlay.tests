import ./random_maps { random_map_with_routes }
import ./route_model
import ./samples { map_of, spelled }

const square = "A: 0,0 10,0 10,10 0,10"

// The rings aren't swept first, so each vertex and junction that's found is the overlay's own.
fn laid_over(lines: Lines, max_gains: Int) -> Survey {
  var found = Survey { lines: Lines { rings: lines.rings }, junctions: Set(), places: [] }
  add_routes(edit found, lines.parts, max_gains)
  found
}

fn overlay_of(features: [Str], max_gains: Int = 1000) -> Survey {
  laid_over(map_of(features).lines, max_gains)
}

fn junctions(features: [Str]) -> Text { spelled(overlay_of(features).junctions.keys().sorted()) }

test "a vertex in the middle of an edge is added to it, whether it's a ring's or a route's" {
  overlay = overlay_of([square, "R: ~ 20,0 7,0 3,0 3,5", "S: ~ 0,20 9,20 5,25 5,20"])
  expect spelled(overlay.lines.rings[0].points) == "0,0 3,0 7,0 10,0 10,10 0,10"
  expect overlay.lines.parts.map(part => spelled(part.points))
    == ["20,0 10,0 7,0 3,0 3,5", "0,20 5,20 9,20 5,25 5,20"]
}

test "a shared line counts once toward a junction" {
  expect junctions([square, "R: ~ 20,0 7,0 3,0 3,5"]) == "3,0 3,5 10,0 20,0"
}

test "a part's ends are junctions, and so is a vertex where it turns straight back" {
  expect junctions(["R: ~ 5,5 0,0 9,0 5,5"]) == "5,5"
  expect junctions(["R: ~ 0,0 5,1 9,0 ~ 9,0 12,1 20,0"]) == "0,0 9,0 20,0"
  expect junctions(["R: ~ 0,0 2,1 9,1 5,1"]) == "0,0 5,1 9,1"
}

test "the four ends of edges that cross are junctions, and no vertex is added" {
  features = [square, "R: ~ 5,5 7,6 15,6 20,9 30,9"]
  expect junctions(features) == "5,5 7,6 10,0 10,10 15,6 30,9"
  expect overlay_of(features).lines.rings == map_of(features).lines.rings
}

test "edges are split before their crossings are found" {
  expect junctions([square, "R: ~ 5,5 15,5", "S: ~ 10,8 15,8"]) == "5,5 10,0 10,8 15,5 15,8"
  expect junctions([square, "R: ~ 5,5 15,5", "S: ~ 10,5 15,8"]) == "5,5 10,5 15,5 15,8"
}

test "several edges may cross at one point that's off the grid" {
  star = "R: ~ 0,0 1,1 ~ 0,1 1,0 ~ -9,9 -1,0 2,1 9,9 ~ -9,-9 0,-1 1,2 1,9"
  expect junctions([star]) == "-9,-9 -9,9 -1,0 0,-1 0,0 0,1 1,0 1,1 1,2 1,9 2,1 9,9"
}

test "random maps get the same vertices and junctions as in a plain model" (seed: u32) {
  set_time_limit(120s)
  map = random_map_with_routes(seed)
  overlay = laid_over(map.lines, max_gains: Int.max_value())
  expected = route_model.split(map)
  expect overlay.lines == expected.lines
  expect overlay.junctions == route_model.junctions(expected)
}

test "if the lines would gain too many vertices, they only gain the junctions" {
  features: List<Str> = ["R: ~ 0,0 1,0 2,0 3,0 4,0 5,0", "S: ~ 0,0 4,0", "U: ~ 2,0 2,9"]
  (max_gains, road, bus, left_out) = each(
    (3, "0,0 1,0 2,0 3,0 4,0 5,0", "0,0 1,0 2,0 3,0 4,0", ""),
    (2, "0,0 2,0 4,0 5,0", "0,0 2,0 4,0", "1,0 3,0"),
  )

  overlay = overlay_of(features, max_gains)
  expect overlay.lines.parts.map(part => spelled(part.points)) == [road, bus, "2,0 2,9"]
  expect spelled(overlay.left_out.keys()) == left_out
}
