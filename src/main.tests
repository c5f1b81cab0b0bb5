// These tests run the real main on a simulated machine.
import server/scenarios { CommandResult, check_all_or_nothing, read_file, run_command, write_file }
import ./model
import ./random_maps { random_map, random_map_with_routes }
import ./route_model
import ./samples { reshaped, source, spelled, tolerance_of }

const triangle = source(["A: 0,0 9,0 0,9"])

// Runs a test's commands on a machine that has this map in the file "in".
fn with_map(map: Str, scene: fn()) {
  scenarios.run(main, autostart: false, files: [("in", map)], scene)
}

fn refused(exit_code: u8, message: Str) -> CommandResult {
  CommandResult { exit_code, stderr: "simplify-map: {message}\n" }
}

test "a map with nothing to remove is written as it came" with scenarios {
  with_map(triangle, () => {
    expect run_command("in out -t 1").exit_code == 0
    expect read_file("out") == triangle
  })
}

test "the new map is saved, and the report is printed" with scenarios {
  with_map(source(["A: 0,0 9,0 5,5 0,9"]), () => {
    expected = """
      Regions: 1
      Towns: 0
      Borders: 1 (0 shared)
      Vertices: 4 before, 3 after
      Junctions, which always stay: 0
      Blocked removals: 3 (3 tolerance, 0 line, 0 collapse, 0 town)

      Closed border of "A":
        (0, 0) tolerance: the shortcut would pass too far from (0, 0)
        (0, 9) tolerance: the shortcut would pass too far from (0, 9)
        (9, 0) tolerance: the shortcut would pass too far from (5, 5)

      """
    expect run_command("in out --tolerance 0.71") == CommandResult { stdout: expected }
    expect read_file("out") == triangle
  })
}

test "a run that can't start exits with 2" with scenarios {
  with_map(triangle, () => {
    expect run_command("x out -t 1") == refused(2, `"x": no such file or folder`)
    expect run_command("in ./in -t 1") == refused(2, "OUT would overwrite MAP")
    expect run_command("in out -t " + each("-1", ".5", "1e3"))
      == refused(2, "--tolerance must be a number from 0 up, such as 10 or 2.5")
    expect run_command("in out").exit_code == 2
    expect read_file("out") is none
  })
}

test "an invalid map exits with 1, and leaves OUT alone" with scenarios {
  with_map(source(["A: 0,0 9,0"]), () => {
    write_file("out", "old")
    expect run_command("in out -t 1")
      == refused(1, `invalid map: a ring of "A" has fewer than 3 vertices`)
    write_file("in", source(["A: 0,0 9,0 0,9", "B: 1,1 2,1 1,2"]))
    expect run_command("in out -t 1") == refused(1, `invalid map: "A" and "B" overlap at (1, 1)`)
    write_file("in", "hello")
    expect run_command("in out -t 1")
      == refused(1, "invalid map: must be JSON, but has a syntax error at byte 0")
    expect read_file("out") == "old"
  })
}

test "a twisted ring is refused, and accepted once it's untwisted" with scenarios {
  with_map(source(["Moor: 0,0 50,30 30,0 50,60"]), () => {
    crossing = `the edge of "Moor" from (30, 0) to (50, 60) crosses `
      + `the edge of "Moor" from (0, 0) to (50, 30)`
    expect run_command("in out -t 1") == refused(1, "invalid map: {crossing}")
    expect read_file("out") is none

    untwisted = source(["Moor: 0,0 30,0 50,30 50,60"])
    write_file("in", untwisted)
    expect run_command("in out -t 1").stdout.contains("Vertices: 4 before, 4 after\n")
    expect read_file("out") == untwisted
  })
}

test "a map that can't be saved exits with 3" with scenarios {
  with_map(triangle, () => {
    expect run_command("in nowhere/out -t 1")
      == refused(3, `the new map wasn't saved: "nowhere/out": no such file or folder`)
  })
}

test "whatever fails, OUT is the old file or the new one" with scenarios {
  with_map(triangle, () => {
    write_file("out", "old")
    check_all_or_nothing("in out -t 1")
  })
}

const example: [u8] = embed "../examples/districts.geojson"

test "the README's example" with scenarios {
  with_map(example.utf8_lossy(), () => {
    report = run_command("in out --tolerance 5").stdout
    expect report.contains("Vertices: 22 before, 14 after\n")
    expect report.contains("Blocked removals: 12 (7 tolerance, 1 line, 3 collapse, 1 town)\n")
    expect report.contains(
      `(54, 30) town: the shortcut would move "Millford" at (52, 30) out of "West"`
    )
  })
}

// Lists the rings as a file would: by region, then by polygon, and each outline before its holes.
fn in_file_order(take map: Atlas) -> Atlas {
  map.lines.rings.sort_by(ring => (ring.region, ring.polygon, ring.is_hole))
  map
}

// Writes GeoJSON without the program's writer.
fn source_of(map: Atlas) -> Text {
  regions = map.lines.rings.chunks_by(ring => ring.region).map(rings => {
    polygons = rings.chunks_by(ring => ring.polygon)
    "R: "
      + polygons.map(polygon => polygon.map(ring => spelled(ring.points)).join(" / ")).join(" + ")
  })

  routes = map.lines.parts.chunks_by(part => part.route).map(parts => {
    "S: " + parts.map(part => "~ {spelled(part.points)}").join(" ")
  })

  features = routes + regions + map.towns.map(town => "T: {spelled([town.point])}")
  source(features.map(feature => feature[..]))
}

fn expect_saved_and_counted(map: Atlas, tolerance: Str) {
  outcome = simplify.run(map, survey.of(map), tolerance_of(tolerance))
  simplified = Atlas { ..map, lines: outcome.lines }
  (before, after) = (route_model.vertices(map).size, route_model.vertices(simplified).size)
  (routes, junctions) = if map.routes.is_empty() {
    ("", model.junctions(map.lines.rings).size)
  } else {
    ("Routes: {map.routes.size}\n", route_model.junctions(route_model.split(map)).size)
  }

  with_map(source_of(map), () => {
    report = run_command("in out -t {tolerance}").stdout
    expect read_file("out") == source_of(simplified)
    expect report.contains("Towns: {map.towns.size}\n{routes}Borders: ")
    expect report.contains("Vertices: {before} before, {after} after\n")
    expect report.contains("Junctions, which always stay: {junctions}\n")
    expect report.contains("Blocked removals: {after - junctions} (")
    expect report.count(": the shortcut would ") == after - junctions
  })
}

test "a random map is saved as it was simplified, and the report's counts are right" (seed: u32)
    with scenarios {
  set_time_limit(120s)
  expect_saved_and_counted(in_file_order(random_map(seed)), "1.5")
}

test "so is a random map with routes" (seed: u32) with scenarios {
  set_time_limit(120s)
  expect_saved_and_counted(in_file_order(random_map_with_routes(seed)), "2.5")
}

// The run has to print just this report, and save the input's very text but for the shapes that are
// `changed`. Each of those begins with its feature's name.
pub fn expect_result(features: [Str], tolerance: Str, changed: [Str], report: Str) {
  with_map(source(features), () => {
    expect run_command("in out -t {tolerance}") == CommandResult { stdout: report }
    expect read_file("out") == source(reshaped(features, changed).map(feature => feature[..]))
  })
}

test "a road loses the vertices that it can spare" with scenarios {
  features: List<Str> = [
    "Moor: 0,0 100,0 100,100 0,100",
    "Mill Road: ~ 10,10 12,12 12,12 50,50 88,11 90,10",
  ]
  report = """
    Regions: 1
    Towns: 0
    Routes: 1
    Borders: 1 (0 shared)
    Vertices: 9 before, 7 after
    Junctions, which always stay: 2
    Blocked removals: 5 (5 tolerance, 0 line, 0 collapse, 0 town)

    Closed border of "Moor":
      (0, 0) tolerance: the shortcut would pass too far from (0, 0)
      (0, 100) tolerance: the shortcut would pass too far from (0, 100)
      (100, 100) tolerance: the shortcut would pass too far from (100, 100)
      (100, 0) tolerance: the shortcut would pass too far from (100, 0)

    Route "Mill Road", from (10, 10) to (90, 10):
      (50, 50) tolerance: the shortcut would pass too far from (50, 50)

    """
  expect_result(features, "2", ["Mill Road: ~ 10,10 50,50 90,10"], report)
}

test "a river shares the border that it forms" with scenarios {
  features: List<Str> = [
    "West: 50,0 52,20 50,40 70,60 50,80 50,100 0,100 0,0",
    "East: 50,0 100,0 100,100 50,100 50,80 70,60 50,40 52,20",
    "Wend: ~ 50,-40 49,-20 50,0 52,20 50,40 60,50",
  ]
  report = """
    Regions: 2
    Towns: 0
    Routes: 1
    Borders: 4 (2 shared)
    Vertices: 13 before, 11 after
    Junctions, which always stay: 4
    Blocked removals: 7 (7 tolerance, 0 line, 0 collapse, 0 town)

    Border between "West" and "East", from (50, 0) to (60, 50):
      (50, 40) tolerance: the shortcut would pass too far from (50, 40)

    Border between "West" and "East", from (50, 100) to (60, 50):
      (50, 80) tolerance: the shortcut would pass too far from (50, 80)
      (70, 60) tolerance: the shortcut would pass too far from (70, 60)

    Border of "West", from (50, 0) to (50, 100):
      (0, 0) tolerance: the shortcut would pass too far from (0, 0)
      (0, 100) tolerance: the shortcut would pass too far from (0, 100)

    Border of "East", from (50, 0) to (50, 100):
      (100, 0) tolerance: the shortcut would pass too far from (100, 0)
      (100, 100) tolerance: the shortcut would pass too far from (100, 100)

    """
  changed: List<Str> = [
    "West: 50,0 50,40 60,50 70,60 50,80 50,100 0,100 0,0",
    "East: 50,0 100,0 100,100 50,100 50,80 70,60 60,50 50,40",
    "Wend: ~ 50,-40 50,0 50,40 60,50",
  ]
  expect_result(features, "2", changed, report)
}

test "a road's crossing of a border stays where it is" with scenarios {
  features: List<Str> = [
    "West: 50,0 51,20 50,40 51,60 50,80 50,100 0,100 0,0",
    "East: 50,0 100,0 100,100 50,100 50,80 51,60 50,40 51,20",
    "High Road: ~ 10,50 25,51 40,50 60,51 75,50 90,50",
  ]
  report = """
    Regions: 2
    Towns: 0
    Routes: 1
    Borders: 5 (3 shared)
    Vertices: 16 before, 12 after
    Junctions, which always stay: 8
    Blocked removals: 4 (4 tolerance, 0 line, 0 collapse, 0 town)

    Border of "West", from (50, 0) to (50, 100):
      (0, 0) tolerance: the shortcut would pass too far from (0, 0)
      (0, 100) tolerance: the shortcut would pass too far from (0, 100)

    Border of "East", from (50, 0) to (50, 100):
      (100, 0) tolerance: the shortcut would pass too far from (100, 0)
      (100, 100) tolerance: the shortcut would pass too far from (100, 100)

    """
  changed: List<Str> = [
    "West: 50,0 50,40 51,60 50,100 0,100 0,0",
    "East: 50,0 100,0 100,100 50,100 51,60 50,40",
    "High Road: ~ 10,50 40,50 60,51 90,50",
  ]
  expect_result(features, "5", changed, report)
}

test "a town keeps its side of a route, or its place on it" with scenarios {
  features: List<Str> = [
    "Mill Road: ~ 0,0 20,4 40,0 ~ 0,20 20,24 40,20 ~ 0,40 20,44 40,40 ~ 0,60 20,60 40,60",
    "Ash: 20,2",
    "Birch: 10,22",
    "Cole: 20,40",
    "Dale: 20,60",
  ]
  report = """
    Regions: 0
    Towns: 4
    Routes: 1
    Borders: 0 (0 shared)
    Vertices: 12 before, 11 after
    Junctions, which always stay: 8
    Blocked removals: 3 (0 tolerance, 0 line, 0 collapse, 3 town)

    Route "Mill Road", from (0, 0) to (40, 0):
      (20, 4) town: the shortcut would move "Ash" at (20, 2) across "Mill Road"

    Route "Mill Road", from (0, 20) to (40, 20):
      (20, 24) town: the shortcut would move "Birch" at (10, 22) off "Mill Road"

    Route "Mill Road", from (0, 40) to (40, 40):
      (20, 44) town: the shortcut would move "Cole" at (20, 40) onto "Mill Road"

    """
  changed: List<Str> = [
    "Mill Road: ~ 0,0 20,4 40,0 ~ 0,20 20,24 40,20 ~ 0,40 20,44 40,40 ~ 0,60 40,60",
  ]
  expect_result(features, "5", changed, report)
}

test "a border may not cross a route or jump over one" with scenarios {
  features: List<Str> = [
    "Moor: 0,0 50,-4 100,0 100,100 50,104 0,100",
    "Track: ~ 0,0 50,-2",
    "Lane: ~ 50,90 50,102",
  ]
  report = """
    Regions: 1
    Towns: 0
    Routes: 2
    Borders: 1 (0 shared)
    Vertices: 9 before, 9 after
    Junctions, which always stay: 4
    Blocked removals: 5 (3 tolerance, 2 line, 0 collapse, 0 town)

    Border of "Moor", from (0, 0) to (0, 0):
      (0, 100) tolerance: the shortcut would pass too far from (0, 100)
      (50, 104) line: the shortcut would cross the edge from (50, 90) to (50, 102)
      (100, 100) tolerance: the shortcut would pass too far from (100, 100)
      (100, 0) tolerance: the shortcut would pass too far from (100, 0)
      (50, -4) line: the shortcut would jump over "Track" at (50, -2)

    """
  expect_result(features, "5", [], report)
}

test "routes may be closed, turn back and cross themselves" with scenarios {
  features: List<Str> = [
    "Ring Road: ~ 0,0 0,30 30,30 0,0",
    "Ferry: ~ 100,0 120,1 140,0 120,1 100,0",
    "Ramp: ~ 200,0 210,1 220,0 260,0 250,20 240,10 241,-10 240,-20 241,-30",
  ]
  report = """
    Regions: 0
    Towns: 0
    Routes: 3
    Borders: 0 (0 shared)
    Vertices: 15 before, 11 after
    Junctions, which always stay: 9
    Blocked removals: 2 (0 tolerance, 0 line, 2 collapse, 0 town)

    Route "Ring Road", from (0, 0) to (0, 0):
      (0, 30) collapse: the shortcut would flatten an island, a hole, a region or a gap
      (30, 30) collapse: the shortcut would flatten an island, a hole, a region or a gap

    """
  changed: List<Str> = [
    "Ferry: ~ 100,0 140,0 100,0",
    "Ramp: ~ 200,0 220,0 260,0 240,10 241,-10 241,-30",
  ]
  expect_result(features, "1000", changed, report)
}

test "a route that ends exactly on a huge edge splits it, and one beside it doesn't"
    with scenarios {
  (far, near) = (4_000_000_000_000_000_000, 3_999_999_999_999_999_998)
  features: List<Str> = [
    "Moor: -{far},-{far} {far},-{far} {far},{near}",
    "Quay: ~ 0,-1 1,-1000 0,-2000",
    "Pier: ~ 1,0 3,1000 1,2000",
  ]
  report = """
    Regions: 1
    Towns: 0
    Routes: 2
    Borders: 1 (0 shared)
    Vertices: 9 before, 7 after
    Junctions, which always stay: 4
    Blocked removals: 3 (3 tolerance, 0 line, 0 collapse, 0 town)

    Border of "Moor", from (0, -1) to (0, -1):
      (-{far}, -{far}) tolerance: the shortcut would pass too far from (-{far}, -{far})
      ({far}, -{far}) tolerance: the shortcut would pass too far from ({far}, -{far})
      ({far}, {near}) tolerance: the shortcut would pass too far from ({far}, {near})

    """
  changed: List<Str> = [
    "Moor: -{far},-{far} {far},-{far} {far},{near} 0,-1",
    "Quay: ~ 0,-1 0,-2000",
    "Pier: ~ 1,0 1,2000",
  ]
  expect_result(features, "2", changed, report)
}

test "a route with a part of one vertex is refused" with scenarios {
  map = source(["Moor: 0,0 100,0 100,100 0,100", "Mill Road: ~ 10,10 20,20 ~ 30,30 30,30"])
  with_map(map, () => {
    expect run_command("in out -t 1")
      == refused(1, `invalid map: a part of "Mill Road" has fewer than 2 vertices`)
  })
}

test "a feature with a wrong tolerance is refused by name, and nothing is saved" with scenarios {
  isles =
    source(["Harbor Isle: 0,0 50,-3 100,0 50,80", "Moor Isle @ -1: 200,0 250,-3 300,0 250,80"])
  (name, map) = each(
    ("Moor Isle", isles),
    ("Track", source([`Track @ "5": ~ 0,0 20,2 40,0`])),
    ("Track", source(["Track @ 1e3: ~ 0,0 20,2 40,0"])),
  )

  with_map(map, () => {
    rule = "must be a plain number from 0 up, such as 10 or 2.5"
    expect run_command("in out -t 5")
      == refused(1, "invalid map: the tolerance of \"{name}\" {rule}")
    expect read_file("out") is none
  })
}

test "a region's own tolerance may be finer or coarser than the general one" with scenarios {
  (harbor, moor, general) = each((" @ 1", "", "5"), (" @ null", " @ 3.0", "1"))
  features: List<Text> = [
    "Harbor Isle{harbor}: 0,0 50,-3 100,0 50,80",
    "Moor Isle{moor}: 200,0 250,-3 300,0 250,80",
    "Piers: ~ 0,0 0,-20 ~ 100,0 100,-20 ~ 200,0 200,-20 ~ 300,0 300,-20",
  ]
  report = """
    Regions: 2
    Towns: 0
    Routes: 1
    Borders: 4 (0 shared)
    Vertices: 12 before, 11 after
    Junctions, which always stay: 8
    Blocked removals: 3 (3 tolerance, 0 line, 0 collapse, 0 town)

    Border of "Harbor Isle", from (0, 0) to (100, 0):
      (50, -3) tolerance: the shortcut would pass too far from (50, -3)

    Border of "Harbor Isle", from (0, 0) to (100, 0):
      (50, 80) tolerance: the shortcut would pass too far from (50, 80)

    Border of "Moor Isle", from (200, 0) to (300, 0):
      (250, 80) tolerance: the shortcut would pass too far from (250, 80)

    """
  changed: List<Str> = ["Moor Isle: 200,0 300,0 250,80"]
  expect_result(features.map(feature => feature[..]), general, changed, report)
}

test "a route's own tolerance covers all of its parts" with scenarios {
  features: List<Str> = [
    "High Street @ 0: ~ 0,0 20,0 40,0 ~ 0,20 20,22 40,20",
    "Track: ~ 0,40 20,42 40,40",
  ]
  report = """
    Regions: 0
    Towns: 0
    Routes: 2
    Borders: 0 (0 shared)
    Vertices: 9 before, 7 after
    Junctions, which always stay: 6
    Blocked removals: 1 (1 tolerance, 0 line, 0 collapse, 0 town)

    Route "High Street", from (0, 20) to (40, 20):
      (20, 22) tolerance: the shortcut would pass too far from (20, 22)

    """
  changed: List<Str> = ["High Street: ~ 0,0 40,0 ~ 0,20 20,22 40,20", "Track: ~ 0,40 40,40"]
  expect_result(features, "5", changed, report)
}

test "a feature's tolerance is taken exactly as it's written" with scenarios {
  features: List<Str> = [
    "Upper Lane @ 0.6: ~ 0,100 21,115 40,130",
    "Lower Lane @ 0.59999999999999999999: ~ 0,0 21,15 40,30",
  ]
  report = """
    Regions: 0
    Towns: 0
    Routes: 2
    Borders: 0 (0 shared)
    Vertices: 6 before, 5 after
    Junctions, which always stay: 4
    Blocked removals: 1 (1 tolerance, 0 line, 0 collapse, 0 town)

    Route "Lower Lane", from (0, 0) to (40, 30):
      (21, 15) tolerance: the shortcut would pass too far from (21, 15)

    """
  expect_result(features, "5", ["Upper Lane: ~ 0,100 40,130"], report)
}

test "a route isn't held to the tolerance of the region that it's in, or of a town" with scenarios {
  features: List<Str> = [
    "Harbor Isle: 0,0 50,-3 100,0 50,80",
    "Track @ 10: ~ 30,20 50,28 70,20",
    `Millford @ "high": 50,50`,
  ]
  report = """
    Regions: 1
    Towns: 1
    Routes: 1
    Borders: 1 (0 shared)
    Vertices: 7 before, 6 after
    Junctions, which always stay: 2
    Blocked removals: 4 (4 tolerance, 0 line, 0 collapse, 0 town)

    Closed border of "Harbor Isle":
      (0, 0) tolerance: the shortcut would pass too far from (0, 0)
      (50, -3) tolerance: the shortcut would pass too far from (50, -3)
      (100, 0) tolerance: the shortcut would pass too far from (100, 0)
      (50, 80) tolerance: the shortcut would pass too far from (50, 80)

    """
  expect_result(features, "1", ["Track: ~ 30,20 70,20"], report)
}

test "a jump over a border and a pier names a vertex of the border" with scenarios {
  features: List<Str> = [
    "Main: 0,0 50,10 100,0 100,100 0,100",
    "Sandbar: 0,0 50,-40 100,0 50,4",
    "Pier: ~ 0,0 30,1",
  ]
  report = """
    Regions: 2
    Towns: 0
    Routes: 1
    Borders: 4 (0 shared)
    Vertices: 8 before, 8 after
    Junctions, which always stay: 3
    Blocked removals: 5 (3 tolerance, 2 line, 0 collapse, 0 town)

    Border of "Main", from (0, 0) to (100, 0):
      (50, 10) line: the shortcut would jump over the border at (50, 4)

    Border of "Main", from (0, 0) to (100, 0):
      (0, 100) tolerance: the shortcut would pass too far from (0, 100)
      (100, 100) tolerance: the shortcut would pass too far from (100, 100)

    Border of "Sandbar", from (0, 0) to (100, 0):
      (50, -40) tolerance: the shortcut would pass too far from (50, -40)

    Border of "Sandbar", from (0, 0) to (100, 0):
      (50, 4) line: the shortcut would jump over "Pier" at (30, 1)

    """
  expect_result(features, "10", [], report)
}

test "a jump over a border, two routes and a town names a vertex of the border" with scenarios {
  features: List<Str> = [
    "Main: 0,100 10,50 0,0 100,0 100,100",
    "Sandbar: 0,100 -40,50 0,0 4,50",
    "Ferry: ~ 4,30 3,20",
    "Cable: ~ 3,80 4,70",
    "Hut: 2,50",
  ]
  report = """
    Regions: 2
    Towns: 1
    Routes: 2
    Borders: 4 (0 shared)
    Vertices: 11 before, 11 after
    Junctions, which always stay: 6
    Blocked removals: 5 (3 tolerance, 1 line, 0 collapse, 1 town)

    Border of "Main", from (0, 0) to (0, 100):
      (10, 50) line: the shortcut would jump over the border at (4, 50)

    Border of "Main", from (0, 0) to (0, 100):
      (100, 0) tolerance: the shortcut would pass too far from (100, 0)
      (100, 100) tolerance: the shortcut would pass too far from (100, 100)

    Border of "Sandbar", from (0, 0) to (0, 100):
      (-40, 50) tolerance: the shortcut would pass too far from (-40, 50)

    Border of "Sandbar", from (0, 0) to (0, 100):
      (4, 50) town: the shortcut would move "Hut" at (2, 50) out of "Sandbar"

    """
  expect_result(features, "10", [], report)
}

test "a border that a route follows is still named as a border" with scenarios {
  features: List<Str> = [
    "Main: 0,0 50,10 100,0 100,100 0,100",
    "Sandbar: 0,0 50,-40 100,0 50,4",
    "Ferry: ~ 20,3 30,4",
    "Creek: ~ 0,0 50,4 100,0",
    "Hut: 50,2",
  ]
  report = """
    Regions: 2
    Towns: 1
    Routes: 2
    Borders: 4 (0 shared)
    Vertices: 9 before, 9 after
    Junctions, which always stay: 4
    Blocked removals: 5 (3 tolerance, 1 line, 0 collapse, 1 town)

    Border of "Main", from (0, 0) to (100, 0):
      (50, 10) line: the shortcut would jump over the border at (50, 4)

    Border of "Main", from (0, 0) to (100, 0):
      (0, 100) tolerance: the shortcut would pass too far from (0, 100)
      (100, 100) tolerance: the shortcut would pass too far from (100, 100)

    Border of "Sandbar", from (0, 0) to (100, 0):
      (50, -40) tolerance: the shortcut would pass too far from (50, -40)

    Border of "Sandbar", from (0, 0) to (100, 0):
      (50, 4) town: the shortcut would move "Hut" at (50, 2) out of "Sandbar"

    """
  expect_result(features, "10", [], report)
}

test "a route's jump over a border and other routes names the border" with scenarios {
  features: List<Str> = [
    "Cape: 0,0 50,-40 100,0 50,4",
    "Outer Ferry: ~ 0,0 50,9 100,0",
    "Inner Ferry: ~ 0,0 50,7 100,0",
    "Jetty: ~ 0,0 10,1",
    "Light: 50,2",
  ]
  report = """
    Regions: 1
    Towns: 1
    Routes: 3
    Borders: 2 (0 shared)
    Vertices: 7 before, 7 after
    Junctions, which always stay: 3
    Blocked removals: 4 (1 tolerance, 2 line, 0 collapse, 1 town)

    Border of "Cape", from (0, 0) to (100, 0):
      (50, -40) tolerance: the shortcut would pass too far from (50, -40)

    Border of "Cape", from (0, 0) to (100, 0):
      (50, 4) town: the shortcut would move "Light" at (50, 2) out of "Cape"

    Route "Outer Ferry", from (0, 0) to (100, 0):
      (50, 9) line: the shortcut would jump over the border at (50, 4)

    Route "Inner Ferry", from (0, 0) to (100, 0):
      (50, 7) line: the shortcut would jump over the border at (50, 4)

    """
  expect_result(features, "10", [], report)
}

test "a jump over routes alone names the first in the file" with scenarios {
  features: List<Str> = [
    "Main: 0,0 50,10 100,0 100,100 0,100",
    "East Pier: ~ 100,0 70,1",
    "West Pier: ~ 0,0 30,1",
  ]
  report = """
    Regions: 1
    Towns: 0
    Routes: 2
    Borders: 2 (0 shared)
    Vertices: 7 before, 7 after
    Junctions, which always stay: 4
    Blocked removals: 3 (2 tolerance, 1 line, 0 collapse, 0 town)

    Border of "Main", from (0, 0) to (100, 0):
      (50, 10) line: the shortcut would jump over "East Pier" at (70, 1)

    Border of "Main", from (0, 0) to (100, 0):
      (0, 100) tolerance: the shortcut would pass too far from (0, 100)
      (100, 100) tolerance: the shortcut would pass too far from (100, 100)

    """
  expect_result(features, "10", [], report)
}

test "long and short tolerances on one map each count to their last digit" with scenarios {
  features: List<Text> = [
    "North @ 3.{"0".repeat(2999)}1: 0,0 50,3 100,0 50,80",
    "South @ 2.{"9".repeat(3000)}: 0,0 50,-80 100,0 50,3",
    "Drove @ 9.{"3".repeat(3000)}: ~ 200,0 250,9 300,0",
    "Track @ 2.5: ~ 400,0 450,3 500,0",
    "Path @ 3: ~ 600,0 650,3 700,0",
  ]
  report = """
    Regions: 2
    Towns: 0
    Routes: 3
    Borders: 3 (1 shared)
    Vertices: 14 before, 12 after
    Junctions, which always stay: 8
    Blocked removals: 4 (4 tolerance, 0 line, 0 collapse, 0 town)

    Border between "North" and "South", from (0, 0) to (100, 0):
      (50, 3) tolerance: the shortcut would pass too far from (50, 3)

    Border of "North", from (0, 0) to (100, 0):
      (50, 80) tolerance: the shortcut would pass too far from (50, 80)

    Border of "South", from (0, 0) to (100, 0):
      (50, -80) tolerance: the shortcut would pass too far from (50, -80)

    Route "Track", from (400, 0) to (500, 0):
      (450, 3) tolerance: the shortcut would pass too far from (450, 3)

    """
  changed: List<Str> = ["Drove: ~ 200,0 300,0", "Path: ~ 600,0 700,0"]
  expect_result(features.map(feature => feature[..]), "1", changed, report)
}

test "nested lines go from the inside out, unless a town holds the innermost" with scenarios {
  features: List<Str> = [
    "Contour 1: ~ 0,0 50,9 100,0",
    "Contour 2: ~ 0,-1 50,8 100,-1",
    "Contour 3: ~ 0,-2 50,7 100,-2",
    "Contour 4: ~ 0,-3 50,6 100,-3",
    "Terrace 1: ~ 200,0 250,9 300,0",
    "Terrace 2: ~ 200,0 250,8 300,0",
    "Farm: 250,3",
  ]
  report = """
    Regions: 0
    Towns: 1
    Routes: 6
    Borders: 0 (0 shared)
    Vertices: 16 before, 12 after
    Junctions, which always stay: 10
    Blocked removals: 2 (0 tolerance, 1 line, 0 collapse, 1 town)

    Route "Terrace 1", from (200, 0) to (300, 0):
      (250, 9) line: the shortcut would jump over "Terrace 2" at (250, 8)

    Route "Terrace 2", from (200, 0) to (300, 0):
      (250, 8) town: the shortcut would move "Farm" at (250, 3) across "Terrace 2"

    """
  changed: List<Str> = [
    "Contour 1: ~ 0,0 100,0",
    "Contour 2: ~ 0,-1 100,-1",
    "Contour 3: ~ 0,-2 100,-2",
    "Contour 4: ~ 0,-3 100,-3",
  ]
  expect_result(features, "10", changed, report)
}

test "bus lines along a road gain its junctions, and nothing else" with scenarios {
  features: List<Str> = [
    "Road: ~ 0,0 10,0 20,0 30,0 40,0 50,0 60,0 70,0 80,0 90,0 100,0 110,4 120,0",
    "Bus 1: ~ 0,0 100,0",
    "Bus 2: ~ 100,0 0,0",
    "Bus 3: ~ 25,0 75,0",
    "Lane: ~ 40,0 40,30",
    "Inn: 60,0",
  ]
  report = """
    Regions: 0
    Towns: 1
    Routes: 5
    Borders: 0 (0 shared)
    Vertices: 16 before, 8 after
    Junctions, which always stay: 7
    Blocked removals: 1 (1 tolerance, 0 line, 0 collapse, 0 town)

    Route "Road", from (100, 0) to (120, 0):
      (110, 4) tolerance: the shortcut would pass too far from (110, 4)

    """
  changed: List<Str> = [
    "Road: ~ 0,0 25,0 40,0 75,0 100,0 110,4 120,0",
    "Bus 1: ~ 0,0 25,0 40,0 75,0 100,0",
    "Bus 2: ~ 100,0 75,0 40,0 25,0 0,0",
    "Bus 3: ~ 25,0 40,0 75,0",
  ]
  expect_result(features, "1", changed, report)
}
