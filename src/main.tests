// These tests run the real main on a simulated machine, and are about the command itself. Those in
// cases/ use the same helpers to try what it makes of each kind of map.
import server/scenarios { CommandResult, check_all_or_nothing, read_file, run_command, write_file }
import ./model
import ./random_maps { random_map, random_map_with_routes }
import ./route_model
import ./samples { reshaped, source, spelled, tolerance_of }

const triangle = source(["A: 0,0 9,0 0,9"])

// Runs a test's commands on a machine that has this map in the file "in".
pub fn with_map(map: Str, scene: fn()) {
  scenarios.run(main, autostart: false, files: [("in", map)], scene)
}

pub fn refused(exit_code: u8, message: Str) -> CommandResult {
  CommandResult { exit_code, stderr: "simplify-map: {message}\n" }
}

// The run has to print just this report, and save the input's very text but for the shapes that are
// `changed`. Each of those begins with its feature's name.
pub fn expect_result(features: [Str], tolerance: Str, changed: [Str], report: Str) {
  with_map(source(features), () => {
    expect run_command("in out -t {tolerance}") == CommandResult { stdout: report }
    expect read_file("out") == source(reshaped(features, changed).map(feature => feature[..]))
  })
}

test "a map with nothing to remove is written as it came" with scenarios {
  with_map(triangle, () => {
    expect run_command("in out -t 1").exit_code == 0
    expect read_file("out") == triangle
  })
}

test "the new map is saved, and the report is printed" with scenarios {
  with_map(source(["A: 0,0 9,0 5,5 0,9"]), () => {
    expected = """
      Regions: 1
      Towns: 0
      Borders: 1 (0 shared)
      Vertices: 4 before, 3 after
      Junctions, which always stay: 0
      Blocked removals: 3 (3 tolerance, 0 line, 0 collapse, 0 town)

      Closed border of "A":
        (0, 0) tolerance: the shortcut would pass too far from (0, 0)
        (0, 9) tolerance: the shortcut would pass too far from (0, 9)
        (9, 0) tolerance: the shortcut would pass too far from (5, 5)

      """
    expect run_command("in out --tolerance 0.71") == CommandResult { stdout: expected }
    expect read_file("out") == triangle
  })
}

fn without_names(map: Str) -> Text {
  map.replace(`{"name":"A"}`, "null").replace(`{"name":"B"}`, `{}`)
}

test "features needn't have names, and a coordinate is saved as a plain integer" with scenarios {
  features: List<Str> = [
    "A: 0,0 50,-4 1E2,0 50.000,80",
    "B: ~ 200,0 250,4 300,0",
    "A: 50,-2",
    "B: 250,2",
  ]
  report = """
    Regions: 1
    Towns: 2
    Routes: 1
    Borders: 1 (0 shared)
    Vertices: 7 before, 7 after
    Junctions, which always stay: 2
    Blocked removals: 5 (3 tolerance, 0 line, 0 collapse, 2 town)

    Closed border of features[0]:
      (0, 0) tolerance: the shortcut would pass too far from (0, 0)
      (50, -4) town: the shortcut would move features[2] at (50, -2) out of features[0]
      (100, 0) tolerance: the shortcut would pass too far from (100, 0)
      (50, 80) tolerance: the shortcut would pass too far from (50, 80)

    Route features[1], from (200, 0) to (300, 0):
      (250, 4) town: the shortcut would move features[3] at (250, 2) across features[1]

    """
  map = without_names(source(features))
  with_map(map, () => {
    expect run_command("in out -t 5") == CommandResult { stdout: report }
    expect read_file("out") == map.replace("1E2", "100").replace("50.000", "50")
  })
}

test "a run that can't start exits with 2" with scenarios {
  with_map(triangle, () => {
    expect run_command("x out -t 1") == refused(2, `"x": no such file or folder`)
    expect run_command("in ./in -t 1") == refused(2, "OUT would overwrite MAP")
    expect run_command("in out -t " + each("-1", ".5", "1e3"))
      == refused(2, "--tolerance must be a number from 0 up, such as 10 or 2.5")
    expect run_command("in out").exit_code == 2
    expect read_file("out") is none
  })
}

test "an invalid map exits with 1, and leaves OUT alone" with scenarios {
  with_map(source(["A: 0,0 9,0"]), () => {
    write_file("out", "old")
    expect run_command("in out -t 1")
      == refused(1, `invalid map: a ring of "A" has fewer than 3 vertices`)
    write_file("in", source(["A: 0,0 9,0 0,9", "B: 1,1 2,1 1,2"]))
    expect run_command("in out -t 1") == refused(1, `invalid map: "A" and "B" overlap at (1, 1)`)
    write_file("in", "hello")
    expect run_command("in out -t 1")
      == refused(1, "invalid map: must be JSON, but has a syntax error at byte 0")
    expect read_file("out") == "old"
  })
}

test "a map that can't be saved exits with 3" with scenarios {
  with_map(triangle, () => {
    expect run_command("in nowhere/out -t 1")
      == refused(3, `the new map wasn't saved: "nowhere/out": no such file or folder`)
  })
}

test "whatever fails, OUT is the old file or the new one" with scenarios {
  with_map(triangle, () => {
    write_file("out", "old")
    check_all_or_nothing("in out -t 1")
  })
}

const example: [u8] = embed "../examples/districts.geojson"

test "the README's example" with scenarios {
  with_map(example.utf8_lossy(), () => {
    report = run_command("in out --tolerance 5").stdout
    expect report.contains("Vertices: 22 before, 14 after\n")
    expect report.contains("Blocked removals: 12 (7 tolerance, 1 line, 3 collapse, 1 town)\n")
    expect report.contains(
      `(54, 30) town: the shortcut would move "Millford" at (52, 30) out of "West"`
    )
  })
}

// Lists the rings as a file would: by region, then by polygon, and each outline before its holes.
fn in_file_order(take map: Atlas) -> Atlas {
  map.lines.rings.sort_by(ring => (ring.region, ring.polygon, ring.is_hole))
  map
}

// Writes GeoJSON without the program's writer.
fn source_of(map: Atlas) -> Text {
  regions = map.lines.rings.chunks_by(ring => ring.region).map(rings => {
    polygons = rings.chunks_by(ring => ring.polygon)
    "R: "
      + polygons.map(polygon => polygon.map(ring => spelled(ring.points)).join(" / ")).join(" + ")
  })

  routes = map.lines.parts.chunks_by(part => part.route).map(parts => {
    "S: " + parts.map(part => "~ {spelled(part.points)}").join(" ")
  })

  features = routes + regions + map.towns.map(town => "T: {spelled([town.point])}")
  source(features.map(feature => feature[..]))
}

fn expect_saved_and_counted(map: Atlas, tolerance: Str) {
  outcome = simplify.run(map, survey.of(map), tolerance_of(tolerance))
  simplified = Atlas { ..map, lines: outcome.lines }
  (before, after) = (route_model.vertices(map).size, route_model.vertices(simplified).size)
  (routes, junctions) = if map.routes.is_empty() {
    ("", model.junctions(map.lines.rings).size)
  } else {
    ("Routes: {map.routes.size}\n", route_model.junctions(route_model.split(map)).size)
  }

  with_map(source_of(map), () => {
    report = run_command("in out -t {tolerance}").stdout
    expect read_file("out") == source_of(simplified)
    expect report.contains("Towns: {map.towns.size}\n{routes}Borders: ")
    expect report.contains("Vertices: {before} before, {after} after\n")
    expect report.contains("Junctions, which always stay: {junctions}\n")
    expect report.contains("Blocked removals: {after - junctions} (")
    expect report.count(": the shortcut would ") == after - junctions
  })
}

test "a random map is saved as it was simplified, and the report's counts are right" (seed: u32)
    with scenarios {
  set_time_limit(120s)
  expect_saved_and_counted(in_file_order(random_map(seed)), "1.5")
}

test "so is a random map with routes" (seed: u32) with scenarios {
  set_time_limit(120s)
  expect_saved_and_counted(in_file_order(random_map_with_routes(seed)), "2.5")
}
