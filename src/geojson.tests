import random
import ./samples { map_of, source, spelled, tolerance_of }

fn complaint(text: Str) -> Text {
  _ = parse(text).atlas() catch e { return e.message }
  "accepted"
}

fn with_geometry(geometry: Str) -> Text {
  `{"type":"FeatureCollection","features":[{"type":"Feature","geometry":` + geometry + "}]}"
}

test "polygons, holes and towns are read and written back" {
  text = source(["A: 0,0 9,0 0,9 / 1,1 1,2 2,1 + 20,0 29,0 20,9", "T: 3,-4", "B: 1,1 2,1 1,2"])
  document = parse(text)
  map = document.atlas()
  expect map.regions == [`"A"`, `"B"`]
  expect map.lines.rings.map(ring => (ring.region, ring.polygon, ring.is_hole))
    == [(0, 0, false), (0, 0, true), (0, 1, false), (1, 2, false)]
  expect map.towns == [Town { name: `"T"`, point: Point { x: 3, y: -4 } }]
  expect document.text_with(map.lines) == text
}

test "routes are read, and written back in their places with their types and directions" {
  text = source(["R: ~ 9,9 5,4 0,0", "A: 0,0 9,0 0,9", "S: ~ 1,1 2,2 1,1 ~ 7,0 3,0"])
  map = parse(text).atlas()
  expect map.routes == [`"R"`, `"S"`] and map.regions == [`"A"`]
  expect map.lines.parts.map(part => "{part.route}: {spelled(part.points)}")
    == ["0: 9,9 5,4 0,0", "1: 1,1 2,2 1,1", "1: 7,0 3,0"]
  expect parse(text).text_with(map.lines) == text

  single = with_geometry(`{"type":"MultiLineString","coordinates":[[[0,0],[9,0]]],"note":1}`)
  expect parse(single).text_with(parse(single).atlas().lines) == single + "\n"
}

test "a route needs a part, and each part needs two distinct positions" {
  expect complaint(source([
    "R: " + each("~", "~ 1,1", "~ 1,1 1,1", "~ 0,0 9,9 ~", "~ 0,0 9,9 ~ 1,1"),
  ])) == `a part of "R" has fewer than 2 vertices`
  expect complaint(with_geometry(`{"type":"MultiLineString","coordinates":[]}`))
    == "features[0] has fewer than 2 vertices"
}

test "members that the program doesn't use are kept" {
  text = `{"type":"FeatureCollection","features":[{"type":"Feature","properties":{"area":1.50},`
    + `"geometry":{"type":"Point","coordinates":[1,2],"note":true},"id":7}],"crs":null}`
  expect parse(text).text_with(Lines {}) == text + "\n"
  expect parse(text).atlas().towns[0].name == "features[0]"
}

test "a vertex that's repeated at once counts once" {
  expect map_of(["A: 0,0 0,0 9,0 9,0 0,9 0,0"]) == map_of(["A: 0,0 9,0 0,9"])
  expect map_of(["R: ~ 0,0 0,0 9,0 9,0 0,0 0,0"]) == map_of(["R: ~ 0,0 9,0 0,0"])
}

test "coordinates are never rounded" {
  map = map_of(["T: 9223372036854775807,-9223372036854775808", "U: 3.0,0"])
  expect map.towns[0].point == Point { x: Int.max_value(), y: Int.min_value() }
  expect map.towns[1].point == Point { x: 3, y: 0 }

  x = each("1.5", "1.00000000000000000001", "9223372036854775808", "9007199254740993.0")
  expect complaint(source(["T: {x},0"])).starts_with(`"features[0].geometry.coordinates[0]": `)
}

test "a whole coordinate may be written as C or Java writes a float" {
  expect map_of(["T: 3.000000,1.2345678E7"]).towns[0].point == Point { x: 3, y: 12_345_678 }
}

// Returns the ways to write the number whole.fraction, with its point after each digit in turn.
fn spellings(whole: Str, fraction: Str) -> List<Text> {
  digits = whole + fraction
  var all: List<Text> = ["{whole}.{fraction}", "0.{digits}e+{whole.size}"]
  for at in 1..digits.size { all.push("{digits[..at]}.{digits[at..]}E{whole.size - at}") }
  all.push("{digits}e-{fraction.size}")
  all
}

test "a coordinate of up to 15 digits is read by its value, however it's spelled" (seed: u32) {
  var rng = random.new(seed)
  n = rng.between(1, Int(10).pow(rng.between(1, 15)) - 1)
  zeros = "0".repeat(rng.between(1, 30))
  for x in spellings("{n}", zeros) {
    expect map_of(["T: {x},-{x}"]).towns[0].point == Point { x: n, y: -n }
    text = with_geometry(`{"type":"Polygon","coordinates":` + "[[[0,0],[{x},0],[0,-{x}],[0,0]]]}")
    expect spelled(parse(text).atlas().lines.rings[0].points) == "0,0 {n},0 0,-{n}"
  }

  for x in spellings("{n}", zeros + "1") { expect atlas_in(source(["T: {x},0"])) is none }
}

test "a longer coordinate is refused if it's spelled as a float, which may have rounded it" {
  expect map_of(["T: 999999999999999.0,0"]).towns[0].point.x == 999_999_999_999_999
  sign = each("", "-")
  for x in spellings(each("1000000000000000", "9007199254740992"), "0") {
    expect atlas_in(source(["T: {sign}{x},0"])) is none
  }
}

test "shapes that aren't regions, towns or routes are refused" {
  expect complaint(source(["A: 0,0 9,0 9,0"])) == `a ring of "A" has fewer than 3 vertices`
  expect complaint(with_geometry(`{"type":"Polygon","coordinates":[[]]}`))
    == "a ring of features[0] has fewer than 3 vertices"
  expect complaint(with_geometry(`{"type":"Polygon","coordinates":[[[0,0],[9,0],[0,9]]]}`))
    == "a ring of features[0] doesn't end where it starts, at (0, 0)"
  expect complaint(with_geometry(`{"type":"` + each("", "Multi") + `Polygon","coordinates":[]}`))
    == "features[0] has an empty polygon"
  expect complaint(with_geometry(`{"type":"MultiPoint","coordinates":[[0,0],[9,0]]}`))
    == `"features[0].geometry.type": must be Point, LineString, MultiLineString, Polygon or MultiPolygon`
  expect complaint(with_geometry("null")).starts_with(`"features[0].geometry": `)
}

test "a third coordinate is refused" {
  feature = each("T: 1,2,3", "A: 0,0 9,0,5 0,9", "R: ~ 0,0 9,0,5")
  expect complaint(source([feature])).contains(".geometry.coordinates")
}

test "a feature whose name isn't text is called by its position" {
  properties = each("null", "7", `{"name":7}`, `{"title":"T"}`)
  text = with_geometry(`{"type":"Point","coordinates":[1,2]},"properties":` + properties)
  expect parse(text).atlas().towns[0].name == "features[0]"
}

test "a feature keeps its name if a property is repeated, and the last name counts" {
  properties = each(`{"name":"T","id":1,"id":2}`, `{"name":"U","name":"T"}`)
  text = with_geometry(`{"type":"Point","coordinates":[1,2]},"properties":` + properties)
  expect parse(text).atlas().towns[0].name == `"T"`
}

test "a feature keeps its name, whatever else its properties hold" {
  other = each(`{"a":1,"a":2}`, `"\ud800"`, "1e999", "[".repeat(20_000) + "]".repeat(20_000))
  properties = `{"name":"T","other":` + other + "}"
  text = with_geometry(`{"type":"Point","coordinates":[1,2]},"properties":` + properties)
  expect parse(text).atlas().towns[0].name == `"T"`
}

fn own(tolerances: [(Size, Str)]) -> atlas.OwnTolerances {
  Map.of(tolerances, ((number, text)) => (number, Frozen.of(tolerance_of(text))))
}

test "each kind of region and route may have a tolerance, which is written back as it came" {
  text = source([
    "A: 0,0 9,0 0,9",
    "R @ 0: ~ 0,0 9,9",
    "B @ 2.50: 0,0 9,0 0,9",
    "T @ 7: 1,1",
    "S @ null: ~ 0,0 9,9",
    "C @ 12: 0,0 9,0 0,9 + 20,0 29,0 20,9",
    "U @ 0.0: ~ 0,0 9,9 ~ 1,1 2,2",
  ])
  map = parse(text).atlas()
  expect map.region_tolerances == own([(1, "2.50"), (2, "12")])
  expect map.route_tolerances == own([(0, "0"), (2, "0.0")])
  expect parse(text).text_with(map.lines) == text
}

test "a feature's tolerance keeps all of its digits" {
  written = each("0.{"9".repeat(20_000)}", "1{"0".repeat(20_000)}", "9007199254740993")
  text = source(["R @ {written}: ~ 0,0 9,9"])
  map = parse(text).atlas()
  expect map.route_tolerances == own([(0, written)])
  expect parse(text).text_with(map.lines) == text
}

test "a tolerance that isn't a plain number is refused, unless it's a town's" {
  deep = "[".repeat(20_000) + "]".repeat(20_000)
  number = ["-1", "-0", "-0.0", "1e3", "1E0", "2.5e-1", "1e999"]
  other = [`"5"`, `""`, `"null"`, `"\ud800"`, "true", "false", "[5]", "\{}", deep[..]]
  shape = each("0,0 9,0 0,9", "0,0 9,0 0,9 + 20,0 29,0 20,9", "~ 0,0 9,9", "~ 0,0 9,9 ~ 1,1 2,2")
  for value in number[..] + other {
    expect complaint(source(["A @ {value}: {shape}"]))
      == `the tolerance of "A" must be a plain number from 0 up, such as 10 or 2.5`
    expect map_of(["T @ {value}: 1,1"]) == map_of(["T: 1,1"])
  }
}

fn route_with(properties: Str) -> Text {
  with_geometry(`{"type":"LineString","coordinates":[[0,0],[9,9]]},"properties":` + properties)
}

test "only the last tolerance counts, and a feature needs no name to have one" {
  first = `{"tolerance":` + each("1", "-1", "null")
  expect parse(route_with(first + `,"tolerance":2}`)).atlas().route_tolerances == own([(0, "2")])
  expect parse(route_with(first + `,"tolerance":null}`)).atlas().route_tolerances.is_empty()
  expect complaint(route_with(first + `,"tolerance":true}`))
    .starts_with("the tolerance of features[0] must be")
}

test "a tolerance anywhere else in a feature isn't its own" {
  properties = each("7", `[{"tolerance":1}]`, `{"a":{"tolerance":1}}`, `null,"tolerance":1`)
  expect parse(route_with(properties)).atlas().route_tolerances.is_empty()
}
