// Reads and writes a map as GeoJSON. Polygons are regions, points are towns, and lines are routes.
import json { Json }
import printf
import ./atlas { Atlas, Lines, Outline, Polyline, Ring, RoutePart, Town }
import ./geometry { Point }
import ./tolerance { Tolerance }

// Each `rest` holds the members that this program doesn't use, so that they're written back.
pub type Document { kind: DocumentKind, features: List<Feature>, rest: json.Unknown }

data Feature {
  kind: FeatureKind,
  properties: json.RawJson?,
  geometry: Geometry,
  rest: json.Unknown,
}

type DocumentKind = feature_collection
type FeatureKind = feature

type Geometry =
  | point(PointShape)
  | line(LineShape)
  | multi_line(MultiLineShape)
  | polygon(PolygonShape)
  | multi_polygon(MultiPolygonShape)

data PointShape { coordinates: Position, rest: json.Unknown }
data LineShape { coordinates: Line, rest: json.Unknown }
data MultiLineShape { coordinates: List<Line>, rest: json.Unknown }
data PolygonShape { coordinates: Polygon, rest: json.Unknown }
data MultiPolygonShape { coordinates: List<Polygon>, rest: json.Unknown }

data Coordinate { value: Int }
type Position = (Coordinate, Coordinate)
type Line = List<Position>
type Polygon = List<Line>

Document is Json { kind as "type" }
Feature is Json { kind as "type" }
DocumentKind is Json { feature_collection as "FeatureCollection" }
FeatureKind is Json { feature as "Feature" }

Geometry is Json {
  tag = :member("type")
  point as "Point"
  line as "LineString"
  multi_line as "MultiLineString"
  polygon as "Polygon"
  multi_polygon as "MultiPolygon"
}

// A float may have rounded a number of more than 15 digits.
const max_float_coordinate = 999_999_999_999_999

// The library's own reader of Ints takes 3.0, but not 3.00 or 3e0.
Coordinate is StandIn {
  rejection =
    "must be a whole number that fits in 64 bits, or in 15 digits if it has a point or an exponent"

  fn stand_in(self) -> json.Number { json.Number.from_int(@value) }

  fn from_stand_in(take number: json.Number) -> Coordinate? {
    Coordinate { value: try (number.int() else whole_float(number)) }
  }
}

fn whole_float(number: json.Number) -> Int? {
  limit = max_float_coordinate
  json.parse(number.source).root().decimal(-limit, limit, places: 0) catch _ { none }
}

pub data FormatError { message: Text }

pub fn parse(source: [u8]) -> Document {
  json.decode<Document>(source) catch e { fail FormatError { message: "{e}" } }
}

// Returns the map that a file holds, or none if it can't be read.
pub fn atlas_in(source: [u8]) -> Atlas? {
  parse(source).atlas() catch _ { none }
}

// The rings and the routes' parts are listed in the order that the file has them.
pub fn Document.atlas(self) -> Atlas {
  var map = Atlas { regions: [] }
  for index, feature in @features {
    Properties { name, tolerance } = take feature.read_properties(index)
    match feature.geometry {
      :point(shape) => map.towns.push(Town { name, point: to_point(shape.coordinates) })
      :line(shape) => add_route(edit map, name, tolerance, [shape.coordinates])
      :multi_line(shape) => add_route(edit map, name, tolerance, shape.coordinates)
      :polygon(shape) => add_region(edit map, name, tolerance, [shape.coordinates])
      :multi_polygon(shape) => add_region(edit map, name, tolerance, shape.coordinates)
    }
  }

  map
}

// The name is one line that's safe to show in a terminal, whatever the file holds.
data Properties { name: Text, tolerance: Frozen<Tolerance>? = none }

fn Feature.read_properties(self, index: Int) -> Properties {
  var name = "features[{index}]"
  raw = @properties else return Properties { name }
  any_json = json.Options { allow_duplicates: true, keep_deeper_raw: true }
  properties = json.parse_with(raw.text(), any_json) catch e {
    fail FormatError { message: "the properties of {name}: {e}" }
  }

  if properties.at("name").as_text() is some(text) {
    name = printf.replace_control_chars(json.quote(text))
  }

  if @geometry is :point(_) { return Properties { name } }
  match properties.at("tolerance").value() {
    :missing | :null => Properties { name }
    :number(written) if Tolerance.parse(written) is some(tolerance) => Properties {
      name,
      tolerance: Frozen.of(tolerance),
    }
    else => fail FormatError {
      message: "the tolerance of {name} must be a plain number from 0 up, such as 10 or 2.5",
    }
  }
}

fn add_region(edit map: Atlas, name: Str, tolerance: Frozen<Tolerance>?, polygons: [Polygon]) {
  if polygons.is_empty() or polygons.any(rings => rings.is_empty()) {
    fail FormatError { message: "{name} has an empty polygon" }
  }

  region = map.regions.size
  map.regions.push(name)
  if tolerance is some(own) { map.region_tolerances[region] = own }
  for rings in polygons {
    polygon = if map.lines.rings.last() is some(last) { last.polygon + 1 } else { 0 }
    for index, positions in rings {
      map.lines.rings.push(Ring {
        region,
        polygon,
        is_hole: index > 0,
        points: outline(name, positions),
      })
    }
  }
}

fn outline(name: Str, positions: [Position]) -> Outline {
  var points = positions.map(to_point)
  if points.first() != points.last() {
    fail FormatError { message: "a ring of {name} doesn't end where it starts, at {points[0]}" }
  }

  points.dedup()
  points.pop()
  Outline.of(points) else fail FormatError { message: "a ring of {name} has fewer than 3 vertices" }
}

fn add_route(edit map: Atlas, name: Str, tolerance: Frozen<Tolerance>?, lines: [Line]) {
  if lines.is_empty() {
    fail FormatError { message: "{name} has fewer than 2 vertices" }
  }

  route = map.routes.size
  map.routes.push(name)
  if tolerance is some(own) { map.route_tolerances[route] = own }
  for positions in lines {
    map.lines.parts.push(RoutePart { route, points: polyline(name, positions) })
  }
}

fn polyline(name: Str, positions: [Position]) -> Polyline {
  var points = positions.map(to_point)
  points.dedup()
  Polyline.of(points)
    else fail FormatError { message: "a part of {name} has fewer than 2 vertices" }
}

fn to_point(position: Position) -> Point { Point { x: position.0.value, y: position.1.value } }

fn to_position(point: Point) -> Position {
  (Coordinate { value: point.x }, Coordinate { value: point.y })
}

// Writes the document with new lines, one for each that `atlas` listed.
pub fn Document.text_with(take self, lines: Lines) -> Text {
  var next_ring = 0, next_part = 0
  for edit feature in @features {
    match edit feature.geometry {
      :point(_) => {}
      :line(shape) => refill_line(edit shape.coordinates, lines.parts, edit next_part)
      :multi_line(shape) => for edit line in shape.coordinates {
        refill_line(edit line, lines.parts, edit next_part)
      }
      :polygon(shape) => refill_polygon(edit shape.coordinates, lines.rings, edit next_ring)
      :multi_polygon(shape) => for edit polygon in shape.coordinates {
        refill_polygon(edit polygon, lines.rings, edit next_ring)
      }
    }
  }

  json.encode(self) + "\n"
}

fn refill_line(edit line: Line, parts: [RoutePart], edit next: Int) {
  line = parts[next].points.map(to_position)
  next += 1
}

fn refill_polygon(edit polygon: Polygon, rings: [Ring], edit next: Int) {
  for edit positions in polygon {
    positions = rings[next].points.map(to_position)
    positions.push(positions[0])
    next += 1
  }
}
