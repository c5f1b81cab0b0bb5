// Short ways to write maps in tests.
import ./atlas { Atlas }
import ./geojson
import ./geometry { Point }
import ./tolerance { Tolerance }

// Writes GeoJSON for features such as "A: 0,0 9,0 9,9". A lone point is a town. A slash comes
// before a hole, and a plus before another polygon of the same region. A tilde comes before each
// part of a route. In "A @ 2.5: …", what follows the @ is the JSON of the feature's tolerance.
pub fn source(features: [Str]) -> Text {
  `{"type":"FeatureCollection","features":[` + features.map(feature).join(",") + "]}\n"
}

pub fn map_of(features: [Str]) -> Atlas { geojson.parse(source(features)).atlas() }

// Gives some features new shapes, as in "A: 0,0 9,0 0,9". They keep their tolerances.
pub fn reshaped(features: [Str], changes: [Str]) -> List<Text> {
  var all = features.map(feature => "{feature}")
  for change in changes {
    (name, some(shape)) = change.cut(':') else panic("a change needs a name")
    edit feature = all.first_where(feature => feature.cut(':').0.cut_text(" @ ").0 == name)
      else panic("no feature has that name")
    feature = "{feature.cut(':').0}:{shape}"
  }

  all
}

fn feature(text: Str) -> Text {
  (label, some(shape)) = text.cut(':') else panic("a feature needs a name")
  (name, own) = label.cut_text(" @ ")
  tolerance = if own is some(value) { ",\"tolerance\":{value}" } else { "" }
  parts = shape.split('~').list()[1..].map(line)
  (kind, coordinates) = if parts is [only] {
    ("LineString", "{only}")
  } else if not parts.is_empty() {
    ("MultiLineString", "[{parts.join(",")}]")
  } else if shape.words().count() == 1 {
    ("Point", "[{shape.trim()}]")
  } else if shape.has('+') {
    ("MultiPolygon", "[{shape.split('+').map(polygon).join(",")}]")
  } else {
    ("Polygon", polygon(shape))
  }

  geometry = "\{\"type\":\"{kind}\",\"coordinates\":{coordinates}}"
  properties = "\{\"name\":\"{name}\"{tolerance}}"
  "\{\"type\":\"Feature\",\"properties\":{properties},\"geometry\":{geometry}}"
}

fn line(text: Str) -> Text { "[{text.words().map(word => "[{word}]").join(",")}]" }

fn polygon(text: Str) -> Text { "[{text.split('/').map(ring).join(",")}]" }

fn ring(text: Str) -> Text {
  positions = text.words().map(word => "[{word}]")
  "[{positions.join(",")},{positions[0]}]"
}

// Writes points the way that `source` reads them.
pub fn spelled(points: [Point]) -> Text { points.map(point => "{point.x},{point.y}").join(" ") }

pub fn points_of(text: Str) -> List<Point> {
  text.words().map(word => {
    numbers = word.split(',').map(number => number.to_int() else panic("not a number"))
    Point { x: numbers[0], y: numbers[1] }
  })
}

pub fn tolerance_of(text: Str) -> Tolerance { Tolerance.parse(text) else panic("not a tolerance") }
