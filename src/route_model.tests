// A slow and plain account of what routes add to a map, in the manner of model.tests.
import ./atlas { Atlas, Ring, RoutePart }
import ./geometry { Point }
import ./model { Segment, cross, is_on }

// Lists the rings, each with its first vertex again at its end, and then the routes' parts.
pub fn lines(map: Atlas) -> List<List<Point>> {
  map.rings.map(ring => ring.points + [ring.points[0]])
    + map.route_parts.map(p => copy p.points[..])
}

pub fn edges(line: [Point]) -> List<Segment> {
  List.filled_by(line.size - 1, i => (line[i], line[i + 1]))
}

pub fn vertices(map: Atlas) -> List<Point> { Set.of(lines(map).flat_map(line => line)).keys() }

// Adds each vertex to every edge that it's in the middle of.
pub fn split(map: Atlas) -> Atlas {
  all = vertices(map)
  Atlas {
    ..map,
    rings: map.rings.map(ring => Ring { ..ring, points: found_along(model.edges(ring), all) }),
    route_parts: map.route_parts.map(part => {
      end = part.points[part.points.size - 1]
      RoutePart { ..part, points: found_along(edges(part.points), all) + [end] }
    }),
  }
}

// Lists the points that are on each edge in turn, apart from its far end.
fn found_along(path: [Segment], points: [Point]) -> List<Point> {
  path.flat_map(((a, b)) => {
    on_edge = points.filter(p => p != b and is_on((a, b), p))
    on_edge.sorted_by(p => (p.x - a.x).abs() + (p.y - a.y).abs())
  })
}

// For a map that's been split.
pub fn junctions(map: Atlas) -> Set<Point> {
  all = lines(map).flat_map(edges)
  var found = Set<Point>(), neighbors = Map<Point, Set<Point>>()
  for (a, b) in all {
    neighbors.get_or_insert(a, Set()).add(b)
    neighbors.get_or_insert(b, Set()).add(a)
    if all.any(other => cross((a, b), other)) { found.extend([a, b]) }
  }

  for p, others in neighbors {
    if others.size >= 3 { found.add(p) }
  }

  for part in map.route_parts {
    for i, p in part.points {
      (from, to) = (part.points.get(i - 1), part.points.get(i + 1))
      if from is none or to is none or from == to { found.add(p) }
    }
  }

  found
}
