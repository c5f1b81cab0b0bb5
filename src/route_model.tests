// A slow and plain account of what routes add to a map, in the manner of model.tests.
import ./atlas { Atlas, Lines, Ring, RoutePart }
import ./geometry { Point }
import ./model { Segment, area, cross, is_on }
import ./survey { Place }

// Lists the rings, each with its first vertex again at its end, and then the routes' parts.
pub fn paths(map: Atlas) -> List<List<Point>> {
  map.lines.rings.map(ring => ring.points + [ring.points[0]])
    + map.lines.parts.map(p => copy p.points[..])
}

pub fn edges(line: [Point]) -> List<Segment> {
  List.filled_by(line.size - 1, i => (line[i], line[i + 1]))
}

pub fn vertices(map: Atlas) -> List<Point> { Set.of(paths(map).flat_map(line => line)).keys() }

// Adds each vertex to every edge that it's in the middle of.
pub fn split(map: Atlas) -> Atlas {
  all = vertices(map)
  rings = map.lines.rings.map(ring => Ring { ..ring, points: found_along(model.edges(ring), all) })
  parts = map.lines.parts.map(part => {
    end = part.points[part.points.size - 1]
    RoutePart { ..part, points: found_along(edges(part.points), all) + [end] }
  })

  Atlas { ..map, lines: Lines { rings, parts } }
}

// Lists the points that are on each edge in turn, apart from its far end.
fn found_along(path: [Segment], points: [Point]) -> List<Point> {
  path.flat_map(((a, b)) => {
    on_edge = points.filter(p => p != b and is_on((a, b), p))
    on_edge.sorted_by(p => (p.x - a.x).abs() + (p.y - a.y).abs())
  })
}

// For a map that's been split.
pub fn junctions(map: Atlas) -> Set<Point> {
  all = paths(map).flat_map(edges)
  var found = ends_and_turns(map), neighbors = Map<Point, Set<Point>>()
  for (a, b) in all {
    neighbors.get_or_insert(a, Set()).add(b)
    neighbors.get_or_insert(b, Set()).add(a)
    if all.any(other => cross((a, b), other)) { found.extend([a, b]) }
  }

  for p, others in neighbors {
    if others.size >= 3 { found.add(p) }
  }

  found
}

// The ends of the routes' parts, and the vertices where they turn straight back, once it's split.
pub fn ends_and_turns(map: Atlas) -> Set<Point> {
  var found = Set<Point>()
  for part in map.lines.parts {
    for i, p in part.points {
      (from, to) = (part.points.get(i - 1), part.points.get(i + 1))
      if from is none or to is none or from == to { found.add(p) }
    }
  }

  found
}

// Returns the old vertices that each edge of a new line stands for, with its ends. A ring may have
// lost its first vertex, so the old line may have to be followed around again.
pub fn replaced(before: [Point], after: [Point]) -> List<List<Point>> {
  twice = before + before[1..]
  var start = twice.find(after[0]) else panic("a new vertex appeared")
  after[1..].map(end => {
    steps = twice[start..].find(end) else panic("a new vertex appeared")
    start += steps
    copy twice[start - steps..start + 1]
  })
}

// The point is on both the path and its shortcut, or it's on neither and they don't go around it.
pub fn is_spared(path: [Point], p: Point) -> Bool {
  shortcut = (path[path.size - 1], path[0])
  is_on_path = edges(path).any(edge => is_on(edge, p))
  if is_on_path or is_on(shortcut, p) { return is_on_path and is_on(shortcut, p) }
  above = (edges(path) + [shortcut]).filter(((a, b)) => {
    (a.x <= p.x < b.x and area(a, b, p) < 0) or (b.x <= p.x < a.x and area(a, b, p) > 0)
  })

  above.sum(((a, b)) => (b.x - a.x).sign()) == 0
}

// For each line, lists the junctions along it and the edges that it crosses.
fn meetings(map: Atlas) -> List<(List<Point>, List<(Segment, Segment)>)> {
  (all, fixed) = (paths(map).flat_map(edges), junctions(map))
  paths(map).map(line => {
    crossed = edges(line).flat_map(edge => all.filter(e => cross(edge, e)).map(e => (edge, e)))
    (line[..line.size - 1].filter(p => fixed.has(p)), crossed)
  })
}

// For each part, lists the places that its vertices and the middles of its edges are in.
fn journeys(map: Atlas) -> List<List<Place>> {
  doubled = map.lines.rings.map(ring => Ring { ..ring, points: ring.points.map(p => sum(p, p)) })
  map.lines.parts.map(part => {
    var places = edges(part.points)
      .flat_map(((a, b)) => [sum(a, a), sum(a, b), sum(b, b)].map(p => model.place(doubled, p)))
    places.dedup()
    places
  })
}

fn sum(a: Point, b: Point) -> Point { Point { x: a.x + b.x, y: a.y + b.y } }

// Removing a vertex leaves this as it was, unless that lays one edge onto another.
fn edges_less_vertices(map: Atlas) -> Int {
  Set.of(paths(map).flat_map(edges).map(((a, b)) => (min(a, b), max(a, b)))).size
    - vertices(map).size
}

// Judges a new map by every rule. `before` has to have been split.
pub fn expect_sound(before: Atlas, after: Atlas, tolerance: Int) {
  model.expect_sound(before.lines.rings, after.lines.rings, before.towns, tolerance)
  expect split(after) == after and junctions(after) == junctions(before)
  expect meetings(after) == meetings(before) and journeys(after) == journeys(before)
  expect edges_less_vertices(after) == edges_less_vertices(before)

  kept = vertices(after)
  for i, ring in before.lines.rings {
    expect ring.points.filter(p => kept.has(p)) == after.lines.rings[i].points
  }

  for i, part in before.lines.parts {
    expect RoutePart { ..part, points: part.points.filter(p => kept.has(p)) }
      == after.lines.parts[i]
  }

  for i, line in paths(after) {
    for path in replaced(paths(before)[i], line).filter(path => path.size > 2) {
      expect path.all(p => model.is_within((path[0], path[path.size - 1]), p, tolerance))
      expect (kept + before.towns.map(town => town.point)).all(p => is_spared(path, p))
    }
  }
}

// Each line stays within its own limit. They're in the order of `paths`.
pub fn is_within_limits(before: Atlas, after: Atlas, limits: [Int]) -> Bool {
  for i, line in paths(after) {
    for path in replaced(paths(before)[i], line) {
      shortcut = (path[0], path[path.size - 1])
      if not path.all(p => model.is_within(shortcut, p, limits[i])) { return false }
    }
  }

  true
}

// A vertex can only go if every line that has it stays within its limit.
pub fn limit_at(map: Atlas, limits: [Int], vertex: Point) -> Int {
  var found = List<Int>()
  for i, line in paths(map) {
    if line.has(vertex) { found.push(limits[i]) }
  }

  found.min() else panic("no line has the vertex")
}
