// Grows small, crowded maps by random changes. On so few grid points, lines often touch or line up.
import random { Rng }
import ./atlas { Atlas, Lines, Outline, OwnTolerances, Polyline, Ring, RoutePart, Town }
import ./geometry { Point }
import ./samples { points_of, tolerance_of }
import ./survey

// Keeps each change that `is_valid` accepts.
pub fn grow<E>(seed: u32, changes: Size, is_valid: fn(Atlas) -> Bool fails E) -> Atlas {
  var rng = random.new(seed)
  width = rng.between(5, 16)
  var map = Atlas { regions: ["A", "B", "C"] }
  for _ in 0..rng.below(5) {
    map.towns.push(Town { name: "T", point: spot(edit rng, width) })
  }

  if rng.chance(0.5) {
    corners = [(0, 0), (width, 0), (width, width), (0, width)]
    add_ring(edit map, edit rng, corners.map(((x, y)) => Point { x, y }), hole_in: none)
  }

  for _ in 0..changes {
    var changed = map
    change(edit changed, edit rng, width)
    if is_valid(changed) { map = changed }
  }

  map
}

// Returns copies of a map, each with a few of the slips that people make. Most of them are invalid.
pub fn spoil(map: Atlas, seed: u32, copies: Size) -> List<Atlas> {
  var rng = random.new(seed)
  List.filled_by(copies, _ => {
    var spoiled = map
    for _ in 0..rng.between(1, 3) { slip(edit spoiled, edit rng) }
    spoiled
  })
}

fn slip(edit map: Atlas, edit rng: Rng) {
  if map.lines.rings.is_empty() { return }
  index = rng.below(map.lines.rings.size)
  ring = map.lines.rings[index]
  at = rng.below(ring.points.size)
  (a, b) = (ring.vertex(at), ring.vertex(at + 1))
  other = ring.vertex(rng.below(ring.points.size))
  stray = near(edit rng, a)
  if stray == a or stray == b { return }

  match rng.below(7) {
    0 => move_vertices(edit map.lines.rings[index], [(a, other), (other, a)])
    1 => move_vertices(edit map.lines.rings[index], [(a, stray)])
    2 => for edit any_ring in map.lines.rings {
      move_vertices(edit any_ring, [(a, other), (other, a)])
    }
    3 => for edit any_ring in map.lines.rings { move_vertices(edit any_ring, [(a, stray)]) }
    4 => add_ring(edit map, edit rng, [a, b, stray], hole_in: ring)
    5 => add_ring(edit map, edit rng, [a, b, stray], hole_in: none)
    else => add_ring(edit map, edit rng, ring.points, hole_in: none)
  }
}

// Each move is from one point to another. The ring stays as it is if it would be no outline.
fn move_vertices(edit ring: Ring, moves: [(Point, Point)]) {
  var points = ring.points.map(point => moves.first_where(move => move.0 == point)?.1 else point)
  points.dedup()
  if points.first() == points.last() { points.pop() }
  ring.points = Outline.of(points) else return
}

fn spot(edit rng: Rng, width: Int) -> Point {
  Point { x: rng.between(0, width), y: rng.between(0, width) }
}

pub fn near(edit rng: Rng, point: Point, reach: Int = 3) -> Point {
  Point { x: point.x + rng.between(-reach, reach), y: point.y + rng.between(-reach, reach) }
}

fn change(edit map: Atlas, edit rng: Rng, width: Int) {
  corner = spot(edit rng, width)
  triangle: List<Point> = [corner, near(edit rng, corner), near(edit rng, corner)]
  if Set.of(triangle).size < 3 { return }
  ring =
    rng.choice(map.lines.rings) else return add_ring(edit map, edit rng, triangle, hole_in: none)
  at = rng.below(ring.points.size)
  (a, b) = (ring.vertex(at), ring.vertex(at + 1))
  bend = near(edit rng, Point { x: (a.x + b.x) / 2, y: (a.y + b.y) / 2 })
  if bend == a or bend == b { return }

  match rng.below(10) {
    0 => add_ring(edit map, edit rng, triangle, hole_in: none)
    1 => add_ring(edit map, edit rng, triangle, hole_in: ring)
    2 => {  // An enclave.
      add_ring(edit map, edit rng, triangle, hole_in: ring)
      add_ring(edit map, edit rng, triangle, hole_in: none)
    }
    3 => add_ring(edit map, edit rng, [a, b, bend], hole_in: none)  // A neighbor.
    4 => bend_edge(edit map.lines.rings[rng.below(map.lines.rings.size)], a, b, bend)
    else => for edit other in map.lines.rings { bend_edge(edit other, a, b, bend) }
  }
}

fn add_ring(edit map: Atlas, edit rng: Rng, points: List<Point>, hole_in: Ring?) {
  map.lines.rings.push(Ring {
    region: hole_in?.region else rng.below(map.regions.size),
    polygon: hole_in?.polygon else map.lines.rings.size,
    is_hole: hole_in is not none,
    points: if rng.chance(0.5) { points } else { points.reversed() },
  })
}

// Adds a vertex between a and b, if the ring has that edge.
fn bend_edge(edit ring: Ring, a: Point, b: Point, bend: Point) {
  for at in 0..ring.points.size {
    edge = (ring.vertex(at), ring.vertex(at + 1))
    if edge == (a, b) or edge == (b, a) { return ring.points.insert(at + 1, bend) }
  }
}

pub fn random_map(seed: u32) -> Atlas { grow(seed, 150, is_accepted) }

pub fn is_accepted(map: Atlas) -> Bool {
  _ = survey.of(map) catch _ { return false }
  true
}

// The map may be magnified first, or the routes would often make every vertex a junction.
pub fn random_map_with_routes(seed: u32) -> Atlas {
  var rng = random.new(seed)
  zoom = rng.between(1, 3)
  var map = moved(random_map(seed), p => Point { x: p.x * zoom, y: p.y * zoom })
  if rng.chance(0.2) { map.lines.rings.clear() }
  for route in 0..rng.between(1, 4) {
    map.routes.push("R{route}")
    for _ in 0..rng.between(1, 2) {
      map.lines.parts.push(RoutePart { route, points: wander(map, edit rng, 12 * zoom) })
    }
  }

  for _ in 0..rng.below(6) {
    part = rng.choice(map.lines.parts) else panic("there's a route")
    vertex = part.points[rng.below(part.points.size)]
    map.towns.push(Town { name: "T", point: near(edit rng, vertex, 1) })
  }

  map
}

// Magnifies a map, and gives its lines more vertices along their edges. Lines that run together get
// different ones.
pub fn with_stops(map: Atlas, seed: u32) -> Atlas {
  var rng = random.new(seed), large = moved(map, p => Point { x: p.x * 4, y: p.y * 4 })
  for edit ring in large.lines.rings {
    var points = stops_along(ring.points + [ring.points[0]], edit rng)
    points.pop()
    ring.points = points
  }

  for edit part in large.lines.parts { part.points = stops_along(part.points, edit rng) }
  large
}

fn stops_along(path: [Point], edit rng: Rng) -> List<Point> {
  var points: List<Point> = [path[0]]
  for i in 1..path.size {
    (a, b) = (path[i - 1], path[i])
    for step in 1..4 {
      stop = Point { x: a.x + (b.x - a.x) / 4 * step, y: a.y + (b.y - a.y) / 4 * step }
      if rng.chance(0.2) { points.push(stop) }
    }

    points.push(b)
  }

  points
}

// Returns a line that now and then follows another, turns back or returns to its start.
fn wander(map: Atlas, edit rng: Rng, width: Int) -> Polyline {
  others =
    map.lines.rings.map(ring => copy ring.points[..]) + map.lines.parts.map(p => copy p.points[..])
  var points: List<Point> = [spot(edit rng, width)]
  for _ in 0..rng.between(1, 10) {
    match rng.below(20) {
      0 | 1 => if rng.choice(others) is some(other) {
        followed = other[rng.below(other.size)..].first_items(rng.between(1, 6))
        if rng.chance(0.5) { points.clear() }
        points.append(if rng.chance(0.5) { copy followed } else { followed.reversed() })
      }
      2 => points.append(points.last_items(rng.between(2, 4)).reversed())
      3 => points.push(points[0])
      else => points.push(near(edit rng, points[points.size - 1]))
    }
  }

  points.dedup()
  Polyline.of(points) else wander(map, edit rng, width)
}

// A coast or a route that bends around a bay, which is crowded with islands, piers, ferries and
// towns. Most of them are wholly inside it, so a shortcut across its mouth would jump over them.
pub fn random_bay(seed: u32) -> Atlas {
  var rng = random.new(seed)
  var map = Atlas { regions: ["A", "B", "C"] }
  shore = points_of("0,0 30,30 60,0")
  if rng.chance(0.7) {
    add_ring(edit map, edit rng, shore + points_of("30,200"), hole_in: none)
  } else {
    add_route(edit map, shore)
  }

  for _ in 0..rng.between(2, 12) {
    y = rng.between(2, 22)
    corner = Point { x: rng.between(y + 7, 53 - y), y }
    shape: List<Point> = [corner, near(edit rng, corner), near(edit rng, corner)]
    if Set.of(shape).size < 3 { continue }
    match rng.below(6) {
      0 | 1 => {
        var changed = map
        add_ring(edit changed, edit rng, shape, hole_in: none)
        if is_accepted(changed) { map = changed }
      }
      2 => add_route(edit map, [shore[2 * rng.below(2)], corner])
      3 => add_route(edit map, shape)
      4 => if rng.choice(map.lines.rings) is some(ring) {
        add_route(edit map, copy ring.points[..2])
      }
      else => map.towns.push(Town { name: "T", point: corner })
    }
  }

  map
}

// A few long, wavy routes that are much closer to each other than their own vertices are, in any
// order, with a town or two among them.
pub fn random_contours(seed: u32) -> Atlas {
  var rng = random.new(seed), height = 0, slope = 0
  heights = List.filled_by(rng.between(64, 70), _ => {
    slope = (slope + rng.between(-3, 3)).clamp(-9, 9)
    height += slope
    height
  })

  var map = Atlas { regions: [] }
  var levels = List.filled_by(rng.between(2, 3), level => level * 3)
  rng.shuffle(edit levels)
  for level in levels {
    add_route(edit map, List.filled_by(heights.size, i => Point {
      x: i * 20,
      y: heights[i] + level + rng.below(3),
    }))
  }

  for _ in 0..rng.below(3) {
    i = rng.below(heights.size)
    map.towns.push(Town { name: "T", point: near(edit rng, Point { x: i * 20, y: heights[i] }) })
  }

  map
}

fn add_route(edit map: Atlas, points: List<Point>) {
  map.lines.parts.push(RoutePart { route: map.routes.size, points })
  map.routes.push("R{map.routes.size}")
}

// Gives most features a tolerance of their own. Returns how far each ring may then stray, followed
// by each part of a route.
pub fn give_tolerances(edit map: Atlas, edit rng: Rng, general: Int) -> List<Int> {
  regions = draw_tolerances(edit map.region_tolerances, edit rng, map.regions.size, general)
  routes = draw_tolerances(edit map.route_tolerances, edit rng, map.routes.size, general)
  map.lines.rings.map(ring => regions[ring.region])
    + map.lines.parts.map(part => routes[part.route])
}

fn draw_tolerances(edit own: OwnTolerances, edit rng: Rng, count: Size, general: Int) -> List<Int> {
  own.clear()
  List.filled_by(count, number => {
    if rng.chance(0.3) { return general }
    distance = rng.choice([0, 1, 2, 3, 99]) else panic("there are choices")
    own[number] = Frozen.of(tolerance_of("{distance}"))
    distance
  })
}

pub fn moved(map: Atlas, move: fn(Point) -> Point) -> Atlas {
  rings = map.lines.rings.map(ring => Ring { ..ring, points: ring.points.map(move) })
  parts = map.lines.parts.map(part => RoutePart { ..part, points: part.points.map(move) })
  towns = map.towns.map(town => Town { ..town, point: move(town.point) })
  Atlas { ..map, lines: Lines { rings, parts }, towns }
}
