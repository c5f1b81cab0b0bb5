// A slow and plain account of what makes a map valid, for small coordinates. It shares only the
// program's data types, so that a slip in the program's geometry isn't repeated here.
import ./atlas { Ring, Town }
import ./geometry { Point }
import ./survey { Flaw, Place, RegionEdge }

pub type Segment = (Point, Point)

pub fn edges(ring: Ring) -> List<Segment> {
  List.filled_by(ring.points.size, i => (ring.points[i], ring.points[(i + 1) % ring.points.size]))
}

// Twice the area of a triangle, which is negative if it runs clockwise.
pub fn area(a: Point, b: Point, c: Point) -> Int {
  a.x * (b.y - c.y) + b.x * (c.y - a.y) + c.x * (a.y - b.y)
}

pub fn is_on(edge: Segment, p: Point) -> Bool {
  (a, b) = edge
  area(a, b, p) == 0 and (a.x - p.x) * (b.x - p.x) + (a.y - p.y) * (b.y - p.y) <= 0
}

pub fn cross(e: Segment, f: Segment) -> Bool {
  area(e.0, e.1, f.0).sign() * area(e.0, e.1, f.1).sign() < 0
    and area(f.0, f.1, e.0).sign() * area(f.0, f.1, e.1).sign() < 0
}

// The triangle doesn't include its edges.
pub fn is_in_triangle(a: Point, b: Point, c: Point, p: Point) -> Bool {
  (area(a, b, p).sign() + area(b, c, p).sign() + area(c, a, p).sign()).abs() == 3
}

// Returns the ends that the segments have in common. If there are two, they run together.
fn contacts(e: Segment, f: Segment) -> Size {
  var ends = [e.0, e.1, f.0, f.1].filter(p => is_on(e, p) and is_on(f, p)).sorted()
  ends.dedup()
  ends.size
}

fn is_simple(ring: Ring) -> Bool {
  all = edges(ring)
  for i, e in all {
    for j in 0..i {
      are_joined = j == i - 1 or (j == 0 and i == all.size - 1)
      if contacts(e, all[j]) != Int(are_joined) { return false }
    }
  }

  true
}

// The point is in units that are `zoom` times finer than the ring's, and isn't on the ring.
fn encloses(ring: Ring, p: Point, zoom: Int) -> Bool {
  var is_inside = false, a = ring.points[ring.points.size - 1]
  for b in ring.points {
    (left, right) = if a.x < b.x { (a, b) } else { (b, a) }
    if left.x * zoom <= p.x < right.x * zoom
        and (p.y - left.y * zoom) * (right.x - left.x)
          < (p.x - left.x * zoom) * (right.y - left.y) {
      is_inside = not is_inside
    }

    a = b
  }

  is_inside
}

// Returns the region at a point that's on no ring, as a list of one or none. Fails if the point is
// in two polygons, or in a hole that has no polygon to be cut from.
fn owners(rings: [Ring], p: Point, zoom: Int) -> List<Size> {
  var solid = List<Ring>()
  around = rings.filter(ring => encloses(ring, p, zoom))
  for ring in around {
    if not ring.is_hole { solid.push(ring) }
  }

  for hole in around.filter(ring => ring.is_hole) {
    solid.remove(solid.find_where(ring => ring.polygon == hole.polygon) else fail Invalid {})
  }

  if solid.size > 1 { fail Invalid {} }
  solid.map(ring => ring.region)
}

pub data Invalid {}

// Returns the regions just left and right of the edge, halfway along its step from one grid point
// to the next, where there can't be a vertex.
pub fn sides(rings: [Ring], edge: Segment, step: Int = 0) -> (List<Size>, List<Size>) {
  (a, b) = edge
  (dx, dy) = ((b.x - a.x) / steps(edge), (b.y - a.y) / steps(edge))
  zoom = 1_000_000
  x = (a.x + step * dx) * zoom + dx * zoom / 2
  y = (a.y + step * dy) * zoom + dy * zoom / 2
  left = owners(rings, Point { x: x - dy, y: y + dx }, zoom)
  (left, owners(rings, Point { x: x + dy, y: y - dx }, zoom))
}

fn steps(edge: Segment) -> Int { (edge.1.x - edge.0.x).abs().gcd((edge.1.y - edge.0.y).abs()) }

pub fn is_valid(rings: [Ring]) -> Bool {
  if not rings.all(is_simple) { return false }
  all = rings.flat_map(ring => edges(ring).map(edge => (ring.region, edge)))
  for i, (region, e) in all {
    for (other, f) in all[..i] {
      if cross(e, f) or (region == other and contacts(e, f) == 2) { return false }
    }
  }

  for (_, edge) in all {
    for step in 0..steps(edge) {
      _ = sides(rings, edge, step) catch _ { return false }
    }
  }

  true
}

// Says whether the map really has the flaw, in the regions and at the place that it names.
pub fn has_flaw(rings: [Ring], flaw: Flaw) -> Bool {
  match flaw {
    :crossing(first, second) => has_edge(rings, first)
      and has_edge(rings, second)
      and cross((first.from, first.to), (second.from, second.to))
    :ring_touches_itself(region, p) =>
      rings.any(ring => ring.region == region and touches_itself(ring, p))
    :borders_itself(region, p) => any_two(
      rings.filter(ring => ring.region == region),
      (a, b) => edges_at(a, p).any(e => edges_at(b, p).any(f => contacts(e, f) == 2)),
    )
    :stray_hole(region, p) => spots_around(rings, p).any(spot => {
      overcut = simple_polygons(rings).filter(polygon => depth(polygon, spot) < 0)
      overcut.any(polygon => polygon[0].region == region)
    })
    :overlap(first, second, p) => spots_around(rings, p).any(spot => {
      covering = simple_polygons(rings).filter(polygon => depth(polygon, spot) > 0)
      any_two(covering, (a, b) => a[0].region == first and b[0].region == second)
    })
  }
}

// Tries each two items, both ways around.
fn any_two<T>(items: [T], are_related: fn(T, T) -> Bool) -> Bool {
  for i, a in items {
    for j, b in items {
      if i != j and are_related(a, b) { return true }
    }
  }

  false
}

fn has_edge(rings: [Ring], edge: RegionEdge) -> Bool {
  all = rings.filter(ring => ring.region == edge.region).flat_map(edges)
  all.has((edge.from, edge.to)) or all.has((edge.to, edge.from))
}

fn edges_at(ring: Ring, p: Point) -> List<Segment> { edges(ring).filter(e => is_on(e, p)) }

// The ring comes to the point twice, or doubles back there. Edges that cross don't touch.
fn touches_itself(ring: Ring, p: Point) -> Bool {
  match edges_at(ring, p) {
    [] | [_] => false
    [e, f] => contacts(e, f) == 2 or not (ring.points.has(p) or cross(e, f))
    else => true
  }
}

// Lists the rings of each polygon that has a clear inside.
fn simple_polygons(rings: [Ring]) -> List<List<Ring>> {
  rings.group_by(ring => ring.polygon).values().filter(polygon => polygon.all(is_simple))
}

const spot_zoom = 100_000_000

// Returns a spot in each wedge between the edges that meet at a point, in units that are
// `spot_zoom` times finer than the rings'.
fn spots_around(rings: [Ring], p: Point) -> List<Point> {
  ends = rings.flat_map(ring => edges_at(ring, p)).flat_map(e => [e.0, e.1].filter(end => end != p))
  ends.map(end => {
    (dx, dy) = (end.x - p.x, end.y - p.y)
    Point { x: p.x * spot_zoom + dx * 10_000 - dy, y: p.y * spot_zoom + dy * 10_000 + dx }
  })
}

// This is 1 inside the polygon, and below 0 in a hole that has nothing to be cut from.
fn depth(polygon: [Ring], spot: Point) -> Int {
  around = polygon.filter(ring => encloses(ring, spot, spot_zoom))
  around.count(ring => not ring.is_hole) - around.count(ring => ring.is_hole)
}

pub fn place(rings: [Ring], p: Point) -> Place {
  touching = rings.filter(ring => edges(ring).any(edge => is_on(edge, p)))
  if not touching.is_empty() {
    return :on_border(Set.of(touching.map(ring => ring.region)).keys().sorted())
  }

  if owners(rings, p, 1).first() is some(region) { :inside(region) } else { :outside }
}

// The vertices from which lines leave in three or more directions, in order.
pub fn junctions(rings: [Ring]) -> List<Point> {
  all = rings.flat_map(edges)
  Set.of(rings.flat_map(ring => ring.points)).keys().sorted().filter(p => {
    ends = all.filter(e => is_on(e, p)).flat_map(e => [e.0, e.1].filter(end => end != p))
    Set.of(ends.map(q => ((q.x - p.x) / steps((p, q)), (q.y - p.y) / steps((p, q))))).size >= 3
  })
}

pub fn is_counterclockwise(ring: Ring) -> Bool {
  edges(ring).sum(((a, b)) => area(ring.points[0], a, b)) > 0
}

// Tries the spot on the edge that's nearest to the point, as the fraction along / length of it.
pub fn is_within(edge: Segment, p: Point, tolerance: Int) -> Bool {
  (a, b) = edge
  (dx, dy) = (b.x - a.x, b.y - a.y)
  length = dx * dx + dy * dy
  along = ((p.x - a.x) * dx + (p.y - a.y) * dy).clamp(0, length)
  (x, y) = ((p.x - a.x) * length - along * dx, (p.y - a.y) * length - along * dy)
  x * x + y * y <= (tolerance * length).pow(2)
}

// Returns the original vertices that a new edge stands for, with its ends.
pub fn replaced_by(original: Ring, edge: Segment) -> List<Point> {
  twice = original.points + original.points
  rest = twice[twice.find(edge.0) else panic("a new vertex appeared")..]
  copy rest[..(rest.find(edge.1) else panic("a new vertex appeared")) + 1]
}

// Judges new rings by every rule. Neighbors in `before` have to list the same vertices.
pub fn expect_sound(before: [Ring], after: [Ring], towns: [Town], tolerance: Int) {
  expect is_valid(after)
  expect junctions(after) == junctions(before)
  for town in towns { expect place(after, town.point) == place(before, town.point) }

  vertices = after.flat_map(ring => ring.points)
  for i, ring in after {
    expect before[i].points.filter(point => vertices.has(point)) == ring.points
    for edge in edges(ring) {
      original = replaced_by(before[i], edge)
      expect original.all(point => is_within(edge, point, tolerance))
      expect sides(after, edge) == sides(before, (original[0], original[1]))
      expect vertices.all(point => point == edge.0 or point == edge.1 or not is_on(edge, point))
    }
  }
}
