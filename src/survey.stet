// Checks that a map is valid, and finds where its regions meet and where its towns are.
//
// A line sweeps across the map from left to right, and stops at each vertex and town. It leans very
// slightly, so it meets the points in their sorted order, and an upright edge is no special case.
// The front is the edges that the line cuts, from bottom to top. Edges can only cross after they've
// been next to each other there, and the edge below a point says which polygon the point is in.
import ./atlas { Atlas, Lines, Ring, Town }
import ./block_list { BlockList, Run }
import ./geometry { Point, are_crossing, segments_cross, side }
import ./overlay { Overlay }

pub data Survey {
  // The map's lines, with a vertex added wherever there's one in the middle of an edge. So all that
  // share a stretch have the same vertices along it.
  lines: Lines,
  // Vertices on straight lines that too many routes would have gained, so that no line has them.
  left_out: Set<Point> = Set(),
  // The points where three or more lines meet, where a route's part ends or turns straight back,
  // and the ends of edges that cross.
  junctions: Set<Point>,
  // Where each town is.
  places: List<Place>,
}

// A point on a border belongs to each region that it touches. Those are listed in order.
pub type Place = outside | inside(region: Size) | on_border(regions: List<Size>)

// Regions are given by number.
pub type Flaw =
  | crossing(first: RegionEdge, second: RegionEdge)
  | ring_touches_itself(region: Size, point: Point)
  | borders_itself(region: Size, point: Point)
  | stray_hole(region: Size, point: Point)
  | overlap(first: Size, second: Size, point: Point)

// An edge of one of a region's rings, as a message gives it.
pub data RegionEdge { region: Size, from: Point, to: Point }

pub fn Flaw.message(self, names: [Text]) -> Text {
  match self {
    :crossing(first, second) => "{first.text(names)} crosses {second.text(names)}"
    :ring_touches_itself(region, point) => "a ring of {names[region]} touches itself at {point}"
    :borders_itself(region, point) => "two rings of {names[region]} share an edge at {point}"
    :stray_hole(region, point) =>
      "a hole of {names[region]} is outside its polygon or overlaps another hole, at {point}"
    :overlap(first, second, point) if first == second =>
      "two polygons of {names[first]} overlap at {point}"
    :overlap(first, second, point) => "{names[first]} and {names[second]} overlap at {point}"
  }
}

fn RegionEdge.text(self, names: [Text]) -> Text {
  "the edge of {names[@region]} from {@from} to {@to}"
}

// Gaining this many vertices costs about as much as reading a large map does.
const usual_max_gains = 1_000_000

// Fails with a Flaw that the map really has, and always with the same one.
pub fn of(map: Atlas, max_gains: Int = usual_max_gains) -> Survey {
  claim if fails Flaw.crossing(first, second) {
    are_crossing(first.from, first.to, second.from, second.to)
  }

  found = sweep_across(map.lines.rings, map.towns, :lines_and_polygons) catch flaw {
    // These two are true whatever else is wrong.
    if flaw is :crossing(_, _) | :borders_itself(_, _) { fail flaw }

    // A ring that crosses or touches itself has no clear inside, so the sweep may have misjudged it
    // before it came to that place. Each ring is swept alone, because rings that overlap can pile
    // up along one line, where every vertex would split every edge.
    for i in 0..map.lines.rings.size { _ = sweep_across(map.lines.rings[i..i + 1], [], :lines) }
    fail flaw
  }

  // Routes may run anywhere, so they have no say in whether the map is valid.
  if map.lines.parts.is_empty() { return found }
  Overlay { rings, route_parts, junctions, left_out } =
    take overlay.of(found.lines.rings, map.lines.parts, max_gains)
  Survey { lines: Lines { rings, parts: route_parts }, left_out, junctions, places: found.places }
}

// Checking the polygons takes it for granted that no ring crosses or touches itself.
type Checks = lines | lines_and_polygons

// Fails with the first Flaw that the sweep comes to.
fn sweep_across(rings: [Ring], towns: [Town], checks: Checks) -> Survey {
  var stops = rings.flat_map(ring => ring.points) + towns.map(town => town.point)
  stops.sort()
  stops.dedup()

  edges = edges_of(rings).sorted_by(edge => edge.left)
  var places = Map.of(towns, town => (town.point, Place.outside))
  var sweep = Sweep { rings, checks }, next = 0
  for point in stops {
    first = next
    while next < edges.size and edges[next].left == point { next += 1 }
    starting = edges[first..next]
    if edit places.get(point) is some(place) { place = sweep.place_of(point, starting) }
    sweep.visit(point, starting)
  }

  Survey {
    lines: Lines { rings: sweep.split_rings() },
    junctions: sweep.junctions,
    places: towns.map(town => places.get(town.point) else panic("every town was listed")),
  }
}

// The edge of a ring that begins at its vertex `at`. `left` is the end that the sweep meets first.
data Edge { left: Point, right: Point, ring: Size, at: Size, has_polygon_above: Bool }

fn edges_of(rings: [Ring]) -> List<Edge> {
  var edges = List<Edge>()
  for index, ring in rings {
    has_polygon_on_left = is_counterclockwise(ring) != ring.is_hole
    for at, from in ring.points {
      to = ring.vertex(at + 1)
      (left, right) = if from < to { (from, to) } else { (to, from) }
      has_polygon_above = has_polygon_on_left == (from < to)
      edges.push(Edge { left, right, ring: index, at, has_polygon_above })
    }
  }

  edges
}

// At a corner of its convex hull, a ring turns the way that it runs.
fn is_counterclockwise(ring: Ring) -> Bool {
  at = ring.least_vertex()
  side(ring.vertex(at - 1), ring.vertex(at), ring.vertex(at + 1)) == :left
}

// For two edges that have a point in common.
fn Edge.runs_along(self, other: Edge) -> Bool {
  geometry.turn(@left, @right, other.left, other.right) == :straight
}

// Orders the edges that leave one point. Along a shared border, the lower polygon has to end before
// the upper one begins.
fn Edge.leaves_below(self, other: Edge) -> Bool {
  match geometry.turn(@left, @right, other.left, other.right) {
    :left => true
    :right => false
    :straight => not @has_polygon_above and other.has_polygon_above
  }
}

// Edges that run along each other count as one line. They have to be in the order of the front.
fn count_lines(edges: [Edge]) -> Int {
  var count = 0
  for i, edge in edges {
    if i == 0 or not edge.runs_along(edges[i - 1]) { count += 1 }
  }

  count
}

type Sweep {
  rings: [Ring],
  checks: Checks,
  front: BlockList<Edge> = BlockList.new(block_size: 128),
  junctions: Set<Point> = Set(),
  // The vertices that were found inside each edge, from left to right, by its ring and position.
  splits: Map<(Size, Size), List<Point>> = Map(),
}

// Returns the front's edges that the point is on, and the edges just below and above it.
fn Sweep.edges_at(self, point: Point) -> Run<Edge> {
  @front.find_run(
    edge => side(edge.left, edge.right, point) == :left,
    edge => side(edge.left, edge.right, point) == :straight,
  )
}

// For the point that the front is about to pass.
fn Sweep.place_of(self, point: Point, starting: [Edge]) -> Place {
  run = @edges_at(point)
  var regions = (run.items + starting).map(edge => @rings[edge.ring].region).sorted()
  regions.dedup()
  if not regions.is_empty() { return :on_border(regions) }
  ring = ring_entered(run.before) else return :outside
  :inside(@rings[ring].region)
}

// Moves the front past a point, where the edges in `starting` begin.
fn Sweep.visit(edit self, point: Point, starting: [Edge]) {
  run = @edges_at(point)
  arriving = run.items
  is_vertex = not starting.is_empty() or arriving.any(edge => edge.right == point)
  if not is_vertex { return }  // A town doesn't split the edge that it's on.

  var leaving = arriving.filter(edge => edge.right != point)
  for edge in leaving { @splits.get_or_insert((edge.ring, edge.at), []).push(point) }
  leaving.extend(starting)
  leaving.sort_with((a, b) => a.leaves_below(b))

  @check_passed_once(point, arriving, leaving)
  @check_shared_edges(point, leaving)
  if @checks == :lines_and_polygons { @check_polygons(point, run.before, leaving) }
  @check_apart(run.before, leaving.first() else run.after)
  @check_apart(leaving.last(), run.after)

  if count_lines(arriving) + count_lines(leaving) > 2 { @junctions.add(point) }
  @front.replace(run, leaving)
}

// A ring that passes through a point once has two edges there.
fn Sweep.check_passed_once(self, point: Point, arriving: [Edge], leaving: [Edge]) {
  rings = (arriving.map(edge => edge.ring) + leaving.map(edge => edge.ring)).sorted()
  for i in 2..rings.size {
    if rings[i] == rings[i - 2] {
      fail Flaw.ring_touches_itself(@rings[rings[i]].region, point)
    }
  }
}

// A region can't be its own neighbor.
fn Sweep.check_shared_edges(self, point: Point, leaving: [Edge]) {
  // Another region's edge may come between two of its own. The sort keeps each region's in order.
  edges = leaving.sorted_by(edge => @rings[edge.ring].region)
  for i in 1..edges.size {
    (lower, upper) = (edges[i - 1], edges[i])
    region = @rings[lower.ring].region
    if region != @rings[upper.ring].region or not lower.runs_along(upper) { continue }
    if lower.ring == upper.ring { fail Flaw.ring_touches_itself(region, point) }
    fail Flaw.borders_itself(region, point)
  }
}

// On the way up the front, each polygon has to be entered from open ground, and then left.
fn Sweep.check_polygons(self, point: Point, below: Edge?, leaving: [Edge]) {
  var entered = ring_entered(below)
  for edge in leaving {
    ring = @rings[edge.ring]
    if edge.has_polygon_above {
      if entered is some(other) { fail Flaw.overlap(@rings[other].region, ring.region, point) }
    } else if not (entered is some(other) and @rings[other].polygon == ring.polygon) {
      fail Flaw.stray_hole(ring.region, point)
    }

    entered = ring_entered(edge)
  }
}

// Returns the edge's ring, if its polygon is just above it.
fn ring_entered(below: Edge?) -> Size? {
  edge = try below
  if edge.has_polygon_above { edge.ring } else { none }
}

fn Sweep.check_apart(self, lower: Edge?, upper: Edge?) {
  if lower is some(a) and upper is some(b) and segments_cross(a.left, a.right, b.left, b.right) {
    fail Flaw.crossing(@region_edge(a), @region_edge(b))
  }
}

fn Sweep.region_edge(self, edge: Edge) -> RegionEdge {
  RegionEdge { region: @rings[edge.ring].region, from: edge.left, to: edge.right }
}

fn Sweep.split_rings(self) -> List<Ring> {
  List.filled_by(@rings.size, index => {
    ring = @rings[index]
    var points = List<Point>()
    for at, from in ring.points {
      points.push(from)
      if @splits.get((index, at)) is some(inner) {
        points.append(if from < ring.vertex(at + 1) { inner } else { inner.reversed() })
      }
    }

    Ring { ..ring, points }
  })
}
