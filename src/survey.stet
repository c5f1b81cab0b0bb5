// Checks that a map is valid, and finds where its regions meet and where its towns are.
//
// The rings are swept as sweep.stet describes, with a stop at each town too. The edge below a point
// says which polygon the point is in.
import ./atlas { Atlas, Lines, Ring, Town }
import ./block_list { BlockList }
import ./geometry { Point, are_crossing, side }
import ./overlay
import ./sweep { Edge, Swept, each_stop, edges_at, empty_front }

pub data Survey {
  // The map's lines, with a vertex added wherever there's one in the middle of an edge. So all that
  // share a stretch have the same vertices along it.
  lines: Lines,
  // Vertices on straight lines that too many routes would have gained, so that no line has them.
  left_out: Set<Point> = Set(),
  // The points where three or more lines meet, where a route's part ends or turns straight back,
  // and the ends of edges that cross.
  junctions: Set<Point>,
  // Where each town is.
  places: List<Place>,
}

// A point on a border belongs to each region that it touches. Those are listed in order.
pub type Place = outside | inside(region: Size) | on_border(regions: List<Size>)

// Regions are given by number.
pub type Flaw =
  | crossing(first: RegionEdge, second: RegionEdge)
  | ring_touches_itself(region: Size, point: Point)
  | borders_itself(region: Size, point: Point)
  | stray_hole(region: Size, point: Point)
  | overlap(first: Size, second: Size, point: Point)

// An edge of one of a region's rings, as a message gives it.
pub data RegionEdge { region: Size, from: Point, to: Point }

pub fn Flaw.message(self, names: [Text]) -> Text {
  match self {
    :crossing(first, second) => "{first.text(names)} crosses {second.text(names)}"
    :ring_touches_itself(region, point) => "a ring of {names[region]} touches itself at {point}"
    :borders_itself(region, point) => "two rings of {names[region]} share an edge at {point}"
    :stray_hole(region, point) =>
      "a hole of {names[region]} is outside its polygon or overlaps another hole, at {point}"
    :overlap(first, second, point) if first == second =>
      "two polygons of {names[first]} overlap at {point}"
    :overlap(first, second, point) => "{names[first]} and {names[second]} overlap at {point}"
  }
}

fn RegionEdge.text(self, names: [Text]) -> Text {
  "the edge of {names[@region]} from {@from} to {@to}"
}

// Gaining this many vertices costs about as much as reading a large map does.
const usual_max_gains = 1_000_000

// Fails with a Flaw that the map really has, and always with the same one.
pub fn of(map: Atlas, max_gains: Int = usual_max_gains) -> Survey {
  claim if fails Flaw.crossing(first, second) {
    are_crossing(first.from, first.to, second.from, second.to)
  }

  var found = sweep_rings(map.lines.rings, map.towns, :lines_and_polygons) catch flaw {
    // These two are true whatever else is wrong.
    if flaw is :crossing(_, _) | :borders_itself(_, _) { fail flaw }

    // A ring that crosses or touches itself has no clear inside, so the sweep may have misjudged it
    // before it came to that place. Each ring is swept alone, because rings that overlap can pile
    // up along one line, where every vertex would split every edge.
    for i in 0..map.lines.rings.size { _ = sweep_rings(map.lines.rings[i..i + 1], [], :lines) }
    fail flaw
  }

  // Routes may run anywhere, so they have no say in whether the map is valid.
  if not map.lines.parts.is_empty() { overlay.add_routes(edit found, map.lines.parts, max_gains) }
  found
}

// Checking the polygons takes it for granted that no ring crosses or touches itself.
type Checks = lines | lines_and_polygons

// Fails with the first Flaw that the sweep comes to.
fn sweep_rings(rings: [Ring], towns: [Town], checks: Checks) -> Survey {
  stops = rings.flat_map(ring => ring.points) + towns.map(town => town.point)
  var places = Map.of(towns, town => (town.point, Place.outside))
  var sweep = RingSweep { rings, checks }
  each_stop(stops, ring_edges(rings), (point, starting) => {
    if edit places.get(point) is some(place) { place = sweep.place_of(point, starting) }
    sweep.visit(point, starting)
  })

  Survey {
    lines: Lines { rings: sweep.split_rings() },
    junctions: sweep.junctions,
    places: towns.map(town => places.get(town.point) else panic("every town was listed")),
  }
}

// The edge of a ring that begins at its vertex `at`.
data RingEdge { ends: Edge, ring: Size, at: Size, has_polygon_above: Bool }

RingEdge is Swept {
  fn edge(self) -> Edge { @ends }
}

fn ring_edges(rings: [Ring]) -> List<RingEdge> {
  var edges = List<RingEdge>()
  for index, ring in rings {
    has_polygon_on_left = is_counterclockwise(ring) != ring.is_hole
    for at, from in ring.points {
      to = ring.vertex(at + 1)
      has_polygon_above = has_polygon_on_left == (from < to)
      edges.push(RingEdge { ends: Edge.between(from, to), ring: index, at, has_polygon_above })
    }
  }

  edges
}

// At a corner of its convex hull, a ring turns the way that it runs.
fn is_counterclockwise(ring: Ring) -> Bool {
  at = ring.least_vertex()
  side(ring.vertex(at - 1), ring.vertex(at), ring.vertex(at + 1)) == :left
}

// For two edges that have a point in common.
fn RingEdge.runs_along(self, other: RingEdge) -> Bool { @ends.turn_to(other.ends) == :straight }

// Orders the edges that leave one point. Along a shared border, the lower polygon has to end before
// the upper one begins.
fn RingEdge.leaves_below(self, other: RingEdge) -> Bool {
  match @ends.turn_to(other.ends) {
    :left => true
    :right => false
    :straight => not @has_polygon_above and other.has_polygon_above
  }
}

// Edges that run along each other count as one line. They have to be in the order of the front.
fn count_lines(edges: [RingEdge]) -> Int {
  var count = 0
  for i, edge in edges {
    if i == 0 or not edge.runs_along(edges[i - 1]) { count += 1 }
  }

  count
}

type RingSweep {
  rings: [Ring],
  checks: Checks,
  front: BlockList<RingEdge> = empty_front(),
  junctions: Set<Point> = Set(),
  // The vertices that were found inside each edge, from left to right, by its ring and position.
  splits: Map<(Size, Size), List<Point>> = Map(),
}

// For the point that the front is about to pass.
fn RingSweep.place_of(self, point: Point, starting: [RingEdge]) -> Place {
  run = edges_at(@front, point)
  var regions = (run.items + starting).map(edge => @rings[edge.ring].region).sorted()
  regions.dedup()
  if not regions.is_empty() { return :on_border(regions) }
  ring = ring_entered(run.before) else return :outside
  :inside(@rings[ring].region)
}

// Moves the front past a point, where the edges in `starting` begin.
fn RingSweep.visit(edit self, point: Point, starting: [RingEdge]) {
  run = edges_at(@front, point)
  arriving = run.items
  is_vertex = not starting.is_empty() or arriving.any(edge => edge.ends.right == point)
  if not is_vertex { return }  // A town doesn't split the edge that it's on.

  var leaving = arriving.filter(edge => edge.ends.right != point)
  for edge in leaving { @splits.get_or_insert((edge.ring, edge.at), []).push(point) }
  leaving.extend(starting)
  leaving.sort_with((a, b) => a.leaves_below(b))

  @check_passed_once(point, arriving, leaving)
  @check_shared_edges(point, leaving)
  if @checks == :lines_and_polygons { @check_polygons(point, run.before, leaving) }
  @check_apart(run.before, leaving.first() else run.after)
  @check_apart(leaving.last(), run.after)

  if count_lines(arriving) + count_lines(leaving) > 2 { @junctions.add(point) }
  @front.replace(run, leaving)
}

// A ring that passes through a point once has two edges there.
fn RingSweep.check_passed_once(self, point: Point, arriving: [RingEdge], leaving: [RingEdge]) {
  rings = (arriving.map(edge => edge.ring) + leaving.map(edge => edge.ring)).sorted()
  for i in 2..rings.size {
    if rings[i] == rings[i - 2] {
      fail Flaw.ring_touches_itself(@rings[rings[i]].region, point)
    }
  }
}

// A region can't be its own neighbor.
fn RingSweep.check_shared_edges(self, point: Point, leaving: [RingEdge]) {
  // Another region's edge may come between two of its own. The sort keeps each region's in order.
  edges = leaving.sorted_by(edge => @rings[edge.ring].region)
  for i in 1..edges.size {
    (lower, upper) = (edges[i - 1], edges[i])
    region = @rings[lower.ring].region
    if region != @rings[upper.ring].region or not lower.runs_along(upper) { continue }
    if lower.ring == upper.ring { fail Flaw.ring_touches_itself(region, point) }
    fail Flaw.borders_itself(region, point)
  }
}

// On the way up the front, each polygon has to be entered from open ground, and then left.
fn RingSweep.check_polygons(self, point: Point, below: RingEdge?, leaving: [RingEdge]) {
  var entered = ring_entered(below)
  for edge in leaving {
    ring = @rings[edge.ring]
    if edge.has_polygon_above {
      if entered is some(other) { fail Flaw.overlap(@rings[other].region, ring.region, point) }
    } else if not (entered is some(other) and @rings[other].polygon == ring.polygon) {
      fail Flaw.stray_hole(ring.region, point)
    }

    entered = ring_entered(edge)
  }
}

// Returns the edge's ring, if its polygon is just above it.
fn ring_entered(below: RingEdge?) -> Size? {
  edge = try below
  if edge.has_polygon_above { edge.ring } else { none }
}

fn RingSweep.check_apart(self, lower: RingEdge?, upper: RingEdge?) {
  if lower is some(a) and upper is some(b) and a.ends.crosses(b.ends) {
    fail Flaw.crossing(@region_edge(a), @region_edge(b))
  }
}

fn RingSweep.region_edge(self, edge: RingEdge) -> RegionEdge {
  RegionEdge { region: @rings[edge.ring].region, from: edge.ends.left, to: edge.ends.right }
}

fn RingSweep.split_rings(self) -> List<Ring> {
  List.filled_by(@rings.size, index => {
    ring = @rings[index]
    var points = List<Point>()
    for at, from in ring.points {
      points.push(from)
      if @splits.get((index, at)) is some(inner) {
        points.append(if from < ring.vertex(at + 1) { inner } else { inner.reversed() })
      }
    }

    Ring { ..ring, points }
  })
}
