// Lays a map's routes over its rings, and finds where they touch and cross.
//
// A line sweeps across the map as in survey. But here edges may cross, so it also stops at each
// crossing, where they change places in the front. Edges that run along each other are one line in
// the front, so a road costs no more for being shared by many routes.
import ./atlas { Ring, RoutePart }
import ./block_list { BlockList }
import ./fine_point { FinePoint }
import ./geometry { Point, in_order, segments_cross, side, turn }

// The rings and parts have a vertex added wherever there's one in the middle of an edge, unless
// it's in `left_out`. None of them has those.
pub data Overlay {
  rings: List<Ring>,
  route_parts: List<RoutePart>,
  junctions: Set<Point>,
  left_out: Set<Point>,
}

// Hundreds of routes along one road would each gain all of its vertices. So if the lines would gain
// more than `max_gains` in all, each vertex that's in the middle of an edge and isn't a junction is
// left out instead. Every line runs straight through it, so none of them moves.
pub fn of(rings: [Ring], parts: [RoutePart], max_gains: Int) -> Overlay {
  var sweep = sweep_across(edges_of(rings, parts))
  for part in parts { sweep.junctions.extend(ends_and_turns(part.points)) }

  var left_out = sweep.mid_edge.difference(sweep.junctions)
  if not left_out.is_empty() and sweep.adds_more_than(max_gains, edges_of(rings, parts)) {
    sweep.join_pieces_at(left_out)
  } else {
    left_out = Set()
  }

  split_rings = rings.map(ring => {
    own = ring.points.filter(point => not left_out.has(point))
    var points = sweep.split(own + [own[0]])
    points.pop()
    Ring { ..ring, points }
  })

  route_parts = parts.map(part => {
    RoutePart { ..part, points: sweep.split(part.points.filter(point => not left_out.has(point))) }
  })

  Overlay { rings: split_rings, route_parts, junctions: sweep.junctions, left_out }
}

// Returns a part's two ends, and each vertex where it turns straight back.
fn ends_and_turns(points: [Point]) -> List<Point> {
  var found: List<Point> = [points[0], points[points.size - 1]]
  for at in 1..points.size - 1 {
    (from, vertex, to) = (points[at - 1], points[at], points[at + 1])
    if (from < vertex) == (to < vertex) and side(from, vertex, to) == :straight {
      found.push(vertex)
    }
  }

  found
}

// `left` is the end that the sweep meets first.
data Edge { left: Point, right: Point }

fn Edge.between(a: Point, b: Point) -> Edge {
  (left, right) = in_order(a, b)
  Edge { left, right }
}

fn edges_of(rings: [Ring], parts: [RoutePart]) -> List<Edge> {
  var edges = List<Edge>()
  for ring in rings {
    for at, from in ring.points { edges.push(Edge.between(from, ring.vertex(at + 1))) }
  }

  for part in parts {
    for at in 1..part.points.size {
      edges.push(Edge.between(part.points[at - 1], part.points[at]))
    }
  }

  edges
}

// The other edge points higher than this one does.
fn Edge.is_flatter_than(self, other: Edge) -> Bool {
  turn(@left, @right, other.left, other.right) == :left
}

// Returns one edge for each direction in which these leave a point, from bottom to top. It's the
// one that reaches farthest.
fn merged(take edges: List<Edge>) -> List<Edge> {
  edges.sort_with((a, b) => a.is_flatter_than(b))
  var lines = List<Edge>()
  for edge in edges {
    if edit lines.last() is some(last) and not last.is_flatter_than(edge) {
      last.right = max(last.right, edge.right)
    } else {
      lines.push(edge)
    }
  }

  lines
}

// What's left of a line, from the last vertex that the sweep found on it. `piece` is its position
// in the sweep's list.
data Line { edge: Edge, piece: Size, is_crossed: Bool = false }

type Sweep {
  front: BlockList<Line> = BlockList.new(block_size: 128),
  // The crossings ahead, of lines that have been next to each other. One may be listed many times.
  crossings: Heap<FinePoint> = Heap(),
  // The map's lines, cut at every vertex. They're in order of their left ends, and then from bottom
  // to top. One that's still in the front is yet to be cut.
  pieces: List<Edge> = [],
  junctions: Set<Point> = Set(),
  // The vertices that are in the middle of an edge.
  mid_edge: Set<Point> = Set(),
}

fn sweep_across(take edges: List<Edge>) -> Sweep {
  var stops = edges.map(edge => edge.left) + edges.map(edge => edge.right)
  stops.sort()
  stops.dedup()

  edges.sort_by(edge => edge.left)
  var sweep = Sweep {}, next = 0
  for point in stops {
    first = next
    while next < edges.size and edges[next].left == point { next += 1 }
    while sweep.take_crossing_before(FinePoint.of(point)) is some(crossing) {
      sweep.cross(crossing)
    }

    sweep.visit(point, edges[first..next])
  }

  sweep
}

// Returns the next crossing, unless it's beyond the vertex or at it. Lines that cross at a vertex
// are cut there, so they only meet.
fn Sweep.take_crossing_before(edit self, vertex: FinePoint) -> FinePoint? {
  crossing = try @take_crossing_up_to(vertex)
  while @take_crossing_up_to(crossing) is not none {}  // It may be listed again.
  if crossing.is_before(vertex) { crossing } else { none }
}

fn Sweep.take_crossing_up_to(edit self, limit: FinePoint) -> FinePoint? {
  if limit.is_before(try @crossings.peek()) { return none }
  @crossings.pop(FinePoint.is_before)
}

// Moves the front past a crossing, where the lines through it reverse their order.
fn Sweep.cross(edit self, crossing: FinePoint) {
  run = @front.find_run(
    line => crossing.side_of(line.edge.left, line.edge.right) == :left,
    line => crossing.side_of(line.edge.left, line.edge.right) == :straight,
  )

  @replace(run, run.items.reversed().map(line => Line { ..line, is_crossed: true }))
}

// Moves the front past a vertex, where the edges in `starting` begin.
fn Sweep.visit(edit self, point: Point, starting: [Edge]) {
  run = @front.find_run(
    line => side(line.edge.left, line.edge.right, point) == :left,
    line => side(line.edge.left, line.edge.right, point) == :straight,
  )

  var edges = copy starting
  for line in run.items {
    @pieces[line.piece].right = point
    if line.is_crossed { @junctions.extend([line.edge.left, point]) }
    if line.edge.right != point {
      edges.push(Edge { left: point, right: line.edge.right })
      @mid_edge.add(point)
    }
  }

  var leaving = List<Line>()
  for edge in merged(edges) {
    leaving.push(Line { edge, piece: @pieces.size })
    @pieces.push(edge)
  }

  if run.items.size + leaving.size > 2 { @junctions.add(point) }
  @replace(run, leaving)
}

fn Sweep.replace(edit self, run: block_list.Run<Line>, take leaving: List<Line>) {
  @look_ahead(run.before, leaving.first() else run.after)
  @look_ahead(leaving.last(), run.after)
  @front.replace(run, leaving)
}

// For two lines that have come next to each other. If they're moving apart, any crossing is past.
fn Sweep.look_ahead(edit self, lower: Line?, upper: Line?) {
  (a, b) = ((lower else return).edge, (upper else return).edge)
  if b.is_flatter_than(a) and segments_cross(a.left, a.right, b.left, b.right) {
    @crossings.push(FinePoint.at_crossing(a.left, a.right, b.left, b.right), FinePoint.is_before)
  }
}

// Says whether splitting the edges would add more vertices than the limit, and stops once it has.
fn Sweep.adds_more_than(self, limit: Int, edges: [Edge]) -> Bool {
  var added = 0
  for edge in edges {
    added += @split([edge.left, edge.right]).size - 2
    if added > limit { return true }
  }

  false
}

// Makes each piece that ends at one of these vertices run on past it, so that `split` skips it.
fn Sweep.join_pieces_at(edit self, vertices: Set<Point>) {
  for at in reverse 0..@pieces.size {
    piece = @pieces[at]
    if vertices.has(piece.right) { @pieces[at].right = @next_vertex(piece.right, piece) }
  }
}

// Returns the path with every vertex that the sweep found on it.
fn Sweep.split(self, path: [Point]) -> List<Point> {
  var points: List<Point> = [path[0]]
  for at in 1..path.size {
    edge = Edge.between(path[at - 1], path[at])
    first = points.size
    var vertex = @next_vertex(edge.left, edge)
    while vertex != edge.right {
      points.push(vertex)
      vertex = @next_vertex(vertex, edge)
    }

    if edge.right != path[at] { points[first..].reverse() }
    points.push(path[at])
  }

  points
}

// Follows the edge to the right from a vertex that's on it.
fn Sweep.next_vertex(self, from: Point, edge: Edge) -> Point {
  at = @pieces.partition_point(piece => {
    piece.left < from or (piece.left == from and piece.is_flatter_than(edge))
  })

  @pieces[at].right
}
