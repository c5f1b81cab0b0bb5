// Lays a map's routes over its rings, and finds where they touch and cross.
//
// All the lines are swept as sweep.stet describes. Here edges may cross, so the sweep also stops at
// each crossing, where they change places in the front.
import ./atlas { Lines, RoutePart }
import ./block_list { BlockList, Run }
import ./fine_point { FinePoint }
import ./geometry { Point, side }
import ./survey { Survey }
import ./sweep { Edge, Swept, each_stop, edges_at, empty_front }

// Makes a survey of a map's rings into one of all its lines.
//
// Hundreds of routes along one road would each gain all of its vertices. So if the lines would gain
// more than `max_gains` in all, each vertex that's in the middle of an edge and isn't a junction is
// left out instead. Every line runs straight through it, so none of them moves.
pub fn add_routes(edit found: Survey, parts: [RoutePart], max_gains: Int) {
  found.lines.parts = parts
  var sweep = sweep_lines(found.lines)
  for part in parts { sweep.junctions.extend(ends_and_turns(part.points)) }

  can_leave_out = not sweep.junctions.has_all(sweep.mid_edge)
  if can_leave_out and sweep.adds_more_than(max_gains, all_edges(found.lines)) {
    found.left_out = sweep.mid_edge.difference(sweep.junctions)
    sweep.join_pieces_at(found.left_out)
    leave_out(edit found.lines, found.left_out)
  }

  for edit ring in found.lines.rings {
    var points = sweep.split(ring.points + [ring.points[0]])
    points.pop()
    ring.points = points
  }

  for edit part in found.lines.parts { part.points = sweep.split(part.points) }
  found.junctions = sweep.junctions
}

fn leave_out(edit lines: Lines, vertices: Set<Point>) {
  for edit ring in lines.rings { ring.points = ring.points.filter(p => not vertices.has(p)) }
  for edit part in lines.parts { part.points = part.points.filter(p => not vertices.has(p)) }
}

// Returns a part's two ends, and each vertex where it turns straight back.
fn ends_and_turns(points: [Point]) -> List<Point> {
  var found: List<Point> = [points[0], points[points.size - 1]]
  for at in 1..points.size - 1 {
    (from, vertex, to) = (points[at - 1], points[at], points[at + 1])
    if (from < vertex) == (to < vertex) and side(from, vertex, to) == :straight {
      found.push(vertex)
    }
  }

  found
}

fn all_edges(lines: Lines) -> List<Edge> {
  var edges = List<Edge>()
  for ring in lines.rings {
    for at, from in ring.points { edges.push(Edge.between(from, ring.vertex(at + 1))) }
  }

  for part in lines.parts {
    for at in 1..part.points.size {
      edges.push(Edge.between(part.points[at - 1], part.points[at]))
    }
  }

  edges
}

// The other edge points higher than this one does.
fn is_flatter(edge: Edge, other: Edge) -> Bool { edge.turn_to(other) == :left }

// Returns one edge for each direction in which these leave a point, from bottom to top. It's the
// one that reaches farthest.
fn merged(take edges: List<Edge>) -> List<Edge> {
  edges.sort_with(is_flatter)
  var longest = List<Edge>()
  for edge in edges {
    if edit longest.last() is some(last) and not is_flatter(last, edge) {
      last.right = max(last.right, edge.right)
    } else {
      longest.push(edge)
    }
  }

  longest
}

// One or more edges that run along each other, from the last vertex that the sweep found on them.
// `piece` is its position in the sweep's list.
data Strand { ends: Edge, piece: Size, is_crossed: Bool = false }

Strand is Swept {
  fn edge(self) -> Edge { @ends }
}

type CrossingSweep {
  front: BlockList<Strand> = empty_front(),
  // The crossings ahead, of strands that have been neighbors. One may be listed many times.
  crossings: Heap<FinePoint> = Heap(),
  // The map's lines, cut at every vertex. They're in order of their left ends, and then from bottom
  // to top. One that's still in the front is yet to be cut.
  pieces: List<Edge> = [],
  junctions: Set<Point> = Set(),
  // The vertices that are in the middle of an edge.
  mid_edge: Set<Point> = Set(),
}

fn sweep_lines(lines: Lines) -> CrossingSweep {
  edges = all_edges(lines)
  stops = edges.map(edge => edge.left) + edges.map(edge => edge.right)
  var sweep = CrossingSweep {}
  each_stop(stops, edges, (point, starting) => {
    while sweep.take_crossing_before(FinePoint.of(point)) is some(crossing) {
      sweep.cross(crossing)
    }

    sweep.visit(point, starting)
  })

  sweep
}

// Returns the next crossing, unless it's beyond the vertex or at it. Strands that cross at a vertex
// are cut there, so they only meet.
fn CrossingSweep.take_crossing_before(edit self, vertex: FinePoint) -> FinePoint? {
  crossing = try @take_crossing_up_to(vertex)
  while @take_crossing_up_to(crossing) is not none {}  // It may be listed again.
  if crossing.is_before(vertex) { crossing } else { none }
}

fn CrossingSweep.take_crossing_up_to(edit self, limit: FinePoint) -> FinePoint? {
  if limit.is_before(try @crossings.peek()) { return none }
  @crossings.pop(FinePoint.is_before)
}

// Moves the front past a crossing, where the strands through it reverse their order.
fn CrossingSweep.cross(edit self, crossing: FinePoint) {
  run = @front.find_run(
    strand => crossing.side_of(strand.ends.left, strand.ends.right) == :left,
    strand => crossing.side_of(strand.ends.left, strand.ends.right) == :straight,
  )

  @replace(run, run.items.reversed().map(strand => Strand { ..strand, is_crossed: true }))
}

// Moves the front past a vertex, where the edges in `starting` begin.
fn CrossingSweep.visit(edit self, point: Point, starting: [Edge]) {
  run = edges_at(@front, point)
  var edges = copy starting
  for strand in run.items {
    @pieces[strand.piece].right = point
    if strand.is_crossed { @junctions.extend([strand.ends.left, point]) }
    if strand.ends.right != point {
      edges.push(Edge { left: point, right: strand.ends.right })
      @mid_edge.add(point)
    }
  }

  var leaving = List<Strand>()
  for edge in merged(edges) {
    leaving.push(Strand { ends: edge, piece: @pieces.size })
    @pieces.push(edge)
  }

  if run.items.size + leaving.size > 2 { @junctions.add(point) }
  @replace(run, leaving)
}

fn CrossingSweep.replace(edit self, run: Run<Strand>, take leaving: List<Strand>) {
  @look_ahead(run.before, leaving.first() else run.after)
  @look_ahead(leaving.last(), run.after)
  @front.replace(run, leaving)
}

// For two strands that have come next to each other. If they're moving apart, any crossing is past.
fn CrossingSweep.look_ahead(edit self, lower: Strand?, upper: Strand?) {
  (a, b) = ((lower else return).ends, (upper else return).ends)
  if is_flatter(b, a) and a.crosses(b) {
    @crossings.push(FinePoint.at_crossing(a.left, a.right, b.left, b.right), FinePoint.is_before)
  }
}

// Says whether splitting the edges would add more vertices than the limit, and stops once it has.
fn CrossingSweep.adds_more_than(self, limit: Int, edges: [Edge]) -> Bool {
  var added = 0
  for edge in edges {
    added += @split([edge.left, edge.right]).size - 2
    if added > limit { return true }
  }

  false
}

// Makes each piece that ends at one of these vertices run on past it, so that `split` skips it.
fn CrossingSweep.join_pieces_at(edit self, vertices: Set<Point>) {
  for at in reverse 0..@pieces.size {
    piece = @pieces[at]
    if vertices.has(piece.right) { @pieces[at].right = @next_vertex(piece.right, piece) }
  }
}

// Returns the path with every vertex that the sweep found on it.
fn CrossingSweep.split(self, path: [Point]) -> List<Point> {
  var points: List<Point> = [path[0]]
  for at in 1..path.size {
    edge = Edge.between(path[at - 1], path[at])
    first = points.size
    var vertex = @next_vertex(edge.left, edge)
    while vertex != edge.right {
      points.push(vertex)
      vertex = @next_vertex(vertex, edge)
    }

    if edge.right != path[at] { points[first..].reverse() }
    points.push(path[at])
  }

  points
}

// Follows the edge to the right from a vertex that's on it.
fn CrossingSweep.next_vertex(self, from: Point, edge: Edge) -> Point {
  at = @pieces.partition_point(piece => {
    piece.left < from or (piece.left == from and is_flatter(piece, edge))
  })

  @pieces[at].right
}
