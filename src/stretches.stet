// Cuts a map's lines into stretches, so that one that several lines share is handled once. A
// stretch that bounds a region is a border. Any other is a stretch of route alone.
import ./atlas { Ring }
import ./geometry { Point }
import ./survey { Survey }

// It runs from one junction to the next. If it comes back to its start, that point is listed twice.
pub data Stretch {
  points: List<Point>,
  // A loop is a whole ring with no junction, so it has no fixed ends. It starts at its least point.
  is_loop: Bool,
  // One region if there's open ground on the other side, and otherwise two. A route alone has none.
  regions: List<Size>,
  // Each route that runs along it, in the file's order.
  routes: List<Size> = [],
}

pub fn Stretch.is_border(self) -> Bool { not @regions.is_empty() }

// Returns the route that a stretch of route alone is named for.
pub fn Stretch.route(self) -> Size? {
  if @is_border() { none } else { @routes.first() }
}

// The borders come first. The rest are in the file's order, and then along each route.
pub fn find(map: Survey) -> List<Stretch> {
  // A stretch is known by its first edge.
  var stretches = Map<(Point, Point), Stretch>()
  for ring in map.lines.rings {
    for points in take cut_ring(ring, map.junctions) {
      first_edge = (points[0], points[1])
      is_loop = not map.junctions.has(points[0])
      edit stretch = stretches.get_or_insert(first_edge, Stretch { points, is_loop, regions: [] })
      stretch.regions.push(ring.region)
    }
  }

  for part in map.lines.parts {
    for points in take cut(part.points, map.junctions) {
      first_edge = (points[0], points[1])
      edit stretch =
        stretches.get_or_insert(first_edge, Stretch { points, is_loop: false, regions: [] })
      if stretch.routes.last() != part.route { stretch.routes.push(part.route) }
    }
  }

  stretches.values()
}

fn cut_ring(ring: Ring, junctions: Set<Point>) -> List<List<Point>> {
  start = ring.points.find_where(point => junctions.has(point)) else ring.least_vertex()
  cut(ring.points[start..] + ring.points[..start + 1], junctions)
}

fn cut(path: [Point], junctions: Set<Point>) -> List<List<Point>> {
  var pieces = List<List<Point>>(), piece: List<Point> = [path[0]]
  for at in 1..path.size {
    point = path[at]
    piece.push(point)
    if at == path.size - 1 or junctions.has(point) {
      pieces.push(in_standard_direction(replace(edit piece, [point])))
    }
  }

  pieces
}

// All that share a stretch have to arrive at the same list, whichever way they run.
fn in_standard_direction(take points: List<Point>) -> List<Point> {
  last = points.size - 1
  if (points[last], points[last - 1]) < (points[0], points[1]) { points.reverse() }
  points
}
