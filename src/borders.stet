// Cuts a map's rings into borders, so that a stretch that two neighbors share is handled once.
import ./atlas { Ring }
import ./geometry { Point }
import ./survey { Survey }

// A line from one junction to the next. If it comes back to its start, that point is listed twice.
pub data Border {
  points: List<Point>,
  // A loop is a whole ring with no junction, so it has no fixed ends. It starts at its least point.
  is_loop: Bool,
  // One region if there's open ground on the other side, and otherwise two.
  regions: List<Size>,
}

pub fn find(map: Survey) -> List<Border> {
  // A border is known by its first edge.
  var borders = Map<(Point, Point), Border>()
  for ring in map.rings {
    for points in take cut(ring, map.junctions) {
      first_edge = (points[0], points[1])
      is_loop = not map.junctions.has(points[0])
      edit border = borders.get_or_insert(first_edge, Border { points, is_loop, regions: [] })
      border.regions.push(ring.region)
    }
  }

  borders.values()
}

fn cut(ring: Ring, junctions: Set<Point>) -> List<List<Point>> {
  start = ring.points.find_where(point => junctions.has(point)) else ring.least_vertex()
  var pieces = List<List<Point>>(), piece: List<Point> = [ring.vertex(start)]
  for step in 1..=ring.points.size {
    point = ring.vertex(start + step)
    piece.push(point)
    if step == ring.points.size or junctions.has(point) {
      pieces.push(in_standard_direction(replace(edit piece, [point])))
    }
  }

  pieces
}

// Both neighbors have to arrive at the same list, whichever way their rings run.
fn in_standard_direction(take points: List<Point>) -> List<Point> {
  last = points.size - 1
  if (points[last], points[last - 1]) < (points[0], points[1]) { points.reverse() }
  points
}
