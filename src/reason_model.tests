// Two plain judges of whether a reported reason is true, and is the first that applies.
//
// The first removes the vertex anyway, and asks whether the map is then invalid or a town is in
// another region. So it shows that the harm is real, and doesn't just restate the program's rule.
// But routes may cross and enclose nothing, so removing one's vertex spoils no map. The second
// looks at what's in the triangle that the shortcut would cut off. That's closer to the program's
// own rule, but it covers routes, and which line the reason has to name.
import ./atlas { Atlas, Ring, Town }
import ./geometry { Point }
import ./model
import ./reasons { Blocked }
import ./route_model

// The first judge, for maps without routes.
pub fn is_right_by_trial(
  blocked: Blocked,
  before: [Ring],
  after: [Ring],
  towns: [Town],
  tolerance: Int,
) -> Bool {
  does_harm_named(blocked, before, after, towns, tolerance)
    and does_no_earlier_harm(blocked, before, after, tolerance)
}

// Returns the position of a ring that has the vertex, and the edge that would replace it there.
fn edge_past(rings: [Ring], vertex: Point) -> (Size, model.Segment) {
  for i, ring in rings {
    if ring.points.find(vertex) is some(at) {
      return (i, (ring.vertex(at - 1), ring.vertex(at + 1)))
    }
  }

  panic("a vertex was reported that isn't on the new map")
}

fn edges_both_ways(rings: [Ring]) -> List<model.Segment> {
  rings.flat_map(model.edges).flat_map(((a, b)) => [(a, b), (b, a)].map(e => e))
}

// Removes the vertex anyway, to see whether the harm that the reason names comes about.
fn does_harm_named(
  blocked: Blocked,
  before: [Ring],
  after: [Ring],
  towns: [Town],
  tolerance: Int,
) -> Bool {
  (i, edge) = edge_past(after, blocked.vertex)
  edges = edges_both_ways(after)
  match blocked.reason {
    :too_far(point) =>
      model.replaced_by(before[i], edge).has(point) and not model.is_within(edge, point, tolerance)
    :collapses => edges.has(edge)
    :touches(point) => point != blocked.vertex
      and point != edge.0
      and point != edge.1
      and edges.any(other => other.0 == point)
      and model.is_on(edge, point)
    :crosses(from, to) => edges.has((from, to)) and model.cross(edge, (from, to))
    :jumps_over_border(point) => not edges.any(other => model.cross(edge, other))
      and edges.any(other => other.0 == point)
      and model.is_in_triangle(edge.0, blocked.vertex, edge.1, point)
      and is_spoiled_without(after, blocked.vertex)
    :jumps_over_route(_, _) => false  // These maps have no routes.
    :moves_town(town, _) => {
      point = towns[town].point
      model.place(without(after, blocked.vertex), point) != model.place(after, point)
    }
  }
}

fn without(rings: [Ring], vertex: Point) -> List<Ring> {
  rings.map(ring => Ring { ..ring, points: ring.points.filter(point => point != vertex) })
}

fn is_spoiled_without(rings: [Ring], vertex: Point) -> Bool {
  forced = without(rings, vertex)
  forced.map(model.is_counterclockwise) != rings.map(model.is_counterclockwise)
    or not model.is_valid(forced)
}

// Removes the vertex anyway, to see that it does no harm that comes before the reason in the order
// of tolerance, collapse, line and town.
fn does_no_earlier_harm(blocked: Blocked, before: [Ring], after: [Ring], tolerance: Int) -> Bool {
  (i, edge) = edge_past(after, blocked.vertex)
  strays = model.replaced_by(before[i], edge).any(p => not model.is_within(edge, p, tolerance))
  collapses = edges_both_ways(after).has(edge)
  match blocked.reason {
    :too_far(_) => true
    :collapses => not strays
    :touches(_) | :crosses(_, _) | :jumps_over_border(_) | :jumps_over_route(_, _) =>
      not strays and not collapses
    :moves_town(_, _) => not strays
      and not collapses
      and not is_spoiled_without(after, blocked.vertex)
      and model.junctions(without(after, blocked.vertex)) == model.junctions(after)
  }
}

// Returns the first route in the file that has the vertex, or none if a ring has it.
pub fn route_at(map: Atlas, vertex: Point) -> Size? {
  if map.lines.rings.any(ring => ring.points.has(vertex)) { return none }
  map.lines.parts.first_where(part => part.points.has(vertex))?.route
}

// The second judge, for any map. `before` has to have been split.
pub fn is_right_by_geometry(blocked: Blocked, before: Atlas, after: Atlas, tolerance: Int) -> Bool {
  (vertex, lines) = (blocked.vertex, route_model.paths(after))
  i = lines.find_where(line => line.has(vertex)) else return false
  paths = route_model.replaced(route_model.paths(before)[i], lines[i])
  at = paths.find_where(path => path.last() == vertex) else return false
  original = paths[at] + paths[(at + 1) % paths.size]
  (a, b) = (original[0], original[original.size - 1])
  edges = lines.flat_map(line => route_model.edges(line) + route_model.edges(line.reversed()))

  strays = original.filter(p => not model.is_within((a, b), p, tolerance))
  if not strays.is_empty() { return blocked.reason is :too_far(p) and strays.has(p) }
  if edges.has((a, b)) { return blocked.reason == :collapses }

  crossed = edges.filter(edge => model.cross((a, b), edge))
  others = route_model.vertices(after).filter(p => p != a and p != vertex and p != b)
  touched = others.filter(p => model.is_on((a, b), p))
  jumped = others.filter(p => crossed.is_empty() and model.is_in_triangle(a, vertex, b, p))
  match blocked.reason {
    :too_far(_) | :collapses => false
    :touches(p) => touched.has(p)
    :crosses(from, to) => crossed.has((from, to))
    :jumps_over_border(p) => jumped.has(p) and route_at(after, p) is none
    :jumps_over_route(route, p) => jumped.has(p)
      and route_at(after, p) == route
      and jumped.all(other => route_at(after, other) is some(named) and route <= named)
    :moves_town(town, effect) => {
      p = after.towns[town].point
      crossed.is_empty()
        and touched.is_empty()
        and jumped.is_empty()
        and not route_model.is_spared([a, vertex, b], p)
        and (effect == :hit) == model.is_on((a, b), p)
        and (effect == :passed_over) == model.is_in_triangle(a, vertex, b, p)
    }
  }
}
