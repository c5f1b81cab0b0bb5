// Removing other vertices doesn't part two that are next to each other.
part of rules

pub proof fn fixed_edges_stay(
  before: Lines,
  after: Lines,
  kept: Set<Point>,
  tolerances: Tolerances,
  points: [Point],
) {
  require rings_only_lose_vertices(before.rings, after.rings, kept)
  require parts_are_shortened(before.parts, after.parts, kept, tolerances, points)
  claim keeps_fixed_edges(before, after, kept)

  prove every edge: Edge {
    if edge.is_in(before) and edge.is_kept(kept) { edge.is_in(after) }
  } by {
    if before.rings.find_where(ring => has_edge(closed(ring.points), edge.from, edge.to))
        is some(i) {
      ring_keeps_edge(before.rings[i].points, kept, edge)
      prove has_edge(closed(after.rings[i].points), edge.from, edge.to)
    } else if before.parts.find_where(part => has_edge(part.points, edge.from, edge.to))
        is some(i) {
      path_keeps_edge(before.parts[i].points, kept, edge)
    }
  }
}

proof fn path_keeps_edge(path: [Point], kept: Set<Point>, edge: Edge) {
  require has_edge(path, edge.from, edge.to), edge.is_kept(kept)
  claim has_edge(path.filter(point => kept.has(point)), edge.from, edge.to)

  last = path.size - 1
  if has_edge(path[..last], edge.from, edge.to) { path_keeps_edge(path[..last], kept, edge) }
}

proof fn ring_keeps_edge(ring: [Point], kept: Set<Point>, edge: Edge) {
  require has_edge(closed(ring), edge.from, edge.to), edge.is_kept(kept)
  claim has_edge(closed(ring.filter(point => kept.has(point))), edge.from, edge.to)

  path_keeps_edge(closed(ring), kept, edge)
}
