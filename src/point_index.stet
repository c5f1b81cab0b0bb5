// Finds the points in some part of the map without looking at all the others. It's a k-d tree.
import ./geometry { Bounds, Point }

const leaf_size = 8

// A point's id is its position in the list that the index was made from.
data Entry { point: Point, id: Size, is_present: Bool }

// A node has the entries from low to high. Its two halves are the nodes `children` and the next.
data Node { low: Size, high: Size, bounds: Bounds, present: Size, children: Size? }

pub type PointIndex { entries: List<Entry>, nodes: List<Node>, position_of: List<Size> }

pub fn PointIndex.new(points: [Point]) -> PointIndex {
  var entries = List.filled_by(points.size, id => Entry { point: points[id], id, is_present: true })
  var nodes = List<Node>(), next = 0
  if not entries.is_empty() { nodes.push(node_for(entries, 0, entries.size)) }
  while nodes.get(next) is some(node) {
    if node.high - node.low > leaf_size {
      is_wide = node.bounds.is_wide()
      entries[node.low..node.high].sort_by_int(e => if is_wide { e.point.x } else { e.point.y })
      middle = (node.low + node.high) / 2
      nodes[next].children = nodes.size
      nodes.push(node_for(entries, node.low, middle))
      nodes.push(node_for(entries, middle, node.high))
    }

    next += 1
  }

  var position_of: List<Size> = List.filled(points.size, 0)
  for position, entry in entries { position_of[entry.id] = position }
  PointIndex { entries, nodes, position_of }
}

fn node_for(entries: [Entry], low: Size, high: Size) -> Node {
  var bounds = Bounds.around(entries[low].point)
  for entry in entries[low..high] { bounds = bounds.including(entry.point) }
  Node { low, high, bounds, present: high - low, children: none }
}

pub fn PointIndex.point(self, id: Size) -> Point { @entries[@position_of[id]].point }

pub fn PointIndex.remove(edit self, id: Size) {
  require @entries[@position_of[id]].is_present

  position = @position_of[id]
  @entries[position].is_present = false
  var at = 0
  loop {
    @nodes[at].present -= 1
    first = @nodes[at].children else return
    at = if position < @nodes[first].high { first } else { first + 1 }
  }
}

// Returns the id of a point that `accepts` likes. A rectangle is skipped unless `may_hold` is true
// of it.
pub fn PointIndex.find(
  self,
  may_hold: fn(Bounds) -> Bool,
  accepts: fn(Size, Point) -> Bool,
) -> Size? {
  if @nodes.is_empty() { none } else { @find_below(0, may_hold, accepts) }
}

fn PointIndex.find_below(
  self,
  at: Size,
  may_hold: fn(Bounds) -> Bool,
  accepts: fn(Size, Point) -> Bool,
) -> Size? {
  node = @nodes[at]
  if node.present == 0 or not may_hold(node.bounds) { return none }
  if node.children is some(first) {
    return @find_below(first, may_hold, accepts) else @find_below(first + 1, may_hold, accepts)
  }

  for entry in @entries[node.low..node.high] {
    if entry.is_present and accepts(entry.id, entry.point) { return entry.id }
  }

  none
}
