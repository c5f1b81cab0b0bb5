// Finds the points in some part of the map without looking at all the others. It's a k-d tree.
//
// Where lines are packed side by side, any upright rectangle around one edge holds points of them
// all. So a node like that is split along its grain, which is the way that those lines run.
import ./cells { Cell }
import ./geometry { Bounds, Point, are_nearly_parallel, dot_product, grid_distance, turn }
import ./strips { Strip }

const leaf_size = 8

// A smaller node than this has too few lines to be worth splitting along its grain.
const min_size_for_grain = 24

// The direction from one point to another.
type Grain = (Point, Point)

// A point's id is its position in the list that the index was made from.
pub data Entry { point: Point, id: Size, is_present: Bool }

// A node has the entries from low to high. Its two halves are the nodes `children` and the next.
pub data Node { low: Size, high: Size, cell: Cell, present: Size, children: Size? }

pub type PointIndex {
  pub readonly entries: List<Entry>,
  pub readonly nodes: List<Node>,
  position_of: List<Size>,
}
  claim @position_of.size == @entries.size
  claim every id, position in @position_of {
    position < @entries.size and @entries[position].id == id
  }
  claim every position, entry in @entries {
    entry.id < @entries.size and @position_of[entry.id] == position
  }
  claim is_tree(@nodes, @entries.size)
  claim every node in @nodes { surrounds(node, @entries) and counts_all(node, @entries) }

// The first node has all the entries, and each node's halves have all of its own.
spec fn is_tree(nodes: [Node], size: Int) -> Bool {
  (if nodes.size == 0 { size == 0 } else { nodes[0].low == 0 and nodes[0].high == size })
    and every at, node in nodes {
      node.low <= node.high <= size
        and if node.children is some(first) {
          at < first < nodes.size - 1
            and nodes[first].low == node.low
            and nodes[first].high == nodes[first + 1].low
            and nodes[first + 1].high == node.high
        }
    }
}

spec fn surrounds(node: Node, entries: [Entry]) -> Bool {
  node.high <= entries.size and every at in node.low..node.high { node.cell.has(entries[at].point) }
}

// A count that's too high would only make a search slower.
spec fn counts_all(node: Node, entries: [Entry]) -> Bool {
  node.low <= node.high <= entries.size
    and node.present >= entries[node.low..node.high].count(entry => entry.is_present)
}

// Returns the point with this id, unless it has been removed.
pub spec fn PointIndex.get(self, id: Int) -> Point? {
  entry = try @entries.get(try @position_of.get(id))
  if entry.is_present { entry.point } else { none }
}

pub fn PointIndex.new(points: [Point]) -> PointIndex {
  claim every id: Int { result.get(id) == points.get(id) }

  var entries = List.filled_by(points.size, id => Entry { point: points[id], id, is_present: true })
  spec unsorted = entries
  nodes = arrange(edit entries, points)
  var position_of: List<Size> = List.filled(points.size, 0)
  for position, entry in entries {
    invariant every earlier in 0..position { position_of[entries[earlier].id] == earlier }

    position_of[entry.id] = position
  }

  PointIndex { entries, nodes, position_of }
}

// Sorts the entries so that each node's are together, and returns the nodes.
fn arrange(edit entries: List<Entry>, points: [Point]) -> List<Node> {
  claim is_permutation(entries, old entries) and is_tree(result, entries.size)
  claim every node in result {
    surrounds(node, entries) and node.present == node.high - node.low
  }

  var nodes = List<Node>(), next = 0
  if not entries.is_empty() { nodes.push(node_for(entries, 0, entries.size, none)) }
  while nodes.get(next) is some(node) {
    // Sorting a node that's still waiting moves no entry into or out of another node.
    invariant 0 <= next and every waiting in next..nodes.size {
      every at, other in nodes {
        are_apart(nodes[waiting], other)
          or at == waiting
          or (at < next and is_part(nodes[waiting], other))
      }
    }

    (low, high) = (node.low, node.high)
    if high - low > leaf_size {
      grain = grain_of(entries[low..high], node.cell.bounds, points)
      sort_across(edit entries, node, grain)
      middle = (low + high) / 2
      nodes[next].children = nodes.size
      nodes.push(node_for(entries, low, middle, grain))
      nodes.push(node_for(entries, middle, high, grain))
    }

    next += 1
  }

  nodes
}

spec fn are_apart(a: Node, b: Node) -> Bool { a.high <= b.low or b.high <= a.low }
spec fn is_part(a: Node, b: Node) -> Bool { b.low <= a.low and a.high <= b.high }

// Points are mostly listed line by line, so each one's edge is taken to run to the next. A node has
// a grain if a few of its edges are all parallel, each spans a good part of it, and none turns back
// as a comb's do, whose shortcuts run across them. A wrong guess only costs time.
fn grain_of(entries: [Entry], bounds: Bounds, points: [Point]) -> Grain? {
  if entries.size < min_size_for_grain { return none }
  middle = entries[entries.size / 2]
  (a, b) = (middle.point, try points.get(middle.id + 1))
  for eighths in [1, 3, 5, 7] {
    entry = entries[entries.size * eighths / 8]
    (c, d) = (entry.point, try points.get(entry.id + 1))
    is_long = 4 * grid_distance(c, d) >= grid_distance(bounds.low, bounds.high)
    if not is_long or not are_nearly_parallel(a, b, c, d) { return none }
    if dot_product(try points.get(entry.id - 1), c, c, d).sign() <= 0 { return none }
  }

  (a, b)
}

// Sorts a node's entries from the right of its grain to the left, or else along its longer side.
fn sort_across(edit entries: List<Entry>, node: Node, grain: Grain?) {
  require node.low <= node.high <= entries.size
  claim is_permutation(entries, old entries)
  claim every other: Node {
    if surrounds(other, old entries) and (are_apart(node, other) or is_part(node, other)) {
      surrounds(other, entries)
    }
  }

  if grain is some((a, b)) {
    return entries[node.low..node.high].sort_with((p, q) => turn(a, b, p.point, q.point) == :left)
  }

  is_wide = node.cell.bounds.is_wide()
  entries[node.low..node.high].sort_by_int(e => if is_wide { e.point.x } else { e.point.y })
}

fn node_for(entries: [Entry], low: Size, high: Size, grain: Grain?) -> Node {
  claim result == Node { low, high, cell: result.cell, present: high - low, children: none }
  claim surrounds(result, entries)

  var bounds = Bounds.around(entries[low].point)
  for entry in entries[low..high] { bounds = bounds.including(entry.point) }
  var cell = Cell { bounds }
  if grain is some((a, b)) {
    cell.strip = Box.of(Strip.along(a, b, entries[low..high].map(entry => entry.point)))
  }

  Node { low, high, cell, present: high - low, children: none }
}

pub fn PointIndex.point(self, id: Size) -> Point {
  claim if @get(id) is some(point) { result == point }

  @entries[@position_of[id]].point
}

pub fn PointIndex.remove(edit self, id: Size) {
  require @entries[@position_of[id]].is_present
  claim every other: Int {
    @get(other) == if other == id { none } else { (old self).get(other) }
  }

  position = @position_of[id]
  @entries[position].is_present = false
  var at = 0
  loop {
    invariant 0 <= at < @nodes.size and @nodes[at].low <= position < @nodes[at].high
    invariant every i, node in @nodes {
      surrounds(node, @entries) and counts_all(node, if i < at { @entries } else { old @entries })
    }

    @nodes[at].present -= 1
    first = @nodes[at].children else return
    at = if position < @nodes[first].high { first } else { first + 1 }
  }
}

// Returns the id of a point that `accepts` likes. A cell is skipped unless `may_hold` is true
// of it. The search starts from `near`, or else from the left or the bottom.
pub fn PointIndex.find(
  self,
  may_hold: fn(Cell) -> Bool,
  accepts: fn(Size, Point) -> Bool,
  near: Point? = none,
) -> Size? {
  claim if result is some(id) { @get(id) is some(point) and accepts(id, point) }
  claim every id: Size {
    if result is none and @get(id) is some(point) {
      not accepts(id, point) or any cell: Cell { cell.has(point) and not may_hold(cell) }
    }
  }

  if @nodes.is_empty() { none } else { @find_below(0, may_hold, accepts, near) }
}

fn PointIndex.find_below(
  self,
  at: Size,
  may_hold: fn(Cell) -> Bool,
  accepts: fn(Size, Point) -> Bool,
  near: Point?,
) -> Size? {
  require at < @nodes.size
  claim if result is some(id) { @get(id) is some(point) and accepts(id, point) }
  claim every position in @nodes[at].low..@nodes[at].high {
    entry = @entries[position]
    if result is none and entry.is_present {
      not accepts(entry.id, entry.point)
        or any cell: Cell { cell.has(entry.point) and not may_hold(cell) }
    }
  }

  node = @nodes[at]
  if node.present == 0 or not may_hold(node.cell) { return none }
  if node.children is some(first) {
    is_reversed = near is some(point) and node.has_in_second_half(point, @nodes[first + 1])
    (sooner, later) = if is_reversed { (first + 1, first) } else { (first, first + 1) }
    return @find_below(sooner, may_hold, accepts, near)
      else @find_below(later, may_hold, accepts, near)
  }

  for entry in @entries[node.low..node.high] {
    if entry.is_present and accepts(entry.id, entry.point) { return entry.id }
  }

  none
}

// The point is on the second half's side of the line that divides the node. It may be outside both.
fn Node.has_in_second_half(self, point: Point, second: Node) -> Bool {
  if second.cell.strip is some(strip) { return not strip.value.has_on_right(point) }
  low = second.cell.bounds.low
  if @cell.bounds.is_wide() { point.x >= low.x } else { point.y >= low.y }
}
