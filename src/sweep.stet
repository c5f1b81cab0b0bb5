// What the sweeps in survey and overlay have in common.
//
// A line sweeps across the map from left to right, and stops at each vertex. It leans very
// slightly, so it meets the points in their sorted order, and an upright edge is no special case.
// The front is the edges that the line cuts, from bottom to top. Edges can only cross after they've
// been next to each other there.
//
// The two differ in what they do about that, and in what their fronts hold:
// - survey's RingSweep judges the regions. A crossing is a flaw, so it ends there. Each ring's edge
//   is in the front, even along a shared border, because it says which polygon is above it.
// - overlay's CrossingSweep accepts anything. It stops at each crossing too, and goes on. Edges
//   that run along each other are in the front just once, so a road costs no more for being shared.
import ./block_list { BlockList, Run }
import ./geometry { Point, Side, in_order, segments_cross, side, turn }

// `left` is the end that the sweep meets first.
pub data Edge { left: Point, right: Point }

pub fn Edge.between(a: Point, b: Point) -> Edge {
  (left, right) = in_order(a, b)
  Edge { left, right }
}

// This is :left if the other edge points higher than this one does.
pub fn Edge.turn_to(self, other: Edge) -> Side { turn(@left, @right, other.left, other.right) }

pub fn Edge.crosses(self, other: Edge) -> Bool {
  segments_cross(@left, @right, other.left, other.right)
}

// An edge, along with whatever a sweep knows about it.
pub trait Swept { edge(self) -> Edge }

pub Edge is Swept {
  fn edge(self) -> Edge { self }
}

// Visits each stop once, in order, with the edges that begin there. Both ends of each edge have to
// be among the stops.
pub fn each_stop<T: Swept, E>(
  take stops: List<Point>,
  take edges: List<T>,
  visit: fn(Point, [T]) fails E,
) {
  stops.sort()
  stops.dedup()
  edges.sort_by(item => item.edge().left)
  var next = 0
  for point in stops {
    first = next
    while next < edges.size and edges[next].edge().left == point { next += 1 }
    visit(point, edges[first..next])
  }
}

pub fn empty_front<T>() -> BlockList<T> { BlockList.new(block_size: 128) }

// Returns the front's edges that the point is on, and the edges just below and above it.
pub fn edges_at<T: Swept + Copy>(front: BlockList<T>, point: Point) -> Run<T> {
  front.find_run(
    item => side(item.edge().left, item.edge().right, point) == :left,
    item => side(item.edge().left, item.edge().right, point) == :straight,
  )
}
