// The report's searches of a point index that won't change any more. Each point has a reach, which
// is a rectangle of the caller's. A node can then be skipped for its points' reaches or ids, even
// where they're in the ground that's searched. Unlike the index's own search, these are only
// tested.
import ./cells { Cell }
import ./geometry { Bounds, Point }
import ./point_index { PointIndex }

// There's a digest for each node of the index, which is none if all of its points were removed.
pub type ReachIndex { index: read PointIndex, digests: List<Digest?> }

// Of the points that a node still has, the least id, and the bounds of all their reaches.
data Digest { least_id: Size, reach: Bounds }

fn combined(first: Digest?, second: Digest?) -> Digest? {
  (some(a), some(b)) = (first, second) else return first else second
  Digest {
    least_id: min(a.least_id, b.least_id),
    reach: a.reach.including(b.reach.low).including(b.reach.high),
  }
}

pub fn ReachIndex.new(index: PointIndex, reach_of: fn(Size) -> Bounds) -> ReachIndex {
  var digests: List<Digest?> = List.filled(index.nodes.size, none)
  for at, node in reverse index.nodes {
    if node.children is some(first) {
      digests[at] = combined(digests[first], digests[first + 1])
      continue
    }

    for entry in index.entries[node.low..node.high] {
      if not entry.is_present { continue }
      digests[at] = combined(digests[at], Digest { least_id: entry.id, reach: reach_of(entry.id) })
    }
  }

  ReachIndex { index, digests }
}

// Which point to return, if several are accepted. The index's own search would find the first.
pub type Pick = first_from_left | least_id

// Returns the id of a point that `accepts` likes. A node is skipped unless `may_hold` is true of
// its cell and its reach.
pub fn ReachIndex.find(
  self,
  pick: Pick,
  may_hold: fn(Cell, Bounds) -> Bool,
  accepts: fn(Size, Point) -> Bool,
) -> Size? {
  var best: Size? = none, waiting: List<Size> = if @digests.is_empty() { [] } else { [0] }
  while waiting.pop() is some(at) {
    (node, some(digest)) = (@index.nodes[at], @digests[at]) else continue
    if not is_less(digest.least_id, best) or not may_hold(node.cell, digest.reach) { continue }
    if node.children is some(first) {
      // If the half with the least id is searched sooner, the other can usually be skipped.
      is_reversed = pick == :least_id and @digests[first]?.least_id != digest.least_id
      (sooner, later) = if is_reversed { (first + 1, first) } else { (first, first + 1) }
      waiting.extend([later, sooner])
      continue
    }

    for entry in @index.entries[node.low..node.high] {
      if entry.is_present and is_less(entry.id, best) and accepts(entry.id, entry.point) {
        if pick == :first_from_left { return entry.id }
        best = entry.id
      }
    }
  }

  best
}

fn is_less(id: Size, best: Size?) -> Bool {
  if best is some(other) { id < other } else { true }
}
