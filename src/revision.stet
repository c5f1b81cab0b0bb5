// A ring before and after some of its vertices were removed, with each new edge matched to the
// path along the old ring that it replaced.
part proofs/laps

import ./geometry { Point }
import ./landmarks { Landmarks, spares }
import ./rays { closed, crossings, has_edge, is_on_path, standing }
import ./sliver
import ./tolerance { Spot, Tolerance, vertices_are_enough }

pub type Revision {
  pub readonly before: [Point],
  pub readonly after: [Point],
  pub readonly kept: read Set<Point>,
  // The old ring is listed twice over, so that a path past its first vertex is a plain range.
  twice: List<Point>,
  // The position in `twice` of each new vertex, and then of the first one again.
  cuts: List<Size>,
}
  claim @twice == @before + @before and @after.size > 0 and @cuts.size == @after.size + 1
  claim @cuts[0] < @before.size and @cuts[@after.size] == @cuts[0] + @before.size
  claim every edge in 0..@after.size {
    skips_none_kept(@before, @kept, @cuts[edge], @cuts[edge + 1])
      and @twice[@cuts[edge]] == closed(@after)[edge]
      and @twice[@cuts[edge + 1]] == closed(@after)[edge + 1]
  }

// Going forward around the ring from one position to the other passes no vertex that's kept.
pub spec fn skips_none_kept(ring: [Point], kept: Set<Point>, start: Int, end: Int) -> Bool {
  0 <= start < end < 2 * ring.size
    and every at in start + 1..end { not kept.has((ring + ring)[at]) }
}

// Returns none unless `after` is just the vertices of `before` that are kept, in the same order.
pub fn Revision.of(before: [Point], after: [Point], kept: Set<Point>) -> Revision? {
  claim if result is some(revision) {
    revision.before == before
      and revision.after == after
      and identical(revision.kept, kept)
      and after == before.filter(point => kept.has(point))
  }

  var cuts = List<Size>()
  for at, point in before {
    invariant after[..cuts.size] == before[..at].filter(each => kept.has(each))
    invariant cuts.size <= after.size
      and every i, cut in cuts { cut < at and before[cut] == after[i] }
    invariant every i in 1..cuts.size { skips_none_kept(before, kept, cuts[i - 1], cuts[i]) }
    invariant every other in 0..at {
      if kept.has(before[other]) { cuts.size > 0 and cuts[0] <= other <= cuts[cuts.size - 1] }
    }

    if not kept.has(point) { continue }
    if after.get(cuts.size) != point { return none }
    cuts.push(at)
  }

  if cuts.is_empty() or cuts.size < after.size { return none }
  cuts.push(cuts[0] + before.size)
  Revision { before, after, kept, twice: before + before, cuts }
}

// The old vertices that a new edge replaced, along with its own two.
fn Revision.replaced_by(self, edge: Size) -> [Point] { @twice[@cuts[edge]..@cuts[edge + 1] + 1] }

spec fn Revision.path(self, edge: Int) -> [Point] {
  require 0 <= edge < @after.size

  @twice[@cuts[edge]..@cuts[edge + 1] + 1]
}

// The two rings are within the tolerance of each other everywhere, and so are each new edge and the
// path that it replaced.
pub spec fn is_close(
  before: [Point],
  after: [Point],
  kept: Set<Point>,
  tolerance: Tolerance,
) -> Bool {
  tolerance.spans(closed(before), closed(after)) and every edge in 0..after.size {
    (a, b) = (closed(after)[edge], closed(after)[edge + 1])
    any start in 0..2 * before.size {
      any end in 0..2 * before.size {
        joins(before, kept, start, end, a, b)
          and tolerance.spans((before + before)[start..end + 1], [a, b])
      }
    }
  }
}

pub spec fn joins(
  ring: [Point],
  kept: Set<Point>,
  start: Int,
  end: Int,
  a: Point,
  b: Point,
) -> Bool {
  skips_none_kept(ring, kept, start, end) and (ring + ring)[start] == a and (ring + ring)[end] == b
}

pub fn Revision.is_within(self, tolerance: Tolerance) -> Bool {
  claim if result { is_close(@before, @after, @kept, tolerance) }

  for edge in 0..@after.size {
    path = @replaced_by(edge)
    (a, b) = (path[0], path[path.size - 1])
    for at in 1..path.size - 1 {
      if not tolerance.allows(a, b, path[at]) { return false }
    }

    proof vertices_are_enough(tolerance, path)
  }

  proof rings_are_close(self, tolerance)
  true
}

spec fn Revision.chord(self, edge: Int) -> [Point] {
  require 0 <= edge < @after.size

  [closed(@after)[edge], closed(@after)[edge + 1]]
}

// Each of the points is inside the new ring, outside it or on it, just as it was with the old one.
pub spec fn leaves_in_place(before: [Point], after: [Point], points: [Point]) -> Bool {
  every point in points { standing(after, point) == standing(before, point) }
}

// Each new edge replaced a path along the old ring without affecting any of the points.
pub spec fn each_edge_spares(
  before: [Point],
  after: [Point],
  kept: Set<Point>,
  points: [Point],
) -> Bool {
  every edge in 0..after.size {
    any start in 0..2 * before.size {
      any end in 0..2 * before.size {
        joins(before, kept, start, end, closed(after)[edge], closed(after)[edge + 1])
          and spares((before + before)[start..end + 1], points)
      }
    }
  }
}

pub fn Revision.spares_all(self, landmarks: Landmarks) -> Bool {
  claim if result { leaves_in_place(@before, @after, landmarks.points) }
  claim if result { each_edge_spares(@before, @after, @kept, landmarks.points) }

  for edge in 0..@after.size {
    if not landmarks.are_spared_by(@replaced_by(edge)) { return false }
  }

  proof rings_agree(self, landmarks.points)
  true
}
