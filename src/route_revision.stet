// A part of a route before and after some of its vertices were removed, with each new edge matched
// to the path that it replaced. Unlike a ring, it has two ends, and may pass a vertex many times.
import ./geometry { Point }
import ./landmarks { Landmarks, spares }
import ./tolerance { Tolerance, vertices_are_enough }

// `after` has the ends of `before`, and some of its other vertices in order. Each of its edges may
// replace the path that it skips.
pub spec fn shortens(
  before: [Point],
  after: [Point],
  fixed: Set<Point>,
  tolerance: Tolerance,
  points: [Point],
) -> Bool {
  any cuts: Cuts {
    at = cuts.positions
    are_cuts(before, after, at) and every i in 1..at.size {
      may_replace(before[at[i - 1]..at[i] + 1], fixed, tolerance, points)
    }
  }
}

// The position in the old line of each vertex of the new one.
pub spec data Cuts { positions: List<Size> }

pub spec fn are_cuts(before: [Point], after: [Point], cuts: [Size]) -> Bool {
  cuts.size == after.size
    and cuts.size > 0
    and cuts[0] == 0
    and cuts[cuts.size - 1] == before.size - 1
    and (every i, cut in cuts { cut < before.size and before[cut] == after[i] })
    and every i in 1..cuts.size { cuts[i - 1] < cuts[i] }
}

// The path's chord skips no fixed vertex, affects none of the points, and is within the tolerance
// of the path everywhere.
pub spec fn may_replace(
  path: [Point],
  fixed: Set<Point>,
  tolerance: Tolerance,
  points: [Point],
) -> Bool {
  path.size >= 2
    and (every at in 1..path.size - 1 { not fixed.has(path[at]) })
    and spares(path, points)
    and tolerance.spans(path, [path[0], path[path.size - 1]])
}

pub fn check_shortens(
  before: [Point],
  after: [Point],
  fixed: Set<Point>,
  tolerance: Tolerance,
  landmarks: Landmarks,
) -> Bool {
  claim if result { shortens(before, after, fixed, tolerance, landmarks.points) }

  cuts = find_cuts(before, after) else return false
  for i in 1..cuts.size {
    path = before[cuts[i - 1]..cuts[i] + 1]
    if not check_may_replace(path, fixed, tolerance, landmarks) { return false }
  }

  true
}

// Matches each new vertex to the next place where the old line has it.
fn find_cuts(before: [Point], after: [Point]) -> List<Size>? {
  claim if result is some(cuts) { are_cuts(before, after, cuts) }

  var cuts = List<Size>()
  for at, point in before {
    if after.get(cuts.size) == point { cuts.push(at) }
  }

  if cuts.size < after.size or cuts.first() != 0 or cuts.last() != before.size - 1 { return none }
  cuts
}

fn check_may_replace(
  path: [Point],
  fixed: Set<Point>,
  tolerance: Tolerance,
  landmarks: Landmarks,
) -> Bool {
  require path.size >= 2
  claim if result { may_replace(path, fixed, tolerance, landmarks.points) }

  (a, b) = (path[0], path[path.size - 1])
  for at in 1..path.size - 1 {
    if fixed.has(path[at]) or not tolerance.allows(a, b, path[at]) { return false }
  }

  proof vertices_are_enough(tolerance, path)
  landmarks.are_spared_by(path)
}
