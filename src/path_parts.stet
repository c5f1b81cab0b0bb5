// A path that's halved again and again, so that a search can skip a whole part by its bounds.
import ./geometry { Bounds, Point }

// The path from one of its vertices to a later one. A short part isn't split into halves.
pub data Part { start: Size, end: Size, bounds: Bounds, halves: (Size, Size)? }

// Each part comes after its halves, so the last one is the whole path.
pub spec fn are_parts_of(path: [Point], parts: [Part]) -> Bool {
  are_measured(path, parts)
    and parts.last() is some(whole)
    and whole.start == 0
    and whole.end == path.size - 1
}

spec fn are_measured(path: [Point], parts: [Part]) -> Bool {
  every at, part in parts {
    part.start <= part.end < path.size
      and (every i in part.start..part.end + 1 { part.bounds.has(path[i]) })
      and if part.halves is some((first, second)) {
        first < at
          and second < at
          and parts[first].start == part.start
          and parts[first].end == parts[second].start
          and parts[second].end == part.end
      }
  }
}

pub fn parts_of(path: [Point], edges_per_leaf: Size) -> List<Part> {
  require path.size > 0, edges_per_leaf > 0
  claim are_parts_of(path, result)

  var parts = List<Part>()
  _ = measure(path, 0, path.size - 1, edges_per_leaf, edit parts)
  parts
}

// Adds this part of the path to the list, after its halves, and returns its position.
fn measure(
  path: [Point],
  start: Size,
  end: Size,
  edges_per_leaf: Size,
  edit parts: List<Part>,
) -> Size {
  proved require start <= end < path.size and are_measured(path, parts)
  claim are_measured(path, parts) and (old parts).is_prefix_of(parts)
  claim result == parts.size - 1 and parts[result].start == start and parts[result].end == end

  var part = Part { start, end, bounds: Bounds.around(path[start]), halves: none }
  if end - start > edges_per_leaf {
    middle = (start + end) / 2
    first = measure(path, start, middle, edges_per_leaf, edit parts)
    second = measure(path, middle, end, edges_per_leaf, edit parts)
    other = parts[second].bounds
    part.bounds = parts[first].bounds.including(other.low).including(other.high)
    part.halves = (first, second)
  } else {
    for at in start..end + 1 { part.bounds = part.bounds.including(path[at]) }
  }

  parts.push(part)
  parts.size - 1
}
