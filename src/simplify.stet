// Chooses which shortcuts to try. Whether one is safe is up to the network.
//
// The first pass tries long shortcuts, as Douglas and Peucker's method does. The second tries each
// vertex that's left, since what was in its way may have gone by then.
import ./atlas { Atlas, Ring, RoutePart }
import ./borders { Border }
import ./course { Course, Shortcut }
import ./finest
import ./geometry { Point }
import ./network { Corner, Network, Refusal }
import ./point_index { Summary }
import ./survey { Survey }
import ./tolerance { Tolerance, squared_distance }

pub data Outcome { rings: List<Ring>, route_parts: List<RoutePart>, borders: List<BorderOutcome> }

// `blocked` has each vertex that the border still has, apart from its junctions.
pub data BorderOutcome { border: Border, blocked: List<Blocked> }
pub data Blocked { vertex: Point, reason: Refusal }

// `found` is the survey of `map`, and `general` is for the features with no tolerance of their own.
pub fn run(map: Atlas, found: Survey, general: Tolerance) -> Outcome {
  all_borders = borders.find(found)
  tolerances = finest.along(all_borders, map, general)
  var lines = Network.new(all_borders, tolerances, map.towns.map(town => town.point))
  for border in 0..all_borders.size { take_long_shortcuts(edit lines, border) }
  remove_single_vertices(edit lines)

  summary = lines.summary()
  var kept = found.junctions, outcomes = List<BorderOutcome>()
  for index, border in take all_borders {
    blocked = blocked_on(lines, index, summary)
    for each_blocked in blocked { kept.add(each_blocked.vertex) }
    outcomes.push(BorderOutcome { border, blocked })
  }

  // Every line is filtered by the same set, so no two can disagree about a stretch that they share.
  rings = found.rings.map(ring => Ring { ..ring, points: ring.points.filter(p => kept.has(p)) })
  route_parts = found.route_parts.map(part => {
    RoutePart { ..part, points: part.points.filter(p => kept.has(p)) }
  })

  Outcome { rings, route_parts, borders: outcomes }
}

fn blocked_on(lines: Network, border: Size, summary: Summary) -> List<Blocked> {
  course = lines.courses[border]
  var blocked = List<Blocked>()
  for vertex in 0..course.size() {
    shortcut = course.shortcut_past(vertex) else continue
    reason =
      lines.explain(border, shortcut, summary) else panic("every vertex that could go has gone")
    blocked.push(Blocked { vertex: course.points[vertex], reason })
  }

  blocked
}

fn take_long_shortcuts(edit lines: Network, border: Size) {
  ends = first_ends(lines.courses[border])
  for i in 1..ends.size { shorten(edit lines, border, ends[i - 1], ends[i], depth: 0) }
}

// A closed border starts from a wide triangle, so that a small island isn't left as a splinter.
fn first_ends(course: Course) -> List<Size> {
  points = course.points
  last = if course.is_loop { course.size() } else { course.size() - 1 }
  if points[0] != points[last] { return [0, last] }
  second = farthest(points, 1, last, points[0], points[0])
  third = farthest(points, 1, last, points[0], points[second])
  [0, min(second, third), max(second, third), last]
}

// On a zigzag or a spiral, the farthest vertex can be next to an end every time, and that would
// take quadratic time. So below this depth, a stretch is split somewhere in its middle half.
const max_uneven_splits = 24

// Tries the shortcut from start to end. If it's refused, splits it at its farthest vertex.
fn shorten(edit lines: Network, border: Size, start: Size, end: Size, depth: Int) {
  if end - start < 2 or lines.try_shortcut(border, Shortcut { start, end }) is none { return }
  points = lines.courses[border].points
  margin = if depth < max_uneven_splits { 0 } else { (end - start) / 4 }
  split = farthest(points, start + 1 + margin, end - margin, points[start], points[end])
  shorten(edit lines, border, start, split, depth + 1)
  shorten(edit lines, border, split, end, depth + 1)
}

// Returns the position in low..high whose point is farthest from the segment from a to b.
fn farthest(points: [Point], low: Size, high: Size, a: Point, b: Point) -> Size {
  var best = low, record = squared_distance(a, b, points[low])
  for at in low + 1..high {
    distance = squared_distance(a, b, points[at])
    if distance.is_above(record) { (best, record) = (at, distance) }
  }

  best
}

// A vertex to try, and the number of original edges that its shortcut had when it was queued.
data Candidate { span: Int, corner: Corner }

// Trying a shortcut can take time in proportion to its span. So the shortest go first, and one only
// grows along a whole border a vertex at a time if nothing else can go.
fn is_before(a: Candidate, b: Candidate) -> Bool {
  (a.span, a.corner.border, a.corner.vertex) < (b.span, b.corner.border, b.corner.vertex)
}

fn enqueue(edit queue: Heap<Candidate>, lines: Network, corner: Corner) {
  shortcut = lines.courses[corner.border].shortcut_past(corner.vertex) else return
  queue.push(Candidate { span: shortcut.end - shortcut.start, corner }, is_before)
}

// Removes vertices one at a time until none can go. A refusal can only end when one of the vertex's
// neighbors goes, or the vertex that was in its way, so those are the times that it's tried again.
fn remove_single_vertices(edit lines: Network) {
  var queue = Heap<Candidate>(), waiting_for = Map<Point, List<Candidate>>()
  for border, course in lines.courses {
    for vertex in 0..course.size() { enqueue(edit queue, lines, Corner { border, vertex }) }
  }

  while queue.pop(is_before) is some(candidate) {
    Candidate { span, corner } = candidate
    border = corner.border
    shortcut = lines.courses[border].shortcut_past(corner.vertex) else continue
    if shortcut.end - shortcut.start != span { continue }  // It has been queued again since.

    neighbors = lines.courses[border].neighbors(corner.vertex)
    match lines.try_shortcut(border, shortcut) {
      none => {
        for vertex in neighbors { enqueue(edit queue, lines, Corner { border, vertex }) }
        for waiter in waiting_for.swap_remove(lines.point(corner)) else [] {
          queue.push(waiter, is_before)
        }
      }
      some(:touches(vertex) | :passes_over(vertex)) =>
        waiting_for.get_or_insert(vertex, []).push(candidate)
      some(_) => {}
    }
  }
}
