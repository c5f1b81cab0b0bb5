// Chooses which shortcuts to try. Whether one is safe is up to the network.
//
// The first pass tries long shortcuts. The second tries each vertex that's left, since what was in
// its way may have gone by then.
import ./atlas { Atlas, Ring, RoutePart }
import ./borders { Border }
import ./finest
import ./geometry { Point }
import ./long_shortcuts
import ./network { Corner, Network, Refusal }
import ./point_index { Summary }
import ./survey { Survey }
import ./tolerance { Tolerance }

pub data Outcome { rings: List<Ring>, route_parts: List<RoutePart>, borders: List<BorderOutcome> }

// `blocked` has each vertex that the border still has, apart from its junctions.
pub data BorderOutcome { border: Border, blocked: List<Blocked> }
pub data Blocked { vertex: Point, reason: Refusal }

// `found` is the survey of `map`, and `general` is for the features with no tolerance of their own.
pub fn run(map: Atlas, found: Survey, general: Tolerance) -> Outcome {
  all_borders = borders.find(found)
  tolerances = finest.along(all_borders, map, general)
  var lines = Network.new(all_borders, tolerances, map.towns.map(town => town.point))
  long_shortcuts.take_all(edit lines)
  remove_single_vertices(edit lines)

  summary = lines.summary()
  var kept = found.junctions, outcomes = List<BorderOutcome>()
  for index, border in take all_borders {
    blocked = blocked_on(lines, index, summary)
    for each_blocked in blocked { kept.add(each_blocked.vertex) }
    outcomes.push(BorderOutcome { border, blocked })
  }

  // Every line is filtered by the same set, so no two can disagree about a stretch that they share.
  rings = found.rings.map(ring => Ring { ..ring, points: ring.points.filter(p => kept.has(p)) })
  route_parts = found.route_parts.map(part => {
    RoutePart { ..part, points: part.points.filter(p => kept.has(p)) }
  })

  Outcome { rings, route_parts, borders: outcomes }
}

fn blocked_on(lines: Network, border: Size, summary: Summary) -> List<Blocked> {
  course = lines.courses[border]
  var blocked = List<Blocked>()
  for vertex in 0..course.size() {
    shortcut = course.shortcut_past(vertex) else continue
    reason =
      lines.explain(border, shortcut, summary) else panic("every vertex that could go has gone")
    blocked.push(Blocked { vertex: course.points[vertex], reason })
  }

  blocked
}

// A vertex to try, and the number of original edges that its shortcut had when it was queued.
data Candidate { span: Int, corner: Corner }

// Trying a shortcut can take time in proportion to its span. So the shortest go first, and one only
// grows along a whole border a vertex at a time if nothing else can go.
fn is_before(a: Candidate, b: Candidate) -> Bool {
  (a.span, a.corner.border, a.corner.vertex) < (b.span, b.corner.border, b.corner.vertex)
}

fn enqueue(edit queue: Heap<Candidate>, lines: Network, corner: Corner) {
  shortcut = lines.courses[corner.border].shortcut_past(corner.vertex) else return
  queue.push(Candidate { span: shortcut.end - shortcut.start, corner }, is_before)
}

// Removes vertices one at a time until none can go. A refusal can only end when one of the vertex's
// neighbors goes, or the vertex that was in its way, so those are the times that it's tried again.
fn remove_single_vertices(edit lines: Network) {
  var queue = Heap<Candidate>(), waiting_for = Map<Point, List<Candidate>>()
  for border, course in lines.courses {
    for vertex in 0..course.size() { enqueue(edit queue, lines, Corner { border, vertex }) }
  }

  while queue.pop(is_before) is some(candidate) {
    Candidate { span, corner } = candidate
    border = corner.border
    shortcut = lines.courses[border].shortcut_past(corner.vertex) else continue
    if shortcut.end - shortcut.start != span { continue }  // It has been queued again since.

    neighbors = lines.courses[border].neighbors(corner.vertex)
    match lines.try_shortcut(border, shortcut) {
      none => {
        for vertex in neighbors { enqueue(edit queue, lines, Corner { border, vertex }) }
        for waiter in waiting_for.swap_remove(lines.point(corner)) else [] {
          queue.push(waiter, is_before)
        }
      }
      some(:touches(vertex) | :passes_over(vertex)) =>
        waiting_for.get_or_insert(vertex, []).push(candidate)
      some(_) => {}
    }
  }
}
