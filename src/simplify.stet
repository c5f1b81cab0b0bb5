// Chooses which shortcuts to try. Whether one is safe is up to the network.
import ./atlas { Ring, Town }
import ./borders { Border }
import ./geometry { Point }
import ./network { Corner, Network, Refusal }
import ./survey { Survey }
import ./tolerance { Tolerance }

pub data Outcome { rings: List<Ring>, borders: List<BorderOutcome> }

// `blocked` has each vertex that the border still has, apart from its junctions.
pub data BorderOutcome { border: Border, blocked: List<Blocked> }
pub data Blocked { vertex: Point, reason: Refusal }

pub fn run(map: Survey, towns: [Town], tolerance: Tolerance) -> Outcome {
  all_borders = borders.find(map)
  var lines = Network.new(all_borders, towns.map(town => town.point), tolerance)
  remove_single_vertices(edit lines)

  var kept = map.junctions, outcomes = List<BorderOutcome>()
  for index, border in take all_borders {
    blocked = blocked_on(lines, index)
    for each_blocked in blocked { kept.add(each_blocked.vertex) }
    outcomes.push(BorderOutcome { border, blocked })
  }

  // Every ring is filtered by the same set, so neighbors can't disagree about their border.
  rings = map.rings.map(ring => Ring { ..ring, points: ring.points.filter(p => kept.has(p)) })
  Outcome { rings, borders: outcomes }
}

fn blocked_on(lines: Network, border: Size) -> List<Blocked> {
  course = lines.courses[border]
  var blocked = List<Blocked>()
  for vertex in 0..course.size() {
    shortcut = course.shortcut_past(vertex) else continue
    reason = lines.explain(border, shortcut) else panic("every vertex that could go has gone")
    blocked.push(Blocked { vertex: course.points[vertex], reason })
  }

  blocked
}

// A vertex to try, and the number of original edges that its shortcut had when it was queued.
data Candidate { span: Int, corner: Corner }

// Trying a shortcut takes time in proportion to its span. So the shortest go first, which keeps one
// shortcut from growing along a whole border a vertex at a time.
fn is_before(a: Candidate, b: Candidate) -> Bool {
  (a.span, a.corner.border, a.corner.vertex) < (b.span, b.corner.border, b.corner.vertex)
}

fn enqueue(edit queue: Heap<Candidate>, lines: Network, corner: Corner) {
  shortcut = lines.courses[corner.border].shortcut_past(corner.vertex) else return
  queue.push(Candidate { span: shortcut.end - shortcut.start, corner }, is_before)
}

// Removes vertices one at a time until none can go. A refusal can only end when one of the vertex's
// neighbors goes, or the vertex that was in its way, so those are the times that it's tried again.
fn remove_single_vertices(edit lines: Network) {
  var queue = Heap<Candidate>(), waiting_for = Map<Point, List<Corner>>()
  for border, course in lines.courses {
    for vertex in 0..course.size() { enqueue(edit queue, lines, Corner { border, vertex }) }
  }

  while queue.pop(is_before) is some(Candidate { span, corner }) {
    border = corner.border
    shortcut = lines.courses[border].shortcut_past(corner.vertex) else continue
    if shortcut.end - shortcut.start != span { continue }  // It has been queued again since.

    neighbors = lines.courses[border].neighbors(corner.vertex)
    match lines.try_shortcut(border, shortcut) {
      none => {
        for vertex in neighbors { enqueue(edit queue, lines, Corner { border, vertex }) }
        for waiter in waiting_for.swap_remove(lines.point(corner)) else [] {
          enqueue(edit queue, lines, waiter)
        }
      }
      some(:touches(vertex) | :passes_over(vertex)) =>
        waiting_for.get_or_insert(vertex, []).push(corner)
      some(_) => {}
    }
  }
}
