// Chooses which shortcuts to try. Whether one is safe is up to the network.
//
// The first pass tries long shortcuts. The second tries each vertex that's left, since what was in
// its way may have gone by then.
import ./atlas { Atlas, Lines, Ring, RoutePart }
import ./finest
import ./geometry { Point }
import ./long_shortcuts
import ./network { Corner, Network }
import ./reasons { Blocked, Explainer }
import ./stretches { Stretch }
import ./survey { Survey }
import ./tolerance { Tolerance }

pub data Outcome { lines: Lines, stretches: List<StretchOutcome> }

// `blocked` has each vertex that the stretch still has, apart from its junctions.
pub data StretchOutcome { stretch: Stretch, blocked: List<Blocked> }

// `found` is the survey of `map`, and `general` is for the features with no tolerance of their own.
pub fn run(map: Atlas, found: Survey, general: Tolerance) -> Outcome {
  all_stretches = stretches.find(found)
  tolerances = finest.along(all_stretches, map, general)
  var network = Network.new(all_stretches, tolerances, map.towns.map(town => town.point))
  long_shortcuts.take_all(edit network)
  remove_single_vertices(edit network)

  explainer = Explainer.new(network, all_stretches)
  var kept = found.junctions, outcomes = List<StretchOutcome>()
  for index, stretch in take all_stretches {
    blocked = explainer.blocked_on(index)
    for each_blocked in blocked { kept.add(each_blocked.vertex) }
    outcomes.push(StretchOutcome { stretch, blocked })
  }

  // Every line is filtered by the same set, so no two can disagree about a stretch that they share.
  rings =
    found.lines.rings.map(ring => Ring { ..ring, points: ring.points.filter(p => kept.has(p)) })
  parts = found.lines.parts.map(part => {
    RoutePart { ..part, points: part.points.filter(p => kept.has(p)) }
  })

  Outcome { lines: Lines { rings, parts }, stretches: outcomes }
}

// A vertex to try, and the number of original edges that its shortcut had when it was queued.
data Candidate { span: Int, corner: Corner }

// Trying a shortcut can take time in proportion to its span. So the shortest go first, and one only
// grows along a whole stretch a vertex at a time if nothing else can go.
fn is_before(a: Candidate, b: Candidate) -> Bool {
  (a.span, a.corner.stretch, a.corner.vertex) < (b.span, b.corner.stretch, b.corner.vertex)
}

fn enqueue(edit queue: Heap<Candidate>, network: Network, corner: Corner) {
  shortcut = network.courses[corner.stretch].shortcut_past(corner.vertex) else return
  queue.push(Candidate { span: shortcut.end - shortcut.start, corner }, is_before)
}

// Removes vertices one at a time until none can go. A refusal can only end when one of the vertex's
// neighbors goes, or the vertex that was in its way, so those are the times that it's tried again.
fn remove_single_vertices(edit network: Network) {
  var queue = Heap<Candidate>(), waiting_for = Map<Point, List<Candidate>>()
  for stretch, course in network.courses {
    for vertex in 0..course.size() { enqueue(edit queue, network, Corner { stretch, vertex }) }
  }

  while queue.pop(is_before) is some(candidate) {
    Candidate { span, corner } = candidate
    stretch = corner.stretch
    shortcut = network.courses[stretch].shortcut_past(corner.vertex) else continue
    if shortcut.end - shortcut.start != span { continue }  // It has been queued again since.

    neighbors = network.courses[stretch].neighbors(corner.vertex)
    match network.try_shortcut(stretch, shortcut) {
      none => {
        for vertex in neighbors { enqueue(edit queue, network, Corner { stretch, vertex }) }
        for waiter in waiting_for.swap_remove(network.point(corner)) else [] {
          queue.push(waiter, is_before)
        }
      }
      some(:touches(vertex) | :passes_over(vertex)) =>
        waiting_for.get_or_insert(vertex, []).push(candidate)
      some(_) => {}
    }
  }
}
