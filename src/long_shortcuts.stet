// The first pass. As in Douglas and Peucker's method, it attempts a shortcut along a whole stretch,
// and splits the attempt at its farthest vertex if that's refused.
//
// But where lines are packed together, as the contours of a cliff are, each is in the way of the
// next, and nearly every attempt would be split down to single edges. So there an attempt waits for
// the line beside it, and is then split where that one was.
import ./course { Course, Shortcut }
import ./geometry { Point, grid_distance }
import ./network { Network }
import ./tolerance { squared_distance }

// A stretch with fewer vertices than this never waits. What it keeps is left to the second pass.
const min_size_to_wait = 64

// Each try takes time for the whole path, so an attempt can't wait for each vertex in its way.
const max_waits = 32

// On a zigzag or a spiral, the best vertex can be next to an end every time, and that would take
// quadratic time. So below this depth, an attempt is split somewhere in its middle half.
const max_uneven_splits = 24

// A shortcut that's yet to be tried. `depth` counts the splits that led to it.
data Attempt { stretch: Size, start: Size, end: Size, depth: Int = 0, waits: Int = 0 }

type Pass {
  // The attempts that were put off, by the vertex in their way.
  waiting_for: Map<Point, List<Attempt>> = Map(),
  // Those whose vertex has since been removed or pinned.
  ready: List<Attempt> = [],
  // The ends of the attempts on stretches that may wait. This pass won't remove them.
  pinned: Set<Point> = Set(),
}

pub fn take_all(edit network: Network) {
  var pass = Pass {}
  for stretch in 0..network.courses.size {
    ends = first_ends(network.courses[stretch])
    for end in ends { pass.pin(network.courses[stretch], end) }
    for i in 1..ends.size {
      pass.shorten(edit network, Attempt { stretch, start: ends[i - 1], end: ends[i] })
    }
  }

  loop {
    while pass.ready.pop() is some(attempt) { pass.shorten(edit network, attempt) }
    if pass.waiting_for.is_empty() { return }

    // Nothing is left that could clear the way for these, which may be waiting for each other.
    for _, stuck in replace(edit pass.waiting_for, Map()) {
      for attempt in stuck { pass.split_at_farthest(edit network, attempt) }
    }
  }
}

// A closed stretch starts from a wide triangle, so that a small island isn't left as a splinter.
fn first_ends(course: Course) -> List<Size> {
  points = course.points
  last = if course.is_loop { course.size() } else { course.size() - 1 }
  if points[0] != points[last] { return [0, last] }
  second = farthest(points, 1, last, points[0], points[0])
  third = farthest(points, 1, last, points[0], points[second])
  [0, min(second, third), max(second, third), last]
}

// Takes the shortcut, or else splits the attempt or puts it off.
fn Pass.shorten(edit self, edit network: Network, attempt: Attempt) {
  Attempt { stretch, start, end, waits, .. } = attempt
  if end - start < 2 { return }
  match network.try_shortcut(stretch, Shortcut { start, end }) {
    none => for gone in network.courses[stretch].points[start + 1..end] { @wake(gone) }
    some(:touches(vertex) | :passes_over(vertex))
        if waits < max_waits and beside(vertex, network, attempt) is some(at) => {
      if @pinned.has(vertex) { return @split(edit network, attempt, at) }
      @waiting_for.get_or_insert(vertex, []).push(Attempt { ..attempt, waits: waits + 1 })
    }
    some(_) => @split_at_farthest(edit network, attempt)
  }
}

fn Pass.split_at_farthest(edit self, edit network: Network, attempt: Attempt) {
  points = network.courses[attempt.stretch].points
  (low, high) = attempt.places_to_split()
  at = farthest(points, low, high, points[attempt.start], points[attempt.end])
  @split(edit network, attempt, at)
}

fn Pass.split(edit self, edit network: Network, attempt: Attempt, at: Size) {
  Attempt { stretch, start, end, depth, .. } = attempt
  @pin(network.courses[stretch], at)
  @shorten(edit network, Attempt { stretch, start, end: at, depth: depth + 1 })
  @shorten(edit network, Attempt { stretch, start: at, end, depth: depth + 1 })
}

fn Pass.pin(edit self, course: Course, at: Size) {
  if course.size() < min_size_to_wait { return }
  @pinned.add(course.points[at])
  @wake(course.points[at])
}

fn Pass.wake(edit self, vertex: Point) {
  if @waiting_for.swap_remove(vertex) is some(waiters) { @ready.append(waiters) }
}

// Returns a range of positions.
fn Attempt.places_to_split(self) -> (Size, Size) {
  margin = if @depth < max_uneven_splits { 0 } else { (@end - @start) / 4 }
  (@start + 1 + margin, @end - margin)
}

// Returns the place to split the attempt that's nearest to a vertex, if that's on another line and
// the two are packed together. They are if it's nearer to the place than the next vertex is.
fn beside(vertex: Point, network: Network, attempt: Attempt) -> Size? {
  course = network.courses[attempt.stretch]
  if course.size() < min_size_to_wait { return none }
  points = course.points
  (low, high) = attempt.places_to_split()
  at = low + try points[low..high].find_min_by(point => grid_distance(point, vertex))
  is_packed = grid_distance(points[at], vertex) < grid_distance(points[at], points[at + 1])
  if is_packed and not network.has_vertex(attempt.stretch, vertex) { at } else { none }
}

// Returns the position in low..high whose point is farthest from the segment from a to b.
fn farthest(points: [Point], low: Size, high: Size, a: Point, b: Point) -> Size {
  var best = low, record = squared_distance(a, b, points[low])
  for at in low + 1..high {
    distance = squared_distance(a, b, points[at])
    if distance.is_above(record) { (best, record) = (at, distance) }
  }

  best
}
