// One stretch as it's being simplified: its original vertices, and which of them it still has.
import ./geometry { Point }
import ./path_parts { Part, are_parts_of, parts_of }
import ./stretches { Stretch }
import ./tolerance { Tolerance }

// Trying a part's bounds costs as much as four vertices, so it isn't worth it for a short one.
const edges_per_leaf = 64

// A straight line between two of a course's positions, in place of all that's between them.
pub data Shortcut { start: Size, end: Size }

// A loop's points are listed twice over, so that a shortcut past its first vertex is a plain range.
// A position in that list stands for the vertex `position % size`.
pub type Course {
  pub readonly points: List<Point>,
  pub readonly tolerance: Frozen<Tolerance>,
  pub readonly is_loop: Bool,
  // How many more vertices it can lose. A line needs its two ends, and a ring needs three vertices.
  pub readonly spare: Int,
  parts: List<Part>,
  is_kept: List<Bool>,
  steps: List<Size>,     // From each kept vertex to the next.
  previous: List<Size>,  // The kept vertex before each one.
}
  claim are_parts_of(@points, @parts)
  // Every original vertex that an edge skips is within the tolerance of that edge.
  claim every vertex in 0..@steps.size {
    stays_near(@points, vertex, vertex + @steps[vertex], @tolerance.value)
  }

pub spec fn stays_near(points: [Point], start: Int, end: Int, tolerance: Tolerance) -> Bool {
  0 <= start <= end < points.size
    and every at in start + 1..end { tolerance.covers(points[start], points[end], points[at]) }
}

pub fn Course.new(stretch: Stretch, tolerance: Frozen<Tolerance>) -> Course {
  edges = stretch.points.size - 1
  size = if stretch.is_loop { edges } else { edges + 1 }
  is_closed = stretch.points[0] == stretch.points[edges]
  points = if stretch.is_loop { stretch.points[..edges] + stretch.points } else { stretch.points }
  Course {
    parts: parts_of(points, edges_per_leaf),
    points,
    tolerance,
    is_loop: stretch.is_loop,
    spare: if is_closed { edges - 3 } else { edges - 1 },
    is_kept: List.filled(size, true),
    steps: List.filled_by(size, vertex => if vertex < edges { 1 } else { 0 }),
    previous: List.filled_by(size, vertex => (vertex - 1).floor_mod(size)),
  }
}

// The number of original vertices.
pub fn Course.size(self) -> Size { @steps.size }

// Returns the kept vertices that a kept vertex has edges to.
pub fn Course.neighbors(self, vertex: Size) -> List<Size> {
  var vertices = List<Size>()
  if @is_loop or vertex > 0 { vertices.push(@previous[vertex]) }
  if @steps[vertex] > 0 { vertices.push((vertex + @steps[vertex]) % @size()) }
  vertices
}

// Returns the shortcut that removes just this vertex, or none if it's a junction or already gone.
pub fn Course.shortcut_past(self, vertex: Size) -> Shortcut? {
  is_junction = not @is_loop and (vertex == 0 or vertex == @size() - 1)
  if is_junction or not @is_kept[vertex] { return none }
  start = @previous[vertex]
  Shortcut { start, end: start + @steps[start] + @steps[vertex] }
}

// Returns the kept vertices that the shortcut would replace, along with its two ends.
pub fn Course.path(self, shortcut: Shortcut) -> List<Size> {
  var vertices: List<Size> = [shortcut.start], position = shortcut.start
  while position < shortcut.end {
    position += @steps[position % @size()]
    vertices.push(position % @size())
  }

  vertices
}

// Returns an original vertex that's too far from the shortcut. That includes the vertices that are
// already gone, or small errors could add up to a large one.
pub fn Course.stray_point(self, shortcut: Shortcut) -> Point? {
  require shortcut.start <= shortcut.end < @points.size
  claim (result is none) == stays_near(@points, shortcut.start, shortcut.end, @tolerance.value)
  claim if result is some(point) {
    not @tolerance.value.covers(@points[shortcut.start], @points[shortcut.end], point)
  }

  @stray_point_in(@parts.size - 1, shortcut)
}

// A shortcut may grow a vertex at a time, so measuring all that it skips would take quadratic time.
fn Course.stray_point_in(self, index: Size, shortcut: Shortcut) -> Point? {
  require index < @parts.size, shortcut.start <= shortcut.end < @points.size
  spec from = @points[shortcut.start]
  spec to = @points[shortcut.end]
  claim (result is none) == every at in shortcut.start + 1..shortcut.end {
    if @parts[index].start <= at < @parts[index].end {
      @tolerance.value.covers(from, to, @points[at])
    }
  }

  claim if result is some(point) { not @tolerance.value.covers(from, to, point) }

  part = @parts[index]
  (a, b) = (@points[shortcut.start], @points[shortcut.end])
  (low, high) = (max(part.start, shortcut.start + 1), min(part.end, shortcut.end))
  if high - low > edges_per_leaf and part.halves is some((first, second)) {
    if @tolerance.value.allows_all(a, b, part.bounds) { return none }
    return @stray_point_in(first, shortcut) else @stray_point_in(second, shortcut)
  }

  for at in low..high {
    if not @tolerance.value.allows(a, b, @points[at]) { return @points[at] }
  }

  none
}

// Returns the vertices that it removed.
pub fn Course.follow(edit self, shortcut: Shortcut) -> List<Size> {
  proved require stays_near(@points, shortcut.start, shortcut.end, @tolerance.value)

  path = @path(shortcut)
  removed = copy path[1..path.size - 1]
  for vertex in removed { @is_kept[vertex] = false }
  @spare -= removed.size
  @previous[shortcut.end % @size()] = shortcut.start
  @steps[shortcut.start] = shortcut.end - shortcut.start
  removed
}
