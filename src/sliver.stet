// The ground between a path and the shortcut that joins its ends. This is the ground that would
// change hands, so a shortcut is safe if there's no town or other vertex on it.
import ./cells { Cell }
import ./chords
import ./geometry { Bounds, Point, is_on_segment, side }
import ./path_parts { Part, are_parts_of, parts_of }
import ./rays { is_enclosed, is_on_chord, is_on_path, winding, windings }
import ./strips { Strip, apart_is_cleared, outside_strip }

const edges_per_leaf = 8

pub type Sliver {
  pub readonly path: List<Point>,
  parts: List<Part>,
  // For each part whose bounds fit it badly, a strip along its length.
  strips: List<Strip?>,
  // The whole path is in this strip, which is parallel to the shortcut.
  corridor: Strip,
}
  claim @path.size >= 2 and are_parts_of(@path, @parts) and @corridor.holds(@path)
  claim @strips.size == @parts.size and every at, part in @parts {
    if @strips[at] is some(strip) { strip.holds(@path[part.start..part.end + 1]) }
  }

// What happens to a point if the shortcut replaces the path. One that's on both is unaffected.
pub type Effect = unaffected | left_behind | hit | passed_over

pub spec fn effect(path: [Point], point: Point) -> Effect {
  match (is_on_path(path, point), is_on_chord(path, point)) {
    (true, true) => :unaffected
    (true, false) => :left_behind
    (false, true) => :hit
    (false, false) => if is_enclosed(path, point) { :passed_over } else { :unaffected }
  }
}

pub fn Sliver.new(take path: List<Point>) -> Sliver {
  require path.size >= 2
  claim result.path == old path

  parts = parts_of(path, edges_per_leaf)
  var strips = List<Strip?>()
  for at, part in parts {
    invariant strips.size == at and every i, done in parts[..at] {
      if strips[i] is some(strip) { strip.holds(path[done.start..done.end + 1]) }
    }

    needs_strip = at == parts.size - 1 or doubles_back(part, parts)
    strips.push(if needs_strip { Strip.lengthwise(path[part.start..part.end + 1]) } else { none })
  }

  corridor = Strip.along(path[0], path[path.size - 1], path)
  Sliver { path, parts, strips, corridor }
}

// The two halves have much the same bounds, as the slanted teeth of a comb do.
fn doubles_back(part: Part, parts: [Part]) -> Bool {
  (first, second) = part.halves else return false
  (a, b) = (parts[first].bounds, parts[second].bounds)
  a.has(b.center()) and b.has(a.center())
}

pub fn Sliver.from(self) -> Point { @path[0] }
pub fn Sliver.to(self) -> Point { @path[@path.size - 1] }
fn Sliver.bounds(self) -> Bounds { @parts[@parts.size - 1].bounds }

// If this is false, no point in the cell is affected.
pub fn Sliver.may_reach(self, cell: Cell) -> Bool {
  claim every point: Point {
    if not result and cell.has(point) { effect(@path, point) == :unaffected }
  }

  if not @is_near(cell.bounds) { return false }

  // If neither the shortcut nor the path runs through the cell, all of its points fare alike.
  if not cell.misses(@from(), @to()) { return true }
  if not @passes_by(@parts.size - 1, cell) { return true }
  sample = cell.sample() else return true
  prove every point: Point {
    if cell.has(point) {
      (effect(@path, point) == :unaffected) == (effect(@path, sample) == :unaffected)
    }
  } by {
    chords.points_fare_alike(@path, sample, point)
  }

  @effect_on(sample) != :unaffected
}

// If this is true, this part of the path doesn't meet the cell.
fn Sliver.passes_by(self, at: Size, cell: Cell) -> Bool {
  require at < @parts.size
  claim every i in @parts[at].start..@parts[at].end {
    if result { cell.is_clear_of(@path[i], @path[i + 1]) }
  } by {
    apart_is_cleared(@path[i], @path[i + 1], @parts[at].bounds, cell.bounds)
  }

  part = @parts[at]
  if not part.bounds.meets(cell.bounds) { return true }

  // Where the path doubles back, as a spiral or a comb does, it's quicker to search the cell than
  // to rule out every turn.
  if at < @parts.size - 1 and @strips[at] is some(strip) { return strip.misses(cell.bounds) }
  if part.halves is some((first, second)) {
    return @passes_by(first, cell) and @passes_by(second, cell)
  }

  for i in part.start..part.end {
    if not cell.misses(@path[i], @path[i + 1]) { return false }
  }

  true
}

// A quick first test. The strips rule out most of the bounds of a long diagonal, whether the
// shortcut runs along it or cuts it off.
fn Sliver.is_near(self, bounds: Bounds) -> Bool {
  claim every point: Point {
    if not result and bounds.has(point) { effect(@path, point) == :unaffected }
  }

  proof ends_are_unaffected(@path)
  proof outside_is_unaffected(@path, @bounds())
  proof beyond_is_unaffected(@path, @corridor)

  // An end is never affected, and a busy junction is in the index once for each of its stretches.
  if bounds == Bounds.around(@from()) or bounds == Bounds.around(@to()) { return false }
  if not bounds.meets(@bounds()) or @corridor.misses(bounds) { return false }
  strip = @strips[@parts.size - 1] else return true
  proof beyond_is_unaffected(@path, strip)
  not strip.misses(bounds)
}

// A point is passed over unless the path and the shortcut wind past its ray equally.
pub fn Sliver.effect_on(self, point: Point) -> Effect {
  claim result == effect(@path, point)

  proof outside_is_unaffected(@path, @bounds())
  if not @bounds().has(point) { return :unaffected }
  is_on_shortcut = is_on_segment(@from(), @to(), point)
  path_windings = @count_windings(@parts.size - 1, point)
    else return if is_on_shortcut { :unaffected } else { :left_behind }
  if is_on_shortcut { return :hit }
  if path_windings == edge_winding(@from(), @to(), point) { :unaffected } else { :passed_over }
}

// Returns how many more times this part of the path crosses the ray upward than downward, or none
// if the point is on it.
fn Sliver.count_windings(self, at: Size, point: Point) -> Int? {
  require at < @parts.size
  spec path = @path[@parts[at].start..@parts[at].end + 1]
  claim (result is none) == is_on_path(path, point)
  claim if result is some(count) { count == windings(path, point) }

  part = @parts[at]

  // This part and its chord can't enclose a point outside its bounds, so the chord can stand in.
  if not part.bounds.has(point) {
    proof rays.outside_bounds(path, part.bounds, point)
    return edge_winding(@path[part.start], @path[part.end], point)
  }

  if @strips[at] is some(strip) and strip.misses(Bounds.around(point)) {
    proof outside_strip(path, strip, point)
    return edge_winding(@path[part.start], @path[part.end], point)
  }

  if part.halves is some((first, second)) {
    // The count for the whole part is the sum of those for its halves.
    proof rays.path_splits(path, @parts[first].end - part.start, point)
    return try @count_windings(first, point) + try @count_windings(second, point)
  }

  count_edge_by_edge(@path[part.start..part.end + 1], point)
}

fn count_edge_by_edge(path: [Point], point: Point) -> Int? {
  claim (result is none) == is_on_path(path, point)
  claim if result is some(count) { count == windings(path, point) }

  var count = 0
  for i in 1..path.size {
    if is_on_segment(path[i - 1], path[i], point) { return none }
    count += edge_winding(path[i - 1], path[i], point)
  }

  count
}

fn edge_winding(a: Point, b: Point, point: Point) -> Int {
  claim result == winding(a, b, point)

  if (a.y > point.y) == (b.y > point.y) { return 0 }
  if b.y > a.y { Int(side(a, b, point) == :left) } else { -Int(side(a, b, point) == :right) }
}

proof fn ends_are_unaffected(path: [Point]) {
  require path.size >= 2
  claim effect(path, path[0]) == :unaffected and effect(path, path[path.size - 1]) == :unaffected
}

proof fn beyond_is_unaffected(path: [Point], strip: Strip) {
  require path.size > 0, strip.holds(path)
  claim every point: Point {
    if not strip.has(point) { effect(path, point) == :unaffected }
  } by {
    outside_strip(path, strip, point)
  }
}

proof fn outside_is_unaffected(path: [Point], bounds: Bounds) {
  require path.size > 0, every vertex in path { bounds.has(vertex) }
  claim every point: Point {
    if not bounds.has(point) { effect(path, point) == :unaffected }
  } by {
    rays.outside_bounds(path, bounds, point)
  }
}
