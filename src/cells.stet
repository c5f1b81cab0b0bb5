// The ground that a node of an index covers.
import ./chords { are_clear }
import ./geometry { Bounds, Point }
import ./strips { Strip, segment_misses }

// A rectangle, or just the part of it that's in a strip.
pub data Cell { bounds: Bounds, strip: Box<Strip>? = none }

pub spec fn Cell.has(self, point: Point) -> Bool {
  @bounds.has(point) and if @strip is some(strip) { strip.value.has(point) }
}

// Returns one of its points. There's always one if the strip was fitted to points in the rectangle.
pub fn Cell.sample(self) -> Point? {
  claim every point: Point {
    if result is some(sample) and @has(point) { @has(sample) }
  }

  strip = @strip else return @bounds.low
  if @bounds.has(strip.value.leftmost) { strip.value.leftmost } else { none }
}

// The segment from a to b is clear of every segment in the cell.
pub spec fn Cell.is_clear_of(self, a: Point, b: Point) -> Bool {
  every c: Point {
    every d: Point {
      if @has(c) and @has(d) { are_clear(a, b, c, d) }
    }
  }
}

pub fn Cell.misses(self, a: Point, b: Point) -> Bool {
  claim if result { @is_clear_of(a, b) }

  (@strip is some(strip) and strip.value.misses_segment(a, b)) or segment_misses(a, b, @bounds)
}
