// The ground that a node of an index covers.
import ./geometry { Bounds, Point }
import ./strips { Strip, segment_misses }

// A rectangle, or just the part of it that's in a strip.
pub data Cell { bounds: Bounds, strip: Box<Strip>? = none }

pub spec fn Cell.has(self, point: Point) -> Bool {
  @bounds.has(point) and if @strip is some(strip) { strip.value.has(point) }
}

// Returns one of its points. There's always one if the strip was fitted to points in the rectangle.
pub fn Cell.sample(self) -> Point? {
  strip = @strip else return @bounds.low
  if @bounds.has(strip.value.leftmost) { strip.value.leftmost } else { none }
}

// If this is true, the segment from a to b doesn't meet the cell.
pub fn Cell.misses(self, a: Point, b: Point) -> Bool {
  (@strip is some(strip) and strip.value.misses_segment(a, b)) or segment_misses(a, b, @bounds)
}
