import random
import ./model
import ./samples { points_of, spelled, tolerance_of }

fn course_of(points: Str, is_loop: Bool, tolerance: Str) -> Course {
  stretch = Stretch { points: points_of(points), is_loop, regions: [0] }
  Course.new(stretch, Frozen.of(tolerance_of(tolerance)))
}

// Returns the point that would stray, if that stops it.
fn Course.remove(edit self, vertex: Size) -> Point? {
  shortcut = @shortcut_past(vertex) else panic("that vertex can't be removed")
  if @stray_point(shortcut) is some(point) { return point }
  _ = @follow(shortcut)
  none
}

test "a line keeps its ends" {
  course = course_of("0,0 5,0 9,0", false, "1")
  expect course.shortcut_past(each(0, 2)) is none
  expect course.shortcut_past(1) == Shortcut { start: 0, end: 2 }
  expect course.spare == 1
}

test "a vertex that's gone still limits later shortcuts" {
  var course = course_of("0,0 10,3 20,2 40,0", false, "2")
  expect course.remove(1) is none
  expect course.shortcut_past(1) is none
  expect course.remove(2) == Point { x: 10, y: 3 }
}

test "a loop can lose its first vertex" {
  var course = course_of("0,5 1,9 9,9 9,0 1,0 0,5", true, "1")
  expect course.remove(0) is none
  expect course.spare == 1
  expect course.path(course.shortcut_past(1) else panic("it's kept")) == [4, 1, 2]
  expect course.path(course.shortcut_past(4) else panic("it's kept")) == [3, 4, 1]
}

test "a long shortcut's stray point is the first that a plain search finds" (seed: u32) {
  var rng = random.new(seed), y = 0
  points = List.filled_by(600, x => {
    y += rng.between(-2, 2)
    Point { x, y }
  })

  tolerance = rng.below(40)
  course = course_of(spelled(points), false, "{tolerance}")
  for _ in 0..10 {
    start = rng.below(599)
    end = rng.between(start + 1, 599)
    edge = (points[start], points[end])
    expect course.stray_point(Shortcut { start, end })
      == points[start..end].first_where(point => not model.is_within(edge, point, tolerance))
  }
}

// Measuring every skipped vertex each time would take 5 billion steps, and run out of time.
test "a shortcut can grow a vertex at a time along a long stretch" {
  points = List.filled_by(100_000, x => Point { x, y: x % 2 })
  var course = course_of(spelled(points), false, "1000")
  for vertex in 1..points.size - 1 { expect course.remove(vertex) is none }
}
