// All of a map's stretches as they're being simplified, and the rules for taking a shortcut.
//
// Only points have to be searched for, and not edges. An edge that crosses a shortcut can't also
// cross the path that the shortcut replaces, so one of its ends is in the sliver between the two.
// Routes do cross other lines, but both ends of such an edge are junctions, so no shortcut replaces
// it.
import ./course { Course, Shortcut, stays_near }
import ./geometry { Point, in_order }
import ./point_index { PointIndex }
import ./sliver { Effect, Sliver }
import ./stretches { Stretch }
import ./tolerance { Tolerance }

pub type Refusal =
  | too_far(original: Point)
  | collapses
  | touches(vertex: Point)
  | passes_over(vertex: Point)  // It may be any line's, and its edges may cross the shortcut.
  | moves_town(town: Size, effect: Effect)

// A vertex of one stretch. A junction is a corner of each stretch that ends there.
pub data Corner { stretch: Size, vertex: Size }

pub type Network {
  pub readonly courses: List<Course>,
  // Those of each stretch in turn. A corner's position here is its id in `kept_corners`.
  pub readonly corners: List<Corner>,
  first_corner: List<Size>,  // Where each stretch's corners begin.
  pub readonly kept_corners: PointIndex,
  towns: PointIndex,
  // The ends of each stretch that's a single edge. No other stretch may lie down on top of it.
  straight: Set<(Point, Point)>,
}

pub fn Network.new(
  stretches: [Stretch],
  tolerances: [Frozen<Tolerance>],
  towns: [Point],
) -> Network {
  require tolerances.size == stretches.size

  courses = List.filled_by(stretches.size, i => Course.new(stretches[i], tolerances[i]))
  var corners = List<Corner>(), first_corner = List<Size>(), straight = Set<(Point, Point)>()
  for stretch, course in courses {
    first_corner.push(corners.size)
    for vertex in 0..course.size() { corners.push(Corner { stretch, vertex }) }
    if course.size() == 2 { straight.add(in_order(course.points[0], course.points[1])) }
  }

  kept_corners =
    PointIndex.new(corners.map(corner => courses[corner.stretch].points[corner.vertex]))
  Network { courses, corners, first_corner, kept_corners, towns: PointIndex.new(towns), straight }
}

pub fn Network.point(self, corner: Corner) -> Point {
  @courses[corner.stretch].points[corner.vertex]
}

pub fn Network.has_vertex(self, stretch: Size, vertex: Point) -> Bool {
  id = @kept_corners.find(
    cell => cell.bounds.has(vertex),
    (id, point) => point == vertex and @corners[id].stretch == stretch,
  )

  id is not none
}

// Takes the shortcut if it's safe. Otherwise it changes nothing, and says why.
pub fn Network.try_shortcut(edit self, stretch: Size, shortcut: Shortcut) -> Refusal? {
  claim if result is not none { identical(self, old self) }

  if @refusal(stretch, shortcut, :from_bend) is some(refusal) { return refusal }
  edit course = @courses[stretch]
  for vertex in course.follow(shortcut) { @kept_corners.remove(@first_corner[stretch] + vertex) }
  if not course.is_loop and shortcut == (Shortcut { start: 0, end: course.size() - 1 }) {
    @straight.add(in_order(course.points[shortcut.start], course.points[shortcut.end]))
  }

  none
}

// Where to start looking for a vertex in the way. Of many nested lines, the one nearest to the
// path's bend is the last to go, so that's the one that's worth waiting for.
pub type Search = from_bend | from_left

// Returns the first refusal that applies, of tolerance, collapse, line and town.
pub fn Network.refusal(self, stretch: Size, shortcut: Shortcut, search: Search) -> Refusal? {
  claim if result is none {
    course = @courses[stretch]
    stays_near(course.points, shortcut.start, shortcut.end, course.tolerance.value)
  }

  course = @courses[stretch]
  if course.stray_point(shortcut) is some(original) { return :too_far(original) }

  path = course.path(shortcut)
  ends = in_order(course.points[shortcut.start], course.points[shortcut.end])
  if path.size - 2 > course.spare or @straight.has(ends) { return :collapses }

  sliver = Sliver.new(path.map(vertex => course.points[vertex]))
  @vertex_in_the_way(stretch, shortcut, sliver, search) else @town_in_the_way(sliver)
}

fn Network.vertex_in_the_way(
  self,
  stretch: Size,
  shortcut: Shortcut,
  sliver: Sliver,
  search: Search,
) -> Refusal? {
  id = try @kept_corners.find(
    cell => sliver.may_reach(cell),
    (id, point) => {
      // The path's own vertices are meant to be left behind, and on a spiral they're slow to place.
      corner = @corners[id]
      is_own = corner.stretch == stretch and shortcut.start <= corner.vertex <= shortcut.end
      not is_own and sliver.effect_on(point) is :hit | :passed_over
    },
    near: if search == :from_bend { sliver.path[sliver.path.size / 2] } else { none },
  )

  vertex = @point(@corners[id])
  if sliver.effect_on(vertex) == :hit { :touches(vertex) } else { :passes_over(vertex) }
}

fn Network.town_in_the_way(self, sliver: Sliver) -> Refusal? {
  town = try @towns.find(
    cell => sliver.may_reach(cell),
    (_, point) => sliver.effect_on(point) != :unaffected,
  )

  :moves_town(town, sliver.effect_on(@towns.point(town)))
}
