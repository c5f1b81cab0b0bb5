// Finds the reason that the report gives for each vertex that had to stay.
//
// The network only has to know that some vertex is in a shortcut's way. A reader wants to know
// whose it is, and whether the shortcut would cross that line or jump over it. That takes more
// searching, so it's only done once the simplifying is over.
import ./course { Shortcut }
import ./geometry { Bounds, Point, in_order, segments_cross }
import ./network { Corner, Network }
import ./reach_index { ReachIndex }
import ./sliver { Effect, Sliver }
import ./stretches { Stretch }
import ./strips { segment_misses }

pub type Reason =
  | too_far(original: Point)
  | collapses
  | touches(vertex: Point)
  | crosses(from: Point, to: Point)
  | jumps_over_border(vertex: Point)
  | jumps_over_route(route: Size, vertex: Point)  // The vertex is on no border.
  | moves_town(town: Size, effect: Effect)

pub data Blocked { vertex: Point, reason: Reason }

pub type Explainer {
  network: read Network,
  routes: List<Size?>,  // Each stretch's `route`, which is none for a border.
  has_only_borders: Bool,
  // A sliver may hold most of the map, so a search can't afford to look at each corner in it.
  corners: ReachIndex,
}

// `stretches` are the ones that the network was made from.
pub fn Explainer.new(network: Network, stretches: [Stretch]) -> Explainer {
  from network

  Explainer {
    network,
    routes: stretches.map(Stretch.route),
    has_only_borders: stretches.all(Stretch.is_border),
    corners: ReachIndex.new(network.kept_corners, id => reach_of(network, network.corners[id])),
  }
}

// A corner reaches as far as its edges do.
fn reach_of(network: Network, corner: Corner) -> Bounds {
  course = network.courses[corner.stretch]
  var reach = Bounds.around(course.points[corner.vertex])
  for vertex in course.neighbors(corner.vertex) { reach = reach.including(course.points[vertex]) }
  reach
}

// Returns each vertex that the stretch still has, apart from its junctions.
pub fn Explainer.blocked_on(self, stretch: Size) -> List<Blocked> {
  course = @network.courses[stretch]
  var blocked = List<Blocked>()
  for vertex in 0..course.size() {
    shortcut = course.shortcut_past(vertex) else continue
    reason = @reason_against(stretch, shortcut) else panic("every vertex that could go has gone")
    blocked.push(Blocked { vertex: course.points[vertex], reason })
  }

  blocked
}

// Returns none if the shortcut is safe.
pub fn Explainer.reason_against(self, stretch: Size, shortcut: Shortcut) -> Reason? {
  // If several vertices are in the way, the one that's found first decides the reason. The passes
  // search from the bend, which only serves their speed. Searching from the left keeps what the
  // report says from changing whenever that's tuned.
  match try @network.refusal(stretch, shortcut, :from_left) {
    :too_far(original) => :too_far(original)
    :collapses => :collapses
    :touches(vertex) => :touches(vertex)
    :moves_town(town, effect) => :moves_town(town, effect)
    :passes_over(vertex) => {
      course = @network.courses[stretch]
      sliver = Sliver.new(course.path(shortcut).map(at => course.points[at]))
      @crossing(sliver) else @jump(sliver, vertex)
    }
  }
}

// Looks for an edge that the shortcut would cross.
fn Explainer.crossing(self, sliver: Sliver) -> Reason? {
  id = try @corners.find(
    :first_from_left,
    (cell, reach) => {
      not segment_misses(sliver.from(), sliver.to(), reach) and sliver.may_reach(cell)
    },
    (id, _) => @neighbor_across(@network.corners[id], sliver) is not none,
  )

  corner = @network.corners[id]
  neighbor = @neighbor_across(corner, sliver) else panic("it was just found")
  (from, to) = in_order(@network.point(corner), neighbor)
  :crosses(from, to)
}

// Returns the far end of an edge from this corner that crosses the sliver's shortcut.
fn Explainer.neighbor_across(self, corner: Corner, sliver: Sliver) -> Point? {
  course = @network.courses[corner.stretch]
  point = course.points[corner.vertex]
  for vertex in course.neighbors(corner.vertex) {
    neighbor = course.points[vertex]
    if segments_cross(point, neighbor, sliver.from(), sliver.to()) { return neighbor }
  }

  none
}

// Names a border's vertex in the sliver, or else the first route in the file that has one there.
// `found` is any vertex in it.
fn Explainer.jump(self, sliver: Sliver, found: Point) -> Reason {
  if @has_only_borders { return :jumps_over_border(found) }

  // The borders are listed before the routes, and those are in the file's order.
  id = @corners.find(
    :least_id,
    (cell, _) => sliver.may_reach(cell),
    (_, point) => sliver.effect_on(point) == :passed_over,
  ) else panic("a vertex is passed over")
  corner = @network.corners[id]
  route = @routes[corner.stretch] else return :jumps_over_border(@network.point(corner))
  :jumps_over_route(route, @network.point(corner))
}
