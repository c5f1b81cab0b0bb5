// A map of regions, towns and routes, apart from any file format.
import ./geometry { Point }
import ./tolerance { Tolerance }

// `regions` and `routes` have their names, in the form that messages show.
pub data Atlas {
  regions: List<Text>,
  routes: List<Text> = [],
  lines: Lines = Lines {},
  towns: List<Town> = [],
  region_tolerances: OwnTolerances = Map(),
  route_tolerances: OwnTolerances = Map(),
}

// A line is a ring of a region or a part of a route. These are all that simplifying a map changes.
pub data Lines { rings: List<Ring> = [], parts: List<RoutePart> = [] }

// By the number of each region or route that has one. A tolerance may have any number of digits, so
// it's shared and not copied.
pub type OwnTolerances = Map<Size, Frozen<Tolerance>>

// How far each region and route may stray. `general` is for those with no tolerance of their own.
pub data Tolerances { regions: OwnTolerances, routes: OwnTolerances, general: Tolerance }

pub fn Atlas.tolerances(self, general: Tolerance) -> Tolerances {
  Tolerances { regions: @region_tolerances, routes: @route_tolerances, general }
}

pub fn Tolerances.of_ring(self, ring: Ring) -> read Tolerance {
  if @regions.get(ring.region) is some(own) { own.value } else { @general }
}

pub fn Tolerances.of_part(self, part: RoutePart) -> read Tolerance {
  if @routes.get(part.route) is some(own) { own.value } else { @general }
}

// The outline of a polygon, or one of its holes. It may run in either direction.
pub data Ring {
  region: Size,
  polygon: Size,  // Polygons are numbered across the whole map.
  is_hole: Bool,
  points: Outline,
}

// The last point is joined to the first, and no point is the same as the one that it's joined to.
pub type Outline = List<Point> where it.size >= 3

// One unbroken line of a road or a river. It may cross or follow itself, and encloses nothing.
pub data RoutePart { route: Size, points: Polyline }

// No point is the same as the one before it.
pub type Polyline = List<Point> where it.size >= 2

pub data Town { name: Text, point: Point }

// Returns all that's known of a ring apart from its vertices.
pub fn Ring.role(self) -> (Size, Size, Bool) {
  claim every other: Ring {
    (self == Ring { ..other, points: @points })
      == (result == (other.region, other.polygon, other.is_hole))
  }

  (@region, @polygon, @is_hole)
}

// Returns the vertex at a position that may have gone around the ring, in either direction.
pub fn Ring.vertex(self, at: Int) -> Point { @points[at.floor_mod(@points.size)] }

// Returns the position of the first vertex in sorted order, which is a corner of the convex hull.
pub fn Ring.least_vertex(self) -> Size {
  @points.find_min_by(point => point) else panic("a ring has vertices")
}
