// A map of regions and towns, apart from any file format.
import ./geometry { Point }

// `regions` has each region's name, in the form that messages show.
pub data Atlas { regions: List<Text>, rings: List<Ring>, towns: List<Town> }

// The outline of a polygon, or one of its holes. It may run in either direction.
pub data Ring {
  region: Size,
  polygon: Size,  // Polygons are numbered across the whole map.
  is_hole: Bool,
  points: Outline,
}

// The last point is joined to the first, and no point is the same as the one that it's joined to.
pub type Outline = List<Point> where it.size >= 3

pub data Town { name: Text, point: Point }

// Returns all that's known of a ring apart from its vertices.
pub fn Ring.role(self) -> (Size, Size, Bool) {
  claim every other: Ring {
    (self == Ring { ..other, points: @points })
      == (result == (other.region, other.polygon, other.is_hole))
  }

  (@region, @polygon, @is_hole)
}

// Returns the vertex at a position that may have gone around the ring, in either direction.
pub fn Ring.vertex(self, at: Int) -> Point { @points[at.floor_mod(@points.size)] }

// Returns the position of the first vertex in sorted order, which is a corner of the convex hull.
pub fn Ring.least_vertex(self) -> Size {
  @points.find_min_by(point => point) else panic("a ring has vertices")
}
