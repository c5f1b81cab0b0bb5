// The points that no line may pass over, hit or leave behind: the towns, and the vertices that
// remain.
import ./cells { Cell }
import ./geometry { Point }
import ./point_index { PointIndex }
import ./sliver { Sliver, effect }

pub type Landmarks { pub readonly points: List<Point>, index: PointIndex }
  claim every id: Int { @index.get(id) == @points.get(id) }

pub fn Landmarks.new(take points: List<Point>) -> Landmarks {
  claim result.points == old points

  Landmarks { index: PointIndex.new(points), points }
}

// The path's chord can replace it without affecting any of the points.
pub spec fn spares(path: [Point], points: [Point]) -> Bool {
  every point in points { effect(path, point) == :unaffected }
}

pub fn Landmarks.are_spared_by(self, path: [Point]) -> Bool {
  require path.size >= 2
  claim if result { spares(path, @points) }

  if path.size == 2 { return true }
  sliver = Sliver.new(path)
  affected = @index.find(
    cell => is_out_of_reach(sliver, cell) != true,
    (_, point) => is_unaffected(sliver, point) != true,
  )

  affected is none
}

// These two are never none. To a proof, an optional result shows that the call has returned, which
// it needs to know of the calls that the index makes (`stet doc PROVE-MORE.grows`).
fn is_out_of_reach(sliver: Sliver, cell: Cell) -> Bool? { not sliver.may_reach(cell) }
fn is_unaffected(sliver: Sliver, point: Point) -> Bool? { sliver.effect_on(point) == :unaffected }
