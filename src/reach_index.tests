import random

test "it picks the point that the index finds first, or the least id" (seed: u32, count: u8) {
  var rng = random.new(seed)
  var points = List.filled_by(count, _ => Point { x: rng.below(20), y: rng.below(20) })
  points.push(Point { x: Int.min_value(), y: Int.max_value() })
  var index = PointIndex.new(points), inside = List<Size>()
  window = Bounds.around(points[rng.below(points.size)]).including(Point { x: 9, y: 9 })
  for id, point in points {
    if rng.chance(0.3) { index.remove(id) } else if window.has(point) { inside.push(id) }
  }

  while index.find(cell => cell.bounds.meets(window), (_, point) => window.has(point)) is some(id) {
    reaches = ReachIndex.new(index, other => Bounds.around(points[other]))
    first = reaches.find(
      :first_from_left,
      (_, reach) => reach.meets(window),
      (other, _) => window.has(points[other]),
    )

    least = reaches.find(:least_id, (cell, _) => cell.bounds.meets(window), (_, p) => window.has(p))
    expect first == id and least == inside.first()

    inside.retain(other => other != id)
    index.remove(id)
  }
}

test "an empty index finds nothing" {
  index = PointIndex.new([])
  reaches = ReachIndex.new(index, _ => panic("there are no points"))
  expect reaches.find(each(Pick.all), (_, _) => true, (_, _) => true) is none
}
