import random

test "the index finds the same points as a plain search" (seed: u32, count: u8) {
  var rng = random.new(seed)
  var points = List.filled_by(count, _ => Point { x: rng.below(20), y: rng.below(20) })
  points.push(Point { x: Int.min_value(), y: Int.max_value() })
  var index = PointIndex.new(points), expected = List<Size>()
  window = Bounds.around(points[rng.below(points.size)]).including(Point { x: 9, y: 9 })
  for id, point in points {
    if rng.chance(0.3) { index.remove(id) } else if window.has(point) { expected.push(id) }
  }

  var found = List<Size>()
  while index.find(cell => cell.bounds.meets(window), (_, point) => window.has(point)) is some(id) {
    found.push(id)
    index.remove(id)
  }

  expect found.sorted() == expected
}

test "a search that starts from a point comes to that point's neighbors first" {
  index = PointIndex.new(List.filled_by(1000, x => Point { x, y: 0 }))
  x = each(0, 333, 999)
  id = index.find(_ => true, (_, _) => true, near: Point { x, y: 5 }) else panic("all are accepted")
  expect (id - x).abs() < leaf_size
}

test "among 200 packed, slanted lines, a search along an edge tries only a few points" {
  points = List.filled_by(200 * 20, id => {
    (line, along) = (id / 20, id % 20 * 100_000 + id / 20 * 7919 % 100_000)
    Point { x: along, y: along + line * 3 }
  })

  index = PointIndex.new(points)
  from = each(5, 2010, 3990)
  var tried = List<Size>()
  _ = index.find(
    cell => not cell.misses(points[from], points[from + 1]),
    (id, _) => {
      tried.push(id)
      false
    },
  )

  expect tried.has(from) and tried.has(from + 1) and tried.size < 64
}

test "a comb isn't split along its teeth" {
  index = PointIndex.new(List.filled_by(4000, x => Point { x, y: x % 2 * 100_000 }))
  expect index.nodes.all(node => node.cell.strip is none)
}

test "an empty index finds nothing" {
  index = PointIndex.new([])
  expect index.find(_ => true, (_, _) => true) is none
}
