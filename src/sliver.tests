import random
import ./random_maps { near }
import ./samples { points_of }

test "a path that crosses its shortcut has ground on both sides" {
  sliver = Sliver.new(points_of("0,0 4,4 8,0 12,-4 16,0"))
  (point, effect) = each(
    ("4,2", Effect.passed_over),
    ("12,-1", Effect.passed_over),
    ("4,-1", Effect.unaffected),
    ("-1,0", Effect.unaffected),
    ("0,4", Effect.unaffected),
    ("0,0", Effect.unaffected),
    ("8,0", Effect.unaffected),
    ("3,0", Effect.hit),
    ("2,2", Effect.left_behind),
    ("12,-4", Effect.left_behind),
  )

  expect sliver.effect_on(points_of(point)[0]) == effect
}

test "a point that a spiral goes around twice is passed over" {
  spiral = Sliver.new(points_of("2,0 0,3 -4,0 0,-5 6,0 0,7 -8,0 0,-9 10,0"))
  expect spiral.effect_on(points_of(each("0,0", "-5,0"))[0]) == :passed_over
}

// Casts its ray upward, and tries every edge.
fn plain_effect(path: [Point], point: Point) -> Effect {
  var is_on_path = false, is_on_shortcut = false, crossings = 0
  for i, a in path {
    b = path[(i + 1) % path.size]
    area = (b.x - a.x) * (point.y - a.y) - (b.y - a.y) * (point.x - a.x)
    if area == 0 and (a.x - point.x) * (b.x - point.x) + (a.y - point.y) * (b.y - point.y) <= 0 {
      if i + 1 < path.size { is_on_path = true } else { is_on_shortcut = true }
    }

    if (a.x > point.x) != (b.x > point.x) and (area < 0) == (b.x > a.x) { crossings += area.sign() }
  }

  if is_on_path {
    return if is_on_shortcut { :unaffected } else { :left_behind }
  }

  if is_on_shortcut { :hit } else if crossings != 0 { :passed_over } else { :unaffected }
}

test "a long path has the effects that a plain count of crossings gives" (seed: u32) {
  var rng = random.new(seed), path: List<Point> = [Point { x: 0, y: 0 }]
  for i in 0..rng.between(1, 60) { path.push(near(edit rng, path[i], 3)) }

  sliver = Sliver.new(path)
  for _ in 0..50 {
    point = near(edit rng, path[0], 12)
    effect = plain_effect(path, point)
    expect sliver.effect_on(point) == effect
    bounds = Bounds.around(point).including(near(edit rng, point, 2))
    expect effect == :unaffected or sliver.may_reach(Cell { bounds })

    others = [near(edit rng, point, 9), near(edit rng, point, 1)]
    strip = Strip.along(point, others[0], [point, others[0], others[1]])
    around = Bounds.around(point).including(others[0]).including(others[1])
    expect effect == :unaffected or sliver.may_reach(Cell { bounds: around, strip: Box.of(strip) })
  }
}

test "a search skips the ground beside a slanted tooth, though it's within the tooth's bounds" {
  sliver = Sliver.new(points_of(each("0,0 100,100 4,0", "0,0 48,52 100,100")))
  expect not sliver.may_reach(Cell { bounds: Bounds.around(points_of(each("60,50", "40,50"))[0]) })
  expect sliver.may_reach(Cell { bounds: Bounds.around(points_of("50,50")[0]) })
}

fn rectangle(corners: Str) -> Cell {
  points = points_of(corners)
  Cell { bounds: Bounds { low: points[0], high: points[1] } }
}

test "a search skips the ground beside a bend or inside a hook, and enters what's passed over" {
  hook = Sliver.new(points_of("0,0 0,90 90,90 90,0 80,0 80,80 10,80 10,0"))
  expect not hook.may_reach(rectangle("11,0 79,79"))
  expect hook.may_reach(rectangle("1,1 9,89"))

  bend = Sliver.new(points_of("0,0 10,50 100,0"))
  expect not bend.may_reach(rectangle("56,25 99,49"))
  expect bend.may_reach(rectangle("55,25 99,49"))
}

test "a slanted comb has the effects that a plain count of crossings gives" (seed: u32) {
  var rng = random.new(seed)
  slant = rng.between(-2, 2)
  path = List.filled_by(rng.between(2, 80), i => {
    y = i % 2 * rng.between(20, 60)
    Point { x: i + slant * y, y }
  })

  sliver = Sliver.new(path)
  for _ in 0..50 {
    y = rng.between(-1, 60)
    point = Point { x: rng.between(-5, 85) + slant * y, y }
    effect = plain_effect(path, point)
    expect sliver.effect_on(point) == effect
    expect effect == :unaffected or sliver.may_reach(Cell { bounds: Bounds.around(point) })
  }
}
