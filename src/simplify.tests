import ./samples { map_of, spelled, tolerance_of }

fn simplified(features: [Str], tolerance: Str) -> List<Text> {
  map = map_of(features)
  outcome = run(map, survey.of(map), tolerance_of(tolerance))
  outcome.lines.rings.map(ring => spelled(ring.points))
    + outcome.lines.parts.map(p => spelled(p.points))
}

test "with no tolerance, only the vertices on straight lines go" {
  expect simplified(["A: 5,0 9,0 9,4 9,9 5,8 0,9 0,0"], "0") == ["9,0 9,9 5,8 0,9 0,0"]
}

test "neighbors lose the same vertices, and keep their junctions" {
  expect simplified(["A: 0,0 20,0 21,5 19,9 20,20 0,20", "B: 20,20 19,9 21,5 20,0 40,0 40,20"], "2")
    == ["0,0 20,0 20,20 0,20", "20,20 20,0 40,0 40,20"]
}

test "a junction in the middle of an edge is in both rings afterward" {
  expect simplified(["A: 0,0 20,0 20,20 0,20", "B: 20,5 30,5 20,9 20,7"], "1")
    == ["0,0 20,0 20,5 20,9 20,20 0,20", "20,5 30,5 20,9"]
}

test "an enclave still fills its hole" {
  expect simplified(["A: 0,0 90,0 0,90 / 9,9 15,8 30,9 9,30", "B: 30,9 15,8 9,9 9,30"], "1")
    == ["0,0 90,0 0,90", "9,9 30,9 9,30", "30,9 9,9 9,30"]
}

test "an island that's smaller than the tolerance keeps three wide vertices" {
  expect simplified(["A: 0,0 10,-1 20,0 15,7 10,9 5,7"], "1000") == ["0,0 20,0 10,9"]
}

test "a zigzag goes as a whole, though none of its vertices could go alone" {
  zigzag = "0,0 10,2 20,-2 30,2 40,-2 50,0"
  expect simplified(["A: {zigzag} 25,40", "B: {zigzag} 25,-40"], "2")
    == ["0,0 50,0 25,40", "0,0 50,0 25,-40"]
}

test "a town on each side keeps a zigzag's teeth" {
  zigzag = "0,0 10,2 20,-2 30,2 40,-2 50,0"
  expect simplified(["A: {zigzag} 25,40", "B: {zigzag} 25,-40", "T: 10,1", "U: 40,-1"], "4")
    == ["0,0 10,2 40,-2 50,0 25,40", "0,0 10,2 40,-2 50,0 25,-40"]
}

test "a growing zigzag, which splits unevenly, keeps its teeth and loses the vertices between" {
  teeth = List.filled_by(100, i => (i * 20, i % 2 * (20 + 2 * i)))
  var detailed = "A: 2000,-99 0,-99", expected = "2000,-99 0,-99"
  for i, (x, y) in teeth {
    if teeth.get(i - 1) is some(last) { detailed.add(" {x - 10},{(y + last.1) / 2}") }
    detailed.add(" {x},{y}")
    expected.add(" {x},{y}")
  }

  expect simplified([detailed], "1") == [expected]
}

test "a vertex goes once the vertex in its way has gone" {
  low = "0,0 50,3 100,0 100,-50 0,-50"
  high = "0,2 50,5 100,2 100,50 0,50"
  (first, second) = each((low, high), (high, low))
  expect simplified(["A: {first}", "B: {second}"], "3").sorted()
    == ["0,0 100,0 100,-50 0,-50", "0,2 100,2 100,50 0,50"]
}

test "a map may have no regions" { expect simplified(["T: 1,1"], "1").is_empty() }

test "a river that was a border still is, and keeps its direction" {
  bank = "20,0 26,5 25,7 26,9 20,20"
  expect simplified(["A: {bank} 0,9", "R: ~ 20,40 21,30 20,20 26,9 26,5 20,0"], "0")
    == ["{bank} 0,9", "20,40 21,30 20,20 26,9 26,5 20,0"]
  expect simplified(["A: {bank} 0,9", "R: ~ 20,40 21,30 20,20 26,9 25,7 26,5 20,0"], "3")
    == ["20,0 26,5 20,20 0,9", "20,40 20,20 26,5 20,0"]
}

test "a bridge never moves" {
  expect simplified(["R: ~ 0,0 5,1 9,0 11,1 15,0 20,0", "S: ~ 10,-9 11,-5 10,-2 10,2 10,9"], "99")
    == ["0,0 9,0 11,1 20,0", "10,-9 10,-2 10,2 10,9"]
}

test "a road doesn't cut across the next district's corner" {
  expect simplified(["A: 10,2 0,-20 20,-20", "R: ~ 0,0 5,3 10,4 20,0"], "9")[1] == "0,0 10,4 20,0"
}

test "a closed route isn't flattened, and two routes aren't laid onto one edge" {
  expect simplified(["R: ~ 0,0 9,0 9,9 4,8 0,0"], "99") == ["0,0 9,0 9,9 0,0"]
  expect simplified(["R: ~ 0,0 5,1 9,0", "S: ~ 0,0 5,-1 9,0"], "99") == ["0,0 9,0", "0,0 5,-1 9,0"]
}

test "a route that spirals twice around a town still does" {
  spiral = "R: ~ 2,0 0,3 -4,0 0,-5 6,0 0,7 -8,0 0,-9 10,0"
  expect simplified([spiral], "99") == ["2,0 10,0"]
  expect simplified([spiral, "T: 0,0"], "99")[0].words().count() > 6
}

test "a coarse region stays detailed only where a finer neighbor or river runs along it" {
  moor = "A @ 9: 0,0 50,3 100,0 78,40 50,80"
  expect simplified([moor, "B @ 2: 0,0 50,3 100,0 50,-80"], "5")
    == ["0,0 50,3 100,0 50,80", "0,0 50,3 100,0 50,-80"]
  expect simplified([moor, "R: ~ 0,0 50,3 100,0"], "2")
    == ["0,0 50,3 100,0 50,80", "0,0 50,3 100,0"]
  expect simplified([moor, "R @ 3: ~ 0,0 50,3 100,0"], "0") == ["0,0 100,0 50,80", "0,0 100,0"]
}
