import ./samples { map_of, spelled, tolerance_of }

fn simplified(features: [Str], tolerance: Str) -> List<Text> {
  map = map_of(features)
  run(survey.of(map), map.towns, tolerance_of(tolerance)).rings.map(ring => spelled(ring.points))
}

test "with no tolerance, only the vertices on straight lines go" {
  expect simplified(["A: 5,0 9,0 9,4 9,9 5,8 0,9 0,0"], "0") == ["9,0 9,9 5,8 0,9 0,0"]
}

test "neighbors lose the same vertices, and keep their junctions" {
  expect simplified(["A: 0,0 20,0 21,5 19,9 20,20 0,20", "B: 20,20 19,9 21,5 20,0 40,0 40,20"], "2")
    == ["0,0 20,0 20,20 0,20", "20,20 20,0 40,0 40,20"]
}

test "a junction in the middle of an edge is in both rings afterward" {
  expect simplified(["A: 0,0 20,0 20,20 0,20", "B: 20,5 30,5 20,9 20,7"], "1")
    == ["0,0 20,0 20,5 20,9 20,20 0,20", "20,5 30,5 20,9"]
}

test "an enclave still fills its hole" {
  expect simplified(["A: 0,0 90,0 0,90 / 9,9 15,8 30,9 9,30", "B: 30,9 15,8 9,9 9,30"], "1")
    == ["0,0 90,0 0,90", "9,9 30,9 9,30", "30,9 9,9 9,30"]
}

test "an island that's smaller than the tolerance keeps three wide vertices" {
  expect simplified(["A: 0,0 10,-1 20,0 15,7 10,9 5,7"], "1000") == ["0,0 20,0 10,9"]
}

test "a zigzag goes as a whole, though none of its vertices could go alone" {
  zigzag = "0,0 10,2 20,-2 30,2 40,-2 50,0"
  expect simplified(["A: {zigzag} 25,40", "B: {zigzag} 25,-40"], "2")
    == ["0,0 50,0 25,40", "0,0 50,0 25,-40"]
}

test "a town on each side keeps a zigzag's teeth" {
  zigzag = "0,0 10,2 20,-2 30,2 40,-2 50,0"
  expect simplified(["A: {zigzag} 25,40", "B: {zigzag} 25,-40", "T: 10,1", "U: 40,-1"], "4")
    == ["0,0 10,2 40,-2 50,0 25,40", "0,0 10,2 40,-2 50,0 25,-40"]
}

test "a vertex goes once the vertex in its way has gone" {
  low = "0,0 50,3 100,0 100,-50 0,-50"
  high = "0,2 50,5 100,2 100,50 0,50"
  (first, second) = each((low, high), (high, low))
  expect simplified(["A: {first}", "B: {second}"], "3").sorted()
    == ["0,0 100,0 100,-50 0,-50", "0,2 100,2 100,50 0,50"]
}

test "a map may have no regions" { expect simplified(["T: 1,1"], "1").is_empty() }
