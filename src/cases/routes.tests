// Whole runs on maps with routes: what a route keeps, gains and loses.
import server/scenarios { run_command }
import ../main { expect_result, refused, with_map }
import ../samples { source }

test "a road loses the vertices that it can spare" with scenarios {
  features: List<Str> = [
    "Moor: 0,0 100,0 100,100 0,100",
    "Mill Road: ~ 10,10 12,12 12,12 50,50 88,11 90,10",
  ]
  report = """
    Regions: 1
    Towns: 0
    Routes: 1
    Borders: 1 (0 shared)
    Vertices: 9 before, 7 after
    Junctions, which always stay: 2
    Blocked removals: 5 (5 tolerance, 0 line, 0 collapse, 0 town)

    Closed border of "Moor":
      (0, 0) tolerance: the shortcut would pass too far from (0, 0)
      (0, 100) tolerance: the shortcut would pass too far from (0, 100)
      (100, 100) tolerance: the shortcut would pass too far from (100, 100)
      (100, 0) tolerance: the shortcut would pass too far from (100, 0)

    Route "Mill Road", from (10, 10) to (90, 10):
      (50, 50) tolerance: the shortcut would pass too far from (50, 50)

    """
  expect_result(features, "2", ["Mill Road: ~ 10,10 50,50 90,10"], report)
}

test "a river shares the border that it forms" with scenarios {
  features: List<Str> = [
    "West: 50,0 52,20 50,40 70,60 50,80 50,100 0,100 0,0",
    "East: 50,0 100,0 100,100 50,100 50,80 70,60 50,40 52,20",
    "Wend: ~ 50,-40 49,-20 50,0 52,20 50,40 60,50",
  ]
  report = """
    Regions: 2
    Towns: 0
    Routes: 1
    Borders: 4 (2 shared)
    Vertices: 13 before, 11 after
    Junctions, which always stay: 4
    Blocked removals: 7 (7 tolerance, 0 line, 0 collapse, 0 town)

    Border between "West" and "East", from (50, 0) to (60, 50):
      (50, 40) tolerance: the shortcut would pass too far from (50, 40)

    Border between "West" and "East", from (50, 100) to (60, 50):
      (50, 80) tolerance: the shortcut would pass too far from (50, 80)
      (70, 60) tolerance: the shortcut would pass too far from (70, 60)

    Border of "West", from (50, 0) to (50, 100):
      (0, 0) tolerance: the shortcut would pass too far from (0, 0)
      (0, 100) tolerance: the shortcut would pass too far from (0, 100)

    Border of "East", from (50, 0) to (50, 100):
      (100, 0) tolerance: the shortcut would pass too far from (100, 0)
      (100, 100) tolerance: the shortcut would pass too far from (100, 100)

    """
  changed: List<Str> = [
    "West: 50,0 50,40 60,50 70,60 50,80 50,100 0,100 0,0",
    "East: 50,0 100,0 100,100 50,100 50,80 70,60 60,50 50,40",
    "Wend: ~ 50,-40 50,0 50,40 60,50",
  ]
  expect_result(features, "2", changed, report)
}

test "a road's crossing of a border stays where it is" with scenarios {
  features: List<Str> = [
    "West: 50,0 51,20 50,40 51,60 50,80 50,100 0,100 0,0",
    "East: 50,0 100,0 100,100 50,100 50,80 51,60 50,40 51,20",
    "High Road: ~ 10,50 25,51 40,50 60,51 75,50 90,50",
  ]
  report = """
    Regions: 2
    Towns: 0
    Routes: 1
    Borders: 5 (3 shared)
    Vertices: 16 before, 12 after
    Junctions, which always stay: 8
    Blocked removals: 4 (4 tolerance, 0 line, 0 collapse, 0 town)

    Border of "West", from (50, 0) to (50, 100):
      (0, 0) tolerance: the shortcut would pass too far from (0, 0)
      (0, 100) tolerance: the shortcut would pass too far from (0, 100)

    Border of "East", from (50, 0) to (50, 100):
      (100, 0) tolerance: the shortcut would pass too far from (100, 0)
      (100, 100) tolerance: the shortcut would pass too far from (100, 100)

    """
  changed: List<Str> = [
    "West: 50,0 50,40 51,60 50,100 0,100 0,0",
    "East: 50,0 100,0 100,100 50,100 51,60 50,40",
    "High Road: ~ 10,50 40,50 60,51 90,50",
  ]
  expect_result(features, "5", changed, report)
}

test "a town keeps its side of a route, or its place on it" with scenarios {
  features: List<Str> = [
    "Mill Road: ~ 0,0 20,4 40,0 ~ 0,20 20,24 40,20 ~ 0,40 20,44 40,40 ~ 0,60 20,60 40,60",
    "Ash: 20,2",
    "Birch: 10,22",
    "Cole: 20,40",
    "Dale: 20,60",
  ]
  report = """
    Regions: 0
    Towns: 4
    Routes: 1
    Borders: 0 (0 shared)
    Vertices: 12 before, 11 after
    Junctions, which always stay: 8
    Blocked removals: 3 (0 tolerance, 0 line, 0 collapse, 3 town)

    Route "Mill Road", from (0, 0) to (40, 0):
      (20, 4) town: the shortcut would move "Ash" at (20, 2) across "Mill Road"

    Route "Mill Road", from (0, 20) to (40, 20):
      (20, 24) town: the shortcut would move "Birch" at (10, 22) off "Mill Road"

    Route "Mill Road", from (0, 40) to (40, 40):
      (20, 44) town: the shortcut would move "Cole" at (20, 40) onto "Mill Road"

    """
  changed: List<Str> = [
    "Mill Road: ~ 0,0 20,4 40,0 ~ 0,20 20,24 40,20 ~ 0,40 20,44 40,40 ~ 0,60 40,60",
  ]
  expect_result(features, "5", changed, report)
}

test "routes may be closed, turn back and cross themselves" with scenarios {
  features: List<Str> = [
    "Ring Road: ~ 0,0 0,30 30,30 0,0",
    "Ferry: ~ 100,0 120,1 140,0 120,1 100,0",
    "Ramp: ~ 200,0 210,1 220,0 260,0 250,20 240,10 241,-10 240,-20 241,-30",
  ]
  report = """
    Regions: 0
    Towns: 0
    Routes: 3
    Borders: 0 (0 shared)
    Vertices: 15 before, 11 after
    Junctions, which always stay: 9
    Blocked removals: 2 (0 tolerance, 0 line, 2 collapse, 0 town)

    Route "Ring Road", from (0, 0) to (0, 0):
      (0, 30) collapse: the shortcut would flatten an island, a hole, a region or a gap
      (30, 30) collapse: the shortcut would flatten an island, a hole, a region or a gap

    """
  changed: List<Str> = [
    "Ferry: ~ 100,0 140,0 100,0",
    "Ramp: ~ 200,0 220,0 260,0 240,10 241,-10 241,-30",
  ]
  expect_result(features, "1000", changed, report)
}

test "a route that ends exactly on a huge edge splits it, and one beside it doesn't"
    with scenarios {
  (far, near) = (4_000_000_000_000_000_000, 3_999_999_999_999_999_998)
  features: List<Str> = [
    "Moor: -{far},-{far} {far},-{far} {far},{near}",
    "Quay: ~ 0,-1 1,-1000 0,-2000",
    "Pier: ~ 1,0 3,1000 1,2000",
  ]
  report = """
    Regions: 1
    Towns: 0
    Routes: 2
    Borders: 1 (0 shared)
    Vertices: 9 before, 7 after
    Junctions, which always stay: 4
    Blocked removals: 3 (3 tolerance, 0 line, 0 collapse, 0 town)

    Border of "Moor", from (0, -1) to (0, -1):
      (-{far}, -{far}) tolerance: the shortcut would pass too far from (-{far}, -{far})
      ({far}, -{far}) tolerance: the shortcut would pass too far from ({far}, -{far})
      ({far}, {near}) tolerance: the shortcut would pass too far from ({far}, {near})

    """
  changed: List<Str> = [
    "Moor: -{far},-{far} {far},-{far} {far},{near} 0,-1",
    "Quay: ~ 0,-1 0,-2000",
    "Pier: ~ 1,0 1,2000",
  ]
  expect_result(features, "2", changed, report)
}

test "bus lines along a road gain its junctions, and nothing else" with scenarios {
  features: List<Str> = [
    "Road: ~ 0,0 10,0 20,0 30,0 40,0 50,0 60,0 70,0 80,0 90,0 100,0 110,4 120,0",
    "Bus 1: ~ 0,0 100,0",
    "Bus 2: ~ 100,0 0,0",
    "Bus 3: ~ 25,0 75,0",
    "Lane: ~ 40,0 40,30",
    "Inn: 60,0",
  ]
  report = """
    Regions: 0
    Towns: 1
    Routes: 5
    Borders: 0 (0 shared)
    Vertices: 16 before, 8 after
    Junctions, which always stay: 7
    Blocked removals: 1 (1 tolerance, 0 line, 0 collapse, 0 town)

    Route "Road", from (100, 0) to (120, 0):
      (110, 4) tolerance: the shortcut would pass too far from (110, 4)

    """
  changed: List<Str> = [
    "Road: ~ 0,0 25,0 40,0 75,0 100,0 110,4 120,0",
    "Bus 1: ~ 0,0 25,0 40,0 75,0 100,0",
    "Bus 2: ~ 100,0 75,0 40,0 25,0 0,0",
    "Bus 3: ~ 25,0 40,0 75,0",
  ]
  expect_result(features, "1", changed, report)
}

test "a route with a part of one vertex is refused" with scenarios {
  map = source(["Moor: 0,0 100,0 100,100 0,100", "Mill Road: ~ 10,10 20,20 ~ 30,30 30,30"])
  with_map(map, () => {
    expect run_command("in out -t 1")
      == refused(1, `invalid map: a part of "Mill Road" has fewer than 2 vertices`)
  })
}
