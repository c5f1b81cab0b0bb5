// Whole runs on maps where one line is in the way of another's shortcut, and what the report names.
import server/scenarios
import ../main { expect_result }

test "a border may not close a gap or touch an island" with scenarios {
  features: List<Str> = [
    "North: 0,0 50,3 100,0 100,60 50,57 0,60",
    "South: 0,0 50,-80 100,0",
    "Isle: 50,60 80,120 20,120",
  ]
  report = """
    Regions: 3
    Towns: 0
    Borders: 5 (0 shared)
    Vertices: 10 before, 10 after
    Junctions, which always stay: 2
    Blocked removals: 8 (6 tolerance, 1 line, 1 collapse, 0 town)

    Border of "North", from (0, 0) to (100, 0):
      (50, 3) collapse: the shortcut would flatten an island, a hole, a region or a gap

    Border of "North", from (0, 0) to (100, 0):
      (0, 60) tolerance: the shortcut would pass too far from (0, 60)
      (50, 57) line: the shortcut would touch the vertex (50, 60)
      (100, 60) tolerance: the shortcut would pass too far from (100, 60)

    Border of "South", from (0, 0) to (100, 0):
      (50, -80) tolerance: the shortcut would pass too far from (50, -80)

    Closed border of "Isle":
      (20, 120) tolerance: the shortcut would pass too far from (20, 120)
      (50, 60) tolerance: the shortcut would pass too far from (50, 60)
      (80, 120) tolerance: the shortcut would pass too far from (80, 120)

    """
  expect_result(features, "5", [], report)
}

test "a border may not cross a route or jump over one" with scenarios {
  features: List<Str> = [
    "Moor: 0,0 50,-4 100,0 100,100 50,104 0,100",
    "Track: ~ 0,0 50,-2",
    "Lane: ~ 50,90 50,102",
  ]
  report = """
    Regions: 1
    Towns: 0
    Routes: 2
    Borders: 1 (0 shared)
    Vertices: 9 before, 9 after
    Junctions, which always stay: 4
    Blocked removals: 5 (3 tolerance, 2 line, 0 collapse, 0 town)

    Border of "Moor", from (0, 0) to (0, 0):
      (0, 100) tolerance: the shortcut would pass too far from (0, 100)
      (50, 104) line: the shortcut would cross the edge from (50, 90) to (50, 102)
      (100, 100) tolerance: the shortcut would pass too far from (100, 100)
      (100, 0) tolerance: the shortcut would pass too far from (100, 0)
      (50, -4) line: the shortcut would jump over "Track" at (50, -2)

    """
  expect_result(features, "5", [], report)
}

test "a jump over a border and a pier names a vertex of the border" with scenarios {
  features: List<Str> = [
    "Main: 0,0 50,10 100,0 100,100 0,100",
    "Sandbar: 0,0 50,-40 100,0 50,4",
    "Pier: ~ 0,0 30,1",
  ]
  report = """
    Regions: 2
    Towns: 0
    Routes: 1
    Borders: 4 (0 shared)
    Vertices: 8 before, 8 after
    Junctions, which always stay: 3
    Blocked removals: 5 (3 tolerance, 2 line, 0 collapse, 0 town)

    Border of "Main", from (0, 0) to (100, 0):
      (50, 10) line: the shortcut would jump over the border at (50, 4)

    Border of "Main", from (0, 0) to (100, 0):
      (0, 100) tolerance: the shortcut would pass too far from (0, 100)
      (100, 100) tolerance: the shortcut would pass too far from (100, 100)

    Border of "Sandbar", from (0, 0) to (100, 0):
      (50, -40) tolerance: the shortcut would pass too far from (50, -40)

    Border of "Sandbar", from (0, 0) to (100, 0):
      (50, 4) line: the shortcut would jump over "Pier" at (30, 1)

    """
  expect_result(features, "10", [], report)
}

test "a jump over a border, two routes and a town names a vertex of the border" with scenarios {
  features: List<Str> = [
    "Main: 0,100 10,50 0,0 100,0 100,100",
    "Sandbar: 0,100 -40,50 0,0 4,50",
    "Ferry: ~ 4,30 3,20",
    "Cable: ~ 3,80 4,70",
    "Hut: 2,50",
  ]
  report = """
    Regions: 2
    Towns: 1
    Routes: 2
    Borders: 4 (0 shared)
    Vertices: 11 before, 11 after
    Junctions, which always stay: 6
    Blocked removals: 5 (3 tolerance, 1 line, 0 collapse, 1 town)

    Border of "Main", from (0, 0) to (0, 100):
      (10, 50) line: the shortcut would jump over the border at (4, 50)

    Border of "Main", from (0, 0) to (0, 100):
      (100, 0) tolerance: the shortcut would pass too far from (100, 0)
      (100, 100) tolerance: the shortcut would pass too far from (100, 100)

    Border of "Sandbar", from (0, 0) to (0, 100):
      (-40, 50) tolerance: the shortcut would pass too far from (-40, 50)

    Border of "Sandbar", from (0, 0) to (0, 100):
      (4, 50) town: the shortcut would move "Hut" at (2, 50) out of "Sandbar"

    """
  expect_result(features, "10", [], report)
}

test "a border that a route follows is still named as a border" with scenarios {
  features: List<Str> = [
    "Main: 0,0 50,10 100,0 100,100 0,100",
    "Sandbar: 0,0 50,-40 100,0 50,4",
    "Ferry: ~ 20,3 30,4",
    "Creek: ~ 0,0 50,4 100,0",
    "Hut: 50,2",
  ]
  report = """
    Regions: 2
    Towns: 1
    Routes: 2
    Borders: 4 (0 shared)
    Vertices: 9 before, 9 after
    Junctions, which always stay: 4
    Blocked removals: 5 (3 tolerance, 1 line, 0 collapse, 1 town)

    Border of "Main", from (0, 0) to (100, 0):
      (50, 10) line: the shortcut would jump over the border at (50, 4)

    Border of "Main", from (0, 0) to (100, 0):
      (0, 100) tolerance: the shortcut would pass too far from (0, 100)
      (100, 100) tolerance: the shortcut would pass too far from (100, 100)

    Border of "Sandbar", from (0, 0) to (100, 0):
      (50, -40) tolerance: the shortcut would pass too far from (50, -40)

    Border of "Sandbar", from (0, 0) to (100, 0):
      (50, 4) town: the shortcut would move "Hut" at (50, 2) out of "Sandbar"

    """
  expect_result(features, "10", [], report)
}

test "a route's jump over a border and other routes names the border" with scenarios {
  features: List<Str> = [
    "Cape: 0,0 50,-40 100,0 50,4",
    "Outer Ferry: ~ 0,0 50,9 100,0",
    "Inner Ferry: ~ 0,0 50,7 100,0",
    "Jetty: ~ 0,0 10,1",
    "Light: 50,2",
  ]
  report = """
    Regions: 1
    Towns: 1
    Routes: 3
    Borders: 2 (0 shared)
    Vertices: 7 before, 7 after
    Junctions, which always stay: 3
    Blocked removals: 4 (1 tolerance, 2 line, 0 collapse, 1 town)

    Border of "Cape", from (0, 0) to (100, 0):
      (50, -40) tolerance: the shortcut would pass too far from (50, -40)

    Border of "Cape", from (0, 0) to (100, 0):
      (50, 4) town: the shortcut would move "Light" at (50, 2) out of "Cape"

    Route "Outer Ferry", from (0, 0) to (100, 0):
      (50, 9) line: the shortcut would jump over the border at (50, 4)

    Route "Inner Ferry", from (0, 0) to (100, 0):
      (50, 7) line: the shortcut would jump over the border at (50, 4)

    """
  expect_result(features, "10", [], report)
}

test "a jump over routes alone names the first in the file" with scenarios {
  features: List<Str> = [
    "Main: 0,0 50,10 100,0 100,100 0,100",
    "East Pier: ~ 100,0 70,1",
    "West Pier: ~ 0,0 30,1",
  ]
  report = """
    Regions: 1
    Towns: 0
    Routes: 2
    Borders: 2 (0 shared)
    Vertices: 7 before, 7 after
    Junctions, which always stay: 4
    Blocked removals: 3 (2 tolerance, 1 line, 0 collapse, 0 town)

    Border of "Main", from (0, 0) to (100, 0):
      (50, 10) line: the shortcut would jump over "East Pier" at (70, 1)

    Border of "Main", from (0, 0) to (100, 0):
      (0, 100) tolerance: the shortcut would pass too far from (0, 100)
      (100, 100) tolerance: the shortcut would pass too far from (100, 100)

    """
  expect_result(features, "10", [], report)
}

test "nested lines go from the inside out, unless a town holds the innermost" with scenarios {
  features: List<Str> = [
    "Contour 1: ~ 0,0 50,9 100,0",
    "Contour 2: ~ 0,-1 50,8 100,-1",
    "Contour 3: ~ 0,-2 50,7 100,-2",
    "Contour 4: ~ 0,-3 50,6 100,-3",
    "Terrace 1: ~ 200,0 250,9 300,0",
    "Terrace 2: ~ 200,0 250,8 300,0",
    "Farm: 250,3",
  ]
  report = """
    Regions: 0
    Towns: 1
    Routes: 6
    Borders: 0 (0 shared)
    Vertices: 16 before, 12 after
    Junctions, which always stay: 10
    Blocked removals: 2 (0 tolerance, 1 line, 0 collapse, 1 town)

    Route "Terrace 1", from (200, 0) to (300, 0):
      (250, 9) line: the shortcut would jump over "Terrace 2" at (250, 8)

    Route "Terrace 2", from (200, 0) to (300, 0):
      (250, 8) town: the shortcut would move "Farm" at (250, 3) across "Terrace 2"

    """
  changed: List<Str> = [
    "Contour 1: ~ 0,0 100,0",
    "Contour 2: ~ 0,-1 100,-1",
    "Contour 3: ~ 0,-2 100,-2",
    "Contour 4: ~ 0,-3 100,-3",
  ]
  expect_result(features, "10", changed, report)
}
