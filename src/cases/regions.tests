// Whole runs on maps of regions and towns.
import server/scenarios { read_file, run_command, write_file }
import ../main { expect_result, refused, with_map }
import ../samples { source }

test "an enclave and its hole are one closed border, and a tiny island stays" with scenarios {
  features: List<Str> = [
    "Shire: 0,0 100,0 100,100 0,100 / 30,30 70,30 50,70",
    "Abbey: 50,70 70,30 30,30 + 120,0 123,0 120,3",
  ]
  report = """
    Regions: 2
    Towns: 0
    Borders: 3 (1 shared)
    Vertices: 10 before, 10 after
    Junctions, which always stay: 0
    Blocked removals: 10 (7 tolerance, 0 line, 3 collapse, 0 town)

    Closed border of "Shire":
      (0, 0) tolerance: the shortcut would pass too far from (0, 0)
      (0, 100) tolerance: the shortcut would pass too far from (0, 100)
      (100, 100) tolerance: the shortcut would pass too far from (100, 100)
      (100, 0) tolerance: the shortcut would pass too far from (100, 0)

    Closed border between "Shire" and "Abbey":
      (30, 30) tolerance: the shortcut would pass too far from (30, 30)
      (50, 70) tolerance: the shortcut would pass too far from (50, 70)
      (70, 30) tolerance: the shortcut would pass too far from (70, 30)

    Closed border of "Abbey":
      (120, 0) collapse: the shortcut would flatten an island, a hole, a region or a gap
      (120, 3) collapse: the shortcut would flatten an island, a hole, a region or a gap
      (123, 0) collapse: the shortcut would flatten an island, a hole, a region or a gap

    """
  expect_result(features, "5", [], report)
}

test "a town stays inside, outside or on its border" with scenarios {
  features: List<Str> = [
    "Moor: 0,0 50,-4 100,0 104,50 100,100 50,96 0,100",
    "Ash: 50,0",
    "Birch: 102,25",
    "Cole: 50,98",
    "Dale: 0,50",
  ]
  report = """
    Regions: 1
    Towns: 4
    Borders: 1 (0 shared)
    Vertices: 7 before, 7 after
    Junctions, which always stay: 0
    Blocked removals: 7 (4 tolerance, 0 line, 0 collapse, 3 town)

    Closed border of "Moor":
      (0, 0) tolerance: the shortcut would pass too far from (0, 0)
      (0, 100) tolerance: the shortcut would pass too far from (0, 100)
      (50, 96) town: the shortcut would move "Cole" at (50, 98) into a region
      (100, 100) tolerance: the shortcut would pass too far from (100, 100)
      (104, 50) town: the shortcut would move "Birch" at (102, 25) off its border
      (100, 0) tolerance: the shortcut would pass too far from (100, 0)
      (50, -4) town: the shortcut would move "Ash" at (50, 0) onto the border

    """
  expect_result(features, "5", [], report)
}

test "a neighbor's junctions are added to a long edge, and a town on it holds no vertex"
    with scenarios {
  features: List<Str> = [
    "West: 0,0 50,0 50,100 0,100",
    "East: 50,20 90,50 50,80 50,60",
    "Ford: 50,60",
  ]
  report = """
    Regions: 2
    Towns: 1
    Borders: 3 (1 shared)
    Vertices: 8 before, 7 after
    Junctions, which always stay: 2
    Blocked removals: 5 (5 tolerance, 0 line, 0 collapse, 0 town)

    Border of "West", from (50, 20) to (50, 80):
      (50, 0) tolerance: the shortcut would pass too far from (50, 0)
      (0, 0) tolerance: the shortcut would pass too far from (0, 0)
      (0, 100) tolerance: the shortcut would pass too far from (0, 100)
      (50, 100) tolerance: the shortcut would pass too far from (50, 100)

    Border of "East", from (50, 20) to (50, 80):
      (90, 50) tolerance: the shortcut would pass too far from (90, 50)

    """
  changed: List<Str> = ["West: 0,0 50,0 50,20 50,80 50,100 0,100", "East: 50,20 90,50 50,80"]
  expect_result(features, "0", changed, report)
}

test "two polygons of one region may not share an edge" with scenarios {
  with_map(source(["Moor: 0,0 10,0 10,10 0,10 + 10,0 20,5 10,10"]), () => {
    expect run_command("in out -t 1")
      == refused(1, `invalid map: two rings of "Moor" share an edge at (10, 0)`)
    expect read_file("out") is none
  })
}

test "a twisted ring is refused, and accepted once it's untwisted" with scenarios {
  with_map(source(["Moor: 0,0 50,30 30,0 50,60"]), () => {
    crossing = `the edge of "Moor" from (30, 0) to (50, 60) crosses `
      + `the edge of "Moor" from (0, 0) to (50, 30)`
    expect run_command("in out -t 1") == refused(1, "invalid map: {crossing}")
    expect read_file("out") is none

    untwisted = source(["Moor: 0,0 30,0 50,30 50,60"])
    write_file("in", untwisted)
    expect run_command("in out -t 1").stdout.contains("Vertices: 4 before, 4 after\n")
    expect read_file("out") == untwisted
  })
}
