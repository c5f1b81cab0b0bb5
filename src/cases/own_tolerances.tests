// Whole runs on maps whose features have tolerances of their own.
import server/scenarios { read_file, run_command }
import ../main { expect_result, refused, with_map }
import ../samples { source }

test "a region's own tolerance may be finer or coarser than the general one" with scenarios {
  (harbor, moor, general) = each((" @ 1", "", "5"), (" @ null", " @ 3.0", "1"))
  features: List<Text> = [
    "Harbor Isle{harbor}: 0,0 50,-3 100,0 50,80",
    "Moor Isle{moor}: 200,0 250,-3 300,0 250,80",
    "Piers: ~ 0,0 0,-20 ~ 100,0 100,-20 ~ 200,0 200,-20 ~ 300,0 300,-20",
  ]
  report = """
    Regions: 2
    Towns: 0
    Routes: 1
    Borders: 4 (0 shared)
    Vertices: 12 before, 11 after
    Junctions, which always stay: 8
    Blocked removals: 3 (3 tolerance, 0 line, 0 collapse, 0 town)

    Border of "Harbor Isle", from (0, 0) to (100, 0):
      (50, -3) tolerance: the shortcut would pass too far from (50, -3)

    Border of "Harbor Isle", from (0, 0) to (100, 0):
      (50, 80) tolerance: the shortcut would pass too far from (50, 80)

    Border of "Moor Isle", from (200, 0) to (300, 0):
      (250, 80) tolerance: the shortcut would pass too far from (250, 80)

    """
  changed: List<Str> = ["Moor Isle: 200,0 300,0 250,80"]
  expect_result(features.map(feature => feature[..]), general, changed, report)
}

test "a route's own tolerance covers all of its parts" with scenarios {
  features: List<Str> = [
    "High Street @ 0: ~ 0,0 20,0 40,0 ~ 0,20 20,22 40,20",
    "Track: ~ 0,40 20,42 40,40",
  ]
  report = """
    Regions: 0
    Towns: 0
    Routes: 2
    Borders: 0 (0 shared)
    Vertices: 9 before, 7 after
    Junctions, which always stay: 6
    Blocked removals: 1 (1 tolerance, 0 line, 0 collapse, 0 town)

    Route "High Street", from (0, 20) to (40, 20):
      (20, 22) tolerance: the shortcut would pass too far from (20, 22)

    """
  changed: List<Str> = ["High Street: ~ 0,0 40,0 ~ 0,20 20,22 40,20", "Track: ~ 0,40 40,40"]
  expect_result(features, "5", changed, report)
}

test "a finer river holds just the stretch of border that it follows" with scenarios {
  features: List<Str> = [
    "North @ 9: 0,0 25,3 50,0 75,3 100,0 50,80",
    "South @ 9: 0,0 50,-80 100,0 75,3 50,0 25,3",
    "Wend @ 2: ~ 0,0 25,3 50,0",
  ]
  report = """
    Regions: 2
    Towns: 0
    Routes: 1
    Borders: 4 (2 shared)
    Vertices: 7 before, 6 after
    Junctions, which always stay: 3
    Blocked removals: 3 (3 tolerance, 0 line, 0 collapse, 0 town)

    Border between "North" and "South", from (0, 0) to (50, 0):
      (25, 3) tolerance: the shortcut would pass too far from (25, 3)

    Border of "North", from (0, 0) to (100, 0):
      (50, 80) tolerance: the shortcut would pass too far from (50, 80)

    Border of "South", from (0, 0) to (100, 0):
      (50, -80) tolerance: the shortcut would pass too far from (50, -80)

    """
  changed: List<Str> = ["North: 0,0 25,3 50,0 100,0 50,80", "South: 0,0 50,-80 100,0 50,0 25,3"]
  expect_result(features, "1", changed, report)
}

test "a route isn't held to the tolerance of the region that it's in, or of a town" with scenarios {
  features: List<Str> = [
    "Harbor Isle: 0,0 50,-3 100,0 50,80",
    "Track @ 10: ~ 30,20 50,28 70,20",
    `Millford @ "high": 50,50`,
  ]
  report = """
    Regions: 1
    Towns: 1
    Routes: 1
    Borders: 1 (0 shared)
    Vertices: 7 before, 6 after
    Junctions, which always stay: 2
    Blocked removals: 4 (4 tolerance, 0 line, 0 collapse, 0 town)

    Closed border of "Harbor Isle":
      (0, 0) tolerance: the shortcut would pass too far from (0, 0)
      (50, -3) tolerance: the shortcut would pass too far from (50, -3)
      (100, 0) tolerance: the shortcut would pass too far from (100, 0)
      (50, 80) tolerance: the shortcut would pass too far from (50, 80)

    """
  expect_result(features, "1", ["Track: ~ 30,20 70,20"], report)
}

test "a feature's tolerance is taken exactly as it's written" with scenarios {
  features: List<Str> = [
    "Upper Lane @ 0.6: ~ 0,100 21,115 40,130",
    "Lower Lane @ 0.59999999999999999999: ~ 0,0 21,15 40,30",
  ]
  report = """
    Regions: 0
    Towns: 0
    Routes: 2
    Borders: 0 (0 shared)
    Vertices: 6 before, 5 after
    Junctions, which always stay: 4
    Blocked removals: 1 (1 tolerance, 0 line, 0 collapse, 0 town)

    Route "Lower Lane", from (0, 0) to (40, 30):
      (21, 15) tolerance: the shortcut would pass too far from (21, 15)

    """
  expect_result(features, "5", ["Upper Lane: ~ 0,100 40,130"], report)
}

test "long and short tolerances on one map each count to their last digit" with scenarios {
  features: List<Text> = [
    "North @ 3.{"0".repeat(2999)}1: 0,0 50,3 100,0 50,80",
    "South @ 2.{"9".repeat(3000)}: 0,0 50,-80 100,0 50,3",
    "Drove @ 9.{"3".repeat(3000)}: ~ 200,0 250,9 300,0",
    "Track @ 2.5: ~ 400,0 450,3 500,0",
    "Path @ 3: ~ 600,0 650,3 700,0",
  ]
  report = """
    Regions: 2
    Towns: 0
    Routes: 3
    Borders: 3 (1 shared)
    Vertices: 14 before, 12 after
    Junctions, which always stay: 8
    Blocked removals: 4 (4 tolerance, 0 line, 0 collapse, 0 town)

    Border between "North" and "South", from (0, 0) to (100, 0):
      (50, 3) tolerance: the shortcut would pass too far from (50, 3)

    Border of "North", from (0, 0) to (100, 0):
      (50, 80) tolerance: the shortcut would pass too far from (50, 80)

    Border of "South", from (0, 0) to (100, 0):
      (50, -80) tolerance: the shortcut would pass too far from (50, -80)

    Route "Track", from (400, 0) to (500, 0):
      (450, 3) tolerance: the shortcut would pass too far from (450, 3)

    """
  changed: List<Str> = ["Drove: ~ 200,0 300,0", "Path: ~ 600,0 700,0"]
  expect_result(features.map(feature => feature[..]), "1", changed, report)
}

test "a feature with a wrong tolerance is refused by name, and nothing is saved" with scenarios {
  isles =
    source(["Harbor Isle: 0,0 50,-3 100,0 50,80", "Moor Isle @ -1: 200,0 250,-3 300,0 250,80"])
  (name, map) = each(
    ("Moor Isle", isles),
    ("Track", source([`Track @ "5": ~ 0,0 20,2 40,0`])),
    ("Track", source(["Track @ 1e3: ~ 0,0 20,2 40,0"])),
  )

  with_map(map, () => {
    rule = "must be a plain number from 0 up, such as 10 or 2.5"
    expect run_command("in out -t 5")
      == refused(1, "invalid map: the tolerance of \"{name}\" {rule}")
    expect read_file("out") is none
  })
}
