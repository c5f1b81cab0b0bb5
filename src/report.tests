import ./samples { map_of, tolerance_of }

const house = "A: 0,0 20,0 20,10 10,14 0,10"

fn report_for(features: [Str], tolerance: Str) -> Text {
  map = map_of(features)
  found = survey.of(map)
  text(map, found, simplify.run(map, found, tolerance_of(tolerance)))
}

fn roof_line(features: [Str]) -> Text {
  report = report_for(features, "4")
  line = report.lines().first_where(line => line.starts_with("  (10, 14) ")) else return "removed"
  line.trim_prefix("  (10, 14) ")
}

test "the report counts a shared vertex once, and lists each border that has a blocked one" {
  regions = ["A: 0,0 10,1 15,1 20,0 10,30", "B: 0,0 10,1 15,1 20,0 10,-30"]
  expect report_for([regions[0], regions[1], "T: 9,0"], "2") == """
    Regions: 2
    Towns: 1
    Borders: 3 (1 shared)
    Vertices: 6 before, 5 after
    Junctions, which always stay: 2
    Blocked removals: 3 (2 tolerance, 0 line, 0 collapse, 1 town)

    Border between "A" and "B", from (0, 0) to (20, 0):
      (10, 1) town: the shortcut would move "T" at (9, 0) onto the border

    Border of "A", from (0, 0) to (20, 0):
      (10, 30) tolerance: the shortcut would pass too far from (10, 30)

    Border of "B", from (0, 0) to (20, 0):
      (10, -30) tolerance: the shortcut would pass too far from (10, -30)

    """
}

test "the vertices that the survey left out were there before" {
  map = map_of(["Road: ~ 0,0 1,0 2,0 3,0", "Bus: ~ 0,0 3,0"])
  found = survey.of(map, max_gains: 0)
  expect text(map, found, simplify.run(map, found, tolerance_of("0"))).contains("4 before, 2 after")
}

test "each reason names what's in the way" {
  expect roof_line([house]) == "removed"
  expect roof_line(["{house} / 10,10 8,5 12,5"])
    == "line: the shortcut would touch the vertex (10, 10)"
  expect roof_line(["{house} / 10,11 8,5 12,5"])
    == "line: the shortcut would cross the edge from (8, 5) to (10, 11)"
  expect roof_line(["{house} / 10,11 9,12 11,12"])
    == "line: the shortcut would jump over the border at (9, 12)"
  expect roof_line(["A: 0,10 20,10 10,14"])
    == "collapse: the shortcut would flatten an island, a hole, a region or a gap"
  expect roof_line([house, "T: 10,11"])
    == `town: the shortcut would move "T" at (10, 11) out of "A"`
  expect roof_line([house, "T: 5,12"])
    == `town: the shortcut would move "T" at (5, 12) off its border`
  expect roof_line(["A: 0,10 10,14 20,10 20,40 0,40", "T: 10,11"])
    == `town: the shortcut would move "T" at (10, 11) into a region`
}

test "a town's reason names the first route on the stretch, unless that's a border" {
  (road, lane) = ("Road: ~ 0,10 10,14 20,10", "Lane: ~ 20,10 10,14 0,10")
  (town, ending) = each(("10,11", "across"), ("10,10", "onto"), ("5,12", "off"))
  expect roof_line([road, lane, "T: {town}"]).ends_with(") {ending} \"Road\"")
  expect roof_line([road, house, "T: {town}"]) == roof_line([house, "T: {town}"])
}

test "a jump names the first route that it's over, unless it's over a border" {
  jump = "line: the shortcut would jump over"
  expect roof_line([house, "Far: ~ 5,5 9,5", "Lane: ~ 0,10 12,12", "Track: ~ 0,10 8,11"])
    == jump + ` "Lane" at (12, 12)`
  expect roof_line([house, "Lane: ~ 20,10 8,11", "Track: ~ 0,10 8,11"])
    == jump + ` "Lane" at (8, 11)`
  expect roof_line(["Lane: ~ 0,10 9,12", "{house} / 10,11 9,12 11,12"])
    == "{jump} the border at (9, 12)"
}

test "a name can't break a line of the report" {
  expect report_for([`A\n\u001b: 0,0 9,0 0,9`], "1").contains(`Closed border of "A\n\u001b":`)
  expect report_for([`A\u009b: 0,0 9,0 0,9`], "1").contains(`Closed border of "A�":`)
}

test "a border that has only its junctions left isn't listed" {
  report = report_for(["A: 0,0 10,1 20,0 10,30", "B: 0,0 10,1 20,0 10,-30"], "2")
  expect report.contains("Borders: 3 (1 shared)\n") and not report.contains("Border between")
}
