import ./finest
import ./samples { map_of, points_of, tolerance_of }
import ./survey

// Its roof is the vertex 10,14, which is 4 above the shortcut from 0,10 to 20,10.
pub const house = "A: 0,0 20,0 20,10 10,14 0,10"

pub fn at(text: Str) -> Point { points_of(text)[0] }

pub fn network_of(features: [Str], tolerance: Str) -> Network {
  map = map_of(features)
  all = stretches.find(survey.of(map))
  Network.new(all, finest.along(all, map, tolerance_of(tolerance)), map.towns.map(t => t.point))
}

pub fn shortcut_past(network: Network, point: Str) -> (Size, Shortcut) {
  corner = network.corners.first_where(corner => network.point(corner) == at(point))
    else panic("no such vertex")
  course = network.courses[corner.stretch]
  (corner.stretch, course.shortcut_past(corner.vertex) else panic("it's fixed"))
}

fn Network.remove(edit self, point: Str) -> Refusal? {
  (stretch, shortcut) = shortcut_past(self, point)
  @try_shortcut(stretch, shortcut)
}

fn roof_refusal(features: [Str], tolerance: Str = "4") -> Refusal? {
  network = network_of(features, tolerance)
  (stretch, shortcut) = shortcut_past(network, "10,14")
  network.refusal(stretch, shortcut, each(Search.all))
}

test "a shortcut may use all of the tolerance, and no more" {
  expect roof_refusal([house], "4") is none
  expect roof_refusal([house], "3.999") == :too_far(at("10,14"))
}

test "a shortcut may not touch or pass over another line's vertex" {
  expect roof_refusal(["{house} / 10,10 8,5 12,5"]) == :touches(at("10,10"))
  expect roof_refusal(["{house} / 10,11 8,5 12,5"]) == :passes_over(at("10,11"))
  expect roof_refusal(["{house} / 10,11 9,12 11,12"]) is some(:passes_over(_))
  expect roof_refusal(["{house} / 10,9 8,5 12,5"]) is none
}

test "a shortcut may not cross its own border" {
  expect roof_refusal(["A: 0,0 10,11 20,0 20,10 10,14 0,10"]) == :passes_over(at("10,11"))
}

test "a vertex that has gone is no longer in the way" {
  var network = network_of(["{house} / 10,11 8,8 10,5 12,8"], "4")
  expect network.remove("10,14") == :passes_over(at("10,11"))
  expect network.remove("10,11") is none
  expect network.remove("10,14") is none
}

test "a ring keeps three vertices, with or without a junction" {
  expect roof_refusal(["A: 0,10 20,10 10,14"]) == :collapses
  expect roof_refusal(["A: 0,10 20,10 10,14", "B: 0,10 -9,0 -9,20"]) == :collapses
}

test "of two borders between the same junctions, only one can become straight" {
  var network = network_of(["A: 0,0 5,1 10,0 5,-1", "B: 0,0 5,1 10,0 5,20"], "4")
  expect network.remove("5,1") is none
  expect network.remove("5,-1") == :collapses
}

test "a town keeps its region, or its place on the border" {
  expect roof_refusal([house, "T: 10,11"]) == :moves_town(0, :passed_over)
  expect roof_refusal([house, "T: 10,10"]) == :moves_town(0, :hit)
  expect roof_refusal([house, each("T: 5,12", "T: 10,14")]) == :moves_town(0, :left_behind)
  expect roof_refusal([house, "T: 0,10", "U: 10,9", "V: 4,12"]) is none
}

test "a vertex on a straight line can go even if a town is on it" {
  expect roof_refusal(["A: 0,0 20,14 10,14 0,14", "T: 10,14", "U: 5,14"], "0") is none
}

test "the reason is the first of tolerance, collapse, line and town" {
  roof = "A: 0,10 20,10 10,14 / 10,11 9,12 11,12"
  expect roof_refusal([roof, "T: 5,11"], "3") == :too_far(at("10,14"))
  expect roof_refusal([roof, "T: 5,11"]) == :collapses
  expect roof_refusal(["{house} / 10,10 8,5 12,5", "T: 5,11"]) == :touches(at("10,10"))
}
