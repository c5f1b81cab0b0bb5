import ./network { at, house, network_of, shortcut_past }
import ./samples { map_of }
import ./survey

fn roof_reason(features: [Str], tolerance: Str = "4") -> Reason? {
  network = network_of(features, tolerance)
  (stretch, shortcut) = shortcut_past(network, "10,14")
  all = stretches.find(survey.of(map_of(features)))
  Explainer.new(network, all).reason_against(stretch, shortcut)
}

test "a line in the way is touched, crossed or jumped over" {
  expect roof_reason(["{house} / 10,10 8,5 12,5"]) == :touches(at("10,10"))
  expect roof_reason(["{house} / 10,11 8,5 12,5"]) == :crosses(at("8,5"), at("10,11"))
  expect roof_reason(["{house} / 10,11 9,12 11,12"]) is some(:jumps_over_border(_))
  expect roof_reason([house, "R: ~ 0,10 10,11"]) == :jumps_over_route(0, at("10,11"))
  expect roof_reason(["{house} / 10,9 8,5 12,5"]) is none
}

test "the edge that's crossed may be on the shortcut's own border" {
  expect roof_reason(["A: 0,0 10,11 20,0 20,10 10,14 0,10"]) == :crosses(at("0,0"), at("10,11"))
}

test "any other refusal is the reason as it stands" {
  expect roof_reason([house], "3.999") == :too_far(at("10,14"))
  expect roof_reason(["A: 0,10 20,10 10,14"]) == :collapses
  (town, effect) =
    each(("10,11", Effect.passed_over), ("10,10", Effect.hit), ("5,12", Effect.left_behind))
  expect roof_reason([house, "T: {town}"]) == :moves_town(0, effect)
}
