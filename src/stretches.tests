import ./samples { map_of, spelled }

fn listed(features: [Str]) -> List<Text> {
  find(survey.of(map_of(features))).map(stretch => {
    "{stretch.regions} {if stretch.is_loop { "loop" } else { "line" }} {spelled(stretch.points)}"
  })
}

test "a shared border is one stretch, whichever way the neighbors run" {
  east = each("B: 9,0 20,5 9,9 8,5", "B: 8,5 9,9 20,5 9,0")
  expect listed(["A: 0,5 9,0 8,5 9,9", east])
    == ["[0, 1] line 9,0 8,5 9,9", "[0] line 9,0 0,5 9,9", "[1] line 9,0 20,5 9,9"]
}

test "an enclave and its hole are one loop, wherever their rings start" {
  expect listed(["A: 0,0 30,0 0,30 / 5,2 2,5 2,2", "B: 2,5 5,2 2,2"])
    == ["[0] loop 0,0 0,30 30,0 0,0", "[0, 1] loop 2,2 2,5 5,2 2,2"]
}

test "a ring with one junction starts and ends there" {
  expect listed(["A: 0,0 5,5 0,9", "B: 9,0 9,9 5,5"])
    == ["[0] line 5,5 0,0 0,9 5,5", "[1] line 5,5 9,0 9,9 5,5"]
}

test "a stretch of route alone comes after the borders, and belongs to the first route on it" {
  features: List<Str> = [
    "R: ~ 30,0 25,1 20,0 9,0 0,0",
    "A: 0,0 9,0 0,9",
    "S: ~ 20,9 20,0 25,1 30,0",
  ]
  expect listed(features) == [
    "[0] line 0,0 9,0",
    "[0] line 0,0 0,9 9,0",
    "[] line 20,0 25,1 30,0",
    "[] line 9,0 20,0",
    "[] line 20,0 20,9",
  ]
  expect find(survey.of(map_of(features))).map(stretch => stretch.route()) == [none, none, 0, 0, 1]
}

test "a stretch lists each route that runs along it once, and none that only meets it" {
  features: List<Str> = [
    "A: 0,0 9,0 0,9",
    "R: ~ 0,0 20,0 0,0 ~ 9,0 20,0",
    "S: ~ 9,0 9,-9",
    "U: ~ 20,0 0,0",
  ]
  expect find(survey.of(map_of(features))).map(b => "{b.routes} {spelled(b.points)}")
    == ["[0, 2] 0,0 9,0", "[] 0,0 0,9 9,0", "[0, 2] 9,0 20,0", "[1] 9,-9 9,0"]
}
