// The text that says what was removed, and why each remaining vertex had to stay.
import ./atlas { Atlas }
import ./reasons { Reason }
import ./simplify { Outcome }
import ./sliver { Effect }
import ./stretches { Stretch }
import ./survey { Place, Survey }

pub fn text(map: Atlas, found: Survey, outcome: Outcome) -> Text {
  var out = summary(map, found, outcome)
  for entry in outcome.stretches {
    if entry.blocked.is_empty() { continue }
    out.add("\n{heading(entry.stretch, map)}\n")
    for blocked in entry.blocked {
      out.add("  {blocked.vertex} {kind_of(blocked.reason).name}: ")
      out.add("the shortcut would {harm(blocked.reason, entry.stretch, map, found.places)}\n")
    }
  }

  out
}

// The four kinds of reason for refusing a shortcut. Their names appear in the report.
type Kind = tolerance | line | collapse | town

fn kind_of(reason: Reason) -> Kind {
  match reason {
    :too_far(_) => :tolerance
    :touches(_) | :crosses(_, _) | :jumps_over_border(_) | :jumps_over_route(_, _) => :line
    :collapses => :collapse
    :moves_town(_, _) => :town
  }
}

// A vertex counts once, however many rings and routes have it.
fn summary(map: Atlas, found: Survey, outcome: Outcome) -> Text {
  routes = if map.routes.is_empty() { "" } else { "Routes: {map.routes.size}\n" }
  borders = outcome.stretches.count(entry => entry.stretch.is_border())
  shared = outcome.stretches.count(entry => entry.stretch.regions.size == 2)
  junctions = found.junctions.size
  before =
    junctions + found.left_out.size + outcome.stretches.sum(entry => inner_vertices(entry.stretch))
  blocked = outcome.stretches.sum(entry => entry.blocked.size)
  after = junctions + blocked
  kinds = Kind.all.map(kind => {
    count = outcome.stretches.sum(entry => entry.blocked.count(b => kind_of(b.reason) == kind))
    "{count} {kind.name}"
  })

  """
    Regions: {map.regions.size}
    Towns: {map.towns.size}
    {routes}Borders: {borders} ({shared} shared)
    Vertices: {before} before, {after} after
    Junctions, which always stay: {junctions}
    Blocked removals: {blocked} ({kinds.join(", ")})

    """
}

fn inner_vertices(stretch: Stretch) -> Int {
  stretch.points.size - if stretch.is_loop { 1 } else { 2 }
}

fn heading(stretch: Stretch, map: Atlas) -> Text {
  ends = "from {stretch.points[0]} to {stretch.points[stretch.points.size - 1]}"
  if stretch.route() is some(route) { return "Route {map.routes[route]}, {ends}:" }
  sides = match stretch.regions {
    [first, second] => "between {map.regions[first]} and {map.regions[second]}"
    else => "of {map.regions[stretch.regions[0]]}"
  }

  if stretch.is_loop { "Closed border {sides}:" } else { "Border {sides}, {ends}:" }
}

fn harm(reason: Reason, stretch: Stretch, map: Atlas, places: [Place]) -> Text {
  match reason {
    :too_far(original) => "pass too far from {original}"
    :collapses => "flatten an island, a hole, a region or a gap"
    :touches(vertex) => "touch the vertex {vertex}"
    :crosses(from, to) => "cross the edge from {from} to {to}"
    :jumps_over_border(vertex) => "jump over the border at {vertex}"
    :jumps_over_route(route, vertex) => "jump over {map.routes[route]} at {vertex}"
    :moves_town(index, effect) => {
      town = map.towns[index]
      ending = match stretch.route() {
        some(route) => "{preposition(effect)} {map.routes[route]}"
        none => destination(effect, places[index], map.regions)
      }

      "move {town.name} at {town.point} {ending}"
    }
  }
}

table preposition(effect: Effect) -> Str {
  :hit         => "onto"
  :left_behind => "off"
  else         => "across"
}

fn destination(effect: Effect, place: Place, names: [Text]) -> Text {
  if effect == :hit { return "onto the border" }
  match place {
    :inside(region) => "out of {names[region]}"
    :on_border(_) => "off its border"
    :outside => "into a region"
  }
}
