// The text that says what was removed, and why each remaining vertex had to stay.
import ./atlas { Atlas }
import ./borders { Border }
import ./network { Refusal }
import ./simplify { Outcome }
import ./sliver { Effect }
import ./survey { Place, Survey }

pub fn text(map: Atlas, found: Survey, outcome: Outcome) -> Text {
  var out = summary(map, found, outcome)
  for entry in outcome.borders {
    if entry.blocked.is_empty() { continue }
    out.add("\n{heading(entry.border, map)}\n")
    for blocked in entry.blocked {
      out.add("  {blocked.vertex} {kind_of(blocked.reason).name}: ")
      out.add("the shortcut would {harm(blocked.reason, entry.border, map, found.places)}\n")
    }
  }

  out
}

// The four reasons for refusing a shortcut. Their names appear in the report.
type Kind = tolerance | line | collapse | town

fn kind_of(reason: Refusal) -> Kind {
  match reason {
    :too_far(_) => :tolerance
    :touches(_) | :crosses(_, _) | :passes_over(_) | :passes_over_route(_, _) => :line
    :collapses => :collapse
    :moves_town(_, _) => :town
  }
}

// A vertex counts once, however many rings and routes have it.
fn summary(map: Atlas, found: Survey, outcome: Outcome) -> Text {
  all_borders = outcome.borders
  routes = if map.routes.is_empty() { "" } else { "Routes: {map.routes.size}\n" }
  of_regions = all_borders.count(entry => not entry.border.regions.is_empty())
  shared = all_borders.count(entry => entry.border.regions.size == 2)
  junctions = found.junctions.size
  before = junctions + found.left_out.size + all_borders.sum(entry => inner_vertices(entry.border))
  blocked = all_borders.sum(entry => entry.blocked.size)
  after = junctions + blocked
  kinds = Kind.all.map(kind => {
    count = all_borders.sum(entry => entry.blocked.count(b => kind_of(b.reason) == kind))
    "{count} {kind.name}"
  })

  """
    Regions: {map.regions.size}
    Towns: {map.towns.size}
    {routes}Borders: {of_regions} ({shared} shared)
    Vertices: {before} before, {after} after
    Junctions, which always stay: {junctions}
    Blocked removals: {blocked} ({kinds.join(", ")})

    """
}

fn inner_vertices(border: Border) -> Int {
  border.points.size - if border.is_loop { 1 } else { 2 }
}

fn heading(border: Border, map: Atlas) -> Text {
  ends = "from {border.points[0]} to {border.points[border.points.size - 1]}"
  if border.route() is some(route) { return "Route {map.routes[route]}, {ends}:" }
  sides = match border.regions {
    [first, second] => "between {map.regions[first]} and {map.regions[second]}"
    else => "of {map.regions[border.regions[0]]}"
  }

  if border.is_loop { "Closed border {sides}:" } else { "Border {sides}, {ends}:" }
}

fn harm(reason: Refusal, border: Border, map: Atlas, places: [Place]) -> Text {
  match reason {
    :too_far(original) => "pass too far from {original}"
    :collapses => "flatten an island, a hole, a region or a gap"
    :touches(vertex) => "touch the vertex {vertex}"
    :crosses(from, to) => "cross the edge from {from} to {to}"
    :passes_over(vertex) => "jump over the border at {vertex}"
    :passes_over_route(route, vertex) => "jump over {map.routes[route]} at {vertex}"
    :moves_town(index, effect) => {
      town = map.towns[index]
      ending = match border.route() {
        some(route) => "{preposition(effect)} {map.routes[route]}"
        none => destination(effect, places[index], map.regions)
      }

      "move {town.name} at {town.point} {ending}"
    }
  }
}

table preposition(effect: Effect) -> Str {
  :hit         => "onto"
  :left_behind => "off"
  else         => "across"
}

fn destination(effect: Effect, place: Place, names: [Text]) -> Text {
  if effect == :hit { return "onto the border" }
  match place {
    :inside(region) => "out of {names[region]}"
    :on_border(_) => "off its border"
    :outside => "into a region"
  }
}
