// Gives each border the finest tolerance of the regions and routes that share it. They all have to
// keep the same vertices there, and none may stray farther than it's allowed to.
import ./atlas { Atlas }
import ./borders { Border }
import ./tolerance { Tolerance }

// Who a tolerance is for. The general one is for the rest, which have none of their own.
type Holder = region(Size) | route(Size) | rest

data Given { holder: Holder, tolerance: Frozen<Tolerance> }

pub fn along(borders: [Border], map: Atlas, general: Tolerance) -> List<Frozen<Tolerance>> {
  // Long tolerances are slow to compare, so they're ranked once, and not for each border.
  ranked = finest_first(map, general)
  var ranks = Map<Holder, Size>()
  for rank, given in ranked { ranks[given.holder] = rank }
  general_rank = ranks.get(:rest) else panic("the general tolerance was listed")

  borders.map(border => {
    holders = border.regions.map(n => Holder.region(n)) + border.routes.map(n => Holder.route(n))
    finest = holders.map(holder => ranks.get(holder) else general_rank).min()
    ranked[finest else panic("a border has a region or a route")].tolerance
  })
}

fn finest_first(map: Atlas, general: Tolerance) -> List<Given> {
  var all: List<Given> = [Given { holder: :rest, tolerance: Frozen.of(general) }]
  for n, tolerance in map.region_tolerances { all.push(Given { holder: :region(n), tolerance }) }
  for n, tolerance in map.route_tolerances { all.push(Given { holder: :route(n), tolerance }) }
  all.sort_with((a, b) => a.tolerance.value.is_finer_than(b.tolerance.value))
  all
}
