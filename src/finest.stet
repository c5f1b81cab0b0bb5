// Gives each stretch the finest tolerance of the regions and routes that share it. They all have to
// keep the same vertices there, and none may stray farther than it's allowed to.
import ./atlas { Atlas }
import ./stretches { Stretch }
import ./tolerance { Tolerance }

// Who a tolerance is for. The general one is for the rest, which have none of their own.
type Holder = region(Size) | route(Size) | rest

data Given { holder: Holder, tolerance: Frozen<Tolerance> }

pub fn along(stretches: [Stretch], map: Atlas, general: Tolerance) -> List<Frozen<Tolerance>> {
  // Long tolerances are slow to compare, so they're ranked once, and not for each stretch.
  ranked = finest_first(map, general)
  var ranks = Map<Holder, Size>()
  for rank, given in ranked { ranks[given.holder] = rank }
  general_rank = ranks.get(:rest) else panic("the general tolerance was listed")

  stretches.map(stretch => {
    holders = stretch.regions.map(n => Holder.region(n)) + stretch.routes.map(n => Holder.route(n))
    finest = holders.map(holder => ranks.get(holder) else general_rank).min()
    ranked[finest else panic("a stretch has a region or a route")].tolerance
  })
}

fn finest_first(map: Atlas, general: Tolerance) -> List<Given> {
  var all: List<Given> = [Given { holder: :rest, tolerance: Frozen.of(general) }]
  for n, tolerance in map.region_tolerances { all.push(Given { holder: :region(n), tolerance }) }
  for n, tolerance in map.route_tolerances { all.push(Given { holder: :route(n), tolerance }) }

  // One sort of them all might compare a long tolerance with every short one. So those of about the
  // same length are sorted together, and then each is placed among the shorter ones by halving.
  all.sort_by_int(Given.rough_length)
  var ranked = List<Given>()
  for group in all.chunks_by(Given.rough_length) {
    var longer = copy group
    longer.sort_with(Given.is_finer_than)
    ranked = merged(ranked, longer)
  }

  ranked
}

// This goes up by one each time that the length doubles.
fn Given.rough_length(self) -> Int { @tolerance.value.limbs().bit_width() }

fn Given.is_finer_than(self, other: Given) -> Bool {
  @tolerance.value.is_finer_than(other.tolerance.value)
}

// Both lists have the finest first.
fn merged(shorter: [Given], longer: [Given]) -> List<Given> {
  var all = List<Given>(), next = 0
  for given in longer {
    finer = shorter[next..].partition_point(other => other.is_finer_than(given))
    all.extend(shorter[next..next + finer])
    all.push(given)
    next += finer
  }

  all.extend(shorter[next..])
  all
}
