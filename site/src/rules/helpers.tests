import ./land { Household, HouseholdId, Part, PlotId, PositiveArea, Rules, Season, Spot, Year }
import ./loans
import ./review
import ./village { Village }

// Reads a row such as "S..g", where S is sown, a dot is resting and g is grazed.
pub fn seasons_of(row: Str) -> List<Season> {
  row.bytes.map(letter => match letter {
    'S' => Season.sown
    'g' => Season.grazed
    else => Season.resting
  })
}

pub fn add_household(edit village: Village, name: Str, share: PositiveArea) -> HouseholdId {
  village.add_household(Household { name, share })
}

// Adds a plot whose plan begins as `row` says.
pub fn add_plot(edit village: Village, owner: HouseholdId, area: PositiveArea, row: Str) -> PlotId {
  id = village.add_plot("Plot {village.plots.size + 1}", owner, area, Spot { x: 0, y: 0 })
  for offset, season in seasons_of(row) { village.set_season(id, village.start + offset, season) }

  id
}

// Sows a plot, and lends these areas of its crop.
pub fn lend_parts(
  edit village: Village,
  plot: PlotId,
  year: Year,
  areas: [(HouseholdId, PositiveArea)],
) {
  parts = areas.map(((to, area)) => Part { to, area })
  village.set_season(plot, year, loans.season_of(parts, village.plot(plot).area))
}

// Small numbers make it likely that generated plots share households and borders.
pub type Few = Int where 0 <= it <= 7

pub data PlotSketch { owner: Few, size: Few, last_sown: Few?, plan: [Few; 5], neighbors: [Few; 2] }

pub data Sketch {
  shares: [Few; 3],
  plots: [PlotSketch; 8],
  rest: Few,
  grazing_is_rest: Bool,
  bare: Few,
  pasture: Few,
}

// Builds a village of three households and eight plots, with a plan for five years.
pub fn village_from(sketch: Sketch) -> Village {
  var village = Village("Test", 2030, 5)
  village.set_rules(Rules {
    rest_years: 1 + sketch.rest % 4,
    grazing_is_rest: sketch.grazing_is_rest,
    bare_years: 1 + sketch.bare % 2,
    largest_bare_stretch: 50 * sketch.bare,
    least_pasture: 25 * sketch.pasture,
  })

  var households = List<HouseholdId>(), plots = List<PlotId>()
  for i, share in sketch.shares {
    households.push(add_household(edit village, "Household {i}", 25 + 25 * share))
  }

  for plot in sketch.plots {
    id = add_plot(edit village, households[plot.owner % 3], 25 + 25 * plot.size, "")
    village.set_last_sown(id, plot.last_sown.map(ago => village.start - 1 - ago))
    for offset, pick in plot.plan {
      village.set_season(id, village.start + offset, match pick {
        1 | 2 => :sown
        3 | 4 => :grazed
        5 => :lent(households[offset % 3])
        7 => some_parts(village, id, plot.neighbors)
        else => :resting
      })
    }

    village.set_neighbors(id, plot.neighbors.filter_map(at => plots.get(at)))
    plots.push(id)
  }

  village
}

// Up to half of the plot goes to each of the other two households.
fn some_parts(village: Village, id: PlotId, sizes: [Few; 2]) -> Season {
  plot = village.plot(id)
  var parts = List<Part>()
  for at, to in village.households.keys().filter(other => other != plot.owner) {
    if sizes[at] > 0 { parts.push(Part { to, area: plot.area * sizes[at] / 14 }) }
  }

  loans.season_of(parts, plot.area)
}

// Whether the household has an unsown plot that could be sown with no sowing made too soon.
pub fn could_sow_own_plot(village: Village, household: HouseholdId, year: Year) -> Bool {
  for id, plot in village.plots {
    if plot.owner != household or plot.seasons[year].use() == :sown { continue }
    var sown = copy village
    sown.set_season(id, year, :sown)
    if sowings_too_soon(sown) == sowings_too_soon(village) { return true }
  }

  false
}

fn sowings_too_soon(village: Village) -> Int {
  review.review_plan(village).sum(it => it.concerns.count(concern => concern is :too_soon(_)))
}

// Even a crop that was sown too soon counts.
pub fn has_a_crop(village: Village, household: HouseholdId, year: Year) -> Bool {
  village.plots.any((_, plot) => loans.portion(plot, year, household) > 0)
}

// How many years in a row the household has had no crop, as this one begins.
pub fn years_without(village: Village, household: HouseholdId, before: Year) -> Int {
  var count = 0
  for year in 0..before {
    count = if has_a_crop(village, household, year) { 0 } else { count + 1 }
  }

  count
}
