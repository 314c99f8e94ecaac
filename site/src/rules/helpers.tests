import ./land { Household, HouseholdId, PlotId, PositiveArea, Season, Spot }
import ./village { Village }

// Reads a row such as "S..g", where S is sown, a dot is resting and g is grazed.
pub fn seasons_of(row: Str) -> List<Season> {
  row.bytes.map(letter => match letter {
    'S' => Season.sown
    'g' => Season.grazed
    else => Season.resting
  })
}

pub fn add_household(edit village: Village, name: Str, share: PositiveArea) -> HouseholdId {
  village.add_household(Household { name, share })
}

// Adds a plot whose plan begins as `row` says.
pub fn add_plot(edit village: Village, owner: HouseholdId, area: PositiveArea, row: Str) -> PlotId {
  id = village.add_plot("Plot {village.plots.size + 1}", owner, area, Spot { x: 0, y: 0 })
  for offset, season in seasons_of(row) { village.set_season(id, village.start + offset, season) }

  id
}
