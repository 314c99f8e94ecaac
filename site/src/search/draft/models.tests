// Slow models of what a household's plots could give. They try every way of sowing them, and use
// nothing of the search that they're compared with.
import ../../rules/land { HouseholdId, Plot, Year }
import ../../rules/rest
import ../../rules/shares
import ../../rules/village { Village }

// Tries every way of sowing one of these plots in each year from this one on.
pub fn could_sow_in_turn(village: Village, plots: [Plot], year: Year) -> Bool {
  if year == village.end { return true }
  for at, plot in plots {
    if rest.years_owed(plot.seasons, year, village.rules) > 0 { continue }
    var sown: List<Plot> = plots
    sown[at].seasons[year] = :sown
    if could_sow_in_turn(village, sown, year + 1) { return true }
  }

  false
}

// The most years, from this one on, in which one of these plots could be sown. It tries every way.
pub fn most_years_sown(village: Village, plots: [Plot], year: Year) -> Int {
  if year == village.end { return 0 }
  var most = most_years_sown(village, plots, year + 1)
  for at, plot in plots {
    if rest.years_owed(plot.seasons, year, village.rules) > 0 { continue }
    var sown: List<Plot> = plots
    sown[at].seasons[year] = :sown
    most = max(most, 1 + most_years_sown(village, sown, year + 1))
  }

  most
}

// A household's harvest comes before pasture, so only the crops have to stay.
pub fn could_eat_every_year(village: Village, household: HouseholdId) -> Bool {
  var own = village.plots.values().filter(plot => plot.owner == household)
  for edit plot in own {
    for year in village.start..village.end {
      if plot.seasons[year] == :grazed { plot.seasons[year] = :resting }
    }
  }

  could_sow_around_crops(village, own, years_with_no_harvest(village, household))
}

// Tries every way of sowing one of these plots in each of these years. No new crop may be too soon,
// or leave a planned one with less than its rest.
fn could_sow_around_crops(village: Village, plots: [Plot], years: [Year]) -> Bool {
  year = years.first() else return true
  for at, plot in plots {
    if plot.seasons[year].use() == :sown { continue }
    var sown: List<Plot> = plots
    sown[at].seasons[year] = :sown
    next_crop = plot.seasons[year..].find_where(season => season.use() == :sown) else 0
    is_rested =
      [year, year + next_crop].all(it => not rest.is_too_soon(sown[at].seasons, it, village.rules))
    if is_rested and could_sow_around_crops(village, sown, years[1..]) { return true }
  }

  false
}

pub fn years_with_no_harvest(village: Village, household: HouseholdId) -> List<Year> {
  var years = List<Year>()
  for year in village.start..village.end {
    if shares.harvest(village, household, year) == 0 { years.push(year) }
  }

  years
}
