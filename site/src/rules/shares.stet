// What each household harvests, and who falls below the share that was agreed.
import ./land { HouseholdId, Plot, Rules, Year }
import ./rest
import ./village { Village }

pub data Shortfall { household: HouseholdId, harvest: Int, share: Int }

// A crop that's sown too soon isn't counted, so that nobody's share depends on breaking the rest.
pub spec fn crop_for(household: HouseholdId, plot: Plot, year: Year, rules: Rules) -> Int {
  is_theirs = plot.seasons[year] == :lent(household)
    or (plot.seasons[year] == :sown and plot.owner == household)
  if is_theirs and rest.has_had_its_rest(plot.seasons, year, rules) { plot.area } else { 0 }
}

pub spec fn crops_for(household: HouseholdId, village: Village, year: Year) -> Int {
  village.plots.values().sum(plot => crop_for(household, plot, year, village.rules))
}

// Who takes this plot's crop, if it has one.
pub fn harvester(plot: Plot, year: Year) -> HouseholdId? {
  require year < plot.seasons.size

  match plot.seasons[year] {
    :sown => plot.owner
    :lent(borrower) => borrower
    :resting | :grazed => none
  }
}

// The area that a household harvests from rested land.
pub fn harvest(village: Village, household: HouseholdId, year: Year) -> Int {
  require year < village.end
  claim result == crops_for(household, village, year)

  var area = 0
  for _, plot in village.plots {
    if harvester(plot, year) != household { continue }
    if not rest.is_too_soon(plot.seasons, year, village.rules) { area += plot.area }
  }

  area
}

// The area that's sown for a household too soon, and so isn't part of its harvest.
pub fn uncounted(village: Village, household: HouseholdId, year: Year) -> Int {
  require year < village.end

  village.plots.values().sum(plot => {
    is_theirs = harvester(plot, year) == household
    if is_theirs and rest.is_too_soon(plot.seasons, year, village.rules) { plot.area } else { 0 }
  })
}

pub fn shortfalls(village: Village, year: Year) -> List<Shortfall> {
  require year < village.end

  // A household is named just when it's below its own share, whatever the others harvest.
  claim every id, household in village.households {
    result.any(short => short.household == id) == (crops_for(id, village, year) < household.share)
  }

  claim every short in result { short.harvest == crops_for(short.household, village, year) }
  claim every short in result {
    village.households.get(short.household)?.share == short.share
  }

  // A household for which nothing is sown is never overlooked.
  claim every id, _ in village.households {
    result.any(short => short.household == id)
      or any _, plot in village.plots { harvester(plot, year) == id }
  }

  var found = List<Shortfall>()
  for id, household in village.households {
    area = harvest(village, id, year)
    if area < household.share {
      found.push(Shortfall { household: id, harvest: area, share: household.share })
    }
  }

  found
}
