// What each household harvests, and who falls below the share that was agreed.
import ./land { HouseholdId, Plot, PlotId, Rules, Year }
import ./loans
import ./rest
import ./village { Village }

pub data Shortfall { household: HouseholdId, harvest: Int, share: Int }

pub fn Shortfall.lack(self) -> Int { @share - @harvest }

// A crop that's sown too soon isn't counted, so that nobody's share depends on breaking the rest.
pub spec fn crop_for(household: HouseholdId, plot: Plot, year: Year, rules: Rules) -> Int {
  if year < plot.seasons.size and rest.has_had_its_rest(plot.seasons, year, rules) {
    loans.portion_of(plot, year, household)
  } else {
    0
  }
}

pub spec fn crops_for(household: HouseholdId, village: Village, year: Year) -> Int {
  village.plots.values().sum(plot => crop_for(household, plot, year, village.rules))
}

// Everyone who takes some of this plot's crop, in the order that they were entered.
pub fn harvesters(village: Village, plot: Plot, year: Year) -> List<HouseholdId> {
  require year < plot.seasons.size
  claim every id, _ in village.households {
    result.has(id) == (loans.portion_of(plot, year, id) > 0)
  }

  village.households.keys().filter(household => loans.portion(plot, year, household) > 0)
}

// The area that a household harvests from rested land.
pub fn harvest(village: Village, household: HouseholdId, year: Year) -> Int {
  require year < village.end
  claim result == crops_for(household, village, year)

  var area = 0
  for _, plot in village.plots {
    portion = loans.portion(plot, year, household)
    if portion != 0 and not rest.is_too_soon(plot.seasons, year, village.rules) { area += portion }
  }

  area
}

// The area that's sown for a household too soon, and so isn't part of its harvest.
pub fn uncounted(village: Village, household: HouseholdId, year: Year) -> Int {
  require year < village.end
  claim result + crops_for(household, village, year)
    == village.plots.values().sum(plot => loans.portion_of(plot, year, household))

  village.plots.values().sum(plot => {
    is_too_soon = rest.is_too_soon(plot.seasons, year, village.rules)
    if is_too_soon { loans.portion(plot, year, household) } else { 0 }
  })
}

pub fn shortfalls(village: Village, year: Year) -> List<Shortfall> {
  require year < village.end

  // A household is named just when it's below its own share, whatever the others harvest.
  claim every id, household in village.households {
    result.any(short => short.household == id) == (crops_for(id, village, year) < household.share)
  }

  claim every short in result { short.harvest == crops_for(short.household, village, year) }
  claim every short in result {
    village.households.get(short.household)?.share == short.share
  }

  // A household for which nothing is sown is never overlooked.
  claim every id, _ in village.households {
    result.any(short => short.household == id)
      or any _, plot in village.plots { loans.portion_of(plot, year, id) > 0 }
  }

  var found = List<Shortfall>()
  for id, household in village.households {
    area = harvest(village, id, year)
    if area < household.share {
      found.push(Shortfall { household: id, harvest: area, share: household.share })
    }
  }

  found
}

// Nobody is short while an owner with some crop of its own harvests more than its share.
pub fn is_shared_out(village: Village, year: Year) -> Bool {
  require year < village.end
  claim result == every id, household in village.households {
    crops_for(id, village, year) >= household.share or every _, plot in village.plots {
      crop_for(plot.owner, plot, year, village.rules) == 0
        or crops_for(plot.owner, village, year) <= village.households[plot.owner].share
    }
  }

  if village.households.all((id, household) => harvest(village, id, year) >= household.share) {
    return true
  }

  village.plots.all((_, plot) => {
    loans.portion(plot, year, plot.owner) == 0
      or rest.is_too_soon(plot.seasons, year, village.rules)
      or harvest(village, plot.owner, year) <= village.household(plot.owner).share
  })
}

// Every bit of a rested crop counts for exactly one household. Nobody's portion is negative, and
// together they make up the plot.
pub proof fn a_crop_is_counted_once(village: Village, id: PlotId, year: Year) {
  require village.plots.has(id) and year < village.end

  spec plot = village.plots[id]
  spec is_counted =
    plot.seasons[year].use() == :sown and rest.has_had_its_rest(plot.seasons, year, village.rules)
  claim every household: HouseholdId { crop_for(household, plot, year, village.rules) >= 0 }
  claim village.households.keys().sum(household => crop_for(household, plot, year, village.rules))
    == if is_counted { plot.area } else { 0 }

  spec ids = village.households.keys()
  prove every household in ids { ids.count(other => other == household) == 1 }
  prove ids.count(household => household == plot.owner) == 1
  if not is_counted { return }
  prove ids.sum(household => crop_for(household, plot, year, village.rules))
    == ids.sum(household => loans.portion_of(plot, year, household))
  if plot.seasons[year] is :shared(parts) {
    loans.parts_add_up(parts, ids)
    loans.portions_add_up(plot, year, ids)
  }
}

// A household harvests no less, if no plot gives it less.
pub proof fn no_crop_lost(before: Village, after: Village, household: HouseholdId, year: Year) {
  require year < before.end and after.differs_only_in_seasons(before)
  require every id, was in before.plots {
    crop_for(household, was, year, before.rules)
      <= crop_for(household, after.plots[id], year, before.rules)
  }

  claim crops_for(household, before, year) <= crops_for(household, after, year)

  spec less = before.plots.values().map(plot => crop_for(household, plot, year, before.rules))
  spec more = after.plots.values().map(plot => crop_for(household, plot, year, before.rules))
  sum_le_by_place(less, more)
}

proof fn sum_le_by_place(less: [Int], more: [Int]) {
  require less.size == more.size and every at, term in less { term <= more[at] }
  claim less.sum() <= more.sum()

  if less.size > 0 { sum_le_by_place(less[1..], more[1..]) }
}
