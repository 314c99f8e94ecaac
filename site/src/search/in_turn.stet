// Estimates what a household's own plots can give it, by sowing them a year at a time and never
// going back on a choice. own_land.stet says when this is used, and when the exact search is.
import ../rules/exchange { Change }
import ../rules/land { HouseholdId, Plot, PlotId, Rules, Year }
import ../rules/shares
import ../rules/village { Village }
import ./fit { Fit }
import ./own_land { can_sow }
import ./scratch

// The area that a household has still to grow in each of some years, with the earliest first.
pub type Needs = Map<Year, Int>

// Whether the changes use a plot in a way that leaves its owner more years with no harvest.
pub fn costs_a_harvest(village: Village, changes: [Change]) -> Bool {
  after = scratch.after(village, changes)
  changes.any(change => {
    owner = village.plot(change.plot).owner
    change.season != :resting and empty_years(after, owner) > empty_years(village, owner)
  })
}

// How many years would still have no harvest, if each sowed the first plot that it could. That can
// be too many, since the first may be the only one that fits around a crop that's planned later.
pub fn empty_years(village: Village, household: HouseholdId) -> Int {
  var own = village.plots.values().filter(plot => plot.owner == household), empty = 0
  for year in village.start..village.end {
    if shares.harvest(village, household, year) > 0 { continue }
    if own.find_where(plot => can_sow(plot.seasons, year, village.rules)) is some(at) {
      own[at].seasons[year] = :sown
    } else {
      empty += 1
    }
  }

  empty
}

// How much of the needs would be left in all, if each year sowed these plots until its own was met.
pub fn unmet(needs: Needs, take plots: Map<PlotId, Plot>, rules: Rules) -> Int {
  var total = 0
  for year, need in needs {
    var left = need
    while left > 0 {
      id = best_fit(plots, year, left, rules) else break
      plots[id].seasons[year] = :sown
      left -= plots[id].area
    }

    total += max(left, 0)
  }

  total
}

// The best fit among the plots that can be sown.
pub fn best_fit(plots: Map<PlotId, Plot>, year: Year, need: Int, rules: Rules) -> PlotId? {
  plots.keys()
    .sorted_by(id => Fit(plots[id].area, need))
    .first_where(id => can_sow(plots[id].seasons, year, rules))
}
