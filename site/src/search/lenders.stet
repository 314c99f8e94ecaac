// Whether an owner can lend a plot. It can't if that leaves it further below its share in the later
// years, as `in_turn` estimates them.
import ../rules/exchange { Change }
import ../rules/land { HouseholdId, Plot, PlotId, Year }
import ../rules/rest
import ../rules/shares
import ../rules/village { Village }
import ./in_turn { Needs }
import ./own_land
import ./scratch
import ./sharing { Harvests }

// Whether the changes lend a plot at that cost. They may move its owner's later crops too, so its
// needs are worked out both with them and without.
pub fn lose_by(village: Village, changes: [Change]) -> Bool {
  after = scratch.after(village, changes)
  changes.any(change => {
    owner = village.plot(change.plot).owner
    change.season.is_loan()
      and later_lack(after, owner, change.year) > later_lack(village, owner, change.year)
  })
}

// The same question for one sowing, which is asked of every plot in every year. That moves no later
// crop, so the caller adds up the harvests just once.
pub fn lose_by_sowing(
  village: Village,
  id: PlotId,
  year: Year,
  harvests: Map<Year, Harvests>,
) -> Bool {
  owner = village.plot(id).owner
  needs = needs_after(village, owner, year, later => harvests[later][owner])
  if needs.is_empty() { return false }
  var own = own_land.plots_of(village, owner)
  before = in_turn.unmet(needs, copy own, village.rules)
  own[id].seasons[year] = :sown
  in_turn.unmet(needs, own, village.rules) > before
}

fn later_lack(village: Village, owner: HouseholdId, year: Year) -> Int {
  needs = needs_after(village, owner, year, later => shares.harvest(village, owner, later))
  in_turn.unmet(needs, own_land.plots_of(village, owner), village.rules)
}

fn needs_after(
  village: Village,
  owner: HouseholdId,
  year: Year,
  harvest_in: fn(Year) -> Int,
) -> Needs {
  share = village.household(owner).share
  var needs = Needs()
  for later in year + 1..village.end {
    need = share - harvest_in(later)
    if need > 0 { needs[later] = need }
  }

  needs
}

// A later year in which the plot's owner is short, if only this year's crop keeps the plot from it.
pub fn year_missed(village: Village, plot: Plot, year: Year) -> Year? {
  var rested = copy plot.seasons
  rested[year] = :resting
  for later in year + 1..village.end {
    if rest.years_owed(plot.seasons, later, village.rules) == 0 { break }
    if own_land.can_sow(rested, later, village.rules)
        and shares.harvest(village, plot.owner, later) < village.household(plot.owner).share {
      return later
    }
  }

  none
}
