// What the land that its owners can spare could do for the households with no harvest. That comes
// before larger harvests, pasture and wind, so it isn't weighed against them.
import ../rules/exchange { Change }
import ../rules/land { HouseholdId, Plot, PlotId, Year }
import ../rules/rest
import ../rules/shares
import ../rules/village { Village }
import ./own_land
import ./sharing { Harvests, harvests_in, put }

// The loans that would give a harvest, and the years in which a household would still have none.
pub data Outlook { loans: List<Change>, empty_years: List<(HouseholdId, Year)> }

// Looks ahead as if each household with no harvest sowed its own plots in turn, and then borrowed
// one plot for each year that's left.
pub fn outlook(village: Village) -> Outlook {
  var ahead = copy village, found = Outlook { loans: [], empty_years: [] }
  for year in village.start..village.end { sow_own_plots(edit ahead, year) }

  // A loan changes no later year's harvests, so each year's are added up just once.
  var later = Map<Year, Harvests>()
  for year in village.start..village.end { later[year] = harvests_in(ahead, year) }

  for year, harvests in copy later {
    later.retain((other, _) => other > year)
    lend_spare_plots(edit ahead, year, copy harvests, later, edit found)
  }

  found
}

// Whether the changes use up land that some household's only harvest of a year depends on.
pub fn Outlook.is_spoiled_by(self, village: Village, changes: [Change]) -> Bool {
  if changes.all(change => change.season == :resting) { return false }
  after =
    exchange.outcome(village, changes) else panic("the search changes only what's in the plan")
  outlook(after).empty_years.size > @empty_years.size
}

// The outlook doesn't say whose turn it is, so a household that it leaves out is offered a plot
// too.
pub fn Outlook.loan_to(self, household: HouseholdId, year: Year) -> Change? {
  is_left_out = @empty_years.has((household, year))
  loan =
    try @loans.first_where(it => it.year == year and (is_left_out or it.season == :lent(household)))
  Change { ..loan, season: :lent(household) }
}

fn sow_own_plots(edit village: Village, year: Year) {
  harvests = harvests_in(village, year)
  for household, harvest in harvests {
    if harvest > 0 { continue }
    (own, share) = (own_land.plots_of(village, household), village.household(household).share)
    plot = own_land.best_fit(own, year, share, village.rules) else continue
    put(edit village, Change { plot, year, season: :sown })
  }
}

fn lend_spare_plots(
  edit village: Village,
  year: Year,
  take harvests: Harvests,
  later: Map<Year, Harvests>,
  edit found: Outlook,
) {
  var waiting = harvests.keys().filter(household => harvests[household] == 0).reversed()
  if waiting.is_empty() { return }

  // The plot that's next due to be sown goes first, since the others can still be lent later.
  for id in village.plots.keys().sorted_by(id => next_crop(village.plot(id), year)) {
    plot = village.plot(id)
    if not can_spare(village, plot, year, harvests) { continue }
    if is_needed_later(village, id, year, later) { continue }
    borrower = waiting.pop() else break
    if shares.harvester(plot, year) is some(lender) { harvests[lender] -= plot.area }

    loan = Change { plot: id, year, season: :lent(borrower) }
    put(edit village, loan)
    found.loans.push(loan)
  }

  found.empty_years += waiting.map(household => (household, year))
}

// The plot has rested, and neither its owner nor whoever has its crop would be short without it.
fn can_spare(village: Village, plot: Plot, year: Year, harvests: Harvests) -> Bool {
  if harvests[plot.owner] < village.household(plot.owner).share { return false }
  if rest.years_owed(plot.seasons, year, village.rules) > 0 { return false }
  lender =
    shares.harvester(plot, year) else return own_land.can_sow(plot.seasons, year, village.rules)

  harvests[lender] - plot.area >= village.household(lender).share
}

// Whether a crop this year would leave the plot's owner further below its share in the later ones.
fn is_needed_later(village: Village, id: PlotId, year: Year, later: Map<Year, Harvests>) -> Bool {
  owner = village.plot(id).owner
  share = village.household(owner).share
  var needs = Map<Year, Int>()
  for at, harvests in later {
    if harvests[owner] < share { needs[at] = share - harvests[owner] }
  }

  if needs.is_empty() { return false }
  var own = own_land.plots_of(village, owner)
  before = own_land.lack(copy own, needs, village.rules)
  own[id].seasons[year] = :sown
  own_land.lack(own, needs, village.rules) > before
}

fn next_crop(plot: Plot, year: Year) -> Int {
  plot.seasons[year..].find_where(season => season.use() == :sown) else plot.seasons.size
}
