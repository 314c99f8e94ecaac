// What the land that its owners can spare could do for the households with no harvest. That comes
// before larger harvests, pasture and wind, so it isn't weighed against them.
import ../rules/exchange { Change }
import ../rules/land { HouseholdId, Plot, PlotId, Year }
import ../rules/loans
import ../rules/shares { Shortfall }
import ../rules/village { Village }
import ./in_turn
import ./lenders
import ./own_land
import ./scratch
import ./sharing { Harvests, harvests_in }

pub data Outlook {
  // The years in which a household has no harvest, and no plot of its own to sow.
  waiting: Set<(HouseholdId, Year)> = Set(),
  // The spare plots that would be sown for them.
  sowings: List<Change> = [],
  // How many of those harvests would still be missing.
  missing: Int = 0,
}

// Looks ahead as if each household with no harvest sowed its own plots in turn, and spare plots
// were then sown until each that's left could borrow something.
pub fn outlook(village: Village) -> Outlook {
  var ahead = copy village, found = Outlook {}
  for year in village.start..village.end { sow_own_plots(edit ahead, year) }

  // A loan changes no later year's harvests, so each year's are added up just once.
  var harvests = Map<Year, Harvests>()
  for year in village.start..village.end { harvests[year] = harvests_in(ahead, year) }

  for year in village.start..village.end { sow_spare_plots(edit ahead, year, harvests, edit found) }

  found
}

// Whether the changes use up land that some household's only harvest of a year depends on.
pub fn Outlook.is_spoiled_by(self, village: Village, changes: [Change]) -> Bool {
  held = changes.filter_map(change => held_against(change, village))
  if held.all(change => change.season == :resting) { return false }
  after = scratch.after(village, held)
  outlook(after).missing > @missing
}

// Who gets a year's crop is for the assembly, so a crop that's sown is offered to each household
// that's short, and a spare plot to each that has nothing. Only the sowing is held against those.
fn held_against(change: Change, village: Village) -> Change? {
  if not change.season.is_loan() { return change }
  if village.use_of(change.plot, change.year) == :sown { return none }
  var lent = copy village.plot(change.plot)
  lent.seasons[change.year] = change.season
  is_first =
    loans.parts_of(lent, change.year).all(it => shares.harvest(village, it.to, change.year) == 0)
  if is_first { Change { ..change, season: :sown } } else { change }
}

pub fn Outlook.loan_to(self, village: Village, short: Shortfall, year: Year) -> Change? {
  if not @waiting.has((short.household, year)) { return none }
  plot = (try @sowings.first_where(it => it.year == year)).plot
  sharing.lend_more(village, plot, year, short.household, min(short.share, village.plot(plot).area))
}

fn sow_own_plots(edit village: Village, year: Year) {
  harvests = harvests_in(village, year)
  for household, harvest in harvests {
    if harvest > 0 { continue }
    (own, share) = (own_land.plots_of(village, household), village.household(household).share)
    plot = in_turn.best_fit(own, year, share, village.rules) else continue
    scratch.put(edit village, Change { plot, year, season: :sown })
  }
}

fn sow_spare_plots(
  edit village: Village,
  year: Year,
  by_year: Map<Year, Harvests>,
  edit found: Outlook,
) {
  harvests = by_year[year]
  waiting = harvests.keys().filter(household => harvests[household] == 0)
  if waiting.is_empty() { return }
  for household in waiting { found.waiting.add((household, year)) }

  // One are is enough to give a household a harvest.
  var missing = waiting.size - sharing.spare_in(village, year, harvests).values().sum()

  // The plot that's next due to be sown goes first, since the others can still be lent later.
  for id in village.plots.keys().sorted_by(id => next_crop(village.plot(id), year)) {
    if missing <= 0 { return }
    plot = village.plot(id)
    if harvests[plot.owner] < village.household(plot.owner).share { continue }
    if not own_land.can_sow(plot.seasons, year, village.rules) { continue }
    if lenders.lose_by_sowing(village, id, year, by_year) { continue }
    missing -= plot.area
    sowing = Change { plot: id, year, season: :sown }
    scratch.put(edit village, sowing)
    found.sowings.push(sowing)
  }

  found.missing += max(missing, 0)
}

fn next_crop(plot: Plot, year: Year) -> Int {
  plot.seasons[year..].find_where(season => season.use() == :sown) else plot.seasons.size
}
