// Lends what the owners can spare of the crops that are already sown. It changes no plot's use.
import ../rules/account { Accounts }
import ../rules/exchange { Change }
import ../rules/land { HouseholdId, Plot, PlotId, Year }
import ../rules/loans
import ../rules/rest
import ../rules/shares { Shortfall }
import ../rules/village { Village }
import ./division
import ./fit { Fit }
import ./scratch

pub type Harvests = Map<HouseholdId, Int>

// The plots that a draft sowed for lending, each with its year. An owner may since have come to
// need one.
pub type ExtraCrops = Set<(PlotId, Year)>

// What an owner can still spare of these crops.
data Offer { plots: List<PlotId>, area: Int }

// Shares out each year in turn, since its loans decide who comes first in the next.
pub fn shared_out(take village: Village, extra: ExtraCrops) -> Village {
  var accounts = account.before(village, village.start)
  for year in village.start..village.end {
    harvests = harvests_in(village, year)
    line = line_for(village, year, harvests)
    if not line.is_empty() {
      var offers = offers_in(village, year, harvests, accounts, extra)
      for at, area in division.divide(offers.sum(it => it.area), line) {
        _ = lend(edit village, year, edit offers, line[at].household, area)
      }
    }

    account.add_year(edit accounts, village, year)
  }

  village
}

// The loans that give one household what it lacks, or what can be spared if that's less.
pub fn loans_for(village: Village, year: Year, short: Shortfall) -> List<Change> {
  harvests = harvests_in(village, year)
  area = min(short.lack(), spare_in(village, year, harvests).values().sum())
  if area == 0 { return [] }
  var offers = offers_in(village, year, harvests, account.before(village, year), Set())
  var lent = copy village
  lend(edit lent, year, edit offers, short.household, area)
}

// What's spare of the crops that are sown anyway comes before any that were sown for lending.
fn offers_in(
  village: Village,
  year: Year,
  harvests: Harvests,
  accounts: Accounts,
  extra: ExtraCrops,
) -> List<Offer> {
  spare = spare_in(village, year, harvests)
  var first = List<Offer>(), last = List<Offer>()
  for owner in lenders_in_order(accounts) {
    if spare[owner] == 0 { continue }
    own = village.plots.keys().filter(id => village.plot(id).owner == owner)
    var for_lending = List<PlotId>(), area = 0
    for id in own.filter(id => extra.has((id, year))) {
      // A crop that the owner needs for its share is sown anyway, whatever it was first sown for.
      kept = kept_of(village, village.plot(id), year)
      if area + kept > spare[owner] { continue }
      for_lending.push(id)
      area += kept
    }

    first.push(Offer {
      plots: own.filter(id => not for_lending.has(id)),
      area: spare[owner] - area,
    })

    last.push(Offer { plots: for_lending, area })
  }

  first + last
}

// Takes this area from the offers in turn, and returns the loans that it has made. Each is from
// the owner's crop that fits best.
fn lend(
  edit village: Village,
  year: Year,
  edit offers: List<Offer>,
  to: HouseholdId,
  area: Int,
) -> List<Change> {
  var made = List<Change>(), left = area
  for edit offer in offers {
    while left > 0 and offer.area > 0 {
      wanted = min(left, offer.area)
      crops =
        offer.plots.map(id => (id, kept_of(village, village.plot(id), year))).filter(it => it.1 > 0)
      (plot, kept) =
        crops.min_by(it => Fit(it.1, wanted)) else panic("an owner spares only its own crops")
      lent = min(wanted, kept)
      loan = lend_more(village, plot, year, to, lent)
      scratch.put(edit village, loan)
      made.push(loan)
      offer.area -= lent
      left -= lent
    }
  }

  made
}

// Adds to a household's part of a plot, which is sown if it wasn't.
pub fn lend_more(village: Village, id: PlotId, year: Year, to: HouseholdId, area: Int) -> Change {
  plot = village.plot(id)
  Change {
    plot: id,
    year,
    season: loans.with_part(plot, year, to, loans.portion(plot, year, to) + area),
  }
}

// What the owner harvests from this plot.
pub fn kept_of(village: Village, plot: Plot, year: Year) -> Int {
  if rest.is_too_soon(plot.seasons, year, village.rules) {
    0
  } else {
    loans.portion(plot, year, plot.owner)
  }
}

// Each household can spare what it harvests above its share, as far as that's from its own plots.
pub fn spare_in(village: Village, year: Year, harvests: Harvests) -> Map<HouseholdId, Int> {
  var spare = Map.of(village.households.keys(), household => (household, 0))
  for _, plot in village.plots { spare[plot.owner] += kept_of(village, plot, year) }

  for id, edit area in spare {
    area = min(area, max(0, harvests[id] - village.household(id).share))
  }

  spare
}

// The one that has borrowed most, net, comes first, and then the one that was entered first.
pub fn lenders_in_order(accounts: Accounts) -> List<HouseholdId> {
  accounts.keys().sorted_by(id => (-accounts[id].net(), Int(id)))
}

// The households that are short, in their order of turns.
fn line_for(village: Village, year: Year, harvests: Harvests) -> List<Shortfall> {
  var line = List<((Int, Int), Shortfall)>()
  for household, harvest in harvests {
    share = village.household(household).share
    if harvest >= share { continue }
    line.push((place_in_line(village, household, year), Shortfall { household, harvest, share }))
  }

  line.sorted_by(it => it.0).map(it => it.1)
}

// A household's place in the line for this year's spare land, where the least comes first. It goes
// by its last crop, even one that was sown too soon, and then by the order of entry.
pub fn place_in_line(village: Village, household: HouseholdId, year: Year) -> (Int, Int) {
  for earlier in reverse 0..year {
    if village.plots.any((_, plot) => loans.portion(plot, earlier, household) > 0) {
      return (earlier, Int(household))
    }
  }

  (-1, Int(household))
}

// Every household's harvest, from one pass over the plots.
pub fn harvests_in(village: Village, year: Year) -> Harvests {
  var harvests = Map.of(village.households.keys(), household => (household, 0))
  for _, plot in village.plots {
    if plot.seasons[year].use() != :sown or rest.is_too_soon(plot.seasons, year, village.rules) {
      continue
    }

    parts = loans.parts_of(plot, year)
    for it in parts { harvests[it.to] += it.area }

    harvests[plot.owner] += plot.area - loans.total(parts)
  }

  harvests
}
