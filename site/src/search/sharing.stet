// Lends what the owners can spare of the crops that are already sown. It changes no plot's use.
import ../rules/account { Accounts }
import ../rules/exchange { Change }
import ../rules/land { HouseholdId, Plot, PlotId, Year }
import ../rules/loans
import ../rules/rest
import ../rules/shares { Shortfall }
import ../rules/village { Village }
import ./division

pub type Harvests = Map<HouseholdId, Int>
pub type Spare = Map<HouseholdId, Int>

// Shares out each year in turn, since its loans decide who comes first in the next. `original` is
// the plan as she had it, whose own crops are left as they are if others will do.
pub fn shared_out(take village: Village, original: Village) -> Village {
  var accounts = account.before(village, village.start)
  for year in village.start..village.end {
    harvests = harvests_in(village, year)
    var spare = in_order(spare_in(village, year, harvests), accounts)
    line = line_for(village, year, harvests)
    for at, area in division.divide(spare.values().sum(), line) {
      _ = lend(edit village, original, year, edit spare, line[at].household, area)
    }

    account.add_year(edit accounts, village, year)
  }

  village
}

// The loans that give one household what it lacks, or what can be spared if that's less.
pub fn loans_for(village: Village, year: Year, short: Shortfall) -> List<Change> {
  unordered = spare_in(village, year, harvests_in(village, year))
  area = min(division.lack(short), unordered.values().sum())
  if area == 0 { return [] }
  var scratch = copy village, spare = in_order(unordered, account.before(village, year))
  lend(edit scratch, village, year, edit spare, short.household, area)
}

fn in_order(spare: Spare, accounts: Accounts) -> Spare {
  Map.of(lenders_in_order(accounts), owner => (owner, spare[owner]))
}

// Takes this area from the owners in turn, and returns the loans that it has made.
fn lend(
  edit village: Village,
  original: Village,
  year: Year,
  edit spare: Spare,
  to: HouseholdId,
  area: Int,
) -> List<Change> {
  var made = List<Change>(), left = area
  for owner, edit most in spare {
    while left > 0 and most > 0 {
      (loan, lent) = loan_from(village, original, year, owner, to, min(left, most))
      put(edit village, loan)
      made.push(loan)
      most -= lent
      left -= lent
    }
  }

  made
}

// Lends from the owner's smallest crop that's enough, or else all that it has of its largest.
// Returns the area that's lent too.
fn loan_from(
  village: Village,
  original: Village,
  year: Year,
  owner: HouseholdId,
  to: HouseholdId,
  area: Int,
) -> (Change, Int) {
  var ranked = List<((Bool, Bool, Int), PlotId)>()
  for id, plot in village.plots {
    if plot.owner != owner { continue }
    kept = kept_of(village, plot, year)
    if kept == 0 { continue }
    ranked.push(((kept < area, original.use_of(id, year) == :sown, (kept - area).abs()), id))
  }

  id = ranked.min_by(it => it.0)?.1 else panic("an owner spares only its own crops")
  lent = min(area, kept_of(village, village.plot(id), year))
  (lend_more(village, id, year, to, lent), lent)
}

// Adds to a household's part of a plot, which is sown if it wasn't.
pub fn lend_more(village: Village, id: PlotId, year: Year, to: HouseholdId, area: Int) -> Change {
  plot = village.plot(id)
  Change {
    plot: id,
    year,
    season: loans.with_part(plot, year, to, loans.portion(plot, year, to) + area),
  }
}

// What the owner harvests from this plot.
pub fn kept_of(village: Village, plot: Plot, year: Year) -> Int {
  if rest.is_too_soon(plot.seasons, year, village.rules) {
    0
  } else {
    loans.portion(plot, year, plot.owner)
  }
}

// Each household can spare what it harvests above its share, as far as that's from its own plots.
pub fn spare_in(village: Village, year: Year, harvests: Harvests) -> Spare {
  var spare = Map.of(village.households.keys(), household => (household, 0))
  for _, plot in village.plots { spare[plot.owner] += kept_of(village, plot, year) }

  for id, edit area in spare {
    area = min(area, max(0, harvests[id] - village.household(id).share))
  }

  spare
}

// The one that has borrowed most, net, comes first, and then the one that was entered first.
pub fn lenders_in_order(accounts: Accounts) -> List<HouseholdId> {
  accounts.keys().sorted_by(id => (-accounts[id].net(), Int(id)))
}

// The households that are short, in their order of turns.
fn line_for(village: Village, year: Year, harvests: Harvests) -> List<Shortfall> {
  var line = List<((Int, Int), Shortfall)>()
  for household, harvest in harvests {
    share = village.household(household).share
    if harvest >= share { continue }
    line.push((place_in_line(village, household, year), Shortfall { household, harvest, share }))
  }

  line.sorted_by(it => it.0).map(it => it.1)
}

// A household's place in the line for this year's spare land, where the least comes first. It goes
// by its last crop, even one that was sown too soon, and then by the order of entry.
pub fn place_in_line(village: Village, household: HouseholdId, year: Year) -> (Int, Int) {
  for earlier in reverse 0..year {
    if village.plots.any((_, plot) => loans.portion(plot, earlier, household) > 0) {
      return (earlier, Int(household))
    }
  }

  (-1, Int(household))
}

// Every household's harvest, from one pass over the plots.
pub fn harvests_in(village: Village, year: Year) -> Harvests {
  var harvests = Map.of(village.households.keys(), household => (household, 0))
  for _, plot in village.plots {
    if plot.seasons[year].use() != :sown or rest.is_too_soon(plot.seasons, year, village.rules) {
      continue
    }

    parts = loans.parts_of(plot, year)
    for it in parts { harvests[it.to] += it.area }

    harvests[plot.owner] += plot.area - loans.total(parts)
  }

  harvests
}

pub fn put(edit village: Village, change: Change) {
  village.set_season(change.plot, change.year, change.season) catch _ {
    panic("the search changes only what's in the plan")
  }
}
