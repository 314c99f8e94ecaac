import ./helpers { Few, Sketch, village_from }

// Goes by who harvests each plot, and not by its list of parts.
fn slow_account(village: Village, household: HouseholdId) -> Account {
  var found = Account {}
  for _, plot in village.plots {
    for year in 0..village.end {
      portion = loans.portion(plot, year, household)
      if plot.owner != household {
        found.borrowed += portion
      } else if plot.seasons[year].use() == :sown {
        found.lent += plot.area - portion
      }
    }
  }

  found
}

test "the account has every loan, closed or planned, and what's lent is just what's borrowed" (
  sketch: Sketch,
  closed: Few,
) {
  var village = village_from(sketch)
  accounts = before(village, village.end)
  for household in village.households.keys() {
    expect accounts[household] == slow_account(village, household)
  }

  expect accounts.values().sum(it => it.net()) == 0
  for _ in 0..closed { village.close_year(village.start) }

  expect before(village, village.end) == accounts
}
