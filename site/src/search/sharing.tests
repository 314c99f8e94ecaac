import ../rules/helpers {
  Few, Sketch, add_household, add_plot, lend_parts, village_from, years_without,
}

// Shares a year's crop one are at a time. Each goes from the owner that has borrowed most, net, to
// the household with the smallest fraction of its share, and a tie to the one that has waited
// longest. Returns what each household then harvests, and what each has lent in doing so. `done`
// has the earlier years' loans.
fn slowly_shared(village: Village, done: Village, year: Year) -> (List<Int>, List<Int>) {
  ids = village.households.keys()
  owed = ids.map(id => village.household(id).share)
  own = ids.map(id => village.plots.values().sum(plot => {
    is_rested = rest.years_owed(plot.seasons, year, village.rules) == 0
    if plot.owner == id and is_rested { loans.portion(plot, year, id) } else { 0 }
  }))

  accounts = account.before(done, year)
  everyone = List.filled_by(ids.size, at => at)
  by_turn = everyone.sorted_by(at => -years_without(done, ids[at], year))
  by_debt = everyone.sorted_by(at => accounts[ids[at]].lent - accounts[ids[at]].borrowed)
  var has = ids.map(id => shares.harvest(village, id, year)), lent = List.filled(ids.size, 0)
  loop {
    from = by_debt.first_where(at => has[at] > owed[at] and lent[at] < own[at]) else break
    to = by_turn.first_where(at => {
      has[at] < owed[at] and everyone.all(other => has[at] * owed[other] <= has[other] * owed[at])
    }) else break

    has[to] += 1
    has[from] -= 1
    lent[from] += 1
  }

  (has, lent)
}

fn lent_in(village: Village, household: HouseholdId, year: Year) -> Int {
  account.before(village, year + 1)[household].lent - account.before(village, year)[household].lent
}

test "each year is shared as it would be one are at a time, and no planned loan is reduced" (
  sketch: Sketch,
  landless: [Few; 2],
  closed: Few,
) {
  var village = village_from(sketch)
  for share in landless { _ = add_household(edit village, "Landless", 7 + 31 * share) }

  for _ in 0..closed % 3 { village.close_year(village.start) }

  (done, ids) = (shared_out(village, Set()), village.households.keys())
  for year in village.start..village.end {
    harvests = ids.map(id => shares.harvest(done, id, year))
    lent = ids.map(id => lent_in(done, id, year) - lent_in(village, id, year))
    expect (harvests, lent) == slowly_shared(village, done, year)
    for id, plot in village.plots {
      expect done.use_of(id, year) == plot.seasons[year].use()
      for it in loans.parts_of(plot, year) {
        expect loans.portion(done.plot(id), year, it.to) >= it.area
      }
    }
  }
}

test "a household can spare its own crop when it has borrowed its share, but not what it borrowed" {
  var village = Village("Test", 2030, 1)
  ids = ["Apaza", "Choque", "Mamani"].map(name => add_household(edit village, name, 100))
  _ = add_plot(edit village, ids[0], 30, "S")
  cerro = add_plot(edit village, ids[2], 400, "")
  lend_parts(edit village, cerro, village.start, [(ids[0], 300)])
  done = shared_out(village, Set())
  expect ids.map(id => shares.harvest(done, id, village.start)) == [300, 30, 100]
}
