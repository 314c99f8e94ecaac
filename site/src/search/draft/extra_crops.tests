// Which plots a draft sows for lending, and which it holds back for their owners.
import ../../rules/helpers { Few, Sketch, add_household, add_plot, village_from }
import ../../rules/land { HouseholdId, Plot, Rules }
import ./drafts { drafted, own_harvest, remaining }
import ./models { most_years_sown }
import ./villages { add_rotation, emptied }

test "an owner with land for two rotations lends one of them" (sizes: [Few; 8], rest: Few) {
  turn = 2 + rest % 3
  var village = Village("Test", 2030, 8)
  village.set_rules(Rules { rest_years: turn - 1, least_pasture: 0 })
  _ = add_household(edit village, "Landless", 100)
  owner = add_household(edit village, "Owner", 100)
  for at in 0..2 * turn {
    id = add_plot(edit village, owner, 100 + 10 * sizes[at], "")
    village.set_last_sown(id, village.start - 1 - at % turn)
  }

  expect remaining(drafted(village)).is_empty()
}

// Only the lender has land to spare. A household that's a little short would like it, and so would
// the llamas.
test "a draft feeds a landless household in as many years as the spare plots could" (
  sketch: Sketch,
  landless_at: Few,
) {
  var village = Village("Test", 2030, 5)
  village.set_rules(village_from(sketch).rules)
  ids = sketch.shares.map(share => add_household(edit village, "Household", 50 + 25 * share))
  (landless, lender, nearly) =
    (ids[landless_at % 3], ids[(landless_at + 1) % 3], ids[(landless_at + 2) % 3])

  add_rotation(edit village, lender, village.household(lender).share)
  add_rotation(edit village, nearly, village.household(nearly).share - 10)
  var spare = List<Plot>()
  for plot in sketch.plots[..3] {
    id = add_plot(edit village, lender, 10 + 25 * plot.size, "")
    village.set_last_sown(id, plot.last_sown.map(ago => village.start - 1 - ago))
    village.set_neighbors(id, plot.neighbors.filter_map(at => village.plots.keys().get(at)))
    spare.push(village.plot(id))
  }

  planned = drafted(village).plan.shared.village
  var fed = 0
  for year in village.start..village.end {
    if shares.harvest(planned, landless, year) > 0 { fed += 1 }
  }

  expect fed >= most_years_sown(village, spare, village.start)
}

test "no draft leaves a household without a harvest that a safe loan could give" (sketch: Sketch) {
  village = village_from(sketch)
  planned = drafted(village).plan.shared.village
  for id in planned.households.keys() {
    for year in planned.start..planned.end {
      if shares.harvest(planned, id, year) > 0 { continue }
      for plot in planned.plots.keys() {
        // Sowing a plot that the draft has rested mustn't take the place of her loan.
        if village.plot(plot).seasons[year].is_loan() and planned.use_of(plot, year) != :sown {
          continue
        }

        expect not exchange.is_safe(planned, [sharing.lend_more(planned, plot, year, id, 1)])
      }
    }
  }
}

// Each year in which an owner is short, and could sow a plot if the draft hadn't sown it earlier
// for lending. A crop that the owner needs for its share is sown anyway.
fn shares_lent_away(village: Village) -> List<(Year, HouseholdId)> {
  draft = drafted(village)
  planned = draft.plan.shared.village
  var lost = List<(Year, HouseholdId)>()
  for loan in draft.changes() {
    if not loan.season.is_loan() { continue }
    plot = village.plot(loan.plot)
    share = village.household(plot.owner).share
    if own_harvest(draft, plot.owner, loan.year) - plot.area < share { continue }
    unlent = exchange.outcome(village, draft.changes().filter(it => it != loan))
      else panic("it's in the plan")
    for year in loan.year + 1..village.end {
      if own_harvest(draft, plot.owner, year) >= share { continue }

      // A crop that she had lent isn't the owner's to sow.
      if plot.seasons[year].is_loan() { continue }
      sowing = [Change { plot: loan.plot, year, season: :sown }]
      if planned.use_of(loan.plot, year) == :sown { continue }
      if exchange.is_safe(unlent, sowing) and not exchange.is_safe(planned, sowing) {
        lost.push((year, plot.owner))
      }
    }
  }

  lost
}

test "no draft lends a plot that its owner could have sown in a later, short year" (
  sketch: Sketch,
) {
  village = village_from(sketch)
  expect shares_lent_away(village) == [] and shares_lent_away(emptied(village)) == []
}

test "a draft doesn't sow a plot for its owner, and then lend it at the cost of a later share" {
  var village = Village("Test", 2030, 5)
  village.set_rules(Rules { rest_years: 2, least_pasture: 0 })
  ids = [25, 100, 100].map(share => add_household(edit village, "Household", share))
  tired = add_plot(edit village, ids[1], 50, "")
  village.set_last_sown(tired, village.start - 1)
  for (owner, area) in [(0, 75), (1, 75), (2, 150), (0, 175), (0, 100), (0, 25), (1, 125)] {
    _ = add_plot(edit village, ids[owner], area, "")
  }

  expect shares_lent_away(village) == []
}
