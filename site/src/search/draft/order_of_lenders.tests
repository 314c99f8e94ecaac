// Which owner a draft has lend first, when several could.
import ../../rules/account
import ../../rules/helpers { Few, Sketch, add_household, add_plot }
import ../../rules/land { HouseholdId, Rules, Year }
import ../../rules/loans
import ../../rules/shares
import ../../rules/village { Village }
import ../draft { Draft }
import ../sharing
import ./drafts { drafted, own_harvest }
import ./villages { add_rotation, with_a_borrower }

test "owners that would each have to sow a plot for lending take turns, by what they've lent" {
  var village = Village("Test", 2030, 4)
  village.set_rules(Rules { rest_years: 1, least_pasture: 0 })
  ids = ["Landless", "First", "Second"].map(name => add_household(edit village, name, 100))
  for owner in ids[1..] {
    add_rotation(edit village, owner, 100)
    for _ in 0..2 { _ = add_plot(edit village, owner, 100, "") }
  }

  expect drafted(village).changes().map(change => village.plot(change.plot).owner)
    == [ids[1], ids[2], ids[1], ids[2]]
}

// Whether each of the owner's crops was planned by hand, or is needed for its share.
fn sows_nothing_for_lending(draft: Draft, owner: HouseholdId, year: Year) -> Bool {
  draft.plan.original.plots.all((id, plot) => {
    plot.owner != owner
      or draft.plan.uses.village.use_of(id, year) != :sown
      or plot.seasons[year].use() == :sown
      or own_harvest(draft, owner, year) - plot.area < draft.plan.original.household(owner).share
  })
}

test "no owner lends in a draft while one that comes before it can spare a crop that's sown anyway" (
  sketch: Sketch,
  share: Few,
  is_new: Bool,
) {
  village = with_a_borrower(sketch, share, is_new)
  draft = drafted(village)
  planned = draft.plan.shared.village
  for year in village.start..village.end {
    owed = account.before(planned, year)
    line = village.households.keys().sorted_by(id => owed[id].lent - owed[id].borrowed)
    spare = sharing.spare_in(planned, year, sharing.harvests_in(planned, year))
    first = line.find_where(id => spare[id] > 0 and sows_nothing_for_lending(draft, id, year))
      else continue
    for later in line[first + 1..] {
      expect shares.harvest(planned, later, year) >= own_harvest(draft, later, year)
    }
  }
}

test "a crop that's sown anyway is all shared before a plot that's sown for lending" {
  var village = Village("Test", 2030, 1)
  village.set_rules(Rules { least_pasture: 0 })
  ids = ["Landless", "First", "Second"].map(name => add_household(edit village, name, 100))
  for (at, area, row) in [(1, 100, "S"), (1, 400, ""), (2, 130, "")] {
    _ = add_plot(edit village, ids[at], area, row)
  }

  planned = drafted(village).plan.shared.village
  expect planned.plots.values().map(plot => loans.portion(plot, village.start, ids[0]))
    == [0, 70, 30]
}
