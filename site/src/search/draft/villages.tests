// Builds the villages that drafts are tried on.
import random
import ../../rules/helpers { Few, Sketch, add_household, add_plot, village_from }
import ../../rules/land { HouseholdId, Rules }
import ../../rules/rest
import ../../rules/village { Village }

pub fn emptied(take village: Village) -> Village {
  for id in village.plots.keys() {
    for year in village.start..village.end { village.set_season(id, year, :resting) }
  }

  village
}

// The sketch's village with about half of its plan rested, so that there's room between the crops.
pub fn thinned(sketch: Sketch, kept: [[Bool; 5]; 8]) -> Village {
  var village = village_from(sketch)
  for at, id in village.plots.keys() {
    for offset, is_kept in kept[at] {
      if not is_kept { village.set_season(id, village.start + offset, :resting) }
    }
  }

  village
}

// The sketch's three households, and a fourth with no land. Its plan is kept or emptied.
pub fn with_a_borrower(sketch: Sketch, share: Few, is_new: Bool) -> Village {
  var village = village_from(sketch)
  _ = add_household(edit village, "Landless", 7 + 43 * share)
  if is_new { emptied(village) } else { village }
}

// The sketch's plots go to one or two of its households, and three more hold none. Up to two years
// have been closed, in which those three took whatever was lent.
pub fn with_landless(sketch: Sketch, owners: Few, closed: Few) -> Village {
  var village = village_from(sketch)
  ids = village.households.keys()
  landless = sketch.shares.map(share => add_household(edit village, "Landless", 200 - 25 * share))
  for at, id in village.plots.keys() {
    plot = copy village.plot(id)
    village.change_plot(id, plot.name, ids[at % (1 + owners % 2)], plot.area)
    for year in village.start..village.start + closed % 3 {
      if plot.seasons[year] is :lent(_) { village.set_season(id, year, :lent(landless[at % 3])) }
    }
  }

  for _ in 0..closed % 3 { village.close_year(village.start) }

  village
}

// Gives the household plots of this area, planned so that it sows one in every year.
pub fn add_rotation(edit village: Village, owner: HouseholdId, area: Int) {
  turn = village.rules.rest_years + 1
  for first in 0..turn {
    id = add_plot(edit village, owner, area, "")
    village.set_last_sown(id, village.start + first - turn)
    for year in village.start + first..village.end by turn { village.set_season(id, year, :sown) }
  }
}

// Twenty years have too many ways of sowing to try them all. So this plans a whole rotation at
// random, and then keeps only some of its crops.
pub fn with_a_hidden_rotation(seed: u32) -> Village {
  var village = Village("Test", 2030, 20), rng = random.new(seed)
  rest_years = 1 + rng.below(15)
  village.set_rules(Rules { rest_years, largest_bare_stretch: 10_000, least_pasture: 0 })
  owner = add_household(edit village, "Owner", 100)
  for _ in 0..rest_years + 1 + rng.below(2) { _ = add_plot(edit village, owner, 100, "") }

  var whole = copy village
  for year in village.start..village.end {
    rested = whole.plots.keys()
      .filter(id => rest.years_owed(whole.plot(id).seasons, year, whole.rules) == 0)
    id = rested[rng.below(rested.size)]
    whole.set_season(id, year, :sown)
    if rng.below(4) == 0 { village.set_season(id, year, :sown) }
  }

  village
}
