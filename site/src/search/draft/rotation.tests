import random
import ../../rules/helpers { add_household, add_plot }
import ../../rules/land { Rules }
import ../draft { Draft }

// Twenty years have too many ways of sowing to try them all. So this plans a whole rotation at
// random, and then keeps only some of its crops.
fn with_a_hidden_rotation(seed: u32) -> Village {
  var village = Village("Test", 2030, 20), rng = random.new(seed)
  rest_years = 1 + rng.below(15)
  village.set_rules(Rules { rest_years, largest_bare_stretch: 10_000, least_pasture: 0 })
  owner = add_household(edit village, "Owner", 100)
  for _ in 0..rest_years + 1 + rng.below(2) { _ = add_plot(edit village, owner, 100, "") }

  var whole = copy village
  for year in village.start..village.end {
    rested = whole.plots.keys()
      .filter(id => rest.years_owed(whole.plot(id).seasons, year, whole.rules) == 0)
    id = rested[rng.below(rested.size)]
    whole.set_season(id, year, :sown)
    if rng.below(4) == 0 { village.set_season(id, year, :sown) }
  }

  village
}

test "a draft finds a rotation in the longest plan, whatever the rest, and moves no crop" (
  seed: u32,
) {
  set_time_limit(2m)
  village = with_a_hidden_rotation(seed)
  var draft = Draft(village)
  while draft.advance() {}

  expect draft.reviews().all(it => it.concerns.is_empty())
  expect draft.changes().all(change => village.use_of(change.plot, change.year) != :sown)
}
