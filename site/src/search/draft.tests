import ../example
import ../rules/helpers { Few, Sketch, add_household, add_plot, could_sow_own_plot, village_from }
import ../rules/land { Plot, Rules }
import ../rules/rest
import ../rules/shares

fn drafted(village: Village) -> Draft {
  var draft = Draft(village)
  while draft.advance() {}

  draft
}

fn remaining(draft: Draft) -> List<Concern> { draft.reviews().flat_map(it => it.concerns) }

fn emptied(take village: Village) -> Village {
  for id in village.plots.keys() {
    for year in village.start..village.end { village.set_season(id, year, :resting) }
  }

  village
}

test "an empty plan is filled until every household has its share in every year" {
  village = emptied(example.village(2030))

  // One bare stretch comes from the harvest before the plan, which nothing can change.
  expect remaining(drafted(village)).map(concern => concern is :exposed(_)) == [true]
}

test "a draft's changes lead to that draft, and it leaves nothing sown too soon" (sketch: Sketch) {
  village = village_from(sketch)
  draft = drafted(village)
  expect exchange.outcome(village, draft.changes()) == draft.trial.village
  expect draft.trial.reviews == draft.reviews()
  expect not remaining(draft).any(concern => concern is :too_soon(_))
}

// Tries every way of sowing one of these plots in each year from this one on.
fn could_sow_in_turn(village: Village, plots: [Plot], year: Year) -> Bool {
  if year == village.end { return true }
  for at, plot in plots {
    if rest.years_owed(plot.seasons, year, village.rules) > 0 { continue }
    var sown: List<Plot> = plots
    sown[at].seasons[year] = :sown
    if could_sow_in_turn(village, sown, year + 1) { return true }
  }

  false
}

test "a new village's draft gives each household what its own plots, sown in turn, could" (
  sketch: Sketch,
) {
  village = emptied(village_from(sketch))
  planned = drafted(village).trial.village
  for id, household in village.households {
    own = village.plots.values().filter(plot => plot.owner == id)
    large = own.filter(plot => plot.area >= household.share)
    (could_eat, could_have_share) = (
      could_sow_in_turn(village, own, village.start),
      could_sow_in_turn(village, large, village.start),
    )
    for year in village.start..village.end {
      if could_eat { expect shares.harvest(planned, id, year) > 0 }
      if could_have_share { expect shares.harvest(planned, id, year) >= household.share }
    }
  }
}

test "no draft leaves a household without a harvest that its own plot could give" (sketch: Sketch) {
  planned = drafted(village_from(sketch)).trial.village
  for id in planned.households.keys() {
    for year in planned.start..planned.end {
      expect shares.harvest(planned, id, year) > 0 or not could_sow_own_plot(planned, id, year)
    }
  }
}

test "small plots are sown together when there are enough of them for every year" {
  var village = Village("Test", 2030, 6)
  village.set_rules(Rules { rest_years: 1, least_pasture: 0 })
  owner = add_household(edit village, "Owner", 100)
  for was_just_sown in [false, false, true, true] {
    id = add_plot(edit village, owner, 50, "")
    if was_just_sown { village.set_last_sown(id, village.start - 1) }
  }

  expect remaining(drafted(village)).is_empty()
}

test "an owner with land for two rotations lends one of them" (sizes: [Few; 8], rest: Few) {
  turn = 2 + rest % 3
  var village = Village("Test", 2030, 8)
  village.set_rules(Rules { rest_years: turn - 1, least_pasture: 0 })
  _ = add_household(edit village, "Landless", 100)
  owner = add_household(edit village, "Owner", 100)
  for at in 0..2 * turn {
    id = add_plot(edit village, owner, 100 + 10 * sizes[at], "")
    village.set_last_sown(id, village.start - 1 - at % turn)
  }

  expect remaining(drafted(village)).is_empty()
}
