import ./pages { small_village }
import ./rules/grazing
import ./rules/helpers { Few, Sketch, add_household, add_plot, village_from }
import ./rules/land { Part, Rules, Season, Use }
import ./rules/rest
import ./rules/review
import ./rules/shares
import ./rules/wind

test "a proposal names its steps, what it settles, and what it spoils in a later year" {
  village = small_village()
  [alto, bajo, _, duna, era] = village.plots.keys() else panic("there are five plots")
  (plan, first) = (Trial(village), village.start)
  changes: List<Change> = [
    Change { plot: era, year: first, season: :resting },
    Change { plot: alto, year: first + 2, season: :grazed },
    Change { plot: bajo, year: first + 2, season: :grazed },
    Change { plot: duna, year: first + 3, season: :lent(village.plot(alto).owner) },
  ]

  proposal = describe(plan, first, plan.concerns_in(first)[0], changes)
  expect proposal.steps == [
    "Rest Era",
    "Graze Alto in 2032",
    "Graze Bajo in 2032",
    "Quispe lends Duna to Mamani, who sows it in 2033",
  ]
  expect proposal.benefit == "Settles this."
  expect proposal.drawbacks == [
    "But in 2030: The llamas have nowhere to graze.",
    "But in 2032: Llamas on Bajo are beside the crop on Cerro.",
    "But in 2033: Llamas on Era are beside the crop on Duna.",
  ]
}

test "a step says just how a plot's parts would change" {
  var village = Village("Llica", 2030, 1)
  [apaza, choque, mamani] = ["Apaza", "Choque", "Mamani"].map(
    name => add_household(edit village, name, 100)
  ) else panic("there are three")
  plot = add_plot(edit village, mamani, 400, "")
  one: Season = :shared([Part { to: apaza, area: 100 }])
  two: Season = :shared([Part { to: apaza, area: 150 }, Part { to: choque, area: 50 }])
  cases: List<(Season, Season, Text)> = [
    (:sown, one, "lends 1 ha of Plot 1 to Apaza"),
    (:resting, one, "lends 1 ha of Plot 1 to Apaza, and the whole plot is sown"),
    (one, two, "lends 0.5 ha more of Plot 1 to Apaza and 0.5 ha to Choque"),
    (one, :lent(apaza), "lends 3 ha more of Plot 1 to Apaza"),
    (two, one, "takes back 0.5 ha of Plot 1 from Apaza and 0.5 ha from Choque"),
    (
      :lent(apaza),
      two,
      "takes back 2.5 ha of Plot 1 from Apaza, and lends 0.5 ha of Plot 1 to Choque",
    ),
    (two, :sown, "takes back Plot 1"),
  ]

  for (was, season, said) in cases {
    village.set_season(plot, village.start, was)
    expect step(village, Change { plot, year: village.start, season }, false) == "Mamani {said}"
  }
}

test "a proposal counts the other concerns that it settles" {
  var village = small_village()
  [_, bajo, _, _, _] = village.plots.keys() else panic("there are five plots")
  village.set_season(bajo, village.start, :sown)
  (plan, year) = (Trial(village), village.start + 1)

  // Bajo is then rested for its next crop, which gives Mamani a harvest.
  changes: List<Change> = [Change { plot: bajo, year: village.start, season: :resting }]
  expect describe(plan, year, :too_soon(bajo), changes).benefit == "Settles this and 1 more."
}

test "a proposal says when a loan is taken back, and when a concern that's there gets worse" {
  var village = small_village()
  [_, _, _, duna, era] = village.plots.keys() else panic("there are five plots")
  village.set_season(duna, village.start, :lent(village.households.keys()[0]))
  village.set_rules(Rules { ..village.rules, least_pasture: 60 })
  (plan, first) = (Trial(village), village.start)
  changes: List<Change> = [
    Change { plot: duna, year: first, season: :sown },
    Change { plot: era, year: first, season: :resting },
  ]

  proposal = describe(plan, first, plan.concerns_in(first)[0], changes)
  expect proposal.steps == ["Quispe takes back Duna", "Rest Era"]
  expect proposal.drawbacks == ["But in 2030: The llamas have nowhere to graze."]
}

test "a proposal says when it joins two bare stretches into a larger one" {
  var village = Village("Llica", 2030, 2)
  village.set_rules(Rules { largest_bare_stretch: 50, least_pasture: 0 })
  (owner, needy) =
    (add_household(edit village, "Owner", 100), add_household(edit village, "Needy", 50))
  sides = ["S.", "S."].map(row => add_plot(edit village, owner, 200, row))
  between = add_plot(edit village, needy, 50, "..")
  village.set_neighbors(between, sides)
  (plan, first) = (Trial(village), village.start)
  changes: List<Change> = [Change { plot: between, year: first, season: :sown }]
  expect describe(plan, first, plan.concerns_in(first)[0], changes).drawbacks
    == ["But in 2031: 4.5 ha lie bare to the wind."]
}

test "a proposal says when the pasture shrinks, even in a village that has one vast plot" {
  var village = small_village()
  village.set_rules(Rules { ..village.rules, least_pasture: 60 })
  _ = add_plot(edit village, village.households.keys()[0], 1_000_000, "")
  (plan, first) = (Trial(village), village.start)
  changes: List<Change> = [Change { plot: village.plots.keys()[4], year: first, season: :resting }]
  expect describe(plan, first, plan.concerns_in(first)[0], changes).drawbacks
    == ["But in 2030: The llamas have nowhere to graze."]
}

// Whether the land itself was in a better state, in the way that this concern is about.
fn was_better(before: Village, year: Year, concern: Concern) -> Bool {
  match concern {
    :too_soon(plot) => not rest.is_too_soon(before.plot(plot).seasons, year, before.rules)
    :short(short) => shares.harvest(before, short.household, year) > short.harvest
    :trespass(trespass) => not grazing.trespasses(before, year).has(trespass)
    :exposed(stretch) => wind.exposed_stretches(before, year).all(was => {
      was.area < stretch.area or not was.plots.any(plot => stretch.plots.has(plot))
    })
    :little_pasture(grazed) => before.area_in(year, :grazed) > grazed
  }
}

test "a proposal's drawbacks are just the concerns that it raises or makes worse" (
  sketch: Sketch,
  moves: [(Few, Few, Use); 3],
  has_vast_plot: Bool,
) {
  var village = village_from(sketch)
  if has_vast_plot {
    _ = add_plot(edit village, village.households.keys()[0], 1_000_000, "")
  }

  changes = moves.map(((plot, offset, use)) => Change {
    plot: village.plots.keys()[plot],
    year: village.start + offset % 5,
    season: use.season(),
  })

  after = exchange.outcome(village, changes) else panic("they're all in the plan")
  expected = review.review_plan(after).flat_map(it => {
    it.concerns
      .filter(concern => was_better(village, it.year, concern))
      .map(concern => "But in {after.calendar(it.year)}: {notices.headline(after, concern)}.")
  })

  expect drawbacks(Trial(village), Trial(after)) == expected
}
