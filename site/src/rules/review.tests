import ./helpers { add_household, add_plot }
import ./land { Rules }

test "each kind of concern is found, in the year that has it" {
  var village = Village("Test", 2030, 2)
  village.set_rules(Rules { largest_bare_stretch: 100, least_pasture: 150 })
  owner = add_household(edit village, "Owner", 100)
  twice = add_plot(edit village, owner, 100, "SS")
  once = add_plot(edit village, owner, 140, "Sg")
  _ = add_plot(edit village, owner, 150, "g.")
  village.set_neighbors(twice, [once])
  expect review_plan(village).map(review => review.concerns) == [
    [],
    [
      :too_soon(twice),
      :short(Shortfall { household: owner, harvest: 0, share: 100 }),
      :trespass(Trespass { grazed: once, sown: twice }),
      :exposed(Stretch { plots: [once], area: 140 }),
      :little_pasture(140),
    ],
  ]
}

test "a change to the first year makes a later sowing too soon, and then mends it" {
  var village = Village("Test", 2030, 4)
  owner = add_household(edit village, "Owner", 100)
  plot = add_plot(edit village, owner, 100, "...S")
  expect not review_plan(village)[3].concerns.has(:too_soon(plot))
  village.set_season(plot, village.start, :sown)
  expect review_plan(village)[3].concerns.has(:too_soon(plot))
  village.set_season(plot, village.start, :grazed)
  expect not review_plan(village)[3].concerns.has(:too_soon(plot))
}

test "pasture that's just enough is no concern, and a bare plot that's grazed counts toward it" {
  var village = Village("Test", 2030, 3)
  village.set_rules(Rules { least_pasture: 150 })
  owner = add_household(edit village, "Owner", 100)
  _ = add_plot(edit village, owner, 100, "Sgg")
  _ = add_plot(edit village, owner, 50, ".g.")
  _ = add_plot(edit village, owner, 49, "..g")
  expect review_plan(village)
      .map(it => it.concerns.filter(concern => concern is :little_pasture(_)))
    == [[:little_pasture(0)], [], [:little_pasture(149)]]
}
