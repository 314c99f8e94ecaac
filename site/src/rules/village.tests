fn two_plots() -> (Village, PlotId, PlotId) {
  var village = Village("Test", 2030, 4)
  owner = village.add_household(Household { name: "Mamani", share: 100 })
  upper = village.add_plot("Upper", owner, 100, Spot { x: 0, y: 0 })
  lower = village.add_plot("Lower", owner, 50, Spot { x: 100, y: 0 })
  (village, upper, lower)
}

test "the plan runs from the first year that was asked for" {
  (village, _, _) = two_plots()
  expect village.calendar(village.start) == 2030 and village.calendar(village.end - 1) == 2033
}

test "a plot that's moved leaves its old column, in that year only" {
  var (village, upper, lower) = two_plots()
  village.set_season(upper, village.start, :grazed)
  expect village.plots_in(village.start, :grazed) == [upper]
  expect village.plots_in(village.start, :resting) == [lower]
  expect village.plots_in(village.start + 1, :resting) == [upper, lower]
}

test "a year outside the plan and a loan to a stranger are refused" {
  var (village, upper, _) = two_plots()
  expect village.set_season(upper, village.start - 1, :sown) fails :year_not_planned
  expect village.set_season(upper, village.end, :sown) fails :year_not_planned
  expect village.set_season(upper, village.start, :lent(HouseholdId(99))) fails :no_such_household
}

test "neighbors are mutual, and a plot isn't its own" {
  var (village, upper, lower) = two_plots()
  village.set_neighbors(upper, [lower, lower, upper, PlotId(99)])
  expect village.neighbors(upper) == [lower] and village.neighbors(lower) == [upper]
  village.set_neighbors(lower, [])
  expect village.neighbors(upper).is_empty()
}

test "correcting the last sowing takes away any later one" {
  var (village, upper, _) = two_plots()
  village.set_last_sown(upper, village.start - 1)
  village.set_last_sown(upper, village.start - 3)
  expect village.plots_in(village.start - 1, :sown).is_empty()
  expect village.plots_in(village.start - 3, :sown) == [upper]
  village.set_last_sown(upper, none)
  expect village.plots_in(village.start - 3, :sown).is_empty()
}

test "a village reads back, unless a plot has no use for some year" {
  (village, _, _) = two_plots()
  text = json.encode(village)
  expect json.try_decode<Village>(text) == village
  expect json.try_decode<Village>(text.replace(`["resting",`, "[")) is none
}

test "a plot that's given to its borrower is no longer lent" {
  var (village, upper, _) = two_plots()
  heir = village.add_household(Household { name: "Quispe", share: 100 })
  village.set_season(upper, village.start, :lent(heir))
  village.change_plot(upper, "Upper", heir, 100)
  expect village.plot(upper).seasons[village.start] == :sown
}

test "a plot's last crop can be corrected without touching a closed year's grazing, or the plan" {
  var (village, upper, lower) = two_plots()
  first = village.start
  village.set_season(upper, first, :grazed)
  village.set_season(upper, first + 1, :sown)
  village.set_season(lower, first, :sown)
  village.close_year(first)
  village.set_last_sown(upper, first - 1)
  expect village.plot(upper).seasons[first - 1..]
    == [:sown, :grazed, :sown, :resting, :resting, :resting]
  expect village.plots_in(first, :sown) == [lower]
}

test "a year can be closed only once" {
  var (village, _, _) = two_plots()
  first = village.start
  village.close_year(first)
  expect village.close_year(first) fails :year_not_planned
  expect village.calendar(village.start) == 2031 and village.calendar(village.end - 1) == 2034
}

test "a plan can grow to twenty years, and shrink to one" {
  var (village, _, _) = two_plots()
  for _ in 4..20 { village.add_year() }

  expect village.add_year() fails :too_many_years
  for _ in 1..20 { village.drop_last_year() }

  expect village.drop_last_year() fails :only_year
}

test "a village doesn't read back if it names a household or a plot that isn't there" {
  var (village, upper, lower) = two_plots()
  village.set_neighbors(upper, [lower])
  text = json.encode(village)
  expect json.try_decode<Village>(text) == village
  expect json.try_decode<Village>(text.replace(`"owner":1`, `"owner":2`)) is none
  expect json.try_decode<Village>(text.replace(`"other":3`, `"other":4`)) is none
}
