import ./helpers { add_household, add_plot, lend_parts }

test "a household that's short is named, though the village has plenty" {
  var village = Village("Test", 2030, 1)
  rich = add_household(edit village, "Rich", 100)
  poor = add_household(edit village, "Poor", 100)
  exact = add_household(edit village, "Exact", 100)
  landless = add_household(edit village, "Landless", 1)
  _ = add_plot(edit village, rich, 5000, "S")
  _ = add_plot(edit village, poor, 99, "S")
  _ = add_plot(edit village, poor, 500, "g")
  _ = add_plot(edit village, exact, 60, "S")
  _ = add_plot(edit village, exact, 40, "S")
  expect shortfalls(village, village.start) == [
    Shortfall { household: poor, harvest: 99, share: 100 },
    Shortfall { household: landless, harvest: 0, share: 1 },
  ]
}

test "a plot that's lent feeds the borrower, and not the owner too" {
  var village = Village("Test", 2030, 1)
  owner = add_household(edit village, "Owner", 100)
  borrower = add_household(edit village, "Borrower", 100)
  plot = add_plot(edit village, owner, 120, "S")
  village.set_season(plot, village.start, :lent(borrower))
  expect harvest(village, borrower, village.start) == 120
  expect harvest(village, owner, village.start) == 0
}

test "a crop that's sown too soon doesn't make up a share" {
  var village = Village("Test", 2030, 2)
  owner = add_household(edit village, "Owner", 100)
  _ = add_plot(edit village, owner, 120, "SS")
  _ = add_plot(edit village, owner, 30, ".S")
  expect harvest(village, owner, village.start + 1) == 30
  expect uncounted(village, owner, village.start + 1) == 120
  expect uncounted(village, owner, village.start) == 0
}

test "a year is shared out unless someone is short while an owner could spare its own crop" {
  var village = Village("Test", 2030, 1)
  owner = add_household(edit village, "Owner", 100)
  borrower = add_household(edit village, "Borrower", 100)
  plot = add_plot(edit village, owner, 150, "S")
  for (lent, is_done) in [(49, false), (50, true), (149, true)] {
    lend_parts(edit village, plot, village.start, [(borrower, lent)])
    expect is_shared_out(village, village.start) == is_done
  }
}
