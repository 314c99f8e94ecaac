import ./helpers { add_household, add_plot, lend_parts }
import ./land { Part, Rules }

// The owner needs one hectare a year, and has a plot of that size for each row.
fn owner_of(rows: [Str]) -> Village {
  var village = Village("Test", 2030, 5)
  village.set_rules(Rules { rest_years: 2, grazing_is_rest: false })
  owner = add_household(edit village, "Owner", 100)
  _ = add_household(edit village, "Borrower", 100)
  for row in rows { _ = add_plot(edit village, owner, 100, row) }

  village
}

fn set(village: Village, offset: Size, season: Season) -> Change {
  Change { plot: village.plots.keys()[0], year: village.start + offset, season }
}

test "a sowing is safe only once the rest is complete" {
  village = owner_of(["S...."])
  expect not is_safe(village, [set(village, 2, :sown)])
  expect is_safe(village, [set(village, 3, :sown)])
}

test "a change that would make a later sowing too soon isn't safe" {
  village = owner_of(["...S.", "...S."])
  expect is_safe(village, [set(village, 0, :sown)])
  expect not is_safe(village, [set(village, 1, :sown)])
  expect not is_safe(village, [set(village, 0, :sown), set(village, 1, :grazed)])
}

test "a sowing that's already too soon may stay, but not be lent" {
  village = owner_of(["SS..."])
  expect is_safe(village, [set(village, 4, :grazed)])
  expect not is_safe(village, [set(village, 1, :lent(village.households.keys()[1]))])
}

test "a household can lend only what it can spare" {
  (poor, rich) = (owner_of(["S"]), owner_of(["S", "S"]))
  loan = set(poor, 0, :lent(poor.households.keys()[1]))
  expect not is_safe(poor, [loan]) and is_safe(rich, [loan])
}

test "an exchange that the plan has overtaken is refused whole" {
  var village = owner_of(["....."])
  changes = [set(village, 0, :grazed), set(village, 2, :sown)]
  agree(edit village, [set(village, 1, :sown)])
  expect agree(edit village, changes) fails :no_longer_safe
  expect village == owner_of([".S..."])
}

test "an owner that's short can't lend, unless the same exchange gives it its share" {
  village = owner_of([".", "."])
  loan = set(village, 0, :lent(village.households.keys()[1]))
  sowing = Change { ..loan, plot: village.plots.keys()[1], season: :sown }
  expect not is_safe(village, [loan])
  expect is_safe(village, [loan, sowing])
  expect not is_safe(village, [loan, Change { ..sowing, year: village.start + 1 }])
}

test "a loan by an owner that's short may stay, but not be passed to another borrower" {
  var village = owner_of(["."])
  borrower = village.households.keys()[1]
  third = add_household(edit village, "Third", 100)
  _ = add_plot(edit village, borrower, 100, "S")
  village.set_season(village.plots.keys()[0], village.start, :lent(borrower))
  expect is_safe(village, [set(village, 3, :sown)])
  expect not is_safe(village, [set(village, 0, :lent(third))])
}

test "a loan is refused if its owner has fallen short since it was suggested" {
  var village = owner_of([".", "S"])
  loan = set(village, 0, :lent(village.households.keys()[1]))
  expect is_safe(village, [loan])
  village.set_season(village.plots.keys()[1], village.start, :resting)
  expect agree(edit village, [loan]) fails :no_longer_safe
}

test "an exchange makes its changes and no others, and the later of two for one year stands" {
  var village = owner_of(["..g..", "S..S."])
  agree(edit village, [set(village, 0, :grazed), set(village, 4, :grazed), set(village, 0, :sown)])
  expect village == owner_of(["S.g.g", "S..S."])
}

test "an exchange that names a year outside the plan has no outcome, and is refused whole" {
  var village = owner_of(["....."])
  changes = [set(village, 0, :sown), set(village, 5, :grazed)]
  expect outcome(village, changes) is none
  expect agree(edit village, changes) fails :no_longer_safe
  expect village == owner_of(["....."])
}

test "an exchange can't list a sowing that's too soon, even one that's already in the plan" {
  village = owner_of(["SS..."])
  expect not is_safe(village, [set(village, 1, :sown)])
  expect is_safe(village, [set(village, 0, :sown)])
}

test "a sowing that's already too soon can't be left with even less rest" {
  village = owner_of(["S.S..", "SS..."])
  expect not is_safe(village, [set(village, 1, :grazed)])
  expect not is_safe(village, [set(village, 0, :resting), set(village, 1, :sown)])
  expect is_safe(village, [set(village, 0, :resting)])
}

test "a part is safe only if the owner can spare all of it, and the borrower lacks all of it" {
  var village = owner_of(["S"])
  [owner, borrower] = village.households.keys() else panic("there are two")
  _ = add_plot(edit village, borrower, 70, "S")
  (spare, most) = each((20, 20), (50, 30))
  _ = add_plot(edit village, owner, spare, "S")
  for area in 1..100 {
    loan = set(village, 0, :shared([Part { to: borrower, area }]))
    expect is_safe(village, [loan]) == (area <= most)
  }
}

test "a part that she made too large may stay while another is added, but may not grow" {
  var village = owner_of([".", "S", "S"])
  borrower = village.households.keys()[1]
  third = add_household(edit village, "Third", 100)
  _ = add_plot(edit village, borrower, 100, "S")
  lend_parts(edit village, village.plots.keys()[0], village.start, [(borrower, 50)])
  added = set(village, 0, :shared([Part { to: borrower, area: 50 }, Part { to: third, area: 50 }]))
  expect is_safe(village, [added])
  expect not is_safe(village, [set(village, 0, :shared([Part { to: borrower, area: 51 }]))])
}
