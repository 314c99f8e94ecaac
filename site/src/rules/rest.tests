import ./helpers { seasons_of }
import ./land { HouseholdId }

fn owed_after(row: Str, rules: Rules = Rules { rest_years: 3 }) -> Int {
  years_owed(seasons_of(row), row.size, rules)
}

test "a plot owes one year fewer for each year of rest" {
  expect ["S", "S.", "S..", "S...", "S...."].map(row => owed_after(row)) == [3, 2, 1, 0, 0]
}

test "a plot that was never sown owes nothing" {
  expect owed_after("") == 0 and owed_after(".") == 0
}

test "a sowing that was too soon starts the rest again" { expect owed_after("S.S..") == 1 }

test "grazing is rest only if the assembly says so" {
  expect owed_after("S.g.") == 0
  expect owed_after("S.g.", rules: Rules { rest_years: 3, grazing_is_rest: false }) == 1
  expect owed_after("S.gg..", rules: Rules { rest_years: 3, grazing_is_rest: false }) == 0
}

test "a plot that's lent is as tired as one that its owner sowed" {
  expect is_too_soon([:lent(HouseholdId(1)), :resting, :sown], 2, Rules {})
  expect is_too_soon([:sown, :resting, :lent(HouseholdId(1))], 2, Rules {})
}

expect last_sown_before(seasons_of("S.S.S"), 4) == 2
expect last_sown_before(seasons_of("..S"), 2) is none
