// Why a joined plot needs just as much rest as the one that needed more.
part of joining

// Where grazing isn't rest, a shorter rest just takes the difference off what's owed.
proof fn strictest_tells_all(seasons: [Season], year: Year, rules: Rules) {
  require year <= seasons.size and not rules.grazing_is_rest
  claim rest.years_owed(seasons, year, rules)
    == max(0, rest.years_owed(seasons, year, strictest) - strictest.rest_years + rules.rest_years)

  if year == 0 { return }
  strictest_tells_all(seasons, year - 1, rules)
}

spec fn follows_both(now: Plot, one: Plot, other: Plot, year: Year) -> Bool {
  now.seasons[year].use()
    == if one.seasons[year].use() == :sown or other.seasons[year].use() == :sown {
      Use.sown
    } else if is_grazed_with_least_rest(one.seasons, other.seasons, year)
        or is_grazed_with_least_rest(other.seasons, one.seasons, year) {
          Use.grazed
        } else {
          Use.resting
        }
}

proof fn rest_carries_over(now: Plot, one: Plot, other: Plot, year: Year, rules: Rules) {
  require year <= now.seasons.size and year <= one.seasons.size and year <= other.seasons.size
  require every past in 0..year { follows_both(now, one, other, past) }
  claim owes_the_longer_rest(now, one, other, year, rules)

  if year == 0 { return }
  rest_carries_over(now, one, other, year - 1, rules)
  rest.owed_a_year_on(now.seasons, year - 1, rules)
  rest.owed_a_year_on(one.seasons, year - 1, rules)
  rest.owed_a_year_on(other.seasons, year - 1, rules)
  if not rules.grazing_is_rest {
    strictest_tells_all(one.seasons, year - 1, rules)
    strictest_tells_all(other.seasons, year - 1, rules)
  }
}
