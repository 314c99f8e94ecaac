// What becomes of two plots' seasons when they're joined. The plan is the kept plot's. The past is
// that of both, since taking down a wall gives neither side its rest.
import ./land { HouseholdId, Plot, PositiveArea, Rules, Season, Use, Year }
import ./loans
import ./rest

part proofs/joining

// The area of this year's crop that a household borrows.
spec fn borrowed(plot: Plot, year: Year, household: HouseholdId) -> Int {
  if household == plot.owner { 0 } else { loans.portion_of(plot, year, household) }
}

// What a join has to make of two plots, where the plan begins in `start`.
pub spec fn is_joined(now: Plot, kept: Plot, other: Plot, start: Year) -> Bool {
  now == Plot { ..kept, area: now.area, seasons: now.seasons }
    and now.area == kept.area + other.area
    and now.seasons.size == kept.seasons.size
    and keeps_the_plan(now, kept, start)
    and keeps_both_pasts(now, kept, other, start)
    and every rules: Rules { owes_the_longer_rest(now, kept, other, start, rules) }
}

spec fn keeps_the_plan(now: Plot, kept: Plot, start: Year) -> Bool {
  every year in start..kept.seasons.size {
    now.seasons[year].use() == kept.seasons[year].use()
      and every to: HouseholdId { borrowed(now, year, to) == borrowed(kept, year, to) }
  }
}

spec fn keeps_both_pasts(now: Plot, one: Plot, other: Plot, start: Year) -> Bool {
  every year in 0..start {
    (now.seasons[year].use() == :sown)
        == (one.seasons[year].use() == :sown or other.seasons[year].use() == :sown)
      and every to: HouseholdId {
        borrowed(now, year, to) == borrowed(one, year, to) + borrowed(other, year, to)
      }
  }
}

spec fn owes_the_longer_rest(now: Plot, one: Plot, other: Plot, year: Year, rules: Rules) -> Bool {
  rest.years_owed(now.seasons, year, rules)
    == max(rest.years_owed(one.seasons, year, rules), rest.years_owed(other.seasons, year, rules))
}

spec fn has_parts_that_fit(plot: Plot) -> Bool {
  every season in plot.seasons { loans.fits(season, plot.owner, plot.area) }
}

pub fn joined(kept: Plot, other: Plot, start: Year) -> Plot {
  require kept.owner == other.owner and kept.area + other.area <= land.max_area
  require start <= kept.seasons.size == other.seasons.size
  proved require has_parts_that_fit(kept) and has_parts_that_fit(other)
  claim is_joined(result, kept, other, start) and has_parts_that_fit(result)

  area = kept.area + other.area
  seasons = List.filled_by(kept.seasons.size, year => {
    if year < start {
      past_season(kept, other, year, area)
    } else {
      planned_season(kept, year, area)
    }
  })

  now = Plot { ..kept, area, seasons }
  prove every rules: Rules { owes_the_longer_rest(now, kept, other, start, rules) } by {
    rest_carries_over(now, kept, other, start, rules)
  }

  now
}

// The kept plot's season, once the plot has grown to this area. Each loan stays as large as it was.
fn planned_season(kept: Plot, year: Year, area: PositiveArea) -> Season {
  require year < kept.seasons.size

  if not kept.seasons[year].is_loan() { return kept.seasons[year] }
  loans.season_of(loans.parts_of(kept, year), area)
}

// The joined plot was sown if either was, and has the loans of both. Otherwise it follows the one
// that had rested less, so it never needs less rest than either, or more than both.
fn past_season(one: Plot, other: Plot, year: Year, area: PositiveArea) -> Season {
  require year < one.seasons.size and year < other.seasons.size
  proved require has_parts_that_fit(one) and has_parts_that_fit(other)

  if one.seasons[year].use() == :sown or other.seasons[year].use() == :sown {
    parts = loans.combined(loans.parts_of(one, year), loans.parts_of(other, year))
    return loans.season_of(parts, area)
  }

  if is_grazed_with_least_rest(one.seasons, other.seasons, year)
      or is_grazed_with_least_rest(other.seasons, one.seasons, year) {
    :grazed
  } else {
    :resting
  }
}

// The plots are compared under these, so that the record is right whatever the assembly agrees
// later.
const strictest = Rules { rest_years: land.max_rest_years, grazing_is_rest: false }

fn is_grazed_with_least_rest(seasons: [Season], others: [Season], year: Year) -> Bool {
  require year < seasons.size and year < others.size

  seasons[year] == :grazed
    and rest.years_owed(seasons, year, strictest) >= rest.years_owed(others, year, strictest)
}
