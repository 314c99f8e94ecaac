// What becomes of two plots' seasons when they're joined. The plan is the kept plot's. The past is
// that of both, since taking down a wall gives neither side its rest.
import ./land { Plot, PositiveArea, Rules, Season, Year }
import ./loans
import ./rest

// The kept plot's season, once the plot has grown to this area. Each loan stays as large as it was.
pub fn planned_season(kept: Plot, year: Year, area: PositiveArea) -> Season {
  require year < kept.seasons.size

  if not kept.seasons[year].is_loan() { return kept.seasons[year] }
  loans.season_of(loans.parts_of(kept, year), area)
}

// The joined plot was sown if either was, and has the loans of both. Otherwise it follows the one
// that had rested less, so it never needs less rest than either, or more than both.
pub fn past_season(one: Plot, other: Plot, year: Year, area: PositiveArea) -> Season {
  require year < one.seasons.size and year < other.seasons.size

  if one.seasons[year].use() == :sown or other.seasons[year].use() == :sown {
    parts = loans.combined(loans.parts_of(one, year), loans.parts_of(other, year))
    return loans.season_of(parts, area)
  }

  if is_grazed_with_least_rest(one.seasons, other.seasons, year)
      or is_grazed_with_least_rest(other.seasons, one.seasons, year) {
    :grazed
  } else {
    :resting
  }
}

// The plots are compared under these, so that the record is right whatever the assembly agrees
// later.
const strictest = Rules { rest_years: land.max_rest_years, grazing_is_rest: false }

fn is_grazed_with_least_rest(seasons: [Season], others: [Season], year: Year) -> Bool {
  require year < seasons.size and year < others.size

  seasons[year] == :grazed
    and rest.years_owed(seasons, year, strictest) >= rest.years_owed(others, year, strictest)
}
