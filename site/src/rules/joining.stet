// What becomes of two plots' seasons when they're joined.
import ./land { Plot, PositiveArea, Season, Year }
import ./loans

// The kept plot's season, once the plot has grown to this area. Each loan stays as large as it was.
pub fn planned_season(kept: Plot, year: Year, area: PositiveArea) -> Season {
  require year < kept.seasons.size

  if not kept.seasons[year].is_loan() { return kept.seasons[year] }
  loans.season_of(loans.parts_of(kept, year), area)
}
