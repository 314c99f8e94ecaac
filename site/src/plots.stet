// What the board, the map and the tables say about one plot in one year.
import ./rules/land { PlotId, Use, Year }
import ./rules/rest
import ./rules/village { Village }
import ./rules/wind
import ./words

pub data PlotYear {
  key id: PlotId,
  name: Text,
  owner: Text,
  borrower: Text?,
  area: Int,
  use: Use,
  rest_owed: Int,
  is_too_soon: Bool,
  is_bare: Bool,
}

pub fn in_year(village: Village, id: PlotId, year: Year) -> PlotYear {
  plot = village.plot(id)
  PlotYear {
    id,
    name: plot.name,
    owner: village.household(plot.owner).name,
    borrower: if plot.seasons[year] is :lent(to) { village.household(to).name } else { none },
    area: plot.area,
    use: plot.seasons[year].use(),
    rest_owed: rest.years_owed(plot.seasons, year, village.rules),
    is_too_soon: rest.is_too_soon(plot.seasons, year, village.rules),
    is_bare: wind.is_bare(plot.seasons, year, village.rules),
  }
}

// Says whether the plot may be sown in this year.
pub fn PlotYear.readiness(self) -> Text {
  if @is_too_soon { return "Too soon by {words.years(@rest_owed)}" }
  if @use == :sown { return "Rested" }
  if @rest_owed == 0 { "Ready to sow" } else { "Needs {words.years(@rest_owed)}" }
}

// What a screen reader is told in place of the drawing.
pub fn PlotYear.summary(self) -> Text {
  lent = if @borrower is some(borrower) { " for {borrower}" } else { "" }
  note = if @is_too_soon { ", too soon" } else if @is_bare { ", bare" } else { "" }
  "{@name}, {@use.name}{lent}{note}"
}
