// What the board, the map and the tables say about one plot in one year.
import ./rules/land { PlotId, Season, Use, Year }
import ./rules/rest
import ./rules/village { Village }
import ./rules/wind
import ./words

pub data PlotYear {
  key id: PlotId,
  name: Text,
  owner: Text,
  borrower: Text?,
  // Each borrower's name and area. A whole loan has just its `borrower`.
  parts: List<(Text, Int)>,
  area: Int,
  use: Use,
  rest_owed: Int,
  // The calendar year of a crop that a sowing now would make too soon.
  kept_for: Int?,
  is_too_soon: Bool,
  is_bare: Bool,
}

pub fn in_year(village: Village, id: PlotId, year: Year) -> PlotYear {
  require village.plots.has(id) and year < village.end
  claim never panics

  spec seasons = village.plots[id].seasons
  claim result.id == id and result.use == seasons[year].use()
  claim result.rest_owed == rest.years_owed(seasons, year, village.rules)
  claim result.is_too_soon == rest.is_too_soon(seasons, year, village.rules)
  claim result.is_bare == wind.is_bare(seasons, year, village.rules)

  plot = village.plot(id)
  PlotYear {
    id,
    name: plot.name,
    owner: village.household(plot.owner).name,
    borrower: if plot.seasons[year] is :lent(to) { village.household(to).name } else { none },
    parts: named_parts(village, plot.seasons[year]),
    area: plot.area,
    use: plot.seasons[year].use(),
    rest_owed: rest.years_owed(plot.seasons, year, village.rules),
    kept_for: rest.kept_for(plot.seasons, year, village.rules).map(next => village.calendar(next)),
    is_too_soon: rest.is_too_soon(plot.seasons, year, village.rules),
    is_bare: wind.is_bare(plot.seasons, year, village.rules),
  }
}

fn named_parts(village: Village, season: Season) -> List<(Text, Int)> {
  :shared(parts) = season else return []
  parts.map(it => (village.household(it.to).name, Int(it.area)))
}

pub fn PlotYear.parts_in_words(self) -> List<Text> {
  @parts.map(((name, area)) => "{words.hectares(area)} to {name}")
}

// Says whether the plot may be sown in this year.
pub fn PlotYear.readiness(self) -> Text {
  if @is_too_soon { return "Too soon by {words.years(@rest_owed)}" }
  if @use == :sown { return "Rested" }
  if @rest_owed > 0 { return "Needs {words.years(@rest_owed)}" }
  if @kept_for is some(next) { "Kept for {next}" } else { "Ready to sow" }
}

// Whether its card has only good news.
pub fn PlotYear.is_ready(self) -> Bool { @rest_owed == 0 and (@use == :sown or @kept_for is none) }

// A card's advice, from the village to its very words.
pub proof fn a_card_tells_the_truth(village: Village, id: PlotId, year: Year) {
  require village.plots.has(id) and year < village.end

  spec seasons = village.plots[id].seasons
  spec is_sown = seasons[year].use() == :sown
  spec is_rested = rest.has_had_its_rest(seasons, year, village.rules)
  spec owed = rest.years_owed(seasons, year, village.rules)
  spec kept_for = rest.kept_for(seasons, year, village.rules)
  spec advice = in_year(village, id, year).readiness()

  claim (advice == "Ready to sow") == (is_rested and not is_sown and kept_for is none)
  claim if is_rested and not is_sown and kept_for is some(next) {
    advice == "Kept for {village.calendar(next)}"
  }

  claim (advice == "Rested") == (is_rested and is_sown)
  claim if not is_rested and not is_sown { advice == "Needs {words.years(owed)}" }
  claim if not is_rested and is_sown { advice == "Too soon by {words.years(owed)}" }

  // However the rules count grazing, it never calls a plot ready too close to an earlier crop.
  claim every earlier in 0..year {
    if advice == "Ready to sow" and seasons[earlier].use() == :sown {
      year - earlier > village.rules.rest_years
    }
  }
}

// Taking a card's word spoils nothing: it says "Ready to sow" just when the plot is unsown, and
// each crop that would be too soon after sowing it already was.
pub proof fn a_ready_plot_spoils_no_crop(village: Village, id: PlotId, year: Year) {
  require village.plots.has(id) and year < village.end

  spec seasons = village.plots[id].seasons
  spec sown = seasons.with_item_at(year, :sown)
  claim (in_year(village, id, year).readiness() == "Ready to sow")
    == (seasons[year].use() != :sown and every at in 0..village.end {
      sown[at].use() != :sown
        or rest.has_had_its_rest(sown, at, village.rules)
        or rest.is_too_soon(seasons, at, village.rules)
    })

  prove rest.has_had_its_rest(sown, year, village.rules)
    == rest.has_had_its_rest(seasons, year, village.rules)
  next = rest.kept_for(seasons, year, village.rules) else return
  prove sown[next].use() == :sown and not rest.has_had_its_rest(sown, next, village.rules)
  if seasons[year].use() != :sown and rest.has_had_its_rest(seasons, year, village.rules) {
    rest.stays_rested(seasons, year, next, village.rules)
  }
}

// What a screen reader is told in place of the drawing.
pub fn PlotYear.summary(self) -> Text {
  lent = if @borrower is some(borrower) { " for {borrower}" } else { "" }
  note = if @is_too_soon { ", too soon" } else if @is_bare { ", bare" } else { "" }
  parts = if @parts.is_empty() { "" } else { ", {words.list(@parts_in_words())}" }
  "{@name}, {@use.name}{lent}{parts}{note}"
}
