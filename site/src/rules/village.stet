// A village and its plan. Only this file can change one, and every change has to keep the claims
// below. A village that's read from storage or a file is held to them too.
import json { Json }
import ./joining
import ./land {
  Border, Household, HouseholdId, Plot, PlotId, PositiveArea, Rules, Season, Spot, Use, Year,
}
import ./loans
import ./rest

pub const max_planned_years = 20

pub type CalendarYear = Int where 1900 <= it <= 9999
pub type PlannedYears = Int where 1 <= it <= max_planned_years

// The record begins some years before the plan, since earlier sowings decide what may be sown now.
// The planned years are `start..end`.
pub type Village {
  pub readonly name: Text,
  pub readonly rules: Rules,
  pub readonly households: Map<HouseholdId, Household>,
  pub readonly plots: Map<PlotId, Plot>,
  pub readonly borders: Set<Border>,
  pub readonly start: Year,
  pub readonly end: Year,
  record_begins: Int,
  next_id: Int,
  // It's made anew whenever a village takes another's place, and no edit changes it.
  stamp: Text? = none,
}
  claim @start < @end <= @start + max_planned_years and 0 <= @record_begins <= 9999
  // Each plot has exactly one use each year.
  claim every _, plot in @plots { plot.seasons.size == @end }
  // Every crop goes to a household that's in the village.
  claim every _, plot in @plots { @households.has(plot.owner) }
  // allow(slow-guard): each loop is over one season's own parts, so reading stays linear
  claim every _, plot in @plots {
    every season in plot.seasons { is_known(season, @households) }
  }
  // A plot's parts never exceed its area.
  claim every _, plot in @plots {
    every season in plot.seasons { loans.fits(season, plot.owner, plot.area) }
  }
  claim every border in @borders { @plots.has(border.one) and @plots.has(border.other) }
  // No id is given out twice.
  claim every id, _ in @households { Int(id) < @next_id }
  claim every id, _ in @plots { Int(id) < @next_id }

pub Village is Json

pub type Refusal =
  | no_such_plot
  | no_such_household
  | year_not_planned
  | owns_plots
  | parts_do_not_fit
  | smaller_than_parts(calendar_year: Int)
  | different_owners
  | not_neighbors
  | too_large
  | too_many_years
  | only_year
  | no_longer_safe
  | out_of_date

pub table Refusal.message(self) -> Text {
  :no_such_plot             => "That plot is no longer in the village."
  :no_such_household        => "That household is no longer in the village."
  :year_not_planned         => "That year is no longer in the plan."
  :owns_plots               => "This household still has plots. Give them to another, or remove them, first."
  :parts_do_not_fit         => "Those parts no longer fit the plot, so nothing was saved."
  :smaller_than_parts(year) => "The parts that are lent in {year} wouldn't fit. Make them smaller first."
  :different_owners         => "Those plots are held by different households, so they can't be joined."
  :not_neighbors            => "Those plots aren't neighbors, so they can't be joined."
  :too_large                => "A plot can't be over {(land.max_area / 100).with_commas()} ha, so those two can't be joined."
  :too_many_years           => "The plan can't be any longer."
  :only_year                => "The plan needs at least one year."
  :no_longer_safe           => "The plan has changed, and that exchange no longer fits it."
  :out_of_date              => "Another tab has changed this, so nothing was saved. Open it again to see it."
}

fn is_known(season: Season, households: Map<HouseholdId, Household>) -> Bool {
  match season {
    :lent(to) => households.has(to)
    :shared(parts) => parts.all(it => households.has(it.to))
    :sown | :resting | :grazed => true
  }
}

// What a season becomes once this household can't borrow from the plot. It's still sown.
spec fn unlent(season: Season, borrower: HouseholdId) -> Season {
  if season is :shared(parts) {
    if every it in parts { it.to == borrower } {
      :sown
    } else {
      :shared(parts.filter(it => it.to != borrower))
    }
  } else {
    if season is :lent(to) and to == borrower { :sown } else { season }
  }
}

// The same plots are there in the same order, and each is as it was, apart from its seasons.
spec fn are_the_same_plots(before: Map<PlotId, Plot>, after: Map<PlotId, Plot>) -> Bool {
  after.keys() == before.keys() and every id, was in before {
    after.get(id) is some(now) and now == Plot { ..was, seasons: now.seasons }
  }
}

// No other plot is added, removed or changed.
spec fn differ_only_at(id: PlotId, before: Map<PlotId, Plot>, after: Map<PlotId, Plot>) -> Bool {
  every other: PlotId { other == id or after.get(other) == before.get(other) }
}

fn without_loans(seasons: [Season], borrower: HouseholdId) -> List<Season> {
  claim result == seasons.map(season => unlent(season, borrower))

  seasons.map(season => loans.without(season, borrower))
}

pub fn Village.new(name: Str, first_year: CalendarYear, years: PlannedYears) -> Village {
  claim result.calendar(result.start) == first_year and result.end - result.start == years
  claim result.households.is_empty() and result.plots.is_empty()

  // The record goes back far enough to hold any crop whose rest might not be over.
  claim result.start >= land.max_rest_years

  Village {
    name,
    rules: Rules {},
    households: Map(),
    plots: Map(),
    borders: Set(),
    start: land.max_rest_years,
    end: land.max_rest_years + years,
    record_begins: first_year - land.max_rest_years,
    next_id: 1,
  }
}

pub fn Village.calendar(self, year: Year) -> Int { @record_begins + year }

pub fn Village.is_planned(self, year: Year) -> Bool { @start <= year < @end }

pub fn Village.plot(self, id: PlotId) -> read Plot {
  @plots.get(id) else panic("no plot has this id")
}

pub fn Village.household(self, id: HouseholdId) -> read Household {
  @households.get(id) else panic("no household has this id")
}

pub fn Village.use_of(self, id: PlotId, year: Year) -> Use { @plot(id).seasons[year].use() }

pub fn Village.area_in(self, year: Year, use: Use) -> Int {
  require year < @end
  claim result
    == @plots.values().sum(plot => if plot.seasons[year].use() == use { plot.area } else { 0 })

  var area = 0
  for _, plot in @plots {
    if plot.seasons[year].use() == use { area += plot.area }
  }

  area
}

pub spec fn Village.are_neighbors(self, one: PlotId, other: PlotId) -> Bool {
  any border in @borders { border.joins(one, other) }
}

pub fn Village.neighbors(self, plot: PlotId) -> List<PlotId> {
  claim every other: PlotId { result.has(other) == @are_neighbors(plot, other) }

  var found = List<PlotId>()
  for border in @borders {
    if border.across_from(plot) is some(other) { found.push(other) }
  }

  found
}

// The plots that have this use in this year, which make one column of the board.
pub fn Village.plots_in(self, year: Year, use: Use) -> List<PlotId> {
  require year < @end
  claim every id, plot in @plots { result.has(id) == (plot.seasons[year].use() == use) }

  var found = List<PlotId>()
  for id, plot in @plots {
    if plot.seasons[year].use() == use { found.push(id) }
  }

  found
}

pub fn Village.rename(edit self, name: Str) {
  claim identical(self, Village { ..old self, name })

  @name = name
}

pub fn Village.set_stamp(edit self, stamp: Str) {
  claim identical(self, Village { ..old self, stamp: Text(stamp) })

  @stamp = Text(stamp)
}

// Whether it's the same village, however it has been edited. One that an older page saved has no
// stamp, so the name has to match too.
pub fn Village.is_same_as(self, other: Village) -> Bool {
  @stamp == other.stamp and @name == other.name
}

pub fn Village.set_rules(edit self, rules: Rules) {
  claim identical(self, Village { ..old self, rules })

  @rules = rules
}

pub fn Village.add_household(edit self, household: Household) -> HouseholdId {
  claim not old @households.has(result) and @households.get(result) == household
  claim every other: HouseholdId {
    other == result or @households.get(other) == (old @households).get(other)
  }

  claim identical(self, Village { ..old self, households: @households, next_id: @next_id })

  id = HouseholdId(@next_id)
  @next_id += 1
  @households[id] = household
  id
}

pub fn Village.change_household(edit self, id: HouseholdId, household: Household) {
  claim succeeds == old @households.has(id)
  claim if fails { identical(self, old self) } else { @households.get(id) == household }
  claim every other: HouseholdId {
    other == id or @households.get(other) == (old @households).get(other)
  }

  claim identical(self, Village { ..old self, households: @households })

  if not @households.has(id) { fail Refusal.no_such_household }
  @households[id] = household
}

// Any crop that was lent to the household goes back to its owner.
pub fn Village.remove_household(edit self, id: HouseholdId) {
  claim succeeds == every _, plot in old @plots { plot.owner != id }
  claim if fails { identical(self, old self) } else { not @households.has(id) }
  claim every other: HouseholdId {
    other == id or @households.get(other) == (old @households).get(other)
  }

  claim if succeeds {
    every plot, was in old @plots {
      @plots[plot].seasons == was.seasons.map(season => unlent(season, id))
    }
  }

  claim are_the_same_plots(old @plots, @plots)
  claim identical(self, Village { ..old self, households: @households, plots: @plots })

  if @plots.any((_, plot) => plot.owner == id) { fail Refusal.owns_plots }
  for _, edit plot in @plots { plot.seasons = without_loans(plot.seasons, id) }

  @households.retain((other, _) => other != id)
}

// A new plot is resting in every year.
pub fn Village.add_plot(
  edit self,
  name: Str,
  owner: HouseholdId,
  area: PositiveArea,
  spot: Spot,
) -> PlotId {
  claim succeeds == @households.has(owner)
  claim if fails { identical(self, old self) }
  claim if succeeds {
    not old @plots.has(result) and differ_only_at(result, old @plots, @plots)
  }

  claim if succeeds {
    @plots.get(result) is some(plot)
      and plot == Plot { name, owner, area, spot, seasons: plot.seasons }
      and every season in plot.seasons { season == :resting }
  }

  claim identical(self, Village { ..old self, plots: @plots, next_id: @next_id })

  if not @households.has(owner) { fail Refusal.no_such_household }
  id = PlotId(@next_id)
  @next_id += 1
  @plots[id] = Plot { name, owner, area, spot, seasons: List.filled(@end, Season.resting) }
  id
}

// If the new owner was borrowing from the plot in some year, that's now simply its own crop. The
// other parts of a planned year have to fit, and those of a closed year are cut to.
pub fn Village.change_plot(
  edit self,
  id: PlotId,
  name: Str,
  owner: HouseholdId,
  area: PositiveArea,
) {
  claim succeeds
    == (@households.has(owner)
      and (old @plots).get(id) is some(was)
      and every year in @start..@end { not loans.is_over(unlent(was.seasons[year], owner), area) })

  claim if fails { identical(self, old self) }
  claim if succeeds and (old @plots).get(id) is some(was) {
    @plots.get(id) is some(now)
      and now == Plot { name, owner, area, spot: was.spot, seasons: now.seasons }
      and now.seasons == was.seasons.map(season => loans.cut(unlent(season, owner), area))
  }

  claim differ_only_at(id, old @plots, @plots)
  claim identical(self, Village { ..old self, plots: @plots })

  if not @households.has(owner) { fail Refusal.no_such_household }
  plot = @plots.get(id) else fail Refusal.no_such_plot
  seasons = without_loans(plot.seasons, owner)
  for year in @start..@end {
    if seasons[year] is :shared(parts) and loans.total(parts) > area {
      fail Refusal.smaller_than_parts(@calendar(year))
    }
  }

  @plots[id] = Plot {
    ..plot,
    name,
    owner,
    area,
    seasons: seasons.map(season => loans.cut(season, area)),
  }
}

pub fn Village.move_plot(edit self, id: PlotId, spot: Spot) {
  claim succeeds == old @plots.has(id)
  claim if fails { identical(self, old self) }
  claim if (old @plots).get(id) is some(was) { @plots.get(id) == Plot { ..was, spot } }
  claim differ_only_at(id, old @plots, @plots)
  claim identical(self, Village { ..old self, plots: @plots })

  edit plot = @plots.get(id) else fail Refusal.no_such_plot
  plot.spot = spot
}

spec fn land_held(plots: Map<PlotId, Plot>, household: HouseholdId) -> Int {
  plots.values().sum(plot => if plot.owner == household { plot.area } else { 0 })
}

pub fn Village.remove_plot(edit self, id: PlotId) {
  claim not @plots.has(id) and differ_only_at(id, old @plots, @plots)
  claim every border: Border {
    @borders.has(border) == (old @borders.has(border) and border.one != id and border.other != id)
  }

  claim every household: HouseholdId {
    land_held(@plots, household)
      == land_held(old @plots, household)
        - if (old @plots).get(id) is some(was) and was.owner == household { was.area } else { 0 }
  }

  claim identical(self, Village { ..old self, plots: @plots, borders: @borders })

  @borders.retain(border => border.across_from(id) is none)
  @plots.retain((other, _) => other != id)
}

pub fn Village.set_neighbors(edit self, plot: PlotId, neighbors: [PlotId]) {
  claim succeeds == @plots.has(plot)
  claim if fails { identical(self, old self) }

  // Its neighbors are just the listed plots, and the borders between other plots stay.
  claim if succeeds {
    every other: PlotId {
      @are_neighbors(plot, other) == (neighbors.has(other) and other != plot and @plots.has(other))
    }
  }

  claim every border: Border {
    border.one == plot or border.other == plot or @borders.has(border) == old @borders.has(border)
  }

  claim identical(self, Village { ..old self, borders: @borders })

  if not @plots.has(plot) { fail Refusal.no_such_plot }
  @borders.retain(border => border.across_from(plot) is none)
  for other in neighbors {
    if other != plot and @plots.has(other) { @borders.add(Border.between(plot, other)) }
  }
}

// The neighbors that the same household holds.
pub fn Village.joinable_with(self, id: PlotId) -> List<PlotId> {
  require @plots.has(id)
  claim every other: PlotId {
    result.has(other) == (@are_neighbors(id, other) and @plots[other].owner == @plots[id].owner)
  }

  @neighbors(id).filter(other => @plot(other).owner == @plot(id).owner)
}

// The kept plot takes the other's land, past and neighbors, and the other's plan is dropped.
pub fn Village.join_plots(edit self, kept: PlotId, other: PlotId) {
  claim succeeds
    == ((old self).are_neighbors(kept, other)
      and (old @plots)[kept].owner == (old @plots)[other].owner
      and (old @plots)[kept].area + (old @plots)[other].area <= land.max_area)

  claim if fails { identical(self, old self) }
  claim if succeeds {
    not @plots.has(other)
      and @plots.get(kept) is some(now)
      and joining.is_joined(now, (old @plots)[kept], (old @plots)[other], @start)
  }

  // It borders every other plot that either did, and the borders between other plots stay.
  claim if succeeds {
    every third: PlotId {
      @are_neighbors(kept, third)
        == (third != kept
          and third != other
          and ((old self).are_neighbors(kept, third) or (old self).are_neighbors(other, third)))
    }
  }

  claim every border: Border {
    border.across_from(kept) is not none
      or border.across_from(other) is not none
      or @borders.has(border) == old @borders.has(border)
  }

  // Nobody gains or loses land, and no third plot changes.
  claim every household: HouseholdId {
    land_held(@plots, household) == land_held(old @plots, household)
  }

  claim every third: PlotId {
    third == kept or third == other or @plots.get(third) == (old @plots).get(third)
  }

  claim identical(self, Village { ..old self, plots: @plots, borders: @borders })

  plot = @plots.get(kept) else fail Refusal.no_such_plot
  added = @plots.get(other) else fail Refusal.no_such_plot
  if plot.owner != added.owner { fail Refusal.different_owners }
  if not @neighbors(kept).has(other) { fail Refusal.not_neighbors }
  if plot.area + added.area > land.max_area { fail Refusal.too_large }

  neighbors = @neighbors(kept) + @neighbors(other)
  @plots[kept] = joining.joined(plot, added, @start)
  @remove_plot(other)
  @set_neighbors(kept, neighbors)
}

// The plot, the year and any borrower are all in the village, and any parts fit the plot.
pub spec fn Village.has_place_for(self, id: PlotId, year: Year, season: Season) -> Bool {
  @plots.get(id) is some(plot)
    and @is_planned(year)
    and is_known(season, @households)
    and loans.fits(season, plot.owner, plot.area)
}

// The households, the plots, their borders, the rules and the years are all the same.
pub spec fn Village.differs_only_in_seasons(self, before: Village) -> Bool {
  identical(self, Village { ..before, plots: @plots }) and are_the_same_plots(before.plots, @plots)
}

// Any use may be planned, even a sowing that's too soon. The review of that year then names it.
pub fn Village.set_season(edit self, id: PlotId, year: Year, season: Season) {
  claim succeeds == (old self).has_place_for(id, year, season)
  claim if fails { identical(self, old self) }

  // That plot changes in that year, and nothing else does.
  claim @differs_only_in_seasons(old self)
  claim every other, before in old @plots {
    @plots.get(other) is some(after) and every at in 0..@end {
      after.seasons[at]
        == if succeeds and other == id and at == year { season } else { before.seasons[at] }
    }
  }

  if not @is_planned(year) { fail Refusal.year_not_planned }
  if not is_known(season, @households) { fail Refusal.no_such_household }
  edit plot = @plots.get(id) else fail Refusal.no_such_plot
  if not loans.would_fit(season, plot) { fail Refusal.parts_do_not_fit }
  plot.seasons[year] = season
}

// What the record of a past year becomes, given when the plot's last crop really was.
spec fn corrected(season: Season, year: Year, last_sown: Year?) -> Season {
  if season.use() == :sown {
    if year > (last_sown else -1) { :resting } else { season }
  } else {
    if year == last_sown { :sown } else { season }
  }
}

// Records the last year before the plan in which a plot was sown, or that there was none.
pub fn Village.set_last_sown(edit self, id: PlotId, last_sown: Year?) {
  claim succeeds == old @plots.has(id)
  claim if fails { identical(self, old self) }
  claim if succeeds and (last_sown else -1) < @start {
    rest.last_sown_before(@plots[id].seasons, @start) == last_sown
  }

  // The plan stays as it was, and so does all of the record that fits what she says.
  claim if (old @plots).get(id) is some(was) {
    every year, season in was.seasons {
      @plots[id].seasons[year]
        == if year < @start { corrected(season, year, last_sown) } else { season }
    }
  }

  claim are_the_same_plots(old @plots, @plots) and differ_only_at(id, old @plots, @plots)
  claim identical(self, Village { ..old self, plots: @plots })

  edit plot = @plots.get(id) else fail Refusal.no_such_plot
  spec before = plot.seasons
  for year in 0..@start {
    invariant every at, season in before {
      plot.seasons[at] == if at < year { corrected(season, at, last_sown) } else { season }
    }

    is_later = if last_sown is some(last) { year > last } else { true }
    if is_later and plot.seasons[year].use() == :sown { plot.seasons[year] = :resting }
    if year == last_sown and plot.seasons[year].use() != :sown { plot.seasons[year] = :sown }
  }

  prove if last_sown is some(last) and last < @start { plot.seasons[last].use() == :sown }
  prove every at in 0..@start { at <= (last_sown else -1) or plot.seasons[at].use() != :sown }
}

// Records which years between a plot's last crop and the plan were grazed. The others were rest.
pub fn Village.set_past_grazing(edit self, id: PlotId, grazed: [Year]) {
  claim succeeds == old @plots.has(id)
  claim if fails { identical(self, old self) }
  claim if (old @plots).get(id) is some(was) {
    every year, season in was.seasons {
      @plots[id].seasons[year]
        == if (rest.last_sown_before(was.seasons, @start) else -1) < year < @start {
          if grazed.has(year) { Season.grazed } else { Season.resting }
        } else {
          season
        }
    }
  }

  // Whatever she marks, no crop is forgotten, and the plan stays as it was.
  claim if (old @plots).get(id) is some(was) {
    every year, season in was.seasons {
      if season.use() == :sown or year >= @start { @plots[id].seasons[year] == season }
    }
  }

  claim are_the_same_plots(old @plots, @plots) and differ_only_at(id, old @plots, @plots)
  claim identical(self, Village { ..old self, plots: @plots })

  edit plot = @plots.get(id) else fail Refusal.no_such_plot
  since = (rest.last_sown_before(plot.seasons, @start) else -1) + 1
  for year in since..@start {
    plot.seasons[year] = if grazed.has(year) { :grazed } else { :resting }
  }
}

// Every plot is resting in the new year.
pub fn Village.add_year(edit self) {
  claim succeeds == (old @end - @start < max_planned_years)
  claim if fails { identical(self, old self) }
  claim if succeeds {
    identical(self, Village { ..old self, plots: @plots, end: old @end + 1 })
  }

  claim are_the_same_plots(old @plots, @plots)
  claim if succeeds {
    every id, was in old @plots { @plots[id].seasons == was.seasons + [Season.resting] }
  }

  if @end - @start == max_planned_years { fail Refusal.too_many_years }
  for _, edit plot in @plots { plot.seasons.push(:resting) }

  @end += 1
}

pub fn Village.drop_last_year(edit self) {
  claim succeeds == (old @end - @start > 1)
  claim if fails { identical(self, old self) }
  claim if succeeds {
    identical(self, Village { ..old self, plots: @plots, end: old @end - 1 })
  }

  claim are_the_same_plots(old @plots, @plots)
  claim every id, was in old @plots { @plots[id].seasons == was.seasons[..@end] }

  if @end - @start == 1 { fail Refusal.only_year }
  for _, edit plot in @plots { plot.seasons.truncate(@end - 1) }

  @end -= 1
}

// Moves the first year into the past, where it stays on record, and adds a year at the end.
pub fn Village.close_year(edit self, year: Year) {
  claim succeeds == (year == old @start)
  claim if fails { identical(self, old self) }

  // The plan moves on by one year, and each year keeps its number.
  claim if succeeds {
    identical(self, Village { ..old self, plots: @plots, start: old @start + 1, end: old @end + 1 })
  }

  claim are_the_same_plots(old @plots, @plots)
  claim if succeeds {
    every _, plot in @plots { plot.seasons[@end - 1] == :resting }
  }

  // No sowing is forgotten, so no plot's rest is cut short.
  claim every id, before in old @plots {
    @plots.get(id) is some(after) and after.seasons[..old @end] == before.seasons
  }

  if year != @start { fail Refusal.year_not_planned }
  for _, edit plot in @plots { plot.seasons.push(:resting) }

  @start += 1
  @end += 1
}
