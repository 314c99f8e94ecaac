// Whether a household's own plots can give it a harvest every year, around the crops that are
// planned. It tries every rotation, and own_land.stet says when an estimate is used instead.
// Throughout, `original` is the plan that a draft began with, and `village` is that draft so far.
import ../../rules/exchange { Change }
import ../../rules/land { HouseholdId, Plot, PlotId, Season, Year }
import ../../rules/rest
import ../../rules/shares
import ../../rules/village { Village }
import ../in_turn
import ../own_land
import ./planned_loans
import ./working_plan { WorkingPlan }
import ./year_sets { YearSets }

// The worst comes first. Where grazing isn't rest, a rotation may need some of it to be given up.
type Prospect = goes_without | with_less_grazing | every_year

// Whether the changes leave some household's own plots less able to give it a harvest every year.
pub fn is_spoiled_by(plan: WorkingPlan, changes: [Change]) -> Bool {
  after = plan.uses_after(changes)
  changes.any(change => {
    owner = after.plot(change.plot).owner
    left = prospect(plan.original, after, owner)
    left != :every_year and Int(left) < Int(prospect(plan.original, plan.uses.village, owner))
  })
}

// The fewest changes that give a household with no harvest a crop, by resting a plot that was to be
// grazed. They have to be part of a rotation, or else leave it fewer years with nothing.
pub fn sowing_for_grazing(plan: WorkingPlan, household: HouseholdId, year: Year) -> List<Change>? {
  village = plan.uses.village
  if village.rules.grazing_is_rest { return none }
  ways_to_sow(plan.original, village, household, year)
    .sorted_by(changes => changes.size)
    .first_where(changes => {
      if prospect(plan.original, village, household) == :goes_without {
        in_turn.empty_years(plan.uses_after(changes), household)
          < in_turn.empty_years(village, household)
      } else {
        not is_spoiled_by(plan, changes)
      }
    })
}

// Each sows one plot, and rests no more of that plot's grazing than it has to.
fn ways_to_sow(
  original: Village,
  village: Village,
  household: HouseholdId,
  year: Year,
) -> List<List<Change>> {
  var found = List<List<Change>>()
  for id, plot in own_land.plots_of(village, household) {
    var seasons = ungrazed(village, plot.seasons), changes = List<Change>()
    if not own_land.can_sow(seasons, year, village.rules) { continue }
    if planned_loans.take_all(original, id, year) { continue }
    for other in village.start..village.end {
      if other == year or plot.seasons[other] != :grazed { continue }
      seasons[other] = :grazed
      if own_land.can_sow(seasons, year, village.rules) { continue }
      seasons[other] = :resting
      changes.push(Change { plot: id, year: other, season: :resting })
    }

    changes.push(Change { plot: id, year, season: :sown })
    found.push(changes)
  }

  found
}

fn prospect(original: Village, village: Village, household: HouseholdId) -> Prospect {
  var years = List<Year>()
  for year in village.start..village.end {
    if shares.harvest(village, household, year) == 0 { years.push(year) }
  }

  var own = own_land.plots_of(village, household)
  for _, edit plot in own { plot.seasons = mended(village, plot) }

  if can_cover(original, own, years) { return :every_year }
  if village.rules.grazing_is_rest { return :goes_without }
  for _, edit plot in own { plot.seasons = ungrazed(village, plot.seasons) }

  if can_cover(original, own, years) { :with_less_grazing } else { :goes_without }
}

// A crop that's too soon is in nobody's way, since a draft takes it out.
fn mended(village: Village, plot: Plot) -> List<Season> {
  var seasons = copy plot.seasons
  for year in village.start..village.end {
    if rest.is_too_soon(plot.seasons, year, village.rules) { seasons[year] = :resting }
  }

  seasons
}

fn ungrazed(village: Village, take seasons: List<Season>) -> List<Season> {
  for year in village.start..village.end {
    if seasons[year] == :grazed { seasons[year] = :resting }
  }

  seasons
}

// Whether one of these plots can be sown in each of these years. It takes one plot at a time, and
// keeps every set of years that those so far can cover, so it misses no rotation.
fn can_cover(original: Village, plots: Map<PlotId, Plot>, years: [Year]) -> Bool {
  rules = original.rules
  var covered = YearSets(years.size)
  for id, plot in plots {
    if covered.has_first(years.size) { break }

    // What's covered if this plot is sown in none of the years, in just the first, and so on.
    var within: List<YearSets> = [covered]
    for at, year in years {
      var sets = copy within[at]
      if own_land.can_sow(plot.seasons, year, rules)
          and not planned_loans.take_all(original, id, year) {
        far_enough = years[..at].count(earlier => {
          plot.seasons[earlier + 1..year].count(season => rest.is_rest(season, rules))
            >= rules.rest_years
        })

        sets.add_with(within[far_enough], at)
      }

      within.push(sets)
    }

    covered = within.remove(years.size)
  }

  covered.has_first(years.size)
}
