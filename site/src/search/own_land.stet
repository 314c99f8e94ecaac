// Which of its own plots a household can sow, and which it should. That comes before loans, pasture
// and wind, so it isn't weighed against them.
//
// What those plots could give it over the years is reckoned in two ways, and their answers differ.
//
// - `in_turn` is an estimate. It's quick enough for every change that's tried, and it can say how
//   many years or how much area would be lacking. It can miss a rotation, though. Single exchanges
//   and drafts both use it.
// - `rotation` is exact, but slower, and says only whether there can be a harvest in every year.
//   Only a draft uses it, as a further test, when it mends early sowings and sows a household's own
//   plots.
import ../rules/exchange { Change }
import ../rules/land { HouseholdId, Plot, PlotId, Rules, Season, Year }
import ../rules/rest
import ../rules/shares { Shortfall }
import ../rules/village { Village }
import ./fit { Fit }
import ./in_turn
import ./trial { Trial }

// The best of its own plots for a household that's short to sow. The trial is left as it was.
pub fn next_sowing(edit trial: Trial, year: Year, short: Shortfall) -> Change? {
  require trial.village.is_planned(year)
  claim identical(trial.village, old trial.village)
  claim if result is some(sowing) { is_own_sowing(trial.village, short.household, year, sowing) }

  // A household with no harvest is refused only if it has nothing that it could sow.
  claim if result is none { not could_feed_itself(trial.village, year, short) }

  best_sowings(edit trial, year, short)
    .first_where(sowing => can_afford(trial.village, short, sowing))
}

// All that it could sow, with the best first.
pub fn best_sowings(edit trial: Trial, year: Year, short: Shortfall) -> List<Change> {
  require trial.village.is_planned(year)
  claim identical(trial.village, old trial.village)
  claim every sowing: Change {
    result.has(sowing) == is_own_sowing(trial.village, short.household, year, sowing)
  }

  var ranked = List<((Bool, Int, Int, Int), Change)>()
  found = sowings(trial.village, short.household, year)
  for at, sowing in found {
    invariant identical(trial.village, old trial.village) and ranked.map(it => it.1) == found[..at]

    burden = trial.burden_with(sowing)

    // A plot that's enough always comes first. Of two that do as well, it's the one that was sown
    // more recently, since the other is also free to be lent in an earlier year.
    plot = trial.village.plot(sowing.plot)
    fit = Fit(plot.area, short.lack())
    last_sown = rest.last_sown_before(plot.seasons, year) else -1
    ranked.push(((fit.is_too_small, burden, -last_sown, fit.gap), sowing))
  }

  ranked.sorted_by(it => it.0).map(it => it.1)
}

// A household that has some harvest keeps back the plots that its other years depend on.
pub fn can_afford(village: Village, short: Shortfall, sowing: Change) -> Bool {
  short.harvest == 0 or not in_turn.costs_a_harvest(village, [sowing])
}

pub fn plots_of(village: Village, household: HouseholdId) -> Map<PlotId, Plot> {
  village.plots.filter((_, plot) => plot.owner == household)
}

// The household sows a plot of its own that has no crop that year, and the check on exchanges
// allows it.
pub spec fn is_own_sowing(
  village: Village,
  household: HouseholdId,
  year: Year,
  sowing: Change,
) -> Bool {
  sowing.year == year
    and sowing.season == :sown
    and village.plots.get(sowing.plot) is some(plot)
    and plot.owner == household
    and year < village.end
    and plot.seasons[year].use() != :sown
    and exchange.is_safe(village, [sowing])
}

// The household has no harvest, and a plot of its own that it could safely sow.
pub spec fn could_feed_itself(village: Village, year: Year, short: Shortfall) -> Bool {
  short.harvest == 0
    and any sowing: Change { is_own_sowing(village, short.household, year, sowing) }
}

fn sowings(village: Village, household: HouseholdId, year: Year) -> List<Change> {
  require village.is_planned(year)
  claim every sowing: Change {
    result.has(sowing) == is_own_sowing(village, household, year, sowing)
  }

  var found = List<Change>()
  for id, plot in village.plots {
    invariant every sowing: Change {
      found.has(sowing)
        == (not _rest.has(sowing.plot) and is_own_sowing(village, household, year, sowing))
    }

    proof if plot.seasons[year].use() != :sown { can_sow_just_when_safe(village, id, year) }
    if plot.owner == household and can_sow(plot.seasons, year, village.rules) {
      found.push(Change { plot: id, year, season: :sown })
    }
  }

  found
}

// Whether an unsown plot can be sown without making that sowing, or a later one, too soon.
pub fn can_sow(seasons: [Season], year: Year, rules: Rules) -> Bool {
  require year < seasons.size

  // It's the same rule that every exchange is held to.
  claim result
    == (seasons[year].use() != :sown and every at in 0..seasons.size {
      exchange.is_fair_to_plot(seasons, seasons.with_item_at(year, :sown), at, rules)
    })

  claim if result { rest.has_had_its_rest(seasons, year, rules) }

  if seasons[year].use() == :sown { return false }
  var sown: List<Season> = seasons
  sown[year] = :sown
  for at in year..seasons.size {
    if not rest.is_too_soon(sown, at, rules) { continue }
    if at == year or rest.years_owed(sown, at, rules) > rest.years_owed(seasons, at, rules) {
      return false
    }
  }

  true
}

// The search's quick test and the check on exchanges never disagree about a sowing.
pub proof fn can_sow_just_when_safe(village: Village, id: PlotId, year: Year) {
  require village.is_planned(year) and village.plots.has(id)
  require village.plots[id].seasons[year].use() != :sown

  spec sowing = Change { plot: id, year, season: :sown }
  claim can_sow(village.plots[id].seasons, year, village.rules)
    == exchange.is_safe(village, [sowing])

  after = exchange.outcome(village, [sowing]) else return
  prove after.plots[id].seasons == village.plots[id].seasons.with_item_at(year, :sown)
  prove every other, was in village.plots {
    other == id or after.plots[other].seasons == was.seasons
  }

  if not can_sow(village.plots[id].seasons, year, village.rules) { return }
  prove exchange.keeps_the_rest(village, after)
  prove exchange.lends_only_spare_land(village, after)
  prove exchange.lends_only_what_is_lacked(village, after)
  prove exchange.lists_only_rested_land([sowing], after)
  prove every household: HouseholdId {
    every at in village.start..village.end {
      shares.crops_for(household, village, at) <= shares.crops_for(household, after, at)
    }
  } by {
    shares.no_crop_lost(village, after, household, at)
  }
}
