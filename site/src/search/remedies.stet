// The single changes that might ease a concern, with the likeliest first. They may do harm too.
import ../rules/exchange { Change }
import ../rules/land { PlotId, Season, Year }
import ../rules/rest
import ../rules/review { Concern }
import ../rules/shares { Shortfall }
import ../rules/village { Village }
import ../rules/wind

pub fn for_concern(village: Village, year: Year, concern: Concern) -> List<Change> {
  match concern {
    :too_soon(plot) => [resting(plot, year)] + more_rest(village, plot, year)
    :short(short) => crops(village, year, short)
    :trespass(trespass) => [resting(trespass.grazed, year), resting(trespass.sown, year)]
    :exposed(stretch) => stretch.plots.filter_map(plot => without_last_crop(village, plot, year))
    :little_pasture(_) => pastures(village, year)
  }
}

fn resting(plot: PlotId, year: Year) -> Change { Change { plot, year, season: :resting } }

// Returns none if the plot's last crop was before the plan, and so can't be changed.
fn without_last_crop(village: Village, plot: PlotId, year: Year) -> Change? {
  last_sown = try rest.last_sown_before(village.plot(plot).seasons, year)
  if village.is_planned(last_sown) { resting(plot, last_sown) } else { none }
}

fn more_rest(village: Village, plot: PlotId, year: Year) -> List<Change> {
  var changes = List<Change>()
  if without_last_crop(village, plot, year) is some(change) { changes.push(change) }
  if village.rules.grazing_is_rest { return changes }

  last_sown = rest.last_sown_before(village.plot(plot).seasons, year) else return changes
  for earlier in max(last_sown, village.start)..year {
    if village.use_of(plot, earlier) == :grazed { changes.push(resting(plot, earlier)) }
  }

  changes
}

fn crops(village: Village, year: Year, short: Shortfall) -> List<Change> {
  // A household that's short can't lend, and its plots would crowd out those that can be lent.
  in_need = Set.of(shares.shortfalls(village, year).map(it => it.household))
  var ranked = List<(Int, Int, Change)>()
  for id, plot in village.plots {
    if plot.owner != short.household and in_need.has(plot.owner) { continue }
    rank = crop_rank(village, id, year, short) else continue
    season: Season = if plot.owner == short.household { :sown } else { :lent(short.household) }
    spare = plot.area - (short.share - short.harvest)

    // The best fit is the smallest plot that's enough, or else the largest one.
    misfit = if spare >= 0 { spare } else { land.max_area - spare }
    ranked.push((rank, misfit, Change { plot: id, year, season }))
  }

  ranked.sorted_by(it => (it.0, it.1)).map(it => it.2)
}

// A household's own land comes before a loan, and land that nobody needs before land that's
// counted on. Returns none for a plot that's no help.
fn crop_rank(village: Village, id: PlotId, year: Year, short: Shortfall) -> Int? {
  plot = village.plot(id)
  is_own = plot.owner == short.household
  harvester = shares.harvester(plot, year)
  if harvester == short.household { return none }
  if rest.years_owed(plot.seasons, year, village.rules) > 0 {
    return if is_own and without_last_crop(village, id, year) is not none { 2 } else { none }
  }

  if is_own { return 0 }
  if harvester is some(lender) {
    kept = shares.harvest(village, lender, year) - plot.area
    return if kept >= village.household(lender).share { 1 } else { 4 }
  }

  soon = plot.seasons[year..min(village.end, year + village.rules.rest_years + 1)]
  if soon.any(season => season.use() == :sown) { 3 } else { 1 }
}

// Plots that are away from the crops come first, then those with cover to eat, then large ones.
fn pastures(village: Village, year: Year) -> List<Change> {
  var ranked = List<(Int, Bool, Int, PlotId)>()
  for id in village.plots_in(year, :resting) {
    crops_beside = village.neighbors(id).count(other => village.use_of(other, year) == :sown)
    plot = village.plot(id)
    ranked.push((crops_beside, wind.is_bare(plot.seasons, year, village.rules), -plot.area, id))
  }

  ranked.sorted_by(it => (it.0, it.1, it.2)).map(it => Change { plot: it.3, year, season: :grazed })
}
