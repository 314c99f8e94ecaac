// The single changes that might ease a concern, with the likeliest first. They may do harm too.
import ../rules/exchange { Change }
import ../rules/land { Part, Plot, PlotId, Season, Year }
import ../rules/loans
import ../rules/rest
import ../rules/review { Concern }
import ../rules/shares { Shortfall }
import ../rules/village { Village }
import ../rules/wind
import ./fit { Fit }
import ./sharing { Harvests }

pub fn for_concern(village: Village, year: Year, concern: Concern) -> List<Change> {
  match concern {
    :too_soon(plot) => [resting(plot, year)] + more_rest(village, plot, year)
    :short(short) => crops(village, year, short)
    :trespass(trespass) => [resting(trespass.grazed, year), resting(trespass.sown, year)]
    :exposed(stretch) => stretch.plots.filter_map(plot => without_last_crop(village, plot, year))
    :little_pasture(_) => pastures(village, year)
  }
}

fn resting(plot: PlotId, year: Year) -> Change { Change { plot, year, season: :resting } }

// Returns none if the plot's last crop was before the plan, and so can't be changed.
fn without_last_crop(village: Village, plot: PlotId, year: Year) -> Change? {
  last_sown = try rest.last_sown_before(village.plot(plot).seasons, year)
  if village.is_planned(last_sown) { resting(plot, last_sown) } else { none }
}

fn more_rest(village: Village, plot: PlotId, year: Year) -> List<Change> {
  var changes = List<Change>()
  if without_last_crop(village, plot, year) is some(change) { changes.push(change) }
  if village.rules.grazing_is_rest { return changes }

  last_sown = rest.last_sown_before(village.plot(plot).seasons, year) else return changes
  for earlier in max(last_sown, village.start)..year {
    if village.use_of(plot, earlier) == :grazed { changes.push(resting(plot, earlier)) }
  }

  changes
}

// A household's own land comes before a loan, a crop that's sown before one that isn't, and land
// that nobody needs before land that's counted on.
type Source = own_plot | spare_crop | spare_plot | tired_plot | plot_in_use

// A change that gives a short household more crop. `area` is what's compared with its lack.
data Crop { source: Source, area: Int, change: Change }

fn crops(village: Village, year: Year, short: Shortfall) -> List<Change> {
  harvests = sharing.harvests_in(village, year)
  spare = sharing.spare_in(village, year, harvests)
  var found = List<Crop>()
  for id, plot in village.plots {
    if plot.owner == short.household {
      found.append(own_crops(village, id, year))
      continue
    }

    // A household that's short can't lend, and its plots would crowd out those that can be lent.
    if harvests[plot.owner] < village.household(plot.owner).share { continue }
    if rest.years_owed(plot.seasons, year, village.rules) > 0 { continue }
    if plot.seasons[year].use() != :sown {
      found.push(sown_for_lending(village, id, year, short))
      continue
    }

    if lent_from_spare(village, id, year, short, spare[plot.owner]) is some(crop) {
      found.push(crop)
    }

    found.append(loans_passed_on(village, id, year, short, harvests))
  }

  found.sorted_by(it => (Int(it.source), Fit(it.area, short.lack()))).map(it => it.change)
}

// An owner may sow its plot, or take back a loan of it. A tired plot is tried only if its last crop
// is in the plan, where a later link of the chain can move it.
fn own_crops(village: Village, id: PlotId, year: Year) -> List<Crop> {
  plot = village.plot(id)
  sowing = Change { plot: id, year, season: :sown }
  if rest.years_owed(plot.seasons, year, village.rules) > 0 {
    if plot.seasons[year] == :sown or without_last_crop(village, id, year) is none { return [] }
    return [Crop { source: :tired_plot, area: plot.area, change: sowing }]
  }

  if plot.seasons[year].use() != :sown {
    return [Crop { source: :own_plot, area: plot.area, change: sowing }]
  }

  loans.parts_of(plot, year).map(loan => Crop {
    source: :own_plot,
    area: loan.area,
    change: Change { ..sowing, season: loans.with_part(plot, year, loan.to, 0) },
  })
}

fn sown_for_lending(village: Village, id: PlotId, year: Year, short: Shortfall) -> Crop {
  plot = village.plot(id)
  soon = plot.seasons[year..min(village.end, year + village.rules.rest_years + 1)]
  Crop {
    source: if soon.any(season => season.use() == :sown) { :plot_in_use } else { :spare_plot },
    area: plot.area,
    change: sharing.lend_more(village, id, year, short.household, min(short.lack(), plot.area)),
  }
}

// `spare` is what the plot's owner can spare of all its crops.
fn lent_from_spare(
  village: Village,
  id: PlotId,
  year: Year,
  short: Shortfall,
  spare: Int,
) -> Crop? {
  kept = sharing.kept_of(village, village.plot(id), year)
  lent = min(short.lack(), min(kept, spare))
  if lent == 0 { return none }
  Crop {
    source: :spare_crop,
    area: if lent == short.lack() { kept } else { lent },
    change: sharing.lend_more(village, id, year, short.household, lent),
  }
}

// A loan is passed on only if its borrower needs none of it.
fn loans_passed_on(
  village: Village,
  id: PlotId,
  year: Year,
  short: Shortfall,
  harvests: Harvests,
) -> List<Crop> {
  plot = village.plot(id)
  loans.parts_of(plot, year)
    .filter(loan => harvests[loan.to] - loan.area >= village.household(loan.to).share)
    .map(loan => Crop {
      source: :spare_crop,
      area: loan.area,
      change: Change { plot: id, year, season: passed(plot, year, loan, short) },
    })
}

// Moves as much of a loan as this household lacks over to it.
fn passed(take plot: Plot, year: Year, loan: Part, short: Shortfall) -> Season {
  (to, area) = (short.household, min(short.lack(), loan.area))
  plot.seasons[year] = loans.with_part(plot, year, loan.to, loan.area - area)
  loans.with_part(plot, year, to, loans.portion(plot, year, to) + area)
}

// Plots that are away from the crops come first, then those with cover to eat, then large ones.
fn pastures(village: Village, year: Year) -> List<Change> {
  var ranked = List<(Int, Bool, Int, PlotId)>()
  for id in village.plots_in(year, :resting) {
    crops_beside = village.neighbors(id).count(other => village.use_of(other, year) == :sown)
    plot = village.plot(id)
    ranked.push((crops_beside, wind.is_bare(plot.seasons, year, village.rules), -plot.area, id))
  }

  ranked.sorted_by(it => (it.0, it.1, it.2)).map(it => Change { plot: it.3, year, season: :grazed })
}
