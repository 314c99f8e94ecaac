// The single changes that might ease a concern, with the likeliest first. They may do harm too.
import ../rules/exchange { Change }
import ../rules/land { HouseholdId, Part, Plot, PlotId, Season, Year }
import ../rules/loans
import ../rules/rest
import ../rules/review { Concern }
import ../rules/shares { Shortfall }
import ../rules/village { Village }
import ../rules/wind
import ./fit { Fit }
import ./sharing

pub fn for_concern(village: Village, year: Year, concern: Concern) -> List<Change> {
  match concern {
    :too_soon(plot) => [resting(plot, year)] + more_rest(village, plot, year)
    :short(short) => crops(village, year, short)
    :trespass(trespass) => [resting(trespass.grazed, year), resting(trespass.sown, year)]
    :exposed(stretch) => stretch.plots.filter_map(plot => without_last_crop(village, plot, year))
    :little_pasture(_) => pastures(village, year)
  }
}

fn resting(plot: PlotId, year: Year) -> Change { Change { plot, year, season: :resting } }

// Returns none if the plot's last crop was before the plan, and so can't be changed.
fn without_last_crop(village: Village, plot: PlotId, year: Year) -> Change? {
  last_sown = try rest.last_sown_before(village.plot(plot).seasons, year)
  if village.is_planned(last_sown) { resting(plot, last_sown) } else { none }
}

fn more_rest(village: Village, plot: PlotId, year: Year) -> List<Change> {
  var changes = List<Change>()
  if without_last_crop(village, plot, year) is some(change) { changes.push(change) }
  if village.rules.grazing_is_rest { return changes }

  last_sown = rest.last_sown_before(village.plot(plot).seasons, year) else return changes
  for earlier in max(last_sown, village.start)..year {
    if village.use_of(plot, earlier) == :grazed { changes.push(resting(plot, earlier)) }
  }

  changes
}

// A household's own land comes before a loan, a crop that's sown before one that isn't, and land
// that nobody needs before land that's counted on.
type Source = own_plot | spare_crop | spare_plot | tired_plot | plot_in_use

fn crops(village: Village, year: Year, short: Shortfall) -> List<Change> {
  harvests = sharing.harvests_in(village, year)
  spare = sharing.spare_in(village, year, harvests)
  (to, lack) = (short.household, short.lack())
  var found = List<(Source, Int, Change)>()
  for id, plot in village.plots {
    is_own = plot.owner == to

    // A household that's short can't lend, and its plots would crowd out those that can be lent.
    if not is_own and harvests[plot.owner] < village.household(plot.owner).share { continue }
    sowing = Change { plot: id, year, season: :sown }
    if rest.years_owed(plot.seasons, year, village.rules) > 0 {
      could_rest = without_last_crop(village, id, year) is not none
      if is_own and could_rest and plot.seasons[year] != :sown {
        found.push((:tired_plot, plot.area, sowing))
      }

      continue
    }

    if plot.seasons[year].use() != :sown {
      if is_own {
        found.push((:own_plot, plot.area, sowing))
      } else {
        soon = plot.seasons[year..min(village.end, year + village.rules.rest_years + 1)]
        source: Source = if soon.any(season => season.use() == :sown) {
          :plot_in_use
        } else {
          :spare_plot
        }

        found.push(
          (source, plot.area, sharing.lend_more(village, id, year, to, min(lack, plot.area)))
        )
      }

      continue
    }

    kept = sharing.kept_of(village, plot, year)
    lent = min(lack, min(kept, spare[plot.owner]))
    if lent > 0 {
      found.push(
        (
          :spare_crop,
          if lent == lack { kept } else { lent },
          sharing.lend_more(village, id, year, to, lent),
        )
      )
    }

    // An owner may take a loan back, but it's passed on only if its borrower needs none of it.
    for it in loans.parts_of(plot, year) {
      if is_own {
        found.push(
          (:own_plot, it.area, Change { ..sowing, season: loans.with_part(plot, year, it.to, 0) })
        )
      } else if harvests[it.to] - it.area >= village.household(it.to).share {
        found.push(
          (:spare_crop, it.area, Change { ..sowing, season: passed(plot, year, it, to, lack) })
        )
      }
    }
  }

  found.sorted_by(((source, area, _)) => (Int(source), Fit(area, lack))).map(it => it.2)
}

// Moves as much of a loan as this household lacks over to it.
fn passed(take plot: Plot, year: Year, loan: Part, to: HouseholdId, lack: Int) -> Season {
  area = min(lack, loan.area)
  plot.seasons[year] = loans.with_part(plot, year, loan.to, loan.area - area)
  loans.with_part(plot, year, to, loans.portion(plot, year, to) + area)
}

// Plots that are away from the crops come first, then those with cover to eat, then large ones.
fn pastures(village: Village, year: Year) -> List<Change> {
  var ranked = List<(Int, Bool, Int, PlotId)>()
  for id in village.plots_in(year, :resting) {
    crops_beside = village.neighbors(id).count(other => village.use_of(other, year) == :sown)
    plot = village.plot(id)
    ranked.push((crops_beside, wind.is_bare(plot.seasons, year, village.rules), -plot.area, id))
  }

  ranked.sorted_by(it => (it.0, it.1, it.2)).map(it => Change { plot: it.3, year, season: :grazed })
}
