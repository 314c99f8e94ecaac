// The crops that a draft sows for lending, which their owners don't need. Throughout, `uses` is the
// draft without any loans of its own, and `shared` is the draft with them.
import ../../rules/account
import ../../rules/exchange { Change }
import ../../rules/land { Year }
import ../../rules/shares { Shortfall }
import ../../rules/village { Village }
import ../fit { Fit }
import ../lenders
import ../own_land
import ../sharing
import ../spare_land
import ../trial { Trial }
import ./planned_loans

// A loan of the next plot to sow in a year whose crops are too little. It's weighed against the
// concerns that it raises, unless some household has no harvest. The trial is left as it was.
pub fn next(original: Village, uses: Village, edit shared: Trial, year: Year) -> Change? {
  require shared.village.is_planned(year)
  claim identical(shared.village, old shared.village)

  line = shared.shortfalls_in(year)
  neediest = try line.min_by(short => (short.harvest > 0, -short.lack()))
  (lacking, burden_now) = (line.sum(Shortfall.lack), shared.burden())
  (harvests, outlook) = (sharing.harvests_in(uses, year), spare_land.outlook(uses))
  for owner in sharing.lenders_in_order(account.before(shared.village, year)) {
    if harvests[owner] < uses.household(owner).share { continue }
    var ranked = List<((Bool, Int, Int), Change)>()
    for id, plot in uses.plots {
      if plot.owner != owner or not own_land.can_sow(plot.seasons, year, uses.rules) { continue }
      if planned_loans.would_return(original, Change { plot: id, year, season: :sown }) { continue }
      loan = sharing.lend_more(uses, id, year, neediest.household, min(neediest.lack(), plot.area))
      burden = shared.burden_with(loan)
      if neediest.harvest > 0 and burden >= burden_now { continue }
      fit = Fit(plot.area, lacking)
      ranked.push(((fit.is_too_small, burden, fit.gap), loan))
    }

    for (_, loan) in ranked.sorted_by(it => it.0) {
      sowing = Change { ..loan, season: :sown }
      if not lenders.lose_by(uses, [loan]) and not outlook.is_spoiled_by(uses, [sowing]) {
        return loan
      }
    }
  }

  none
}

// Ways to do without one of them. A crop is moved to a later year in which its owner is short, or
// else dropped if its year's other crops are enough. The owner that lends last is let off first.
pub fn to_give_up(original: Village, uses: Village, shared: Village) -> List<List<Change>> {
  var found = List<List<Change>>()
  for year in uses.start..uses.end {
    harvests = sharing.harvests_in(uses, year)
    unlent = sharing.spare_in(shared, year, sharing.harvests_in(shared, year)).values().sum()
    for owner in sharing.lenders_in_order(account.before(shared, year)).reversed() {
      for id, plot in uses.plots {
        if plot.owner != owner or plot.seasons[year] != :sown { continue }
        planned = original.plot(id).seasons[year]
        if planned.use() == :sown or harvests[owner] - plot.area < uses.household(owner).share {
          continue
        }

        resting = Change { plot: id, year, season: :resting }
        if lenders.year_missed(uses, plot, year) is some(later) {
          found.push([resting, Change { plot: id, year: later, season: :sown }])
        } else if plot.area <= unlent {
          found.push([Change { ..resting, season: planned }])
          if planned != :resting { found.push([resting]) }
        }
      }
    }
  }

  found
}
