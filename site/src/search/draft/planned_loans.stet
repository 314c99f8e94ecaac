// The loans that she had planned before a draft began. One may go when its plot is rested or grazed
// for the land's sake, but it's never reduced while the plot is sown.
import ../../rules/exchange { Change }
import ../../rules/land { PlotId, Year }
import ../../rules/loans
import ../../rules/shares
import ../../rules/village { Village }
import ../own_land

// Wherever a plot is still sown, each household borrows at least as much of it as she planned.
pub spec fn are_kept(original: Village, drafted: Village) -> Bool {
  every id, was in original.plots {
    drafted.plots.get(id) is some(plot) and every year in original.start..original.end {
      plot.seasons[year].use() != :sown or every borrower, _ in original.households {
        borrower == was.owner
          or loans.portion_of(plot, year, borrower) >= loans.portion_of(was, year, borrower)
      }
    }
  }
}

pub fn check(original: Village, drafted: Village) -> Bool {
  require drafted.end == original.end
  claim result == are_kept(original, drafted)

  for id, was in original.plots {
    plot = drafted.plots.get(id) else return false
    for year in original.start..original.end {
      if plot.seasons[year].use() != :sown or not was.seasons[year].is_loan() { continue }
      for borrower, _ in original.households {
        if borrower == was.owner { continue }
        if loans.portion(plot, year, borrower) < loans.portion(was, year, borrower) { return false }
      }
    }
  }

  true
}

// A plot that's sown again, after a draft has rested it, gets back the loan that she had planned.
pub fn restored(original: Village, change: Change) -> Change {
  planned = original.plot(change.plot).seasons[change.year]
  if change.season.use() == :sown and planned.is_loan() {
    Change { ..change, season: planned }
  } else {
    change
  }
}

// Whether she has lent all of this crop, so that sowing it would give its owner nothing.
pub fn take_all(original: Village, id: PlotId, year: Year) -> Bool {
  loans.total(loans.parts_of(original.plot(id), year)) == original.plot(id).area
}

// How many have been ended on a plot that its owner is short enough to sow again. That would only
// bring the loan back, so the land gains nothing by them.
pub fn ended_in_vain(original: Village, uses: Village) -> Int {
  var count = 0
  for id, plot in uses.plots {
    for year in uses.start..uses.end {
      if original.plot(id).seasons[year].is_loan()
          and own_land.can_sow(plot.seasons, year, uses.rules)
          and shares.harvest(uses, plot.owner, year) < uses.household(plot.owner).share {
        count += 1
      }
    }
  }

  count
}
