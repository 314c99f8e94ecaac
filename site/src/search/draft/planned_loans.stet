// The loans that the secretary had planned before a draft began. One may go when its plot is rested
// or grazed for the land's sake, but it's never reduced while the plot is sown.
//
// `WorkingPlan` keeps that rule, whatever the stages ask of it. The questions after `check` only
// tell them which changes to pass over, since those would be at odds with a planned loan.
import ../../rules/exchange { Change }
import ../../rules/land { PlotId, Year }
import ../../rules/loans
import ../../rules/review { Concern }
import ../../rules/shares
import ../../rules/village { Village }
import ../own_land
import ../scratch

// Wherever a plot is still sown, each household borrows at least as much of it as she planned.
pub spec fn are_kept(original: Village, drafted: Village) -> Bool {
  every id, was in original.plots {
    drafted.plots.get(id) is some(plot) and every year in original.start..original.end {
      plot.seasons[year].use() != :sown or every borrower, _ in original.households {
        borrower == was.owner
          or loans.portion_of(plot, year, borrower) >= loans.portion_of(was, year, borrower)
      }
    }
  }
}

pub fn check(original: Village, drafted: Village) -> Bool {
  require drafted.end == original.end
  claim result == are_kept(original, drafted)

  for id, was in original.plots {
    plot = drafted.plots.get(id) else return false
    for year in original.start..original.end {
      if plot.seasons[year].use() != :sown or not was.seasons[year].is_loan() { continue }
      for borrower, _ in original.households {
        if borrower == was.owner { continue }
        if loans.portion(plot, year, borrower) < loans.portion(was, year, borrower) { return false }
      }
    }
  }

  true
}

// Whether the change sows a crop that was lent. The planned loan would come with it, so the crop
// wouldn't go where the change means it to.
pub fn would_return(original: Village, change: Change) -> Bool {
  change.season.use() == :sown and original.plot(change.plot).seasons[change.year].is_loan()
}

// Whether an exchange for this concern takes from a loan that still stands in `uses`. It may end
// one by resting or grazing the plot, unless that's to feed a household.
pub fn are_taken_by(uses: Village, shared: Village, concern: Concern, changes: [Change]) -> Bool {
  after = scratch.after(shared, changes)
  changes.any(change => {
    if change.season.use() != :sown and concern is not :short(_) { return false }
    loans.parts_of(uses.plot(change.plot), change.year).any(it => {
      loans.portion(after.plot(change.plot), change.year, it.to) < it.area
    })
  })
}

// Whether all of this crop was lent, so that sowing it would give its owner nothing.
pub fn take_all(original: Village, id: PlotId, year: Year) -> Bool {
  loans.total(loans.parts_of(original.plot(id), year)) == original.plot(id).area
}

// How many have been ended on a plot that its owner is short enough to sow again. That would only
// bring the loan back, so the land gains nothing by them.
pub fn ended_in_vain(original: Village, uses: Village) -> Int {
  var count = 0
  for id, plot in uses.plots {
    for year in uses.start..uses.end {
      if original.plot(id).seasons[year].is_loan()
          and own_land.can_sow(plot.seasons, year, uses.rules)
          and shares.harvest(uses, plot.owner, year) < uses.household(plot.owner).share {
        count += 1
      }
    }
  }

  count
}
