// The loans that she had planned before a draft began. One may go when its plot is rested or grazed
// for the land's sake, but it's never reduced while the plot is sown.
import ../rules/loans
import ../rules/village { Village }

// Wherever a plot is still sown, each household borrows at least as much of it as she planned.
pub spec fn are_kept(original: Village, drafted: Village) -> Bool {
  every id, was in original.plots {
    drafted.plots.get(id) is some(plot) and every year in original.start..original.end {
      plot.seasons[year].use() != :sown or every borrower, _ in original.households {
        borrower == was.owner
          or loans.portion_of(plot, year, borrower) >= loans.portion_of(was, year, borrower)
      }
    }
  }
}
