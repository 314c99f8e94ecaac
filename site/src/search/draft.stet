// Drafts a whole plan. The search only chooses the plots' uses, and after each choice the loans are
// worked out afresh, by sharing what's sown.
import ../rules/exchange { Change }
import ../rules/land { Year }
import ../rules/review { Concern, Review, Subject }
import ../rules/shares { Shortfall }
import ../rules/village { Village }
import ./chains
import ./draft/differences
import ./draft/extra_crops
import ./draft/planned_loans
import ./draft/rotation
import ./draft/working_plan { WorkingPlan }
import ./own_land
import ./trial { Trial }

type Stage =
  | own_land
  // This comes just once, while the plots that could take another's place haven't been lent.
  | bare_stretches
  // The years take turns, so that none gets a second plot before all have had one.
  | lending(waiting: List<Year>)
  | other_concerns

pub type Draft {
  pub readonly plan: WorkingPlan,
  stage: Stage = :own_land,
  // The concerns for which this stage has found nothing.
  skipped: Set<(Year, Subject)> = Set(),
  has_improved: Bool = false,
  has_begun_lending: Bool = false,
}

pub fn Draft.new(village: Village) -> Draft {
  claim identical(result.plan.original, village)

  Draft { plan: WorkingPlan(village) }
}

// Takes one step, so that the page can draw between them. A stage that finds anything is followed
// by the first again, and this returns false once they have all found nothing. That always comes,
// since each step mends an early sowing or lowers the score, and none sows too soon.
pub fn Draft.advance(edit self) -> Bool {
  claim identical(@plan.original, old @plan.original)

  // A finished draft leaves nobody short while another household could spare some of its crop.
  claim result or every year in @plan.original.start..@plan.original.end {
    shares.is_shared_out(@plan.shared.village, year)
  }

  goes_on = match @stage {
    :own_land => @work_on_own_land()
    :lending(waiting) => @work_on_lending(copy waiting)
    :bare_stretches | :other_concerns => @work_on_other_concerns()
  }

  if goes_on { return true }
  @skipped = Set()
  if @stage is :bare_stretches { @has_begun_lending = true }

  if replace(edit @has_improved, false) {
    @stage = :own_land
    return true
  }

  if @stage is :own_land { @plan.share_out() }

  @stage = match @stage {
    :own_land if not @has_begun_lending => :bare_stretches
    :own_land | :bare_stretches => :lending(@plan.shared.reviews.map(it => it.year))
    :lending(_) => :other_concerns
    :other_concerns => {
      for year in @plan.original.start..@plan.original.end {
        if not shares.is_shared_out(@plan.shared.village, year) {
          panic("every spare crop has been shared")
        }
      }

      return false
    }
  }

  true
}

// Mends early sowings and sows the households' own plots, so that each has what its land can give
// in every year before the rest is lent or grazed.
fn Draft.work_on_own_land(edit self) -> Bool {
  claim identical(@plan.original, old @plan.original)

  (year, concern) = @next_concern(@plan.uses) else return false
  best: List<Change>? = match concern {
    :too_soon(_) => chains.find(@plan.uses, year, concern)
      .map(chain => chain.changes)
      .first_where(changes => {
        not changes.any(it => it.season.is_loan() or planned_loans.would_return(@plan.original, it))
          and exchange.is_safe(@plan.uses.village, changes)
          and not rotation.is_spoiled_by(@plan, changes)
      })
    :short(short) => sowing_in_rotation(edit @plan, year, short)
    else => none
  }

  if best is some(changes) {
    @plan.set_uses(changes)
    @has_improved = true
  } else {
    @skipped.add((year, concern.subject()))
  }

  true
}

// The best of its own plots to sow, of those that leave it a harvest in every year if it can have
// one.
fn sowing_in_rotation(edit plan: WorkingPlan, year: Year, short: Shortfall) -> List<Change>? {
  claim identical(plan.original, old plan.original)

  for sowing in plan.best_sowings(year, short) {
    if not own_land.can_afford(plan.uses.village, short, sowing) { continue }
    if not rotation.is_spoiled_by(plan, [sowing]) { return [sowing] }
  }

  if short.harvest > 0 { return none }
  rotation.sowing_for_grazing(plan, short.household, year)
}

// Sows one more plot for a year whose crops are too little. Once no year is waiting, it gives up
// any crop that the later ones have made needless.
fn Draft.work_on_lending(edit self, take waiting: List<Year>) -> Bool {
  claim identical(@plan.original, old @plan.original)

  if waiting.is_empty() {
    return extra_crops.to_give_up(@plan.original, @plan.uses.village, @plan.shared.village)
      .any(changes => @attempt(changes))
  }

  year = waiting.remove(0)
  if @plan.next_extra_crop(year) is some(loan) and @attempt([loan]) { waiting.push(year) }

  @stage = :lending(waiting)
  true
}

fn Draft.work_on_other_concerns(edit self) -> Bool {
  claim identical(@plan.original, old @plan.original)

  (year, concern) = @next_concern(@plan.shared) else return false
  for chain in chains.find(@plan.shared, year, concern) {
    if exchange.is_safe(@plan.shared.village, chain.changes)
        and not planned_loans.are_taken_by(
          @plan.uses.village, @plan.shared.village, concern, chain.changes,
        )
        and @attempt(chain.changes) {
      return true
    }
  }

  @skipped.add((year, concern.subject()))
  true
}

fn Draft.next_concern(self, trial: Trial) -> (Year, Concern)? {
  for it in trial.reviews {
    for concern in it.concerns {
      if @stage is :bare_stretches and concern is not :exposed(_) { continue }
      if not @skipped.has((it.year, concern.subject())) { return (it.year, concern) }
    }
  }

  none
}

fn Draft.attempt(edit self, changes: [Change]) -> Bool {
  claim identical(@plan.original, old @plan.original)

  is_better = @plan.attempt(changes)
  if is_better { @has_improved = true }
  is_better
}

// The search's own count, to show while it works.
pub fn Draft.concerns_left(self) -> Int {
  min(
    @plan.uses.reviews.sum(it => it.concerns.size),
    @plan.shared.reviews.sum(it => it.concerns.size),
  )
}

// What's still to settle. It's reviewed afresh, since the search's running reviews aren't proved.
pub fn Draft.reviews(self) -> List<Review> {
  claim result.size == @plan.original.end - @plan.original.start
  claim every offset, it in result {
    it.year == @plan.original.start + offset
      and it.concerns == review.concerns(@plan.shared.village, it.year)
  }

  review.review_plan(@plan.shared.village)
}

// How the draft differs from the plan that it began with, a year at a time.
pub fn Draft.changes(self) -> List<Change> {
  claim exchange.leads_to(@plan.original, result, @plan.shared.village)
  claim exchange.outcome(@plan.original, result) == @plan.shared.village
  claim exchange.is_safe(@plan.original, result)
  claim exchange.outcome(@plan.original, result) is some(after)
    and exchange.lends_only_spare_land(@plan.original, after)
    and exchange.lends_only_what_is_lacked(@plan.original, after)

  // Each one listed is a real change, so none is undone by another.
  claim every change in result {
    differences.is_new(@plan.original, @plan.shared.village, change)
  }

  found = differences.between(@plan.original, @plan.shared.village)
  proof differences.lead_safely(@plan.original, found, @plan.shared.village)
  found
}
