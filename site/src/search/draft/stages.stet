// What each stage of a draft does. draft.stet says which follows which.
import ../../rules/exchange { Change }
import ../../rules/land { Year }
import ../../rules/review { Concern, Subject }
import ../../rules/shares { Shortfall }
import ../../rules/village { Village }
import ../chains
import ../own_land
import ../trial { Trial }
import ./extra_crops
import ./planned_loans
import ./rotation
import ./working_plan { WorkingPlan }

// The two stages of own land do the same work, and differ only in what follows them.
pub type Stage = first_own_land | bare_stretches | own_land | lending | other_concerns

// One run of a stage, which goes on until it has nothing left to try.
pub type Pass {
  pub readonly stage: Stage,
  pub readonly has_improved: Bool = false,
  // The concerns for which it has found nothing.
  skipped: Set<(Year, Subject)> = Set(),
  // The years take turns at lending, so that none gets a second plot before all have had one.
  waiting: List<Year>,
}

pub fn Pass.new(stage: Stage, village: Village) -> Pass {
  Pass { stage, waiting: List.filled_by(village.end - village.start, at => village.start + at) }
}

// Tries one thing, or returns false if there's nothing left.
pub fn Pass.step(edit self, edit plan: WorkingPlan) -> Bool {
  claim identical(plan.original, old plan.original)

  match @stage {
    :first_own_land | :own_land => @work_on_own_land(edit plan)
    :bare_stretches => @work_on(edit plan, concern => concern is :exposed(_))
    :lending => @work_on_lending(edit plan)
    :other_concerns => @work_on(edit plan, _ => true)
  }
}

// Mends early sowings and sows the households' own plots, so that each has what its land can give
// in every year before the rest is lent or grazed.
fn Pass.work_on_own_land(edit self, edit plan: WorkingPlan) -> Bool {
  claim identical(plan.original, old plan.original)

  (year, concern) = @next_concern(plan.uses, _ => true) else {
    // Sharing is slow, so it waits for a pass that finds nothing more to sow.
    if not @has_improved { plan.share_out() }
    return false
  }

  best: List<Change>? = match concern {
    :too_soon(_) => mending(plan, year, concern)
    :short(short) => sowing_in_rotation(edit plan, year, short)
    else => none
  }

  if best is some(changes) {
    plan.set_uses(changes)
    @has_improved = true
  } else {
    @skipped.add((year, concern.subject()))
  }

  true
}

// The best way to mend an early sowing, of those that lend nothing and spoil no rotation.
fn mending(plan: WorkingPlan, year: Year, concern: Concern) -> List<Change>? {
  chains.find(plan.uses, year, concern).map(chain => chain.changes).first_where(changes => {
    not changes.any(it => it.season.is_loan() or planned_loans.would_return(plan.original, it))
      and exchange.is_safe(plan.uses.village, changes)
      and not rotation.is_spoiled_by(plan, changes)
  })
}

// The best of its own plots to sow, of those that leave it a harvest in every year if it can have
// one.
fn sowing_in_rotation(edit plan: WorkingPlan, year: Year, short: Shortfall) -> List<Change>? {
  claim identical(plan.original, old plan.original)

  for sowing in plan.best_sowings(year, short) {
    if not own_land.can_afford(plan.uses.village, short, sowing) { continue }
    if not rotation.is_spoiled_by(plan, [sowing]) { return [sowing] }
  }

  if short.harvest > 0 { return none }
  rotation.sowing_for_grazing(plan, short.household, year)
}

// Sows one more plot for a year whose crops are too little. Once no year is waiting, it gives up
// any crop that the later ones have made needless.
fn Pass.work_on_lending(edit self, edit plan: WorkingPlan) -> Bool {
  claim identical(plan.original, old plan.original)

  if @waiting.is_empty() {
    ways = extra_crops.to_give_up(plan.original, plan.uses.village, plan.shared.village)
    return ways.any(changes => @attempt(edit plan, changes))
  }

  year = @waiting.remove(0)
  if plan.next_extra_crop(year) is some(loan) and @attempt(edit plan, [loan]) {
    @waiting.push(year)
  }

  true
}

// Tries the exchanges for the next concern of this kind, until one improves the plan.
fn Pass.work_on(edit self, edit plan: WorkingPlan, is_wanted: fn(Concern) -> Bool) -> Bool {
  claim identical(plan.original, old plan.original)

  (year, concern) = @next_concern(plan.shared, is_wanted) else return false
  for chain in chains.find(plan.shared, year, concern) {
    if not exchange.is_safe(plan.shared.village, chain.changes) { continue }
    if planned_loans.are_taken_by(plan.uses.village, plan.shared.village, concern, chain.changes) {
      continue
    }

    if @attempt(edit plan, chain.changes) { return true }
  }

  @skipped.add((year, concern.subject()))
  true
}

fn Pass.next_concern(self, trial: Trial, is_wanted: fn(Concern) -> Bool) -> (Year, Concern)? {
  for it in trial.reviews {
    for concern in it.concerns {
      if is_wanted(concern) and not @skipped.has((it.year, concern.subject())) {
        return (it.year, concern)
      }
    }
  }

  none
}

fn Pass.attempt(edit self, edit plan: WorkingPlan, changes: [Change]) -> Bool {
  claim identical(plan.original, old plan.original)

  is_better = plan.attempt(changes)
  if is_better { @has_improved = true }
  is_better
}
