// Drafts a whole plan. The search only chooses the plots' uses, and after each choice the loans are
// worked out afresh, by sharing what's sown.
import ../rules/exchange { Change }
import ../rules/land { Year }
import ../rules/loans
import ../rules/review { Concern, Review, Subject }
import ../rules/shares { Shortfall }
import ../rules/village { Village }
import ./chains
import ./draft/differences
import ./draft/extra_crops
import ./draft/score { Score }
import ./own_land
import ./draft/planned_loans
import ./draft/rotation
import ./scratch
import ./sharing { ExtraCrops }
import ./trial { Trial }

type Stage =
  | own_land
  // This comes just once, while the plots that could take another's place haven't been lent.
  | bare_stretches
  // The years take turns, so that none gets a second plot before all have had one.
  | lending(waiting: List<Year>)
  | other_concerns

pub type Draft {
  pub readonly original: Village,
  // The draft without any loans of its own.
  uses: Trial,
  // The draft with them. It's behind `uses` until the households' own plots are all sown.
  trial: Trial,
  extra: ExtraCrops = Set(),
  stage: Stage = :own_land,
  // The concerns for which this stage has found nothing.
  skipped: Set<(Year, Subject)> = Set(),
  has_improved: Bool = false,
  has_begun_lending: Bool = false,
}
  // However many exchanges it has strung together, it keeps the rules that a single one has to.
  claim exchange.is_fair_step(@original, @trial.village)
  claim planned_loans.are_kept(@original, @trial.village)

pub fn Draft.new(village: Village) -> Draft {
  claim identical(result.original, village)

  Draft { original: village, uses: Trial(village), trial: Trial(village) }
}

// Takes one step, so that the page can draw between them. A stage that finds anything is followed
// by the first again, and this returns false once they have all found nothing. That always comes,
// since each step mends an early sowing or lowers the score, and none sows too soon.
pub fn Draft.advance(edit self) -> Bool {
  claim identical(@original, old @original)

  // A finished draft leaves nobody short while another household could spare some of its crop.
  claim result
    or every year in @original.start..@original.end { shares.is_shared_out(@trial.village, year) }

  goes_on = match @stage {
    :own_land => @work_on_own_land()
    :lending(waiting) => @work_on_lending(copy waiting)
    :bare_stretches | :other_concerns => @work_on_other_concerns()
  }

  if goes_on { return true }
  @skipped = Set()
  if @stage is :bare_stretches { @has_begun_lending = true }

  if replace(edit @has_improved, false) {
    @stage = :own_land
    return true
  }

  if @stage is :own_land { @trial = with_loans(@original, @uses.village, @extra) }

  @stage = match @stage {
    :own_land if not @has_begun_lending => :bare_stretches
    :own_land | :bare_stretches => :lending(@trial.reviews.map(it => it.year))
    :lending(_) => :other_concerns
    :other_concerns => {
      for year in @original.start..@original.end {
        if not shares.is_shared_out(@trial.village, year) {
          panic("every spare crop has been shared")
        }
      }

      return false
    }
  }

  true
}

// Mends early sowings and sows the households' own plots, so that each has what its land can give
// in every year before the rest is lent or grazed.
fn Draft.work_on_own_land(edit self) -> Bool {
  claim identical(@original, old @original)

  (year, concern) = @next_concern(@uses) else return false
  best: List<Change>? = match concern {
    :too_soon(_) => chains.find(@uses, year, concern)
      .map(chain => chain.changes)
      .first_where(changes => {
        not changes.any(change => planned_loans.restored(@original, change).season.is_loan())
          and @allows(@uses, concern, changes)
          and not rotation.is_spoiled_by(@original, @uses.village, changes)
      })
    :short(short) => sowing_in_rotation(@original, edit @uses, year, short)
    else => none
  }

  if best is some(changes) {
    @uses.make_all(changes)
    @has_improved = true
  } else {
    @skipped.add((year, concern.subject()))
  }

  true
}

// The best of its own plots to sow, of those that leave it a harvest in every year if it can have
// one.
fn sowing_in_rotation(
  original: Village,
  edit uses: Trial,
  year: Year,
  short: Shortfall,
) -> List<Change>? {
  for plain in own_land.best_sowings(edit uses, year, short) {
    sowing = planned_loans.restored(original, plain)
    if not own_land.can_afford(uses.village, short, sowing) { continue }
    if not rotation.is_spoiled_by(original, uses.village, [sowing]) { return [sowing] }
  }

  if short.harvest > 0 { return none }
  rotation.sowing_for_grazing(original, uses.village, short.household, year)
}

// Sows one more plot for a year whose crops are too little. Once no year is waiting, it gives up
// any crop that the later ones have made needless.
fn Draft.work_on_lending(edit self, take waiting: List<Year>) -> Bool {
  claim identical(@original, old @original)

  if waiting.is_empty() {
    return extra_crops.to_give_up(@original, @uses.village, @trial.village)
      .any(changes => @attempt(changes))
  }

  year = waiting.remove(0)
  if extra_crops.next(@original, @uses.village, edit @trial, year) is some(loan)
      and @attempt([loan]) {
    waiting.push(year)
  }

  @stage = :lending(waiting)
  true
}

fn Draft.work_on_other_concerns(edit self) -> Bool {
  claim identical(@original, old @original)

  (year, concern) = @next_concern(@trial) else return false
  for chain in chains.find(@trial, year, concern) {
    if @allows(@trial, concern, chain.changes) and @attempt(chain.changes) { return true }
  }

  @skipped.add((year, concern.subject()))
  true
}

fn Draft.next_concern(self, plan: Trial) -> (Year, Concern)? {
  for it in plan.reviews {
    for concern in it.concerns {
      if @stage is :bare_stretches and concern is not :exposed(_) { continue }
      if not @skipped.has((it.year, concern.subject())) { return (it.year, concern) }
    }
  }

  none
}

// A loan that she planned may go when its plot is rested for the land's sake, but it's never
// reduced to feed another household.
fn Draft.allows(self, plan: Trial, concern: Concern, changes: [Change]) -> Bool {
  if not exchange.is_safe(plan.village, changes) { return false }
  after = scratch.after(plan.village, changes)
  changes.all(change => {
    if change.season.use() != :sown and concern is not :short(_) { return true }
    loans.parts_of(@uses.village.plot(change.plot), change.year).all(it => {
      loans.portion(after.plot(change.plot), change.year, it.to) >= it.area
    })
  })
}

// Gives the plots the uses that these changes would, if that lowers the score. They're checked
// without their loans, so no household has to borrow in place of its own harvest.
fn Draft.attempt(edit self, changes: [Change]) -> Bool {
  claim identical(@original, old @original)

  var new_uses = List<Change>(), extra = copy @extra
  for change in changes {
    use = change.season.use()
    crop = (change.plot, change.year)
    if use == @uses.village.use_of(change.plot, change.year) { continue }
    new_uses.push(planned_loans.restored(@original, Change { ..change, season: use.season() }))

    // A crop of hers that comes back is sown anyway, since the draft lists no change to it.
    is_extra = change.season.is_loan() and @original.use_of(change.plot, change.year) != :sown
    if is_extra { extra.add(crop) } else { _ = extra.swap_remove(crop) }
  }

  if new_uses.is_empty() or not exchange.is_safe(@uses.village, new_uses) { return false }
  var uses = copy @uses
  uses.make_all(new_uses)
  shared = with_loans(@original, uses.village, extra)
  if Score(@original, uses, shared) >= Score(@original, @uses, @trial) { return false }
  @uses = uses
  @trial = shared
  @extra = extra
  @has_improved = true
  true
}

// Shares out every year's crops, and checks the whole against the plan that the draft began with.
fn with_loans(original: Village, uses: Village, extra: ExtraCrops) -> Trial {
  claim exchange.is_fair_step(original, result.village)
  claim planned_loans.are_kept(original, result.village)

  changes = differences.between(original, sharing.shared_out(uses, extra))
  if not exchange.is_safe(original, changes) {
    panic("safe uses and spare crops make a safe draft")
  }

  after = scratch.after(original, changes)
  if not planned_loans.check(original, after) {
    panic("a plot that's sown again gets its loan back")
  }

  proof exchange.safe_changes_are_fair(original, changes, after)
  Trial(after)
}

// The search's own count, to show while it works.
pub fn Draft.concerns_left(self) -> Int {
  min(@uses.reviews.sum(it => it.concerns.size), @trial.reviews.sum(it => it.concerns.size))
}

// What's still to settle. It's reviewed afresh, since the search's running reviews aren't proved.
pub fn Draft.reviews(self) -> List<Review> {
  claim result.size == @original.end - @original.start
  claim every offset, it in result {
    it.year == @original.start + offset and it.concerns == review.concerns(@trial.village, it.year)
  }

  review.review_plan(@trial.village)
}

// How the draft differs from the plan that it began with, a year at a time.
pub fn Draft.changes(self) -> List<Change> {
  claim exchange.leads_to(@original, result, @trial.village)
  claim exchange.outcome(@original, result) == @trial.village
  claim exchange.is_safe(@original, result)
  claim exchange.outcome(@original, result) is some(after)
    and exchange.lends_only_spare_land(@original, after)
    and exchange.lends_only_what_is_lacked(@original, after)

  // Each one listed is a real change, so none is undone by another.
  claim every change in result { differences.is_new(@original, @trial.village, change) }

  found = differences.between(@original, @trial.village)
  proof differences.lead_safely(@original, found, @trial.village)
  found
}
