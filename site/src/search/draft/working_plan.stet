// The plan that a draft is working on. The stages choose only the plots' uses. Its loans follow
// from those: a plot that's sown has any loan that was planned for it, and what's spare is then
// shared.
import ../../rules/exchange { Change }
import ../../rules/land { Year }
import ../../rules/shares { Shortfall }
import ../../rules/village { Village }
import ../own_land
import ../scratch
import ../sharing { ExtraCrops }
import ../trial { Trial }
import ./differences
import ./extra_crops
import ./planned_loans
import ./score { Score }

pub type WorkingPlan {
  pub readonly original: Village,
  // The draft without any loans of its own.
  pub readonly uses: Trial,
  // The draft with them. It's behind `uses` from `set_uses` until `share_out`.
  pub readonly shared: Trial,
  extra: ExtraCrops = Set(),
}
  // However many exchanges it has strung together, it keeps the rules that a single one has to.
  claim exchange.is_fair_step(@original, @shared.village)
  claim planned_loans.are_kept(@original, @shared.village)

pub fn WorkingPlan.new(village: Village) -> WorkingPlan {
  claim identical(result.original, village)

  WorkingPlan { original: village, uses: Trial(village), shared: Trial(village) }
}

// What some changes mean for `uses`. Only this file can change that, so no stage can lose a planned
// loan by sowing its plot again.
fn WorkingPlan.as_uses(self, changes: [Change]) -> List<Change> {
  changes.map(change => {
    planned = @original.plot(change.plot).seasons[change.year]
    use = change.season.use()
    Change { ..change, season: if use == planned.use() { planned } else { use.season() } }
  })
}

// The village that `set_uses` would leave in `uses`.
pub fn WorkingPlan.uses_after(self, changes: [Change]) -> Village {
  scratch.after(@uses.village, @as_uses(changes))
}

// Gives the plots the uses that these changes would, and leaves the sharing for later.
pub fn WorkingPlan.set_uses(edit self, changes: [Change]) {
  claim identical(@original, old @original)

  @uses.make_all(@as_uses(changes))
}

pub fn WorkingPlan.share_out(edit self) {
  claim identical(@original, old @original)

  @shared = with_loans(@original, @uses.village, @extra)
}

// Sets the uses and shares out the crops, if that lowers the score. The changes are checked without
// their loans, so no household has to borrow in place of its own harvest.
pub fn WorkingPlan.attempt(edit self, changes: [Change]) -> Bool {
  claim identical(@original, old @original)

  real = changes.filter(it => it.season.use() != @uses.village.use_of(it.plot, it.year))
  new_uses = @as_uses(real)
  if new_uses.is_empty() or not exchange.is_safe(@uses.village, new_uses) { return false }
  var uses = copy @uses
  uses.make_all(new_uses)
  extra = @extra_after(real)
  shared = with_loans(@original, uses.village, extra)
  if Score(@original, uses, shared) >= Score(@original, @uses, @shared) { return false }
  @uses = uses
  @shared = shared
  @extra = extra
  true
}

fn WorkingPlan.extra_after(self, changes: [Change]) -> ExtraCrops {
  var extra = copy @extra
  for change in changes {
    // A planned crop that comes back is sown anyway, since the draft lists no change to it.
    is_extra = change.season.is_loan() and @original.use_of(change.plot, change.year) != :sown
    crop = (change.plot, change.year)
    if is_extra { extra.add(crop) } else { _ = extra.swap_remove(crop) }
  }

  extra
}

// Shares out every year's crops, and checks the whole against the plan that the draft began with.
fn with_loans(original: Village, uses: Village, extra: ExtraCrops) -> Trial {
  claim exchange.is_fair_step(original, result.village)
  claim planned_loans.are_kept(original, result.village)

  changes = differences.between(original, sharing.shared_out(uses, extra))
  if not exchange.is_safe(original, changes) {
    panic("safe uses and spare crops make a safe draft")
  }

  after = scratch.after(original, changes)
  if not planned_loans.check(original, after) {
    panic("a plot that's sown again gets its loan back")
  }

  proof exchange.safe_changes_are_fair(original, changes, after)
  Trial(after)
}

// These two try changes on the plan in order to rank them, and leave it as it was.

pub fn WorkingPlan.best_sowings(edit self, year: Year, short: Shortfall) -> List<Change> {
  claim identical(@original, old @original)

  own_land.best_sowings(edit @uses, year, short)
}

pub fn WorkingPlan.next_extra_crop(edit self, year: Year) -> Change? {
  claim identical(@original, old @original)

  extra_crops.next(@original, @uses.village, edit @shared, year)
}
