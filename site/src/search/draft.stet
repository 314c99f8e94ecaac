// Drafts a whole plan, a stage at a time. This file has the order of the stages, and what a
// finished draft promises. Their work is in draft/stages.stet.
import ../rules/exchange { Change }
import ../rules/review { Review }
import ../rules/shares
import ../rules/village { Village }
import ./draft/differences
import ./draft/stages { Pass, Stage }
import ./draft/working_plan { WorkingPlan }

// A stage that has improved the plan is followed by own land again. Bare stretches come just once,
// while the plots that could take another's place haven't been lent.
table next_stage(stage: Stage, has_improved: Bool) -> Stage? {
  :first_own_land              | true  => :first_own_land
  _                            | true  => :own_land
  :first_own_land              | false => :bare_stretches
  :bare_stretches or :own_land | false => :lending
  :lending                     | false => :other_concerns
  :other_concerns              | false => none
}

pub type Draft { pub readonly plan: WorkingPlan, pass: Pass }

pub fn Draft.new(village: Village) -> Draft {
  claim identical(result.plan.original, village)

  Draft { plan: WorkingPlan(village), pass: Pass(:first_own_land, village) }
}

// Takes one step, so that the page can draw between them, and returns false once no stage finds
// anything. That always comes, since each step mends an early sowing or lowers the score, and none
// sows too soon.
pub fn Draft.advance(edit self) -> Bool {
  claim identical(@plan.original, old @plan.original)

  // A finished draft leaves nobody short while another household could spare some of its crop.
  claim result or every year in @plan.original.start..@plan.original.end {
    shares.is_shared_out(@plan.shared.village, year)
  }

  if @pass.step(edit @plan) { return true }
  if next_stage(@pass.stage, @pass.has_improved) is some(stage) {
    @pass = Pass(stage, @plan.original)
    return true
  }

  for year in @plan.original.start..@plan.original.end {
    if not shares.is_shared_out(@plan.shared.village, year) {
      panic("every spare crop has been shared")
    }
  }

  false
}

// The search's own count, to show while it works.
pub fn Draft.concerns_left(self) -> Int {
  min(
    @plan.uses.reviews.sum(it => it.concerns.size),
    @plan.shared.reviews.sum(it => it.concerns.size),
  )
}

// What's still to settle. It's reviewed afresh, since the search's running reviews aren't proved.
pub fn Draft.reviews(self) -> List<Review> {
  claim result.size == @plan.original.end - @plan.original.start
  claim every offset, it in result {
    it.year == @plan.original.start + offset
      and it.concerns == review.concerns(@plan.shared.village, it.year)
  }

  review.review_plan(@plan.shared.village)
}

// How the draft differs from the plan that it began with, a year at a time.
pub fn Draft.changes(self) -> List<Change> {
  claim exchange.leads_to(@plan.original, result, @plan.shared.village)
  claim exchange.outcome(@plan.original, result) == @plan.shared.village
  claim exchange.is_safe(@plan.original, result)
  claim exchange.outcome(@plan.original, result) is some(after)
    and exchange.lends_only_spare_land(@plan.original, after)
    and exchange.lends_only_what_is_lacked(@plan.original, after)

  // Each one listed is a real change, so none is undone by another.
  claim every change in result {
    differences.is_new(@plan.original, @plan.shared.village, change)
  }

  found = differences.between(@plan.original, @plan.shared.village)
  proof differences.lead_safely(@plan.original, found, @plan.shared.village)
  found
}
