// Helpers that make a whole draft, and read it.
import ../../rules/land { HouseholdId, Year }
import ../../rules/review { Concern }
import ../../rules/shares
import ../../rules/village { Village }
import ../draft { Draft }

pub fn drafted(village: Village) -> Draft {
  var draft = Draft(village)
  while draft.advance() {}

  draft
}

pub fn remaining(draft: Draft) -> List<Concern> { draft.reviews().flat_map(it => it.concerns) }

// What a household harvests without the loans that the draft has added.
pub fn own_harvest(draft: Draft, household: HouseholdId, year: Year) -> Int {
  shares.harvest(draft.plan.uses.village, household, year)
}
