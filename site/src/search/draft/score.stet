// How a draft decides whether one plan is better than another.
import ../../rules/shares { Shortfall }
import ../../rules/village { Village }
import ../trial { Trial }
import ./planned_loans

// Lower is better. A field counts only if all of those above it are equal.
pub data Score is Ordered {
  lack_without_loans: Int,
  loans_ended_in_vain: Int,
  lack_with_loans: Int,
  weight_of_other_concerns: Int,
  area_sown: Int,
}

// `uses` is the draft without any loans of its own, and `shared` is the draft with them.
pub fn Score.new(original: Village, uses: Trial, shared: Trial) -> Score {
  others = shared.reviews.flat_map(it => it.concerns).filter(concern => concern is not :short(_))
  Score {
    lack_without_loans: lack_in(uses),
    loans_ended_in_vain: planned_loans.ended_in_vain(original, uses.village),
    lack_with_loans: lack_in(shared),
    weight_of_other_concerns: others.sum(concern => shared.weight(concern)),
    area_sown: uses.reviews.sum(it => uses.village.area_in(it.year, :sown)),
  }
}

fn lack_in(plan: Trial) -> Int {
  plan.reviews.sum(it => plan.shortfalls_in(it.year).sum(Shortfall.lack))
}
