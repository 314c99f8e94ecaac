import ../example
import ../rules/helpers { Sketch, village_from }

fn drafted(village: Village) -> Draft {
  var draft = Draft(village)
  while draft.advance() {}

  draft
}

fn remaining(draft: Draft) -> List<Concern> { draft.trial.reviews.flat_map(it => it.concerns) }

test "an empty plan is filled until every household has its share in every year" {
  var village = example.village(2030)
  for id in village.plots.keys() {
    for year in village.start..village.end { village.set_season(id, year, :resting) }
  }

  // One bare stretch comes from the harvest before the plan, which nothing can change.
  expect remaining(drafted(village)).map(concern => concern is :exposed(_)) == [true]
}

test "a draft's changes lead to that draft, and it leaves nothing sown too soon" (sketch: Sketch) {
  village = village_from(sketch)
  draft = drafted(village)
  expect exchange.outcome(village, draft.changes()) == draft.trial.village
  expect not remaining(draft).any(concern => concern is :too_soon(_))
}
