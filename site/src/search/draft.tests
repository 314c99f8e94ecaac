// What holds of a draft as a whole. The tests of each subject are in draft/, with their helpers.
import ../example
import ../rules/helpers { Few, Sketch, could_sow_own_plot, village_from }
import ../rules/land { Rules }
import ../rules/loans
import ../rules/rest
import ./draft/drafts { drafted, own_harvest, remaining }
import ./draft/villages { emptied, with_a_borrower }
import ./sharing

test "an empty plan is filled until every household has its share in every year" {
  village = emptied(example.village(2030))

  // One bare stretch comes from the harvest before the plan, which nothing can change.
  expect remaining(drafted(village)).map(concern => concern is :exposed(_)) == [true]
}

test "a draft's changes lead to that draft, and it leaves nothing sown too soon" (sketch: Sketch) {
  village = village_from(sketch)
  draft = drafted(village)
  expect exchange.outcome(village, draft.changes()) == draft.plan.shared.village
  expect draft.plan.shared.reviews == draft.reviews()
  expect not remaining(draft).any(concern => concern is :too_soon(_))
}

test "a draft lends all that's needed and can be spared, and never in place of own land" (
  sketch: Sketch,
  share: Few,
  is_new: Bool,
) {
  village = with_a_borrower(sketch, share, is_new)
  draft = drafted(village)
  planned = draft.plan.shared.village
  expect not differences.between(village, draft.plan.uses.village)
    .any(change => change.season.is_loan())
  for year in village.start..village.end {
    var lacking = 0, spare = 0, lack_left = 0
    for id, household in village.households {
      (own, all) = (own_harvest(draft, id, year), shares.harvest(planned, id, year))
      expect own >= min(household.share, shares.harvest(village, id, year))
      expect min(own, household.share) <= all <= max(own, household.share)
      if own == 0 {
        expect not could_sow_own_plot(draft.plan.uses.village, id, year)
      }

      lacking += max(0, household.share - own)
      lack_left += max(0, household.share - all)
      kept = draft.plan.uses.village.plots.values()
        .sum(plot => if plot.owner == id { sharing.kept_of(planned, plot, year) } else { 0 })
      spare += (own - household.share).clamp(0, kept)
    }

    expect lack_left == max(0, lacking - spare)
  }
}

test "where the land raises no concern, a draft sows nothing needless and keeps her loans" (
  sketch: Sketch,
  share: Few,
  is_new: Bool,
) {
  var village = with_a_borrower(sketch, share, is_new)
  village.set_rules(Rules { ..village.rules, largest_bare_stretch: 10_000, least_pasture: 0 })
  for id in village.plots.keys() {
    village.set_neighbors(id, [])
    for year in village.start..village.end {
      if rest.is_too_soon(village.plot(id).seasons, year, village.rules) {
        village.set_season(id, year, :resting)
      }
    }
  }

  draft = drafted(village)
  planned = draft.plan.shared.village
  for year in village.start..village.end {
    unlent = sharing.spare_in(planned, year, sharing.harvests_in(planned, year)).values().sum()
    for id, plot in village.plots {
      for it in loans.parts_of(plot, year) {
        expect loans.portion(planned.plot(id), year, it.to) >= it.area
      }

      if plot.seasons[year].use() == :sown or planned.use_of(id, year) != :sown { continue }
      without = own_harvest(draft, plot.owner, year) - plot.area
      expect without < village.household(plot.owner).share or unlent < plot.area
    }
  }

  expect drafted(planned).changes() == []
}
