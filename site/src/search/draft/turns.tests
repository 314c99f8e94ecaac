// Which household a draft lends to first, when there's too little for all.
import ../../rules/helpers { Few, Sketch, add_household, add_plot, has_a_crop, years_without }
import ../../rules/land { HouseholdId, Rules, Year }
import ../../rules/shares
import ../../rules/village { Village }
import ./drafts { drafted }
import ./villages { emptied, with_landless }

test "a household's own crop before the plan counts as its last harvest" {
  var village = Village("Test", 2030, 1)
  village.set_rules(Rules { rest_years: 3, least_pasture: 0 })
  ids = ["Recent", "Earlier", "Owner"].map(name => add_household(edit village, name, 100))
  [recent, earlier, _] =
    ids.map(id => add_plot(edit village, id, 100, "")) else panic("there are three")
  _ = add_plot(edit village, ids[2], 3, "")

  // A crop that was sown too soon was still gathered.
  if each(false, true) { village.set_last_sown(recent, village.start - 3) }
  village.set_last_sown(recent, village.start - 1)
  village.set_last_sown(earlier, village.start - 2)
  planned = drafted(village).plan.shared.village
  expect ids.map(id => shares.harvest(planned, id, village.start)) == [1, 2, 100]
}

// Each year in which a landless household gets nothing, though the draft lends to one behind it in
// line, or more than 0.01 ha to any. A household for which she had planned a crop isn't in line.
fn turns_missed(village: Village) -> List<(Year, HouseholdId)> {
  planned = drafted(village).plan.shared.village
  landless =
    village.households.keys().filter(id => village.plots.all((_, plot) => plot.owner != id))
  var missed = List<(Year, HouseholdId)>()
  for year in village.start..village.end {
    queue = landless
      .filter(id => not has_a_crop(village, id, year))
      .sorted_by(id => -years_without(planned, id, year))
    for at, id in queue {
      if shares.harvest(planned, id, year) > 0 { continue }
      has_two = queue.any(other => shares.harvest(planned, other, year) > 1)
      if has_two or queue[at..].any(later => has_a_crop(planned, later, year)) {
        missed.push((year, id))
      }
    }
  }

  missed
}

test "no draft lends to a landless household while one that has waited longer gets nothing" (
  sketch: Sketch,
  owners: Few,
  closed: Few,
) {
  village = with_landless(sketch, owners, closed)
  expect turns_missed(village) == [] and turns_missed(emptied(village)) == []
}

test "turns are kept where a plot can be lent only once the owner's later crops have moved" {
  var village = Village("Test", 2030, 5)
  village.set_rules(Rules {
    rest_years: 1,
    grazing_is_rest: false,
    largest_bare_stretch: 0,
    least_pasture: 0,
  })

  ids = [25, 25, 25, 200, 200, 200].map(share => add_household(edit village, "Household", share))
  for _ in 0..6 { _ = add_plot(edit village, ids[0], 25, "") }

  _ = add_plot(edit village, ids[0], 50, ".gS")
  tired = add_plot(edit village, ids[0], 25, "..S")
  village.set_last_sown(tired, village.start - 1)
  plots = village.plots.keys()
  village.set_neighbors(plots[0], plots)
  expect turns_missed(village) == []
}
