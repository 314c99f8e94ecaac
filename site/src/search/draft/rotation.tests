// What a draft gives each household from its own land.
import ../../rules/helpers {
  Few, Sketch, add_household, add_plot, could_sow_own_plot, village_from,
}
import ../../rules/land { Rules }
import ./drafts { drafted, remaining }
import ./models { could_eat_every_year, could_sow_in_turn, years_with_no_harvest }
import ./villages { emptied, thinned, with_a_hidden_rotation }

test "no draft leaves a household without a harvest that its own plot could give" (sketch: Sketch) {
  planned = drafted(village_from(sketch)).plan.shared.village
  for id in planned.households.keys() {
    for year in planned.start..planned.end {
      expect shares.harvest(planned, id, year) > 0 or not could_sow_own_plot(planned, id, year)
    }
  }
}

test "a new village's draft gives each household what its own plots, sown in turn, could" (
  sketch: Sketch,
) {
  village = emptied(village_from(sketch))
  planned = drafted(village).plan.shared.village
  for id, household in village.households {
    own = village.plots.values().filter(plot => plot.owner == id)
    large = own.filter(plot => plot.area >= household.share)
    (could_eat, could_have_share) = (
      could_sow_in_turn(village, own, village.start),
      could_sow_in_turn(village, large, village.start),
    )
    for year in village.start..village.end {
      if could_eat { expect shares.harvest(planned, id, year) > 0 }
      if could_have_share { expect shares.harvest(planned, id, year) >= household.share }
    }
  }
}

test "small plots are sown together when there are enough of them for every year" {
  var village = Village("Test", 2030, 6)
  village.set_rules(Rules { rest_years: 1, least_pasture: 0 })
  owner = add_household(edit village, "Owner", 100)
  for was_just_sown in [false, false, true, true] {
    id = add_plot(edit village, owner, 50, "")
    if was_just_sown { village.set_last_sown(id, village.start - 1) }
  }

  expect remaining(drafted(village)).is_empty()
}

test "a draft gives a harvest every year to each household whose own plots could, around any crops" (
  sketch: Sketch,
  kept: [[Bool; 5]; 8],
) {
  village = thinned(sketch, kept)
  planned = drafted(village).plan.shared.village
  for id in village.households.keys() {
    if could_eat_every_year(village, id) { expect years_with_no_harvest(planned, id) == [] }
  }
}

// Its plots are just enough, or one more. Each has up to one crop planned, and one year of grazing.
test "a draft moves none of her crops to give a household with few plots a harvest every year" (
  picks: [(Few, Few?, Few?); 5],
  size: Few,
  grazing_is_rest: Bool,
) {
  var village = Village("Test", 2030, 8)
  rest_years = 1 + size % 3
  village.set_rules(Rules {
    rest_years,
    grazing_is_rest,
    largest_bare_stretch: 1000,
    least_pasture: 0,
  })

  owner = add_household(edit village, "Owner", 100)
  for (last_sown, sown, grazed) in picks[..rest_years + 1 + size / 6] {
    id = add_plot(edit village, owner, 100, "")
    if last_sown > 4 { village.set_last_sown(id, village.start + 4 - last_sown) }
    if grazed is some(offset) { village.set_season(id, village.start + offset, :grazed) }
    if sown is some(offset) {
      _ = exchange.agree(edit village, [
        Change { plot: id, year: village.start + offset, season: :sown },
      ]) catch _ {}
    }
  }

  if not could_eat_every_year(village, owner) { return }
  draft = drafted(village)
  expect remaining(draft) == []
  expect draft.changes().all(change => village.use_of(change.plot, change.year) != :sown)
}

test "a draft finds a rotation in the longest plan, whatever the rest, and moves no crop" (
  seed: u32,
) {
  set_time_limit(2m)
  village = with_a_hidden_rotation(seed)
  draft = drafted(village)
  expect remaining(draft) == []
  expect draft.changes().all(change => village.use_of(change.plot, change.year) != :sown)
}

test "a household that can't harvest every year gives up grazing only if that gains it a harvest" {
  (row, expected) = each(("Sgg", "S.S"), ("Sg..", "Sg.S"))
  var village = Village("Test", 2030, row.size)
  village.set_rules(Rules { rest_years: 1, grazing_is_rest: false, least_pasture: 0 })
  id = add_plot(edit village, add_household(edit village, "Owner", 100), 100, row)
  expect drafted(village).plan.shared.village.plot(id).seasons[village.start..]
    == helpers.seasons_of(expected)
}
