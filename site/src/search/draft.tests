import ../example
import ../rules/account
import ../rules/helpers { Few, Sketch, add_household, add_plot, could_sow_own_plot, village_from }
import ../rules/land { HouseholdId, Plot, Rules, Year }
import ../rules/loans
import ../rules/rest
import ../rules/review { Concern }
import ./sharing

fn drafted(village: Village) -> Draft {
  var draft = Draft(village)
  while draft.advance() {}

  draft
}

fn remaining(draft: Draft) -> List<Concern> { draft.reviews().flat_map(it => it.concerns) }

fn emptied(take village: Village) -> Village {
  for id in village.plots.keys() {
    for year in village.start..village.end { village.set_season(id, year, :resting) }
  }

  village
}

test "an empty plan is filled until every household has its share in every year" {
  village = emptied(example.village(2030))

  // One bare stretch comes from the harvest before the plan, which nothing can change.
  expect remaining(drafted(village)).map(concern => concern is :exposed(_)) == [true]
}

test "a draft's changes lead to that draft, and it leaves nothing sown too soon" (sketch: Sketch) {
  village = village_from(sketch)
  draft = drafted(village)
  expect exchange.outcome(village, draft.changes()) == draft.plan.shared.village
  expect draft.plan.shared.reviews == draft.reviews()
  expect not remaining(draft).any(concern => concern is :too_soon(_))
}

// Tries every way of sowing one of these plots in each year from this one on.
fn could_sow_in_turn(village: Village, plots: [Plot], year: Year) -> Bool {
  if year == village.end { return true }
  for at, plot in plots {
    if rest.years_owed(plot.seasons, year, village.rules) > 0 { continue }
    var sown: List<Plot> = plots
    sown[at].seasons[year] = :sown
    if could_sow_in_turn(village, sown, year + 1) { return true }
  }

  false
}

test "a new village's draft gives each household what its own plots, sown in turn, could" (
  sketch: Sketch,
) {
  village = emptied(village_from(sketch))
  planned = drafted(village).plan.shared.village
  for id, household in village.households {
    own = village.plots.values().filter(plot => plot.owner == id)
    large = own.filter(plot => plot.area >= household.share)
    (could_eat, could_have_share) = (
      could_sow_in_turn(village, own, village.start),
      could_sow_in_turn(village, large, village.start),
    )
    for year in village.start..village.end {
      if could_eat { expect shares.harvest(planned, id, year) > 0 }
      if could_have_share { expect shares.harvest(planned, id, year) >= household.share }
    }
  }
}

// Tries every way of sowing one of these plots in each of these years. No new crop may be too soon,
// or leave a planned one with less than its rest.
fn could_sow_around_crops(village: Village, plots: [Plot], years: [Year]) -> Bool {
  year = years.first() else return true
  for at, plot in plots {
    if plot.seasons[year].use() == :sown { continue }
    var sown: List<Plot> = plots
    sown[at].seasons[year] = :sown
    next_crop = plot.seasons[year..].find_where(season => season.use() == :sown) else 0
    is_rested =
      [year, year + next_crop].all(it => not rest.is_too_soon(sown[at].seasons, it, village.rules))
    if is_rested and could_sow_around_crops(village, sown, years[1..]) { return true }
  }

  false
}

fn years_with_no_harvest(village: Village, household: HouseholdId) -> List<Year> {
  var years = List<Year>()
  for year in village.start..village.end {
    if shares.harvest(village, household, year) == 0 { years.push(year) }
  }

  years
}

// A household's harvest comes before pasture, so only the crops have to stay.
fn could_eat_every_year(village: Village, household: HouseholdId) -> Bool {
  var own = village.plots.values().filter(plot => plot.owner == household)
  for edit plot in own {
    for year in village.start..village.end {
      if plot.seasons[year] == :grazed { plot.seasons[year] = :resting }
    }
  }

  could_sow_around_crops(village, own, years_with_no_harvest(village, household))
}

// The sketch's village with about half of its plan rested, so that there's room between the crops.
fn thinned(sketch: Sketch, kept: [[Bool; 5]; 8]) -> Village {
  var village = village_from(sketch)
  for at, id in village.plots.keys() {
    for offset, is_kept in kept[at] {
      if not is_kept { village.set_season(id, village.start + offset, :resting) }
    }
  }

  village
}

test "a draft gives a harvest every year to each household whose own plots could, around any crops" (
  sketch: Sketch,
  kept: [[Bool; 5]; 8],
) {
  village = thinned(sketch, kept)
  planned = drafted(village).plan.shared.village
  for id in village.households.keys() {
    if could_eat_every_year(village, id) { expect years_with_no_harvest(planned, id) == [] }
  }
}

// Its plots are just enough, or one more. Each has up to one crop planned, and one year of grazing.
test "a draft moves none of her crops to give a household with few plots a harvest every year" (
  picks: [(Few, Few?, Few?); 5],
  size: Few,
  grazing_is_rest: Bool,
) {
  var village = Village("Test", 2030, 8)
  rest_years = 1 + size % 3
  village.set_rules(Rules {
    rest_years,
    grazing_is_rest,
    largest_bare_stretch: 1000,
    least_pasture: 0,
  })

  owner = add_household(edit village, "Owner", 100)
  for (last_sown, sown, grazed) in picks[..rest_years + 1 + size / 6] {
    id = add_plot(edit village, owner, 100, "")
    if last_sown > 4 { village.set_last_sown(id, village.start + 4 - last_sown) }
    if grazed is some(offset) { village.set_season(id, village.start + offset, :grazed) }
    if sown is some(offset) {
      _ = exchange.agree(edit village, [
        Change { plot: id, year: village.start + offset, season: :sown },
      ]) catch _ {}
    }
  }

  if not could_eat_every_year(village, owner) { return }
  draft = drafted(village)
  expect remaining(draft) == []
  expect draft.changes().all(change => village.use_of(change.plot, change.year) != :sown)
}

test "a household that can't harvest every year gives up grazing only if that gains it a harvest" {
  (row, expected) = each(("Sgg", "S.S"), ("Sg..", "Sg.S"))
  var village = Village("Test", 2030, row.size)
  village.set_rules(Rules { rest_years: 1, grazing_is_rest: false, least_pasture: 0 })
  id = add_plot(edit village, add_household(edit village, "Owner", 100), 100, row)
  expect drafted(village).plan.shared.village.plot(id).seasons[village.start..]
    == helpers.seasons_of(expected)
}

test "no draft leaves a household without a harvest that its own plot could give" (sketch: Sketch) {
  planned = drafted(village_from(sketch)).plan.shared.village
  for id in planned.households.keys() {
    for year in planned.start..planned.end {
      expect shares.harvest(planned, id, year) > 0 or not could_sow_own_plot(planned, id, year)
    }
  }
}

test "small plots are sown together when there are enough of them for every year" {
  var village = Village("Test", 2030, 6)
  village.set_rules(Rules { rest_years: 1, least_pasture: 0 })
  owner = add_household(edit village, "Owner", 100)
  for was_just_sown in [false, false, true, true] {
    id = add_plot(edit village, owner, 50, "")
    if was_just_sown { village.set_last_sown(id, village.start - 1) }
  }

  expect remaining(drafted(village)).is_empty()
}

test "an owner with land for two rotations lends one of them" (sizes: [Few; 8], rest: Few) {
  turn = 2 + rest % 3
  var village = Village("Test", 2030, 8)
  village.set_rules(Rules { rest_years: turn - 1, least_pasture: 0 })
  _ = add_household(edit village, "Landless", 100)
  owner = add_household(edit village, "Owner", 100)
  for at in 0..2 * turn {
    id = add_plot(edit village, owner, 100 + 10 * sizes[at], "")
    village.set_last_sown(id, village.start - 1 - at % turn)
  }

  expect remaining(drafted(village)).is_empty()
}

// The most years, from this one on, in which one of these plots could be sown. It tries every way.
fn most_years_sown(village: Village, plots: [Plot], year: Year) -> Int {
  if year == village.end { return 0 }
  var most = most_years_sown(village, plots, year + 1)
  for at, plot in plots {
    if rest.years_owed(plot.seasons, year, village.rules) > 0 { continue }
    var sown: List<Plot> = plots
    sown[at].seasons[year] = :sown
    most = max(most, 1 + most_years_sown(village, sown, year + 1))
  }

  most
}

// Gives the household plots of this area, planned so that it sows one in every year.
fn add_rotation(edit village: Village, owner: HouseholdId, area: Int) {
  turn = village.rules.rest_years + 1
  for first in 0..turn {
    id = add_plot(edit village, owner, area, "")
    village.set_last_sown(id, village.start + first - turn)
    for year in village.start + first..village.end by turn { village.set_season(id, year, :sown) }
  }
}

// Only the lender has land to spare. A household that's a little short would like it, and so would
// the llamas.
test "a draft feeds a landless household in as many years as the spare plots could" (
  sketch: Sketch,
  landless_at: Few,
) {
  var village = Village("Test", 2030, 5)
  village.set_rules(village_from(sketch).rules)
  ids = sketch.shares.map(share => add_household(edit village, "Household", 50 + 25 * share))
  (landless, lender, nearly) =
    (ids[landless_at % 3], ids[(landless_at + 1) % 3], ids[(landless_at + 2) % 3])

  add_rotation(edit village, lender, village.household(lender).share)
  add_rotation(edit village, nearly, village.household(nearly).share - 10)
  var spare = List<Plot>()
  for plot in sketch.plots[..3] {
    id = add_plot(edit village, lender, 10 + 25 * plot.size, "")
    village.set_last_sown(id, plot.last_sown.map(ago => village.start - 1 - ago))
    village.set_neighbors(id, plot.neighbors.filter_map(at => village.plots.keys().get(at)))
    spare.push(village.plot(id))
  }

  planned = drafted(village).plan.shared.village
  var fed = 0
  for year in village.start..village.end {
    if shares.harvest(planned, landless, year) > 0 { fed += 1 }
  }

  expect fed >= most_years_sown(village, spare, village.start)
}

test "no draft leaves a household without a harvest that a safe loan could give" (sketch: Sketch) {
  village = village_from(sketch)
  planned = drafted(village).plan.shared.village
  for id in planned.households.keys() {
    for year in planned.start..planned.end {
      if shares.harvest(planned, id, year) > 0 { continue }
      for plot in planned.plots.keys() {
        // Sowing a plot that the draft has rested mustn't take the place of her loan.
        if village.plot(plot).seasons[year].is_loan() and planned.use_of(plot, year) != :sown {
          continue
        }

        expect not exchange.is_safe(planned, [sharing.lend_more(planned, plot, year, id, 1)])
      }
    }
  }
}

test "a household's own crop before the plan counts as its last harvest" {
  var village = Village("Test", 2030, 1)
  village.set_rules(Rules { rest_years: 3, least_pasture: 0 })
  ids = ["Recent", "Earlier", "Owner"].map(name => add_household(edit village, name, 100))
  [recent, earlier, _] =
    ids.map(id => add_plot(edit village, id, 100, "")) else panic("there are three")
  _ = add_plot(edit village, ids[2], 3, "")

  // A crop that was sown too soon was still gathered.
  if each(false, true) { village.set_last_sown(recent, village.start - 3) }
  village.set_last_sown(recent, village.start - 1)
  village.set_last_sown(earlier, village.start - 2)
  planned = drafted(village).plan.shared.village
  expect ids.map(id => shares.harvest(planned, id, village.start)) == [1, 2, 100]
}

// The sketch's plots go to one or two of its households, and three more hold none. Up to two years
// have been closed, in which those three took whatever was lent.
fn with_landless(sketch: Sketch, owners: Few, closed: Few) -> Village {
  var village = village_from(sketch)
  ids = village.households.keys()
  landless = sketch.shares.map(share => add_household(edit village, "Landless", 200 - 25 * share))
  for at, id in village.plots.keys() {
    plot = copy village.plot(id)
    village.change_plot(id, plot.name, ids[at % (1 + owners % 2)], plot.area)
    for year in village.start..village.start + closed % 3 {
      if plot.seasons[year] is :lent(_) { village.set_season(id, year, :lent(landless[at % 3])) }
    }
  }

  for _ in 0..closed % 3 { village.close_year(village.start) }

  village
}

fn crops(village: Village, household: HouseholdId, year: Year) -> Int {
  village.plots.count((_, plot) => loans.portion(plot, year, household) > 0)
}

fn years_without(village: Village, household: HouseholdId, before: Year) -> Int {
  var count = 0
  for year in 0..before {
    count = if crops(village, household, year) > 0 { 0 } else { count + 1 }
  }

  count
}

// Each year in which a landless household gets nothing, though the draft lends to one behind it in
// line, or more than 0.01 ha to any. A household for which she had planned a crop isn't in line.
fn turns_missed(village: Village) -> List<(Year, HouseholdId)> {
  planned = drafted(village).plan.shared.village
  landless =
    village.households.keys().filter(id => village.plots.all((_, plot) => plot.owner != id))
  var missed = List<(Year, HouseholdId)>()
  for year in village.start..village.end {
    queue = landless
      .filter(id => crops(village, id, year) == 0)
      .sorted_by(id => -years_without(planned, id, year))
    for at, id in queue {
      if shares.harvest(planned, id, year) > 0 { continue }
      has_two = queue.any(other => shares.harvest(planned, other, year) > 1)
      if has_two or queue[at..].any(later => crops(planned, later, year) > 0) {
        missed.push((year, id))
      }
    }
  }

  missed
}

test "no draft lends to a landless household while one that has waited longer gets nothing" (
  sketch: Sketch,
  owners: Few,
  closed: Few,
) {
  village = with_landless(sketch, owners, closed)
  expect turns_missed(village) == [] and turns_missed(emptied(village)) == []
}

test "turns are kept where a plot can be lent only once the owner's later crops have moved" {
  var village = Village("Test", 2030, 5)
  village.set_rules(Rules {
    rest_years: 1,
    grazing_is_rest: false,
    largest_bare_stretch: 0,
    least_pasture: 0,
  })

  ids = [25, 25, 25, 200, 200, 200].map(share => add_household(edit village, "Household", share))
  for _ in 0..6 { _ = add_plot(edit village, ids[0], 25, "") }

  _ = add_plot(edit village, ids[0], 50, ".gS")
  tired = add_plot(edit village, ids[0], 25, "..S")
  village.set_last_sown(tired, village.start - 1)
  plots = village.plots.keys()
  village.set_neighbors(plots[0], plots)
  expect turns_missed(village) == []
}

// What a household harvests without the loans that the draft has added.
fn own_harvest(draft: Draft, household: HouseholdId, year: Year) -> Int {
  shares.harvest(draft.plan.uses.village, household, year)
}

// Each year in which an owner is short, and could sow a plot if the draft hadn't sown it earlier
// for lending. A crop that the owner needs for its share is sown anyway.
fn shares_lent_away(village: Village) -> List<(Year, HouseholdId)> {
  draft = drafted(village)
  planned = draft.plan.shared.village
  var lost = List<(Year, HouseholdId)>()
  for loan in draft.changes() {
    if not loan.season.is_loan() { continue }
    plot = village.plot(loan.plot)
    share = village.household(plot.owner).share
    if own_harvest(draft, plot.owner, loan.year) - plot.area < share { continue }
    unlent = exchange.outcome(village, draft.changes().filter(it => it != loan))
      else panic("it's in the plan")
    for year in loan.year + 1..village.end {
      if own_harvest(draft, plot.owner, year) >= share { continue }

      // A crop that she had lent isn't the owner's to sow.
      if plot.seasons[year].is_loan() { continue }
      sowing = [Change { plot: loan.plot, year, season: :sown }]
      if planned.use_of(loan.plot, year) == :sown { continue }
      if exchange.is_safe(unlent, sowing) and not exchange.is_safe(planned, sowing) {
        lost.push((year, plot.owner))
      }
    }
  }

  lost
}

test "no draft lends a plot that its owner could have sown in a later, short year" (
  sketch: Sketch,
) {
  village = village_from(sketch)
  expect shares_lent_away(village) == [] and shares_lent_away(emptied(village)) == []
}

test "a draft doesn't sow a plot for its owner, and then lend it at the cost of a later share" {
  var village = Village("Test", 2030, 5)
  village.set_rules(Rules { rest_years: 2, least_pasture: 0 })
  ids = [25, 100, 100].map(share => add_household(edit village, "Household", share))
  tired = add_plot(edit village, ids[1], 50, "")
  village.set_last_sown(tired, village.start - 1)
  for (owner, area) in [(0, 75), (1, 75), (2, 150), (0, 175), (0, 100), (0, 25), (1, 125)] {
    _ = add_plot(edit village, ids[owner], area, "")
  }

  expect shares_lent_away(village) == []
}

// The sketch's three households, and a fourth with no land. Its plan is kept or emptied.
fn with_a_borrower(sketch: Sketch, share: Few, is_new: Bool) -> Village {
  var village = village_from(sketch)
  _ = add_household(edit village, "Landless", 7 + 43 * share)
  if is_new { emptied(village) } else { village }
}

test "a draft lends all that's needed and can be spared, and never in place of own land" (
  sketch: Sketch,
  share: Few,
  is_new: Bool,
) {
  village = with_a_borrower(sketch, share, is_new)
  draft = drafted(village)
  planned = draft.plan.shared.village
  expect not differences.between(village, draft.plan.uses.village)
    .any(change => change.season.is_loan())
  for year in village.start..village.end {
    var lacking = 0, spare = 0, lack_left = 0
    for id, household in village.households {
      (own, all) = (own_harvest(draft, id, year), shares.harvest(planned, id, year))
      expect own >= min(household.share, shares.harvest(village, id, year))
      expect min(own, household.share) <= all <= max(own, household.share)
      if own == 0 {
        expect not could_sow_own_plot(draft.plan.uses.village, id, year)
      }

      lacking += max(0, household.share - own)
      lack_left += max(0, household.share - all)
      kept = draft.plan.uses.village.plots.values()
        .sum(plot => if plot.owner == id { sharing.kept_of(planned, plot, year) } else { 0 })
      spare += (own - household.share).clamp(0, kept)
    }

    expect lack_left == max(0, lacking - spare)
  }
}

test "whatever the land needs, no draft reduces a planned loan on a plot that it leaves sown" (
  sketch: Sketch,
  share: Few,
) {
  village = with_a_borrower(sketch, share, false)
  planned = drafted(village).plan.shared.village
  for id, plot in village.plots {
    for year in village.start..village.end {
      if planned.use_of(id, year) != :sown { continue }
      for it in loans.parts_of(plot, year) {
        expect loans.portion(planned.plot(id), year, it.to) >= it.area
      }
    }
  }
}

test "where the land raises no concern, a draft sows nothing needless and keeps her loans" (
  sketch: Sketch,
  share: Few,
  is_new: Bool,
) {
  var village = with_a_borrower(sketch, share, is_new)
  village.set_rules(Rules { ..village.rules, largest_bare_stretch: 10_000, least_pasture: 0 })
  for id in village.plots.keys() {
    village.set_neighbors(id, [])
    for year in village.start..village.end {
      if rest.is_too_soon(village.plot(id).seasons, year, village.rules) {
        village.set_season(id, year, :resting)
      }
    }
  }

  draft = drafted(village)
  planned = draft.plan.shared.village
  for year in village.start..village.end {
    unlent = sharing.spare_in(planned, year, sharing.harvests_in(planned, year)).values().sum()
    for id, plot in village.plots {
      for it in loans.parts_of(plot, year) {
        expect loans.portion(planned.plot(id), year, it.to) >= it.area
      }

      if plot.seasons[year].use() == :sown or planned.use_of(id, year) != :sown { continue }
      without = own_harvest(draft, plot.owner, year) - plot.area
      expect without < village.household(plot.owner).share or unlent < plot.area
    }
  }

  expect drafted(planned).changes() == []
}

test "owners that would each have to sow a plot for lending take turns, by what they've lent" {
  var village = Village("Test", 2030, 4)
  village.set_rules(Rules { rest_years: 1, least_pasture: 0 })
  ids = ["Landless", "First", "Second"].map(name => add_household(edit village, name, 100))
  for owner in ids[1..] {
    add_rotation(edit village, owner, 100)
    for _ in 0..2 { _ = add_plot(edit village, owner, 100, "") }
  }

  expect drafted(village).changes().map(change => village.plot(change.plot).owner)
    == [ids[1], ids[2], ids[1], ids[2]]
}

// Whether each of the owner's crops was planned by hand, or is needed for its share.
fn sows_nothing_for_lending(draft: Draft, owner: HouseholdId, year: Year) -> Bool {
  draft.plan.original.plots.all((id, plot) => {
    plot.owner != owner
      or draft.plan.uses.village.use_of(id, year) != :sown
      or plot.seasons[year].use() == :sown
      or own_harvest(draft, owner, year) - plot.area < draft.plan.original.household(owner).share
  })
}

test "no owner lends in a draft while one that comes before it can spare a crop that's sown anyway" (
  sketch: Sketch,
  share: Few,
  is_new: Bool,
) {
  village = with_a_borrower(sketch, share, is_new)
  draft = drafted(village)
  planned = draft.plan.shared.village
  for year in village.start..village.end {
    owed = account.before(planned, year)
    line = village.households.keys().sorted_by(id => owed[id].lent - owed[id].borrowed)
    spare = sharing.spare_in(planned, year, sharing.harvests_in(planned, year))
    first = line.find_where(id => spare[id] > 0 and sows_nothing_for_lending(draft, id, year))
      else continue
    for later in line[first + 1..] {
      expect shares.harvest(planned, later, year) >= own_harvest(draft, later, year)
    }
  }
}

test "a crop that's sown anyway is all shared before a plot that's sown for lending" {
  var village = Village("Test", 2030, 1)
  village.set_rules(Rules { least_pasture: 0 })
  ids = ["Landless", "First", "Second"].map(name => add_household(edit village, name, 100))
  for (at, area, row) in [(1, 100, "S"), (1, 400, ""), (2, 130, "")] {
    _ = add_plot(edit village, ids[at], area, row)
  }

  planned = drafted(village).plan.shared.village
  expect planned.plots.values().map(plot => loans.portion(plot, village.start, ids[0]))
    == [0, 70, 30]
}
