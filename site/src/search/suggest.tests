import ../rules/helpers {
  Few, Sketch, add_household, add_plot, could_sow_own_plot, lend_parts, village_from,
}
import ../rules/land { Part, Plot, PlotId, Rules, Season }
import ../rules/loans
import ../rules/rest
import ../rules/shares
import ../rules/village { Village }
import ./sharing

fn quiet_village(years: Int) -> Village {
  var village = Village("Test", 2030, years)
  village.set_rules(Rules { rest_years: 2, least_pasture: 0, largest_bare_stretch: 1000 })
  village
}

// The exchanges for the first concern of a year, with years counted from the plan's start.
fn offered(village: Village, offset: Size) -> List<List<(PlotId, Int, Season)>> {
  (plan, year) = (Trial(village), village.start + offset)
  exchanges(plan, year, plan.concerns_in(year)[0], 2).map(changes => {
    changes.map(change => (change.plot, change.year - village.start, change.season))
  })
}

test "a household's own rested plot is offered first, and then a neighbor's spare crop" {
  var village = quiet_village(1)
  rich = add_household(edit village, "Rich", 100)
  poor = add_household(edit village, "Poor", 50)
  _ = add_plot(edit village, rich, 100, "S")
  spare = add_plot(edit village, rich, 50, "S")
  own = add_plot(edit village, poor, 50, ".")
  expect offered(village, 0) == [[(own, 0, :sown)], [(spare, 0, :lent(poor))]]
}

test "nothing is offered when the only plot hasn't rested" {
  var village = quiet_village(2)
  owner = add_household(edit village, "Owner", 100)
  _ = add_plot(edit village, owner, 100, "S.")
  expect offered(village, 1).is_empty()
  _ = add_plot(edit village, owner, 100, "..")
  expect offered(village, 1).size == 1
}

test "llamas that are moved away from a crop are found other pasture" {
  var village = quiet_village(1)
  village.set_rules(Rules { least_pasture: 100 })
  owner = add_household(edit village, "Owner", 100)
  crop = add_plot(edit village, owner, 100, "S")
  beside = add_plot(edit village, owner, 100, "g")
  also_beside = add_plot(edit village, owner, 300, ".")
  away = add_plot(edit village, owner, 100, ".")
  village.set_neighbors(crop, [beside, also_beside])
  expect offered(village, 0)[0] == [(beside, 0, :resting), (away, 0, :grazed)]
}

fn only_sows_own_plot(village: Village, concern: Concern, changes: [Change]) -> Bool {
  :short(short) = concern else return false
  [only] = changes else return false
  only.season == :sown and village.plot(only.plot).owner == short.household
}

fn only_lends_a_first_plot(concern: Concern, changes: [Change]) -> Bool {
  :short(short) = concern else return false
  [only] = changes else return false
  short.harvest == 0 and match only.season {
    :lent(to) => to == short.household
    :shared(parts) => parts.any(it => it.to == short.household)
    else => false
  }
}

test "every exchange eases its concern, and betters the plan or gives a crop that comes first" (
  sketch: Sketch,
) {
  village = village_from(sketch)
  (plan, year) = (Trial(village), village.start + 2)
  for concern in plan.concerns_in(year) {
    for changes in exchanges(plan, year, concern, 2) {
      after = Trial(exchange.outcome(village, changes) else panic("it's safe"))
      expect after.left_of(year, concern) < plan.weight(concern)
      expect after.burden() < plan.burden()
        or only_sows_own_plot(village, concern, changes)
        or only_lends_a_first_plot(concern, changes)
    }
  }
}

test "llamas are offered a plot with cover before a larger one that's bare" {
  var village = quiet_village(1)
  village.set_rules(Rules { least_pasture: 100 })
  owner = add_household(edit village, "Owner", 100)
  _ = add_plot(edit village, owner, 100, "S")
  bare = add_plot(edit village, owner, 200, ".")
  covered = add_plot(edit village, owner, 100, ".")
  village.set_last_sown(bare, village.start - 1)
  expect offered(village, 0)[0] == [(covered, 0, :grazed)]
}

test "spare land is found, however many plots belong to households that can't lend" {
  var village = quiet_village(1)
  _ = add_household(edit village, "Landless", 100)
  needy = add_household(edit village, "Needy", 100)
  rich = add_household(edit village, "Rich", 100)
  for _ in 0..12 { _ = add_plot(edit village, needy, 100, ".") }

  _ = add_plot(edit village, rich, 100, "S")
  spare = add_plot(edit village, rich, 200, ".")
  expect offered(village, 0)[0]
    == [(spare, 0, :shared([Part { to: village.households.keys()[0], area: 100 }]))]
}

test "a household with no harvest and a plot to sow is always offered an exchange" (
  sketch: Sketch,
) {
  village = village_from(sketch)
  plan = Trial(village)
  for year in village.start..village.end {
    for concern in plan.concerns_in(year) {
      :short(short) = concern else continue
      if short.harvest == 0 and could_sow_own_plot(village, short.household, year) {
        expect not exchanges(plan, year, concern, 2).is_empty()
      }
    }
  }
}

test "two plots are offered at once only if that leaves no later year without a harvest" {
  years = each(1, 2)
  var village = quiet_village(years)
  owner = add_household(edit village, "Owner", 100)
  one = add_plot(edit village, owner, 50, "")
  other = add_plot(edit village, owner, 50, "")
  if years == 1 {
    expect offered(village, 0)[0] == [(one, 0, :sown), (other, 0, :sown)]
  }

  if years == 2 {
    expect offered(village, 0) == [[(one, 0, :sown)], [(other, 0, :sown)]]
  }
}

test "a plot isn't offered as a loan while its owner's next harvest depends on it" {
  var village = quiet_village(2)
  landless = add_household(edit village, "Landless", 100)
  owner = add_household(edit village, "Owner", 100)
  _ = add_plot(edit village, owner, 100, "S.")
  second = add_plot(edit village, owner, 100, "..")
  expect offered(village, 0).is_empty()
  _ = add_plot(edit village, owner, 100, ".S")
  expect offered(village, 0)[0] == [(second, 0, :lent(landless))]
}

test "a plot isn't offered as pasture if that would cost its owner a later harvest" {
  grazing_is_rest = each(true, false)
  var village = quiet_village(2)
  village.set_rules(Rules { rest_years: 1, grazing_is_rest, least_pasture: 100 })
  owner = add_household(edit village, "Owner", 100)
  _ = add_plot(edit village, owner, 100, "S.")
  tired = add_plot(edit village, owner, 100, "..")
  village.set_last_sown(tired, village.start - 1)
  expect offered(village, 0).has([(tired, 0, :grazed)]) == grazing_is_rest
}

test "a landless household is offered its full share only if that leaves no later year without a harvest" {
  years = each(1, 2)
  var village = quiet_village(years)
  landless = add_household(edit village, "Landless", 100)
  owner = add_household(edit village, "Owner", 100)
  for row in ["S", ".S"][..years] { _ = add_plot(edit village, owner, 100, row) }

  for _ in 0..2 { _ = add_plot(edit village, owner, 50, "") }

  (plan, year) = (Trial(village), village.start)
  best = exchanges(plan, year, plan.concerns_in(year)[0], 1)[0]
  after = exchange.outcome(village, best) else panic("it's safe")
  expect shares.harvest(after, landless, year) == if years == 1 { 100 } else { 50 }
}

test "a household with no harvest is offered a small spare plot, though llamas graze beside it" {
  var village = quiet_village(1)
  village.set_rules(Rules { least_pasture: 100 })
  landless = add_household(edit village, "Landless", 200)
  owner = add_household(edit village, "Owner", 100)
  _ = add_plot(edit village, owner, 100, "S")
  spare = add_plot(edit village, owner, 10, ".")
  pasture = add_plot(edit village, owner, 100, "g")
  village.set_last_sown(pasture, village.start - 1)
  village.set_neighbors(spare, [pasture])
  expect offered(village, 0) == [[(spare, 0, :lent(landless))]]
}

test "a crop isn't offered for the year before one that's already planned too soon" {
  var village = quiet_village(6)
  owner = add_household(edit village, "Owner", 100)
  tired = add_plot(edit village, owner, 100, "..S.S.")
  _ = add_plot(edit village, owner, 100, ".....S")
  expect offered(village, 3).filter(changes => changes.has((tired, 3, :sown))) == []
}

test "the only spare plot is offered to each household with no harvest, whatever grazes beside it" {
  var village = quiet_village(1)
  village.set_rules(Rules { least_pasture: 100 })
  landless = ["First", "Second"].map(name => add_household(edit village, name, 200))
  owner = add_household(edit village, "Owner", 100)
  _ = add_plot(edit village, owner, 100, "S")
  spare = add_plot(edit village, owner, 10, ".")
  pasture = add_plot(edit village, owner, 100, "g")
  village.set_last_sown(pasture, village.start - 1)
  if each(false, true) { village.set_neighbors(spare, [pasture]) }

  (plan, year) = (Trial(village), village.start)
  for at, household in landless {
    expect exchanges(plan, year, plan.concerns_in(year)[at], 2)
      == [[Change { plot: spare, year, season: :lent(household) }]]
  }
}

// The least that the owner of these plots could lack of a hectare, added up from this year on. It
// tries every way of sowing them, and `from` is the first plot that this year hasn't decided.
fn least_lack(village: Village, plots: [Plot], year: Year, from: Int = 0, need: Int = 100) -> Int {
  if year == village.end { return 0 }
  if need <= 0 or from == plots.size { return max(need, 0) + least_lack(village, plots, year + 1) }
  without = least_lack(village, plots, year, from: from + 1, need: need)
  if without == 0 or rest.years_owed(plots[from].seasons, year, village.rules) > 0 {
    return without
  }

  var sown: List<Plot> = plots
  sown[from].seasons[year] = :sown
  min(without, least_lack(village, sown, year, from: from + 1, need: need - plots[from].area))
}

// One household holds every plot.
fn later_lack(village: Village, changes: [Change]) -> Int {
  after = exchange.outcome(village, changes) else panic("it's in the plan")
  least_lack(after, after.plots.values(), after.start + 1)
}

// Each plot is a whole share or a small part of one, and only the first year's crop is planned.
test "a loan is offered just when its owner can spare the land, by every way of sowing the rest" (
  plots: [(Few, Few); 5],
  rest_years: Few,
) {
  var village = quiet_village(5)
  village.set_rules(Rules { ..village.rules, rest_years: 1 + rest_years % 3 })
  landless = add_household(edit village, "Landless", 100)
  owner = add_household(edit village, "Owner", 100)
  _ = add_plot(edit village, owner, 100, "S")
  for (size, ago) in plots {
    id = add_plot(edit village, owner, [10, 100, 150][size % 3], "")
    village.set_last_sown(id, village.start - 1 - ago % 4)
  }

  (plan, year, lack) = (Trial(village), village.start, later_lack(village, []))
  found = exchanges(plan, year, plan.concerns_in(year)[0], 10)
  for changes in found { expect later_lack(village, changes) == lack }

  for plot in village.plots.keys() {
    loan = [sharing.lend_more(village, plot, year, landless, min(100, village.plot(plot).area))]
    if exchange.is_safe(village, loan) and later_lack(village, loan) == lack {
      expect not found.is_empty()
    }
  }
}

// What the households harvest above their shares, as far as that's from their own plots.
fn spare_crop(village: Village, year: Year) -> Int {
  village.households
    .map((id, household) => {
      own = village.plots.values().sum(plot => {
        is_rested = rest.years_owed(plot.seasons, year, village.rules) == 0
        if plot.owner == id and is_rested { loans.portion(plot, year, id) } else { 0 }
      })

      (shares.harvest(village, id, year) - household.share).clamp(0, own)
    })
    .sum()
}

test "a short household is offered a loan of what it lacks, or of all that can be spared" (
  sketch: Sketch,
  share: Few,
) {
  var village = village_from(sketch)
  landless = add_household(edit village, "Landless", 5 + 90 * share)
  plan = Trial(village)
  for short in plan.shortfalls_in(village.start + 1) {
    year = village.start + 1
    due = min(short.share - short.harvest, spare_crop(village, year))
    found = exchanges(plan, year, :short(short), 2)
    if due > 0 { expect not found.is_empty() }

    gains = found.map(changes => {
      after = exchange.outcome(village, changes) else panic("it's safe")
      shares.harvest(after, short.household, year) - short.harvest
    })

    if short.household == landless {
      expect (gains.max() else 0) >= due and gains.all(gain => gain <= short.share)
    }
  }
}

test "a household sows its own small plot first, and borrows only what it still lacks" {
  var village = quiet_village(1)
  poor = add_household(edit village, "Poor", 100)
  rich = add_household(edit village, "Rich", 100)
  own = add_plot(edit village, poor, 60, ".")
  spare = add_plot(edit village, rich, 400, "S")
  expect offered(village, 0)[0]
    == [(own, 0, :sown), (spare, 0, :shared([Part { to: poor, area: 40 }]))]
}

test "a crop that its owner sows anyway is offered, though the owner has nothing the next year" {
  var village = quiet_village(2)
  landless = add_household(edit village, "Landless", 100)
  crop = add_plot(edit village, add_household(edit village, "Owner", 100), 130, "S.")
  expect offered(village, 0) == [[(crop, 0, :shared([Part { to: landless, area: 30 }]))]]
}

test "a borrower's part isn't offered to another while it needs any of it" {
  var village = quiet_village(1)
  ids = ["Landless", "Borrower", "Owner"].map(name => add_household(edit village, name, 100))
  crop = add_plot(edit village, ids[2], 400, "")
  lend_parts(edit village, crop, village.start, [(ids[1], 300)])
  expect offered(village, 0).is_empty()
  _ = add_plot(edit village, ids[1], 100, "S")
  passed: Season = :shared([Part { to: ids[0], area: 100 }, Part { to: ids[1], area: 200 }])
  expect offered(village, 0).has([(crop, 0, passed)])
}
