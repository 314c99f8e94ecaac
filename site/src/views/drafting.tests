import test_tabs { BrowserTab, css, open_tab }
import ../pages {
  Holding, account_rows, new_village, open_village, short_plan, three_households, uneven_holdings,
}
import ../rules/helpers { add_household, add_plot }
import ../rules/land { Household, PositiveArea, RestYears, Rules, Spot }
import ../rules/village { Village }

with test_tabs

// One household has two plots that need a year of rest, and only the first is planned.
fn half_planned() -> Village {
  var village = Village("Llica", 2030, 3)
  village.set_rules(Rules { rest_years: 1, least_pasture: 0 })
  owner = add_household(edit village, "Mamani", 100)
  _ = add_plot(edit village, owner, 100, "S..")
  _ = add_plot(edit village, owner, 100, "...")
  village
}

test "a draft lists its changes, and is taken or undone as one step" {
  tab = open_village(half_planned())
  tab.click("Draft all years")
  expect tab.is_visible("With 2 changes, the plan goes from 2 concerns to 0.")
  expect tab.texts(css(".draft-years b")) == ["2031", "2032"]
  expect tab.texts(css(".draft-years .step")) == ["Sow Plot 2", "Sow Plot 1"]
  tab.click("Keep my plan")
  expect tab.is_disabled("Undo")

  tab.click("Draft all years")
  tab.click("Use this draft")
  expect tab.texts(css(".verdict")) == ["Settled", "Settled", "Settled"]
  expect tab.is_disabled("Draft all years")
  tab.click("Undo")
  expect tab.texts(css(".verdict")) == ["Settled", "1 concern", "1 concern"]
}

test "a draft names the household that it couldn't provide for" {
  var village = half_planned()
  village.set_rules(Rules { ..village.rules, rest_years: 2 })
  tab = open_village(village)
  tab.click("Draft all years")
  expect tab.texts(css(".draft-years .left")) == ["Still to settle: Mamani has no harvest"]
  tab.click("Use this draft")
  tab.click("Draft all years")
  expect tab.has_text(css("dialog"), "No exchange was found that improves this plan.")
}

// Takes a draft, and opens the sheet of all the years.
fn use_draft(village: Village) -> BrowserTab {
  tab = open_village(village)
  tab.click("Draft all years")
  tab.click("Use this draft")
  tab.click("All years")
  tab
}

// The households' rows are in order of name.
fn harvests(tab: BrowserTab) -> List<Text> { tab.texts(css(".tile.harvest")) }

fn loans(tab: BrowserTab) -> List<Text> {
  tab.texts(css("button.tile")).filter(use => use.starts_with("Lent"))
}

fn parts(tab: BrowserTab) -> List<Text> { tab.texts(css(".tile .part")) }

fn agenda(tab: BrowserTab) -> List<Text> { tab.texts(css(".agenda li")) }

fn six_times(text: Text) -> List<Text> { List.filled(6, text) }

fn every_year(headline: Str) -> List<Text> { List.filled_by(6, at => "{2027 + at} {headline}.") }

test "a draft lends nothing that its owner needs, whoever was entered first" {
  tab = use_draft(new_village(each(["Apaza", "Mamani"], ["Mamani", "Apaza"]), uneven_holdings))
  expect loans(tab).is_empty()
  expect harvests(tab) == six_times("0.5 ha, short") + six_times("1 ha")
  expect agenda(tab) == every_year("Apaza is 0.5 ha short")
}

const two_hectares: List<Holding> = [
  Holding { name: "Cerro", owner: "Mamani", area: 100 },
  Holding { name: "Duna", owner: "Mamani", area: 100 },
]

test "a draft doesn't lend a plot that its owner needs the next year" {
  tab = use_draft(new_village(each(["Apaza", "Mamani"], ["Mamani", "Apaza"]), two_hectares))
  expect harvests(tab) == six_times("0 ha, short") + six_times("1 ha")
  expect agenda(tab) == every_year("Apaza has no harvest")
}

test "a draft lends the land that its owner can spare" {
  spare: List<Holding> = [
    Holding { name: "Era", owner: "Mamani", area: 100, was_just_sown: true },
    Holding { name: "Faja", owner: "Mamani", area: 100, was_just_sown: true },
  ]

  tab = use_draft(new_village(each(["Apaza", "Mamani"], ["Mamani", "Apaza"]), two_hectares + spare))
  expect loans(tab) == six_times("Lent to Apaza")
  expect harvests(tab) == six_times("1 ha") + six_times("1 ha")
  expect tab.is_visible("Nothing, in any year.")
}

test "a draft gives a small harvest every year, and not a full share followed by nothing" {
  tab = use_draft(
    new_village(
      ["Apaza"],
      [
        Holding { name: "Alto", owner: "Apaza", area: 50 },
        Holding { name: "Bajo", owner: "Apaza", area: 50 },
      ],
    )
  )

  expect harvests(tab) == six_times("0.5 ha, short")
  expect agenda(tab) == every_year("Apaza is 0.5 ha short")
}

test "a draft lends a small plot every year, and not a full share followed by nothing" {
  spare: List<Holding> = [
    Holding { name: "Era", owner: "Mamani", area: 50 },
    Holding { name: "Faja", owner: "Mamani", area: 50 },
  ]

  tab = use_draft(new_village(["Apaza", "Mamani"], two_hectares + spare))
  expect harvests(tab) == six_times("0.5 ha, short") + six_times("1 ha")
}

test "a draft lends to a household with no harvest until it's level with one that's a little short" {
  others: List<Holding> = [
    Holding { name: "Era", owner: "Mamani", area: 100 },
    Holding { name: "Faja", owner: "Mamani", area: 100 },
    Holding { name: "Loma", owner: "Quispe", area: 95 },
    Holding { name: "Pampa", owner: "Quispe", area: 95 },
  ]

  order = each(["Quispe", "Mamani", "Apaza"], ["Apaza", "Mamani", "Quispe"])
  tab = use_draft(new_village(order, two_hectares + others))

  // The odd 0.01 ha goes by the order of turns, so either of the two may have it.
  expect harvests(tab).sorted()
    == six_times("0.97 ha, short") + six_times("0.98 ha, short") + six_times("1 ha")
}

// All that Apaza can sow is a tenth of a hectare, and it borders the only pasture.
fn beside_the_llamas() -> Village {
  var village = Village("Llica", 2027, 1)
  village.set_rules(Rules { rest_years: 1, least_pasture: 100 })
  apaza = add_household(edit village, "Apaza", 200)
  alto = village.add_plot("Alto", apaza, 10, Spot { x: 0, y: 0 })
  bajo = village.add_plot("Bajo", apaza, 100, Spot { x: 130, y: 0 })
  village.set_neighbors(alto, [bajo])
  village.set_last_sown(bajo, village.start - 1)
  village.set_season(bajo, village.start, :grazed)
  village
}

test "a household with no harvest is offered its own plot, though llamas graze beside it" {
  tab = open_village(beside_the_llamas())
  expect tab.texts(css(".steps li")) == ["Sow Alto"]
  expect tab.texts(css(".drawback")) == ["But in 2027: Llamas on Bajo are beside the crop on Alto."]
}

test "a draft sows a household's only rested plot, and lists the concern that this raises" {
  tab = use_draft(beside_the_llamas())
  expect tab.texts(css("button.tile")) == ["Sown", "Grazed"]
  expect agenda(tab)
    == ["2027 Apaza is 1.9 ha short.", "2027 Llamas on Bajo are beside the crop on Alto."]
}

test "a draft that's open starts over when another tab changes the plan" {
  tab = open_village(half_planned())
  tab.click("Draft all years")
  other = open_tab("/?screen=years")
  other.click("2031: Plot 2, resting")
  other.click("Sow")
  expect tab.is_visible("With 1 change, the plan goes from 1 concern to 0.")
  expect tab.texts(css(".draft-years .step")) == ["Sow Plot 1"]
  tab.click("Use this draft")
  expect other.texts(css("button.tile"))
    == ["Sown", "Resting", "Sown", "Resting", "Sown", "Resting"]
}

test "a draft shows every change of a year, and names every household that it leaves short" {
  tab = open_village(new_village(["Apaza", "Mamani", "Quispe"], uneven_holdings))
  tab.click("Draft all years")
  expect tab.is_visible("With 12 changes, the plan goes from 18 concerns to 12.")
  expect tab.texts(css(".draft-years .step")).chunks(4).map(two_years => two_years.join(", "))
    == List.filled(3, "Sow Alto, Sow Cerro, Sow Bajo, Sow Duna")
  expect tab.texts(css(".draft-years .left")).chunks(2).map(year => year.join(". "))
    == six_times("Still to settle: Apaza is 0.5 ha short. Still to settle: Quispe has no harvest")

  tab.click("Use this draft")
  tab.click("All years")
  expect harvests(tab) == six_times("0.5 ha, short") + six_times("1 ha") + six_times("0 ha, short")
}

// Mamani can spare one plot each year, and the other two households hold none.
fn one_plot_for_two() -> Village {
  spare: List<Holding> = [
    Holding { name: "Era", owner: "Mamani", area: 100, was_just_sown: true },
    Holding { name: "Faja", owner: "Mamani", area: 100, was_just_sown: true },
  ]

  new_village(["Apaza", "Choque", "Mamani"], two_hectares + spare)
}

test "two landless households share one spare plot every year, and Loans adds it up" {
  tab = use_draft(one_plot_for_two())
  expect harvests(tab) == List<Text>.filled(12, "0.5 ha, short") + six_times("1 ha")
  expect account_rows(tab) == [
    "Apaza | 0 ha | 3 ha | 3 ha borrowed",
    "Choque | 0 ha | 3 ha | 3 ha borrowed",
    "Mamani | 6 ha | 0 ha | 6 ha lent",
  ]
}

const close_and_draft_again = [
  "Village", "Close 2027…", "Close the year", "Plan", "Draft all years", "Use this draft",
  "All years",
]

// Mamani can spare just 0.01 ha a year.
fn too_little_to_divide(years: Int) -> Village {
  short_plan(years, three_households, two_hectares.map(it => Holding { ..it, area: 101 }))
}

test "two landless households take turns at a crop that's too small to divide" {
  tab = use_draft(too_little_to_divide(6))
  expect agenda(tab).filter(line => line.contains("no harvest"))
    == List.filled_by(6, at => "{2027 + at} {["Choque", "Apaza"][at % 2]} has no harvest.")
}

test "a loan in a year that's been closed counts as a turn" {
  var village = too_little_to_divide(1)
  village.set_last_sown(village.plots.keys()[1], village.start - 1)
  tab = use_draft(village)
  expect parts(tab) == ["0.01 ha to Apaza"]
  for step in close_and_draft_again { tab.click(step) }

  expect parts(tab) == ["0.01 ha to Choque"]
}

fn set_share(edit village: Village, at: Size, share: PositiveArea) {
  id = village.households.keys()[at]
  village.change_household(id, Household { ..village.household(id), share })
}

test "too little crop is divided by the fraction of each share, after a household's own land" {
  (alto, expected) = each(
    (0, "0.5 ha, short | 1 ha, short | 1 ha"),
    (60, "0.7 ha, short | 1.4 ha, short | 1 ha"),
    (80, "0.8 ha, short | 1.5 ha, short | 1 ha"),
  )

  var village = pages.only_cerro(250)
  set_share(edit village, 1, 200)
  if alto > 0 {
    _ = add_plot(edit village, village.households.keys()[0], alto, "")
  }

  expect harvests(use_draft(village)).join(" | ") == expected
}

test "the odd 0.01 ha goes to the household whose turn it is" {
  expect harvests(use_draft(pages.only_cerro(103))) == ["0.02 ha, short", "0.01 ha, short", "1 ha"]
}

test "the owner that has borrowed lends first, whether or not that year has been closed" {
  holdings: List<Holding> = [
    Holding { name: "Alto", owner: "Apaza", area: 100 },
    Holding { name: "Bajo", owner: "Apaza", area: 200, was_just_sown: true },
    Holding { name: "Cerro", owner: "Choque", area: 200, was_just_sown: true },
    Holding { name: "Duna", owner: "Mamani", area: 200 },
  ]

  years = each(2, 1)
  tab = open_village(short_plan(years, three_households, holdings))
  var lent = List<Text>()
  for round in years..=2 {
    tab.click("Draft all years")
    lent += tab.texts(css(".draft-years .step")).filter(step => step.contains("lends"))
    expect tab.count(css(".draft-years .left")) == 0
    tab.click("Use this draft")
    if round == 1 {
      for step in close_and_draft_again[..4] { tab.click(step) }
    }
  }

  expect lent == [
    "Mamani lends 1 ha of Duna to Choque, and the whole plot is sown",
    "Choque lends 1 ha of Cerro to Mamani, and the whole plot is sown",
  ]
  tab.click("All years")
  expect account_rows(tab)
    == ["Apaza | 0 ha | 0 ha | 0 ha", "Choque | 1 ha | 1 ha | 0 ha", "Mamani | 1 ha | 1 ha | 0 ha"]
}

test "a crop that's already sown is shared before another plot is sown for lending" {
  (cerro, uses, expected) = each(
    (200, "Sown 0.6 ha to Apaza | Resting", "0.6 ha | 1.4 ha"),
    (100, "Sown | Sown 0.6 ha to Apaza", "0.6 ha | 1.4 ha"),
  )

  var village = short_plan(
    1,
    ["Apaza", "Mamani"],
    [
      Holding { name: "Cerro", owner: "Mamani", area: cerro },
      Holding { name: "Duna", owner: "Mamani", area: 100 },
    ],
  )

  set_share(edit village, 0, 60)
  village.set_season(village.plots.keys()[0], village.start, :sown)
  tab = use_draft(village)
  expect tab.texts(css("button.tile")).join(" | ") == uses and harvests(tab).join(" | ") == expected
}

// Mamani is the only household. It holds a hectare for each row, planned as that row says.
fn planned_by_hand(rest_years: RestYears, rows: [Str]) -> Village {
  var village = short_plan(6, ["Mamani"], [])
  village.set_rules(Rules { ..village.rules, rest_years })
  for row in rows {
    _ = add_plot(edit village, village.households.keys()[0], 100, row)
  }

  village
}

// Each plot's row, in the letters that `add_plot` reads.
fn plan_rows(tab: BrowserTab) -> List<Text> {
  letters = tab.texts(css("button.tile")).map(use => match use {
    "Sown" => "S"
    "Grazed" => "g"
    else => "."
  })

  letters.chunks(6).map(row => row.join(""))
}

test "a draft gives a harvest every year around the crops that she has planned" {
  (rest_years, planned, expected) =
    each((1, "...S.. ......", ".S.S.S S.S.S."), (2, "....S. .....S ......", ".S..S. ..S..S S..S.."))

  tab = use_draft(planned_by_hand(rest_years, planned.words().list()))
  expect plan_rows(tab).join(" ") == expected
  expect tab.is_visible("Nothing, in any year.")
}

test "where grazing isn't rest, a draft gives up just the grazing that would cost a harvest" {
  var village = planned_by_hand(2, ["Sggggg", "gggggg", "gggggg"])
  village.set_rules(Rules { ..village.rules, grazing_is_rest: false })
  expect plan_rows(use_draft(village)) == ["S..Sgg", "gS..Sg", "ggS..S"]
}

test "a draft doesn't take back a planned loan on a plot that it leaves sown" {
  var village = short_plan(
    1,
    ["Apaza", "Mamani"],
    [
      Holding { name: "Alto", owner: "Apaza", area: 100 },
      Holding { name: "Cerro", owner: "Apaza", area: 200 },
      Holding { name: "Bajo", owner: "Mamani", area: 100 },
    ],
  )

  (least_pasture, use_of_alto) = each((100, "Grazed"), (0, "Resting"))
  village.set_rules(Rules { ..village.rules, least_pasture })
  [alto, cerro, bajo] = village.plots.keys() else panic("there are three plots")
  village.set_neighbors(bajo, [alto, cerro])
  village.set_season(cerro, village.start, :sown)
  village.set_season(bajo, village.start, :lent(village.households.keys()[0]))
  tab = use_draft(village)
  expect tab.texts(css("button.tile")) == [use_of_alto, "Sown 1 ha to Mamani", "Lent to Apaza"]
  expect harvests(tab) == ["2 ha", "1 ha"]
}

test "the owner that comes first lends from its only crop, though that was first sown for lending" {
  tab = use_draft(short_plan(1, three_households, [
    Holding { name: "Alto", owner: "Apaza", area: 100 },
    Holding { name: "Bajo", owner: "Apaza", area: 400 },
    Holding { name: "Cerro", owner: "Choque", area: 150 },
  ]))

  expect tab.texts(css("button.tile")) == ["Resting", "Sown 1 ha to Mamani", "Sown"]
  expect harvests(tab) == ["3 ha", "1.5 ha", "1 ha"]
}
