// Helpers for page tests, and a village that's small enough to work out by hand.
import json
import test_tabs { BrowserTab, becomes_true, css, open_blank_tab }
import ./rules/helpers { add_household, lend_parts, seasons_of }
import ./rules/land { PlotId, PositiveArea, Rules, Spot }
import ./rules/village { Village }

// Five plots lie in a row, and each borders the next. They need two years of rest.
//
//     plot   owner   ha    2029  2030  2031  2032  2033
//     Alto   Mamani  1.2         sown              sown
//     Bajo   Mamani  1                 sown
//     Cerro  Quispe  0.8   sown              sown
//     Duna   Quispe  1.5         sown
//     Era    Quispe  0.55        graze graze graze graze
pub fn small_village() -> Village {
  var village = Village("Llica", 2030, 4)
  village.set_rules(Rules { rest_years: 2, largest_bare_stretch: 200, least_pasture: 50 })
  mamani = add_household(edit village, "Mamani", 100)
  quispe = add_household(edit village, "Quispe", 80)
  rows = [
    ("Alto", mamani, 120, "S..S"),
    ("Bajo", mamani, 100, ".S.."),
    ("Cerro", quispe, 80, "..S."),
    ("Duna", quispe, 150, "S..."),
    ("Era", quispe, 55, "gggg"),
  ]

  for at, (name, owner, area, plan) in rows {
    previous = village.plots.keys().last()
    id = village.add_plot(name, owner, area, Spot { x: 130 * at, y: 0 })
    if previous is some(neighbor) { village.set_neighbors(id, [neighbor]) }
    if name == "Cerro" { village.set_last_sown(id, village.start - 1) }
    for offset, season in seasons_of(plan) {
      village.set_season(id, village.start + offset, season)
    }
  }

  village
}

pub data Holding { name: Text, owner: Text, area: PositiveArea, was_just_sown: Bool = false }

// Nothing is planned yet for 2027 to 2032. Each share is a hectare, and a plot rests for one year.
pub fn new_village(households: [Str], holdings: [Holding]) -> Village {
  var village = Village("Llica", 2027, 6)
  village.set_rules(Rules { rest_years: 1, least_pasture: 0 })
  for household in households {
    owner = add_household(edit village, household, 100)
    for at, holding in holdings {
      if holding.owner != household { continue }
      id = village.add_plot(holding.name, owner, holding.area, Spot { x: 130 * at, y: 0 })
      if holding.was_just_sown { village.set_last_sown(id, village.start - 1) }
    }
  }

  village
}

// The same for fewer years, with no bare stretch to settle.
pub fn short_plan(years: Int, households: [Str], holdings: [Holding]) -> Village {
  var village = new_village(households, holdings)
  village.set_rules(Rules { ..village.rules, largest_bare_stretch: 1000 })
  for _ in years..6 { village.drop_last_year() }

  village
}

pub const three_households: List<Str> = ["Apaza", "Choque", "Mamani"]

// Only 2027 is planned, and the only plot is Mamani's.
pub fn only_cerro(area: PositiveArea) -> Village {
  short_plan(1, three_households, [Holding { name: "Cerro", owner: "Mamani", area }])
}

// Of its 4 ha, 1 ha is lent to Apaza and 0.5 ha to Choque.
pub fn cerro_in_parts() -> Village {
  var village = only_cerro(400)
  ids = village.households.keys()
  lend_parts(edit village, village.plots.keys()[0], village.start, [(ids[0], 100), (ids[1], 50)])
  village
}

// Each household can sow one plot a year. That's all of Mamani's share, and half of Apaza's.
pub const uneven_holdings: List<Holding> = [
  Holding { name: "Alto", owner: "Apaza", area: 50 },
  Holding { name: "Bajo", owner: "Apaza", area: 50, was_just_sown: true },
  Holding { name: "Cerro", owner: "Mamani", area: 100 },
  Holding { name: "Duna", owner: "Mamani", area: 100, was_just_sown: true },
]

// Mamani holds Alto, Bajo and Cerro, and Apaza holds Duna. All rest in 2027 and 2028.
//
//     Alto (1 ha) -- Bajo (0.5 ha) -- Cerro (0.8 ha)
//           \         /
//           Duna (1 ha)
pub fn four_strips() -> (Village, [PlotId; 4]) {
  var village = short_plan(2, ["Apaza", "Mamani"], [])
  [apaza, mamani] = village.households.keys() else panic("there are two households")
  alto = village.add_plot("Alto", mamani, 100, Spot { x: 0, y: 0 })
  bajo = village.add_plot("Bajo", mamani, 50, Spot { x: 130, y: 0 })
  cerro = village.add_plot("Cerro", mamani, 80, Spot { x: 260, y: 0 })
  duna = village.add_plot("Duna", apaza, 100, Spot { x: 65, y: 113 })
  village.set_neighbors(bajo, [alto, cerro])
  village.set_neighbors(duna, [alto, bajo])
  (village, [alto, bajo, cerro, duna])
}

pub fn open_village(village: Village) -> BrowserTab {
  tab = open_blank_tab()
  tab.store(:local, "village", json.encode(village))
  tab.visit("/")
  tab
}

// Opens the small village on the Village screen.
pub fn open_register() -> BrowserTab {
  tab = open_village(small_village())
  tab.click("Village")
  tab
}

pub fn saved(tab: BrowserTab) -> Village? {
  json.try_decode<Village>(try tab.stored(:local, "village"))
}

// Chooses a file with this village on the Village screen, and leaves the question open.
pub fn choose_copy(tab: BrowserTab, village: Village) {
  tab.add_file("copy.json", "application/json", json.encode(village).bytes)
  tab.type(css("input[type=file]"), "copy.json")
  expect becomes_true(10s, () => tab.is_visible("Open {village.name}?"))
}

pub fn open_year(tab: BrowserTab, year: Int) { tab.click(css(".years .year", text: "{year}")) }

pub fn column(tab: BrowserTab, use: Str) -> List<Text> {
  tab.texts(css(".column[data-use={use}] strong"))
}

pub fn headlines(tab: BrowserTab) -> List<Text> { tab.texts(css(".concern h3")) }

// Each household's harvest in the open year, in order of name.
pub fn harvests_by_name(tab: BrowserTab) -> List<Text> {
  areas = tab.texts(css(".harvests span")).map(tile => Text(tile.cut(',').0))
  names = tab.texts(css(".harvests strong"))
  List.filled_by(names.size, at => "{names[at]} {areas[at]}").sorted()
}

// The rows of "Loans", each as its household, what it lent, what it borrowed and its net.
pub fn account_rows(tab: BrowserTab) -> List<Text> {
  tab.texts(css(".loans tbody :is(th, td)")).chunks(4).map(row => row.join(" | "))
}

pub fn drag_to(tab: BrowserTab, plot: Str, use: Str) {
  tab.drag(css(".plot-card strong", text: plot), css(".column[data-use={use}] ul"))
}

// Thirty households with four plots each, laid out in a honeycomb, and ten years still to plan.
pub fn large_village() -> Village {
  var village = Village("Salinas", 2030, 10)
  village.set_rules(Rules { largest_bare_stretch: 500, least_pasture: 1000 })
  for number in 1..=30 { _ = add_household(edit village, "Household {number}", 80) }

  for at in 0..120 {
    spot = Spot { x: 130 * (at % 15) + 65 * (at / 15 % 2), y: 113 * (at / 15) }
    near = village.plots.keys().filter(other => {
      (village.plot(other).spot.x - spot.x).abs() <= 130
        and (village.plot(other).spot.y - spot.y).abs() <= 113
    })

    id = village.add_plot(
      "Plot {at + 1}",
      village.households.keys()[at * 7 % 30],
      80 + at * 13 % 60,
      spot,
    )
    village.set_neighbors(id, near)
  }

  village
}
