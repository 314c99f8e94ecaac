import test_tabs { BrowserTab, css, open_blank_tab, open_tab }
import ../pages { account_rows, cerro_in_parts, open_village, small_village }
import ../rules/helpers { add_household, lend_parts }
import ../rules/land { Household, Spot }
import ../rules/village { Village }

with test_tabs

fn open_overview() -> BrowserTab {
  tab = open_village(small_village())
  tab.click("All years")
  tab
}

fn rows(tab: BrowserTab, tiles: Str) -> List<Text> {
  tab.texts(css(tiles)).chunks(4).map(row => row.join(" | "))
}

test "the sheet has every harvest, every use and every concern" {
  tab = open_overview()
  expect rows(tab, ".tile.harvest")
    == ["1.2 ha | 1 ha | 0 ha, short | 1.2 ha", "1.5 ha | 0 ha, short | 0.8 ha | 0 ha, short"]
  expect rows(tab, "button.tile") == [
    "Sown | Resting | Resting | Sown",
    "Resting | Sown | Resting | Resting",
    "Resting | Resting | Sown | Resting",
    "Sown | Resting | Resting | Resting",
    "Grazed | Grazed | Grazed | Grazed",
  ]
  expect tab.texts(css(".agenda li")) == [
    "2030 Llamas on Era are beside the crop on Duna.",
    "2031 Quispe has no harvest.",
    "2032 Mamani has no harvest.",
    "2033 Quispe has no harvest.",
  ]
}

test "the sheet names the plots that lie bare" {
  tab = open_tab("/?screen=years")
  expect tab.texts(css(".agenda li"))[3]
    .ends_with(" 3.8 ha lie bare to the wind on Molino, Laguna and Paja Brava.")
}

test "a cell changes its own year, and the rest of its row is rechecked" {
  tab = open_overview()
  tab.click("2032: Alto, resting")
  tab.click(css("[role=menuitemradio]:first-of-type"))
  expect rows(tab, "button.tile")[0] == "Sown | Resting | Sown, too soon | Sown, too soon"
  expect rows(tab, ".tile.harvest")[0] == "1.2 ha | 1 ha | 0 ha, short | 0 ha, short"
}

test "a cell's menu warns and lends for its own year, and not the one that's open" {
  tab = open_overview()
  tab.click("2032: Alto, resting")
  expect tab.texts(css("[role=menuitemradio]")) == ["Sow too soon by 1 year", "Rest", "Graze"]
  tab.press("escape")
  tab.click("2031: Bajo, sown")
  tab.click("Sow and lend to")
  tab.click(css("[role=menuitemradio]", text: "Quispe"))
  expect rows(tab, "button.tile")[1] == "Resting | Lent to Quispe | Resting | Resting"
}

test "a harvest that's only a little short is marked" {
  var village = small_village()
  village.change_household(village.households.keys()[0], Household { name: "Mamani", share: 120 })
  tab = open_village(village)
  tab.click("All years")
  expect tab.texts(css(".tile.harvest.alarm"))[..2] == ["1 ha, short", "0 ha, short"]
}

test "the sheet has a row for every household, however many there are" {
  var village = small_village()
  for number in 3..=120 { _ = add_household(edit village, "Newcomer {number}", 100) }

  tab = open_village(village)
  tab.click("All years")
  expect rows(tab, ".tile.harvest").size == 120
}

// Apaza lends its only plot in every year from 2027.
fn open_long_plan(years: Int, borrower: Str) -> BrowserTab {
  var village = Village("Llica", 2027, years)
  alto =
    village.add_plot("Alto", add_household(edit village, "Apaza", 100), 100, Spot { x: 0, y: 0 })
  to = add_household(edit village, borrower, 100)
  for year in village.start..village.end { village.set_season(alto, year, :lent(to)) }

  tab = open_village(village)
  tab.click("All years")
  tab
}

// A landscape A4 sheet, less a margin of 1 cm all round.
fn print_on_a4(tab: BrowserTab) {
  tab.resize(1047, 718)
  tab.set_printing(true)
}

// Each table's top row, without the numbers that say which column it's sorted by first.
fn headings(tab: BrowserTab) -> List<Text> {
  tab.texts(css("section:not(.loans) thead tr")).map(row => {
    row
      .replace("Plot 2 Household 1", "Plot Household")
      .replace("Plot2 Household1", "Plot Household")
  })
}

fn years_from(first: Int, count: Int) -> Text {
  List.filled_by(count, at => "{first + at}").join(" ")
}

fn is_cut_off(tab: BrowserTab) -> Bool {
  tab.overflows_horizontally(css("html, .overview :has(> table), th, td, .tile"))
}

test "twenty years are printed in two blocks, and are one table on the screen" {
  tab = open_long_plan(20, "Mamani")
  on_screen = ["Household Share", "Plot Household"].map(first => "{first} {years_from(2027, 20)}")
  expect headings(tab) == on_screen
  print_on_a4(tab)
  expect not is_cut_off(tab)
  expect headings(tab) == [
    "Household Share {years_from(2027, 10)}",
    "Household Share {years_from(2037, 10)}",
    "Plot Household {years_from(2027, 10)}",
    "Plot Household {years_from(2037, 10)}",
  ]
  tab.set_printing(false)
  expect headings(tab) == on_screen
  tab.click("2027: Alto, sown for Mamani")
  tab.click("Graze")
  tab.set_printing(true)
  expect tab.texts(css("button.tile"))[..2] == ["Grazed", "Lent to Mamani"]
}

test "a printout of any length fits the sheet, and has every cell of the screen in the same order" {
  set_time_limit(5m)
  years = each(1, 10, 11, 19, 20)
  tab = open_long_plan(years, each("Mamani", "Choquehuanca Quispecondori"))
  tab.click(css("section:first-child th:first-child button"))
  tab.click(css("section:first-child th:first-child button"))
  (harvests, uses) = (tab.texts(css(".tile.harvest")), tab.texts(css("button.tile")))
  print_on_a4(tab)
  expect not is_cut_off(tab)

  var blocks = List<Text>(), cells = List<Text>()
  for from in 0..years by 10 {
    to = min(from + 10, years)
    blocks.push(years_from(2027 + from, to - from))
    for row in harvests.chunks(years) { cells.extend(row[from..to]) }
  }

  expect headings(tab)
    == blocks.map(block => "Household Share {block}")
      + blocks.map(block => "Plot Household {block}")
  expect tab.texts(css(".tile.harvest")) == cells and tab.texts(css("button.tile")) == uses
}

fn open_ten_years_of_parts() -> BrowserTab {
  var village = Village("Llica", 2027, 10)
  ids = ["Apaza", "Choque", "Choquehuanca Quispecondori", "Mamani"].map(
    name => add_household(edit village, name, 100)
  )
  cerro = village.add_plot("Cerro", ids[3], 400, Spot { x: 0, y: 0 })
  for year in village.start..village.end {
    lend_parts(edit village, cerro, year, [(ids[0], 100), (ids[1], 50), (ids[2], 125)])
  }

  tab = open_village(village)
  tab.click("All years")
  tab
}

test "ten years with three parts in each are all on the screen, and all fit the sheet" {
  tab = open_ten_years_of_parts()
  parts = "1 ha to Apaza|0.5 ha to Choque|1.25 ha to Choquehuanca Quispecondori|".repeat(10)
  expect tab.texts(css(".tile .part")).join("|") + "|" == parts
  print_on_a4(tab)
  expect not is_cut_off(tab) and tab.texts(css(".tile .part")).join("|") + "|" == parts
}

test "on paper, each part is set apart from the next" {
  tab = open_ten_years_of_parts()
  print_on_a4(tab)
  for cell in tab.bounding_boxes(css(".tile .part")).chunks(3) {
    for at in 1..3 {
      expect cell[at].y >= cell[at - 1].y + cell[at - 1].height + 3.0
    }
  }
}

test "Loans counts the parts of a plot that's sown too soon, on the screen and on paper" {
  var village = cerro_in_parts()
  village.set_last_sown(village.plots.keys()[0], village.start - 1)
  tab = open_village(village)
  tab.click("All years")
  if each(false, true) { print_on_a4(tab) }

  expect tab.texts(css(".tile.harvest")) == List.filled(3, "0 ha, short")
  expect account_rows(tab) == [
    "Apaza | 0 ha | 1 ha | 1 ha borrowed",
    "Choque | 0 ha | 0.5 ha | 0.5 ha borrowed",
    "Mamani | 1.5 ha | 0 ha | 1.5 ha lent",
  ]
}

test "Loans follows a closed year's parts when they're cut to fit a smaller plot" {
  tab = open_village(cerro_in_parts())
  for step in ["Village", "Close 2027…", "Close the year", "Edit Cerro"] { tab.click(step) }

  tab.type("Area, in hectares", "1.2")
  tab.click("Save")
  tab.click("All years")
  expect account_rows(tab) == [
    "Apaza | 0 ha | 1 ha | 1 ha borrowed",
    "Choque | 0 ha | 0.2 ha | 0.2 ha borrowed",
    "Mamani | 1.2 ha | 0 ha | 1.2 ha lent",
  ]
}

// The page wrote this before a plot could be lent in parts.
const saved_before_parts = `{"name":"Llica","rules":{"rest_years":1,"grazing_is_rest":true,"bare_years":1,"largest_bare_stretch":300,"least_pasture":0},"households":[[1,{"name":"Apaza","share":100}],[2,{"name":"Mamani","share":100}]],"plots":[[3,{"name":"Cerro","owner":2,"area":400,"spot":{"x":0,"y":0},"seasons":["resting","resting","resting","resting","resting","resting","resting","resting","resting","resting","resting","resting","resting","resting","resting",{"lent":1}]}]],"borders":[],"start":15,"end":16,"record_begins":2012,"next_id":4}`

test "a village that was saved before parts opens with its whole loan, and Loans counts it" {
  tab = open_blank_tab()
  tab.store(:local, "village", saved_before_parts)
  tab.visit("/?screen=years")
  expect tab.texts(css("button.tile")) == ["Lent to Apaza"]
  expect account_rows(tab)
    == ["Apaza | 0 ha | 4 ha | 4 ha borrowed", "Mamani | 4 ha | 0 ha | 4 ha lent"]
}
