import test_tabs { BrowserTab, css }
import ../pages { open_village, small_village }
import ../rules/helpers { add_household }
import ../rules/land { Household }

with test_tabs

fn open_overview() -> BrowserTab {
  tab = open_village(small_village())
  tab.click("All years")
  tab
}

fn rows(tab: BrowserTab, tiles: Str) -> List<Text> {
  tab.texts(css(tiles)).chunks(4).map(row => row.join(" | "))
}

test "the sheet has every harvest, every use and every concern" {
  tab = open_overview()
  expect rows(tab, ".tile.harvest")
    == ["1.2 ha | 1 ha | 0 ha, short | 1.2 ha", "1.5 ha | 0 ha, short | 0.8 ha | 0 ha, short"]
  expect rows(tab, "button.tile") == [
    "Sown | Resting | Resting | Sown",
    "Resting | Sown | Resting | Resting",
    "Resting | Resting | Sown | Resting",
    "Sown | Resting | Resting | Resting",
    "Grazed | Grazed | Grazed | Grazed",
  ]
  expect tab.texts(css(".agenda li")) == [
    "2030 Llamas on Era are beside the crop on Duna.",
    "2031 Quispe has no harvest.",
    "2032 Mamani has no harvest.",
    "2033 Quispe has no harvest.",
  ]
}

test "a cell changes its own year, and the rest of its row is rechecked" {
  tab = open_overview()
  tab.click("2032: Alto, resting")
  tab.click(css("[role=menuitemradio]:first-of-type"))
  expect rows(tab, "button.tile")[0] == "Sown | Resting | Sown, too soon | Sown, too soon"
  expect rows(tab, ".tile.harvest")[0] == "1.2 ha | 1 ha | 0 ha, short | 0 ha, short"
}

test "a cell's menu warns and lends for its own year, and not the one that's open" {
  tab = open_overview()
  tab.click("2032: Alto, resting")
  expect tab.texts(css("[role=menuitemradio]")) == ["Sow too soon by 1 year", "Rest", "Graze"]
  tab.press("escape")
  tab.click("2031: Bajo, sown")
  tab.click("Sow and lend to")
  tab.click(css("[role=menuitemradio]", text: "Quispe"))
  expect rows(tab, "button.tile")[1] == "Resting | Lent to Quispe | Resting | Resting"
}

test "a harvest that's only a little short is marked" {
  var village = small_village()
  village.change_household(village.households.keys()[0], Household { name: "Mamani", share: 120 })
  tab = open_village(village)
  tab.click("All years")
  expect tab.texts(css(".tile.harvest.alarm"))[..2] == ["1 ha, short", "0 ha, short"]
}

test "the sheet has a row for every household, however many there are" {
  var village = small_village()
  for number in 3..=120 { _ = add_household(edit village, "Newcomer {number}", 100) }

  tab = open_village(village)
  tab.click("All years")
  expect rows(tab, ".tile.harvest").size == 120
}
