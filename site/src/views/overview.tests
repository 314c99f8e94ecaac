import test_tabs { BrowserTab, css }
import ../pages { open_village, small_village }

with test_tabs

fn open_overview() -> BrowserTab {
  tab = open_village(small_village())
  tab.click("All years")
  tab
}

fn rows(tab: BrowserTab, tiles: Str) -> List<Text> {
  tab.texts(css(tiles)).chunks(4).map(row => row.join(" | "))
}

test "the sheet has every harvest, every use and every concern" {
  tab = open_overview()
  expect rows(tab, ".tile.harvest")
    == ["1.2 ha | 1 ha | 0 ha, short | 1.2 ha", "1.5 ha | 0 ha, short | 0.8 ha | 0 ha, short"]
  expect rows(tab, "button.tile") == [
    "Sown | Resting | Resting | Sown",
    "Resting | Sown | Resting | Resting",
    "Resting | Resting | Sown | Resting",
    "Sown | Resting | Resting | Resting",
    "Grazed | Grazed | Grazed | Grazed",
  ]
  expect tab.texts(css(".agenda li")) == [
    "2030 Llamas on Era are beside the crop on Duna.",
    "2031 Quispe has no harvest.",
    "2032 Mamani has no harvest.",
    "2033 Quispe has no harvest.",
  ]
}

test "a cell changes its own year, and the rest of its row is rechecked" {
  tab = open_overview()
  tab.click("2032: Alto, resting")
  tab.click(css("[role=menuitemradio]:first-of-type"))
  expect rows(tab, "button.tile")[0] == "Sown | Resting | Sown, too soon | Sown, too soon"
  expect rows(tab, ".tile.harvest")[0] == "1.2 ha | 1 ha | 0 ha, short | 0 ha, short"
}
