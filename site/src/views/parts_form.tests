import test_tabs { BrowserTab, css, open_tab }
import ../meanwhile { Meanwhile, save_from_another_tab }
import ../pages {
  cerro_in_parts, column, four_strips, harvests_by_name, headlines, only_cerro, open_village,
  open_year, saved,
}
import ../rules/helpers { lend_parts }

with test_tabs

fn open_form(tab: BrowserTab) {
  tab.click("Change Cerro")
  tab.click("Lend part…")
}

fn lend(tab: BrowserTab, to_apaza: Str, to_choque: Str) {
  tab.type("Apaza, in hectares", to_apaza)
  tab.type("Choque, in hectares", to_choque)
  tab.click("Save")
}

test "saving parts sows the plot, and is one step of Undo" {
  tab = open_village(only_cerro(400))
  open_form(tab)
  tab.type("Apaza, in hectares", "1")
  expect tab.is_visible("That leaves 3 ha for Mamani.")
    and not tab.is_visible("Mamani, in hectares")
  lend(tab, "1", "0.5")
  expect saved(tab) == cerro_in_parts() and tab.count(css("dialog[open]")) == 0
  tab.click("Undo")
  expect column(tab, "resting") == ["Cerro"] and tab.is_disabled("Undo")
}

test "parts may take the whole plot, but no more, and each is at least 0.01 ha" {
  tab = open_village(only_cerro(400))
  open_form(tab)
  lend(tab, "3", "1.01")
  expect tab.is_visible("The parts come to 4.01 ha, and Cerro is only 4 ha.")
  for area in ["0", "-1", "4.01", "99999999"] {
    lend(tab, "", area)
    expect tab.is_visible("The part for Choque has to be from 0.01 to 4 ha, or left empty.")
  }

  lend(tab, "1", "0.005")
  expect tab.has_text(css("dialog"), "at most two decimals") and saved(tab) == only_cerro(400)
  lend(tab, "3", "1")
  expect headlines(tab) == ["Mamani has no harvest"]
}

test "the form begins with what's lent, and one part of the whole area is a whole loan" {
  tab = open_village(cerro_in_parts())
  open_form(tab)
  expect ["Apaza", "Choque"].map(name => tab.value("{name}, in hectares")) == ["1.00", "0.50"]
  lend(tab, "4", "")
  expect tab.texts(css(".loan")) == ["Lent to Apaza"]
  open_form(tab)
  expect tab.value("Apaza, in hectares") == "4.00"
  lend(tab, "", "")
  expect harvests_by_name(tab) == ["Apaza 0 ha", "Choque 0 ha", "Mamani 4 ha"]
}

test "choosing a use or a whole loan ends the parts" {
  tab = open_village(cerro_in_parts())
  tab.click("Change Cerro")
  tab.click("Sow")
  expect tab.count(css(".loan")) == 0
  tab.click("Undo")
  tab.click("Change Cerro")
  tab.click("Sow and lend to")
  tab.click(css("[role=menuitemradio]", text: "Choque"))
  expect tab.texts(css(".loan")) == ["Lent to Choque"]
}

test "parts can be lent from All years, for the cell's own year" {
  var village = only_cerro(400)
  village.add_year()
  tab = open_village(village)
  tab.click("All years")
  tab.click("2028: Cerro, resting")
  tab.click("Lend part…")
  expect tab.is_visible("Lend part of Cerro in 2028")
  lend(tab, "", "0.5")
  expect tab.is_visible("2028: Cerro, sown, 0.5 ha to Choque")
    and tab.is_visible("2027: Cerro, resting")
}

test "with forty households, a mistake and Save are both in sight" {
  var village = only_cerro(400)
  for number in 4..=40 {
    _ = helpers.add_household(edit village, "Household {number}", 100)
  }

  // A crop last year adds the warning, which makes the form as tall as it gets.
  if each(false, true) {
    village.set_last_sown(village.plots.keys()[0], village.start - 1)
  }

  tab = open_village(village)
  tab.resize(1366, 768)
  open_form(tab)
  lend(tab, "3", "2")
  for target in [css("dialog h2"), css("dialog .alert.danger"), "Save"] {
    box = tab.bounding_box(target)
    expect box.y >= 0.0 and box.y + box.height <= 768.0
  }
}

test "the form doesn't overwrite parts that another tab has saved" {
  tab = open_village(cerro_in_parts())
  open_form(tab)
  other = open_tab("/")
  open_form(other)
  lend(other, "2", "")
  lend(tab, "1", "1")
  expect tab.has_text(css("body"), "Another tab has changed this")
  expect other.texts(css(".loan")) == ["2 ha to Apaza"]
}

test "saving is refused with a message if another tab has changed what the form shows" {
  var village = cerro_in_parts()
  village.add_year()
  [apaza, choque, _] = village.households.keys() else panic("there are three households")
  cerro = village.plots.keys()[0]
  out_of_sight = Meanwhile.graze(cerro, village.start + 1)
  in_the_way: List<Meanwhile> = [
    :graze(cerro, village.start),
    :resize(cerro, 401),
    :resize(cerro, 150),
    :give(cerro, apaza),
    :remove_plot(cerro),
    :remove_household(choque),
    :close_year,
    :rename_village,
    :replace_with_a_copy,
  ]

  meanwhile = each(in_the_way + [out_of_sight])
  tab = open_village(village)
  open_form(tab)
  meanwhile.carry_out(edit village)
  save_from_another_tab(tab, village)
  lend(tab, "1", "1")
  if meanwhile == out_of_sight {
    lend_parts(edit village, cerro, village.start, [(apaza, 100), (choque, 100)])
  }

  expect saved(tab) == village
  expect tab.count(css(".toast[data-kind=error]")) == if meanwhile == out_of_sight { 0 } else { 1 }
}

fn lacks(tab: BrowserTab) -> List<Text> { tab.texts(css(".borrowers small, .owner-lacks")) }

fn warnings(tab: BrowserTab) -> List<Text> { tab.texts(css("dialog .warning")) }

test "the form says who lacks what that year, and warns of a sowing that's too soon" {
  var (village, [_, _, cerro, _]) = four_strips()
  lend_parts(edit village, cerro, village.start, [(village.households.keys()[0], 30)])
  tab = open_village(village)
  tab.click("Change Alto")
  tab.click("Lend part…")
  expect lacks(tab) == ["Apaza lacks 0.7 ha", "Mamani lacks 0.5 ha, and holds this plot."]
    and warnings(tab).is_empty()
  tab.click("Cancel")
  open_year(tab, 2028)
  open_form(tab)
  tab.type("Apaza, in hectares", "0.2")
  expect lacks(tab) == ["Apaza lacks 1 ha", "Mamani lacks 1 ha, and holds this plot."]
  expect warnings(tab)
    == ["Sowing it is too soon by 1 year, so no part would count toward a share."]
  tab.click("Save")
  expect tab.texts(css(".too-soon :is(.loan, .readiness)"))
    == ["0.2 ha to Apaza", "Too soon by 1 year"]
}

test "a household with its share isn't said to lack any, and the year is the cell's own" {
  var village = cerro_in_parts()
  village.add_year()
  tab = open_village(village)
  open_year(tab, 2028)
  tab.click("All years")
  tab.click(css("button.tile[data-use=sown]"))
  tab.click("Lend part…")
  expect lacks(tab) == ["Choque lacks 0.5 ha"] and warnings(tab).is_empty()
}

test "what's lacking follows another tab's work on other plots, and she can still save" {
  var (village, [_, _, _, duna]) = four_strips()
  tab = open_village(village)
  open_form(tab)
  village.set_season(duna, village.start, :sown)
  save_from_another_tab(tab, village)
  expect lacks(tab) == ["Mamani lacks 1 ha, and holds this plot."]
  tab.type("Apaza, in hectares", "0.3")
  tab.click("Save")
  expect harvests_by_name(tab) == ["Apaza 1.3 ha", "Mamani 0.5 ha"]
}

test "the form stays on the screen if another tab drops its year" {
  var (village, _) = four_strips()
  tab = open_village(village)
  open_year(tab, 2028)
  open_form(tab)
  village.drop_last_year()
  save_from_another_tab(tab, village)
  expect lacks(tab).is_empty()
  tab.click("Save")
  expect saved(tab) == village
    and tab.has_text(css(".toast"), "That year is no longer in the plan.")
}
