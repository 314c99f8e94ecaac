import test_tabs { BrowserTab, css, open_tab, role }
import ../pages { column, headlines, open_village, small_village }

with test_tabs

fn open_register() -> BrowserTab {
  tab = open_village(small_village())
  tab.click("Village")
  tab
}

fn row(tab: BrowserTab, number: Int) -> Text {
  tab.texts(css(".plots tbody :is(th, td)"))[5 * number..5 * number + 5].join("|")
}

test "a new plot is its neighbor's neighbor, and owes rest from its last crop" {
  tab = open_register()
  tab.click("Add a plot")
  tab.type("Name", "Faldas")
  tab.type("Held by", "Mamani")
  tab.type("Area, in hectares", "2.5")
  tab.type("Last sown", "2028")
  tab.type(css("#neighbors"), "er")
  tab.click(role(:option, "Era"))
  tab.click("Save")
  expect row(tab, 4) == "Era|Quispe|0.55 ha|Long ago|Duna, Faldas"
  expect row(tab, 5) == "Faldas|Mamani|2.5 ha|2028|Era"
  tab.click("Plan")
  expect column(tab, "resting") == ["Bajo", "Cerro", "Faldas"]
  expect tab.texts(css("[data-use=resting] .readiness"))[2] == "Needs 1 year"
}

test "a half-filled form says what's missing, and Escape leaves the village alone" {
  tab = open_register()
  tab.click("Add a plot")
  tab.type("Name", "Faldas")
  tab.click("Save")
  expect tab.is_visible("Choose the household that holds it.")
  tab.type("Held by", "Quispe")
  tab.click("Save")
  expect tab.is_visible("The area has to be from 0.01 to 10,000 ha.")
  tab.press("escape")
  expect tab.is_disabled("Undo") and tab.count(css("dialog[open]")) == 0
}

test "correcting a plot's last crop and its household rechecks the plan" {
  tab = open_register()
  tab.click("Edit Alto")
  tab.type("Last sown", "2028")
  tab.type("Held by", "Quispe")
  tab.click("Save")
  expect row(tab, 0) == "Alto|Quispe|1.2 ha|2028|Bajo"
  tab.click("Plan")
  expect headlines(tab)[..2] == ["Alto is sown too soon", "Mamani has no harvest"]
}

test "saving a form that wasn't touched changes nothing" {
  tab = open_register()
  tab.click("Edit Cerro")
  tab.click("Save")
  expect row(tab, 2) == "Cerro|Quispe|0.8 ha|2029|Bajo, Duna" and tab.is_disabled("Undo")
}

test "a removed plot takes its borders with it, and Undo brings both back" {
  tab = open_register()
  tab.click("Edit Bajo")
  tab.click("Remove")
  expect row(tab, 1) == "Cerro|Quispe|0.8 ha|2029|Duna"
  tab.click("Undo")
  expect row(tab, 1) == "Bajo|Mamani|1 ha|Long ago|Alto, Cerro"
}

test "a plot that another tab has removed isn't brought back by an open form" {
  tab = open_register()
  tab.click("Edit Bajo")
  other = open_tab("/?screen=village")
  other.click("Edit Bajo")
  other.click("Remove")
  tab.click("Save")
  expect tab.is_visible("That plot is no longer in the village.")
  expect row(other, 1) == "Cerro|Quispe|0.8 ha|2029|Duna"
}

test "a form doesn't erase the crop of a year that another tab closes while it's open" {
  tab = open_register()
  tab.click("Edit Alto")
  other = open_tab("/?screen=village")
  other.click("Close 2030…")
  other.click("Close the year")
  tab.click("Save")
  expect row(tab, 0) == "Alto|Mamani|1.2 ha|2030|Bajo" and tab.is_disabled("Undo")
}

test "a last crop can be entered as far back as the longest rest" {
  var village = small_village()
  village.set_rules(land.Rules { ..village.rules, rest_years: 15 })
  tab = open_village(village)
  tab.click("Village")
  tab.click("Edit Bajo")
  tab.type("Last sown", "2015")
  tab.click("Save")
  tab.click("Plan")
  expect tab.texts(css("[data-use=resting] .readiness")) == ["Needs 1 year", "Needs 15 years"]
}

test "an open form doesn't erase the last crop and the border that another tab has entered" {
  tab = open_register()
  tab.click("Edit Alto")
  tab.type("Name", "Alto Norte")
  other = open_tab("/?screen=village")
  other.click("Edit Alto")
  other.type("Last sown", "2029")
  other.type(css("#neighbors"), "er")
  other.click(role(:option, "Era"))
  other.click("Save")
  tab.click("Save")
  expect row(other, 0) == "Alto|Mamani|1.2 ha|2029|Bajo, Era"
  expect tab.value("Name") == "Alto Norte"
}
