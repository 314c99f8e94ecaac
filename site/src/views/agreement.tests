import test_tabs { css, open_tab }
import ../pages { headlines, open_register, open_village, open_year, small_village }

with test_tabs

test "new rules are shown, and every year is checked against them" {
  tab = open_register()
  tab.click("Change the rules")
  tab.type("Rest between crops", "3 years")
  tab.type("Bare after a harvest", "2 years")
  tab.click("A year of grazing counts as rest")
  tab.type("Largest bare stretch, in hectares", "4.5")
  tab.type("Least pasture, in hectares", "0")
  tab.click("Save")
  expect tab.texts(css(".rules b")) == ["3 years", "doesn't count", "2 years", "4.5 ha", "0 ha"]
  tab.click("Plan")
  open_year(tab, 2033)
  expect headlines(tab)
    == ["Alto is sown too soon", "Mamani has no harvest", "Quispe has no harvest"]
}

test "a blank limit isn't taken for zero" {
  tab = open_register()
  tab.click("Change the rules")
  tab.type("Least pasture, in hectares", "")
  tab.click("Save")
  expect tab.is_visible("The least pasture has to be from 0 to 10,000 ha.")
}

test "saving the rules untouched changes none of them" {
  var village = small_village()
  village.set_rules(Rules {
    rest_years: 7,
    grazing_is_rest: false,
    bare_years: 4,
    largest_bare_stretch: 1,
    least_pasture: 2,
  })

  tab = open_village(village)
  tab.click("Village")
  tab.click("Change the rules")
  tab.click("Save")
  expect tab.texts(css(".rules b")) == ["7 years", "doesn't count", "4 years", "0.01 ha", "0.02 ha"]
  expect tab.is_disabled("Undo")
}

test "an open form doesn't put back the shorter rest that another tab has replaced" {
  tab = open_register()
  tab.click("Change the rules")
  other = open_tab("/?screen=village")
  other.click("Change the rules")
  other.type("Rest between crops", "4 years")
  other.click("Save")
  tab.type("Least pasture, in hectares", "1")
  tab.click("Save")
  expect other.texts(css(".rules b"))[0] == "4 years"
}
