import test_tabs { css }
import ../pages {
  column, headlines, new_village, open_village, open_year, small_village, uneven_holdings,
}
import ../rules/helpers { add_household }
import ../rules/land { Rules }

with test_tabs

const move_the_llamas = "Agree: Rest Era; Graze Cerro"

test "an exchange is previewed on the map, and changes the plan only when it's agreed" {
  var village = small_village()
  [_, _, cerro, duna, era] = village.plots.keys() else panic("there are five plots")
  village.set_neighbors(cerro, [])
  village.set_neighbors(duna, [era])
  tab = open_village(village)
  expect tab.texts(css(".offer .benefit"))[0] == "Settles this."
  tab.hover(move_the_llamas)
  expect tab.is_visible("If this is agreed") and tab.count(css(".trespass")) == 0
  expect tab.texts(css(".field.changed .name")) == ["Cerro", "Era"]
  expect tab.texts(css(".field[data-use=grazed] .name")) == ["Cerro"]
  expect column(tab, "grazed") == ["Era"]

  tab.click(move_the_llamas)
  expect column(tab, "grazed") == ["Cerro"] and tab.is_visible("Nothing to settle")
  expect not tab.is_visible("If this is agreed")
  tab.click("Undo")
  expect column(tab, "grazed") == ["Era"] and tab.is_disabled("Undo")
}

test "an exchange that only eases a concern says so" {
  var village = small_village()
  village.set_rules(Rules { ..village.rules, rest_years: 4 })
  tab = open_village(village)
  open_year(tab, 2031)
  expect headlines(tab) == ["Quispe has no harvest"]

  // Quispe's only rested plot is the pasture, and it's too small for the whole share.
  expect tab.texts(css(".steps li"))[0] == "Sow Era"
  expect tab.texts(css(".benefit"))[0] == "Eases this, but doesn't settle it."
}

test "no sowing is offered while no plot has rested" {
  var village = small_village()
  village.set_rules(Rules { ..village.rules, rest_years: 9, least_pasture: 0 })
  for id in village.plots.keys() { village.set_last_sown(id, village.start - 1) }

  tab = open_village(village)
  open_year(tab, 2031)
  expect tab.texts(css(".steps li")) == ["Rest Bajo"]
  expect tab.count(css(".no-exchange")) == 2
}

test "the concerns far down a long list are searched when she asks" {
  var village = small_village()
  for number in 1..=5 { _ = add_household(edit village, "Newcomer {number}", 100) }

  tab = open_village(village)
  expect headlines(tab).size == 6 and tab.count(css(".exchanges")) == 5
  tab.click("Find an exchange")
  expect tab.count(css(".exchanges")) == 6
}

test "a preview doesn't outlast a visit to another screen" {
  tab = open_village(small_village())
  tab.click("Village")
  tab.click("Plan")
  open_year(tab, 2031)
  tab.hover(css(".offer:first-of-type"))
  expect tab.is_visible("If this is agreed")
  tab.back()
  tab.click("Plan")
  expect not tab.is_visible("If this is agreed")
}

test "households with no harvest are offered their own plots, and not each other's" {
  tab = open_village(new_village(["Apaza", "Mamani"], uneven_holdings))
  expect headlines(tab) == ["Apaza has no harvest", "Mamani has no harvest"]
  expect tab.texts(css(".concern:first-of-type .steps li")) == ["Sow Alto"]
  expect tab.texts(css(".concern:last-of-type .steps li")) == ["Sow Cerro"]
}
