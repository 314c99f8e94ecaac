import test_tabs { css }
import ../pages {
  column, drag_to, headlines, new_village, open_village, open_year, small_village, uneven_holdings,
}

with test_tabs

test "a click on a field offers its uses, and says when sowing would be too soon" {
  tab = open_village(small_village())
  tab.click("Cerro, resting, bare")
  expect tab.is_visible("Cerro in 2030")
  expect tab.texts(css("[role=menuitemradio]")) == ["Sow too soon by 2 years", "Rest", "Graze"]
  tab.click("Graze")
  expect column(tab, "grazed") == ["Cerro", "Era"] and not tab.is_visible("Cerro in 2030")
}

test "a field's menu opens by the keyboard, and Escape changes nothing" {
  tab = open_village(small_village())
  tab.press_in("Bajo, resting", "enter")
  expect tab.texts(css("[role=menuitemradio]")) == ["Sow", "Rest", "Graze"]
  tab.press("escape")
  expect tab.is_disabled("Undo") and tab.is_focused("Bajo, resting")
}

test "a lent plot feeds the borrower, until it's moved out of the sown column" {
  tab = open_village(small_village())
  open_year(tab, 2031)
  tab.click("Change Bajo")
  tab.click("Sow and lend to")
  tab.click(css("[role=menuitemradio]", text: "Quispe"))
  expect headlines(tab) == ["Mamani has no harvest"]
  expect tab.texts(css(".loan")) == ["Lent to Quispe"]
  expect tab.texts(css(".field[data-use=sown] .owner")) == ["for Quispe"]
  drag_to(tab, "Bajo", "sown")
  expect tab.texts(css(".loan")) == ["Lent to Quispe"]
  drag_to(tab, "Bajo", "resting")
  drag_to(tab, "Bajo", "sown")
  expect headlines(tab) == ["Quispe has no harvest"]
}

test "the secretary may lend a plot by hand, though its owner needs it" {
  tab = open_village(new_village(["Apaza", "Mamani"], uneven_holdings))
  tab.click("Change Cerro")
  tab.click("Sow and lend to")
  tab.click(css("[role=menuitemradio]", text: "Apaza"))
  expect tab.texts(css(".harvests span")) == ["0 ha, share 1", "1 ha, share 1"]
  expect headlines(tab) == ["Mamani has no harvest"]
}
