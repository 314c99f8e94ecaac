import json
import test_tabs
import ./meanwhile { save_from_another_tab }
import ./pages { open_register, saved, small_village }
import ./rules/helpers { add_household }
import ./rules/land { Spot }

with test_tabs

test "Undo doesn't bring back a village over another tab's, even if this tab hasn't heard" {
  tab = open_register()
  tab.click("Add 2034")
  var theirs = small_village()
  theirs.move_plot(theirs.plots.keys()[3], Spot { x: 500, y: 500 })
  save_from_another_tab(tab, theirs, is_heard: false)
  tab.click("Undo")
  expect saved(tab) == theirs
}

test "changes that find no room are kept on the screen, and saved once there's room" {
  tab = open_register()
  tab.set_storage_full(true)
  for year in [2034, 2035] { tab.click("Add {year}") }

  tab.set_storage_full(false)
  tab.click("Add 2036")
  tab.reload()
  expect tab.is_visible("Planned from 2030 to 2036")
}

test "Undo brings back a village that she replaced, and her next change is made to that one" {
  tab = open_register()
  tab.click("Start a new village")
  tab.type("Name", "Nueva")
  tab.click("Save")
  tab.click("Undo")
  expect tab.stored(:local, "village") == json.encode(small_village()) and tab.is_enabled("Redo")
  tab.click("Add a household")
  tab.type("Name", "Apaza")
  tab.type("Agreed share, in hectares", "1")
  tab.click("Save")
  var expected = small_village()
  _ = add_household(edit expected, "Apaza", 100)
  expect saved(tab) == expected and tab.is_disabled("Redo")
}
