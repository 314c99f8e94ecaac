import test_tabs { css }
import ../pages { open_register }

with test_tabs

const how_to_write_it = "Write just the number, with at most two decimals, as in 1.25."

test "an area that can't be read isn't saved, and its field says how to write it" {
  (opener, field) = each(
    ("Edit Mamani", "Agreed share, in hectares"),
    ("Edit Alto", "Area, in hectares"),
    ("Change the rules", "Least pasture, in hectares"),
  )

  tab = open_register()
  tab.click(opener)
  tab.type(field, each("1.255", "1 ha"))
  tab.click("Save")
  expect tab.texts(css("dialog [role=alert]")) == [how_to_write_it] and tab.is_focused(field)
  tab.type(field, "1.25")
  expect not tab.is_visible(how_to_write_it)
  tab.click("Save")
  tab.click("Undo")
  expect tab.is_disabled("Undo")
}
