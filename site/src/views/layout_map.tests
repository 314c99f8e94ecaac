import test_tabs { BrowserTab, css }
import ../pages { open_register }

with test_tabs

const label_of_alto = ".field[aria-label^='Move Alto'] .name"

fn drag_alto_toward_era(tab: BrowserTab) {
  tab.hover(css(label_of_alto))
  tab.pointer_down()
  tab.hover(css(".field .name", text: "Duna"))
  tab.hover(css(".field .name", text: "Era"))
}

fn x_of_alto(tab: BrowserTab) -> F64 {
  tab.attribute(css(label_of_alto), "x")?.to_float() else panic("Alto isn't on the map")
}

test "a dragged field is saved where it's dropped, as one step" {
  tab = open_register()
  drag_alto_toward_era(tab)
  tab.pointer_up()

  // Era is at 520.
  expect (x_of_alto(tab) - 520.0).abs() < 3.0
  tab.click("Undo")
  expect x_of_alto(tab) == 0.0 and tab.is_disabled("Undo")
}

test "Escape in the middle of a drag puts the field back" {
  tab = open_register()
  drag_alto_toward_era(tab)
  expect x_of_alto(tab) > 500.0
  tab.press("escape")
  tab.pointer_up()
  expect x_of_alto(tab) == 0.0 and tab.is_disabled("Undo")
}

test "the arrow keys move a field" {
  tab = open_register()
  tab.press_in("Move Alto with the arrow keys", "left")
  expect x_of_alto(tab) == -15.0
}
