// The example in README.md, a step at a time. If either changes, change the other.
import test_tabs { BrowserTab, css, open_tab }
import ./pages { drag_to, headlines }

with test_tabs

// Opens a form, types in each of these fields, and saves it.
fn fill_in(tab: BrowserTab, opener: Str, fields: [(Str, Str)]) {
  tab.click(opener)
  for (label, text) in fields { tab.type(label, text) }

  tab.click("Save")
}

test "the example in README.md runs as shown" {
  tab = open_tab("/")
  fill_in(tab, "Start your own", [("Name", "Llica"), ("First year to plan", "2027")])
  fill_in(tab, "Change the rules", [
    ("Rest between crops", "1 year"),
    ("Least pasture, in hectares", "1"),
  ])
  for (name, share) in [("Mamani", "1"), ("Apaza", "0.5")] {
    fill_in(tab, "Add a household", [("Name", name), ("Agreed share, in hectares", share)])
  }

  for (name, area) in [("Alto", "1.5"), ("Bajo", "1.5"), ("Cerro", "1")] {
    tab.click("Add a plot")
    tab.type("Name", name)
    tab.type("Held by", "Mamani")
    tab.type("Area, in hectares", area)
    if name == "Bajo" {
      tab.type(css("#neighbors"), "Alto")
      tab.press("enter")
    }

    tab.click("Save")
  }

  tab.click("Plan")
  expect headlines(tab)
    == ["Mamani has no harvest", "Apaza has no harvest", "The llamas have nowhere to graze"]
  drag_to(tab, "Alto", "sown")
  tab.click("Agree: Mamani lends 0.5 ha of Alto to Apaza")
  expect headlines(tab) == ["The llamas have nowhere to graze"]
  tab.click("Draft all years")
  expect tab.is_visible("With 11 changes, the plan goes from 16 concerns to 0.")
  tab.click("Use this draft")
  tab.click("All years")
  expect tab.texts(css("button.tile")).chunks(2).map(two_years => two_years.join(", "))
    == List<Text>.filled(3, "Sown 0.5 ha to Apaza, Resting")
      + List<Text>.filled(3, "Resting, Sown 0.5 ha to Apaza")
      + List<Text>.filled(3, "Grazed, Grazed")
  expect tab.is_visible("Nothing, in any year.")
  expect tab.is_enabled("Print for the assembly")
}
