import test_tabs { BrowserTab, css, open_tab }
import ../pages {
  Holding, headlines, open_register, open_village, saved, short_plan, small_village,
}
import ../rules/helpers { add_household }

with test_tabs

const share_field = "Agreed share, in hectares"

fn cells(tab: BrowserTab) -> List<Text> { tab.texts(css(".households tbody :is(th, td)")) }

test "a new household is listed, and is named at once for having no harvest" {
  tab = open_register()
  tab.click("Add a household")
  tab.type("Name", " Apaza ")
  tab.type(share_field, "0.75")
  tab.click("Save")
  expect cells(tab).join("|") == "Apaza|0.75 ha|0|0 ha|Mamani|1 ha|2|2.2 ha|Quispe|0.8 ha|3|2.85 ha"
  tab.click("Plan")
  expect headlines(tab)[0] == "Apaza has no harvest"
}

test "a household needs a name of its own and a share" {
  tab = open_register()
  tab.click("Add a household")
  tab.click("Save")
  expect tab.is_visible("Give the household a name.")
  tab.type("Name", "mamani")
  tab.click("Save")
  expect tab.is_visible("There's already a household called Mamani.")
  tab.type("Name", "Apaza")
  for share in ["", "0", "-1", "10000.01"] {
    tab.type(share_field, share)
    tab.click("Save")
    expect tab.is_visible("The share has to be from 0.01 to 10,000 ha.")
  }

  tab.click("Cancel")
  expect tab.is_disabled("Undo")
}

test "raising a share rechecks the plan" {
  tab = open_register()
  tab.click("Edit Mamani")
  expect tab.value(share_field) == "1.00"
  tab.type(share_field, "1.21")
  tab.click("Save")
  tab.click("Plan")
  expect headlines(tab)[0] == "Mamani is 0.01 ha short"
}

test "a household with plots can't be removed" {
  tab = open_register()
  tab.click("Edit Mamani")
  tab.click("Remove")
  expect tab.is_visible(
    "This household still has plots. Give them to another, or remove them, first."
  )
  expect cells(tab)[0] == "Mamani"
}

test "a crop that was lent to a removed household goes back to its owner" {
  var village = small_village()
  guest = add_household(edit village, "Apaza", 100)
  village.set_season(village.plots.keys()[0], village.start, :lent(guest))
  tab = open_village(village)
  expect headlines(tab)[0] == "Mamani has no harvest"
  tab.click("Village")
  tab.click("Edit Apaza")
  tab.click("Remove")
  tab.click("Plan")
  expect tab.texts(css(".harvests span")) == ["1.2 ha, share 1", "1.5 ha, share 0.8"]
}

fn fill_in_newcomer(tab: BrowserTab, name: Str) {
  tab.click("Add a household")
  tab.type("Name", name)
  tab.type(share_field, "1")
}

test "a household is added beside another tab's, unless they have the same name" {
  tab = open_village(short_plan(1, ["Apaza", "Mamani"], []))
  tab.click("Village")
  fill_in_newcomer(tab, "Quispe")
  (other, theirs) = (open_tab("/?screen=village"), each("Choque", "quispe"))
  fill_in_newcomer(other, theirs)
  other.click("Save")
  tab.click("Save")
  names = saved(tab).map(it => it.households.values().map(household => household.name))
  if theirs == "Choque" {
    expect names == ["Apaza", "Mamani", "Choque", "Quispe"]
  } else {
    expect names == ["Apaza", "Mamani", "quispe"]
    expect tab.texts(css("dialog .alert")) == ["There's already a household called quispe."]
  }
}

test "a change's own refusal is given before the one over another tab's work" {
  tab = open_village(
    short_plan(1, ["Apaza"], [Holding { name: "Alto", owner: "Apaza", area: 100 }])
  )
  tab.click("Village")
  other = open_tab("/?screen=village")
  for (it, share) in [(tab, "3"), (other, "2")] {
    it.click("Edit Apaza")
    it.type(share_field, share)
  }

  other.click("Save")
  tab.click("Remove")
  expect tab.is_visible(
    "This household still has plots. Give them to another, or remove them, first."
  )
  tab.click("Save")
  expect tab.is_visible(
    "Another tab has changed this, so nothing was saved. Open it again to see it."
  )
  expect cells(other) == ["Apaza", "2 ha", "1", "1 ha"]
}
