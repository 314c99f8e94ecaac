import json
import test_tabs { css, wait }
import ../pages { new_village, open_village, saved, small_village }
import ../rules/helpers { add_household }
import ../rules/land { Household, HouseholdId, Rules }
import ../rules/village { Village }

with test_tabs

// Everything on this screen that waits for her, with what she types and the button that ends it.
table Errand       | opener: Str        | field: Str                   | finish: Str {
  rename_plot      | "Edit Alto"        | "Name"                       | "Save"
  remove_plot      | "Edit Alto"        | ""                           | "Remove"
  rename_household | "Edit Apaza"       | "Name"                       | "Save"
  remove_household | "Edit Apaza"       | ""                           | "Remove"
  set_pasture      | "Change the rules" | "Least pasture, in hectares" | "Save"
  close_year       | "Close 2030…"      | ""                           | "Close the year"
  drop_year        | "Drop 2033"        | ""                           | "Drop the year"
}

const typed = "7"

fn guest_of(village: Village) -> HouseholdId { village.households.keys()[2] }

// Does just what she asked for, to the village as it is by then.
fn Errand.carry_out(self, edit village: Village) {
  (alto, guest) = (village.plots.keys()[0], guest_of(village))
  plot = copy village.plot(alto)
  match self {
    :rename_plot => village.change_plot(alto, typed, plot.owner, plot.area)
    :remove_plot => village.remove_plot(alto)
    :rename_household =>
      village.change_household(guest, Household { ..village.household(guest), name: typed })
    :remove_household => village.remove_household(guest)
    :set_pasture => village.set_rules(Rules { ..village.rules, least_pasture: 700 })
    :close_year => village.close_year(village.start)
    :drop_year => village.drop_last_year()
  }
}

// What another tab may do in the meantime. The first two touch nothing that she's looking at.
type Meanwhile =
  | drag
  | other_plot
  | owner
  | area
  | last_crop
  | past_grazing
  | border
  | share
  | rest
  | name
  | last_years_use
  | longer_plan
  | shorter_plan
  | new_village

fn Meanwhile.carry_out(self, edit village: Village) {
  [alto, bajo, cerro, _, era] = village.plots.keys() else panic("there are five plots")
  [mamani, quispe, guest] = village.households.keys() else panic("there are three households")
  match self {
    :drag => village.set_season(alto, village.start + 1, :grazed)
    :other_plot => village.set_neighbors(bajo, [era, cerro, alto])
    :owner => village.change_plot(alto, "Alto", quispe, 120)
    :area => village.change_plot(alto, "Alto", mamani, 121)
    :last_crop => village.set_last_sown(alto, village.start - 1)
    :past_grazing => village.set_past_grazing(alto, [village.start - 1])
    :border => village.set_neighbors(era, [alto])
    :share => village.change_household(guest, Household { name: "Apaza", share: 1 })
    :rest => village.set_rules(Rules { ..village.rules, rest_years: 5 })
    :name => village.rename("Salinas")
    :last_years_use => village.set_season(bajo, village.end - 1, :grazed)
    :longer_plan => village.add_year()
    :shorter_plan => village.drop_last_year()
    :new_village => village = with_the_same_ids()
  }
}

// It has a plot with Alto's id and a household with Apaza's, but they're strangers.
fn with_the_same_ids() -> Village {
  var village = new_village(["Colque"], [])
  village.rename("Salinas")
  owner = add_household(edit village, "Condori", 100)
  for _ in 0..5 { _ = helpers.add_plot(edit village, owner, 10, "") }

  _ = add_household(edit village, "Huanca", 100)
  village
}

test "a form or a question does just what she asked, or nothing, whatever another tab has done" {
  set_time_limit(5m)
  (errand, meanwhile) = (each(Errand.all), each(Meanwhile.all))
  var village = small_village()
  _ = add_household(edit village, "Apaza", 100)
  tab = open_village(village)
  tab.click("Village")
  tab.click(errand.opener)
  if not errand.field.is_empty() { tab.type(errand.field, typed) }

  meanwhile.carry_out(edit village)
  tab.store(:local, "village", json.encode(village))
  wait(1s)
  tab.click(errand.finish)

  is_refused = tab.has_text(css("body"), "Another tab")
  if meanwhile is :drag | :other_plot { expect not is_refused }
  if meanwhile is :new_village { expect is_refused }
  if errand is :drop_year and meanwhile is :last_years_use | :longer_plan | :shorter_plan {
    expect is_refused
  }

  if not is_refused { errand.carry_out(edit village) }

  expect saved(tab) == village
}
