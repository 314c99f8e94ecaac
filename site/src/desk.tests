import json
import test_tabs { BrowserTab, css, open_tab, role }
import ./pages { choose_copy, four_strips, open_village, saved }
import ./rules/helpers { add_household }
import ./rules/land { Spot }

with test_tabs

// Everything that waits for her before it changes the village.
table Errand       | screen: Str | opener: Str           | finish: Str {
  add_household    | "Village"   | "Add a household"     | "Save"
  edit_household   | "Village"   | "Edit Choque"         | "Save"
  remove_household | "Village"   | "Edit Choque"         | "Remove"
  add_plot         | "Village"   | "Add a plot"          | "Save"
  edit_plot        | "Village"   | "Edit Alto"           | "Save"
  remove_plot      | "Village"   | "Edit Alto"           | "Remove"
  join             | "Village"   | "Join two plots…"     | "Save"
  rules            | "Village"   | "Change the rules"    | "Save"
  close_year       | "Village"   | "Close 2027…"         | "Close the year"
  drop_year        | "Village"   | "Drop 2028"           | "Drop the year"
  new_village      | "Village"   | "Start a new village" | "Save"
  open_copy        | "Village"   | ""                    | "Open"
  lend_part        | "Plan"      | "Change Alto"         | "Save"
  draft            | "Plan"      | "Draft all years"     | "Use this draft"
}

fn Errand.begin(self, tab: BrowserTab) {
  tab.click(@screen)
  if self is :open_copy { choose_copy(tab, pages.small_village()) } else { tab.click(@opener) }

  match self {
    :edit_household | :edit_plot | :new_village => tab.type("Name", "Era")
    :add_household => {
      tab.type("Name", "Quispe")
      tab.type("Agreed share, in hectares", "1")
    }
    :add_plot => {
      tab.type("Name", "Era")
      tab.type("Held by", "Apaza")
      tab.type("Area, in hectares", "1")
    }
    :join => {
      tab.type("Plot to keep", "Alto")
      tab.type("Neighbor to join to it", "Bajo")
    }
    :rules => tab.type("Least pasture, in hectares", "7")
    :lend_part => tab.click("Lend part…")
    else => {}
  }
}

fn llica() -> Village {
  var (made, [_, _, cerro, _]) = four_strips()
  _ = add_household(edit made, "Choque", 100)
  made.set_season(cerro, made.end - 1, :grazed)
  made
}

// It has Llica's name and ids, and differs in nothing that a form shows.
fn lookalike() -> Village {
  var made = llica()
  made.move_plot(made.plots.keys()[3], Spot { x: 500, y: 500 })
  made
}

fn open_lookalike_in_another_tab() {
  other = open_tab("/?screen=village")
  choose_copy(other, lookalike())
  other.click("Open")
}

// A tab that was frozen may not have heard of the other's work.
type Meanwhile = nothing | lookalike | unheard

test "no form or question changes a village other than the one that it was opened on" {
  set_time_limit(5m)
  (errand, meanwhile) = (each(Errand.all), each(Meanwhile.all))
  tab = open_village(llica())
  errand.begin(tab)
  match meanwhile {
    :nothing => {}
    :lookalike => open_lookalike_in_another_tab()
    :unheard => {
      var salinas = llica()
      salinas.rename("Salinas")
      tab.store(:local, "village", json.encode(salinas), is_heard: false)
    }
  }

  before = saved(tab)
  tab.click(errand.finish)
  expect (saved(tab) == before) == (meanwhile != :nothing)
  expect tab.has_text(css("body"), "Another tab has changed this") == (meanwhile != :nothing)
}

test "a plot's menu closes when another tab replaces the village" {
  tab = open_village(llica())
  tab.click("Change Alto")
  expect tab.is_visible(role(:menuitemradio, "Graze"))
  open_lookalike_in_another_tab()
  expect not tab.is_visible(role(:menuitemradio, "Graze"))
}

test "Undo doesn't bring back a village over another tab's, even if this tab hasn't heard" {
  tab = open_village(llica())
  tab.click("Village")
  tab.click("Add 2029")
  tab.store(:local, "village", json.encode(lookalike()), is_heard: false)
  tab.click("Undo")
  expect saved(tab) == lookalike()
}

test "changes that find no room are kept on the screen, and saved once there's room" {
  tab = open_village(llica())
  tab.click("Village")
  tab.set_storage_full(true)
  for year in [2029, 2030] { tab.click("Add {year}") }

  tab.set_storage_full(false)
  tab.click("Add 2031")
  tab.reload()
  expect tab.is_visible("Planned from 2027 to 2031")
}

test "Undo brings back a village that she replaced, and her next change is made to that one" {
  tab = open_village(pages.small_village())
  tab.click("Village")
  tab.click("Start a new village")
  tab.type("Name", "Nueva")
  tab.click("Save")
  tab.click("Undo")
  expect tab.stored(:local, "village") == json.encode(pages.small_village())
    and tab.is_enabled("Redo")
  tab.click("Add a household")
  tab.type("Name", "Apaza")
  tab.type("Agreed share, in hectares", "1")
  tab.click("Save")
  var expected = pages.small_village()
  _ = add_household(edit expected, "Apaza", 100)
  expect saved(tab) == expected and tab.is_disabled("Redo")
}
