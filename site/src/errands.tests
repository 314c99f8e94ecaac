// Tries every form and question against what another tab may do while it's open.
import test_tabs { BrowserTab, css, open_tab, role }
import ./meanwhile { Meanwhile, save_from_another_tab }
import ./pages { choose_copy, four_strips, new_village, open_village, saved, small_village }
import ./rules/helpers
import ./rules/land { Household, Rules, Spot }
import ./rules/village { Village }

with test_tabs

// Everything that waits for the secretary before it changes the village.
table Errand       | screen: Str | opener: Str           | finish: Str {
  add_household    | "Village"   | "Add a household"     | "Save"
  rename_household | "Village"   | "Edit Apaza"          | "Save"
  remove_household | "Village"   | "Edit Apaza"          | "Remove"
  add_plot         | "Village"   | "Add a plot"          | "Save"
  rename_plot      | "Village"   | "Edit Alto"           | "Save"
  remove_plot      | "Village"   | "Edit Alto"           | "Remove"
  join             | "Village"   | "Join two plots…"     | "Save"
  set_pasture      | "Village"   | "Change the rules"    | "Save"
  close_year       | "Village"   | "Close 2030…"         | "Close the year"
  drop_year        | "Village"   | "Drop 2033"           | "Drop the year"
  new_village      | "Village"   | "Start a new village" | "Save"
  open_copy        | "Village"   | ""                    | "Open"
  lend_part        | "Plan"      | "Change Alto"         | "Save"
  draft            | "Plan"      | "Draft all years"     | "Use this draft"
}

const new_name = "Loma"

// Apaza holds no plot, so it can be removed.
fn llica() -> Village {
  var village = small_village()
  _ = helpers.add_household(edit village, "Apaza", 100)
  village
}

// Opens Llica, and does all of the errand but its last click.
fn Errand.begin(self) -> BrowserTab {
  tab = open_village(llica())
  tab.click(@screen)
  if self is :open_copy { choose_copy(tab, four_strips().0) } else { tab.click(@opener) }

  match self {
    :rename_household | :rename_plot | :new_village => tab.type("Name", new_name)
    :add_household => {
      tab.type("Name", new_name)
      tab.type("Agreed share, in hectares", "1")
    }
    :add_plot => {
      tab.type("Name", new_name)
      tab.type("Held by", "Apaza")
      tab.type("Area, in hectares", "1")
    }
    :join => {
      tab.type("Plot to keep", "Alto")
      tab.type("Neighbor to join to it", "Bajo")
    }
    :set_pasture => tab.type("Least pasture, in hectares", "7")
    :lend_part => {
      tab.click("Lend part…")
      tab.type("Apaza, in hectares", "0.2")
    }
    else => {}
  }

  tab
}

fn is_refused(tab: BrowserTab) -> Bool { tab.has_text(css("body"), "Another tab has changed this") }

test "every form and question changes the village, if no other tab has" {
  set_time_limit(5m)
  errand = each(Errand.all)
  tab = errand.begin()
  tab.click(errand.finish)
  expect saved(tab) != llica() and not is_refused(tab)
}

// It has Llica's name and ids, and differs in nothing that a form shows.
fn open_lookalike_in_another_tab() {
  var lookalike = llica()
  lookalike.move_plot(lookalike.plots.keys()[3], Spot { x: 500, y: 500 })
  other = open_tab("/?screen=village")
  choose_copy(other, lookalike)
  other.click("Open")
}

test "no form or question changes a village that has taken the place of its own" {
  set_time_limit(5m)
  errand = each(Errand.all)
  tab = errand.begin()
  open_lookalike_in_another_tab()
  theirs = saved(tab)
  tab.click(errand.finish)
  expect saved(tab) == theirs and is_refused(tab)
}

test "a plot's menu closes when another tab replaces the village" {
  tab = open_village(llica())
  tab.click("Change Alto")
  expect tab.is_visible(role(:menuitemradio, "Graze"))
  open_lookalike_in_another_tab()
  expect not tab.is_visible(role(:menuitemradio, "Graze"))
}

test "no form or question changes a village that's been renamed, even if this tab hasn't heard" {
  set_time_limit(5m)
  errand = each(Errand.all)
  tab = errand.begin()
  var village = llica()
  Meanwhile.rename_village.carry_out(edit village)
  save_from_another_tab(tab, village, is_heard: false)
  tab.click(errand.finish)
  expect saved(tab) == village and is_refused(tab)
}

// The errands that edit or remove what's there. Joining and lending have such tests of their own.
const corrections: List<Errand> = [
  :rename_plot, :remove_plot, :rename_household, :remove_household, :set_pasture, :close_year,
  :drop_year,
]

// Does just what she asked for, to the village as it is by then.
fn correct(edit village: Village, errand: Errand) {
  (alto, apaza) = (village.plots.keys()[0], village.households.keys()[2])
  plot = copy village.plot(alto)
  match errand {
    :rename_plot => village.change_plot(alto, new_name, plot.owner, plot.area)
    :remove_plot => village.remove_plot(alto)
    :rename_household =>
      village.change_household(apaza, Household { ..village.household(apaza), name: new_name })
    :remove_household => village.remove_household(apaza)
    :set_pasture => village.set_rules(Rules { ..village.rules, least_pasture: 700 })
    :close_year => village.close_year(village.start)
    :drop_year => village.drop_last_year()
    else => panic("it's one of the corrections")
  }
}

// It has a plot with Alto's id and a household with Apaza's, but they're strangers.
fn with_the_same_ids() -> Village {
  var village = new_village(["Colque"], [])
  village.rename("Salinas")
  owner = helpers.add_household(edit village, "Condori", 100)
  for _ in 0..5 { _ = helpers.add_plot(edit village, owner, 10, "") }

  _ = helpers.add_household(edit village, "Huanca", 100)
  village
}

test "a form or a question does just what she asked, or nothing, whatever another tab has done" {
  set_time_limit(5m)
  var village = llica()
  [alto, bajo, cerro, _, era] = village.plots.keys() else panic("there are five plots")
  [_, quispe, apaza] = village.households.keys() else panic("there are three households")
  out_of_sight: List<Meanwhile> = [
    :graze(alto, village.start + 1),
    :set_neighbors(bajo, [era, cerro, alto]),
  ]
  at_the_end: List<Meanwhile> = [:graze(bajo, village.end - 1), :add_year, :drop_year]
  others: List<Meanwhile> = [
    :give(alto, quispe),
    :resize(alto, 121),
    :enter_last_crop(alto),
    :enter_past_grazing(alto),
    :set_neighbors(era, [alto]),
    :cut_share(apaza),
    :lengthen_rest,
    :rename_village,
    :replace_with(with_the_same_ids()),
  ]

  (errand, meanwhile) = (each(corrections), each(out_of_sight + at_the_end + others))
  tab = errand.begin()
  meanwhile.carry_out(edit village)
  save_from_another_tab(tab, village)
  tab.click(errand.finish)

  if out_of_sight.has(meanwhile) { expect not is_refused(tab) }
  if meanwhile is :replace_with(_) { expect is_refused(tab) }
  if errand is :drop_year and at_the_end.has(meanwhile) { expect is_refused(tab) }
  if not is_refused(tab) { correct(edit village, errand) }

  expect saved(tab) == village
}
