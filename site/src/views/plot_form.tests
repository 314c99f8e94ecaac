import random
import test_tabs { BrowserTab, css, open_tab, role }
import unicode
import ../meanwhile { save_from_another_tab }
import ../pages {
  Holding, column, headlines, new_village, open_register, open_village, saved, short_plan,
  small_village,
}
import ../rules/land { Rules, Use }
import ../rules/village { Village }

with test_tabs

fn row(tab: BrowserTab, number: Int) -> Text {
  tab.texts(css(".plots tbody :is(th, td)"))[5 * number..5 * number + 5].join("|")
}

test "a new plot is its neighbor's neighbor, and owes rest from its last crop" {
  tab = open_register()
  tab.click("Add a plot")
  tab.type("Name", "Faldas")
  tab.type("Held by", "Mamani")
  tab.type("Area, in hectares", "2.5")
  tab.type("Last sown", "2028")
  tab.type(css("#neighbors"), "er")
  tab.click(role(:option, "Era"))
  tab.click("Save")
  expect row(tab, 4) == "Era|Quispe|0.55 ha|Long ago|Duna, Faldas"
  expect row(tab, 5) == "Faldas|Mamani|2.5 ha|2028|Era"
  tab.click("Plan")
  expect column(tab, "resting") == ["Bajo", "Cerro", "Faldas"]
  expect tab.texts(css("[data-use=resting] .readiness"))[2] == "Needs 1 year"
}

test "a half-filled form says what's missing, and Escape leaves the village alone" {
  tab = open_register()
  tab.click("Add a plot")
  tab.type("Name", "Faldas")
  tab.click("Save")
  expect tab.is_visible("Choose the household that holds it.")
  tab.type("Held by", "Quispe")
  tab.click("Save")
  expect tab.is_visible("The area has to be from 0.01 to 10,000 ha.")
  tab.press("escape")
  expect tab.is_disabled("Undo") and tab.count(css("dialog[open]")) == 0
}

test "correcting a plot's last crop and its household rechecks the plan" {
  tab = open_register()
  tab.click("Edit Alto")
  tab.type("Last sown", "2028")
  tab.type("Held by", "Quispe")
  tab.click("Save")
  expect row(tab, 0) == "Alto|Quispe|1.2 ha|2028|Bajo"
  tab.click("Plan")
  expect headlines(tab)[..2] == ["Alto is sown too soon", "Mamani has no harvest"]
}

test "saving a form that wasn't touched changes nothing" {
  tab = open_register()
  tab.click("Edit Cerro")
  tab.click("Save")
  expect row(tab, 2) == "Cerro|Quispe|0.8 ha|2029|Bajo, Duna" and tab.is_disabled("Undo")
}

test "a removed plot takes its borders with it, and Undo brings both back" {
  tab = open_register()
  tab.click("Edit Bajo")
  tab.click("Remove")
  expect row(tab, 1) == "Cerro|Quispe|0.8 ha|2029|Duna"
  tab.click("Undo")
  expect row(tab, 1) == "Bajo|Mamani|1 ha|Long ago|Alto, Cerro"
}

test "a plot that another tab has removed isn't brought back by an open form" {
  tab = open_register()
  tab.click("Edit Bajo")
  other = open_tab("/?screen=village")
  other.click("Edit Bajo")
  other.click("Remove")
  tab.click("Save")
  expect tab.is_visible("That plot is no longer in the village.")
  expect row(other, 1) == "Cerro|Quispe|0.8 ha|2029|Duna"
}

test "a form doesn't erase the crop of a year that another tab closes while it's open" {
  tab = open_register()
  tab.click("Edit Alto")
  other = open_tab("/?screen=village")
  other.click("Close 2030…")
  other.click("Close the year")
  tab.click("Save")
  expect row(tab, 0) == "Alto|Mamani|1.2 ha|2030|Bajo" and tab.is_disabled("Undo")
}

test "a last crop can be entered as far back as the longest rest" {
  var village = small_village()
  village.set_rules(Rules { ..village.rules, rest_years: 15 })
  tab = open_village(village)
  tab.click("Village")
  tab.click("Edit Bajo")
  tab.type("Last sown", "2015")
  tab.click("Save")
  tab.click("Plan")
  expect tab.texts(css("[data-use=resting] .readiness")) == ["Needs 1 year", "Needs 15 years"]
}

test "an open form doesn't erase the last crop and the border that another tab has entered" {
  tab = open_register()
  tab.click("Edit Alto")
  tab.type("Name", "Alto Norte")
  other = open_tab("/?screen=village")
  other.click("Edit Alto")
  other.type("Last sown", "2029")
  other.type(css("#neighbors"), "er")
  other.click(role(:option, "Era"))
  other.click("Save")
  tab.click("Save")
  expect row(other, 0) == "Alto|Mamani|1.2 ha|2029|Bajo, Era"
  expect tab.value("Name") == "Alto Norte"
}

// What the only plot's card says for the first year.
fn advice(tab: BrowserTab) -> Text {
  tab.click("Plan")
  [only] = tab.texts(css(".readiness")) else panic("there's one plot")
  tab.click("Village")
  only
}

// A plot rests for two years, and grazing isn't rest.
fn enter_a_grazed_plot() -> BrowserTab {
  var village = new_village(["Apaza"], [])
  village.set_rules(Rules { ..village.rules, rest_years: 2, grazing_is_rest: false })
  tab = open_village(village)
  tab.click("Village")
  tab.click("Add a plot")
  tab.type("Name", "Alto")
  tab.type("Held by", "Apaza")
  tab.type("Area, in hectares", "1")
  tab.type("Last sown", "2024")
  for year in [2025, 2026] { tab.click("Grazed in {year}") }

  tab.click("Save")
  tab
}

test "a plot that was grazed before the plan isn't suggested until it has rested" {
  tab = enter_a_grazed_plot()
  expect advice(tab) == "Needs 2 years"
  tab.click("Plan")
  expect headlines(tab) == ["Apaza has no harvest"] and tab.count(css(".no-exchange")) == 1
  tab.click("Draft all years")
  tab.click("Use this draft")
  tab.click("All years")
  expect tab.texts(css("button.tile"))
    == ["Resting", "Resting", "Sown", "Resting", "Resting", "Sown"]
}

test "a year that isn't marked as grazed is rest" {
  tab = enter_a_grazed_plot()
  tab.click("Edit Alto")
  tab.click("Grazed in 2025")
  tab.click("Save")
  expect advice(tab) == "Needs 1 year"
}

test "past grazing is kept while it counts as rest" {
  tab = enter_a_grazed_plot()
  for expected in ["Ready to sow", "Needs 2 years"] {
    tab.click("Change the rules")
    tab.click("A year of grazing counts as rest")
    tab.click("Save")
    tab.click("Edit Alto")
    tab.click("Save")
    tab.reload()
    expect advice(tab) == expected
  }
}

test "a closed year's grazing outlasts a new name, and is corrected in one step" {
  var village = new_village(
    ["Apaza"],
    [Holding { name: "Alto", owner: "Apaza", area: 100, was_just_sown: true }],
  )
  village.set_rules(Rules { ..village.rules, grazing_is_rest: false })
  village.set_season(village.plots.keys()[0], village.start, :grazed)
  tab = open_village(village)
  tab.click("Village")
  tab.click("Close 2027…")
  tab.click("Close the year")
  tab.click("Edit Alto")
  expect tab.is_checked("Grazed in 2027")
  tab.type("Name", "Loma")
  tab.click("Save")
  expect advice(tab) == "Needs 1 year"
  tab.click("Edit Loma")
  tab.click("Grazed in 2027")
  tab.click("Save")
  expect advice(tab) == "Ready to sow"
  tab.click("Undo")
  expect advice(tab) == "Needs 1 year" and tab.is_visible("Edit Loma")
}

test "a plot that was last sown long ago shows no grazing boxes, and keeps its marks" {
  tab = enter_a_grazed_plot()
  tab.click("Edit Alto")
  expect tab.count(css(".grazed-years input")) == 2
  tab.type("Last sown", "Long ago, or never")
  expect tab.count(css(".grazed-years")) == 0
  for _ in 0..2 {
    tab.click("Save")
    tab.click("Edit Alto")
  }

  expect tab.count(css(".grazed-years")) == 0
  tab.type("Last sown", "2023")
  expect [2024, 2025, 2026].map(year => tab.is_checked("Grazed in {year}")) == [false, true, true]
}

test "an open form doesn't erase the grazing that another tab has marked" {
  tab = open_register()
  tab.click("Edit Alto")
  tab.type("Last sown", "2027")
  tab.click("Save")
  tab.click("Edit Alto")
  other = open_tab("/?screen=village")
  other.click("Edit Alto")
  other.click("Grazed in 2029")
  other.click("Save")
  tab.click("Save")
  expect tab.has_text(css("body"), "Another tab has changed this")
  other.click("Edit Alto")
  expect other.is_checked("Grazed in 2029")
}

// Four years were closed with the wrong uses, and she puts right all that follows the last crop.
test "whatever followed a plot's last crop, its form can record it, and its card follows" (
  recorded: [Use; 4],
  real: [Use; 4],
  grazing_is_rest: Bool,
) {
  set_time_limit(5m)
  var village = new_village(["Apaza"], [Holding { name: "Alto", owner: "Apaza", area: 100 }])
  village.set_rules(Rules { ..village.rules, rest_years: 3, grazing_is_rest })
  (alto, first) = (village.plots.keys()[0], village.start)
  for use in recorded {
    village.set_season(alto, village.start, use.season())
    village.close_year(village.start)
  }

  last_crop = real.find_last_where(use => use == :sown)
  since = (last_crop else 3) + 1
  tab = open_village(village)
  tab.click("Village")
  tab.click("Edit Alto")
  tab.type("Last sown", if last_crop is some(at) { "{2027 + at}" } else { "Long ago, or never" })
  for at in 0..since { expect not tab.is_visible("Grazed in {2027 + at}") }

  for at in since..4 {
    mark = "Grazed in {2027 + at}"
    expect tab.is_checked(mark) == (recorded[at] == :grazed)
    if tab.is_checked(mark) != (real[at] == :grazed) { tab.click(mark) }
  }

  tab.click("Save")
  kept = last_crop else 4
  after = saved(tab) else panic("a village is saved")

  // With no last crop, only the crops come off its record.
  earlier =
    recorded[..kept].map(use => if last_crop is none and use == :sown { Use.resting } else { use })
  expect after.plot(alto).seasons[first..after.start].map(season => season.use())
    == earlier + real[kept..]

  owed = 3 - real[since..].count(use => use == :resting or grazing_is_rest)
  expect advice(tab)
    == if last_crop is none or owed == 0 {
      "Ready to sow"
    } else {
      "Needs {owed.with_noun("year", "years")}"
    }
}

test "a plot can be made as small as its planned parts, and no smaller" {
  tab = open_village(pages.cerro_in_parts())
  tab.click("Village")
  tab.click("Edit Cerro")
  tab.type("Area, in hectares", "1.49")
  tab.click("Save")
  expect tab.is_visible("The parts that are lent in 2027 wouldn't fit. Make them smaller first.")
  expect saved(tab) == pages.cerro_in_parts()
  tab.type("Area, in hectares", "1.5")
  tab.click("Save")
  tab.click("Plan")
  expect headlines(tab) == ["Choque is 0.5 ha short", "Mamani has no harvest"]
}

const neighbors_field = css("#neighbors")

// Apaza holds a hectare by each of these names. In 2027 the first is sown, and the second grazed.
fn with_plots(names: [Str]) -> Village {
  var village =
    short_plan(1, ["Apaza"], names.map(name => Holding { name, owner: "Apaza", area: 100 }))
  village.set_season(village.plots.keys()[0], village.start, :sown)
  village.set_season(village.plots.keys()[1], village.start, :grazed)
  village
}

fn edit_alto(village: Village) -> BrowserTab {
  tab = open_village(village)
  tab.click("Village")
  tab.click("Edit Alto")
  tab
}

fn start_adding(village: Village, name: Str) -> BrowserTab {
  tab = open_village(village)
  tab.click("Village")
  tab.click("Add a plot")
  tab.type("Name", name)
  tab.type("Held by", "Apaza")
  tab.type("Area, in hectares", "1")
  tab
}

fn saved_neighbors(tab: BrowserTab, name: Str) -> List<Text> {
  village = saved(tab) else panic("a village is saved")
  id = village.plots.keys().first_where(id => village.plot(id).name == name)
    else panic("it's saved")
  village.neighbors(id).map(other => village.plot(other).name).sorted()
}

test "a neighbor's whole name that's left in the field is saved" {
  var village = with_plots(["Alto", "Cerro"])
  if each(false, true) {
    village.set_neighbors(village.plots.keys()[0], village.plots.keys())
  }

  tab = edit_alto(village)
  tab.type(neighbors_field, each("Cerro", " cerro"))
  if each(false, true) { tab.press("tab") }

  tab.click("Save")
  tab.click("Plan")
  expect headlines(tab) == ["Llamas on Cerro are beside the crop on Alto"]
}

test "a new plot gets the neighbor whose name is left in the field" {
  tab = start_adding(with_plots(["Alto", "Cerro"]), "Era")
  tab.type(neighbors_field, "Cerro")
  tab.click("Save")
  expect saved_neighbors(tab, "Era") == ["Cerro"]
}

test "any other text that's left in Neighbors keeps the form open, and nothing is saved" {
  village = with_plots(["Alto", "Cerro"])
  tab = edit_alto(village)
  tab.type("Area, in hectares", "2")
  left = each("Cer", "Loma", "Alto")
  tab.type(neighbors_field, left)
  tab.click("Save")
  expect tab.texts(css("dialog .alert"))
    == ["“{left}” hasn't been added as a neighbor. Pick a plot from the list, or clear the field."]
  expect saved(tab) == village
}

test "a plot isn't saved without a neighbor that she picked, and another tab has since joined away" {
  var village = with_plots(["Alto", "Bajo"])
  [alto, bajo] = village.plots.keys() else panic("there are two plots")
  village.set_neighbors(alto, [bajo])
  tab = start_adding(village, "Era")
  tab.type(neighbors_field, "Ba")
  tab.click(role(:option, "Bajo"))
  village.join_plots(alto, bajo)
  save_from_another_tab(tab, village, is_heard: each(true, false))
  tab.click("Save")
  expect saved(tab) == village and tab.has_text(css("body"), "Another tab has changed this")
}

test "Enter picks the plot whose whole name she typed, unless she has moved to another" {
  tab = edit_alto(with_plots(["Alto", "Pampa", "Jacha Pampa"]))
  tab.type(neighbors_field, "Pampa")
  way = each("enter", "down", "click")
  if way == "down" { tab.press("down") }
  if way == "click" { tab.click(role(:option, "Jacha Pampa")) } else { tab.press("enter") }

  tab.click("Save")
  expect saved_neighbors(tab, "Alto") == [if way == "enter" { "Pampa" } else { "Jacha Pampa" }]
  tab.click("Plan")
  expect headlines(tab).has("Llamas on Pampa are beside the crop on Alto") == (way == "enter")
}

test "Enter on the name of a plot that's a neighbor already adds no other" {
  tab = edit_alto(with_plots(["Alto", "Pampa", "Jacha Pampa"]))
  for _ in 0..2 {
    tab.type(neighbors_field, "Pampa")
    tab.press("enter")
    expect tab.value(neighbors_field) == ""
  }

  tab.click("Save")
  expect saved_neighbors(tab, "Alto") == ["Pampa"]
}

test "a neighbor's name is matched whatever its case, but not without its accents" {
  tab = edit_alto(with_plots(["Alto", "Ñawi", "Nawi"]))
  (typed, presses_enter, expected) =
    each(("ñawi", false, "Ñawi"), ("ñawi", true, "Ñawi"), ("Nawi", true, "Nawi"))
  tab.type(neighbors_field, typed)
  if presses_enter { tab.press("enter") }

  tab.click("Save")
  expect saved_neighbors(tab, "Alto") == [expected]
}

// Each name is part of another, and "Pampa" isn't the first of those in the alphabet.
table Name     | text: Str {
  pampa        | "Pampa"
  jacha_pampa  | "Jacha Pampa"
  pampa_quenua | "Pampa Queñua"
}

type Spelling = exact | capitals | spaced

fn Spelling.of(self, name: Name) -> Text {
  match self {
    :exact => name.text
    :capitals => unicode.upper(name.text)
    :spaced => " {name.text}  "
  }
}

type Step = click | enter | remove
type Leftover = nothing | spaces | whole | part

// The field needs Chromium, where a tab is slow to open, so one tab makes all the drawn edits.
test "a plot is saved with just the neighbors that she entered, or she's told why not" {
  set_time_limit(5m)
  tab = edit_alto(with_plots(["Alto"] + Name.all.map(name => name.text)))
  var entered = Set<Text>(), rng = random.new(1)
  for _ in 0..60 {
    for _ in 0..rng.below(4) {
      (name, spelling) = (Name.all[rng.below(3)], Spelling.all[rng.below(3)])
      match Step.all[rng.below(3)] {
        :click => if entered.add(name.text) {
          tab.type(neighbors_field, "amp")
          tab.click(role(:option, name.text))
        }
        :enter => {
          tab.type(neighbors_field, spelling.of(name))
          tab.press("enter")
          entered.add(name.text)
        }
        :remove => if entered.swap_remove(name.text) { tab.click("Remove: {name.text}") }
      }
    }

    (name, spelling) = (Name.all[rng.below(3)], Spelling.all[rng.below(3)])
    match Leftover.all[rng.below(4)] {
      :nothing => {}
      :spaces => tab.type(neighbors_field, "  ")
      :whole => {
        tab.type(neighbors_field, spelling.of(name))
        entered.add(name.text)
      }
      :part => {
        before = saved(tab)
        tab.type(neighbors_field, name.text[1..])
        tab.click("Save")
        expect saved(tab) == before and tab.has_text(css("dialog .alert"), "hasn't been added")
        tab.type(neighbors_field, "")
      }
    }

    tab.click("Save")
    expect Set.of(saved_neighbors(tab, "Alto")) == entered
    tab.click("Edit Alto")
  }
}
