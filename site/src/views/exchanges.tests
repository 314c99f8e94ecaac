import test_tabs { BrowserTab, css, wait }
import ../pages {
  Holding, column, headlines, new_village, open_register, open_village, open_year, short_plan,
  small_village, uneven_holdings,
}
import ../rules/helpers { add_household }
import ../rules/land { Household, PositiveArea, Rules, Spot }
import ../rules/village { Village }

with test_tabs

const move_the_llamas = "Agree: Rest Era; Graze Cerro"

test "an exchange is previewed on the map, and changes the plan only when it's agreed" {
  var village = small_village()
  [_, _, cerro, duna, era] = village.plots.keys() else panic("there are five plots")
  village.set_neighbors(cerro, [])
  village.set_neighbors(duna, [era])
  tab = open_village(village)
  expect tab.texts(css(".offer .benefit"))[0] == "Settles this."
  tab.hover(move_the_llamas)
  expect tab.is_visible("If this is agreed") and tab.count(css(".trespass")) == 0
  expect tab.texts(css(".field.changed .name")) == ["Cerro", "Era"]
  expect tab.texts(css(".field[data-use=grazed] .name")) == ["Cerro"]
  expect column(tab, "grazed") == ["Era"]

  tab.click(move_the_llamas)
  expect column(tab, "grazed") == ["Cerro"] and tab.is_visible("Nothing to settle")
  expect not tab.is_visible("If this is agreed")
  tab.click("Undo")
  expect column(tab, "grazed") == ["Era"] and tab.is_disabled("Undo")
}

test "an exchange that only eases a concern says so" {
  var village = small_village()
  village.set_rules(Rules { ..village.rules, rest_years: 4 })
  tab = open_village(village)
  open_year(tab, 2031)
  expect headlines(tab) == ["Quispe has no harvest"]

  // Quispe's only rested plot is the pasture, and it's too small for the whole share.
  expect tab.texts(css(".steps li"))[0] == "Sow Era"
  expect tab.texts(css(".benefit"))[0] == "Eases this, but doesn't settle it."
}

test "no sowing is offered while no plot has rested" {
  var village = small_village()
  village.set_rules(Rules { ..village.rules, rest_years: 9, least_pasture: 0 })
  for id in village.plots.keys() { village.set_last_sown(id, village.start - 1) }

  tab = open_village(village)
  open_year(tab, 2031)
  expect tab.texts(css(".steps li")) == ["Rest Bajo"]
  expect tab.count(css(".no-exchange")) == 2
}

test "the concerns far down a long list are searched when she asks" {
  var village = small_village()
  for number in 1..=5 { _ = add_household(edit village, "Newcomer {number}", 100) }

  tab = open_village(village)
  expect headlines(tab).size == 6 and tab.count(css(".exchanges")) == 5
  tab.click("Find an exchange")
  expect tab.count(css(".exchanges")) == 6
}

test "a preview doesn't outlast a visit to another screen" {
  tab = open_register()
  tab.click("Plan")
  open_year(tab, 2031)
  tab.hover(css(".offer:first-of-type"))
  expect tab.is_visible("If this is agreed")
  tab.back()
  tab.click("Plan")
  expect not tab.is_visible("If this is agreed")
}

test "households with no harvest are offered their own plots, and not each other's" {
  tab = open_village(new_village(["Apaza", "Mamani"], uneven_holdings))
  expect headlines(tab) == ["Apaza has no harvest", "Mamani has no harvest"]
  expect tab.texts(css(".concern:first-of-type .steps li")) == ["Sow Alto"]
  expect tab.texts(css(".concern:last-of-type .steps li")) == ["Sow Cerro"]
}

// Apaza holds no plot. Mamani has Cerro, which is sown in 2027, Duna, and these others, each with
// its area and last crop. The plan ends before Cerro can be sown again.
fn open_lender(rest_years: Int, others: [(Str, PositiveArea, Int)]) -> BrowserTab {
  var village = Village("Llica", 2027, 1 + rest_years)
  village.set_rules(Rules { rest_years, least_pasture: 0 })
  _ = add_household(edit village, "Apaza", 100)
  mamani = add_household(edit village, "Mamani", 100)
  cerro = village.add_plot("Cerro", mamani, 100, Spot { x: 0, y: 0 })
  village.set_season(cerro, village.start, :sown)
  _ = village.add_plot("Duna", mamani, 100, Spot { x: 130, y: 0 })
  for at, (name, area, last_sown) in others {
    id = village.add_plot(name, mamani, area, Spot { x: 260 + 130 * at, y: 0 })
    village.set_last_sown(id, village.start + last_sown - 2027)
  }

  open_village(village)
}

const lend_duna = "Agree: Mamani lends Duna to Apaza, who sows it"

test "a plot isn't lent if that leaves its owner only a small one for the next year" {
  tab = open_lender(1, [("Era", 10, 2026)])
  expect headlines(tab) == ["Apaza has no harvest"] and tab.texts(css(".steps li")) == []
  tab.click("Draft all years")
  tab.click("Use this draft")
  tab.click("All years")
  expect tab.texts(css(".tile.harvest")) == ["0 ha, short", "0.1 ha, short", "1 ha", "1 ha"]
}

test "neither of two plots is lent if its owner's next two shares need both" {
  tab = open_lender(2, [("Era", 100, 2025), ("Faja", 10, 2026)])
  expect headlines(tab) == ["Apaza has no harvest"] and tab.texts(css(".steps li")) == []
}

test "a plot is lent if its owner's other plots are enough for the later years" {
  tab = if each(true, false) {
    open_lender(1, [("Era", 100, 2026)])
  } else {
    open_lender(2, [("Era", 100, 2025), ("Faja", 100, 2026)])
  }

  expect tab.is_visible(lend_duna)
}

test "she can still lend by hand a plot that its owner needs the next year" {
  tab = open_lender(1, [("Era", 10, 2026)])
  tab.click("Change Duna")
  tab.click("Sow and lend to")
  tab.click(css("[role=menuitemradio]", text: "Apaza"))
  expect tab.texts(css(".loan")) == ["Lent to Apaza"]
}

test "each short household is offered what it lacks, and then what's left to spare" {
  var village = pages.only_cerro(250)
  village.set_season(village.plots.keys()[0], village.start, :sown)
  tab = open_village(village)
  expect tab.texts(css(".steps li"))
    == ["Mamani lends 1 ha of Cerro to Apaza", "Mamani lends 1 ha of Cerro to Choque"]
  tab.click("Agree: Mamani lends 1 ha of Cerro to Apaza")
  expect tab.texts(css(".steps li")) == ["Mamani lends 0.5 ha of Cerro to Choque"]
  expect tab.texts(css(".benefit")) == ["Eases this, but doesn't settle it."]
  wait(1s)
  tab.click("Agree: Mamani lends 0.5 ha of Cerro to Choque")
  expect pages.harvests_by_name(tab) == ["Apaza 1 ha", "Choque 0.5 ha", "Mamani 1 ha"]
  expect headlines(tab) == ["Choque is 0.5 ha short"] and tab.count(css(".offer")) == 0
}

// Only 2027 is planned. Mamani holds plots of these areas, which are named in order.
fn mamanis_plots(households: [Str], areas: [PositiveArea]) -> Village {
  names = ["Alto", "Bajo", "Cerro", "Duna"]
  short_plan(1, households, List.filled_by(areas.size, at => Holding {
    name: names[at],
    owner: "Mamani",
    area: areas[at],
  }))
}

fn steps_of_offer(tab: BrowserTab, number: Int) -> List<Text> {
  tab.texts(css(".concern:first-of-type .offer:nth-of-type({number}) .steps li"))
}

fn steps_of_draft(tab: BrowserTab) -> List<Text> {
  tab.click("Draft all years")
  tab.texts(css(".draft-years .step"))
}

test "the smallest plot that's enough is sown first" {
  tab = open_village(mamanis_plots(["Mamani"], [300, 120, 80]))
  expect steps_of_offer(tab, 1) == ["Sow Bajo"] and steps_of_offer(tab, 2) == ["Sow Alto"]
  expect steps_of_draft(tab) == ["Sow Bajo"]
}

test "the largest plot is sown first if none is enough" {
  tab = open_village(mamanis_plots(["Mamani"], [30, 60, 50]))
  expect steps_of_offer(tab, 1) == ["Sow Bajo", "Sow Cerro"]
  expect steps_of_draft(tab) == ["Sow Bajo", "Sow Cerro"]
}

// Apaza has a share of 0.5 ha, and no land.
fn with_a_small_borrower(areas: [PositiveArea]) -> Village {
  var village = mamanis_plots(["Apaza", "Mamani"], areas)
  village.change_household(village.households.keys()[0], Household { name: "Apaza", share: 50 })
  village
}

test "a loan is from the smallest crop that's enough" {
  var village = with_a_small_borrower([300, 70, 30])
  for id in village.plots.keys() { village.set_season(id, village.start, :sown) }

  tab = open_village(village)
  expect steps_of_offer(tab, 1) == ["Mamani lends 0.5 ha of Bajo to Apaza"]
  expect steps_of_draft(tab) == ["Mamani lends 0.5 ha of Bajo to Apaza"]
}

test "the plot that a draft sows for lending is the smallest that's enough" {
  var village = with_a_small_borrower([300, 70, 30, 100])
  village.set_season(village.plots.keys()[3], village.start, :sown)
  expect steps_of_draft(open_village(village))
    == ["Mamani lends 0.5 ha of Bajo to Apaza, and the whole plot is sown"]
}

test "a sowing that's too soon is mended by moving the earlier crop to another plot" {
  var village = mamanis_plots(["Mamani"], [100, 100])
  for _ in 0..2 { village.add_year() }

  for offset in 0..2 {
    village.set_season(village.plots.keys()[0], village.start + offset, :sown)
  }

  tab = open_village(village)
  open_year(tab, 2028)
  expect headlines(tab)[0] == "Alto is sown too soon"
  expect steps_of_offer(tab, 1) == ["Rest Alto in 2027", "Sow Bajo in 2027"]
  expect tab.texts(css(".benefit"))[0] == "Settles this and 1 more."
  expect steps_of_offer(tab, 2) == ["Rest Alto"]
  for step in ["Draft all years", "Use this draft", "All years"] { tab.click(step) }

  expect tab.texts(css("button.tile")) == ["Resting", "Sown", "Resting", "Sown", "Resting", "Sown"]
}
