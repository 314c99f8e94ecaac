import test_tabs { BrowserTab, css, open_tab }
import ../meanwhile { save_from_another_tab }
import ../pages {
  column, new_village, open_register, open_village, open_year, saved, small_village,
}
import ../rules/helpers { add_plot }
import ../rules/land { Season }
import ../rules/village { Village }

with test_tabs

test "a closed year leaves the board, but its crops still need their rest" {
  tab = open_register()
  tab.click("Close 2030…")
  tab.click("Cancel")
  expect tab.is_visible("Planned from 2030 to 2033")
  tab.click("Close 2030…")
  tab.click("Close the year")
  tab.click("Plan")
  expect tab.texts(css(".years .year")) == ["2031", "2032", "2033", "2034"]
  expect column(tab, "resting") == ["Alto", "Cerro", "Duna"]
  expect tab.texts(css("[data-use=resting] .readiness"))
    == ["Needs 2 years", "Needs 1 year", "Needs 2 years"]
}

test "dropping the open year opens the one before, and one year always stays" {
  tab = open_village(small_village())
  open_year(tab, 2033)
  tab.click("Village")
  for year in [2033, 2032, 2031] {
    tab.click("Drop {year}")
    tab.click("Drop the year")
  }

  expect tab.is_disabled("Drop 2030")
  tab.click("Add 2031")
  tab.click("Plan")
  expect tab.is_visible("To settle for 2031") and column(tab, "resting").size == 5
}

test "two tabs that are both asked to close a year close only that one" {
  first = open_register()
  second = open_tab("/?screen=village")
  for tab in [first, second] { tab.click("Close 2030…") }

  for tab in [first, second] { tab.click("Close the year") }

  expect second.is_visible("That year is no longer in the plan.")
  expect first.is_visible("Planned from 2031 to 2034")
}

test "Undo goes back two hundred steps" {
  set_time_limit(2m)
  tab = open_village(Village("Llica", 2030, 1))
  tab.click("Village")
  for _ in 0..100 {
    tab.click("Add 2031")
    tab.click("Drop 2031")
  }

  for _ in 0..200 { tab.click("Undo") }

  expect tab.is_disabled("Undo") and tab.is_visible("Planned for 2030")
}

test "a year isn't closed in a village that another tab has started since she was asked" {
  tab = open_register()
  tab.click("Close 2030…")
  other = open_tab("/?screen=village")
  other.click("Start a new village")
  other.type("Name", "Salinas")
  other.type("First year to plan", "2040")
  other.click("Save")
  tab.click("Close the year")
  expect other.is_visible("Planned from 2040 to 2045")
}

// The only plot is planned from 2027 to 2032 as `row` says.
fn open_span(row: Str) -> BrowserTab {
  var village = new_village(["Apaza"], [])
  _ = add_plot(edit village, village.households.keys()[0], 100, row)
  tab = open_village(village)
  tab.click("Village")
  tab
}

test "a year of rest is dropped at once, and one with grazing only if she says so" {
  tab = open_span("....g.")
  tab.click("Drop 2032")
  expect tab.is_visible("Planned from 2027 to 2031")
  tab.click("Drop 2031")
  expect tab.is_visible("Drop 2031?")
  tab.click("Cancel")
  expect tab.is_visible("Planned from 2027 to 2031")
  tab.click("Drop 2031")
  tab.click("Drop the year")
  expect tab.is_visible("Planned from 2027 to 2030")
}

test "a double click drops one year of rest, and no year with grazing" {
  tab = open_span("...g..")
  tab.double_click("Drop 2032")
  expect tab.is_visible("Planned from 2027 to 2031")
  tab.click("Drop 2031")
  tab.double_click("Drop 2030")
  expect tab.is_visible("Planned from 2027 to 2030")
}

test "two tabs that are both asked to drop a year drop only that one" {
  first = open_span("....g.")
  first.click("Drop 2032")
  second = open_tab("/?screen=village")
  for tab in [first, second] { tab.click("Drop 2031") }

  for tab in [first, second] { tab.click("Drop the year") }

  expect second.has_text(css("body"), "Another tab has changed this")
  expect first.is_visible("Planned from 2027 to 2030")
}

// A tab that was frozen may not have heard of the other's work.
test "without a yes, Drop takes a year just when every plot rests in it, as it's saved" {
  var village = small_village()
  village.add_year()
  tab = open_village(village)
  tab.click("Village")
  season =
    each(Season.resting, Season.sown, Season.grazed, Season.lent(village.households.keys()[0]))
  village.set_season(village.plots.keys()[each(2, 4)], village.end - 1, season)
  save_from_another_tab(tab, village, is_heard: each(true, false))
  tab.click("Drop 2034")
  if season == :resting { village.drop_last_year() }

  expect saved(tab) == village
}

test "a double click doesn't answer the question that appears under it" {
  tab = open_span(".....g")
  tab.resize(360, 740)
  tab.click("Drop 2032")
  (drop, answer) =
    (tab.bounding_box(css(".span button:last-child")), tab.bounding_box("Drop the year"))
  tab.click("Cancel")

  // The question is centered, so at this height its button is where Drop is.
  tab.resize(360, 740 + (2.0 * (drop.y - answer.y)).to_int_clamped(-300, 1000))
  tab.double_click("Drop 2032")
  expect tab.is_visible("Planned from 2027 to 2032")
  expect tab.bounding_box("Drop the year").overlaps(drop)
}
