import test_tabs { css, open_tab }
import ../pages { column, drag_to, new_village, open_village, open_year, small_village }
import ../rules/helpers { add_household, add_plot }
import ../rules/land { Rules, Season }
import ../rules/village { Village }

with test_tabs

test "each plot is in one column, with its owner, its area and the rest that it needs" {
  tab = open_village(small_village())
  expect tab.texts(css(".column h2")) == ["Sown 2.7 ha", "Resting 1.8 ha", "Grazed 0.55 ha"]
  expect column(tab, "sown") == ["Alto", "Duna"] and column(tab, "grazed") == ["Era"]
  expect column(tab, "resting") == ["Bajo", "Cerro"]
  expect tab.texts(css("[data-use=resting] .who")) == ["Mamani · 1 ha", "Quispe · 0.8 ha"]
  expect tab.texts(css("[data-use=resting] .readiness")) == ["Kept for 2031", "Needs 2 years"]
  open_year(tab, 2031)
  expect column(tab, "sown") == ["Bajo"]
}

test "a drag changes the open year, rechecks the later ones, and is saved" {
  tab = open_village(small_village())
  expect tab.texts(css(".verdict")) == ["1 concern", "1 concern", "1 concern", "1 concern"]
  drag_to(tab, "Bajo", "sown")
  expect column(tab, "sown") == ["Alto", "Bajo", "Duna"]
  expect tab.texts(css(".verdict")) == ["1 concern", "3 concerns", "1 concern", "1 concern"]
  tab.reload()
  open_year(tab, 2031)
  expect tab.texts(css("[data-use=sown] .readiness")) == ["Too soon by 2 years"]
}

test "a drag can be undone and redone" {
  tab = open_village(small_village())
  expect tab.is_disabled("Undo")
  drag_to(tab, "Alto", "grazed")
  tab.click("Undo")
  expect column(tab, "grazed") == ["Era"] and tab.is_disabled("Undo")
  tab.press("ctrl+shift+z")
  expect column(tab, "grazed") == ["Alto", "Era"]
  tab.press("ctrl+z")
  expect column(tab, "grazed") == ["Era"]
}

test "two tabs share the plan, and neither can undo the other's work" {
  first = open_village(small_village())
  second = open_tab("/")
  drag_to(first, "Alto", "grazed")
  drag_to(second, "Bajo", "grazed")
  expect column(first, "grazed") == ["Alto", "Bajo", "Era"]
  expect first.is_disabled("Undo") and not second.is_disabled("Undo")
}

test "moving a lent plot within its column keeps the loan" {
  var village = small_village()
  village.set_season(village.plots.keys()[0], village.start, :lent(village.households.keys()[1]))
  tab = open_village(village)
  tab.drag(css(".plot-card strong", text: "Alto"), css(".plot-card strong", text: "Duna"))
  expect tab.texts(css(".loan")) == ["Lent to Quispe"] and tab.is_disabled("Undo")
}

test "a card counts down to the year when its plot can be sown, skipping grazing that isn't rest" {
  var village = Village("Llica", 2030, 5)
  village.set_rules(Rules { rest_years: 2, grazing_is_rest: false })
  _ = add_plot(edit village, add_household(edit village, "Mamani", 100), 100, "S.g..")
  tab = open_village(village)
  advice = ["Rested", "Needs 2 years", "Needs 1 year", "Needs 1 year", "Ready to sow"]
  for offset, expected in advice {
    open_year(tab, 2030 + offset)
    expect tab.texts(css(".readiness")) == [expected]
    expect (tab.count(css(".plot-card.ready")) == 1) == (offset == 0 or offset == 4)
  }
}

test "a drag that was begun in one year isn't dropped in another" {
  tab = open_village(small_village())
  tab.point_at(css(".plot-card strong", text: "Bajo"), 5, 5)
  tab.pointer_down()
  tab.point_at(css(".column[data-use=grazed] ul"), 20, 20)
  other = open_tab("/?screen=village")
  other.click("Close 2030…")
  other.click("Close the year")
  tab.pointer_up()
  expect tab.is_visible("To settle for 2031") and column(tab, "grazed") == ["Era"]
}

// A plot rests for one year, and the only one is planned from 2027 as `row` says.
fn one_plot(row: Str, grazing_is_rest: Bool = true) -> Village {
  var village = new_village(["Apaza", "Mamani"], [])
  village.set_rules(Rules { ..village.rules, grazing_is_rest })
  _ = add_plot(edit village, village.households.keys()[0], 100, row)
  village
}

test "a rested plot is kept for its next crop, even one that's lent" {
  var village = one_plot("")
  crop = each(Season.sown, Season.lent(village.households.keys()[1]))
  village.set_season(village.plots.keys()[0], village.start + 1, crop)
  tab = open_village(village)
  expect tab.texts(css(".readiness")) == ["Kept for 2028"]
    and tab.count(css(".plot-card.ready")) == 0
}

test "a plot is ready only if it could rest again before its next crop" {
  (row, grazing_is_rest, expected) = each(
    ("..S", false, "Ready to sow"),
    (".gS", true, "Ready to sow"),
    (".gS", false, "Kept for 2029"),
    ("..SS", true, "Ready to sow"),
  )

  tab = open_village(one_plot(row, grazing_is_rest: grazing_is_rest))
  expect tab.texts(css(".readiness")) == [expected]
}

test "a plot that's kept can still be sown, and its next crop is then flagged" {
  tab = open_village(one_plot(".gS", grazing_is_rest: false))
  drag_to(tab, "Plot 1", "sown")
  open_year(tab, 2029)
  expect tab.texts(css(".readiness")) == ["Too soon by 1 year"]
}

test "a card shows each part, and dragging it away ends them until that's undone" {
  tab = open_village(pages.cerro_in_parts())
  expect column(tab, "sown") == ["Cerro"] and tab.texts(css("[data-use=sown] h2")) == ["Sown 4 ha"]
  expect tab.texts(css(".loan")) == ["1 ha to Apaza", "0.5 ha to Choque"]
  expect pages.harvests_by_name(tab) == ["Apaza 1 ha", "Choque 0.5 ha", "Mamani 2.5 ha"]
  expect pages.headlines(tab) == ["Choque is 0.5 ha short"]
  for use in ["resting", "sown"] { drag_to(tab, "Cerro", use) }

  expect pages.harvests_by_name(tab) == ["Apaza 0 ha", "Choque 0 ha", "Mamani 4 ha"]
  for _ in 0..2 { tab.click("Undo") }

  expect tab.texts(css(".loan")) == ["1 ha to Apaza", "0.5 ha to Choque"]
}
