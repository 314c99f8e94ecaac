import json
import test_tabs { BrowserTab, css }
import ../meanwhile { Meanwhile, save_from_another_tab }
import ../pages {
  account_rows, column, four_strips, harvests_by_name, headlines, open_village, saved,
}
import ../rules/land { Spot }

with test_tabs

fn open_form(village: Village) -> BrowserTab {
  tab = open_village(village)
  tab.click("Village")
  tab.click("Join two plots…")
  tab
}

fn choose(tab: BrowserTab, kept: Str, other: Str) {
  tab.type("Plot to keep", kept)
  tab.type("Neighbor to join to it", other)
}

fn outcome(tab: BrowserTab) -> List<Text> { tab.texts(css(".outcome p")) }

fn rows(tab: BrowserTab, table: Str, columns: Int) -> List<Text> {
  tab.texts(css("{table} tbody :is(th, td)")).chunks(columns).map(row => row.join(" | "))
}

test "Bajo is joined to Alto, and one Undo brings the village back" {
  (village, [alto, _, _, _]) = four_strips()
  tab = open_form(village)
  choose(tab, "Alto", "Bajo")
  expect outcome(tab) == ["Alto would be 1.5 ha, and Bajo would be removed."]
  tab.click("Save")
  expect tab.count(css("dialog[open]")) == 0
  expect rows(tab, ".plots", 5) == [
    "Alto | Mamani | 1.5 ha | Long ago | Cerro, Duna",
    "Cerro | Mamani | 0.8 ha | Long ago | Alto",
    "Duna | Apaza | 1 ha | Long ago | Alto",
  ]
  expect rows(tab, ".households", 4) == ["Apaza | 1 ha | 1 | 1 ha", "Mamani | 1 ha | 2 | 2.3 ha"]
  expect saved(tab).map(it => it.plot(alto).spot) == village.plot(alto).spot
  tab.click("Plan")
  expect column(tab, "resting") == ["Alto", "Cerro", "Duna"]
  expect tab.texts(css(".field .name")) == ["Alto", "Cerro", "Duna"]
  tab.click("All years")
  expect tab.count(css("button.tile")) == 6 and not tab.screen().contains("Bajo")
  tab.click("Undo")
  expect tab.stored(:local, "village") == json.encode(village) and tab.is_disabled("Undo")
}

test "only the neighbors that the same household holds are offered" {
  tab = open_form(four_strips().0)
  offered = css("select[aria-label^=Neighbor] option")
  tab.type("Plot to keep", "Alto")
  expect tab.texts(offered) == ["Choose…", "Bajo"]
  tab.type("Plot to keep", "Bajo")
  expect tab.texts(offered) == ["Choose…", "Alto", "Cerro"]
  tab.type("Plot to keep", "Duna")
  expect tab.count(offered) == 0
  expect outcome(tab) == ["Duna can't be joined, since none of its neighbors is Apaza's."]
}

test "nothing is saved until both are chosen, and choosing another plot to keep starts over" {
  (village, _) = four_strips()
  tab = open_form(village)
  tab.click("Save")
  expect tab.is_visible("Choose a plot to keep, with a neighbor that the same household holds.")
  choose(tab, "Alto", "Bajo")
  tab.type("Plot to keep", "Cerro")
  expect outcome(tab).is_empty() and tab.value("Neighbor to join to it") == ""
  tab.click("Save")
  expect tab.is_visible("Choose the neighbor to join to it.") and saved(tab) == village
}

fn sown_beside_grazing() -> Village {
  var (village, [alto, bajo, cerro, _]) = four_strips()
  village.set_season(alto, village.start, :sown)
  for id in [bajo, cerro] { village.set_season(id, village.start, :grazed) }

  village
}

test "the other plot's grazing goes, and the kept plot's crop covers both" {
  tab = open_form(sown_beside_grazing())
  choose(tab, "Alto", "Bajo")
  expect outcome(tab)[1..] == ["Bajo's grazing in 2027 goes with it."]
  tab.click("Save")
  tab.click("Plan")
  expect harvests_by_name(tab) == ["Apaza 0 ha", "Mamani 1.5 ha"]
  expect headlines(tab).filter(it => it.starts_with("Llamas"))
    == ["Llamas on Cerro are beside the crop on Alto"]
}

test "the other plot's crop goes, and the kept plot's grazing covers both" {
  tab = open_form(sown_beside_grazing())
  choose(tab, "Bajo", "Alto")
  expect outcome(tab)
    == ["Bajo would be 1.5 ha, and Alto would be removed.", "Alto's crop in 2027 goes with it."]
  tab.click("Save")
  tab.click("Plan")
  expect tab.texts(css(".column[data-use=grazed] .area")) == ["1.5 ha", "0.8 ha"]
  expect column(tab, "grazed") == ["Bajo", "Cerro"] and headlines(tab).has("Mamani has no harvest")
}

test "every planned year that goes is named, and no closed one" {
  var (village, [_, bajo, _, _]) = four_strips()
  for _ in 0..4 { village.add_year() }

  lent = Season.lent(village.households.keys()[0])
  for offset, season in [Season.grazed, :sown, :grazed, lent, :resting, :grazed] {
    village.set_season(bajo, village.start + offset, season)
  }

  village.close_year(village.start)
  tab = open_form(village)
  choose(tab, "Alto", "Bajo")
  expect outcome(tab)[1..] == [
    "Bajo's crops in 2028 and 2030 go with it, including what's lent.",
    "Bajo's grazing in 2029 and 2032 goes with it.",
  ]
}

test "a whole loan keeps its area, as a part" {
  var (village, [alto, _, _, _]) = four_strips()
  village.set_season(alto, village.start, :lent(village.households.keys()[0]))
  tab = open_form(village)
  choose(tab, "Alto", "Bajo")
  tab.click("Save")
  tab.click("Plan")
  expect tab.texts(css(".loan")) == ["1 ha to Apaza"]
  expect harvests_by_name(tab) == ["Apaza 1 ha", "Mamani 0.5 ha"]
  tab.click("All years")
  expect account_rows(tab)
    == ["Apaza | 0 ha | 1 ha | 1 ha borrowed", "Mamani | 1 ha | 0 ha | 1 ha lent"]
}

test "a plot that's joined to one just harvested has to rest, and she's told first" {
  var (village, [alto, bajo, _, _]) = four_strips()
  village.set_last_sown(bajo, village.start - 1)
  is_sown = each(false, true)
  if is_sown { village.set_season(alto, village.start, :sown) }

  tab = open_form(village)
  choose(tab, "Bajo", "Cerro")
  expect outcome(tab).size == 1
  choose(tab, "Alto", "Bajo")
  spoiled = if is_sown { " That makes its crop in 2027 too soon." } else { "" }
  expect outcome(tab)[1..] == ["Bajo still needs 1 year of rest, so all of Alto would.{spoiled}"]
  tab.click("Save")
  expect rows(tab, ".plots", 5)[0] == "Alto | Mamani | 1.5 ha | 2026 | Cerro, Duna"
  tab.click("Plan")
  expect tab.texts(css(".readiness"))[0]
    == if is_sown { "Too soon by 1 year" } else { "Needs 1 year" }
  expect not tab.screen().contains("Sow Alto")
}

test "a join may come to 10,000 ha, and no more" {
  var (village, [alto, _, _, _]) = four_strips()
  area = each(999_950, 999_951)
  village.change_plot(alto, "Alto", village.plot(alto).owner, area)
  tab = open_form(village)
  choose(tab, "Alto", "Bajo")
  shown = outcome(tab)
  tab.click("Save")
  if area == 999_950 {
    expect shown == ["Alto would be 10,000 ha, and Bajo would be removed."]
    expect saved(tab).map(it => it.plot(alto).area) == 1_000_000
  } else {
    why = "A plot can't be over 10,000 ha, so those two can't be joined."
    expect shown.has(why) and tab.has_text(css(".toast[data-kind=error]"), why)
    expect saved(tab) == village and tab.is_disabled("Undo")
  }
}

// What another tab may do to either plot, or to the village, that stops a join.
fn in_the_way(village: Village, id: PlotId) -> List<Meanwhile> {
  [
    :resize(id, village.plot(id).area + 1),
    :give(id, village.households.keys()[0]),
    :graze(id, village.end - 1),
    :remove_plot(id),
    :rename_plot(id),
    :enter_last_crop(id),
    :set_neighbors(id, []),
    :lengthen_rest,
    :close_year,
    :rename_village,
    :replace_with_a_copy,
  ]
}

test "a join is refused if another tab changes either plot, before or after she chooses" {
  set_time_limit(2m)
  var (village, [alto, bajo, _, _]) = four_strips()
  tab = open_form(village)
  has_chosen = each(false, true)
  if has_chosen { choose(tab, "Alto", "Bajo") }

  each(in_the_way(village, each(alto, bajo))).carry_out(edit village)
  save_from_another_tab(tab, village)
  if not has_chosen { choose(tab, "Alto", "Bajo") }

  tab.click("Save")
  expect saved(tab) == village and tab.count(css(".toast[data-kind=error]")) == 1
}

test "a join is refused if another tab has given both plots away, even if this tab hasn't heard" {
  var (village, [alto, bajo, _, _]) = four_strips()
  tab = open_form(village)
  choose(tab, "Alto", "Bajo")
  for id in [alto, bajo] {
    Meanwhile.give(id, village.households.keys()[0]).carry_out(edit village)
  }

  save_from_another_tab(tab, village, is_heard: each(true, false))
  tab.click("Save")
  expect saved(tab) == village and tab.has_text(css("body"), "Another tab has changed this")
}

test "another tab's other work is kept, by the join and by its Undo" {
  var (village, [alto, bajo, cerro, _]) = four_strips()
  tab = open_form(village)
  choose(tab, "Alto", "Bajo")
  village.set_season(cerro, village.start, :sown)
  village.move_plot(alto, Spot { x: -50, y: 0 })
  era = village.add_plot("Era", village.plot(alto).owner, 30, Spot { x: 130, y: -113 })
  village.set_neighbors(era, [bajo])
  save_from_another_tab(tab, village)
  tab.click("Save")
  joined = saved(tab) else panic("the village is saved")
  expect joined.neighbors(era) == [alto] and joined.plot(cerro) == village.plot(cerro)
  expect joined.plot(alto) == Plot { ..village.plot(alto), area: 150 }
  tab.click("Undo")
  expect saved(tab) == village
}
