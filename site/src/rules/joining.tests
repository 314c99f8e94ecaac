import json
import ./account
import ../pages { four_strips }
import ./helpers { Few, Sketch, add_household, lend_parts, seasons_of, village_from }
import ./land { Part, PlotId }
import ./village { Village }

test "the kept plot has the area of both, and borders each of their neighbors once" {
  var (village, [alto, bajo, cerro, duna]) = four_strips()
  was = copy village.plot(alto)
  village.join_plots(alto, bajo)
  expect village.plots.keys() == [alto, cerro, duna]
  expect village.plot(alto) == Plot { ..was, area: 150 }
  expect village.neighbors(alto).sorted_by(id => Int(id)) == [cerro, duna]
  expect village.neighbors(cerro) == [alto] and village.neighbors(duna) == [alto]
}

test "a whole loan becomes a part, parts stay as they are, and the other plot's loans go" {
  var (village, [alto, bajo, _, _]) = four_strips()
  village.add_year()
  (apaza, year) = (village.households.keys()[0], village.start)
  choque = add_household(edit village, "Choque", 100)
  village.set_season(alto, year, :lent(apaza))
  lend_parts(edit village, alto, year + 1, [(apaza, 60), (choque, 40)])
  village.set_season(bajo, year + 2, :lent(choque))
  village.join_plots(alto, bajo)
  expect village.plot(alto).seasons[year..] == [
    :shared([Part { to: apaza, area: 100 }]),
    :shared([Part { to: apaza, area: 60 }, Part { to: choque, area: 40 }]),
    :resting,
  ]
}

test "a join that can't be made says why, and changes nothing" {
  var (village, [alto, bajo, cerro, duna]) = four_strips()
  mamani = village.plot(alto).owner
  village.change_plot(alto, "Alto", mamani, 999_951)
  before = copy village
  expect village.join_plots(alto, bajo) fails :too_large
  expect village.join_plots(bajo, duna) fails :different_owners
  expect village.join_plots(alto, cerro) fails :not_neighbors
  expect village.join_plots(bajo, bajo) fails :not_neighbors
  expect village.join_plots(alto, PlotId(99)) fails :no_such_plot
  expect village.join_plots(PlotId(99), alto) fails :no_such_plot
  expect village == before
  village.change_plot(alto, "Alto", mamani, 999_950)
  village.join_plots(alto, bajo)
  expect village.plot(alto).area == 1_000_000
}

fn land_held(village: Village) -> List<Int> {
  village.households.keys().map(id => {
    village.plots.values().filter(plot => plot.owner == id).sum(plot => Int(plot.area))
  })
}

// Each pair of plots that could be joined, with the village that would result.
fn joins_in(village: Village) -> List<(PlotId, PlotId, Village)> {
  var joins = List<(PlotId, PlotId, Village)>()
  for kept, _ in village.plots {
    for other in village.joinable_with(kept) {
      var joined = copy village
      joined.join_plots(kept, other)
      joins.push((kept, other, joined))
    }
  }

  joins
}

test "any join keeps everyone's land and every third plot, and can be saved" (sketch: Sketch) {
  village = village_from(sketch)
  for (kept, other, joined) in joins_in(village) {
    expect land_held(joined) == land_held(village)
    expect village.plots.all((id, it) => id == kept or id == other or joined.plot(id) == it)
    expect json.try_decode<Village>(json.encode(joined)) == joined
    for year in village.start..village.end {
      expect joined.use_of(kept, year) == village.use_of(kept, year)
      expect loans.parts_of(joined.plot(kept), year) == loans.parts_of(village.plot(kept), year)
    }
  }
}

test "the joined plot has the later last crop, whichever is kept" {
  var (village, [alto, bajo, _, _]) = four_strips()
  village.set_last_sown(alto, village.start - 3)
  village.set_last_sown(bajo, village.start - 1)
  (kept, other) = each((alto, bajo), (bajo, alto))
  village.join_plots(kept, other)
  expect village.plot(kept).seasons[village.start - 3..] == seasons_of("S.S..")
}

test "a year's grazing on one plot counts, unless that plot had rested longer" {
  (one, other, expected) = each(
    ("S..", ".gg", "S.."),
    ("Sg.", "S.g", "Sg."),
    ("Sggg", ".S..", "SSgg"),
    ("S.gg", ".S..", "SS.g"),
    ("g..", "..g", "g.g"),
  )
  var (village, [alto, bajo, _, _]) = four_strips()
  first = village.start
  for at in 0..one.size {
    village.set_season(alto, village.start, seasons_of(one)[at])
    village.set_season(bajo, village.start, seasons_of(other)[at])
    village.close_year(village.start)
  }

  village.join_plots(alto, bajo)
  expect village.plot(alto).seasons[first..village.start] == seasons_of(expected)
}

test "a closed year that both plots lent whole to one household is still a whole loan" {
  var (village, [alto, bajo, _, _]) = four_strips()
  (apaza, year) = (village.households.keys()[0], village.start)
  for id in [alto, bajo] { village.set_season(id, year, :lent(apaza)) }

  village.close_year(year)
  village.join_plots(alto, bajo)
  expect village.plot(alto).seasons[year] == :lent(apaza)
}

test "any join keeps the closed years' account, and the longer rest under any rule" (
  sketch: Sketch,
  closed: Few,
  later_rest: land.RestYears,
) {
  var village = village_from(sketch)
  for _ in 0..closed { village.close_year(village.start) }

  year = village.start
  for (kept, other, joined) in joins_in(village) {
    expect account.before(joined, year) == account.before(village, year)
    expect json.try_decode<Village>(json.encode(joined)) == joined
    for grazing_is_rest in [false, true] {
      rules = Rules { rest_years: later_rest, grazing_is_rest }
      expect rest.years_owed(joined.plot(kept).seasons, year, rules)
        == [kept, other].map(id => rest.years_owed(village.plot(id).seasons, year, rules)).max()
    }
  }
}
