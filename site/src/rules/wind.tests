import ./helpers { Sketch, add_household, add_plot, seasons_of, village_from }

fn bare_years(row: Str, rules: Rules) -> List<Int> {
  seasons = seasons_of(row)
  List.filled_by(row.size, year => year).filter(year => is_bare(seasons, year, rules))
}

test "ground is bare after a harvest, grazed or not, until its cover is back" {
  expect bare_years(".S..SSg.", Rules { bare_years: 1 }) == [2, 6]
  expect bare_years(".S.g..", Rules { bare_years: 2 }) == [2, 3]
}

test "a plot with cover breaks a stretch, and one that's just at the limit is allowed" {
  var village = Village("Test", 2030, 2)
  village.set_rules(Rules { largest_bare_stretch: 200 })
  owner = add_household(edit village, "Owner", 1)
  west = add_plot(edit village, owner, 200, "S.")
  middle = add_plot(edit village, owner, 10, "..")
  east = add_plot(edit village, owner, 150, "S.")
  village.set_neighbors(middle, [west, east])
  expect exposed_stretches(village, village.start + 1).is_empty()

  village.set_season(middle, village.start, :sown)
  expect exposed_stretches(village, village.start + 1)
    == [Stretch { plots: [west, middle, east], area: 360 }]
}

// Walks outward from one bare plot, a neighbor at a time.
fn walk_from(first: PlotId, village: Village, year: Year) -> List<PlotId> {
  var reached: List<PlotId> = [first], visited = 0
  while visited < reached.size {
    for next in village.neighbors(reached[visited]) {
      if is_bare(village.plot(next).seasons, year, village.rules) and not reached.has(next) {
        reached.push(next)
      }
    }

    visited += 1
  }

  reached.sorted_by(id => Int(id))
}

test "the stretches are those that a walk over the bare plots finds" (sketch: Sketch) {
  village = village_from(sketch)
  for year in village.start..village.end {
    var expected = List<Stretch>()
    for id, plot in village.plots {
      if not is_bare(plot.seasons, year, village.rules) { continue }
      plots = walk_from(id, village, year)
      area = plots.sum(member => village.plot(member).area)
      if plots[0] == id and area > village.rules.largest_bare_stretch {
        expected.push(Stretch { plots, area })
      }
    }

    expect exposed_stretches(village, year) == expected
  }
}

test "two stretches become one when the last border joins them" {
  var village = Village("Test", 2030, 2)
  village.set_rules(Rules { largest_bare_stretch: 399 })
  owner = add_household(edit village, "Owner", 1)
  plots = List.filled_by(4, _ => add_plot(edit village, owner, 100, "S."))
  village.set_neighbors(plots[0], [plots[1]])
  village.set_neighbors(plots[3], [plots[2]])
  expect exposed_stretches(village, village.start + 1).is_empty()

  village.set_neighbors(plots[1], [plots[0], plots[3]])
  expect exposed_stretches(village, village.start + 1) == [Stretch { plots, area: 400 }]
}
