// How one plan for a village differs from another, as a list of changes.
import ../../rules/exchange { Change }
import ../../rules/village { Village }

// The changes come a year at a time.
pub fn between(before: Village, after: Village) -> List<Change> {
  claim every change: Change { result.has(change) == is_new(before, after, change) }

  var found = List<Change>()
  for year in before.start..before.end {
    for id, plot in after.plots {
      invariant every change: Change {
        found.has(change)
          == (is_new(before, after, change)
            and (change.year < year or (change.year == year and not _rest.has(change.plot))))
      }

      season = plot.seasons[year]
      if season != before.plot(id).seasons[year] { found.push(Change { plot: id, year, season }) }
    }
  }

  found
}

// The later plan has this season, where the earlier had another.
pub spec fn is_new(before: Village, after: Village, change: Change) -> Bool {
  before.is_planned(change.year)
    and before.plots.get(change.plot) is some(was)
    and after.plots.get(change.plot) is some(plot)
    and change.year < plot.seasons.size
    and plot.seasons[change.year] == change.season
    and was.seasons[change.year] != change.season
}

// If the later plan is a fair step from the earlier, its differences are a safe way to get there.
pub proof fn lead_safely(before: Village, changes: [Change], after: Village) {
  require exchange.is_fair_step(before, after)
  require every change: Change { changes.has(change) == is_new(before, after, change) }

  claim exchange.leads_to(before, changes, after)
  claim exchange.is_safe(before, changes)

  prove every id, plot in after.plots {
    every year in 0..before.end {
      plot.seasons[year]
        == (exchange.listed_season(changes, id, year) else before.plots[id].seasons[year])
    }
  } by {
    prove changes.has(Change { plot: id, year, season: plot.seasons[year] })
      or plot.seasons[year] == before.plots[id].seasons[year]
  }

  prove every change in changes { is_new(before, after, change) }

  exchange.fair_changes_are_safe(before, changes, after)
}
