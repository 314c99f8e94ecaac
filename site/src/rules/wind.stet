// The bare ground that a harvest leaves, and the stretches of it that the wind can strip.
import ./land { PlotId, Rules, Season, Year }
import ./village { Village }

// Bare plots that are joined by their borders, with no cover between them to break the wind.
pub data Stretch { plots: List<PlotId>, area: Int }

// A plot is bare if it has no crop now, and the scrub hasn't grown back since its last one.
pub fn is_bare(seasons: [Season], year: Year, rules: Rules) -> Bool {
  require year < seasons.size

  recent = seasons[max(0, year - rules.bare_years)..year]
  seasons[year].use() != :sown and recent.any(season => season.use() == :sown)
}

// The stretches that are larger than the assembly allows.
pub fn exposed_stretches(village: Village, year: Year) -> List<Stretch> {
  require year < village.end

  var stretches = Map<PlotId, Stretch>()
  for id, leader in leaders(village, year) {
    edit stretch = stretches.get_or_insert(leader, Stretch { plots: [], area: 0 })
    stretch.plots.push(id)
    stretch.area += village.plot(id).area
  }

  stretches.values().filter(stretch => stretch.area > village.rules.largest_bare_stretch)
}

// Gives each bare plot a leader, which it shares with just those that are in its stretch.
fn leaders(village: Village, year: Year) -> Map<PlotId, PlotId> {
  var found = Map<PlotId, PlotId>()
  for id, plot in village.plots {
    if is_bare(plot.seasons, year, village.rules) { found[id] = id }
  }

  for border in village.borders {
    kept = copy (found.get(border.one) else continue)
    merged = copy (found.get(border.other) else continue)
    for _, edit leader in found {
      if leader == merged { leader = kept }
    }
  }

  found
}
