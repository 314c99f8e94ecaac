// The bare ground that a harvest leaves, and the stretches of it that the wind can strip.
import ./land { PlotId, Rules, Season, Year }
import ./village { Village }

part proofs/wind

// Bare plots that are joined by their borders, with no cover between them to break the wind.
pub data Stretch { plots: List<PlotId>, area: Int }

// A plot is bare if it has no crop now, and the scrub hasn't grown back since its last one.
pub fn is_bare(seasons: [Season], year: Year, rules: Rules) -> Bool {
  require year < seasons.size
  claim result
    == (seasons[year].use() != :sown and any harvest in 0..year {
      seasons[harvest].use() == :sown and year - harvest <= rules.bare_years
    })

  recent = seasons[max(0, year - rules.bare_years)..year]
  seasons[year].use() != :sown and recent.any(season => season.use() == :sown)
}

pub spec fn lies_bare(village: Village, year: Year, id: PlotId) -> Bool {
  year < village.end
    and village.plots.get(id) is some(plot)
    and is_bare(plot.seasons, year, village.rules)
}

// No bare plot in this part of the village borders a bare plot outside it.
pub spec fn is_sheltered(village: Village, year: Year, part: [PlotId]) -> Bool {
  every border in village.borders {
    if lies_bare(village, year, border.one) and lies_bare(village, year, border.other) {
      part.has(border.one) == part.has(border.other)
    }
  }
}

// Two bare plots are in one stretch unless some line of cover runs between them.
pub spec fn are_joined(village: Village, year: Year, one: PlotId, other: PlotId) -> Bool {
  lies_bare(village, year, one) and lies_bare(village, year, other) and every part: List<PlotId> {
    if is_sheltered(village, year, part) { part.has(one) == part.has(other) }
  }
}

// The plots of the stretch that this one is in, of which there are none if it isn't bare.
pub spec fn stretch_around(village: Village, year: Year, id: PlotId) -> [PlotId] {
  village.plots.keys().filter(other => are_joined(village, year, id, other))
}

pub spec fn area_of(village: Village, plots: [PlotId]) -> Int {
  plots.sum(id => village.plots.get(id)?.area else 0)
}

// The stretches that are larger than the assembly allows.
pub fn exposed_stretches(village: Village, year: Year) -> List<Stretch> {
  require year < village.end

  // Each is a whole stretch, with its true area.
  claim every stretch in result {
    stretch.area == area_of(village, stretch.plots)
      and not stretch.plots.is_empty()
      and every id in stretch.plots { stretch.plots == stretch_around(village, year, id) }
  }

  // None is named twice.
  claim every at, stretch in result {
    every earlier in result[..at] { earlier.plots != stretch.plots }
  }

  // A plot is named just when its stretch is over the limit.
  claim every id: PlotId {
    result.any(stretch => stretch.plots.has(id))
      == (area_of(village, stretch_around(village, year, id)) > village.rules.largest_bare_stretch)
  }

  var stretches = Map<PlotId, Stretch>()
  leader_of = leaders(village, year)
  for id, leader in leader_of {
    invariant are_gathered(
      village,
      leader_of,
      leader_of.keys()[..leader_of.size - _rest.size()],
      stretches,
    )

    edit stretch = stretches.get_or_insert(leader, Stretch { plots: [], area: 0 })
    stretch.plots.push(id)
    stretch.area += village.plot(id).area
  }

  exposed = stretches.values().filter(stretch => stretch.area > village.rules.largest_bare_stretch)
  proof gathered_are_the_stretches(village, year, leader_of, stretches, exposed)
  exposed
}

// Two bare neighbors that are together over the limit are never overlooked.
pub proof fn bare_neighbors_are_named(village: Village, year: Year, one: PlotId, other: PlotId) {
  require year < village.end and village.are_neighbors(one, other)
  require lies_bare(village, year, one) and lies_bare(village, year, other)
  require village.plots[one].area + village.plots[other].area > village.rules.largest_bare_stretch
  claim exposed_stretches(village, year)
    .any(stretch => stretch.plots.has(one) and stretch.plots.has(other))

  prove stretch_around(village, year, one).has(one)
    and stretch_around(village, year, one).has(other)

  holds_both(village, stretch_around(village, year, one), one, other)
}

// Gives each bare plot a leader, which it shares with just those that are in its stretch.
fn leaders(village: Village, year: Year) -> Map<PlotId, PlotId> {
  require year < village.end
  claim are_leaders(village, year, result)

  var found = Map<PlotId, PlotId>()
  spec ids = village.plots.keys()
  for id, plot in village.plots {
    invariant found.keys()
      == ids[..ids.size - _rest.size()].filter(it => lies_bare(village, year, it))
    invariant every it, leader in found { leader == it and not _rest.has(it) }

    prove not found.has(id)
    if is_bare(plot.seasons, year, village.rules) { found[id] = id }
  }

  spec bare = found.keys()
  for border in village.borders {
    invariant found.keys() == bare
    invariant every id: PlotId { found.has(id) == lies_bare(village, year, id) }
    invariant every id, leader in found { are_joined(village, year, id, leader) }
    invariant every seen in village.borders {
      if not _rest.has(seen) and found.has(seen.one) and found.has(seen.other) {
        found[seen.one] == found[seen.other]
      }
    }

    kept = copy (found.get(border.one) else continue)
    merged = copy (found.get(border.other) else continue)
    for _, edit leader in found {
      if leader == merged { leader = kept }
    }
  }

  found
}
