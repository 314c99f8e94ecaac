// Where the llamas graze, and the crops that they could walk into.
import ./land { PlotId, Use, Year }
import ./village { Village }

pub data Trespass { grazed: PlotId, sown: PlotId }

spec fn is_in_use(village: Village, id: PlotId, year: Year, use: Use) -> Bool {
  village.plots.get(id) is some(plot) and plot.seasons[year].use() == use
}

// Every place where a grazed plot borders a sown one.
pub fn trespasses(village: Village, year: Year) -> List<Trespass> {
  require year < village.end
  claim every grazed: PlotId {
    every sown: PlotId {
      result.has(Trespass { grazed, sown })
        == (village.are_neighbors(grazed, sown)
          and is_in_use(village, grazed, year, :grazed)
          and is_in_use(village, sown, year, :sown))
    }
  }

  var found = List<Trespass>()
  for border in village.borders {
    invariant every it: Trespass {
      found.has(it)
        == (is_in_use(village, it.grazed, year, :grazed)
          and is_in_use(village, it.sown, year, :sown)
          and any seen in village.borders {
            not _rest.has(seen) and seen.joins(it.grazed, it.sown)
          })
    }

    match (village.use_of(border.one, year), village.use_of(border.other, year)) {
      (:grazed, :sown) => found.push(Trespass { grazed: border.one, sown: border.other })
      (:sown, :grazed) => found.push(Trespass { grazed: border.other, sown: border.one })
      else => {}
    }
  }

  found
}
