// How one plot's crop is divided among its owner and those that it's lent to.
import ./land { Area, HouseholdId, Part, Plot, PositiveArea, Season, Year }

pub fn total(parts: [Part]) -> Int { parts.sum(it => it.area) }

pub fn area_for(parts: [Part], household: HouseholdId) -> Int {
  parts.sum(it => if it.to == household { it.area } else { 0 })
}

// Each household comes once, in the order that they were entered.
pub fn are_in_order(parts: [Part]) -> Bool {
  claim result == every later in 0..parts.size {
    every earlier in 0..later { Int(parts[earlier].to) < Int(parts[later].to) }
  }

  for at in 1..parts.size {
    if Int(parts[at - 1].to) >= Int(parts[at].to) { return false }
  }

  true
}

// Parts never exceed their plot. They're written in just one way, so a crop with none is `:sown`,
// and one with a single part of the whole area is `:lent`.
pub fn fits(season: Season, owner: HouseholdId, area: Int) -> Bool {
  :shared(parts) = season else return true
  0 < total(parts) <= area
    and are_in_order(parts)
    and parts.all(it => it.to != owner and it.area < area)
}

// The season in which a plot of this area is sown, and these parts of it are lent.
pub fn season_of(parts: [Part], area: Int) -> Season {
  match parts {
    [] => :sown
    [only] if only.area == area => :lent(only.to)
    else => :shared(parts)
  }
}

// All that's lent of this year's crop. A whole loan is one part.
pub fn parts_of(plot: Plot, year: Year) -> List<Part> {
  require year < plot.seasons.size

  match plot.seasons[year] {
    :lent(to) if to != plot.owner => [Part { to, area: plot.area }]
    :shared(parts) => parts
    else => []
  }
}

// The area of this year's crop that goes to a household, whether or not the plot has rested.
pub fn portion(plot: Plot, year: Year, household: HouseholdId) -> Int {
  require year < plot.seasons.size

  match plot.seasons[year] {
    :sown => if household == plot.owner { plot.area } else { 0 }
    :lent(to) => if household == to { plot.area } else { 0 }
    :shared(parts) => if household == plot.owner {
      plot.area - total(parts)
    } else {
      area_for(parts, household)
    }
    :resting | :grazed => 0
  }
}

// The season in which the plot is sown, this household borrows this much, and the other parts stay.
pub fn with_part(plot: Plot, year: Year, to: HouseholdId, area: Area) -> Season {
  require year < plot.seasons.size

  var parts = parts_of(plot, year).filter(it => it.to != to)
  if area > 0 { parts.push(Part { to, area }) }

  season_of(parts.sorted_by(it => Int(it.to)), plot.area)
}

// Gives this household's loan back to the owner. The plot is still sown.
pub fn without(season: Season, borrower: HouseholdId) -> Season {
  match season {
    :lent(to) if to == borrower => :sown
    :shared(parts) => {
      others = parts.filter(it => it.to != borrower)
      if others.is_empty() { :sown } else { :shared(others) }
    }
    else => season
  }
}

// A whole loan is as large as its plot, so only parts can be too large.
pub fn is_over(season: Season, area: Int) -> Bool {
  season is :shared(parts) and total(parts) > area
}

// Cuts the parts to fit this area. The household entered last loses first.
pub fn cut(season: Season, area: PositiveArea) -> Season {
  :shared(parts) = season else return season
  var kept = List<Part>(), left: Int = area
  for it in parts {
    if left == 0 { break }
    kept.push(Part { ..it, area: min(it.area, left) })
    left -= min(it.area, left)
  }

  season_of(kept, area)
}
