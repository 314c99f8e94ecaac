// How one plot's crop is divided among its owner and those that it's lent to.
import ./land { Area, HouseholdId, Part, Plot, PositiveArea, Season, Year }

pub spec fn total_of(parts: [Part]) -> Int { parts.sum(it => it.area) }

pub spec fn area_for(parts: [Part], household: HouseholdId) -> Int {
  parts.sum(it => if it.to == household { it.area } else { 0 })
}

pub fn total(parts: [Part]) -> Int {
  require parts.size <= land.max_area
  claim result == total_of(parts)
  claim never panics

  var area = 0
  for it in parts { area += it.area }

  area
}

fn lent_to(parts: [Part], household: HouseholdId) -> Int {
  require parts.size <= land.max_area
  claim result == area_for(parts, household) and 0 <= result <= total_of(parts)
  claim never panics

  var area = 0
  for it in parts {
    if it.to == household { area += it.area }
  }

  area
}

// Each household comes once, in the order that they were entered.
pub spec fn are_in_order(parts: [Part]) -> Bool {
  every later in 0..parts.size {
    every earlier in 0..later { Int(parts[earlier].to) < Int(parts[later].to) }
  }
}

// Parts never exceed their plot. They're written in just one way, so a crop with none is `:sown`,
// and one with a single part of the whole area is `:lent`.
pub spec fn fits(season: Season, owner: HouseholdId, area: Int) -> Bool {
  :shared(parts) = season else return true
  not parts.is_empty()
    and total_of(parts) <= area
    and are_in_order(parts)
    and every it in parts { it.to != owner and it.area < area }
}

pub fn would_fit(season: Season, plot: Plot) -> Bool {
  claim result == fits(season, plot.owner, plot.area)
  claim never panics

  :shared(parts) = season else return true
  if not 0 < parts.size <= plot.area { return false }
  for at, it in parts {
    if it.to == plot.owner or it.area >= plot.area { return false }
    if at > 0 and Int(parts[at - 1].to) >= Int(it.to) { return false }
  }

  total(parts) <= plot.area
}

// The season in which a plot of this area is sown, and these parts of it are lent.
pub fn season_of(parts: [Part], area: Int) -> Season {
  match parts {
    [] => :sown
    [only] if only.area == area => :lent(only.to)
    else => :shared(parts)
  }
}

// All that's lent of this year's crop. A whole loan is one part.
pub fn parts_of(plot: Plot, year: Year) -> List<Part> {
  require year < plot.seasons.size

  match plot.seasons[year] {
    :lent(to) if to != plot.owner => [Part { to, area: plot.area }]
    :shared(parts) => parts
    else => []
  }
}

// The area of this year's crop that goes to a household, whether or not the plot has rested. The
// owner has whatever isn't lent.
pub spec fn portion_of(plot: Plot, year: Year, household: HouseholdId) -> Int {
  season = plot.seasons.get(year) else return 0
  if season is :shared(parts) {
    if household == plot.owner { plot.area - total_of(parts) } else { area_for(parts, household) }
  } else if season == :lent(household) or (season == :sown and plot.owner == household) {
    plot.area
  } else {
    0
  }
}

pub fn portion(plot: Plot, year: Year, household: HouseholdId) -> Int {
  require year < plot.seasons.size
  claim result == portion_of(plot, year, household)
  claim if fits(plot.seasons[year], plot.owner, plot.area) { 0 <= result <= plot.area }

  match plot.seasons[year] {
    :sown => if household == plot.owner { plot.area } else { 0 }
    :lent(to) => if household == to { plot.area } else { 0 }
    :shared(parts) if household == plot.owner => plot.area - total(parts)
    :shared(parts) => lent_to(parts, household)
    :resting | :grazed => 0
  }
}

// The season in which the plot is sown, this household borrows this much, and the other parts stay.
pub fn with_part(plot: Plot, year: Year, to: HouseholdId, area: Area) -> Season {
  require year < plot.seasons.size

  var parts = parts_of(plot, year).filter(it => it.to != to)
  if area > 0 { parts.push(Part { to, area }) }

  season_of(parts.sorted_by(it => Int(it.to)), plot.area)
}

// The parts of two crops as one list, in which a household that borrows from both comes once.
pub fn combined(ones: [Part], others: [Part]) -> List<Part> {
  proved require are_in_order(ones) and are_in_order(others)
  claim are_in_order(result) and total_of(result) == total_of(ones) + total_of(others)
  claim every to: HouseholdId {
    area_for(result, to) == area_for(ones, to) + area_for(others, to)
  }

  claim every it in result {
    any was in ones + others { was.to == it.to }
  }

  var parts = List<Part>(), i = 0, j = 0
  while i < ones.size and j < others.size {
    (one, other) = (ones[i], others[j])
    if one.to == other.to {
      parts.push(Part { ..one, area: one.area + other.area })
      i += 1
      j += 1
    } else if Int(one.to) < Int(other.to) {
      parts.push(one)
      i += 1
    } else {
      parts.push(other)
      j += 1
    }
  }

  parts + ones[i..] + others[j..]
}

// Gives this household's loan back to the owner. The plot is still sown.
pub fn without(season: Season, borrower: HouseholdId) -> Season {
  claim every owner: HouseholdId {
    every area: Int {
      if fits(season, owner, area) { fits(result, owner, area) and fits(result, borrower, area) }
    }
  }

  match season {
    :lent(to) if to == borrower => :sown
    :shared(parts) => {
      others = parts.filter(it => it.to != borrower)
      if others.is_empty() { :sown } else { :shared(others) }
    }
    else => season
  }
}

// A whole loan is as large as its plot, so only parts can be too large.
pub spec fn is_over(season: Season, area: Int) -> Bool {
  season is :shared(parts) and total_of(parts) > area
}

// Cuts any parts to fit this area.
pub fn cut(season: Season, area: PositiveArea) -> Season {
  claim if season is :shared(parts) {
    match result {
      :shared(kept) => is_served_in_order(parts, kept, area)
      :lent(to) => parts.first() is some(first) and to == first.to and first.area >= area
      else => parts.is_empty() and result == :sown
    }
  } else {
    result == season
  }

  claim result.use() == season.use()
  claim every owner: HouseholdId {
    every was: Int {
      if fits(season, owner, was) { fits(result, owner, area) }
    }
  }

  :shared(parts) = season else return season
  season_of(first_served(parts, area), area)
}

// No more is cut than has to be, and each part is served in full before the next gets any.
spec fn is_served_in_order(parts: [Part], kept: [Part], area: Int) -> Bool {
  total_of(kept) == min(area, total_of(parts))
    and kept.size <= parts.size
    and every at, it in kept {
      it.to == parts[at].to and it.area == min(parts[at].area, area - total_of(parts[..at]))
    }
}

fn first_served(parts: [Part], area: PositiveArea) -> List<Part> {
  claim is_served_in_order(parts, result, area)

  var kept = List<Part>(), left: Int = area
  for next, it in parts {
    invariant kept.size == next and left == area - total_of(kept) and left >= 0
    invariant total_of(kept) == min(area, total_of(parts[..next]))

    if left == 0 { break }
    kept.push(Part { ..it, area: min(it.area, left) })
    left -= min(it.area, left)
  }

  kept
}

// The parts add up to the same, household by household.
pub proof fn parts_add_up(parts: [Part], households: [HouseholdId]) {
  require every it in parts { households.count(household => household == it.to) == 1 }
  claim households.sum(household => area_for(parts, household)) == total_of(parts)

  if parts.is_empty() { return }
  parts_add_up(parts[1..], households)
  first_part_adds_up(parts, households)
}

proof fn first_part_adds_up(parts: [Part], households: [HouseholdId]) {
  require parts.size > 0
  claim households.sum(household => area_for(parts, household))
    == households.sum(household => area_for(parts[1..], household))
      + parts[0].area * households.count(household => household == parts[0].to)

  if households.size > 0 { first_part_adds_up(parts, households[1..]) }
}

// So do all the portions of a crop, with its owner's.
pub proof fn portions_add_up(plot: Plot, year: Year, households: [HouseholdId]) {
  require year < plot.seasons.size and fits(plot.seasons[year], plot.owner, plot.area)
  claim if plot.seasons[year] is :shared(parts) {
    households.sum(household => portion_of(plot, year, household))
      == households.sum(household => area_for(parts, household))
        + (plot.area - total_of(parts)) * households.count(household => household == plot.owner)
  }

  if households.size > 0 { portions_add_up(plot, year, households[1..]) }
}
