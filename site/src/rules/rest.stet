// The rule of rest: how long a plot has to wait between one sowing and the next.
import ./land { Rules, Season, Year }

pub fn is_rest(season: Season, rules: Rules) -> Bool {
  claim if season is :resting { result }
  claim if season is :grazed { result == rules.grazing_is_rest }
  claim if season.use() == :sown { not result }

  season is :resting or (season is :grazed and rules.grazing_is_rest)
}

// The rule as the assembly would put it: enough years of rest have followed every earlier sowing.
pub spec fn has_had_its_rest(seasons: [Season], year: Year, rules: Rules) -> Bool {
  every sown in 0..year {
    seasons[sown].use() != :sown
      or seasons[sown + 1..year].count(season => is_rest(season, rules)) >= rules.rest_years
  }
}

// Returns how many more years of rest the plot needs as this year begins.
pub fn years_owed(seasons: [Season], year: Year, rules: Rules) -> Size {
  require year <= seasons.size
  claim (result == 0) == has_had_its_rest(seasons, year, rules)
  claim result <= rules.rest_years
  claim if result > 0 {
    last_sown_before(seasons, year) is some(last)
      and result + seasons[last + 1..year].count(season => is_rest(season, rules))
        == rules.rest_years
  }

  var rested = 0
  for earlier in reverse 0..year {
    if seasons[earlier].use() == :sown { return rules.rest_years - rested }
    if is_rest(seasons[earlier], rules) { rested += 1 }
    if rested == rules.rest_years { return 0 }
  }

  0
}

// What's owed is just enough. A plot that rests from now until `then` may be sown if it has waited
// that long, and not a year sooner.
pub proof fn what_is_owed_is_just_enough(seasons: [Season], now: Year, then: Year, rules: Rules) {
  require now <= then <= seasons.size
  require every year in now..then { seasons[year] == :resting }
  claim has_had_its_rest(seasons, then, rules) == (then - now >= years_owed(seasons, now, rules))
}

// How what's owed changes from one year to the next.
pub proof fn owed_a_year_on(seasons: [Season], year: Year, rules: Rules) {
  require year < seasons.size

  spec owed = years_owed(seasons, year, rules)
  claim years_owed(seasons, year + 1, rules)
    == if seasons[year].use() == :sown {
      rules.rest_years
    } else if is_rest(seasons[year], rules) {
      max(0, owed - 1)
    } else {
      owed
    }
}

// A plot that has had its rest keeps it until it's sown.
pub proof fn stays_rested(seasons: [Season], now: Year, then: Year, rules: Rules) {
  require now <= then <= seasons.size and has_had_its_rest(seasons, now, rules)
  require every year in now..then { seasons[year].use() != :sown }
  claim has_had_its_rest(seasons, then, rules)
}

pub fn is_too_soon(seasons: [Season], year: Year, rules: Rules) -> Bool {
  require year < seasons.size
  claim result == (seasons[year].use() == :sown and not has_had_its_rest(seasons, year, rules))

  // Whatever counts as rest, two crops that are too close together never pass unnoticed.
  claim every earlier in 0..year {
    if seasons[earlier].use() == :sown and seasons[year].use() == :sown {
      result or year - earlier > rules.rest_years
    }
  }

  seasons[year].use() == :sown and years_owed(seasons, year, rules) > 0
}

// The year of the plot's next crop, if a sowing in this year would leave it too little rest.
pub fn kept_for(seasons: [Season], year: Year, rules: Rules) -> Year? {
  require year < seasons.size
  claim every next in year + 1..seasons.size {
    (result == next)
      == (is_next_crop(seasons, year, next)
        and not has_had_its_rest(seasons.with_item_at(year, :sown), next, rules))
  }

  claim if result is some(next) { year < next < seasons.size }

  for next in year + 1..seasons.size {
    if seasons[next].use() != :sown { continue }
    var sown: List<Season> = seasons
    sown[year] = :sown
    return if is_too_soon(sown, next, rules) { next } else { none }
  }

  none
}

spec fn is_next_crop(seasons: [Season], year: Year, next: Year) -> Bool {
  seasons[next].use() == :sown
    and every between in year + 1..next { seasons[between].use() != :sown }
}

pub fn last_sown_before(seasons: [Season], year: Year) -> Year? {
  require year <= seasons.size
  claim if result is some(last) { last < year and seasons[last].use() == :sown }
  claim every later in 0..year { later <= (result else -1) or seasons[later].use() != :sown }

  seasons[..year].find_last_where(season => season.use() == :sown)
}
