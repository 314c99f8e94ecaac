// A scratch copy of the plan, on which the search tries changes and takes them back.
import ../rules/exchange { Change }
import ../rules/land { Season, Year }
import ../rules/rest
import ../rules/review { Concern, Review }
import ../rules/shares { Shortfall }
import ../rules/village { Village }
import ../rules/wind
import ./scratch

pub type Trial {
  pub readonly village: Village,
  pub readonly reviews: List<Review>,
  usual_area: Int,
}

// What's needed to take one change back.
pub type Step { reverse: Change, reviews: List<Review> }

pub fn Trial.new(village: Village) -> Trial {
  total_area = village.plots.values().sum(plot => plot.area)
  usual_area = max(1, total_area / max(1, village.plots.size))
  Trial { village, reviews: review.review_plan(village), usual_area }
}

// The burden that the plan would have with this change.
pub fn Trial.burden_with(edit self, change: Change) -> Int {
  claim identical(@village, old @village)

  step = @make(change)
  burden = @burden()
  @take_back(step)
  burden
}

// Only the years that the change reaches are reviewed again, which makes the search quick.
pub fn Trial.make(edit self, change: Change) -> Step {
  claim exchange.leads_to(old @village, [change], @village)

  before = copy @village.plot(change.plot).seasons
  scratch.put(edit @village, change)
  var replaced = List<Review>()
  for year in change.year..@village.end {
    if year != change.year and not @differs(change, before, year) { continue }
    fresh = Review { year, concerns: review.concerns(@village, year) }
    replaced.push(replace(edit @reviews[year - @village.start], fresh))
  }

  Step { reverse: Change { ..change, season: before[change.year] }, reviews: replaced }
}

pub fn Trial.make_all(edit self, changes: [Change]) {
  claim exchange.leads_to(old @village, changes, @village)

  for at, change in changes {
    invariant exchange.leads_to(old @village, changes[..at], @village)

    _ = @make(change)
  }
}

pub fn Trial.take_back(edit self, take step: Step) {
  scratch.put(edit @village, step.reverse)
  for earlier in take step.reviews { @reviews[earlier.year - @village.start] = earlier }
}

fn Trial.differs(self, change: Change, before: [Season], year: Year) -> Bool {
  (now, rules) = (@village.plot(change.plot).seasons[..], @village.rules)
  rest.is_too_soon(now, year, rules) != rest.is_too_soon(before, year, rules)
    or wind.is_bare(now, year, rules) != wind.is_bare(before, year, rules)
}

pub fn Trial.concerns_in(self, year: Year) -> read List<Concern> {
  @reviews[year - @village.start].concerns
}

pub fn Trial.shortfalls_in(self, year: Year) -> List<Shortfall> {
  @concerns_in(year).filter_map(concern => if concern is :short(short) { short } else { none })
}

// How much a concern matters beside the others. Rest comes first and harvests next, and a concern
// that's partly mended weighs less.
pub fn Trial.weight(self, concern: Concern) -> Int {
  rules = @village.rules
  match concern {
    :too_soon(_) => 10_000
    :short(short) => 2000 + 4000 * short.lack() / short.share
    :trespass(_) => 700
    :exposed(stretch) => 300 + 300 * (stretch.area - rules.largest_bare_stretch) / @usual_area
    :little_pasture(grazed) => 600 + 600 * (rules.least_pasture - grazed) / @usual_area
  }
}

pub fn Trial.burden(self) -> Int {
  @reviews.sum(it => it.concerns.sum(concern => @weight(concern)))
}

// The weight of whatever is left of a concern, which is 0 once it's settled.
pub fn Trial.left_of(self, year: Year, concern: Concern) -> Int {
  @concerns_in(year).sum(other => if other.is_like(concern) { @weight(other) } else { 0 })
}
