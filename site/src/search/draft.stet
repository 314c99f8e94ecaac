// Drafts a whole plan, by taking the best exchange for one concern after another.
import ../rules/exchange { Change }
import ../rules/land { HouseholdId, PlotId, Year }
import ../rules/review { Concern, Review, Subject }
import ../rules/village { Village }
import ./chains
import ./own_land
import ./sharing
import ./trial { Trial }
import ../rules/shares

pub type Draft {
  pub readonly original: Village,
  trial: Trial,
  // The concerns for which this pass over the years has found nothing.
  skipped: Set<(Year, Subject)> = Set(),
  // The households that had nothing once their own plots were sown, and so take turns at loans.
  in_line: Set<(Year, HouseholdId)> = Set(),
  has_improved: Bool = false,
  is_first_pass: Bool = true,
}
  // However many exchanges it has strung together, it keeps the rules that a single one has to.
  claim exchange.is_fair_step(@original, @trial.village)

pub fn Draft.new(village: Village) -> Draft {
  claim identical(result.original, village)

  Draft { original: village, trial: Trial(village) }
}

// Works on one concern, so that the page can draw between steps. Returns false once a whole pass
// has found nothing. That always comes, since no exchange adds to what the households lack, and
// each one either takes from that or lightens the plan's burden. A loan is only passed up its
// year's line, and that line stays the same once the earlier years do.
pub fn Draft.advance(edit self) -> Bool {
  claim identical(@original, old @original)

  (year, concern) = @next_concern() else {
    @skipped = Set()
    goes_on = @has_improved or @is_first_pass
    @has_improved = false
    @is_first_pass = false
    return goes_on
  }

  waiting = if @is_first_pass { none } else { without_harvest(concern) }
  if waiting is some(household) { @in_line.add((year, household)) }

  best = @best_exchange(year, concern) else {
    if waiting is some(household) and @give_turn(year, household) {
      @has_improved = true
    } else {
      @skipped.add((year, concern.subject()))
    }

    return true
  }

  spec before = @trial.village
  @trial.make_all(best)
  proof exchange.safe_changes_are_fair(before, best, @trial.village)
  proof exchange.fair_steps_add_up(@original, before, @trial.village)

  @has_improved = true
  true
}

// The first pass only mends early sowings and sows the households' own plots, so that each has what
// its land can give in every year before the rest is lent or grazed.
fn Draft.best_exchange(edit self, year: Year, concern: Concern) -> List<Change>? {
  claim identical(@original, old @original) and identical(@trial.village, old @trial.village)
  claim if result is some(changes) { exchange.is_safe(@trial.village, changes) }

  if @is_first_pass and concern is not :too_soon(_) {
    :short(short) = concern else return none
    return [try own_land.next_sowing(edit @trial, year, short)]
  }

  chains.find(@trial, year, concern).map(chain => chain.changes).first_where(changes => {
    if @is_first_pass and changes.any(change => change.season is :lent(_)) { return false }
    exchange.is_safe(@trial.village, changes) and not @would_lend_needed_land(changes)
  })
}

// To an exchange, lending a crop that's already sown costs nothing later. But if the draft sowed
// it, then the draft's loan is what tires the plot, and its owner may be short while it rests.
fn Draft.would_lend_needed_land(self, changes: [Change]) -> Bool {
  after = exchange.outcome(@trial.village, changes)
    else panic("the search changes only what's in the plan")
  for id, plot in after.plots {
    for year in after.start..after.end {
      if plot.seasons[year] is not :lent(_) or @original.use_of(id, year) == :sown { continue }
      if own_land.is_missed_later(after, plot, year) { return true }
    }
  }

  false
}

fn Draft.next_concern(self) -> (Year, Concern)? {
  for it in @trial.reviews {
    if not @is_first_pass and @next_in_line(it) is some(concern) { return (it.year, concern) }
    for concern in it.concerns {
      if not @skipped.has((it.year, concern.subject())) { return (it.year, concern) }
    }
  }

  none
}

fn without_harvest(concern: Concern) -> HouseholdId? {
  if concern is :short(short) and short.harvest == 0 { short.household } else { none }
}

// Of the households with no harvest that this pass hasn't tried, the one that has waited longest.
fn Draft.next_in_line(self, it: Review) -> Concern? {
  var line = List<((Int, Int), Concern)>()
  for concern in it.concerns {
    household = without_harvest(concern) else continue
    if @skipped.has((it.year, concern.subject())) { continue }
    line.push((sharing.place_in_line(@trial.village, household, it.year), concern))
  }

  line.min_by(waiting => waiting.0)?.1
}

// A loan can be out of turn, since a later step may free a plot, or lend one in an earlier year.
// Passes such a loan to this household, and returns false if there's none.
fn Draft.give_turn(edit self, year: Year, household: HouseholdId) -> Bool {
  claim identical(@original, old @original)

  for plot in @lent_out_of_turn(year, household) {
    passed = Change { plot, year, season: :lent(household) }

    // The last borrower loses a crop, so it's checked against the plan that the draft began with.
    changes = @changes() + [passed]
    if not exchange.is_safe(@original, changes) or @would_lend_needed_land([passed]) { continue }
    _ = @trial.make(passed)
    proof exchange.safe_changes_are_fair(@original, changes, @trial.village)
    return true
  }

  false
}

// The draft's loans to others in line that this household has more right to: first any second plot,
// and then the plots of those behind it, from the back.
fn Draft.lent_out_of_turn(self, year: Year, household: HouseholdId) -> List<PlotId> {
  own_place = sharing.place_in_line(@trial.village, household, year)
  var found = List<((Bool, (Int, Int)), PlotId)>()
  for id, plot in @trial.village.plots {
    :lent(borrower) = plot.seasons[year] else continue
    if plot.owner == household or plot.seasons[year] == @original.plot(id).seasons[year] {
      continue
    }

    if not @in_line.has((year, borrower)) { continue }
    has_another = shares.harvest(@trial.village, borrower, year) > plot.area
    place = sharing.place_in_line(@trial.village, borrower, year)
    if has_another or place > own_place { found.push(((has_another, place), id)) }
  }

  found.sorted_by(it => it.0).reversed().map(it => it.1)
}

// The search's own count, to show while it works.
pub fn Draft.concerns_left(self) -> Int { @trial.reviews.sum(it => it.concerns.size) }

// What's still to settle. It's reviewed afresh, since the search's running reviews aren't proved.
pub fn Draft.reviews(self) -> List<Review> {
  claim result.size == @original.end - @original.start
  claim every offset, it in result {
    it.year == @original.start + offset and it.concerns == review.concerns(@trial.village, it.year)
  }

  review.review_plan(@trial.village)
}

// How the draft differs from the plan that it began with, a year at a time.
pub fn Draft.changes(self) -> List<Change> {
  claim exchange.leads_to(@original, result, @trial.village)
  claim exchange.outcome(@original, result) == @trial.village
  claim exchange.is_safe(@original, result)
  claim exchange.outcome(@original, result) is some(after)
    and exchange.lends_only_spare_land(@original, after)

  // Each one listed is a real change, so none is undone by another.
  claim every change in result { @is_new(change) }

  var found = List<Change>()
  for year in @original.start..@original.end {
    invariant every change: Change {
      found.has(change) == (change.year < year and @is_new(change))
    }

    for id, plot in @trial.village.plots {
      invariant every change: Change {
        found.has(change)
          == (@is_new(change)
            and (change.year < year or (change.year == year and not _rest.has(change.plot))))
      }

      season = plot.seasons[year]
      if season != @original.plot(id).seasons[year] {
        found.push(Change { plot: id, year, season })
      }
    }
  }

  proof differences_lead_to_it(self, found)
  found
}

// The draft has this season, where the plan that it began with had another.
spec fn Draft.is_new(self, change: Change) -> Bool {
  @original.is_planned(change.year)
    and @original.plots.get(change.plot) is some(was)
    and @trial.village.plots.get(change.plot) is some(plot)
    and change.year < plot.seasons.size
    and plot.seasons[change.year] == change.season
    and was.seasons[change.year] != change.season
}

proof fn differences_lead_to_it(draft: Draft, changes: [Change]) {
  require every change: Change { changes.has(change) == draft.is_new(change) }
  claim exchange.leads_to(draft.original, changes, draft.trial.village)
  claim exchange.is_safe(draft.original, changes)

  prove every id, plot in draft.trial.village.plots {
    every year in 0..draft.original.end {
      plot.seasons[year]
        == (exchange.listed_season(changes, id, year) else draft.original.plots[id].seasons[year])
    }
  } by {
    prove changes.has(Change { plot: id, year, season: plot.seasons[year] })
      or plot.seasons[year] == draft.original.plots[id].seasons[year]
  }

  prove every change in changes { draft.is_new(change) }

  exchange.fair_changes_are_safe(draft.original, changes, draft.trial.village)
}
