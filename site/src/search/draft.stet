// Drafts a whole plan, by taking the best exchange for one concern after another.
import ../rules/exchange { Change }
import ../rules/land { Year }
import ../rules/review { Concern, Subject }
import ../rules/village { Village }
import ./own_land
import ./suggest
import ./trial { Trial }

pub type Draft {
  pub readonly original: Village,
  pub readonly trial: Trial,
  // The concerns for which this pass over the years has found nothing.
  skipped: Set<(Year, Subject)> = Set(),
  has_improved: Bool = false,
  is_first_pass: Bool = true,
}

pub fn Draft.new(village: Village) -> Draft { Draft { original: village, trial: Trial(village) } }

// Works on one concern, so that the page can draw between steps. Returns false once a whole pass
// has found nothing. That always comes, since no exchange adds to what the households lack, and
// each one either takes from that or lightens the plan's burden.
pub fn Draft.advance(edit self) -> Bool {
  (year, concern) = @next_concern() else {
    @skipped = Set()
    goes_on = @has_improved or @is_first_pass
    @has_improved = false
    @is_first_pass = false
    return goes_on
  }

  best = @best_exchange(year, concern) else {
    @skipped.add((year, concern.subject()))
    return true
  }

  for change in best { _ = @trial.make(change) }

  @has_improved = true
  true
}

// The first pass only mends early sowings and sows the households' own plots, so that each has what
// its land can give in every year before the rest is lent or grazed.
fn Draft.best_exchange(edit self, year: Year, concern: Concern) -> List<Change>? {
  if @is_first_pass and concern is not :too_soon(_) {
    :short(short) = concern else return none
    return [try own_land.next_sowing(edit @trial, year, short)]
  }

  suggest.exchanges(@trial, year, concern, 1).first()
}

fn Draft.next_concern(self) -> (Year, Concern)? {
  for it in @trial.reviews {
    for concern in it.concerns {
      if not @skipped.has((it.year, concern.subject())) { return (it.year, concern) }
    }
  }

  none
}

// How the draft differs from the plan that it began with, a year at a time.
pub fn Draft.changes(self) -> List<Change> {
  claim exchange.is_safe(@original, result)
  claim exchange.outcome(@original, result) is some(after)
    and exchange.lends_only_spare_land(@original, after)

  var found = List<Change>()
  for year in @original.start..@original.end {
    for id, plot in @trial.village.plots {
      season = plot.seasons[year]
      if season != @original.plot(id).seasons[year] {
        found.push(Change { plot: id, year, season })
      }
    }
  }

  if not exchange.is_safe(@original, found) { panic("safe exchanges added up to an unsafe draft") }
  found
}
