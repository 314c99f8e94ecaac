// Puts an exchange into words: what would be done, and what would come of it.
import ./notices
import ./rules/exchange { Change }
import ./rules/land { Plot, Year }
import ./rules/loans
import ./rules/review { Concern }
import ./rules/village { Village }
import ./search/trial { Trial }
import ./words { hectares }

pub data Proposal {
  changes: List<Change>,
  steps: List<Text>,
  benefit: Text,
  // The concerns that the exchange would raise or make worse, in any year.
  drawbacks: List<Text>,
}

pub fn describe(plan: Trial, year: Year, concern: Concern, changes: List<Change>) -> Proposal {
  // What's read out is what would be agreed, a step for each change.
  claim result.changes == changes and result.steps.size == changes.size
  claim every at, change in changes {
    result.steps[at] == step(plan.village, change, change.year != year)
  }

  after = Trial(exchange.outcome(plan.village, changes) else panic("an exchange has an outcome"))
  Proposal {
    changes,
    steps: changes.map(change => step(plan.village, change, change.year != year)),
    benefit: benefit(plan, after, year, concern),
    drawbacks: drawbacks(plan, after),
  }
}

pub fn step(village: Village, change: Change, says_year: Bool) -> Text {
  plot = village.plot(change.plot)
  owner = village.household(plot.owner).name
  was = plot.seasons[change.year]
  action = match change.season {
    :lent(to) if was is not :shared(_) => {
      loan = "{owner} lends {plot.name} to {village.household(to).name}"
      if was.use() == :sown { loan } else { "{loan}, who sows it" }
    }
    :lent(_) | :shared(_) => {
      parts = "{owner} {changes_of_parts(village, plot, change)}"
      if was.use() == :sown { parts } else { "{parts}, and the whole plot is sown" }
    }
    :sown if was.is_loan() => "{owner} takes back {plot.name}"
    :sown | :resting | :grazed => "{change.season.use().verb} {plot.name}"
  }

  if says_year { "{action} in {village.calendar(change.year)}" } else { action }
}

// Says only what changes, as in "lends 1 ha of Cerro to Apaza and 0.5 ha more to Choque".
fn changes_of_parts(village: Village, plot: Plot, change: Change) -> Text {
  var after = copy plot
  after.seasons[change.year] = change.season
  var taken = List<Text>(), lent = List<Text>()
  for id, household in village.households {
    if id == plot.owner { continue }
    (was, now) = (loans.portion(plot, change.year, id), loans.portion(after, change.year, id))
    if now < was {
      of_plot = if taken.is_empty() { " of {plot.name}" } else { "" }
      taken.push("{hectares(was - now)}{of_plot} from {household.name}")
    } else if now > was {
      more = if was > 0 { " more" } else { "" }
      of_plot = if lent.is_empty() { " of {plot.name}" } else { "" }
      lent.push("{hectares(now - was)}{more}{of_plot} to {household.name}")
    }
  }

  if taken.is_empty() { return "lends {words.list(lent)}" }
  if lent.is_empty() { return "takes back {words.list(taken)}" }
  "takes back {words.list(taken)}, and lends {words.list(lent)}"
}

fn benefit(plan: Trial, after: Trial, year: Year, concern: Concern) -> Text {
  settled = plan.reviews.sum(it => it.concerns.count(other => after.left_of(it.year, other) == 0))
  if after.left_of(year, concern) > 0 { return "Eases this, but doesn't settle it." }
  if settled == 1 { "Settles this." } else { "Settles this and {settled - 1} more." }
}

fn drawbacks(plan: Trial, after: Trial) -> List<Text> {
  var found = List<Text>()
  for year in plan.village.start..plan.village.end {
    for concern in after.concerns_in(year) {
      if concern.is_worse_than(plan.concerns_in(year)) {
        found.push(
          "But in {plan.village.calendar(year)}: {notices.headline(after.village, concern)}."
        )
      }
    }
  }

  found
}
