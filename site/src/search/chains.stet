// Looks for short chains of changes. The first eases a concern, and each of the others mends the
// worst of what's then left of it or has been caused along the way.
import ../rules/exchange { Change }
import ../rules/land { Year }
import ../rules/review { Concern }
import ../rules/shares { Shortfall }
import ./in_turn
import ./lenders
import ./own_land
import ./remedies
import ./scratch
import ./sharing
import ./spare_land { Outlook }
import ./trial { Step, Trial }

const longest_chain = 4
const remedies_tried = 10
const openings_followed = 5

// Each change takes some talking through at the assembly, and a loan takes more.
const change_cost = 60
const loan_cost = 150

pub data Chain { changes: List<Change>, cost: Int }

data Trouble { year: Year, concern: Concern }

// Returns chains that ease the concern and leave the whole plan better, with the best first. A
// household's sowing of its own plot is among them, whatever other concerns it raises, and so is a
// loan to a household that has no harvest and nothing to sow, or of crops that are already sown.
pub fn find(plan: Trial, year: Year, concern: Concern) -> List<Chain> {
  require plan.village.is_planned(year)
  claim if concern is :short(short) and own_land.could_feed_itself(plan.village, year, short) {
    result.any(chain => exchange.is_safe(plan.village, chain.changes))
  }

  var trial = copy plan
  own = own_plot_alone(edit trial, year, concern)
  var found = other_chains(edit trial, plan, year, concern)
  if own is some(chain) { found.push(chain) }

  // A household that could sow its own land is offered that before it borrows in its place.
  found.sorted_by(chain => (own is not none and chain.changes[0].season.is_loan(), chain.cost))
}

fn other_chains(edit trial: Trial, plan: Trial, year: Year, concern: Concern) -> List<Chain> {
  var found = List<Chain>()
  target = Trouble { year, concern }
  for at, opening in best_remedies(edit trial, target, []) {
    if at < openings_followed { found.append(follow(edit trial, plan, target, opening)) }
  }

  outlook = spare_land.outlook(plan.village)
  if first_loan(edit trial, outlook, year, concern) is some(chain) { found.push(chain) }

  found.retain(chain => {
    not in_turn.costs_a_harvest(plan.village, chain.changes)
      and not lenders.lose_by(plan.village, chain.changes)
      and not outlook.is_spoiled_by(plan.village, chain.changes)
  })

  if concern is :short(short) and spare_crops(edit trial, year, short) is some(fullest) {
    // No loan is offered that gives less than what can be spared.
    due = harvest_after(plan, fullest, short, year)
    found.retain(chain => {
      not chain.changes.any(change => change.season.is_loan())
        or harvest_after(plan, chain, short, year) >= due
    })

    found.push(fullest)
  }

  found
}

fn own_plot_alone(edit trial: Trial, year: Year, concern: Concern) -> Chain? {
  :short(short) = concern else return none
  sowing = try own_land.next_sowing(edit trial, year, short)
  alone(edit trial, sowing)
}

fn first_loan(edit trial: Trial, outlook: Outlook, year: Year, concern: Concern) -> Chain? {
  :short(short) = concern else return none
  alone(edit trial, try outlook.loan_to(trial.village, short, year))
}

// All that a household lacks, or all that can be spared, however many crops that's spread over.
fn spare_crops(edit trial: Trial, year: Year, short: Shortfall) -> Chain? {
  changes = sharing.loans_for(trial.village, year, short)
  if changes.is_empty() { return none }
  var steps = List<Step>()
  for change in changes { steps.push(trial.make(change)) }

  cost = trial.burden() + changes.sum(effort)
  while steps.pop() is some(step) { trial.take_back(step) }

  Chain { changes, cost }
}

fn harvest_after(plan: Trial, chain: Chain, short: Shortfall, year: Year) -> Int {
  after = scratch.after(plan.village, chain.changes)
  min(short.share, shares.harvest(after, short.household, year))
}

fn alone(edit trial: Trial, change: Change) -> Chain {
  Chain { changes: [change], cost: trial.burden_with(change) + effort(change) }
}

// Returns each stage of one chain that's worth offering, and leaves the trial as it was.
fn follow(edit trial: Trial, plan: Trial, target: Trouble, opening: Change) -> List<Chain> {
  var changes: List<Change> = [opening], stages = List<Chain>()
  var steps: List<Step> = [trial.make(opening)]
  loop {
    is_eased = trial.left_of(target.year, target.concern) < plan.weight(target.concern)
    if is_eased and trial.burden() < plan.burden() {
      stages.push(Chain { changes, cost: trial.burden() + changes.sum(effort) })
    }

    if changes.size == longest_chain { break }
    trouble = worst_trouble(trial, plan, target) else break
    next = copy (best_remedies(edit trial, trouble, changes).first() else break)
    steps.push(trial.make(next))
    changes.push(next)
  }

  while steps.pop() is some(step) { trial.take_back(step) }

  stages
}

fn effort(change: Change) -> Int {
  if change.season.is_loan() { loan_cost } else { change_cost }
}

// A chain never changes its mind about a plot in a year, so `made` rules those out.
fn best_remedies(edit trial: Trial, trouble: Trouble, made: [Change]) -> List<Change> {
  var tried = List<(Int, Change)>()
  for change in remedies.for_concern(trial.village, trouble.year, trouble.concern) {
    if tried.size == remedies_tried { break }
    if made.any(it => it.plot == change.plot and it.year == change.year) { continue }
    tried.push((trial.burden_with(change) + effort(change), change))
  }

  tried.sorted_by(it => it.0).map(it => it.1)
}

fn worst_trouble(trial: Trial, plan: Trial, target: Trouble) -> Trouble? {
  var troubles = List<Trouble>()
  for year in trial.village.start..trial.village.end {
    for concern in trial.concerns_in(year) {
      is_target = year == target.year and concern.is_like(target.concern)
      if is_target or trial.weight(concern) > plan.left_of(year, concern) {
        troubles.push(Trouble { year, concern })
      }
    }
  }

  troubles.max_by(trouble => trial.weight(trouble.concern))
}
