// The exchanges that the page puts forward for discussion.
import ../rules/exchange { Change }
import ../rules/land { Year }
import ../rules/review { Concern }
import ./chains
import ./trial { Trial }

// Returns the best exchanges for a concern, with no two that take the same way out.
pub fn exchanges(plan: Trial, year: Year, concern: Concern, most: Size) -> List<List<Change>> {
  claim every changes in result { exchange.is_safe(plan.village, changes) }
  claim every changes in result {
    exchange.outcome(plan.village, changes) is some(after)
      and exchange.lends_only_spare_land(plan.village, after)
  }

  // Whatever the check says, no step of an exchange tells her to sow a plot that's still tired.
  claim every changes in result {
    exchange.outcome(plan.village, changes) is some(after)
      and exchange.lists_only_rested_land(changes, after)
  }

  var chosen = List<List<Change>>()
  for chain in chains.find(plan, year, concern) {
    if chosen.size == most { break }
    if chosen.any(earlier => chain.changes.has(earlier[0])) { continue }

    // A second choice that's much longer is only a roundabout way to do the first.
    if chosen.any(earlier => chain.changes.size > earlier.size + 1) { continue }
    if exchange.is_safe(plan.village, chain.changes) { chosen.push(chain.changes) }
  }

  chosen
}
