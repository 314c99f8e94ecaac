// The exchanges that the page puts forward for discussion.
import ../rules/exchange { Change }
import ../rules/land { Year }
import ../rules/review { Concern }
import ./chains
import ./own_land
import ./trial { Trial }

// Returns the best exchanges for a concern, with no two that take the same way out.
pub fn exchanges(plan: Trial, year: Year, concern: Concern, most: Size) -> List<List<Change>> {
  require plan.village.is_planned(year)
  claim every changes in result { exchange.is_safe(plan.village, changes) }
  claim every changes in result {
    exchange.outcome(plan.village, changes) is some(after)
      and exchange.lends_only_spare_land(plan.village, after)
      and exchange.lends_only_what_is_lacked(plan.village, after)
  }

  // Whatever the check says, no step of an exchange tells her to sow a plot that's still tired.
  claim every changes in result {
    exchange.outcome(plan.village, changes) is some(after)
      and exchange.lists_only_rested_land(changes, after)
      and exchange.shortens_no_rest(plan.village, after)
  }

  // A household with no harvest, and a plot of its own to sow, is always offered something.
  claim if concern is :short(short) and own_land.could_feed_itself(plan.village, year, short) {
    most == 0 or not result.is_empty()
  }

  var chosen = List<List<Change>>()
  found = chains.find(plan, year, concern)
  for at, chain in found {
    invariant not chosen.is_empty()
      or every earlier in found[..at] { not exchange.is_safe(plan.village, earlier.changes) }

    if chosen.size == most { break }
    if chosen.any(earlier => chain.changes.has(earlier[0])) { continue }

    // A second choice that's much longer is only a roundabout way to do the first.
    if chosen.any(earlier => chain.changes.size > earlier.size + 1) { continue }
    if exchange.is_safe(plan.village, chain.changes) { chosen.push(chain.changes) }
  }

  chosen
}
