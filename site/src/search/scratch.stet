// Makes the search's changes on its own copies of a village. They may be unsafe, but they always
// name a plot and a year that are in the plan, so one that's refused is a bug.
import ../rules/exchange { Change }
import ../rules/village { Village }

pub fn after(village: Village, changes: [Change]) -> Village {
  exchange.outcome(village, changes) else panic("the search changes only what's in the plan")
}

pub fn put(edit village: Village, change: Change) {
  village.set_season(change.plot, change.year, change.season) catch _ {
    panic("the search changes only what's in the plan")
  }
}
