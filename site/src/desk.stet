// The secretary's desk: the village that's saved in this browser, and the year that she has open.
// Each change is saved at once, and can be undone. One that waits on a form or a question comes
// here by way of as_seen.stet.
import locale
import storage
import extra/undo
import widgets/toasts
import ./example
import ./rescue
import ./rules/land { PlotId, Season, Year }
import ./rules/review
import ./rules/village { CalendarYear, Refusal, Village }
import ./words

pub var this_year: CalendarYear =
  CalendarYear.of(locale.local_date(Clock.now())?.year else 0) else 2027

var history = undo.History<Village>.new(max_steps: 200)
var chosen_year: Year = 0

const village_key = "village"

// Undo mustn't bring back a village from before another tab's work.
live store =
  storage.slot(village_key, example.village(@this_year), on.outside_change: @history.clear())

pub live village = @store.value
pub live year: Year = @chosen_year.clamp(@village.start, @village.end - 1)
pub live reviews = review.review_plan(@village)
pub live concerns = @reviews[@year - @village.start].concerns
pub live is_example = @village.name == example.name
pub live is_unreadable = @store.is_unreadable
pub live has_failed_to_save = @store.has_failed
pub live can_undo = @history.can_undo()
pub live can_redo = @history.can_redo()

pub fn open_year(year: Year) { @chosen_year = year }

// What's saved now, if it can't be read as a village. This tab may not have heard of it yet.
pub fn unreadable_text() -> Text? {
  @store.read_again()
  if @store.is_unreadable { Storage.get(:local, village_key) } else { none }
}

// Makes a change as one step of Undo.
pub fn change(make_change: pure fn(edit Village) fails Refusal) -> ignorable Bool {
  save(() => {
    before = @store.change(saved => {
      unchanged = copy saved
      make_change(edit saved)
      unchanged
    })

    if before != @village { @history.record(before) }
  })
}

pub fn undo() { restore(it => @history.undo(edit it)) }

pub fn redo() { restore(it => @history.redo(edit it)) }

fn restore(from_history: fn(edit Village) -> Bool) {
  save(() => {
    var restored = copy @village
    if from_history(edit restored) { @store.set(restored) }
  })
}

// Every save is made inside this, so none destroys text that couldn't be read. If that can't be
// kept, or the save is refused, it returns false and the secretary is told why.
fn save(write: fn() fails Refusal) -> ignorable Bool {
  if not rescue.set_aside() { return false }
  write() catch refusal {
    toasts.show(refusal.message(), kind: :error)
    return false
  }

  true
}

pub fn set_season(plot: PlotId, year: Year, season: Season) {
  warning_of_later_years(year, () => change(it => it.set_season(plot, year, season)))
}

// A change to one year can spoil another that isn't on the screen, so the secretary is told when it
// has. This returns whether the change was made.
pub fn warning_of_later_years(changed: Year, make_change: fn() -> Bool) -> ignorable Bool {
  before = copy @reviews
  is_made = make_change()
  spoiled = @reviews.filter(now => {
    was = before.first_where(it => it.year == now.year) else return false
    now.year > changed and now.concerns.any(concern => not was.concerns.has(concern))
  })

  if not spoiled.is_empty() {
    years = spoiled.map(it => "{@village.calendar(it.year)}")
    toasts.show("That changes what's to settle in {words.list(years)}.")
  }

  is_made
}
