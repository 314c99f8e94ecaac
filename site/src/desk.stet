// The secretary's desk: the village that's saved in this browser, and the year that she has open.
// Each change is saved at once, and can be undone.
import locale
import page
import storage
import extra/undo
import widgets/toasts
import ./example
import ./rescue
import ./rules/exchange { Change }
import ./rules/land { PlotId, Season, Year }
import ./rules/review { Review }
import ./rules/village { CalendarYear, Refusal, Village }
import ./words

pub var this_year: CalendarYear =
  CalendarYear.of(locale.local_date(Clock.now())?.year else 0) else 2027

var history = undo.History<Village>.new(max_steps: 200)
var chosen_year: Year = 0

const village_key = "village"

// Undo mustn't bring back a village from before another tab's work.
live store =
  storage.slot(village_key, example.village(@this_year), on.outside_change: @history.clear())

pub live village = @store.value
pub live year: Year = @chosen_year.clamp(@village.start, @village.end - 1)
pub live reviews = review.review_plan(@village)
pub live concerns = @reviews[@year - @village.start].concerns
pub live is_example = @village.name == example.name
pub live is_unreadable = @store.is_unreadable
pub live has_failed_to_save = @store.has_failed
pub live can_undo = @history.can_undo()
pub live can_redo = @history.can_redo()

pub fn open_year(year: Year) { @chosen_year = year }

// What's saved now, if it can't be read as a village. This tab may not have heard of it yet.
pub fn unreadable_text() -> Text? {
  @store.read_again()
  if @store.is_unreadable { Storage.get(:local, village_key) } else { none }
}

// Makes a change as one step of Undo.
pub fn change(make_change: pure fn(edit Village) fails Refusal) -> ignorable Bool {
  save(() => {
    before = @store.change(saved => {
      unchanged = copy saved
      make_change(edit saved)
      unchanged
    })

    if before != @village { @history.record(before) }
  })
}

pub fn undo() { restore(it => @history.undo(edit it)) }

pub fn redo() { restore(it => @history.redo(edit it)) }

fn restore(from_history: fn(edit Village) -> Bool) {
  save(() => {
    var restored = copy @village
    if from_history(edit restored) { @store.set(restored) }
  })
}

// Every save is made inside this, so none destroys text that couldn't be read. If that can't be
// kept, or the save is refused, it returns false and the secretary is told why.
fn save(write: fn() fails Refusal) -> ignorable Bool {
  if not rescue.set_aside() { return false }
  write() catch refusal {
    toasts.show(refusal.message(), kind: :error)
    return false
  }

  true
}

// Another tab can work while a form or a question is open. The change is refused unless this is
// still the village that it was opened on, and `look` gives what it did then.
pub fn change_as_seen<T: Equal + Copy>(
  opened: Village,
  look: pure fn(Village) -> T,
  make_change: pure fn(edit Village) fails Refusal,
) -> ignorable Bool {
  change(it => {
    is_as_seen = it.is_same_as(opened) and look(it) == look(opened)

    // The change's own refusal comes first, since it says more.
    make_change(edit it)
    if not is_as_seen { fail Refusal.out_of_date }
  })
}

// What she's warned will go, if another village takes this one's place.
pub data Loss { village: Village, has_unreadable: Bool }

pub live at_stake = Loss { village: @village, has_unreadable: rescue.is_needed }

// It's refused if she would lose anything other than what she was warned of.
pub fn replace_village(warned: Loss, take other: Village) -> ignorable Bool {
  if not warned.has_unreadable and not rescue.texts().is_empty() {
    toasts.show(Refusal.out_of_date.message(), kind: :error)
    return false
  }

  other.set_stamp(page.uuid())
  if not change_as_seen(warned.village, it => copy it, it => it = copy other) { return false }
  if warned.has_unreadable and not @store.has_failed { rescue.forget() }
  @chosen_year = 0
  true
}

pub fn set_season(plot: PlotId, year: Year, season: Season) {
  before = copy @reviews
  change(it => it.set_season(plot, year, season))
  warn_of_later_years(year, before)
}

pub fn set_season_as_seen<T: Equal + Copy>(
  opened: Village,
  look: pure fn(Village) -> T,
  plot: PlotId,
  year: Year,
  season: Season,
) -> Bool {
  before = copy @reviews
  is_saved = change_as_seen(opened, look, it => it.set_season(plot, year, season))
  warn_of_later_years(year, before)
  is_saved
}

pub fn agree(opened: Village, changes: [Change]) -> ignorable Bool {
  claim never uses Village.set_season except [exchange.agree, example.village]
  claim never uses exchange.outcome except [exchange.agree]
  claim if result { exchange.agree(_, changes) returned _ }

  // Its own check says whether the changes still fit the plan.
  change_as_seen(opened, _ => true, it => exchange.agree(edit it, changes))
}

// A change can spoil a year that isn't on the screen, so she's told when it has.
fn warn_of_later_years(changed: Year, before: [Review]) {
  spoiled = @reviews.filter(now => {
    was = before.first_where(it => it.year == now.year) else return false
    now.year > changed and now.concerns.any(concern => not was.concerns.has(concern))
  })

  if spoiled.is_empty() { return }
  years = spoiled.map(it => "{@village.calendar(it.year)}")
  toasts.show("That changes what's to settle in {words.list(years)}.")
}
