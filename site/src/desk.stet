// The secretary's desk: the village that's saved in this browser, and the year that she has open.
// Every change goes through `change`, so each one is saved and can be undone.
import json { Json }
import locale
import page
import storage
import extra/undo
import widgets/toasts
import ./example
import ./rules/exchange { Change }
import ./rules/land { PlotId, Season, Year }
import ./rules/review { Review }
import ./rules/village { CalendarYear, Refusal, Village }
import ./words

pub var this_year: CalendarYear =
  CalendarYear.of(locale.local_date(Clock.now())?.year else 0) else 2027

var history = undo.History<Village>.new(max_steps: 200)
var chosen_year: Year = 0

const village_key = "village"

// Undo mustn't bring back a village from before another tab's work.
live store =
  storage.slot(village_key, example.village(@this_year), on.outside_change: @history.clear())

// Saved text that couldn't be read. It's moved here before the example is saved in its place.
data Unreadable is Json { texts: List<Text> = [] }

live set_aside = storage.slot("unreadable", Unreadable {})

pub live village = @store.value
pub live year: Year = @chosen_year.clamp(@village.start, @village.end - 1)
pub live reviews = review.review_plan(@village)
pub live concerns = @reviews[@year - @village.start].concerns
pub live is_example = @village.name == example.name
pub live has_unreadable = @store.is_unreadable or not @set_aside.value.texts.is_empty()
pub live can_undo = @history.can_undo()
pub live can_redo = @history.can_redo()

pub fn open_year(year: Year) { @chosen_year = year }

// Each saved text that couldn't be read, just as it was.
pub fn unreadable_texts() -> List<Text> {
  @store.read_again()
  @set_aside.read_again()
  var texts = copy @set_aside.value.texts
  if @store.is_unreadable
      and Storage.get(:local, village_key) is some(text)
      and not texts.has(text) {
    texts.push(text)
  }

  texts
}

// This comes before every save. It returns false, and tells her, if the save would destroy text
// that couldn't be read.
fn make_way() -> Bool {
  @store.read_again()
  if not @store.is_unreadable { return true }
  @set_aside.set(Unreadable { texts: unreadable_texts() })
  if @set_aside.has_failed {
    toasts.show(
      "There's no room to keep the village that couldn't be read, so nothing was saved.",
      kind: :error,
    )
  }

  not @set_aside.has_failed
}

// Makes a change as one step. If it's refused, nothing is saved and she's told why.
pub fn change(make_change: pure fn(edit Village) fails Refusal) -> ignorable Bool {
  if not make_way() { return false }
  before = @store.change(saved => {
    unchanged = copy saved
    make_change(edit saved)
    unchanged
  }) catch refusal {
    toasts.show(refusal.message(), kind: :error)
    return false
  }

  if before != @village { @history.record(before) }
  true
}

// Another tab can work while a form or a question is open. The change is refused unless this is
// still the village that it was opened on, and `look` gives what it did then.
pub fn change_as_seen<T: Equal + Copy>(
  opened: Village,
  look: pure fn(Village) -> T,
  make_change: pure fn(edit Village) fails Refusal,
) -> ignorable Bool {
  change(it => {
    is_as_seen = it.is_same_as(opened) and look(it) == look(opened)

    // The change's own refusal comes first, since it says more.
    make_change(edit it)
    if not is_as_seen { fail Refusal.out_of_date }
  })
}

fn forget_unreadable() { @set_aside.set(Unreadable {}) }

// What she's warned will go, if another village takes this one's place.
pub data Loss { village: Village, has_unreadable: Bool }

pub live at_stake = Loss { village: @village, has_unreadable: @has_unreadable }

// It's refused if she would lose anything other than what she was warned of.
pub fn replace_village(warned: Loss, take other: Village) -> ignorable Bool {
  if not warned.has_unreadable and not unreadable_texts().is_empty() {
    toasts.show(Refusal.out_of_date.message(), kind: :error)
    return false
  }

  other.set_stamp(page.uuid())
  if not change_as_seen(warned.village, it => copy it, it => it = copy other) { return false }
  if warned.has_unreadable and not @store.has_failed { forget_unreadable() }
  @chosen_year = 0
  true
}

pub fn set_season(plot: PlotId, year: Year, season: Season) {
  before = copy @reviews
  change(it => it.set_season(plot, year, season))
  warn_of_later_years(year, before)
}

pub fn set_season_as_seen<T: Equal + Copy>(
  opened: Village,
  look: pure fn(Village) -> T,
  plot: PlotId,
  year: Year,
  season: Season,
) -> Bool {
  before = copy @reviews
  is_saved = change_as_seen(opened, look, it => it.set_season(plot, year, season))
  warn_of_later_years(year, before)
  is_saved
}

pub fn agree(opened: Village, changes: [Change]) -> ignorable Bool {
  claim never uses Village.set_season except [exchange.agree, example.village]
  claim never uses exchange.outcome except [exchange.agree]
  claim if result { exchange.agree(_, changes) returned _ }

  // Its own check says whether the changes still fit the plan.
  change_as_seen(opened, _ => true, it => exchange.agree(edit it, changes))
}

// A change can spoil a year that isn't on the screen, so she's told when it has.
fn warn_of_later_years(changed: Year, before: [Review]) {
  spoiled = @reviews.filter(now => {
    was = before.first_where(it => it.year == now.year) else return false
    now.year > changed and now.concerns.any(concern => not was.concerns.has(concern))
  })

  if spoiled.is_empty() { return }
  years = spoiled.map(it => "{@village.calendar(it.year)}")
  toasts.show("That changes what's to settle in {words.list(years)}.")
}

pub fn undo() {
  if not make_way() { return }
  var restored = copy @village
  if @history.undo(edit restored) { @store.set(restored) }
}

pub fn redo() {
  if not make_way() { return }
  var restored = copy @village
  if @history.redo(edit restored) { @store.set(restored) }
}
