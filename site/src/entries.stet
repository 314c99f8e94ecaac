// Checks what's typed into the forms. A mistake's message says how to put it right.
import unicode
import ./rules/land { Area, HouseholdId, PlotId, PositiveArea }
import ./rules/village { CalendarYear }
import ./words

pub type Hectares = Decimal(2)

pub data Mistake { message: Text }

pub fn hectares(area: Area) -> Hectares { Hectares.units(area) }

// Concerns are told by name, so no two households or two plots may share one.
pub fn name(typed: Str, taken: [Text], kind: Str) -> Text {
  trimmed = unicode.trim(typed)
  if trimmed.is_empty() { fail Mistake { message: "Give the {kind} a name." } }
  if taken.first_where(other => unicode.name_key(other) == unicode.name_key(trimmed))
      is some(twin) {
    fail Mistake { message: "There's already a {kind} called {twin}." }
  }

  trimmed
}

pub fn year(typed: Int?) -> CalendarYear {
  CalendarYear.of(typed else 0) else fail Mistake { message: "Write the year in full, as in 2030." }
}

pub fn owner(chosen: Int?) -> HouseholdId {
  HouseholdId(chosen else fail Mistake { message: "Choose the household that holds it." })
}

// A plot, with the name that she knows it by.
pub data Neighbor { id: PlotId, name: Text }

// The plot whose whole name this is, whatever its case and outer spaces.
pub fn plot_called(typed: Str, plots: [Neighbor]) -> Neighbor? {
  plots.first_where(plot => unicode.name_key(plot.name) == unicode.name_key(typed))
}

// Those that she picked, and any whose name she has left in the field.
pub fn neighbors(picked: [Neighbor], typed: Str, plots: [Neighbor]) -> List<Neighbor> {
  left = unicode.trim(typed)
  if left.is_empty() { return picked }
  last = plot_called(left, plots) else fail Mistake {
    message: "“{left}” hasn't been added as a neighbor. Pick a plot from the list, or clear the field.",
  }

  picked + [last]
}

pub fn positive_area(typed: Hectares?, what: Str) -> PositiveArea {
  PositiveArea.of(typed?.units else 0) else fail out_of_range(what, 1)
}

pub fn area(typed: Hectares?, what: Str) -> Area {
  Area.of(typed?.units else -1) else fail out_of_range(what, 0)
}

pub fn part_area(typed: Hectares, borrower: Str, whole: PositiveArea) -> PositiveArea {
  if 1 <= typed.units <= whole { return typed.units }
  fail Mistake {
    message: "The part for {borrower} has to be from 0.01 to {words.hectares(whole)}, or left empty.",
  }
}

pub fn check_total(parts: Int, plot: Str, whole: PositiveArea) {
  if parts <= whole { return }
  fail Mistake {
    message: "The parts come to {words.hectares(parts)}, and {plot} is only {words.hectares(whole)}.",
  }
}

fn out_of_range(what: Str, least: Int) -> Mistake {
  Mistake {
    message: "{what} has to be from {words.number(least)} to {words.hectares(land.max_area)}.",
  }
}
