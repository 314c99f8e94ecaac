// The form that lends parts of one year's crop.
import ../as_seen
import ../desk
import ../entries { Hectares }
import ../rules/land { HouseholdId, Part, Plot, PlotId, PositiveArea, Season, Year }
import ../rules/loans
import ../rules/rest
import ../rules/shares { Shortfall }
import ../rules/village { Village }
import ../words
import ./forms { AreaField, FormDialog }

data Borrower { id: HouseholdId, name: Text, area: Int }

// The crop that the form would replace, and those that it can go to.
data Seen {
  calendar_year: Int,
  name: Text,
  owner: Text,
  area: PositiveArea,
  season: Season,
  borrowers: List<Borrower>,
}

// The form's fields, and the check on saving, both go by the village that it was opened on.
data Target { opened: Village, plot: PlotId, year: Year }

var target: Target? = none

pub fn open(plot: PlotId, year: Year) {
  crop = Target { opened: desk.village, plot, year }
  if crop.plot_in(crop.opened) is not none { @target = crop }
}

// Another tab may have removed the plot or the year.
fn Target.plot_in(self, village: Village) -> read Plot? {
  if village.is_planned(@year) { village.plots.get(@plot) } else { none }
}

fn Target.seen_in(self, village: Village) -> Seen? {
  plot = try @plot_in(village)
  others =
    village.households.keys().filter(other => other != plot.owner).sorted_by(other => Int(other))
  Seen {
    calendar_year: village.calendar(@year),
    name: plot.name,
    owner: village.household(plot.owner).name,
    area: plot.area,
    season: plot.seasons[@year],
    borrowers: others.map(other => Borrower {
      id: other,
      name: village.household(other).name,
      area: loans.portion(plot, @year, other),
    }),
  }
}

// The one part of the form that follows the saved plan, whatever another tab does to that.
data Advice { rest_owed: Int = 0, shortfalls: List<Shortfall> = [], owner_lacks: Text? = none }

fn Target.advice_in(self, village: Village) -> Advice {
  plot = @plot_in(village) else return Advice {}
  shortfalls = shares.shortfalls(village, @year)
  Advice {
    rest_owed: rest.years_owed(plot.seasons, @year, village.rules),
    shortfalls,
    owner_lacks: lack_note(shortfalls, plot.owner, village.household(plot.owner).name),
  }
}

fn store(crop: Target, season: Season) -> Bool {
  desk.warning_of_later_years(crop.year, () => {
    as_seen.change(
      crop.opened,
      it => crop.seen_in(it),
      it => it.set_season(crop.plot, crop.year, season),
    )
  })
}

pub view PartsDialog() {
  if @target is some(crop) { <PartsForm crop={crop} on.close={@target = none}/> }
}

view PartsForm(crop: Target, on.close) {
  live seen = crop.seen_in(crop.opened) else panic("it opens only on what's in the plan")
  live advice = crop.advice_in(desk.village)
  var areas: List<Hectares?> =
    @seen.borrowers.map(it => if it.area > 0 { entries.hectares(it.area) } else { none })
  var mistake: Text? = none

  fn save() {
    parts = typed_parts(@seen, @areas) catch found {
      @mistake = found.message
      return
    }

    if store(crop, loans.season_of(parts, @seen.area)) { on.close() }
  }

  <FormDialog
    title="Lend part of {@seen.name} in {@seen.calendar_year}"
    mistake={@mistake}
    on.save={save()}
    on.close={on.close()}
  >
    <p class="muted">
      "All {words.hectares(@seen.area)} will be sown. Enter an area for each household that borrows, and leave the others empty. What each lacks is as the plan stands, before you save."
    </p>
    if @advice.rest_owed > 0 {
      <p class="alert warning">
        "Sowing it is too soon by {words.years(@advice.rest_owed)}, so no part would count toward a share."
      </p>
    }
    <div class="pair borrowers">
      for at, borrower in @seen.borrowers key at {
        <AreaField
          label={borrower.name}
          area={edit @areas[at]}
          hint={lack_note(@advice.shortfalls, borrower.id, borrower.name) else ""}
        />
      }
    </div>
    if @advice.owner_lacks is some(owner_lacks) {
      <p class="owner-lacks">"{owner_lacks}, and holds this plot."</p>
    }
    <p role="status">{remainder(@seen, @areas)}</p>
  </FormDialog>
}

fn lack_note(shortfalls: [Shortfall], household: HouseholdId, name: Str) -> Text? {
  short = try shortfalls.first_where(it => it.household == household)
  "{name} lacks {words.hectares(short.lack())}"
}

fn typed_parts(seen: Seen, areas: [Hectares?]) -> List<Part> {
  var parts = List<Part>()
  for at, borrower in seen.borrowers {
    typed = areas[at] else continue
    parts.push(Part { to: borrower.id, area: entries.part_area(typed, borrower.name, seen.area) })
  }

  entries.check_total(loans.total(parts), seen.name, seen.area)
  parts
}

fn remainder(seen: Seen, areas: [Hectares?]) -> Text {
  parts = typed_parts(seen, areas) catch _ { return "" }
  "That leaves {words.hectares(seen.area - loans.total(parts))} for {seen.owner}."
}
