// The form that lends parts of one year's crop.
import ../as_seen
import ../desk
import ../entries { Hectares }
import ../rules/land { HouseholdId, Part, PlotId, PositiveArea, Year }
import ../rules/loans
import ../rules/rest
import ../rules/shares { Shortfall }
import ../rules/village { Village }
import ../words
import ./forms { AreaField, FormDialog }

data Borrower { id: HouseholdId, name: Text, area: Int }

// The crop that the form would replace, and those that it can go to.
data Seen {
  calendar_year: Int,
  name: Text,
  owner: Text,
  area: PositiveArea,
  season: land.Season,
  borrowers: List<Borrower>,
}

data Target { plot: PlotId, year: Year, seen: Seen }

var target: Target? = none

pub fn open(plot: PlotId, year: Year) {
  @target = seen_in(desk.village, plot, year).map(seen => Target { plot, year, seen })
}

fn seen_in(village: Village, id: PlotId, year: Year) -> Seen? {
  plot = try village.plots.get(id)
  if not village.is_planned(year) { return none }
  others =
    village.households.keys().filter(other => other != plot.owner).sorted_by(other => Int(other))
  Seen {
    calendar_year: village.calendar(year),
    name: plot.name,
    owner: village.household(plot.owner).name,
    area: plot.area,
    season: plot.seasons[year],
    borrowers: others.map(other => Borrower {
      id: other,
      name: village.household(other).name,
      area: loans.portion(plot, year, other),
    }),
  }
}

fn store(id: PlotId, year: Year, opened: Village, season: land.Season) -> Bool {
  desk.warning_of_later_years(year, () => {
    as_seen.change(opened, it => seen_in(it, id, year), it => it.set_season(id, year, season))
  })
}

pub view PartsDialog() {
  if @target is some(chosen) {
    <PartsForm id={chosen.plot} year={chosen.year} seen={chosen.seen} on.close={@target = none}/>
  }
}

view PartsForm(id: PlotId, year: Year, seen: Seen, on.close) {
  var opened = desk.village
  var areas: List<Hectares?> =
    seen.borrowers.map(it => if it.area > 0 { entries.hectares(it.area) } else { none })
  var mistake: Text? = none

  // These follow the saved plan, from which another tab may have removed the plot or the year.
  live plot = if desk.village.is_planned(year) { desk.village.plots.get(id) } else { none }
  live rest_owed = @plot.map(it => rest.years_owed(it.seasons, year, desk.village.rules))
  live shortfalls = if @plot is none {
    List<Shortfall>()
  } else {
    shares.shortfalls(desk.village, year)
  }

  fn save() {
    parts = typed_parts(seen, @areas) catch found {
      @mistake = found.message
      return
    }

    if store(id, year, @opened, loans.season_of(parts, seen.area)) { on.close() }
  }

  <FormDialog
    title="Lend part of {seen.name} in {seen.calendar_year}"
    mistake={@mistake}
    on.save={save()}
    on.close={on.close()}
  >
    <p class="muted">
      "All {words.hectares(seen.area)} will be sown. Enter an area for each household that borrows, and leave the others empty. What each lacks is as the plan stands, before you save."
    </p>
    if @rest_owed is some(owed) and owed > 0 {
      <p class="alert warning">
        "Sowing it is too soon by {words.years(owed)}, so no part would count toward a share."
      </p>
    }
    <div class="pair borrowers">
      for at, borrower in seen.borrowers key at {
        <AreaField
          label={borrower.name}
          area={edit @areas[at]}
          hint={lack_note(@shortfalls, borrower.id, borrower.name) else ""}
        />
      }
    </div>
    if @plot is some(it)
        and lack_note(@shortfalls, it.owner, desk.village.household(it.owner).name)
          is some(owner_lacks) {
      <p class="owner-lacks">"{owner_lacks}, and holds this plot."</p>
    }
    <p role="status">{remainder(seen, @areas)}</p>
  </FormDialog>
}

fn lack_note(shortfalls: [Shortfall], household: HouseholdId, name: Str) -> Text? {
  short = try shortfalls.first_where(it => it.household == household)
  "{name} lacks {words.hectares(short.lack())}"
}

fn typed_parts(seen: Seen, areas: [Hectares?]) -> List<Part> {
  var parts = List<Part>()
  for at, borrower in seen.borrowers {
    typed = areas[at] else continue
    parts.push(Part { to: borrower.id, area: entries.part_area(typed, borrower.name, seen.area) })
  }

  entries.check_total(loans.total(parts), seen.name, seen.area)
  parts
}

fn remainder(seen: Seen, areas: [Hectares?]) -> Text {
  parts = typed_parts(seen, areas) catch _ { return "" }
  "That leaves {words.hectares(seen.area - loans.total(parts))} for {seen.owner}."
}
