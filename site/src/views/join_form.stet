// The form that joins two plots.
import locale
import ../as_seen
import ../desk
import ../rules/land { HouseholdId, Plot, PlotId, Season, Use }
import ../rules/rest
import ../rules/village { Village }
import ../words
import ./forms { FormDialog }

data Strip { name: Text, owner: HouseholdId, owner_name: Text, area: Int, seasons: List<Season> }

// All that the form's account of a join depends on.
data Seen { first_year: Int, rest_years: Int, grazing_is_rest: Bool, strips: List<Strip> }

fn seen_in(village: Village, ids: [PlotId]) -> Seen {
  Seen {
    first_year: village.calendar(village.start),
    rest_years: village.rules.rest_years,
    grazing_is_rest: village.rules.grazing_is_rest,
    strips: ids.filter_map(id => {
      plot = try village.plots.get(id)
      Strip {
        name: plot.name,
        owner: plot.owner,
        owner_name: village.household(plot.owner).name,
        area: plot.area,
        seasons: plot.seasons,
      }
    }),
  }
}

fn store(opened: Village, kept: PlotId, other: PlotId) -> Bool {
  as_seen.change(opened, it => seen_in(it, [kept, other]), it => it.join_plots(kept, other))
}

pub view JoinForm(on.close) {
  // The form shows the village as it was when it opened, so nothing changes while she reads it.
  var opened = desk.village
  var kept: PlotId? = none
  var other: PlotId? = none
  var mistake: Text? = none
  live choices = if @kept is some(id) { @opened.joinable_with(id) } else { List<PlotId>() }

  fn choose(to_keep: PlotId?, to_join: PlotId?) {
    @kept = to_keep
    @other = to_join
    @mistake = none
  }

  fn save() {
    if @kept is some(to_keep) and @other is some(to_join) {
      if store(@opened, to_keep, to_join) { on.close() }
    } else if @choices.is_empty() {
      @mistake = "Choose a plot to keep, with a neighbor that the same household holds."
    } else {
      @mistake = "Choose the neighbor to join to it."
    }
  }

  <FormDialog title="Join two plots" mistake={@mistake} on.save={save()} on.close={on.close()}>
    <PlotField
      label="Plot to keep"
      village={@opened}
      choices={@opened.plots.keys()}
      chosen={@kept}
      on.choose={choose(value, none)}
    />
    if not @choices.is_empty() {
      <PlotField
        label="Neighbor to join to it"
        village={@opened}
        choices={@choices}
        chosen={@other}
        on.choose={choose(@kept, value)}
      />
    }
    <div class="outcome" role="status">
      if @kept is some(to_keep) {
        if @other is some(to_join) {
          <Outcome village={@opened} kept={to_keep} other={to_join}/>
        } else if @choices.is_empty() {
          plot = @opened.plot(to_keep)
          <p>
            "{plot.name} can't be joined, since none of its neighbors is {@opened.household(plot.owner).name}'s."
          </p>
        }
      }
    </div>
  </FormDialog>
}

view PlotField(
  label: Str,
  village: Village,
  choices: [PlotId],
  chosen: PlotId?,
  on.choose: PlotId?,
) {
  <label>
    {label}
    <select
      aria-label={label}
      value={chosen.map(id => Int(id))}
      on.change={on.choose(value.map(id => PlotId(id)))}
    >
      <option value="">"Choose…"</option>
      for id in by_name(village, choices) key id {
        <option value="{Int(id)}">{village.plot(id).name}</option>
      }
    </select>
  </label>
}

fn by_name(village: Village, ids: [PlotId]) -> List<PlotId> {
  var sorted: List<PlotId> = ids
  locale.sort_by(edit sorted, id => village.plot(id).name)
  sorted
}

view Outcome(village: Village, kept: PlotId, other: PlotId) {
  (plot, added) = (village.plot(kept), village.plot(other))

  <p>
    "{plot.name} would be {words.hectares(Int(plot.area) + added.area)}, and {added.name} would be removed."
  </p>
  for warning in what_goes(village, added) + what_the_join_meets(village, kept, other) {
    <p class="alert warning">{warning}</p>
  }
}

fn years_in_use(village: Village, plot: Plot, use: Use) -> List<Text> {
  var years = List<Text>()
  for year in village.start..village.end {
    if plot.seasons[year].use() == use { years.push("{village.calendar(year)}") }
  }

  years
}

fn what_goes(village: Village, plot: Plot) -> List<Text> {
  var warnings = List<Text>()
  (sown, grazed) = (years_in_use(village, plot, :sown), years_in_use(village, plot, :grazed))
  if not sown.is_empty() {
    (crops, go) = if sown.size == 1 { ("crop", "goes") } else { ("crops", "go") }
    is_lent = plot.seasons[village.start..].any(season => season.is_loan())
    lent = if is_lent { ", including what's lent" } else { "" }
    warnings.push("{plot.name}'s {crops} in {words.list(sown)} {go} with it{lent}.")
  }

  if not grazed.is_empty() {
    warnings.push("{plot.name}'s grazing in {words.list(grazed)} goes with it.")
  }

  warnings
}

// Tries the join, to say why it would be refused, or how much longer the kept plot has to rest.
fn what_the_join_meets(village: Village, kept: PlotId, other: PlotId) -> List<Text> {
  var joined = copy village
  joined.join_plots(kept, other) catch refusal { return [refusal.message()] }
  (was, now) = (village.plot(kept), joined.plot(kept))
  owed = rest.years_owed(now.seasons, village.start, village.rules)
  if owed == rest.years_owed(was.seasons, village.start, village.rules) { return [] }

  var warning = "{village.plot(other).name} still needs {words.years(owed)} of rest, so all of {now.name} would."
  for year in village.start..village.end {
    if rest.is_too_soon(now.seasons, year, village.rules)
        and not rest.is_too_soon(was.seasons, year, village.rules) {
      warning.add(" That makes its crop in {village.calendar(year)} too soon.")
    }
  }

  [warning]
}
