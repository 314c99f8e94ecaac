// The form that adds a plot or changes one.
import locale
import text_search
import unicode
import widgets/combobox { MultiSelect, Option }
import ../as_seen
import ../desk
import ../entries { Hectares, Neighbor }
import ../map/placing
import ../rules/land { HouseholdId, Plot, PlotId, PositiveArea, Year }
import ../rules/rest
import ../rules/village { Refusal, Village }
import ./forms { AreaField, FormDialog }

data Entry {
  name: Text,
  owner: HouseholdId,
  area: PositiveArea,
  last_sown: Year?,
  grazed: List<Year>,
  neighbors: List<Neighbor>,
}

fn named(village: Village, ids: [PlotId]) -> List<Neighbor> {
  ids.map(id => Neighbor { id, name: village.plot(id).name })
}

// It includes the years before the last crop, which come into view if she moves that crop back.
fn grazed_before(plot: Plot, start: Year) -> List<Year> {
  var years = List<Year>()
  for year in 0..start {
    if plot.seasons[year] == :grazed { years.push(year) }
  }

  years
}

fn entry_of(village: Village, id: PlotId?) -> Entry? {
  known = try id
  plot = try village.plots.get(known)
  Entry {
    name: plot.name,
    owner: plot.owner,
    area: plot.area,
    last_sown: rest.last_sown_before(plot.seasons, village.start),
    grazed: grazed_before(plot, village.start),
    neighbors: named(village, village.neighbors(known).sorted_by(other => Int(other))),
  }
}

// The plan's first year is part of what she sees, since a last crop is the last one before it.
data Seen { start: Year, entry: Entry? }

fn seen_in(village: Village, id: PlotId?) -> Seen {
  Seen { start: village.start, entry: entry_of(village, id) }
}

fn other_plots(id: PlotId?) -> List<Neighbor> {
  named(desk.village, desk.village.plots.keys().filter(other => other != id))
}

fn store(id: PlotId?, opened: Village, entry: Entry) -> Bool {
  as_seen.change(
    opened,
    it => seen_in(it, id),
    it => {
      // Another tab may have removed or renamed a neighbor since she picked it.
      if entry.neighbors.any(other => it.plots.get(other.id)?.name != other.name) {
        fail Refusal.out_of_date
      }

      neighbors = entry.neighbors.map(other => other.id)
      plot =
        id else it.add_plot(entry.name, entry.owner, entry.area, placing.free_spot(it, neighbors))
      it.change_plot(plot, entry.name, entry.owner, entry.area)
      it.set_last_sown(plot, entry.last_sown)
      it.set_past_grazing(plot, entry.grazed)
      it.set_neighbors(plot, neighbors)
    },
  )
}

pub view PlotForm(id: PlotId?, on.close) {
  var opened = desk.village
  live seen = seen_in(@opened, id)
  var name: Text = @seen.entry?.name else ""
  var owner: Int? = @seen.entry.map(entry => Int(entry.owner))
  var area: Hectares? = @seen.entry.map(entry => entries.hectares(entry.area))
  var last_sown: Int? = @seen.entry?.last_sown
  var grazed: List<Year> = @seen.entry?.grazed else []
  var neighbors: List<Neighbor> = @seen.entry?.neighbors else []
  var typed_neighbor = ""
  var mistake: Text? = none

  fn save() {
    entry = (Entry {
      name: entries.name(@name, other_plots(id).map(other => other.name), "plot"),
      owner: entries.owner(@owner),
      area: entries.positive_area(@area, "The area"),
      last_sown: @last_sown.map(year => Year(year)),
      grazed: @grazed,
      neighbors: entries.neighbors(@neighbors, @typed_neighbor, other_plots(id)),
    }) catch found {
      @mistake = found.message
      return
    }

    if store(id, @opened, entry) { on.close() }
  }

  fn remove(known: PlotId) {
    if as_seen.change(@opened, it => seen_in(it, known), it => it.remove_plot(known)) { on.close() }
  }

  <FormDialog
    title={if id is none { "New plot" } else { "Edit plot" }}
    mistake={@mistake}
    on.save={save()}
    on.close={on.close()}
  >
    view extra_button() {
      if id is some(known) {
        <button type="button" class="danger ghost" on.click={remove(known)}>"Remove"</button>
      }
    }
    <label>"Name" <input autofocus value={edit @name}/></label>
    <div class="pair">
      <OwnerField owner={edit @owner}/>
      <AreaField label="Area" area={edit @area}/>
    </div>
    <LastSownField year={edit @last_sown}/>
    // With no last crop, the marks change nothing. They're kept, in case she enters one.
    if @last_sown is some(last) { <GrazedField since={last + 1} grazed={edit @grazed}/> }
    <NeighborsField
      choices={other_plots(id)}
      chosen={edit @neighbors}
      typed={edit @typed_neighbor}
    />
  </FormDialog>
}

view OwnerField(edit owner: Int?) {
  <label>
    "Held by"
    <select aria-label="Held by" value={edit @owner}>
      <option value="">"Choose…"</option>
      for id, household in desk.village.households key id {
        <option value="{Int(id)}">{household.name}</option>
      }
    </select>
  </label>
}

view LastSownField(edit year: Int?) {
  <label>
    "Last sown"
    <select aria-label="Last sown" value={edit @year}>
      <option value="">"Long ago, or never"</option>
      for past in reverse 0..desk.village.start {
        <option value="{past}">"{desk.village.calendar(past)}"</option>
      }
    </select>
    <small>"Its last crop before the plan begins. Its rest is counted from then."</small>
  </label>
}

view GrazedField(since: Year, edit grazed: List<Year>) {
  fn mark(year: Year, is_grazed: Bool) {
    if is_grazed { @grazed.push(year) } else { @grazed.retain(other => other != year) }
  }

  if since >= desk.village.start { return }
  <fieldset class="labeled grazed-years">
    <legend>"Grazed since then"</legend>
    <div>
      for year in since..desk.village.start {
        <label>
          <input
            type="checkbox"
            aria-label="Grazed in {desk.village.calendar(year)}"
            checked={@grazed.has(year)}
            on.change={mark(year, checked)}
          />
          "{desk.village.calendar(year)}"
        </label>
      }
    </div>
    <small>"A year that isn't marked was a year of rest."</small>
  </fieldset>
}

fn options_for(plots: [Neighbor]) -> List<Option> {
  var options = plots.map(plot => Option { value: "{Int(plot.id)}", label: plot.name })
  locale.sort_by(edit options, option => option.label)
  options
}

// Enter picks the first in the list, so a plot whose whole name is typed comes first. One that's
// chosen would be left out, so a line that adds nothing stands in for it.
fn options_matching(typed: Str, choices: [Neighbor], chosen: [Neighbor]) -> List<Option> {
  matches =
    options_for(choices).filter(option => text_search.contains(option.label, unicode.trim(typed)))
  whole = entries.plot_called(typed, choices) else return matches
  if chosen.has(whole) {
    [Option { value: "", label: "{whole.name} is a neighbor already" }] + matches
  } else {
    matches.sorted_by(option => option.label != whole.name)
  }
}

fn neighbor_of(option: Option) -> Neighbor? {
  Neighbor { id: PlotId(try option.value.to_int()), name: option.label }
}

view NeighborsField(choices: [Neighbor], edit chosen: List<Neighbor>, edit typed: Text) {
  <div class="labeled">
    <label for="neighbors">"Neighbors"</label>
    <MultiSelect
      id="neighbors"
      placeholder="Type a plot's name"
      chosen={options_for(@chosen)}
      options={options_matching(@typed, choices, @chosen)}
      on.search={@typed = value}
      on.change={@chosen = value.filter_map(neighbor_of)}
    />
    <small>"The plots that it borders. Each of them gets this one as a neighbor too."</small>
  </div>
}
