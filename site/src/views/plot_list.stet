// The register of plots.
import fields
import icons { Icon }
import locale
import extra/data_table
import ../desk
import ../rules/land { Plot, PlotId }
import ../rules/rest
import ../words
import ./join_form { JoinForm }
import ./plot_form { PlotForm }

data Row is fields.Fields {
  id: Int,
  name: Text,
  owner: Text,
  area: Int,
  last_sown: Int?,
  neighbors: Text,
}

type Editing = nothing | new_plot | existing(PlotId) | joining

const columns = [
  data_table.column("name", "Plot"),
  data_table.column("owner", "Household"),
  data_table.column("area", "Area", searchable: false),
  data_table.column("last_sown", "Last sown"),
  data_table.column(
    "neighbors",
    "Neighbors",
    sortable: false,
    cell_class: "wrap",
    searchable: false,
  ),
]

fn row_for(id: PlotId, plot: Plot) -> Row {
  var neighbors = desk.village.neighbors(id).map(other => desk.village.plot(other).name)
  locale.sort_by(edit neighbors, name => name)
  Row {
    id: Int(id),
    name: plot.name,
    owner: desk.village.household(plot.owner).name,
    area: plot.area,
    last_sown: rest.last_sown_before(plot.seasons, desk.village.start)
      .map(year => desk.village.calendar(year)),
    neighbors: neighbors.join(", "),
  }
}

pub view PlotList() {
  var editing = Editing.nothing
  live rows = desk.village.plots.map((id, plot) => row_for(id, plot))
  live table = data_table.table(@rows, row => "{row.id}", columns, default_sort: "name")
  live has_households = not desk.village.households.is_empty()

  <section class="ledger plots">
    <header>
      <h2>"Plots"</h2>
      <data_table.Search table={@table}/>
      <div class="row">
        <button disabled={not @has_households} on.click={@editing = :new_plot}>
          <Icon name={icons.plus}/>"Add a plot"
        </button>
        <button disabled={@rows.is_empty()} on.click={@editing = :joining}>
          <Icon name={icons.merge}/>"Join two plots…"
        </button>
      </div>
    </header>
    <data_table.Table
      table={@table}
      label="Plots"
      empty={
        if @has_households {
          "There are no plots yet."
        } else {
          "A plot needs a household, so add one of those first."
        }
      }
    >
      view cell(row, field) {
        match field {
          "name" => <button
            class="link"
            aria-label="Edit {row.name}"
            on.click={@editing = :existing(PlotId(row.id))}
          >
            {row.name}
          </button>
          "area" => "{words.hectares(row.area)}"
          "last_sown" => if row.last_sown is some(year) { "{year}" } else { "Long ago" }
          else => "{@table.cell_text(row, field)}"
        }
      }
    </data_table.Table>
    if @table.page_count > 1 { <data_table.Footer table={@table}/> }
    match @editing {
      :nothing => {}
      :new_plot => <PlotForm id={none} on.close={@editing = :nothing}/>
      :existing(id) => <PlotForm id={id} on.close={@editing = :nothing}/>
      :joining => <JoinForm on.close={@editing = :nothing}/>
    }
  </section>
}
