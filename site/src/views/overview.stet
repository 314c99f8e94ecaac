// The whole plan on one sheet, to look over or to print for the assembly.
import fields
import icons { Icon }
import extra/data_table { Column, Query }
import ../desk
import ../notices
import ../plots
import ../rules/land { HouseholdId, PlotId, Year }
import ../rules/shares
import ../words
import ./agreement { RuleList }
import ./plot_menu

data HouseholdRow is fields.Fields { id: Int, name: Text, share: Int }
data PlotRow is fields.Fields { id: Int, name: Text, owner: Text }

// A printout needs every row, so the tables have a single page.
const one_page = Query { page_size: 1_000_000 }

// A year's column has that year as its field.
live year_columns: List<Column> = desk.reviews.map(it => {
  data_table.column(
    "{it.year}",
    "{desk.village.calendar(it.year)}",
    cell_class: "by-year",
    has_data: false,
  )
})

fn year_of(field: Str) -> Year? {
  year = try Year.of(try field.to_int())
  if desk.village.is_planned(year) { year } else { none }
}

pub view Overview() {
  <div class="overview stack">
    <section class="ledger">
      <header>
        <h2>"Each household's harvest"</h2>
        <button class="print" on.click={Window.print()}>
          <Icon name={icons.printer}/>"Print for the assembly"
        </button>
      </header>
      <HarvestTable/>
    </section>
    <section class="ledger">
      <header><h2>"Each plot's use"</h2></header>
      <UseTable/>
    </section>
    <div class="columns">
      <section class="ledger"><header><h2>"Still to settle"</h2></header><Agenda/></section>
      <section class="ledger">
        <header><h2>"Agreed at the assembly"</h2></header><RuleList/>
      </section>
    </div>
  </div>
}

view HarvestTable() {
  var query = one_page
  live rows = desk.village.households.map((id, it) => HouseholdRow {
    id: Int(id),
    name: it.name,
    share: it.share,
  })

  live columns =
    [data_table.column("name", "Household"), data_table.column("share", "Share")] + @year_columns
  live table = data_table.table(
    @rows,
    row => "{row.id}",
    @columns,
    @query,
    default_sort: "name",
    on.query: @query = value,
  )

  <data_table.Table
    table={@table}
    label="Harvests"
    class="pin-first"
    cards={false}
    empty="There are no households yet."
  >
    view cell(row, field) {
      if year_of(field) is some(year) {
        harvest = shares.harvest(desk.village, HouseholdId(row.id), year)
        <span class="tile harvest" class.alarm={harvest < row.share}>
          {words.hectares(harvest)}
          if harvest < row.share { ", short" }
        </span>
      } else if field == "share" {
        "{words.hectares(row.share)}"
      } else {
        "{row.name}"
      }
    }
  </data_table.Table>
}

view UseTable() {
  var query = one_page
  live rows = desk.village.plots.map((id, it) => PlotRow {
    id: Int(id),
    name: it.name,
    owner: desk.village.household(it.owner).name,
  })

  live columns =
    [data_table.column("name", "Plot"), data_table.column("owner", "Household")] + @year_columns
  live table = data_table.table(
    @rows,
    row => "{row.id}",
    @columns,
    @query,
    default_sort: "owner,name",
    on.query: @query = value,
  )

  <data_table.Table
    table={@table}
    label="Uses"
    class="pin-first"
    cards={false}
    empty="There are no plots yet."
  >
    view cell(row, field) {
      if year_of(field) is some(year) {
        <UseTile id={PlotId(row.id)} year={year}/>
      } else {
        "{if field == "owner" { row.owner } else { row.name }}"
      }
    }
  </data_table.Table>
}

view UseTile(id: PlotId, year: Year) {
  plot = plots.in_year(desk.village, id, year)

  <button
    class="plain tile"
    class.alarm={plot.is_too_soon}
    id="tile-{Int(id)}-{year}"
    data-use={plot.use.name}
    aria-haspopup="menu"
    aria-label="{desk.village.calendar(year)}: {plot.summary()}"
    on.click={plot_menu.open(id, year, "#tile-{Int(id)}-{year}")}
  >
    if plot.borrower is some(borrower) { "Lent to {borrower}" } else { {plot.use.label} }
    if plot.is_too_soon { ", too soon" }
  </button>
}

view Agenda() {
  if desk.reviews.all(it => it.concerns.is_empty()) { <p>"Nothing, in any year."</p> }
  <ul class="agenda">
    for it in desk.reviews key it.year {
      for concern in it.concerns key concern.subject() {
        <li>
          <b>"{desk.village.calendar(it.year)}"</b> " {notices.headline(desk.village, concern)}."
        </li>
      }
    }
  </ul>
}
