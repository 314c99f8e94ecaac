// The whole plan on one sheet, to look over or to print for the assembly.
import fields
import icons { Icon }
import extra/data_table { Column, Query }
import ../desk
import ../notices
import ../plots
import ../rules/account
import ../rules/land { HouseholdId, PlotId, Year }
import ../rules/shares
import ../words
import ./agreement { RuleList }
import ./plot_menu

data HouseholdRow is fields.Fields { id: Int, name: Text, share: Int }
data PlotRow is fields.Fields { id: Int, name: Text, owner: Text }
data LoanRow is fields.Fields { id: Int, name: Text, lent: Int, borrowed: Int, net: Int }

// A printout needs every row, so the tables have a single page.
const one_page = Query { page_size: 1_000_000 }

// A landscape A4 sheet has room for this many.
const years_in_a_block = 10

// A year's column has that year as its field.
live year_columns: List<Column> = desk.reviews.map(it => {
  data_table.column(
    "{it.year}",
    "{desk.village.calendar(it.year)}",
    cell_class: "by-year",
    has_data: false,
  )
})

fn year_of(field: Str) -> Year? {
  year = try Year.of(try field.to_int())
  if desk.village.is_planned(year) { year } else { none }
}

pub view Overview() {
  // A table's printed blocks are sorted as it is on the screen.
  var harvest_query = one_page
  var use_query = one_page

  <div class="overview stack">
    <section class="ledger">
      <header>
        <h2>"Each household's harvest"</h2>
        <button class="print" on.click={Window.print()}>
          <Icon name={icons.printer}/>"Print for the assembly"
        </button>
      </header>
      <InBlocks>
        view table(years, _) {
          <HarvestTable years={years} query={edit @harvest_query}/>
        }
      </InBlocks>
    </section>
    <section class="ledger">
      <header><h2>"Each plot's use"</h2></header>
      <InBlocks>
        view table(years, is_block) {
          <UseTable years={years} is_block={is_block} query={edit @use_query}/>
        }
      </InBlocks>
    </section>
    <section class="ledger loans">
      <header><h2>"Loans"</h2></header>
      <LoanTable/>
    </section>
    <div class="columns">
      <section class="ledger"><header><h2>"Still to settle"</h2></header><Agenda/></section>
      <section class="ledger">
        <header><h2>"Agreed at the assembly"</h2></header><RuleList/>
      </section>
    </div>
  </div>
}

// A table of all the years. If that's too wide for paper, blocks of them are printed in its place.
view InBlocks(table: view(List<Column>, Bool)) {
  is_split = @year_columns.size > years_in_a_block

  <div class.screen-only={is_split}>table(@year_columns, false)</div>
  if is_split {
    for at, years in @year_columns.chunks(years_in_a_block) key at {
      <div class="paper-only">table(years, true)</div>
    }
  }
}

view HarvestTable(years: List<Column>, edit query: Query) {
  live rows = desk.village.households.map((id, it) => HouseholdRow {
    id: Int(id),
    name: it.name,
    share: it.share,
  })

  live columns =
    [data_table.column("name", "Household"), data_table.column("share", "Share")] + years
  live table = data_table.table(
    @rows,
    row => "{row.id}",
    @columns,
    @query,
    default_sort: "name",
    on.query: @query = value,
  )

  <data_table.Table
    table={@table}
    label="Harvests"
    class="pin-first"
    cards={false}
    empty="There are no households yet."
  >
    view cell(row, field) {
      if year_of(field) is some(year) {
        harvest = shares.harvest(desk.village, HouseholdId(row.id), year)
        <span class="tile harvest" class.alarm={harvest < row.share}>
          {words.hectares(harvest)}
          if harvest < row.share { ", short" }
        </span>
      } else if field == "share" {
        "{words.hectares(row.share)}"
      } else {
        "{row.name}"
      }
    }
  </data_table.Table>
}

view UseTable(years: List<Column>, is_block: Bool, edit query: Query) {
  live rows = desk.village.plots.map((id, it) => PlotRow {
    id: Int(id),
    name: it.name,
    owner: desk.village.household(it.owner).name,
  })

  live columns =
    [data_table.column("name", "Plot"), data_table.column("owner", "Household")] + years
  live table = data_table.table(
    @rows,
    row => "{row.id}",
    @columns,
    @query,
    default_sort: "owner,name",
    on.query: @query = value,
  )

  <data_table.Table
    table={@table}
    label="Uses"
    class="pin-first"
    cards={false}
    empty="There are no plots yet."
  >
    view cell(row, field) {
      if year_of(field) is some(year) {
        <UseTile id={PlotId(row.id)} year={year} is_block={is_block}/>
      } else {
        "{if field == "owner" { row.owner } else { row.name }}"
      }
    }
  </data_table.Table>
}

// Only the tile on the screen has an id, by which its menu finds it.
view UseTile(id: PlotId, year: Year, is_block: Bool) {
  plot = plots.in_year(desk.village, id, year)

  <button
    class="plain tile"
    class.alarm={plot.is_too_soon}
    id={if not is_block { "tile-{Int(id)}-{year}" }}
    data-use={plot.use.name}
    aria-haspopup="menu"
    aria-label="{desk.village.calendar(year)}: {plot.summary()}"
    on.click={plot_menu.open(id, year, "#tile-{Int(id)}-{year}")}
  >
    if plot.borrower is some(borrower) { "Lent to {borrower}" } else { {plot.use.label} }
    if plot.is_too_soon { ", too soon" }
    for at, lent in plot.parts_in_words() key at { <span class="part">{lent}</span> }
  </button>
}

const loan_columns = [
  data_table.column("name", "Household"),
  data_table.column("lent", "Lent"),
  data_table.column("borrowed", "Borrowed"),
  data_table.column("net", "Net"),
]

view LoanTable() {
  var query = one_page
  live rows = account.before(desk.village, desk.village.end).map((id, it) => LoanRow {
    id: Int(id),
    name: desk.village.household(id).name,
    lent: it.lent,
    borrowed: it.borrowed,
    net: it.net(),
  })

  live table = data_table.table(
    @rows,
    row => "{row.id}",
    loan_columns,
    @query,
    default_sort: "name",
    on.query: @query = value,
  )

  <p class="muted">"Over all closed and planned years."</p>
  <data_table.Table table={@table} label="Loans" cards={false} empty="There are no households yet.">
    view cell(row, field) {
      match field {
        "lent" => "{words.hectares(row.lent)}"
        "borrowed" => "{words.hectares(row.borrowed)}"
        "net" => "{words.net(row.net)}"
        else => "{row.name}"
      }
    }
  </data_table.Table>
}

view Agenda() {
  if desk.reviews.all(it => it.concerns.is_empty()) { <p>"Nothing, in any year."</p> }
  <ul class="agenda">
    for it in desk.reviews key it.year {
      for concern in it.concerns key concern.subject() {
        <li>
          <b>"{desk.village.calendar(it.year)}"</b>
          " {notices.for_the_sheet(desk.village, concern)}."
        </li>
      }
    }
  </ul>
}
