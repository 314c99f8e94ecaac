// The register of households, and the form that adds or changes one.
import fields
import icons { Icon }
import extra/data_table
import ../as_seen
import ../desk
import ../entries { Hectares }
import ../rules/land { Household, HouseholdId }
import ../rules/village { Village }
import ../words
import ./forms { AreaField, FormDialog }

data Row is fields.Fields { id: Int, name: Text, share: Int, plots: Int, land: Int }

type Editing = nobody | newcomer | existing(HouseholdId)

const columns = [
  data_table.column("name", "Household"),
  data_table.column("share", "Share"),
  data_table.column("plots", "Plots"),
  data_table.column("land", "Land"),
]

fn row_for(id: HouseholdId, household: Household) -> Row {
  owned = desk.village.plots.values().filter(plot => plot.owner == id)
  Row {
    id: Int(id),
    name: household.name,
    share: household.share,
    plots: owned.size,
    land: owned.sum(plot => plot.area),
  }
}

pub view Households() {
  var editing = Editing.nobody
  live rows = desk.village.households.map((id, household) => row_for(id, household))
  live table = data_table.table(@rows, row => "{row.id}", columns, default_sort: "name")

  <section class="ledger households">
    <header>
      <h2>"Households"</h2>
      <button on.click={@editing = :newcomer}><Icon name={icons.plus}/>"Add a household"</button>
    </header>
    <data_table.Table
      table={@table}
      label="Households"
      cards={false}
      empty="Begin by adding the village's households."
    >
      view cell(row, field) {
        match field {
          "name" => <button
            class="link"
            aria-label="Edit {row.name}"
            on.click={@editing = :existing(HouseholdId(row.id))}
          >
            {row.name}
          </button>
          "share" => "{words.hectares(row.share)}"
          "land" => "{words.hectares(row.land)}"
          else => "{row.plots}"
        }
      }
    </data_table.Table>
    if @table.page_count > 1 { <data_table.Footer table={@table}/> }
    match @editing {
      :nobody => {}
      :newcomer => <HouseholdForm id={none} on.close={@editing = :nobody}/>
      :existing(id) => <HouseholdForm id={id} on.close={@editing = :nobody}/>
    }
  </section>
}

fn find(village: Village, id: HouseholdId?) -> Household? { village.households.get(try id) }

fn store(id: HouseholdId?, opened: Village, household: Household) -> Bool {
  as_seen.change(
    opened,
    it => find(it, id),
    it => {
      if id is some(known) {
        it.change_household(known, household)
      } else {
        _ = it.add_household(household)
      }
    },
  )
}

view HouseholdForm(id: HouseholdId?, on.close) {
  var opened = desk.village
  var name: Text = find(@opened, id)?.name else ""
  var share: Hectares? = find(@opened, id).map(household => entries.hectares(household.share))
  var mistake: Text? = none

  fn save() {
    taken = desk.village.households.keys()
      .filter(other => other != id)
      .map(other => desk.village.household(other).name)
    household = (Household {
      name: entries.name(@name, taken, "household"),
      share: entries.positive_area(@share, "The share"),
    }) catch found {
      @mistake = found.message
      return
    }

    if store(id, @opened, household) { on.close() }
  }

  fn remove(known: HouseholdId) {
    if as_seen.change(@opened, it => find(it, known), it => it.remove_household(known)) {
      on.close()
    }
  }

  <FormDialog
    title={if id is none { "New household" } else { "Edit household" }}
    mistake={@mistake}
    on.save={save()}
    on.close={on.close()}
  >
    view extra_button() {
      if id is some(known) {
        <button type="button" class="danger ghost" on.click={remove(known)}>"Remove"</button>
      }
    }
    <label>"Name" <input autofocus value={edit @name}/></label>
    <AreaField
      label="Agreed share"
      hint="The least area that this household should harvest each year."
      area={edit @share}
    />
  </FormDialog>
}
