// The rules agreed at the assembly, and the form that changes them.
import ../as_seen
import ../desk
import ../entries { Hectares }
import ../rules/land { Rules }
import ../words
import ./forms { AreaField, FormDialog }

pub view RuleList() {
  rules = desk.village.rules

  <ul class="rules">
    <li>"A plot rests for " <b>{words.years(rules.rest_years)}</b> " between crops."</li>
    <li>
      "A year of grazing "
      <b>
        if rules.grazing_is_rest { "counts" } else { "doesn't count" }
      </b>
      " as rest."
    </li>
    <li>"Ground is bare for " <b>{words.years(rules.bare_years)}</b> " after a harvest."</li>
    <li>
      "No bare stretch is larger than " <b>{words.hectares(rules.largest_bare_stretch)}</b> "."
    </li>
    <li>"The llamas have at least " <b>{words.hectares(rules.least_pasture)}</b> " to graze."</li>
  </ul>
}

pub view Agreement() {
  var is_editing = false

  <section class="ledger">
    <header>
      <h2>"Agreed at the assembly"</h2>
      <button aria-label="Change the rules" on.click={@is_editing = true}>"Change"</button>
    </header>
    <RuleList/>
    if @is_editing { <RulesForm on.close={@is_editing = false}/> }
  </section>
}

view RulesForm(on.close) {
  var opened = desk.village
  var name = desk.village.name
  var rest_years = desk.village.rules.rest_years
  var grazing_is_rest = desk.village.rules.grazing_is_rest
  var bare_years = desk.village.rules.bare_years
  var largest_stretch: Hectares? = entries.hectares(desk.village.rules.largest_bare_stretch)
  var least_pasture: Hectares? = entries.hectares(desk.village.rules.least_pasture)
  var mistake: Text? = none

  fn save() {
    (village_name, rules) = (
      entries.name(@name, [], "village"),
      Rules {
        rest_years: @rest_years,
        grazing_is_rest: @grazing_is_rest,
        bare_years: @bare_years,
        largest_bare_stretch: entries.area(@largest_stretch, "The largest bare stretch"),
        least_pasture: entries.area(@least_pasture, "The least pasture"),
      },
    ) catch found {
      @mistake = found.message
      return
    }

    is_saved = as_seen.change(
      @opened,
      it => it.rules,
      it => {
        it.rename(village_name)
        it.set_rules(rules)
      },
    )

    if is_saved { on.close() }
  }

  <FormDialog
    title="The assembly's rules"
    mistake={@mistake}
    on.save={save()}
    on.close={on.close()}
  >
    <label>"Village" <input value={edit @name}/></label>
    <div class="pair">
      <label>
        "Rest between crops"
        <select aria-label="Rest between crops" value={edit @rest_years}>
          <YearCounts most={land.max_rest_years}/>
        </select>
      </label>
      <label>
        "Bare after a harvest"
        <select aria-label="Bare after a harvest" value={edit @bare_years}>
          <YearCounts most={land.max_bare_years}/>
        </select>
      </label>
    </div>
    <label>
      <input type="checkbox" checked={edit @grazing_is_rest}/>"A year of grazing counts as rest"
    </label>
    <AreaField
      label="Largest bare stretch"
      hint="Bare plots that border one another make one stretch."
      area={edit @largest_stretch}
    />
    <AreaField
      label="Least pasture"
      hint="What the llamas need each year."
      area={edit @least_pasture}
    />
  </FormDialog>
}

view YearCounts(most: Int) {
  for count in 1..=most { <option value="{count}">{words.years(count)}</option> }
}
