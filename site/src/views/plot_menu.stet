// The one menu that sets a plot's use or lends its crop, wherever that plot was clicked.
import widgets/floating { Anchor }
import widgets/menus
import ../desk
import ../plots
import ../rules/land { PlotId, Season, Use, Year }
import ../rules/village { Village }
import ../words
import ./parts_form

data Target { opened: Village, plot: PlotId, year: Year, anchor: Anchor }

var target: Target? = none

// `opener` is a CSS selector for the element that the menu appears beside.
pub fn open(plot: PlotId, year: Year, opener: Str) {
  @target = Target { opened: desk.village, plot, year, anchor: :element(opener) }
}

pub view PlotMenu() {
  chosen = @target else return

  // Another tab may have replaced the village, or removed the plot or the year, since the menu was
  // opened.
  if not desk.village.is_same_as(chosen.opened) { return }
  if not desk.village.plots.has(chosen.plot) or not desk.village.is_planned(chosen.year) { return }
  <menus.ContextMenu
    anchor={chosen.anchor}
    popup_label="Use of this plot"
    on.close={@target = none}
  >
    <Choices id={chosen.plot} year={chosen.year}/>
  </menus.ContextMenu>
}

view Choices(id: PlotId, year: Year) {
  plot = desk.village.plots.get(id) else return
  owed = plots.in_year(desk.village, id, year).rest_owed
  season = plot.seasons[year]

  <p class="menu-title">"{plot.name} in {desk.village.calendar(year)}"</p>
  for use in Use.all {
    <menus.RadioItem
      checked={season == use.season()}
      on.click={desk.set_season(id, year, use.season())}
    >
      {use.verb}
      if use == :sown and owed > 0 {
        <small class="danger">" too soon by {words.years(owed)}"</small>
      }
    </menus.RadioItem>
  }
  if desk.village.households.size > 1 {
    <menus.Submenu>
      view label() { "Sow and lend to" }
      for other, household in desk.village.households key other {
        if other == plot.owner { continue }
        <menus.RadioItem
          checked={season == Season.lent(other)}
          on.click={desk.set_season(id, year, :lent(other))}
        >
          {household.name}
        </menus.RadioItem>
      }
    </menus.Submenu>
    <menus.MenuItem on.click={parts_form.open(id, year)}>"Lend part…"</menus.MenuItem>
  }
}
