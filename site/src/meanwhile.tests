// What another tab may do while this one has a form or a question open.
import json
import test_tabs { BrowserTab, wait }
import ./rules/land { Household, HouseholdId, PlotId, PositiveArea, Rules, Year }
import ./rules/village { Village }

pub type Meanwhile =
  | graze(plot: PlotId, year: Year)
  | rename_plot(PlotId)
  | give(plot: PlotId, to: HouseholdId)
  | resize(plot: PlotId, area: PositiveArea)
  | enter_last_crop(PlotId)
  | enter_past_grazing(PlotId)
  | set_neighbors(plot: PlotId, neighbors: List<PlotId>)
  | remove_plot(PlotId)
  | cut_share(HouseholdId)
  | remove_household(HouseholdId)
  | lengthen_rest
  | add_year
  | drop_year
  | close_year
  | rename_village
  | replace_with_a_copy
  | replace_with(Village)

pub fn Meanwhile.carry_out(self, edit village: Village) {
  match self {
    :graze(id, year) => village.set_season(id, year, :grazed)
    :rename_plot(id) =>
      village.change_plot(id, "Faja", village.plot(id).owner, village.plot(id).area)
    :give(id, to) => village.change_plot(id, village.plot(id).name, to, village.plot(id).area)
    :resize(id, area) =>
      village.change_plot(id, village.plot(id).name, village.plot(id).owner, area)
    :enter_last_crop(id) => village.set_last_sown(id, village.start - 1)
    :enter_past_grazing(id) => village.set_past_grazing(id, [village.start - 1])
    :set_neighbors(id, neighbors) => village.set_neighbors(id, neighbors)
    :remove_plot(id) => village.remove_plot(id)
    :cut_share(id) => village.change_household(id, Household { ..village.household(id), share: 1 })
    :remove_household(id) => village.remove_household(id)
    :lengthen_rest =>
      village.set_rules(Rules { ..village.rules, rest_years: village.rules.rest_years + 1 })
    :add_year => village.add_year()
    :drop_year => village.drop_last_year()
    :close_year => village.close_year(village.start)
    :rename_village => village.rename("Salinas")
    :replace_with_a_copy => village.set_stamp("another tab's")
    :replace_with(other) => village = other
  }
}

// A tab that was frozen may not have heard of the other's work.
pub fn save_from_another_tab(tab: BrowserTab, village: Village, is_heard: Bool = true) {
  tab.store(:local, "village", json.encode(village), is_heard: is_heard)
  wait(1s)
}
