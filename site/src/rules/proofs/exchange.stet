// Why a list of changes is safe just when the plan that it leads to keeps the rules.
part of exchange

pub proof fn safe_changes_are_fair(before: Village, changes: [Change], after: Village) {
  require is_safe(before, changes) and leads_to(before, changes, after)
  claim is_fair_step(before, after)

  checked = outcome(before, changes) else return
  only_planned_years_are_listed(before, changes)
  one_outcome(before, changes, checked, after)
}

pub proof fn fair_changes_are_safe(before: Village, changes: [Change], after: Village) {
  require is_fair_step(before, after) and leads_to(before, changes, after)
  require every change in changes {
    before.has_place_for(change.plot, change.year, change.season)
  }

  require lists_only_rested_land(changes, after)
  claim is_safe(before, changes)

  checked = outcome(before, changes) else return
  one_outcome(before, changes, after, checked)
}

proof fn only_planned_years_are_listed(village: Village, changes: [Change]) {
  require every change in changes { village.is_planned(change.year) }
  claim every id: PlotId {
    every year in 0..village.start { listed_season(changes, id, year) is none }
  }

  if changes.size > 0 {
    only_planned_years_are_listed(village, changes[..changes.size - 1])
  }
}

// Two villages that the same changes lead to can't be told apart by any rule.
proof fn one_outcome(before: Village, changes: [Change], one: Village, other: Village) {
  require leads_to(before, changes, one) and leads_to(before, changes, other)
  require keeps_the_rest(before, one)
    and keeps_the_shares(before, one)
    and lends_only_spare_land(before, one)
    and lends_only_what_is_lacked(before, one)
  claim keeps_the_rest(before, other)
  claim keeps_the_shares(before, other)
  claim lends_only_spare_land(before, other)
  claim lends_only_what_is_lacked(before, other)
  claim if lists_only_rested_land(changes, one) { lists_only_rested_land(changes, other) }

  prove other.differs_only_in_seasons(one)
  prove every id, plot in one.plots { other.plots[id].seasons == plot.seasons }
  prove every household: HouseholdId {
    every year in before.start..before.end {
      shares.crops_for(household, one, year) == shares.crops_for(household, other, year)
    }
  } by {
    shares.no_crop_lost(one, other, household, year)
    shares.no_crop_lost(other, one, household, year)
  }
}
