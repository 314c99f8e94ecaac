// The check that every suggestion has to pass. The search that proposes them needs no proof, since
// nothing that it finds is shown or applied unless it's safe.
import ./land { HouseholdId, Plot, PlotId, Rules, Season, Year }
import ./loans
import ./rest
import ./shares
import ./village { Refusal, Village }

part proofs/exchange

pub data Change { plot: PlotId, year: Year, season: Season }

// What the last change to this plot in this year says, or none if no change names it.
pub spec fn listed_season(changes: [Change], id: PlotId, year: Year) -> Season? {
  claim if result is some(season) { changes.has(Change { plot: id, year, season }) }
  claim if result is none {
    every change in changes { change.plot != id or change.year != year }
  }

  last = try changes.last()
  if last.plot == id and last.year == year { return last.season }
  listed_season(changes[..changes.size - 1], id, year)
}

// The listed changes have been made, and no others.
pub spec fn leads_to(before: Village, changes: [Change], after: Village) -> Bool {
  after.differs_only_in_seasons(before) and every id, was in before.plots {
    after.plots.get(id) is some(plot) and every year in 0..before.end {
      plot.seasons[year] == (listed_season(changes, id, year) else was.seasons[year])
    }
  }
}

// A crop in this year follows a complete rest, unless it was already there and owed no less.
pub spec fn is_fair_to_plot(was: [Season], now: [Season], year: Year, rules: Rules) -> Bool {
  now[year].use() != :sown
    or rest.has_had_its_rest(now, year, rules)
    or (now[year] == was[year]
      and rest.years_owed(now, year, rules) <= rest.years_owed(was, year, rules))
}

// That holds of every plot in every planned year, which covers the later sowings that a change
// would spoil, and those that it would lend.
pub spec fn keeps_the_rest(before: Village, after: Village) -> Bool {
  every id, plot in after.plots {
    before.plots.get(id) is some(was) and every year in before.start..before.end {
      is_fair_to_plot(was.seasons, plot.seasons, year, before.rules)
    }
  }
}

// No planned crop, old or new, is left owing more rest than it was.
pub spec fn shortens_no_rest(before: Village, after: Village) -> Bool {
  every id, plot in after.plots {
    before.plots.get(id) is some(was) and every year in before.start..before.end {
      rest_missed(plot.seasons, year, before.rules) <= rest_missed(was.seasons, year, before.rules)
    }
  }
}

spec fn rest_missed(seasons: [Season], year: Year, rules: Rules) -> Int {
  if seasons[year].use() == :sown { rest.years_owed(seasons, year, rules) } else { 0 }
}

// Each sowing that's read out is of rested land, even if the plan already had it.
pub spec fn lists_only_rested_land(changes: [Change], after: Village) -> Bool {
  every change in changes {
    change.season.use() != :sown
      or (after.plots.get(change.plot) is some(plot)
        and change.year < after.end
        and rest.has_had_its_rest(plot.seasons, change.year, after.rules))
  }
}

// In every year, each household has its share or at least as much as it had.
pub spec fn keeps_the_shares(before: Village, after: Village) -> Bool {
  every id, household in before.households {
    every year in before.start..before.end {
      shares.crops_for(id, after, year) >= min(household.share, shares.crops_for(id, before, year))
    }
  }
}

// The household borrows more of this year's crop than it did.
pub spec fn borrows_more(was: Plot, now: Plot, year: Year, household: HouseholdId) -> Bool {
  household != now.owner
    and loans.portion_of(now, year, household) > loans.portion_of(was, year, household)
}

// Every loan in the new plan was already there, to the same borrower and no smaller, or else the
// plot's owner has its whole share that year.
pub spec fn lends_only_spare_land(before: Village, after: Village) -> Bool {
  every id, plot in after.plots {
    before.plots.get(id) is some(was) and every year in before.start..before.end {
      every borrower, _ in before.households {
        not borrows_more(was, plot, year, borrower)
          or (after.households.get(plot.owner) is some(owner)
            and shares.crops_for(plot.owner, after, year) >= owner.share)
      }
    }
  }
}

// A household that borrows more than it did harvests no more than its share.
pub spec fn lends_only_what_is_lacked(before: Village, after: Village) -> Bool {
  every id, plot in after.plots {
    before.plots.get(id) is some(was) and every year in before.start..before.end {
      every borrower, household in before.households {
        not borrows_more(was, plot, year, borrower)
          or shares.crops_for(borrower, after, year) <= household.share
      }
    }
  }
}

// Only the planned years differ, and all four rules are kept.
pub spec fn is_fair_step(before: Village, after: Village) -> Bool {
  after.differs_only_in_seasons(before)
    and every id, was in before.plots {
      after.plots.get(id) is some(plot)
        and every year in 0..before.start { plot.seasons[year] == was.seasons[year] }
    }
    and keeps_the_rest(before, after)
    and keeps_the_shares(before, after)
    and lends_only_spare_land(before, after)
    and lends_only_what_is_lacked(before, after)
}

// Returns the village as it would be, or none if a change names something that isn't in it.
pub fn outcome(village: Village, changes: [Change]) -> Village? {
  claim (result is not none) == every change in changes {
    village.has_place_for(change.plot, change.year, change.season)
  }

  claim if result is some(after) { leads_to(village, changes, after) }
  claim if result is some(after) {
    after.start == village.start and after.end == village.end and after.rules == village.rules
  }

  claim if result is some(after) {
    every change in changes { after.plots.has(change.plot) and change.year < after.end }
  }

  var after = copy village
  for at, change in changes {
    invariant leads_to(village, changes[..at], after)

    after.set_season(change.plot, change.year, change.season) catch _ { return none }
  }

  after
}

pub fn is_safe(village: Village, changes: [Change]) -> Bool {
  claim result
    == (outcome(village, changes) is some(after)
      and lists_only_rested_land(changes, after)
      and keeps_the_rest(village, after)
      and keeps_the_shares(village, after)
      and lends_only_spare_land(village, after)
      and lends_only_what_is_lacked(village, after))

  // Whatever it's asked, the check gives an answer.
  claim never panics

  after = outcome(village, changes) else return false
  for change in changes {
    if not is_rested_for(change, after) { return false }
  }

  spares_the_land(village, after)
    and spares_the_households(village, after)
    and lends_fairly(village, after)
}

fn is_rested_for(change: Change, after: Village) -> Bool {
  change.season.use() != :sown
    or rest.years_owed(after.plot(change.plot).seasons, change.year, after.rules) == 0
}

fn spares_the_land(before: Village, after: Village) -> Bool {
  require after.end == before.end
  claim result == keeps_the_rest(before, after)

  for id, plot in after.plots {
    was = before.plots.get(id) else return false
    for year in before.start..before.end {
      if not rest.is_too_soon(plot.seasons, year, before.rules) { continue }
      if plot.seasons[year] != was.seasons[year] { return false }
      owed = rest.years_owed(plot.seasons, year, before.rules)
      if owed > rest.years_owed(was.seasons, year, before.rules) { return false }
    }
  }

  true
}

fn spares_the_households(before: Village, after: Village) -> Bool {
  require after.end == before.end
  claim result == keeps_the_shares(before, after)

  for id, household in before.households {
    for year in before.start..before.end {
      harvest = shares.harvest(after, id, year)
      if harvest < household.share and harvest < shares.harvest(before, id, year) { return false }
    }
  }

  true
}

fn lends_fairly(before: Village, after: Village) -> Bool {
  require after.end == before.end
  proved require after.differs_only_in_seasons(before)
  claim result
    == (lends_only_spare_land(before, after) and lends_only_what_is_lacked(before, after))

  for id, plot in after.plots {
    was = before.plots.get(id) else return false
    for year in before.start..before.end {
      if not plot.seasons[year].is_loan() or plot.seasons[year] == was.seasons[year] { continue }
      for borrower, household in before.households {
        if borrower == plot.owner { continue }
        if loans.portion(plot, year, borrower) <= loans.portion(was, year, borrower) { continue }
        if shares.harvest(after, borrower, year) > household.share { return false }
        if shares.harvest(after, plot.owner, year) < after.household(plot.owner).share {
          return false
        }
      }
    }
  }

  true
}

// Makes all the changes or none. They're checked again, as the plan may have moved on since they
// were suggested.
pub fn agree(edit village: Village, changes: [Change]) {
  claim succeeds == is_safe(old village, changes)
  claim if fails { identical(village, old village) }
  claim if succeeds { leads_to(old village, changes, village) }
  claim if succeeds { lists_only_rested_land(changes, village) }
  claim if succeeds {
    keeps_the_rest(old village, village) and keeps_the_shares(old village, village)
  }

  claim if succeeds { lends_only_spare_land(old village, village) }
  claim if succeeds { lends_only_what_is_lacked(old village, village) }
  claim if succeeds { shortens_no_rest(old village, village) }

  if not is_safe(village, changes) { fail Refusal.no_longer_safe }
  village = outcome(village, changes) else panic("a safe exchange has an outcome")
}
