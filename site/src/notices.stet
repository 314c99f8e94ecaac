// Puts each concern into words that could be read out at the assembly.
import ./rules/land { PlotId, Year }
import ./rules/rest
import ./rules/review { Concern }
import ./rules/shares { Shortfall }
import ./rules/village { Village }
import ./words { hectares }

pub fn headline(village: Village, concern: Concern) -> Text {
  match concern {
    :too_soon(plot) => "{village.plot(plot).name} is sown too soon"
    :short(short) => {
      name = village.household(short.household).name
      if short.harvest == 0 { return "{name} has no harvest" }
      "{name} is {hectares(short.lack())} short"
    }
    :trespass(trespass) => {
      "Llamas on {village.plot(trespass.grazed).name} are beside the crop on {village.plot(trespass.sown).name}"
    }
    :exposed(stretch) => "{hectares(stretch.area)} lie bare to the wind"
    :little_pasture(0) => "The llamas have nowhere to graze"
    :little_pasture(_) => "The llamas have too little pasture"
  }
}

// The sheet has no details under its headlines, so each has to say where the trouble is.
pub fn for_the_sheet(village: Village, concern: Concern) -> Text {
  :exposed(stretch) = concern else return headline(village, concern)
  "{headline(village, concern)} on {plot_names(village, stretch.plots)}"
}

fn plot_names(village: Village, plots: [PlotId]) -> Text {
  words.list(plots.map(plot => village.plot(plot).name))
}

pub fn detail(village: Village, year: Year, concern: Concern) -> Text {
  rules = village.rules
  match concern {
    :too_soon(plot) => rest_so_far(village, plot, year)
    :short(short) => share_so_far(village, short, year)
    :trespass(trespass) => {
      harvesters = shares.harvesters(village, village.plot(trespass.sown), year)
      "The harvest at risk goes to {words.list(harvesters.map(id => village.household(id).name))}."
    }
    :exposed(stretch) => {
      names = plot_names(village, stretch.plots)
      "There's no cover yet on {names}. The limit for one stretch is {hectares(rules.largest_bare_stretch)}."
    }
    :little_pasture(grazed) => {
      "They have {hectares(grazed)} of the {hectares(rules.least_pasture)} agreed."
    }
  }
}

fn rest_so_far(village: Village, plot: PlotId, year: Year) -> Text {
  seasons = village.plot(plot).seasons
  last_sown = rest.last_sown_before(seasons, year) else panic("it owes no rest")
  agreed = village.rules.rest_years
  rested = agreed - rest.years_owed(seasons, year, village.rules)
  "It was sown in {village.calendar(last_sown)}, and has had {rested} of its {words.years(agreed)} of rest."
}

fn share_so_far(village: Village, short: Shortfall, year: Year) -> Text {
  agreed = "The agreed share is {hectares(short.share)}."
  uncounted = shares.uncounted(village, short.household, year)
  if uncounted == 0 {
    agreed
  } else {
    "{agreed} The {hectares(uncounted)} sown too soon can't count."
  }
}
