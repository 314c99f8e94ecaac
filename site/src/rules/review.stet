// All that the assembly should hear about a plan. Nothing here is stored, so a year's concerns are
// always those of the plan as it now stands, whichever earlier year was changed.
import ./grazing { Trespass }
import ./land { HouseholdId, PlotId, Year }
import ./rest
import ./shares { Shortfall }
import ./village { Village }
import ./wind { Stretch }

pub type Concern =
  | too_soon(plot: PlotId)
  | short(Shortfall)
  | trespass(Trespass)
  | exposed(Stretch)
  | little_pasture(grazed: Int)

// What a concern is about. It stays the same while the figures change.
pub type Subject = rest(PlotId) | share(HouseholdId) | border(Trespass) | wind(PlotId) | pasture

pub fn Concern.subject(self) -> Subject {
  match self {
    :too_soon(plot) => :rest(plot)
    :short(short) => :share(short.household)
    :trespass(trespass) => :border(trespass)
    :exposed(stretch) => :wind(stretch.plots[0])
    :little_pasture(_) => :pasture
  }
}

// Whether two concerns are the same trouble. A stretch is like any other that it overlaps.
pub fn Concern.is_like(self, other: Concern) -> Bool {
  if self is :exposed(mine) and other is :exposed(theirs) {
    return mine.plots.any(plot => theirs.plots.has(plot))
  }

  @subject() == other.subject()
}

// Whether this concern is new, or is graver than each of the earlier ones that it's like.
pub fn Concern.is_worse_than(self, earlier: [Concern]) -> Bool {
  earlier.all(other => not other.is_like(self) or other.gravity() < @gravity())
}

// It can only be compared between concerns that are alike.
fn Concern.gravity(self) -> Int {
  match self {
    :too_soon(_) | :trespass(_) => 0
    :short(short) => -short.harvest
    :exposed(stretch) => stretch.area
    :little_pasture(grazed) => -grazed
  }
}

pub fn concerns(village: Village, year: Year) -> List<Concern> {
  require year < village.end
  claim every id, plot in village.plots {
    result.has(:too_soon(id))
      == (plot.seasons[year].use() == :sown
        and not rest.has_had_its_rest(plot.seasons, year, village.rules))
  }

  claim every id, household in village.households {
    result.any(concern => concern is :short(short) and short.household == id)
      == (shares.crops_for(id, village, year) < household.share)
  }

  claim every trespass: Trespass {
    result.has(:trespass(trespass)) == grazing.trespasses(village, year).has(trespass)
  }

  claim every short: Shortfall {
    result.has(:short(short)) == shares.shortfalls(village, year).has(short)
  }

  claim every stretch: Stretch {
    result.has(:exposed(stretch)) == wind.exposed_stretches(village, year).has(stretch)
  }

  claim every grazed: Int {
    result.has(:little_pasture(grazed))
      == (grazed == village.area_in(year, :grazed) and grazed < village.rules.least_pasture)
  }

  early_sowings(village, year).map(id => Concern.too_soon(id))
    + shares.shortfalls(village, year).map(short => Concern.short(short))
    + grazing.trespasses(village, year).map(trespass => Concern.trespass(trespass))
    + wind.exposed_stretches(village, year).map(stretch => Concern.exposed(stretch))
    + pasture_concerns(village, year)
}

// When the page says that a year has nothing to settle, each thing that it goes on to say is true.
pub proof fn nothing_to_settle(village: Village, year: Year) {
  require year < village.end and concerns(village, year).is_empty()
  claim every id, household in village.households {
    shares.crops_for(id, village, year) >= household.share
  }

  claim village.area_in(year, :grazed) >= village.rules.least_pasture
  claim every border in village.borders {
    (village.use_of(border.one, year), village.use_of(border.other, year)) is not (:grazed, :sown)
      | (:sown, :grazed)
  }

  claim every id: PlotId {
    wind.area_of(village, wind.stretch_around(village, year, id))
      <= village.rules.largest_bare_stretch
  }
}

fn early_sowings(village: Village, year: Year) -> List<PlotId> {
  require year < village.end
  claim every id, plot in village.plots {
    result.has(id) == rest.is_too_soon(plot.seasons, year, village.rules)
  }

  var found = List<PlotId>()
  for id, plot in village.plots {
    if rest.is_too_soon(plot.seasons, year, village.rules) { found.push(id) }
  }

  found
}

fn pasture_concerns(village: Village, year: Year) -> List<Concern> {
  require year < village.end

  grazed = village.area_in(year, :grazed)
  if grazed < village.rules.least_pasture { [:little_pasture(grazed)] } else { [] }
}

pub data Review { year: Year, concerns: List<Concern> }

pub fn review_plan(village: Village) -> List<Review> {
  claim result.size == village.end - village.start
  claim every offset, review in result {
    review.year == village.start + offset and review.concerns == concerns(village, review.year)
  }

  var reviews = List<Review>()
  for year in village.start..village.end {
    reviews.push(Review { year, concerns: concerns(village, year) })
  }

  reviews
}
