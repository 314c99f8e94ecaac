// The things that a village is made of: households, plots, and the rules agreed at the assembly.
import json { Json }

// Areas are counted in ares, which are hundredths of a hectare, so that every sum is exact.
pub const max_area = 1_000_000
pub const max_rest_years = 15
pub const max_bare_years = 5

pub type Area = Int where 0 <= it <= max_area
pub type PositiveArea = Int where 1 <= it <= max_area
pub type RestYears = Int where 1 <= it <= max_rest_years
pub type BareYears = Int where 1 <= it <= max_bare_years

// A year is a position in the village's record. `Village.calendar` gives the number people know.
pub type Year = Size

pub type HouseholdId = distinct Int
pub type PlotId = distinct Int
pub HouseholdId is Json
pub PlotId is Json

pub table Use | label: Str | verb: Str {
  sown        | "Sown"     | "Sow"
  resting     | "Resting"  | "Rest"
  grazed      | "Grazed"   | "Graze"
}

// An area of one year's crop that goes to another household.
pub data Part is Json { to: HouseholdId, area: PositiveArea }

// What one plot does in one year. A plot that's lent is sown, and another household takes the crop.
// One that's shared is sown whole too, and its owner takes what the parts leave.
pub type Season = sown | lent(to: HouseholdId) | shared(parts: List<Part>) | resting | grazed
pub Season is Json

pub fn Season.use(self) -> Use {
  claim (result == :sown) == (self is :sown | :lent(_) | :shared(_))
  claim (result == :grazed) == (self is :grazed)

  match self {
    :sown | :lent(_) | :shared(_) => :sown
    :resting => :resting
    :grazed => :grazed
  }
}

pub fn Season.is_loan(self) -> Bool { self is :lent(_) | :shared(_) }

pub fn Use.season(self) -> Season {
  claim result.use() == self and not result.is_loan()

  match self {
    :sown => :sown
    :resting => :resting
    :grazed => :grazed
  }
}

pub data Rules is Json {
  // A plot needs this many years of rest between one sowing and the next.
  rest_years: RestYears = 3,
  grazing_is_rest: Bool = true,
  // After a harvest, the ground has no cover for this many years.
  bare_years: BareYears = 1,
  largest_bare_stretch: Area = 300,
  least_pasture: Area = 300,
}

// `share` is the area that the assembly has agreed this household should harvest each year.
pub data Household is Json { name: Text, share: PositiveArea }

pub const map_limit = 1_000_000

pub type Coordinate = Int where -map_limit <= it <= map_limit

// Where a plot is drawn on the map. No rule depends on it.
pub data Spot is Json { x: Coordinate, y: Coordinate }

pub data Plot is Json {
  name: Text,
  owner: HouseholdId,
  area: PositiveArea,
  spot: Spot,
  seasons: List<Season>,
}

// Two plots that are neighbors. A border is written in just one way, so it can't be counted twice,
// and neither plot can forget the other.
pub data Border is Json { one: PlotId, other: PlotId } where Int(one) < Int(other)

pub fn Border.between(one: PlotId, other: PlotId) -> Border {
  require one != other

  if Int(one) < Int(other) { Border { one, other } } else { Border { one: other, other: one } }
}

pub spec fn Border.joins(self, one: PlotId, other: PlotId) -> Bool {
  (@one == one and @other == other) or (@one == other and @other == one)
}

pub fn Border.across_from(self, plot: PlotId) -> PlotId? {
  if @one == plot { @other } else if @other == plot { @one } else { none }
}
