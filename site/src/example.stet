// The made-up village that a first visit shows. Its plan has a few faults, to show what's found.
import ./rules/land { Household, HouseholdId, PositiveArea, Rules, Spot }
import ./rules/village { CalendarYear, Village }

table Family | label: Str    | share: PositiveArea {
  choque     | "Choque"      | 100
  condori    | "Condori"     | 90
  felipa     | "Doña Felipa" | 60
  huanca     | "Huanca"      | 80
  mamani     | "Mamani"      | 100
  quispe     | "Quispe"      | 110
}

// `uses` has the three years before the plan, and then its six years. S is sown and g is grazed.
table Field | label: Str   | owner: Family | area: PositiveArea | x: Int | y: Int | uses: Str {
  a1        | "Apacheta"   | :quispe       | 130                | 8      | 6      | "...S..gS."
  a2        | "Chullpa"    | :mamani       | 110                | 128    | -10    | "...S..gS."
  a3        | "Jawira"     | :choque       | 120                | 262    | 8      | ".S...S..."
  a4        | "Kollpa"     | :huanca       | 90                 | 388    | -6     | ".S.g.S.g."
  a5        | "Pukara"     | :quispe       | 140                | 524    | 4      | "S..gS..gS"
  a6        | "Queñua"     | :felipa       | 70                 | 648    | -12    | "S...Sg..S"
  a7        | "Tunupa"     | :condori      | 100                | 776    | 6      | "..S...S.."
  a8        | "Wayra"      | :mamani       | 120                | 912    | -4     | "..S.g.S.g"
  a9        | "Wiñay"      | :choque       | 100                | 1040   | 6      | "........."
  b1        | "Ajata"      | :huanca       | 80                 | 70     | 120    | "...S..gS."
  b2        | "Capilla"    | :condori      | 90                 | 198    | 110    | "S..gS...S"
  b3        | "Janko"      | :felipa       | 60                 | 322    | 124    | ".S...S.g."
  b4        | "Molino"     | :quispe       | 130                | 456    | 112    | "..S...S.."
  b5        | "Pampa"      | :mamani       | 110                | 586    | 122    | "S...Sg..S"
  b6        | "Puquio"     | :quispe       | 80                 | 712    | 108    | "...S.g.S."
  b7        | "Uyuni"      | :felipa       | 70                 | 838    | 120    | "..S.g.S.g"
  b8        | "Vicuña"     | :quispe       | 120                | 972    | 114    | ".S..gS..."
  c1        | "Airampo"    | :condori      | 100                | 0      | 230    | ".S...S..."
  c2        | "Challa"     | :choque       | 110                | 134    | 238    | "S...S...S"
  c3        | "Kantuta"    | :huanca       | 80                 | 256    | 226    | "S...S...S"
  c4        | "Laguna"     | :choque       | 140                | 392    | 240    | "..Sg..S.."
  c5        | "Paja Brava" | :huanca       | 110                | 520    | 228    | "..S...S.."
  c6        | "Salar"      | :choque       | 100                | 654    | 236    | "...S.g.S."
  c7        | "Tholar"     | :condori      | 90                 | 780    | 226    | "...S...S."
  c8        | "Yareta"     | :mamani       | 100                | 910    | 238    | ".S..gS..S"
}

pub const name = "Tunupa Pampa"

const years_on_record = 3
const years_planned = 6

// Fields that are closer than this on the map are neighbors.
const reach = 165

pub fn village(first_year: CalendarYear) -> Village {
  var made = Village(name, first_year, years_planned)
  made.set_rules(Rules { largest_bare_stretch: 350, least_pasture: 250 })
  var owners = List<HouseholdId>()
  for family in Family.all {
    owners.push(made.add_household(Household { name: family.label, share: family.share }))
  }

  for field in Field.all {
    add_field(edit made, field, owners[Int(field.owner)]) catch _ {
      panic("the example village is malformed")
    }
  }

  made
}

fn add_field(edit made: Village, field: Field, owner: HouseholdId) {
  near = made.plots.keys().filter(other => {
    spot = made.plot(other).spot
    (spot.x - field.x).pow(2) + (spot.y - field.y).pow(2) < reach * reach
  })

  id = made.add_plot(field.label, owner, field.area, Spot { x: field.x, y: field.y })
  made.set_neighbors(id, near)
  for offset, letter in field.uses.bytes {
    year = made.start - years_on_record + offset
    if letter == 'g' { made.set_season(id, year, :grazed) }
    if letter == 'S' and made.is_planned(year) { made.set_season(id, year, :sown) }
    if letter == 'S' and not made.is_planned(year) { made.set_last_sown(id, year) }
  }
}
