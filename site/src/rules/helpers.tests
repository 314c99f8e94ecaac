import ./land { Season }

// Reads a row such as "S..g", where S is sown, a dot is resting and g is grazed.
pub fn seasons_of(row: Str) -> List<Season> {
  row.bytes.map(letter => match letter {
    'S' => Season.sown
    'g' => Season.grazed
    else => Season.resting
  })
}
