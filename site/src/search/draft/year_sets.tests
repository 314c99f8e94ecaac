import ../../rules/helpers { Few }

// Each step adds one year to all the sets so far. Eight years reach past the first word.
test "it holds the same sets as a plain list would" (steps: List<Few>) {
  var sets = YearSets(8), model = Set.of([0])
  for year in steps {
    sets.add_with(copy sets, year)
    for set in copy model { model.add(set | (1 << year)) }
  }

  for set in 0..256 {
    expect ((sets.words[set / 32] >> (set % 32)) & 1 == 1) == model.has(set)
  }

  for years in 0..=8 { expect sets.has_first(years) == model.has((1 << years) - 1) }
}
