import ../rules/land { HouseholdId }

fn line_of(households: [(Int, Int)]) -> List<Shortfall> {
  households.map(((harvest, share)) => Shortfall { household: HouseholdId(0), harvest, share })
}

expect divide(150, line_of([(0, 100), (0, 200)])) == [50, 100]
expect divide(150, line_of([(60, 100), (0, 200)])) == [10, 140]
expect divide(150, line_of([(80, 100), (0, 200)])) == [0, 150]
expect divide(3, line_of([(0, 100), (0, 100)])) == [2, 1]
expect divide(0, line_of([(0, 1)])) == [0] and divide(5, []) == []
expect divide(1_500_001, line_of([(0, 1_000_000), (0, 1_000_000), (0, 1)])) == [750_000, 750_000, 1]

// Hands out one are at a time, to the first in line with the smallest fraction of its share.
fn are_by_are(spare: Int, line: [Shortfall]) -> List<Int> {
  var given = List.filled(line.size, 0)
  for _ in 0..spare {
    fractions =
      List.filled_by(line.size, at => F64(line[at].harvest + given[at]) / F64(line[at].share))
    next = fractions.find_where(it => it < 1.0 and fractions.all(other => it <= other)) else break
    given[next] += 1
  }

  given
}

test "a crop is divided as if each are went to the smallest fraction of a share" (
  households: List<(u8, u8)>,
  spare: u16,
) {
  line = line_of(households.map(((harvest, lacking)) => (Int(harvest), Int(harvest) + lacking + 1)))
  ares = Int(spare) % (line.sum(Shortfall.lack) + 2)
  expect divide(ares, line) == are_by_are(ares, line)
}
