// Divides a spare crop among the households that are short.
import ../rules/shares { Shortfall }

// What each gets, as if every are in turn went to the one with the smallest fraction of its share,
// and a tie to the one that's earlier in the line. Nobody gets more than it lacks.
pub fn divide(spare: Size, line: [Shortfall]) -> List<Int> {
  if spare >= line.sum(Shortfall.lack) { return line.map(Shortfall.lack) }

  // A crop may be millions of ares, so it first finds the highest level that all can be raised to.
  // With this many levels, the next one would take at most one more are for each household.
  levels = line.map(short => short.share).max() else panic("someone is short")
  var reached = 0, too_high = levels
  while too_high - reached > 1 {
    middle = (reached + too_high) / 2
    if raised_to(middle, levels, line).sum() <= spare {
      reached = middle
    } else {
      too_high = middle
    }
  }

  var given = raised_to(reached, levels, line)
  for _ in 0..spare - given.sum() { given[neediest(line, given)] += 1 }

  given
}

// What each needs to have `level / levels` of its share.
fn raised_to(level: Int, levels: Int, line: [Shortfall]) -> List<Int> {
  line.map(short => max(0, (short.share * level).ceil_div(levels) - short.harvest))
}

fn neediest(line: [Shortfall], given: [Int]) -> Size {
  var found = 0
  for at, short in line {
    least = line[found]
    if (short.harvest + given[at]) * least.share < (least.harvest + given[found]) * short.share {
      found = at
    }
  }

  found
}
