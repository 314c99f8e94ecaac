// A collection of sets of years, in which the years are numbered from 0. There's one bit for each
// possible set, so a whole collection is worked on at once, and twenty years take 128 KB.

// A set is the number whose bits are its years, and it's held if the bit at that place is set.
pub type YearSets { words: List<u32> }

// The places in a word of the sets that lack year 0, those that lack year 1, and so on.
const lacking: [u32; 5] = [0x55555555, 0x33333333, 0x0f0f0f0f, 0x00ff00ff, 0x0000ffff]

// It begins with just the empty set.
pub fn YearSets.new(years: Size) -> YearSets {
  var words = List.filled(1 << max(0, years - 5), u32(0))
  words[0] = 1
  YearSets { words }
}

// Adds each of the others that lacks this year, with the year put in.
pub fn YearSets.add_with(edit self, others: YearSets, year: Size) {
  if year < 5 {
    for at, word in others.words { @words[at] |= (word & lacking[year]) << (1 << year) }
  } else {
    stride = 1 << (year - 5)
    for first in 0..@words.size by 2 * stride {
      for at in first..first + stride { @words[at + stride] |= others.words[at] }
    }
  }
}

// Whether it has the set of all the years below this one.
pub fn YearSets.has_first(self, years: Size) -> Bool {
  set = (1 << years) - 1
  (@words[set / 32] >> (set % 32)) & 1 == 1
}
