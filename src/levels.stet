// Water levels, and the ways to summarize a list of them when some may be lies.

// Whole centimeters above the datum, or below it if negative. Nodes only ever compare levels, so
// there is no rounding for them to disagree about, and no report is large enough to overflow.
pub type Level = Int

// Includes both of its ends. A faulty node may send one that's backward, and so holds nothing.
pub data Range { low: Level, high: Level }

pub fn Range.has(self, level: Level) -> Bool { @low <= level <= @high }

// Returns the middle level, or the lower of the two in the middle.
pub fn median(levels: [Level]) -> Level? {
  if levels.is_empty() { return none }
  levels.sorted()[(levels.size - 1) / 2]
}

// Returns the range that's left once the `extremes` lowest levels and as many of the highest are
// dropped, or none if that drops them all.
pub fn trimmed_range(levels: [Level], extremes: Size) -> Range? {
  if levels.size <= 2 * extremes { return none }
  sorted = levels.sorted()
  Range { low: sorted[extremes], high: sorted[levels.size - 1 - extremes] }
}

// Returns the first level to appear `times` times.
pub fn repeated(levels: [Level], times: Int) -> Level? {
  require times >= 1

  var tally = Map<Level, Int>()
  for level in levels {
    edit seen = tally.get_or_insert(level, 0)
    seen += 1
    if seen >= times { return level }
  }

  none
}

// Returns a level that's inside at least `times` of the ranges, or none if there's no such level.
// Wherever ranges overlap, one of them begins, so only their low ends have to be tried.
pub fn common_level(ranges: [Range], times: Int) -> Level? {
  lows = ranges.map(range => range.low)
  median(lows.filter(low => ranges.count(range => range.has(low)) >= times))
}
