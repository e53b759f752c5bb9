// Water levels, and the ways to summarize a list of them when some may be lies.

// Whole centimeters above the datum, or below it if negative. Nodes only ever compare levels, so
// there is no rounding for them to disagree about, and no report is large enough to overflow.
pub type Level = Int

// Includes both of its ends. A faulty node may send one that's backward, and so holds nothing.
pub data Range { low: Level, high: Level }

pub fn Range.has(self, level: Level) -> Bool { @low <= level <= @high }

pub spec fn is_median(levels: [Level], middle: Level) -> Bool {
  2 * levels.count(level => level <= middle) >= levels.size
    and 2 * levels.count(level => level >= middle) > levels.size
}

pub spec fn is_trimmed(levels: [Level], extremes: Int, range: Range) -> Bool {
  levels.count(level => level < range.low) <= extremes
    and levels.count(level => level <= range.low) > extremes
    and levels.count(level => level > range.high) <= extremes
    and levels.count(level => level >= range.high) > extremes
}

// Returns the middle level, or the lower of the two in the middle.
pub fn median(levels: [Level]) -> Level? {
  claim (result is none) == levels.is_empty()
  claim if result is some(middle) { levels.has(middle) and is_median(levels, middle) }

  if levels.is_empty() { return none }
  nth_lowest(levels, (levels.size - 1) / 2)
}

// Returns the range that's left once the `extremes` lowest levels and as many of the highest are
// dropped, or none if that drops them all.
pub fn trimmed_range(levels: [Level], extremes: Size) -> Range? {
  claim (result is none) == (levels.size <= 2 * extremes)
  claim if result is some(range) { is_trimmed(levels, extremes, range) }

  if levels.size <= 2 * extremes { return none }
  Range { low: nth_lowest(levels, extremes), high: nth_lowest(levels, levels.size - 1 - extremes) }
}

// Counts from 0.
fn nth_lowest(levels: [Level], place: Int) -> Level {
  require 0 <= place < levels.size
  claim levels.has(result)
  claim levels.count(level => level < result) <= place < levels.count(level => level <= result)
  claim levels.count(level => level > result)
    < levels.size - place
    <= levels.count(level => level >= result)

  sorted = levels.sorted()
  found = sorted[place]
  proof count_join(sorted[..place], sorted[place..], level => level < found)
  proof count_join(sorted[..place], sorted[place..], level => level >= found)
  proof count_join(sorted[..place + 1], sorted[place + 1..], level => level <= found)
  proof count_join(sorted[..place + 1], sorted[place + 1..], level => level > found)
  prove sorted[place..].count(level => level < found) == 0
  prove sorted[place..].count(level => level >= found) == levels.size - place
  prove sorted[..place + 1].count(level => level <= found) == place + 1
  prove sorted[..place + 1].count(level => level > found) == 0
  found
}

// Returns the first level to appear `times` times.
pub fn repeated(levels: [Level], times: Int) -> Level? {
  require times >= 1
  claim if result is some(found) { levels.count(level => level == found) >= times }
  claim if result is none {
    every other: Level { levels.count(level => level == other) < times }
  }

  var tally = Map<Level, Int>()
  for at, level in levels {
    invariant every other: Level {
      (tally.get(other) else 0) == levels[..at].count(each => each == other) < times
    }

    edit seen = tally.get_or_insert(level, 0)
    seen += 1
    if seen >= times { return level }
  }

  none
}

// Returns a level that's inside at least `times` of the ranges, or none if there's no such level.
// Wherever ranges overlap, one of them begins, so only their low ends have to be tried.
pub fn common_level(ranges: [Range], times: Int) -> Level? {
  claim if result is some(found) { ranges.count(range => range.has(found)) >= times }
  claim if result is none {
    every tried in ranges { ranges.count(range => range.has(tried.low)) < times }
  }

  lows = ranges.map(range => range.low)
  median(lows.filter(low => ranges.count(range => range.has(low)) >= times))
}
