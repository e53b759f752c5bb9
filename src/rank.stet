// Where a figure stands among the honest forecasts. Ranks count from 1, at the lowest forecast.
import ./levels { Level }

pub type Rank =
  | at(first: Int, last: Int)  // it equals the forecasts with these ranks
  | after(Int)                 // it equals none of them, and is above this many

spec fn is_rank_of(figure: Level, sorted: [Level], rank: Rank) -> Bool {
  match rank {
    :at(first, last) => 1 <= first <= last <= sorted.size
      and every place, forecast in sorted { (forecast == figure) == (first <= place + 1 <= last) }
    :after(below) => 0 <= below <= sorted.size and every place, forecast in sorted {
      if place < below { forecast < figure } else { forecast > figure }
    }
  }
}

pub fn rank_among(forecasts: [Level], figure: Level) -> Rank {
  claim if forecasts.is_sorted() { is_rank_of(figure, forecasts, result) }

  below = forecasts.count(forecast => forecast < figure)
  at_or_below = forecasts.count(forecast => forecast <= figure)
  proof if forecasts.is_sorted() {
    prove every place, forecast in forecasts {
      (forecast < figure) == (place < below) and (forecast <= figure) == (place < at_or_below)
    } by {
      sorted_counts(forecasts, place, figure)
    }
  }

  if at_or_below > below { :at(below + 1, at_or_below) } else { :after(below) }
}

// Returns the ranks of the two honest forecasts that a tolerable number of faults can't push the
// figure beyond.
pub fn promised_ranks(honest_count: Size, fault_count: Size) -> (Int, Int) {
  require fault_count < honest_count

  lowest = (honest_count - fault_count).ceil_div(2)
  (lowest, honest_count + 1 - lowest)
}

// In a sorted list, comparing a level with one item says how many items are on each side of it.
pub proof fn sorted_counts(sorted: [Level], place: Int, level: Level) {
  require 0 <= place < sorted.size, sorted.is_sorted()
  claim (sorted[place] <= level) == (sorted.count(each => each <= level) > place)
  claim (sorted[place] >= level) == (sorted.count(each => each >= level) >= sorted.size - place)

  count_join(sorted[..place], sorted[place..], each => each <= level)
  count_join(sorted[..place], sorted[place..], each => each >= level)
  count_join(sorted[..place + 1], sorted[place + 1..], each => each <= level)
  count_join(sorted[..place + 1], sorted[place + 1..], each => each >= level)
  if sorted[place] <= level {
    prove sorted[..place + 1].count(each => each <= level) == place + 1
  } else {
    prove sorted[place..].count(each => each <= level) == 0
  }

  if sorted[place] >= level {
    prove sorted[place..].count(each => each >= level) == sorted.size - place
  } else {
    prove sorted[..place + 1].count(each => each >= level) == 0
  }
}
