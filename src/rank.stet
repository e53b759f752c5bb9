// Where a figure stands among the honest forecasts. Ranks count from 1, at the lowest forecast.
import ./levels { Level }

pub type Rank =
  | at(first: Int, last: Int)  // it equals the forecasts with these ranks
  | after(Int)                 // it equals none of them, and is above this many

pub fn rank_among(forecasts: [Level], figure: Level) -> Rank {
  below = forecasts.count(forecast => forecast < figure)
  at_or_below = forecasts.count(forecast => forecast <= figure)
  if at_or_below > below { :at(below + 1, at_or_below) } else { :after(below) }
}

// Returns the ranks of the two honest forecasts that a tolerable number of faults can't push the
// figure beyond.
pub fn promised_ranks(honest_count: Size, fault_count: Size) -> (Int, Int) {
  require fault_count < honest_count

  lowest = (honest_count - fault_count).ceil_div(2)
  (lowest, honest_count + 1 - lowest)
}

pub fn Rank.describe(self, honest_count: Int) -> Text {
  match self {
    :at(first, last) => "{span(first, last)} of {honest_count}"
    :after(0) => "below all {honest_count}"
    :after(below) if below == honest_count => "above all {honest_count}"
    :after(below) => "between {below} and {below + 1} of {honest_count}"
  }
}

pub fn span(first: Int, last: Int) -> Text {
  if first == last { "{first}" } else { "{first} to {last}" }
}
