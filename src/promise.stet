// The guaranteed range of a run's figure, which is proved to be just what the network guarantees.
// A report's "Guaranteed" line and a bulletin's brackets show it. A WATCH and a "possibly from"
// rest on its top, which is never below the honest median.
import ./levels { Level, Range }
import ./network { is_near_median, is_not_too_high, is_tolerable }
import ./rank { promised_ranks, sorted_counts }
import ./simulation { Scenario }

// The ranks are those of the honest forecasts at the two ends of `levels`.
pub data Promise { levels: Range, first_rank: Int, last_rank: Int }

// Returns none if a third or more are faulty.
pub fn promise_for(scenario: Scenario) -> Promise? {
  claim never panics
  claim (result is not none) == is_tolerable(scenario.members())
  claim if result is some(promise) {
    every level: Level {
      (promise.levels.low <= level <= promise.levels.high)
        == is_near_median(scenario.members(), level)
    }
  }

  claim if result is some(promise) {
    every level: Level {
      (level <= promise.levels.high) == is_not_too_high(scenario.members(), level)
    }
  }

  claim if result is some(promise) {
    scenario.honest_forecasts().get(promise.first_rank - 1) == promise.levels.low
      and scenario.honest_forecasts().get(promise.last_rank - 1) == promise.levels.high
  }

  if not scenario.is_tolerable() { return none }

  forecasts = scenario.honest_forecasts()
  (first_rank, last_rank) = promised_ranks(forecasts.size, scenario.fault_count())
  levels = Range { low: forecasts[first_rank - 1], high: forecasts[last_rank - 1] }
  prove every level: Level {
    levels.has(level) == is_near_median(scenario.members(), level)
      and (level <= levels.high) == is_not_too_high(scenario.members(), level)
  } by {
    sorted_counts(forecasts, first_rank - 1, level)
    sorted_counts(forecasts, last_rank - 1, level)
  }

  Promise { levels, first_rank, last_rank }
}
