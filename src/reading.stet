// What a bulletin learns from one hour at one station.
import ./forecaster { Forecaster }
import ./levels { Level, Range }
import ./network { is_not_too_high }
import ./outcome { outcome_for }
import ./promise { promise_for }
import ./sheet { Hour }
import ./simulation { Scenario, common_figure }

pub data Figure {
  level: Level,
  guaranteed: Range,
  // For each node, whether an honest node saw it miss a deadline.
  missed_deadline: List<Bool>,
}

// There's no figure if a third or more are faulty, even if the nodes would agree.
pub type Reading { pub readonly hour: Hour, pub readonly figure: Figure? }
  claim (@figure is not none) == has_few_faults(@hour.entries)
  claim if @figure is some(figure) { figure.is_sound_for(@hour.entries) }

pub spec fn has_few_faults(entries: [Forecaster]) -> Bool {
  3 * entries.count(entry => entry.conduct != :honest) < entries.size
}

// At least half of the honest forecasts are at or above the level. That's so whenever their median
// is, whichever of two middle forecasts is taken for it.
spec fn honest_median_reaches(entries: [Forecaster], level: Level) -> Bool {
  2 * entries.count(entry => entry.conduct == :honest and entry.forecast >= level)
    >= entries.count(entry => entry.conduct == :honest)
}

// The hour has a figure, and an honest median below the level, so it's neither a gap nor a flood.
pub spec fn Reading.is_safe(self, level: Level) -> Bool {
  @figure is not none and not honest_median_reaches(@hour.entries, level)
}

// The figure is within the honest forecasts' range and its own guaranteed range, whose top is at or
// above the honest median. No honest node is blamed.
spec fn Figure.is_sound_for(self, entries: [Forecaster]) -> Bool {
  any entry in entries { entry.conduct == :honest and entry.forecast <= @level }
    and any entry in entries { entry.conduct == :honest and entry.forecast >= @level }
    and @guaranteed.low <= @level <= @guaranteed.high
    and every level: Level {
      if honest_median_reaches(entries, level) { level <= @guaranteed.high }
    }
    and @missed_deadline.size == entries.size
    and every id, entry in entries {
      if entry.conduct == :honest { not @missed_deadline[id] }
    }
}

// The figure isn't made up: it's what came of a run of just these entries, with this seed.
spec fn Figure.was_played(self, entries: [Forecaster], seed: Int) -> Bool {
  any Scenario.run(played, _) returned nodes {
    played.forecasters == entries
      and played.seed == seed
      and common_figure(nodes) == @level
      and promise_for(played)?.levels == @guaranteed
      and every id, missed in @missed_deadline {
        missed == any node in nodes { node.missed_deadline.get(id) == true }
      }
  }
}

// It's given nothing else and uses no port, so no other hour or station can affect it.
pub fn reading_for(hour: Hour, seed: Int) -> Reading uses nothing {
  claim never panics
  claim terminates
  claim result.hour == hour
  claim if result.figure is some(figure) { figure.was_played(hour.entries, seed) }

  Reading { hour, figure: figure_for(hour.entries, seed) }
}

fn figure_for(entries: [Forecaster], seed: Int) -> Figure? {
  claim (result is not none) == has_few_faults(entries)
  claim if result is some(figure) { figure.is_sound_for(entries) }
  claim if result is some(figure) { figure.was_played(entries, seed) }

  // A Scenario needs an honest node. Any other hour with too many faults ends at `promise_for`.
  if not entries.any(entry => entry.is_honest()) { return none }

  scenario = Scenario { forecasters: entries, seed }
  promise = try promise_for(scenario)
  prove every level: Level {
    if honest_median_reaches(entries, level) { level <= promise.levels.high }
  } by {
    honest_median_is_not_too_high(scenario, level)
  }

  nodes = scenario.run()
  :agreed(level) = outcome_for(scenario, nodes) else panic("fewer than a third are faulty")
  missed_deadline = List.filled_by(entries.size, id => nodes.any(node => node.missed_deadline[id]))
  Figure { level, guaranteed: promise.levels, missed_deadline }
}

proof fn honest_median_is_not_too_high(scenario: Scenario, level: Level) {
  claim if honest_median_reaches(scenario.forecasters, level) {
    is_not_too_high(scenario.members(), level)
  }
}

// This and the three below each have a deliberate twin in bulletin.stet, such as `spec_reaches`,
// which the claims there check them against. A change of rule has to be made in both.
pub fn Reading.reaches(self, level: Level) -> Bool {
  @figure is some(figure) and figure.level >= level
}

// Liars may have pulled the figure down from anywhere in its guaranteed range.
pub fn Reading.may_reach(self, level: Level) -> Bool {
  @figure is some(figure) and figure.guaranteed.high >= level
}

pub fn Reading.is_in_doubt(self, level: Level) -> Bool { @figure is none or @may_reach(level) }

pub fn Reading.blames(self, id: Size) -> Bool {
  require id < @hour.entries.size
  claim if result { @hour.entries[id].conduct != :honest }

  // An hour with no figure isn't run, so only its entries can say who was down or slow.
  figure = @figure else return @hour.entries[id].conduct is :silent | :late
  figure.missed_deadline[id]
}
