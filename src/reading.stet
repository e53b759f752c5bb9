// What a bulletin learns from one hour at one station.
import ./levels { Level, Range }
import ./promise { promise_for }
import ./sheet { Hour }
import ./simulation { Forecaster, Scenario }

pub data Figure {
  level: Level,
  guaranteed: Range,
  // For each node, whether an honest node saw it miss a deadline.
  missed_deadline: List<Bool>,
}

// There's no figure if a third or more are faulty, even if the nodes would agree.
pub data Reading { hour: Hour, figure: Figure? }

// It's given nothing else and uses no port, so no other hour or station can affect it.
pub fn reading_for(hour: Hour, seed: Int) -> Reading uses nothing {
  Reading { hour, figure: figure_for(hour.entries, seed) }
}

fn figure_for(entries: [Forecaster], seed: Int) -> Figure? {
  if not entries.any(entry => entry.is_honest()) { return none }

  scenario = Scenario { forecasters: entries, seed }
  promise = try promise_for(scenario)
  nodes = scenario.run((_, _) => {})
  :agreed(level) = scenario.outcome(nodes) else panic("fewer than a third are faulty")
  missed_deadline = List.filled_by(entries.size, id => nodes.any(node => node.missed_deadline[id]))
  Figure { level, guaranteed: promise.levels, missed_deadline }
}

pub fn Reading.reaches(self, level: Level) -> Bool {
  @figure is some(figure) and figure.level >= level
}

// Liars may have pulled the figure down from anywhere in its guaranteed range.
pub fn Reading.may_reach(self, level: Level) -> Bool {
  @figure is some(figure) and figure.guaranteed.high >= level
}

pub fn Reading.blames(self, id: Size) -> Bool {
  @figure is some(figure) and figure.missed_deadline[id]
}
