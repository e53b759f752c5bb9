// What a node has to make of each round's inbox. `Node.hear` is proved to do this, and the proof of
// agreement knows nothing else about it.
import ./levels { Level, Range, is_median, is_trimmed }
import ./node { Message, Node }
import ./schedule { Round, Step, quorum, tolerated_faults }

pub spec fn levels_heard(inbox: [Message?]) -> [Level] {
  last = inbox.last() else return []
  earlier = levels_heard(inbox[..inbox.size - 1])
  if last is some(:level(level)) { earlier + [level] } else { earlier }
}

pub spec fn ranges_heard(inbox: [Message?]) -> [Range] {
  last = inbox.last() else return []
  earlier = ranges_heard(inbox[..inbox.size - 1])
  if last is some(:range(range)) { earlier + [range] } else { earlier }
}

pub spec fn times_heard(inbox: [Message?], wanted: Level) -> Int {
  levels_heard(inbox).count(level => level == wanted)
}

pub spec fn times_covered(inbox: [Message?], level: Level) -> Int {
  ranges_heard(inbox).count(range => range.has(level))
}

// A node adds to its suspects exactly those who owed it a message and didn't deliver.
pub spec fn notes_misses(before: [Bool], round: Round, inbox: [Message?], after: [Bool]) -> Bool {
  before.size == inbox.size == after.size and every sender in 0..inbox.size {
    after[sender] == (before[sender] or (inbox[sender] is none and round.calls_on(sender)))
  }
}

// This is for a node that hasn't seen too many missed deadlines.
pub spec fn does_duty(before: Node, round: Round, inbox: [Message?], after: Node) -> Bool {
  require inbox.size == after.missed_deadline.size, round.leader < inbox.size

  keeps_the_rest(before, round.step, after) and match round.step {
    :forecast => takes_median(inbox, after)
    :estimate => trims_extremes(inbox, after)
    :range => finds_tie_breaker(inbox, after)
    :vote => endorses_quorum(inbox, after)
    :endorse => follows_endorsements(before, inbox, after)
    :suggest => checks_suggestion(inbox[round.leader], after)
    :support => follows_support(before, inbox, after)
  }
}

spec fn keeps_the_rest(before: Node, step: Step, after: Node) -> Bool {
  (step is :forecast | :endorse | :support or after.level == before.level)
    and (step is :estimate or after.range == before.range)
    and (step is :range or after.tie_breaker == before.tie_breaker)
    and (step is :endorse or after.backing == before.backing)
    and (step is :forecast | :estimate | :range or not after.has_given_up)
}

pub spec fn takes_median(inbox: [Message?], after: Node) -> Bool {
  forecasts = levels_heard(inbox)
  if after.has_given_up { forecasts.size == 0 } else { is_median(forecasts, after.level) }
}

pub spec fn trims_extremes(inbox: [Message?], after: Node) -> Bool {
  estimates = levels_heard(inbox)
  extremes = tolerated_faults(after.missed_deadline.size)
  if after.has_given_up {
    estimates.size <= 2 * extremes
  } else {
    is_trimmed(estimates, extremes, after.range)
  }
}

pub spec fn finds_tie_breaker(inbox: [Message?], after: Node) -> Bool {
  needed = quorum(after.missed_deadline.size)
  if after.has_given_up {
    every range in ranges_heard(inbox) { times_covered(inbox, range.low) < needed }
  } else {
    times_covered(inbox, after.tie_breaker) >= needed
  }
}

pub spec fn endorses_quorum(inbox: [Message?], after: Node) -> Bool {
  needed = quorum(after.missed_deadline.size)
  if after.endorses is some(level) {
    times_heard(inbox, level) >= needed
  } else {
    every level: Level { times_heard(inbox, level) < needed }
  }
}

pub spec fn follows_endorsements(before: Node, inbox: [Message?], after: Node) -> Bool {
  node_count = after.missed_deadline.size
  match after.backing {
    :unbacked => after.level == before.level
      and every level: Level { times_heard(inbox, level) <= tolerated_faults(node_count) }
    :endorsed => tolerated_faults(node_count) < times_heard(inbox, after.level) < quorum(node_count)
    :locked => times_heard(inbox, after.level) >= quorum(node_count)
  }
}

pub spec fn checks_suggestion(from_leader: Message?, after: Node) -> Bool {
  if from_leader is some(:level(level)) and (level == after.level or after.range.has(level)) {
    after.supports == level
  } else {
    after.supports is none
  }
}

pub spec fn follows_support(before: Node, inbox: [Message?], after: Node) -> Bool {
  tolerated = tolerated_faults(after.missed_deadline.size)
  if before.backing == :locked { return after.level == before.level }
  times_heard(inbox, after.level) > tolerated
    or (after.level == before.level
      and every level: Level { times_heard(inbox, level) <= tolerated })
}
