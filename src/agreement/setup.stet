// The first three rounds leave each honest node with a level and a range that are near the honest
// median, and with a tie-breaker that enough honest nodes would support.
import ../duties { levels_heard, ranges_heard, times_covered }
import ../levels { Level, Range, is_median }
import ../network { Member, fault_count, is_near_median, is_not_too_high, is_not_too_low }
import ../node { Message, Node }
import ./counting {
  counts_all, counts_at_most, counts_members, counts_someone, honest_count, two_groups_cover,
}
import ./exchange { Exchange, are_intact, hears_levels, hears_ranges, is_honest, tolerated }

pub spec fn have_forecasts(members: [Member], nodes: [Node]) -> Bool {
  members.size == nodes.size
    and every id, member in members { member.is_faulty or nodes[id].level == member.forecast }
}

pub spec fn have_estimates(members: [Member], nodes: [Node]) -> Bool {
  members.size == nodes.size
    and every id, member in members { member.is_faulty or is_near_median(members, nodes[id].level) }
}

pub spec fn have_ranges(members: [Member], nodes: [Node]) -> Bool {
  members.size == nodes.size and every id, member in members {
    member.is_faulty
      or (is_not_too_low(members, nodes[id].range.low)
        and is_not_too_high(members, nodes[id].range.high))
  }
}

pub spec fn ranges_overlap(members: [Member], nodes: [Node]) -> Bool {
  members.size == nodes.size and every a in 0..members.size {
    every b in 0..members.size {
      members[a].is_faulty or members[b].is_faulty or nodes[a].range.low <= nodes[b].range.high
    }
  }
}

pub spec fn coverage(members: [Member], nodes: [Node], level: Level) -> Int {
  honest_count(members, nodes, node => node.range.has(level))
}

pub spec fn have_tie_breakers(members: [Member], nodes: [Node]) -> Bool {
  members.size == nodes.size and every id, member in members {
    member.is_faulty or coverage(members, nodes, nodes[id].tie_breaker) > tolerated(members)
  }
}

// So whatever lies between two levels that are near the median is near it too.
proof fn nearness_is_monotonic(members: [Member], lower: Level, higher: Level) {
  require lower <= higher
  claim if is_not_too_low(members, lower) { is_not_too_low(members, higher) }
  claim if is_not_too_high(members, higher) { is_not_too_high(members, lower) }
}

pub proof fn forecast_round(exchange: Exchange) {
  require exchange.is_lawful(), exchange.round.step == :forecast
  require have_forecasts(exchange.members, exchange.before)
  claim are_intact(exchange.members, exchange.after),
    have_estimates(exchange.members, exchange.after)

  Exchange { members, after, .. } = exchange
  prove every id, member in members {
    if not member.is_faulty {
      not after[id].has_given_up and is_near_median(members, after[id].level)
    }
  } by {
    estimate_is_near(exchange, id)
  }
}

proof fn estimate_is_near(exchange: Exchange, id: Int) {
  require exchange.is_lawful(), exchange.round.step == :forecast, is_honest(exchange.members, id)
  require have_forecasts(exchange.members, exchange.before)
  claim not exchange.after[id].has_given_up,
    is_near_median(exchange.members, exchange.after[id].level)

  Exchange { members, before, inboxes, after, .. } = exchange
  estimate = after[id].level
  hears_levels(members, before, inboxes[id], _ => true, _ => true)
  counts_all(members, before, _ => true)
  heard = levels_heard(inboxes[id])
  prove is_median(heard, estimate)

  // At most half of what was heard is on either side, counting every honest forecast there.
  hears_levels(
    members,
    before,
    inboxes[id],
    level => level > estimate,
    node => node.level > estimate,
  )
  hears_levels(
    members,
    before,
    inboxes[id],
    level => level < estimate,
    node => node.level < estimate,
  )
  prove heard.count(level => level > estimate) + heard.count(level => level <= estimate)
    == heard.size
  two_groups_cover(members, before, node => node.level > estimate, node => node.level <= estimate)
  two_groups_cover(members, before, node => node.level < estimate, node => node.level >= estimate)
  counts_at_most(
    members,
    before,
    node => node.level <= estimate,
    members,
    member => member.forecast <= estimate,
  )
  counts_at_most(
    members,
    before,
    node => node.level >= estimate,
    members,
    member => member.forecast >= estimate,
  )
  counts_members(members, member => member.forecast <= estimate)
  counts_members(members, member => member.forecast >= estimate)
}

pub proof fn estimate_round(exchange: Exchange) {
  require exchange.is_lawful(), exchange.round.step == :estimate
  require have_estimates(exchange.members, exchange.before)
  claim are_intact(exchange.members, exchange.after),
    have_estimates(exchange.members, exchange.after)
  claim have_ranges(exchange.members, exchange.after),
    ranges_overlap(exchange.members, exchange.after)

  Exchange { members, before, after, .. } = exchange
  prove every id, member in members {
    if not member.is_faulty { is_justified(members, before, after[id]) }
  } by {
    range_is_justified(exchange, id)
  }

  // If one range ended below another's start, every honest estimate would be trimmed by one of
  // them.
  prove every a in 0..members.size {
    every b in 0..members.size {
      members[a].is_faulty or members[b].is_faulty or after[a].range.low <= after[b].range.high
    }
  } by {
    justified_ranges_overlap(members, before, after[a], after[b])
  }
}

spec fn is_justified(members: [Member], nodes: [Node], listener: Node) -> Bool {
  low = listener.range.low
  high = listener.range.high
  not listener.has_given_up
    and is_not_too_low(members, low)
    and is_not_too_high(members, high)
    and honest_count(members, nodes, node => node.level < low) <= tolerated(members)
    and honest_count(members, nodes, node => node.level > high) <= tolerated(members)
}

proof fn range_is_justified(exchange: Exchange, id: Int) {
  require exchange.is_lawful(), exchange.round.step == :estimate, is_honest(exchange.members, id)
  require have_estimates(exchange.members, exchange.before)
  claim is_justified(exchange.members, exchange.before, exchange.after[id])

  Exchange { members, before, inboxes, after, .. } = exchange
  low = after[id].range.low
  high = after[id].range.high
  hears_levels(members, before, inboxes[id], _ => true, _ => true)
  counts_all(members, before, _ => true)
  prove not after[id].has_given_up
  hears_levels(members, before, inboxes[id], level => level < low, node => node.level < low)
  hears_levels(members, before, inboxes[id], level => level > high, node => node.level > high)

  // More levels were trimmed or on the edge than can be lies, so an honest estimate is among them.
  hears_levels(members, before, inboxes[id], level => level <= low, node => node.level <= low)
  hears_levels(members, before, inboxes[id], level => level >= high, node => node.level >= high)
  counts_someone(members, before, node => node.level <= low)
  counts_someone(members, before, node => node.level >= high)
  prove every node in before {
    if node.level <= low and is_not_too_low(members, node.level) { is_not_too_low(members, low) }
  } by {
    nearness_is_monotonic(members, node.level, low)
  }

  prove every node in before {
    if node.level >= high and is_not_too_high(members, node.level) {
      is_not_too_high(members, high)
    }
  } by {
    nearness_is_monotonic(members, high, node.level)
  }
}

proof fn justified_ranges_overlap(members: [Member], nodes: [Node], a: Node, b: Node) {
  require members.size == nodes.size, 3 * fault_count(members) < members.size
  claim if is_justified(members, nodes, a) and is_justified(members, nodes, b) {
    a.range.low <= b.range.high
  }

  low = a.range.low
  high = b.range.high
  if low > high {
    two_groups_cover(members, nodes, node => node.level < low, node => node.level > high)
  }
}

pub proof fn range_round(exchange: Exchange) {
  require exchange.is_lawful(), exchange.round.step == :range
  require ranges_overlap(exchange.members, exchange.before)
  claim are_intact(exchange.members, exchange.after),
    have_tie_breakers(exchange.members, exchange.after)

  Exchange { members, after, .. } = exchange
  prove every id, member in members {
    if not member.is_faulty {
      not after[id].has_given_up
        and coverage(members, after, after[id].tie_breaker) > tolerated(members)
    }
  } by {
    tie_breaker_is_found(exchange, id)
  }
}

proof fn tie_breaker_is_found(exchange: Exchange, id: Int) {
  require exchange.is_lawful(), exchange.round.step == :range, is_honest(exchange.members, id)
  require ranges_overlap(exchange.members, exchange.before)
  claim not exchange.after[id].has_given_up
  claim coverage(exchange.members, exchange.after, exchange.after[id].tie_breaker)
    > tolerated(exchange.members)

  Exchange { members, before, inboxes, after, .. } = exchange

  // The highest start of an honest range is inside all of them, so the search can't fail.
  highest = before[highest_start(members, before)].range
  hears_ranges(
    members,
    before,
    inboxes[id],
    range => range.has(highest.low),
    node => node.range.has(highest.low),
  )
  counts_all(members, before, node => node.range.has(highest.low))
  range_is_heard(inboxes[id], highest_start(members, before), highest)

  found = after[id].tie_breaker
  hears_ranges(
    members,
    before,
    inboxes[id],
    range => range.has(found),
    node => node.range.has(found),
  )
  counts_at_most(
    members,
    before,
    node => node.range.has(found),
    after,
    node => node.range.has(found),
  )
}

proof fn range_is_heard(inbox: [Message?], sender: Int, range: Range) {
  require 0 <= sender < inbox.size, inbox[sender] == :range(range)
  claim ranges_heard(inbox).has(range)

  if sender < inbox.size - 1 { range_is_heard(inbox[..inbox.size - 1], sender, range) }
}

// Returns the honest member whose range starts highest, or -1 if none is honest.
spec fn highest_start(members: [Member], nodes: [Node]) -> Int {
  require members.size == nodes.size
  claim result == -1 or is_honest(members, result)
  claim every id, member in members {
    member.is_faulty or (result >= 0 and nodes[id].range.low <= nodes[result].range.low)
  }

  last = members.size - 1
  if last < 0 { return -1 }
  best = highest_start(members[..last], nodes[..last])
  if members[last].is_faulty or (best >= 0 and nodes[best].range.low >= nodes[last].range.low) {
    best
  } else {
    last
  }
}
