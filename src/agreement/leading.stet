// A leader's suggestion and the support for it. An honest leader unites the honest nodes, and a
// faulty one can't move them away from the median.
import ../duties { times_heard }
import ../levels { Level }
import ../network { Member, is_near_median }
import ../node { Node }
import ./counting { counts_at_most, counts_someone, honest_count }
import ./endorsing { backing_is_sound }
import ./exchange { Exchange, hears_levels, is_honest, tolerated }
import ./setup { have_estimates, have_ranges, have_tie_breakers }

pub spec fn support_is_justified(members: [Member], nodes: [Node]) -> Bool {
  members.size == nodes.size and every id, member in members {
    if not member.is_faulty and nodes[id].supports is some(level) { is_near_median(members, level) }
  }
}

pub spec fn suggestion_of(leader: Node) -> Level {
  if leader.backing == :unbacked { leader.tie_breaker } else { leader.level }
}

// Enough honest nodes support the level, none supports another, and none is locked on another.
pub spec fn is_carried(members: [Member], nodes: [Node], level: Level) -> Bool {
  members.size == nodes.size
    and honest_count(members, nodes, node => node.supports == level) > tolerated(members)
    and every id, member in members {
      member.is_faulty
        or ((nodes[id].supports is none or nodes[id].supports == level)
          and (nodes[id].backing != :locked or nodes[id].level == level))
    }
}

pub proof fn any_suggestion_is_checked(exchange: Exchange) {
  require exchange.is_lawful(), exchange.round.step == :suggest
  require have_estimates(exchange.members, exchange.before),
    have_ranges(exchange.members, exchange.before)
  claim support_is_justified(exchange.members, exchange.after)

  Exchange { members, after, .. } = exchange

  // A node supports its own level, or one that's between two levels near the median.
  prove every id, member in members {
    if not member.is_faulty and after[id].supports is some(level) { is_near_median(members, level) }
  }
}

pub proof fn honest_suggestion_is_carried(exchange: Exchange) {
  require exchange.is_lawful(), exchange.round.step == :suggest
  require is_honest(exchange.members, exchange.round.leader)
  require backing_is_sound(exchange.members, exchange.before),
    have_tie_breakers(exchange.members, exchange.before)
  claim is_carried(
    exchange.members,
    exchange.after,
    suggestion_of(exchange.after[exchange.round.leader]),
  )

  Exchange { members, round, before, inboxes, after } = exchange
  suggested = suggestion_of(before[round.leader])

  if before[round.leader].backing == :unbacked {
    // A tie-breaker is supported by those whose ranges have it.
    counts_at_most(
      members,
      before,
      node => node.range.has(suggested),
      after,
      node => node.supports == suggested,
    )
  } else {
    // An endorsed level is supported by those who hold it.
    counts_at_most(
      members,
      before,
      node => node.level == suggested,
      after,
      node => node.supports == suggested,
    )
  }
}

pub proof fn support_stays_near(exchange: Exchange) {
  require exchange.is_lawful(), exchange.round.step == :support
  require have_estimates(exchange.members, exchange.before),
    support_is_justified(exchange.members, exchange.before)
  claim have_estimates(exchange.members, exchange.after)

  Exchange { members, after, .. } = exchange
  prove every id, member in members {
    if not member.is_faulty { is_near_median(members, after[id].level) }
  } by {
    moves_only_with_support(exchange, id)
  }
}

pub proof fn carried_level_is_taken(exchange: Exchange, carried: Level) {
  require exchange.is_lawful(), exchange.round.step == :support
  require is_carried(exchange.members, exchange.before, carried)
  claim every id, member in exchange.members {
    member.is_faulty or exchange.after[id].level == carried
  }

  Exchange { members, before, inboxes, after, .. } = exchange
  prove every id, member in members {
    if not member.is_faulty { after[id].level == carried }
  } by {
    hears_levels(
      members,
      before,
      inboxes[id],
      level => level == carried,
      node => node.supports == carried,
    )
    prove times_heard(inboxes[id], carried) > tolerated(members)
    moves_only_with_support(exchange, id)
  }
}

proof fn moves_only_with_support(exchange: Exchange, id: Int) {
  require exchange.is_lawful(), exchange.round.step == :support, is_honest(exchange.members, id)
  claim if times_heard(exchange.inboxes[id], exchange.after[id].level)
      > tolerated(exchange.members) {
    any other, member in exchange.members {
      not member.is_faulty and exchange.before[other].supports == exchange.after[id].level
    }
  }

  Exchange { members, before, inboxes, after, .. } = exchange
  taken = after[id].level
  hears_levels(
    members,
    before,
    inboxes[id],
    level => level == taken,
    node => node.supports == taken,
  )

  // The faulty nodes alone are too few.
  counts_someone(members, before, node => node.supports == taken)
}
