// The two rounds before a leader speaks. They make sure that an honest leader can't undo a level
// that some honest node is locked on, and that nodes who already agree are all locked.
import ../duties { times_heard }
import ../levels { Level }
import ../network { Member, fault_count, is_near_median }
import ../node { Node }
import ./counting { counts_all, counts_at_most, counts_someone, groups_overlap, honest_count }
import ./exchange { Exchange, hears_levels, is_honest, tolerated }
import ./setup { have_estimates }

pub spec fn all_agree(members: [Member], nodes: [Node]) -> Bool {
  members.size == nodes.size and every a in 0..members.size {
    every b in 0..members.size {
      members[a].is_faulty or members[b].is_faulty or nodes[a].level == nodes[b].level
    }
  }
}

pub spec fn all_endorse_own_level(members: [Member], nodes: [Node]) -> Bool {
  members.size == nodes.size
    and every id, member in members { member.is_faulty or nodes[id].endorses == nodes[id].level }
}

pub spec fn all_locked(members: [Member], nodes: [Node]) -> Bool {
  members.size == nodes.size
    and every id, member in members { member.is_faulty or nodes[id].backing == :locked }
}

pub spec fn holders(members: [Member], nodes: [Node], level: Level) -> Int {
  honest_count(members, nodes, node => node.level == level)
}

spec fn endorsers(members: [Member], nodes: [Node], level: Level) -> Int {
  honest_count(members, nodes, node => node.endorses == level)
}

// The honest nodes that have this level would make a quorum if all the faulty ones joined them.
spec fn could_win_vote(members: [Member], nodes: [Node], level: Level) -> Bool {
  holders(members, nodes, level) + fault_count(members) >= members.size - tolerated(members)
}

pub spec fn endorsements_are_sound(members: [Member], nodes: [Node]) -> Bool {
  members.size == nodes.size and every id, member in members {
    if not member.is_faulty and nodes[id].endorses is some(level) {
      could_win_vote(members, nodes, level)
    }
  }
}

pub spec fn backing_is_sound(members: [Member], nodes: [Node]) -> Bool {
  members.size == nodes.size
    and (every id, member in members {
      member.is_faulty
        or nodes[id].backing == :unbacked
        or holders(members, nodes, nodes[id].level) > tolerated(members)
    })
    and every a in 0..members.size {
      every b in 0..members.size {
        if not members[a].is_faulty and not members[b].is_faulty and nodes[a].backing == :locked {
          nodes[b].backing != :unbacked and nodes[b].level == nodes[a].level
        }
      }
    }
}

pub proof fn vote_round(exchange: Exchange) {
  require exchange.is_lawful(), exchange.round.step == :vote
  claim endorsements_are_sound(exchange.members, exchange.after)
  claim if all_agree(exchange.members, exchange.before) {
    all_endorse_own_level(exchange.members, exchange.after)
  }

  Exchange { members, before, after, .. } = exchange
  prove every id, member in members {
    if not member.is_faulty {
      (if after[id].endorses is some(level) { could_win_vote(members, after, level) })
        and (if all_agree(members, before) { after[id].endorses == after[id].level })
    }
  } by {
    votes_are_counted(exchange, id)
  }
}

proof fn votes_are_counted(exchange: Exchange, id: Int) {
  require exchange.is_lawful(), exchange.round.step == :vote, is_honest(exchange.members, id)
  claim if exchange.after[id].endorses is some(level) {
    could_win_vote(exchange.members, exchange.after, level)
  }

  claim if all_agree(exchange.members, exchange.before) {
    exchange.after[id].endorses == exchange.after[id].level
  }

  Exchange { members, before, inboxes, after, .. } = exchange
  if after[id].endorses is some(endorsed) {
    hears_levels(
      members,
      before,
      inboxes[id],
      level => level == endorsed,
      node => node.level == endorsed,
    )
    counts_at_most(
      members,
      before,
      node => node.level == endorsed,
      after,
      node => node.level == endorsed,
    )
    counts_someone(members, before, node => node.level == endorsed)
  }

  if all_agree(members, before) {
    own = before[id].level
    hears_levels(members, before, inboxes[id], level => level == own, node => node.level == own)
    counts_all(members, before, node => node.level == own)
  }
}

spec fn is_endorsing(exchange: Exchange) -> Bool {
  exchange.is_lawful()
    and exchange.round.step == :endorse
    and endorsements_are_sound(exchange.members, exchange.before)
}

pub proof fn endorse_round(exchange: Exchange) {
  require exchange.is_lawful(), exchange.round.step == :endorse
  require endorsements_are_sound(exchange.members, exchange.before)
  require have_estimates(exchange.members, exchange.before)
  claim backing_is_sound(exchange.members, exchange.after),
    have_estimates(exchange.members, exchange.after)
  claim if all_agree(exchange.members, exchange.before)
      and all_endorse_own_level(exchange.members, exchange.before) {
    all_locked(exchange.members, exchange.after)
  }

  Exchange { members, before, after, .. } = exchange
  prove every id, member in members {
    if not member.is_faulty {
      is_near_median(members, after[id].level)
        and (after[id].backing == :unbacked
          or holders(members, after, after[id].level) > tolerated(members))
    }
  } by {
    holders_stay(exchange, id)
  }

  prove every a in 0..members.size {
    every b in 0..members.size {
      if not members[a].is_faulty and not members[b].is_faulty and after[a].backing == :locked {
        after[b].backing != :unbacked and after[b].level == after[a].level
      }
    }
  } by {
    lock_is_seen(exchange, a, b)
  }

  if all_agree(members, before) and all_endorse_own_level(members, before) {
    prove every id, member in members {
      if not member.is_faulty { after[id].backing == :locked }
    } by {
      unanimity_locks(exchange, id)
    }
  }
}

proof fn hears_endorsements(exchange: Exchange, id: Int, endorsed: Level) {
  require is_endorsing(exchange), is_honest(exchange.members, id)
  claim 0
    <= times_heard(exchange.inboxes[id], endorsed)
      - endorsers(exchange.members, exchange.before, endorsed)
    <= fault_count(exchange.members)

  Exchange { members, before, inboxes, .. } = exchange
  hears_levels(
    members,
    before,
    inboxes[id],
    level => level == endorsed,
    node => node.endorses == endorsed,
  )
}

proof fn follows_the_winner(exchange: Exchange, id: Int) {
  require is_endorsing(exchange), is_honest(exchange.members, id)
  claim if exchange.after[id].backing == :unbacked {
    exchange.after[id].level == exchange.before[id].level
  } else {
    could_win_vote(exchange.members, exchange.before, exchange.after[id].level)
  }

  followed = exchange.after[id].level
  hears_endorsements(exchange, id, followed)
  counts_someone(exchange.members, exchange.before, node => node.endorses == followed)
}

proof fn one_level_can_win(members: [Member], nodes: [Node], a: Level, b: Level) {
  require members.size == nodes.size, 3 * fault_count(members) < members.size
  claim if could_win_vote(members, nodes, a) and could_win_vote(members, nodes, b) { a == b }

  groups_overlap(members, nodes, node => node.level == a, node => node.level == b)
}

// Those who voted for the winner have no other level to follow.
proof fn holders_stay(exchange: Exchange, id: Int) {
  require is_endorsing(exchange), is_honest(exchange.members, id)
  require have_estimates(exchange.members, exchange.before)
  claim is_near_median(exchange.members, exchange.after[id].level)
  claim exchange.after[id].backing == :unbacked
    or holders(exchange.members, exchange.after, exchange.after[id].level)
      > tolerated(exchange.members)

  Exchange { members, before, after, .. } = exchange
  winner = after[id].level
  follows_the_winner(exchange, id)
  if after[id].backing != :unbacked {
    prove every other, member in members {
      if not member.is_faulty and before[other].level == winner { after[other].level == winner }
    } by {
      // A holder either keeps its level, or follows one that could have won too.
      follows_the_winner(exchange, other)
      one_level_can_win(members, before, winner, after[other].level)
    }

    // So the winner has lost no holders, and one of them shows that it's near the median.
    counts_at_most(
      members,
      before,
      node => node.level == winner,
      after,
      node => node.level == winner,
    )
    counts_someone(members, before, node => node.level == winner)
  }
}

// A quorum of endorsements has more honest ones than there can be faults, and everyone hears those.
proof fn lock_is_seen(exchange: Exchange, a: Int, b: Int) {
  require is_endorsing(exchange), is_honest(exchange.members, a), is_honest(exchange.members, b)
  require exchange.after[a].backing == :locked
  claim exchange.after[b].backing != :unbacked, exchange.after[b].level == exchange.after[a].level

  Exchange { members, before, inboxes, after, .. } = exchange

  // The two nodes heard the same honest endorsements.
  hears_endorsements(exchange, a, after[a].level)
  hears_endorsements(exchange, b, after[a].level)

  // Each follows a level that could have won the vote, and only one can.
  follows_the_winner(exchange, a)
  follows_the_winner(exchange, b)
  one_level_can_win(members, before, after[a].level, after[b].level)
}

proof fn unanimity_locks(exchange: Exchange, id: Int) {
  require is_endorsing(exchange), is_honest(exchange.members, id)
  require all_agree(exchange.members, exchange.before),
    all_endorse_own_level(exchange.members, exchange.before)
  claim exchange.after[id].backing == :locked

  Exchange { members, before, inboxes, after, .. } = exchange
  own = before[id].level
  counts_all(members, before, node => node.endorses == own)
  hears_endorsements(exchange, id, own)
  follows_the_winner(exchange, id)
}
