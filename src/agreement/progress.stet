// The proof of agreement starts here. `is_on_track` says what's true of the honest nodes before
// each round, and the other modules in this folder show that each kind of round keeps it so.
import ../network { Member, fault_count, is_near_median, is_tolerable }
import ../node { Node }
import ../schedule { Round }
import ./counting { counts_at_most }
import ./endorsing {
  all_agree, all_endorse_own_level, all_locked, backing_is_sound, endorse_round,
  endorsements_are_sound, vote_round,
}
import ./exchange { Exchange, are_intact, is_honest, tolerated }
import ./leading {
  any_suggestion_is_checked, carried_level_is_taken, honest_suggestion_is_carried, is_carried,
  suggestion_of, support_is_justified, support_stays_near,
}
import ./setup {
  coverage, estimate_round, forecast_round, have_estimates, have_forecasts, have_ranges,
  have_tie_breakers, range_round, ranges_overlap,
}

pub spec fn is_on_track(members: [Member], round: Round, nodes: [Node]) -> Bool {
  are_intact(members, nodes) and match round.step {
    :forecast => round.leader == 0 and have_forecasts(members, nodes)
    :estimate => round.leader == 0 and have_estimates(members, nodes)
    :range => round.leader == 0
      and have_estimates(members, nodes)
      and have_ranges(members, nodes)
      and ranges_overlap(members, nodes)
    :vote =>
      are_prepared(members, nodes) and (if is_settled(members, round) { all_agree(members, nodes) })
    :endorse => are_prepared(members, nodes)
      and endorsements_are_sound(members, nodes)
      and (if is_settled(members, round) {
        all_agree(members, nodes) and all_endorse_own_level(members, nodes)
      })
    :suggest => are_prepared(members, nodes)
      and backing_is_sound(members, nodes)
      and (if is_settled(members, round) { all_locked(members, nodes) })
    :support => are_prepared(members, nodes)
      and support_is_justified(members, nodes)
      and (if is_settled(members, round) {
        all_agree(members, nodes) and all_locked(members, nodes)
      })
      and (if is_honest(members, round.leader) {
        is_carried(members, nodes, suggestion_of(nodes[round.leader]))
      })
  }
}

spec fn are_prepared(members: [Member], nodes: [Node]) -> Bool {
  have_estimates(members, nodes)
    and have_ranges(members, nodes)
    and have_tie_breakers(members, nodes)
}

// An honest node has already had its turn as leader.
spec fn is_settled(members: [Member], round: Round) -> Bool {
  any id in 0..round.leader { is_honest(members, id) }
}

pub proof fn stays_on_track(exchange: Exchange, next: Round) {
  require exchange.is_lawful(), is_on_track(exchange.members, exchange.round, exchange.before)
  require next == exchange.round.next()
  claim is_on_track(exchange.members, next, exchange.after)

  Exchange { members, round, before, .. } = exchange
  match round.step {
    :forecast => forecast_round(exchange)
    :estimate => estimate_round(exchange)
    :range => range_round(exchange)
    :vote => {
      setup_is_kept(exchange)
      vote_round(exchange)
    }
    :endorse => {
      setup_is_kept(exchange)
      endorse_round(exchange)
    }
    :suggest => {
      setup_is_kept(exchange)
      any_suggestion_is_checked(exchange)
      if is_honest(members, round.leader) { honest_suggestion_is_carried(exchange) }
    }
    :support => {
      setup_is_kept(exchange)
      support_stays_near(exchange)
      if is_honest(members, round.leader) {
        carried_level_is_taken(exchange, suggestion_of(before[round.leader]))
      }
    }
  }
}

proof fn setup_is_kept(exchange: Exchange) {
  require exchange.is_lawful(), exchange.round.step is :vote | :endorse | :suggest | :support
  require have_ranges(exchange.members, exchange.before),
    have_tie_breakers(exchange.members, exchange.before)
  claim are_intact(exchange.members, exchange.after)
  claim have_ranges(exchange.members, exchange.after),
    have_tie_breakers(exchange.members, exchange.after)

  Exchange { members, before, after, .. } = exchange
  prove every id, member in members {
    if not member.is_faulty {
      coverage(members, after, after[id].tie_breaker) > tolerated(members)
    }
  } by {
    level = after[id].tie_breaker
    counts_at_most(
      members,
      before,
      node => node.range.has(level),
      after,
      node => node.range.has(level),
    )
  }
}

// There are more leaders than faults, so one of them was honest.
pub proof fn ends_in_agreement(members: [Member], round: Round, nodes: [Node]) {
  require is_tolerable(members), is_on_track(members, round, nodes)
  require round.step == :vote, round.leader == tolerated(members) + 1
  claim all_agree(members, nodes), have_estimates(members, nodes)

  prove fault_count(members[..round.leader]) < round.leader
}
