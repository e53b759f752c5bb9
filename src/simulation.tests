import ./forecaster { Conduct }
import ./outcome { Outcome, outcome_for }

fn outcome_of(scenario: Scenario) -> Outcome { outcome_for(scenario, scenario.run()) }

// The faulty nodes come first, so that they are the first to lead.
fn attacked(forecasts: [Level], conducts: [Conduct], seed: Int = 1) -> Scenario {
  faulty = conducts.map(conduct => Forecaster { forecast: 999, conduct })
  Scenario { forecasters: faulty + forecasts.map(forecast => Forecaster { forecast }), seed }
}

test "any two faults among seven nodes move the figure by one place at most" {
  scenario = attacked([180, 195, 205, 210, 240], [each(Conduct.all[1..]), each(Conduct.all[1..])])
  expect outcome_of(scenario) is :agreed(figure) and 195 <= figure <= 210
}

test "one fault among four nodes can move the figure a whole place, to the lowest forecast" {
  expect outcome_of(attacked([100, 200, 300], [:downplay])) == :agreed(100)
}

test "a figure that all honest nodes begin with wins" (
  figure: Level,
  conducts: [Conduct; 3],
  seed: Int,
) {
  faults = conducts.filter(conduct => conduct != :honest)
  expect outcome_of(attacked(List.filled(7, figure), faults, seed)) == :agreed(figure)
}

test "the last leader settles it when all the others are faulty" {
  scenario = attacked([180, 195, 205, 210, 240], [:divisive, :divisive])
  var last_leader_of_a_split = -1
  nodes = scenario.run((round, seen) => {
    if round.step == :vote and seen.any(node => node.level != seen[0].level) {
      last_leader_of_a_split = round.leader
    }
  })

  expect last_leader_of_a_split == 2
  expect outcome_for(scenario, nodes) is :agreed(_)
}

type Cast = List<Forecaster> where it.size <= 9

test "a run shows every round, and returns the honest nodes as the last one left them" (
  before: Cast,
  forecast: Level,
  after: Cast,
) {
  forecasters = before + [Forecaster { forecast }] + after
  var rounds = 0, last_seen = List<Node>()
  nodes = Scenario { forecasters }.run((_, seen) => {
    rounds += 1
    last_seen = copy seen
  })

  expect rounds == 3 + 4 * ((forecasters.size - 1) / 3 + 1)
  expect nodes == last_seen
  expect nodes.map(node => Int(node.id))
    == List.filled_by(forecasters.size, id => id).filter(id => forecasters[id].conduct == :honest)
}

test "with a third or more faulty, each guarantee can break" {
  expect outcome_of(attacked([200, 220], [:divisive])) == :split
  expect outcome_of(attacked([200, 220], [:two_faced])) == :withheld
  expect outcome_of(attacked([200, 220], [:silent])) == :withheld
  expect outcome_of(attacked([200], [:exaggerate, :exaggerate, :exaggerate])) == :misled(700)
}
