// Runs one scenario: a group of forecasters, and a seed for the faulty ones.
import ./faults { Adversary }
import ./forecaster { Forecaster }
import ./guarantees { all_publish_one_figure, figure_is_near_median }
import ./levels { Level, Range }
import ./network { Faulty, Member, Network, fault_count, is_near_median, is_tolerable }
import ./node { Node }
import ./schedule { Round, round_count, tolerated_faults }

pub data Scenario { forecasters: List<Forecaster>, seed: Int = 1 }
  where forecasters.any(forecaster => forecaster.is_honest())

// The group that the guarantees are about.
pub spec fn Scenario.members(self) -> [Member] {
  @forecasters.map(each => Member { forecast: each.forecast, is_faulty: each.conduct != :honest })
}

// Says whether these are the honest ones of the group's nodes, in order.
spec fn Scenario.are_honest_nodes(self, nodes: [Node], group: Network) -> Bool {
  group.members == @members()
    and nodes == group.nodes.filter(node => @members().get(node.id)?.is_faulty == false)
}

// The figure that all of these nodes publish, if there is one.
pub spec fn common_figure(nodes: [Node]) -> Level? {
  if nodes.size > 0 and every node in nodes { node.figure() == nodes[0].figure() } {
    nodes[0].figure()
  } else {
    none
  }
}

pub spec fn Scenario.are_agreed_near_median(self, nodes: [Node]) -> Bool {
  common_figure(nodes) is some(figure) and is_near_median(@members(), figure)
}

pub spec fn Scenario.blames_only_faults(self, node: Node) -> Bool {
  every id, each in @forecasters {
    if each.conduct == :honest { node.missed_deadline.get(id) == false }
  }
}

spec fn Scenario.has_honest_forecast(self, level: Level) -> Bool {
  any each in @forecasters { each.conduct == :honest and each.forecast == level }
}

// In ascending order.
pub fn Scenario.honest_forecasts(self) -> List<Level> {
  claim result.is_sorted(), result.size == @forecasters.size - fault_count(@members())
  claim every level: Level {
    result.count(each => each <= level)
      == @members().count(member => not member.is_faulty and member.forecast <= level)
  }

  claim every level: Level {
    result.count(each => each >= level)
      == @members().count(member => not member.is_faulty and member.forecast >= level)
  }

  @forecasters.filter(each => each.is_honest()).map(each => each.forecast).sorted()
}

pub fn Scenario.honest_range(self) -> Range {
  claim every each in @forecasters {
    if each.conduct == :honest { result.has(each.forecast) }
  }

  claim @has_honest_forecast(result.low), @has_honest_forecast(result.high)

  forecasts = @honest_forecasts()
  Range { low: forecasts[0], high: forecasts[forecasts.size - 1] }
}

pub fn Scenario.fault_count(self) -> Int {
  claim result == fault_count(@members())

  @forecasters.count(each => not each.is_honest())
}

pub fn Scenario.is_tolerable(self) -> Bool {
  claim result == is_tolerable(@members())

  @fault_count() <= tolerated_faults(@forecasters.size)
}

// Returns the honest nodes as they are after the last round, and shows them to `watch` after each.
pub fn Scenario.run(self, watch: fn(Round, [Node]) = ignore_round) -> List<Node> {
  claim never panics
  claim terminates

  // The network gets each forecast and fault as it was given.
  claim before Network.new(members) { members == @members() }
  claim before Adversary.new(conducts, range, seed) {
    conducts == @forecasters.map(each => each.conduct)
      and range == @honest_range()
      and seed == @seed
  }

  // It plays to the last round, and the result is what that left of the honest nodes.
  claim Network.play_round.calls.size == round_count(@forecasters.size)
  claim any Network.play_round(group) returned _ {
    group.is_finished() and @are_honest_nodes(result, group)
  }

  // So the guarantees hold of the result.
  claim if is_tolerable(@members()) { @are_agreed_near_median(result) }
  claim if is_tolerable(@members()) {
    every node in result { @blames_only_faults(node) }
  }

  claim every node in result { node.missed_deadline.size == @forecasters.size }

  members =
    @forecasters.map(each => Member { forecast: each.forecast, is_faulty: not each.is_honest() })
  var adversary = Adversary(@forecasters.map(each => each.conduct), @honest_range(), @seed)
  var group = Network(members)
  while not group.is_finished() {
    invariant Network.play_round.calls.size == group.next_round.position()
    invariant group.next_round.position() == 0
      or any Network.play_round(played) returned _ { played == group }
    decreases round_count(members.size) - group.next_round.position()

    round = group.next_round
    with Faulty = edit adversary { group.play_round() }
    watch(round, @honest_among(group.nodes))
  }

  honest_nodes = @honest_among(group.nodes)
  proof honest_nodes_agree(self, group, honest_nodes)
  honest_nodes
}

// Only `run --rounds` needs to watch a run.
pub fn ignore_round(_round: Round, _honest_nodes: [Node]) {}

proof fn honest_nodes_agree(scenario: Scenario, group: Network, nodes: [Node]) {
  require group.is_finished(), scenario.are_honest_nodes(nodes, group)
  claim if is_tolerable(group.members) { scenario.are_agreed_near_median(nodes) }

  if is_tolerable(group.members) {
    // The first honest node's figure is near the median, and all the others have the same one.
    figure_is_near_median(group, nodes[0].id)
    prove every node in nodes { node.figure() == nodes[0].figure() } by {
      all_publish_one_figure(group, nodes[0].id, node.id)
    }
  }
}

fn Scenario.honest_among(self, nodes: [Node]) -> List<Node> {
  nodes.filter(node => @forecasters[node.id].is_honest())
}
