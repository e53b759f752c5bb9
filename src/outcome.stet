// Judges what the honest nodes published in a run.
import ./levels { Level, Range }
import ./network { is_near_median, is_tolerable }
import ./node { Node }
import ./simulation { Scenario, common_figure }

// All but the first of these take a third or more of the nodes to be faulty.
pub type Outcome =
  | agreed(Level)
  | misled(Level)  // they agree on a figure that's outside the honest forecasts' range
  | split          // they published different figures
  | withheld       // some gave up, and the others don't differ

spec fn are_all(figures: [Level?], figure: Level) -> Bool {
  figures.size > 0 and every each in figures { each == figure }
}

spec fn any_differ(figures: [Level?]) -> Bool {
  any a in figures {
    any b in figures { a is not none and b is not none and a != b }
  }
}

fn judge(figures: [Level?], honest_range: Range) -> Outcome {
  claim match result {
    :agreed(figure) => are_all(figures, figure) and honest_range.has(figure)
    :misled(figure) => are_all(figures, figure) and not honest_range.has(figure)
    :split => any_differ(figures)
    :withheld => not any_differ(figures) and (figures.is_empty() or figures.has(none))
  }

  published = figures.filter_map(figure => figure)
  figure = published.first() else return :withheld
  if published.any(other => other != figure) { return :split }
  if published.size < figures.size { return :withheld }
  if honest_range.has(figure) { :agreed(figure) } else { :misled(figure) }
}

pub spec fn are_agreed_in_range(scenario: Scenario, nodes: [Node]) -> Bool {
  common_figure(nodes) is some(figure)
    and any each in scenario.forecasters { each.conduct == :honest and each.forecast <= figure }
    and any each in scenario.forecasters { each.conduct == :honest and each.forecast >= figure }
}

pub fn outcome_for(scenario: Scenario, honest_nodes: [Node]) -> Outcome {
  claim (result is :agreed(_)) == are_agreed_in_range(scenario, honest_nodes)
  claim if result is :agreed(figure) { common_figure(honest_nodes) == figure }
  claim if is_tolerable(scenario.members()) and scenario.are_agreed_near_median(honest_nodes) {
    result is :agreed(figure) and is_near_median(scenario.members(), figure)
  }

  judge(honest_nodes.map(node => node.figure()), scenario.honest_range())
}
