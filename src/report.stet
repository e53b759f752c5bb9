// The reports that `run` and `attack` print, apart from the table of rounds in timeline.stet.
// People number the nodes from 1.
import unicode
import ./attacks { Attack }
import ./levels { Level, median }
import ./node { Node }
import ./outcome { Outcome, outcome_for }
import ./promise { promise_for }
import ./rank { Rank, rank_among }
import ./schedule { round_count, tolerated_faults }
import ./simulation { Scenario }

pub fn of_run(scenario: Scenario, honest_nodes: [Node]) -> Text {
  sections = [
    heading(scenario),
    node_table(scenario, honest_nodes),
    verdict(scenario, outcome_for(scenario, honest_nodes)) + honest_summary(scenario),
  ]
  sections.join("\n")
}

// The attacks all have the same honest forecasts and the same number of faults.
pub fn of_attacks(attacks: [Attack]) -> Text {
  require attacks.size > 0

  titles: List<Text> = ["conduct", "seated", "figure", "rank"]
  rows = [titles] + attacks.map(attack => attack_row(attack))
  sections = [
    heading(attacks[0].scenario),
    unicode.format_table(rows, [:left, :left, :right]),
    honest_summary(attacks[0].scenario),
  ]
  sections.join("\n")
}

fn attack_row(attack: Attack) -> List<Text> {
  cells: List<Text> = match attack.outcome {
    :agreed(figure) | :misled(figure) => ["{figure}", rank_of(figure, attack.scenario)]
    :split => ["none", "the honest nodes disagree"]
    :withheld => ["none", "an honest node gave up"]
  }

  labels: List<Text> = [attack.conduct.word, attack.seats.name]
  labels + cells
}

fn heading(scenario: Scenario) -> Text {
  node_count = scenario.forecasters.size
  nodes = node_count.with_noun("node", "nodes")
  faults = "{scenario.fault_count()} faulty ({tolerated_faults(node_count)} tolerated)"
  warning = if scenario.is_tolerable() {
    ""
  } else {
    "A third or more are faulty, so nothing is guaranteed.\n"
  }

  "{nodes}, {faults}, {round_count(node_count)} rounds\n{warning}"
}

fn node_table(scenario: Scenario, honest_nodes: [Node]) -> Text {
  var rows: List<List<Text>> = [["node", "forecast", "conduct", "publishes"]]
  for id, forecaster in scenario.forecasters {
    var row: List<Text> = ["{id + 1}", "{forecaster.forecast}", forecaster.conduct.word]
    if honest_nodes.first_where(node => node.id == id) is some(node) {
      row.push(if node.figure() is some(figure) { "{figure}" } else { "nothing" })
    } else {
      row.push("-")
    }

    witnesses = honest_nodes.count(node => node.missed_deadline[id])
    if witnesses > 0 {
      row.push("missed a deadline at {witnesses.with_noun("honest node", "honest nodes")}")
    }

    rows.push(row)
  }

  unicode.format_table(rows, [:right, :right, :left, :right])
}

fn verdict(scenario: Scenario, outcome: Outcome) -> Text {
  match outcome {
    :agreed(figure) => field("Figure", "{figure} cm, from every honest node")
      + field("Rank", rank_of(figure, scenario))
    :misled(figure) => field("Figure", "{figure} cm, which is outside the honest forecasts' range")
      + field("Rank", rank_of(figure, scenario))
    :split => field("Figure", "none, since the honest nodes disagree")
    :withheld => field("Figure", "none, since an honest node saw too many faults and gave up")
  }
}

fn rank_of(figure: Level, scenario: Scenario) -> Text {
  forecasts = scenario.honest_forecasts()
  rank_words(rank_among(forecasts, figure), forecasts.size)
}

fn rank_words(rank: Rank, honest_count: Int) -> Text {
  match rank {
    :at(first, last) => "{span(first, last)} of {honest_count}"
    :after(0) => "below all {honest_count}"
    :after(below) if below == honest_count => "above all {honest_count}"
    :after(below) => "between {below} and {below + 1} of {honest_count}"
  }
}

fn honest_summary(scenario: Scenario) -> Text {
  forecasts = scenario.honest_forecasts()
  middle = median(forecasts) else panic("a scenario has an honest node")
  var summary = field("Honest forecasts", forecasts.map(level => "{level}").join(" "))
    + field("Honest median", "{middle} cm")
  if promise_for(scenario) is some(promise) {
    levels = span(promise.levels.low, promise.levels.high)
    ranks = span(promise.first_rank, promise.last_rank)
    summary += field("Guaranteed", "{levels} cm (rank {ranks})")
  }

  summary
}

fn span(first: Int, last: Int) -> Text {
  if first == last { "{first}" } else { "{first} to {last}" }
}

fn field(label: Str, value: Str) -> Text { "{"{label}:".pad_end(18)}{value}\n" }
