// The proofs stop at the values that the report is given. These tests read its text back, and
// check it against the rules as NOTES.md words them, with a model that shares none of its code.
import ./forecaster { Forecaster }
import ./generators { Faults, Small }

type Forecasts = List<Small> where 1 <= it.size <= 8

// The forecasts are spaced out, so that a figure can fall between them.
fn scenario_of(forecasts: Forecasts, faults: Faults, seed: Int) -> Scenario {
  var forecasters = forecasts.map(forecast => Forecaster { forecast: 10 * forecast })
  for fault in faults {
    faulty = Forecaster { forecast: 5, conduct: fault.conduct }
    forecasters.insert(Int(fault.seat) % (forecasters.size + 1), faulty)
  }

  Scenario { forecasters, seed }
}

fn value_of(label: Str, report: Str) -> Text? {
  line = try report.lines().first_where(line => line.starts_with("{label}:"))
  "{line[label.size + 1..].trim()}"
}

fn from_to(first: Int, last: Int) -> Text {
  if first == last { "{first}" } else { "{first} to {last}" }
}

// Tries the rule for being near the honest median at each rank.
fn plain_guarantee(sorted: [Level], faults: Int) -> Text {
  ranks = List.filled_by(sorted.size, place => place + 1).filter(rank => {
    2 * min(rank, sorted.size + 1 - rank) >= sorted.size - faults
  })

  (first, last) = (ranks[0], ranks[ranks.size - 1])
  "{from_to(sorted[first - 1], sorted[last - 1])} cm (rank {from_to(first, last)})"
}

// The figure is within the range of the forecasts.
fn plain_rank(sorted: [Level], figure: Level) -> Text {
  last = sorted.find_last_where(forecast => forecast <= figure) else panic("the figure is too low")
  first = sorted.find(figure) else return "between {last + 1} and {last + 2} of {sorted.size}"
  "{from_to(first + 1, last + 1)} of {sorted.size}"
}

test "the summary says what the rules promise, and the figure keeps to it" (
  forecasts: Forecasts,
  faults: Faults,
  seed: Int,
) {
  scenario = scenario_of(forecasts, faults, seed)
  nodes = scenario.run()
  report = of_run(scenario, nodes)

  honest = scenario.forecasters.filter(each => each.conduct == :honest)
  sorted = honest.map(each => each.forecast).sorted()
  node_count = scenario.forecasters.size
  faulty = node_count - sorted.size
  is_tolerable = 3 * faulty < node_count

  expect report.lines()[0].contains(", {faulty} faulty ({(node_count - 1) / 3} tolerated), ")
  expect report.contains("nothing is guaranteed") == not is_tolerable
  expect value_of("Honest forecasts", report) == sorted.map(level => "{level}").join(" ")
  expect value_of("Honest median", report) == "{sorted[(sorted.size - 1) / 2]} cm"
  if is_tolerable {
    figure = nodes[0].figure() else panic("nothing was published")
    expect value_of("Guaranteed", report) == plain_guarantee(sorted, faulty)
    expect value_of("Figure", report) == "{figure} cm, from every honest node"
    expect value_of("Rank", report) == plain_rank(sorted, figure)
    expect 2 * sorted.count(level => level <= figure) >= sorted.size - faulty
    expect 2 * sorted.count(level => level >= figure) >= sorted.size - faulty
  } else {
    expect value_of("Guaranteed", report) is none
  }
}

test "the Guaranteed line holds below the datum, and at the ends of Int" {
  (forecasts, expected) = each(
    ([-10, -30, -20, -40], "-30 to -20 cm (rank 2 to 3)"),
    ([-10, -10, -10, -10], "-10 cm (rank 2 to 3)"),
    (
      [Int.max_value(), Int.min_value(), Int.max_value(), Int.min_value()],
      "-9223372036854775808 to 9223372036854775807 cm (rank 2 to 3)",
    ),
  )
  liar = Forecaster { forecast: 0, conduct: :two_faced }
  scenario = Scenario { forecasters: [liar] + forecasts.map(forecast => Forecaster { forecast }) }
  expect value_of("Guaranteed", of_run(scenario, scenario.run())) == expected
}

test "a rank shows ties, gaps and figures that are out of range" {
  forecasts = [30, 10, 20, 20, 40]
  expect [5, 10, 15, 20, 40, 45].map(figure => rank_words(rank_among(forecasts, figure), 5))
    == ["below all 5", "1 of 5", "between 1 and 2 of 5", "2 to 3 of 5", "5 of 5", "above all 5"]
}

test "each node's row has its own figure, and who saw it miss a deadline" (
  forecasts: Forecasts,
  faults: Faults,
  seed: Int,
) {
  scenario = scenario_of(forecasts, faults, seed)
  nodes = scenario.run()
  rows = node_table(scenario, nodes).lines()
  expect rows.size == 1 + scenario.forecasters.size

  var honest_seen = 0
  for id, forecaster in scenario.forecasters {
    var expected = "{id + 1} {forecaster.forecast} {forecaster.conduct.word} "
    if forecaster.conduct == :honest {
      expected += if nodes[honest_seen].figure() is some(figure) { "{figure}" } else { "nothing" }
      honest_seen += 1
    } else {
      expected += "-"
    }

    witnesses = nodes.count(node => node.missed_deadline[id])
    if witnesses > 0 { expected += " missed a deadline at {witnesses} honest node" }
    if witnesses > 1 { expected += "s" }
    expect rows[id + 1].words().list().join(" ") == expected
  }
}
