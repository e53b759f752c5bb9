fn figure_of(words: Str, seed: Int = 1) -> Figure? {
  entries = words.words().map(word => Forecaster.read(word) else panic("{word} is no entry"))
  reading_for(Hour { ahead: 0, entries }, seed).figure
}

test "an hour has the run's figure and guaranteed range, and who missed a deadline" {
  expect figure_of("305 330 310 0:silent") == Figure {
    level: 310,
    guaranteed: Range { low: 305, high: 330 },
    missed_deadline: [false, false, false, true],
  }

  expect figure_of("0:downplay 100 200 300") == Figure {
    level: 100,
    guaranteed: Range { low: 100, high: 300 },
    missed_deadline: [false, false, false, false],
  }
}

test "with a third or more faulty there's no figure, even if the nodes would agree" {
  words = each("1 1 1:exaggerate", "400 400 400:late 400:late", "1:late", "0:silent 0:silent")
  expect figure_of(words) is none
}

test "a late node is blamed even if only some of the honest nodes saw it late" {
  forecasters = [Forecaster { forecast: 1, conduct: :late }]
    + [2, 3, 4].map(forecast => Forecaster { forecast })
  var witness_counts = Set<Int>()
  for seed in 1..=2000 {
    nodes = Scenario { forecasters, seed }.run()
    witnesses = nodes.count(node => node.missed_deadline[0])
    witness_counts.add(witnesses)
    expect figure_for(forecasters, seed) is some(figure)
      and figure.missed_deadline == [witnesses > 0, false, false, false]
  }

  // The seeds include a miss that some of the honest nodes didn't see.
  expect witness_counts.has(2)
}
