// These tests follow the first of four nodes, so one may be faulty and a quorum is three.
import ./schedule { Step }

fn round_of(step: Step) -> Round { Round { step, leader: 0 } }

// Everyone answers in time, and passes where there's no level.
fn Node.hear_levels(edit self, step: Step, levels: [Level?]) {
  inbox: List<Message?> = levels.map(level => some(level_or_pass(level)))
  @hear(round_of(step), inbox)
}

fn range_message(low: Level, high: Level) -> Message? { :range(Range { low, high }) }

// Returns a node whose level is 200, whose range is 210 to 220, and whose tie-breaker is 215.
fn prepared_node() -> Node {
  var node = Node.new(0, 4, 190)
  node.hear_levels(:forecast, [190, 200, 230, 9000])
  node.hear_levels(:estimate, [200, 210, 220, 9000])
  node.hear(round_of(:range), [
    range_message(210, 220),
    range_message(200, 215),
    range_message(215, 230),
    :pass,
  ])
  node
}

test "the first three rounds give an estimate, a range and a tie-breaker" {
  node = prepared_node()
  expect node.message(round_of(:vote)) == :level(200)
  expect node.message(round_of(:range)) == range_message(210, 220)
  expect node.message(round_of(:suggest)) == :level(215)
  expect node.message(Round { step: :suggest, leader: 1 }) is none
}

test "a node endorses only what a quorum voted for" {
  var node = prepared_node()
  node.hear_levels(:vote, [200, 210, 210, 210])
  expect node.message(round_of(:endorse)) == :level(210)
  node.hear_levels(:vote, [200, 200, 210, 210])
  expect node.message(round_of(:endorse)) == :pass
}

test "one endorsement is ignored, two are followed, and three lock the level" {
  var node = prepared_node()
  node.hear_levels(:endorse, [none, none, none, 900])
  expect (node.level, node.backing) == (200, Backing.unbacked)
  node.hear_levels(:endorse, [none, 212, 212, 900])
  expect (node.level, node.backing) == (212, Backing.endorsed)
  expect node.message(round_of(:suggest)) == :level(212)
  node.hear_levels(:endorse, [212, 212, 212, 900])
  expect (node.level, node.backing) == (212, Backing.locked)
  node.hear_levels(:endorse, [none, none, none, none])
  expect (node.level, node.backing) == (212, Backing.unbacked)
}

test "a suggestion is supported only if it's the node's own level or in its range" {
  var node = prepared_node()
  for (level, is_supported) in [(200, true), (209, false), (210, true), (220, true), (221, false)] {
    node.hear(round_of(:suggest), [:level(level), none, none, none])
    expect node.message(round_of(:support)) == if is_supported { :level(level) } else { :pass }
  }
}

test "only the leader's suggestion counts" {
  var node = prepared_node()
  node.hear(Round { step: :suggest, leader: 1 }, [none, :pass, :level(215), :level(215)])
  expect node.message(round_of(:support)) == :pass
}

test "two supporters move a node, unless it's locked" {
  var node = prepared_node()
  node.hear_levels(:support, [none, none, none, 900])
  expect node.figure() == 200
  node.hear_levels(:support, [none, 225, 225, none])
  expect node.figure() == 225
  node.hear_levels(:endorse, [212, 212, 212, none])
  node.hear_levels(:support, [none, 225, 225, none])
  expect node.figure() == 212
}

test "a node that misses deadlines is one fault, and a second such node is too many" {
  var node = prepared_node()
  node.hear(round_of(:vote), [:level(200), :level(200), :level(200), none])
  node.hear(round_of(:endorse), [:level(200), :level(200), :level(200), none])
  expect node.missed_deadline == [false, false, false, true]
  expect node.figure() == 200

  node.hear(Round { step: :suggest, leader: 1 }, [none, none, none, none])
  expect node.missed_deadline == [false, true, false, true]
  expect node.figure() is none
  expect node.message(round_of(:support)) is none
}

test "a node gives up if nonsense leaves it too little to go on" {
  var node = Node.new(0, 4, 200)
  node.hear_levels(each(Step.forecast, Step.estimate, Step.range), [none, none, none, none])
  expect node.figure() is none
}
