fn rounds(node_count: Size) -> List<Round> {
  var all = List<Round>(), round = first_round
  while round.is_scheduled(node_count) {
    all.push(round)
    round = round.next()
  }

  all
}

test "exactly a third is too many faults" {
  node_counts: List<Size> = [1, 2, 3, 4, 6, 7, 9, 10]
  expect node_counts.map(count => Int(tolerated_faults(count))) == [0, 0, 0, 1, 1, 2, 2, 3]
  expect node_counts.map(count => Int(quorum(count))) == [1, 2, 3, 3, 5, 5, 7, 7]
}

test "four nodes have two leaders" {
  expect rounds(4).map(round => "{round.step.name}{round.leader}").join(" ")
    == "forecast0 estimate0 range0 vote0 endorse0 suggest0 support0 "
      + "vote1 endorse1 suggest1 support1"
}

test "the number of rounds is fixed by the number of nodes" {
  node_count = each(1..=20)
  expect rounds(node_count).size == round_count(node_count)
}

test "only the leader owes a suggestion" {
  expect Round { step: :suggest, leader: 1 }.calls_on(1)
  expect not Round { step: :suggest, leader: 1 }.calls_on(0)
  expect Round { step: :support, leader: 1 }.calls_on(0)
}
