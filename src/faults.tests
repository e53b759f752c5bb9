import ./schedule { Round, Step }

// Returns what the first of four nodes sends to each of them.
fn packets(conduct: Conduct, step: Step, seed: Int = 1) -> List<Packet?> {
  nodes = List.filled_by(4, id => Node(id, 4, 200 + 10 * id))
  round = Round { step, leader: 0 }
  var adversary = Adversary([conduct], Range { low: 210, high: 230 }, seed)
  List.filled_by(4, receiver => adversary.send(Slot { round, sender: 0, receiver }, nodes))
}

fn levels_sent(conduct: Conduct, step: Step, seed: Int = 1) -> List<Level> {
  packets(conduct, step, seed).filter_map(packet => {
    if packet?.message is some(:level(level)) { level } else { none }
  })
}

fn ranges_sent(conduct: Conduct, seed: Int = 1) -> List<Range> {
  packets(conduct, :range, seed).filter_map(packet => {
    if packet?.message is some(:range(range)) { range } else { none }
  })
}

test "each conduct sends what its name says" {
  expect levels_sent(:honest, :forecast) == [200, 200, 200, 200]
  expect levels_sent(:exaggerate, :forecast) == [730, 730, 730, 730]
  expect levels_sent(:downplay, :support) == [-290, -290, -290, -290]
  expect levels_sent(:two_faced, :suggest) == [730, -290, 730, -290]
  expect levels_sent(:divisive, :forecast) == [730, -290, 730, -290]
  expect levels_sent(:divisive, :suggest) == [200, 210, 220, 230]
  expect packets(:divisive, :vote).all(packet => packet?.message == :pass)
  expect packets(:silent, :forecast).all(packet => packet is none)
  expect packets(:exaggerate, :range)[1]?.message == :range(Range { low: 730, high: 730 })
}

test "a wild report is sent in every round" {
  step = each(Step.all)
  (conduct, levels) = each(
    (Conduct.exaggerate, [730, 730, 730, 730]),
    (Conduct.downplay, [-290, -290, -290, -290]),
    (Conduct.two_faced, [730, -290, 730, -290]),
  )
  if step == :range {
    expect ranges_sent(conduct) == levels.map(level => Range { low: level, high: level })
  } else {
    expect levels_sent(conduct, step) == levels
  }
}

test "a divisive node tells each listener its own level and range, and backs none" {
  own: List<Level> = [200, 210, 220, 230]
  for step in [Step.estimate, Step.suggest, Step.support] {
    expect levels_sent(:divisive, step) == own
  }

  expect ranges_sent(:divisive) == own.map(level => Range { low: level, high: level })
  expect packets(:divisive, :endorse).all(packet => packet?.message == :pass)
}

test "each node keeps its own conduct, wherever it sits among the others" {
  conducts: List<Conduct> = [:exaggerate, :silent, :downplay, :late]
  nodes = List.filled_by(4, id => Node(id, 4, 200 + 10 * id))
  round = Round { step: :forecast, leader: 0 }
  receiver = each(0..4)
  var adversary = Adversary(conducts, Range { low: 210, high: 220 }, 1)
  sent =
    List.filled_by(4, sender => adversary.send(Slot { round, sender, receiver }, nodes)?.message)
  expect sent == [:level(720), none, :level(-290), :level(230)]
}

test "an erratic node copies any node's level" {
  sent = List.filled_by(20, seed => levels_sent(:erratic, :vote, seed)).flat_map(levels => levels)
  expect Set.of(sent) == Set.of([200, 210, 220, 230])
}

test "an erratic node copies any node's range" {
  sent = List.filled_by(20, seed => ranges_sent(:erratic, seed)).flat_map(ranges => ranges)
  expect Set.of(sent.map(range => (range.low, range.high)))
    == Set.of([(200, 200), (210, 210), (220, 220), (230, 230)])
}

test "about half of a late node's messages miss the deadline" {
  sent = List.filled_by(250, seed => packets(:late, :vote, seed)).flat_map(some_sent => some_sent)
  expect 450 <= sent.count(packet => packet is some(late) and late.delay > 100ms) <= 550
}

test "a late node tells the truth, and is only sometimes in time" {
  expect levels_sent(:late, :forecast) == [200, 200, 200, 200]
  delays = List.filled_by(20, seed => packets(:late, :forecast, seed)[1]?.delay else panic("lost"))
  expect delays.any(delay => delay <= deadline) and delays.any(delay => delay > deadline)
}

test "exaggeration doesn't overflow" {
  widest = Range { low: Int.min_value(), high: Int.max_value() }
  expect Adversary([], widest, 1).wild == widest
}
