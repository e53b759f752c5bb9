import ./levels { Range }
import ./schedule { Step }

fn honest(forecast: Level) -> Member { Member { forecast, is_faulty: false } }

fn faulty(forecast: Level) -> Member { Member { forecast, is_faulty: true } }

fn run(members: [Member]) -> List<Node> {
  var group = Network(members)
  while not group.is_finished() { group.play_round() }
  group.nodes
}

// The faulty members follow the rules, but each of their messages takes this long.
type Slow { delay: Duration }

Slow is Faulty {
  fn send(self, slot: Slot, nodes: [Node]) -> Packet? {
    Packet { message: try nodes[slot.sender].message(slot.round), delay: @delay }
  }
}

fn run_with_delay(members: [Member], delay: Duration) -> List<Node> {
  with Faulty = Slow { delay } { run(members) }
}

test "with no faults, everyone publishes the median" (first: Level, others: List<Level>) {
  forecasts = [first] + others
  nodes = run_with_delay(forecasts.map(forecast => honest(forecast)), 0ms)
  expect nodes.all(node => node.figure() == forecasts.sorted()[others.size / 2])
}

test "a message at the deadline counts, and a later one is a fault" {
  members = [honest(200), honest(210), honest(220), faulty(100)]
  for node in run_with_delay(members, 100ms) {
    expect node.figure() == 200
    expect node.missed_deadline == [false, false, false, false]
  }

  for node in run_with_delay(members, 100ms + 1us) {
    expect node.figure() == 210
    expect node.missed_deadline == [false, false, false, true]
  }
}

// The faulty members follow the rules, and only the messages in these slots are late.
type LateIn { slots: List<Slot> }

LateIn is Faulty {
  fn send(self, slot: Slot, nodes: [Node]) -> Packet? {
    delay = if @slots.has(slot) { 101ms } else { 0ms }
    Packet { message: nodes[slot.sender].message(slot.round) else :pass, delay }
  }
}

// The last of four nodes is late once, for the first.
fn run_late_once(step: Step) -> List<Node> {
  late = Slot { round: Round { step, leader: 0 }, sender: 3, receiver: 0 }
  with Faulty = LateIn { slots: [late] } {
    run([honest(200), honest(210), honest(220), faulty(100)])
  }
}

test "one late message is held against its sender to the end, by the node that waited for it" {
  nodes = run_late_once(each(Step.all.filter(step => step != :suggest)))
  expect nodes[0].missed_deadline == [false, false, false, true]
  expect nodes[1..].all(node => not node.missed_deadline.has(true))
}

test "a node that isn't leading has no deadline for a suggestion" {
  expect run_late_once(:suggest).all(node => not node.missed_deadline.has(true))
}

test "a late forecast goes unused, and its sender's next message is still heard" {
  var group = Network([honest(200), honest(210), honest(220), faulty(100)])
  slots = List.filled_by(2, receiver => Slot { round: first_round, sender: 3, receiver })
  with Faulty = LateIn { slots } {
    group.play_round()
    expect group.nodes.map(node => node.level) == [210, 210, 200, 200]

    // Without the last node's estimate, trimming would leave just 210.
    group.play_round()
    expect group.nodes[0].range == Range { low: 200, high: 210 }
  }
}

test "nobody publishes once a third have missed a deadline" {
  nodes = run_with_delay([honest(200), honest(210), faulty(220)], 1s)
  expect nodes.all(node => node.figure() is none)
}

test "silence doesn't add a round" with Faulty = Slow { delay: 1h } {
  var rounds = 0
  members = [faulty(1), honest(2), honest(3), honest(4)]
  var group = Network(members)
  while not group.is_finished() {
    group.play_round()
    rounds += 1
  }

  expect rounds == round_count(4)
}

// Levels are few, so that lies often match each other and the honest forecasts.
type Small = Int where 0 <= it <= 6
type Forgery = level(Small) | range(Small, Small) | pass | silence | echo
type GroupSize = Int where 4 <= it <= 10

// `echo` tells the receiver what it's saying itself, which is the best way to keep nodes apart.
fn forged(forgery: Forgery, round: Round, receiver: Node) -> Message? {
  match forgery {
    :level(level) => :level(level)
    :range(low, high) => :range(Range { low, high })
    :pass => :pass
    :silence => none
    :echo => receiver.message(round)
  }
}

type Scripted { script: [Forgery; 31], turn: Size = 0 }

Scripted is Faulty {
  fn send(edit self, slot: Slot, nodes: [Node]) -> Packet? {
    @turn += 1
    message = try forged(@script[@turn % @script.size], slot.round, nodes[slot.receiver])
    Packet { message, delay: 0ms }
  }
}

test "the rules hold against any script of lies" (
  size: GroupSize,
  forecasts: [Small; 10],
  traitors: [Small; 3],
  script: [Forgery; 31],
) {
  members = List.filled_by(size, id => Member {
    forecast: forecasts[id],
    is_faulty: traitors[..(size - 1) / 3].any(traitor => traitor == id),
  })

  nodes = with Faulty = Scripted { script } { run(members) }

  sorted = members.filter(member => not member.is_faulty).map(member => member.forecast).sorted()
  honest_nodes = nodes.filter(node => not members[node.id].is_faulty)
  figure = honest_nodes[0].figure() else panic("nothing was published")
  expect honest_nodes.all(node => node.figure() == figure)
  expect sorted[0] <= figure <= sorted[sorted.size - 1]

  middle = (sorted.size - 1) / 2
  places = (size - sorted.size + 1) / 2
  expect sorted[middle - places] <= figure <= sorted[middle + places]
}
