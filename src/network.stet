// A simulated network that takes a group of nodes through the schedule. It links every node to
// every other, and a node always knows who sent a message.
import ./levels { Level }
import ./node { Message, Node }
import ./schedule { Round, first_round }

// How long after the start of a round a message may arrive.
pub const deadline = 100ms

// Being late is a fault, so a member that isn't faulty follows the rules and is always in time.
pub data Member { forecast: Level, is_faulty: Bool }

pub spec fn fault_count(members: [Member]) -> Int { members.count(member => member.is_faulty) }

pub spec fn is_tolerable(members: [Member]) -> Bool { 3 * fault_count(members) < members.size }

// With h honest members and f faulty ones, at least (h - f) / 2 honest forecasts are at or below
// the level, and at least as many are at or above it.
pub spec fn is_near_median(members: [Member], level: Level) -> Bool {
  is_not_too_low(members, level) and is_not_too_high(members, level)
}

pub spec fn is_not_too_low(members: [Member], level: Level) -> Bool {
  2 * members.count(member => not member.is_faulty and member.forecast <= level)
    >= honest_lead(members)
}

pub spec fn is_not_too_high(members: [Member], level: Level) -> Bool {
  2 * members.count(member => not member.is_faulty and member.forecast >= level)
    >= honest_lead(members)
}

spec fn honest_lead(members: [Member]) -> Int { members.size - 2 * fault_count(members) }

pub data Packet { message: Message, delay: Duration }

// One direction of one link, in one round.
pub data Slot { round: Round, sender: Size, receiver: Size }

// Returns the nodes as they are after the last round, and shows them to `watch` after each round.
//
// `forge` decides what a faulty member sends in a slot, if anything. It sees the whole state of
// every node, so it knows what the honest ones are sending before it has to choose. Faulty members
// have a Node too, which says what they would send if they followed the rules.
pub fn run(
  members: [Member],
  forge: fn(Slot, [Node]) -> Packet?,
  watch: fn(Round, [Node]),
) -> List<Node> {
  require members.size > 0

  var nodes = List.filled_by(members.size, id => Node(id, members.size, members[id].forecast))
  var round = first_round
  while round.is_scheduled(members.size) {
    nodes = play_round(members, round, nodes, forge)
    watch(round, nodes)
    round = round.next()
  }

  nodes
}

fn play_round(
  members: [Member],
  round: Round,
  nodes: [Node],
  forge: fn(Slot, [Node]) -> Packet?,
) -> List<Node> {
  messages = nodes.map(node => node.message(round))
  var after = List<Node>()
  for receiver, node in nodes {
    var inbox = copy messages
    for sender, member in members {
      if member.is_faulty {
        inbox[sender] = in_time(forge(Slot { round, sender, receiver }, nodes))
      }
    }

    var listener = node
    listener.hear(round, inbox)
    after.push(listener)
  }

  after
}

// A late message is dropped, and never turns up in a later round.
fn in_time(sent: Packet?) -> Message? {
  packet = try sent
  if packet.delay <= deadline { packet.message } else { none }
}
