// A simulated network that takes a group of nodes through the schedule. It links every node to
// every other, and a node always knows who sent a message.
import ./agreement/exchange { Exchange, has_listened, is_delivered, suspects_are_faulty, tolerated }
import ./agreement/progress { is_on_track, stays_on_track }
import ./deadlines { came_in_time, is_blamed, is_heard_as, is_missed, keeps_suspects, was_asked }
import ./levels { Level }
import ./node { Message, Node }
import ./schedule { Round, first_round, round_count }

// How long after the start of a round a message may arrive.
pub const deadline = 100ms

// Being late is a fault, so a member that isn't faulty follows the rules and is always in time.
pub data Member { forecast: Level, is_faulty: Bool }

pub spec fn fault_count(members: [Member]) -> Int { members.count(member => member.is_faulty) }

pub spec fn is_tolerable(members: [Member]) -> Bool { 3 * fault_count(members) < members.size }

// With h honest members and f faulty ones, at least (h - f) / 2 honest forecasts are at or below
// the level, and at least as many are at or above it.
pub spec fn is_near_median(members: [Member], level: Level) -> Bool {
  is_not_too_low(members, level) and is_not_too_high(members, level)
}

pub spec fn is_not_too_low(members: [Member], level: Level) -> Bool {
  2 * members.count(member => not member.is_faulty and member.forecast <= level)
    >= honest_lead(members)
}

pub spec fn is_not_too_high(members: [Member], level: Level) -> Bool {
  2 * members.count(member => not member.is_faulty and member.forecast >= level)
    >= honest_lead(members)
}

spec fn honest_lead(members: [Member]) -> Int { members.size - 2 * fault_count(members) }

pub data Packet { message: Message, delay: Duration }

// One direction of one link, in one round.
pub data Slot { round: Round, sender: Size, receiver: Size }

// Decides what a faulty member sends in a slot, if anything. It sees the whole state of every node,
// so it knows what the honest ones are sending before it has to choose. It's a port so that the
// proofs cover every provider, and not just the faults that this program simulates.
pub port Faulty {
  send(slot: Slot, nodes: [Node]) -> Packet?
}

// Faulty members have a Node too, which says what they would send if they followed the rules.
pub type Network {
  pub readonly members: List<Member>,
  pub readonly nodes: List<Node>,
  pub readonly next_round: Round,
}
  claim @nodes.size == @members.size > 0
  claim every id, node in @nodes { node.id == id and node.missed_deadline.size == @members.size }
  claim @next_round.leader <= tolerated(@members)
    or (@next_round.step == :vote and @next_round.leader == tolerated(@members) + 1)
  claim if @next_round.step is :forecast | :estimate | :range { @next_round.leader == 0 }
  claim if is_tolerable(@members) { is_on_track(@members, @next_round, @nodes) }

pub fn Network.new(members: [Member]) -> Network {
  require members.size > 0
  claim result.members == members and result.next_round.position() == 0

  nodes = List.filled_by(members.size, id => Node(id, members.size, members[id].forecast))
  Network { members, nodes, next_round: first_round }
}

pub fn Network.is_finished(self) -> Bool {
  claim result == (@next_round.position() == round_count(@members.size))

  not @next_round.is_scheduled(@members.size)
}

pub fn Network.play_round(edit self) {
  require not @is_finished()
  claim @members == old @members and @next_round == (old @next_round).next()
  claim @next_round.position() == (old @next_round).position() + 1

  // A late message is never used: a node changes only by hearing what came in time in this round.
  claim before Node.hear(listener, round, inbox) {
    round == old @next_round
      and (old @nodes).get(listener.id) == listener
      and came_in_time(old self, listener.id, inbox)
  }

  claim every id, node in @nodes {
    any Node.hear(listener, _, _) returned _ { listener == node and listener.id == id }
  }

  // Its sender is counted as faulty, and so is one that sent nothing.
  claim every Faulty.send(slot, _) returned sent {
    if is_missed(sent) { is_blamed(slot, old @nodes, @nodes) }
  }

  // No later round clears the sender.
  claim every id, node in old @nodes { keeps_suspects(node, @nodes[id]) }

  round = @next_round
  messages = @nodes.map(node => node.message(round))
  var after = List<Node>()
  spec var inboxes = List<List<Message?>>()
  for receiver, node in @nodes {
    invariant after.size == inboxes.size == receiver
    invariant every Faulty.send(slot, _) returned sent {
      slot.receiver < receiver and (if is_missed(sent) { is_blamed(slot, @nodes, after) })
    }

    invariant every id in 0..receiver {
      if is_tolerable(@members) and not @members[id].is_faulty {
        has_listened(@members, round, @nodes, id, inboxes[id], after[id])
      }
    }

    inbox = @inbox_for(receiver, messages)
    var listener = node
    listener.hear(round, inbox)
    proof if is_tolerable(@members) and not @members[receiver].is_faulty {
      suspects_are_faulty(@members, round, @nodes, inbox, node, listener)
    }

    spec inboxes += [inbox]
    after.push(listener)
  }

  proof if is_tolerable(@members) {
    stays_on_track(
      Exchange { members: @members, round, before: @nodes, inboxes, after },
      round.next(),
    )
  }

  @nodes = after
  @next_round = round.next()
}

// `messages` has what each node would send in this round if it followed the rules.
fn Network.inbox_for(self, receiver: Size, messages: [Message?]) -> List<Message?> {
  require messages.size == @members.size
  proved require every id, node in @nodes { messages[id] == node.message(@next_round) }
  claim came_in_time(self, receiver, result)
  claim every Faulty.send(slot, _) returned _ { slot.receiver == receiver }

  var inbox = copy messages
  for sender, member in @members {
    invariant every Faulty.send(slot, _) returned sent {
      slot.receiver == receiver
        and slot.round == @next_round
        and slot.sender < sender
        and is_heard_as(sent, inbox[slot.sender])
    }

    if member.is_faulty {
      inbox[sender] = in_time(Faulty.send(Slot { round: @next_round, sender, receiver }, @nodes))
    }
  }

  inbox
}

// A late message is dropped, and never turns up in a later round.
fn in_time(sent: Packet?) -> Message? {
  claim (result is none) == (sent is none or (sent is some(late) and late.delay > deadline))

  packet = try sent
  if packet.delay <= deadline { packet.message } else { none }
}
