// What a deadline means. `Network.play_round` is proved to keep to this, however many are faulty.
import ./network { Faulty, Network, Packet, Slot, deadline }
import ./node { Message, Node }

pub spec fn is_missed(sent: Packet?) -> Bool {
  if sent is some(packet) { packet.delay > deadline } else { true }
}

pub spec fn is_heard_as(sent: Packet?, heard: Message?) -> Bool {
  if is_missed(sent) { heard is none } else { heard == sent?.message }
}

pub spec fn was_asked(sender: Int, receiver: Int) -> Bool {
  any Faulty.send(slot, _) returned _ { slot.sender == sender and slot.receiver == receiver }
}

// The inbox has every message that came for this receiver by the deadline of the group's next
// round, each in its sender's place, and nothing else.
pub spec fn came_in_time(group: Network, receiver: Int, inbox: [Message?]) -> Bool {
  inbox.size == group.members.size == group.nodes.size
    and every sender, member in group.members {
      member.is_faulty or inbox[sender] == group.nodes[sender].message(group.next_round)
    }
    and every sender, member in group.members {
      not member.is_faulty or was_asked(sender, receiver)
    }
    and every Faulty.send(slot, _) returned sent {
      if slot.receiver == receiver {
        slot.round == group.next_round
          and slot.sender < inbox.size
          and is_heard_as(sent, inbox[slot.sender])
      }
    }
}

// A node that has given up no longer listens, and only the leader owes a suggestion.
pub spec fn is_blamed(slot: Slot, before: [Node], after: [Node]) -> Bool {
  slot.receiver < min(before.size, after.size)
    and (before[slot.receiver].has_given_up
      or (slot.round.step == :suggest and slot.sender != slot.round.leader)
      or after[slot.receiver].missed_deadline.get(slot.sender) == true)
}

pub spec fn keeps_suspects(before: Node, after: Node) -> Bool {
  before.missed_deadline.size == after.missed_deadline.size
    and every sender, missed in before.missed_deadline {
      if missed { after.missed_deadline[sender] }
    }
}
