// One round as the whole group goes through it, and what an honest node can hear in it.
import ../duties { does_duty, levels_heard, notes_misses, ranges_heard }
import ../levels { Level, Range }
import ../network { Member, fault_count, is_tolerable }
import ../node { Message, Node }
import ../schedule { Round }
import ./counting { honest_count }

// Every honest node is still taking part, and suspects only faulty ones.
pub spec fn are_intact(members: [Member], nodes: [Node]) -> Bool {
  members.size == nodes.size and every id, member in members {
    member.is_faulty
      or (nodes[id].id == id
        and not nodes[id].has_given_up
        and suspects_only_faulty(members, nodes[id]))
  }
}

pub spec fn suspects_only_faulty(members: [Member], node: Node) -> Bool {
  node.missed_deadline.size == members.size and every id, member in members {
    if node.missed_deadline[id] { member.is_faulty }
  }
}

// The inbox has what each honest node sent. Its other places may hold anything.
pub spec fn is_delivered(
  members: [Member],
  round: Round,
  nodes: [Node],
  inbox: [Message?],
) -> Bool {
  members.size == nodes.size == inbox.size
    and every id, member in members { member.is_faulty or inbox[id] == nodes[id].message(round) }
}

// `before`, `inboxes` and `after` have an item for each member.
pub data Exchange {
  members: List<Member>,
  round: Round,
  before: List<Node>,
  inboxes: List<List<Message?>>,
  after: List<Node>,
}

pub spec fn tolerated(members: [Member]) -> Int { (members.size - 1) / 3 }

pub spec fn is_honest(members: [Member], id: Int) -> Bool {
  0 <= id < members.size and not members[id].is_faulty
}

// This is all that the proof assumes of a round. It says nothing about what faulty nodes do.
pub spec fn Exchange.is_lawful(self) -> Bool {
  is_tolerable(@members)
    and @round.leader <= tolerated(@members)
    and are_intact(@members, @before)
    and @inboxes.size == @after.size == @members.size
    and every id, member in @members {
      member.is_faulty or has_listened(@members, @round, @before, id, @inboxes[id], @after[id])
    }
}

pub spec fn has_listened(
  members: [Member],
  round: Round,
  nodes: [Node],
  id: Int,
  inbox: [Message?],
  after: Node,
) -> Bool {
  require 0 <= id < nodes.size, round.leader < members.size

  is_delivered(members, round, nodes, inbox)
    and after.id == id
    and suspects_only_faulty(members, after)
    and does_duty(nodes[id], round, inbox, after)
}

// Honest nodes are never late, so an honest node never sees too many missed deadlines.
pub proof fn suspects_are_faulty(
  members: [Member],
  round: Round,
  nodes: [Node],
  inbox: [Message?],
  before: Node,
  after: Node,
) {
  require are_intact(members, nodes), is_delivered(members, round, nodes, inbox)
  require suspects_only_faulty(members, before)
  require notes_misses(before.missed_deadline, round, inbox, after.missed_deadline)
  claim suspects_only_faulty(members, after)
  claim after.missed_deadline.count(missed => missed) <= fault_count(members)
}

pub spec fn says(message: Message?, test: fn(Level) -> Bool) -> Bool {
  message is some(:level(level)) and test(level)
}

pub spec fn says_range(message: Message?, test: fn(Range) -> Bool) -> Bool {
  message is some(:range(range)) and test(range)
}

// Suppose that the honest nodes who send a level that passes `test` are those that pass `sends`.
// Then a listener hears all of those, and no more than one other from each faulty node.
pub proof fn hears_levels(
  members: [Member],
  nodes: [Node],
  inbox: [Message?],
  test: fn(Level) -> Bool,
  sends: fn(Node) -> Bool,
) {
  require members.size == nodes.size == inbox.size
  require every id, member in members {
    member.is_faulty or says(inbox[id], test) == sends(nodes[id])
  }

  claim 0
    <= levels_heard(inbox).count(test) - honest_count(members, nodes, sends)
    <= fault_count(members)

  last = members.size - 1
  if last >= 0 {
    hears_levels(members[..last], nodes[..last], inbox[..last], test, sends)
  }
}

pub proof fn hears_ranges(
  members: [Member],
  nodes: [Node],
  inbox: [Message?],
  test: fn(Range) -> Bool,
  sends: fn(Node) -> Bool,
) {
  require members.size == nodes.size == inbox.size
  require every id, member in members {
    member.is_faulty or says_range(inbox[id], test) == sends(nodes[id])
  }

  claim 0
    <= ranges_heard(inbox).count(test) - honest_count(members, nodes, sends)
    <= fault_count(members)

  last = members.size - 1
  if last >= 0 {
    hears_ranges(members[..last], nodes[..last], inbox[..last], test, sends)
  }
}
