// The ways that the simulator has a node misbehave.
import random
import ./forecaster { Conduct }
import ./levels { Level, Range }
import ./network { Faulty, Packet, Slot, deadline }
import ./node { Message, Node }

// How far a wild report lies beyond every honest forecast, in centimeters.
const wild_margin = 500

// Speaks for all the faulty nodes, so that those with the same conduct collude.
pub type Adversary { conducts: List<Conduct>, wild: Range, rng: random.Rng }

// There's a conduct for each node.
pub fn Adversary.new(take conducts: List<Conduct>, honest_range: Range, seed: Int) -> Adversary {
  // At the ends of Int, the wildest level that can be sent will do.
  wild = Range {
    low: honest_range.low.saturating_sub(wild_margin),
    high: honest_range.high.saturating_add(wild_margin),
  }

  Adversary { conducts, wild, rng: random.new(seed) }
}

pub Adversary is Faulty {
  fn send(edit self, slot: Slot, nodes: [Node]) -> Packet? {
    conduct = @conducts[slot.sender]
    message = try match conduct {
      :honest | :late => nodes[slot.sender].message(slot.round)
      :exaggerate => some(report_of(@wild.high, slot))
      :downplay => some(report_of(@wild.low, slot))
      :two_faced => some(@two_faced_report(slot))
      :divisive => some(@divisive_report(slot, nodes[slot.receiver]))
      :erratic => some(@erratic_report(slot, nodes))
      :silent => none
    }

    delay_ms = if conduct == :late { @rng.between(1, 2 * deadline.ms()) } else { 0 }
    Packet { message, delay: Duration.from_ms(delay_ms) }
  }
}

// Puts a level in the kind of message that the round calls for.
fn report_of(level: Level, slot: Slot) -> Message {
  if slot.round.step == :range { :range(Range { low: level, high: level }) } else { :level(level) }
}

fn Adversary.two_faced_report(self, slot: Slot) -> Message {
  report_of(if slot.receiver % 2 == 0 { @wild.high } else { @wild.low }, slot)
}

// Wild levels are easy to trim. This one keeps the honest nodes apart by flattering each of them.
fn Adversary.divisive_report(self, slot: Slot, listener: Node) -> Message {
  match slot.round.step {
    :forecast => @two_faced_report(slot)
    :range => :range(listener.range)
    :vote | :endorse => :pass  // A vote could complete a quorum, which would unite them.
    :estimate | :suggest | :support => :level(listener.level)
  }
}

fn Adversary.erratic_report(edit self, slot: Slot, nodes: [Node]) -> Message {
  copied = nodes[@rng.below(nodes.size)]
  if slot.round.step == :range { :range(copied.range) } else { :level(copied.level) }
}
