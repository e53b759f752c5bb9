// The timetable that all nodes share. It depends only on how many nodes there are.

// The most faulty nodes that are still fewer than a third.
pub fn tolerated_faults(node_count: Size) -> Size {
  claim if node_count > 0 { 3 * result < node_count <= 3 * (result + 1) }

  max(node_count - 1, 0) / 3
}

// The most nodes that one can count on hearing from.
pub fn quorum(node_count: Size) -> Size { node_count - tolerated_faults(node_count) }

// The first three steps happen once, and the last four once for each leader.
pub type Step = forecast | estimate | range | vote | endorse | suggest | support

// Nodes are numbered from 0, and lead in that order.
pub data Round { step: Step, leader: Size }

pub const first_round = Round { step: :forecast, leader: 0 }

// How many rounds come before this one.
pub spec fn Round.position(self) -> Int { 4 * @leader + Int(@step) }

pub fn Round.next(self) -> Round {
  match @step {
    :forecast => Round { ..self, step: :estimate }
    :estimate => Round { ..self, step: :range }
    :range => Round { ..self, step: :vote }
    :vote => Round { ..self, step: :endorse }
    :endorse => Round { ..self, step: :suggest }
    :suggest => Round { ..self, step: :support }
    :support => Round { step: :vote, leader: @leader + 1 }
  }
}

// There's one more leader than there may be faults, so that at least one is honest.
pub fn Round.is_scheduled(self, node_count: Size) -> Bool {
  @leader <= tolerated_faults(node_count)
}

// Says whether this node owes everyone a message before the round's deadline.
pub fn Round.calls_on(self, sender: Int) -> Bool { @step != :suggest or sender == @leader }

pub fn round_count(node_count: Size) -> Int { 3 + 4 * (tolerated_faults(node_count) + 1) }
