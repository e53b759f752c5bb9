// The rules that each node follows. In every round, a node sends `message` to all the nodes, itself
// included, and at the deadline it's given what has arrived, by `hear`. It knows nothing else about
// the others, and has no clock or network of its own.
import ./duties { does_duty, levels_heard, notes_misses, ranges_heard }
import ./levels { Level, Range, common_level, median, repeated, trimmed_range }
import ./schedule { Round, quorum, tolerated_faults }

// A node with nothing to endorse or support says `pass`, since silence would count as a fault.
pub type Message = level(Level) | range(Range) | pass

// How many nodes endorsed this node's level under the current leader.
pub type Backing =
  | unbacked
  | endorsed  // more than can be faulty, so at least one honest node did
  | locked    // a quorum, so every honest node now has this level

pub type Node {
  pub readonly id: Size,
  // The node's forecast, then its estimate of the median, and in the end the figure.
  pub readonly level: Level,
  // Levels that this node knows to be near the honest median.
  pub readonly range: Range,
  // A level that a quorum's ranges have, for when this node leads and nothing is endorsed.
  pub readonly tie_breaker: Level,
  pub readonly endorses: Level? = none,
  pub readonly backing: Backing = :unbacked,
  pub readonly supports: Level? = none,
  // For each node, whether this one has seen it miss a deadline.
  pub readonly missed_deadline: List<Bool>,
  // Set once the node has evidence that a third or more are faulty. It then says nothing more.
  pub readonly has_given_up: Bool = false,
}

pub fn Node.new(id: Size, node_count: Size, forecast: Level) -> Node {
  require id < node_count

  Node {
    id,
    level: forecast,
    range: Range { low: forecast, high: forecast },
    tie_breaker: forecast,
    missed_deadline: List.filled(node_count, false),
  }
}

pub fn Node.message(self, round: Round) -> Message? {
  if @has_given_up or not round.calls_on(@id) { return none }

  match round.step {
    :forecast | :estimate | :vote => :level(@level)
    :range => :range(@range)
    :endorse => level_or_pass(@endorses)
    :suggest => :level(@suggestion())
    :support => level_or_pass(@supports)
  }
}

fn level_or_pass(choice: Level?) -> Message {
  if choice is some(level) { :level(level) } else { :pass }
}

// If any honest node is locked, the leader has seen that level endorsed, and has to stay with it.
fn Node.suggestion(self) -> Level {
  if @backing == :unbacked { @tie_breaker } else { @level }
}

// The inbox has a place for each node, which is none if nothing came from it by the deadline.
pub fn Node.hear(edit self, round: Round, inbox: [Message?]) {
  require inbox.size == @missed_deadline.size, round.leader < inbox.size
  claim never panics
  claim terminates
  claim @id == old @id and @missed_deadline.size == inbox.size
  claim if not old @has_given_up {
    notes_misses(old @missed_deadline, round, inbox, @missed_deadline)
  }

  claim if old @has_given_up
      or @missed_deadline.count(missed => missed) > tolerated_faults(inbox.size) {
    @has_given_up
  } else {
    does_duty(old self, round, inbox, self)
  }

  if @has_given_up { return }
  @count_missed_deadlines(round, inbox)
  if @has_given_up { return }

  match round.step {
    :forecast => @hear_forecasts(inbox)
    :estimate => @hear_estimates(inbox)
    :range => @hear_ranges(inbox)
    :vote => @hear_votes(inbox)
    :endorse => @hear_endorsements(inbox)
    :suggest => @hear_suggestion(inbox[round.leader])
    :support => @hear_support(inbox)
  }
}

// What the node publishes after the last round.
pub fn Node.figure(self) -> Level? {
  if @has_given_up { none } else { @level }
}

fn Node.count_missed_deadlines(edit self, round: Round, inbox: [Message?]) {
  for sender, message in inbox {
    if message is none and round.calls_on(sender) { @missed_deadline[sender] = true }
  }

  if @missed_deadline.count(missed => missed) > tolerated_faults(inbox.size) { @give_up() }
}

fn Node.give_up(edit self) { @has_given_up = true }

// Each lie can move the median by only half a place among the honest forecasts.
fn Node.hear_forecasts(edit self, inbox: [Message?]) {
  if median(levels_in(inbox)) is some(estimate) { @level = estimate } else { @give_up() }
}

// What's left after trimming lies between two honest estimates.
fn Node.hear_estimates(edit self, inbox: [Message?]) {
  trimmed = trimmed_range(levels_in(inbox), tolerated_faults(inbox.size))
  if trimmed is some(range) { @range = range } else { @give_up() }
}

// A quorum has enough honest nodes in it to carry a suggestion by their support alone.
fn Node.hear_ranges(edit self, inbox: [Message?]) {
  common = common_level(ranges_in(inbox), quorum(inbox.size))
  if common is some(level) { @tie_breaker = level } else { @give_up() }
}

// Any two quorums share an honest node, so honest nodes never endorse different levels.
fn Node.hear_votes(edit self, inbox: [Message?]) {
  @endorses = repeated(levels_in(inbox), quorum(inbox.size))
}

fn Node.hear_endorsements(edit self, inbox: [Message?]) {
  endorsements = levels_in(inbox)
  if repeated(endorsements, tolerated_faults(inbox.size) + 1) is some(endorsed) {
    endorser_count = endorsements.count(level => level == endorsed)
    @level = endorsed
    @backing = if endorser_count >= quorum(inbox.size) { :locked } else { :endorsed }
  } else {
    @backing = :unbacked
  }
}

fn Node.hear_suggestion(edit self, from_leader: Message?) {
  @supports = if from_leader is some(:level(level)) and @can_justify(level) { level } else { none }
}

// The leader is never taken at its word.
fn Node.can_justify(self, suggestion: Level) -> Bool {
  suggestion == @level or @range.has(suggestion)
}

// With more supporters than can be faulty, some honest node has justified the level.
fn Node.hear_support(edit self, inbox: [Message?]) {
  if @backing == :locked { return }
  if repeated(levels_in(inbox), tolerated_faults(inbox.size) + 1) is some(level) { @level = level }
}

// Here and in `ranges_in`, a message of the wrong kind for its round is ignored.
fn levels_in(inbox: [Message?]) -> List<Level> {
  claim result == levels_heard(inbox)

  var found = List<Level>()
  for message in inbox {
    if message is some(:level(level)) { found.push(level) }
  }

  found
}

fn ranges_in(inbox: [Message?]) -> List<Range> {
  claim result == ranges_heard(inbox)

  var found = List<Range>()
  for message in inbox {
    if message is some(:range(range)) { found.push(range) }
  }

  found
}
