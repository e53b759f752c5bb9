// A table of what each honest node made of each round.
import unicode
import ./levels { Level }
import ./node { Node }
import ./schedule { Round, Step }

pub type Timeline { rows: List<List<Text>> }

pub fn Timeline.new() -> Timeline { Timeline { rows: [] } }

pub fn Timeline.record(edit self, round: Round, honest_nodes: [Node]) {
  if @rows.is_empty() {
    titles: List<Text> = ["round", "leader", "they send", "each then has"]
    @rows.push(titles + honest_nodes.map(node => "node {node.id + 1}"))
  }

  has_leader = round.step is not :forecast | :estimate | :range
  leader = if has_leader { "{round.leader + 1}" } else { "" }
  (sent, learned) = captions(round.step)
  labels: List<Text> = ["{@rows.size}", leader, sent, learned]
  @rows.push(labels + honest_nodes.map(node => cell(round.step, node)))
}

pub fn Timeline.text(self) -> Text { unicode.format_table(@rows, [:right, :right]) }

table captions(step: Step) -> (Str, Str) {
  :forecast => ("forecasts", "an estimate")
  :estimate => ("estimates", "a range")
  :range    => ("ranges", "a tie-breaker")
  :vote     => ("votes", "a level to endorse")
  :endorse  => ("endorsements", "a level")
  :suggest  => ("a suggestion", "a level to support")
  :support  => ("support", "a level")
}

fn cell(step: Step, node: Node) -> Text {
  if node.has_given_up { return "gave up" }

  match step {
    :forecast | :support => "{node.level}"
    :estimate => "{node.range.low}..{node.range.high}"
    :range => "{node.tie_breaker}"
    :vote => level_or_dash(node.endorses)
    :endorse => if node.backing == :locked { "{node.level} locked" } else { "{node.level}" }
    :suggest => level_or_dash(node.supports)
  }
}

fn level_or_dash(choice: Level?) -> Text {
  if choice is some(level) { "{level}" } else { "-" }
}
