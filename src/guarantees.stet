// What the storm surge unit can rely on. These hold for every Network, so for any number of nodes,
// any forecasts, and anything that the faulty nodes send or hold back.
import ./agreement/exchange { is_honest }
import ./agreement/progress { ends_in_agreement }
import ./levels { Level }
import ./network { Network, is_near_median, is_tolerable }

pub proof fn all_publish_one_figure(group: Network, a: Int, b: Int) {
  require is_tolerable(group.members),
    group.is_finished(),
    is_honest(group.members, a),
    is_honest(group.members, b)
  claim group.nodes[a].figure() is some(figure) and group.nodes[b].figure() == figure

  ends_in_agreement(group.members, group.next_round, group.nodes)
}

pub proof fn figure_is_near_median(group: Network, id: Int) {
  require is_tolerable(group.members), group.is_finished(), is_honest(group.members, id)
  claim group.nodes[id].figure() is some(figure) and is_near_median(group.members, figure)
}

pub proof fn figure_is_in_honest_range(group: Network, id: Int) {
  require is_tolerable(group.members), group.is_finished(), is_honest(group.members, id)
  claim group.nodes[id].figure() is some(figure)
    and group.members.any(member => not member.is_faulty and member.forecast <= figure)
    and group.members.any(member => not member.is_faulty and member.forecast >= figure)

  // Honest members outnumber faulty ones, so "near" leaves an honest forecast on each side.
  figure_is_near_median(group, id)
}

pub proof fn shared_forecast_wins(group: Network, id: Int, forecast: Level) {
  require is_tolerable(group.members), group.is_finished(), is_honest(group.members, id)
  require every member in group.members { member.is_faulty or member.forecast == forecast }
  claim group.nodes[id].figure() == forecast

  // The honest range has only that one level in it.
  figure_is_in_honest_range(group, id)
}

pub proof fn honest_node_is_never_blamed(group: Network, witness: Int, id: Int) {
  require is_tolerable(group.members),
    is_honest(group.members, witness),
    is_honest(group.members, id)
  claim not group.nodes[witness].missed_deadline[id]
}
