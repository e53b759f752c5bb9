// The text that `bulletin` prints.
import ./bulletin { Bulletin, Outlook, Status }
import ./reading { Reading }

pub fn of_bulletin(bulletin: Bulletin) -> Text {
  sections = bulletin.outlooks.map(outlook => section(outlook, bulletin.nodes))
  "{sections.join("")}Missed deadlines: {repairs(bulletin)}\n"
}

fn section(outlook: Outlook, nodes: [Text]) -> Text {
  var text = "{outlook.name} ({outlook.warning_level} cm): {status_words(outlook.status())}\n"
  for reading in outlook.readings {
    text += "  +{reading.hour.ahead}h {finding(reading, nodes)}\n"
  }

  text + "  peak {peak_words(outlook)}\n\n"
}

fn status_words(status: Status) -> Text {
  match status {
    :warning(ahead) => "WARNING from +{ahead}h"
    :watch(ahead) => "WATCH from +{ahead}h"
    :unknown => "UNKNOWN"
    :clear => "CLEAR"
  }
}

fn finding(reading: Reading, nodes: [Text]) -> Text {
  if reading.figure is some(figure) {
    return "{figure.level} cm ({figure.guaranteed.low} to {figure.guaranteed.high})"
  }

  var text = "none, faulty:"
  for id, entry in reading.hour.entries {
    if not entry.is_honest() { text += " {nodes[id]}" }
  }

  text
}

fn peak_words(outlook: Outlook) -> Text {
  peak = outlook.peak() else return "unknown"
  "{if outlook.is_complete() { "" } else { "at least " }}{peak.level} cm at +{peak.ahead}h"
}

fn repairs(bulletin: Bulletin) -> Text {
  var counts = List<Text>()
  for id, name in bulletin.nodes {
    hours = bulletin.missed_hours(id)
    if hours > 0 { counts.push("{name} {hours}") }
  }

  if counts.is_empty() { "none" } else { counts.join(", ") }
}
