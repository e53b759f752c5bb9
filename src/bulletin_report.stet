// The text that `bulletin` prints.
import ./brief { brief_for }
import ./bulletin { Bulletin, Outlook, Status }
import ./reading { Reading }

pub fn of_bulletin(bulletin: Bulletin) -> Text {
  sections = bulletin.outlooks.map(outlook => section(outlook, bulletin.nodes))
  sections.join("") + repairs_line(bulletin)
}

pub fn of_brief(bulletin: Bulletin) -> Text {
  brief = brief_for(bulletin)
  var text = ""
  for place in brief.listed {
    outlook = bulletin.outlooks[place]
    text += "{heading(outlook)}, peak {peak_words(outlook)}\n"
  }

  if brief.clear_count > 0 {
    noun = if brief.clear_count == 1 { "station" } else { "stations" }
    text += "CLEAR: {brief.clear_count} {noun}\n"
  }

  text + repairs_line(bulletin)
}

fn section(outlook: Outlook, nodes: [Text]) -> Text {
  var text = "{heading(outlook)}\n"
  for reading in outlook.readings {
    text += "  +{reading.hour.ahead}h {finding(reading, nodes)}\n"
  }

  text + "  peak {peak_words(outlook)}\n\n"
}

fn heading(outlook: Outlook) -> Text {
  doubt = if outlook.possible_start() is some(ahead) { ", possibly from +{ahead}h" } else { "" }
  "{outlook.name} ({outlook.warning_level} cm): {status_words(outlook.status())}{doubt}"
}

fn status_words(status: Status) -> Text {
  match status {
    :warning(ahead) => "WARNING from +{ahead}h"
    :watch(ahead) => "WATCH from +{ahead}h"
    :unknown => "UNKNOWN"
    :clear => "CLEAR"
  }
}

fn finding(reading: Reading, nodes: [Text]) -> Text {
  if reading.figure is some(figure) {
    return "{figure.level} cm ({figure.guaranteed.low} to {figure.guaranteed.high})"
  }

  var text = "none, faulty:"
  for id, entry in reading.hour.entries {
    if not entry.is_honest() { text += " {nodes[id]}" }
  }

  text
}

fn peak_words(outlook: Outlook) -> Text {
  peak = outlook.peak() else return "unknown"
  "{if outlook.is_complete() { "" } else { "at least " }}{peak.level} cm at +{peak.ahead}h"
}

fn repairs_line(bulletin: Bulletin) -> Text {
  var counts = List<Text>()
  for id, name in bulletin.nodes {
    hours = bulletin.missed_hours(id)
    if hours > 0 { counts.push("{name} {hours}") }
  }

  "Missed deadlines: {if counts.is_empty() { "none" } else { counts.join(", ") }}\n"
}
