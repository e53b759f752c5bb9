// Checks the text of a bulletin against a model that reads the report of one run for each hour, and
// a brief against a search of that text. Neither uses any of the bulletin's own helpers.
import ./bulletin { from_sheet }
import ./forecaster { Forecaster }
import ./generators { NodeCount, Row, Stations, file_of }
import ./report
import ./sheet { parse }
import ./simulation { Scenario }

// Returns the numbers before "cm" on the line that has this label.
fn levels_on(label: Str, run: Str) -> List<Int> {
  line = run.lines().first_where(line => line.starts_with(label)) else panic("no {label} line")
  line.cut_text("cm").0.words().filter_map(word => word.to_int())
}

// Adds this station's missed deadlines to `missed`.
fn plain_section(
  warning_level: Int,
  hours: [List<Forecaster>],
  seed: Int,
  edit missed: [Int],
) -> Text {
  var lines = "", figures = List<(Int, Int)>(), warnings = List<Int>(), watches = List<Int>()
  var gaps = List<Int>()
  for at, forecasters in hours {
    ahead = 3 * at
    ids = List.filled_by(forecasters.size, id => id)
    faulty = ids.filter(id => forecasters[id].conduct != :honest)
    if 3 * faulty.size >= ids.size {
      lines += "  +{ahead}h none, faulty: {faulty.map(id => "n{id}").join(" ")}\n"
      gaps.push(ahead)
      for id in ids {
        if forecasters[id].conduct is :silent | :late { missed[id] += 1 }
      }

      continue
    }

    scenario = Scenario { forecasters, seed }
    run = report.of_run(scenario, scenario.run())
    figure = levels_on("Figure", run)[0]
    ends = levels_on("Guaranteed", run)
    top = ends[ends.size - 1]
    lines += "  +{ahead}h {figure} cm ({ends[0]} to {top})\n"
    figures.push((figure, ahead))
    if figure >= warning_level { warnings.push(ahead) }
    if top >= warning_level { watches.push(ahead) }
    for id in ids {
      if run.lines()[3 + id].contains("missed a deadline") { missed[id] += 1 }
    }
  }

  has_gap = figures.size < hours.size
  var status = if has_gap { "UNKNOWN" } else { "CLEAR" }
  if watches.min() is some(ahead) { status = "WATCH from +{ahead}h" }
  if warnings.min() is some(ahead) { status = "WARNING from +{ahead}h" }
  if (warnings.min() else watches.min()) is some(start)
      and (gaps + watches).min() is some(doubt)
      and doubt < start {
    status += ", possibly from +{doubt}h"
  }

  var peak = "unknown"
  if figures.sorted_by(((figure, ahead)) => (-figure, ahead)).first() is some((figure, ahead)) {
    peak = "{if has_gap { "at least " } else { "" }}{figure} cm at +{ahead}h"
  }

  "({warning_level} cm): {status}\n{lines}  peak {peak}\n\n"
}

test "a bulletin says what one run for each hour would" (
  node_count: NodeCount,
  stations: Stations,
  seed: Int,
) {
  var expected = "", missed = List.filled(node_count, 0)
  for place, (warning_level, rows) in stations {
    hours = rows.map(row => row.entries(node_count))
    expected += "Pier {place} {plain_section(warning_level, hours, seed, edit missed)}"
  }

  counts = List
    .filled_by(node_count, id => "n{id} {missed[id]}")
    .filter(count => not count.ends_with(" 0"))
  expected += "Missed deadlines: {if counts.is_empty() { "none" } else { counts.join(", ") }}\n"

  bulletin = from_sheet(parse(file_of(node_count, stations)), seed)
  expect of_bulletin(bulletin) == expected
  expect bulletin.is_complete() == not expected.contains("faulty")
}

test "every hour before those that a heading names has a figure, and no honest flood" (
  node_count: NodeCount,
  drawn: Stations,
  seed: Int,
) {
  // A drawn station that floods seldom begins calm, so they're also tried with a calm first hour.
  calm = Row { forecasts: [-3; 7], faults: [] }
  var stations = drawn
  if each(false, true) {
    for edit station in stations { station.1[0] = calm }
  }

  bulletin = from_sheet(parse(file_of(node_count, stations)), seed)
  for heading in (of_bulletin(bulletin) + of_brief(bulletin)).lines() {
    named = heading.split_text("from +").filter_map(part => part.cut('h').0.to_int())
    earliest = named.min() else continue
    place = heading.words().list()[1].to_int() else panic("{heading} names no pier")
    (warning_level, rows) = stations[place]
    for row in rows[..earliest / 3] {
      honest = row.entries(node_count).filter(entry => entry.conduct == :honest)
      expect 3 * (node_count - honest.size) < node_count

      // This is the higher of two middle forecasts, so the lower one is below the level too.
      expect honest.map(entry => entry.forecast).sorted()[honest.size / 2] < warning_level
    }
  }
}

test "levels and hours may be at the ends of Int" {
  (low, high) = (Int.min_value(), Int.max_value())
  text = "nodes a b\nstation X {high}\n0 {low} {low}\n{high} {low} {high}\n"
  expect of_bulletin(from_sheet(parse(text), 1)) == """
    X ({high} cm): WATCH from +{high}h
      +0h {low} cm ({low} to {low})
      +{high}h {low} cm ({low} to {high})
      peak {low} cm at +0h

    Missed deadlines: none

    """
}

// Makes a brief as the duty officer would, by searching the full bulletin's text.
fn brief_by_hand(full: Str) -> Text {
  lines = full.lines()
  headings = lines.filter(line => line.starts_with("Pier"))
  peaks = lines.filter(line => line.starts_with("  peak"))
  hours = List.filled_by(4, at => "+{3 * at}h")
  statuses = hours.map(hour => "WARNING from {hour}") + hours.map(hour => "WATCH from {hour}")

  var text = ""
  for status in statuses + ["UNKNOWN"] {
    for place, heading in headings {
      if heading.contains(": {status}") { text += "{heading}, {peaks[place].trim()}\n" }
    }
  }

  text += match headings.count(heading => heading.ends_with("CLEAR")) {
    0 => ""
    1 => "CLEAR: 1 station\n"
    count => "CLEAR: {count} stations\n"
  }

  "{text}{lines[lines.size - 1]}\n"
}

test "a brief says what a search of the full bulletin would" (
  node_count: NodeCount,
  stations: Stations,
  seed: Int,
) {
  bulletin = from_sheet(parse(file_of(node_count, stations)), seed)
  expect of_brief(bulletin) == brief_by_hand(of_bulletin(bulletin))
}
