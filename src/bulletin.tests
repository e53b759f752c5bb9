import ./generators { NodeCount, Stations, file_of }
import ./sample_hours { at_level, hidden, high, lost, low }
import ./sheet { parse }

fn bulletin_of(stations: Str) -> Bulletin { from_sheet(parse("nodes a b c d\n{stations}"), 1) }

// The warning level is 200, and the rows are 6 hours apart.
fn outlook_of(rows: [Str]) -> Outlook {
  var text = "station Harwich 200\n"
  for place, row in rows { text += "{6 * place} {row}\n" }
  bulletin_of(text).outlooks[0]
}

test "a station's status is the first that fits, from the first hour that does" {
  expect outlook_of([low, at_level, high]).status() == :warning(6)
  expect outlook_of([lost, hidden, high]).status() == :warning(12)
  expect outlook_of([lost, low, hidden, hidden]).status() == :watch(12)
  expect outlook_of([low, lost]).status() == :unknown
  expect outlook_of([low, low]).status() == :clear
}

test "the possible start is the earliest hour in doubt, if that's before the warning or the watch" {
  expect outlook_of([low, hidden, lost, high]).possible_start() == 6
  expect outlook_of([low, lost, hidden, high]).possible_start() == 6
  expect outlook_of([lost, low, hidden]).possible_start() == 0
  expect outlook_of([low, high, lost, hidden]).possible_start() is none
  expect outlook_of([low, hidden, lost]).possible_start() is none
  expect outlook_of([lost, low]).possible_start() is none
  expect outlook_of([low, low]).possible_start() is none
}

test "the peak is the highest figure, at its earliest hour" {
  expect outlook_of([low, high, at_level, high]).peak() == Peak { level: 250, ahead: 6 }
  expect outlook_of([lost, hidden, low]).peak() == Peak { level: 160, ahead: 12 }
  expect outlook_of([lost, "-9 -9 -9 -9"]).peak() == Peak { level: -9, ahead: 6 }
  expect outlook_of([lost, lost]).peak() is none
}

test "missed deadlines count the hours with a figure and without, at every station" {
  bulletin = bulletin_of("""
    station Wick 300
    0 - 1 2 3
    1 - - 2 3
    2 1 2 0:two-faced 3
    station Leith 300
    0 1:late 1 2 3
    1 1 2 3 -

    """)
  expect List.filled_by(4, id => bulletin.missed_hours(id)) == [3, 1, 0, 1]
  expect not bulletin.is_complete() and bulletin.outlooks[1].is_complete()
}

test "a node is counted for every hour that it's down, and none in which it's never late" (
  node_count: NodeCount,
  stations: Stations,
  seed: Int,
) {
  bulletin = from_sheet(parse(file_of(node_count, stations)), seed)
  hours = stations.flat_map(((_, rows)) => rows.map(row => row.entries(node_count)))
  for id in 0..node_count {
    silent = hours.count(entries => entries[id].conduct == :silent)
    late = hours.count(entries => entries[id].conduct == :late)
    expect silent <= bulletin.missed_hours(id) <= silent + late
  }
}
