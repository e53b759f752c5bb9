// The file that a bulletin is made from: each node's forecast, for each station and hour.
import ./forecaster { Forecaster }
import ./levels { Level }

// A node's or a station's name. It can't hold a note, which might end in a number. And it's printed
// as it is, so it can't hold a control character, which a terminal might obey.
pub type Name = Text where not it.has('#') and not it.chars.any(char => is_control(char))

fn is_control(char: Char) -> Bool { Int(char) is 0..=0x1f | 0x7f..=0x9f }

pub data Hour { ahead: Int, entries: List<Forecaster> }

pub data Station { name: Name, warning_level: Level, hours: List<Hour> }

// Every hour has an entry for each node, in the same order.
pub data Sheet { nodes: List<Name>, stations: List<Station> }
  where every station in stations { station.has_entries_for(nodes.size) }

pub fn Station.has_entries_for(self, node_count: Int) -> Bool {
  @hours.all(hour => hour.entries.size == node_count)
}

pub table Problem  | message: LogLine {
  cut_short        | "the last line has no newline, so the file may be cut short"
  stray_cr         | "a CR may only come just before a newline"
  no_nodes         | "expected `nodes` and one or more names"
  nodes_again      | "the nodes have been named already"
  repeated_node    | "two nodes have the same name"
  no_station       | "expected `station`, a name and a warning level in whole centimeters"
  repeated_station | "an earlier station has the same name"
  not_utf8         | "a name isn't UTF-8"
  hash_in_name     | "a name can't have a `#`, and a comment needs a line of its own"
  control_in_name  | "a name can't have a control character"
  no_hours         | "the station has no hours"
  bad_hour         | "expected the hours ahead, as a whole number from 0 up"
  hour_not_rising  | "the hours ahead must rise within a station"
  wrong_count      | "expected one entry for each node"
  bad_entry        | "an entry must be whole centimeters, as in 210 or 210:late, or else -"
}

pub data BadLine { number: Int, problem: Problem }

// A line's first word decides its kind. A comment counts as blank.
type Kind = blank | nodes | station | hour

// The text stays as bytes until it's read, so that bad UTF-8 can't hide an earlier bad line.
type Line { number: Int, text: [u8], bad_ending: Problem? }

// The lines that are still to be read. The next one begins at `start`, and has this number.
type Lines { contents: [u8], start: Size = 0, number: Int = 1 }
  claim @start <= @contents.size and @number <= @start + 1

// Fails with the first bad line. Each line is judged in full before the next, and its ending comes
// first, since a bad one explains whatever else is wrong with it.
pub fn parse(contents: [u8]) -> Sheet {
  claim never panics

  // So a file that's cut in the middle of a line is always refused.
  claim if succeeds { contents.last() == '\n' }

  // So no line can hide in another that only seems to have ended.
  claim if succeeds { has_no_stray_cr(contents) }

  var lines = Lines { contents }
  var nodes = List<Name>(), stations = List<Station>(), station_names = Set<Text>()
  while lines.next() is some(line) {
    // Every line so far has ended well.
    invariant lines.contents == contents and has_no_stray_cr(contents[..lines.start])
    invariant if lines.start == 0 { nodes.is_empty() } else { contents[lines.start - 1] == '\n' }

    // The nodes are named before any station, so every hour is checked against the same count.
    invariant if nodes.is_empty() { stations.is_empty() }

    if line.bad_ending is some(problem) { fail line.error(problem) }

    match line.kind() {
      :blank => {}
      _ if nodes.is_empty() => nodes = parse_nodes(line)
      :nodes => fail line.error(:nodes_again)
      :station => {
        station = parse_station(line)
        if not station_names.add(station.name) { fail line.error(:repeated_station) }
        if not has_hour_before_station(lines) { fail line.error(:no_hours) }
        stations.push(station)
      }
      :hour => {
        edit station = stations.last() else fail line.error(:no_station)
        station.hours.push(parse_hour(line, station.hours.last()?.ahead, nodes.size))
      }
    }
  }

  if nodes.is_empty() { fail BadLine { number: lines.number, problem: :no_nodes } }
  if stations.is_empty() { fail BadLine { number: lines.number, problem: :no_station } }
  Sheet { nodes, stations }
}

spec fn has_no_stray_cr(bytes: [u8]) -> Bool {
  every at, byte in bytes {
    if byte == '\r' { bytes.get(at + 1) == '\n' }
  }
}

fn Lines.next(edit self) -> Line? {
  if @start == @contents.size { return none }

  (whole, after) = @contents[@start..].cut('\n')
  has_newline = after is not none

  // A CR that ends the file isn't stray, since it's more likely a CRLF that was cut short.
  var text = whole.strip_suffix("\r") else whole
  bad_ending: Problem? = if text.has('\r') {
    :stray_cr
  } else if has_newline {
    none
  } else {
    :cut_short
  }

  // The file may begin with a byte order mark.
  if @start == 0 { text = text.strip_prefix("\u{feff}") else text }

  line = Line { number: @number, text, bad_ending }
  @start += whole.size + if has_newline { 1 } else { 0 }
  @number += 1
  line
}

const separators = ascii_set(" \t")

fn Line.kind(self) -> Kind {
  first = @text.trim_start_chars(separators).cut_in(separators).0
  if first.is_empty() or first.starts_with("#") { return :blank }
  if first == "nodes" { :nodes } else if first == "station" { :station } else { :hour }
}

fn Line.words(self) -> List<[u8]> {
  @text.split_in(separators).filter(word => not word.is_empty())
}

fn Line.error(self, problem: Problem) -> BadLine { BadLine { number: @number, problem } }

// A bad hour line counts, so that the error names that line and not its station's.
fn has_hour_before_station(take below: Lines) -> Bool {
  while below.next() is some(line) {
    kind = line.kind()
    if kind is :hour | :station { return kind == :hour }
  }

  false
}

fn parse_nodes(line: Line) -> List<Name> {
  words = line.words()
  if line.kind() != :nodes or words.size < 2 { fail line.error(:no_nodes) }

  var names = Set<Name>()
  for word in words[1..] {
    if not names.add(parse_name(word, line)) { fail line.error(:repeated_node) }
  }

  names.keys()
}

// The station has no hours yet.
fn parse_station(line: Line) -> Station {
  words = line.words()
  if words.size < 3 { fail line.error(:no_station) }

  last = words.size - 1
  warning_level = words[last].to_int() else fail line.error(:no_station)
  Station { name: parse_name(words[1..last].join(" "), line), warning_level, hours: [] }
}

fn parse_name(bytes: [u8], line: Line) -> Name {
  name = bytes.utf8() else fail line.error(:not_utf8)
  if name.has('#') { fail line.error(:hash_in_name) }
  if name.chars.any(char => is_control(char)) { fail line.error(:control_in_name) }
  name
}

fn parse_hour(line: Line, previous_ahead: Int?, node_count: Int) -> Hour {
  claim if succeeds { result.entries.size == node_count }

  words = line.words()
  ahead = words.first()?.to_int() else fail line.error(:bad_hour)
  if ahead < 0 { fail line.error(:bad_hour) }
  if previous_ahead is some(previous) and ahead <= previous { fail line.error(:hour_not_rising) }
  if words.size - 1 != node_count { fail line.error(:wrong_count) }

  entries = words[1..].map(word => parse_entry(word) else fail line.error(:bad_entry))
  Hour { ahead, entries }
}

fn parse_entry(word: [u8]) -> Forecaster? {
  if word == "-" { return Forecaster { forecast: 0, conduct: :silent } }
  Forecaster.read(try word.utf8())
}
