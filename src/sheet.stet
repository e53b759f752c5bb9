// The file that a bulletin is made from: each node's forecast, for each station and hour.
import ./levels { Level }
import ./simulation { Forecaster }

// A node's or a station's name. It can't hold a note, which might end in a number. And it's printed
// as it is, so it can't hold a control character, which a terminal might obey.
pub type Name = Text where not it.has('#') and not it.chars.any(char => is_control(char))

fn is_control(char: Char) -> Bool { Int(char) is 0..=0x1f | 0x7f..=0x9f }

pub data Hour { ahead: Int, entries: List<Forecaster> }

pub data Station { name: Name, warning_level: Level, hours: List<Hour> }

// Every hour has an entry for each node, in the same order.
pub data Sheet { nodes: List<Name>, stations: List<Station> }
  where every station in stations { station.has_entries_for(nodes.size) }

pub fn Station.has_entries_for(self, node_count: Int) -> Bool {
  @hours.all(hour => hour.entries.size == node_count)
}

pub table Problem  | message: LogLine {
  cut_short        | "the last line has no newline, so the file may be cut short"
  stray_cr         | "a CR may only come just before a newline"
  no_nodes         | "expected `nodes` and one or more names"
  nodes_again      | "the nodes have been named already"
  repeated_node    | "two nodes have the same name"
  no_station       | "expected `station`, a name and a warning level in whole centimeters"
  repeated_station | "an earlier station has the same name"
  not_utf8         | "a name isn't UTF-8"
  hash_in_name     | "a name can't have a `#`, and a comment needs a line of its own"
  control_in_name  | "a name can't have a control character"
  no_hours         | "the station has no hours"
  bad_hour         | "expected the hours ahead, as a whole number from 0 up"
  hour_not_rising  | "the hours ahead must rise within a station"
  wrong_count      | "expected one entry for each node"
  bad_entry        | "an entry must be whole centimeters, as in 210 or 210:late, or else -"
}

pub data BadLine { number: Int, problem: Problem }

// Words stay as bytes until they're read, so that bad UTF-8 can't hide an earlier bad line.
type Line { number: Int, first: [u8], rest: List<[u8]> }

fn Line.error(self, problem: Problem) -> BadLine { BadLine { number: @number, problem } }

// Fails with the first bad line.
pub fn parse(contents: [u8]) -> Sheet {
  claim never panics

  // So a file that's cut in the middle of a line is always refused.
  claim if succeeds { contents.last() == '\n' }

  // So no line can hide in another that only seems to have ended.
  claim if succeeds {
    every at, byte in contents {
      if byte == '\r' { contents.get(at + 1) == '\n' }
    }
  }

  bad_ending = first_bad_ending(contents) else return parse_lines(contents)

  // An earlier line may be bad too. On the same line, the ending explains whatever else is wrong.
  _ = parse_lines(contents) catch BadLine(bad) {
    if bad.number < bad_ending.number { fail bad }
  }

  fail bad_ending
}

fn first_bad_ending(contents: [u8]) -> BadLine? {
  var number = 1
  for at, byte in contents {
    if byte == '\n' { number += 1 }

    // A CR that ends the file is more likely a CRLF that was cut short.
    if byte == '\r' and contents.get(at + 1) is some(next) and next != '\n' {
      return BadLine { number, problem: :stray_cr }
    }
  }

  if contents.is_empty() or contents.last() == '\n' { return none }
  BadLine { number, problem: :cut_short }
}

fn parse_lines(contents: [u8]) -> Sheet {
  (lines, end) = lines_of(contents)
  heading = lines.first() else fail BadLine { number: end, problem: :no_nodes }
  nodes = parse_nodes(heading)
  if lines.size == 1 { fail BadLine { number: end, problem: :no_station } }

  var stations = List<Station>(), names = Set<Text>(), rest = lines[1..]
  while rest.first() is some(line) {
    (name, warning_level) = parse_station(line)
    if not names.add(name) { fail line.error(:repeated_station) }

    below = rest[1..]
    next = below.find_where(each => each.first == "station") else below.size

    // A stray `nodes` line is bad too, but it's no hour, and the station's line comes before it.
    if below[..next].all(each => each.first == "nodes") { fail line.error(:no_hours) }
    stations.push(Station { name, warning_level, hours: parse_hours(below[..next], nodes.size) })
    rest = below[next..]
  }

  Sheet { nodes, stations }
}

// Returns the lines that aren't blank or comments, and the number that comes after the last line.
fn lines_of(contents: [u8]) -> (List<Line>, Int) {
  var all = (contents.strip_prefix("\u{feff}") else contents).split('\n').list()
  if all.last() is some(last) and last.is_empty() { _ = all.pop() }

  var lines = List<Line>()
  for index, text in all {
    words = (text.strip_suffix("\r") else text)
      .split_where(byte => byte is ' ' | '\t')
      .filter(word => not word.is_empty())
    if words.first() is some(first) and not first.starts_with("#") {
      lines.push(Line { number: index + 1, first, rest: copy words[1..] })
    }
  }

  (lines, all.size + 1)
}

fn parse_nodes(line: Line) -> List<Name> {
  if line.first != "nodes" or line.rest.is_empty() { fail line.error(:no_nodes) }

  var names = Set<Name>()
  for word in line.rest {
    if not names.add(parse_name(word, line)) { fail line.error(:repeated_node) }
  }

  names.keys()
}

// Returns its name and its warning level.
fn parse_station(line: Line) -> (Name, Level) {
  if line.first == "nodes" { fail line.error(:nodes_again) }
  if line.first != "station" or line.rest.size < 2 { fail line.error(:no_station) }

  last = line.rest.size - 1
  warning_level = line.rest[last].to_int() else fail line.error(:no_station)
  (parse_name(line.rest[..last].join(" "), line), warning_level)
}

fn parse_name(bytes: [u8], line: Line) -> Name {
  name = bytes.utf8() else fail line.error(:not_utf8)
  if name.has('#') { fail line.error(:hash_in_name) }
  if name.chars.any(char => is_control(char)) { fail line.error(:control_in_name) }
  name
}

fn parse_hours(lines: [Line], node_count: Int) -> List<Hour> {
  claim if succeeds {
    every hour in result { hour.entries.size == node_count }
  }

  var hours = List<Hour>()
  for line in lines {
    if line.first == "nodes" { fail line.error(:nodes_again) }

    ahead = line.first.to_int() else fail line.error(:bad_hour)
    if ahead < 0 { fail line.error(:bad_hour) }
    if hours.last() is some(last) and ahead <= last.ahead { fail line.error(:hour_not_rising) }
    if line.rest.size != node_count { fail line.error(:wrong_count) }

    entries = line.rest.map(word => parse_entry(word) else fail line.error(:bad_entry))
    hours.push(Hour { ahead, entries })
  }

  hours
}

fn parse_entry(word: [u8]) -> Forecaster? {
  if word == "-" { return Forecaster { forecast: 0, conduct: :silent } }
  Forecaster.read(try word.utf8())
}
