const one_hour = Sheet {
  nodes: ["a", "b"],
  stations: [
    Station {
      name: "Pier 7",
      warning_level: -20,
      hours: [
        Hour {
          ahead: 6,
          entries: [
            Forecaster { forecast: 0, conduct: :silent },
            Forecaster { forecast: -35, conduct: :two_faced },
          ],
        },
      ],
    },
  ],
}

test "spacing, line endings and comments make no difference" {
  text = each(
    "nodes a b\nstation Pier 7 -20\n6 - -35:two-faced\n",
    "nodes a b\nstation Pier 7 -20\n6 0:silent -35:two-faced\n",
    "nodes a b\r\n\r\nstation Pier 7 -20\r\n6 - -35:two-faced\r\n",
    " nodes\ta  b \n \t\n\tstation Pier \t 7 -20\t\n  6 -\t-35:two-faced \n\n",
    "#nodes c\nnodes a b\n# station X 1\nstation Pier 7 -20\n\t# 0 1 2\n6 - -35:two-faced\n#\n",
    "\u{feff}nodes a b\nstation Pier 7 -020\n+06 - -35:two-faced\n",
  )
  expect parse(text) == one_hour
}

test "a name may be a keyword or a number, and only spaces and tabs end it" {
  sheet = parse("nodes nodes 2 A a b\u{a0}c\nstation station  Ærø 1 2\n0 1 2 3 4 5\n")
  expect sheet.nodes == ["nodes", "2", "A", "a", "b\u{a0}c"]
  expect sheet.stations.map(station => (station.name[..], station.warning_level))
    == [("station Ærø 1", 2)]
}

test "the error has the first bad line, counting every line" {
  (text, number, problem) = each(
    ("", 1, Problem.no_nodes),
    ("# nothing\n\n", 3, Problem.no_nodes),
    ("\nnodes\nstation X 1\n0\n", 2, Problem.no_nodes),
    ("station X 1\nnodes a\n0 1\n", 1, Problem.no_nodes),
    ("nodes a b a\nstation X 1\n0 1 2 3\n", 1, Problem.repeated_node),
    ("nodes a #2\nstation X 1\n0 1 2\n", 1, Problem.hash_in_name),
    ("nodes b\u{c}c\nstation X 1\n0 1\n", 1, Problem.control_in_name),
    ("nodes a\nnodes b\nstation X 1\n0 1\n", 2, Problem.nodes_again),
    ("nodes a\nstation X 1\nnodes a\n0 1\n", 3, Problem.nodes_again),
    ("nodes a\nstation X 1\n0 1\nnodes a\n", 4, Problem.nodes_again),
    ("nodes a\n", 2, Problem.no_station),
    ("nodes a\n# nothing\n", 3, Problem.no_station),
    ("nodes a b\n0 1 2\nstation X 1\n0 1 2\n", 2, Problem.no_station),
    ("nodes a\nstation\n0 1\n", 2, Problem.no_station),
    ("nodes a\nstation 300\n0 1\n", 2, Problem.no_station),
    ("nodes a\nstation X Y\n0 1\n", 2, Problem.no_station),
    ("nodes a\nstation X 2.5\n0 1\n", 2, Problem.no_station),
    ("nodes a\nstation X Y 1\n0 1\nstation X\t Y 2\nx\n", 4, Problem.repeated_station),
    ("nodes a\nstation X 1\n# nothing\n", 2, Problem.no_hours),
    ("nodes a\nstation X 1\nstation\n", 2, Problem.no_hours),
    ("nodes a\nstation X 1\nnodes a\nstation Y 1\n0 1\n", 2, Problem.no_hours),
    ("nodes a\nstation X 1\n-1 1\n", 3, Problem.bad_hour),
    ("nodes a\nstation X 1\n1.5 1\n", 3, Problem.bad_hour),
    ("nodes a\nstation X 1\n9223372036854775808 1\n", 3, Problem.bad_hour),
    ("nodes a\nstation X 1\n0 1\nStation Y 1\n", 4, Problem.bad_hour),
    ("nodes a\nstation X 1\n6 1\n6 1\n", 4, Problem.hour_not_rising),
    ("nodes a\r\nstation X 1\r\n0 1\r\n6 1\r\n\r\n5 1\r\n", 6, Problem.hour_not_rising),
    ("nodes a\nstation X 1\n0\n", 3, Problem.wrong_count),
    ("nodes a\nstation X 1\n0 1 # high\n", 3, Problem.wrong_count),
    ("nodes a\nstation X 1\n0 1:sly\n", 3, Problem.bad_entry),
    ("nodes a\nstation X 1\n0 -:late\n", 3, Problem.bad_entry),
    ("nodes a\nstation X 1\n0 1\r \n", 3, Problem.stray_cr),
    ("nodes a\rstation X 1\r0 1\r", 1, Problem.stray_cr),
    ("nodes a\nstation X 1\n0 1\n#\r6 1\nx\n7 1", 4, Problem.stray_cr),
    ("nodes a\nstation X 1\n0 x\n#\r6 1\n", 3, Problem.bad_entry),
    ("nodes a\nstation X 1\n#\r6 1\n", 2, Problem.no_hours),
    ("# nothing", 1, Problem.cut_short),
    ("nodes a", 1, Problem.cut_short),
    ("nodes a\nstation X 1\n0", 3, Problem.cut_short),
    ("nodes a\r\nstation X 1\r\n0 1\r", 3, Problem.cut_short),
    ("nodes a\nstation X 1\n0 1\nstation Y 1", 4, Problem.cut_short),
    ("nodes a\nstation X 1\n0 x\n6 1", 3, Problem.bad_entry),
    ("nodes a\nstation X 1\n# nothing", 2, Problem.no_hours),
  )
  expect parse(text) fails BadLine(bad) and bad == BadLine { number, problem }
}

test "the earliest line's error wins, and on one line, a stray CR and then a missing newline" {
  (text, number, problem) = each(
    ("nodes a b\nstation Dover 300\n0 100 x\n# next\r6 400 400\n12 400 40", 3, Problem.bad_entry),
    ("nodes a b\r\nstation Dover 300\r\n0 100 100\r\n6 400 x\r", 4, Problem.cut_short),
    ("nodes a\nstation X 1\n0 1\r\r", 3, Problem.stray_cr),
    ("nodes a\nstation X 1\n0 1\nnodes\rb\n", 4, Problem.stray_cr),
    ("nodes a\n#\rx\n", 2, Problem.stray_cr),
    ("\u{feff}", 1, Problem.cut_short),
    ("\u{feff}\n", 2, Problem.no_nodes),
  )
  expect parse(text) fails BadLine(bad) and bad == BadLine { number, problem }
}

test "a station has hours if an hour line comes before the next station, even a bad one" {
  (below, number, problem) = each(
    ("nodes c d\nstation Deal 300\n0 100 100\n", 2, Problem.no_hours),
    ("\r", 2, Problem.no_hours),
    ("station\r", 2, Problem.no_hours),
    ("station Deal\r300\n", 2, Problem.no_hours),
    ("station\rDeal 300\n", 3, Problem.stray_cr),
    ("#\rx\n0 100 100\n", 3, Problem.stray_cr),
    ("nodes c d\nx", 3, Problem.nodes_again),
  )
  expect parse("nodes a b\nstation Dover 300\n{below}") fails BadLine(bad)
    and bad == BadLine { number, problem }
}

// Puts a byte that's never in UTF-8 in place of each question mark.
fn with_bad_bytes(text: Str) -> List<u8> {
  text.bytes.map(byte => if byte == '?' { 0xff } else { byte })
}

test "bad UTF-8 spoils only its own line, and not a comment" {
  expect parse(with_bad_bytes("#?\nnodes a b\nstation Pier 7 -20\n6 - -35:two-faced\n")) == one_hour

  (text, number, problem) = each(
    ("nodes a?\nstation X 1\n0 1\n", 1, Problem.not_utf8),
    ("nodes a\nstation X? 1\n0 1\n", 2, Problem.not_utf8),
    ("nodes a\nstation X 1\n0 1?\n", 3, Problem.bad_entry),
    ("nodes a\nstation X 1\nstation Y? 1\n0 1\n", 2, Problem.no_hours),
  )
  expect parse(with_bad_bytes(text)) fails BadLine(bad) and bad == BadLine { number, problem }
}

type Rows = List<[Forecaster; 3]> where 1 <= it.size <= 4
type Tables = List<(Level, Rows)> where 1 <= it.size <= 4

// Returns a good file, and the sheet that it stands for.
fn file_of(tables: Tables) -> (Text, Sheet) {
  var text = "nodes a b c\n", stations = List<Station>()
  for place, (warning_level, rows) in tables {
    text += "station Pier {place} {warning_level}\n"
    var hours = List<Hour>()
    for ahead, entries in rows {
      text += "{ahead} {entries[0]} {entries[1]} {entries[2]}\n"
      hours.push(Hour { ahead, entries: copy entries[..] })
    }

    stations.push(Station { name: "Pier {place}", warning_level, hours })
  }

  (text, Sheet { nodes: ["a", "b", "c"], stations })
}

test "a sheet reads back from its text" (tables: Tables) {
  (text, sheet) = file_of(tables)
  expect parse(text) == sheet
}

test "a note is never read as data: it's skipped on its own line, and refused after any other" (
  tables: Tables,
  numbers: List<Level>,
) {
  (text, sheet) = file_of(tables)
  note = "{each("#", " #", "\t# was")}{numbers.map(number => " {number}").join("")}"
  for end in text.bytes.find_all_bytes("\n") {
    (before, after) = (text[..end], text[end..])
    expect parse("{before}\n{note}{after}") == sheet
    expect parse("{before}{note}{after}") fails BadLine(bad) and bad.number == before.lines().size
  }
}

test "a file that's cut in the middle of a line is refused at that line" (tables: Tables) {
  text = "{file_of(tables).0} \t\n# the end\n".replace("\n", each("\n", "\r\n"))
  for size in 1..text.size {
    kept = text[..size]
    if kept.ends_with("\n") { continue }
    expect parse(kept) fails BadLine(bad) and bad.number == kept.count("\n") + 1
  }
}

test "a CR anywhere but just before a newline makes its line bad" (tables: Tables) {
  text = "# first\n{file_of(tables).0} \t\n# last\n"
  for at in 0..=text.size {
    (before, after) = (text[..at], text[at..])
    if after.starts_with("\n") {
      expect parse("{before}\r{after}") == parse(text)
      expect parse("{before}\r\r{after}") fails BadLine(bad)
        and bad.number == before.count("\n") + 1
    } else {
      expect parse("{before}\r{after}") fails BadLine(bad) and bad.number == before.count("\n") + 1
    }
  }
}

test "a name may have any character but # or a control, and a comment any but CR" (drawn: Char) {
  (before, after) = (each("", "b"), each("", "c"))
  for char in List.filled_by(256, code => Char(u8(code))) + [drawn] {
    if char is '\n' | '\r' { continue }
    expect parse("#{char}x\nnodes a\nstation X 1\n0 1\n") succeeds
    if char is ' ' | '\t' { continue }

    name = "{before}{char}{after}"
    as_node = "nodes {name}\nstation X 1\n0 1\n"
    as_station = "nodes a\nstation X {name} 1\n0 1\n"
    if char != '#' and (' ' < char <= '~' or char >= '\u{a0}') {
      expect parse(as_node).nodes == [name]
      expect parse(as_station).stations[0].name == "X {name}"
    } else {
      expect parse(as_node) fails BadLine { number: 1, .. }
      expect parse(as_station) fails BadLine { number: 2, .. }
    }
  }
}
