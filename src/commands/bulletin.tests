// What `bulletin` prints for a good file.
import server/scenarios { CommandResult }
import ./tool { bulletin_from, evening_issue, with_tool }

test "a bulletin has each hour's figure, the warning, the peak and what to repair" with scenarios {
  contents = """
    nodes north south east west
    station Hoek van Holland 300
    0 210 220 215 0:exaggerate
    6 305 330 310 -
    12 280 290 - 285:late

    """
  expected = """
    Hoek van Holland (300 cm): WARNING from +6h
      +0h 215 cm (210 to 220)
      +6h 310 cm (305 to 330)
      +12h none, faulty: east west
      peak at least 310 cm at +6h

    Missed deadlines: east 1, west 2

    """
  with_tool(() => {
    expect bulletin_from(contents) == CommandResult { exit_code: 1, stdout: expected }
  })
}

test "a station is on watch if liars could be hiding a flood" with scenarios {
  contents = """
    nodes a b c d
    station Harwich 200
    0 0:downplay 90 100 110
    3 0:downplay 100 200 300
    6 0:downplay 100 150 250
    station Cromer 200
    0 0:exaggerate 150 160 199
    3 160 160 160 160
    station Lowestoft 200
    0 150 160 200 210
    3 200 200 200 200
    6 240 250 260 270

    """
  expected = """
    Harwich (200 cm): WATCH from +3h
      +0h 90 cm (90 to 110)
      +3h 100 cm (100 to 300)
      +6h 100 cm (100 to 250)
      peak 100 cm at +3h

    Cromer (200 cm): CLEAR
      +0h 160 cm (150 to 199)
      +3h 160 cm (160 to 160)
      peak 160 cm at +0h

    Lowestoft (200 cm): WARNING from +3h, possibly from +0h
      +0h 160 cm (160 to 200)
      +3h 200 cm (200 to 200)
      +6h 250 cm (250 to 260)
      peak 250 cm at +6h

    Missed deadlines: none

    """
  with_tool(() => {
    expect bulletin_from(contents) == CommandResult { stdout: expected }
  })
}

test "a warning says if an earlier hour is in doubt" with scenarios {
  contents = """
    nodes a b c d
    station Dover 300
    0 0:downplay 100 310 320
    6 400 400 400 400
    station Deal 300
    0 0:downplay 100 200 299
    3 0:exaggerate 0:two-faced 100 100
    6 0:downplay 100 200 300
    9 300 300 300 300
    station Rye 300
    0 100 100 100 100
    3 310 310 310 310
    6 0:downplay 100 310 320

    """
  expected = """
    Dover (300 cm): WARNING from +6h, possibly from +0h
      +0h 100 cm (100 to 320)
      +6h 400 cm (400 to 400)
      peak 400 cm at +6h

    Deal (300 cm): WARNING from +9h, possibly from +3h
      +0h 100 cm (100 to 299)
      +3h none, faulty: a b
      +6h 100 cm (100 to 300)
      +9h 300 cm (300 to 300)
      peak at least 300 cm at +9h

    Rye (300 cm): WARNING from +3h
      +0h 100 cm (100 to 100)
      +3h 310 cm (310 to 310)
      +6h 100 cm (100 to 320)
      peak 310 cm at +3h

    Missed deadlines: none

    """
  with_tool(() => {
    expect bulletin_from(contents) == CommandResult { exit_code: 1, stdout: expected }
  })
}

test "an hour with a third or more faulty has no figure, and blames the silent and late"
    with scenarios {
  contents = """
    nodes a b c d
    station Whitby 300
    0 100 100 100 100
    6 400 400 400:late 400:late
    station Leith 300
    0 - - - -
    station Wick 300
    0 - 0:two-faced 250 260
    6 - 250 260 300
    12 250 260 270 -
    18 - 200 210 220

    """
  expected = """
    Whitby (300 cm): UNKNOWN
      +0h 100 cm (100 to 100)
      +6h none, faulty: c d
      peak at least 100 cm at +0h

    Leith (300 cm): UNKNOWN
      +0h none, faulty: a b c d
      peak unknown

    Wick (300 cm): WATCH from +6h, possibly from +0h
      +0h none, faulty: a b
      +6h 260 cm (250 to 300)
      +12h 260 cm (250 to 270)
      +18h 210 cm (200 to 220)
      peak at least 260 cm at +6h

    Missed deadlines: a 4, b 1, c 2, d 3

    """
  with_tool(() => {
    expect bulletin_from(contents) == CommandResult { exit_code: 1, stdout: expected }
  })
}

test "every hour of a bulletin is run with the same seed" with scenarios {
  contents = """
    nodes a b c d
    station Dover 400
    0 100:late 200 300 250
    1 100:late 200 300 250
    2 240 200 100:late 250
    station Deal 400
    0 100:late 200 300 250

    """
  expected = """
    Dover (400 cm): CLEAR
      +0h 200 cm (200 to 300)
      +1h 200 cm (200 to 300)
      +2h 200 cm (200 to 250)
      peak 200 cm at +0h

    Deal (400 cm): CLEAR
      +0h 200 cm (200 to 300)
      peak 200 cm at +0h

    Missed deadlines: a 3, c 1

    """
  with_tool(() => {
    expect bulletin_from(contents, "--seed 9") == CommandResult { stdout: expected }
  })
}

test "a file may be untidy, with a control character in a comment and a name that isn't ASCII"
    with scenarios {
  (last_ending, title, name) = each(("\n", "issue", "Pier"), ("\r\n", "\u{1b}[1missue", "Øre"))
  expected = """
    {name} 7 (-20 cm): CLEAR
      +0h -35 cm (-35 to -35)
      +1h -21 cm (-21 to -21)
      +120h -21 cm (-21 to -21)
      peak -21 cm at +1h

    Missed deadlines: none

    """
  with_tool(() => {
    expect bulletin_from(evening_issue(last_ending, title, name))
      == CommandResult { stdout: expected }
  })
}

test "a file may have a byte order mark, keywords in a name, and signs and leading zeros"
    with scenarios {
  contents = "\u{feff}nodes a b c d\nstation nodes station 7 +0300\n+00 - - 400 400\n06 299 +299 0299 0:silent\n012 300 300 300 300\n"
  expected = """
    nodes station 7 (300 cm): WARNING from +12h, possibly from +0h
      +0h none, faulty: a b
      +6h 299 cm (299 to 299)
      +12h 300 cm (300 to 300)
      peak at least 300 cm at +12h

    Missed deadlines: a 1, b 1, d 1

    """
  with_tool(() => {
    expect bulletin_from(contents) == CommandResult { exit_code: 1, stdout: expected }
  })
}
