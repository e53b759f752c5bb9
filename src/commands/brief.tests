// What `bulletin --brief` prints for a good file.
import server/scenarios { CommandResult }
import ./tool { bulletin_from, with_tool }

test "a brief has a line for each warning and watch, and counts the clear stations" with scenarios {
  contents = """
    nodes north south east west
    station Cromer 200
    0 150 155 160 165
    station Harwich 200
    0 0:downplay 90 100 110
    3 0:downplay 100 200 300
    station Hoek van Holland 300
    0 210 220 215 0:exaggerate
    6 305 330 310 -
    12 280 290 - 285:late
    station Dover 400
    0 300 300 300 300

    """
  expected = """
    Hoek van Holland (300 cm): WARNING from +6h, peak at least 310 cm at +6h
    Harwich (200 cm): WATCH from +3h, peak 100 cm at +3h
    CLEAR: 2 stations
    Missed deadlines: east 1, west 2

    """
  with_tool(() => {
    expect bulletin_from(contents, "--brief") == CommandResult { exit_code: 1, stdout: expected }
  })
}

test "a brief puts the soonest first, keeps the order of ties, and needs no CLEAR line"
    with scenarios {
  contents = """
    nodes a b c d
    station Wick 300
    0 250 260 300 310
    station Whitby 300
    12 300 300 300 300
    station Rye 300
    0 250 260 300 310
    9 320 320 320 320
    24 350 350 350 350
    station Leith 300
    3 290 295 305 310
    station Deal 300
    9 301 301 301 301
    station Cromer 300
    0 280 290 300 300
    station Aberdeen 300
    100 400 400 400 400

    """
  expected = """
    Rye (300 cm): WARNING from +9h, possibly from +0h, peak 350 cm at +24h
    Deal (300 cm): WARNING from +9h, peak 301 cm at +9h
    Whitby (300 cm): WARNING from +12h, peak 300 cm at +12h
    Aberdeen (300 cm): WARNING from +100h, peak 400 cm at +100h
    Wick (300 cm): WATCH from +0h, peak 260 cm at +0h
    Cromer (300 cm): WATCH from +0h, peak 290 cm at +0h
    Leith (300 cm): WATCH from +3h, peak 295 cm at +3h
    Missed deadlines: none

    """
  with_tool(() => {
    expect bulletin_from(contents, "--brief") == CommandResult { stdout: expected }
  })
}

test "a brief gives an unknown station its own line, and never counts it as clear" with scenarios {
  contents = """
    nodes a b c d
    station Whitby 300
    0 100 100 100 100
    6 400 400 400:late 400:late
    station Dover 300
    0 100 100 100 100
    station Leith 300
    0 - - - -
    station Wick 300
    6 - 250 260 300

    """
  expected = """
    Wick (300 cm): WATCH from +6h, peak 260 cm at +6h
    Whitby (300 cm): UNKNOWN, peak at least 100 cm at +0h
    Leith (300 cm): UNKNOWN, peak unknown
    CLEAR: 1 station
    Missed deadlines: a 2, b 1, c 2, d 2

    """
  with_tool(() => {
    expect bulletin_from(contents, "--brief") == CommandResult { exit_code: 1, stdout: expected }
  })
}

test "a brief counts a single clear station in the singular" with scenarios {
  contents = """
    nodes solo
    station Pier 7 -20
    0 -35
    1 -20
    2 -20
    station Pier 8 -20
    0 -21

    """
  expected = """
    Pier 7 (-20 cm): WARNING from +1h, peak -20 cm at +1h
    CLEAR: 1 station
    Missed deadlines: none

    """
  with_tool(() => {
    expect bulletin_from(contents, "--brief") == CommandResult { stdout: expected }
  })
}

test "a brief of clear stations still says what to repair" with scenarios {
  contents = """
    nodes a b c d
    station Dover 300
    0 100 110 120 -
    6 299 299 299 299
    station Deal 300
    0 - 100 110 120
    6 0:exaggerate 280 290 299
    station Rye 300
    0 90 90 90 -

    """
  expected = """
    CLEAR: 3 stations
    Missed deadlines: a 1, d 2

    """
  with_tool(() => {
    expect bulletin_from(contents, "--brief") == CommandResult { stdout: expected }
  })
}

test "an outage that leaves no figure still shows what to repair" with scenarios {
  contents = """
    nodes a b c d
    station Whitby 300
    0 100 100 100 100
    6 - - 400 400
    station Wick 300
    0 100:late 0:downplay 0:silent 250
    3 250 260 300 310
    station Dover 300
    0 0:downplay 100 310 320
    6 400 400 400 400
    station Leith 300
    0 - 0:erratic 0:divisive 200
    station Rye 300
    3 310 310 310 310
    station Cromer 300
    0 - 100 110 120

    """
  expected = """
    Rye (300 cm): WARNING from +3h, peak 310 cm at +3h
    Dover (300 cm): WARNING from +6h, possibly from +0h, peak 400 cm at +6h
    Wick (300 cm): WATCH from +3h, possibly from +0h, peak at least 260 cm at +3h
    Whitby (300 cm): UNKNOWN, peak at least 100 cm at +0h
    Leith (300 cm): UNKNOWN, peak unknown
    CLEAR: 1 station
    Missed deadlines: a 4, b 1, c 1

    """
  with_tool(() => {
    expect bulletin_from(contents, "--brief") == CommandResult { exit_code: 1, stdout: expected }
  })
}

test "a brief is made with the given seed" with scenarios {
  contents = """
    nodes a b c d
    station Dover 250
    0 100:late 200 300 250
    1 - - 200 200
    2 240 200 100:late 250
    station Deal 200
    5 100:late 200 300 250

    """
  expected = """
    Deal (200 cm): WARNING from +5h, peak 200 cm at +5h
    Dover (250 cm): WATCH from +0h, peak at least 200 cm at +0h
    Missed deadlines: a 3, b 1, c 1

    """
  with_tool(() => {
    expect bulletin_from(contents, "--seed 9 --brief")
      == CommandResult { exit_code: 1, stdout: expected }
  })
}
