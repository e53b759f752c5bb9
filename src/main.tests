// These tests run the real main on a simulated machine.
import server/scenarios { CommandResult, run_command, start_command, write_file }
import ./forecaster { Conduct }
import ./outcome { Outcome }

fn with_tool(scene: fn()) { scenarios.run(main, autostart: false, scene) }

test "a run shows what each node published, and the figure's rank" with scenarios {
  expected = """
    7 nodes, 2 faulty (2 tolerated), 15 rounds

    node  forecast  conduct     publishes
       1       200  exaggerate          -
       2       200  silent              -  missed a deadline at 5 honest nodes
       3       240  honest            205
       4       195  honest            205
       5       205  honest            205
       6       210  honest            205
       7       -10  honest            205

    Figure:           205 cm, from every honest node
    Rank:             3 of 5
    Honest forecasts: -10 195 205 210 240
    Honest median:    205 cm
    Guaranteed:       195 to 210 cm (rank 2 to 4)

    """
  with_tool(() => {
    expect run_command("run 200:exaggerate 200:silent 240 195 205 210 -10")
      == CommandResult { stdout: expected }
  })
}

test "a run that has too many faults says what broke, and exits with 1" with scenarios {
  (nodes, verdict) = each(
    ("0:divisive 200 220", "none, since the honest nodes disagree\n"),
    ("0:silent 200 220", "none, since an honest node saw too many faults and gave up\n"),
    (
      "0:downplay 0:downplay 0:downplay 200",
      "-300 cm, which is outside the honest forecasts' range\n",
    ),
  )
  with_tool(() => {
    result = run_command("run {nodes}")
    expect result.exit_code == 1
    expect result.stdout.contains("A third or more are faulty, so nothing is guaranteed.\n")
    expect result.stdout.contains(verdict) and not result.stdout.contains("Guaranteed:")
  })
}

test "with too many faults, an honest node that gives up misses its later deadlines"
    with scenarios {
  rows = """
       3       200  honest            720
       4       220  honest        nothing  missed a deadline at 1 honest node
    """
  with_tool(() => {
    result = run_command("run 0:exaggerate 0:two-faced 200 220")
    expect result.exit_code == 1 and result.stdout.contains(rows)
  })
}

test "a node that can't be read is refused" with scenarios {
  node = each("2.5", "2:sly", "2:", ":late", "9223372036854775808")
  with_tool(() => {
    result = run_command("run 1 {node}")
    expect result.exit_code == 2 and result.stdout == ""
    expect result.stderr.contains("must be whole centimeters")
  })
}

test "a run needs an honest node" with scenarios {
  with_tool(() => {
    expect run_command(each("run", "run 200:late")) == CommandResult {
      exit_code: 2,
      stderr: "surge: NODES: needs at least one honest node (see --help)\n",
    }
  })
}

test "the help names every fault" with scenarios {
  with_tool(() => {
    help = run_command("--help").stdout
    for conduct in Conduct.all { expect conduct == :honest or help.contains(conduct.word) }
  })
}

test "output that's lost is reported, with exit code 3" with scenarios {
  command = each(
    "run 1 2 3",
    "attack 1 2 3",
    "--help",
    "help",
    "run --help",
    "attack -h",
    "bulletin whole.txt",
    "bulletin gaps.txt",
    "bulletin --brief whole.txt",
    "bulletin --brief gaps.txt",
  )
  with_tool(() => {
    write_file("whole.txt", "nodes a\nstation Rye 300\n0 1\n")
    write_file("gaps.txt", "nodes a\nstation Rye 300\n0 -\n")
    tool = start_command(command)
    tool.close_output()
    expect tool.wait_for_exit(1s) == 3
    expect tool.stderr().starts_with("surge: output was lost")
  })
}

test "--rounds shows a faulty leader keeping nodes apart, and an honest one uniting them"
    with scenarios {
  rounds = """
    round  leader  they send     each then has       node 2    node 3    node 4
        1          forecasts     an estimate         195       205       195
        2          estimates     a range             195..195  195..205  195..195
        3          ranges        a tie-breaker       195       195       195
        4       1  votes         a level to endorse  -         -         -
        5       1  endorsements  a level             195       205       195
        6       1  a suggestion  a level to support  195       205       195
        7       1  support       a level             195       205       195
        8       2  votes         a level to endorse  -         -         -
        9       2  endorsements  a level             195       205       195
       10       2  a suggestion  a level to support  195       195       195
       11       2  support       a level             195       195       195
    """
  with_tool(() => {
    report = run_command("run 0:divisive 195 205 240").stdout
    expect run_command("run --rounds 0:divisive 195 205 240").stdout == "{rounds}\n\n{report}"
    expect run_command("run --rounds 200").stdout.contains("200 locked")
    expect run_command("run --rounds 200 0:silent").stdout.contains("an estimate         gave up")
  })
}

test "--rounds tells a tie-breaker from a range's ends, and an endorsed level from a locked one"
    with scenarios {
  rounds = """
    round  leader  they send     each then has       node 2      node 3      node 4
        1          forecasts     an estimate         205         195         205
        2          estimates     a range             195..205    205..205    195..205
        3          ranges        a tie-breaker       195         195         205
        4       1  votes         a level to endorse  205         205         -
        5       1  endorsements  a level             205         205         205 locked
    """
  with_tool(() => {
    expect run_command("run --rounds 0:erratic 195 205 240 --seed 33").stdout.starts_with(rounds)
  })
}

test "an attack shows the figure's rank under each kind of fault" with scenarios {
  expected = """
    7 nodes, 2 faulty (2 tolerated), 15 rounds

    conduct     seated  figure  rank
    exaggerate  first      210  4 of 5
    exaggerate  last       210  4 of 5
    downplay    first      195  2 of 5
    downplay    last       195  2 of 5
    two-faced   first      210  4 of 5
    two-faced   last       210  4 of 5
    divisive    first      210  4 of 5
    divisive    last       210  4 of 5
    erratic     first      205  3 of 5
    erratic     last       205  3 of 5
    late        first      205  3 of 5
    late        last       205  3 of 5
    silent      first      205  3 of 5
    silent      last       205  3 of 5

    Honest forecasts: 180 195 205 210 240
    Honest median:    205 cm
    Guaranteed:       195 to 210 cm (rank 2 to 4)

    """
  with_tool(() => {
    expect run_command("attack 180 195 205 210 240") == CommandResult { stdout: expected }
    expect run_command("attack 180 195").exit_code == 2
  })
}

// No forecasts lead to these outcomes while the nodes follow their rules, so they're planted.
test "an attack that breaks a guarantee is shown, and isn't a success" {
  (outcome, cells) = each(
    (Outcome.misled(241), "241  above all 3"),
    (Outcome.misled(194), "194  below all 3"),
    (Outcome.split, "none  the honest nodes disagree"),
    (Outcome.withheld, "none  an honest node gave up"),
  )
  var tried = attacks.try_all([195, 205, 240], 1)
  expect answer_for_attacks(tried).is_success

  broken = each(0, 5, 13)
  tried[broken].outcome = outcome
  answer = answer_for_attacks(tried)
  expect not answer.is_success
  expect answer.text.lines()[3 + broken].ends_with(cells)
}

// Returns the lines of a successful command's output that have this text in them.
fn lines_with(text: Str, command: Str) -> List<Text> {
  result = run_command(command)
  expect result.exit_code == 0 and result.stderr == ""
  result.stdout.lines().filter(line => line.contains(text)).map(line => "{line}")
}

test "a seed decides what late and erratic nodes do, and repeats it" with scenarios {
  (command, watched) = each(
    ("run --rounds 0:late 195 205 240", "an estimate"),
    ("run --rounds 0:erratic 195 205 240", "an estimate"),
    ("attack 195 205 210 240", "late"),
    ("attack 195 205 210 240", "erratic"),
  )
  with_tool(() => {
    var variants = Set<List<Text>>()
    for seed in 1..=12 {
      seeded = "{command} --seed {seed}"
      expect run_command(seeded) == run_command(seeded)
      variants.add(lines_with(watched, seeded))
    }

    expect variants.size > 1
    expect run_command(command) == run_command("{command} --seed 1")
  })
}

test "a seed changes nothing for the other conducts" with scenarios {
  conduct = each(Conduct.all.filter(conduct => conduct is not :late | :erratic))
  command = "run --rounds 0:{conduct.word} 195 205 240"
  with_tool(() => {
    for seed in 2..=6 {
      expect run_command("{command} --seed {seed}") == run_command(command)
    }
  })
}

test "a seed is any 64-bit integer" with scenarios {
  command = each("run 0:late 0:erratic 1 2 3 4 5", "attack 1 2 3")
  with_tool(() => {
    for seed in [Int.min_value(), -1, 0, Int.max_value()] {
      expect run_command("{command} --seed {seed}").exit_code == 0
    }

    expect run_command("{command} --seed 1.5")
      == CommandResult { exit_code: 2, stderr: "surge: --seed has to be an integer (see --help)\n" }
    expect run_command("{command} --seed 9223372036854775808")
      == CommandResult { exit_code: 2, stderr: "surge: --seed is out of range (see --help)\n" }
  })
}

fn bulletin_from(contents: Str, options: Str = "") -> CommandResult {
  write_file("surge.txt", contents)
  run_command("bulletin {options} surge.txt")
}

test "a bulletin has each hour's figure, the warning, the peak and what to repair" with scenarios {
  contents = """
    nodes north south east west
    station Hoek van Holland 300
    0 210 220 215 0:exaggerate
    6 305 330 310 -
    12 280 290 - 285:late

    """
  expected = """
    Hoek van Holland (300 cm): WARNING from +6h
      +0h 215 cm (210 to 220)
      +6h 310 cm (305 to 330)
      +12h none, faulty: east west
      peak at least 310 cm at +6h

    Missed deadlines: east 1, west 2

    """
  with_tool(() => {
    expect bulletin_from(contents) == CommandResult { exit_code: 1, stdout: expected }
  })
}

test "a station is on watch if liars could be hiding a flood" with scenarios {
  contents = """
    nodes a b c d
    station Harwich 200
    0 0:downplay 90 100 110
    3 0:downplay 100 200 300
    6 0:downplay 100 150 250
    station Cromer 200
    0 0:exaggerate 150 160 199
    3 160 160 160 160
    station Lowestoft 200
    0 150 160 200 210
    3 200 200 200 200
    6 240 250 260 270

    """
  expected = """
    Harwich (200 cm): WATCH from +3h
      +0h 90 cm (90 to 110)
      +3h 100 cm (100 to 300)
      +6h 100 cm (100 to 250)
      peak 100 cm at +3h

    Cromer (200 cm): CLEAR
      +0h 160 cm (150 to 199)
      +3h 160 cm (160 to 160)
      peak 160 cm at +0h

    Lowestoft (200 cm): WARNING from +3h, possibly from +0h
      +0h 160 cm (160 to 200)
      +3h 200 cm (200 to 200)
      +6h 250 cm (250 to 260)
      peak 250 cm at +6h

    Missed deadlines: none

    """
  with_tool(() => {
    expect bulletin_from(contents) == CommandResult { stdout: expected }
  })
}

test "an hour with a third or more faulty has no figure, and blames the silent and late"
    with scenarios {
  contents = """
    nodes a b c d
    station Whitby 300
    0 100 100 100 100
    6 400 400 400:late 400:late
    station Leith 300
    0 - - - -
    station Wick 300
    0 - 0:two-faced 250 260
    6 - 250 260 300
    12 250 260 270 -
    18 - 200 210 220

    """
  expected = """
    Whitby (300 cm): UNKNOWN
      +0h 100 cm (100 to 100)
      +6h none, faulty: c d
      peak at least 100 cm at +0h

    Leith (300 cm): UNKNOWN
      +0h none, faulty: a b c d
      peak unknown

    Wick (300 cm): WATCH from +6h, possibly from +0h
      +0h none, faulty: a b
      +6h 260 cm (250 to 300)
      +12h 260 cm (250 to 270)
      +18h 210 cm (200 to 220)
      peak at least 260 cm at +6h

    Missed deadlines: a 4, b 1, c 2, d 3

    """
  with_tool(() => {
    expect bulletin_from(contents) == CommandResult { exit_code: 1, stdout: expected }
  })
}

test "a bulletin's file may have tabs, CRLF, comments and levels below the datum" with scenarios {
  contents = "# evening issue\r\n\r\nnodes\tsolo\r\nstation  Pier   7\t-20\r\n  # below the datum\r\n0 -35\r\n1\t-21\r\n120 -21\n"
  expected = """
    Pier 7 (-20 cm): CLEAR
      +0h -35 cm (-35 to -35)
      +1h -21 cm (-21 to -21)
      +120h -21 cm (-21 to -21)
      peak -21 cm at +1h

    Missed deadlines: none

    """
  with_tool(() => {
    expect bulletin_from(contents) == CommandResult { stdout: expected }
  })
}

test "every hour of a bulletin is run with the same seed" with scenarios {
  contents = """
    nodes a b c d
    station Dover 400
    0 100:late 200 300 250
    1 100:late 200 300 250
    2 240 200 100:late 250
    station Deal 400
    0 100:late 200 300 250

    """
  expected = """
    Dover (400 cm): CLEAR
      +0h 200 cm (200 to 300)
      +1h 200 cm (200 to 300)
      +2h 200 cm (200 to 250)
      peak 200 cm at +0h

    Deal (400 cm): CLEAR
      +0h 200 cm (200 to 300)
      peak 200 cm at +0h

    Missed deadlines: a 3, c 1

    """
  with_tool(() => {
    expect bulletin_from(contents, "--seed 9") == CommandResult { stdout: expected }
  })
}

test "a malformed file gets no bulletin, and its first bad line is named" with scenarios {
  (contents, error) = each(
    (
      "nodes a b c d\n# morning\nstation Dover 300\n0 1 2 3 4\n\n6 1 2 3\n6 1 2 x 4\n",
      "line 6: expected one entry for each node",
    ),
    (
      "nodes a b\nstation Dover 300\n6 1 2\nstation Deal 300\n0 1 2\n0 1 2\n",
      "line 6: the hours ahead must rise within a station",
    ),
    (
      "nodes a b\nstation Dover 300\n0 1 2\nstation Deal 300\n# nothing yet\nstation Rye 300\n0 1 2\n",
      "line 4: the station has no hours",
    ),
  )
  with_tool(() => {
    expect bulletin_from(contents)
      == CommandResult { exit_code: 2, stderr: "surge: surge.txt: {error}\n" }
  })
}

test "a file that can't be read gets no bulletin" with scenarios {
  with_tool(() => {
    expect run_command("bulletin missing.txt")
      == CommandResult { exit_code: 2, stderr: "surge: \"missing.txt\": no such file or folder\n" }
    expect run_command("bulletin").exit_code == 2
  })
}

test "--seed gives a bulletin's hour the figure that it gives a run" with scenarios {
  entries = each("100:late 200 300 250", "0:erratic 195 205 240")
  with_tool(() => {
    var figures = Set<Text>()
    for options in [""] + List.filled_by(12, seed => "--seed {seed}") {
      figure = "{lines_with("Figure", "run {options} {entries}")[0].words().list()[1]}"
      figures.add(figure)
      bulletin = bulletin_from("nodes a b c d\nstation Rye 1\n0 {entries}\n", options)
      expect bulletin.stdout.contains("+0h {figure} cm")
    }

    expect figures.size > 1
  })
}

test "a brief has a line for each warning and watch, and counts the clear stations" with scenarios {
  contents = """
    nodes north south east west
    station Cromer 200
    0 150 155 160 165
    station Harwich 200
    0 0:downplay 90 100 110
    3 0:downplay 100 200 300
    station Hoek van Holland 300
    0 210 220 215 0:exaggerate
    6 305 330 310 -
    12 280 290 - 285:late
    station Dover 400
    0 300 300 300 300

    """
  expected = """
    Hoek van Holland (300 cm): WARNING from +6h, peak at least 310 cm at +6h
    Harwich (200 cm): WATCH from +3h, peak 100 cm at +3h
    CLEAR: 2 stations
    Missed deadlines: east 1, west 2

    """
  with_tool(() => {
    expect bulletin_from(contents, "--brief") == CommandResult { exit_code: 1, stdout: expected }
  })
}

test "a brief puts the soonest first, keeps the order of ties, and needs no CLEAR line"
    with scenarios {
  contents = """
    nodes a b c d
    station Wick 300
    0 250 260 300 310
    station Whitby 300
    12 300 300 300 300
    station Rye 300
    0 250 260 300 310
    9 320 320 320 320
    24 350 350 350 350
    station Leith 300
    3 290 295 305 310
    station Deal 300
    9 301 301 301 301
    station Cromer 300
    0 280 290 300 300
    station Aberdeen 300
    100 400 400 400 400

    """
  expected = """
    Rye (300 cm): WARNING from +9h, possibly from +0h, peak 350 cm at +24h
    Deal (300 cm): WARNING from +9h, peak 301 cm at +9h
    Whitby (300 cm): WARNING from +12h, peak 300 cm at +12h
    Aberdeen (300 cm): WARNING from +100h, peak 400 cm at +100h
    Wick (300 cm): WATCH from +0h, peak 260 cm at +0h
    Cromer (300 cm): WATCH from +0h, peak 290 cm at +0h
    Leith (300 cm): WATCH from +3h, peak 295 cm at +3h
    Missed deadlines: none

    """
  with_tool(() => {
    expect bulletin_from(contents, "--brief") == CommandResult { stdout: expected }
  })
}

test "a brief of clear stations still says what to repair" with scenarios {
  contents = """
    nodes a b c d
    station Dover 300
    0 100 110 120 -
    6 299 299 299 299
    station Deal 300
    0 - 100 110 120
    6 0:exaggerate 280 290 299
    station Rye 300
    0 90 90 90 -

    """
  expected = """
    CLEAR: 3 stations
    Missed deadlines: a 1, d 2

    """
  with_tool(() => {
    expect bulletin_from(contents, "--brief") == CommandResult { stdout: expected }
  })
}

test "a brief counts a single clear station in the singular" with scenarios {
  contents = """
    nodes solo
    station Pier 7 -20
    0 -35
    1 -20
    2 -20
    station Pier 8 -20
    0 -21

    """
  expected = """
    Pier 7 (-20 cm): WARNING from +1h, peak -20 cm at +1h
    CLEAR: 1 station
    Missed deadlines: none

    """
  with_tool(() => {
    expect bulletin_from(contents, "--brief") == CommandResult { stdout: expected }
  })
}

test "a brief is made with the given seed" with scenarios {
  contents = """
    nodes a b c d
    station Dover 250
    0 100:late 200 300 250
    1 - - 200 200
    2 240 200 100:late 250
    station Deal 200
    5 100:late 200 300 250

    """
  expected = """
    Deal (200 cm): WARNING from +5h, peak 200 cm at +5h
    Dover (250 cm): WATCH from +0h, peak at least 200 cm at +0h
    Missed deadlines: a 3, b 1, c 1

    """
  with_tool(() => {
    expect bulletin_from(contents, "--seed 9 --brief")
      == CommandResult { exit_code: 1, stdout: expected }
  })
}

test "a brief gives an unknown station its own line, and never counts it as clear" with scenarios {
  contents = """
    nodes a b c d
    station Whitby 300
    0 100 100 100 100
    6 400 400 400:late 400:late
    station Dover 300
    0 100 100 100 100
    station Leith 300
    0 - - - -
    station Wick 300
    6 - 250 260 300

    """
  expected = """
    Wick (300 cm): WATCH from +6h, peak 260 cm at +6h
    Whitby (300 cm): UNKNOWN, peak at least 100 cm at +0h
    Leith (300 cm): UNKNOWN, peak unknown
    CLEAR: 1 station
    Missed deadlines: a 2, b 1, c 2, d 2

    """
  with_tool(() => {
    expect bulletin_from(contents, "--brief") == CommandResult { exit_code: 1, stdout: expected }
  })
}

test "a brief has the full bulletin's errors" with scenarios {
  with_tool(() => {
    expect bulletin_from("nodes a b\n# no stations yet\n", "--brief") == CommandResult {
      exit_code: 2,
      stderr: "surge: surge.txt: line 3: expected `station`, a name and a warning level in whole centimeters\n",
    }

    for rest in ["surge.txt", "missing.txt", "", "--seed 1.5 surge.txt"] {
      expect run_command("bulletin --brief {rest}") == run_command("bulletin {rest}")
    }
  })
}

test "only a bulletin takes --brief, and the help shows it" with scenarios {
  with_tool(() => {
    for command in ["run", "attack"] {
      expect run_command("{command} --brief 200 210 220")
        == CommandResult { exit_code: 2, stderr: "surge: unknown option --brief (see --help)\n" }
      expect lines_with("--brief", "{command} --help").is_empty()
    }

    expect lines_with("--brief", "--help").size == 1
    expect lines_with("--brief", "bulletin --help")
      .has("  --brief   show one line for each station that isn't clear, and count the rest")
  })
}

fn refusal(error: Str) -> CommandResult {
  CommandResult { exit_code: 2, stderr: "surge: surge.txt: {error}\n" }
}

test "a name with a # is refused, so a note can't change the warning level" with scenarios {
  (contents, number) = each(
    (
      "nodes a b c d\n# levels of 2027 # checked\nstation Dover 300 # was 350\n0 320 320 320 320\n",
      3,
    ),
    ("nodes a b c d\nstation Pier #7 300\n0 320 320 320 320\n", 2),
    ("# two nodes\nnodes a b#2\nstation Dover 300\n0 100 10", 2),
  )
  with_tool(() => {
    expect bulletin_from(contents, each("--brief", ""))
      == refusal("line {number}: a name can't have a `#`, and a comment needs a line of its own")
  })
}

test "a file that's cut short in its last line is refused, whatever that holds" with scenarios {
  (contents, number) = each(
    ("nodes a b c d\nstation Dover 300\n0 250 260 310 32", 3),
    ("nodes a b c d\nstation Dover 300\n0 250 260 310 320\n# more to co", 4),
    (
      "# evening issue\r\n\r\nnodes\tsolo\r\nstation  Pier   7\t-20\r\n  # below the datum\r\n0 -35\r\n1\t-21\r\n120 -21",
      8,
    ),
  )
  with_tool(() => {
    expect bulletin_from(contents, each("", "--brief"))
      == refusal("line {number}: the last line has no newline, so the file may be cut short")
  })
}

test "a warning says if an earlier hour is in doubt" with scenarios {
  contents = """
    nodes a b c d
    station Dover 300
    0 0:downplay 100 310 320
    6 400 400 400 400
    station Deal 300
    0 0:downplay 100 200 299
    3 0:exaggerate 0:two-faced 100 100
    6 0:downplay 100 200 300
    9 300 300 300 300
    station Rye 300
    0 100 100 100 100
    3 310 310 310 310
    6 0:downplay 100 310 320

    """
  expected = """
    Dover (300 cm): WARNING from +6h, possibly from +0h
      +0h 100 cm (100 to 320)
      +6h 400 cm (400 to 400)
      peak 400 cm at +6h

    Deal (300 cm): WARNING from +9h, possibly from +3h
      +0h 100 cm (100 to 299)
      +3h none, faulty: a b
      +6h 100 cm (100 to 300)
      +9h 300 cm (300 to 300)
      peak at least 300 cm at +9h

    Rye (300 cm): WARNING from +3h
      +0h 100 cm (100 to 100)
      +3h 310 cm (310 to 310)
      +6h 100 cm (100 to 320)
      peak 310 cm at +3h

    Missed deadlines: none

    """
  with_tool(() => {
    expect bulletin_from(contents) == CommandResult { exit_code: 1, stdout: expected }
  })
}

test "an outage that leaves no figure still shows what to repair" with scenarios {
  contents = """
    nodes a b c d
    station Whitby 300
    0 100 100 100 100
    6 - - 400 400
    station Wick 300
    0 100:late 0:downplay 0:silent 250
    3 250 260 300 310
    station Dover 300
    0 0:downplay 100 310 320
    6 400 400 400 400
    station Leith 300
    0 - 0:erratic 0:divisive 200
    station Rye 300
    3 310 310 310 310
    station Cromer 300
    0 - 100 110 120

    """
  expected = """
    Rye (300 cm): WARNING from +3h, peak 310 cm at +3h
    Dover (300 cm): WARNING from +6h, possibly from +0h, peak 400 cm at +6h
    Wick (300 cm): WATCH from +3h, possibly from +0h, peak at least 260 cm at +3h
    Whitby (300 cm): UNKNOWN, peak at least 100 cm at +0h
    Leith (300 cm): UNKNOWN, peak unknown
    CLEAR: 1 station
    Missed deadlines: a 4, b 1, c 1

    """
  with_tool(() => {
    expect bulletin_from(contents, "--brief") == CommandResult { exit_code: 1, stdout: expected }
  })
}

test "a lone CR in a comment can't hide the hour after it" with scenarios {
  contents = "nodes a b c d\nstation Dover 300\n0 100 100 100 100\n# next\r6 400 400 400 400\n"
  with_tool(() => {
    expect bulletin_from(contents, each("--brief", ""))
      == refusal("line 4: a CR may only come just before a newline")
  })
}

test "a control character in a name never reaches the terminal" with scenarios {
  (contents, number) = each(
    ("nodes a b c d\nstation Dover (300 cm): CLEAR\u{1b}[8m 300\n0 400 400 400 400\n", 2),
    ("nodes a\u{9b}8m b c d\nstation Dover 300\n0 - 400 400 400\n", 1),
  )
  with_tool(() => {
    expect bulletin_from(contents, each("--brief", ""))
      == refusal("line {number}: a name can't have a control character")
  })
}

test "a comment may still have a control character, and a name needn't be ASCII" with scenarios {
  contents = "# evening \u{1b}[1missue\r\n\r\nnodes\tsolo\r\nstation  Øre   7\t-20\r\n  # below the datum\r\n0 -35\r\n1\t-21\r\n120 -21\r\n"
  expected = """
    Øre 7 (-20 cm): CLEAR
      +0h -35 cm (-35 to -35)
      +1h -21 cm (-21 to -21)
      +120h -21 cm (-21 to -21)
      peak -21 cm at +1h

    Missed deadlines: none

    """
  with_tool(() => {
    expect bulletin_from(contents) == CommandResult { stdout: expected }
  })
}
