// What `run` prints, and the nodes that it refuses.
import server/scenarios { CommandResult, run_command }
import ./tool { with_tool }

test "a run shows what each node published, and the figure's rank" with scenarios {
  expected = """
    7 nodes, 2 faulty (2 tolerated), 15 rounds

    node  forecast  conduct     publishes
       1       200  exaggerate          -
       2       200  silent              -  missed a deadline at 5 honest nodes
       3       240  honest            205
       4       195  honest            205
       5       205  honest            205
       6       210  honest            205
       7       -10  honest            205

    Figure:           205 cm, from every honest node
    Rank:             3 of 5
    Honest forecasts: -10 195 205 210 240
    Honest median:    205 cm
    Guaranteed:       195 to 210 cm (rank 2 to 4)

    """
  with_tool(() => {
    expect run_command("run 200:exaggerate 200:silent 240 195 205 210 -10")
      == CommandResult { stdout: expected }
  })
}

test "a figure that ties with several forecasts shows all of their ranks" with scenarios {
  expected = """
    7 nodes, 2 faulty (2 tolerated), 15 rounds

    node  forecast  conduct    publishes
       1         0  two-faced          -
       2         0  silent             -  missed a deadline at 5 honest nodes
       3       240  honest           205
       4       195  honest           205
       5       205  honest           205
       6       205  honest           205
       7       -10  honest           205

    Figure:           205 cm, from every honest node
    Rank:             3 to 4 of 5
    Honest forecasts: -10 195 205 205 240
    Honest median:    205 cm
    Guaranteed:       195 to 205 cm (rank 2 to 4)

    """
  with_tool(() => {
    expect run_command("run 0:two-faced 0:silent 240 195 205 205 -10")
      == CommandResult { stdout: expected }
  })
}

test "a run that has too many faults says what broke, and exits with 1" with scenarios {
  (nodes, verdict) = each(
    ("0:divisive 200 220", "none, since the honest nodes disagree\n"),
    ("0:silent 200 220", "none, since an honest node saw too many faults and gave up\n"),
    (
      "0:downplay 0:downplay 0:downplay 200",
      "-300 cm, which is outside the honest forecasts' range\n",
    ),
  )
  with_tool(() => {
    result = run_command("run {nodes}")
    expect result.exit_code == 1
    expect result.stdout.contains("A third or more are faulty, so nothing is guaranteed.\n")
    expect result.stdout.contains(verdict) and not result.stdout.contains("Guaranteed:")
  })
}

test "a run with no figure has no rank, but still shows the honest forecasts" with scenarios {
  expected = """
    3 nodes, 1 faulty (0 tolerated), 7 rounds
    A third or more are faulty, so nothing is guaranteed.

    node  forecast  conduct   publishes
       1         0  divisive          -
       2       200  honest          200
       3       220  honest          220

    Figure:           none, since the honest nodes disagree
    Honest forecasts: 200 220
    Honest median:    200 cm

    """
  with_tool(() => {
    expect run_command("run 0:divisive 200 220") == CommandResult { exit_code: 1, stdout: expected }
  })
}

test "with too many faults, an honest node that gives up misses its later deadlines"
    with scenarios {
  rows = """
       3       200  honest            720
       4       220  honest        nothing  missed a deadline at 1 honest node
    """
  with_tool(() => {
    result = run_command("run 0:exaggerate 0:two-faced 200 220")
    expect result.exit_code == 1 and result.stdout.contains(rows)
  })
}

test "--rounds shows a faulty leader keeping nodes apart, and an honest one uniting them"
    with scenarios {
  rounds = """
    round  leader  they send     each then has       node 2    node 3    node 4
        1          forecasts     an estimate         195       205       195
        2          estimates     a range             195..195  195..205  195..195
        3          ranges        a tie-breaker       195       195       195
        4       1  votes         a level to endorse  -         -         -
        5       1  endorsements  a level             195       205       195
        6       1  a suggestion  a level to support  195       205       195
        7       1  support       a level             195       205       195
        8       2  votes         a level to endorse  -         -         -
        9       2  endorsements  a level             195       205       195
       10       2  a suggestion  a level to support  195       195       195
       11       2  support       a level             195       195       195
    """
  with_tool(() => {
    report = run_command("run 0:divisive 195 205 240").stdout
    expect run_command("run --rounds 0:divisive 195 205 240").stdout == "{rounds}\n\n{report}"
    expect run_command("run --rounds 200").stdout.contains("200 locked")
    expect run_command("run --rounds 200 0:silent").stdout.contains("an estimate         gave up")
  })
}

test "--rounds tells a tie-breaker from a range's ends, and an endorsed level from a locked one"
    with scenarios {
  rounds = """
    round  leader  they send     each then has       node 2      node 3      node 4
        1          forecasts     an estimate         205         195         205
        2          estimates     a range             195..205    205..205    195..205
        3          ranges        a tie-breaker       195         195         205
        4       1  votes         a level to endorse  205         205         -
        5       1  endorsements  a level             205         205         205 locked
    """
  with_tool(() => {
    expect run_command("run --rounds 0:erratic 195 205 240 --seed 33").stdout.starts_with(rounds)
  })
}

test "--rounds shows two honest nodes settling on the lower forecast" with scenarios {
  expected = """
    round  leader  they send     each then has       node 1      node 2
        1          forecasts     an estimate         200         200
        2          estimates     a range             200..200    200..200
        3          ranges        a tie-breaker       200         200
        4       1  votes         a level to endorse  200         200
        5       1  endorsements  a level             200 locked  200 locked
        6       1  a suggestion  a level to support  200         200
        7       1  support       a level             200         200

    2 nodes, 0 faulty (0 tolerated), 7 rounds

    node  forecast  conduct  publishes
       1       210  honest         200
       2       200  honest         200

    Figure:           200 cm, from every honest node
    Rank:             1 of 2
    Honest forecasts: 200 210
    Honest median:    200 cm
    Guaranteed:       200 to 210 cm (rank 1 to 2)

    """
  with_tool(() => {
    expect run_command("run --rounds 210 200") == CommandResult { stdout: expected }
  })
}

test "a node that can't be read is refused" with scenarios {
  node = each("2.5", "2:sly", "2:", ":late", "9223372036854775808")
  with_tool(() => {
    result = run_command("run 1 {node}")
    expect result.exit_code == 2 and result.stdout == ""
    expect result.stderr.contains("must be whole centimeters")
  })
}

test "a run needs an honest node" with scenarios {
  with_tool(() => {
    expect run_command(each("run", "run 200:late")) == CommandResult {
      exit_code: 2,
      stderr: "surge: NODES: needs at least one honest node (see --help)\n",
    }
  })
}
