// What `attack` prints.
import server/scenarios { CommandResult, run_command }
import ./tool { with_tool }

test "an attack shows the figure's rank under each kind of fault" with scenarios {
  expected = """
    7 nodes, 2 faulty (2 tolerated), 15 rounds

    conduct     seated  figure  rank
    exaggerate  first      210  4 of 5
    exaggerate  last       210  4 of 5
    downplay    first      195  2 of 5
    downplay    last       195  2 of 5
    two-faced   first      210  4 of 5
    two-faced   last       210  4 of 5
    divisive    first      210  4 of 5
    divisive    last       210  4 of 5
    erratic     first      205  3 of 5
    erratic     last       205  3 of 5
    late        first      205  3 of 5
    late        last       205  3 of 5
    silent      first      205  3 of 5
    silent      last       205  3 of 5

    Honest forecasts: 180 195 205 210 240
    Honest median:    205 cm
    Guaranteed:       195 to 210 cm (rank 2 to 4)

    """
  with_tool(() => {
    expect run_command("attack 180 195 205 210 240") == CommandResult { stdout: expected }
    expect run_command("attack 180 195").exit_code == 2
  })
}

test "no attack moves a figure that all of the honest nodes begin with" with scenarios {
  expected = """
    4 nodes, 1 faulty (1 tolerated), 11 rounds

    conduct     seated  figure  rank
    exaggerate  first      200  1 to 3 of 3
    exaggerate  last       200  1 to 3 of 3
    downplay    first      200  1 to 3 of 3
    downplay    last       200  1 to 3 of 3
    two-faced   first      200  1 to 3 of 3
    two-faced   last       200  1 to 3 of 3
    divisive    first      200  1 to 3 of 3
    divisive    last       200  1 to 3 of 3
    erratic     first      200  1 to 3 of 3
    erratic     last       200  1 to 3 of 3
    late        first      200  1 to 3 of 3
    late        last       200  1 to 3 of 3
    silent      first      200  1 to 3 of 3
    silent      last       200  1 to 3 of 3

    Honest forecasts: 200 200 200
    Honest median:    200 cm
    Guaranteed:       200 cm (rank 1 to 3)

    """
  with_tool(() => {
    expect run_command("attack --seed 5 200 200 200") == CommandResult { stdout: expected }
  })
}
