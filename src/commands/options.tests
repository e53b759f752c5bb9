// What the commands have in common: the help, `--seed` and lost output.
import server/scenarios { CommandResult, run_command, start_command, write_file }
import ../forecaster { Conduct }
import ./tool { bulletin_from, lines_with, with_tool }

test "the help names every fault" with scenarios {
  with_tool(() => {
    help = run_command("--help").stdout
    for conduct in Conduct.all { expect conduct == :honest or help.contains(conduct.word) }
  })
}

test "only a bulletin takes --brief, and the help shows it" with scenarios {
  with_tool(() => {
    for command in ["run", "attack"] {
      expect run_command("{command} --brief 200 210 220")
        == CommandResult { exit_code: 2, stderr: "surge: unknown option --brief (see --help)\n" }
      expect lines_with("--brief", "{command} --help").is_empty()
    }

    expect lines_with("--brief", "--help").size == 1
    expect lines_with("--brief", "bulletin --help")
      .has("  --brief   show one line for each station that isn't clear, and count the rest")
  })
}

test "a seed decides what late and erratic nodes do, and repeats it" with scenarios {
  (command, watched) = each(
    ("run --rounds 0:late 195 205 240", "an estimate"),
    ("run --rounds 0:erratic 195 205 240", "an estimate"),
    ("attack 195 205 210 240", "late"),
    ("attack 195 205 210 240", "erratic"),
  )
  with_tool(() => {
    var variants = Set<List<Text>>()
    for seed in 1..=12 {
      seeded = "{command} --seed {seed}"
      expect run_command(seeded) == run_command(seeded)
      variants.add(lines_with(watched, seeded))
    }

    expect variants.size > 1
    expect run_command(command) == run_command("{command} --seed 1")
  })
}

test "a seed changes nothing for the other conducts" with scenarios {
  conduct = each(Conduct.all.filter(conduct => conduct is not :late | :erratic))
  command = "run --rounds 0:{conduct.word} 195 205 240"
  with_tool(() => {
    for seed in 2..=6 {
      expect run_command("{command} --seed {seed}") == run_command(command)
    }
  })
}

test "a seed is any 64-bit integer" with scenarios {
  command = each("run 0:late 0:erratic 1 2 3 4 5", "attack 1 2 3")
  with_tool(() => {
    for seed in [Int.min_value(), -1, 0, Int.max_value()] {
      expect run_command("{command} --seed {seed}").exit_code == 0
    }

    expect run_command("{command} --seed 1.5")
      == CommandResult { exit_code: 2, stderr: "surge: --seed has to be an integer (see --help)\n" }
    expect run_command("{command} --seed 9223372036854775808")
      == CommandResult { exit_code: 2, stderr: "surge: --seed is out of range (see --help)\n" }
  })
}

test "--seed gives a bulletin's hour the figure that it gives a run" with scenarios {
  entries = each("100:late 200 300 250", "0:erratic 195 205 240")
  with_tool(() => {
    var figures = Set<Text>()
    for options in [""] + List.filled_by(12, seed => "--seed {seed}") {
      figure = "{lines_with("Figure", "run {options} {entries}")[0].words().list()[1]}"
      figures.add(figure)
      bulletin = bulletin_from("nodes a b c d\nstation Rye 1\n0 {entries}\n", options)
      expect bulletin.stdout.contains("+0h {figure} cm")
    }

    expect figures.size > 1
  })
}

test "output that's lost is reported, with exit code 3" with scenarios {
  command = each(
    "run 1 2 3",
    "attack 1 2 3",
    "--help",
    "help",
    "run --help",
    "attack -h",
    "bulletin whole.txt",
    "bulletin gaps.txt",
    "bulletin --brief whole.txt",
    "bulletin --brief gaps.txt",
  )
  with_tool(() => {
    write_file("whole.txt", "nodes a\nstation Rye 300\n0 1\n")
    write_file("gaps.txt", "nodes a\nstation Rye 300\n0 -\n")
    tool = start_command(command)
    tool.close_output()
    expect tool.wait_for_exit(1s) == 3
    expect tool.stderr().starts_with("surge: output was lost")
  })
}
