// The command line. This is the only module that reads arguments or files, or prints.
import cli
import io
import ./attacks { Attack, Forecasts }
import ./bulletin { from_sheet }
import ./bulletin_report { of_brief, of_bulletin }
import ./forecaster { Forecaster }
import ./network { is_tolerable }
import ./outcome { are_agreed_in_range, outcome_for }
import ./reading { has_few_faults }
import ./report
import ./sheet { BadLine, Sheet, parse }
import ./simulation { Scenario }
import ./timeline { Timeline }

// Simulates forecast nodes that agree on one water level, although some of them lie.
// A node is a forecast in whole centimeters, as in 210. To make it faulty, add a conduct, as in
// 210:two-faced. Those are exaggerate, downplay, two-faced, divisive, erratic, late and silent.
type Command =
  | run(nodes: Forecasters, RunOptions)  // run these nodes, which lead in this order
  // add faulty nodes of each kind to these honest ones
  | attack(forecasts: Forecasts, AttackOptions)
  // publish figures, peaks and warnings for a file's stations (see --brief)
  | bulletin(file: cli.File, BulletinOptions)

type Forecasters = List<Forecaster>
  where it.any(forecaster => forecaster.is_honest()), "needs at least one honest node"

data RunOptions {
  seed: Int = 1,  // decides what late and erratic nodes do
  rounds: Bool,   // show what each honest node made of each round
}

data AttackOptions {
  seed: Int = 1,  // decides what late and erratic nodes do
}

data BulletinOptions {
  seed: Int = 1,  // decides what late and erratic nodes do
  brief: Bool,    // show one line for each station that isn't clear, and count the rest
}

Command is cli.Cli
RunOptions is cli.Cli
AttackOptions is cli.Cli
BulletinOptions is cli.Cli

// What to print, and whether the honest nodes agreed on a figure within their forecasts' range.
// For a bulletin, that has to be so in every hour.
data Answer { text: Text, is_success: Bool }

// Lost output overrides either answer.
spec fn Answer.has_exit_code(self, code: Int) -> Bool {
  code == if io.write_stdout failed _ { 3 } else if @is_success { 0 } else { 1 }
}

// No command can read a clock or the machine's random numbers, so its answer always repeats.
fn run(scenario: Scenario, shows_rounds: Bool) -> Answer uses nothing {
  claim never panics
  claim if is_tolerable(scenario.members()) { result.is_success }
  claim any Scenario.run(played, _) returned nodes {
    played == scenario and result.is_success == are_agreed_in_range(scenario, nodes)
  }

  claim before report.of_run(shown, shown_nodes) {
    any Scenario.run(played, _) returned nodes {
      played == scenario and shown == scenario and shown_nodes == nodes
    }
  }

  var timeline = Timeline.new()
  nodes = scenario.run((round, seen) => if shows_rounds { timeline.record(round, seen) })
  rounds = if shows_rounds { "{timeline.text()}\n" } else { "" }
  Answer {
    text: rounds + report.of_run(scenario, nodes),
    is_success: outcome_for(scenario, nodes) is :agreed(_),
  }
}

fn attack(forecasts: Forecasts, seed: Int) -> Answer uses nothing {
  claim never panics
  claim result.is_success
  claim before answer_for_attacks(tried) {
    any attacks.try_all(given, given_seed) returned all {
      given == forecasts and given_seed == seed and tried == all
    }
  }

  claim any answer_for_attacks(_) returned answer { answer == result }

  answer_for_attacks(attacks.try_all(forecasts, seed))
}

fn answer_for_attacks(tried: [Attack]) -> Answer {
  claim result.is_success == every each in tried { each.outcome is :agreed(_) }
  claim before report.of_attacks(shown) { shown == tried }

  Answer {
    text: report.of_attacks(tried),
    is_success: tried.all(each => each.outcome is :agreed(_)),
  }
}

fn publish(sheet: Sheet, seed: Int, is_brief: Bool) -> Answer uses nothing {
  claim never panics
  claim result.is_success == every station in sheet.stations {
    every hour in station.hours { has_few_faults(hour.entries) }
  }

  claim before of_bulletin(shown) { shown.is_from(sheet, seed) }
  claim before of_brief(shown) { shown.is_from(sheet, seed) }
  claim if is_brief {
    any of_brief(_) returned text { text == result.text }
  } else {
    any of_bulletin(_) returned text { text == result.text }
  }

  bulletin = from_sheet(sheet, seed)
  Answer {
    text: if is_brief { of_brief(bulletin) } else { of_bulletin(bulletin) },
    is_success: bulletin.is_complete(),
  }
}

fn main() -> u8 {
  claim before run(scenario, _) {
    any cli.read<Command> returned :run(nodes, options) {
      scenario.forecasters == nodes and scenario.seed == options.seed
    }
  }

  claim before attack(forecasts, seed) {
    any cli.read<Command> returned :attack(given, options) {
      forecasts == given and seed == options.seed
    }
  }

  claim before publish(sheet, seed, is_brief) {
    any cli.read<Command> returned :bulletin(_, options) {
      seed == options.seed and is_brief == options.brief
    }
      and any parse(given) returned parsed {
        sheet == parsed and any io.read returned contents { given == contents }
      }
  }

  claim if io.read failed _ or parse failed _ { result == 2 and io.write_stdout never called }
  claim cli.read<Command> failed _
    or run called
    or attack called
    or io.read failed _
    or parse failed _
    or publish called
  claim every run(_, _) returned answer { answer.has_exit_code(result) }
  claim every attack(_, _) returned answer { answer.has_exit_code(result) }
  claim every publish(_, _, _) returned answer { answer.has_exit_code(result) }

  // There's one way to print and one way to end, so all lost output gets the same exit code.
  claim (result == 3) == (io.write_stdout failed _)
  claim never uses Stdout except [io.write_stdout, cli.read]
  claim Console.print never called, Console.line never called, Exit.quit never called

  // By default, `cli.read` would print the help and end the program by itself.
  command = cli.read<Command>("surge", prints_help: false) catch e {
    if e.reason != :help { return io.report(2, "surge: {e} (see --help)") }
    return print(e.help.map(line => "{line.unquoted()}\n").join(""), 0)
  }

  answer = match command {
    :run(forecasters, options) => run(Scenario { forecasters, seed: options.seed }, options.rounds)
    :attack(forecasts, options) => attack(forecasts, options.seed)
    :bulletin(file, options) => {
      contents = io.read(file.path()) catch e { return io.report(2, "surge: {e}") }
      sheet = parse(contents) catch BadLine(bad) {
        return io.report(2, "surge: {file}: line {bad.number}: {bad.problem.message}")
      }

      publish(sheet, options.seed, options.brief)
    }
  }

  print(answer.text, if answer.is_success { 0 } else { 1 })
}

// Returns the exit code, which is 3 if the text was lost.
fn print(text: Str, code: u8) -> u8 {
  io.write_stdout(text) catch e { return io.report(3, "surge: output was lost: {e}") }

  code
}
