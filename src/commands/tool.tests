// Helpers for the tests in this folder, which run the real main on a simulated machine.
import server/scenarios { CommandResult, run_command, write_file }
import ../main

pub fn with_tool(scene: fn()) { scenarios.run(main.main, autostart: false, scene) }

// Returns the lines of a successful command's output that have this text in them.
pub fn lines_with(text: Str, command: Str) -> List<Text> {
  result = run_command(command)
  expect result.exit_code == 0 and result.stderr == ""
  result.stdout.lines().filter(line => line.contains(text)).map(line => "{line}")
}

pub fn bulletin_from(contents: Str, options: Str = "") -> CommandResult {
  write_file("surge.txt", contents)
  run_command("bulletin {options} surge.txt")
}

// An untidy file of eight lines, with tabs, CRLF, comments and levels below the datum.
pub fn evening_issue(last_ending: Str, title: Str = "issue", name: Str = "Pier") -> Text {
  "# evening {title}\r\n\r\nnodes\tsolo\r\nstation  {name}   7\t-20\r\n"
    + "  # below the datum\r\n0 -35\r\n1\t-21\r\n120 -21{last_ending}"
}
