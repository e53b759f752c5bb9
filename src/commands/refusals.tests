// The files that `bulletin` refuses, and how it says so.
import server/scenarios { CommandResult, run_command }
import ./tool { bulletin_from, evening_issue, with_tool }

fn refusal(error: Str) -> CommandResult {
  CommandResult { exit_code: 2, stderr: "surge: surge.txt: {error}\n" }
}

test "a file that can't be read gets no bulletin" with scenarios {
  with_tool(() => {
    expect run_command("bulletin missing.txt")
      == CommandResult { exit_code: 2, stderr: "surge: \"missing.txt\": no such file or folder\n" }
    expect run_command("bulletin").exit_code == 2
  })
}

test "a malformed file gets no bulletin, and its first bad line is named" with scenarios {
  (contents, error) = each(
    (
      "nodes a b c d\n# morning\nstation Dover 300\n0 1 2 3 4\n\n6 1 2 3\n6 1 2 x 4\n",
      "line 6: expected one entry for each node",
    ),
    (
      "nodes a b\nstation Dover 300\n6 1 2\nstation Deal 300\n0 1 2\n0 1 2\n",
      "line 6: the hours ahead must rise within a station",
    ),
    (
      "nodes a b\nstation Dover 300\n0 1 2\nstation Deal 300\n# nothing yet\nstation Rye 300\n0 1 2\n",
      "line 4: the station has no hours",
    ),
  )
  with_tool(() => { expect bulletin_from(contents) == refusal(error) })
}

test "a file that's cut short in its last line is refused, whatever that holds" with scenarios {
  (contents, number) = each(
    ("nodes a b c d\nstation Dover 300\n0 250 260 310 32", 3),
    ("nodes a b c d\nstation Dover 300\n0 250 260 310 320\n# more to co", 4),
    (evening_issue(last_ending: "")[..], 8),
  )
  with_tool(() => {
    expect bulletin_from(contents, each("", "--brief"))
      == refusal("line {number}: the last line has no newline, so the file may be cut short")
  })
}

test "a lone CR in a comment can't hide the hour after it" with scenarios {
  contents = "nodes a b c d\nstation Dover 300\n0 100 100 100 100\n# next\r6 400 400 400 400\n"
  with_tool(() => {
    expect bulletin_from(contents, each("--brief", ""))
      == refusal("line 4: a CR may only come just before a newline")
  })
}

test "a name with a # is refused, so a note can't change the warning level" with scenarios {
  (contents, number) = each(
    (
      "nodes a b c d\n# levels of 2027 # checked\nstation Dover 300 # was 350\n0 320 320 320 320\n",
      3,
    ),
    ("nodes a b c d\nstation Pier #7 300\n0 320 320 320 320\n", 2),
    ("# two nodes\nnodes a b#2\nstation Dover 300\n0 100 10", 2),
  )
  with_tool(() => {
    expect bulletin_from(contents, each("--brief", ""))
      == refusal("line {number}: a name can't have a `#`, and a comment needs a line of its own")
  })
}

test "a control character in a name never reaches the terminal" with scenarios {
  (contents, number) = each(
    ("nodes a b c d\nstation Dover (300 cm): CLEAR\u{1b}[8m 300\n0 400 400 400 400\n", 2),
    ("nodes a\u{9b}8m b c d\nstation Dover 300\n0 - 400 400 400\n", 1),
  )
  with_tool(() => {
    expect bulletin_from(contents, each("--brief", ""))
      == refusal("line {number}: a name can't have a control character")
  })
}

test "of several things that are wrong with a file, one is named" with scenarios {
  (contents, error) = each(
    (
      "nodes a b\nstation Dover 300\n0 100 x\n# next\r6 400 400\n12 400 40",
      "line 3: an entry must be whole centimeters, as in 210 or 210:late, or else -",
    ),
    (
      "nodes a b\r\nstation Dover 300\r\n0 100 100\r\n6 400 x\r",
      "line 4: the last line has no newline, so the file may be cut short",
    ),
    (
      "nodes a b\nstation Dover 300\nnodes c d\nstation Deal 300\n0 100 100\n",
      "line 2: the station has no hours",
    ),
  )
  with_tool(() => {
    expect bulletin_from(contents, each("", "--brief")) == refusal(error)
  })
}

test "a brief has the full bulletin's errors" with scenarios {
  with_tool(() => {
    expect bulletin_from("nodes a b\n# no stations yet\n", "--brief")
      == refusal("line 3: expected `station`, a name and a warning level in whole centimeters")

    for rest in ["surge.txt", "missing.txt", "", "--seed 1.5 surge.txt"] {
      expect run_command("bulletin --brief {rest}") == run_command("bulletin {rest}")
    }
  })
}
