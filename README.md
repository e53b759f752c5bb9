# surge

Forecast nodes agree on one storm surge level, in whole centimeters, although some of them may be broken or lying. This program has the rules that each node follows, a simulated network, and a command that attacks the nodes and shows the figure's rank among the honest forecasts, or publishes a whole bulletin with peaks and warnings.

## Running it
Build it with `stet build`, which writes tmp/main. A node is its forecast, and a faulty one has a conduct too:

```
$ tmp/main run 200:exaggerate 200:two-faced 180 195 205 210 240
7 nodes, 2 faulty (2 tolerated), 15 rounds

node  forecast  conduct     publishes
   1       200  exaggerate          -
   2       200  two-faced           -
   3       180  honest            210
   4       195  honest            210
   5       205  honest            210
   6       210  honest            210
   7       240  honest            210

Figure:           210 cm, from every honest node
Rank:             4 of 5
Honest forecasts: 180 195 205 210 240
Honest median:    205 cm
Guaranteed:       195 to 210 cm (rank 2 to 4)
```

    tmp/main run --rounds 0:divisive 195 205 240    # also shows each round
    tmp/main attack 180 195 205 210 240             # tries every conduct against these forecasts
    tmp/main run 0:divisive 200 220                 # a third are faulty, and agreement breaks

| Conduct | The node |
|-|-|
| exaggerate, downplay | reports a level 5 m above, or below, every honest forecast |
| two-faced | tells half of the nodes the high one, and the rest the low one |
| divisive | gives a two-faced forecast, and then keeps the nodes apart by agreeing with each |
| erratic | passes off some node's level or range as its own, at random |
| late | follows the rules, but about half of its messages miss the 100 ms deadline |
| silent | sends nothing |

`attack` adds as many faulty nodes as can be fewer than a third, and seats them first, where they lead, and then last, where they don't. A run always repeats, and `--seed N` varies the late and erratic nodes. Time grows with the cube of the group: 1,000 nodes take about 8 seconds, and 2,000 about a minute. `attack` makes 14 runs, each with half as many nodes again as it has forecasts.

The exit code is 0 if the honest nodes agree on a figure within their forecasts' range (for `attack`, under every fault), 1 if they don't, 2 for a wrong command line, and 3 if output was lost, whether a report or the help.

## A whole bulletin
`bulletin [--seed N] [--brief] FILE` makes one run for each hour at each station:

```
$ cat surge.txt
nodes north south east west
station Hoek van Holland 300
0 210 220 215 0:exaggerate
6 305 330 310 -
12 280 290 - 285:late
$ tmp/main bulletin surge.txt
Hoek van Holland (300 cm): WARNING from +6h
  +0h 215 cm (210 to 220)
  +6h 310 cm (305 to 330)
  +12h none, faulty: east west
  peak at least 310 cm at +6h

Missed deadlines: east 1, west 2
```

The `nodes` line comes first, with distinct names. Each station has a distinct name, its warning level, and one or more hour lines. Those have the hours ahead, which rise from 0 or more, and an entry for each node. An entry is written as for `run`, or is `-`, which means `0:silent`. Words are separated by spaces or tabs, lines may end in CRLF, and blank lines and those whose first word begins with `#` are skipped. A name can't have a `#` anywhere in it, so a comment needs a line of its own. Nor can it have a control character (U+0000 to U+001F, or U+007F to U+009F). A CR anywhere but just before a newline makes its line bad, even in a comment.

The last line has to end in a newline, whatever it holds, so a file that's cut in the middle of a line is refused. **A cut exactly between lines can't be seen.** If what's left is a good file, it gives a bulletin without the lost hours and stations, and may call a flooding station CLEAR.

An hour's figure is what `run` publishes for its entries with the same seed, and the brackets are that run's guaranteed range. With a third or more faulty, it has no figure and names its faulty nodes. A station's status is the first that fits:

| Status | When |
|-|-|
| WARNING from +Nh | a figure is at or above the warning level, first at hour N |
| WATCH from +Nh | the top of a guaranteed range is, so liars could be hiding a flood |
| UNKNOWN | an hour has no figure |
| CLEAR | otherwise |

An hour is in doubt if it has no figure, or if the top of its guaranteed range is at or above the warning level. If one comes before the hour that a WARNING or a WATCH names, the heading adds the earliest, as in `WARNING from +6h, possibly from +0h`.

The peak is the highest figure, at its earliest hour. It says `at least` if an hour has no figure, and is `unknown` if none has one. The last line counts, for each node, the hours with a figure in which an honest node saw it miss a deadline, and the hours without one in which its entry is `-`, silent or late.

The exit code is 0 if every hour has a figure, whatever the warnings, and otherwise 1. It's 2 for a wrong command line or a file that's unreadable or malformed, when the error names the first bad line, and 3 if output was lost. 100 stations for 120 hours from 13 nodes take about half a second. The program can read no file but the one that it's given.

### In brief
`--brief` gives just one line to each station that isn't CLEAR, with the same heading and peak as in the full bulletin:

```
$ tmp/main bulletin --brief coast.txt
Hoek van Holland (300 cm): WARNING from +6h, peak at least 310 cm at +6h
Harwich (200 cm): WATCH from +3h, peak 100 cm at +3h
Whitby (300 cm): UNKNOWN, peak at least 100 cm at +0h
CLEAR: 97 stations
Missed deadlines: east 2, west 3
```

Warnings come first and then watches, each with the soonest first, and ties keep the file's order. That goes by the WARNING or WATCH hour, and not by `possibly from`. UNKNOWN stations follow in the file's order, since a missing hour could hide a flood. The CLEAR line is left out if no station is clear. The exit codes and the errors are those of the full bulletin.

## How the nodes agree
Of n nodes, t = (n − 1) / 3 may be faulty, rounded down, and n − t are a quorum. In the first three rounds, each node:
1. sends its **forecast**, and takes the median of what it hears as its level;
2. sends that **estimate**, and drops the t lowest and t highest that it hears, which leaves its range;
3. sends its **range**, and finds a tie-breaker that's inside a quorum's ranges.

Then the first t + 1 nodes lead in turn, for four rounds each:
1. Everyone **votes** for their level.
2. Whoever heard a quorum for one level **endorses** it. More than t endorsements make a node take that level, and a quorum of them locks it for this turn.
3. The leader **suggests** the endorsed level, or else its tie-breaker.
4. A node **supports** the suggestion only if it's the node's own level or inside its range. More than t supporters move every node that isn't locked.

A node counts anyone who misses a deadline as faulty. If it counts more than t, it publishes nothing. The rules are in src/node.stet.

## What's proved
These limits apply to everything here:
- **The commands take a node to be faulty only if it's marked,** with a conduct or a `-`. A plain number counts as an honest forecast, however wrong it is. So unmarked liars can shift the honest median and the guaranteed range, and make a flooding station CLEAR.
- **The proofs are about values, and not text.** Reading the command line and the file is only tested, and so is printing the right values in the right words.
- They assume that honest nodes' messages arrive by the deadline, that nobody can send in another's name, and that memory doesn't run out.
- A peak and a WARNING rest on the figure, which liars can move anywhere in its guaranteed range. A brief doesn't show that range.
- A station's last word is its level, however implausible. If only a station's own line is commented out, its hours join the station above.
- The bulletin's last line counts missed deadlines, and not lies.
- Only a newline ends a line, and only the characters listed above are refused. A name may hold U+202E, and a comment U+0085 or U+2028, so whatever follows those on the comment's line is skipped.

With fewer than a third faulty, for any number of nodes, any forecasts, and anything that the faulty nodes send or hold back (src/guarantees.stet):
- Every honest node publishes, and they all publish the same whole number.
- It's never outside the honest forecasts' range.
- If the honest nodes all begin with one figure, that figure wins.
- It's near the honest median. With h honest nodes and f faulty ones, at least (h − f) / 2 honest forecasts are at or below it, and at least as many are at or above it. With three honest nodes and one faulty, that allows their whole range.
- No honest node counts another as faulty.

However many are faulty (src/deadlines.stet, src/network.stet and src/node.stet):
- A message that misses its deadline is never used, in that round or a later one. Each node hears exactly the messages that reached it in time.
- A node counts the sender of a late or missing message as faulty, and no later round clears it. There are two exceptions: only the leader owes a suggestion, and a node that has given up no longer listens.
- A run is finished after exactly 3 + 4(t + 1) rounds, and no message can crash or hang the node that hears it.

For `run` and `attack` (src/main.stet, src/simulation.stet, src/attacks.stet, src/promise.stet and src/rank.stet):
- The nodes and the seed that were read are the ones that are run, to the last round, and the report is given that run's results.
- `attack` tries every faulty conduct, seated first and then last, with as many faults as are tolerated. Each time, the honest nodes publish one figure near their median.
- There's a guaranteed range exactly when fewer than a third are faulty. It has every level that's near the honest median, as defined above, and no other. Its ranks are those of its two ends.
- A figure's rank is its place among the sorted honest forecasts, with all of its ties.
- Unless output is lost, the exit code is 0 if the honest nodes agreed on a figure within their forecasts' range, and otherwise 1. So with fewer than a third faulty it's 0.

For a bulletin, whatever the faulty nodes send (src/sheet.stet, src/reading.stet, src/bulletin.stet, src/brief.stet and src/main.stet):
- A station is never CLEAR, or counted as CLEAR in a brief, if one of its hours has no figure, or has an honest median at or above the warning level. With an even number of honest forecasts, that holds for both of the middle ones.
- Every hour before the earliest one that a WARNING or WATCH heading names has a figure, and an honest median below the warning level. A heading has a `possibly from` hour exactly when an hour before its WARNING or WATCH is in doubt, and it's the earliest of those.
- An hour has a figure exactly when fewer than a third of its entries are faulty. The figure and its range are those of a run of just those entries with the given seed, so no other hour or station affects them. All of the honest nodes publish that figure, and it's within their forecasts' range.
- A node is never blamed for an hour in which it was honest. Its count is exactly the hours with a figure in which an honest node saw it miss a deadline, and those without one in which it's marked silent or late. It's only tested that, in an hour with a figure, a silent node is always seen to miss one.
- The bulletin keeps every station and hour that was read, in order. It's only tested that none is skipped while the file is read.
- A station's status is the first in the table that fits, and its peak is its highest figure. Each is dated by the first such hour in the file.
- A brief is made from the same figures as the full bulletin. It lists each station that isn't CLEAR once, in the order given above, and counts exactly the rest.
- A file that doesn't end in a newline is refused, so one that's cut in the middle of a line never gives a bulletin. Nor does a file with a CR anywhere but just before a newline.
- No station or node in a bulletin has a `#` or a control character in its name. Which characters count as controls is only tested, and so is that other names are accepted.
- Unless output is lost, the exit code is 0 if every hour has a figure, and otherwise 1. A file that can't be read or is refused gets 2, and no bulletin.

For every command (src/main.stet and src/sheet.stet):
- It can't panic while it parses a file, runs the nodes or writes up its report.
- The exit code is 3 exactly when writing to standard output failed.

## What's only tested
- Reading the command line's words as forecasts, conducts and options.
- Reading a bulletin's file: that no station or hour is skipped, what its words mean, which other files are refused (such as those whose hours don't rise), and which line the error names.
- That each simulated conduct does what its name says. The guarantees don't rely on that.
- That the deadline is 100 ms, and that a node which has given up sends and publishes nothing.
- That `--seed` varies the late and erratic nodes and no others, and that a run repeats. The compiler also checks that no command reads a clock or the machine's random numbers.
- All of the printed text, including that the "Guaranteed" and "Rank" lines show the proved numbers. For `run`, it's compared with a plain model on generated groups. The `attack` and `--rounds` tables are compared with examples.
- A bulletin's text, including that it shows the proved figures, statuses, `possibly from` hours, peaks and counts, which nodes it lists as faulty, and when it says `at least`. It's compared with the reports of one `run` for each hour, on generated files.
- A brief's text, including that it shows the proved list and count, and that each line has the full bulletin's heading and peak. It's compared with a search of the full bulletin's text, on generated files.
