# surge

A storm surge unit has several independent forecast nodes, and has to publish one water level although some of them may be broken or lying. This program has the rules that let the nodes agree, and runs them on a simulated network. As long as fewer than a third are faulty, every honest node publishes the same figure, in whole centimeters, near the median of the honest forecasts.

It has three commands. `run` has one group of nodes agree on a figure, `attack` tries every kind of fault against a set of forecasts, and `bulletin` turns a file of forecasts into figures, peaks and flood warnings. Build it with `stet build`, which writes tmp/main.

## Agreeing on one figure
Give `run` each node's forecast. To make a node faulty, add a colon and a conduct:

```
$ tmp/main run 200:exaggerate 200:two-faced 180 195 205 210 240
7 nodes, 2 faulty (2 tolerated), 15 rounds

node  forecast  conduct     publishes
   1       200  exaggerate          -
   2       200  two-faced           -
   3       180  honest            210
   4       195  honest            210
   5       205  honest            210
   6       210  honest            210
   7       240  honest            210

Figure:           210 cm, from every honest node
Rank:             4 of 5
Honest forecasts: 180 195 205 210 240
Honest median:    205 cm
Guaranteed:       195 to 210 cm (rank 2 to 4)
```

The two liars moved the figure one place above the honest median, to 210 cm. The last line is the guaranteed range, which no two faulty nodes could have pushed it out of.

| Conduct | The node |
|-|-|
| exaggerate, downplay | reports a level 5 m above, or below, every honest forecast |
| two-faced | tells half of the nodes the high one, and the rest the low one |
| divisive | gives a two-faced forecast, and then keeps the nodes apart by agreeing with each |
| erratic | passes off some node's level or range as its own, at random |
| late | follows the rules, but about half of its messages miss the 100 ms deadline |
| silent | sends nothing |

Here are some more commands to try:

```
tmp/main run --rounds 0:divisive 195 205 240    # This also shows each round.
tmp/main attack 180 195 205 210 240             # This tries every conduct against these forecasts.
tmp/main run 0:divisive 200 220                 # A third are faulty, so agreement breaks.
```

`attack` adds as many faulty nodes as can be fewer than a third, and seats them first, where they lead, and then last, where they don't. A run always repeats, and `--seed N` varies the late and erratic nodes. Time grows with the cube of the group: 1,000 nodes take about 8 seconds, and 2,000 about a minute. `attack` makes 14 runs, each with half as many nodes again as it has forecasts.

The exit code is 0 if the honest nodes agree on a figure within their forecasts' range (for `attack`, under every fault), and 1 if they don't. It's 2 for a wrong command line, and 3 if output was lost, whether a report or the help.

## Publishing a bulletin
`bulletin [--seed N] [--brief] FILE` makes one run for each hour at each station:

```
$ cat > tmp/surge.txt <<END
nodes north south east west
station Cromer 200
0 150 155 160 165
station Harwich 200
3 0:downplay 100 200 300
station Hoek van Holland 300
0 210 220 215 0:exaggerate
6 305 330 310 -
12 280 290 - 285:late
END
$ tmp/main bulletin tmp/surge.txt
Cromer (200 cm): CLEAR
  +0h 155 cm (155 to 160)
  peak 155 cm at +0h

Harwich (200 cm): WATCH from +3h
  +3h 100 cm (100 to 300)
  peak 100 cm at +3h

Hoek van Holland (300 cm): WARNING from +6h
  +0h 215 cm (210 to 220)
  +6h 310 cm (305 to 330)
  +12h none, faulty: east west
  peak at least 310 cm at +6h

Missed deadlines: east 1, west 2
```

### The file
The `nodes` line comes first, with distinct names. Each station has a distinct name, its warning level, and one or more hour lines. Those have the hours ahead, which rise from 0 or more, and an entry for each node. An entry is written as for `run`, or is `-`, which means `0:silent`.

Words are separated by spaces or tabs, and lines may end in CRLF. Blank lines, and those whose first word begins with `#`, are skipped. A name can't have a `#` anywhere in it, so a comment needs a line of its own. Nor can it have a control character (U+0000 to U+001F, or U+007F to U+009F). A CR anywhere but just before a newline makes its line bad, even in a comment. The last line has to end in a newline, whatever it holds, so a file that's cut in the middle of a line is refused.

### What the bulletin says
An hour's figure is what `run` publishes for its entries with the same seed, and the brackets are that run's guaranteed range. With a third or more faulty, the hour has no figure and names its faulty nodes. A station's status is the first that fits:

| Status | When |
|-|-|
| WARNING from +Nh | a figure is at or above the warning level, first at hour N |
| WATCH from +Nh | the top of a guaranteed range is at or above it, first at hour N, so liars could be hiding a flood |
| UNKNOWN | an hour has no figure |
| CLEAR | otherwise |

An hour is in doubt if it has no figure, or if the top of its guaranteed range is at or above the warning level. If one comes before the hour that a WARNING or a WATCH names, the heading adds the earliest, as in `WARNING from +6h, possibly from +0h`.

The peak is the highest figure, at its earliest hour. It says `at least` if an hour has no figure, and is `unknown` if none has one. The last line counts, for each node, the hours with a figure in which an honest node saw it miss a deadline, and the hours without one in which its entry is `-`, silent or late.

The exit code is 0 if every hour has a figure, whatever the warnings, and otherwise 1. It's 2 for a wrong command line or a file that's unreadable or malformed, when the error names the first bad line, and 3 if output was lost. A bulletin of 100 stations for 120 hours from 13 nodes takes about half a second. The program can read no file but the one that it's given.

### In brief
`--brief` gives just one line to each station that isn't CLEAR, with the same heading and peak as in the full bulletin. This is the brief for the file above:

```
$ tmp/main bulletin --brief tmp/surge.txt
Hoek van Holland (300 cm): WARNING from +6h, peak at least 310 cm at +6h
Harwich (200 cm): WATCH from +3h, peak 100 cm at +3h
CLEAR: 1 station
Missed deadlines: east 1, west 2
```

Warnings come first and then watches, each with the soonest first, and ties keep the file's order. That goes by the WARNING or WATCH hour, and not by `possibly from`. UNKNOWN stations follow in the file's order, since a missing hour could hide a flood. The CLEAR line is left out if no station is clear. The exit codes and the errors are those of the full bulletin.

## Limits
- **The commands take a node to be faulty only if it's marked,** with a conduct or a `-`. A plain number counts as an honest forecast, however wrong it is. So unmarked liars can shift the honest median and the guaranteed range, and make a flooding station CLEAR.
- **A peak and a WARNING rest on the figure,** which liars can move anywhere in its guaranteed range. A brief doesn't show that range.
- **A cut exactly between lines can't be seen.** If what's left is a good file, it gives a bulletin without the lost hours and stations, and may call a flooding station CLEAR.
- **A station's last word is its level,** however implausible. If only a station's own line is commented out, its hours join the station above.
- **A bulletin's last line counts missed deadlines,** and not lies.
- **Only a newline ends a line,** and only the characters listed above are refused. A name may hold U+202E, which reverses text on some terminals. A comment may hold U+0085 or U+2028, which some editors show as a new line, and whatever follows those on that line is skipped.

## How the nodes agree
Of n nodes, t = (n − 1) / 3 may be faulty, rounded down, and n − t are a quorum. In the first three rounds, each node:
1. sends its **forecast**, and takes the median of what it hears as its level;
2. sends that **estimate**, and drops the t lowest and t highest that it hears, which leaves its range;
3. sends its **range**, and finds a tie-breaker that's inside a quorum's ranges.

Then the first t + 1 nodes lead in turn, for four rounds each:
1. Everyone **votes** for their level.
2. Whoever heard a quorum for one level **endorses** it. More than t endorsements make a node take that level, and a quorum of them locks it for this turn.
3. The leader **suggests** the endorsed level, or else its tie-breaker.
4. A node **supports** the suggestion only if it's the node's own level or inside its range. More than t supporters move every node that isn't locked.

A node counts anyone who misses a deadline as faulty. If it counts more than t, it publishes nothing. The rules are in src/node.stet.

## What's proved
The proofs are about values, and not the text that's read or printed. They assume that honest nodes' messages arrive by the deadline, that nobody can send in another's name, and that memory doesn't run out. The limits above apply to them too. `stet prove` checks them, and `stet prove --list-claims` gives their exact words.

These hold for any number of nodes, any forecasts, and anything that the faulty nodes send or hold back:
- **The honest nodes agree,** if fewer than a third are faulty. They all publish the same whole number, and none counts another as faulty. The figure is within their forecasts' range, so if they all begin with one figure, it wins.
- **That figure is near the honest median.** With h honest nodes and f faulty ones, at least (h − f) / 2 honest forecasts are at or below it, and at least as many are at or above it. With three honest nodes and one faulty, that allows their whole range.
- **A late message is never used,** however many are faulty. A node hears exactly the messages that reach it in time, and counts the sender of a late or missing one as faulty for the rest of the run. The exceptions are that only the leader owes a suggestion, and that a node which has given up no longer listens.
- **A run always ends,** after exactly 3 + 4(t + 1) rounds, and no message can crash or hang a node.

These hold for the commands:
- **The report of `run` or `attack` is given the results of the nodes and the seed that were read.** It has a guaranteed range exactly when fewer than a third are faulty, and that holds just the levels that are near the honest median. The ranks of its ends and of the figure are their places among the sorted honest forecasts, with all of the figure's ties.
- **`attack` tries every faulty conduct,** seated first and then last, with as many faults as are tolerated, and the honest nodes withstand each one.
- **The exit code is 3 exactly when writing to standard output failed.** Otherwise a report or a bulletin gets 0 or 1 as said above, and a file that can't be read or is refused gets 2 and no bulletin. No command can panic while it parses a file, runs the nodes or writes up its report.

These hold for a bulletin:
- **A heading hides no flood or gap.** Every hour of a station that's called or counted CLEAR has a figure, and an honest median below the warning level. So does every hour before the earliest that a WARNING or WATCH heading names. With an even number of honest forecasts, both middle ones are below the level.
- **Each hour stands alone.** Every station and hour that was read is kept, in order. An hour has a figure exactly when fewer than a third of its entries are faulty. The figure and its range come from a run of just those entries with the given seed, in which all of the honest nodes publish it.
- **Statuses, `possibly from` hours, peaks and missed deadlines follow the rules above,** where a status and a peak are dated by the first such hour in the file. No node is blamed for an hour in which it was honest. A brief is made from the same figures, lists each station that isn't CLEAR once, in the order given above, and counts exactly the rest.
- **A file is refused** if it doesn't end in a newline, or has a CR anywhere but just before one. No name in a bulletin has a `#` or a control character.

## What's only tested
`stet test --scripts` runs the tests.
- **Reading the input is only tested.** That covers the command line's words, what a file's words mean, and that no station or hour is skipped. It also covers which characters count as controls, which other files are accepted or refused (such as those whose hours don't rise), and which line an error names.
- **So is all of the printed text,** including that it shows the proved values, which nodes it lists as faulty, and when it says `at least`. On generated input, `run` is compared with a plain model, a bulletin with one `run` for each hour, and a brief with a search of the full bulletin. The `attack` and `--rounds` tables are compared with examples.
- **So are the simulator's details.** Each conduct does what its name says, though the guarantees don't rely on that. The deadline is 100 ms, a node that has given up sends and publishes nothing, and a silent node is always seen to miss a deadline in an hour with a figure. A run repeats, and `--seed` varies only the late and erratic nodes. The compiler also checks that no command reads a clock or the machine's random numbers.
