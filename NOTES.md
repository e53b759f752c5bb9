# Notes

## Open questions about the spec
- **Should other characters that change how a line looks be refused too?** We refuse just the ones that the owner listed. So a name may hold a mark that reverses the text after it (U+202E), and a terminal that obeys it shows the heading backward. And a comment may hold a line separator (U+0085 or U+2028), so an hour that an editor shows on the next line is skipped as part of the comment.

## Rules that must always hold
Rules 1 to 5 hold whenever fewer than a third of the nodes are faulty, whatever those nodes send. Rules 6 to 13 hold however many are faulty.

1. Every honest node publishes, and they all publish exactly the same whole number.
2. The figure is never below the lowest honest forecast, or above the highest.
3. If the honest nodes all begin with one figure, that figure wins.
4. The figure is near the honest median: with h honest nodes and f faulty ones, at least (h − f) / 2 honest forecasts are at or below it, and at least as many are at or above it.
5. An honest node is never counted as faulty by another.
6. A message that misses its deadline is never used, and its sender is counted as faulty by the node that was waiting for it.
7. Nobody can make a run longer: the number of rounds is fixed by the number of nodes.
8. A bulletin never calls a station CLEAR if one of its hours has no figure, or has an honest median at or above the warning level. Nor does a brief one count it as CLEAR.
9. Every figure in a bulletin is the one that all of that hour's honest nodes publish, within their forecasts' range, and no other hour or station affects it.
10. A bulletin never blames a node for an hour in which it was honest.
11. A station's line in a brief bulletin gives the same status and peak as the full bulletin does for that file and seed.
12. A file that's cut in the middle of a line never gives a bulletin.
13. Every hour before the earliest one that a WARNING or WATCH heading names has a figure, and an honest median below the warning level.

## Other rules that a user would notice
- A level is any 64-bit integer. A negative one is below the datum.
- The median of an even number of levels is the lower of the two in the middle.
- Rule 4 is all that "near the honest median" means. With three honest nodes and one faulty, that's their whole range: `run 0:downplay 100 200 300` publishes 100.
- The figure needn't be one of the honest forecasts. It may be a whole number between two of them.
- A slow node is as bad as a liar, so it takes seven nodes to withstand one of each. Among four, the other two may publish different figures without noticing: `run 0:exaggerate 210:late 200 220 --seed 6`.
- With a third or more faulty, `run` still runs, says that nothing is guaranteed, and reports what broke. Its "Figure" line says "none" unless all the honest nodes publish the same one, even if a row shows a level outside the honest range: `run 0:exaggerate 0:two-faced 200 220`.
- An honest node that gives up stays silent, so the others count it as faulty.
- A message that arrives exactly at the deadline is in time.
- A node that missed one deadline stays counted as a fault, but its later messages are still heard.
- Only the leader owes a suggestion, so no other node can miss that round's deadline.
- A node that has given up stops listening, and so counts no more missed deadlines.
- A message of the wrong kind for its round is ignored, and isn't a missed deadline.
- A node also gives up, and publishes nothing, if the first three rounds leave it with no estimate, range or tie-breaker. That takes a third or more to be faulty.
- Every node with a conduct counts as faulty, even a late one that happened to be in time. A faulty node's own forecast only matters if that node is late, or if an erratic node copies it.
- A two-faced node tells the odd-numbered nodes the high level, and the even-numbered ones the low. So where the honest nodes sit decides how they're divided.
- `run` needs at least one honest node. `attack` needs at least three forecasts, and gives its faulty nodes the highest of them as their own.
- Ranks count from 1 at the lowest honest forecast. A figure that ties with several shows all of their ranks. The "Guaranteed" line's ranks take no account of ties, so a tied figure's ranks may reach beyond them.

### In a bulletin
- An hour has a figure exactly when fewer than a third of its entries are faulty. Any other hour names its faulty nodes, and counts once toward the missed deadlines of each that's silent or late, whatever the seed.
- Every hour is run with the same seed, so equal entries give equal figures.
- A station's status is the first that fits: WARNING if a figure reaches the warning level, WATCH if the top of a guaranteed range does, UNKNOWN if an hour has no figure, and CLEAR.
- The peak is the highest figure, at its earliest hour.
- A node's missed deadlines count once for each hour, however many it missed and however many honest nodes saw it.
- The file is UTF-8, and may begin with a byte order mark. A comment may hold any bytes but a CR that isn't just before its newline.
- Only spaces and tabs separate words. Names are compared byte for byte, and printed as they're written.
- The hours ahead and the warning level are read as a forecast is: 64-bit integers, which may have a sign or leading zeros.
- Below a station, any line that doesn't begin with `station` or `nodes` is taken for an hour line. So if a station's only hour line is malformed, the error names that line and not the station's.
- If the file ends before its `nodes` line or its first station, the error names the line after its last, so an empty file gets `line 1`. But if its last line has no newline, the error names that line.
- A line that has a stray CR, or no newline, is refused for that, whatever else is wrong with it. An earlier bad line still comes first, such as a station that has nothing below it but the bad comment. A CR as the file's last byte counts as a missing newline.
- `--brief` lists the warnings and then the watches, each by its WARNING or WATCH hour, and then gives each UNKNOWN station a line. Ties, and the UNKNOWN stations, keep the file's order. The CLEAR stations are only counted, and with none that line is left out.
