# Notes

## Open questions about the spec
There are none.

## Rules that must always hold
Rules 1 to 4 hold whenever fewer than a third of the nodes are faulty, whatever those nodes send. Rules 5 to 11 hold however many are faulty.

1. Every honest node publishes, and they all publish exactly the same whole number.
2. The figure is never below the lowest honest forecast, or above the highest. So if the honest nodes all begin with one figure, that figure wins.
3. The figure is near the honest median: with h honest nodes and f faulty ones, at least (h − f) / 2 honest forecasts are at or below it, and at least as many are at or above it.
4. An honest node is never counted as faulty by another.
5. A message that misses its deadline is never used, and its sender is counted as faulty by the node that was waiting for it.
6. Nobody can make a run longer: the number of rounds is fixed by the number of nodes.
7. Every hour that a bulletin or a brief passes as safe has a figure, and an honest median below the warning level. Those are all the hours of a station that's called or counted CLEAR, and the hours before the earliest one that a WARNING or WATCH heading names.
8. Every figure in a bulletin is the one that all of that hour's honest nodes publish, within their forecasts' range, and no other hour or station affects it.
9. A bulletin never blames a node for an hour in which it was honest.
10. A station's line in a brief gives the same status and peak as the full bulletin does for that file and seed.
11. A file that's cut in the middle of a line never gives a bulletin.

## Other rules that a user would notice
### Levels and ranks
- A forecast, a warning level and the hours ahead are 64-bit integers, which may have a sign or leading zeros. A negative level is below the datum.
- The median of an even number of levels is the lower of the two in the middle.
- The figure needn't be one of the honest forecasts. It may be a whole number between two of them.
- Ranks count from 1 at the lowest honest forecast. The "Guaranteed" line's ranks take no account of ties, so a tied figure's ranks may reach beyond them.

### Nodes and faults
- A message that arrives exactly at the deadline is in time, and a node that missed one deadline is still heard in later rounds.
- A message of the wrong kind for its round is ignored, and isn't a missed deadline.
- Besides counting too many faults, a node gives up if the first three rounds leave it with no estimate, range or tie-breaker. Either takes a third or more to be faulty. It then stays silent, so the others count it as faulty.
- Every node with a conduct counts as faulty, even a late one that happened to be in time. So it takes seven nodes to withstand a slow node and a liar. Among four, the other two may publish different figures without noticing: `run 0:exaggerate 210:late 200 220 --seed 6`.
- A faulty node's own forecast only matters if that node is late, or if an erratic node copies it.
- A two-faced node tells the odd-numbered nodes the high level, and the even-numbered ones the low. So where the honest nodes sit decides how they're divided.
- With a third or more faulty, `run` still runs, says that nothing is guaranteed, and reports what broke. Its "Figure" line says "none" unless all the honest nodes publish the same one, even if a row shows a level outside the honest range: `run 0:exaggerate 0:two-faced 200 220`.
- `run` needs at least one honest node. `attack` needs at least three forecasts, and gives its faulty nodes the highest of them as their own.

### A bulletin's file
- The file is UTF-8, and may begin with a byte order mark. A comment needn't be UTF-8.
- Names are compared byte for byte, and printed as they're written, with one space between the words of a station's name.
- Below a station, any line that doesn't begin with `station` or `nodes` is taken for an hour line. So if a station's only hour line is malformed, the error names that line and not the station's.
- A line that has a stray CR, or no newline, is refused for that, whatever else is wrong with it. A CR as the file's last byte counts as a missing newline. An earlier bad line still comes first, such as a station that has nothing below it but the bad comment.
- If no line is bad, but the file ends before its `nodes` line or its first station, the error names the line after its last. So an empty file gets `line 1`.
