# Notes

## Open questions about the spec
- **How near is "near the honest median"?** The spec gives no number. We promise rule 4: with f faulty nodes, the figure is at most (f + 1) / 2 places from the middle of the sorted honest forecasts. With three honest nodes and one faulty, that's their whole range: `run 0:downplay 100 200 300` publishes 100.
- **What happens when a third or more are faulty?** The spec promises nothing. The simulator still runs, says that nothing is guaranteed, and reports what broke. Two things may then surprise, and `run 0:exaggerate 0:two-faced 200 220` shows both:
  - The "Figure" line says "none" unless all the honest nodes publish the same one, although some may have published a level outside the honest range, here 720. Only their rows show it. Should the line say so too?
  - An honest node that gives up falls silent, so the others count it as faulty. That helps them to give up too. Should it announce that it has given up instead?
- **Is a slow node as bad as a liar?** We read "a missed deadline counted as a fault" as yes. So one liar and one slow node among four are too many, and the other two may publish different figures without noticing: `run 0:exaggerate 210:late 200 220 --seed 6`. It takes seven nodes to withstand both.
- **Must the figure be one of the honest forecasts?** We read "near the honest median" as no: it may be a whole number between two of them.

## Rules that must always hold
Rules 1 to 5 hold whenever fewer than a third of the nodes are faulty, whatever those nodes send. Rules 6 and 7 hold however many are faulty.

1. Every honest node publishes, and they all publish exactly the same whole number.
2. The figure is never below the lowest honest forecast, or above the highest.
3. If the honest nodes all begin with one figure, that figure wins.
4. The figure is near the honest median: with h honest nodes and f faulty ones, at least (h − f) / 2 honest forecasts are at or below it, and at least as many are at or above it.
5. An honest node is never counted as faulty by another.
6. A message that misses its deadline is never used, and its sender is counted as faulty by the node that was waiting for it.
7. Nobody can make a run longer: the number of rounds is fixed by the number of nodes.

## Other rules that a user would notice
- A level is any 64-bit integer. A negative one is below the datum.
- The median of an even number of levels is the lower of the two in the middle.
- A message that arrives exactly at the deadline is in time.
- A node that missed one deadline stays counted as a fault, but its later messages are still heard.
- Only the leader owes a suggestion, so no other node can miss that round's deadline.
- A node that has given up stops listening, and so counts no more missed deadlines.
- A message of the wrong kind for its round is ignored, and isn't a missed deadline.
- A node also gives up, and publishes nothing, if the first three rounds leave it with no estimate, range or tie-breaker. That takes a third or more to be faulty.
- Every node with a conduct counts as faulty, even a late one that happened to be in time. A faulty node's own forecast only matters if that node is late, or if an erratic node copies it.
- A two-faced node tells the odd-numbered nodes the high level, and the even-numbered ones the low. So where the honest nodes sit decides how they're divided.
- `run` needs at least one honest node. `attack` needs at least three forecasts, and gives its faulty nodes the highest of them as their own.
- Ranks count from 1 at the lowest honest forecast. A figure that ties with several shows all of their ranks. The "Guaranteed" line's ranks take no account of ties, so a tied figure's ranks may reach beyond them.
