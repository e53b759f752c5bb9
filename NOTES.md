# Notes

## Open questions about the spec
- **How near is "near the honest median"?** The spec gives no number. We promise half a place in the sorted honest forecasts for each faulty node, as rule 4 says.
- **What happens when a third or more are faulty?** The spec promises nothing. The simulator still runs, says that nothing is guaranteed, and reports what broke.
- **Must the figure be one of the honest forecasts?** We read "near the honest median" as no: it may be a whole number between two of them.

## Rules that must always hold
Rules 1 to 4 hold whenever fewer than a third of the nodes are faulty, whatever those nodes send.

1. Every honest node publishes, and they all publish exactly the same whole number.
2. The figure is never below the lowest honest forecast, or above the highest.
3. If the honest nodes all begin with one figure, that figure wins.
4. The figure is near the honest median: with h honest nodes and f faulty ones, at least (h − f) / 2 honest forecasts are at or below it, and at least as many are at or above it.
5. Nobody can hold up the figure: the number of rounds is fixed by the number of nodes.
6. A message that misses its deadline is never used, and its sender is counted as faulty. An honest node is never counted as faulty by another.

## Other rules that a user would notice
- A level is any 64-bit integer. A negative one is below the datum.
- The median of an even number of levels is the lower of the two in the middle.
- A message that arrives exactly at the deadline is in time.
- A node that missed one deadline stays counted as a fault, but its later messages are still heard.
- Only the leader owes a suggestion, so no other node can miss that round's deadline.
- A node that has given up stops listening, and so counts no more missed deadlines.
- A message of the wrong kind for its round is ignored, and isn't a missed deadline.
- A node also gives up, and publishes nothing, if the first three rounds leave it with no estimate, range or tie-breaker. That takes a third or more to be faulty.
- Every node with a conduct counts as faulty, even a late one that happened to be in time. A faulty node's own forecast only matters if that node is late, or if an erratic node copies it.
- `run` needs at least one honest node. `attack` needs at least three forecasts, and gives its faulty nodes the highest of them as their own.
- Ranks count from 1 at the lowest honest forecast. A figure that ties with several shows all of their ranks.
