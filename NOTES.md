# Notes

## Open questions
None.

## What must always hold
1. Everyone who decides my order decides the same, and every answer that I get is true, however often and wherever I retry. So an order that I was told succeeded is never aborted, and one that I was told failed is never committed.
2. An order is committed exactly when its staging record and all the writes that it lists are stored, whether or not anyone knows yet.
3. A write or a record that was found missing never lands afterward, even by a retry.
4. No other write to the same lot stands in for the listed one, whether it's an earlier one or another order's.
5. A lot never has more reserved than it has in stock.
6. My order reserves its stock at most once, however I retry. If it's committed, the last quantity that I asked of each lot is reserved for it, and stays reserved.
7. The evidence that's printed for a verdict is true, and is enough for that verdict.
8. Once the nodes are up and packets get through, no stock stays held for an abandoned order.
9. With automatic retries, every customer has heard a verdict when the run ends.
10. With enough stock, no fault, crash or `recover` line, and a latency of at most 60,000 ms, my order succeeds in one round trip.
11. Even while the keeper is down, my recovering coordinator keeps asking the other lots about each listed write that it has no answer about.
12. Once my coordinator has heard that a lot can't fill my order, I'm told in that millisecond, even if the keeper is down.
13. Whenever a coordinator decides my order, it sends the verdict to all of the order's other lots. Each lot that gets an abort frees the order's stock at once.

## Other rules
These are the ones that neither SPEC.md nor README.md gives.

### Nodes and recoveries
- Nothing that a node has stored or blocked is ever cleaned up.
- Until a lot has the verdict, it holds the largest quantity that it has stored for the order. An earlier write that arrives after a later one was stored or blocked is refused.
- A node keeps the answers that it hears only while it's coordinating, recovering or has stored a part of the order. A crash loses its answers and its recoveries, and it then goes back only to the orders that it has stored a part of.
- The keeper and the other lots count their wait for a verdict from when they first store a part of the order, and start again after a restart. So a lot that has stored nothing starts no recovery by itself.
- A recovery repeats its unanswered checks after 100 ms, and then doubles the wait, up to a minute, whatever the latency.
- With no answer about the record, a recovery first checks only that. Each time that a coordinator repeats this check, its checks of the other lots follow, in the writes' order. It's a repeat even if the recovery began before the node took a try, or a `recover` line sets it off.
- A `recover` line does nothing, and prints nothing, at a node that has the verdict.

### Tries
- A node that's down does nothing about a try. One that has the verdict sends nothing and answers at once, even if a recovery aborted the order before it was placed.
- A node that knows of a blocked listed write when it takes a try sends the order, and then aborts, before even its packets to itself arrive.
- A node that takes a retry keeps its answers and any recovery, and its wait as a coordinator starts afresh. If it's recovering, its next checks come then, and its later waits go on doubling from where they were.
- Every coordinator answers, so a customer may be told the verdict more than once.
- Only a retry sends a lost write or record again. Unless that arrives before a recovery's check, the loss of the record or a listed write aborts the order.
- Automatic retries are timed from the order, even if it was placed at a node that was down. An `at` retry changes neither their timetable nor whose turn is next.

### The simulation
- Every crashed node restarts, and crashes that overlap end with the later one. A run ends when nothing is left to happen, so `lose 100%` is refused.
- Within one millisecond, restarts come first, then the scenario's `at` lines in their order, and then packets and alarms. An automatic retry waits until nothing else is left, even what an earlier retry set off, so an answer in that millisecond prevents it. Several go in the order of their `order` lines.
- What a node sends to itself arrives at once, before any of those, and no fault touches it.
- A packet has at most one mishap. A fault that names it comes first, and then the chances of loss, delay and repeat, in that order. Several faults for the same packet take one sending each, and a fault that never happens gets a note in the report.

### Scenarios and options
- Of two `seed`, `latency` or `retry after` lines, or two chances of one kind, the later counts.
- A `retry after` line covers all orders, wherever it stands. It names at least one node, and none twice.
- An `at` retry can't be timed before its order, but may share its millisecond.
- A scenario's times, stocks and quantities go up to 4,294,967,295, and a quantity is at least 1. So that its times fit, `random` makes 0 to 25,000,000 orders, and it takes 1 to 4,294,967,295 lots.
- A message that gives a range gives just the numbers that are accepted in that place. So a retry's time starts at its order's, and the shortest latency ends at the longest.

### The report
- One blocked write is enough for an abort, so the evidence may show "no answer yet" for others. If the record was found missing, the evidence shows no writes.
- An order's verdict is "none" if no part of it was ever stored, and no node stayed up long enough to decide it.
- `tries` also counts the tries at nodes that were down. A wait runs from the order's time, and the median of an even count is the lower middle one.
