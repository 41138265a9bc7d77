# Notes

## Open questions
None.

## What must always hold
1. An order that I was told succeeded is never aborted, and one that I was told failed is never committed. Everyone who decides an order decides the same.
2. An order is committed exactly when its staging record and all the writes that it lists are stored, whether or not anyone knows yet.
3. A write or a record that was found missing never lands afterward.
4. An earlier write to the same lot never stands in for the listed one.
5. A lot never has more reserved than it has in stock, and what a committed order reserved stays reserved.
6. The evidence that's printed for a verdict is true, and is enough for that verdict.
7. Once the nodes are up and packets get through, no stock stays held for an abandoned order.
8. If I was told that my order succeeded, the last quantity that I asked of each lot is reserved for it.
9. However often and wherever I retry, my order reserves its stock at most once, and every answer that I get is the same and true.
10. With automatic retries, every customer has heard a verdict when the run ends.
11. A retry never lands a write or record that was found missing.
12. Once my coordinator has heard that a lot can't fill my order, I'm told in that millisecond, even if the record's keeper is down.
13. Each lot that gets that verdict frees the order's stock at once.
14. With enough stock, no fault, crash or `recover` line, and a latency of at most 60,000 ms, my order succeeds in one round trip.
15. Whenever a coordinator decides my order, it sends the verdict to all of the order's other lots.
16. Even while the keeper is down, a recovering coordinator keeps asking the other lots about each listed write that it has no answer about.

## Other rules
- An earlier write comes from naming a lot twice in an order. Another order's write to the lot doesn't stand in either.
- A recovery that finds the record missing blocks it, like a missing write. Its evidence then names no lots, and a node that isn't a coordinator sends that verdict to none.
- Nothing that a node has stored or blocked is ever cleaned up.
- Stock that's held for an undecided order counts as reserved. So another order can be refused for stock that is released a moment later. It doesn't wait.
- A node takes a retry just as if the order were placed there, and so becomes one of its coordinators. It does nothing if it's down, answers at once if it has the verdict, and otherwise sends the same record and writes, under the same names. A retry can't be timed before its order, but may share its millisecond.
- A node that takes a retry keeps its findings and any recovery, and its wait as a coordinator starts afresh. If it's recovering, its next checks come then, and its later waits go on doubling from where they were.
- Each node that took a try, and hasn't crashed since, tells the customer the verdict, once for all the tries that it's holding. So a customer may be told more than once.
- With automatic retries, a customer retries until they hear from any node, even if the order was placed at a node that was down. The first wait is 1 to 60,000 ms from the order's time, and it doubles each time, up to 60,000.
- The first automatic retry goes to the node listed after the order's coordinator, or to the first if that's last or unlisted. Later ones go on round the list, which names at least one node and none twice. An `at` retry changes neither the timetable nor the turn.
- The report's `tries` counts the order and every retry, also at nodes that were down. A wait runs from the order's time to the first answer, and the median of an even count is the lower middle one.
- README.md says how long a node waits before a recovery. The keeper and the other lots count from when they first store a part of the order, and start again after a restart. So a lot that has stored nothing starts none by itself.
- Only a retry sends a lost write or record again. Unless that arrives before a recovery's check, the loss of the record or a listed write aborts the order. A recovery repeats its unanswered checks after 100 ms, and then doubles the wait, up to a minute, whatever the latency.
- A `recover` line does nothing, and prints nothing, at a node that has the verdict. A node that crashes forgets its recoveries, and goes back only to the orders that it has stored a part of.
- One blocked write is enough for an abort, so the evidence may show "no answer yet" for others.
- A coordinator that has no answer about the record aborts as soon as it hears that a write is refused or was found missing, and sends the verdict to the order's other lots. Its evidence begins "no answer yet, but lists". A coordinator is any node that took the order or a retry and hasn't crashed since, recovering or not. Every other node has to read the record first.
- Only a listed write counts for that. If an earlier write to the same lot is turned away, the order can still commit, so failing it would break rules 1 and 2.
- A node that has already heard of such a write when it takes a try sends the order, and then aborts at once, before even its packets to itself arrive. A node keeps the answers that it hears only while it's coordinating, recovering or has stored a part of the order, and a crash loses them.
- With no answer about the record, a recovery first checks only that. Each time that a coordinator repeats this check, it then also checks, in order, each listed write that it has no answer about, except the keeper's. It's a repeat even if the recovery began before the node took a try, or a `recover` line sets it off. Any other node checks no write until it has read the record.
- Beside a write that was found missing, the report names the order's latest earlier write that the lot has stored, if there is one.
- A write that's refused for want of stock is refused for good, even if a retry comes when there's stock again, and aborts its order if it's listed.
- Until a lot has the verdict, it holds the largest quantity that it has stored for the order. An earlier write that arrives after a later one was stored or blocked is refused.
- A customer hears nothing if each of their tries went to a node that was down, or that crashed before the verdict, even if the order is committed.
- An order's verdict is "none" if no part of it was ever stored, and no node stayed up long enough to decide it. A node that's down doesn't send an order that's placed there. Nor does one that has aborted it already, by a recovery that came before the order, and it tells the customer at once that it failed.
- Every crashed node restarts, and crashes that overlap end with the later one. A run ends when nothing is left to happen, so `lose 100%` is refused.
- Within one millisecond, restarts come first, then the scenario's `at` lines in their order, and then packets and alarms. An automatic retry waits until nothing else is left, even what an earlier retry set off, so an answer in that millisecond prevents it. Several go in the order of their `order` lines.
- What a node sends to itself arrives at once, before any of those, and no fault touches it.
- A packet has at most one mishap. A fault that names it comes first, and then the chances of loss, delay and repeat, in that order. Several faults for the same packet take one sending each, and a fault that never happens gets a note in the report.
- Of two `seed`, `latency` or `retry after` lines, or two chances of one kind, the later counts. A `retry after` line covers all orders, wherever it stands, but comes below the nodes that it names.
- A scenario's times, stocks and quantities go up to 4,294,967,295, and a quantity is at least 1. So that its times fit, `random` makes 0 to 25,000,000 orders, and it takes 1 to 4,294,967,295 lots.
- A message that gives a range gives just the numbers that are accepted in that place. So a retry's time starts at its order's, and the shortest latency ends at the longest.
