# Notes

## Open questions
- **How does an earlier write to the same lot come about?** SPEC.md doesn't say. Here an order may name a lot twice, as when a customer changes a quantity. Both writes are sent, and the staging record lists only the last. Another order's write to the lot doesn't count either.
- **What if the staging record itself is missing?** SPEC.md speaks only of missing writes. Here the record is one more thing that has to be stored for a commit, and a recovery that finds it missing blocks it in the same way.
- **Does stock that's held for an undecided order count as reserved?** Here it does, since that order may be committed already. So another order can be refused for stock that is released a moment later. It doesn't wait.
- **May a node ever forget a block?** "Permanently" is taken at its word, so nothing that a node has stored or blocked is ever cleaned up.
- **How large a run has to work?** SPEC.md gives no size. Here a whole run is kept in memory, at about 6 KB for each random order, and nothing is printed until it ends. So `random` accepts sizes that few machines can hold, and then runs out of memory. It could refuse them, or print as it goes and forget old packets.

## What must always hold
1. An order that I was told succeeded is never aborted, and one that I was told failed is never committed. Everyone who decides an order decides the same.
2. An order is committed exactly when its staging record and all the writes that it lists are stored, whether or not anyone knows yet.
3. A write or a record that was found missing never lands afterward.
4. An earlier write to the same lot never stands in for the listed one.
5. A lot never has more reserved than it has in stock, and what a committed order reserved stays reserved.
6. The evidence that's printed for a verdict is true, and is enough for that verdict.
7. Once the nodes are up and packets get through, no stock stays held for an abandoned order.
8. If I was told that my order succeeded, the last quantity that I asked of each lot is reserved for it.

## Other rules
- A node starts a recovery if it has no verdict after 100 ms as the coordinator, 200 ms as the record's keeper, or 400 ms as another lot. The last two count from when they first store a part of the order, and start again after a restart. So a lot that has stored nothing starts none by itself.
- A lost write isn't sent again, so it aborts its order if it's listed. A recovery repeats its unanswered checks after 100 ms, and then doubles the wait, up to a minute.
- A `recover` line does nothing, and prints nothing, at a node that has the verdict. A node that crashes forgets its recoveries, and goes back only to the orders that it has stored a part of.
- One blocked write is enough for an abort, so the evidence may show "no answer yet" for others.
- Beside a write that was found missing, the report names the order's latest earlier write that the lot has stored, if there is one.
- A write that's refused for want of stock is refused for good, and aborts its order if it's listed.
- Until a lot has the verdict, it holds the largest quantity that it has stored for the order. An earlier write that arrives after a later one was stored or blocked is refused.
- A customer whose coordinator crashes before the verdict hears nothing, even if the order is committed.
- An order's verdict is "none" if no part of it was ever stored, and no node stayed up long enough to decide it. An order that's placed at a node that's down is never sent. Nor is one whose coordinator has aborted it already, by a recovery that came before the order, and its customer is told at once that it failed.
- Every crashed node restarts, and crashes that overlap end with the later one. A run ends when nothing is left to happen, so `lose 100%` is refused.
- Within one millisecond, restarts come first, then the scenario's `at` lines in their order, and then packets and alarms.
- What a node sends to itself arrives at once, before any of those, and no fault touches it.
- A packet has at most one mishap. A fault that names it comes first, and then the chances of loss, delay and repeat, in that order. Several faults for the same packet take one sending each, and a fault that never happens gets a note in the report.
- Of two `seed` or `latency` lines, or two chances of one kind, the later counts.
- A scenario's times, stocks and quantities go up to 4,294,967,295, and a quantity is at least 1. So that its times fit, `random` makes at most 25,000,000 orders.
