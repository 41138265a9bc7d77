# Notes

## Open questions
- **How does an earlier write to the same lot come about?** SPEC.md doesn't say. Here an order may name a lot twice, as when a customer changes a quantity. Both writes are sent, and the staging record lists only the last. Another order's write to the lot doesn't count either.
- **What if the staging record itself is missing?** SPEC.md speaks only of missing writes. Here the record is one more thing that has to be stored for a commit, and a recovery that finds it missing blocks it in the same way.
- **Does stock that's held for an undecided order count as reserved?** Here it does, since that order may be committed already. So another order can be refused for stock that is released a moment later. It doesn't wait.
- **May a node ever forget a block?** "Permanently" is taken at its word, so nothing that a node has stored or blocked is ever cleaned up.

## What must always hold
1. An order that I was told succeeded is never aborted, and one that I was told failed is never committed. Everyone who decides an order decides the same.
2. An order is committed exactly when its staging record and all the writes that it lists are stored, whether or not anyone knows yet.
3. A write or a record that was found missing never lands afterward.
4. An earlier write to the same lot never stands in for the listed one.
5. A lot never has more reserved than it has in stock, and what a committed order reserved stays reserved.
6. The evidence that's printed for a verdict is true, and is enough for that verdict.
7. Once the nodes are up and packets get through, no stock stays held for an abandoned order.
