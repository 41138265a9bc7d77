// The lemmas behind README.md's promises. They hold for every Cluster, and so after any delays,
// repeats, losses and crashes. A promise about a single step is a claim in cluster.stet.
part of cluster

// **Success is final.** No two verdicts on a transaction differ, whether a recovery or the
// coordinator reached them, or a customer was told them.
pub proof fn verdicts_agree(cluster: Cluster, a: Action, b: Action) {
  require cluster.history.has(a), cluster.history.has(b), a.transaction == b.transaction

  claim if a.verdict() is some(first) and b.verdict() is some(second) {
    first.outcome == second.outcome
  }

  // Both match what's stored, and so they match each other.
  verdicts_are_right(cluster, a)
  verdicts_are_right(cluster, b)
}

// **The commit rule.** A verdict says "committed" just if all is stored. The verdict may be from
// long ago, so no late packet can complete a transaction that was aborted.
pub proof fn verdicts_are_right(cluster: Cluster, action: Action) {
  require cluster.history.has(action)

  claim if action.verdict() is some(verdict) {
    (verdict.outcome is :committed) == is_all_stored(cluster.nodes, action.transaction)
  }

  if action.verdict() is some(verdict) {
    true_evidence_is_right(cluster, action.transaction, verdict)
  }
}

// **Success means what the customer asked for.** Each lot holds the last quantity that the order
// has for it, and once it has the verdict, no more.
pub proof fn success_reserves_the_order(cluster: Cluster, action: Action, lot: NodeId) {
  require cluster.history.has(action)
  require action.effect is :tell_customer(verdict) and verdict.outcome is :committed

  claim cluster.orders.get(action.transaction) is some(sent)
    and if lot < cluster.nodes.size {
      holds(cluster.nodes[lot], action.transaction, wanted(sent, lot))
    } else {
      last_write_to(sent, lot) is none
    }

  verdicts_are_right(cluster, action)
  if lot < cluster.nodes.size { settled_lots_are_right(cluster, action.transaction, lot) }
  if cluster.orders.get(action.transaction) is some(sent)
      and last_write_to(sent, lot) is some(write) {
    // The customer's last write is the listed one, so its stock is kept.
    commits_keep_their_stock(cluster, action.transaction, write)
  }
}

// **A commit keeps its stock,** from the moment that its last write is stored.
pub proof fn commits_keep_their_stock(cluster: Cluster, transaction: Transaction, write: Write) {
  require is_all_stored(cluster.nodes, transaction)
  require staged_listing(cluster.nodes, transaction) is some(listing) and listing.writes.has(write)

  claim cluster.nodes[write.lot].lot.held(transaction) >= write.quantity

  if cluster.nodes[write.lot].verdicts.get(transaction) is some(verdict) {
    true_evidence_is_right(cluster, transaction, verdict)
    prove verdict.evidence.record is some(record)
      and is_true(cluster.nodes, transaction, :record(record))
  }
}

// **A verdict that a node keeps is right too,** and leaves its lot holding just what it owes.
pub proof fn settled_lots_are_right(cluster: Cluster, transaction: Transaction, lot: NodeId) {
  require lot < cluster.nodes.size

  claim if cluster.nodes[lot].verdicts.get(transaction) is some(verdict) {
    (verdict.outcome is :committed) == is_all_stored(cluster.nodes, transaction)
      and cluster.nodes[lot].lot.held(transaction) == cluster.owed(transaction, lot)
  }

  if cluster.nodes[lot].verdicts.get(transaction) is some(verdict) {
    true_evidence_is_right(cluster, transaction, verdict)
    if verdict.outcome is :committed
        and verdict.evidence.record is some(record)
        and cluster.orders.get(transaction) is some(sent) {
      prove is_true(cluster.nodes, transaction, :record(record))
      prove record is :staged(listing) and listing.stands_for(sent)
    }
  }
}

// **A retry reserves nothing twice.** At any time, however often and wherever an order was placed,
// a lot holds nothing for it, or just one of the quantities that it asks of that lot.
pub proof fn orders_reserve_once(cluster: Cluster, transaction: Transaction, lot: NodeId) {
  require lot < cluster.nodes.size

  spec held = cluster.nodes[lot].lot.held(transaction)
  claim held == 0
    or (cluster.orders.get(transaction) is some(sent)
      and any write in sent { write.lot == lot and write.quantity == held })
}
