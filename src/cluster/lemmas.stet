// Steps toward other proofs. None of these is a promise in itself.
part of cluster

// A lot that an order names twice is still listed, by its last write.
proof fn listings_name_every_lot(orders: Orders, transaction: Transaction, listing: Listing) {
  claim if orders.get(transaction) is some(sent) and listing.stands_for(sent) {
    every write in sent {
      any last in listing.writes { last.lot == write.lot }
    }
  }
}

// True evidence makes a right verdict. If it lacks the record, then any record that's stored lists
// the same writes as the one that was sent, and so lists the blocked one.
proof fn true_evidence_is_right(cluster: Cluster, transaction: Transaction, verdict: Verdict) {
  require every finding: Finding {
    if verdict.evidence.cites(finding) { is_true(cluster.nodes, transaction, finding) }
  }

  require verdict.evidence.sent_listing is not some(listing)
    or is_ordered(cluster.orders, transaction, listing)

  claim (verdict.outcome is :committed) == is_all_stored(cluster.nodes, transaction)

  if verdict.evidence.record is some(record) {
    prove is_true(cluster.nodes, transaction, :record(record))
  }

  prove every write, fate in verdict.evidence.fates {
    is_true(cluster.nodes, transaction, :write(write, fate))
  }

  if verdict.evidence.sent_listing is some(listing)
      and staged_listing(cluster.nodes, transaction) is some(staged)
      and cluster.orders.get(transaction) is some(sent) {
    prove every write in listing.writes { staged.writes.has(write) }
  }
}

// No node keeps a customer waiting once it has heard that a lot can't fill their order.
proof fn refusals_end_the_wait(cluster: Cluster, id: NodeId, transaction: Transaction) {
  require id < cluster.nodes.size

  spec node = cluster.nodes[id]
  claim every write: Write {
    if node.has_answer(transaction, :check_write(write))
        and cluster.cannot_fill(transaction, write) {
      not node.is_coordinator(transaction)
    }
  }

  if node.findings(transaction) is some(evidence)
      and cluster.orders.get(transaction) is some(sent) {
    prove not evidence.shows(:aborted)
    prove every write, fate in evidence.fates {
      is_true(cluster.nodes, transaction, :write(write, fate))
    }

    if evidence.record is some(:staged(listing)) {
      prove is_true(cluster.nodes, transaction, :record(:staged(listing)))
      prove listing.stands_for(sent)
    }

    if evidence.sent_listing is some(listing) {
      prove node.presumes(transaction, listing)
      prove listing.stands_for(sent)
    }
  }
}

// A coordinator lists the customer's last write to each lot, and so does a record that it has read.
proof fn coordinators_need_every_answer(cluster: Cluster, id: NodeId, transaction: Transaction) {
  require id < cluster.nodes.size

  spec node = cluster.nodes[id]
  claim if node.sent_listing(transaction) is some(listing) {
    cluster.orders.get(transaction) is some(sent) and every write: Write {
      if last_write_to(sent, write.lot) == write {
        listing.writes.has(write)
          and (node.has_answer(transaction, :check_write(write))
            or node.needs(transaction, :check_record)
            or node.needs(transaction, :check_write(write)))
      }
    }
  }

  if node.sent_listing(transaction) is some(listing)
      and node.findings(transaction) is some(evidence)
      and cluster.orders.get(transaction) is some(sent) {
    prove listing.stands_for(sent)
    if evidence.record is some(:staged(staged)) {
      prove is_true(cluster.nodes, transaction, :record(:staged(staged)))
      prove staged.stands_for(sent)
    }
  }
}

// A lot that's watchful, and waits for nothing, holds just what it owes.
pub proof fn idle_lots_are_right(cluster: Cluster, transaction: Transaction, lot: NodeId) {
  require lot < cluster.nodes.size
  require cluster.nodes[lot].is_watchful(transaction), not cluster.nodes[lot].awaits(transaction)

  claim cluster.nodes[lot].lot.held(transaction) == cluster.owed(transaction, lot)

  settled_lots_are_right(cluster, transaction, lot)
  if is_all_stored(cluster.nodes, transaction)
      and cluster.orders.get(transaction) is some(sent)
      and last_write_to(sent, lot) is some(write) {
    // A lot that owes something holds something, and so can't be idle without the verdict.
    commits_keep_their_stock(cluster, transaction, write)
  }
}
