// The terms that the cluster's claims are written in. Changing one changes what those claims say.
part of cluster

// Whether the node has done such a thing for the transaction, at this position in the history or
// later.
spec fn Cluster.does(
  self,
  start: Int,
  node: NodeId,
  transaction: Transaction,
  fits: fn(Effect) -> Bool,
) -> Bool {
  any position, action in @history {
    position >= start
      and action.node == node
      and action.transaction == transaction
      and fits(action.effect)
  }
}

pub spec fn Cluster.sets_alarm(self, start: Int, node: NodeId, transaction: Transaction) -> Bool {
  @does(start, node, transaction, effect => effect is :set_alarm(_))
}

spec fn Cluster.tells_customer(self, start: Int, node: NodeId, transaction: Transaction) -> Bool {
  @does(start, node, transaction, effect => effect is :tell_customer(_))
}

spec fn Cluster.sends(
  self,
  start: Int,
  node: NodeId,
  transaction: Transaction,
  to: NodeId,
  message: Message,
) -> Bool {
  @does(start, node, transaction, effect => effect == :send(to, message))
}

// Whether the node has sent the verdict to every other lot that the customer's order names, at this
// position in the history or later.
spec fn Cluster.tells_lots(self, start: Int, decision: Action, verdict: Verdict) -> Bool {
  @orders.get(decision.transaction) is some(sent) and every write in sent {
    write.lot == decision.node
      or @sends(start, decision.node, decision.transaction, write.lot, :verdict(verdict))
  }
}

// Whether this is what the customer last asked of a lot, and that lot has turned it away.
spec fn Cluster.cannot_fill(self, transaction: Transaction, write: Write) -> Bool {
  @orders.get(transaction) is some(sent)
    and last_write_to(sent, write.lot) == write
    and write.lot < @nodes.size
    and @nodes[write.lot].lot.fate(transaction, write) is some(:blocked(_))
}

// Whether no node has lost sight of stock that it holds, or begun to wait without an alarm.
spec fn keeps_watch(before: Cluster, after: Cluster) -> Bool {
  before.history.size <= after.history.size
    and before.nodes.size == after.nodes.size
    and every id, node in after.nodes {
      every transaction: Transaction {
        (node.is_watchful(transaction) or not before.nodes[id].is_watchful(transaction))
          and (not node.awaits(transaction)
            or before.nodes[id].awaits(transaction)
            or after.sets_alarm(before.history.size, id, transaction))
      }
    }
}

spec fn Action.verdict(self) -> Verdict? {
  match @effect {
    :decide(verdict) | :tell_customer(verdict) | :send(_, :verdict(verdict)) => verdict
    else => none
  }
}

// Whether the listing has just what the customer last asked of each lot.
spec fn is_ordered(orders: Orders, transaction: Transaction, listing: Listing) -> Bool {
  orders.get(transaction) is some(sent) and listing.stands_for(sent)
}

spec fn is_asked_for(orders: Orders, transaction: Transaction, write: Write) -> Bool {
  orders.get(transaction) is some(sent) and sent.has(write)
}

spec fn staged_listing(nodes: [Node], transaction: Transaction) -> Listing? {
  if transaction.keeper >= nodes.size { return none }
  if nodes[transaction.keeper].records.get(transaction) is some(:staged(listing)) {
    listing
  } else {
    none
  }
}

spec fn is_all_stored(nodes: [Node], transaction: Transaction) -> Bool {
  staged_listing(nodes, transaction) is some(listing) and every write in listing.writes {
    write.lot < nodes.size and nodes[write.lot].lot.fate(transaction, write) == :stored
  }
}

// Whether the finding is on the disk of the node that has to make it.
spec fn is_true(nodes: [Node], transaction: Transaction, finding: Finding) -> Bool {
  source = match finding {
    :record(_) => transaction.keeper
    :write(write, _) => write.lot
  }

  source < nodes.size and nodes[source].has_decided(transaction, finding)
}

// Whether the node's lot holds at least this quantity, and just that once it has the verdict.
spec fn holds(node: Node, transaction: Transaction, quantity: Quantity) -> Bool {
  node.lot.held(transaction) >= quantity
    and (node.lot.held(transaction) == quantity or not node.verdicts.has(transaction))
}

// What a lot owes a transaction: the customer's last quantity if it's committed, or else nothing.
pub spec fn Cluster.owed(self, transaction: Transaction, lot: NodeId) -> Quantity {
  if is_all_stored(@nodes, transaction) and @orders.get(transaction) is some(sent) {
    wanted(sent, lot)
  } else {
    0
  }
}
