// Several nodes, and the worst network that they could have. A packet that has been sent can be
// delivered at any later time, any number of times, or never. Whoever drives the cluster chooses.
part cluster/terms, cluster/promises, cluster/progress, cluster/lemmas

import ./evidence { Finding, Verdict }
import ./messages { Effect, Input, Message }
import ./node { Node, announces, keeps_answers, keeps_decisions, known_listing }
import ./writes { Listing, NodeId, Quantity, Transaction, Write, last_write_to, wanted }

// Something that a node did.
pub data Action { node: NodeId, transaction: Transaction, effect: Effect }

// The writes that each customer asked for. Only proofs keep these.
pub type Orders = SpecMap<Transaction, List<Write>>

pub type Cluster {
  pub readonly nodes: List<Node>,
  pub readonly history: List<Action> = [],
  pub readonly orders: ProofOnly<Orders> = proof_only(SpecMap()),
}
  claim every id, node in @nodes { node.id == id }
  claim every action in @history { action.effect.is_well_addressed(action.transaction) }

  // **True evidence.** Every finding in a packet, a verdict or a node's memory is on the disk of
  // the node that made it.
  claim every action in @history {
    every finding: Finding {
      if action.effect.cites(finding) { is_true(@nodes, action.transaction, finding) }
    }
  }

  claim every node in @nodes {
    every transaction: Transaction {
      every finding: Finding {
        if node.cites(transaction, finding) { is_true(@nodes, transaction, finding) }
      }
    }
  }

  // **True records.** Every record that's sent or stored lists just what its customer last asked of
  // each lot.
  claim every action in @history {
    action.effect is not :send(_, :stage(listing))
      or is_ordered(@orders, action.transaction, listing)
  }

  claim every node in @nodes {
    every transaction, record in node.records {
      record is not :staged(listing) or is_ordered(@orders, transaction, listing)
    }
  }

  // So does what any evidence says that a coordinator sent.
  claim every action in @history {
    every listing: Listing {
      if action.effect.presumes(listing) { is_ordered(@orders, action.transaction, listing) }
    }
  }

  claim every node in @nodes {
    every transaction: Transaction {
      every listing: Listing {
        if node.presumes(transaction, listing) { is_ordered(@orders, transaction, listing) }
      }
    }
  }

  // **True writes.** Every write that's sent or stored is one of its customer's, on any try.
  claim every action in @history {
    action.effect is not :send(_, :write(write)) or is_asked_for(@orders, action.transaction, write)
  }

  claim every node in @nodes {
    every transaction: Transaction {
      every write: Write {
        if node.lot.fate(transaction, write) == :stored {
          write.lot == node.id and is_asked_for(@orders, transaction, write)
        }
      }
    }
  }

  claim every node in @nodes { node.is_prompt() }

  // **Blocked for good.** Nothing that's stored or blocked ever changes.
  claim every method {
    @nodes.size == old @nodes.size
      and every id, node in @nodes { keeps_decisions((old @nodes)[id], node) }
  }

  claim every method { keeps_watch(old self, self) }
  claim every method {
    every id, node in @nodes { node.lot.stock == (old @nodes)[id].lot.stock }
  }

// Makes a node for each lot. The latency only sets their alarms, and needn't be true.
pub fn Cluster.new(stocks: [Quantity], longest_latency: Duration) -> Cluster {
  Cluster { nodes: List.filled_by(stocks.size, id => Node.new(id, stocks[id], longest_latency)) }
}

// Whether the record and all that it lists are stored. No node can see this, and none has to have
// said it.
pub fn Cluster.is_committed(self, transaction: Transaction) -> Bool {
  claim result == is_all_stored(@nodes, transaction)

  @nodes.get(transaction.keeper)?.records.get(transaction) is some(:staged(listing))
    and listing.writes.all(write => @nodes.get(write.lot)?.lot.fate(transaction, write) == :stored)
}

pub fn Cluster.order(edit self, coordinator: NodeId, transaction: Transaction, sent: [Write]) {
  // An order may be placed again, but its name can't be used for other writes.
  proved require @orders.get(transaction) is not some(earlier) or earlier == sent
  claim @orders == (old @orders).with_entry(transaction, sent)

  // **Told at once,** by a node that had heard already that a lot can't fill the order.
  claim every write: Write {
    if (old @nodes)[coordinator].has_answer(transaction, :check_write(write))
        and @cannot_fill(transaction, write) {
      @tells_customer(old @history.size, coordinator, transaction)
    }
  }

  @orders = proof_only(@orders.with_entry(transaction, sent))
  @step(coordinator, transaction, :order(copy sent))
  proof refusals_end_the_wait(self, coordinator, transaction)
}

// Delivers the packet that was sent at this position in the history.
pub fn Cluster.deliver(edit self, position: Size) {
  spec packet = old @history[position]

  // **Told at once.** A coordinator that hears that a lot can't fill the order tells the customer
  // in the same step, whatever has become of the record.
  claim if packet.effect is :send(node, :answer(:write(write, _)))
      and (old @nodes)[node].is_coordinator(packet.transaction)
      and @cannot_fill(packet.transaction, write) {
    @tells_customer(old @history.size, node, packet.transaction)
  }

  // **Freed at once.** A lot that gets an abort holds nothing for the order.
  claim if packet.effect is :send(lot, :verdict(verdict)) and verdict.outcome is :aborted {
    @nodes[lot].lot.held(packet.transaction) == 0
  }

  action = @history[position]
  :send(to, message) = action.effect else panic("only a packet can be delivered")
  @step(to, action.transaction, :packet(action.node, message))
  proof refusals_end_the_wait(self, to, packet.transaction)
  proof verdicts_are_right(self, @history[position])
  proof settled_lots_are_right(self, packet.transaction, to)
}

// Makes a node take the transaction for abandoned, rightly or not.
pub fn Cluster.suspect(edit self, node: NodeId, transaction: Transaction) {
  claim every check: Message {
    if @nodes[node].needs(transaction, check) {
      any position in (old @history.size)..@history.size {
        @history[position].effect is :send(_, sent) and sent == check
      }
    }
  }

  // **No waiting for the keeper.** A coordinator that's recovering already asks each other lot
  // about the customer's last write to it, until it has an answer, whatever has become of the
  // record.
  spec asker = old @nodes[node]
  claim if asker.is_coordinator(transaction) and asker.is_recovering(transaction) {
    @orders.get(transaction) is some(sent) and every write: Write {
      if last_write_to(sent, write.lot) == write and write.lot != transaction.keeper {
        asker.has_answer(transaction, :check_write(write))
          or @sends(old @history.size, node, transaction, write.lot, :check_write(write))
      }
    }
  }

  claim if @nodes[node].awaits(transaction) { @sets_alarm(old @history.size, node, transaction) }

  @step(node, transaction, :suspicion)
  proof coordinators_need_every_answer(self, node, transaction)
}

// Crashes a node and starts it again. While it's down, the driver just gives it nothing to do.
pub fn Cluster.restart(edit self, node: NodeId) {
  claim every transaction: Transaction {
    if @nodes[node].awaits(transaction) { @sets_alarm(old @history.size, node, transaction) }
  }

  @nodes[node].crash()
  unsettled = @nodes[node].unsettled.keys()
  for done, transaction in unsettled {
    invariant every other: Transaction {
      @nodes[node].is_watchful(other) or unsettled[done..].has(other)
    }

    @step(node, transaction, :resumption)
  }
}

fn Cluster.step(edit self, node: NodeId, transaction: Transaction, input: Input) {
  proved require input is not :packet(_, message) or message.is_for(transaction, node)
  proved require every finding: Finding {
    if input.cites(finding) { is_true(@nodes, transaction, finding) }
  }

  proved require every listing: Listing {
    if input.presumes(listing) { is_ordered(@orders, transaction, listing) }
  }

  proved require input is not :order(sent) or @orders.get(transaction) == sent
  proved require input is not :packet(_, :stage(listing))
    or is_ordered(@orders, transaction, listing)
  proved require input is not :packet(_, :write(write)) or is_asked_for(@orders, transaction, write)

  claim if (old @nodes)[node].is_coordinator(transaction) or input is :order(_) {
    @nodes[node].is_coordinator(transaction)
      or @tells_customer(old @history.size, node, transaction)
  }

  // **Every lot is told.** A coordinator sends any verdict that it reaches to all of the order's
  // other lots, whatever its evidence is.
  claim if (old @nodes)[node].is_coordinator(transaction) or input is :order(_) {
    every position in (old @history.size)..@history.size {
      @history[position].effect is not :decide(verdict)
        or @tells_lots(old @history.size, @history[position], verdict)
    }
  }

  effects = @nodes[node].step(transaction, input)

  // Only its own packet stores a write, and that was the customer's.
  prove every other: Transaction {
    every write: Write {
      if @nodes[node].lot.fate(other, write) == :stored {
        (old @nodes)[node].lot.fate(other, write) == :stored
          or (other == transaction and input is :packet(_, :write(arrived)) and arrived == write)
      }
    }
  }

  @history.append(effects.map(effect => Action { node, transaction, effect }))
  prove every effect in effects {
    effect is not :send(to, message) or @sends(old @history.size, node, transaction, to, message)
  }

  spec listing = if input is :order(sent) {
    some(Listing.of(sent))
  } else {
    (old @nodes)[node].sent_listing(transaction)
  }

  prove if listing is some(listed) {
    is_ordered(@orders, transaction, listed) and announces(effects, node, listed)
  }

  // A coordinator tells the lots that it read or that it sent, and both are just the order's.
  prove every position in (old @history.size)..@history.size {
    if listing is not none and @history[position].effect is :decide(verdict) {
      @tells_lots(old @history.size, @history[position], verdict)
    }
  } by {
    if listing is some(listed) and @history[position].effect is :decide(decided) {
      prove effects.has(:decide(decided))
      if decided.evidence.record is some(record) {
        prove is_true(@nodes, transaction, :record(record))
      }

      prove is_ordered(@orders, transaction, known_listing(decided, listed))
      listings_name_every_lot(@orders, transaction, known_listing(decided, listed))
      prove every write in known_listing(decided, listed).writes {
        write.lot == node
          or @sends(old @history.size, node, transaction, write.lot, :verdict(decided))
      }
    }
  }
}
