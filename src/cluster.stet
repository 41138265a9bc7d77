// Several nodes, and the worst network that they could have. A packet that has been sent can be
// delivered at any later time, any number of times, or never. Whoever drives the cluster chooses.
part progress

import ./evidence { Finding, Verdict }
import ./messages { Effect, Input, Message }
import ./node { Node, announces, keeps_answers, keeps_decisions, known_listing }
import ./writes { Listing, NodeId, Quantity, Transaction, Write, last_write_to, wanted }

// Something that a node did.
pub data Action { node: NodeId, transaction: Transaction, effect: Effect }

// The writes that each customer asked for. Only proofs keep these.
pub type Orders = SpecMap<Transaction, List<Write>>

pub type Cluster {
  pub readonly nodes: List<Node>,
  pub readonly history: List<Action> = [],
  pub readonly orders: ProofOnly<Orders> = proof_only(SpecMap()),
}
  claim every id, node in @nodes { node.id == id }
  claim every action in @history { action.effect.is_well_addressed(action.transaction) }

  // **True evidence.** Every finding in a packet, a verdict or a node's memory is on the disk of
  // the node that made it.
  claim every action in @history {
    every finding: Finding {
      if action.effect.cites(finding) { is_true(@nodes, action.transaction, finding) }
    }
  }

  claim every node in @nodes {
    every transaction: Transaction {
      every finding: Finding {
        if node.cites(transaction, finding) { is_true(@nodes, transaction, finding) }
      }
    }
  }

  // **True records.** Every record that's sent or stored lists just what its customer last asked of
  // each lot.
  claim every action in @history {
    action.effect is not :send(_, :stage(listing))
      or is_ordered(@orders, action.transaction, listing)
  }

  claim every node in @nodes {
    every transaction, record in node.records {
      record is not :staged(listing) or is_ordered(@orders, transaction, listing)
    }
  }

  // So does what any evidence says that a coordinator sent.
  claim every action in @history {
    every listing: Listing {
      if action.effect.presumes(listing) { is_ordered(@orders, action.transaction, listing) }
    }
  }

  claim every node in @nodes {
    every transaction: Transaction {
      every listing: Listing {
        if node.presumes(transaction, listing) { is_ordered(@orders, transaction, listing) }
      }
    }
  }

  // **True writes.** Every write that's sent or stored is one of its customer's, on any try.
  claim every action in @history {
    action.effect is not :send(_, :write(write)) or is_asked_for(@orders, action.transaction, write)
  }

  claim every node in @nodes {
    every transaction: Transaction {
      every write: Write {
        if node.lot.fate(transaction, write) == :stored {
          write.lot == node.id and is_asked_for(@orders, transaction, write)
        }
      }
    }
  }

  claim every node in @nodes { node.is_prompt() }

  // **Blocked for good.** Nothing that's stored or blocked ever changes.
  claim every method {
    @nodes.size == old @nodes.size
      and every id, node in @nodes { keeps_decisions((old @nodes)[id], node) }
  }

  claim every method { keeps_watch(old self, self) }
  claim every method {
    every id, node in @nodes { node.lot.stock == (old @nodes)[id].lot.stock }
  }

// Whether the node has done such a thing for the transaction, at this position in the history or
// later.
spec fn Cluster.does(
  self,
  start: Int,
  node: NodeId,
  transaction: Transaction,
  fits: fn(Effect) -> Bool,
) -> Bool {
  any position, action in @history {
    position >= start
      and action.node == node
      and action.transaction == transaction
      and fits(action.effect)
  }
}

pub spec fn Cluster.sets_alarm(self, start: Int, node: NodeId, transaction: Transaction) -> Bool {
  @does(start, node, transaction, effect => effect is :set_alarm(_))
}

spec fn Cluster.tells_customer(self, start: Int, node: NodeId, transaction: Transaction) -> Bool {
  @does(start, node, transaction, effect => effect is :tell_customer(_))
}

spec fn Cluster.sends(
  self,
  start: Int,
  node: NodeId,
  transaction: Transaction,
  to: NodeId,
  message: Message,
) -> Bool {
  @does(start, node, transaction, effect => effect == :send(to, message))
}

// Whether the node has sent the verdict to every other lot that the customer's order names, at this
// position in the history or later.
spec fn Cluster.tells_lots(self, start: Int, decision: Action, verdict: Verdict) -> Bool {
  @orders.get(decision.transaction) is some(sent) and every write in sent {
    write.lot == decision.node
      or @sends(start, decision.node, decision.transaction, write.lot, :verdict(verdict))
  }
}

// Whether this is what the customer last asked of a lot, and that lot has turned it away.
spec fn Cluster.cannot_fill(self, transaction: Transaction, write: Write) -> Bool {
  @orders.get(transaction) is some(sent)
    and last_write_to(sent, write.lot) == write
    and write.lot < @nodes.size
    and @nodes[write.lot].lot.fate(transaction, write) is some(:blocked(_))
}

// Whether no node has lost sight of stock that it holds, or begun to wait without an alarm.
spec fn keeps_watch(before: Cluster, after: Cluster) -> Bool {
  before.history.size <= after.history.size
    and before.nodes.size == after.nodes.size
    and every id, node in after.nodes {
      every transaction: Transaction {
        (node.is_watchful(transaction) or not before.nodes[id].is_watchful(transaction))
          and (not node.awaits(transaction)
            or before.nodes[id].awaits(transaction)
            or after.sets_alarm(before.history.size, id, transaction))
      }
    }
}

spec fn Action.verdict(self) -> Verdict? {
  match @effect {
    :decide(verdict) | :tell_customer(verdict) | :send(_, :verdict(verdict)) => verdict
    else => none
  }
}

spec fn is_ordered(orders: Orders, transaction: Transaction, listing: Listing) -> Bool {
  orders.get(transaction) is some(sent) and listing.stands_for(sent)
}

spec fn is_asked_for(orders: Orders, transaction: Transaction, write: Write) -> Bool {
  orders.get(transaction) is some(sent) and sent.has(write)
}

spec fn staged_listing(nodes: [Node], transaction: Transaction) -> Listing? {
  if transaction.keeper >= nodes.size { return none }
  if nodes[transaction.keeper].records.get(transaction) is some(:staged(listing)) {
    listing
  } else {
    none
  }
}

spec fn is_all_stored(nodes: [Node], transaction: Transaction) -> Bool {
  staged_listing(nodes, transaction) is some(listing) and every write in listing.writes {
    write.lot < nodes.size and nodes[write.lot].lot.fate(transaction, write) == :stored
  }
}

spec fn is_true(nodes: [Node], transaction: Transaction, finding: Finding) -> Bool {
  source = match finding {
    :record(_) => transaction.keeper
    :write(write, _) => write.lot
  }

  source < nodes.size and nodes[source].has_decided(transaction, finding)
}

// Makes a node for each lot. The latency only sets their alarms, and needn't be true.
pub fn Cluster.new(stocks: [Quantity], longest_latency: Duration) -> Cluster {
  Cluster { nodes: List.filled_by(stocks.size, id => Node.new(id, stocks[id], longest_latency)) }
}

// Whether the record and all that it lists are stored. No node can see this, and none has to have
// said it.
pub fn Cluster.is_committed(self, transaction: Transaction) -> Bool {
  claim result == is_all_stored(@nodes, transaction)

  @nodes.get(transaction.keeper)?.records.get(transaction) is some(:staged(listing))
    and listing.writes.all(write => @nodes.get(write.lot)?.lot.fate(transaction, write) == :stored)
}

pub fn Cluster.order(edit self, coordinator: NodeId, transaction: Transaction, sent: [Write]) {
  // An order may be placed again, but its name can't be used for other writes.
  proved require @orders.get(transaction) is not some(earlier) or earlier == sent
  claim @orders == (old @orders).with_entry(transaction, sent)

  // **Told at once,** by a node that had heard already that a lot can't fill the order.
  claim every write: Write {
    if (old @nodes)[coordinator].has_answer(transaction, :check_write(write))
        and @cannot_fill(transaction, write) {
      @tells_customer(old @history.size, coordinator, transaction)
    }
  }

  @orders = proof_only(@orders.with_entry(transaction, sent))
  @step(coordinator, transaction, :order(copy sent))
  proof refusals_end_the_wait(self, coordinator, transaction)
}

// Delivers the packet that was sent at this position in the history.
pub fn Cluster.deliver(edit self, position: Size) {
  spec packet = old @history[position]

  // **Told at once.** A coordinator that hears that a lot can't fill the order tells the customer
  // in the same step, whatever has become of the record.
  claim if packet.effect is :send(node, :answer(:write(write, _)))
      and (old @nodes)[node].is_coordinator(packet.transaction)
      and @cannot_fill(packet.transaction, write) {
    @tells_customer(old @history.size, node, packet.transaction)
  }

  // **Freed at once.** A lot that gets an abort holds nothing for the order.
  claim if packet.effect is :send(lot, :verdict(verdict)) and verdict.outcome is :aborted {
    @nodes[lot].lot.held(packet.transaction) == 0
  }

  action = @history[position]
  :send(to, message) = action.effect else panic("only a packet can be delivered")
  @step(to, action.transaction, :packet(action.node, message))
  proof refusals_end_the_wait(self, to, packet.transaction)
  proof verdicts_are_right(self, @history[position])
  proof settled_lots_are_right(self, packet.transaction, to)
}

// Makes a node take the transaction for abandoned, rightly or not.
pub fn Cluster.suspect(edit self, node: NodeId, transaction: Transaction) {
  claim every check: Message {
    if @nodes[node].needs(transaction, check) {
      any position in (old @history.size)..@history.size {
        @history[position].effect is :send(_, sent) and sent == check
      }
    }
  }

  // **No waiting for the keeper.** A coordinator that's recovering already asks each other lot
  // about the customer's last write to it, until it has an answer, whatever has become of the
  // record.
  spec asker = old @nodes[node]
  claim if asker.is_coordinator(transaction) and asker.is_recovering(transaction) {
    @orders.get(transaction) is some(sent) and every write: Write {
      if last_write_to(sent, write.lot) == write and write.lot != transaction.keeper {
        asker.has_answer(transaction, :check_write(write))
          or @sends(old @history.size, node, transaction, write.lot, :check_write(write))
      }
    }
  }

  claim if @nodes[node].awaits(transaction) { @sets_alarm(old @history.size, node, transaction) }

  @step(node, transaction, :suspicion)
  proof coordinators_need_every_answer(self, node, transaction)
}

// Crashes a node and starts it again. While it's down, the driver just gives it nothing to do.
pub fn Cluster.restart(edit self, node: NodeId) {
  claim every transaction: Transaction {
    if @nodes[node].awaits(transaction) { @sets_alarm(old @history.size, node, transaction) }
  }

  @nodes[node].crash()
  unsettled = @nodes[node].unsettled.keys()
  for done, transaction in unsettled {
    invariant every other: Transaction {
      @nodes[node].is_watchful(other) or unsettled[done..].has(other)
    }

    @step(node, transaction, :resumption)
  }
}

fn Cluster.step(edit self, node: NodeId, transaction: Transaction, input: Input) {
  proved require input is not :packet(_, message) or message.is_for(transaction, node)
  proved require every finding: Finding {
    if input.cites(finding) { is_true(@nodes, transaction, finding) }
  }

  proved require every listing: Listing {
    if input.presumes(listing) { is_ordered(@orders, transaction, listing) }
  }

  proved require input is not :order(sent) or @orders.get(transaction) == sent
  proved require input is not :packet(_, :stage(listing))
    or is_ordered(@orders, transaction, listing)
  proved require input is not :packet(_, :write(write)) or is_asked_for(@orders, transaction, write)

  claim if (old @nodes)[node].is_coordinator(transaction) or input is :order(_) {
    @nodes[node].is_coordinator(transaction)
      or @tells_customer(old @history.size, node, transaction)
  }

  // **Every lot is told.** A coordinator sends any verdict that it reaches to all of the order's
  // other lots, whatever its evidence is.
  claim if (old @nodes)[node].is_coordinator(transaction) or input is :order(_) {
    every position in (old @history.size)..@history.size {
      @history[position].effect is not :decide(verdict)
        or @tells_lots(old @history.size, @history[position], verdict)
    }
  }

  effects = @nodes[node].step(transaction, input)

  // Only its own packet stores a write, and that was the customer's.
  prove every other: Transaction {
    every write: Write {
      if @nodes[node].lot.fate(other, write) == :stored {
        (old @nodes)[node].lot.fate(other, write) == :stored
          or (other == transaction and input is :packet(_, :write(arrived)) and arrived == write)
      }
    }
  }

  @history.append(effects.map(effect => Action { node, transaction, effect }))
  prove every effect in effects {
    effect is not :send(to, message) or @sends(old @history.size, node, transaction, to, message)
  }

  spec listing = if input is :order(sent) {
    some(Listing.of(sent))
  } else {
    (old @nodes)[node].sent_listing(transaction)
  }

  prove if listing is some(listed) {
    is_ordered(@orders, transaction, listed) and announces(effects, node, listed)
  }

  prove every position in (old @history.size)..@history.size {
    if listing is not none and @history[position].effect is :decide(verdict) {
      @tells_lots(old @history.size, @history[position], verdict)
    }
  } by {
    if listing is some(listed) and @history[position].effect is :decide(decided) {
      prove effects.has(:decide(decided))
      if decided.evidence.record is some(record) {
        prove is_true(@nodes, transaction, :record(record))
      }

      prove is_ordered(@orders, transaction, known_listing(decided, listed))
      listings_name_every_lot(@orders, transaction, known_listing(decided, listed))
      prove every write in known_listing(decided, listed).writes {
        write.lot == node
          or @sends(old @history.size, node, transaction, write.lot, :verdict(decided))
      }
    }
  }
}

// A lot that an order names twice is still listed, by its last write.
proof fn listings_name_every_lot(orders: Orders, transaction: Transaction, listing: Listing) {
  claim if orders.get(transaction) is some(sent) and listing.stands_for(sent) {
    every write in sent {
      any last in listing.writes { last.lot == write.lot }
    }
  }
}

// The lemmas below hold for every Cluster, and so after any delays, repeats, losses and crashes.

// True evidence makes a right verdict. If it lacks the record, then any record that's stored lists
// the same writes as the one that was sent, and so lists the blocked one.
proof fn true_evidence_is_right(cluster: Cluster, transaction: Transaction, verdict: Verdict) {
  require every finding: Finding {
    if verdict.evidence.cites(finding) { is_true(cluster.nodes, transaction, finding) }
  }

  require verdict.evidence.sent_listing is not some(listing)
    or is_ordered(cluster.orders, transaction, listing)

  claim (verdict.outcome is :committed) == is_all_stored(cluster.nodes, transaction)

  if verdict.evidence.record is some(record) {
    prove is_true(cluster.nodes, transaction, :record(record))
  }

  prove every write, fate in verdict.evidence.fates {
    is_true(cluster.nodes, transaction, :write(write, fate))
  }

  if verdict.evidence.sent_listing is some(listing)
      and staged_listing(cluster.nodes, transaction) is some(staged)
      and cluster.orders.get(transaction) is some(sent) {
    prove every write in listing.writes { staged.writes.has(write) }
  }
}

// **The commit rule.** A verdict says "committed" just if all is stored. The verdict may be from
// long ago, so no late packet can complete a transaction that was aborted.
pub proof fn verdicts_are_right(cluster: Cluster, action: Action) {
  require cluster.history.has(action)

  claim if action.verdict() is some(verdict) {
    (verdict.outcome is :committed) == is_all_stored(cluster.nodes, action.transaction)
  }

  if action.verdict() is some(verdict) {
    true_evidence_is_right(cluster, action.transaction, verdict)
  }
}

// **Success is final.** No two verdicts on a transaction differ, whether a recovery or the
// coordinator reached them, or a customer was told them.
pub proof fn verdicts_agree(cluster: Cluster, a: Action, b: Action) {
  require cluster.history.has(a), cluster.history.has(b), a.transaction == b.transaction

  claim if a.verdict() is some(first) and b.verdict() is some(second) {
    first.outcome == second.outcome
  }

  // Both match what's stored, and so they match each other.
  verdicts_are_right(cluster, a)
  verdicts_are_right(cluster, b)
}

// **A commit keeps its stock,** from the moment that its last write is stored.
pub proof fn commits_keep_their_stock(cluster: Cluster, transaction: Transaction, write: Write) {
  require is_all_stored(cluster.nodes, transaction)
  require staged_listing(cluster.nodes, transaction) is some(listing) and listing.writes.has(write)

  claim cluster.nodes[write.lot].lot.held(transaction) >= write.quantity

  if cluster.nodes[write.lot].verdicts.get(transaction) is some(verdict) {
    true_evidence_is_right(cluster, transaction, verdict)
    prove verdict.evidence.record is some(record)
      and is_true(cluster.nodes, transaction, :record(record))
  }
}

// **A retry reserves nothing twice.** At any time, however often and wherever an order was placed,
// a lot holds nothing for it, or just one of the quantities that it asks of that lot.
pub proof fn orders_reserve_once(cluster: Cluster, transaction: Transaction, lot: NodeId) {
  require lot < cluster.nodes.size

  spec held = cluster.nodes[lot].lot.held(transaction)
  claim held == 0
    or (cluster.orders.get(transaction) is some(sent)
      and any write in sent { write.lot == lot and write.quantity == held })
}

// **Success means what the customer asked for.** Each lot holds the last quantity that the order
// has for it, and once it has the verdict, no more.
pub proof fn success_reserves_the_order(cluster: Cluster, action: Action, lot: NodeId) {
  require cluster.history.has(action)
  require action.effect is :tell_customer(verdict) and verdict.outcome is :committed

  claim cluster.orders.get(action.transaction) is some(sent)
    and if lot < cluster.nodes.size {
      holds(cluster.nodes[lot], action.transaction, wanted(sent, lot))
    } else {
      last_write_to(sent, lot) is none
    }

  verdicts_are_right(cluster, action)
  if lot < cluster.nodes.size { settled_lots_are_right(cluster, action.transaction, lot) }
  if cluster.orders.get(action.transaction) is some(sent)
      and last_write_to(sent, lot) is some(write) {
    // The customer's last write is the listed one, so its stock is kept.
    commits_keep_their_stock(cluster, action.transaction, write)
  }
}

spec fn holds(node: Node, transaction: Transaction, quantity: Quantity) -> Bool {
  node.lot.held(transaction) >= quantity
    and (node.lot.held(transaction) == quantity or not node.verdicts.has(transaction))
}

// What a lot owes a transaction: the customer's last quantity if it's committed, or else nothing.
pub spec fn Cluster.owed(self, transaction: Transaction, lot: NodeId) -> Quantity {
  if is_all_stored(@nodes, transaction) and @orders.get(transaction) is some(sent) {
    wanted(sent, lot)
  } else {
    0
  }
}

// **A verdict that a node keeps is right too,** and leaves its lot holding just what it owes.
pub proof fn settled_lots_are_right(cluster: Cluster, transaction: Transaction, lot: NodeId) {
  require lot < cluster.nodes.size

  claim if cluster.nodes[lot].verdicts.get(transaction) is some(verdict) {
    (verdict.outcome is :committed) == is_all_stored(cluster.nodes, transaction)
      and cluster.nodes[lot].lot.held(transaction) == cluster.owed(transaction, lot)
  }

  if cluster.nodes[lot].verdicts.get(transaction) is some(verdict) {
    true_evidence_is_right(cluster, transaction, verdict)
    if verdict.outcome is :committed
        and verdict.evidence.record is some(record)
        and cluster.orders.get(transaction) is some(sent) {
      prove is_true(cluster.nodes, transaction, :record(record))
      prove record is :staged(listing) and listing.stands_for(sent)
    }
  }
}

// No node keeps a customer waiting once it has heard that a lot can't fill their order.
proof fn refusals_end_the_wait(cluster: Cluster, id: NodeId, transaction: Transaction) {
  require id < cluster.nodes.size

  spec node = cluster.nodes[id]
  claim every write: Write {
    if node.has_answer(transaction, :check_write(write))
        and cluster.cannot_fill(transaction, write) {
      not node.is_coordinator(transaction)
    }
  }

  if node.findings(transaction) is some(evidence)
      and cluster.orders.get(transaction) is some(sent) {
    prove node.is_prompt()
    prove not evidence.shows(:aborted)
    prove every write, fate in evidence.fates {
      is_true(cluster.nodes, transaction, :write(write, fate))
    }

    if evidence.record is some(:staged(listing)) {
      prove is_true(cluster.nodes, transaction, :record(:staged(listing)))
      prove listing.stands_for(sent)
    }

    if evidence.sent_listing is some(listing) {
      prove node.presumes(transaction, listing)
      prove listing.stands_for(sent)
    }
  }
}

// A coordinator lists the customer's last write to each lot, and so does a record that it has read.
proof fn coordinators_need_every_answer(cluster: Cluster, id: NodeId, transaction: Transaction) {
  require id < cluster.nodes.size

  spec node = cluster.nodes[id]
  claim if node.sent_listing(transaction) is some(listing) {
    cluster.orders.get(transaction) is some(sent) and every write: Write {
      if last_write_to(sent, write.lot) == write {
        listing.writes.has(write)
          and (node.has_answer(transaction, :check_write(write))
            or node.needs(transaction, :check_record)
            or node.needs(transaction, :check_write(write)))
      }
    }
  }

  if node.sent_listing(transaction) is some(listing)
      and node.findings(transaction) is some(evidence)
      and cluster.orders.get(transaction) is some(sent) {
    prove listing.stands_for(sent)
    if evidence.record is some(:staged(staged)) {
      prove is_true(cluster.nodes, transaction, :record(:staged(staged)))
      prove staged.stands_for(sent)
    }
  }
}

// A lot that's watchful, and waits for nothing, holds just what it owes.
pub proof fn idle_lots_are_right(cluster: Cluster, transaction: Transaction, lot: NodeId) {
  require lot < cluster.nodes.size
  require cluster.nodes[lot].is_watchful(transaction), not cluster.nodes[lot].awaits(transaction)

  claim cluster.nodes[lot].lot.held(transaction) == cluster.owed(transaction, lot)

  settled_lots_are_right(cluster, transaction, lot)
  if is_all_stored(cluster.nodes, transaction)
      and cluster.orders.get(transaction) is some(sent)
      and last_write_to(sent, lot) is some(write) {
    // A lot that owes something holds something, and so can't be idle without the verdict.
    commits_keep_their_stock(cluster, transaction, write)
  }
}
