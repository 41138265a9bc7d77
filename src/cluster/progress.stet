// Proves that a recovery can't stall. The command doesn't run this code. It's here because a lemma
// can't change a cluster, so the runs that the proof covers have to be spelled out.
part of cluster

// Anything that can happen to a cluster.
pub type Move =
  | order(NodeId, Transaction)
  | deliver(position: Size)
  | suspect(NodeId, Transaction)
  | restart(NodeId)

// The writes that each customer sends, if they order.
pub type Baskets = Map<Transaction, List<Write>>

spec fn Cluster.orders_from(self, baskets: Baskets) -> Bool {
  every transaction: Transaction {
    @orders.get(transaction) is not some(sent) or baskets.get(transaction) == sent
  }
}

// **A recovery ends.** Start from any cluster, and have a node's alarm ring twice. Each time,
// anything may follow, except a crash of that node. If each check got through, and a reply to it,
// the node has the verdict, and holds nothing unless the order is committed.
pub fn Cluster.recover_in_two_rounds(
  edit self,
  node: NodeId,
  transaction: Transaction,
  baskets: Baskets,
  first: [Move],
  second: [Move],
) -> Bool {
  proved require @orders_from(baskets)
  proved require not first.has(:restart(node)) and not second.has(:restart(node))

  claim if result {
    @nodes[node].verdicts.has(transaction)
      and @nodes[node].lot.held(transaction) == @owed(transaction, node)
  }

  first_got_through = @play_round(node, transaction, baskets, first)
  second_got_through = @play_round(node, transaction, baskets, second)
  proof settled_lots_are_right(self, transaction, node)
  first_got_through and second_got_through
}

// Returns whether every check that the alarm sent was delivered, and then a reply to it.
fn Cluster.play_round(
  edit self,
  node: NodeId,
  transaction: Transaction,
  baskets: Baskets,
  moves: [Move],
) -> Bool {
  proved require @orders_from(baskets) and not moves.has(:restart(node))
  claim @orders_from(baskets) and node < @nodes.size

  // One round finds the record, and with that, one round finds the rest.
  claim if result { @nodes[node].has_answer(transaction, :check_record) }
  claim if result and (old @nodes)[node].has_answer(transaction, :check_record) {
    @nodes[node].verdicts.has(transaction)
  }

  start = @history.size
  @suspect(node, transaction)
  end = @history.size
  spec asking = self
  prove keeps_answers((old @nodes)[node], @nodes[node], transaction)
  prove every position in start..end {
    @history[position].node == node and @history[position].transaction == transaction
  }

  prove every position in start..end {
    @history[position].effect is not :send(_, check) or check.is_check()
  }

  prove @nodes[node].awaits(transaction) or @nodes[node].verdicts.has(transaction)

  // Both of these have positions in the history. The first gives the check that a reply is to.
  var replies = Map<Size, Size>(), answered = Set<Size>()
  for move in moves {
    invariant @orders_from(baskets) and follows(asking, self)
    invariant keeps_answers(asking.nodes[node], @nodes[node], transaction)
    invariant every reply, check in replies {
      reply < @history.size
        and start <= check < end
        and @history[reply].replies_to(asking.history[check])
    }

    invariant every check in answered {
      check < end and asking.history[check].is_answered_at(@nodes[node])
    }

    next = @history.size
    @play(move, baskets)
    :deliver(position) = move else continue
    prove if start <= position < end {
      next < @history.size and @history[next].replies_to(asking.history[position])
    }

    if start <= position < end { replies[next] = position }
    if replies.get(position) is some(check) { answered.add(check) }
  }

  for position in start..end {
    invariant every done in start..position {
      asking.history[done].effect is not :send(_, check)
        or @nodes[node].has_answer(transaction, check)
    }

    if @history[position].effect is :send(_, _) and not answered.has(position) { return false }
  }

  prove every check: Message {
    if asking.nodes[node].needs(transaction, check) { @nodes[node].has_answer(transaction, check) }
  }

  proof answers_are_enough(asking, self, node, transaction)
  true
}

// Whether the second cluster has all of the first one's history and decisions.
spec fn follows(before: Cluster, after: Cluster) -> Bool {
  before.history.size <= after.history.size
    and before.nodes.size == after.nodes.size
    and (every position, action in before.history { identical(after.history[position], action) })
    and every id, node in after.nodes { keeps_decisions(before.nodes[id], node) }
}

spec fn Action.replies_to(self, request: Action) -> Bool {
  @transaction == request.transaction
    and request.effect is :send(_, check)
    and @effect is :send(to, reply)
    and to == request.node
    and reply.answers(check)
}

spec fn Action.is_answered_at(self, node: Node) -> Bool {
  @effect is :send(_, check) and node.has_answer(@transaction, check)
}

fn Cluster.play(edit self, move: Move, baskets: Baskets) {
  proved require @orders_from(baskets)
  claim @orders_from(baskets) and follows(old self, self)
  claim every id, node in @nodes {
    every transaction: Transaction {
      move == :restart(id) or keeps_answers((old @nodes)[id], node, transaction)
    }
  }

  claim if move is :deliver(position) { has_handled(old self, self, (old @history)[position]) }

  match move {
    :order(coordinator, transaction) => @order(coordinator, transaction, baskets[transaction])
    :deliver(position) => @deliver(position)
    :suspect(node, transaction) => @suspect(node, transaction)
    :restart(node) => @restart(node)
  }
}

// Whether a check has been replied to, or a reply has been taken in.
spec fn has_handled(before: Cluster, after: Cluster, packet: Action) -> Bool {
  :send(to, message) = packet.effect else return false
  if message.is_check() {
    return after.history.get(before.history.size) is some(reply) and reply.replies_to(packet)
  }

  to < before.nodes.size and to < after.nodes.size and every check: Message {
    if message.answers(check) and before.nodes[to].awaits(packet.transaction) {
      after.nodes[to].has_answer(packet.transaction, check)
    }
  }
}

// A node that gets all the answers that it needed has the record. If it had that before, it has
// every listed write's fate too, and those make a verdict.
proof fn answers_are_enough(before: Cluster, after: Cluster, id: NodeId, transaction: Transaction) {
  require follows(before, after), id < before.nodes.size
  require before.nodes[id].awaits(transaction) or before.nodes[id].verdicts.has(transaction)
  require keeps_answers(before.nodes[id], after.nodes[id], transaction)
  require every check: Message {
    after.nodes[id].has_answer(transaction, check) or not before.nodes[id].needs(transaction, check)
  }

  claim after.nodes[id].has_answer(transaction, :check_record)
  claim if before.nodes[id].has_answer(transaction, :check_record) {
    after.nodes[id].verdicts.has(transaction)
  }

  spec earlier = before.nodes[id].findings(transaction)
  spec later = after.nodes[id].findings(transaction)
  if earlier is some(had)
      and later is some(has)
      and had.record is some(first)
      and has.record is some(second) {
    prove before.nodes[id].cites(transaction, :record(first))
    prove after.nodes[id].cites(transaction, :record(second))
    prove is_true(after.nodes, transaction, :record(first))
    prove first == second
    prove after.nodes[id].is_prompt()
    if second is :staged(listing) {
      prove every write in listing.writes { has.fates.has(write) } by {
        prove after.nodes[id].has_answer(transaction, :check_write(write))
      }
    }
  }
}
