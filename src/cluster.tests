// These tests drive the cluster with no clock, and judge it by the packets that it sent.
import random
import ./evidence { Outcome }

const stock: Quantity = 6
const lot_count = 3
const coordinator: NodeId = 3

// The test's own record of an order.
data Placed { transaction: Transaction, sent: List<Write> }

fn new_cluster() -> Cluster { Cluster.new([stock, stock, stock, 0], 10ms) }

fn Placed.wanted(self, lot: NodeId) -> Int {
  @sent.last_where(write => write.lot == lot)?.quantity else 0
}

fn Cluster.place(edit self, edit rng: random.Rng, number: Size) -> Placed {
  sent = List.filled_by(rng.between(1, 4), sequence => {
    Write { lot: rng.below(lot_count), sequence, quantity: u32(rng.between(1, 4)) }
  })

  transaction = Transaction { number, keeper: sent[0].lot }
  @order(rng.below(lot_count + 1), transaction, sent)
  Placed { transaction, sent }
}

// All that any node has decided, or told a customer.
fn Cluster.outcomes(self, transaction: Transaction) -> Set<Outcome> {
  var outcomes = Set<Outcome>()
  for action in @history {
    if action.transaction == transaction
        and action.effect is :decide(verdict) | :tell_customer(verdict) {
      outcomes.add(verdict.outcome)
    }
  }

  outcomes
}

// Delivers each packet from this position on, including those that are sent meanwhile.
fn Cluster.drain(edit self, start: Size) {
  var position = start
  while position < @history.size {
    if @history[position].effect is :send(_, _) { @deliver(position) }
    position += 1
  }
}

fn Cluster.recover_all(edit self) {
  start = @history.size
  for node in 0..=lot_count {
    for transaction in @nodes[node].unsettled.keys() { @suspect(node, transaction) }
  }

  @drain(start)
}

// The lots hold just what the committed orders last asked for.
fn expect_settled(cluster: Cluster, orders: [Placed]) {
  for order in orders { expect cluster.outcomes(order.transaction).size <= 1 }
  committed = orders.filter(order => cluster.outcomes(order.transaction).has(:committed))
  for lot in 0..lot_count {
    wanted = committed.sum(order => order.wanted(lot))
    expect cluster.nodes[lot].lot.reserved == wanted and wanted <= stock
  }
}

test "whatever the network does, verdicts agree and the lots end up right" (seed: u32) {
  var rng = random.new(seed), cluster = new_cluster()
  var orders: List<Placed> = [cluster.place(edit rng, 0)], pending = List<Size>(), seen: Size = 0
  for _ in 0..120 {
    for position in seen..cluster.history.size {
      if cluster.history[position].effect is :send(_, _) { pending.push(position) }
    }

    seen = cluster.history.size
    node = rng.below(lot_count + 1)
    match rng.below(32) {
      0 | 1 => orders.push(cluster.place(edit rng, orders.size))
      2 => cluster.restart(node)
      3 | 4 => cluster.suspect(node, orders[rng.below(orders.size)].transaction)
      5 => if rng.choice(pending) is some(position) { cluster.deliver(position) }
      6 | 7 => {
        retried = orders[rng.below(orders.size)]
        cluster.order(node, retried.transaction, retried.sent)
      }
      else => if not pending.is_empty() {
        cluster.deliver(pending.swap_remove(rng.below(pending.size)))
      }
    }
  }

  // What's still on its way is lost, and each node recovers what it has to.
  cluster.recover_all()
  expect_settled(cluster, orders)

  // Then every packet that was ever sent turns up after all. A lot that had heard nothing of an
  // aborted order stores its write, and so has to recover it too.
  cluster.drain(0)
  cluster.recover_all()
  expect_settled(cluster, orders)
}

test "a recovery commits just when the record and the listed writes came first" {
  sent = [
    Write { lot: 0, sequence: 1, quantity: 2 },
    Write { lot: 1, sequence: 2, quantity: 3 },
    Write { lot: 0, sequence: 3, quantity: each(1, 2, 5) },
  ]
  transaction = Transaction { number: 0, keeper: 0 }
  var cluster = new_cluster()
  cluster.order(coordinator, transaction, sent)
  cluster.restart(coordinator)

  // The history begins with the record, and then the three writes.
  arrives = [each(true, false), each(true, false), each(true, false), each(true, false)]
  for position, is_in_time in arrives {
    if is_in_time { cluster.deliver(position) }
  }

  should_commit = arrives[0] and arrives[2] and arrives[3]
  expect cluster.is_committed(transaction) == should_commit
  expect cluster.outcomes(transaction).is_empty()

  start = cluster.history.size
  for node in 0..lot_count { cluster.suspect(node, transaction) }
  cluster.drain(start)
  cluster.drain(0)
  expect cluster.is_committed(transaction) == should_commit
  expect cluster.outcomes(transaction)
    == Set.of([if should_commit { Outcome.committed } else { :aborted }])
  expect_settled(cluster, [Placed { transaction, sent }])
}

// Plays a round in which only the alarm's own checks and their replies get through, and returns it.
fn Cluster.rehearse_round(edit self, node: NodeId, transaction: Transaction) -> List<Move> {
  start = @history.size
  @suspect(node, transaction)
  end = @history.size
  var moves = List<Move>()
  for position in start..end {
    if @history[position].effect is not :send(_, _) { continue }
    for packet in [position, @history.size] {
      @deliver(packet)
      moves.push(:deliver(packet))
    }
  }

  moves
}

// The proof says nothing unless the function returns true, so this shows when it does.
test "two rounds release an abandoned order's stock, unless a reply is lost" {
  sent = [Write { lot: 0, sequence: 1, quantity: 2 }, Write { lot: 1, sequence: 2, quantity: 3 }]
  transaction = Transaction { number: 0, keeper: 0 }
  var cluster = new_cluster()
  cluster.order(coordinator, transaction, sent)

  // The history begins with the record, and then the writes. Lot 0's write never arrives.
  cluster.deliver(0)
  cluster.deliver(2)

  var rehearsal = copy cluster
  first = rehearsal.rehearse_round(1, transaction) + [Move.restart(0), :restart(coordinator)]
  rehearsal.restart(0)
  rehearsal.restart(coordinator)
  second = rehearsal.rehearse_round(1, transaction)

  // The second move brings the reply from lot 0.
  is_lost = each(false, true)
  baskets: Baskets = Map.of_pairs([(transaction, copy sent[..])])
  moves = if is_lost { second[..1] } else { second[..] }
  expect cluster.recover_in_two_rounds(1, transaction, baskets, first, moves) == not is_lost
  expect cluster.nodes[1].lot.reserved == if is_lost { 3 } else { 0 }
}
