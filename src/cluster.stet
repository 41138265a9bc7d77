// Several nodes, and the worst network that they could have. A packet that has been sent can be
// delivered at any later time, any number of times, or never. Whoever drives the cluster chooses.
import ./messages { Effect, Input }
import ./node { Node }
import ./writes { NodeId, Quantity, Transaction, Write }

// Something that a node did.
pub data Action { node: NodeId, transaction: Transaction, effect: Effect }

pub type Cluster { pub readonly nodes: List<Node>, pub readonly history: List<Action> = [] }

// Makes a node for each lot.
pub fn Cluster.new(stocks: [Quantity]) -> Cluster {
  Cluster { nodes: List.filled_by(stocks.size, id => Node.new(id, stocks[id])) }
}

// Whether the record and all that it lists are stored. No node can see this, and none has to have
// said it.
pub fn Cluster.is_committed(self, transaction: Transaction) -> Bool {
  @nodes.get(transaction.keeper)?.records.get(transaction) is some(:staged(listing))
    and listing.writes.all(write => @nodes.get(write.lot)?.lot.fate(transaction, write) == :stored)
}

pub fn Cluster.order(edit self, coordinator: NodeId, transaction: Transaction, sent: [Write]) {
  @step(coordinator, transaction, :order(copy sent))
}

// Delivers the packet that was sent at this position in the history.
pub fn Cluster.deliver(edit self, position: Size) {
  action = @history[position]
  :send(to, message) = action.effect else panic("only a packet can be delivered")
  @step(to, action.transaction, :packet(action.node, message))
}

// Makes a node take the transaction for abandoned, rightly or not.
pub fn Cluster.suspect(edit self, node: NodeId, transaction: Transaction) {
  @step(node, transaction, :suspicion)
}

// Crashes a node and starts it again. While it's down, the driver just gives it nothing to do.
pub fn Cluster.restart(edit self, node: NodeId) {
  @nodes[node].crash()
  for transaction in @nodes[node].unsettled() { @step(node, transaction, :resumption) }
}

fn Cluster.step(edit self, node: NodeId, transaction: Transaction, input: Input) {
  effects = @nodes[node].step(transaction, input)
  @history.append(effects.map(effect => Action { node, transaction, effect }))
}
