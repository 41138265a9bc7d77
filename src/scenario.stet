// What a simulation is asked to do. Nodes and orders are known by their positions in these lists.
import ./packet_names { PacketName }
import ./writes { NodeId, Quantity, Transaction, Write }

pub type Millis = u32

pub data Scenario {
  nodes: List<Machine> = [],
  orders: List<Order> = [],
  cues: List<Cue> = [],
  faults: List<Fault> = [],
  network: Network = Network {},
  retry_plan: RetryPlan? = none,
}

// Each order's transaction has its position as its number, so no two orders share one. Its writes
// count up from 1, or a lot couldn't tell the listed one from an earlier one of the same quantity.
pub spec fn Scenario.is_numbered(self) -> Bool {
  every number, order in @orders {
    order.transaction.number == number
      and every at, write in order.writes { write.sequence == at + 1 }
  }
}

// One that has no stock keeps no lot, and only coordinates and recovers.
pub data Machine { name: Text, stock: Quantity? }

// The time and the coordinator are those of the first try.
pub data Order {
  name: Text,
  time: Millis,
  transaction: Transaction,
  coordinator: NodeId,
  writes: List<Write>,
}

pub data Cue { time: Millis, act: Act }

pub type Act =
  | order(Size)
  | retry(order: Size, NodeId)
  | crash(NodeId, downtime: Millis)
  | recover(NodeId, Transaction)

pub const longest_customer_wait = 60_000
pub type CustomerWait = Int where 1 <= it <= longest_customer_wait

// How every customer who has heard nothing retries.
pub data RetryPlan { first_wait: CustomerWait, nodes: List<NodeId> } where not nodes.is_empty()

// Where a customer goes after trying this node, which needn't be listed.
pub fn RetryPlan.node_after(self, tried: NodeId) -> NodeId {
  at = @nodes.find(tried) else return @nodes[0]
  @nodes[(at + 1) % @nodes.size]
}

// A delay adds to the latency. A repeat's copy arrives that long after the packet itself.
pub type Mishap = loss | delay(Millis) | repeat(Millis)

pub data Target { transaction: Transaction, name: PacketName, to: NodeId }

// A fault happens once, to the first packet that fits and that no earlier fault has taken.
pub data Fault { target: Target, mishap: Mishap }

pub data Network {
  seed: u64 = 1,
  latency: Latency = Latency { least: 10, most: 10 },
  loss_percent: LossPercent = 0,
  delays: Risk = Risk {},
  repeats: Risk = Risk {},
}

// If every packet were lost, a recovery would go on asking forever.
pub type LossPercent = u32 where it <= 99
pub type Percent = u32 where it <= 100

// The chance of a delay or a repeat, and the longest time that it takes.
pub data Risk { percent: Percent = 0, longest: Millis = 0 }

pub data Latency { least: Millis, most: Millis } where least <= most
