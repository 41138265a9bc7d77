// What a simulation is asked to do. Nodes and orders are known by their positions in these lists.
import ./writes { NodeId, Quantity, Transaction, Write }

pub type Millis = u32

pub data Scenario {
  nodes: List<Machine> = [],
  orders: List<Order> = [],
  cues: List<Cue> = [],
  network: Network = Network {},
}

// One that has no stock keeps no lot, and only coordinates and recovers.
pub data Machine { name: Text, stock: Quantity? }

pub data Order { name: Text, transaction: Transaction, coordinator: NodeId, writes: List<Write> }

pub data Cue { time: Millis, act: Act }

pub type Act = order(Size) | crash(NodeId, downtime: Millis) | recover(NodeId, Transaction)

pub data Network { seed: u64 = 1, latency: Latency = Latency { least: 10, most: 10 } }

pub data Latency { least: Millis, most: Millis } where least <= most
