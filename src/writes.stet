// What a transaction writes, and what can become of a write.

// A node's position in the cluster. Each node keeps one lot, so this names a lot too.
pub type NodeId = Size
pub type Quantity = u32

// The keeper is the node that stores the transaction's staging record. It's part of the name, so
// that anyone who comes across a write knows where to ask about it.
pub data Transaction { number: Size, keeper: NodeId }

// Asks a lot to reserve a quantity. The sequence number tells a transaction's writes apart.
pub data Write { lot: NodeId, sequence: Size, quantity: Quantity }

// A write's fate is decided once, by its lot, and never changes.
pub type Fate = stored | blocked(Reason)

pub type Reason =
  | missing(earlier: Write?)  // A check came first, and found at most an earlier write.
  | out_of_stock(free: Size)
  | overtaken                 // The transaction's later write to this lot was dealt with first.
  | settled                   // The lot had heard the transaction's verdict already.
