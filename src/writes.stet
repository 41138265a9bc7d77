// What a transaction writes, and what can become of a write.

// A node's position in the cluster. Each node keeps one lot, so this names a lot too.
pub type NodeId = Size
pub type Quantity = u32

// The keeper is the node that stores the transaction's staging record. It's part of the name, so
// that anyone who comes across a write knows where to ask about it.
pub data Transaction { number: Size, keeper: NodeId }

// Asks a lot to reserve a quantity. The sequence number tells a transaction's writes apart.
pub data Write { lot: NodeId, sequence: Size, quantity: Quantity }

// A write's fate is decided once, by its lot, and never changes.
pub type Fate = stored | blocked(Reason)

pub type Reason =
  | missing(earlier: Write?)  // A check came first, and found at most an earlier write.
  | out_of_stock(free: Size)
  | overtaken  // The transaction's later write to this lot was dealt with first.
  | settled    // The lot had heard the transaction's verdict already.

// The writes that a staging record lists.
pub type Listing { pub readonly writes: List<Write> }
  claim @writes.all_distinct(write => write.lot)

spec fn is_last_for_its_lot(sent: [Write], at: Int) -> Bool {
  0 <= at < sent.size and every later in at + 1..sent.size { sent[later].lot != sent[at].lot }
}

pub spec fn last_write_to(sent: [Write], lot: NodeId) -> Write? {
  sent.last_where(write => write.lot == lot)
}

// What a customer who sent these writes wants of a lot.
pub spec fn wanted(sent: [Write], lot: NodeId) -> Quantity {
  last_write_to(sent, lot)?.quantity else 0
}

// Whether this lists the last write to each lot, and nothing else.
pub spec fn Listing.stands_for(self, sent: [Write]) -> Bool {
  opaque
  every write: Write {
    @writes.has(write) == (last_write_to(sent, write.lot) == write)
  }
}

// Lists the last write to each lot. The earlier ones were changed by it.
pub fn Listing.of(sent: [Write]) -> Listing {
  claim every at, write in sent {
    if is_last_for_its_lot(sent, at) { result.writes.has(write) }
  }

  claim every write in result.writes { sent.has(write) }
  claim result.stands_for(sent)

  var listed = List<Write>()
  for at, write in sent {
    if not sent[at + 1..].any(later => later.lot == write.lot) { listed.push(write) }
  }

  Listing { writes: listed }
}

pub fn Listing.write_to(self, lot: NodeId) -> Write? {
  @writes.first_where(write => write.lot == lot)
}

// A keeper decides this once for each transaction. It's `blocked` if a check came before the
// record.
pub type Record = staged(Listing) | blocked

test "only the last write to each lot is listed" {
  sent = [
    Write { lot: 7, sequence: 1, quantity: 2 },
    Write { lot: 8, sequence: 2, quantity: 3 },
    Write { lot: 7, sequence: 3, quantity: 5 },
  ]
  listing = Listing.of(sent)
  expect listing.writes == [sent[1], sent[2]]
  expect listing.write_to(7) == sent[2] and listing.write_to(9) is none
}
