// One lot's stock, and the fate of every write that has been sent to it or asked about. All of this
// survives a crash.
import ./writes { Fate, Quantity, Reason, Transaction, Write }

// What a lot knows about one transaction.
type Account { fates: Map<Write, Fate> = Map(), held: Quantity = 0, is_settled: Bool = false }
  // The lot doesn't know which write is the listed one, so it holds enough for any of them.
  claim @is_settled
    or every write, fate in @fates { fate is not :stored or write.quantity <= @held }

  // **At most once.** What's held is one write's quantity, however often that write arrives.
  claim @held == 0 or has_stored(@fates, @held)

  // **True reasons.** The reason that a write was blocked for stays true, whatever arrives later.
  claim every write, fate in @fates { fate is not :blocked(reason) or @bears_out(write, reason) }

spec fn has_stored(fates: Map<Write, Fate>, quantity: Quantity) -> Bool {
  opaque
  any write, fate in fates { fate is :stored and write.quantity == quantity }
}

spec fn Account.bears_out(self, write: Write, reason: Reason) -> Bool {
  match reason {
    :missing(none) => every other, fate in @fates {
      fate is not :stored or other.sequence >= write.sequence
    }
    // The earlier write is stored, and nothing between it and the missing one is.
    :missing(some(earlier)) => @fates.get(earlier) == :stored
      and earlier.sequence < write.sequence
      and every other, fate in @fates {
        fate is not :stored or not (earlier.sequence < other.sequence < write.sequence)
      }
    :out_of_stock(free) => free < write.quantity
    :overtaken => any other, _ in @fates { other.sequence > write.sequence }
    :settled => @is_settled
  }
}

pub type Lot {
  pub readonly stock: Quantity,
  pub readonly reserved: Quantity = 0,
  accounts: Map<Transaction, Account> = Map(),
}
  // **No overselling.** What's held for all transactions together never exceeds the stock.
  claim @reserved == @accounts.values().sum(account => account.held)
  claim @reserved <= @stock

  claim every method { @stock == old @stock and keeps_fates(old self, self) }

// **Blocked for good.** A write that was blocked never lands, and one that was stored stays stored.
pub spec fn keeps_fates(before: Lot, after: Lot) -> Bool {
  every transaction: Transaction {
    every write: Write {
      before.fate(transaction, write) is none
        or after.fate(transaction, write) == before.fate(transaction, write)
    }
  }
}

// Whether no write but this one has been given a fate.
spec fn decides_only(before: Lot, after: Lot, transaction: Transaction, write: Write?) -> Bool {
  every owner: Transaction {
    every other: Write {
      (owner == transaction and write == other)
        or after.fate(owner, other) == before.fate(owner, other)
    }
  }
}

pub fn Lot.new(stock: Quantity) -> Lot { Lot { stock } }

// Returns none if the write has neither arrived nor been asked about.
pub fn Lot.fate(self, transaction: Transaction, write: Write) -> Fate? {
  (try @accounts.get(transaction)).fates.get(write)
}

pub fn Lot.held(self, transaction: Transaction) -> Quantity {
  @accounts.get(transaction)?.held else 0
}

pub fn Lot.is_settled(self, transaction: Transaction) -> Bool {
  @accounts.get(transaction) is some(account) and account.is_settled
}

// Stores a write that has just arrived, unless something rules it out. A repeat changes nothing.
pub fn Lot.store(edit self, transaction: Transaction, write: Write) -> Fate {
  claim @fate(transaction, write) == result
  claim decides_only(old self, self, transaction, write)

  // The first that a lot hears of a transaction is refused only for want of stock.
  claim if not (old @accounts).has(transaction) {
    (result is :stored) == (old @reserved + write.quantity <= @stock)
  }

  // Only a check finds a write missing, and what's free is all that other transactions don't hold.
  claim if (old self).fate(transaction, write) is none {
    match result {
      :blocked(:missing(_)) => false
      :blocked(:out_of_stock(free)) => free == @stock - (@reserved - @held(transaction))
      :stored | :blocked(:overtaken | :settled) => true
    }
  }

  edit account = @accounts.get_or_insert(transaction, Account {})
  if account.fates.get(write) is some(known) { return known }

  // A write replaces the transaction's earlier ones, so it may use what they hold.
  for_others = @reserved - account.held
  fate = account.fate_on_arrival(write, free: @stock - for_others)
  account.fates[write] = fate
  prove account.held == 0 or has_stored(account.fates, account.held)
  if fate is :stored {
    prove has_stored(account.fates, write.quantity)
    account.held = max(account.held, write.quantity)
    @reserved = for_others + account.held
  }

  fate
}

fn Account.fate_on_arrival(self, write: Write, free: Quantity) -> Fate {
  if @is_settled { return :blocked(:settled) }
  if @fates.any((other, _) => other.sequence > write.sequence) { return :blocked(:overtaken) }
  if write.quantity > free { :blocked(:out_of_stock(free)) } else { :stored }
}

// Answers a recovery. Looking and blocking are one step, so the write can't slip in between them.
pub fn Lot.check(edit self, transaction: Transaction, write: Write) -> Fate {
  claim @fate(transaction, write) == result
  claim decides_only(old self, self, transaction, write)

  // **No stand-ins.** Only this very write counts, whatever else the lot has stored.
  claim (result is :stored) == ((old self).fate(transaction, write) == :stored)
  claim if (old self).fate(transaction, write) is none { result is :blocked(:missing(_)) }

  edit account = @accounts.get_or_insert(transaction, Account {})
  if account.fates.get(write) is some(known) { return known }

  fate = Fate.blocked(:missing(account.stored_before(write)))
  account.fates[write] = fate
  fate
}

fn Account.stored_before(self, write: Write) -> Write? {
  claim @bears_out(write, :missing(result))

  earlier =
    @fates.keys().filter(other => other.sequence < write.sequence and @fates[other] is :stored)
  earlier.max_by(other => other.sequence)
}

// Applies a verdict. The lot goes on holding the committed write's quantity, if there's one, and
// releases the rest. Only the first call for a transaction counts.
pub fn Lot.settle(edit self, transaction: Transaction, committed: Write?) {
  // A commit never asks a lot to keep a write that it doesn't have.
  proved require committed is not some(write) or @fate(transaction, write) == :stored
  require committed is not some(write) or @fate(transaction, write) == :stored
  claim decides_only(old self, self, transaction, none)

  edit account = @accounts.get_or_insert(transaction, Account {})
  if account.is_settled { return }

  kept = committed?.quantity else 0
  @reserved -= account.held - kept
  account.held = kept
  account.is_settled = true
}
