// What goes into a node and what comes out of it. Each of these is about one transaction, whose
// name travels beside it.
import ./evidence { Finding, Verdict }
import ./writes { Listing, NodeId, Transaction, Write }

pub type Message =
  | stage(Listing)      // From the coordinator to the keeper.
  | write(Write)        // From the coordinator to a lot.
  | check_record        // From a recovery to the keeper.
  | check_write(Write)  // From a recovery to a lot.
  | answer(Finding)     // The reply to any of those four.
  | verdict(Verdict)

pub type Input =
  | order(List<Write>)  // A customer asks this node to coordinate these writes.
  | packet(from: NodeId, Message)
  | suspicion   // The node's alarm rang, or someone asked it to recover the transaction.
  | resumption  // The node restarted, and found the transaction unsettled.

pub type Effect =
  | send(to: NodeId, Message)
  | set_alarm(Duration)  // This replaces the node's earlier alarm for the transaction.
  | decide(Verdict)      // The node's own findings added up to a verdict.
  | tell_customer(Verdict)

pub spec fn Message.cites(self, finding: Finding) -> Bool {
  match self {
    :answer(answer) => answer == finding
    :verdict(verdict) => verdict.evidence.cites(finding)
    :stage(_) | :write(_) | :check_record | :check_write(_) => false
  }
}

pub spec fn Input.cites(self, finding: Finding) -> Bool {
  self is :packet(_, message) and message.cites(finding)
}

// Whether a node may decide this, if it hadn't before, on getting this input.
pub spec fn Input.can_cause(self, finding: Finding) -> Bool {
  :packet(_, message) = self else return false
  match finding {
    :record(:staged(listing)) => message == :stage(listing)
    :record(:blocked) => message is :check_record
    :write(write, :blocked(:missing(_))) => message == :check_write(write)
    :write(write, :stored | :blocked(_)) => message == :write(write)
  }
}

pub spec fn Effect.cites(self, finding: Finding) -> Bool {
  match self {
    :send(_, message) => message.cites(finding)
    :decide(verdict) | :tell_customer(verdict) => verdict.evidence.cites(finding)
    :set_alarm(_) => false
  }
}

// Whether this has a verdict that takes a coordinator's word for what the record lists.
pub spec fn Input.presumes(self, listing: Listing) -> Bool {
  self is :packet(_, :verdict(verdict)) and verdict.evidence.sent_listing == listing
}

pub spec fn Effect.presumes(self, listing: Listing) -> Bool {
  self is :decide(verdict) | :tell_customer(verdict) | :send(_, :verdict(verdict))
    and verdict.evidence.sent_listing == listing
}

pub spec fn Message.is_check(self) -> Bool { self is :check_record | :check_write(_) }

// Whether a recovery that gets this message has no need to repeat that check.
pub spec fn Message.answers(self, check: Message) -> Bool {
  match self {
    :verdict(_) => true
    :answer(:record(_)) => check is :check_record
    :answer(:write(write, _)) => check == :check_write(write)
    :stage(_) | :write(_) | :check_record | :check_write(_) => false
  }
}

// Whether this is the node that the message has to go to.
pub spec fn Message.is_for(self, transaction: Transaction, node: NodeId) -> Bool {
  match self {
    :stage(_) | :check_record => transaction.keeper == node
    :write(write) | :check_write(write) => write.lot == node
    :answer(_) | :verdict(_) => true
  }
}

pub spec fn Effect.is_well_addressed(self, transaction: Transaction) -> Bool {
  self is not :send(to, message) or message.is_for(transaction, to)
}
