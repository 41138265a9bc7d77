// What goes into a node and what comes out of it. Each of these is about one transaction, whose
// name travels beside it.
import ./evidence { Finding, Verdict }
import ./writes { Listing, NodeId, Write }

pub type Message =
  | stage(Listing)      // From the coordinator to the keeper.
  | write(Write)        // From the coordinator to a lot.
  | check_record        // From a recovery to the keeper.
  | check_write(Write)  // From a recovery to a lot.
  | answer(Finding)     // The reply to any of those four.
  | verdict(Verdict)

pub type Input =
  | order(List<Write>)  // A customer asks this node to coordinate these writes.
  | packet(from: NodeId, Message)
  | suspicion   // The node's alarm rang, or someone asked it to recover the transaction.
  | resumption  // The node restarted, and found the transaction unsettled.

pub type Effect =
  | send(to: NodeId, Message)
  | set_alarm(Duration)  // This replaces the node's earlier alarm for the transaction.
  | decide(Verdict)      // The node's own findings added up to a verdict.
  | tell_customer(Verdict)
