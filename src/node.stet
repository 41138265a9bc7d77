// The rules that every node follows. Any node can keep a lot, keep staging records, coordinate an
// order and recover someone else's. It has no clock and no network: it takes one input at a time,
// and returns what it wants done.
import ./evidence { Evidence, Finding, Verdict }
import ./lot { Lot, keeps_fates }
import ./messages { Effect, Input, Message }
import ./writes { Listing, NodeId, Quantity, Record, Transaction, Write }

const longest_wait = 1m

// The roles differ in patience so that one recovery usually finishes before the next begins.
table Role    | factor: Int {
  coordinator | 1
  keeper      | 2
  lot         | 4
}

// How long a node waits for a verdict before it starts a recovery. Safety doesn't depend on this,
// but a check that's sent too soon can overtake a write, and so fail a good order. A round trip can
// take twice the longest latency, so three times leaves a margin for even the slowest answer.
fn Role.patience(self, longest_latency: Duration) -> Duration {
  min(max(100ms, longest_latency * 3) * @factor, longest_wait)
}

// A transaction whose verdict the node is waiting for.
type Inquiry {
  evidence: Evidence = Evidence {},
  is_recovering: Bool = false,
  recheck_wait: Duration = 100ms,  // How long the next round of checks gets to be answered.
}
  claim 100ms <= @recheck_wait <= longest_wait

// A coordinator has sent the record for the order or a retry, and its customer is waiting.
fn Inquiry.is_coordinator(self) -> Bool { @evidence.sent_listing is not none }

pub type Node {
  pub readonly id: NodeId,
  pub readonly lot: Lot,
  longest_latency: Duration,
  pub readonly records: Map<Transaction, Record> = Map(),
  pub readonly verdicts: Map<Transaction, Verdict> = Map(),
  pub readonly unsettled: Set<Transaction> = Set(),  // What a restart has to resume.
  inquiries: Map<Transaction, Inquiry> = Map(),      // Only this is lost in a crash.
}
  claim every transaction: Transaction {
    @lot.is_settled(transaction) == @verdicts.has(transaction)
  }

  claim every transaction: Transaction { not (@awaits(transaction) and @verdicts.has(transaction)) }

  // No crash makes a node overlook stock that it holds for an undecided transaction.
  claim every transaction: Transaction {
    @lot.held(transaction) == 0 or @verdicts.has(transaction) or @unsettled.has(transaction)
  }

  // Once a lot knows the verdict, it holds exactly the committed quantity, or nothing.
  claim every transaction, verdict in @verdicts {
    @lot.held(transaction) == (verdict.committed_write(@id)?.quantity else 0)
  }

// Whether the finding is this node's to make, and is on its disk.
pub spec fn Node.has_decided(self, transaction: Transaction, finding: Finding) -> Bool {
  match finding {
    :record(record) => transaction.keeper == @id and @records.get(transaction) == record
    :write(write, fate) => write.lot == @id and @lot.fate(transaction, write) == fate
  }
}

// Whether the node holds the finding as evidence.
pub spec fn Node.cites(self, transaction: Transaction, finding: Finding) -> Bool {
  (@inquiries.get(transaction) is some(inquiry) and inquiry.evidence.cites(finding))
    or (@verdicts.get(transaction) is some(verdict) and verdict.evidence.cites(finding))
}

// Whether the node takes a coordinator's word for what the record lists.
pub spec fn Node.presumes(self, transaction: Transaction, listing: Listing) -> Bool {
  @sent_listing(transaction) == listing
    or (@verdicts.get(transaction) is some(verdict) and verdict.evidence.sent_listing == listing)
}

// Whether the node's lot has stored each write that the input, or the node's evidence, says it has.
spec fn Node.is_rightly_quoted(self, transaction: Transaction, input: Input) -> Bool {
  every write: Write {
    if write.lot == @id
        and (input.cites(:write(write, :stored)) or @cites(transaction, :write(write, :stored))) {
      @lot.fate(transaction, write) == :stored
    }
  }
}

// Whether the node's lot has stored the write that the verdict tells it to keep, if there's one.
spec fn Node.can_keep(self, transaction: Transaction, verdict: Verdict) -> Bool {
  verdict.committed_write(@id) is not some(write) or @lot.fate(transaction, write) == :stored
}

pub spec fn keeps_decisions(before: Node, after: Node) -> Bool {
  after.id == before.id and every transaction: Transaction {
    every finding: Finding {
      if before.has_decided(transaction, finding) { after.has_decided(transaction, finding) }
    }
  }
}

pub spec fn Node.awaits(self, transaction: Transaction) -> Bool { @inquiries.has(transaction) }

// What the node put in the record, if it's a coordinator that has no verdict yet.
pub spec fn Node.sent_listing(self, transaction: Transaction) -> Listing? {
  (try @inquiries.get(transaction)).evidence.sent_listing
}

// Whether the node has taken a try since it last crashed, and has yet to answer the customer.
pub spec fn Node.is_coordinator(self, transaction: Transaction) -> Bool {
  @sent_listing(transaction) is not none
}

// Whether the node awaits a verdict, if it holds stock for want of one. A crash breaks this until
// the node has resumed.
pub spec fn Node.is_watchful(self, transaction: Transaction) -> Bool {
  @lot.held(transaction) == 0 or @verdicts.has(transaction) or @awaits(transaction)
}

pub spec fn Node.findings(self, transaction: Transaction) -> Evidence? {
  @inquiries.get(transaction)?.evidence
}

pub spec fn Node.has_answer(self, transaction: Transaction, check: Message) -> Bool {
  inquiry = @inquiries.get(transaction) else return @verdicts.has(transaction)
  match check {
    :check_record => inquiry.evidence.record is not none
    :check_write(write) => inquiry.evidence.fates.has(write)
    :stage(_) | :write(_) | :answer(_) | :verdict(_) => false
  }
}

// Whether the node waits only for the verdicts that its findings aren't enough for.
pub spec fn Node.is_prompt(self) -> Bool {
  every _, inquiry in @inquiries {
    not (inquiry.evidence.shows(:committed) or inquiry.evidence.shows(:aborted))
  }
}

// Whether the node has stopped waiting only for a verdict, and has forgotten no answer.
pub spec fn keeps_answers(before: Node, after: Node, transaction: Transaction) -> Bool {
  after.verdicts.has(transaction)
    or (not before.verdicts.has(transaction)
      and (after.awaits(transaction) or not before.awaits(transaction))
      and every check: Message {
        after.has_answer(transaction, check) or not before.has_answer(transaction, check)
      })
}

spec fn leaves_others_alone(before: Node, after: Node, transaction: Transaction) -> Bool {
  every other: Transaction {
    other == transaction
      or (identical(after.inquiries.get(other), before.inquiries.get(other))
        and identical(after.verdicts.get(other), before.verdicts.get(other))
        and after.lot.held(other) == before.lot.held(other))
  }
}

// Whether the findings leave this check to be made.
pub spec fn Node.needs(self, transaction: Transaction, check: Message) -> Bool {
  inquiry = @inquiries.get(transaction) else return false
  not @has_answer(transaction, check) and match check {
    :check_record => true
    :check_write(write) =>
      inquiry.evidence.record is some(:staged(listing)) and listing.writes.has(write)
    :stage(_) | :write(_) | :answer(_) | :verdict(_) => false
  }
}

// Whether the first effect tells the asker what that check would.
spec fn begins_with_reply(effects: [Effect], asker: NodeId, check: Message) -> Bool {
  effects.first() is some(:send(to, reply)) and to == asker and reply.answers(check)
}

// Whether any verdict that's decided is sent to each listed lot but the decider.
pub spec fn announces(effects: [Effect], decider: NodeId, sent: Listing) -> Bool {
  every effect in effects {
    effect is not :decide(verdict) or every write in known_listing(verdict, sent).writes {
      write.lot == decider or effects.has(:send(write.lot, :verdict(verdict)))
    }
  }
}

// What a coordinator read in the record, or else what it sent. The cluster proves that they agree.
pub spec fn known_listing(verdict: Verdict, sent: Listing) -> Listing {
  if verdict.evidence.record is some(:staged(listing)) { listing } else { sent }
}

pub fn Node.new(id: NodeId, stock: Quantity, longest_latency: Duration) -> Node {
  Node { id, lot: Lot.new(stock), longest_latency }
}

pub fn Node.step(edit self, transaction: Transaction, input: Input) -> List<Effect> {
  proved require input is not :packet(_, message) or message.is_for(transaction, @id)
  proved require @is_rightly_quoted(transaction, input)
  claim keeps_decisions(old self, self)
  claim keeps_fates(old @lot, @lot)
  claim @lot.stock == old @lot.stock
  claim every effect in result { effect.is_well_addressed(transaction) }

  // **No long silence.** These limits are NOTES.md's, so they don't follow the code above.
  claim every effect in result { effect is not :set_alarm(wait) or 100ms <= wait <= 1m }

  // A node makes nothing up. What it remembers or passes on, it was told or has on its own disk.
  claim every other: Transaction {
    every finding: Finding {
      if @cites(other, finding) {
        (old self).cites(other, finding) or (other == transaction and input.cites(finding))
      }
    }
  }

  claim every effect in result {
    every finding: Finding {
      if effect.cites(finding) {
        (old self).cites(transaction, finding)
          or input.cites(finding)
          or @has_decided(transaction, finding)
      }
    }
  }

  // Nor does it make up a listing. One that it presumes comes from the order, or from a verdict.
  claim every other: Transaction {
    every listing: Listing {
      if @presumes(other, listing) and not (old self).presumes(other, listing) {
        other == transaction
          and (input.presumes(listing) or (input is :order(sent) and listing.stands_for(sent)))
      }
    }
  }

  claim every effect in result {
    every listing: Listing {
      @presumes(transaction, listing) or not effect.presumes(listing)
    }
  }

  // **The customer's order is what's sent,** all of it and nothing else.
  claim if input is :order(sent) and not (old @verdicts).has(transaction) {
    (any effect in result { effect is :send(_, :stage(_)) })
      and every write in sent { result.has(:send(write.lot, :write(write))) }
  }

  claim every effect in result {
    match effect {
      :send(_, :stage(listing)) => input is :order(sent) and listing.stands_for(sent)
      :send(_, :write(write)) => input is :order(sent) and sent.has(write)
      else => true
    }
  }

  // **Only its own packet stores a record or a write, and only a check finds one missing.** So a
  // recovery can't fill a gap, and nothing is refused as missing when it's there.
  claim every other, record in @records {
    if (old @records).get(other) != record {
      other == transaction and input.can_cause(:record(record))
    }
  }

  claim every other: Transaction {
    every write: Write {
      if (old @lot).fate(other, write) is none and @lot.fate(other, write) is some(fate) {
        other == transaction and input.can_cause(:write(write, fate))
      }
    }
  }

  // **No record or write is ignored.** One that arrives has a fate from then on, and gets a reply.
  claim if input is :packet(from, :stage(_)) {
    @records.has(transaction) and begins_with_reply(result, from, :check_record)
  }

  claim if input is :packet(from, :write(write)) {
    @lot.fate(transaction, write) is not none
      and begins_with_reply(result, from, :check_write(write))
  }

  claim if input is :packet(_, :verdict(_)) { @verdicts.has(transaction) }

  // **No stalling.** A recovery asks all that it needs to, each check is answered at once, the
  // answers are kept, and enough of them make a verdict.
  claim if input is :suspicion {
    (@awaits(transaction) or @verdicts.has(transaction))
      and (not @needs(transaction, :check_record)
        or result.has(:send(transaction.keeper, :check_record)))
      and every write: Write {
        not @needs(transaction, :check_write(write))
          or result.has(:send(write.lot, :check_write(write)))
      }
  }

  // A coordinator that repeats its check of the record doesn't wait for the keeper to ask the rest.
  claim if input is :suspicion
      and (old self).is_recovering(transaction)
      and @needs(transaction, :check_record)
      and @sent_listing(transaction) is some(listing) {
    every write in listing.writes {
      write.lot == transaction.keeper
        or @has_answer(transaction, :check_write(write))
        or result.has(:send(write.lot, :check_write(write)))
    }
  }

  claim if input is :packet(from, check) and check.is_check() {
    begins_with_reply(result, from, check)
  }

  claim if input is :packet(_, reply) and (old self).awaits(transaction) {
    every check: Message { @has_answer(transaction, check) or not reply.answers(check) }
  }

  claim every other: Transaction { keeps_answers(old self, self, other) }
  claim @is_prompt() or not (old self).is_prompt()

  // **Nothing is overlooked.** A node that holds stock awaits the verdict, and it sets an alarm
  // when it starts to wait, and again each time that it rings.
  claim every other: Transaction {
    if (old self).is_watchful(other) or (other == transaction and input is :resumption) {
      @is_watchful(other)
    }
  }

  claim every other: Transaction {
    if @awaits(other)
        and (not (old self).awaits(other) or (other == transaction and input is :suspicion)) {
      other == transaction and any effect in result { effect is :set_alarm(_) }
    }
  }

  // **No customer is dropped.** One who has ordered is kept in mind until they're told the verdict.
  claim every other: Transaction {
    if (old self).is_coordinator(other) or (other == transaction and input is :order(_)) {
      @is_coordinator(other)
        or (other == transaction and any effect in result { effect is :tell_customer(_) })
    }
  }

  // **No lot is left out.** A coordinator sends the verdict that it reaches to all that it listed.
  claim if input is :order(sent) {
    announces(result, @id, Listing.of(sent))
  } else {
    (old self).sent_listing(transaction) is not some(listing) or announces(result, @id, listing)
  }

  match input {
    :order(sent) => @coordinate(transaction, sent)
    :packet(from, message) => @receive(transaction, from, message)
    :suspicion => @recover(transaction)
    :resumption => @watch(transaction)
  }
}

pub fn Node.is_recovering(self, transaction: Transaction) -> Bool {
  @inquiries.get(transaction) is some(inquiry) and inquiry.is_recovering
}

// Loses all that was only in memory.
pub fn Node.crash(edit self) { @inquiries.clear() }

// The record goes out with the writes and not after them, which is what saves a round.
fn Node.coordinate(edit self, transaction: Transaction, sent: [Write]) -> List<Effect> {
  proved require @is_rightly_quoted(transaction, :order(copy sent))
  claim leaves_others_alone(old self, self, transaction)
  claim @is_prompt() or not (old self).is_prompt()
  claim @is_watchful(transaction)
  claim @is_coordinator(transaction) or any effect in result { effect is :tell_customer(_) }
  claim announces(result, @id, Listing.of(sent))

  if @verdicts.get(transaction) is some(verdict) { return [:tell_customer(verdict)] }

  listing = Listing.of(sent)
  edit inquiry = @inquiries.get_or_insert(transaction, Inquiry {})
  inquiry.evidence.sent_listing = listing

  stage: List<Effect> = [:send(transaction.keeper, :stage(listing))]
  packets = stage + sent.map(write => Effect.send(write.lot, :write(write)))

  // The node may have heard of a blocked write before it knew that the write is listed.
  verdict = Verdict.of(inquiry.evidence)
    else return packets + [:set_alarm(Role.coordinator.patience(@longest_latency))]
  packets + @announce(transaction, verdict)
}

fn Node.receive(
  edit self,
  transaction: Transaction,
  from: NodeId,
  message: Message,
) -> List<Effect> {
  proved require @is_rightly_quoted(transaction, :packet(from, message))
  claim leaves_others_alone(old self, self, transaction)
  claim @is_prompt() or not (old self).is_prompt()
  claim @is_watchful(transaction) or not (old self).is_watchful(transaction)
  claim if (old self).is_coordinator(transaction) {
    @is_coordinator(transaction) or any effect in result { effect is :tell_customer(_) }
  }

  claim (old self).sent_listing(transaction) is not some(listing) or announces(result, @id, listing)

  finding: Finding = match message {
    :stage(listing) => :record(@records.get_or_insert(transaction, :staged(listing)))
    :check_record => :record(@records.get_or_insert(transaction, :blocked))
    :write(write) => :write(write, @lot.store(transaction, write))
    :check_write(write) => :write(write, @lot.check(transaction, write))
    :answer(answer) => return @learn(transaction, answer)
    :verdict(verdict) => return @settle(transaction, verdict)
  }

  // A verdict that's known saves the sender from waiting for nodes that may be down.
  if @verdicts.get(transaction) is some(verdict) { return [:send(from, :verdict(verdict))] }

  reply: List<Effect> = [:send(from, :answer(finding))]
  if finding is :record(:blocked) | :write(_, :blocked(_)) { return reply }

  @unsettled.add(transaction)
  reply + @watch(transaction)
}

// Makes sure that the node will notice if the transaction is abandoned.
fn Node.watch(edit self, transaction: Transaction) -> List<Effect> {
  if @verdicts.has(transaction) or @inquiries.has(transaction) { return [] }

  @inquiries[transaction] = Inquiry {}
  role: Role = if transaction.keeper == @id { :keeper } else { :lot }
  [:set_alarm(role.patience(@longest_latency))]
}

// Starts a recovery, or asks again whatever hasn't been answered.
fn Node.recover(edit self, transaction: Transaction) -> List<Effect> {
  if @verdicts.has(transaction) { return [] }

  edit inquiry = @inquiries.get_or_insert(transaction, Inquiry {})
  checks = inquiry.checks(transaction.keeper)
  wait = inquiry.recheck_wait
  inquiry.is_recovering = true
  inquiry.recheck_wait = min(wait * 2, longest_wait)
  checks + [:set_alarm(wait)]
}

// The record says which writes to check, so it comes first. But a coordinator knows them already,
// so if it has to ask the keeper again, it asks the other lots too.
fn Inquiry.checks(self, keeper: NodeId) -> List<Effect> {
  if @evidence.record is not none { return write_checks(@evidence.unanswered()) }

  record_check: List<Effect> = [:send(keeper, :check_record)]
  if not (@is_coordinator() and @is_recovering) { return record_check }
  record_check + write_checks(@evidence.unanswered().filter(write => write.lot != keeper))
}

fn write_checks(writes: [Write]) -> List<Effect> {
  writes.map(write => Effect.send(write.lot, :check_write(write)))
}

fn Node.learn(edit self, transaction: Transaction, finding: Finding) -> List<Effect> {
  proved require @is_rightly_quoted(transaction, :packet(@id, :answer(finding)))

  edit inquiry = @inquiries.get(transaction) else return []
  is_first_record = finding is :record(_) and inquiry.evidence.record is none
  inquiry.evidence.add(finding)

  // Every lot may be getting an answer from every other, so most mustn't cost a look at each write.
  if finding is :write(_, :stored) and inquiry.evidence.has_too_few_answers() { return [] }
  if Verdict.of(inquiry.evidence) is some(verdict) { return @announce(transaction, verdict) }

  if inquiry.is_recovering and is_first_record {
    write_checks(inquiry.evidence.unanswered())
  } else {
    []
  }
}

// Nobody waits for these messages, or repeats them. A lot that misses one recovers by itself.
fn Node.announce(edit self, transaction: Transaction, verdict: Verdict) -> List<Effect> {
  proved require @can_keep(transaction, verdict)
  proved require verdict.evidence.sent_listing == @sent_listing(transaction)
  claim if (old self).is_coordinator(transaction) { result.has(:tell_customer(verdict)) }
  claim (old self).sent_listing(transaction) is not some(listing) or announces(result, @id, listing)

  // If the record is missing, only a coordinator's evidence lists any lots.
  others = verdict.evidence.listed().filter(write => write.lot != @id)
  decision: List<Effect> = [:decide(verdict)]
  decision
    + @settle(transaction, verdict)
    + others.map(write => Effect.send(write.lot, :verdict(verdict)))
}

fn Node.settle(edit self, transaction: Transaction, verdict: Verdict) -> List<Effect> {
  proved require @can_keep(transaction, verdict)

  if @verdicts.has(transaction) { return [] }

  @lot.settle(transaction, verdict.committed_write(@id))
  @verdicts[transaction] = verdict
  _ = @unsettled.swap_remove(transaction)
  inquiry = @inquiries.swap_remove(transaction) else return []
  if inquiry.is_coordinator() { [:tell_customer(verdict)] } else { [] }
}
