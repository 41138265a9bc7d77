// The commit rule. A coordinator and a recovery both gather findings until they add up to a
// verdict.
import ./writes { Fate, Listing, NodeId, Record, Write }

// A node's word on something that it has decided for good.
pub type Finding = record(Record) | write(Write, Fate)

pub type Outcome = committed | aborted

// The findings that someone has gathered about one transaction.
pub data Evidence {
  record: Record? = none,
  sent_listing: Listing? = none,  // What they put in the record, if they're a coordinator.
  fates: Map<Write, Fate> = Map(),
}

pub spec fn Evidence.cites(self, finding: Finding) -> Bool {
  match finding {
    :record(record) => @record == record
    :write(write, fate) => @fates.get(write) == fate
  }
}

pub fn Evidence.add(edit self, finding: Finding) {
  match finding {
    :record(record) => @record = record
    :write(write, fate) => @fates[write] = fate
  }
}

// Silence shows nothing. An abort needs something that is blocked, and so can never be stored.
// Every try sends the same record, so if a write in it is blocked, the record's fate can't matter.
pub spec fn Evidence.shows(self, outcome: Outcome) -> Bool {
  match @record {
    none => outcome is :aborted and @sent_listing is some(listing) and @blocks(listing)
    some(:blocked) => outcome is :aborted
    some(:staged(listing)) => match outcome {
      :committed => every write in listing.writes { @fates.get(write) == :stored }
      :aborted => @blocks(listing)
    }
  }
}

spec fn Evidence.blocks(self, listing: Listing) -> Bool {
  any write in listing.writes { @fates.get(write) is some(:blocked(_)) }
}

// What the record is known to list, from reading it or from having sent it.
pub fn Evidence.listed(self) -> [Write] {
  if @record is some(:staged(listing)) { return listing.writes }
  if @sent_listing is some(listing) { listing.writes } else { [] }
}

// The listed writes that nothing has been heard of.
pub fn Evidence.unanswered(self) -> List<Write> { @listed().filter(write => not @fates.has(write)) }

// Whether there are fewer answers than a commit needs, which can be seen without looking at them.
pub fn Evidence.has_too_few_answers(self) -> Bool {
  claim if result { not @shows(:committed) }

  some(:staged(listing)) = @record else return true
  prove if @shows(:committed) { listing.writes.size <= @fates.size } by {
    pigeonhole(listing.writes, write => write, @fates.keys())
  }

  @fates.size < listing.writes.size
}

// A verdict goes to every listed lot, so its copies share their evidence.
pub type Verdict { pub readonly outcome: Outcome, pub readonly evidence: Frozen<Evidence> }
  // **Enough evidence.** There's no way to make a verdict without it.
  claim @evidence.shows(@outcome)

pub fn Verdict.of(evidence: Evidence) -> Verdict? {
  claim (result is none) == not (evidence.shows(:committed) or evidence.shows(:aborted))
  claim if result is some(verdict) { identical(verdict.evidence.value, evidence) }

  if evidence.record is some(:blocked)
      or evidence.listed().any(write => evidence.fates.get(write) is some(:blocked(_))) {
    return Verdict { outcome: :aborted, evidence: Frozen.of(evidence) }
  }

  some(:staged(listing)) = evidence.record else return none
  if not listing.writes.all(write => evidence.fates.has(write)) { return none }
  Verdict { outcome: :committed, evidence: Frozen.of(evidence) }
}

// The write whose quantity this lot has to keep reserved.
pub fn Verdict.committed_write(self, lot: NodeId) -> Write? {
  claim every write: Write {
    (result == write)
      == (@outcome is :committed
        and write.lot == lot
        and @evidence.record is some(:staged(staged))
        and staged.writes.has(write))
  }

  (:committed, some(:staged(listing))) = (@outcome, @evidence.record) else return none
  listing.write_to(lot)
}
