import ./writes { Listing }

const earlier = Write { lot: 0, sequence: 1, quantity: 5 }
const other = Write { lot: 1, sequence: 2, quantity: 3 }
const changed = Write { lot: 0, sequence: 3, quantity: 5 }
const missing = Fate.blocked(:missing(none))

fn staged() -> Finding { :record(:staged(Listing.of([earlier, other, changed]))) }

fn evidence_of(findings: [Finding]) -> Evidence {
  var evidence = Evidence {}
  for finding in findings { evidence.add(finding) }
  evidence
}

fn outcome_of(findings: [Finding]) -> Outcome? { Verdict.of(evidence_of(findings))?.outcome }

test "a commit takes the record and every listed write" {
  expect outcome_of([staged(), :write(other, :stored), :write(changed, :stored)]) == :committed
  expect outcome_of([:write(other, :stored), :write(changed, :stored)]) is none
  expect outcome_of([staged(), :write(other, :stored)]) is none
}

test "one blocked write or a blocked record is enough for an abort" {
  expect outcome_of([staged(), :write(changed, missing)]) == :aborted
  expect outcome_of([:record(:blocked), :write(other, :stored), :write(changed, :stored)])
    == :aborted
}

test "a write that isn't listed counts neither way" {
  findings: List<Finding> = [
    staged(),
    :write(other, :stored),
    :write(earlier, each(Fate.stored, missing)),
  ]
  expect outcome_of(findings) is none
  expect evidence_of(findings).unanswered() == [changed]
  expect outcome_of(findings + [:write(changed, :stored)]) == :committed
}

test "a record that was only sent is enough for an abort, but not for a commit" {
  var evidence = Evidence { sent_listing: Listing.of([earlier, other, changed]) }
  evidence.add(:write(earlier, missing))
  evidence.add(:write(other, :stored))
  expect Verdict.of(evidence) is none

  fate = each(Fate.stored, missing)
  evidence.add(:write(changed, fate))
  expect Verdict.of(evidence)?.outcome == if fate is :stored { none } else { some(Outcome.aborted) }
}

test "once the record has an answer, what was sent still names the lots, but sways no verdict" {
  findings = [
    each(staged(), Finding.record(:blocked)),
    :write(other, :stored),
    :write(changed, each(Fate.stored, missing)),
  ]
  sent_listing = Listing.of([earlier, other, changed])
  var evidence = Evidence { sent_listing }
  for finding in findings { evidence.add(finding) }
  expect evidence == Evidence { ..evidence_of(findings), sent_listing }
  expect evidence.listed() == [other, changed]
  expect Verdict.of(evidence)?.outcome == outcome_of(findings)
}

test "a lot keeps the listed write of a commit, and nothing of an abort" {
  fate = each(Fate.stored, missing)
  evidence = evidence_of([staged(), :write(other, fate), :write(changed, :stored)])
  verdict = Verdict.of(evidence) else panic("every listed write has an answer")
  expect verdict.committed_write(0) == if fate is :stored { some(changed) } else { none }
  expect verdict.committed_write(2) is none
}
