import ./writes { Fate, Reason }

const order = Transaction { number: 1, keeper: 1 }
const to_one = Write { lot: 1, sequence: 1, quantity: 2 }
const to_two = Write { lot: 2, sequence: 2, quantity: 3 }

fn listing() -> Listing { Listing.of([to_one, to_two]) }

fn Node.hear(edit self, finding: Finding) -> List<Effect> {
  @step(order, :packet(1, :answer(finding)))
}

// Only a coordinator's verdict has a listing that was sent.
fn commit(sent_listing: Listing? = none) -> Verdict {
  fates = Map.of_pairs([(to_one, Fate.stored), (to_two, Fate.stored)])
  Verdict.of(Evidence { record: :staged(listing()), sent_listing, fates })
    else panic("both writes are stored")
}

fn abort_without_record(reason: Reason) -> Verdict {
  fates = Map.of_pairs([(to_two, Fate.blocked(reason))])
  Verdict.of(Evidence { sent_listing: listing(), fates }) else panic("a listed write is blocked")
}

test "a coordinator sends everything at once, and reports success on the last answer" {
  var node = Node.new(0, 0, 10ms)
  expect node.step(order, :order([to_one, to_two])) == [
    :send(1, :stage(listing())),
    :send(1, :write(to_one)),
    :send(2, :write(to_two)),
    :set_alarm(100ms),
  ]

  expect node.hear(:write(to_two, :stored)) == []
  expect node.hear(:record(:staged(listing()))) == []

  verdict = commit(sent_listing: listing())
  expect node.hear(:write(to_one, :stored)) == [
    :decide(verdict),
    :tell_customer(verdict),
    :send(1, :verdict(verdict)),
    :send(2, :verdict(verdict)),
  ]

  expect node.hear(:write(to_one, :stored)) == [] and node.step(order, :suspicion) == []
}

test "a coordinator aborts as soon as a write is turned away, recovering or not" {
  var node = Node.new(0, 0, 10ms)
  _ = node.step(order, :order([to_one, to_two]))
  if each(false, true) {
    expect node.step(order, :suspicion) == [:send(1, :check_record), :set_alarm(100ms)]
  }

  reason = each(Reason.out_of_stock(1), Reason.missing(none))
  abort = abort_without_record(reason)
  expect node.hear(:write(to_two, :blocked(reason)))
    == [:decide(abort), :tell_customer(abort), :send(1, :verdict(abort)), :send(2, :verdict(abort))]
}

test "only a coordinator sends the lots its verdict on a missing record" {
  is_coordinator = each(true, false)
  var node = Node.new(each(0, 1, 2), 0, 10ms)
  _ = node.step(order, if is_coordinator { :order([to_one, to_two]) } else { :suspicion })
  sent_listing = if is_coordinator { some(listing()) } else { none }
  abort =
    Verdict.of(Evidence { record: :blocked, sent_listing }) else panic("the record is blocked")
  told = [1, 2].filter(lot => is_coordinator and lot != node.id)
  expect node.hear(:record(:blocked)).filter(effect => effect is :send(_, _))
    == told.map(lot => Effect.send(lot, :verdict(abort)))
}

test "a coordinator that crashed has to read the record, like any other node" {
  var node = Node.new(0, 0, 10ms)
  _ = node.step(order, :order([to_one, to_two]))
  node.crash()
  _ = node.step(order, :suspicion)
  expect node.hear(:write(to_two, :blocked(:out_of_stock(1)))) == []
  expect node.hear(:record(:staged(listing()))).first() is some(:decide(_))
}

test "a node that knows of a blocked write when it takes a try sends the order, and then aborts" {
  var node = Node.new(0, 0, 10ms)
  _ = node.step(order, :suspicion)
  _ = node.hear(:write(to_two, :blocked(:out_of_stock(1))))
  abort = abort_without_record(:out_of_stock(1))
  expect node.step(order, :order([to_one, to_two])) == [
    :send(1, :stage(listing())),
    :send(1, :write(to_one)),
    :send(2, :write(to_two)),
    :decide(abort),
    :tell_customer(abort),
    :send(1, :verdict(abort)),
    :send(2, :verdict(abort)),
  ]
}

test "a coordinator that crashed has no customer to tell" {
  var node = Node.new(0, 0, 10ms)
  _ = node.step(order, :order([to_one, to_two]))
  node.crash()
  expect node.unsettled.keys() == [] and node.step(order, :packet(1, :verdict(commit()))) == []
}

test "a recovery reads the record, checks each write, and repeats only what's unanswered" {
  var node = Node.new(3, 0, 10ms)
  expect node.step(order, :suspicion) == [:send(1, :check_record), :set_alarm(100ms)]
  expect node.hear(:record(:staged(listing())))
    == [:send(1, :check_write(to_one)), :send(2, :check_write(to_two))]
  expect node.hear(:record(:staged(listing()))) == []
  expect node.hear(:write(to_one, :stored)) == []
  expect node.step(order, :suspicion) == [:send(2, :check_write(to_two)), :set_alarm(200ms)]
  expect node.hear(:write(to_two, :stored)).first() == :decide(commit())
}

test "a coordinator that repeats its check of the record asks the other lots too, in order" {
  to_three = Write { lot: 3, sequence: 3, quantity: 1 }
  var node = Node.new(0, 0, 10ms)

  // The recovery may have begun before the node was a coordinator.
  is_recovery_first = each(false, true)
  if not is_recovery_first { _ = node.step(order, :order([to_one, to_two, to_three])) }
  expect node.step(order, :suspicion) == [:send(1, :check_record), :set_alarm(100ms)]
  if is_recovery_first { _ = node.step(order, :order([to_one, to_two, to_three])) }

  expect node.step(order, :suspicion) == [
    :send(1, :check_record),
    :send(2, :check_write(to_two)),
    :send(3, :check_write(to_three)),
    :set_alarm(200ms),
  ]
  expect node.hear(:write(to_two, :stored)) == []
  expect node.step(order, :suspicion)
    == [:send(1, :check_record), :send(3, :check_write(to_three)), :set_alarm(400ms)]

  // A crash makes it like any other node.
  node.crash()
  _ = node.step(order, :suspicion)
  expect node.step(order, :suspicion) == [:send(1, :check_record), :set_alarm(200ms)]
}

test "a node that takes a retry sends it all again, and keeps its findings and its recovery" {
  var node = Node.new(0, 0, 10ms)
  first_try = node.step(order, :order([to_one, to_two]))
  _ = node.hear(:record(:staged(listing())))
  _ = node.hear(:write(to_one, :stored))
  expect node.step(order, :suspicion) == [:send(2, :check_write(to_two)), :set_alarm(100ms)]

  expect node.step(order, :order([to_one, to_two])) == first_try and node.is_recovering(order)
  expect node.step(order, :suspicion) == [:send(2, :check_write(to_two)), :set_alarm(200ms)]
  expect node.hear(:write(to_two, :stored)).count(effect => effect is :tell_customer(_)) == 1
}

test Role.patience {
  :coordinator, 33ms    => 100ms
  :coordinator, 34ms    => 102ms
  :coordinator, 19999ms => 59997ms
  :coordinator, 20001ms => 1m
  :keeper, 0ms          => 200ms
  :keeper, 34ms         => 204ms
  :keeper, 10001ms      => 1m
  :lot, 33ms            => 400ms
  :lot, 34ms            => 408ms
  :lot, 4294967295ms    => 1m
}

test "a recovery doubles its wait up to a minute, whatever the latency, and never gives up" {
  var node = Node.new(3, 0, each(10ms, 8s))
  doubling: List<Int> = [100, 200, 400, 800, 1600, 3200, 6400, 12_800, 25_600, 51_200]
  for wait in doubling + List.filled(100, 60_000) {
    expect node.step(order, :suspicion)
      == [:send(1, :check_record), :set_alarm(Duration.from_ms(wait))]
  }
}

test "a record that was found missing can't land, even after a crash" {
  var node = Node.new(1, 10, 10ms)
  expect node.step(order, :packet(2, :check_record)) == [:send(2, :answer(:record(:blocked)))]
  node.crash()
  expect node.step(order, :packet(0, :stage(listing()))) == [:send(0, :answer(:record(:blocked)))]
}

test "a node watches what it has stored until the verdict comes, across a crash" {
  var node = Node.new(1, 10, 10ms)
  request = each(Message.stage(listing()), Message.write(to_one))
  expect node.step(order, :packet(0, request)).last() == :set_alarm(200ms)
  node.crash()
  expect node.unsettled.keys() == [order] and node.step(order, :resumption) == [:set_alarm(200ms)]

  _ = node.step(order, :packet(0, :write(to_one)))
  _ = node.step(order, :packet(0, :verdict(commit())))
  expect node.unsettled.keys() == [] and node.lot.reserved == 2
}

test "a node that knows the verdict passes it on" {
  var node = Node.new(3, 0, 10ms)
  _ = node.step(order, :packet(0, :verdict(commit())))
  expect node.step(order, :order([to_one, to_two])) == [:tell_customer(commit())]

  var lot = Node.new(2, 10, 10ms)
  _ = lot.step(order, :packet(0, :write(to_two)))
  _ = lot.step(order, :packet(0, :verdict(commit())))
  expect lot.step(order, :packet(1, :check_write(to_two))) == [:send(1, :verdict(commit()))]
}
