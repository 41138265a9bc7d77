import ./draw
import ./evidence { Outcome }
import ./parser

const shop = """
  lot aspirin 10
  lot insulin 5
  node web
  node app
  at 0 order rx1 via web aspirin 2 insulin 3

  """

fn run_shop(lines: Str) -> Run { run(parser.parse(shop + lines)) }

// When each customer was told, and what.
fn Run.answers(self) -> List<(Int, Outcome)> {
  @timeline.filter_map(entry => {
    :acted(position) = entry.event else return none
    :tell_customer(verdict) = @cluster.history[position].effect else return none
    (entry.time, verdict.outcome)
  })
}

fn Run.times_of(self, is_wanted: fn(Event) -> Bool) -> List<Int> {
  @timeline.filter(entry => is_wanted(entry.event)).map(entry => entry.time)
}

fn Run.reserved(self) -> List<Int> { @cluster.nodes[..2].map(node => Int(node.lot.reserved)) }

test "an order commits in half a round trip, and the customer hears in one" {
  played = run_shop("")
  expect played.times_of(event => event is :became_committed(_)) == [10]
  expect played.answers() == [(20, :committed)] and played.reserved() == [2, 3]
  expect played.times_of(event => event is :began_recovery(_, _)) == []
}

type PromisedLatency = Int where 0 <= it <= 60_000

test "with stock and no trouble, each order succeeds in one round trip, however slow that is" (
  seed: u64,
  a: PromisedLatency,
  b: PromisedLatency,
  has_retries: Bool,
) {
  var text = draw.calm(seed) + "latency {min(a, b)} to {max(a, b)}\n"
  if has_retries {
    text += draw.retry_plan(text, seed) + draw.retries(text, seed)
  }

  scenario = parser.parse(text)
  played = run(scenario)
  expect played.answers().all(answer => answer.1 is :committed)
  for order in scenario.orders {
    told = played.times_of(event => {
      event is :acted(position)
        and played.cluster.history[position].transaction == order.transaction
        and played.cluster.history[position].effect is :tell_customer(_)
    })

    expect told.first() is some(time) and time - order.time <= 2 * max(a, b)
  }
}

test "of two orders at once for the last stock, one gets it and the other holds nothing" {
  played = run_shop("at 0 order rx2 via app aspirin 1 insulin 3")
  expect played.answers() == [(20, :committed), (20, :aborted)] and played.reserved() == [2, 3]
}

test "the keeper commits an order whose coordinator crashed" {
  played = run_shop("at 5 crash web for 5000")
  expect played.times_of(event => event is :began_recovery(0, _)) == [210]
  expect played.answers() == [] and played.reserved() == [2, 3]
}

test "a write that reached a node that was down is found missing after its restart" {
  played = run_shop("at 5 crash insulin for 300")
  expect played.answers() == [(420, :aborted)] and played.reserved() == [0, 0]
}

test "stock is released within a minute of the end of a day's outage" {
  played = run_shop("at 5 crash web for 90000000\nat 5 crash insulin for 86400000")
  checks = played.times_of(event => {
    event is :bounced(position) and played.cluster.history[position].node == 0
  })

  expect checks.size > 1440 and checks[checks.size - 1] - checks[checks.size - 2] == 60_000
  [decided] = played.times_of(event => event is :acted(_)) else panic("only the keeper decides")
  expect 86_400_005 < decided <= 86_460_025 and played.reserved() == [0, 0]
}

test "a lot's write survives its crash, and it recovers the order after its restart" {
  played = run_shop("at 15 crash insulin for 100")
  expect played.times_of(event => event is :began_recovery(1, _)) == [515]
  expect played.answers() == [(20, :committed)] and played.reserved() == [2, 3]
}

test "overlapping crashes end when the later one does" {
  played = run_shop("at 50 crash app for 100\nat 60 crash app for " + each("10", "90"))
  expect played.times_of(event => event is :crashed(_) | :restarted(_)) == [50, 150]
}

test "a node takes an order just as it restarts, but not while it's down" {
  played = run_shop("""
    at 50 crash app for 100
    at 149 order rx2 via app aspirin 1
    at 150 order rx3 via app aspirin 4
    """)
  expect played.times_of(event => event is :found_down(_, _)) == [149]
  expect played.reserved() == [6, 3]
}

test "an order commits on a network that's slower than every timeout" {
  played = run_shop("latency 100000")
  expect played.answers() == [(200000, :committed)] and played.reserved() == [2, 3]
}

test "a packet that takes a whole minute still arrives before its check" {
  played = run_shop("latency 60000\nat 0 order rx2 via aspirin aspirin 1 insulin 1")
  expect played.answers() == [(120_000, :committed), (120_000, :committed)]
}

test "each fault takes one packet, and a recovery asks until it's answered" {
  played = run_shop("""
    lose rx1 answer-w2 to web
    lose rx1 answer-w2 to web
    lose rx1 check-w2 to insulin
    at 15 crash aspirin for 9000
    at 300 crash insulin for 1
    """)
  expect played.times_of(event => event is :mishap(_, :loss)) == [10, 100, 210]
  expect played.answers() == [(420, :committed)] and played.unused_faults == []
}

test "a write that beats its check by a millisecond commits, and one that's later aborts" {
  (delay, outcome) = each((99, Outcome.committed), (101, Outcome.aborted))
  played = run_shop("delay rx1 w2 to insulin by {delay}")
  expect played.answers().map(answer => answer.1) == [outcome]
  expect played.reserved() == if outcome is :committed { [2, 3] } else { [0, 0] }
}

test "a lost write aborts its order only if it's listed" {
  (write, outcome) = each(("w1", Outcome.committed), ("w2", Outcome.aborted))
  played = run_shop("at 50 order rx2 via app aspirin 4 aspirin 1\nlose rx2 {write} to aspirin")
  expect played.answers().map(answer => answer.1) == [:committed, outcome]
  expect played.reserved() == if outcome is :committed { [3, 3] } else { [2, 3] }
}

test "a lot that has stored nothing of an order starts no recovery of it" {
  played = run_shop("""
    at 50 order rx2 via app aspirin 1 insulin 6
    at 55 crash app for 10
    at 65 crash aspirin for 1000
    """)
  expect played.times_of(event => event is :began_recovery(_, _)) == [1265]
}

test "a node that has the verdict does nothing when it's asked to recover" {
  expect run_shop("at 500 recover rx1 via aspirin").timeline == run_shop("").timeline
}

test "a crash ends a recovery by a node that has stored nothing of the order" {
  played = run_shop("at 0 recover rx1 via app\nat 5 crash app for 1")
  expect played.times_of(event => event is :began_recovery(_, _)) == [0]
  expect played.cluster.nodes[3].verdicts.is_empty()
}

test "a repeated write reserves nothing more, before the verdict or after it" {
  played = run_shop("repeat rx1 w2 to insulin after {each(0, 5, 5000)}")
  expect played.answers() == [(20, :committed)] and played.reserved() == [2, 3]
}

test "a certain mishap happens to every packet, and a fault takes its place" {
  played = run_shop("repeat 100% after 3\ndelay rx1 w1 to aspirin by 7")
  sent = played.cluster.history.count(action => action.effect is :send(_, _))
  expect played.times_of(event => event is :mishap(_, :repeat(0..=3))).size == sent - 1
  expect played.times_of(event => event is :mishap(_, :delay(7))) == [0]
}

test "an order is settled in the end, even if most packets are lost" (seed: u32) {
  played = run_shop("seed {seed}\nlose 80%\ndelay 50% by 2000")
  [(_, outcome)] = played.answers() else panic("the customer is told once")
  expect played.reserved() == if outcome is :committed { [2, 3] } else { [0, 0] }
}

// When insulin got rx1's write.
fn Run.write_arrivals(self) -> List<Int> {
  @times_of(event => {
    event is :delivered(position) and @cluster.history[position].effect is :send(1, :write(_))
  })
}

test "a packet arrives just when its fault says" {
  expect run_shop("").write_arrivals() == [10]
  expect run_shop("lose rx1 w2 to insulin").write_arrivals() == []
  expect run_shop("delay rx1 w2 to insulin by 7").write_arrivals() == [17]
  expect run_shop("repeat rx1 w2 to insulin after 7").write_arrivals() == [10, 17]
}

test "the faults for one packet happen in the order that they're written" {
  played = run_shop("delay rx1 w2 to insulin by 7\nlose rx1 w2 to insulin")
  expect played.write_arrivals() == [17] and played.unused_faults.size == 1
}

// What becomes of that write under each of many seeds.
fn arrivals_by_seed(lines: Str) -> List<List<Int>> {
  List.filled_by(300, seed => run_shop("seed {seed}\n{lines}").write_arrivals())
}

test "chance covers each range of times, and no more" {
  expect Set.of(arrivals_by_seed("latency 3 to 5").map(times => times[0])) == Set.of([3, 4, 5])
  expect Set.of(arrivals_by_seed("delay 100% by 2").map(times => times[0])) == Set.of([10, 11, 12])
  expect Set.of(arrivals_by_seed("repeat 100% after 1").map(times => times[1])) == Set.of([10, 11])
}

// The seeds are fixed. Each range is three standard deviations either side of what's expected.
test "a packet is lost, or else delayed, or else repeated, about as often as it's meant to be" {
  fates = arrivals_by_seed("lose 50%\ndelay 50% by 1000000\nrepeat 50% after 5")
  expect 124 <= fates.count(times => times.is_empty()) <= 176
  expect 53 <= fates.count(times => times is [time] and time > 10) <= 97
  expect 21 <= fates.count(times => times is [10, _]) <= 54
}

test "a lot that coordinates an order has its own write before it can crash" {
  played = run_shop("at 50 order rx2 via aspirin aspirin 1\nat 50 crash aspirin for {each(5, 0)}")
  expect played.reserved() == [3, 3]
  expect played.answers() == [(20, :committed), (50, :committed)]
}

test "a lot's write to itself isn't overtaken by one from the network" {
  played = run_shop("at 10 order rx2 via insulin insulin 5")
  expect played.answers() == [(10, :committed), (20, :aborted)] and played.reserved() == [0, 5]
}

test "what a node sends to itself arrives just once, before anything else is done" (seed: u64) {
  played = run(parser.parse(draw.crowded(seed)))
  history = played.cluster.history
  for position, sending in history {
    :send(to, message) = sending.effect else continue
    if to != sending.node { continue }
    expect played.times_of(event => event == :delivered(position)).size == 1
    if message is :answer(_) | :verdict(_) { continue }

    // Any other packet gets a reply, which shows when it arrived.
    later = history[position..]
    reply = later.find_where(action => {
      action.node == to and action.effect is :send(asker, :answer(_) | :verdict(_)) and asker == to
    })

    meanwhile = later[..(reply else panic("there's no reply"))]
    expect meanwhile.all(action => action.node == to and action.transaction == sending.transaction)
  }
}

test "a retry supplies a lost write or record, unless a check got there first" {
  lost = each("record to aspirin", "w2 to insulin")
  (time, outcome) = each((99, Outcome.committed), (101, Outcome.aborted))
  played = run_shop("lose rx1 {lost}\nat {time} retry rx1 via app")
  expect played.answers().map(answer => answer.1) == [outcome, outcome]
  expect played.reserved() == if outcome is :committed { [2, 3] } else { [0, 0] }
}

test "a retry doesn't land a write that was refused, though there's stock again" {
  played = run_shop("""
    lose rx1 w1 to aspirin
    at 50 order rx2 via app insulin 4
    at 55 crash app for 100
    at 200 retry rx2 via app
    """)
  expect played.answers() == [(120, :aborted), (220, :aborted)] and played.reserved() == [0, 0]
}

test "retries at every node at once reserve the stock once, and each node answers once" {
  retries = ["web", "app", "aspirin", "insulin"].map(node => "at 0 retry rx1 via {node}\n")
  played = run_shop(retries.join("").repeat(3))
  expect played.answers() == List.filled(4, (20, Outcome.committed)) and played.reserved() == [2, 3]
}

test "a retry starts a node's 100 ms afresh, whatever it was waiting for" {
  (node, times) = each(("web", [190, 210]), ("aspirin", [100, 190]))
  played = run_shop("at 5 crash insulin for 300\nat 90 retry rx1 via {node}")
  expect played.times_of(event => event is :began_recovery(_, _)) == times
}

// The time, the order and the node of each retry.
fn Run.retries(self) -> List<(Int, Int, Int)> {
  @timeline.filter_map(entry => {
    :retried(order, node) = entry.event else return none
    (entry.time, Int(order), Int(node))
  })
}

test "automatic retries double their wait, and go round the list from the coordinator" {
  (list, nodes) = each(
    ("aspirin web app", [3, 0, 2]),
    ("app aspirin web", [3, 0, 2]),
    ("insulin app", [1, 3, 1]),
    ("web", [2, 2, 2]),
  )
  played = run_shop("latency 200\nretry after 50 via {list}")
  expect played.retries()[..3] == [(50, 0, nodes[0]), (150, 0, nodes[1]), (350, 0, nodes[2])]
}

test "an answer in the same millisecond prevents an automatic retry" {
  expect run_shop("retry after 20 via app").retries() == []
  expect run_shop("retry after 19 via app").retries() == [(19, 0, 3)]
}

test "an answer to an `at` retry ends the automatic ones" {
  played = run_shop("at 5 crash web for 10\nretry after 50 via app\nat 30 retry rx1 via aspirin")
  expect played.retries() == [(30, 0, 0)] and played.answers() == [(50, :committed)]
}

test "automatic retries in one millisecond go by their `order` lines, not by who's waited longest" {
  played = run_shop("""
    at 100 crash app for 1000
    at 200 order rx2 via app aspirin 1
    at 100 order rx3 via app aspirin 1
    at 200 order rx4 via app aspirin 1
    retry after 50 via app
    """)
  expect played.retries().filter(retry => retry.0 == 250) == [(250, 1, 3), (250, 2, 3), (250, 3, 3)]
}

test "an automatic retry waits for all that an earlier one sets off in its millisecond" {
  played = run_shop("""
    latency 0
    at 10 crash app for 20
    at 10 order rx2 via app aspirin 1
    at 10 order rx3 via app aspirin 1
    retry after 50 via web
    """)
  steps = played.timeline.filter_map(entry => match entry.event {
    :retried(order, _) => some("{entry.time}: retry {order}")
    :became_committed(transaction) => some("{entry.time}: commit {transaction.number}")
    else => none
  })

  expect steps == ["0: commit 0", "60: retry 1", "60: commit 1", "60: retry 2", "60: commit 2"]
}

test "automatic retries outlast a day's outage, at the latest time that an order can have" {
  played = run_shop("""
    at 4294967295 crash app for 86400000
    at 4294967295 order rx2 via app aspirin 1
    retry after 60000 via app
    """)
  expect played.retries().size == 1440 and played.reserved() == [3, 3]
  expect played.answers() == [(20, :committed), (4294967295 + 86_400_020, :committed)]
}
