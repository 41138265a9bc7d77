import ./audit
import ./draw
import ./generator
import ./parser
import ./simulation

fn audited_trace(text: Str) -> Text {
  scenario = parser.parse(text)
  trace = describe(scenario, simulation.run(scenario), is_trace: true)
  audit.expect_true_trace(text, trace)
  trace
}

type FewLots = u32 where 1 <= it <= 8

// A later line about the network takes the place of the generator's.
table Weather | lines: Str {
  usual       | ""
  lossy       | "lose 30%"
  slow        | "latency 0 to 500\nrepeat 30% after 2000"
  glacial     | "latency 0 to 200000"
  hasty       | "at 0 recover rx2 via web\nat 0 recover rx3 via app\nat 0 recover rx4 via aspirin"
}

test "each line of a report fits the scenario and the packets that arrived" (
  seed: u64,
  lots: FewLots,
  weather: Weather,
) {
  text = generator.generate(seed, 12, lots)
  expect text.lines().count(line => line.contains(" order ")) == 12
  expect text.lines().count(line => line.starts_with("lot ")) == lots
  _ = audited_trace(text + weather.lines)
}

test "a report passes the audit when lots coordinate, and much happens at once" (seed: u64) {
  _ = audited_trace(draw.crowded(seed))
}

test "a report passes the audit when customers retry" (seed: u64, is_crowded: Bool) {
  text = if is_crowded { draw.crowded(seed) } else { generator.generate(seed, 8, 3) }
  _ = audited_trace(text + draw.retries(text, seed))
}

test "a report passes the audit when customers retry by themselves too" (
  seed: u64,
  is_crowded: Bool,
) {
  text = if is_crowded { draw.crowded(seed) } else { generator.generate(seed, 8, 3) }
  _ = audited_trace(text + draw.retry_plan(text, seed) + draw.retries(text, seed))
}

// The packet that each line's fault is for, in a scenario or a report.
fn fault_targets(text: Str) -> List<Text> {
  text.lines().filter_map(line => match line.words().list() {
    ["lose" | "delay" | "repeat", order, packet, "to", node, ..]
      | [_, "ms", order, packet, "from", _, "to", node, "is", "lost"]
      | [_, "ms", order, packet, "from", _, "to", node, "will", ..]
      | ["note:", "a", "fault", "for", order, packet, "to", node, ..] =>
        some("{order} {packet} {node}")
    else => none
  })
}

test "each fault in a scenario either happens or gets a note" (seed: u64) {
  // A report doesn't tell a mishap that came by chance from one that was asked for.
  text = draw.crowded(seed) + "lose 0%\nrepeat 0% after 0"
  expect fault_targets(audited_trace(text)).sorted() == fault_targets(text).sorted()
}

test "a long day has every kind of trouble, and passes the audit" {
  trace = audited_trace(generator.generate(1, 300, 3))
  for phrase in [
    "succeeded",
    "failed",
    "crashes",
    "does nothing",
    "doesn't count",
    "free",
    "has replaced it",
    "verdict came first",
    "record: found missing",
    "no answer yet\n",
    "no answer yet, but lists",
    "is committed, which ends its recovery",
    "is aborted, which ends its recovery",
  ] {
    expect trace.contains(phrase)
  }
}

test "a missing write is set beside the latest earlier one that's stored" {
  trace = audited_trace("""
    lot insulin 5
    node web
    at 0 order rx1 via web insulin 1 insulin 2 insulin 6 insulin 3
    lose rx1 w4 to insulin
    """)
  expect trace.contains(
    "w4 (3 insulin): found missing, and blocked for good (the earlier w2 doesn't count)"
  )
}

test "an order commits though its earlier write is refused before the record has an answer" {
  trace = audited_trace("""
    lot aspirin 10
    lot insulin 5
    node web
    at 0 order rx1 via web aspirin 2 insulin 9 insulin 3
    delay rx1 record to aspirin by 50
    """)
  expect trace.contains("20 ms  rx1 answer-w2 from insulin to web arrives\n")
  expect trace.contains("70 ms  web tells the customer that rx1 succeeded\n")
}

test "a lot that knows of a refusal when it takes a retry decides before its own write arrives" {
  trace = audited_trace("""
    lot aspirin 10
    lot insulin 5
    lot codeine 4
    at 0 crash aspirin for 1000
    at 0 order rx1 via codeine aspirin 2 insulin 9 codeine 4
    at 5 crash codeine for 5
    at 60 retry rx1 via codeine
    at 60 order rx2 via codeine codeine 4
    """)
  expect trace.contains("rx1 failed\n     60 ms  rx1 w3 from codeine to codeine arrives\n")
  expect trace.contains("60 ms  codeine tells the customer that rx2 succeeded\n")
}

test "an order that was recovered before it was placed isn't said to be sent" {
  trace = audited_trace("""
    lot insulin 5
    node web
    at 100 order rx1 via web insulin 1
    at 0 recover rx1 via web
    """)
  expect trace.contains("100 ms  web already has a verdict on rx1, and sends nothing\n")
}

test median {
  []           => none
  [7]          => 7
  [40, 20]     => 20
  [9, 100, 10] => 10
  [4, 1, 3, 2] => 2
}

test "a scenario with no orders has all three rows of waits" {
  expect audited_trace("").ends_with("""
    customer heard  orders  median wait  longest wait
    succeeded            0            -             -
    failed               0            -             -
    nothing              0            -             -

    """)
}
