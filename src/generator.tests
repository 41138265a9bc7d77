// Plays generated scenarios, and audits the printed trace against the scenario's own text. The
// audit knows only what a reader of the two would.
import ./parser
import ./report
import ./simulation

type FewLots = u32 where 1 <= it <= 8

fn trace_of(text: Str) -> Text {
  scenario = parser.parse(text)
  report.describe(scenario, simulation.run(scenario), is_trace: true)
}

fn number_in(word: Str) -> Int { word.to_int() else panic("{word} isn't a number") }

// The name and quantity of an order's last write to a lot.
data Wanted { write: Text, quantity: Int }

type Audit {
  baskets: Map<Text, Map<Text, Wanted>> = Map(),
  // For each order's record and writes, whether it arrived before any check and wasn't refused.
  landed: Map<(Text, Text), Bool> = Map(),
  outcomes: Map<Text, Text> = Map(),
  deciding: Text = "",  // The order whose evidence is being read.
  lots_seen: Size = 0,
}

fn Audit.read_scenario(edit self, words: [Str]) {
  ["at", _, "order", order, ..] = words else return
  edit basket = @baskets.get_or_insert(order, Map())
  for index, pair in words[6..].chunks(2) {
    basket[pair[0]] = Wanted { write: "w{index + 1}", quantity: number_in(pair[1]) }
  }
}

fn Audit.has_landed(self, order: Str, packet: Str) -> Bool {
  @landed.get((Text(order), Text(packet))) == true
}

fn Audit.is_complete(self, order: Str) -> Bool {
  @has_landed(order, "record")
    and @baskets[order].all((_, wanted) => @has_landed(order, wanted.write))
}

fn Audit.conclude(edit self, order: Str, is_committed: Bool) {
  outcome = if is_committed { "committed" } else { "aborted" }
  expect @outcomes.get_or_insert(order, outcome) == outcome
  expect @is_complete(order) == is_committed
}

fn Audit.check_evidence(self, packet: Str, state: Str) {
  if state == "no" {
    expect @outcomes[@deciding] == "aborted"
  } else {
    expect @landed.get((@deciding, Text(packet))) == state.starts_with("stored")
  }
}

fn Audit.read_report(edit self, words: [Str]) {
  match words {
    [_, "ms", order, packet, "from", _, "to", _, "arrives"] => {
      subject = packet.trim_prefix("check-")
      _ = @landed.get_or_insert((Text(order), Text(subject)), subject == packet)
    }
    [_, "ms", _, "turns", "away", order, packet, state, ..] => {
      key = (Text(order), Text(packet.trim_suffix(":")))
      if state == "refused" { @landed[key] = false }
      expect @landed[key] == false
    }
    [_, "ms", _, "decides", "that", order, "is", outcome] => {
      @deciding = order
      @conclude(order, outcome == "COMMITTED")
    }
    [_, "ms", _, "tells", "the", "customer", "that", order, answer] => {
      @conclude(order, answer == "succeeded")
    }
    ["record", "at", _, state, ..] => @check_evidence("record", state)
    [write, quantity, _, state, ..] if quantity.starts_with("(") => @check_evidence(write, state)
    [order, outcome, _] if @baskets.has(order) => {
      expect outcome == (@outcomes.get(order) else "none")
      expect @is_complete(order) == (outcome == "committed")
    }
    [lot, stock, reserved] if lot != "lot" and stock.to_int() is not none => {
      committed = @baskets.keys().filter(order => @is_complete(order))
      sold = committed.sum(order => @baskets[order].get(lot)?.quantity else 0)
      expect number_in(reserved) == sold and sold <= number_in(stock)
      @lots_seen += 1
    }
    else => {}
  }
}

test "the printed verdicts, evidence and totals fit the packets that arrived" (
  seed: u64,
  lots: FewLots,
) {
  text = generate(seed, 12, lots)
  var audit = Audit {}
  for line in text.lines() { audit.read_scenario(line.words().list()) }
  for line in trace_of(text).lines() { audit.read_report(line.words().list()) }
  expect audit.baskets.size == 12 and audit.lots_seen == lots
}

test "a long day has every kind of trouble" {
  trace = trace_of(generate(1, 300, 3))
  for phrase in [
    "succeeded",
    "failed",
    "crashes",
    "doesn't count",
    "free",
    "has replaced it",
    "record: found missing",
    "no answer yet",
    "ends its recovery",
  ] {
    expect trace.contains(phrase)
  }
}
