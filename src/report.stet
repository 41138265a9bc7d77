// Puts a run into words: what happened, each verdict's evidence, and how things ended.
import unicode
import ./evidence { Finding, Outcome, Verdict }
import ./packet_names { PacketName, write_name }
import ./scenario { Order, Scenario }
import ./simulation { Event, Run }
import ./writes { Fate, NodeId, Record, Transaction, Write }

const time_width = 7
const evidence_indent = "\n" + " ".repeat(time_width + 9)

type Report { scenario: read Scenario, run: read Run }

// How an order ended. Placing it counts as the first try.
data Summary { verdict: Outcome? = none, tries: Int = 1, first_answer: Answer? = none }
data Answer { outcome: Outcome, waited: Int }

// A trace has every packet too.
pub fn describe(scenario: Scenario, run: Run, is_trace: Bool) -> Text {
  report = Report { scenario, run }
  var text = ""
  for entry in run.timeline {
    if entry.event is :delivered(_) and not is_trace { continue }
    time = "{entry.time}".pad_start(time_width)
    text.add("{time} ms  {report.event(entry.event)}\n")
  }

  for target in run.unused_faults {
    packet = "{report.order(target.transaction)} {target.name.word()} to {report.node(target.to)}"
    text.add("note: a fault for {packet} found no packet to happen to\n")
  }

  summaries = report.summaries()
  "{text}\n{report.order_table(summaries)}\n{report.lot_table()}\n{wait_table(summaries)}"
}

fn Report.node(self, id: NodeId) -> Str { @scenario.nodes[id].name }

fn Report.order(self, transaction: Transaction) -> Str { @scenario.orders[transaction.number].name }

fn Report.event(self, event: Event) -> Text {
  match event {
    :retried(number, node) =>
      "the customer retries {@scenario.orders[number].name} via {@node(node)}"
    :ordered(number, node) => @placing(@scenario.orders[number], node)
    :found_decided(node, transaction) =>
      "{@node(node)} already has a verdict on {@order(transaction)}, and sends nothing"
    :found_down(node, transaction) =>
      "{@node(node)} is down, and does nothing about {@order(transaction)}"
    :crashed(node) => "{@node(node)} crashes"
    :restarted(node) => "{@node(node)} restarts"
    :began_recovery(node, transaction) => "{@node(node)} starts a recovery of {@order(transaction)}"
    :joined_verdict(node, transaction) => {
      outcome = @run.cluster.nodes[node].verdicts[transaction].outcome
      "{@node(node)} hears that {@order(transaction)} is {outcome.name}, which ends its recovery"
    }
    :became_committed(transaction) =>
      "{@order(transaction)} is now committed, though no node knows it yet"
    :acted(position) => @action(position)
    :mishap(position, :loss) => "{@packet(position)} is lost"
    :mishap(position, :delay(extra)) => "{@packet(position)} will be {extra} ms late"
    :mishap(position, :repeat(extra)) => "{@packet(position)} will arrive again {extra} ms later"
    :delivered(position) => "{@packet(position)} arrives"
    :bounced(position) => "{@packet(position)} is lost, since its receiver is down"
    :turned_away(node, transaction, finding) => {
      "{@node(node)} turns away {@order(transaction)} {refusal(finding)}"
    }
  }
}

fn Report.placing(self, order: Order, node: NodeId) -> Text {
  sent = order.writes.map(write => @write(write)).join(", ")
  "{@node(node)} sends {order.name}: {sent} and the record"
}

fn Report.write(self, write: Write) -> Text {
  "{write_name(write)} ({write.quantity} {@node(write.lot)})"
}

fn Report.packet(self, position: Size) -> Text {
  action = @run.cluster.history[position]
  :send(to, message) = action.effect else panic("the event is about a packet")
  name = PacketName.of(message).word()
  "{@order(action.transaction)} {name} from {@node(action.node)} to {@node(to)}"
}

fn Report.action(self, position: Size) -> Text {
  action = @run.cluster.history[position]
  node = @node(action.node)
  order = @order(action.transaction)
  match action.effect {
    :decide(verdict) => {
      evidence = @evidence(action.transaction, verdict).join(evidence_indent)
      "{node} decides that {order} is {verdict.outcome.name.upper_ascii()}{evidence_indent}{evidence}"
    }
    :tell_customer(verdict) => "{node} tells the customer that {order} {answer(verdict.outcome)}"
    :send(_, _) | :set_alarm(_) => panic("the event is about a verdict")
  }
}

// A line for the record, and unless that was found missing, one for each write that it lists.
fn Report.evidence(self, transaction: Transaction, verdict: Verdict) -> List<Text> {
  listed = verdict.evidence.listed()
  record =
    verdict.evidence.record.map(record_state) else "no answer yet, but lists {write_names(listed)}"
  var lines: List<Text> = ["record at {@node(transaction.keeper)}: {record}"]
  if verdict.evidence.record is some(:blocked) { return lines }

  for write in listed {
    state = verdict.evidence.fates.get(write).map(fate => write_state(fate)) else "no answer yet"
    lines.push("{@write(write)}: {state}")
  }

  lines
}

fn write_names(listed: [Write]) -> Text { listed.map(write_name).join(" ") }

fn record_state(record: Record) -> Text {
  match record {
    :staged(listing) => "stored, and lists {write_names(listing.writes)}"
    :blocked => "found missing, and blocked for good"
  }
}

fn write_state(fate: Fate) -> Text {
  match fate {
    :stored => "stored"
    :blocked(:missing(none)) => "found missing, and blocked for good"
    :blocked(:missing(some(earlier))) => {
      "found missing, and blocked for good (the earlier {write_name(earlier)} doesn't count)"
    }
    :blocked(:out_of_stock(free)) => "refused for good, with only {free} free"
    :blocked(:overtaken) => "refused for good, since a later write to the lot has replaced it"
    :blocked(:settled) => "refused for good, since the verdict came first"
  }
}

fn refusal(finding: Finding) -> Text {
  match finding {
    :record(record) => "record: {record_state(record)}"
    :write(write, fate) => "{write_name(write)}: {write_state(fate)}"
  }
}

table answer(outcome: Outcome) -> Str {
  :committed => "succeeded"
  :aborted   => "failed"
}

fn heard(outcome: Outcome?) -> Str { outcome.map(answer) else "nothing" }

fn wait_cell(wait: Int?) -> Text { wait.map(millis => "{millis}") else "-" }

// One for each of the scenario's orders, in their order.
fn Report.summaries(self) -> List<Summary> {
  var summaries = List.filled(@scenario.orders.size, Summary {})
  for entry in @run.timeline {
    if entry.event is :retried(number, _) { summaries[number].tries += 1 }
    :acted(position) = entry.event else continue
    action = @run.cluster.history[position]
    number = action.transaction.number
    edit summary = summaries[number]
    if action.effect is :decide(verdict) { summary.verdict = verdict.outcome }
    if action.effect is :tell_customer(verdict) and summary.first_answer is none {
      waited = entry.time - @scenario.orders[number].time
      summary.first_answer = Answer { outcome: verdict.outcome, waited }
    }
  }

  summaries
}

// An order has no verdict if nothing of it was stored and its coordinators were down or crashed.
fn Report.order_table(self, summaries: [Summary]) -> Text {
  var rows: List<List<Text>> = [["order", "verdict", "customer heard", "tries", "waited"]]
  for number, summary in summaries {
    rows.push([
      @scenario.orders[number].name,
      summary.verdict?.name else "none",
      heard(summary.first_answer?.outcome),
      "{summary.tries}",
      wait_cell(summary.first_answer?.waited),
    ])
  }

  unicode.format_table(rows, [:left, :left, :left, :right, :right])
}

fn Report.lot_table(self) -> Text {
  var rows: List<List<Text>> = [["lot", "stock", "reserved"]]
  for node in @run.cluster.nodes {
    if @scenario.nodes[node.id].stock is none { continue }
    rows.push([@node(node.id), "{node.lot.stock}", "{node.lot.reserved}"])
  }

  unicode.format_table(rows, [:left, :right, :right])
}

fn wait_table(summaries: [Summary]) -> Text {
  var rows: List<List<Text>> = [["customer heard", "orders", "median wait", "longest wait"]]
  outcomes: List<Outcome?> = [:committed, :aborted, none]
  for outcome in outcomes {
    group = summaries.filter(summary => summary.first_answer?.outcome == outcome)
    waits = group.filter_map(summary => summary.first_answer?.waited)
    rows.push([heard(outcome), "{group.size}", wait_cell(median(waits)), wait_cell(waits.max())])
  }

  unicode.format_table(rows, [:left, :right, :right, :right])
}

// Of an even count, this is the lower middle one.
fn median(waits: [Int]) -> Int? {
  if waits.is_empty() { none } else { waits.sorted()[(waits.size - 1) / 2] }
}
