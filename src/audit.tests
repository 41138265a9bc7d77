// Audits printed traces. The audit knows only what a reader of the scenario and its trace would,
// and shares no code with the nodes. From the packets that arrive, it works out what the lots do
// and what has to be printed next. A line that it can't account for fails the test.

// A write, as the scenario asks for it.
data Item { name: Text, lot: Text, quantity: Int }

type Role = coordinator | keeper | other_lot

// What one node has to do with one order.
data Part {
  held: Int = 0,
  has_verdict: Bool = false,
  is_recovering: Bool = false,
  has_customer: Bool = false,
  // When it has to start a recovery, unless it has the verdict by then.
  recovery_deadline: Int? = none,
  answers: Set<Text> = Set(),  // Which of the record and the writes it has had an answer about.
}

data Basket {
  time: Int,
  coordinator: Text,
  items: List<Item>,
  states: Map<Text, Text> = Map(),  // How the record and each write have to be described.
  parts: Map<Text, Part> = Map(),
  tries: Int = 0,
  automatic_tries: Int = 0,
  verdict: Text = "none",
  heard: Text = "nothing",
  waited: Int? = none,
}

type Audit {
  lines: Deque<Text> = Deque(),  // What's left to read, with one space between words.
  stocks: Map<Text, Int> = Map(),
  baskets: Map<Text, Basket> = Map(),
  requests: Set<Text> = Set(),  // The time, order and node of each line that recovers.
  retries: List<Text> = [],     // The same for each line that retries, until it happens.
  first_wait: Int? = none,      // These two are from the last `retry after` line.
  retry_nodes: List<Text> = [],
  longest_latency: Int = 10,
  down: Set<Text> = Set(),
  now: Int = 0,
}

const found_missing = "found missing, and blocked for good"

pub fn expect_true_trace(scenario: Str, trace: Str) {
  var audit = Audit {}
  for line in scenario.lines() { audit.read_scenario(line.words().list()) }
  for line in trace.lines() { audit.lines.push_back(line.words().list().join(" ")) }
  loop {
    line = audit.next_line()
    if line.starts_with("note: ") { continue }
    (time, some(event)) = line.cut_text(" ms ") else break
    expect number_in(time) >= audit.now
    audit.now = number_in(time)
    audit.read_event(event)
  }

  audit.expect_tables()
}

fn number_in(word: Str) -> Int { word.to_int() else panic("{word} isn't a number") }

fn Item.label(self) -> Text { "{@name} ({@quantity} {@lot})" }

fn Basket.wanted(self, lot: Str) -> Item? { @items.last_where(item => item.lot == lot) }

fn Basket.listed(self) -> List<Item> { @items.filter(item => @wanted(item.lot) == item) }

fn Basket.listed_names(self) -> Text { @listed().map(item => item.name).join(" ") }

fn Basket.part(self, node: Str) -> Part { @parts.get(node) else Part {} }

fn Basket.edit_part(edit self, node: Str) -> edit Part { @parts.get_or_insert(node, Part {}) }

fn Basket.is_stored(self, name: Str) -> Bool { (@states.get(name) else "").starts_with("stored") }

fn Basket.is_complete(self) -> Bool {
  @is_stored("record") and @listed().all(item => @is_stored(item.name))
}

fn Basket.outcome(self) -> Text {
  if @is_complete() { "committed" } else { "aborted" }
}

fn Basket.sold(self, lot: Str) -> Int {
  if @is_complete() { @wanted(lot)?.quantity else 0 } else { 0 }
}

// Whether the node has a reason to want the verdict, and so keeps the answers that it gets.
fn Basket.is_awaited_by(self, node: Str) -> Bool {
  part = @part(node)
  has_stored = part.held > 0 or (node == @items[0].lot and @is_stored("record"))
  not part.has_verdict and (part.has_customer or part.is_recovering or has_stored)
}

// Decides the record or a write, when it or its check is the first to arrive.
fn Basket.decide(edit self, name: Str, is_check: Bool, unreserved: Int) {
  if name == "record" {
    @states[name] = if is_check { found_missing } else { "stored, and lists {@listed_names()}" }
    return
  }

  number = number_in(name[1..])
  item = @items[number - 1]
  earlier =
    @items[..number - 1].last_where(other => other.lot == item.lot and @is_stored(other.name))
  free = unreserved + @part(item.lot).held
  state: Text = if is_check {
    found_missing + (earlier.map(other => " (the earlier {other.name} doesn't count)") else "")
  } else if @part(item.lot).has_verdict {
    "refused for good, since the verdict came first"
  } else if @items[number..].any(other => other.lot == item.lot and @states.has(other.name)) {
    "refused for good, since a later write to the lot has replaced it"
  } else if item.quantity > free {
    "refused for good, with only {free} free"
  } else {
    "stored"
  }

  edit part = @edit_part(item.lot)
  if state == "stored" { part.held = max(part.held, item.quantity) }
  @states[name] = state
}

fn Audit.read_scenario(edit self, words: [Str]) {
  if words is ["lot", lot, stock] { @stocks[lot] = number_in(stock) }
  if words is ["latency", most] | ["latency", _, "to", most] { @longest_latency = number_in(most) }
  if words is ["retry", "after", wait, "via", ..] {
    @first_wait = number_in(wait)
    @retry_nodes = words[4..].map(name => "{name}")
  }

  ["at", time, verb, order, "via", node, ..] = words else return
  if verb == "recover" { @requests.add("{time} {order} {node}") }
  if verb == "retry" { @retries.push("{time} {order} {node}") }
  if verb != "order" { return }

  var items = List<Item>()
  for index, pair in words[6..].chunks(2) {
    items.push(Item { name: "w{index + 1}", lot: pair[0], quantity: number_in(pair[1]) })
  }

  @baskets[order] = Basket { time: number_in(time), coordinator: node, items }
}

fn Audit.next_line(edit self) -> Text { @lines.pop_front() else panic("the report ends early") }

fn Audit.expect_event(edit self, event: Str) { expect @next_line() == "{@now} ms {event}" }

fn Audit.read_event(edit self, event: Str) {
  match event.words().list() {
    [node, "sends", order, ..] | [node, "already", "has", "a", "verdict", "on", order, ..] => {
      @read_first_try(order.trim_suffix(":").trim_suffix(","), node, event)
    }
    [node, "is", "down,", "and", "does", "nothing", "about", order] => {
      if @is_first_try_due(order, node) { return @read_first_try(order, node, event) }
      expect @down.has(node) and @requests.has("{@now} {order} {node}")
    }
    ["the", "customer", "retries", order, "via", node] => @read_retry(order, node)
    [node, "crashes"] => @crash(node)
    [node, "restarts"] => {
      expect @down.swap_remove(node)
      for order in @baskets.keys() { @watch(order, node) }
    }
    [node, "starts", "a", "recovery", "of", order] => {
      expect @baskets[order].part(node).recovery_deadline == @now
        or @requests.has("{@now} {order} {node}")
      @move_deadline(order, node, none)
      edit part = @baskets[order].edit_part(node)
      expect not (@down.has(node) or part.has_verdict or part.is_recovering)
      part.is_recovering = true
    }
    [node, "decides", "that", order, "is", outcome] => {
      expect outcome == @baskets[order].outcome().upper_ascii()
      @baskets[order].verdict = outcome.lower_ascii()
      @read_evidence(order, node)
      @settle(order, node)
    }
    [order, packet, "from", _, "to", node, "arrives"] => @arrive(order, packet, node)
    [_, _, "from", _, "to", node, "is", "lost,", ..] => expect @down.has(node)
    [_, _, "from", sender, "to", node, "is" | "will", ..] => expect sender != node
    else => panic("nothing accounts for `{event}`")
  }
}

fn Audit.is_first_try_due(self, order: Str, node: Str) -> Bool {
  basket = @baskets[order]
  basket.tries == 0 and @now == basket.time and node == basket.coordinator
}

fn Audit.read_first_try(edit self, order: Str, node: Str, event: Str) {
  expect @is_first_try_due(order, node)
  @read_try(order, node, event)
}

fn Audit.read_retry(edit self, order: Str, node: Str) {
  match @retries.find("{@now} {order} {node}") {
    some(asked) => _ = @retries.remove(asked)
    none => @read_automatic_retry(order, node)
  }

  expect @baskets[order].tries > 0
  line = @next_line()
  @read_try(order, node, line.strip_prefix("{@now} ms ") else panic("the node acts at once"))
}

// When the customer has to retry next, unless they hear first.
fn Audit.retry_time(self, basket: Basket) -> Int? {
  if basket.waited is not none { return none }
  var wait = try @first_wait, time = basket.time
  for _ in 0..=basket.automatic_tries {
    time += wait
    wait = min(2 * wait, 60_000)
  }

  time
}

fn Audit.read_automatic_retry(edit self, order: Str, node: Str) {
  due = @baskets.keys().filter(name => @retry_time(@baskets[name]) == @now)
  expect due.first() == order and not @retries.any(asked => asked.starts_with("{@now} "))

  edit basket = @baskets[order]
  basket.automatic_tries += 1
  turn = (@retry_nodes.find(basket.coordinator) else -1) + basket.automatic_tries
  expect node == @retry_nodes[turn % @retry_nodes.size]
}

// The event is what the node does about it.
fn Audit.read_try(edit self, order: Str, node: Str, event: Str) {
  edit basket = @baskets[order]
  basket.tries += 1
  if @down.has(node) {
    expect event == "{node} is down, and does nothing about {order}"
    return
  }

  basket.edit_part(node).has_customer = true
  if basket.part(node).has_verdict {
    expect event == "{node} already has a verdict on {order}, and sends nothing"
    return @settle(order, node)
  }

  sent = basket.items.map(item => item.label()).join(", ")
  expect event == "{node} sends {order}: {sent} and the record"
  if not basket.part(node).is_recovering {
    @move_deadline(order, node, @deadline_for(:coordinator))
  }

  @expect_prompt_abort(order, node)
}

// When a recovery is due at a node that begins to wait now.
fn Audit.deadline_for(self, role: Role) -> Int {
  coordinator_wait = if 3 * @longest_latency > 100 { 3 * @longest_latency } else { 100 }
  wait = match role {
    :coordinator => coordinator_wait
    :keeper => 2 * coordinator_wait
    :other_lot => 4 * coordinator_wait
  }

  @now + min(wait, 60_000)
}

// A recovery can't be put off or called off once it's overdue.
fn Audit.move_deadline(edit self, order: Str, node: Str, time: Int?) {
  edit part = @baskets[order].edit_part(node)
  expect part.recovery_deadline is not some(due) or due >= @now
  part.recovery_deadline = time
}

// A lot begins to wait when it first stores a part of the order, and again when it restarts.
fn Audit.watch(edit self, order: Str, node: Str) {
  basket = @baskets[order]
  part = basket.part(node)
  if not basket.is_awaited_by(node) or part.is_recovering or part.recovery_deadline is not none {
    return
  }

  role: Role = if node == basket.items[0].lot { :keeper } else { :other_lot }
  @move_deadline(order, node, @deadline_for(role))
}

fn Audit.crash(edit self, node: Str) {
  expect @down.add(node)
  for order in @baskets.keys() {
    @move_deadline(order, node, none)
    edit part = @baskets[order].edit_part(node)
    part.is_recovering = false
    part.has_customer = false
    part.answers.clear()
  }
}

// A coordinator that has heard that a lot can't fill the order has to decide on the very next line.
fn Audit.expect_prompt_abort(self, order: Str, node: Str) {
  basket = @baskets[order]
  part = basket.part(node)
  if part.has_customer
      and basket.listed()
        .any(item => part.answers.has(item.name) and not basket.is_stored(item.name)) {
    expect @lines.first() == "{@now} ms {node} decides that {order} is ABORTED"
  }
}

fn Audit.arrive(edit self, order: Str, packet: Str, node: Str) {
  expect not @down.has(node)
  if packet.strip_prefix("answer-") is some(subject) {
    if @baskets[order].is_awaited_by(node) { @baskets[order].edit_part(node).answers.add(subject) }

    return @expect_prompt_abort(order, node)
  }

  if packet == "verdict" {
    if @baskets[order].part(node).is_recovering {
      outcome = @baskets[order].outcome()
      @expect_event("{node} hears that {order} is {outcome}, which ends its recovery")
    }

    return @settle(order, node)
  }

  name = packet.trim_prefix("check-")
  was_complete = @baskets[order].is_complete()
  if not @baskets[order].states.has(name) {
    unreserved = @stocks[node] - @baskets.values().sum(basket => basket.part(node).held)
    @baskets[order].decide(name, is_check: name != packet, unreserved: unreserved)
    @watch(order, node)
  }

  if name == packet and not @baskets[order].is_stored(name) {
    @expect_event("{node} turns away {order} {name}: {@baskets[order].states[name]}")
  } else if @baskets[order].is_complete() and not was_complete {
    @expect_event("{order} is now committed, though no node knows it yet")
  }
}

// A commit has to show that all is stored, and an abort that something is blocked.
fn Audit.read_evidence(edit self, order: Str, node: Str) {
  basket = @baskets[order]
  part = basket.part(node)
  heading = "record at {basket.items[0].lot}"
  if part.answers.has("record") {
    expect @next_line() == "{heading}: {basket.states["record"]}"
    if not basket.is_stored("record") { return }
  } else {
    expect part.has_customer and not basket.is_complete()
    expect @next_line() == "{heading}: no answer yet, but lists {basket.listed_names()}"
  }

  var shows_a_block = false
  for item in basket.listed() {
    line = @next_line()
    if not part.answers.has(item.name) {
      expect not basket.is_complete() and line == "{item.label()}: no answer yet"
      continue
    }

    expect line == "{item.label()}: {basket.states[item.name]}"
    if not basket.is_stored(item.name) { shows_a_block = true }
  }

  expect shows_a_block != basket.is_complete()
}

fn Audit.settle(edit self, order: Str, node: Str) {
  expect @retry_time(@baskets[order]) is not some(time) or time >= @now
  @move_deadline(order, node, none)
  edit basket = @baskets[order]
  has_customer = basket.part(node).has_customer
  basket.parts[node] = Part { held: basket.sold(node), has_verdict: true }
  if not has_customer { return }

  if basket.waited is none { basket.waited = @now - basket.time }
  basket.heard = if basket.is_complete() { "succeeded" } else { "failed" }
  @expect_event("{node} tells the customer that {order} {@baskets[order].heard}")
}

// By the end, every customer who's still waiting has an answer, and only what's sold is reserved.
fn Audit.expect_tables(self) {
  var rows: List<Text> = ["order verdict customer heard tries waited"]
  for order, basket in @baskets {
    expect (basket.verdict == "committed") == basket.is_complete()
    expect basket.verdict != "none" or basket.states.all((name, _) => not basket.is_stored(name))
    expect basket.tries > 0 and (basket.heard != "nothing" or @first_wait is none)
    expect basket.parts.all((_, part) => not (part.has_customer or part.is_recovering))
    expect basket.parts.all((_, part) => part.recovery_deadline is none)
    waited = basket.waited.map(wait => "{wait}") else "-"
    rows.push("{order} {basket.verdict} {basket.heard} {basket.tries} {waited}")
  }

  rows.extend(["", "lot stock reserved"])
  for lot, stock in @stocks {
    sold = @baskets.values().sum(basket => basket.sold(lot))
    expect sold <= stock
    rows.push("{lot} {stock} {sold}")
  }

  rows.extend(["", "customer heard orders median wait longest wait"])
  for heard in ["succeeded", "failed", "nothing"] {
    group = @baskets.values().filter(basket => basket.heard == heard)
    rows.push("{heard} {group.size} {wait_columns(group.filter_map(basket => basket.waited))}")
  }

  expect @lines.map(line => line) == rows and @down.is_empty() and @retries.is_empty()
}

// The median is the shortest wait that at least half of them are within.
fn wait_columns(waits: [Int]) -> Text {
  covering = waits.filter(wait => 2 * waits.count(other => other <= wait) >= waits.size)
  (some(middle), some(longest)) = (covering.min(), covering.max()) else return "- -"
  "{middle} {longest}"
}
