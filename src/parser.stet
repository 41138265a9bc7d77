// Reads a scenario from its text, which has one statement on each line. README.md lists them.
import ./packet_names { names_for }
import ./scenario {
  Act, Cue, Fault, Latency, Machine, Millis, Mishap, Order, RetryPlan, Risk, Scenario, Target,
  longest_customer_wait,
}
import ./writes { NodeId, Quantity, Transaction, Write }

pub data BadLine { number: Int, problem: Text }

type Problem { message: Text }

type Parser {
  scenario: Scenario = Scenario {},
  node_ids: Map<Text, NodeId> = Map(),
  order_positions: Map<Text, Size> = Map(),
}
  claim @scenario.is_numbered()

table Statement | form: Str {
  lot           | "`lot NAME STOCK`"
  node          | "`node NAME`"
  at            | "`at TIME order NAME via NODE LOT QUANTITY...`, `at TIME retry ORDER via NODE`, `at TIME crash NODE for TIME` or `at TIME recover ORDER via NODE`"
  lose          | "`lose ORDER PACKET to NODE` or `lose N%`"
  delay         | "`delay ORDER PACKET to NODE by TIME` or `delay N% by TIME`"
  repeat        | "`repeat ORDER PACKET to NODE after TIME` or `repeat N% after TIME`"
  latency       | "`latency TIME` or `latency TIME to TIME`"
  seed          | "`seed NUMBER`"
  retry         | "`retry after TIME via NODE...`"
}

pub fn parse(text: Str) -> Scenario {
  claim if succeeds { result.is_numbered() }

  // lines() doesn't take a lone carriage return for the end of a line.
  with_line_feeds = text.replace("\r\n", "\n").replace("\r", "\n")
  var parser = Parser {}
  for index, line in with_line_feeds.lines() {
    words = line.cut('#').0.words().list()
    parser.read(words) catch problem {
      fail BadLine { number: index + 1, problem: problem.message }
    }
  }

  parser.scenario
}

fn Parser.read(edit self, words: [Str]) {
  match words {
    [] => {}
    ["lot", name, stock] => @add_node(name, some(number(stock, "a stock", least: 0)))
    ["node", name] => @add_node(name, none)
    ["at", time, "retry", order, ..] => @add_retry(time, order, words[4..])
    ["at", time, ..] => @add_cue(millis(time), words[2..])
    ["lose", order, packet, "to", node] => @add_fault(@target(order, packet, node), :loss)
    ["delay", order, packet, "to", node, "by", time] => {
      @add_fault(@target(order, packet, node), :delay(millis(time)))
    }
    ["repeat", order, packet, "to", node, "after", time] => {
      @add_fault(@target(order, packet, node), :repeat(millis(time)))
    }
    ["lose", chance] => @scenario.network.loss_percent = percent(chance, most: 99)
    ["delay", chance, "by", time] => @scenario.network.delays = risk(chance, time)
    ["repeat", chance, "after", time] => @scenario.network.repeats = risk(chance, time)
    ["latency", time] => @scenario.network.latency = latency(time, time)
    ["latency", least, "to", most] => @scenario.network.latency = latency(least, most)
    ["seed", seed] => {
      @scenario.network.seed = seed.to_u64() else fail Problem {
        message: "a seed is a whole number from 0 to {u64.max_value()}, not `{seed}`",
      }
    }
    ["retry", "after", wait, "via", _, ..] => @scenario.retry_plan = @retry_plan(wait, words[4..])
    [first, ..] => fail misuse(first)
  }
}

fn misuse(keyword: Str) -> Problem {
  if Statement.from_name(keyword) is some(statement) {
    return Problem { message: "expected {statement.form}" }
  }

  known = Statement.all.map(statement => statement.name).join(", ")
  Problem { message: "`{keyword}` isn't a statement, which begins with one of: {known}" }
}

// Unlike the time of any other cue, a retry's has to be no earlier than its order's.
fn Parser.add_retry(edit self, time_word: Str, name: Str, rest: [Str]) {
  time = whole_number(time_word) else {
    earliest = @order(name).time
    fail out_of_range(time_word, "the time of a retry of {name}", earliest, Millis.max_value())
  }

  ["via", node] = rest else fail misuse("at")
  order = @order(name)
  if time < order.time {
    fail Problem {
      message: "a retry can't come before its order, and {name} is placed at {order.time}",
    }
  }

  @scenario.cues.push(Cue { time, act: :retry(order.transaction.number, @node(node)) })
}

fn Parser.add_cue(edit self, time: Millis, words: [Str]) {
  act: Act = match words {
    ["order", name, "via", node, _, _, ..] if words.size % 2 == 0 => {
      :order(@add_order(name, time, @node(node), words[4..]))
    }
    ["crash", node, "for", downtime] => :crash(@node(node), millis(downtime))
    ["recover", order, "via", node] => :recover(@node(node), @order(order).transaction)
    else => fail misuse("at")
  }

  @scenario.cues.push(Cue { time, act })
}

fn Parser.add_node(edit self, name: Str, stock: Quantity?) {
  check_name(name)
  if @node_ids.has(name) {
    fail Problem { message: "there's already a node named `{name}`" }
  }

  @node_ids[name] = @scenario.nodes.size
  @scenario.nodes.push(Machine { name, stock })
}

// Each pair is a lot and a quantity. Returns the order's position.
fn Parser.add_order(edit self, name: Str, time: Millis, coordinator: NodeId, pairs: [Str]) -> Size {
  check_name(name)
  if @order_positions.has(name) {
    fail Problem { message: "there's already an order named `{name}`" }
  }

  var sent = List<Write>()
  for pair in pairs.chunks(2) {
    lot = @lot(pair[0])
    sent.push(Write {
      lot,
      sequence: sent.size + 1,
      quantity: number(pair[1], "a quantity", least: 1),
    })
  }

  transaction = Transaction { number: @scenario.orders.size, keeper: sent[0].lot }
  @order_positions[name] = transaction.number
  @scenario.orders.push(Order { name, time, transaction, coordinator, writes: sent })
  transaction.number
}

fn Parser.retry_plan(self, wait: Str, names: [Str]) -> RetryPlan {
  first_wait = number(wait, "the wait before a retry", least: 1, most: longest_customer_wait)
  var nodes = Set<NodeId>()
  for name in names {
    if not nodes.add(@node(name)) { fail Problem { message: "`{name}` is listed twice" } }
  }

  RetryPlan { first_wait, nodes: nodes.keys() }
}

fn Parser.add_fault(edit self, target: Target, mishap: Mishap) {
  @scenario.faults.push(Fault { target, mishap })
}

fn Parser.target(self, order_name: Str, packet: Str, node: Str) -> Target {
  order = @order(order_name)
  names = names_for(order.writes)
  name = names.first_where(known => known.word() == packet) else {
    choices = names.map(known => known.word()).join(", ")
    fail Problem { message: "{order_name} has no packet `{packet}`, only {choices}" }
  }

  Target { transaction: order.transaction, name, to: @node(node) }
}

fn Parser.node(self, name: Str) -> NodeId {
  @node_ids.get(name)
    else fail Problem { message: "no earlier line has a lot or node named `{name}`" }
}

fn Parser.lot(self, name: Str) -> NodeId {
  id = @node(name)
  if @scenario.nodes[id].stock is none { fail Problem { message: "`{name}` isn't a lot" } }
  id
}

fn Parser.order(self, name: Str) -> read Order {
  position = @order_positions.get(name)
    else fail Problem { message: "no earlier line has an order named `{name}`" }
  @scenario.orders[position]
}

// Names are printed as they are.
fn check_name(name: Str) {
  if name.char_list().any(char => char.is_unsafe_to_print()) {
    fail Problem { message: "a name can't have control characters" }
  }
}

// Each end limits the range that's offered for the other. If neither is a number, the message is
// the plain one about a time.
fn latency(least: Str, most: Str) -> Latency {
  low = whole_number(least) else fail out_of_range(least, "the shortest latency", 0, millis(most))
  Latency { least: low, most: number(most, "the longest latency", least: low) }
}

fn risk(chance: Str, longest: Str) -> Risk {
  Risk { percent: percent(chance, most: 100), longest: millis(longest) }
}

fn percent(word: Str, most: u32) -> u32 {
  digits = word.strip_suffix("%")
    else fail Problem { message: "expected a chance such as 5%, not `{word}`" }
  number(digits, "this percentage", least: 0, most: most)
}

fn millis(word: Str) -> Millis { number(word, "a time in milliseconds", least: 0) }

fn number(word: Str, what: Str, least: u32, most: u32 = u32.max_value()) -> u32 {
  if whole_number(word) is some(value) and least <= value <= most { return value }
  fail out_of_range(word, what, least, most)
}

fn whole_number(word: Str) -> u32? { u32.of(try word.to_u64()) }

fn out_of_range(word: Str, what: Str, least: u32, most: u32) -> Problem {
  Problem { message: "{what} is a whole number from {least} to {most}, not `{word}`" }
}
