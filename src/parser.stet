// Reads a scenario from its text, which has one statement on each line. README.md lists them.
import ./packet_names { names_for }
import ./scenario {
  Act, Cue, Fault, Latency, Machine, Millis, Mishap, Order, RetryPlan, Risk, Scenario, Target,
  longest_customer_wait,
}
import ./writes { NodeId, Quantity, Transaction, Write }

pub data BadLine { number: Int, problem: Text }

type Problem { message: Text }

type Parser {
  scenario: Scenario = Scenario {},
  node_ids: Map<Text, NodeId> = Map(),
  transactions: Map<Text, Transaction> = Map(),
}
  claim @scenario.is_numbered()

table Statement | form: Str {
  lot           | "`lot NAME STOCK`"
  node          | "`node NAME`"
  at            | "`at TIME order NAME via NODE LOT QUANTITY...`, `at TIME retry ORDER via NODE`, `at TIME crash NODE for TIME` or `at TIME recover ORDER via NODE`"
  lose          | "`lose ORDER PACKET to NODE` or `lose N%`"
  delay         | "`delay ORDER PACKET to NODE by TIME` or `delay N% by TIME`"
  repeat        | "`repeat ORDER PACKET to NODE after TIME` or `repeat N% after TIME`"
  latency       | "`latency TIME` or `latency TIME to TIME`"
  seed          | "`seed NUMBER`"
  retry         | "`retry after TIME via NODE...`"
}

pub fn parse(text: Str) -> Scenario {
  claim if succeeds { result.is_numbered() }

  // lines() doesn't take a lone carriage return for the end of a line.
  with_line_feeds = text.replace("\r\n", "\n").replace("\r", "\n")
  var parser = Parser {}
  for index, line in with_line_feeds.lines() {
    words = line.cut('#').0.words().list()
    parser.read(words) catch problem {
      fail BadLine { number: index + 1, problem: problem.message }
    }
  }

  parser.scenario
}

fn Parser.read(edit self, words: [Str]) {
  match words {
    [] => {}
    ["lot", name, stock] => @add_node(name, some(number(stock, "a stock", least: 0)))
    ["node", name] => @add_node(name, none)
    ["at", word, ..] => {
      time = @time_of(words[2..], word)
      cue = Cue { time, act: @act(time, words[2..]) }
      @scenario.cues.push(cue)
    }
    ["lose", order, packet, "to", node] => @add_fault(@target(order, packet, node), :loss)
    ["delay", order, packet, "to", node, "by", time] => {
      @add_fault(@target(order, packet, node), :delay(millis(time)))
    }
    ["repeat", order, packet, "to", node, "after", time] => {
      @add_fault(@target(order, packet, node), :repeat(millis(time)))
    }
    ["lose", chance] => @scenario.network.loss_percent = percent(chance, most: 99)
    ["delay", chance, "by", time] => @scenario.network.delays = risk(chance, time)
    ["repeat", chance, "after", time] => @scenario.network.repeats = risk(chance, time)
    ["latency", time] => @scenario.network.latency = latency(time, time)
    ["latency", least, "to", most] => @scenario.network.latency = latency(least, most)
    ["seed", seed] => {
      @scenario.network.seed = seed.to_u64() else fail Problem {
        message: "a seed is a whole number from 0 to {u64.max_value()}, not `{seed}`",
      }
    }
    ["retry", "after", wait, "via", _, ..] => @scenario.retry_plan = @retry_plan(wait, words[4..])
    [first, ..] => fail misuse(first)
  }
}

fn misuse(keyword: Str) -> Problem {
  if Statement.from_name(keyword) is some(statement) {
    return Problem { message: "expected {statement.form}" }
  }

  known = Statement.all.map(statement => statement.name).join(", ")
  Problem { message: "`{keyword}` isn't a statement, which begins with one of: {known}" }
}

// A retry can't come before its order, so the message about its time mustn't offer that.
fn Parser.time_of(self, act: [Str], word: Str) -> Millis {
  millis(word) catch problem {
    ["retry", order, ..] = act else fail problem
    placed = @scenario.orders[@transaction(order).number].time
    fail out_of_range(word, "the time of a retry of {order}", placed, Millis.max_value())
  }
}

fn Parser.act(edit self, time: Millis, words: [Str]) -> Act {
  match words {
    ["order", name, "via", node, _, _, ..] if words.size % 2 == 0 => {
      :order(@add_order(name, time, @node(node), words[4..]))
    }
    ["retry", order, "via", node] => :retry(@order_placed_by(time, order), @node(node))
    ["crash", node, "for", downtime] => :crash(@node(node), millis(downtime))
    ["recover", order, "via", node] => :recover(@node(node), @transaction(order))
    else => fail misuse("at")
  }
}

fn Parser.add_node(edit self, name: Str, stock: Quantity?) {
  check_name(name)
  if @node_ids.has(name) {
    fail Problem { message: "there's already a node named `{name}`" }
  }

  @node_ids[name] = @scenario.nodes.size
  @scenario.nodes.push(Machine { name, stock })
}

// Each pair is a lot and a quantity. Returns the order's position.
fn Parser.add_order(edit self, name: Str, time: Millis, coordinator: NodeId, pairs: [Str]) -> Size {
  check_name(name)
  if @transactions.has(name) {
    fail Problem { message: "there's already an order named `{name}`" }
  }

  var sent = List<Write>()
  for pair in pairs.chunks(2) {
    lot = @lot(pair[0])
    sent.push(Write {
      lot,
      sequence: sent.size + 1,
      quantity: number(pair[1], "a quantity", least: 1),
    })
  }

  transaction = Transaction { number: @scenario.orders.size, keeper: sent[0].lot }
  @transactions[name] = transaction
  @scenario.orders.push(Order { name, time, transaction, coordinator, writes: sent })
  transaction.number
}

fn Parser.retry_plan(self, wait: Str, names: [Str]) -> RetryPlan {
  first_wait = number(wait, "the wait before a retry", least: 1, most: longest_customer_wait)
  var nodes = Set<NodeId>()
  for name in names {
    if not nodes.add(@node(name)) { fail Problem { message: "`{name}` is listed twice" } }
  }

  RetryPlan { first_wait, nodes: nodes.keys() }
}

fn Parser.add_fault(edit self, target: Target, mishap: Mishap) {
  @scenario.faults.push(Fault { target, mishap })
}

fn Parser.target(self, order: Str, packet: Str, node: Str) -> Target {
  transaction = @transaction(order)
  names = names_for(@scenario.orders[transaction.number].writes)
  name = names.first_where(known => known.word() == packet) else fail Problem {
    message: "{order} has no packet `{packet}`, only {names.map(known => known.word()).join(", ")}",
  }

  Target { transaction, name, to: @node(node) }
}

fn Parser.node(self, name: Str) -> NodeId {
  @node_ids.get(name)
    else fail Problem { message: "no earlier line has a lot or node named `{name}`" }
}

fn Parser.lot(self, name: Str) -> NodeId {
  id = @node(name)
  if @scenario.nodes[id].stock is none { fail Problem { message: "`{name}` isn't a lot" } }
  id
}

fn Parser.transaction(self, name: Str) -> Transaction {
  @transactions.get(name)
    else fail Problem { message: "no earlier line has an order named `{name}`" }
}

// Returns the order's position.
fn Parser.order_placed_by(self, time: Millis, name: Str) -> Size {
  position = @transaction(name).number
  placed = @scenario.orders[position].time
  if time < placed {
    fail Problem {
      message: "a retry can't come before its order, and {name} is placed at {placed}",
    }
  }

  position
}

// Names are printed as they are.
fn check_name(name: Str) {
  if name.char_list().any(char => char.is_unsafe_to_print()) {
    fail Problem { message: "a name can't have control characters" }
  }
}

fn latency(least: Str, most: Str) -> Latency {
  low = millis(least) catch _ {
    fail out_of_range(least, "the shortest latency", 0, millis(most))
  }

  Latency { least: low, most: number(most, "the longest latency", least: low) }
}

fn risk(chance: Str, longest: Str) -> Risk {
  Risk { percent: percent(chance, most: 100), longest: millis(longest) }
}

fn percent(word: Str, most: u32) -> u32 {
  digits = word.strip_suffix("%")
    else fail Problem { message: "expected a chance such as 5%, not `{word}`" }
  number(digits, "this percentage", least: 0, most: most)
}

fn millis(word: Str) -> Millis { number(word, "a time in milliseconds", least: 0) }

fn number(word: Str, what: Str, least: u32, most: u32 = u32.max_value()) -> u32 {
  if word.to_u64() is some(value) and least <= value <= most { return u32(value) }
  fail out_of_range(word, what, least, most)
}

fn out_of_range(word: Str, what: Str, least: u32, most: u32) -> Problem {
  Problem { message: "{what} is a whole number from {least} to {most}, not `{word}`" }
}
