// Draws scenarios that the generator never makes, and retries to add to any scenario. Lots
// coordinate orders, and times come from so few values that many things share a millisecond.
import random

const lots: List<Text> = ["aspirin", "insulin", "codeine"]
const nodes: List<Text> = ["aspirin", "insulin", "codeine", "web"]
const orders: List<Text> = ["rx1", "rx2", "rx3", "rx4"]
const times: List<Text> = ["0", "0", "10", "20", "100", "110", "210", "410"]
const waits: List<Text> = ["1", "10", "20", "100", "40000"]
const packets: List<Text> = ["record", "w1", "check-record", "check-w1", "answer-w1", "verdict"]
const networks: List<Text> = ["", "latency 0", "latency 100", "lose 30%", "repeat 50% after 0"]

fn pick(edit rng: random.Rng, words: [Text]) -> Text { words[rng.below(words.size)] }

// Orders that compete for stock, among crashes, recoveries and faults that name packets.
pub fn crowded(seed: u64) -> Text {
  var rng = random.new(seed), text = "seed {seed}\n{pick(edit rng, networks)}\nnode web\n"
  for lot in lots { text.add("lot {lot} {rng.below(12)}\n") }

  for order in orders {
    text.add(placing(edit rng, order))
    for _ in 0..rng.below(6) {
      text.add("{trouble(edit rng, order)}\n".repeat(rng.between(1, 2)))
    }
  }

  text
}

// Orders that have enough stock, and no trouble.
pub fn calm(seed: u64) -> Text {
  var rng = random.new(seed), text = "seed {seed}\nnode web\n"
  for lot in lots { text.add("lot {lot} 100\n") }
  for order in orders { text.add(placing(edit rng, order)) }
  text
}

fn placing(edit rng: random.Rng, order: Str) -> Text {
  items = List.filled_by(rng.between(1, 4), _ => "{pick(edit rng, lots)} {rng.between(1, 4)}")
  coordinator = pick(edit rng, nodes)
  "at {pick(edit rng, times)} order {order} via {coordinator} {items.join(" ")}\n"
}

fn trouble(edit rng: random.Rng, order: Str) -> Text {
  node = pick(edit rng, nodes)
  time = pick(edit rng, times)
  target = "{order} {pick(edit rng, packets)} to {node}"
  match rng.below(5) {
    0 => "at {time} crash {node} for {pick(edit rng, times)}"
    1 => "at {time} recover {order} via {node}"
    2 => "lose {target}"
    3 => "delay {target} by {time}"
    else => "repeat {target} after {time}"
  }
}

fn node_names(scenario: Str) -> List<Text> {
  var names = List<Text>()
  for line in scenario.lines() {
    if line.words().list() is ["lot" | "node", name, ..] { names.push(name) }
  }

  names
}

// Lines that retry a scenario's orders, at any of its nodes.
pub fn retries(scenario: Str, seed: u64) -> Text {
  names = node_names(scenario)
  var rng = random.new(seed), text = "\n"
  for line in scenario.lines() {
    ["at", word, "order", order, ..] = line.words().list() else continue
    for _ in 0..rng.below(4) {
      time = [word, pick(edit rng, times)].sum(part => part.to_int() else panic("it's a time"))
      text.add("at {time} retry {order} via {pick(edit rng, names)}\n")
    }
  }

  text
}

// A line that has customers retry by themselves, at some of a scenario's nodes.
pub fn retry_plan(scenario: Str, seed: u64) -> Text {
  var rng = random.new(seed), names = node_names(scenario)
  rng.shuffle(edit names)
  listed = names[..rng.between(1, names.size)].join(" ")
  "\nretry after {pick(edit rng, waits)} via {listed}\n"
}
