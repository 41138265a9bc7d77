// Makes up a scenario of a bad day. It's text, so that it can be saved, edited and played again.
import random
import ./scenario { CustomerWait }

// The counts are Ints, since an option's message would give a narrower type's range as its own.
pub type LotCount = Int where 1 <= it <= 4_294_967_295

const drugs: List<Text> = ["aspirin", "insulin", "warfarin", "codeine", "lithium", "heparin"]
const coordinators: List<Text> = ["web", "app"]
const order_spacing = 150

// The last order's time, and a crash soon after it, have to fit in a scenario's times.
pub type OrderCount = Int where 0 <= it <= 25_000_000

expect OrderCount.of(25_000_000) is not none and OrderCount.of(25_000_001) is none

pub fn generate(
  seed: u64,
  order_count: OrderCount,
  lot_count: LotCount,
  retry_wait: CustomerWait? = none,
) -> Text {
  var rng = random.new(seed), text = "seed {seed}\n"
  text.add("latency 5 to 20\nlose 4%\ndelay 8% by 1000\nrepeat 4% after 1000\n\n")

  // There's about enough stock for the orders that commit, so some lots run out.
  lots = List.filled_by(lot_count, lot_name)
  share = 4 * order_count / lot_count + 5
  for lot in lots { text.add("lot {lot} {rng.between(share / 2, share)}\n") }
  for coordinator in coordinators { text.add("node {coordinator}\n") }
  if retry_wait is some(wait) {
    text.add("retry after {wait} via {coordinators.join(" ")}\n")
  }

  text.add("\n")

  nodes = lots + coordinators
  for index in 0..order_count {
    time = index * order_spacing + rng.below(order_spacing)
    order = "rx{index + 1}"
    coordinator = pick(edit rng, coordinators)
    text.add("at {time} order {order} via {coordinator} {basket(edit rng, lots)}\n")

    // These come while the order's packets are on their way.
    soon = time + rng.between(1, 30)
    downtime = rng.between(20, 300)
    match rng.below(10) {
      0 | 1 => text.add("at {soon} crash {coordinator} for {downtime}\n")
      2 => text.add("at {soon} crash {pick(edit rng, lots)} for {downtime}\n")
      3 => text.add("at {soon} recover {order} via {pick(edit rng, nodes)}\n")
      else => {}
    }
  }

  text
}

fn lot_name(index: Size) -> Text {
  drug = drugs[index % drugs.size]
  if index < drugs.size { drug } else { "{drug}-{index / drugs.size + 1}" }
}

// A lot may be picked twice, which changes its quantity.
fn basket(edit rng: random.Rng, lots: [Text]) -> Text {
  List.filled_by(rng.between(2, 4), _ => "{pick(edit rng, lots)} {rng.between(1, 5)}").join(" ")
}

fn pick(edit rng: random.Rng, names: [Text]) -> Text { names[rng.below(names.size)] }
