// Plays a scenario on a cluster. This only chooses what happens when, so it can't break a rule that
// the cluster keeps.
import random
import ./cluster { Cluster, idle_lots_are_right }
import ./evidence { Finding }
import ./packet_names { PacketName }
import ./scenario {
  Act, Cue, CustomerWait, Fault, Millis, Mishap, Network, Scenario, Target, longest_customer_wait,
}
import ./writes { NodeId, Transaction }

// A `position` is a place in the cluster's history.
pub type Event =
  | retried(order: Size, NodeId)
  | ordered(order: Size, NodeId)
  | found_decided(NodeId, Transaction)  // The node had a verdict before it was given the order.
  | found_down(NodeId, Transaction)     // The node was asked to order or recover while it was down.
  | crashed(NodeId)
  | restarted(NodeId)
  | began_recovery(NodeId, Transaction)
  | joined_verdict(NodeId, Transaction)  // A recovery ended on hearing another node's verdict.
  | became_committed(Transaction)
  | acted(position: Size)  // A node decided, or told a customer.
  | mishap(position: Size, Mishap)
  | delivered(position: Size)
  | bounced(position: Size)                    // The packet reached a node that was down.
  | turned_away(NodeId, Transaction, Finding)  // A write or a record arrived, and is blocked.

pub data Entry { time: Int, event: Event }
pub data Run { cluster: Cluster, timeline: List<Entry>, unused_faults: List<Target> }

type Task =
  | loopback(position: Size)  // What a node sends to itself doesn't cross the network.
  | restart(NodeId)
  | cue(Act)
  | arrival(position: Size)
  | alarm(NodeId, Transaction)
  // A customer's wait is over. Of their tries, this follows only the order and the automatic ones.
  | impatience(order: Size, last_tried: NodeId, waited: CustomerWait)

type Appointment { time: Int, serial: Size, task: Task }

// What the simulation keeps for each node.
type Host {
  restart_serial: Size? = none,  // This is set while the node is down.
  down_until: Int = 0,
  alarm_serials: Map<Transaction, Size> = Map(),
}

type Simulation {
  scenario: Scenario,
  cluster: Cluster,
  hosts: List<Host>,
  waiting_faults: Map<Target, List<Mishap>>,
  rng: random.Rng,
  agenda: Heap<Appointment> = Heap(),
  next_serial: Size = 0,
  now: Int = 0,
  timeline: List<Entry> = [],
  committed: Set<Transaction> = Set(),  // The commits that are in the timeline already.
  answered: Set<Size> = Set(),          // The orders whose customers have heard a verdict.
}
  claim @scenario.is_numbered() and has_only_orders_of(@cluster, @scenario)
  claim has_stock_of(@cluster, @scenario)
  claim every order in @answered { has_heard(@cluster, order) }

// **No overselling,** by the stock that the scenario gives, and not just the lot's own idea of it.
pub spec fn has_stock_of(cluster: Cluster, scenario: Scenario) -> Bool {
  cluster.nodes.size == scenario.nodes.size and every id, node in cluster.nodes {
    node.lot.stock == (scenario.nodes[id].stock else 0) and node.lot.reserved <= node.lot.stock
  }
}

// Whether every order that the cluster was given is one of the scenario's, unchanged. So a retry
// can't make a second transaction of it.
pub spec fn has_only_orders_of(cluster: Cluster, scenario: Scenario) -> Bool {
  every transaction: Transaction {
    cluster.orders.get(transaction) is not some(sent)
      or (transaction.number < scenario.orders.size
        and scenario.orders[transaction.number].transaction == transaction
        and scenario.orders[transaction.number].writes == sent)
  }
}

// Whether some node has told this order's customer a verdict.
pub spec fn has_heard(cluster: Cluster, order: Int) -> Bool {
  any action in cluster.history {
    action.transaction.number == order and action.effect is :tell_customer(_)
  }
}

spec fn will_retry(agenda: [Appointment], order: Int) -> Bool {
  any appointment in agenda {
    appointment.task is :impatience(waiting, _, _) and waiting == order
  }
}

// Whether every customer who's meant to retry has an answer, or a retry to come.
spec fn Simulation.nobody_gives_up(self, agenda: [Appointment]) -> Bool {
  @scenario.retry_plan is none
    or every order in 0..@scenario.orders.size { @answered.has(order) or will_retry(agenda, order) }
}

spec fn is_booked(agenda: [Appointment], serial: Size?, task: Task) -> Bool {
  any appointment in agenda { serial == appointment.serial and appointment.task == task }
}

// Whether the agenda will bring each node back to all that it's waiting for: by a restart if it's
// down, or else by an alarm. The history from `first_new` on has yet to be carried out.
spec fn Simulation.is_on_watch(self, agenda: [Appointment], first_new: Int) -> Bool {
  @hosts.size == @cluster.nodes.size and every id, node in @cluster.nodes {
    (every transaction: Transaction { node.is_watchful(transaction) })
      and if @hosts[id].restart_serial is not none {
        is_booked(agenda, @hosts[id].restart_serial, :restart(id))
      } else {
        every transaction: Transaction {
          not node.awaits(transaction)
            or is_booked(agenda, @hosts[id].alarm_serials.get(transaction), :alarm(id, transaction))
            or @cluster.sets_alarm(first_new, id, transaction)
        }
      }
  }
}

// Runs until nothing is left to happen, which is when every node has settled all that it stored.
pub fn run(scenario: Scenario) -> Run {
  proved require scenario.is_numbered()
  claim has_only_orders_of(result.cluster, scenario) and has_stock_of(result.cluster, scenario)

  // **No stock stays held.** When a run ends, each lot holds what the customer last asked of it for
  // a committed order, and nothing for any other.
  claim every lot, node in result.cluster.nodes {
    every transaction: Transaction {
      node.lot.held(transaction) == result.cluster.owed(transaction, lot)
    }
  }

  // No customer is still waiting either.
  claim every node in result.cluster.nodes {
    every transaction: Transaction { not node.is_coordinator(transaction) }
  }

  // **Everyone hears,** if they retry automatically.
  claim if scenario.retry_plan is not none {
    every order in 0..scenario.orders.size { has_heard(result.cluster, order) }
  }

  var simulation = Simulation.new(scenario)
  simulation.schedule_cues(scenario.cues)
  simulation.schedule_first_retries()

  while simulation.agenda.pop(is_before) is some(appointment) {
    invariant simulation.is_on_watch(simulation.agenda.items(), simulation.cluster.history.size)

    // This is why an empty agenda means that every retrying customer has heard.
    invariant simulation.nobody_gives_up(simulation.agenda.items())

    simulation.handle(appointment)
  }

  prove every lot, node in simulation.cluster.nodes {
    every transaction: Transaction {
      node.lot.held(transaction) == simulation.cluster.owed(transaction, lot)
    }
  } by {
    idle_lots_are_right(simulation.cluster, transaction, lot)
  }

  prove identical(simulation.scenario, scenario)

  // No retry is left on the agenda, so everyone has an answer.
  prove if scenario.retry_plan is not none {
    every order in 0..scenario.orders.size { simulation.answered.has(order) }
  }

  unused_faults = simulation.unused_faults()
  Run { cluster: take simulation.cluster, timeline: take simulation.timeline, unused_faults }
}

fn Simulation.new(scenario: Scenario) -> Simulation {
  proved require scenario.is_numbered()

  longest_latency = Duration.from_ms(scenario.network.latency.most)
  Simulation {
    scenario,
    cluster: Cluster.new(scenario.nodes.map(node => node.stock else 0), longest_latency),
    hosts: List.filled(scenario.nodes.size, Host {}),
    waiting_faults: mishaps_by_target(scenario.faults),
    rng: random.new(scenario.network.seed),
  }
}

fn mishaps_by_target(faults: [Fault]) -> Map<Target, List<Mishap>> {
  var mishaps = Map<Target, List<Mishap>>()
  for fault in faults { mishaps.get_or_insert(fault.target, []).push(fault.mishap) }
  mishaps
}

fn Simulation.schedule_cues(edit self, cues: [Cue]) {
  for cue in cues { _ = @schedule(cue.time, :cue(cue.act)) }
}

// Each automatic retry schedules the next.
fn Simulation.schedule_first_retries(edit self) {
  claim @nobody_gives_up(@agenda.items())

  plan = @scenario.retry_plan else return
  for number in 0..@scenario.orders.size {
    invariant every earlier in 0..number { will_retry(@agenda.items(), earlier) }

    order = @scenario.orders[number]
    wait = Int(order.time) + plan.first_wait
    _ = @schedule(wait, :impatience(number, order.coordinator, plan.first_wait))
  }
}

// A target comes once for each of its faults that found no packet.
fn Simulation.unused_faults(self) -> List<Target> {
  var targets = List<Target>()
  for target, mishaps in @waiting_faults { targets.grow_by(mishaps.size, target) }
  targets
}

// Within one millisecond, tasks go by rank, and then in the order that they were scheduled.
fn is_before(a: Appointment, b: Appointment) -> Bool {
  (a.time, rank(a.task), a.serial) < (b.time, rank(b.task), b.serial)
}

fn rank(task: Task) -> Int {
  match task {
    :loopback(_) => 0
    :restart(_) => 1
    :cue(_) | :arrival(_) | :alarm(_, _) => 2
    // These go by their `order` lines, however long ago each was scheduled.
    :impatience(order, _, _) => 3 + order
  }
}

fn Simulation.schedule(edit self, wait: Int, task: Task) -> Size {
  claim is_booked(@agenda.items(), result, task)
  claim every appointment in (old @agenda).items() { @agenda.items().has(appointment) }

  serial = @next_serial
  @next_serial += 1
  @agenda.push(Appointment { time: @now + wait, serial, task }, is_before)
  serial
}

fn Simulation.note(edit self, event: Event) { @timeline.push(Entry { time: @now, event }) }

fn Simulation.is_down(self, node: NodeId) -> Bool { @hosts[node].restart_serial is not none }

fn Simulation.handle(edit self, appointment: Appointment) {
  proved require @is_on_watch(@agenda.items() + [appointment], @cluster.history.size)
  proved require @nobody_gives_up(@agenda.items() + [appointment])
  claim @is_on_watch(@agenda.items(), @cluster.history.size)
  claim @nobody_gives_up(@agenda.items())

  @now = appointment.time
  first_new = @cluster.history.size
  match appointment.task {
    :cue(:order(order)) => @place(order, @scenario.orders[order].coordinator)
    :cue(:retry(order, node)) => @retry(order, node)
    :cue(:crash(node, downtime)) => @crash(node, downtime)
    :cue(:recover(node, transaction)) => @suspect(node, transaction)
    :loopback(position) | :arrival(position) => @deliver(position)
    :impatience(order, last_tried, waited) => @retry_if_unanswered(order, last_tried, waited)
    // A restart or an alarm is stale if a later one has taken its place.
    :restart(node) => if @hosts[node].restart_serial == appointment.serial { @restart(node) }
    :alarm(node, transaction) => if @hosts[node].alarm_serials.get(transaction)
        == appointment.serial {
      _ = @hosts[node].alarm_serials.swap_remove(transaction)
      @suspect(node, transaction)
    }
  }

  for position in first_new..@cluster.history.size {
    invariant @is_on_watch(@agenda.items(), position)
    invariant @nobody_gives_up(@agenda.items())

    @carry_out(position)
  }
}

fn Simulation.place(edit self, number: Size, node: NodeId) {
  order = @scenario.orders[number]
  if @is_down(node) { return @note(:found_down(node, order.transaction)) }

  is_decided = @cluster.nodes[node].verdicts.has(order.transaction)
  @cluster.order(node, order.transaction, order.writes)
  @note(if is_decided { :found_decided(node, order.transaction) } else { :ordered(number, node) })
}

// A node can't tell a retry from a first try. It's safe because the transaction and its writes keep
// their names, and a lot decides each write just once.
fn Simulation.retry(edit self, number: Size, node: NodeId) {
  @note(:retried(number, node))
  @place(number, node)
}

fn Simulation.retry_if_unanswered(
  edit self,
  number: Size,
  last_tried: NodeId,
  waited: CustomerWait,
) {
  if @answered.has(number) { return }

  plan = @scenario.retry_plan else panic("only a plan makes a customer impatient")
  node = plan.node_after(last_tried)
  wait = min(waited * 2, longest_customer_wait)
  _ = @schedule(wait, :impatience(number, node, wait))
  @retry(number, node)
}

fn Simulation.crash(edit self, node: NodeId, downtime: Millis) {
  if not @is_down(node) { @note(:crashed(node)) }

  down_until = max(@hosts[node].down_until, @now + downtime)
  restart_serial = @schedule(down_until - @now, :restart(node))
  @hosts[node] = Host { restart_serial, down_until }
}

fn Simulation.restart(edit self, node: NodeId) {
  @hosts[node].restart_serial = none
  @cluster.restart(node)
  @note(:restarted(node))
}

fn Simulation.suspect(edit self, node: NodeId, transaction: Transaction) {
  if @is_down(node) { return @note(:found_down(node, transaction)) }

  was_recovering = @cluster.nodes[node].is_recovering(transaction)
  @cluster.suspect(node, transaction)
  if not was_recovering and @cluster.nodes[node].is_recovering(transaction) {
    @note(:began_recovery(node, transaction))
  }
}

fn Simulation.deliver(edit self, position: Size) {
  action = @cluster.history[position]
  transaction = action.transaction
  :send(to, message) = action.effect else panic("only packets are scheduled to arrive")
  if @is_down(to) { return @note(:bounced(position)) }

  was_recovering = @cluster.nodes[to].is_recovering(transaction)
  @cluster.deliver(position)
  @note(:delivered(position))
  if was_recovering and message is :verdict(_) { @note(:joined_verdict(to, transaction)) }

  match message {
    :stage(_) => @note_fate(to, transaction, :record(@cluster.nodes[to].records[transaction]))
    :write(write) => {
      fate = @cluster.nodes[to].lot.fate(transaction, write) else panic("it has arrived")
      @note_fate(to, transaction, :write(write, fate))
    }
    :check_record | :check_write(_) | :answer(_) | :verdict(_) => {}
  }
}

// Tells the report what became of a record or a write that has just arrived. If it was the last to
// be stored, the order is committed from now on. No node can see that, but the simulation can.
fn Simulation.note_fate(edit self, node: NodeId, transaction: Transaction, finding: Finding) {
  if finding is :record(:blocked) | :write(_, :blocked(_)) {
    @note(:turned_away(node, transaction, finding))
  } else if not @committed.has(transaction) and @cluster.is_committed(transaction) {
    @committed.add(transaction)
    @note(:became_committed(transaction))
  }
}

fn Simulation.carry_out(edit self, position: Size) {
  proved require @is_on_watch(@agenda.items(), position)
  proved require @nobody_gives_up(@agenda.items())
  claim @is_on_watch(@agenda.items(), position + 1)
  claim @nobody_gives_up(@agenda.items())

  node = @cluster.history[position].node
  transaction = @cluster.history[position].transaction
  match @cluster.history[position].effect {
    :send(to, _) if to == node => _ = @schedule(0, :loopback(position))
    :send(to, message) =>
      @transmit(position, Target { transaction, name: PacketName.of(message), to })
    :set_alarm(wait) => {
      serial = @schedule(wait.ms(), :alarm(node, transaction))
      @hosts[node].alarm_serials[transaction] = serial
    }
    :decide(_) => @note(:acted(position))
    :tell_customer(_) => {
      @answered.add(transaction.number)
      @note(:acted(position))
    }
  }
}

fn Simulation.transmit(edit self, position: Size, target: Target) {
  latency = @rng.between(@scenario.network.latency.least, @scenario.network.latency.most)
  mishap = @scripted_mishap(target) else random_mishap(@scenario.network, edit @rng)
  waits: List<Int> = match mishap {
    none => [latency]
    some(:loss) => []
    some(:delay(extra)) => [latency + extra]
    some(:repeat(extra)) => [latency, latency + extra]
  }

  if mishap is some(happened) { @note(:mishap(position, happened)) }
  for wait in waits { _ = @schedule(wait, :arrival(position)) }
}

fn Simulation.scripted_mishap(edit self, target: Target) -> Mishap? {
  edit waiting = @waiting_faults.get(target) else return none
  if waiting.is_empty() { none } else { waiting.remove(0) }
}

fn random_mishap(network: Network, edit rng: random.Rng) -> Mishap? {
  if rng.below(100) < network.loss_percent { return :loss }
  if rng.below(100) < network.delays.percent {
    return :delay(Millis(rng.between(0, network.delays.longest)))
  }

  if rng.below(100) < network.repeats.percent {
    return :repeat(Millis(rng.between(0, network.repeats.longest)))
  }

  none
}
