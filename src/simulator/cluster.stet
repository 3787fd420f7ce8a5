// Runs a scenario on simulated servers, and keeps its history. This file has the state of a run,
// the claims about it, and the loop that moves time on. Each part carries out one kind of work.
part cluster/faults, cluster/membership, cluster/standings, cluster/traffic

import ../core/evidence { Now }
import ../core/node {
  Answer, Probe, Standing, answer, has_forgotten, has_heard_nobody, has_kept, is_news, is_reviewed,
  is_welcome, may_stamp,
}
import ../core/settings { Settings }
import ../core/stamp { Millis, Stamp }
import ./hardware_clock { HardwareClock }
import ./history { Entry, Event, History, Incident, Kind, Message, Note }
import ./machine { Machine, Role }
import ./network { Delivery, Network, NodeId }
import ./scenario { Action, Fault, Interval, Scenario }

data Server {
  machine: Machine,
  clock: HardwareClock,
  // What the history last said or implied. A first member or an admitted one is trusted with no
  // line to say so. It's none after a start, so that the next standing is listed whatever it is.
  noted_standing: Standing? = :trusted,
  noted_kept_out: Bool = false,  // Whether it's been listed as kept out since its last `join`.
}

type Cluster {
  servers: List<Server>,
  network: Network<Packet>,
  probe_every: Interval,
  next_probes: Millis,
  time: Millis = 0,
  messages_attempted: Int = 0,
  messages_in_flight: Int = 0,
  history: History = History {},
  settings: ProofOnly<Settings>,
}
  // Every machine follows the scenario's settings, and has a place for each node.
  claim every server in @servers {
    server.machine.settings == @settings and server.machine.is_neighbor.size == @servers.size
  }

  claim every method {
    @settings == old @settings and @servers.size == old @servers.size
  }

  // Each node's neighbors are the other members, so no other clock counts for it or against it.
  claim every node, server in @servers {
    every peer, other in @servers {
      server.machine.is_neighbor.get(peer) == (peer != node and other.machine.role == :member)
    }
  }

  // The history has just the stamps that each machine has issued, in the order it issued them.
  claim every node, server in @servers {
    stamps_of(@history.entries, node) == server.machine.issued
  }

  claim every entry in @history.entries {
    entry.node < @servers.size and is_sound(entry, @settings)
  }

  // Each message, on its way or received, carries the stamp that the history gives its sending.
  claim every delivery in @network.in_flight.items() {
    is_genuine(delivery.packet, @history.entries)
  }
  claim every entry in @history.entries { has_its_cause(entry.event, @history.entries) }

spec fn was_sent(message: Message, sent: Stamp, entries: [Entry]) -> Bool {
  any entry in entries { entry.event == :sending(message) and entry.stamp == sent }
}

spec fn is_genuine(packet: Packet, entries: [Entry]) -> Bool {
  packet is not :message(message, sent, _) or was_sent(message, sent, entries)
}

pub spec fn has_its_cause(event: Event, entries: [Entry]) -> Bool {
  event is not :receipt(message, sent, _) or was_sent(message, sent, entries)
}

spec fn stamps_of(entries: [Entry], node: Int) -> [Stamp] {
  entries.filter(entry => entry.node == node).map(entry => entry.stamp)
}

// Whether a stamp has kept up with the wall clock, and any message was one that could be accepted.
pub spec fn is_sound(entry: Entry, settings: Settings) -> Bool {
  entry.stamp.time >= entry.wall
    and (entry.event is not :receipt(_, sent, _)
      or (sent < entry.stamp and sent.time - entry.wall <= settings.max_offset))
}

// Returns a server that's up. If it's a member, it has just found that its neighbors agree with it.
fn Server.new(scenario: Scenario, node: NodeId) -> Server {
  claim result.machine.settings == scenario.settings and result.machine.issued.size == 0
  claim result.machine.role == if scenario.spares.has(node) { Role.outside } else { Role.member }
  claim result.machine.is_neighbor.size == scenario.names.size
  claim every peer, flag in result.machine.is_neighbor {
    flag == (peer != node and not scenario.spares.has(peer))
  }

  size = scenario.names.size
  role: Role = if scenario.spares.has(node) { :outside } else { :member }
  is_neighbor = List.filled_by(size, peer => peer != node and not scenario.spares.has(peer))
  var machine = Machine(scenario.settings, role, is_neighbor)
  machine.boot()
  clock = HardwareClock()
  now = clock.now(0)
  if machine.probe(now) is some(probe) {
    for peer in 0..size { machine.hear(now, peer, answer(probe, now)) }
  }

  Server { machine, clock }
}

// When the first round of probes that has to be simulated goes out. Until the first step, all
// clocks are true and all links alike, so a round lists nothing, and its answers replace all
// earlier ones. So the rounds before the last one that's been answered by then leave no trace.
fn first_round(scenario: Scenario) -> Millis {
  // It's a regular round. If any are skipped, it's answered by the first step, and the next isn't.
  spec start = scenario.steps.first()?.time else 0
  claim result > 0 and result % scenario.probe_every == 0
  claim result == scenario.probe_every or result + 2 * scenario.delay <= start
  claim result + scenario.probe_every + 2 * scenario.delay > start

  latest = (scenario.steps.first()?.time else 0) - 2 * scenario.delay
  max(1, latest / scenario.probe_every) * scenario.probe_every
}

fn Cluster.new(scenario: Scenario) -> Cluster {
  claim result.settings == scenario.settings and result.servers.size == scenario.names.size

  size = scenario.names.size
  Cluster {
    servers: List.filled_by(size, node => Server(scenario, node)),
    network: Network.new<Packet>(size, scenario.delay),
    probe_every: scenario.probe_every,
    next_probes: first_round(scenario),
    settings: proof_only(scenario.settings),
  }
}

fn Cluster.now(self, node: NodeId) -> Now { @servers[node].clock.now(@time) }

fn Cluster.role(self, node: NodeId) -> Role { @servers[node].machine.role }

fn Cluster.note(edit self, node: NodeId, incident: Incident) {
  @history.notes.push(Note { time: @time, node, incident })
}

// Runs the next delivery or round of probes. Returns false if none is due by the deadline.
fn Cluster.advance(edit self, deadline: Millis) -> Bool {
  if @network.next_due(min(deadline, @next_probes)) is some(delivery) {
    @time = delivery.time
    @deliver(delivery)
    return true
  }

  if @next_probes > deadline { return false }
  @time = @next_probes
  @next_probes += @probe_every
  for node in 0..@servers.size { @probe_neighbors(node) }
  true
}

fn Cluster.act(edit self, action: Action) {
  claim if action is :fault(node, :crash) | :shut_down(node) { @servers[node].machine.node is none }
  claim if action is :fault(node, _) { has_reviewed(self, node) }

  // A restart begins the startup wait afresh, even on a node that was up.
  claim if action is :fault(node, :restart) { has_just_started(self, node) }

  match action {
    :local(node) => _ = @stamp(node, :local)
    :send(from, to) => @send(:plain, from, to)
    :request(from, to) => @send(:request, from, to)
    :fault(node, fault) => @inject(node, fault)
    :shut_down(node) => @shut_down(node)
    :retire(node) => @retire(node)
    :join(node) => @join(node)
    :wait => {}
  }
}

fn in_stamp_order(take history: History) -> History {
  claim is_permutation(result.entries, (old history).entries)
    and result.notes == (old history).notes

  history.entries.sort_by(entry => (entry.stamp, entry.node))
  history
}

// Runs every step, and then goes on until the last message has arrived.
pub fn run(scenario: Scenario) -> History {
  require not scenario.names.is_empty()

  claim every entry in result.entries { is_sound(entry, scenario.settings) }
  claim every entry in result.entries { has_its_cause(entry.event, result.entries) }
  claim every i in 1..result.entries.size { result.entries[i - 1].stamp <= result.entries[i].stamp }

  var cluster = Cluster(scenario)
  for step in scenario.steps {
    while cluster.advance(step.time) {}
    cluster.time = step.time
    cluster.act(step.action)
  }

  while cluster.messages_in_flight > 0 { _ = cluster.advance(Int.max_value()) }

  in_stamp_order(take cluster.history)
}
