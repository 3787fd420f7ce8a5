// A simulated network, with a one-way link between each pair of nodes.
import ../core/settings { Span }
import ../core/stamp { Millis }

pub type NodeId = Size

data Link { delay: Span, is_cut: Bool = false }

pub data Delivery<T> { time: Millis, sequence: Int, from: NodeId, to: NodeId, packet: T }

pub type Network<T> {
  links: List<List<Link>>,
  pub readonly in_flight: Heap<Delivery<T>> = Heap(),
  packets_sent: Int = 0,
}

pub fn Network.new<T>(nodes: Size, delay: Span) -> Network<T> {
  Network { links: List.filled(nodes, List.filled(nodes, Link { delay })) }
}

pub fn Network.set_delay(edit self, from: NodeId, to: NodeId, delay: Span) {
  @links[from][to].delay = delay
}

// Cuts or heals both directions. Packets that are already on their way still arrive.
pub fn Network.set_cut(edit self, a: NodeId, b: NodeId, is_cut: Bool) {
  @links[a][b].is_cut = is_cut
  @links[b][a].is_cut = is_cut
}

// Packets that are due together arrive in the order in which they were sent, so runs repeat
// exactly.
fn arrives_before<T>(a: Delivery<T>, b: Delivery<T>) -> Bool {
  (a.time, a.sequence) < (b.time, b.sequence)
}

// Returns false if the packet is lost. It's inline because a quiet run does little else.
pub inline fn Network.send(
  edit self,
  time: Millis,
  from: NodeId,
  to: NodeId,
  take packet: T,
) -> Bool {
  link = @links[from][to]
  if link.is_cut { return false }
  @packets_sent += 1
  delivery = Delivery { time: time + link.delay, sequence: @packets_sent, from, to, packet }
  @in_flight.push(delivery, (a, b) => arrives_before(a, b))
  true
}

// Removes the next packet, if it's due at or before `deadline`.
pub fn Network.next_due(edit self, deadline: Millis) -> Delivery<T>? {
  if (try @in_flight.peek()).time > deadline { return none }
  @in_flight.pop((a, b) => arrives_before(a, b))
}
