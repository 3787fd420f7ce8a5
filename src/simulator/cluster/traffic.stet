// What the nodes do and send: events and their stamps, messages, probes and answers.
part of cluster

type Packet = message(Message, sent: Stamp, sender_wall: Millis) | probe(Probe) | answer(Answer)

// Asks a node to stamp an event, and records the stamp or the refusal.
fn Cluster.stamp(edit self, node: NodeId, event: Event) -> Stamp? {
  proved require has_its_cause(event, @history.entries)

  claim if result is not none { @role(node) == :member }
  claim if old @servers[node].machine.node is some(was) and result is not none {
    may_stamp(was, @now(node))
  }

  claim if result is some(stamp) {
    @history.entries
      == old @history.entries + [Entry { time: @time, node, wall: @now(node).wall, stamp, event }]
  } else {
    @history.entries == old @history.entries
      and @history.notes.last() is some(note)
      and note.node == node
      and note.incident is :refused(refused, _)
      and refused == event
  }

  now = @now(node)
  @review_member(node, now)
  received: Stamp? = if event is :receipt(_, sent, _) { sent } else { none }
  stamp = @servers[node].machine.stamp(now, received) catch refusal {
    @note(node, :refused(event, refusal))
    return none
  }

  @history.entries.push(Entry { time: @time, node, wall: now.wall, stamp, event })
  stamp
}

fn Cluster.send(edit self, kind: Kind, from: NodeId, to: NodeId) {
  @messages_attempted += 1
  message = Message { number: @messages_attempted, kind, from, to }
  stamp = @stamp(from, :sending(message)) else return
  packet = Packet.message(message, stamp, @now(from).wall)
  if @network.send(@time, from, to, packet) {
    @messages_in_flight += 1
  } else {
    @note(from, :lost(message))
  }
}

// Has a node make one probe, and send it to each of its neighbors from `first` to `last`. A node
// that's down or outside makes none. The history leaves out probes, even lost ones.
fn Cluster.send_probe(edit self, node: NodeId, now: Now, first: NodeId, last: NodeId) {
  probe = @servers[node].machine.probe(now) else return
  for peer in first..=last {
    if @servers[node].machine.is_neighbor[peer] {
      _ = @network.send(@time, node, peer, :probe(probe))
    }
  }
}

fn Cluster.probe_neighbors(edit self, node: NodeId) {
  now = @now(node)
  @review_member(node, now)  // Its startup wait may have ended since it was last reviewed.
  @send_probe(node, now, first: 0, last: @servers.size - 1)
}

fn Cluster.deliver(edit self, delivery: Delivery<Packet>) {
  proved require is_genuine(delivery.packet, @history.entries)

  // A node that's down or outside answers no probe, and an answer is kept in its giver's place.
  spec receiver = old @servers[delivery.to].machine.node
  spec is_outside = old @servers[delivery.to].machine.role == :outside
  claim if delivery.packet is :probe(_) and (receiver is none or is_outside) {
    identical(self, old self)
  }

  claim if delivery.packet is :answer(heard)
      and receiver is some(was)
      and is_news(was, delivery.from, heard) {
    @servers[delivery.to].machine.node is some(after)
      and has_kept(was, after, @now(delivery.to), delivery.from, heard)
  }

  claim if delivery.packet is :answer(_) { has_reviewed(self, delivery.to) }

  // All that a probe can cause is an answer to its sender, from the receiver's own wall clock.
  claim if delivery.packet is :probe(asked) {
    every sent in @network.in_flight.items() {
      (old @network).in_flight.items().has(sent)
        or (sent.from == delivery.to
          and sent.to == delivery.from
          and sent.packet is :answer(given)
          and given.probe == asked
          and given.wall == @now(delivery.to).wall)
    }
  }

  node = delivery.to
  now = @now(node)
  match delivery.packet {
    :message(message, sent, sender_wall) => {
      @messages_in_flight -= 1
      is_accepted = @stamp(node, :receipt(message, sent, sender_wall)) is not none
      if is_accepted and message.kind == :request {
        @send(:reply(message.number), node, message.from)
      }
    }
    :probe(probe) => if @servers[node].machine.answers_probes() {
      _ = @network.send(@time, node, delivery.from, :answer(answer(probe, now)))
    }
    :answer(heard) => {
      @servers[node].machine.hear(now, delivery.from, heard)
      @judge_member_or_joiner(node, now)
    }
  }
}
