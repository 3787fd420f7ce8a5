// What a step can do to a server or its links: each kind of Fault, and a shut-down.
part of cluster

fn Cluster.inject(edit self, node: NodeId, fault: Fault) {
  claim if fault is :restart { has_just_started(self, node) }

  @note(node, :fault(fault))
  match fault {
    :set_clock(offset) => @servers[node].clock.set_offset(@time, offset)
    :set_drift(drift) => @servers[node].clock.set_drift(@time, drift)
    :crash => @servers[node].machine.crash()
    :restart => @restart(node)
    :break_disk => @servers[node].machine.break_disk()
    :mend_disk => @servers[node].machine.mend_disk()
    :cut(peer) => @set_cut(node, peer, true)
    :heal(peer) => @set_cut(node, peer, false)
    :set_delay(to, delay) => @network.set_delay(node, to, delay)
  }

  @judge_member_or_joiner(node, @now(node))
}

fn Cluster.set_cut(edit self, node: NodeId, peer: NodeId?, is_cut: Bool) {
  if peer is some(other) { return @network.set_cut(node, other, is_cut) }
  for other in 0..@servers.size { @network.set_cut(node, other, is_cut) }
}

spec fn has_just_started(cluster: Cluster, node: NodeId) -> Bool {
  cluster.now(node).uptime == 0
    and cluster.servers[node].machine.node is some(running)
    and has_heard_nobody(running)
}

// Starts a node from its disk, for a `restart` or a `join`, whether it was up or down.
fn Cluster.restart(edit self, node: NodeId) {
  claim has_just_started(self, node)

  edit server = @servers[node]
  server.clock.reboot(@time)
  server.machine.boot()
  server.noted_standing = none
  @probe_neighbors(node)
}

fn Cluster.shut_down(edit self, node: NodeId) {
  now = @now(node)
  fall = @servers[node].machine.shut_down(now) else return @note(node, :ignored(:already_down))
  @note(node, :shut_down(fall))
}
