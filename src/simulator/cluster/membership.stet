// Who is a member. Only a retirement or an admission changes that, and each holds everywhere at
// once, whatever is cut or down.
part of cluster

// A node's neighbors are the other members, so the last member is the one that has none.
fn Cluster.is_last_member(self, node: NodeId) -> Bool {
  claim result
    == every other, server in @servers { (server.machine.role == :member) == (other == node) }

  @role(node) == :member and not @servers[node].machine.is_neighbor.has(true)
}

fn Cluster.retire(edit self, node: NodeId) {
  if @role(node) == :outside { return @note(node, :ignored(:already_outside)) }
  if @is_last_member(node) { return @note(node, :ignored(:last_member)) }

  was_member = @role(node) == :member
  @servers[node].machine.retire()
  announce(edit @servers, node, is_member: false)
  @note(node, :retired)
  if not was_member { return }
  @review_members()
  for other in 0..@servers.size { @consider_joiner(other) }
}

fn Cluster.join(edit self, node: NodeId) {
  if @role(node) != :outside { return @note(node, :ignored(:not_outside)) }

  @servers[node].machine.join()
  @servers[node].noted_kept_out = false
  @note(node, :joining)
  @restart(node)
}

// Admits a running joiner if most members agree with it, and lists the first time that most
// disagree. It leaves other nodes alone.
fn Cluster.consider_joiner(edit self, node: NodeId) {
  claim @time == old @time and sees_the_same(old @servers[node], @servers[node])
  claim if old @role(node) == :joining { has_reviewed(self, node) }
  claim if old @role(node) == :joining {
    (@role(node) == :member)
      == (old @servers[node].machine.node is some(was) and is_welcome(was, @now(node)))
  }

  now = @now(node)
  edit server = @servers[node]
  verdict = server.machine.consider_joiner(now) else return
  match verdict {
    :admitted(_, _) => {
      server.noted_standing = :trusted
      announce(edit @servers, node, is_member: true)
      @note(node, :judged(verdict))
      @probe_new_member(node)

      // Nobody has a reading of the new member, so it can't bring about another joiner's verdict.
      @review_members()
    }
    :kept_out(_, _) => if not server.noted_kept_out {
      server.noted_kept_out = true
      @note(node, :judged(verdict))
    }
  }
}

// Has all the others probe a node that's just been admitted. A jump shows only against the readings
// that a node holds, so they mustn't wait for the next round.
fn Cluster.probe_new_member(edit self, member: NodeId) {
  for node in 0..@servers.size {
    if node != member { @send_probe(node, @now(node), first: member, last: member) }
  }
}

// Whether a server has learned whether a node is a member, and has forgotten its reading of it.
spec fn was_told(before: Server, after: Server, node: NodeId, is_member: Bool) -> Bool {
  (was, machine) = (before.machine, after.machine)
  machine.settings == was.settings
    and machine.role == was.role
    and machine.issued == was.issued
    and (machine.node is not some(running)
      or (was.node is some(ran) and has_forgotten(ran, running, node)))
    and machine.is_neighbor.size == was.is_neighbor.size
    and every peer, flag in machine.is_neighbor {
      flag == if peer == node { is_member } else { was.is_neighbor[peer] }
    }
}

// Tells all the others at once whether this node is a member, whatever is cut or down.
fn announce(edit servers: List<Server>, node: NodeId, is_member: Bool) {
  claim servers.size == (old servers).size
  claim every other, server in servers {
    if other == node {
      identical(server, (old servers)[other])
    } else {
      was_told((old servers)[other], server, node, is_member)
    }
  }

  for other in 0..servers.size {
    if other != node { servers[other].machine.set_neighbor(node, is_member) }
  }
}
