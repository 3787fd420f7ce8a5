// Keeps each member's standing up to date, and lists its changes in the history.
part of cluster

// Whether a node, if it's a running member, has taken note of how it stands at this moment.
spec fn has_reviewed(cluster: Cluster, node: NodeId) -> Bool {
  machine = cluster.servers[node].machine
  machine.role != :member
    or machine.node is not some(running)
    or is_reviewed(running, cluster.now(node))
}

// Has a running member review its standing, and lists any change. It leaves other nodes alone.
fn Cluster.review_member(edit self, node: NodeId, now: Now) {
  standing = @servers[node].machine.review_member(now) else return
  if @servers[node].noted_standing == standing { return }
  running = @servers[node].machine.node else panic("it has a standing")
  votes = running.votes(now)
  @servers[node].noted_standing = standing
  @note(node, :became(standing, votes.against, votes.neighbors))
}

// Whether a server is as up or down as it was, with the same clock and readings.
spec fn sees_the_same(before: Server, after: Server) -> Bool {
  after.clock == before.clock and after.machine.node?.evidence == before.machine.node?.evidence
}

spec fn is_only_reviewed(before: Cluster, after: Cluster) -> Bool {
  after.time == before.time
    and after.servers.size == before.servers.size
    and every node, server in after.servers {
      sees_the_same(before.servers[node], server)
        and server.machine.role == before.servers[node].machine.role
    }
}

fn Cluster.review_members(edit self) {
  claim is_only_reviewed(old self, self)
  claim every node in 0..@servers.size {
    if @now(node) returns _ { has_reviewed(self, node) }
  }

  for node in 0..@servers.size { @review_member(node, @now(node)) }
}

// Judges a node whose readings or clock may have changed.
fn Cluster.judge_member_or_joiner(edit self, node: NodeId, now: Now) {
  claim @time == old @time and sees_the_same(old @servers[node], @servers[node])
  claim if now == @now(node) { has_reviewed(self, node) }

  match @role(node) {
    :member => @review_member(node, now)
    :joining => @consider_joiner(node)
    :outside => {}
  }
}
