// The rules that each node follows: a hybrid clock that stamps only while its neighbors allow it.
//
// Its owner sends a `probe` to each neighbor from time to time, replies to theirs with `answer`,
// and passes the replies to `hear`. Probes carry no stamps, so an isolated node keeps exchanging
// them, which is how it learns that it may rejoin. Events are stamped in the steps that HybridClock
// gives.
//
// The owner also calls `review` after each answer, each jump of the wall clock and each change of
// neighbors, since those can isolate or free the node, and keeps `was_isolated` on disk. While the
// node is joining, its owner asks for its `verdict` at those times instead, and stamps nothing.
part isolation

import ./evidence { Evidence, Now, Reading, count_against, count_for, is_against, true_offset }
import ./hybrid_clock { HybridClock }
import ./refusal { Refusal }
import ./settings { Settings }
import ./stamp { Millis, Stamp }
import ./votes { Votes }

pub data Probe { boot: Int, number: Int, asked_at: Millis }
pub data Answer { probe: Probe, wall: Millis }

// Only a trusted member stamps. One that's starting is waiting for more of its neighbors to agree,
// which can happen long after it started.
pub type Standing = trusted | starting | isolated

// What the members' clocks say of a node that's joining them.
pub type Verdict = admitted(agreeing: Int, members: Int) | kept_out(against: Int, members: Int)

pub type Node {
  pub readonly boot: Int,
  pub readonly probes: Int = 0,  // How many it has made since it started.
  pub readonly clock: HybridClock,
  pub readonly evidence: Evidence,
  // It has been isolated, in this boot or by what its disk said, and hasn't been trusted since.
  pub readonly was_isolated: Bool,
}
  // It keeps one place for each node, which only an answer or a change of neighbors touches.
  claim every method {
    @boot == old @boot and @evidence.readings.size == old @evidence.readings.size
  }
  claim every method except [hear, set_neighbor] { @evidence == old @evidence }
  claim every method { @probes >= old @probes }
  claim every method except [review] { @was_isolated == old @was_isolated }

  // A probe that has become stale for a peer stays so, and a new probe is stale for nobody.
  claim every method {
    every peer, stale in @evidence.last_stale_probe {
      stale >= (old @evidence).last_stale_probe[peer]
    }
  }
  claim every stale in @evidence.last_stale_probe { stale <= @probes }

pub spec fn has_heard_nobody(node: Node) -> Bool {
  every held in node.evidence.readings { held is none }
}

// `boot` has to differ each time that this node starts. `ceiling` and `was_isolated` are what's on
// its disk.
pub fn Node.start(
  settings: Settings,
  is_neighbor: [Bool],
  boot: Int,
  ceiling: Millis,
  was_isolated: Bool,
) -> Node {
  claim result.boot == boot and has_heard_nobody(result)
  claim result.evidence.is_neighbor == is_neighbor

  clock = HybridClock.resume(settings, ceiling)
  Node { boot, clock, evidence: Evidence(is_neighbor), was_isolated }
}

pub fn Node.probe(edit self, now: Now) -> Probe {
  claim result.boot == @boot and result.asked_at == now.uptime
  claim old @probes < result.number <= @probes  // So a later probe has a higher number.

  @probes += 1
  Probe { boot: @boot, number: @probes, asked_at: now.uptime }
}

pub fn answer(probe: Probe, now: Now) -> Answer {
  claim result.probe == probe and result.wall == now.wall

  Answer { probe, wall: now.wall }
}

// Whether an answer is to a probe from this boot, and its giver has been a neighbor ever since, and
// hasn't answered a later one.
pub spec fn is_news(node: Node, neighbor: Int, answer: Answer) -> Bool {
  answer.probe.boot == node.boot
    and node.evidence.is_neighbor.get(neighbor) == true
    and node.evidence.last_stale_probe.get(neighbor) is some(stale)
    and answer.probe.number > stale
    and (node.evidence.readings.get(neighbor) is not some(some(held))
      or held.probe_number <= answer.probe.number)
}

// Whether `after` holds this answer in the neighbor's place, and all else that `before` held.
pub spec fn has_kept(before: Node, after: Node, now: Now, neighbor: Int, answer: Answer) -> Bool {
  after.evidence.readings.size == before.evidence.readings.size
    and every place, held in after.evidence.readings {
      if place == neighbor {
        held is some(reading)
          and reading.probe_number == answer.probe.number
          and reading.asked_at == answer.probe.asked_at
          and reading.answered_at == now.uptime
          and reading.wall == answer.wall
      } else {
        held == before.evidence.readings[place]
      }
    }
}

pub fn Node.hear(edit self, now: Now, neighbor: Size, answer: Answer) {
  claim @clock == old @clock
  claim if is_news(old self, neighbor, answer) {
    has_kept(old self, self, now, neighbor, answer)
  } else {
    identical(self, old self)
  }

  // A probe from before a restart was timed by another uptime, which means nothing now.
  if answer.probe.boot != @boot { return }
  @evidence.record(neighbor, Reading {
    probe_number: answer.probe.number,
    asked_at: answer.probe.asked_at,
    answered_at: now.uptime,
    wall: answer.wall,
  })
}

// Whether `after` holds all that `before` held, but for any reading of this peer, and won't count
// the peer's answer to any probe so far.
pub spec fn has_forgotten(before: Node, after: Node, peer: Int) -> Bool {
  after.evidence.readings.size == before.evidence.readings.size
    and after.evidence.last_stale_probe.get(peer) == before.probes
    and every place, held in after.evidence.readings {
      if place == peer { held is none } else { held == before.evidence.readings[place] }
    }
}

// Takes note that another node has been admitted or retired.
pub fn Node.set_neighbor(edit self, peer: Size, is_neighbor: Bool) {
  claim has_forgotten(old self, self, peer)

  @evidence.set_neighbor(peer, is_neighbor, @probes)
}

pub fn Node.votes(self, now: Now) -> Votes { @evidence.votes(now, @clock.settings.max_offset) }

pub spec fn is_outvoted(node: Node, now: Now) -> Bool {
  readings = node.evidence.readings
  against = count_against(readings, now, node.clock.settings.max_offset)
  against > node.evidence.neighbors - against
}

// Whether more of its neighbors disagree with it than agree. One that's unheard does neither.
pub spec fn is_doubted(node: Node, now: Now) -> Bool {
  readings = node.evidence.readings
  max_offset = node.clock.settings.max_offset
  count_against(readings, now, max_offset) > count_for(readings, now, max_offset)
}

// Whether at least half of all its neighbors agree with it, and at least one.
pub spec fn is_backed(node: Node, now: Now) -> Bool {
  agreeing = count_for(node.evidence.readings, now, node.clock.settings.max_offset)
  2 * agreeing >= node.evidence.neighbors and agreeing >= 1
}

// It waits to be backed until its startup wait is over, or with no limit if it was isolated. A node
// with no neighbors has no startup wait.
pub spec fn is_waiting(node: Node, now: Now) -> Bool {
  is_new = now.uptime < node.clock.settings.startup_wait and node.evidence.neighbors > 0
  (is_new or node.was_isolated) and not is_backed(node, now)
}

pub spec fn may_stamp(node: Node, now: Now) -> Bool {
  not is_outvoted(node, now) and not is_doubted(node, now) and not is_waiting(node, now)
}

// A node with no neighbors has nobody to wait for.
fn Node.is_in_startup_wait(self, now: Now) -> Bool {
  now.uptime < @clock.settings.startup_wait and @evidence.neighbors > 0
}

pub fn Node.standing(self, now: Now) -> Standing {
  claim (result == :isolated) == is_outvoted(self, now)
  claim (result == :trusted) == may_stamp(self, now)
  claim if is_backed(self, now) { result == :trusted }

  votes = @votes(now)
  must_wait = (@was_isolated or @is_in_startup_wait(now)) and not votes.at_least_half_agree()
  if votes.most_disagree() {
    :isolated
  } else if votes.more_disagree_than_agree() or must_wait {
    :starting
  } else {
    :trusted
  }
}

// Whether it has taken note of being isolated, or of being free to forget that it was.
pub spec fn is_reviewed(node: Node, now: Now) -> Bool {
  if node.was_isolated { not is_backed(node, now) } else { not is_outvoted(node, now) }
}

// Brings `was_isolated` up to date, and returns the node's standing.
pub fn Node.review(edit self, now: Now) -> Standing {
  claim is_reviewed(self, now)
  claim if is_reviewed(old self, now) { identical(self, old self) }
  claim result == @standing(now)

  standing = @standing(now)
  match standing {
    :isolated => @was_isolated = true
    :trusted => @was_isolated = false
    :starting => {}
  }

  standing
}

// Whether more than half of all its neighbors agree with it.
pub spec fn is_welcome(node: Node, now: Now) -> Bool {
  agreeing = count_for(node.evidence.readings, now, node.clock.settings.max_offset)
  agreeing > node.evidence.neighbors - agreeing
}

// Returns none until most of the members agree with a joiner, or most disagree.
pub fn Node.verdict(self, now: Now) -> Verdict? {
  claim (result is some(:admitted(_, _))) == is_welcome(self, now)
  claim (result is some(:kept_out(_, _))) == is_outvoted(self, now)

  votes = @votes(now)
  if votes.most_agree() { return :admitted(votes.agreeing, votes.neighbors) }
  if votes.most_disagree() { :kept_out(votes.against, votes.neighbors) } else { none }
}

pub fn Node.ceiling_to_save(self, now: Now, received: Stamp?) -> Millis? {
  // A runaway clock mustn't reach the disk, or it would come back after the clock was mended.
  if @standing(now) != :trusted { return none }
  @clock.ceiling_to_save(now.wall, received)
}

pub fn Node.confirm_saved(edit self, ceiling: Millis) { @clock.confirm_saved(ceiling) }

// Its standing doesn't matter here, since even a runaway clock can't raise the ceiling this way.
pub fn Node.ceiling_to_leave(self, now: Now) -> Millis { @clock.ceiling_to_leave(now.wall) }

// Stamps an event, or fails with a Refusal.
pub fn Node.stamp(edit self, now: Now, received: Stamp?) -> Stamp {
  claim if not may_stamp(old self, now) { fails }
  claim if fails { identical(self, old self) }

  match @standing(now) {
    :isolated => fail Refusal.isolated
    :starting => fail Refusal.starting
    :trusted => @clock.stamp(now.wall, received)
  }
}
