// A simulated server: a disk that outlives crashes, and a node that doesn't. Every stamp in a
// simulation comes from `Machine.stamp`, so the rules that span restarts are claimed here. The
// claims hold for any `now`, and so for any behavior of the clocks.
import ../core/evidence { Now }
import ../core/hybrid_clock { no_ceiling }
import ../core/node {
  Answer, Node, Probe, Standing, Verdict, has_forgotten, has_heard_nobody, has_kept, is_backed,
  is_news, is_outvoted, is_reviewed, is_welcome, may_stamp,
}
import ../core/refusal { Refusal }
import ../core/settings { Settings }
import ../core/stamp { Millis, Stamp, max_counter }
import ./disk { Disk }

pub type Role = member | joining | outside

pub type Machine {
  pub readonly settings: Settings,
  pub readonly role: Role,
  pub readonly is_neighbor: List<Bool>,  // One for each node. Its own place is false.
  boots: Size = 0,
  disk: Disk = Disk(),
  pub readonly node: Node? = none,  // It's none while the machine is down.
  // Every stamp so far, from every boot.
  pub readonly issued: ProofOnly<List<Stamp>> = proof_only([]),
  highest_wall: ProofOnly<Millis> = proof_only(no_ceiling),  // The most it has read while stamping.
}
  // First, the rules that a user relies on. Those about a single event are on `stamp`, below.
  // A machine's stamps strictly increase, and a crash doesn't excuse it from the earlier ones.
  claim every i in 1..@issued.size { @issued[i - 1] < @issued[i] }

  // No run of messages and restarts can walk its ceiling or its stamps away from the wall clock.
  claim is_near_wall(self, @disk.ceiling, 0)
  claim if @node is some(running) {
    is_near_wall(self, running.clock.last.time, running.clock.last.counter)
  }

  // Only a stamp or a shut-down moves the ceiling.
  claim every method except [stamp, shut_down] { @disk.ceiling == old @disk.ceiling }

  // Only a review or an admission begins or ends an isolation, unless the machine goes down or
  // restarts while its disk is broken.
  claim every method except [review_member, consider_joiner] {
    if not @disk.is_broken or is_same_boot(old self, self) {
      remembers_isolation(self) == remembers_isolation(old self)
    }
  }

  // A working disk is up to date with its node's isolation, and any other keeps what it had.
  claim if @node is some(running) and not @disk.is_broken {
    @disk.was_isolated == running.was_isolated
  }
  claim every method {
    if @disk.is_broken or @node is none { @disk.was_isolated == old @disk.was_isolated }
  }

  // No crash, restart or disk fault changes whether it's a member, or who its neighbors are.
  claim every method except [retire, join, consider_joiner] { @role == old @role }
  claim every method except [set_neighbor] { @is_neighbor == old @is_neighbor }

  // Only an answer, a restart or a change of neighbors changes the readings.
  claim every method except [hear, boot, set_neighbor] {
    if @node is some(after) { old @node is some(was) and after.evidence == was.evidence }
  }

  // The remaining claims are what those rules rest on.

  // Stamps increase because the disk covers every one, and a running node is past them all.
  claim every stamp in @issued { stamp.time <= @disk.ceiling }
  claim if @node is some(running) {
    every stamp in @issued { stamp <= running.clock.last }
  }

  // A node has its machine's ceiling, settings and neighbors, and a boot number of its own.
  claim if @node is some(running) {
    running.clock.ceiling == @disk.ceiling
      and running.clock.settings == @settings
      and running.evidence.is_neighbor == @is_neighbor
      and running.boot == @boots
      and @boots > 0
  }

  // Only a stamp changes the record of stamping, and only that or a restart moves the node's clock.
  claim every method except [stamp] {
    @issued == old @issued and @highest_wall == old @highest_wall
  }
  claim every method except [stamp, boot] {
    if @node is some(after) { old @node is some(was) and after.clock == was.clock }
  }

  // Nothing else stops or starts a node, or breaks or mends a disk. The settings never change.
  claim every method except [crash, shut_down, boot] { is_same_boot(old self, self) }
  claim every method except [break_disk, mend_disk] { @disk.is_broken == old @disk.is_broken }
  claim every method { @settings == old @settings }

// Whether the machine has neither gone down nor started in between.
spec fn is_same_boot(before: Machine, after: Machine) -> Bool {
  after.boots == before.boots and (after.node is none) == (before.node is none)
}

spec fn remembers_isolation(machine: Machine) -> Bool {
  if machine.node is some(running) { running.was_isolated } else { machine.disk.was_isolated }
}

// Numbers all possible stamps in order.
spec fn rank(time: Int, counter: Int) -> Int { time * (max_counter + 1) + counter }

// Whether a stamp is at most `max_offset` past the highest wall clock reading. Beyond that, each
// boot can add a millisecond, and each stamp a count.
spec fn is_near_wall(machine: Machine, time: Int, counter: Int) -> Bool {
  furthest = machine.highest_wall + machine.settings.max_offset + machine.boots
  rank(time, counter) <= rank(furthest, machine.issued.size)
}

// Returns a machine that's down, with an empty disk.
pub fn Machine.new(settings: Settings, role: Role, take is_neighbor: List<Bool>) -> Machine {
  claim result.settings == settings
    and result.role == role
    and result.is_neighbor == old is_neighbor
  claim result.node is none and result.disk.ceiling == no_ceiling and result.boots == 0
  claim result.issued.size == 0 and not result.disk.was_isolated and not result.disk.is_broken

  Machine { settings, role, is_neighbor }
}

pub fn Machine.crash(edit self) {
  claim identical(self, Machine { ..old self, node: none })

  @node = none
}

// Gives back what it can of the ceiling's lead, and goes down. Returns how far the ceiling fell, or
// none if the machine was already down.
pub fn Machine.shut_down(edit self, now: Now) -> Millis? {
  claim (result is none) == (old @node is none)
  claim if result is none { identical(self, old self) }
  claim if result is some(fall) { fall == old @disk.ceiling - @disk.ceiling }

  // It's a crash in all but the ceiling, which never rises, and stays as it is on a broken disk.
  claim identical(self, Machine { ..old self, node: none, disk: @disk })
  claim @disk.was_isolated == old @disk.was_isolated and @disk.is_broken == old @disk.is_broken
  claim @disk.ceiling <= old @disk.ceiling
  claim if @disk.is_broken or now.wall >= old @disk.ceiling { @disk.ceiling == old @disk.ceiling }

  // Any other ceiling falls to the wall clock, unless the node's stamps may have passed that.
  claim if old @node is some(was) and not @disk.is_broken and now.wall < old @disk.ceiling {
    @disk.ceiling == max(now.wall, was.clock.last.time)
  }

  running = try @node
  before = @disk.ceiling
  _ = @disk.save_ceiling(running.ceiling_to_leave(now))
  @node = none
  before - @disk.ceiling
}

// Starts a node from what's on disk, in place of any that was running.
pub fn Machine.boot(edit self) {
  claim @boots == old @boots + 1
  claim @node is some(running) and has_heard_nobody(running)
  claim @node is some(running) and running.clock.last.time == @disk.ceiling
  claim remembers_isolation(self) == old @disk.was_isolated

  @boots += 1
  @node = Node.start(@settings, @is_neighbor, @boots, @disk.ceiling, @disk.was_isolated)
}

pub fn Machine.break_disk(edit self) {
  claim @disk.is_broken

  @disk.set_broken(true)
}

pub fn Machine.mend_disk(edit self) {
  claim not @disk.is_broken

  @disk.set_broken(false)
  if @node is some(running) { @disk.save_isolation(running.was_isolated) }
}

pub fn Machine.retire(edit self) {
  claim @role == :outside

  @role = :outside
}

pub fn Machine.join(edit self) {
  claim @role == :joining

  @role = :joining
}

// Gives the verdict on a joiner that's up, and makes it a member if it's admitted.
pub fn Machine.consider_joiner(edit self, now: Now) -> Verdict? {
  spec is_admitted = result is some(:admitted(_, _))
  claim is_admitted == (old @role == :joining and old @node is some(was) and is_welcome(was, now))
  claim if is_admitted {
    @role == :member and @node is some(after) and may_stamp(after, now) and not after.was_isolated
  } else {
    identical(self, old self)
  }

  if @role != :joining { return none }
  verdict = try (try @node).verdict(now)
  if verdict is :admitted(_, _) {
    @role = :member
    _ = @review_member(now)  // This ends any old isolation.
  }

  verdict
}

// Takes note that another node has been admitted or retired, even if this machine is down or its
// disk is broken.
pub fn Machine.set_neighbor(edit self, peer: Size, is_neighbor: Bool) {
  claim if old @node is some(was) { @node is some(after) and has_forgotten(was, after, peer) }

  @is_neighbor[peer] = is_neighbor
  if edit @node is some(running) { running.set_neighbor(peer, is_neighbor) }
}

// Has the node review its standing, and saves whether it was isolated. Returns none if it's down
// or isn't a member.
pub fn Machine.review_member(edit self, now: Now) -> Standing? {
  claim (result is none) == (@node is none or @role != :member)
  claim if result is none { identical(self, old self) }
  claim if @role == :member and @node is some(running) {
    is_reviewed(running, now) and result == running.standing(now)
  }

  // An isolation begins when most disagree, and lasts until at least half agree.
  claim if @role == :member and old @node is some(was) {
    remembers_isolation(self)
      == (is_outvoted(was, now) or (was.was_isolated and not is_backed(was, now)))
  }

  if @role != :member { return none }
  edit running = @node else return none
  standing = running.review(now)
  @disk.save_isolation(running.was_isolated)
  standing
}

// Returns none if the machine is down or outside.
pub fn Machine.probe(edit self, now: Now) -> Probe? {
  claim (result is none) == (old @node is none or @role == :outside)
  claim if result is some(probe) { probe.boot == @boots and probe.asked_at == now.uptime }
  claim if result is some(probe) and old @node is some(was) {
    @node is some(after) and was.probes < probe.number <= after.probes
  }

  if @role == :outside { return none }
  edit running = @node else return none
  running.probe(now)
}

pub fn Machine.answers_probes(self) -> Bool { @node is not none and @role != :outside }

pub fn Machine.hear(edit self, now: Now, neighbor: Size, answer: Answer) {
  claim if answer.probe.boot < @boots { identical(self, old self) }
  claim if old @node is some(was) and is_news(was, neighbor, answer) {
    @node is some(after) and has_kept(was, after, now, neighbor, answer)
  } else {
    identical(self, old self)
  }

  if edit @node is some(running) { running.hear(now, neighbor, answer) }
}

spec fn is_too_far_ahead(received: Stamp?, now: Now, settings: Settings) -> Bool {
  received is some(sent) and sent.time - now.wall > settings.max_offset
}

// Stamps an event, or fails with a Refusal. For a receipt, `received` is the message's stamp.
pub fn Machine.stamp(edit self, now: Now, received: Stamp?) -> Stamp {
  claim if succeeds { @issued == old @issued + [result] }
  claim if succeeds and received is some(sent) { result > sent }

  // What has to be refused is refused, and a refusal changes nothing, in memory or on disk.
  claim if is_too_far_ahead(received, now, @settings) { fails }
  claim if old @node is some(was) and not may_stamp(was, now) { fails }
  claim if succeeds and remembers_isolation(old self) {
    old @node is some(was) and is_backed(was, now)
  }

  claim if old @node is none { fails }
  claim if @role != :member { fails Refusal.not_a_member }
  claim if fails { identical(self, old self) }

  // Nothing else is refused while its disk works.
  claim if old @node is some(was) and may_stamp(was, now) and not @disk.is_broken {
    if @role == :member and not is_too_far_ahead(received, now, @settings) { succeeds }
  }

  // It's the earliest stamp that will do.
  claim if succeeds and old @node is some(was) {
    every other: Stamp {
      if other.time >= now.wall
          and other > was.clock.last
          and (received is not some(sent) or other > sent) {
        result <= other
      }
    }
  }

  // Stamps and ceilings stay near the wall clock. The 1 is for a counter that was full.
  claim if succeeds and old @node is some(was) {
    now.wall <= result.time <= max(now.wall + @settings.max_offset, was.clock.last.time) + 1
  }

  claim if succeeds { @highest_wall == max(old @highest_wall, now.wall) }
  claim if succeeds { @node is some(after) and after.clock.last == result }
  claim @disk.ceiling >= old @disk.ceiling
  claim if @disk.is_broken { @disk.ceiling == old @disk.ceiling }
  claim if succeeds and @disk.ceiling != old @disk.ceiling {
    @disk.ceiling == max(result.time, now.wall + min(@settings.ceiling_lead, @settings.max_offset))
  }

  if @role != :member { fail Refusal.not_a_member }
  edit running = @node else fail Refusal.down
  if running.ceiling_to_save(now, received) is some(ceiling) and @disk.save_ceiling(ceiling) {
    running.confirm_saved(ceiling)
  }

  stamp = running.stamp(now, received)
  @issued = proof_only(@issued + [stamp])
  @highest_wall = proof_only(max(@highest_wall, now.wall))
  stamp
}
