// What a node knows about its neighbors' clocks.
//
// Each reading is tied to the node's uptime, which doesn't jump when the wall clock does. So when
// the wall clock jumps away from a neighbor's, any reading of that neighbor contradicts it at once,
// with no wait for the next probe.
import ./stamp { Millis }
import ./votes { Votes }

// A node's two clocks, read together.
pub data Now { wall: Millis, uptime: Millis }

// A neighbor's clock showed `wall` at some point between these two uptimes of ours.
pub data Reading { probe_number: Int, asked_at: Millis, answered_at: Millis, wall: Millis }

// How far a neighbor's clock really is from ours, if it was read at the uptime `read_at`.
pub spec fn true_offset(reading: Reading, read_at: Int, now: Now) -> Int {
  (reading.wall + (now.uptime - read_at) - now.wall).abs()
}

// Whether our clock is too far behind even if the neighbor's was read at the end of the round trip,
// or too far ahead even if it was read at the start.
pub spec fn is_against(reading: Reading, now: Now, max_offset: Int) -> Bool {
  wall_at_question = now.wall - (now.uptime - reading.asked_at)
  wall_at_answer = now.wall - (now.uptime - reading.answered_at)
  reading.wall - wall_at_answer > max_offset or wall_at_question - reading.wall > max_offset
}

pub spec fn count_against(readings: [Reading?], now: Now, max_offset: Int) -> Int {
  readings.count(held => held is some(reading) and is_against(reading, now, max_offset))
}

pub spec fn count_for(readings: [Reading?], now: Now, max_offset: Int) -> Int {
  readings.count(held => held is some(reading) and not is_against(reading, now, max_offset))
}

// Whether the clocks are more than `max_offset` apart, however the round trip was split between the
// question and the answer.
pub fn Reading.disagrees(self, now: Now, max_offset: Millis) -> Bool {
  // No delay makes a good clock look bad, and none hides an error that's larger than the delay.
  claim every read_at in @asked_at..=@answered_at {
    if true_offset(self, read_at, now) <= max_offset { not result }
  }

  claim every read_at in @asked_at..=@answered_at {
    if true_offset(self, read_at, now) > max_offset + (@answered_at - @asked_at) { result }
  }

  claim result == is_against(self, now, max_offset)

  // Each clock is taken back to an uptime of 0, so that our side is the same for every reading.
  ours = now.wall - now.uptime
  ours + max_offset < @wall - @answered_at or ours - max_offset > @wall - @asked_at
}

// Each list has one place for each node, so nobody can be counted twice.
pub type Evidence {
  pub readonly is_neighbor: List<Bool>,
  pub readonly neighbors: Size,
  pub readonly readings: List<Reading?>,
  // For each peer, the number of the last probe that was made before that peer was last admitted or
  // retired, or 0. Its answers to that probe and to earlier ones don't count.
  pub readonly last_stale_probe: List<Int>,
  heard: Size = 0,  // How many readings there are.
}
  claim @is_neighbor.size == @readings.size and @neighbors == @is_neighbor.count(flag => flag)
  claim @heard == @readings.count(held => held is not none)
  claim @last_stale_probe.size == @readings.size
  claim every method { @readings.size == old @readings.size }

  // Only a neighbor's clock counts.
  claim every peer, held in @readings { held is none or @is_neighbor[peer] }

pub fn Evidence.new(is_neighbor: [Bool]) -> Evidence {
  claim result.is_neighbor == is_neighbor and every held in result.readings { held is none }

  Evidence {
    is_neighbor,
    neighbors: is_neighbor.count(flag => flag),
    readings: List.filled(is_neighbor.size, none),
    last_stale_probe: List.filled(is_neighbor.size, 0),
  }
}

// Keeps a neighbor's answer to the latest probe, even if answers arrive out of order, and ignores
// stale ones. Probes are compared by number, since a clock that has stopped sends them all at the
// same uptime.
pub fn Evidence.record(edit self, peer: Size, reading: Reading) {
  if not @is_neighbor[peer] or reading.probe_number <= @last_stale_probe[peer] { return }
  if @readings[peer] is some(held) and held.probe_number > reading.probe_number { return }
  if @readings[peer] is none { @heard += 1 }
  @readings[peer] = reading
}

// Adds a neighbor or removes one. Either way, there's then no reading of it, and its answers to the
// probes so far will never count.
pub fn Evidence.set_neighbor(edit self, peer: Size, is_neighbor: Bool, probes_so_far: Int) {
  if @is_neighbor[peer] { @neighbors -= 1 }
  if is_neighbor { @neighbors += 1 }
  @is_neighbor[peer] = is_neighbor
  if @readings[peer] is not none { @heard -= 1 }
  @readings[peer] = none
  @last_stale_probe[peer] = probes_so_far
}

pub fn Evidence.votes(self, now: Now, max_offset: Millis) -> Votes {
  claim result.agreeing == count_for(@readings, now, max_offset)
  claim result.against == count_against(@readings, now, max_offset)
  claim result.neighbors == @neighbors and result.agreeing + result.against <= @neighbors

  // Those that agree and those that disagree are all neighbors.
  proof only_neighbors_are_heard(@readings, @is_neighbor)

  // This is why one count is enough: the rest of those that were heard agree.
  proof counts_add_up(@readings, now, max_offset)
  against = @readings.count(held => held is some(reading) and reading.disagrees(now, max_offset))
  Votes { agreeing: @heard - against, against, neighbors: @neighbors }
}

// No more have been heard than there are neighbors.
proof fn only_neighbors_are_heard(readings: [Reading?], is_neighbor: [Bool]) {
  require is_neighbor.size == readings.size
  require every peer, held in readings { held is none or is_neighbor[peer] }

  claim readings.count(held => held is not none) <= is_neighbor.count(flag => flag)

  if readings.size > 0 {
    only_neighbors_are_heard(readings[..readings.size - 1], is_neighbor[..readings.size - 1])
  }
}

// Each neighbor that has been heard either agrees or disagrees.
proof fn counts_add_up(readings: [Reading?], now: Now, max_offset: Int) {
  claim readings.count(held => held is not none)
    == count_for(readings, now, max_offset) + count_against(readings, now, max_offset)

  if readings.size > 0 {
    counts_add_up(readings[..readings.size - 1], now, max_offset)
  }
}
