// What a node knows about its neighbors' clocks.
//
// Each reading is tied to the node's uptime, which doesn't jump when the wall clock does. So when
// the wall clock jumps, the readings that the node already has contradict it at once, before it can
// issue a single stamp from the wrong time.
import ./stamp { Millis }

// A node's two clocks, read together.
pub data Now { wall: Millis, uptime: Millis }

// A neighbor's clock showed `wall` at some point between these two uptimes of ours.
pub data Reading { probe_number: Int, asked_at: Millis, answered_at: Millis, wall: Millis }

// How far a neighbor's clock really is from ours, if it was read at the uptime `read_at`.
pub spec fn true_offset(reading: Reading, read_at: Int, now: Now) -> Int {
  (reading.wall + (now.uptime - read_at) - now.wall).abs()
}

// Whether the clocks are more than `max_offset` apart, however the round trip was split between the
// question and the answer.
pub fn Reading.disagrees(self, now: Now, max_offset: Millis) -> Bool {
  // No delay makes a good clock look bad, and none hides an error that's larger than the delay.
  claim every read_at in @asked_at..=@answered_at {
    if true_offset(self, read_at, now) <= max_offset { not result }
  }

  claim every read_at in @asked_at..=@answered_at {
    if true_offset(self, read_at, now) > max_offset + (@answered_at - @asked_at) { result }
  }

  earliest = @wall + (now.uptime - @answered_at)
  latest = @wall + (now.uptime - @asked_at)
  now.wall < earliest - max_offset or now.wall > latest + max_offset
}

// It has one place for each neighbor, so nobody can be counted twice.
pub type Evidence { pub readonly readings: List<Reading?> }
  claim every method { @readings.size == old @readings.size }

pub fn Evidence.new(neighbors: Size) -> Evidence {
  claim result.readings.size == neighbors and every held in result.readings { held is none }

  Evidence { readings: List.filled(neighbors, none) }
}

// Keeps the answer to the latest probe, even if answers arrive out of order. Probes are compared by
// number, since a clock that has stopped sends them all at the same uptime.
pub fn Evidence.record(edit self, neighbor: Size, reading: Reading) {
  if @readings[neighbor] is some(held) and held.probe_number > reading.probe_number { return }
  @readings[neighbor] = reading
}

pub fn Evidence.against(self, now: Now, max_offset: Millis) -> Int {
  @readings.count(held => held is some(reading) and reading.disagrees(now, max_offset))
}

pub fn Evidence.unheard(self) -> Int { @readings.count(held => held is none) }
