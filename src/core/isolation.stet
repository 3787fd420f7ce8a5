// Who can be isolated, in terms of how far apart the clocks really are. In each lemma, `read_at`
// has the node's uptime at the moment when each neighbor read its clock, which the node can't know.
part of node

// A node is never isolated while the clocks that are too far from its own are a minority of the
// cluster, however long the answers took and whichever were lost.
pub proof fn a_minority_cannot_isolate(node: Node, now: Now, read_at: [Int], is_bad: [Bool]) {
  spec readings = node.evidence.readings
  spec max_offset = node.clock.settings.max_offset

  require read_at.size == readings.size and is_bad.size == readings.size
  require 2 * is_bad.count(flag => flag) < node.evidence.neighbors + 1
  require every neighbor, held in readings {
    if held is some(reading) and not is_bad[neighbor] {
      reading.asked_at <= read_at[neighbor] <= reading.answered_at
        and true_offset(reading, read_at[neighbor], now) <= max_offset
    }
  }

  claim not is_outvoted(node, now)

  compare_counts(readings, now, max_offset, is_bad)
}

// A node is isolated once it has heard from most of its neighbors, and each of those is further
// from it than `max_offset` and the round trip together. What the others say makes no difference.
pub proof fn a_runaway_is_isolated(node: Node, now: Now, read_at: [Int], is_far: [Bool]) {
  spec readings = node.evidence.readings
  spec max_offset = node.clock.settings.max_offset

  require read_at.size == readings.size and is_far.size == readings.size
  require 2 * is_far.count(flag => flag) > node.evidence.neighbors
  require every neighbor, held in readings {
    if is_far[neighbor] {
      held is some(reading)
        and reading.asked_at <= read_at[neighbor] <= reading.answered_at
        and true_offset(reading, read_at[neighbor], now)
          > max_offset + (reading.answered_at - reading.asked_at)
    }
  }

  claim is_outvoted(node, now)

  compare_counts(readings, now, max_offset, is_far)
}

proof fn compare_counts(readings: [Reading?], now: Now, max_offset: Int, flags: [Bool]) {
  require flags.size == readings.size

  claim if every i, held in readings {
    flags[i] or not (held is some(reading) and is_against(reading, now, max_offset))
  } {
    count_against(readings, now, max_offset) <= flags.count(flag => flag)
  }

  claim if every i, held in readings {
    not flags[i] or (held is some(reading) and is_against(reading, now, max_offset))
  } {
    count_against(readings, now, max_offset) >= flags.count(flag => flag)
  }

  if flags.size > 0 {
    compare_counts(readings[..flags.size - 1], now, max_offset, flags[..flags.size - 1])
  }
}
