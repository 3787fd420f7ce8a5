import ./hybrid_clock { no_ceiling }

const soon = Now { wall: 10_000, uptime: 10 }

// A node that has just heard these offsets from its neighbors. A silent neighbor's is none.
fn hearing(offsets: [Int?]) -> Node {
  is_neighbor = List.filled(offsets.size, true)
  var node = Node.start(Settings {}, is_neighbor, 1, no_ceiling, was_isolated: false)
  for neighbor, heard in offsets {
    offset = heard else continue
    probe = node.probe(soon)
    node.hear(soon, neighbor, answer(probe, Now { wall: 10_000 + offset, uptime: 0 }))
  }

  node
}

fn standing_after(offsets: [Int?]) -> Standing { hearing(offsets).standing(soon) }

test standing_after {
  []                 => :trusted
  [500]              => :trusted
  [501]              => :isolated
  [0, 900]           => :trusted
  [-900, 900]        => :isolated
  [0, 0, 900, 900]   => :trusted
  [0, 900, 900, 900] => :isolated
  [none, none]       => :starting
  [900, none]        => :starting
  [0, none]          => :trusted
  [0, none, none]    => :starting
  [900, 900, none]   => :isolated
}

test "silent neighbors hold back a node that was never isolated only during its startup wait" {
  var node = hearing([0, 900, none])
  expect node.stamp(soon, none) fails :starting
  expect node.standing(Now { wall: 11_989, uptime: 1999 }) == :starting
  expect node.standing(Now { wall: 11_990, uptime: 2000 }) == :trusted
}

const after_the_wait = Now { wall: 11_990, uptime: 2000 }

fn standing_later(offsets: [Int?]) -> Standing { hearing(offsets).standing(after_the_wait) }

test standing_later {
  [none, none]                 => :trusted
  [900, none]                  => :starting
  [900, none, none]            => :starting
  [0, 900, none, none]         => :trusted
  [0, 900, 900, none]          => :starting
  [0, 0, 900, 900, none, none] => :trusted
  [900, 900, none]             => :isolated
}

test "a jump isolates a node at once and for as long as it lasts, and leaves no trace" {
  var node = hearing([0, 0])
  jumped = Now { wall: 10_000 + each(-60_000, 60_000), uptime: 10 }
  expect node.ceiling_to_save(jumped, none) is none
  expect node.stamp(jumped, none) fails :isolated
  expect node.standing(Now { wall: jumped.wall + 9_000_000, uptime: 9_000_010 }) == :isolated

  expect node.ceiling_to_save(soon, none) == 10_100
  node.confirm_saved(10_100)
  expect node.stamp(soon, none) == Stamp { time: 10_000 }
}

test "an answer to a probe from before a restart is ignored" {
  var earlier = hearing([none])
  stale = answer(earlier.probe(soon), soon)
  var node = Node.start(Settings {}, [true], 2, no_ceiling, was_isolated: false)
  node.hear(soon, 0, stale)
  expect node.votes(soon) == Votes { agreeing: 0, against: 0, neighbors: 1 }
}
