// At an uptime of 100, this neighbor's clock is between 5080 and 5090.
const reading = Reading { probe_number: 2, asked_at: 10, answered_at: 20, wall: 5000 }

fn disagrees_with(wall: Millis) -> Bool { reading.disagrees(Now { wall, uptime: 100 }, 500) }

test disagrees_with {
  4579 => true
  4580 => false
  5590 => false
  5591 => true
}

test "a neighbor counts once, however often it answers" {
  var evidence = Evidence([true, true, true])
  for _ in 0..5 { evidence.record(1, reading) }
  expect evidence.votes(Now { wall: 0, uptime: 100 }, 500)
    == Votes { agreeing: 0, against: 1, neighbors: 3 }
}

test "a late answer doesn't replace a newer one" {
  var evidence = Evidence([true])
  evidence.record(0, reading)
  evidence.record(0, Reading { probe_number: 1, asked_at: each(5, 10), answered_at: 30, wall: 0 })
  expect evidence.readings[0] == reading

  newer = Reading { probe_number: 3, asked_at: 40, answered_at: 50, wall: 0 }
  evidence.record(0, newer)
  expect evidence.readings[0] == newer
}

test "a node that isn't a neighbor is neither counted nor waited for" {
  var evidence = Evidence([true, false])
  evidence.record(1, reading)
  expect evidence.votes(Now { wall: 0, uptime: 100 }, 500)
    == Votes { agreeing: 0, against: 0, neighbors: 1 }
}
