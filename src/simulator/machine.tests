fn lone_machine() -> Machine {
  var machine = Machine(Settings {}, :member, [false])
  machine.boot()
  machine
}

fn at(wall: Millis) -> Now { Now { wall, uptime: 0 } }

test "stamps go on from the ceiling after a crash, though the clock went back meanwhile" {
  var machine = lone_machine()
  expect machine.stamp(at(1000), none) == Stamp { time: 1000 }
  machine.crash()
  expect machine.stamp(at(1000), none) fails :down
  machine.boot()
  expect machine.stamp(at(-60_000), none) == Stamp { time: 1101 }
  expect machine.stamp(at(2000), none) == Stamp { time: 2000 }
}

test "with a broken disk, stamps go as far as the ceiling and no further" {
  var machine = lone_machine()
  expect machine.stamp(at(1000), none) == Stamp { time: 1000 }
  machine.break_disk()
  expect machine.stamp(at(1100), none) == Stamp { time: 1100 }
  expect machine.stamp(at(1101), none) fails :ceiling_not_saved
  machine.mend_disk()
  expect machine.stamp(at(1101), none) == Stamp { time: 1101 }
}

test "a refused stamp doesn't come back after a restart" {
  var machine = lone_machine()
  expect machine.stamp(at(1000), Stamp { time: 90_000 }) fails :too_far_ahead(89_000)
  machine.boot()
  expect machine.stamp(at(1000), none) == Stamp { time: 1000 }
}

// How far a ceiling of 1100 falls at this reading, if the last stamp was at 1000.
fn fall_at(wall: Millis) -> Millis? {
  var machine = lone_machine()
  _ = machine.stamp(at(1000), none)
  machine.shut_down(at(wall))
}

test fall_at {
  60_000  => 0
  1100    => 0
  1099    => 1
  1000    => 100
  999     => 100
  -60_000 => 100
}

test "a shut-down leaves a stamp that's ahead of the wall clock under the ceiling" {
  var machine = lone_machine()
  expect machine.stamp(at(1000), Stamp { time: 1060 }) == Stamp { time: 1060, counter: 1 }
  expect machine.shut_down(at(1010)) == 40
  expect machine.shut_down(at(1010)) is none
  expect machine.stamp(at(1010), none) fails :down
  machine.boot()
  expect machine.stamp(at(1020), none) == Stamp { time: 1061 }
}

test "a shut-down leaves an earlier boot's stamps under the ceiling" {
  var machine = lone_machine()
  expect machine.stamp(at(1000), none) == Stamp { time: 1000 }
  expect machine.stamp(at(1000), Stamp { time: 1100 }) == Stamp { time: 1100, counter: 1 }
  machine.boot()
  expect machine.shut_down(at(1010)) == 0
  machine.boot()
  expect machine.stamp(at(1020), none) == Stamp { time: 1101 }
}
