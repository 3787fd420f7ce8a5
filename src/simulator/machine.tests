fn lone_machine() -> Machine {
  var machine = Machine(Settings {}, :member, [false])
  machine.boot()
  machine
}

fn at(wall: Millis) -> Now { Now { wall, uptime: 0 } }

test "stamps go on from the ceiling after a crash, though the clock went back meanwhile" {
  var machine = lone_machine()
  expect machine.stamp(at(1000), none) == Stamp { time: 1000 }
  machine.crash()
  expect machine.stamp(at(1000), none) fails :down
  machine.boot()
  expect machine.stamp(at(-60_000), none) == Stamp { time: 1101 }
  expect machine.stamp(at(2000), none) == Stamp { time: 2000 }
}

test "with a broken disk, stamps go as far as the ceiling and no further" {
  var machine = lone_machine()
  expect machine.stamp(at(1000), none) == Stamp { time: 1000 }
  machine.break_disk()
  expect machine.stamp(at(1100), none) == Stamp { time: 1100 }
  expect machine.stamp(at(1101), none) fails :ceiling_not_saved
  machine.mend_disk()
  expect machine.stamp(at(1101), none) == Stamp { time: 1101 }
}

test "a refused stamp doesn't come back after a restart" {
  var machine = lone_machine()
  expect machine.stamp(at(1000), Stamp { time: 90_000 }) fails :too_far_ahead(89_000)
  machine.boot()
  expect machine.stamp(at(1000), none) == Stamp { time: 1000 }
}
