fn new_clock() -> HybridClock { HybridClock.resume(Settings {}, no_ceiling) }
fn at(time: Millis, counter: u16) -> Stamp { Stamp { time, counter: Int(counter) } }

// Stamps as an owner with a working disk does.
fn HybridClock.save_and_stamp(edit self, wall: Millis, received: Stamp? = none) -> Stamp {
  if @ceiling_to_save(wall, received) is some(ceiling) { @confirm_saved(ceiling) }
  @stamp(wall, received)
}

test "stamps follow the wall clock, and count while it stands still or goes back" {
  var clock = new_clock()
  expect clock.save_and_stamp(1000) == at(1000, 0)
  expect clock.save_and_stamp(1000) == at(1000, 1)
  expect clock.save_and_stamp(-5000) == at(1000, 2)
  expect clock.save_and_stamp(1001) == at(1001, 0)
}

test "a receipt comes after the message and after the receiver's last event" {
  var clock = new_clock()
  expect clock.save_and_stamp(1000, at(1200, 4)) == at(1200, 5)
  expect clock.save_and_stamp(1001, at(1200, 2)) == at(1200, 6)
  expect clock.save_and_stamp(1002, at(1200, 6)) == at(1200, 7)
  expect clock.save_and_stamp(1003, at(1200, 65_535)) == at(1201, 0)
  expect clock.save_and_stamp(1300, at(5, 9)) == at(1300, 0)
}

test "a stamp is accepted up to the greatest offset, and past it changes nothing" {
  var clock = new_clock()
  expect clock.save_and_stamp(1000, at(1501, 0)) fails :too_far_ahead(501)
  expect clock == new_clock()
  expect clock.save_and_stamp(1000, at(1500, 0)) == at(1500, 1)
  expect clock.save_and_stamp(1000, at(1501, 0)) fails :too_far_ahead(501)
}

test "no stamp passes the ceiling until a higher one is saved" {
  var clock = new_clock()
  expect clock.stamp(1000, none) fails :ceiling_not_saved
  expect clock.ceiling_to_save(1000, none) == 1100
  clock.confirm_saved(1100)
  expect clock.ceiling_to_save(1100, none) is none
  expect clock.stamp(1100, none) == at(1100, 0)
  expect clock.stamp(1101, none) fails :ceiling_not_saved
}

test "a crash loop moves stamps by a millisecond each time, and not by the ceiling's lead" {
  var clock = new_clock()
  expect clock.save_and_stamp(1000) == at(1000, 0)
  for restart in 1..=20 {
    clock = HybridClock.resume(Settings {}, clock.ceiling)
    expect clock.save_and_stamp(1000) == at(1100 + restart, 0)
  }
}

// The update rule as Kulkarni and others published it, in "Logical Physical Clocks" (2014).
test "agrees with the published algorithm" (events: List<(u8, (u8, u8)?)>) {
  var clock = new_clock(), time = -1, counter = 0
  for (reading, message) in events {
    wall = Int(reading) % 8
    (sent_time, sent_counter) = message.map(((t, c)) => (Int(t) % 8, Int(c))) else (-2, 0)
    previous = time
    time = max(previous, max(sent_time, wall))
    counter = if time == previous and time == sent_time {
      max(counter, sent_counter) + 1
    } else if time == previous {
      counter + 1
    } else if time == sent_time {
      sent_counter + 1
    } else {
      0
    }

    received = message.map(_ => at(sent_time, u16(sent_counter)))
    expect clock.save_and_stamp(wall, received) == Stamp { time, counter }
  }
}
