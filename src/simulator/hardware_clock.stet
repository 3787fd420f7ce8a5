// A simulated oscillator, which drives both a machine's wall clock and its uptime. Drift affects
// the two alike, so only a neighbor can notice it. Every `time` here is the simulation's true time.
import ../core/evidence { Now }
import ../core/stamp { Millis }

const million = 1_000_000

// In parts per million. The slowest clock stands still, and the fastest one's readings fit in an
// Int for as long as a scenario can last.
pub type Drift = Int where -million <= it <= 100 * million
pub type Percent = Decimal(4)  // A drift as people write it. Its unit is one part in a million.

pub type HardwareClock {
  drift: Drift = 0,
  drifting_since: Millis = 0,
  earlier_nanos: i128 = 0,  // What the oscillator had counted when its drift last changed.
  wall_at_zero_ticks: Millis = 0,
  ticks_at_boot: Millis = 0,
}

// Returns a clock that keeps true time.
pub fn HardwareClock.new() -> HardwareClock { HardwareClock {} }

// This is exact, since a millionth of a millisecond is a nanosecond. Only a reading is rounded.
fn HardwareClock.nanos(self, time: Millis) -> i128 {
  @earlier_nanos + i128(time - @drifting_since) * (million + @drift)
}

fn HardwareClock.ticks(self, time: Millis) -> Millis { Int(@nanos(time).floor_div(million)) }

pub fn HardwareClock.now(self, time: Millis) -> Now {
  ticks = @ticks(time)
  Now { wall: @wall_at_zero_ticks + ticks, uptime: ticks - @ticks_at_boot }
}

// Makes the wall clock jump, so that it's `offset` ahead of true time.
pub fn HardwareClock.set_offset(edit self, time: Millis, offset: Millis) {
  // Readings are tied to the uptime, so a jump shows only if the uptime doesn't jump too.
  claim if (old self).now(time) returns was and @now(time) returns after {
    after.wall == time + offset and after.uptime == was.uptime
  }

  @wall_at_zero_ticks = time + offset - @ticks(time)
}

pub fn HardwareClock.set_drift(edit self, time: Millis, drift: Drift) {
  claim if (old self).now(time) returns was and @now(time) returns after { after == was }

  // Each later reading moves by what the change of rate accounts for, to within less than a tick.
  claim every later: Millis {
    if later >= time and (old self).now(later) returns was and @now(later) returns after {
      ((after.wall - was.wall) * million - (later - time) * (drift - old @drift)).abs() < million
    }
  }

  @earlier_nanos = @nanos(time)
  @drifting_since = time
  @drift = drift
}

pub fn HardwareClock.reboot(edit self, time: Millis) {
  claim if (old self).now(time) returns was and @now(time) returns after {
    after.uptime == 0 and after.wall == was.wall
  }

  @ticks_at_boot = @ticks(time)
}

test "a jump moves the wall clock, a reboot the uptime, and drift both" {
  var clock = HardwareClock()
  clock.set_offset(1000, -5000)
  expect clock.now(2000) == Now { wall: -3000, uptime: 2000 }
  clock.reboot(2000)
  expect clock.now(3000) == Now { wall: -2000, uptime: 1000 }
  clock.set_drift(3000, 500_000)
  expect clock.now(4000) == Now { wall: -500, uptime: 2500 }
  clock.set_drift(4000, -million)
  expect clock.now(9000) == Now { wall: -500, uptime: 2500 }
  clock.set_offset(9000, 0)
  expect clock.now(9000) == Now { wall: 9000, uptime: 2500 }
}

test "a clock shows the sum of what each millisecond has added" (stretches: List<(Drift, u8)>) {
  var clock = HardwareClock(), time = 0, millionths = 0
  for (drift, length) in stretches {
    clock.set_drift(time, drift)
    for _ in 0..length {
      time += 1
      millionths += million + drift
    }

    expect clock.now(time) == Now { wall: millionths / million, uptime: millionths / million }
  }
}
