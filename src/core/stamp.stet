// A stamp is a wall clock reading, plus a counter that orders the events which share that reading.

// A time or a length of time, in milliseconds. A clock that's set far enough back reads below 0.
pub type Millis = Int

pub const max_counter = 65_535

pub type Counter = Int where 0 <= it <= max_counter
pub data Stamp { time: Millis, counter: Counter = 0 }

pub Stamp is Ordered

// Returns the very next stamp. A full counter carries into the time, so counters never run out.
pub fn Stamp.successor(self) -> Stamp {
  claim result > self
  claim every other: Stamp { other <= self or other >= result }

  if @counter < max_counter {
    Stamp { time: @time, counter: @counter + 1 }
  } else {
    Stamp { time: @time + 1 }
  }
}

// Pins down the order that every other claim is written in.
pub proof fn time_then_counter(a: Stamp, b: Stamp) {
  claim (a < b) == (a.time < b.time or (a.time == b.time and a.counter < b.counter))
}

expect Stamp { time: 7 }.successor() == Stamp { time: 7, counter: 1 }
expect Stamp { time: 7, counter: 65_535 }.successor() == Stamp { time: 8 }
expect Stamp { time: -1, counter: 9 } < Stamp { time: 0 }
