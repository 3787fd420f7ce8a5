// A hybrid logical clock, with a ceiling that lets it carry on after a crash.
//
// It does no input or output. To stamp an event, its owner asks `ceiling_to_save`, writes any
// answer to disk, calls `confirm_saved` if that worked, and then calls `stamp`. In each call,
// `received` is the stamp of the message that's arriving, or none for a local event or a send.
import ./refusal { Refusal }
import ./settings { Settings }
import ./stamp { Millis, Stamp, max_counter }

// The ceiling of a node that has never saved one.
pub const no_ceiling: Millis = Int.min_value()

pub type HybridClock {
  pub readonly settings: Settings,
  pub readonly last: Stamp,      // No stamp that was issued is later than this.
  pub readonly ceiling: Millis,  // What's on disk.
}
  claim @last.time <= @ceiling

// Starts from the ceiling that's on disk, as if every stamp under it had been issued.
pub fn HybridClock.resume(settings: Settings, ceiling: Millis) -> HybridClock {
  claim every stamp: Stamp {
    if stamp.time <= ceiling { stamp <= result.last }
  }

  HybridClock { settings, last: Stamp { time: ceiling, counter: max_counter }, ceiling }
}

// Returns the stamp that an event would get.
fn HybridClock.next(self, wall: Millis, received: Stamp?) -> Stamp {
  var latest = @last
  if received is some(sent) {
    if sent.time > wall + @settings.max_offset { fail Refusal.too_far_ahead(sent.time - wall) }
    if sent > latest { latest = sent }
  }

  if wall > latest.time { Stamp { time: wall } } else { latest.successor() }
}

// Returns the ceiling that has to be saved before this event can be stamped, if any.
pub fn HybridClock.ceiling_to_save(self, wall: Millis, received: Stamp?) -> Millis? {
  claim if result is some(ceiling) { ceiling > @ceiling }

  stamp = @next(wall, received) catch _ { return none }  // A refused stamp mustn't reach the disk.
  if stamp.time <= @ceiling { return none }

  // The lead is added to the wall clock and not to the stamp. Otherwise each restart in a crash
  // loop would push the stamps one more lead into the future. A restart goes on from the ceiling,
  // so a lead that's longer than `max_offset` would get its messages refused.
  max(stamp.time, wall + min(@settings.ceiling_lead, @settings.max_offset))
}

pub fn HybridClock.confirm_saved(edit self, ceiling: Millis) {
  require ceiling >= @ceiling

  @ceiling = ceiling
}

// Returns the ceiling to leave on disk at a planned stop. Once that's saved, this clock mustn't be
// used again.
pub fn HybridClock.ceiling_to_leave(self, wall: Millis) -> Millis {
  claim @last.time <= result <= @ceiling

  // Stamps can be ahead of the wall clock, and a restart would repeat any that weren't covered.
  min(@ceiling, max(wall, @last.time))
}

// Stamps an event, or fails with a Refusal.
pub fn HybridClock.stamp(edit self, wall: Millis, received: Stamp?) -> Stamp {
  claim if succeeds { result > old @last and @last == result }
  claim if succeeds and received is some(sent) { result > sent }
  claim if received is some(sent) and sent.time > wall + @settings.max_offset { fails }
  claim if fails { identical(self, old self) }

  // It's the earliest stamp that will do, so nothing gets further from the wall clock than it must.
  claim if succeeds { result.time >= wall }
  claim if succeeds {
    every other: Stamp {
      if other.time >= wall and other > old @last and (received is not some(sent) or other > sent) {
        result <= other
      }
    }
  }

  stamp = @next(wall, received)
  if stamp.time > @ceiling { fail Refusal.ceiling_not_saved }
  @last = stamp
  stamp
}
