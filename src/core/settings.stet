import ./stamp { Millis }

pub type Span = Millis where it >= 0

// What every node of a cluster has to agree on.
pub data Settings {
  // How far two clocks may differ, and how far ahead of the wall clock a message's stamp may be.
  max_offset: Span = 500,
  // How far past the wall clock a new ceiling is put, unless `max_offset` is less. A longer lead
  // means fewer disk writes, but stamps that are further ahead just after a restart.
  ceiling_lead: Span = 100,
  // How long a node that has just started waits, by its own clock, for half of its neighbors to
  // agree with it. After that, silent ones don't hold it back, unless it was isolated.
  startup_wait: Span = 2000,
}
