// A simulated disk, which holds all that outlives a crash. A write happens whole or not at all, and
// a broken disk can still be read.
import ../core/hybrid_clock { no_ceiling }
import ../core/stamp { Millis }

pub type Disk {
  pub readonly ceiling: Millis = no_ceiling,
  pub readonly was_isolated: Bool = false,
  pub readonly is_broken: Bool = false,
}
  // A broken disk keeps what it had.
  claim every method {
    if old @is_broken {
      @ceiling == old @ceiling and @was_isolated == old @was_isolated
    }
  }

// Returns an empty disk that works.
pub fn Disk.new() -> Disk { Disk {} }

pub fn Disk.set_broken(edit self, is_broken: Bool) { @is_broken = is_broken }

// Returns whether it was saved.
pub fn Disk.save_ceiling(edit self, ceiling: Millis) -> Bool {
  if @is_broken { return false }
  @ceiling = ceiling
  true
}

pub fn Disk.save_isolation(edit self, was_isolated: Bool) {
  if not @is_broken { @was_isolated = was_isolated }
}
