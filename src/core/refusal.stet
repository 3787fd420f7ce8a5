import ./stamp { Millis }

// Why an event got no stamp.
pub type Refusal =
  | too_far_ahead(by: Millis)  // The message's stamp is this far past the wall clock.
  | ceiling_not_saved
  | isolated
  | starting  // Too few neighbors agree with the node, whether or not it has just started.
  | down      // The node has crashed, or been shut down.
  | not_a_member
