// What a simulation is asked to do: its nodes and settings, and its traffic and faults.
import ../core/settings { Settings, Span }
import ../core/stamp { Millis }
import ./hardware_clock { Drift }
import ./network { NodeId }

// Something that's done to a node or its links, or undone. A fault always applies, and the history
// lists it just as it was given. That's why a crash is one and a shut-down isn't: like `retire` and
// `join`, a shut-down can be ignored, and its line says what came of it.
pub type Fault =
  | set_clock(offset: Millis)  // The wall clock jumps to this far from true time.
  | set_drift(Drift)
  | crash
  | restart
  | break_disk
  | mend_disk
  | cut(peer: NodeId?)  // With no peer, it's all of the node's links.
  | heal(peer: NodeId?)
  | set_delay(to: NodeId, delay: Span)

pub type Action =
  | local(NodeId)
  | send(from: NodeId, to: NodeId)
  | request(from: NodeId, to: NodeId)  // A message that's replied to, if it's accepted.
  | fault(NodeId, Fault)
  | shut_down(NodeId)
  | retire(NodeId)
  | join(NodeId)
  | wait

pub data Step { time: Span, action: Action }

pub type Interval = Millis where it > 0

pub data Scenario {
  names: List<Text> = [],       // A NodeId is a position in this list.
  spares: Set<NodeId> = Set(),  // These begin outside, and the rest as members.
  settings: Settings = Settings {},
  delay: Span = 5,  // Each link's, until a step changes it.
  probe_every: Interval = 1000,
  steps: List<Step> = [],  // In order of time.
}
