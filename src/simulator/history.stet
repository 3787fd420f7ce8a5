// What happened in a simulation. Each `time` is true time, which no node can see.
import ../core/node { Standing, Verdict }
import ../core/refusal { Refusal }
import ../core/stamp { Millis, Stamp }
import ./network { NodeId }
import ./scenario { Fault }

pub type Kind = plain | request | reply(to_number: Int)
pub data Message { number: Int, kind: Kind, from: NodeId, to: NodeId }

// Something that needs a stamp.
pub type Event = local | sending(Message) | receipt(Message, sent: Stamp, sender_wall: Millis)

pub data Entry { time: Millis, node: NodeId, wall: Millis, stamp: Stamp, event: Event }

// Why a step couldn't apply.
pub type Obstacle = already_down | last_member | already_outside | not_outside

// Something that has no stamp.
pub type Incident =
  | refused(Event, Refusal)
  | lost(Message)
  | fault(Fault)
  | became(Standing, against: Int, neighbors: Int)
  | shut_down(ceiling_fall: Millis)
  | retired
  | joining
  | judged(Verdict)
  | ignored(Obstacle)

pub data Note { time: Millis, node: NodeId, incident: Incident }

pub data History {
  entries: List<Entry> = [],  // Once a run has ended, by stamp and then by node.
  notes: List<Note> = [],     // In the order in which they happened.
}
