# Notes

## Open questions
None.

## Rules that must always hold

### Stamps
1. An accepted message's receipt is stamped later than its sending.
2. A node's stamps strictly increase, across shut-downs, restarts and backward clock jumps, and
   however often it retires and rejoins.
3. A stamp that's more than `max-offset` past the receiver's wall clock is refused, and moves
   neither the receiver's clock nor its ceiling.
4. Stamps stay near wall time: never behind the node's wall clock, and never pushed more than
   `max-offset` (and one millisecond, if a counter is full) ahead of it by a message.
5. A shut-down never raises a ceiling or changes a broken disk, and its node stamps nothing until
   it's started again.

### Who may stamp
6. Only members stamp, and only members' clocks count for or against a node.
7. A node stamps only if its neighbors' latest answers, since it started, allow it:
   - No node stamps while more of them disagree with its clock than agree, even if it was trusted
     and its startup wait is over. A tie doesn't hold it back.
   - A node that was isolated, and whose disk works, stamps nothing until at least half of all its
     neighbors, and at least one, agree, through any crashes, restarts and retirements.
   - A joiner becomes a member only when more than half of the members agree with it, through any
     crashes, restarts and disk faults.
8. A good clock is never isolated by a slow network, or by a minority of bad clocks. The only
   exceptions are two of README.md's limits: answers that are old, and a drifted clock that has just
   been set right, since trusting that jump would break rule 7.
9. One round trip after an admission, every running member that could reach the new member has heard
   its clock.

### Input and output
10. A node's name is read whole, or the scenario is refused.
11. The history shows every stamp, in order, and every refusal. No message vanishes without a line.
12. However late the first step is, the output is what simulating every probe would give.

## Other rules that a user would notice

### Stamps and refusals
- A counter runs to 65,535, and then carries into the next millisecond.
- An isolated or starting node refuses every event, receipts included. A refused message is dropped.
- A message that reaches a node that's down is listed as refused.
- If several reasons apply, the first of these is given: not a member, down, isolated, starting, too
  far in the future, ceiling can't be saved.

### Standings
- A node that was isolated, and isn't yet freed, is listed as isolated while most disagree with it,
  and otherwise as starting. So with no neighbors, it's starting.
- Once a node is freed or admitted, its past counts for nothing, and its next restart is ordinary.
- A node with no neighbors has no startup wait. One whose clock has stopped waits until it's
  answered.
- The end of a startup wait is listed when it's next noticed, at the node's next event or probe, or
  when the members change.
- A non-member has no standing. It's never listed as isolated, starting or trusted, and being kept
  out isn't saved as an isolation. Faults apply to it as usual.

### Retiring and joining
- The messages that a retired node has already sent are received as usual.
- A joiner probes at once, after a restart and in every round. A restart leaves it joining.
- `KEPT OUT` is listed the first time after each `join` that most members disagree, and not again
  after a restart.
- A joiner is admitted as soon as its own readings allow it, and is then trusted with no further
  line. Its startup wait runs from its last start, and not from its admission.
- At an admission, the others probe the new member in the order in which they were named, and probe
  nobody else. The regular rounds keep their times.
- After a `retired` or `admitted` line, each running member is judged again, in the order in which
  the nodes were named. Then each joiner is, against the members as they then are. Retiring a joiner
  changes no member, so nobody is judged then, nor after a step that's ignored.

### Time and the network
- All nodes begin up, with true clocks and empty disks, and each member with a reading of every
  neighbor. For the startup wait, that counts as a start.
- Within one millisecond, packets that are due arrive first, then any probes go out, and then the
  steps run in the order of their lines.
- A clock's reading is rounded down to the millisecond, but a change of drift loses no fraction.
- A cut loses what's sent while it lasts, and not what's already on its way.
- Rounds of probes go by true time, so even a node whose clock has stopped sends them.
- Any probe or answer can be delayed or lost. None is listed or makes a run last longer, so a run
  can end before a joiner is answered.

### Input and output
- If a setting is given twice, the last one holds for the whole run.
- Messages are numbered as they're attempted, so a refused send uses up a number.
- A shut-down's line gives how far the ceiling really fell.
- No number in the history or its last line has commas.
