# Notes

## Open questions
None.

## Rules that must always hold
1. An accepted message's receipt is stamped later than its sending.
2. A node's stamps strictly increase, across shut-downs, restarts and backward clock jumps, and
   however often it retires and rejoins.
3. A stamp too far in the future is refused, and moves neither the receiver's clock nor its ceiling.
4. No node stamps while more of its neighbors disagree with its clock than agree, by their latest
   answers since it started. A neighbor that hasn't answered does neither.
5. A good clock is never isolated by a slow network, or by a minority of bad clocks, apart from the
   two exceptions that the owner has decided on, below.
6. Stamps stay near wall time: never behind the node's wall clock, and never pushed more than
   `max-offset` (and one millisecond, if a counter is full) ahead of it by a message.
7. The history shows every stamp, in order, and every refusal. No message vanishes without a line.
8. A node that was isolated, and whose disk works, stamps nothing until at least half of all its
   neighbors, and at least one, agree with it, through any crashes, restarts and retirements.
9. Only members stamp, and only members' clocks count for or against a node.
10. A joiner becomes a member only when most members agree with it, through any crashes, restarts
    and disk faults.
11. A shut-down never raises a ceiling, and never changes a broken disk.
12. A node that has been shut down stamps nothing until it's started again.
13. One round trip after an admission, every running member that could reach the new member has
    heard its clock.
14. However late the first step is, the output is what simulating every probe would give.
15. A node's name is read whole, or the scenario is refused.

## Other rules that a user would notice
- An isolated or starting node refuses every event, receipts included. A refused message is dropped,
  and a refused request gets no reply.
- A node that isn't isolated is starting whenever more of its neighbors disagree with it than agree,
  even after its startup wait, and even if it was trusted. A tie doesn't hold it back. This can stop
  a good node that hears only a bad one.
- Once isolated, a node is isolated while most disagree, and otherwise starting, with no time limit,
  until at least half agree, and at least one. So with no neighbors, it's starting. Once it's freed
  or admitted, its past counts for nothing, and its next restart is ordinary.
- Only the disk carries an isolation across a restart, and saving it never moves the ceiling. A
  broken disk keeps what it had, either way, and is brought up to date as soon as it's mended, if
  the node is up.
- If several reasons apply, the first of these is given: not a member, down, isolated, starting, too
  far in the future, ceiling can't be saved.
- A stamp is never taken back. A node that stamped while its clock was ahead keeps counting from
  there once it's mended, and others refuse its messages until real time has nearly caught up.
- A neighbor disagrees only if the round trip can't explain the difference. So over slow links, a
  clock can be wrong by `max-offset` plus the round trip and still be trusted.
- Drift shows only in new answers, so a node that drifts while it's cut off goes on stamping. A jump
  shows at once, but only against the answers that the node holds. It may hold none yet, and an old
  answer from a neighbor that once had the same error agrees with it.
- A counter runs to 65,535, and then carries into the next millisecond.
- All nodes begin up, with true clocks and empty disks, and each member with a reading of every
  neighbor. For the startup wait, that counts as a start.
- Within one millisecond, packets that are due arrive first, then any probes go out, and then the
  steps run in the order of their lines.
- A cut loses what's sent while it lasts, and not what's already on its way. A message that reaches
  a crashed node is listed as refused.
- Messages are numbered as they're attempted, so a refused send uses up a number.
- A crashed node neither sends probes nor answers them.
- Apart from the ceiling, a shut-down is a crash, and all that's said here of crashes holds for it.
- Rounds of probes go by true time, so even a node whose clock has stopped sends them.
- A clock's reading is rounded down to the millisecond, but a change of drift loses no fraction.
- No number in the history or its last line has commas.
- If a setting is given twice, the last one holds for the whole run.
- A node times its startup wait by its own clock. If that has stopped, it waits until it's answered.
- The end of a startup wait is listed when it's next noticed, at the node's next event or probe, or
  when the members change.

Of members:
- A change of members holds everywhere at once, whatever is cut or down. Only `retire` and an
  admission change who is a member, and there's always at least one.
- A non-member has no standing. It's never listed as isolated, starting or trusted, and being kept
  out isn't saved as an isolation. Faults apply to it as usual.
- Only members are probed. An outside node neither probes nor answers.
- A retired node keeps its disk and clock, and the messages that it has sent are received as usual.
  Every node forgets its reading of it, and keeps all others. An answer counts only if its giver has
  been a member ever since the probe was sent.
- `join` starts a node from its disk, even if it was down. A joiner probes at once, after a restart
  and in every round. A restart loses its readings, and leaves it joining.
- A joiner is admitted as soon as it's up and more than half of the members agree with it, by its
  own readings, and never by waiting. It's then trusted, with no further line. Its startup wait
  runs from its last start, and not from its admission.
- When a joiner is admitted, every other member or joiner that's up probes it at once, in the order
  in which the nodes were named. They probe nobody else. Like any probes, these can be delayed or
  lost, aren't listed and don't make a run last longer. The regular rounds keep their times.
- `KEPT OUT` is listed the first time after each `join` that most members disagree, and not again
  after a restart.
- After a `retired` or `admitted` line, each running member is judged again, in the order in which
  the nodes were named. Then each joiner is, against the members as they then are. Retiring a joiner
  changes no member, so nobody is judged then, nor after a step that's ignored.
- A join doesn't make a run last longer, so a run can end before the joiner is answered.

The owner has decided these:
- "Most" is more than half of all a node's neighbors, which are all the other members. A tie isn't
  most, and a neighbor that was never heard doesn't count against it. So when two nodes, or two
  equal halves, disagree, all of them stop: nothing tells them which side is right.
- A clock that had drifted isn't good as soon as it's mended. To the node, being set right looks
  like a jump, so it can be isolated until its neighbors answer again, which a cut or a slow link
  delays. That's an exception to rule 5, made because trusting such a jump would break rule 4.
- Evidence doesn't grow old. A neighbor's answer stands until it answers a later probe, or until the
  node restarts. So a good node is isolated if most of its neighbors had bad clocks when it last
  heard each, even if only one was bad at a time. That's the other exception to rule 5, and lasts
  until it hears again.
- A slow link can hide an error that's no larger than its round trip, and so free a runaway, since a
  vague new answer replaces an exact old one.
- A stamp is too far in the future if it's more than `max-offset` past the receiver's wall clock,
  even if the receiver's own stamps have passed it. So if every clock is set back an hour, messages
  are refused for an hour.
- The ceiling's lead doesn't stop short of `max-offset`. Each restart goes on from 1 ms past the
  ceiling, so when the lead is all of `max-offset`, a healthy node's next stamp can be 1 ms too far
  ahead. Any delay usually hides that. But its message is refused if it arrives in the millisecond
  in which the ceiling was saved, or just after, at a clock that's a little slow.
- A refusal has no stamp, so refusals follow the stamped events in a list of their own, in the order
  in which they happened.
- An isolated member's clock counts toward admitting a joiner, like any member's. So if a runaway is
  the last member, a joiner with a true clock is kept out until the runaway is mended, and one that
  shares the runaway's error is admitted, and then frees it.
- A shut-down may stop short of the wall clock, since stamps must never go back. The ceiling falls
  no lower than the last stamp's time, and the line gives how far it really fell. A node that hasn't
  stamped since it started gives nothing back: its disk doesn't say which stamps under the ceiling
  it has issued.
- Gaps 2 to 9 and 11 to 15 in REVIEWS.md stay as they are. Those that no line above gives are:
  - A node times a round trip by its own clock, so a racing one can be admitted or freed while it's
    further off than the true round trip.
  - A `startup-wait` that's shorter than a round trip ends before any answer can arrive.
  - A good node passes on a fast neighbor's lead, so a slow neighbor may refuse its message.
  - If every member is dead for good, none can be replaced.
