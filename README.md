# causal: timestamps that respect causes

Servers' clocks never quite agree, so their merged logs can show a reply before its request was
sent. Hybrid logical clocks mend that. They give each event a stamp that stays near the wall clock,
and that's always later than the stamps of its causes. This project has the rules that each server
follows, and a command that tries them on a simulated network. You give the command a scenario of
messages and faults, and it prints what happened in stamp order, with every refusal.

## Running it
Build the command with `stet build`, which writes tmp/main. It reads a scenario from the file that
you name, or from standard input. In this one, db's clock is 200 ms slow when web sends it a
request, and later db crashes:

    $ printf 'nodes web db\n0s clock db -200ms\n1s request web db\n2s crash db\n2s send web db\n' | tmp/main
    History, in stamp order
    STAMP    NODE   WALL   TRUE  EVENT
    1.000#0  web   1.000  1.000  send m1 (request) to db
    1.000#1  db    0.805  1.005  receive m1 (request) from web, stamped 1.000#0
    1.000#2  db    0.805  1.005  send m2 (reply to m1) to web
    1.010#0  web   1.010  1.010  receive m2 (reply to m1) from db, stamped 1.000#2
    2.000#0  web   2.000  2.000  send m3 to db

    Refusals and faults, in the order they happened
     TRUE  NODE  INCIDENT
    0.000  db    clock set to true time -0.200s
    2.000  db    crashed
    2.005  db    REFUSED receive m3 from web, stamped 2.000#0: the node is down

    5 stamped, 1 refused, 0 lost. Wall clocks alone would show 1 message received before being sent.

WALL is what the node's clock showed, and TRUE is the simulation's time, which no node can see. By
WALL, db replied at 0.805 to a request that wasn't sent until 1.000. By STAMP, the request comes
first. Refusals and faults have no stamps, so they follow in a list of their own.

`tmp/main examples/runaway.txt` shows a clock that runs away, and examples/faults.txt shows more
faults. The exit code is 0 for any run, refusals or not, 1 for a mistake in the scenario, 2 for a
bad command line or unreadable input, 3 if output was lost, and 141 if a pipe's reader went away.

## How it works
A **stamp** such as `1.000#2` is a wall clock reading in seconds, and a counter. It's later than the
node's last stamp, and than the stamp of the message that it's receiving. Before it stamps, a node
makes sure that a **ceiling** on its disk covers the stamp. After a crash it goes on from that
ceiling, whatever its wall clock says.

A node is a **member**, **joining** or **outside**. Only members stamp, and a node's **neighbors**
are the other members. Each node regularly sends its neighbors a **probe**, which they answer with
their wall clocks. A neighbor disagrees with the node if their clocks are more than `max-offset`
apart, by more than the probe's round trip can explain. Otherwise it agrees, and until it has
answered it does neither.

A member is **isolated** when most of its neighbors disagree with it, which means more than half of
them all. It then issues no stamps until at least half of them, and at least one, agree. Its disk
remembers that, so a restart doesn't free it. A member is **starting**, and issues no stamps either,
while it waits for its neighbors after a start or an isolation, or while more of them disagree with
it than agree. Any other member is **trusted**.

## Writing a scenario
`nodes a b c` names members, and at least one is needed. `spares d e` names nodes that begin
outside. Name a node before any step that uses it. A step is a time, such as `0s`, `250ms` or
`1h30m`, and then one of the following. Steps may come in any order. A run ends when its last step
is done and its last message has arrived.

A line ends with LF, CR LF or a lone CR, and its words are separated by spaces, tabs or form feeds.
`#` begins a comment at the start of a line, or after one of those. Directly after a word, as in
`db#1`, it's a mistake. A comment may hold anything. Outside one, these spaces are mistakes too:
U+00A0, U+1680, U+2000 to U+200A, U+2028, U+2029, U+202F, U+205F and U+3000.

A name is any word with no control character (U+0000 to U+001F, or U+007F to U+009F).

| Step | What happens |
|-|-|
| `local a` | a stamps an event of its own |
| `send a b` | a sends b a message |
| `request a b` | The same, and b replies if it accepts it |
| `clock a -2s` | a's wall clock jumps to this far from true time. `clock a 0s` mends it |
| `drift a +0.5%` | a's clock runs this much fast from now on, from -100% (stopped) to +10000% |
| `crash a`, `restart a` | a loses all but its disk, or starts again from it, even if it was up |
| `shut-down a` | a lowers its ceiling toward its wall clock, and then goes down as in a crash. It's ignored if a is already down |
| `break-disk a`, `mend-disk a` | a can't save a ceiling or an isolation, or can again |
| `cut a b`, `heal a b` | The link is cut or healed, both ways. Without b, all of a's links are |
| `delay a b 300ms` | What a sends to b takes this long from now on |
| `retire a` | a goes outside, up or down, and keeps its disk and clock. It's ignored if a is the last member, or is already outside |
| `join a` | a starts from its disk, even if it was down, and probes the members until it's admitted. It's ignored unless a is outside |
| `wait` | Nothing, but the run lasts until then |

A line such as `set max-offset 250ms` changes a setting for the whole run.

| Setting | Default | What it is |
|-|-|-|
| `max-offset` | 500ms | How far clocks may differ, and how far in the future a message's stamp may be |
| `ceiling-lead` | 100ms | How far past the wall clock a new ceiling is put. If `max-offset` is less, that's used instead |
| `startup-wait` | 2s | The longest that a restarted node waits, by its own clock, to hear that half its neighbors agree. One that was isolated waits with no limit |
| `probe-every` | 1s | How often each node that's up, and isn't outside, probes its neighbors |
| `delay` | 5ms | Each link's delay at the start |

## Shutting a node down
A ceiling is saved ahead of time, so after a crash and a quick restart a node's stamps jump into the
future, and a slow neighbor may refuse them. `shut-down` gives that lead back. It lowers the ceiling
to the node's wall clock, and then takes the node down:

    $ cat examples/planned.txt
    nodes a b c
    set ceiling-lead 500ms

    0s      clock b -300ms
    1s      local a            # a saves a ceiling of 1.500.
    1020ms  shut-down a        # With a crash here, b would refuse a's message.
    1100ms  restart a
    1200ms  send a b
    $ tmp/main examples/planned.txt
    History, in stamp order
    STAMP    NODE   WALL   TRUE  EVENT
    1.000#0  a     1.000  1.000  local event
    1.200#0  a     1.200  1.200  send m1 to b
    1.200#1  b     0.905  1.205  receive m1 from a, stamped 1.200#0

    Refusals and faults, in the order they happened
     TRUE  NODE  INCIDENT
    0.000  b     clock set to true time -0.300s
    1.020  a     shut down: ceiling lowered by 0.480s
    1.100  a     restarted
    1.100  a     starting: waiting for its neighbors' clocks
    1.110  a     trusted: 0 of 2 neighbors disagree

    3 stamped, 0 refused, 0 lost. Wall clocks alone would show 1 message received before being sent.

The ceiling never falls below the node's last stamp, or its stamps could repeat or go back. So it
stops short of the wall clock if a backward jump, a fast neighbor's message or a restart has left
the stamps ahead. It stays as it is if the wall clock has already reached it, if the disk is broken,
or if the node hasn't stamped since it started, and so can't tell how far its stamps had got. The
line is then just `shut down`.

Any node that's up can be shut down, member or not, and whatever its standing. In all else it's like
a crash: `restart` or `join` starts the node from its disk, and its next stamp is at least 1 ms past
the ceiling. `crash`, and `restart` of a running node, give nothing back.

## Replacing a server
To replace a server that has died, retire it, so that it no longer counts as a neighbor, and have a
spare join:

    $ cat examples/replacement.txt
    nodes a b c
    spares d

    0s     crash b             # b is dead, but keeps its vote.
    1s     retire b
    2s     join d
    3s     drift a +100%       # c alone couldn't have outvoted a while b was a member.
    5s     local a
    5s     local d
    $ tmp/main examples/replacement.txt
    History, in stamp order
    STAMP    NODE   WALL   TRUE  EVENT
    5.000#0  d     5.000  5.000  local event

    Refusals and faults, in the order they happened
     TRUE  NODE  INCIDENT
    0.000  b     crashed
    1.000  b     retired
    2.000  d     joining
    2.010  d     admitted: 2 of 2 members agree
    3.000  a     drift set to +100%
    4.010  a     ISOLATED: 2 of 2 neighbors disagree
    5.000  a     REFUSED local event: the node is isolated

    1 stamped, 1 refused, 0 lost. Wall clocks alone would show 0 messages received before being sent.

A joiner is admitted once more than half of the members agree with its clock, and never by waiting.
Dead members count there too, so retire them first. If most disagree, it's listed as `KEPT OUT`, and
goes on joining. Once it's admitted, the other members and joiners probe it at once, so its clock
counts for them a round trip later. A change of members holds everywhere at once, whatever is cut or
down.

## Limits
A node can't see true time, and goes by its neighbors' answers, which may be old, slow or missing.

### When a wrong clock can still stamp
- **A restarted node that hears nobody stamps once its startup wait is over,** however wrong its
  clock is, unless its disk says that it was isolated. Its clock may have gone bad while it was
  down, or its disk may have been broken when it was isolated.
- **`startup-wait` has to be longer than a round trip,** or it ends before any answer arrives. A
  racing clock also cuts its own wait short.
- **A jump shows only against the answers that a node holds.** It may hold none yet, as when its
  neighbors have just been admitted and their answers are lost or still on their way. And an old
  answer from a neighbor that once had the same error agrees with it. Either way, the node can go on
  stamping from the wrong time until it hears more.
- **Drift shows only in new answers,** so a node that drifts while it's cut off goes on stamping.
- **A slow link can hide an error as large as its round trip,** on top of `max-offset`. That can
  even free a runaway, since a vague new answer replaces an exact old one.
- **A racing clock stretches the round trip that it measures,** and so can be admitted or freed
  while it's far off.
- **A dead member keeps its vote until it's retired.** Its last answer stands, and it counts as a
  neighbor. So with one of three dead, a drifting survivor is never isolated.
- **An isolated member's clock counts toward admitting a joiner.** So a runaway that's the last
  member keeps a good joiner out, and admits one that shares its error, which then frees it. Mend a
  last member's clock before others join it.

### When a good node can be stopped
- **When a pair of members disagree, or two equal halves of a cluster do, all of them stop.**
  Nothing tells them which side is right.
- **When the runaway of a pair is retired, the isolated survivor stays stopped** until a spare
  joins, since it needs a neighbor to agree with it.
- **A good node that hears only a bad one is held back,** as starting, until it hears a good one.
- **Answers don't grow old.** So a good node is isolated if most of its neighbors had bad clocks
  when it last heard each, even if only one was bad at a time. That lasts until it hears again.
- **Setting a drifted clock right looks like a jump to its node.** So the node can be isolated until
  its neighbors answer again, which a cut or a slow link delays.
- **A spare can't be admitted if every member is dead for good.** The last member can't be retired,
  and the spare needs its answer.

### When a good node's message can be refused
- **A stamp is never taken back.** A node that stamped while its clock was ahead has its messages
  refused after it's mended, until time has nearly caught up.
- **A stamp is judged by the receiver's wall clock alone,** even if the receiver's own stamps have
  passed it. So if every clock is set back an hour, messages are refused for an hour.
- **A good node passes on a fast neighbor's lead,** so a slow neighbor may refuse its message.
- **A shut-down gives nothing back if the node hasn't stamped since it started.** So a slow neighbor
  may still refuse its next message, as after a crash.
- **A restart goes on from 1 ms past the ceiling.** So if `ceiling-lead` is `max-offset` or more,
  the next stamp can be 1 ms too far ahead. Any delay usually hides that. But the message is refused
  if it arrives in the millisecond in which the ceiling was saved, or just after, at a clock that's
  a little slow.

### What the simulation leaves out
- It doesn't show how real servers would agree on a change of members.
- A disk write either happens whole or fails, and nodes don't lie about their clocks.
- Names that look alike aren't detected, such as a Latin and a Cyrillic `a`, or two that differ by a
  zero-width space.

### Time and memory
No time or other duration may be longer than about 36,000 years.

A late first step, such as a log's `1799301600s`, costs next to nothing. The output is as if every
probe since 0 had been simulated, but only those of about the last round trip before it are.
**Time the faults by the log's clock too:** one `0s clock b -200ms` would make that the first step,
and leave 57 years to simulate.

From the first step on, every probe is simulated, so a day on a dozen nodes takes about 2 s even
with no traffic. A run also lasts through its messages' delays, and holds the probes that are on
their way, even those from before the first step. For months or years of quiet or of delay, raise
`probe-every`. A round of probes grows with the cube of the number of nodes, and takes a few seconds
for 1,000. The history is held in memory: a million requests take about 6 s and 2 GB.

## What's proved, and what's tested
You can rely on three things, which are proved whatever the clocks do. An accepted message's receipt
is stamped later than its sending. A node's stamps strictly increase, even across restarts. And a
stamp that's too far in the future is refused, without moving the receiver's clock. It's also proved
that a node stamps nothing while more of the answers that it holds disagree with it than agree.

It's only tested that those answers are gathered, and so that a runaway is noticed at all. Reading
the scenario and printing the history are only tested too. It isn't proved that a runaway never
stamps, or that stamps stay near true time, and Limits, above, gives cases where neither holds.

The rest of this section gives the details. The proofs go by what a node can see: its own wall
clock, and a **reading** of each neighbor, which is that neighbor's latest answer to a probe.

**Proved of a simulated machine and the node on it,** for any settings, clock readings, messages,
shut-downs, restarts, disk failures and changes of members:

- An accepted message's receipt is stamped later than the stamp that the message carries.
- A node's stamps strictly increase, across shut-downs, restarts, backward jumps, retiring and
  rejoining.
- A shut-down never raises a ceiling, and never changes a broken disk or a machine that's down. Any
  other ceiling that's past the wall clock falls to the latest of: the wall clock, the node's last
  stamp, and the ceiling that it restarted from. In all else it's a crash, and the machine stamps
  nothing until it's started again.
- A non-member refuses every event, and gives that as its reason. No crash, restart or disk fault
  changes whether a machine is a member, or who its neighbors are.
- When a joiner is considered, it's admitted if it's up and more than half of its neighbors agree
  with it. It's then trusted, and any old isolation is over. Nothing else makes it a member.
- A stamp more than `max-offset` past the receiver's wall clock is refused. No refusal changes the
  node's clock or its disk.
- A node issues no stamp while more of its neighbors disagree with it than agree. Nor does it during
  its startup wait, until at least half of them agree with it.
- A member that finds most of its neighbors against it issues no stamp until at least half of them,
  and at least one, agree, through any crashes and restarts while its disk works. Once they do,
  its isolation is over.
- A working disk is always up to date with a running node's isolation, and a broken one keeps what
  it had. A restart goes by the disk alone.
- Nothing else is refused by a member that's up and has a working disk.
- A node holds at most one reading of each neighbor, and none of anyone else. A restart loses them
  all, and a change of members only that of the node concerned. Otherwise only answers change them.
- An answer becomes the reading of the neighbor that gave it, unless it's out of date. It's then
  ignored. It's out of date if that neighbor has answered a later probe, or if the probe was made
  before the node last started, or before it last took note of that neighbor's retirement or
  admission.
- A stamp is the earliest that will do, and never behind the wall clock. It's at most 1 ms past the
  latest of: the wall clock plus `max-offset`, the node's previous stamp, and the ceiling that it
  restarted from. Only issuing a stamp raises the ceiling, and only a shut-down lowers it.
- Restarts and messages can't pile up a lead. A machine's stamps and ceiling are never more than
  `max-offset` past the highest time that its wall clock has shown when stamping, plus 1 ms for each
  start and for each 65,536 stamps.

**Proved of who is isolated,** but only if, since each reading, the neighbor's clock hasn't jumped
and the two clocks haven't drifted apart:

- A member is never isolated while the clocks that are more than `max-offset` from its own are a
  minority of the members, however slow the network. It can still be stopped, as starting, if it
  hears more of those clocks than of the others.
- It's always isolated if it holds readings from most of its neighbors, and each of those clocks is
  further from its own than `max-offset` plus the round trip.

**Proved of a run of any scenario,** leaving out how it's read and printed:

- Every machine follows the scenario's `max-offset`, `ceiling-lead` and `startup-wait`. A crash or a
  shut-down stops its node, and `restart` starts one with no readings and a new startup wait.
- Every node's neighbors are just the other members, so no other clock counts for it or against it.
- A member takes note of whether it's isolated, or free again, after each answer that reaches it and
  each fault that a step gives it, a jump of its clock included.
- Each stamp that a machine issues is recorded once, and no other is. Sorting loses none, and the
  history is in stamp order.
- Each receipt in the history has its message's sending there too, with an earlier stamp.
- A node that's down or outside answers no probe. An answer is addressed to the node that asked, and
  carries the answerer's own wall clock. On arrival, it counts only as its sender's answer.

**Only tested:**

- Steps: that each is carried out, and at its time; that a shut-down goes by the node's own wall
  clock, and is listed; and that only `restart` and `join` start a node.
- Members: that `join` starts a node afresh, so that old readings can't admit it; which `retire` and
  `join` steps are ignored, and so that a member always remains; and that members are judged again,
  and joiners considered, at the right moments and in order.
- Probes: that they go out on time and at each admission, are timed by the asker's own clock and are
  answered, and so that a runaway is noticed at all; that nothing else puts an answer out of date;
  and that nothing but an answer, a fault or a change of members changes who agrees with a node.
- The simulation: what a drifting clock reads; that packets arrive unchanged when they're due; and
  that skipping the time before the first step changes no output.
- The history: which reason a member gives for a refusal, and that the final history is whole, with
  every stamp, refusal and loss, so that no message vanishes.
- Reading the scenario, and printing.

Besides examples, the tests run generated storms of faults, on 1 to 12 nodes with varied settings. A
storm's whole history has to equal a plain model's, and its printed lines are read back. Judged by
true time, runaways that can reach a good majority have to be stopped, an isolated one has to stay
stopped, a bad minority mustn't isolate the others or drag their stamps away, and every node has to
rejoin once all is mended.

Storms also run with spares, retirements and joins, against the same model. There only members may
stamp, a runaway beside a good member is never admitted, and once all is mended every joiner is.
Each running member that can reach a new one has to hear it within a round trip.

**Checked at run time:** arithmetic overflow and indexes. The proofs are about calls that return,
and don't show that a run ends.

## The code
- src/core/ has the rules that a node follows, and does no input or output. Start at node.stet.
- src/simulator/ has the machines, the network and the scenarios. machine.stet has the claims that
  span restarts. cluster.stet runs a scenario and has the claims about a run, and its parts in
  cluster/ deal with traffic, faults, standings and membership.
- A module's worked examples are in the .tests file beside it. src/histories/ has whole outputs of
  the command, by subject, and test/ has scripts that run the built program.
- In src/simulator/, storms.tests generates the storms, and model.tests is the plain model. The
  storms are checked in whole_history.tests, storm_rules.tests and true_time.tests.
  known_limits.tests has examples of the limits above.

Run `stet test --scripts` for the tests, and `stet prove` for the proofs. The model and the spec
functions repeat the rules on purpose, so keep them apart from the code that they check. NOTES.md
has the rules that must always hold, and the finer ones that this page leaves out.
