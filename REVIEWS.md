# Reviews
The owner has answered all the gaps below. Gaps 1, 10, 16 and 17 have been mended, apart from the
limits that README.md gives. The others stay as they are, and NOTES.md records that as decided.

## 2027-01-06, at a8b0e78
**No bug was found.** Tried, on the built program:

- The 24 given cases, and 6,000 random scenarios with every fault, shut-downs, retirements and
  joins. A separate script read their output, and checked each stamp, each shut-down's fall, that
  only running, trusted members stamp, and that no event or message is missing.
- A shut-down twice over, in a stamp's own millisecond, at a full counter, after a backward jump or
  a restart, with a broken disk, and between `retire` and `join`.
- Odd names, durations and drifts; a file cut at every byte, given twice, or reached through a link;
  a folder; a full disk; and the program piped into itself.
- 30,000 years on the fastest clock, a quiet day on a dozen nodes (2 s), a million requests in
  reverse order (3 s, 2 GB), and 1,000 nodes that all restart (2 s), retire (1 s) or join (11 s).

### For the owner to decide
Each of these follows from the rules as written, but could hurt a user. All were run. A `;` stands
for a new line, and a scenario begins with `nodes a b c` unless it names its own nodes.

**A runaway can still stamp.** Its stamps are never taken back, even by a shut-down, so after one
that's an hour ahead, the mended node's messages are refused for an hour.

1. *Just after a replacement, a jump goes unseen.* `spares d e; 3s join d; 3s join e;
   3100ms retire b; 3100ms retire c; 3500ms clock a +1h; 3600ms local a` stamps `3603.600#0`, with
   two good neighbors in reach. a has no reading of them until its next probe, as the ticket on
   joining asked. But NOTES.md says "A jump shows at once", and README.md gives no warning.
2. *A restarted node that hears nobody trusts itself.* `1s shut-down a; 1s clock a +1h; 1s cut a;
   2s restart a; 4s local a` stamps `3604.000#0`. A node that was isolated while its disk was broken
   does likewise. A racing clock needs no cut: `set delay 20ms; 1s crash a; 1s clock a +1h;
   1s drift a +10000%; 2s restart a; 2030ms local a` stamps `3705.030#0`.
3. *A member that's shut down keeps its vote, like a dead one.* `0s shut-down b; 1s drift a +100%;
   60s local a` stamps `119.000#0`, though a's only running neighbor disagrees. That vote can also
   free a node that's isolated: `nodes a b c d; 0s shut-down d; 1s drift a +100%; 10s retire b;
   11s local a` stamps `21.000#0`.
4. *Drift shows only in new answers.* `1s drift a +10000%; 1900ms local a` stamps `91.900#0`, and
   `1s cut a; 1s drift a +100%; 60s local a` stamps `119.000#0`.
5. *A slow link lets a wrong clock join.* `spares d; set delay 2s; 0s clock d +2s; 1s join d;
   10s local d` admits d, which stamps `12.000#0`.

**A good node can be stopped or refused.**

6. *A shut-down gives nothing back if the node hasn't stamped since it started.*
   `set ceiling-lead 500ms; 0s clock b -300ms; 1s local a; 1010ms restart a; 1050ms shut-down a;
   1100ms restart a; 1200ms send a b` is refused as `0.596s in the future`, which is what the ticket
   set out to prevent. This is the open question in NOTES.md. The ticket's rule, taken literally,
   would let stamps go back, which SPEC.md forbids.
7. *Retiring the runaway of a pair leaves the good node stopped.* `nodes a b; 1s clock b +1h;
   3s retire b; 60s local a` is refused. a is "waiting for its neighbors' clocks", and has none.
8. *A good node that hears only a bad one waits with no limit.* `1s cut a c; 1s clock b +1h;
   2s restart a; 60s local a` is refused.
9. *A broken disk brings back an isolation that had ended.* `1s clock a +1h; 2s break-disk a;
   3s clock a 0s; 4s shut-down a; 4s mend-disk a; 4s cut a; 5s restart a; 60s local a` is refused.

**A scenario can be misread.**

10. *A `#` begins a comment even inside a word.* `nodes db#1 db#2; 1s local db#2` runs with one
    node, `db`, and no warning. README.md says both that `#` begins a comment and that a name is any
    word with no control character.

The gaps that NOTES.md lists as decided by the owner aren't raised again.

## 2027-01-07, at f9cbad2
**No bug was found.** This review looked where the one above didn't. Tried, on the built program:

- 20,000 random scenarios against a separate model of the rules, which had to match every word of
  the output: standings, verdicts, reasons, order and totals. They had every step, many ties, steps
  out of order, settings of 0, and clocks at `max-offset` and 1 ms past it.
- About 90 spellings of durations and drifts. Names that are wide, combining, a million letters long
  or the same as a keyword. UTF-16, Unicode's spaces and line ends, and nodes named after the steps.
- `-`, `--`, two files, a file name that isn't UTF-8, a slow pipe, and closed input or output.
- A million steps in one millisecond, with CR or CR LF (1 to 3 s); 300,000 restarts, 100,000
  rejoins, or 200,000 requests in flight (1 s each); and a quiet hour on 100 nodes (26 s).

### For the owner to decide
These are further gaps, written and numbered as above. All were run.

**A runaway can still stamp.**

11. *An old answer can back a runaway.* `1s clock b +1h; 2500ms clock b 0s; 2600ms clock c +1h;
    2700ms local c` stamps `3602.700#0`, though only c is wrong. If b goes down before it's mended,
    that lasts: `1s clock b +1h; 3s crash b; 4s clock b 0s; 5s clock c +1h; 60s local c` stamps
    `3660.000#0`, and the good node a is the one that's isolated. The owner accepted that old
    evidence can stop a good node, but NOTES.md doesn't say that it can hide a jump.
12. *A racing clock stretches its own round trip.* `spares d; set delay 50ms; 1s drift d +10000%;
    1s join d; 1100ms local d` admits d, which stamps `11.100#0` at once. An isolated member is freed
    likewise: `set delay 50ms; 1s drift a +10000%; 3s clock a 0s; 3100ms local a` stamps `13.100#0`.
    The owner accepted an error no larger than the round trip. This is 10 s, and the trip is 0.1 s.
13. *A startup wait can end before any answer could arrive.* `set delay 1100ms; 1s crash a;
    1s clock a +1h; 2s restart a; 4100ms local a` stamps `3604.100#0`, with nothing cut. It's gap 2
    by another way, and nothing warns that `startup-wait` has to be longer than a round trip.

**A good node can be stopped or refused.**

14. *A good node passes on a fast neighbor's lead.* `0s clock a +400ms; 0s clock c -200ms;
    1s send a b; 1010ms send b c` is refused as `0.585s in the future`, though b keeps true time, c
    is within 200 ms of it, and all three are trusted.
15. *If every member is dead for good, none can be replaced.* `spares d; 0s crash a; 0s crash b;
    0s crash c; 1s retire a; 1s retire b; 1s retire c; 2s join d; 60s local d` is refused. The last
    member can't be retired, and d needs its answer. No line says what d is waiting for.

**A scenario can be slow, or misread.**

16. *Times copied from real logs look like a hang.* `1799301600s send a b` printed nothing in a
    minute. At the 23 s that a quiet year takes, it needs about 22 minutes, since every probe from
    1970 on is simulated. README.md says to raise `probe-every`, but drift then goes unseen as long.
17. *A no-break space doesn't separate names.* `nodes a b c`, pasted with U+00A0 between b and c,
    runs with two nodes, and there's no warning unless a step names b or c.
