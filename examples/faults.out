History, in stamp order
STAMP    NODE   WALL   TRUE  EVENT
2.000#0  e     2.000  2.000  send m2 to a
2.005#0  a     2.005  2.005  receive m2 from e, stamped 2.000#0
3.500#0  b     3.500  3.500  local event
4.000#0  a     4.000  4.000  send m3 to b
4.100#0  a     4.100  4.100  send m4 to b
4.105#0  b     4.105  4.105  receive m4 from a, stamped 4.100#0
4.300#0  b     4.300  4.300  receive m3 from a, stamped 4.000#0
5.000#0  c     5.000  5.000  send m5 to d
5.500#0  c     5.500  5.500  send m6 (request) to d

Refusals and faults, in the order they happened
 TRUE  NODE  INCIDENT
1.000  e     clock set to true time +3600.000s
1.000  e     ISOLATED: 4 of 4 neighbors disagree
1.000  e     REFUSED send m1 to a: the node is isolated
1.500  e     restarted
1.500  e     starting: waiting for its neighbors' clocks
1.500  e     REFUSED local event: the node is starting
1.510  e     ISOLATED: 3 of 4 neighbors disagree
2.000  e     clock set to true time +0.000s
2.000  e     trusted: 0 of 4 neighbors disagree
3.000  b     disk broken
3.000  b     REFUSED local event: the ceiling can't be saved
3.500  b     disk mended
4.000  a     delay to b set to 0.300s
4.100  a     delay to b set to 0.005s
5.000  c     all links cut
5.000  c     LOST m5 to d: the link is cut
5.500  c     link with d healed
5.500  d     crashed
5.505  d     REFUSED receive m6 (request) from c, stamped 5.500#0: the node is down

9 stamped, 4 refused, 1 lost. Wall clocks alone would show 0 messages received before being sent.
