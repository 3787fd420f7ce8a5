History, in stamp order
STAMP    NODE    WALL   TRUE  EVENT
1.000#0  web    1.000  1.000  send m1 (request) to db
1.000#1  db     0.805  1.005  receive m1 (request) from web, stamped 1.000#0
1.000#2  db     0.805  1.005  send m2 (reply to m1) to web
1.010#0  web    1.010  1.010  receive m2 (reply to m1) from db, stamped 1.000#2
3.800#0  cache  3.800  2.900  send m3 to web
4.000#0  web    4.000  4.000  send m4 (request) to cache
4.800#0  db     4.800  5.000  local event
4.901#0  db     4.700  5.100  local event

Refusals and faults, in the order they happened
 TRUE  NODE   INCIDENT
0.000  db     clock set to true time -0.200s
2.000  cache  drift set to +100%
2.905  web    REFUSED receive m3 from cache, stamped 3.800#0: 0.895s in the future
3.010  cache  ISOLATED: 2 of 2 neighbors disagree
4.005  cache  REFUSED receive m4 (request) from web, stamped 4.000#0: the node is isolated
5.000  db     clock set to true time -0.400s
5.000  db     restarted
5.000  db     starting: waiting for its neighbors' clocks
5.010  db     trusted: 0 of 2 neighbors disagree

8 stamped, 2 refused, 0 lost. Wall clocks alone would show 1 message received before being sent.
