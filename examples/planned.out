History, in stamp order
STAMP    NODE   WALL   TRUE  EVENT
1.000#0  a     1.000  1.000  local event
1.200#0  a     1.200  1.200  send m1 to b
1.200#1  b     0.905  1.205  receive m1 from a, stamped 1.200#0

Refusals and faults, in the order they happened
 TRUE  NODE  INCIDENT
0.000  b     clock set to true time -0.300s
1.020  a     shut down: ceiling lowered by 0.480s
1.100  a     restarted
1.100  a     starting: waiting for its neighbors' clocks
1.110  a     trusted: 0 of 2 neighbors disagree

3 stamped, 0 refused, 0 lost. Wall clocks alone would show 1 message received before being sent.
