History, in stamp order
STAMP    NODE   WALL   TRUE  EVENT
5.000#0  d     5.000  5.000  local event

Refusals and faults, in the order they happened
 TRUE  NODE  INCIDENT
0.000  b     crashed
1.000  b     retired
2.000  d     joining
2.010  d     admitted: 2 of 2 members agree
3.000  a     drift set to +100%
4.010  a     ISOLATED: 2 of 2 neighbors disagree
5.000  a     REFUSED local event: the node is isolated

1 stamped, 1 refused, 0 lost. Wall clocks alone would show 0 messages received before being sent.
