// What the command prints as nodes are isolated, held back and trusted again.
import server/scenarios
import ../main { expect_history }

test "a restarted node doesn't stamp against the only answer that it has" with scenarios {
  input = """
    nodes a b c
    0s crash a
    0s crash c
    1s clock c +1h
    1s restart c
    4s local c
    5s clock c 0s
    6s send c b
    7s clock c +1h
    8s local c
    """
  expect_history(input, """
    History, in stamp order
    STAMP    NODE   WALL   TRUE  EVENT
    6.000#0  c     6.000  6.000  send m1 to b
    6.005#0  b     6.005  6.005  receive m1 from c, stamped 6.000#0

    Refusals and faults, in the order they happened
     TRUE  NODE  INCIDENT
    0.000  a     crashed
    0.000  c     crashed
    1.000  c     clock set to true time +3600.000s
    1.000  c     restarted
    1.000  c     starting: waiting for its neighbors' clocks
    4.000  c     REFUSED local event: the node is starting
    5.000  c     clock set to true time +0.000s
    5.000  c     trusted: 0 of 2 neighbors disagree
    7.000  c     clock set to true time +3600.000s
    7.000  c     starting: waiting for its neighbors' clocks
    8.000  c     REFUSED local event: the node is starting

    2 stamped, 2 refused, 0 lost. Wall clocks alone would show 0 messages received before being sent.
    """)
}

test "a node is held back while more disagree than agree, but not by a tie" with scenarios {
  input = """
    nodes a b c d e f
    0s cut a
    0s heal a b
    0s heal a c
    0s clock b +1h
    1s restart a
    2s local a
    3s local a
    3.5s clock c -1h
    5s local a
    5.5s heal a d
    5.5s heal a e
    7s local a
    """
  expect_history(input, """
    History, in stamp order
    STAMP    NODE   WALL   TRUE  EVENT
    3.000#0  a     3.000  3.000  local event
    7.000#0  a     7.000  7.000  local event

    Refusals and faults, in the order they happened
     TRUE  NODE  INCIDENT
    0.000  a     all links cut
    0.000  a     link with b healed
    0.000  a     link with c healed
    0.000  b     clock set to true time +3600.000s
    0.000  b     ISOLATED: 5 of 5 neighbors disagree
    1.000  a     restarted
    1.000  a     starting: waiting for its neighbors' clocks
    2.000  a     REFUSED local event: the node is starting
    3.000  a     trusted: 1 of 5 neighbors disagree
    3.500  c     clock set to true time -3600.000s
    3.500  c     ISOLATED: 5 of 5 neighbors disagree
    4.010  a     starting: waiting for its neighbors' clocks
    5.000  a     REFUSED local event: the node is starting
    5.500  a     link with d healed
    5.500  a     link with e healed
    6.010  a     trusted: 2 of 5 neighbors disagree

    2 stamped, 2 refused, 0 lost. Wall clocks alone would show 0 messages received before being sent.
    """)
}

test "a node that hears nobody stamps as soon as its startup wait is over" with scenarios {
  input = """
    nodes a b c
    set startup-wait 7s
    0s cut c
    0s restart c
    6999ms local c
    7s local c
    """
  expect_history(input, """
    History, in stamp order
    STAMP    NODE   WALL   TRUE  EVENT
    7.000#0  c     7.000  7.000  local event

    Refusals and faults, in the order they happened
     TRUE  NODE  INCIDENT
    0.000  c     all links cut
    0.000  c     restarted
    0.000  c     starting: waiting for its neighbors' clocks
    6.999  c     REFUSED local event: the node is starting
    7.000  c     trusted: 0 of 2 neighbors disagree

    1 stamped, 1 refused, 0 lost. Wall clocks alone would show 0 messages received before being sent.
    """)
}

test "isolation outlasts restarts, until the node is trusted again" with scenarios {
  input = """
    nodes a b c
    0s clock c +1h
    1s cut c
    2s restart c
    5s local c
    6s clock c 0s
    6s restart c
    9s local c
    9.5s heal c b
    11s send c b
    12s cut c
    12s restart c
    15s local c
    """
  expect_history(input, """
    History, in stamp order
    STAMP     NODE    WALL    TRUE  EVENT
    11.000#0  c     11.000  11.000  send m1 to b
    11.005#0  b     11.005  11.005  receive m1 from c, stamped 11.000#0
    15.000#0  c     15.000  15.000  local event

    Refusals and faults, in the order they happened
      TRUE  NODE  INCIDENT
     0.000  c     clock set to true time +3600.000s
     0.000  c     ISOLATED: 2 of 2 neighbors disagree
     1.000  c     all links cut
     2.000  c     restarted
     2.000  c     starting: waiting for its neighbors' clocks
     5.000  c     REFUSED local event: the node is starting
     6.000  c     clock set to true time +0.000s
     6.000  c     restarted
     6.000  c     starting: waiting for its neighbors' clocks
     9.000  c     REFUSED local event: the node is starting
     9.500  c     link with b healed
    10.010  c     trusted: 0 of 2 neighbors disagree
    12.000  c     all links cut
    12.000  c     restarted
    12.000  c     starting: waiting for its neighbors' clocks
    14.000  c     trusted: 0 of 2 neighbors disagree

    3 stamped, 2 refused, 0 lost. Wall clocks alone would show 0 messages received before being sent.
    """)
}

test "a mended disk learns of an isolation only if its node is up" with scenarios {
  input = """
    nodes a b c d e
    0s break-disk a
    0s break-disk b
    1s cut a
    1s cut b
    1s clock a +1h
    1s clock b +1h
    2s mend-disk a
    2s crash b
    2s mend-disk b
    3s restart a
    3s restart b
    6s local a
    6s local b
    """
  expect_history(input, """
    History, in stamp order
    STAMP       NODE      WALL   TRUE  EVENT
    3606.000#0  b     3606.000  6.000  local event

    Refusals and faults, in the order they happened
     TRUE  NODE  INCIDENT
    0.000  a     disk broken
    0.000  b     disk broken
    1.000  a     all links cut
    1.000  b     all links cut
    1.000  a     clock set to true time +3600.000s
    1.000  a     ISOLATED: 4 of 4 neighbors disagree
    1.000  b     clock set to true time +3600.000s
    1.000  b     ISOLATED: 4 of 4 neighbors disagree
    2.000  a     disk mended
    2.000  b     crashed
    2.000  b     disk mended
    3.000  a     restarted
    3.000  a     starting: waiting for its neighbors' clocks
    3.000  b     restarted
    3.000  b     starting: waiting for its neighbors' clocks
    5.000  b     trusted: 0 of 4 neighbors disagree
    6.000  a     REFUSED local event: the node is starting

    1 stamped, 1 refused, 0 lost. Wall clocks alone would show 0 messages received before being sent.
    """)
}
