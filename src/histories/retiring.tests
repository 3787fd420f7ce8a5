// What the command prints as members are retired and replaced.
import server/scenarios
import ../main { expect_history }

test "retiring dead members frees a mended runaway" with scenarios {
  input = """
    nodes a b c d e
    0s clock a +1h
    1s crash c
    1s crash d
    1s crash e
    2s restart a
    3s clock a 0s
    10s local a
    11s retire c
    11s local a
    12s retire d
    12s send a b
    """
  expect_history(input, """
    History, in stamp order
    STAMP     NODE    WALL    TRUE  EVENT
    12.000#0  a     12.000  12.000  send m1 to b
    12.005#0  b     12.005  12.005  receive m1 from a, stamped 12.000#0

    Refusals and faults, in the order they happened
      TRUE  NODE  INCIDENT
     0.000  a     clock set to true time +3600.000s
     0.000  a     ISOLATED: 4 of 4 neighbors disagree
     1.000  c     crashed
     1.000  d     crashed
     1.000  e     crashed
     2.000  a     restarted
     2.000  a     starting: waiting for its neighbors' clocks
     3.000  a     clock set to true time +0.000s
    10.000  a     REFUSED local event: the node is starting
    11.000  c     retired
    11.000  a     REFUSED local event: the node is starting
    12.000  d     retired
    12.000  a     trusted: 0 of 2 neighbors disagree

    2 stamped, 2 refused, 0 lost. Wall clocks alone would show 0 messages received before being sent.
    """)
}

test "a spare replaces a dead server, and helps to isolate a drifting one" with scenarios {
  input = """
    nodes a b c
    spares d
    0s crash b
    1s retire b
    1s local d
    2s join d
    2s local d
    3s request a d
    3s send c b
    4s drift a +100%
    20s local a
    20s send c d
    """
  expect_history(input, """
    History, in stamp order
    STAMP     NODE    WALL    TRUE  EVENT
    3.000#0   a      3.000   3.000  send m1 (request) to d
    3.000#0   c      3.000   3.000  send m2 to b
    3.005#0   d      3.005   3.005  receive m1 (request) from a, stamped 3.000#0
    3.005#1   d      3.005   3.005  send m3 (reply to m1) to a
    3.010#0   a      3.010   3.010  receive m3 (reply to m1) from d, stamped 3.005#1
    20.000#0  c     20.000  20.000  send m4 to d
    20.005#0  d     20.005  20.005  receive m4 from c, stamped 20.000#0

    Refusals and faults, in the order they happened
      TRUE  NODE  INCIDENT
     0.000  b     crashed
     1.000  b     retired
     1.000  d     REFUSED local event: the node isn't a member
     2.000  d     joining
     2.000  d     REFUSED local event: the node isn't a member
     2.010  d     admitted: 2 of 2 members agree
     3.005  b     REFUSED receive m2 from c, stamped 3.000#0: the node isn't a member
     4.000  a     drift set to +100%
     5.010  a     ISOLATED: 2 of 2 neighbors disagree
    20.000  a     REFUSED local event: the node is isolated

    7 stamped, 4 refused, 0 lost. Wall clocks alone would show 0 messages received before being sent.
    """)
}

test "when a pair's runaway is retired, the survivor stays stopped until a spare joins"
    with scenarios {
  input = """
    nodes a b
    spares c
    1s clock b +1h
    3s local a
    3s retire b
    60s local a
    61s join c
    62s send a c
    """
  expect_history(input, """
    History, in stamp order
    STAMP     NODE    WALL    TRUE  EVENT
    62.000#0  a     62.000  62.000  send m1 to c
    62.005#0  c     62.005  62.005  receive m1 from a, stamped 62.000#0

    Refusals and faults, in the order they happened
      TRUE  NODE  INCIDENT
     1.000  b     clock set to true time +3600.000s
     1.000  b     ISOLATED: 1 of 1 neighbors disagree
     1.010  a     ISOLATED: 1 of 1 neighbors disagree
     3.000  a     REFUSED local event: the node is isolated
     3.000  b     retired
     3.000  a     starting: waiting for its neighbors' clocks
    60.000  a     REFUSED local event: the node is starting
    61.000  c     joining
    61.010  c     admitted: 1 of 1 members agree
    61.020  a     trusted: 0 of 1 neighbors disagree

    2 stamped, 2 refused, 0 lost. Wall clocks alone would show 0 messages received before being sent.
    """)
}

test "a runaway that's left alone is freed only when a new member agrees" with scenarios {
  input = """
    nodes a b c
    spares d
    0s clock a +1h
    1s retire b
    2s retire c
    3s retire a
    3s retire b
    3s join a
    4s restart a
    7s local a
    8s clock a 0s
    8s local a
    8500ms join d
    10s send a d
    """
  expect_history(input, """
    History, in stamp order
    STAMP     NODE    WALL    TRUE  EVENT
    10.000#0  a     10.000  10.000  send m1 to d
    10.005#0  d     10.005  10.005  receive m1 from a, stamped 10.000#0

    Refusals and faults, in the order they happened
     TRUE  NODE  INCIDENT
    0.000  a     clock set to true time +3600.000s
    0.000  a     ISOLATED: 2 of 2 neighbors disagree
    1.000  b     retired
    1.010  c     ISOLATED: 1 of 1 neighbors disagree
    2.000  c     retired
    2.000  a     starting: waiting for its neighbors' clocks
    3.000  a     retire ignored: it's the last member
    3.000  b     retire ignored: it's already outside
    3.000  a     join ignored: it isn't outside
    4.000  a     restarted
    4.000  a     starting: waiting for its neighbors' clocks
    7.000  a     REFUSED local event: the node is starting
    8.000  a     clock set to true time +0.000s
    8.000  a     REFUSED local event: the node is starting
    8.500  d     joining
    8.510  d     admitted: 1 of 1 members agree
    8.520  a     trusted: 0 of 1 neighbors disagree

    2 stamped, 2 refused, 0 lost. Wall clocks alone would show 0 messages received before being sent.
    """)
}

test "a jump just after a replacement is seen" with scenarios {
  input = """
    nodes a b c
    spares d e
    3s join d
    3s join e
    3100ms retire b
    3100ms retire c
    3500ms clock a +1h
    3600ms local a
    """
  expect_history(input, """
    History, in stamp order
    STAMP  NODE  WALL  TRUE  EVENT

    Refusals and faults, in the order they happened
     TRUE  NODE  INCIDENT
    3.000  d     joining
    3.000  e     joining
    3.010  d     admitted: 2 of 3 members agree
    3.010  e     admitted: 3 of 4 members agree
    3.100  b     retired
    3.100  c     retired
    3.500  a     clock set to true time +3600.000s
    3.500  a     ISOLATED: 2 of 2 neighbors disagree
    3.600  a     REFUSED local event: the node is isolated

    0 stamped, 1 refused, 0 lost. Wall clocks alone would show 0 messages received before being sent.
    """)
}
