// What the command prints as nodes join, or rejoin.
import server/scenarios
import ../main { expect_history }

test "joiners with bad clocks are kept out, however many they are" with scenarios {
  input = """
    nodes a b
    spares x y z
    0s clock x +1h
    0s clock y +1h
    0s clock z +1h
    1s join x
    1s join y
    1s join z
    3s request a b
    4s break-disk x
    4s cut x
    4s restart x
    5s mend-disk x
    9s local x
    9500ms clock y 0s
    10s send y a
    11s retire z
    11s clock z 0s
    11s restart z
    15s local z
    """
  expect_history(input, """
    History, in stamp order
    STAMP     NODE    WALL    TRUE  EVENT
    3.000#0   a      3.000   3.000  send m1 (request) to b
    3.005#0   b      3.005   3.005  receive m1 (request) from a, stamped 3.000#0
    3.005#1   b      3.005   3.005  send m2 (reply to m1) to a
    3.010#0   a      3.010   3.010  receive m2 (reply to m1) from b, stamped 3.005#1
    10.000#0  y     10.000  10.000  send m3 to a
    10.005#0  a     10.005  10.005  receive m3 from y, stamped 10.000#0

    Refusals and faults, in the order they happened
      TRUE  NODE  INCIDENT
     0.000  x     clock set to true time +3600.000s
     0.000  y     clock set to true time +3600.000s
     0.000  z     clock set to true time +3600.000s
     1.000  x     joining
     1.000  y     joining
     1.000  z     joining
     1.010  x     KEPT OUT: 2 of 2 members disagree
     1.010  y     KEPT OUT: 2 of 2 members disagree
     1.010  z     KEPT OUT: 2 of 2 members disagree
     4.000  x     disk broken
     4.000  x     all links cut
     4.000  x     restarted
     5.000  x     disk mended
     9.000  x     REFUSED local event: the node isn't a member
     9.500  y     clock set to true time +0.000s
     9.500  y     admitted: 2 of 2 members agree
    11.000  z     retired
    11.000  z     clock set to true time +0.000s
    11.000  z     restarted
    15.000  z     REFUSED local event: the node isn't a member

    6 stamped, 2 refused, 0 lost. Wall clocks alone would show 0 messages received before being sent.
    """)
}

test "joiners are admitted one at a time, in the order in which they were named" with scenarios {
  input = """
    nodes a b
    spares c d
    0s crash b
    1s join d
    1s join c
    5s local c
    5500ms retire b
    5500ms local c
    5500ms local d
    7s local d
    """
  expect_history(input, """
    History, in stamp order
    STAMP    NODE   WALL   TRUE  EVENT
    5.500#0  c     5.500  5.500  local event
    7.000#0  d     7.000  7.000  local event

    Refusals and faults, in the order they happened
     TRUE  NODE  INCIDENT
    0.000  b     crashed
    1.000  d     joining
    1.000  c     joining
    5.000  c     REFUSED local event: the node isn't a member
    5.500  b     retired
    5.500  c     admitted: 1 of 1 members agree
    5.500  d     REFUSED local event: the node isn't a member
    5.510  d     admitted: 2 of 2 members agree

    2 stamped, 2 refused, 0 lost. Wall clocks alone would show 0 messages received before being sent.
    """)
}

test "a new member hears one that's admitted just after it" with scenarios {
  input = """
    nodes a b c
    spares d e
    3s join d
    3s join e
    3100ms retire a
    3100ms retire b
    3100ms retire c
    3500ms clock e +1h
    3600ms local e
    3600ms local d
    """
  expect_history(input, """
    History, in stamp order
    STAMP    NODE   WALL   TRUE  EVENT
    3.600#0  d     3.600  3.600  local event

    Refusals and faults, in the order they happened
     TRUE  NODE  INCIDENT
    3.000  d     joining
    3.000  e     joining
    3.010  d     admitted: 2 of 3 members agree
    3.010  e     admitted: 3 of 4 members agree
    3.100  a     retired
    3.100  b     retired
    3.100  c     retired
    3.500  e     clock set to true time +3600.000s
    3.500  e     ISOLATED: 1 of 1 neighbors disagree
    3.600  e     REFUSED local event: the node is isolated

    1 stamped, 1 refused, 0 lost. Wall clocks alone would show 0 messages received before being sent.
    """)
}

test "a node that rejoins goes on from its ceiling" with scenarios {
  input = """
    nodes a b c
    0s clock c +400ms
    1s request c a
    1001ms retire c
    1002ms clock c 0s
    1020ms join c
    1050ms send c b
    """
  expect_history(input, """
    History, in stamp order
    STAMP    NODE   WALL   TRUE  EVENT
    1.400#0  c     1.400  1.000  send m1 (request) to a
    1.400#1  a     1.005  1.005  receive m1 (request) from c, stamped 1.400#0
    1.400#2  a     1.005  1.005  send m2 (reply to m1) to c
    1.501#0  c     1.050  1.050  send m3 to b
    1.501#1  b     1.055  1.055  receive m3 from c, stamped 1.501#0

    Refusals and faults, in the order they happened
     TRUE  NODE  INCIDENT
    0.000  c     clock set to true time +0.400s
    1.001  c     retired
    1.002  c     clock set to true time +0.000s
    1.010  c     REFUSED receive m2 (reply to m1) from a, stamped 1.400#2: the node isn't a member
    1.020  c     joining
    1.030  c     admitted: 2 of 2 members agree

    5 stamped, 1 refused, 0 lost. Wall clocks alone would show 1 message received before being sent.
    """)
}

// c retires and rejoins while its answer to a, from a clock that was wrong, is still on its way.
const c_rejoins = """
  nodes a b c
  set probe-every 10s
  0s delay c a 3s
  9s clock b +1h
  9s clock c +1h
  10100ms delay c a 5ms
  10100ms retire c
  10200ms clock b 0s
  10200ms clock c 0s
  11s join c
  14s local a
  21s local a
  """

const incidents_until_c_rejoins = """
   0.000  c     delay to a set to 3.000s
   9.000  b     clock set to true time +3600.000s
   9.000  b     ISOLATED: 2 of 2 neighbors disagree
   9.000  c     clock set to true time +3600.000s
   9.000  c     ISOLATED: 2 of 2 neighbors disagree
  10.010  b     trusted: 1 of 2 neighbors disagree
  10.010  c     trusted: 1 of 2 neighbors disagree
  10.100  c     delay to a set to 0.005s
  10.100  c     retired
  10.100  a     ISOLATED: 1 of 1 neighbors disagree
  10.100  b     ISOLATED: 1 of 1 neighbors disagree
  10.200  b     clock set to true time +0.000s
  10.200  b     trusted: 0 of 1 neighbors disagree
  10.200  c     clock set to true time +0.000s
  11.000  c     joining
  """

test "a member hears one that rejoins at once, and not in the next round" with scenarios {
  expect_history(c_rejoins, """
    History, in stamp order
    STAMP     NODE    WALL    TRUE  EVENT
    14.000#0  a     14.000  14.000  local event
    21.000#0  a     21.000  21.000  local event

    Refusals and faults, in the order they happened
      TRUE  NODE  INCIDENT
    {incidents_until_c_rejoins}
    11.010  c     admitted: 2 of 2 members agree
    11.010  a     starting: waiting for its neighbors' clocks
    11.020  a     trusted: 1 of 2 neighbors disagree

    2 stamped, 0 refused, 0 lost. Wall clocks alone would show 0 messages received before being sent.
    """)
}

test "if a rejoined member's probe is lost, its old answer doesn't stand in" with scenarios {
  loses_the_probe = "11008ms cut a c\n11500ms heal a c"
  expect_history(
    "{c_rejoins}\n{loses_the_probe}",
    """
      History, in stamp order
      STAMP     NODE    WALL    TRUE  EVENT
      21.000#0  a     21.000  21.000  local event

      Refusals and faults, in the order they happened
        TRUE  NODE  INCIDENT
      {incidents_until_c_rejoins}
      11.008  a     link with c cut
      11.010  c     admitted: 2 of 2 members agree
      11.010  a     starting: waiting for its neighbors' clocks
      11.500  a     link with c healed
      14.000  a     REFUSED local event: the node is starting
      20.010  a     trusted: 0 of 2 neighbors disagree

      1 stamped, 1 refused, 0 lost. Wall clocks alone would show 0 messages received before being sent.
      """,
  )
}
