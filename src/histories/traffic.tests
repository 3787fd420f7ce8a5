// What the command prints of messages and their refusals, and of steps that come late.
import server/scenarios
import ../main { expect_history }

test "a stamp is accepted up to max-offset ahead, and a refused one moves no clock" with scenarios {
  input = """
    nodes a b c
    set max-offset 50ms
    0s drift c +100%
    55ms send c a
    56ms send c b
    70ms local a
    70ms local b
    """
  expect_history(input, """
    History, in stamp order
    STAMP    NODE   WALL   TRUE  EVENT
    0.070#0  b     0.070  0.070  local event
    0.110#0  c     0.110  0.055  send m1 to a
    0.110#1  a     0.060  0.060  receive m1 from c, stamped 0.110#0
    0.110#2  a     0.070  0.070  local event
    0.112#0  c     0.112  0.056  send m2 to b

    Refusals and faults, in the order they happened
     TRUE  NODE  INCIDENT
    0.000  c     drift set to +100%
    0.061  b     REFUSED receive m2 from c, stamped 0.112#0: 0.051s in the future

    5 stamped, 1 refused, 0 lost. Wall clocks alone would show 1 message received before being sent.
    """)
}

test "a cut loses what's sent while it lasts, but not what's on its way" with scenarios {
  input = """
    nodes a b c
    1s request a b
    1002ms cut a b
    1100ms send a b
    1100ms send a c
    1200ms heal b
    1300ms send b a
    """
  expect_history(input, """
    History, in stamp order
    STAMP    NODE   WALL   TRUE  EVENT
    1.000#0  a     1.000  1.000  send m1 (request) to b
    1.005#0  b     1.005  1.005  receive m1 (request) from a, stamped 1.000#0
    1.005#1  b     1.005  1.005  send m2 (reply to m1) to a
    1.100#0  a     1.100  1.100  send m3 to b
    1.100#1  a     1.100  1.100  send m4 to c
    1.105#0  c     1.105  1.105  receive m4 from a, stamped 1.100#1
    1.300#0  b     1.300  1.300  send m5 to a
    1.305#0  a     1.305  1.305  receive m5 from b, stamped 1.300#0

    Refusals and faults, in the order they happened
     TRUE  NODE  INCIDENT
    1.002  a     link with b cut
    1.005  b     LOST m2 (reply to m1) to a: the link is cut
    1.100  a     LOST m3 to b: the link is cut
    1.200  b     all links healed

    8 stamped, 0 refused, 2 lost. Wall clocks alone would show 0 messages received before being sent.
    """)
}

test "a broken disk refuses only the events that pass the ceiling" with scenarios {
  input = """
    nodes a b
    1s local a
    1s break-disk a
    1100ms local a
    1101ms local a
    1200ms request b a
    1300ms mend-disk a
    1300ms send a b
    """
  expect_history(input, """
    History, in stamp order
    STAMP    NODE   WALL   TRUE  EVENT
    1.000#0  a     1.000  1.000  local event
    1.100#0  a     1.100  1.100  local event
    1.200#0  b     1.200  1.200  send m1 (request) to a
    1.300#0  a     1.300  1.300  send m2 to b
    1.305#0  b     1.305  1.305  receive m2 from a, stamped 1.300#0

    Refusals and faults, in the order they happened
     TRUE  NODE  INCIDENT
    1.000  a     disk broken
    1.101  a     REFUSED local event: the ceiling can't be saved
    1.205  a     REFUSED receive m1 (request) from b, stamped 1.200#0: the ceiling can't be saved
    1.300  a     disk mended

    5 stamped, 2 refused, 0 lost. Wall clocks alone would show 0 messages received before being sent.
    """)
}

test "a tight max-offset doesn't get a restarted node's message refused" with scenarios {
  input = """
    nodes a b c
    set max-offset 50ms
    1s local a
    1s restart a
    1020ms send a b
    """
  expect_history(input, """
    History, in stamp order
    STAMP    NODE   WALL   TRUE  EVENT
    1.000#0  a     1.000  1.000  local event
    1.051#0  a     1.020  1.020  send m1 to b
    1.051#1  b     1.025  1.025  receive m1 from a, stamped 1.051#0

    Refusals and faults, in the order they happened
     TRUE  NODE  INCIDENT
    1.000  a     restarted
    1.000  a     starting: waiting for its neighbors' clocks
    1.010  a     trusted: 0 of 2 neighbors disagree

    3 stamped, 0 refused, 0 lost. Wall clocks alone would show 0 messages received before being sent.
    """)
}

test "a step can be timed as in a real log" with scenarios {
  input = """
    nodes a b c
    1799301600s send a b
    """
  expect_history(input, """
    History, in stamp order
    STAMP             NODE            WALL            TRUE  EVENT
    1799301600.000#0  a     1799301600.000  1799301600.000  send m1 to b
    1799301600.005#0  b     1799301600.005  1799301600.005  receive m1 from a, stamped 1799301600.000#0

    Refusals and faults, in the order they happened
    TRUE  NODE  INCIDENT

    2 stamped, 0 refused, 0 lost. Wall clocks alone would show 0 messages received before being sent.
    """)
}

test "a late first step finds the readings and probes that slow links would have left"
    with scenarios {
  input = """
    nodes a b c d e
    set delay 700ms
    1799301600300ms clock a +1s
    1799301600300ms local a
    1799301600300ms clock b +1h
    1799301600300ms drift c -100%
    1799301600400ms local b
    1799301605s wait
    """
  expect_history(input, """
    History, in stamp order
    STAMP             NODE            WALL            TRUE  EVENT
    1799301601.300#0  a     1799301601.300  1799301600.300  local event

    Refusals and faults, in the order they happened
              TRUE  NODE  INCIDENT
    1799301600.300  a     clock set to true time +1.000s
    1799301600.300  b     clock set to true time +3600.000s
    1799301600.300  b     ISOLATED: 4 of 4 neighbors disagree
    1799301600.300  c     drift set to -100%
    1799301600.400  b     REFUSED local event: the node is isolated
    1799301602.400  c     ISOLATED: 3 of 4 neighbors disagree

    1 stamped, 1 refused, 0 lost. Wall clocks alone would show 0 messages received before being sent.
    """)
}
