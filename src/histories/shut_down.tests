// What the command prints when a node is shut down.
import server/scenarios
import ../main { expect_history, expect_output }

const planned: Str = embed "../../examples/planned.txt"
const planned_output: Str = embed "../../examples/planned.out"

test "after a shut-down, a slow neighbor accepts a node's first message" with scenarios {
  expect_output(planned, planned_output)
}

test "a shut-down gives the lead back, but a crash or a restart doesn't" with scenarios {
  input = """
    nodes a b c
    1s local a
    1s local b
    1s local c
    1020ms shut-down a
    1020ms crash b
    1030ms restart a
    1030ms restart b
    1030ms restart c
    1050ms local a
    1050ms local b
    1050ms local c
    """
  expect_history(input, """
    History, in stamp order
    STAMP    NODE   WALL   TRUE  EVENT
    1.000#0  a     1.000  1.000  local event
    1.000#0  b     1.000  1.000  local event
    1.000#0  c     1.000  1.000  local event
    1.050#0  a     1.050  1.050  local event
    1.101#0  b     1.050  1.050  local event
    1.101#0  c     1.050  1.050  local event

    Refusals and faults, in the order they happened
     TRUE  NODE  INCIDENT
    1.020  a     shut down: ceiling lowered by 0.080s
    1.020  b     crashed
    1.030  a     restarted
    1.030  a     starting: waiting for its neighbors' clocks
    1.030  b     restarted
    1.030  b     starting: waiting for its neighbors' clocks
    1.030  c     restarted
    1.030  c     starting: waiting for its neighbors' clocks
    1.040  a     trusted: 0 of 2 neighbors disagree
    1.040  b     trusted: 0 of 2 neighbors disagree
    1.040  c     trusted: 0 of 2 neighbors disagree

    6 stamped, 0 refused, 0 lost. Wall clocks alone would show 0 messages received before being sent.
    """)
}

test "a node that's shut down and restarted at once goes on from 1 ms later" with scenarios {
  input = """
    nodes a
    0s clock a +200ms
    1s local a
    1s local a
    1s shut-down a
    1s restart a
    1s local a
    """
  expect_history(input, """
    History, in stamp order
    STAMP    NODE   WALL   TRUE  EVENT
    1.200#0  a     1.200  1.000  local event
    1.200#1  a     1.200  1.000  local event
    1.201#0  a     1.200  1.000  local event

    Refusals and faults, in the order they happened
     TRUE  NODE  INCIDENT
    0.000  a     clock set to true time +0.200s
    1.000  a     shut down: ceiling lowered by 0.100s
    1.000  a     restarted
    1.000  a     trusted: 0 of 0 neighbors disagree

    3 stamped, 0 refused, 0 lost. Wall clocks alone would show 0 messages received before being sent.
    """)
}

test "a shut-down stops short of a stamp that a fast neighbor's message moved ahead"
    with scenarios {
  input = """
    nodes a b c
    set ceiling-lead 500ms
    0s clock b +300ms
    1s send b a
    1020ms shut-down a
    1030ms restart a
    1050ms local a
    """
  expect_history(input, """
    History, in stamp order
    STAMP    NODE   WALL   TRUE  EVENT
    1.300#0  b     1.300  1.000  send m1 to a
    1.300#1  a     1.005  1.005  receive m1 from b, stamped 1.300#0
    1.301#0  a     1.050  1.050  local event

    Refusals and faults, in the order they happened
     TRUE  NODE  INCIDENT
    0.000  b     clock set to true time +0.300s
    1.020  a     shut down: ceiling lowered by 0.205s
    1.030  a     restarted
    1.030  a     starting: waiting for its neighbors' clocks
    1.040  a     trusted: 0 of 2 neighbors disagree

    3 stamped, 0 refused, 0 lost. Wall clocks alone would show 1 message received before being sent.
    """)
}

test "a shut-down neither makes a ceiling nor moves one that's been reached" with scenarios {
  input = """
    nodes a
    5s shut-down a
    5s clock a -5s
    6s restart a
    6s local a
    10s shut-down a
    10s clock a -8s
    11s restart a
    11s local a
    11100ms shut-down a
    """
  expect_history(input, """
    History, in stamp order
    STAMP    NODE   WALL    TRUE  EVENT
    1.000#0  a     1.000   6.000  local event
    3.000#0  a     3.000  11.000  local event

    Refusals and faults, in the order they happened
      TRUE  NODE  INCIDENT
     5.000  a     shut down
     5.000  a     clock set to true time -5.000s
     6.000  a     restarted
     6.000  a     trusted: 0 of 0 neighbors disagree
    10.000  a     shut down
    10.000  a     clock set to true time -8.000s
    11.000  a     restarted
    11.000  a     trusted: 0 of 0 neighbors disagree
    11.100  a     shut down

    2 stamped, 0 refused, 0 lost. Wall clocks alone would show 0 messages received before being sent.
    """)
}

test "a broken disk keeps its ceiling through a shut-down" with scenarios {
  input = """
    nodes a
    1s local a
    1010ms break-disk a
    1020ms shut-down a
    1030ms mend-disk a
    1040ms restart a
    1050ms local a
    """
  expect_history(input, """
    History, in stamp order
    STAMP    NODE   WALL   TRUE  EVENT
    1.000#0  a     1.000  1.000  local event
    1.101#0  a     1.050  1.050  local event

    Refusals and faults, in the order they happened
     TRUE  NODE  INCIDENT
    1.010  a     disk broken
    1.020  a     shut down
    1.030  a     disk mended
    1.040  a     restarted
    1.040  a     trusted: 0 of 0 neighbors disagree

    2 stamped, 0 refused, 0 lost. Wall clocks alone would show 0 messages received before being sent.
    """)
}

test "shutting a runaway down keeps its ceiling and its isolation" with scenarios {
  input = """
    nodes a b c
    1100ms local a
    1110ms clock a +1h
    1120ms shut-down a
    1200ms cut a
    1300ms restart a
    5s local a
    """
  expect_history(input, """
    History, in stamp order
    STAMP    NODE   WALL   TRUE  EVENT
    1.100#0  a     1.100  1.100  local event

    Refusals and faults, in the order they happened
     TRUE  NODE  INCIDENT
    1.110  a     clock set to true time +3600.000s
    1.110  a     ISOLATED: 2 of 2 neighbors disagree
    1.120  a     shut down
    1.200  a     all links cut
    1.300  a     restarted
    1.300  a     starting: waiting for its neighbors' clocks
    5.000  a     REFUSED local event: the node is starting

    1 stamped, 1 refused, 0 lost. Wall clocks alone would show 0 messages received before being sent.
    """)
}

test "a shut-down is ignored if the node is already down" with scenarios {
  input = """
    nodes a b c
    1s local a
    1010ms crash a
    1020ms shut-down a
    1030ms restart a
    1050ms local a
    2s shut-down b
    2s shut-down b
    2s local b
    2s request a b
    """
  expect_history(input, """
    History, in stamp order
    STAMP    NODE   WALL   TRUE  EVENT
    1.000#0  a     1.000  1.000  local event
    1.101#0  a     1.050  1.050  local event
    2.000#0  a     2.000  2.000  send m1 (request) to b

    Refusals and faults, in the order they happened
     TRUE  NODE  INCIDENT
    1.010  a     crashed
    1.020  a     shut-down ignored: it's already down
    1.030  a     restarted
    1.030  a     starting: waiting for its neighbors' clocks
    1.040  a     trusted: 0 of 2 neighbors disagree
    2.000  b     shut down
    2.000  b     shut-down ignored: it's already down
    2.000  b     REFUSED local event: the node is down
    2.005  b     REFUSED receive m1 (request) from a, stamped 2.000#0: the node is down

    3 stamped, 2 refused, 0 lost. Wall clocks alone would show 0 messages received before being sent.
    """)
}

test "a node can be shut down while it's outside or joining" with scenarios {
  input = """
    nodes a b c
    spares d
    1100ms local a
    1110ms retire a
    1120ms shut-down a
    1130ms join a
    1150ms local a
    3100ms join d
    3101ms shut-down d
    3200ms local d
    3300ms restart d
    3400ms local d
    """
  expect_history(input, """
    History, in stamp order
    STAMP    NODE   WALL   TRUE  EVENT
    1.100#0  a     1.100  1.100  local event
    1.150#0  a     1.150  1.150  local event
    3.400#0  d     3.400  3.400  local event

    Refusals and faults, in the order they happened
     TRUE  NODE  INCIDENT
    1.110  a     retired
    1.120  a     shut down: ceiling lowered by 0.080s
    1.130  a     joining
    1.140  a     admitted: 2 of 2 members agree
    3.100  d     joining
    3.101  d     shut down
    3.200  d     REFUSED local event: the node isn't a member
    3.300  d     restarted
    3.310  d     admitted: 2 of 3 members agree

    3 stamped, 1 refused, 0 lost. Wall clocks alone would show 0 messages received before being sent.
    """)
}
