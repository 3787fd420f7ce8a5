// These tests run the real main on a simulated machine.
import server/scenarios { CommandResult, run_command, start_command, write_file }

const runaway: Str = embed "../examples/runaway.txt"
const runaway_output: Str = embed "../examples/runaway.out"
const faults: Str = embed "../examples/faults.txt"
const faults_output: Str = embed "../examples/faults.out"

fn with_tool(scene: fn()) {
  scenarios.run(main, autostart: false, files: [("runaway.txt", runaway)], scene)
}

pub fn expect_output(input: Str, stdout: Str) {
  with_tool(() => {
    expect run_command("", input: input) == CommandResult { stdout }
  })
}

// `printed` is the whole output, but for the last line feed, which a multi-line string drops.
pub fn expect_history(input: Str, printed: Str) { expect_output(input, "{printed}\n") }

test "prints the examples' histories, from a file or standard input" with scenarios {
  with_tool(() => {
    expect run_command("runaway.txt") == CommandResult { stdout: runaway_output }
    expect run_command(each("", "-"), input: faults) == CommandResult { stdout: faults_output }
  })
}

test "a bad scenario prints no history" with scenarios {
  with_tool(() => {
    expect run_command("", input: "nodes a\n1s local a\n2s local b\n") == CommandResult {
      exit_code: 1,
      stderr: "causal: line 3: no earlier 'nodes' line names 'b'\n",
    }

    expect run_command("", input: "") == CommandResult {
      exit_code: 1,
      stderr: "causal: the scenario names no nodes: begin it with 'nodes a b c'\n",
    }
  })
}

test "a missing file is named, and ends the tool with 2" with scenarios {
  name = each("x", "missing.txt")
  with_tool(() => {
    expect run_command(name)
      == CommandResult { exit_code: 2, stderr: "causal: \"{name}\": no such file or folder\n" }
  })
}

test "a reader that goes away ends the tool with 141" with scenarios {
  with_tool(() => {
    process = start_command("runaway.txt")
    process.close_output()
    expect process.wait_for_exit(1m) == 141
  })
}

test "a tight max-offset doesn't get a restarted node's message refused" with scenarios {
  input = """
    nodes a b c
    set max-offset 50ms
    1s local a
    1s restart a
    1020ms send a b
    """
  expect_history(input, """
    History, in stamp order
    STAMP    NODE   WALL   TRUE  EVENT
    1.000#0  a     1.000  1.000  local event
    1.051#0  a     1.020  1.020  send m1 to b
    1.051#1  b     1.025  1.025  receive m1 from a, stamped 1.051#0

    Refusals and faults, in the order they happened
     TRUE  NODE  INCIDENT
    1.000  a     restarted
    1.000  a     starting: waiting for its neighbors' clocks
    1.010  a     trusted: 0 of 2 neighbors disagree

    3 stamped, 0 refused, 0 lost. Wall clocks alone would show 0 messages received before being sent.
    """)
}

test "a lone carriage return ends a line, and its comment" with scenarios {
  expect_history(
    "nodes a b # two nodes\r1s send a b\r\n2s local b\r",
    """
      History, in stamp order
      STAMP    NODE   WALL   TRUE  EVENT
      1.000#0  a     1.000  1.000  send m1 to b
      1.005#0  b     1.005  1.005  receive m1 from a, stamped 1.000#0
      2.000#0  b     2.000  2.000  local event

      Refusals and faults, in the order they happened
      TRUE  NODE  INCIDENT

      3 stamped, 0 refused, 0 lost. Wall clocks alone would show 0 messages received before being sent.
      """,
  )
}

fn expect_mistake(input: Str, message: Str) {
  with_tool(() => {
    expect run_command("", input: input)
      == CommandResult { exit_code: 1, stderr: "causal: {message}\n" }
  })
}

test "a carriage return is one line end in an error, with or without a line feed" with scenarios {
  expect_mistake(
    "nodes a b\r\n\r1s local a\r2s local c\n",
    "line 4: no earlier 'nodes' line names 'c'",
  )
}

test "a name with a control character is a mistake" with scenarios {
  expect_mistake(
    "nodes a café\nnodes a\u{1}\n1s local a\n",
    "line 2: the name 'a\\x01' has a control character",
  )
}

test "a # directly after a word is a mistake" with scenarios {
  expect_mistake(
    "# two databases\nnodes db#1 db#2\n1s local db#2\n",
    "line 2: '#' can't be part of a word, and a comment needs a space before it",
  )
}

test "a no-break space is a mistake" with scenarios {
  expect_mistake(
    "nodes a b\u{a0}c\n1s local a\n",
    "line 1: U+00A0 is a space that doesn't separate words: use a plain one",
  )
}

test "a comment may hold anything" with scenarios {
  input = "#no space is needed here\nnodes a b\t#as in 1.000#0, or with a\u{a0}no-break space\n"
    + "1s send a b #m#1\n"
  expect_history(input, """
    History, in stamp order
    STAMP    NODE   WALL   TRUE  EVENT
    1.000#0  a     1.000  1.000  send m1 to b
    1.005#0  b     1.005  1.005  receive m1 from a, stamped 1.000#0

    Refusals and faults, in the order they happened
    TRUE  NODE  INCIDENT

    2 stamped, 0 refused, 0 lost. Wall clocks alone would show 0 messages received before being sent.
    """)
}

test "a duration that's too long is refused with the limit" with scenarios {
  expect_mistake(
    "nodes a\n1799301600000s local a\n",
    "line 2: expected a duration such as 250ms or 1.5s, of up to about 36,000 years, "
      + "not '1799301600000s'",
  )
}

test "a spare can't have a member's name" with scenarios {
  expect_mistake("nodes a b\nspares c a\n1s join c\n", "line 2: there's already a node named 'a'")
}

test "a step can be timed as in a real log" with scenarios {
  input = """
    nodes a b c
    1799301600s send a b
    """
  expect_history(input, """
    History, in stamp order
    STAMP             NODE            WALL            TRUE  EVENT
    1799301600.000#0  a     1799301600.000  1799301600.000  send m1 to b
    1799301600.005#0  b     1799301600.005  1799301600.005  receive m1 from a, stamped 1799301600.000#0

    Refusals and faults, in the order they happened
    TRUE  NODE  INCIDENT

    2 stamped, 0 refused, 0 lost. Wall clocks alone would show 0 messages received before being sent.
    """)
}

test "a late first step finds the readings and probes that slow links would have left"
    with scenarios {
  input = """
    nodes a b c d e
    set delay 700ms
    1799301600300ms clock a +1s
    1799301600300ms local a
    1799301600300ms clock b +1h
    1799301600300ms drift c -100%
    1799301600400ms local b
    1799301605s wait
    """
  expect_history(input, """
    History, in stamp order
    STAMP             NODE            WALL            TRUE  EVENT
    1799301601.300#0  a     1799301601.300  1799301600.300  local event

    Refusals and faults, in the order they happened
              TRUE  NODE  INCIDENT
    1799301600.300  a     clock set to true time +1.000s
    1799301600.300  b     clock set to true time +3600.000s
    1799301600.300  b     ISOLATED: 4 of 4 neighbors disagree
    1799301600.300  c     drift set to -100%
    1799301600.400  b     REFUSED local event: the node is isolated
    1799301602.400  c     ISOLATED: 3 of 4 neighbors disagree

    1 stamped, 1 refused, 0 lost. Wall clocks alone would show 0 messages received before being sent.
    """)
}

test "the last line has no commas in its numbers" with scenarios {
  input = "nodes a b\n0s clock b -200ms\n" + "1s send a b\n".repeat(1000)
  with_tool(() => {
    printed = run_command("", input: input).stdout
    expect printed.lines().last()
      == "2000 stamped, 0 refused, 0 lost. "
        + "Wall clocks alone would show 1000 messages received before being sent."
  })
}

test "a cut loses what's sent while it lasts, but not what's on its way" with scenarios {
  input = """
    nodes a b c
    1s request a b
    1002ms cut a b
    1100ms send a b
    1100ms send a c
    1200ms heal b
    1300ms send b a
    """
  expect_history(input, """
    History, in stamp order
    STAMP    NODE   WALL   TRUE  EVENT
    1.000#0  a     1.000  1.000  send m1 (request) to b
    1.005#0  b     1.005  1.005  receive m1 (request) from a, stamped 1.000#0
    1.005#1  b     1.005  1.005  send m2 (reply to m1) to a
    1.100#0  a     1.100  1.100  send m3 to b
    1.100#1  a     1.100  1.100  send m4 to c
    1.105#0  c     1.105  1.105  receive m4 from a, stamped 1.100#1
    1.300#0  b     1.300  1.300  send m5 to a
    1.305#0  a     1.305  1.305  receive m5 from b, stamped 1.300#0

    Refusals and faults, in the order they happened
     TRUE  NODE  INCIDENT
    1.002  a     link with b cut
    1.005  b     LOST m2 (reply to m1) to a: the link is cut
    1.100  a     LOST m3 to b: the link is cut
    1.200  b     all links healed

    8 stamped, 0 refused, 2 lost. Wall clocks alone would show 0 messages received before being sent.
    """)
}

test "a stamp is accepted up to max-offset ahead, and a refused one moves no clock" with scenarios {
  input = """
    nodes a b c
    set max-offset 50ms
    0s drift c +100%
    55ms send c a
    56ms send c b
    70ms local a
    70ms local b
    """
  expect_history(input, """
    History, in stamp order
    STAMP    NODE   WALL   TRUE  EVENT
    0.070#0  b     0.070  0.070  local event
    0.110#0  c     0.110  0.055  send m1 to a
    0.110#1  a     0.060  0.060  receive m1 from c, stamped 0.110#0
    0.110#2  a     0.070  0.070  local event
    0.112#0  c     0.112  0.056  send m2 to b

    Refusals and faults, in the order they happened
     TRUE  NODE  INCIDENT
    0.000  c     drift set to +100%
    0.061  b     REFUSED receive m2 from c, stamped 0.112#0: 0.051s in the future

    5 stamped, 1 refused, 0 lost. Wall clocks alone would show 1 message received before being sent.
    """)
}

test "a broken disk refuses only the events that pass the ceiling" with scenarios {
  input = """
    nodes a b
    1s local a
    1s break-disk a
    1100ms local a
    1101ms local a
    1200ms request b a
    1300ms mend-disk a
    1300ms send a b
    """
  expect_history(input, """
    History, in stamp order
    STAMP    NODE   WALL   TRUE  EVENT
    1.000#0  a     1.000  1.000  local event
    1.100#0  a     1.100  1.100  local event
    1.200#0  b     1.200  1.200  send m1 (request) to a
    1.300#0  a     1.300  1.300  send m2 to b
    1.305#0  b     1.305  1.305  receive m2 from a, stamped 1.300#0

    Refusals and faults, in the order they happened
     TRUE  NODE  INCIDENT
    1.000  a     disk broken
    1.101  a     REFUSED local event: the ceiling can't be saved
    1.205  a     REFUSED receive m1 (request) from b, stamped 1.200#0: the ceiling can't be saved
    1.300  a     disk mended

    5 stamped, 2 refused, 0 lost. Wall clocks alone would show 0 messages received before being sent.
    """)
}

test "steps run in order of time, the last setting holds, and a message can overtake"
    with scenarios {
  plan = """
    nodes a b
    set delay 1s
    200ms send a b
    100ms send a b
    150ms delay a b 10ms
    0s clock b -400ms
    set delay 300ms
    """
  printed = """
    History, in stamp order
    STAMP    NODE    WALL   TRUE  EVENT
    0.100#0  a      0.100  0.100  send m1 to b
    0.200#0  a      0.200  0.200  send m2 to b
    0.200#1  b     -0.190  0.210  receive m2 from a, stamped 0.200#0
    0.200#2  b      0.000  0.400  receive m1 from a, stamped 0.100#0

    Refusals and faults, in the order they happened
     TRUE  NODE  INCIDENT
    0.000  b     clock set to true time -0.400s
    0.150  a     delay to b set to 0.010s

    4 stamped, 0 refused, 0 lost. Wall clocks alone would show 2 messages received before being sent.
    """
  with_tool(() => {
    write_file("plan.txt", plan)
    expect run_command("plan.txt") == CommandResult { stdout: "{printed}\n" }
  })
}
