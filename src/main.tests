// These tests run the real main on a simulated machine. This file has the command's input, exit
// codes and mistakes, and histories/ has what it prints of each kind of run.
import server/scenarios { CommandResult, run_command, start_command, write_file }

const runaway: Str = embed "../examples/runaway.txt"
const runaway_output: Str = embed "../examples/runaway.out"
const faults: Str = embed "../examples/faults.txt"
const faults_output: Str = embed "../examples/faults.out"

fn with_tool(scene: fn()) {
  scenarios.run(main, autostart: false, files: [("runaway.txt", runaway)], scene)
}

pub fn expect_output(input: Str, stdout: Str) {
  with_tool(() => {
    expect run_command("", input: input) == CommandResult { stdout }
  })
}

// `printed` is the whole output, but for the last line feed, which a multi-line string drops.
pub fn expect_history(input: Str, printed: Str) { expect_output(input, "{printed}\n") }

// A mistake ends the tool with 1, and no history is printed.
fn expect_mistake(input: Str, message: Str) {
  with_tool(() => {
    expect run_command("", input: input)
      == CommandResult { exit_code: 1, stderr: "causal: {message}\n" }
  })
}

// Input and output

test "prints the examples' histories, from a file or standard input" with scenarios {
  with_tool(() => {
    expect run_command("runaway.txt") == CommandResult { stdout: runaway_output }
    expect run_command(each("", "-"), input: faults) == CommandResult { stdout: faults_output }
  })
}

test "steps run in order of time, the last setting holds, and a message can overtake"
    with scenarios {
  plan = """
    nodes a b
    set delay 1s
    200ms send a b
    100ms send a b
    150ms delay a b 10ms
    0s clock b -400ms
    set delay 300ms
    """
  printed = """
    History, in stamp order
    STAMP    NODE    WALL   TRUE  EVENT
    0.100#0  a      0.100  0.100  send m1 to b
    0.200#0  a      0.200  0.200  send m2 to b
    0.200#1  b     -0.190  0.210  receive m2 from a, stamped 0.200#0
    0.200#2  b      0.000  0.400  receive m1 from a, stamped 0.100#0

    Refusals and faults, in the order they happened
     TRUE  NODE  INCIDENT
    0.000  b     clock set to true time -0.400s
    0.150  a     delay to b set to 0.010s

    4 stamped, 0 refused, 0 lost. Wall clocks alone would show 2 messages received before being sent.
    """
  with_tool(() => {
    write_file("plan.txt", plan)
    expect run_command("plan.txt") == CommandResult { stdout: "{printed}\n" }
  })
}

test "a lone carriage return ends a line, and its comment" with scenarios {
  expect_history(
    "nodes a b # two nodes\r1s send a b\r\n2s local b\r",
    """
      History, in stamp order
      STAMP    NODE   WALL   TRUE  EVENT
      1.000#0  a     1.000  1.000  send m1 to b
      1.005#0  b     1.005  1.005  receive m1 from a, stamped 1.000#0
      2.000#0  b     2.000  2.000  local event

      Refusals and faults, in the order they happened
      TRUE  NODE  INCIDENT

      3 stamped, 0 refused, 0 lost. Wall clocks alone would show 0 messages received before being sent.
      """,
  )
}

test "a comment may hold anything" with scenarios {
  input = "#no space is needed here\nnodes a b\t#as in 1.000#0, or with a\u{a0}no-break space\n"
    + "1s send a b #m#1\n"
  expect_history(input, """
    History, in stamp order
    STAMP    NODE   WALL   TRUE  EVENT
    1.000#0  a     1.000  1.000  send m1 to b
    1.005#0  b     1.005  1.005  receive m1 from a, stamped 1.000#0

    Refusals and faults, in the order they happened
    TRUE  NODE  INCIDENT

    2 stamped, 0 refused, 0 lost. Wall clocks alone would show 0 messages received before being sent.
    """)
}

test "the last line has no commas in its numbers" with scenarios {
  input = "nodes a b\n0s clock b -200ms\n" + "1s send a b\n".repeat(1000)
  with_tool(() => {
    printed = run_command("", input: input).stdout
    expect printed.lines().last()
      == "2000 stamped, 0 refused, 0 lost. "
        + "Wall clocks alone would show 1000 messages received before being sent."
  })
}

// Exit codes other than 0 and 1

test "a missing file is named, and ends the tool with 2" with scenarios {
  name = each("x", "missing.txt")
  with_tool(() => {
    expect run_command(name)
      == CommandResult { exit_code: 2, stderr: "causal: \"{name}\": no such file or folder\n" }
  })
}

test "a reader that goes away ends the tool with 141" with scenarios {
  with_tool(() => {
    process = start_command("runaway.txt")
    process.close_output()
    expect process.wait_for_exit(1m) == 141
  })
}

// Mistakes in a scenario

test "a step can't use a node that wasn't named" with scenarios {
  expect_mistake("nodes a\n1s local a\n2s local b\n", "line 3: no earlier 'nodes' line names 'b'")
}

test "a scenario has to name a node" with scenarios {
  expect_mistake("", "the scenario names no nodes: begin it with 'nodes a b c'")
}

test "a carriage return is one line end in an error, with or without a line feed" with scenarios {
  expect_mistake(
    "nodes a b\r\n\r1s local a\r2s local c\n",
    "line 4: no earlier 'nodes' line names 'c'",
  )
}

test "a name with a control character is a mistake" with scenarios {
  expect_mistake(
    "nodes a café\nnodes a\u{1}\n1s local a\n",
    "line 2: the name 'a\\x01' has a control character",
  )
}

test "a # directly after a word is a mistake" with scenarios {
  expect_mistake(
    "# two databases\nnodes db#1 db#2\n1s local db#2\n",
    "line 2: '#' can't be part of a word, and a comment needs a space before it",
  )
}

test "a no-break space is a mistake" with scenarios {
  expect_mistake(
    "nodes a b\u{a0}c\n1s local a\n",
    "line 1: U+00A0 is a space that doesn't separate words: use a plain one",
  )
}

test "a duration that's too long is refused with the limit" with scenarios {
  expect_mistake(
    "nodes a\n1799301600000s local a\n",
    "line 2: expected a duration such as 250ms or 1.5s, of up to about 36,000 years, "
      + "not '1799301600000s'",
  )
}

test "a spare can't have a member's name" with scenarios {
  expect_mistake("nodes a b\nspares c a\n1s join c\n", "line 2: there's already a node named 'a'")
}
