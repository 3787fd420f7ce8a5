// These tests run the real main on a simulated machine.
import server/scenarios { CommandResult, run_command, start_command }

const runaway: Str = embed "../examples/runaway.txt"
const runaway_output: Str = embed "../examples/runaway.out"
const faults: Str = embed "../examples/faults.txt"
const faults_output: Str = embed "../examples/faults.out"

fn with_tool(scene: fn()) {
  scenarios.run(main, autostart: false, files: [("runaway.txt", runaway)], scene)
}

test "prints the examples' histories, from a file or standard input" with scenarios {
  with_tool(() => {
    expect run_command("runaway.txt") == CommandResult { stdout: runaway_output }
    expect run_command(each("", "-"), input: faults) == CommandResult { stdout: faults_output }
  })
}

test "a bad scenario prints no history" with scenarios {
  with_tool(() => {
    expect run_command("", input: "nodes a\n1s local a\n2s local b\n") == CommandResult {
      exit_code: 1,
      stderr: "causal: line 3: no earlier 'nodes' line names 'b'\n",
    }

    expect run_command("", input: "") == CommandResult {
      exit_code: 1,
      stderr: "causal: the scenario names no nodes: begin it with 'nodes a b c'\n",
    }

    expect run_command("x")
      == CommandResult { exit_code: 2, stderr: "causal: \"x\": no such file or folder\n" }
  })
}

test "a reader that goes away ends the tool with 141" with scenarios {
  with_tool(() => {
    process = start_command("runaway.txt")
    process.close_output()
    expect process.wait_for_exit(1m) == 141
  })
}
