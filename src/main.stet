// causal [SCENARIO]
//
// Runs a scenario from the named file or standard input, and prints its history.
import cli
import io
import system
import ./simulator/cluster
import ./simulator/parse { BadLine, NoMembers, parse }
import ./simulator/report

// Simulates traffic and clock faults on nodes with hybrid logical clocks, and prints the history in
// stamp order, with every refusal. README.md says how to write a scenario.
data Options { scenario: cli.FileOrDash? }

Options is cli.Cli { scenario as "SCENARIO" }

// Prints the message on standard error, with any control characters escaped, and returns the code.
fn report_error(exit_code: u8, message: Str) -> u8 {
  io.report(exit_code, "causal: {system.unquoted_line(message)}")
}

fn main() -> u8 {
  options = cli.read<Options>("causal") catch e { return cli.report(e) }
  path = if options.scenario is some(file) { file.path() } else { none }
  input = io.reader_or_stdin(path).read_all() catch e { return report_error(2, "{e}") }
  scenario = parse(input) catch e {
    return match e {
      BadLine(bad) => report_error(1, "line {bad.line_number}: {bad.message}")
      NoMembers(_) => report_error(1, "the scenario names no nodes: begin it with 'nodes a b c'")
    }
  }

  text = report.render(cluster.run(scenario), scenario.names)
  io.with_stdout(add => add(text)) catch e {
    return report_error(3, "the output is incomplete: {e}")
  }

  0
}
