// The helpers that worked examples share, and examples of a run as a whole. Each part of the
// cluster has its own examples beside it.
import ./parse { parse }
import ./storms { year }

// Runs steps, with `;` between them, on the nodes a, b and c.
fn run_steps(steps: Str) -> History { run(parse("nodes a b c\n" + steps.replace(";", "\n"))) }

// Each stamp, as node:time#counter. Nodes are numbered from 0.
pub fn stamps(steps: Str) -> Text {
  entries = run_steps(steps).entries
  entries.map(entry => "{entry.node}:{entry.stamp.time}#{entry.stamp.counter}").join(" ")
}

// The refusals, losses, changes of standing, verdicts and ignored steps, each as node@time.
pub fn troubles(steps: Str) -> Text {
  var seen = List<Text>()
  for note in run_steps(steps).notes {
    what = match note.incident {
      :refused(_, refusal) => "refused {refusal}"
      :lost(_) => "lost"
      :became(standing, _, _) => "{standing}"
      :ignored(obstacle) => "{obstacle}"
      :judged(verdict) => "{verdict}"
      :fault(_) | :shut_down(_) | :retired | :joining => continue
    }

    seen.push("{note.node}@{note.time} {what}")
  }

  seen.join(", ")
}

pub fn troubles_of(node: NodeId, steps: Str) -> Text {
  troubles(steps).split_text(", ").filter(trouble => trouble.starts_with("{node}@")).join(", ")
}

test "equal stamps are ordered by node" {
  expect stamps("1s local c; 1s local a") == "0:1000#0 2:1000#0"
}

test "the longest times and the fastest clocks don't overflow" {
  age = "36500y"
  settings = ["probe-every", "max-offset", "ceiling-lead", "delay"].map(name => "set {name} {age}")
  drifts = ["a", "b", "c"].map(name => "0s drift {name} +10000%")
  steps = "{settings.join(";")}; {drifts.join(";")}; {age} clock c -{age}; {age} request a b"

  // Each leg takes an age, on clocks that run 101 times as fast as true time.
  gain = 101 * 36_500 * year
  expect stamps(steps) == "0:{gain}#0 1:{2 * gain}#0 1:{2 * gain}#1 0:{3 * gain}#0"
}
