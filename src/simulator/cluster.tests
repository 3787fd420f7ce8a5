import ./parse { parse }
import ./storms { year }

// Runs steps, with `;` between them, on the nodes a, b and c.
fn run_steps(steps: Str) -> History { run(parse("nodes a b c\n" + steps.replace(";", "\n"))) }

// Each stamp, as node:time#counter. Nodes are numbered from 0.
pub fn stamps(steps: Str) -> Text {
  entries = run_steps(steps).entries
  entries.map(entry => "{entry.node}:{entry.stamp.time}#{entry.stamp.counter}").join(" ")
}

// The refusals, losses, changes of standing, verdicts and ignored steps, each as node@time.
pub fn troubles(steps: Str) -> Text {
  var seen = List<Text>()
  for note in run_steps(steps).notes {
    what = match note.incident {
      :refused(_, refusal) => "refused {refusal}"
      :lost(_) => "lost"
      :became(standing, _, _) => "{standing}"
      :ignored(obstacle) => "{obstacle}"
      :judged(verdict) => "{verdict}"
      :fault(_) | :shut_down(_) | :retired | :joining => continue
    }

    seen.push("{note.node}@{note.time} {what}")
  }

  seen.join(", ")
}

pub fn troubles_of(node: NodeId, steps: Str) -> Text {
  troubles(steps).split_text(", ").filter(trouble => trouble.starts_with("{node}@")).join(", ")
}

test "a slow server's reply is stamped after the request" {
  expect stamps("0s clock b -200ms; 1s request a b") == "0:1000#0 1:1000#1 1:1000#2 0:1010#0"
}

test "equal stamps are ordered by node" {
  expect stamps("1s local c; 1s local a") == "0:1000#0 2:1000#0"
}

test "max-offset sets how far a clock may be off, and how far ahead a stamp may be" {
  expect troubles("set max-offset 2s; 0s clock c +2s; 0s send c a; 3s wait") == ""
  expect troubles("set max-offset 2s; 0s clock c +2001ms") == "2@0 isolated"
  expect troubles("set max-offset 50ms; 0s drift c +100%; 55ms send c a; 56ms send c b")
    == "1@61 refused too_far_ahead(51)"
}

test "probe-every sets every round of probes, and delay how long they take" {
  expect troubles("set probe-every 10s; 25s drift c +100%; 1m wait") == "2@30010 isolated"
  expect troubles("set probe-every 100ms; 5s drift c +100%; 7s wait") == "2@5610 isolated"
  expect troubles("set delay 40ms; 5s drift c +100%; 7s wait") == "2@6080 isolated"
}

test "a clock that begins to drift after a quiet hour is isolated by the next probes" {
  drift = each("+100%", "-100%")
  expect troubles("1h drift c {drift}; 1h2s local c")
    == "2@3601010 isolated, 2@3602000 refused isolated"
}

test "a crashed node's clock counts neither for a neighbor nor against it" {
  expect troubles("0s crash a; 0s crash b; 0s restart c; 3s wait") == "2@0 starting, 2@2000 trusted"
  expect troubles("0s crash a; 0s crash b; 0s clock a +1h; 0s clock b +1h; 3s local c") == ""
}

test "the longest times and the fastest clocks don't overflow" {
  age = "36500y"
  settings = ["probe-every", "max-offset", "ceiling-lead", "delay"].map(name => "set {name} {age}")
  drifts = ["a", "b", "c"].map(name => "0s drift {name} +10000%")
  steps = "{settings.join(";")}; {drifts.join(";")}; {age} clock c -{age}; {age} request a b"

  // Each leg takes an age, on clocks that run 101 times as fast as true time.
  gain = 101 * 36_500 * year
  expect stamps(steps) == "0:{gain}#0 1:{2 * gain}#0 1:{2 * gain}#1 0:{3 * gain}#0"
}
