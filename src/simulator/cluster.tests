import ./parse { parse }

// Runs steps, with `;` between them, on the nodes a, b and c.
fn run_steps(steps: Str) -> History { run(parse("nodes a b c\n" + steps.replace(";", "\n"))) }

fn stamps(steps: Str) -> Text {
  entries = run_steps(steps).entries
  entries.map(entry => "{entry.node}:{entry.stamp.time}#{entry.stamp.counter}").join(" ")
}

// The refusals, losses and changes of standing, each with its node and time.
fn troubles(steps: Str) -> Text {
  var seen = List<Text>()
  for note in run_steps(steps).notes {
    what = match note.incident {
      :refused(_, refusal) => "refused {refusal}"
      :lost(_) => "lost"
      :became(standing, _) => "{standing}"
      :fault(_) => continue
    }

    seen.push("{note.node}@{note.time} {what}")
  }

  seen.join(", ")
}

test "a slow server's reply is stamped after the request" {
  expect stamps("0s clock b -200ms; 1s request a b") == "0:1000#0 1:1000#1 1:1000#2 0:1010#0"
}

test "equal stamps are ordered by node" {
  expect stamps("1s local c; 1s local a") == "0:1000#0 2:1000#0"
}

test "a clock that jumps is isolated at once, and rejoins unharmed when it's mended" {
  steps = "500ms clock c +1h; 500ms send c a; 3s send a c; 4s clock c 0s; 4s local c"
  expect troubles(steps)
    == "2@500 isolated, 2@500 refused isolated, 2@3005 refused isolated, 2@4000 trusted"
  expect stamps(steps) == "0:3000#0 2:4000#0"
}

test "a racing clock's messages are refused, and then the next probes isolate it" {
  expect troubles("0s drift c +100%; 900ms request c a; 2s wait")
    == "0@905 refused too_far_ahead(895), 2@1010 isolated"
}

test "neither a restart nor a cut frees a runaway" {
  expect troubles("0s clock c +1h; 1s restart c; 1s local c; 2s cut c; 1m local c")
    == "2@0 isolated, 2@1000 starting, 2@1000 refused starting, 2@1010 isolated, "
      + "2@60000 refused isolated"
}

test "a node that restarts alone stamps after its wait, and others refuse a bad stamp" {
  expect troubles("0s cut c; 0s restart c; 0s clock c +1h; 2500ms heal c; 2500ms send c a")
    == "2@0 starting, 2@2000 trusted, 0@2505 refused too_far_ahead(3599995)"
}

test "when every clock is moved alike, all rejoin at the next probes" {
  expect troubles("0s clock a +1h; 0s clock b +1h; 0s clock c +1h; 2s local a")
    == "0@0 isolated, 1@0 isolated, 2@0 isolated, 0@1010 trusted, 1@1010 trusted, 2@1010 trusted"
}

test "lopsided slow links isolate nobody" {
  expect troubles("0s delay a b 30s; 0s delay a c 30s; 2m local a") == ""
}

test "a cut loses a message, and a crashed node or a broken disk refuses one" {
  expect troubles("0s cut a b; 1s send b a; 1s send b c; 2s heal a b; 2s send b a") == "1@1000 lost"
  expect troubles("0s send a b; 1ms crash b") == "1@5 refused down"
  expect troubles("0s break-disk b; 0s send a b; 1s mend-disk b; 1s send a b")
    == "1@5 refused ceiling_not_saved"
}
