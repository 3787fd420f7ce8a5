test "a clock that jumps is isolated at once, and rejoins unharmed when it's mended" {
  steps = "500ms clock c +1h; 500ms send c a; 3s send a c; 4s clock c 0s; 4s local c"
  expect troubles(steps)
    == "2@500 isolated, 2@500 refused isolated, 2@3005 refused isolated, 2@4000 trusted"
  expect stamps(steps) == "0:3000#0 2:4000#0"
}

test "a racing clock's messages are refused, and then the next probes isolate it" {
  expect troubles("0s drift c +100%; 900ms request c a; 2s wait")
    == "0@905 refused too_far_ahead(895), 2@1010 isolated"
}

test "neither a restart nor a cut frees a runaway" {
  expect troubles("0s clock c +1h; 1s restart c; 1s local c; 2s cut c; 1m local c")
    == "2@0 isolated, 2@1000 starting, 2@1000 refused starting, 2@1010 isolated, "
      + "2@60000 refused isolated"
}

test "a late answer doesn't free a runaway whose clock has stopped" {
  // The answers to the first probe agree with c, and arrive long after those that don't.
  steps = "0s delay a c 10s; 0s delay b c 10s; 1s drift c -100%; "
    + "1500ms delay a c 5ms; 1500ms delay b c 5ms; 11005ms local c"
  expect troubles(steps) == "2@2010 isolated, 2@11005 refused isolated"
}

test "a stopped clock's startup wait ends only when its neighbors answer" {
  steps = "0s cut c; 0s drift c -100%; 0s restart c; 1m local c; 1m heal c; 62s wait"
  expect troubles(steps) == "2@0 starting, 2@60000 refused starting, 2@61010 isolated"
}

test "a runaway that restarts doesn't stamp, though only half its neighbors can object" {
  expect stamps("0s clock c +1h; 1s crash a; 1s restart c; 2999ms local c; 3s local c") == ""
}

test "an isolated node needs half of all its neighbors to agree, even without a restart" {
  // After its restart, a hears only b, c and d, until e is back.
  steps = "nodes d e f; 0s crash e; 0s crash f; 0s restart a; 3s clock b +1h; 3s clock c +1h; "
    + "3s clock d -1h; 4500ms clock b 0s; 4500ms clock c 0s; 1h local a; 1h restart e; 1h2s local a"
  expect troubles_of(0, steps)
    == "0@0 starting, 0@10 trusted, 0@3010 starting, 0@3010 isolated, 0@5010 starting, "
      + "0@3600000 refused starting, 0@3600010 trusted"
}

test "an isolation outlasts a crash in the same instant, whether a jump or an answer began it" {
  restart_alone = "2s cut c; 2s restart c; 1h local c"
  expect stamps("1s clock c +1h; 1s crash c; {restart_alone}") == ""
  expect stamps("0s drift c +100%; 1010ms crash c; {restart_alone}") == ""
}

test "saving an isolation leaves the ceiling where it was" {
  expect stamps("1s local c; 1s clock c +1h; 1s restart c; 1s clock c 0s; 1050ms local c")
    == "2:1000#0 2:1101#0"
}

test "a broken disk keeps an isolation that has ended, until it's mended while the node is up" {
  freed = "0s clock c +1h; 1s break-disk c; 1s clock c 0s; 2s cut c"
  expect stamps("{freed}; 3s crash c; 3s mend-disk c; 3s restart c; 1m local c") == ""
  expect stamps("{freed}; 3s restart c; 3s mend-disk c; 1m local c") == ""
  expect stamps("{freed}; 3s mend-disk c; 3s restart c; 1m local c") == "2:60000#0"
}

test "when every clock is moved alike, all rejoin at the next probes" {
  expect troubles("0s clock a +1h; 0s clock b +1h; 0s clock c +1h; 2s local a")
    == "0@0 isolated, 1@0 isolated, 2@0 isolated, 0@1010 trusted, 1@1010 trusted, 2@1010 trusted"
}

test "lopsided slow links isolate nobody" {
  expect troubles("0s delay a b 30s; 0s delay a c 30s; 2m local a") == ""
}

test "startup-wait sets how long silent neighbors hold a node back" {
  expect troubles("set startup-wait 7s; 0s cut c; 0s restart c; 6999ms local c; 7s local c")
    == "2@0 starting, 2@6999 refused starting, 2@7000 trusted"
  expect troubles("set startup-wait 0s; 0s cut c; 0s restart c; 0s local c") == "2@0 trusted"
}

test "a clock whose drift wanders around zero keeps true time, and isn't isolated" {
  var steps = ""
  for second in 0..1200 {
    steps.add("{second}s drift a {if second % 2 == 0 { "+" } else { "-" }}0.001%; ")
  }

  steps.add("20m local a")
  expect troubles(steps) == ""
  expect stamps(steps) == "0:1200000#0"
}
