test "a cut loses a message, and a crashed node or a broken disk refuses one" {
  expect troubles("0s cut a b; 1s send b a; 1s send b c; 2s heal a b; 2s send b a") == "1@1000 lost"
  expect troubles("0s send a b; 1ms crash b") == "1@5 refused down"
  expect troubles("0s break-disk b; 0s send a b; 1s mend-disk b; 1s send a b")
    == "1@5 refused ceiling_not_saved"
}

test "ceiling-lead sets where a restarted node goes on from, up to max-offset" {
  steps = "set ceiling-lead 3s; 1s local a; 1s restart a; 2s local a"
  expect stamps("{steps}; set max-offset 4s") == "0:1000#0 0:4001#0"
  expect stamps("{steps}; set max-offset 2s") == "0:1000#0 0:3001#0"
}

test "with true clocks, a restarted node's message is accepted" (
  offset: u16,
  lead: u16,
  pause: u8,
) {
  (first, second) = ("set max-offset {offset}ms", "set ceiling-lead {lead}ms")
  settings = each("{first}; {second}", "{second}; {first}")
  steps = "{settings}; 1s local a; 1s restart a; {1010 + Int(pause)}ms send a b"
  expect troubles(steps) == "0@1000 starting, 0@1010 trusted"
}

test "stamps don't go back after a shut-down, though the clock has" {
  steps = "1s local a; 1010ms clock a -1h; 1020ms shut-down a; 1020ms clock a -200ms"
  expect stamps("{steps}; 1030ms restart a; 1050ms local a") == "0:1000#0 0:1001#0"
  expect stamps("{steps}; 1030ms retire a; 1030ms join a; 1050ms local a") == "0:1000#0 0:1001#0"
}

test "a shut-down gives back only what a fast neighbor's message has left of the lead" {
  steps = "set ceiling-lead 500ms; 0s clock b +300ms; 1s send b a; 1020ms shut-down a"
  expect run_steps(steps).notes.last()?.incident == :shut_down(205)
  expect stamps("{steps}; 1030ms restart a; 1050ms local a") == "1:1300#0 0:1300#1 0:1301#0"
}

test "after a crash, a shut-down gives back only a lead that's been saved since" {
  (crashed, planned) = ("1s local a; 1s restart a", "1060ms shut-down a; 1060ms restart a")
  expect stamps("{crashed}; {planned}; 1070ms local a") == "0:1000#0 0:1101#0"
  expect stamps("{crashed}; 1050ms local a; {planned}; 1070ms local a")
    == "0:1000#0 0:1101#0 0:1102#0"
}

test "after a shut-down, any neighbor that's within max-offset accepts a good node's message" (
  lag: u16,
  slack: u8,
  lead: u16,
) {
  settings = "set max-offset {Int(lag) + slack}ms; set ceiling-lead {lead}ms"
  steps = "0s clock b -{lag}ms; 1s local a; 1s shut-down a; 1s restart a; 1010ms send a b"
  expect troubles("{settings}; {steps}") == "0@1000 starting, 0@1010 trusted"
}
