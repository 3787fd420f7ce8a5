// Worked examples of the limits that README.md gives. If a change removes a limit, change both its
// test here and its line there.
import ./cluster { stamps, troubles, troubles_of }

// When a wrong clock can still stamp

test "a node that restarts alone stamps after its wait, and others refuse a bad stamp" {
  expect troubles("0s cut c; 0s restart c; 0s clock c +1h; 2500ms heal c; 2500ms send c a")
    == "2@0 starting, 2@2000 trusted, 0@2505 refused too_far_ahead(3599995)"
}

test "a startup wait that's shorter than a round trip ends before any answer arrives" {
  steps = "set delay 1100ms; 1s crash a; 1s clock a +1h; 2s restart a; 4100ms local a; 5s wait"
  expect troubles(steps) == "0@2000 starting, 0@4000 trusted, 0@4200 starting, 0@4200 isolated"
  expect stamps(steps) == "0:3604100#0"
}

test "a racing clock can finish its startup wait before the answers are back" {
  steps = "set delay 60ms; 0s drift c +10000%; 1s restart c; 1020ms local c; 2s wait"
  expect troubles(steps) == "2@1000 starting, 2@1020 trusted, 2@1120 starting, 2@1120 isolated"
  expect stamps(steps) == "2:103020#0"
}

test "a jump goes unseen until the new members' answers are back" {
  replaced = "spares d e; 3s join d; 3s join e; 3010ms retire b; 3010ms retire c"
  expect stamps("{replaced}; 3019ms clock a +1h; 3019ms local a; 3020ms local a") == "0:3603019#0"
}

test "an old answer from a neighbor that once had the same error hides a jump" {
  expect stamps("1s clock b +1h; 2500ms clock b 0s; 2600ms clock c +1h; 2700ms local c")
    == "2:3602700#0"
}

test "a node that drifts while it's cut off goes on stamping" {
  expect stamps("1s cut a; 1s drift a +100%; 1m local a") == "0:119000#0"
}

test "a runaway is freed by round trips that are long enough to explain it" {
  expect troubles("0s clock c +2s; 1500ms delay c a 3s; 6s wait") == "2@0 isolated, 2@5005 trusted"
}

test "a racing clock stretches its round trip, and is admitted or freed while it's far off" {
  joins = "spares x; set delay 50ms; 1s drift x +10000%; 1s join x; 1100ms local x"
  expect stamps(joins) == "3:11100#0"

  is_freed = "set delay 50ms; 1s drift a +10000%; 3s clock a 0s; 3100ms local a"
  expect troubles(is_freed) == "0@2100 isolated, 0@3100 trusted"
  expect stamps(is_freed) == "0:13100#0"
}

test "a dead member keeps its vote until it's retired" {
  steps = "0s crash b; 0s drift a +100%; 1m wait"
  expect troubles_of(0, steps) == ""
  expect troubles_of(0, "{steps}; 1m retire b") == "0@60000 isolated"
}

test "a runaway that's the last member keeps a good joiner out, and admits one like itself" {
  steps = "0s clock a +1h; 0s retire b; 0s retire c; 0s clock c +1h; 1s join b; 2s join c; 4s wait"
  expect troubles(steps)
    == "0@0 isolated, 0@0 starting, 1@1010 kept_out(1, 1), 2@2010 admitted(1, 1), 0@2020 trusted"
}

// When a good node can be stopped

test "a pair that disagrees stops, and retiring the runaway leaves the other stopped" {
  steps = "0s retire c; 1s clock b +1h; 3s retire b; 1m local a; 61s join c; 62s wait"
  expect troubles(steps)
    == "1@1000 isolated, 0@1010 isolated, 0@3000 starting, 0@60000 refused starting, "
      + "2@61010 admitted(1, 1), 0@61020 trusted"
}

test "a good node that hears only a bad one is held back until another agrees" {
  expect troubles("0s crash a; 0s clock b +1h; 0s restart c; 5s local c; 5s restart a; 7s wait")
    == "1@0 isolated, 2@0 starting, 2@5000 refused starting, 0@5000 starting, 2@5010 trusted, "
      + "0@5010 trusted"
}

test "clocks that go bad in turn isolate a good one until it hears that the first was mended" {
  steps = "0s delay c a 300ms; 900ms clock c +1h; 1100ms clock c 0s; 1900ms clock b -1h; 3s wait"
  expect troubles(steps)
    == "2@900 isolated, 2@1100 trusted, 1@1900 isolated, 0@2010 isolated, 0@2305 trusted"
}

test "a clock that drifts and is mended while it's cut off is stopped until it hears again" {
  steps = "0s cut c; 0s drift c +100%; 5s drift c 0%; 5s clock c 0s; 7s heal c; 9s wait"
  expect troubles(steps) == "2@5000 isolated, 2@8010 trusted"
}

test "no spare is admitted if every member is dead" {
  dead = "0s crash a; 0s crash b; 0s crash c; 1s retire a; 1s retire b; 1s retire c"
  expect troubles("spares x; {dead}; 2s join x; 1m local x")
    == "2@1000 last_member, 3@60000 refused not_a_member"
}

// When a good node's message can be refused

test "a node that stamped ahead has its messages refused until time has nearly caught up" {
  mended = "1s drift a +10000%; 1900ms local a; 1900ms drift a 0%; 1900ms clock a 0s"
  expect troubles_of(1, "{mended}; 5s send a b; 91394ms send a b; 91395ms send a b")
    == "1@5005 refused too_far_ahead(86895), 1@91399 refused too_far_ahead(501)"
}

test "when every clock is set back alike, a stamp that the receiver has passed is still refused" {
  steps = "1m request a b; 61s local b; 61s clock a -1m; 61s clock b -1m; 61s clock c -1m; "
    + "65s send a b"
  expect troubles(steps).ends_with(", 1@65005 refused too_far_ahead(55005)")
}

test "a good node passes on a fast neighbor's lead, and a slow one refuses it" {
  expect troubles("0s clock a +400ms; 0s clock c -200ms; 1s send a b; 1010ms send b c")
    == "2@1015 refused too_far_ahead(585)"
}

test "a shut-down gives nothing back if the node hasn't stamped since it started" {
  restarted = "set ceiling-lead 500ms; 0s clock b -300ms; 1s local a; 1010ms restart a"
  expect troubles_of(1, "{restarted}; 1050ms shut-down a; 1100ms restart a; 1200ms send a b")
    == "1@1205 refused too_far_ahead(596)"
}

test "a message that arrives in the millisecond of its sender's last ceiling can be refused" {
  steps =
    "set max-offset 50ms; set delay 0s; 1s local a; 1s restart a; 1s send a b; 1001ms send a c"
  expect troubles(steps) == "0@1000 starting, 0@1000 trusted, 1@1000 refused too_far_ahead(51)"
}
