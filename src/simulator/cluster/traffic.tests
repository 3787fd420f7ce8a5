test "a slow server's reply is stamped after the request" {
  expect stamps("0s clock b -200ms; 1s request a b") == "0:1000#0 1:1000#1 1:1000#2 0:1010#0"
}

test "max-offset sets how far a clock may be off, and how far ahead a stamp may be" {
  expect troubles("set max-offset 2s; 0s clock c +2s; 0s send c a; 3s wait") == ""
  expect troubles("set max-offset 2s; 0s clock c +2001ms") == "2@0 isolated"
  expect troubles("set max-offset 50ms; 0s drift c +100%; 55ms send c a; 56ms send c b")
    == "1@61 refused too_far_ahead(51)"
}

test "probe-every sets every round of probes, and delay how long they take" {
  expect troubles("set probe-every 10s; 25s drift c +100%; 1m wait") == "2@30010 isolated"
  expect troubles("set probe-every 100ms; 5s drift c +100%; 7s wait") == "2@5610 isolated"
  expect troubles("set delay 40ms; 5s drift c +100%; 7s wait") == "2@6080 isolated"
}

test "a clock that begins to drift after a quiet hour is isolated by the next probes" {
  drift = each("+100%", "-100%")
  expect troubles("1h drift c {drift}; 1h2s local c")
    == "2@3601010 isolated, 2@3602000 refused isolated"
}

test "a crashed node's clock counts neither for a neighbor nor against it" {
  expect troubles("0s crash a; 0s crash b; 0s restart c; 3s wait") == "2@0 starting, 2@2000 trusted"
  expect troubles("0s crash a; 0s crash b; 0s clock a +1h; 0s clock b +1h; 3s local c") == ""
}
