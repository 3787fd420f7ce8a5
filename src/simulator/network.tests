fn arrivals(edit network: Network<Char>, deadline: Millis) -> Text {
  var seen = ""
  while network.next_due(deadline) is some(due) { seen.add("{due.packet}{due.time} ") }
  seen
}

test "packets arrive by time and then in order, and one can overtake another" {
  var network = Network.new<Char>(2, 50)
  expect network.send(0, 0, 1, 'a')
  network.set_delay(0, 1, 5)
  for packet in "bcd".chars { expect network.send(1, 0, 1, packet) }
  expect network.send(1, 1, 0, 'e')
  expect arrivals(edit network, 50) == "b6 c6 d6 a50 "
  expect arrivals(edit network, 51) == "e51 "
}

test "a cut loses what's sent either way, until it's healed" {
  var network = Network.new<Char>(3, 5)
  expect network.send(0, 0, 1, 'a')
  network.set_cut(0, 1, true)
  expect not network.send(1, 0, 1, 'b') and not network.send(1, 1, 0, 'c')
  expect network.send(1, 0, 2, 'd')
  network.set_cut(1, 0, false)
  expect network.send(2, 0, 1, 'e')
  expect arrivals(edit network, 99) == "a5 d6 e7 "
}
