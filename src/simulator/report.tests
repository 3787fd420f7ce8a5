import ./cluster { run }
import ./history { Entry, Note }
import ./storms { storm_with_or_without_turnover }

// Reads a time such as -1.250 back into milliseconds.
fn read_time(word: Str) -> Millis? {
  (whole, some(fraction)) = word.cut('.') else return none
  if fraction.size != 3 { return none }
  "{whole}{fraction}".to_int()
}

fn read_stamp(word: Str) -> Stamp? {
  (time, some(counter)) = word.cut('#') else return none
  Stamp { time: try read_time(time), counter: try u16.of(try counter.to_int()) }
}

// Whether these words begin with the event, and name its message, its peer and any stamp on it.
fn tells_of(words: [Str], event: Event, names: [Text]) -> Bool {
  text = words.join(" ")
  match event {
    :local => text.starts_with("local event")
    :sending(message) =>
      text.starts_with("send m{message.number} ") and text.contains(" to {names[message.to]}")
    :receipt(message, sent, _) => {
      (_, some(rest)) = text.cut_text(" from {names[message.from]}, stamped ") else return false
      text.starts_with("receive m{message.number} ") and read_stamp(rest.cut(':').0) == sent
    }
  }
}

test "each stamp, refusal and loss of any storm is printed, in order" (seed: u32) {
  scenario = storm_with_or_without_turnover(seed, :everywhere)
  (history, names) = (run(scenario), scenario.names)
  text = render(history, names)
  lines = text.lines()
  expect lines.size == history.entries.size + history.notes.size + 7

  for index, entry in history.entries {
    words = lines[2 + index].words().list()
    expect read_stamp(words[0]) == entry.stamp and words[1] == names[entry.node]
    expect read_time(words[2]) == entry.wall and read_time(words[3]) == entry.time
    expect tells_of(words[4..], entry.event, names)
  }

  var refused = 0, lost = 0
  for index, note in history.notes {
    words = lines[history.entries.size + 5 + index].words().list()
    expect read_time(words[0]) == note.time and words[1] == names[note.node]
    match note.incident {
      :refused(event, _) => {
        expect words[2] == "REFUSED" and tells_of(words[3..], event, names)
        refused += 1
      }
      :lost(message) => {
        expect words[2] == "LOST" and words[3] == "m{message.number}"
        lost += 1
      }
      else => expect words[2] != "REFUSED" and words[2] != "LOST"
    }
  }

  summary = "{history.entries.size} stamped, {refused} refused, {lost} lost."
  expect lines[lines.size - 1].starts_with(summary)
}

test "the summary counts the receipts whose wall clock is before their sending's" (seed: u32) {
  scenario = storm_with_or_without_turnover(seed, :everywhere)
  history = run(scenario)
  var wall_at_sending = Map<Int, Millis>(), backward = 0
  for entry in history.entries {
    match entry.event {
      :local => {}
      :sending(message) => wall_at_sending[message.number] = entry.wall
      :receipt(message, _, _) => {
        sent_at = wall_at_sending.get(message.number) else panic("a sending comes first")
        if entry.wall < sent_at { backward += 1 }
      }
    }
  }

  expect summary(history).contains(" would show {backward} message")
}

type Tally = Int where 0 <= it <= 2000

test "each number in the summary reads back as plain digits" (
  backward: Tally,
  refused: Tally,
  lost: Tally,
) {
  (message, stamp) = (Message { number: 1, kind: :plain, from: 1, to: 0 }, Stamp { time: 1 })
  receipt = Entry { time: 1, node: 0, wall: 0, stamp, event: :receipt(message, stamp, 1) }
  refusals = List.filled(refused, Note { time: 1, node: 0, incident: :refused(:local, :down) })
  losses = List.filled(lost, Note { time: 1, node: 1, incident: :lost(message) })
  line = summary(History { entries: List.filled(backward, receipt), notes: refusals + losses })
  expect line.words().filter_map(word => word.to_int()) == [backward, refused, lost, backward]
  expect line.contains(if backward == 1 { " message received" } else { " messages received" })
}

fn fault_line(fault: Fault) -> Text { fault_text(fault, ["a", "b", "c"]) }

test fault_line {
  :set_clock(-1)         => "clock set to true time -0.001s"
  :set_clock(1500)       => "clock set to true time +1.500s"
  :set_drift(-1_000_000) => "drift set to -100%"
  :set_drift(-1)         => "drift set to -0.0001%"
  :set_drift(0)          => "drift set to +0%"
  :set_drift(5000)       => "drift set to +0.5%"
  :cut(1)                => "link with b cut"
  :heal(none)            => "all links healed"
  :set_delay(2, 61_005)  => "delay to c set to 61.005s"
}
