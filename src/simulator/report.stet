// Lays out a history for people to read.
import unicode
import ../core/node { Standing }
import ../core/refusal { Refusal }
import ../core/stamp { Millis, Stamp }
import ./hardware_clock { Percent }
import ./history { Event, History, Incident, Message }
import ./network { NodeId }
import ./scenario { Fault }

fn seconds(time: Millis) -> Text {
  "{if time < 0 { "-" } else { "" }}{time.abs() / 1000}.{(time.abs() % 1000).zero_pad(3)}"
}

fn stamp_text(stamp: Stamp) -> Text { "{seconds(stamp.time)}#{stamp.counter}" }

fn plus_sign(number: Int) -> Str {
  if number < 0 { "" } else { "+" }
}

fn message_text(message: Message) -> Text {
  match message.kind {
    :plain => "m{message.number}"
    :request => "m{message.number} (request)"
    :reply(to_number) => "m{message.number} (reply to m{to_number})"
  }
}

fn event_text(event: Event, names: [Text]) -> Text {
  match event {
    :local => "local event"
    :sending(message) => "send {message_text(message)} to {names[message.to]}"
    :receipt(message, sent, _) =>
      "receive {message_text(message)} from {names[message.from]}, stamped {stamp_text(sent)}"
  }
}

fn refusal_text(refusal: Refusal) -> Text {
  match refusal {
    :too_far_ahead(by) => "{seconds(by)}s in the future"
    :ceiling_not_saved => "the ceiling can't be saved"
    :isolated => "the node is isolated"
    :starting => "the node is starting"
    :down => "the node is down"
    :not_a_member => "the node isn't a member"
  }
}

fn links_text(peer: NodeId?, names: [Text]) -> Text {
  if peer is some(other) { "link with {names[other]}" } else { "all links" }
}

fn fault_text(fault: Fault, names: [Text]) -> Text {
  match fault {
    :set_clock(offset) => "clock set to true time {plus_sign(offset)}{seconds(offset)}s"
    :set_drift(drift) => {
      percent = Percent.units(drift).text().without_trailing_zeros()
      "drift set to {plus_sign(drift)}{percent}%"
    }
    :crash => "crashed"
    :restart => "restarted"
    :break_disk => "disk broken"
    :mend_disk => "disk mended"
    :cut(peer) => "{links_text(peer, names)} cut"
    :heal(peer) => "{links_text(peer, names)} healed"
    :set_delay(to, delay) => "delay to {names[to]} set to {seconds(delay)}s"
  }
}

fn standing_text(standing: Standing, against: Int, neighbors: Int) -> Text {
  match standing {
    :starting => "starting: waiting for its neighbors' clocks"
    :isolated => "ISOLATED: {against} of {neighbors} neighbors disagree"
    :trusted => "trusted: {against} of {neighbors} neighbors disagree"
  }
}

fn incident_text(incident: Incident, names: [Text]) -> Text {
  match incident {
    :refused(event, refusal) => "REFUSED {event_text(event, names)}: {refusal_text(refusal)}"
    :lost(message) => "LOST {message_text(message)} to {names[message.to]}: the link is cut"
    :fault(fault) => fault_text(fault, names)
    :became(standing, against, neighbors) => standing_text(standing, against, neighbors)
    :shut_down(0) => "shut down"
    :shut_down(fall) => "shut down: ceiling lowered by {seconds(fall)}s"
    :retired => "retired"
    :joining => "joining"
    :judged(:admitted(agreeing, members)) => "admitted: {agreeing} of {members} members agree"
    :judged(:kept_out(against, members)) => "KEPT OUT: {against} of {members} members disagree"
    :ignored(:already_down) => "shut-down ignored: it's already down"
    :ignored(:last_member) => "retire ignored: it's the last member"
    :ignored(:already_outside) => "retire ignored: it's already outside"
    :ignored(:not_outside) => "join ignored: it isn't outside"
  }
}

fn entries_table(history: History, names: [Text]) -> Text {
  var rows: List<List<Text>> = [["STAMP", "NODE", "WALL", "TRUE", "EVENT"]]
  for entry in history.entries {
    (wall, time) = (seconds(entry.wall), seconds(entry.time))
    event = event_text(entry.event, names)
    rows.push([stamp_text(entry.stamp), names[entry.node], wall, time, event])
  }

  unicode.format_table(rows, [:left, :left, :right, :right])
}

fn notes_table(history: History, names: [Text]) -> Text {
  var rows: List<List<Text>> = [["TRUE", "NODE", "INCIDENT"]]
  for note in history.notes {
    rows.push([seconds(note.time), names[note.node], incident_text(note.incident, names)])
  }

  unicode.format_table(rows, [:right])
}

fn summary(history: History) -> Text {
  refused = history.notes.count(note => note.incident is :refused(_, _))
  lost = history.notes.count(note => note.incident is :lost(_))
  backward = history.entries.count(entry => {
    entry.event is :receipt(_, _, sender_wall) and entry.wall < sender_wall
  })

  noun = if backward == 1 { "message" } else { "messages" }
  "{history.entries.size} stamped, {refused} refused, {lost} lost. "
    + "Wall clocks alone would show {backward} {noun} received before being sent.\n"
}

pub fn render(history: History, names: [Text]) -> Text {
  var text = "History, in stamp order\n"
  text.add(entries_table(history, names))
  text.add("\nRefusals and faults, in the order they happened\n")
  text.add(notes_table(history, names))
  text.add("\n{summary(history)}")
  text
}

test seconds {
  0      => "0.000"
  -7     => "-0.007"
  61_230 => "61.230"
}
