// Checks that the history of any storm keeps the rules in NOTES.md. They don't use the model, so a
// mistake that it shares with the program still shows here.
import ../core/stamp { Millis, Stamp }
import ./cluster { run }
import ./history { Entry, Message }
import ./network { NodeId }
import ./storms {
  everyone, minority_size, storm_with_or_without_turnover, storm_with_turnover,
  storm_without_turnover,
}

test "in any storm, the history puts causes first" (seed: u32) {
  var sendings = Map<Int, Stamp>(), latest = Map<NodeId, Entry>()
  scenario = storm_with_or_without_turnover(seed, :everywhere)
  entries = run(scenario).entries
  expect entries.map(entry => entry.stamp).is_sorted()
  for entry in entries {
    if latest.get(entry.node) is some(previous) {
      expect previous.stamp < entry.stamp and previous.time <= entry.time
    }

    latest[entry.node] = entry
    match entry.event {
      :local => {}
      :sending(message) => sendings[message.number] = entry.stamp
      :receipt(message, sent, _) => {
        expect sendings.get(message.number) == sent
        expect sent < entry.stamp and sent.time <= entry.wall + scenario.settings.max_offset
      }
    }
  }
}

test "in any storm, each step and each message is accounted for once" (seed: u32) {
  scenario = storm_with_or_without_turnover(seed, :everywhere)
  history = run(scenario)
  stamped = history.entries.map(entry => entry.event)
  var attempts = copy stamped, ended = List<Int>()
  for note in history.notes {
    if note.incident is :refused(event, _) { attempts.push(event) }
    if note.incident is :lost(message) { ended.push(message.number) }
  }

  var sent = List<Int>(), accepted_requests = List<Int>(), replied_to = List<Int>(), scripted = 0
  for event in stamped {
    if event is :sending(message) { sent.push(message.number) }
    if event is :receipt(message, _, _) and message.kind == :request {
      accepted_requests.push(message.number)
    }
  }

  for event in attempts {
    match event {
      :receipt(message, _, _) => ended.push(message.number)
      :sending(Message { kind: :reply(number), .. }) => replied_to.push(number)
      :sending(_) | :local => scripted += 1
    }
  }

  expect ended.sorted() == sent.sorted()
  expect replied_to.sorted() == accepted_requests.sorted()
  expect scripted
    == scenario.steps.count(step => step.action is :local(_) | :send(_, _) | :request(_, _))
}

test "a minority of bad clocks can't isolate the others, or drag their stamps away" (seed: u32) {
  scenario = storm_without_turnover(seed, :in_a_minority)
  history = run(scenario)
  first_good = minority_size(scenario)
  for note in history.notes {
    if note.node >= first_good { expect note.incident is not :became(:isolated, _, _) }
  }

  // A restart goes on from the ceiling, and a millisecond past it.
  lead = scenario.settings.max_offset
  for entry in history.entries {
    if entry.node < first_good { continue }
    restarts = scenario.steps.count(step => step.action == :fault(entry.node, :restart))
    expect entry.time <= entry.stamp.time <= entry.time + lead + restarts
  }
}

test "in any storm, only members stamp, are judged or are counted, and most admit each" (
  seed: u32,
) {
  scenario = storm_with_turnover(seed, :everywhere)
  history = run(scenario)
  var members = Set.of(everyone(scenario)).difference(scenario.spares), since = 0
  var terms = List<(Millis, Millis, Set<NodeId>)>()
  for note in history.notes {
    if note.incident is :retired | :judged(:admitted(_, _)) {
      terms.push((since, note.time, members))
      since = note.time
    }

    is_member = members.has(note.node)
    match note.incident {
      :refused(_, refusal) => expect is_member == (refusal != :not_a_member)
      :became(_, against, neighbors) =>
        expect is_member and against <= neighbors and neighbors == members.size - 1
      :judged(:admitted(agreeing, count)) => {
        expect not is_member and count == members.size and agreeing <= count < 2 * agreeing
        members.add(note.node)
      }
      :retired => _ = members.swap_remove(note.node)
      else => {}
    }

    expect not members.is_empty()
  }

  terms.push((since, Int.max_value(), members))
  for entry in history.entries {
    expect terms.any(
      ((from, until, nodes)) => from <= entry.time <= until and nodes.has(entry.node)
    )
  }
}

test "in any storm, a node that's shut down stamps nothing until it's started" (seed: u32) {
  history = run(storm_with_or_without_turnover(seed, :everywhere))
  for index, stop in history.notes {
    if stop.incident is not :shut_down(_) { continue }
    start = history.notes[index..].first_where(note => {
      note.node == stop.node and note.incident is :fault(:restart) | :joining
    })

    until = start?.time else Int.max_value()
    expect not history.entries.any(entry => {
      entry.node == stop.node and stop.time < entry.time < until
    })
  }
}
