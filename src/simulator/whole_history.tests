// Checks of a run's whole history. It has to equal the plain model's. But the model simulates every
// probe from 0 on, so a storm that begins after many rounds is compared with an early one instead.
import ../core/stamp { Millis, Stamp }
import ./cluster { run }
import ./history { Event, History }
import ./model { expected_history }
import ./parse { parse }
import ./scenario { Scenario }
import ./storms { BadClocks, storm_with_or_without_turnover, year }

test "in any storm, the history is the plain model's" (seed: u32, bad_clocks: BadClocks) {
  scenario = storm_with_or_without_turnover(seed, bad_clocks)
  expect run(scenario) == expected_history(scenario)
}

fn postponed(take scenario: Scenario, by: Millis) -> Scenario {
  for edit step in scenario.steps { step.time += by }
  scenario
}

test "a storm that begins late has the plain model's history, however slow its links" (
  seed: u32,
  start: u8,
  delay: u8,
) {
  // It begins within 16 rounds, and a round trip lasts for up to 4.
  var scenario = storm_with_or_without_turnover(seed, :everywhere)
  scenario.delay = scenario.probe_every * delay / 128
  late = postponed(scenario, scenario.probe_every * start / 16)
  expect run(late) == expected_history(late)
}

test "a first step finds every reading and probe that the time before it would have left" {
  (every_ms, delay, start) = (each(1..=4), each(0..=6), each(0..=20))

  // A round trip can hide the small jump, and only the probes on their way can show the others.
  fault = each("clock a +1ms", "clock a +1h", "drift a -100%", "drift a +10000%")
  settings = "set max-offset 0s\nset probe-every {every_ms}ms\nset delay {delay}ms"
  scenario = parse("nodes a b\n{settings}\n{start}ms {fault}\n{start + 20}ms wait")
  expect run(scenario) == expected_history(scenario)
}

fn later_stamp(stamp: Stamp, by: Millis) -> Stamp { Stamp { ..stamp, time: stamp.time + by } }

fn later_event(event: Event, by: Millis) -> Event {
  :receipt(message, sent, sender_wall) = event else return event
  :receipt(message, later_stamp(sent, by), sender_wall + by)
}

fn later_history(take history: History, by: Millis) -> History {
  for edit entry in history.entries {
    entry.time += by
    entry.wall += by
    entry.stamp = later_stamp(entry.stamp, by)
    entry.event = later_event(entry.event, by)
  }

  for edit note in history.notes {
    note.time += by
    if note.incident is :refused(event, refusal) {
      note.incident = :refused(later_event(event, by), refusal)
    }
  }

  history
}

type Years = Int where 0 <= it <= 36_500

test "a storm that begins any number of years later ends as soon, and only its times differ" (
  seed: u32,
  years: Years,
) {
  // A minute outlasts any storm's first startup wait, and a year is a whole number of its rounds.
  early = postponed(storm_with_or_without_turnover(seed, :everywhere), 60_000)
  by = years * year
  expect run(postponed(early, by)) == later_history(run(early), by)
}
