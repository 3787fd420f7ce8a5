// Checks of storms that judge by true time, and not by the readings that the nodes hold. No claim
// covers these rules, since a node can't see true time.
import ../core/stamp { Millis }
import ./cluster { run }
import ./network { NodeId }
import ./scenario { Action, Fault, Scenario, Step }
import ./storms { everyone, minority_size, storm_with_turnover, storm_without_turnover, year }

// Whether a step leaves every node in touch with the others, and its clock at most twice too fast.
fn keeps_in_touch(step: Step, scenario: Scenario) -> Bool {
  :fault(_, fault) = step.action else return step.action is not :shut_down(_)
  match fault {
    :crash | :cut(_) | :set_delay(_, _) => false
    :set_drift(drift) => drift <= 1_000_000
    :restart => scenario.settings.startup_wait > 4 * scenario.delay
    :set_clock(_) | :break_disk | :mend_disk | :heal(_) => true
  }
}

test "a node in touch with a good majority never stamps from a clock that's far off" (seed: u32) {
  rough = storm_without_turnover(seed, :in_a_minority)
  scenario = Scenario { ..rough, steps: rough.steps.filter(step => keeps_in_touch(step, rough)) }
  round_trip = 2 * scenario.delay
  for entry in run(scenario).entries {
    has_drifted = scenario.steps.any(step => {
      step.time <= entry.time and step.action is :fault(node, :set_drift(_)) and node == entry.node
    })

    // A round trip can hide its own length, and drift is unseen until the next answers are back.
    unseen_drift = if has_drifted { scenario.probe_every + round_trip } else { 0 }
    expect (entry.wall - entry.time).abs()
      <= scenario.settings.max_offset + round_trip + unseen_drift
  }
}

// Keeps node 0's clock far off from the start. No clock in a storm gains or loses anything like a
// year.
fn make_node_0_a_runaway(edit scenario: Scenario) {
  scenario.steps.retain(step => step.action is not :fault(0, :set_clock(_)))
  scenario.steps.insert(0, Step { time: 0, action: :fault(0, :set_clock(year)) })
}

test "an isolated runaway stamps nothing in any storm that leaves its clock far off" (seed: u32) {
  var scenario = storm_without_turnover(seed, :everywhere)
  if scenario.names.size == 1 { return }  // It has nobody to isolate it.

  make_node_0_a_runaway(edit scenario)
  expect run(scenario).entries.count(entry => entry.node == 0) == 0
}

test "a runaway with a good member beside it never stamps or is admitted" (seed: u32) {
  var scenario = storm_with_turnover(seed, :everywhere)
  if scenario.names.size == 1 { return }

  // Node 1 is a member throughout.
  _ = scenario.spares.swap_remove(1)
  scenario.steps.retain(step => step.action is not :retire(1))
  make_node_0_a_runaway(edit scenario)
  history = run(scenario)
  expect not history.entries.any(entry => entry.node == 0)
  expect not history.notes.any(note => note.node == 0 and note.incident is :judged(:admitted(_, _)))
}

// Adds a step, this long after the last one.
fn then(edit scenario: Scenario, pause: Millis, action: Action) {
  time = (scenario.steps.last()?.time else 0) + pause
  scenario.steps.push(Step { time, action })
}

// Undoes every fault. Nodes that are up stay up, with whatever readings the storm left them.
fn mend_everything(edit scenario: Scenario) {
  for node in 0..scenario.names.size {
    for fault in [Fault.set_drift(0), :set_clock(0), :mend_disk, :heal(none)] {
      then(edit scenario, 0, :fault(node, fault))
    }

    for peer in 0..scenario.names.size {
      if peer != node {
        then(edit scenario, 0, :fault(node, :set_delay(peer, scenario.delay)))
      }
    }

    stopped = scenario.steps.find_last_where(step => {
      step.action == :fault(node, :crash) or step.action == :shut_down(node)
    })

    restarted = scenario.steps.find_last_where(step => step.action == :fault(node, :restart))
    if (stopped else -1) > (restarted else -1) { then(edit scenario, 0, :fault(node, :restart)) }
  }
}

// The nodes that stamp an event of their own if all try to, this long after the last step.
fn who_stamps(take scenario: Scenario, pause: Millis) -> List<NodeId> {
  then(edit scenario, pause, :wait)
  time = scenario.steps[scenario.steps.size - 1].time
  for node in 0..scenario.names.size { then(edit scenario, 0, :local(node)) }
  entries = run(scenario).entries.filter(entry => entry.time == time and entry.event == :local)
  entries.map(entry => entry.node).sorted()
}

test "once any storm is mended all rejoin, and new runaways alone are stopped" (seed: u32) {
  var scenario = storm_without_turnover(seed, :everywhere)
  mend_everything(edit scenario)
  until_heard = scenario.probe_every + 2 * scenario.delay
  expect who_stamps(scenario, until_heard) == everyone(scenario)

  // Each of these clocks gains or loses a second every second.
  first_good = minority_size(scenario)
  then(edit scenario, until_heard, :wait)
  for node in 0..first_good {
    drift = if (Int(seed) + node) % 2 == 0 { 1_000_000 } else { -1_000_000 }
    then(edit scenario, 0, :fault(node, :set_drift(drift)))
  }

  until_too_far = scenario.settings.max_offset + scenario.delay + 1
  expect who_stamps(scenario, until_too_far + until_heard) == everyone(scenario)[first_good..]
}

test "once any storm is mended, every node that joins is admitted, and all stamp" (seed: u32) {
  var scenario = storm_with_turnover(seed, :everywhere)
  mend_everything(edit scenario)
  for node in everyone(scenario) { then(edit scenario, 0, :join(node)) }

  // Each round admits at least one, and then the others need a round to hear the last.
  until_heard = scenario.probe_every + 2 * scenario.delay
  expect who_stamps(scenario, scenario.names.size * until_heard) == everyone(scenario)
}
