// A storm is a generated scenario, with busy traffic and every kind of fault. A test that asks for
// one runs once with each Setup.
import random
import ../core/settings { Settings }
import ../core/stamp { Millis }
import ./cluster { run }
import ./network { NodeId }
import ./scenario { Action, Fault, Scenario, Step }

pub const year: Millis = 365 * 86_400_000

// Which nodes get clock faults. The others keep true time.
pub type BadClocks = everywhere | in_a_minority

// The greatest number of nodes that's less than half. A storm's minority is its first nodes.
pub fn minority_size(scenario: Scenario) -> Int { (scenario.names.size - 1) / 2 }

pub fn everyone(scenario: Scenario) -> List<NodeId> {
  List.filled_by(scenario.names.size, node => NodeId(node))
}

fn pick<T: Copy>(edit rng: random.Rng, choices: [T]) -> T { choices[rng.below(choices.size)] }

fn node_names(count: Int) -> List<Text> { List.filled_by(count, node => "n{node}") }

fn random_cluster(edit rng: random.Rng) -> Scenario {
  Scenario {
    names: node_names(pick(edit rng, [1, 2, 3, 3, 4, 4, 5, 6, 7, 12])),
    settings: Settings {
      max_offset: pick(edit rng, [0, 20, 500, 3000]),
      ceiling_lead: pick(edit rng, [0, 1, 100, 5000]),
      startup_wait: pick(edit rng, [0, 7, 2000, 30_000]),
    },
    delay: pick(edit rng, [0, 1, 5, 60]),
    probe_every: pick(edit rng, [50, 250, 1000, 10_000]),
  }
}

fn clock_fault(edit rng: random.Rng, max_offset: Millis) -> Fault {
  if rng.below(3) == 0 {
    return :set_drift(pick(edit rng, [0, 0, 0, 200, -50_000, -1_000_000, 1_000_000, 100_000_000]))
  }

  distance = pick(edit rng, [0, 0, 0, max_offset - 1, max_offset, max_offset + 1, 400, 900, 60_000])
  :set_clock(distance * pick(edit rng, [-1, 1]))
}

fn random_action(edit rng: random.Rng, scenario: Scenario, bad_clocks: BadClocks) -> Action {
  size = scenario.names.size
  node = rng.below(size)
  bad_count = if bad_clocks == :everywhere { size } else { minority_size(scenario) }
  match rng.below(20) {
    0..=2 if bad_count > 0 =>
      :fault(rng.below(bad_count), clock_fault(edit rng, scenario.settings.max_offset))
    3 => :fault(node, pick(edit rng, [Fault.crash, :restart, :restart, :restart]))
    4 => :fault(node, pick(edit rng, [Fault.break_disk, :mend_disk, :mend_disk]))
    5..=16 if size > 1 => link_action(edit rng, scenario, node)
    17 if rng.below(4) == 0 => :shut_down(node)
    else => :local(node)
  }
}

fn link_action(edit rng: random.Rng, scenario: Scenario, node: Size) -> Action {
  size = scenario.names.size
  peer = (node + 1 + rng.below(size - 1)) % size
  match rng.below(12) {
    0 => :fault(node, pick(edit rng, [Fault.cut(none), :cut(peer), :heal(none), :heal(peer)]))
    1 => :fault(node, :set_delay(peer, pick(edit rng, [0, 5, 300, 4 * scenario.probe_every])))
    2..=6 => :send(node, peer)
    else => :request(node, peer)
  }
}

// Five nodes with the default settings, or a cluster whose size and settings come from the seed.
type Setup = usual | varied

fn storm_on_setup(setup: Setup, seed: u32, bad_clocks: BadClocks) -> Scenario {
  var rng = random.new(seed), time = 0
  var scenario = if setup == :usual {
    Scenario { names: node_names(5) }
  } else {
    random_cluster(edit rng)
  }

  // The pace follows the probes', so that each storm spans some twenty rounds of them.
  interval = scenario.probe_every
  for _ in 0..150 {
    time += pick(edit rng, [0, 0, 1, 5, interval / 25, interval * 7 / 10])
    action = random_action(edit rng, scenario, bad_clocks)

    // A ceiling that fell too far shows only if the node is back before its clock has caught up.
    if action is :fault(node, :restart) and rng.below(2) == 0 {
      scenario.steps.push(Step { time, action: :shut_down(node) })
    }

    scenario.steps.push(Step { time, action })
  }

  scenario
}

// Makes some of a storm's nodes spares, and adds steps in which nodes retire and join.
fn add_turnover(take scenario: Scenario, seed: u32) -> Scenario {
  var rng = random.new(~seed)
  size = scenario.names.size
  founder = rng.below(size)
  for node in 0..size {
    if node != founder and rng.below(4) == 0 { scenario.spares.add(node) }
  }

  for step in replace(edit scenario.steps, []) {
    scenario.steps.push(step)
    node = rng.below(size)
    changes: List<Action> = match rng.below(30) {
      0 => [:retire(node)]
      1 => [:retire(node), :join(node)]
      2..=4 => [:join(node)]
      else => []
    }

    for action in changes { scenario.steps.push(Step { time: step.time, action }) }
  }

  scenario
}

pub fn storm_without_turnover(seed: u32, bad_clocks: BadClocks) -> Scenario {
  storm_on_setup(each(Setup.all), seed, bad_clocks)
}

pub fn storm_with_turnover(seed: u32, bad_clocks: BadClocks) -> Scenario {
  add_turnover(storm_without_turnover(seed, bad_clocks), seed)
}

// A test that calls this runs both ways.
pub fn storm_with_or_without_turnover(seed: u32, bad_clocks: BadClocks) -> Scenario {
  scenario = storm_without_turnover(seed, bad_clocks)
  if each(false, true) { add_turnover(scenario, seed) } else { scenario }
}

test "the storms reach every way that shutting down, retiring and joining can go" {
  setup = each(Setup.all)
  var seen = Set<Text>()
  for seed in 0..10 {
    scenario = add_turnover(storm_on_setup(setup, u32(seed), :everywhere), u32(seed))
    for note in run(scenario).notes {
      if note.incident is :judged(verdict) { seen.add("{verdict}".cut('(').0) }
      if note.incident is :ignored(obstacle) { seen.add(obstacle.name) }
      if note.incident is :shut_down(fall) {
        seen.add(if fall > 0 { "fell" } else { "stayed" })
      }
    }
  }

  expect seen.keys().sorted() == [
    "admitted", "already_down", "already_outside", "fell", "kept_out", "last_member", "not_outside",
    "stayed",
  ]
}

test "the storms reach every refusal" {
  setup = each(Setup.all)
  var seen = Set<Text>()
  for seed in 0..10 {
    for note in run(storm_on_setup(setup, u32(seed), :in_a_minority)).notes {
      if note.incident is :refused(_, refusal) { seen.add("{refusal}".cut('(').0) }
    }
  }

  expect seen.keys().sorted()
    == ["ceiling_not_saved", "down", "isolated", "starting", "too_far_ahead"]
}
