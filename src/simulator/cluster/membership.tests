import ../storms { storm_with_turnover }

test "a spare refuses every event, even when it's down, and has no standing" {
  steps = "spares x; 0s clock x +1h; 0s restart x; 3s send a x; 4s crash x; 4s send x a"
  expect troubles(steps) == "3@3005 refused not_a_member, 3@4000 refused not_a_member"
}

test "spares' clocks count neither for a member nor against it" {
  far_off = "spares x y z; 0s clock x +1h; 0s clock y +1h; 0s clock z +1h"
  expect troubles("{far_off}; 0s clock c +1h; 5s wait") == "2@0 isolated"
}

test "retiring all of a runaway's neighbors doesn't free it, but a good node goes on alone" {
  alone = "1s retire b; 1s retire c; 2s restart a; 1m local a"
  expect stamps("0s clock a +1h; {alone}") == ""
  expect stamps("{alone}; 2s local a") == "0:2000#0 0:60000#0"
}

test "a retirement holds for a node that's down and cut off, with a broken disk" {
  away = "0s break-disk a; 0s cut a; 0s crash a"
  expect troubles("{away}; 1s retire b; 1s retire c; 2s restart a") == "0@2000 trusted"
}

test "an isolation that a retirement brings about is saved at once" {
  steps = "0s clock b +1h; 2s retire c; 2s crash a; 2s cut a; 2s restart a; 1m local a"
  expect stamps(steps) == ""
}

test "a retired node's answer that's already on its way doesn't count" {
  expect troubles_of(0, "0s clock b +1h; 1007ms retire b; 3s wait") == ""
}

test "the end of a startup wait is noticed when the members change, but not at an ignored step" {
  waiting = "spares x; set probe-every 1h; 0s cut a; 0s restart a"
  expect troubles("{waiting}; 3s retire x; 4s retire b")
    == "0@0 starting, 3@3000 already_outside, 0@4000 trusted"
}

test "a joiner is listed as kept out once after each join, however often it restarts" {
  steps = "spares x; 0s clock x +1h; 0s join x; 2s restart x; 3s join x; 5s retire x; 5s join x"
  expect troubles("{steps}; 9s wait")
    == "3@10 kept_out(2, 3), 3@3000 not_outside, 3@5010 kept_out(2, 3)"
}

test "a joiner isn't admitted while it's down, or by the readings that it had before a restart" {
  steps = "spares x; 0s crash b; 0s crash c; 2s join x; 3s crash x; 4s retire b; 4s retire c"
  expect troubles("{steps}; 5s restart x; 7s wait") == "3@5010 admitted(1, 1)"
}

test "no wait admits a joiner, and a join doesn't make a run last longer" {
  expect troubles("spares x; 0s cut x; 0s join x; 1h local x") == "3@3600000 refused not_a_member"
  expect troubles("spares x; 1s join x") == ""
}

test "retiring a joiner stops its joining, and has nobody judged again" {
  steps = "spares x; set probe-every 1h; 0s cut a; 0s restart a; 3s join x; 3007ms retire x"
  expect troubles("{steps}; 5s wait") == "0@0 starting"
}

test "an admission holds back a member that's still in its first startup wait" {
  alone = "0s retire b; 0s retire c"
  expect troubles("{alone}; 0s join b; 5s wait")
    == "1@10 admitted(1, 1), 0@10 starting, 0@20 trusted"
  expect troubles("{alone}; 2s join b; 5s wait") == "1@2010 admitted(1, 1)"
}

test "an admission has only the new member probed, and doesn't make a run last longer" {
  expect troubles("spares x; 0s drift a +10000%; 100ms join x; 999ms wait")
    == "3@110 admitted(2, 3)"
  expect troubles("0s retire b; 0s retire c; 0s join b; 10ms wait")
    == "1@10 admitted(1, 1), 0@10 starting"
}

test "a probe from before a retirement gets no answer that counts, though it arrives afterward" {
  // The probe of 10s reaches c at 13s, when c has rejoined and would outvote a together with b.
  steps = "set probe-every 10s; 0s delay a c 3s; 9s clock b +1h; 11s clock b 0s; "
    + "11s delay a c 5ms; 12s clock c +1h; 14s wait"
  expect troubles_of(0, steps) == "0@13005 isolated"

  // The probe at c's admission is lost, or its answer would put the old one out of date anyway.
  rejoins = "11s retire c; 11s join c; 11008ms cut a c; 11500ms heal a c"
  expect troubles_of(0, "{steps}; {rejoins}") == "0@11000 isolated, 0@11010 starting"
}

test "an admission ends an old isolation, on disk too unless that's broken" {
  steps = "0s clock c +1h; 1s retire c; 2s clock c 0s; 2s join c; 2010ms cut c; 2010ms restart c"
  expect stamps("{steps}; 1m local c") == "2:60000#0"
  expect stamps("{steps}; 1s break-disk c; 3s mend-disk c; 1m local c") == ""
}

test "being kept out isn't saved as an isolation" {
  steps = "spares x; 0s clock x +1h; 0s join x; 1s break-disk x; 1s clock x 0s; 2s cut x"
  expect stamps("{steps}; 2s restart x; 3s mend-disk x; 1m local x") == "3:60000#0"
}

// How long a packet takes after these incidents, or none if it would be lost.
fn travel_time(scenario: Scenario, notes: [Note], from: NodeId, to: NodeId) -> Millis? {
  var delay = scenario.delay, is_cut = false
  for note in notes {
    :fault(fault) = note.incident else continue
    if note.node != from and note.node != to { continue }
    far_end = if note.node == from { to } else { from }
    match fault {
      :cut(peer) | :heal(peer) if peer is none or peer == far_end => is_cut = fault is :cut(_)
      :set_delay(peer, length) if peer == to => delay = length
      else => {}
    }
  }

  if is_cut { none } else { delay }
}

// Lets a copy of the cluster run on, for each admission that it has just listed.
fn expect_new_members_heard(cluster: Cluster, scenario: Scenario, edit notes_seen: Int) {
  notes = cluster.history.notes
  for note in notes[notes_seen..] {
    if note.incident is not :judged(:admitted(_, _)) { continue }
    for node, server in cluster.servers {
      if node == note.node or server.machine.role != :member { continue }
      there = travel_time(scenario, notes, node, note.node) else continue
      back = travel_time(scenario, notes, note.node, node) else continue
      var later = copy cluster
      while later.advance(note.time + there + back) {}
      if later.servers[node].machine.node is some(running) {
        expect running.evidence.readings[note.node] is not none
      }
    }
  }

  notes_seen = notes.size
}

test "in any storm, each running member in reach hears a new one within a round trip" (seed: u32) {
  scenario = storm_with_turnover(seed, :everywhere)
  var cluster = Cluster(scenario), notes_seen = 0
  for step in scenario.steps {
    while cluster.advance(step.time) {
      expect_new_members_heard(cluster, scenario, edit notes_seen)
    }

    cluster.time = step.time
    cluster.act(step.action)
    expect_new_members_heard(cluster, scenario, edit notes_seen)
  }
}

test "whoever is replaced, and whenever, a jump is seen a round trip after the admissions" (
  start: u16,
  delay: u8,
  retires: [Bool; 5],
) {
  (admitted, heard) = (Int(start) + 2 * Int(delay), Int(start) + 4 * Int(delay))
  names = ["a", "b", "c", "d", "e"]
  (runaway, witness) = (each(names), each(names))
  if runaway == witness { return }

  var steps = "spares d e; set delay {delay}ms; {start}ms join d; {start}ms join e"
  for node, name in names {
    if retires[node] and name != runaway and name != witness {
      steps.add("; {admitted}ms retire {name}")
    }
  }

  expect stamps("{steps}; {heard}ms clock {runaway} +1h; {heard}ms local {runaway}") == ""
  expect stamps("{steps}; {heard}ms local {runaway}") != ""
}
