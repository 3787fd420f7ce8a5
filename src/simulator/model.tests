// A slow, plain version of a whole simulation, written from README.md and NOTES.md. It shares only
// data types with the program, and has to stay that way, or one slip would change both.
import ../core/node { Standing }
import ../core/refusal { Refusal }
import ../core/stamp { Millis, Stamp }
import ./history { Entry, Event, History, Incident, Kind, Message, Note }
import ./scenario { Fault, Scenario }

// Questions are numbered across the whole run. `retirements` are those of the node that's asked.
data Question { number: Int, boot: Int, uptime: Millis, retirements: Int }

// What a node has learned of a neighbor: its wall clock is the node's uptime plus `low` to `high`.
data Opinion { question: Int, low: Millis, high: Millis }

type Content = letter(Message, Stamp, Millis) | question(Question) | answer(Question, Millis)
data Parcel { due: Millis, from: Size, to: Size, content: Content }

data Server {
  drifts: List<(Millis, Int)> = [(0, 0)],  // Each drift so far, with the time at which it began.
  jumped_by: Millis = 0,
  booted_at: Millis = 0,
  boot: Int = 0,
  retirements: Int = 0,
  is_up: Bool = true,
  is_disk_broken: Bool = false,
  ceiling: Millis? = none,
  disk_says_isolated: Bool = false,
  needs_half_to_agree: Bool = false,
  last: Stamp? = none,
  opinions: Map<Size, Opinion> = Map(),
  listed: Standing? = :trusted,
}

data World {
  scenario: Scenario,
  servers: List<Server> = [],
  members: Set<Size> = Set(),
  joiners: Set<Size> = Set(),
  kept_out: Set<Size> = Set(),
  cuts: Set<(Size, Size)> = Set(),
  delays: Map<(Size, Size), Millis> = Map(),
  parcels: List<Parcel> = [],  // In the order in which they'll arrive.
  time: Millis = 0,
  rounds: Int = 0,
  questions: Int = 0,
  messages: Int = 0,
  history: History = History {},
}

fn World.peers(self, node: Size) -> List<Size> {
  List.filled_by(@scenario.names.size, peer => Size(peer)).filter(peer => peer != node)
}

fn World.neighbors(self, node: Size) -> List<Size> {
  @peers(node).filter(peer => @members.has(peer))
}

fn World.is_running_member(self, node: Size) -> Bool { @servers[node].is_up and @members.has(node) }

// Whether it asks questions and answers them.
fn World.takes_part(self, node: Size) -> Bool {
  @servers[node].is_up and (@members.has(node) or @joiners.has(node))
}

fn World.ticks(self, node: Size, time: Millis) -> Millis {
  var millionths = 0, until = time
  for (since, drift) in reverse @servers[node].drifts {
    if since >= until { continue }
    millionths += (until - since) * (1_000_000 + drift)
    until = since
  }

  millionths / 1_000_000
}

fn World.wall(self, node: Size) -> Millis { @ticks(node, @time) + @servers[node].jumped_by }

fn World.uptime(self, node: Size) -> Millis {
  @ticks(node, @time) - @ticks(node, @servers[node].booted_at)
}

// Returns how many neighbors agree, and how many disagree.
fn World.votes(self, node: Size) -> (Int, Int) {
  settings = @scenario.settings
  opinions = @servers[node].opinions
  own = @wall(node) - @uptime(node)
  agreeing = opinions.count((_, opinion) => {
    opinion.low - settings.max_offset <= own <= opinion.high + settings.max_offset
  })

  (agreeing, opinions.size - agreeing)
}

// Returns a member's standing, and how many neighbors disagree.
fn World.standing(self, node: Size) -> (Standing, Int) {
  settings = @scenario.settings
  (agreeing, against) = @votes(node)
  neighbors = @members.size - 1
  if 2 * against > neighbors { return (:isolated, against) }
  if neighbors == 0 and @servers[node].needs_half_to_agree { return (:starting, against) }
  if 2 * agreeing >= neighbors { return (:trusted, against) }
  is_waiting = @servers[node].needs_half_to_agree or @uptime(node) < settings.startup_wait
  (if is_waiting or against > agreeing { :starting } else { :trusted }, against)
}

// This looks at every node after everything that happens, so that no moment can be missed.
fn World.remember_isolations(edit self) {
  for node in 0..@servers.size {
    if not @is_running_member(node) { continue }
    (standing, _) = @standing(node)
    edit server = @servers[node]
    if standing == :isolated { server.needs_half_to_agree = true }
    if standing == :trusted { server.needs_half_to_agree = false }
    if not server.is_disk_broken { server.disk_says_isolated = server.needs_half_to_agree }
  }
}

fn World.note(edit self, node: Size, incident: Incident) {
  @history.notes.push(Note { time: @time, node, incident })
}

fn World.list_standing(edit self, node: Size) {
  (standing, against) = @standing(node)
  if @is_running_member(node) and @servers[node].listed != standing {
    @servers[node].listed = standing
    @note(node, :became(standing, against, @neighbors(node).size))
  }
}

fn World.issue_stamp(edit self, node: Size, event: Event) -> Stamp {
  if not @members.has(node) { fail Refusal.not_a_member }
  if not @servers[node].is_up { fail Refusal.down }
  (standing, _) = @standing(node)
  if standing == :isolated { fail Refusal.isolated }
  if standing == :starting { fail Refusal.starting }

  wall = @wall(node)
  var candidates: List<Stamp> = [Stamp { time: wall }]
  if event is :receipt(_, sent, _) {
    ahead = sent.time - wall
    if ahead > @scenario.settings.max_offset { fail Refusal.too_far_ahead(ahead) }
    candidates.push(just_after(sent))
  }

  edit server = @servers[node]
  if server.last is some(last) { candidates.push(just_after(last)) }
  stamp = candidates.max() else panic("the wall clock is a candidate")
  if server.ceiling is not some(ceiling) or ceiling < stamp.time {
    if server.is_disk_broken { fail Refusal.ceiling_not_saved }
    lead = min(@scenario.settings.ceiling_lead, @scenario.settings.max_offset)
    server.ceiling = max(stamp.time, wall + lead)
  }

  server.last = stamp
  stamp
}

fn just_after(stamp: Stamp) -> Stamp {
  count = stamp.counter + 1
  Stamp { time: stamp.time + count / 65_536, counter: count % 65_536 }
}

fn World.attempt(edit self, node: Size, event: Event) -> Stamp? {
  @list_standing(node)
  stamp = @issue_stamp(node, event) catch refusal {
    @note(node, :refused(event, refusal))
    return none
  }

  @history.entries.push(Entry { time: @time, node, wall: @wall(node), stamp, event })
  stamp
}

fn World.post(edit self, from: Size, to: Size, content: Content) {
  if @cuts.has((from, to)) {
    if content is :letter(message, _, _) { @note(from, :lost(message)) }
    return
  }

  due = @time + (@delays.get((from, to)) else @scenario.delay)
  place = @parcels.partition_point(parcel => parcel.due <= due)
  @parcels.insert(place, Parcel { due, from, to, content })
}

fn World.send(edit self, kind: Kind, from: Size, to: Size) {
  @messages += 1
  message = Message { number: @messages, kind, from, to }
  if @attempt(from, :sending(message)) is some(stamp) {
    @post(from, to, :letter(message, stamp, @wall(from)))
  }
}

fn World.ask(edit self, node: Size, peer: Size) {
  @questions += 1
  (boot, uptime) = (@servers[node].boot, @uptime(node))
  retirements = @servers[peer].retirements
  @post(node, peer, :question(Question { number: @questions, boot, uptime, retirements }))
}

fn World.ask_peers(edit self, node: Size) {
  if not @takes_part(node) { return }
  @list_standing(node)
  for peer in @neighbors(node) { @ask(node, peer) }
}

fn World.receive(edit self, parcel: Parcel) {
  (node, peer) = (parcel.to, parcel.from)
  match parcel.content {
    :letter(message, sent, wall) => if @attempt(node, :receipt(message, sent, wall)) is not none {
      if message.kind == :request { @send(:reply(message.number), node, peer) }
    }
    :question(question) => if @takes_part(node) {
      @post(node, peer, :answer(question, @wall(node)))
    }
    :answer(question, wall) => {
      (low, high) = (wall - @uptime(node), wall - question.uptime)
      has_retired = @servers[peer].retirements > question.retirements
      edit server = @servers[node]
      is_latest = (server.opinions.get(peer)?.question else 0) < question.number
      if is_latest and question.boot == server.boot and not has_retired {
        server.opinions[peer] = Opinion { question: question.number, low, high }
      }

      @list_standing(node)
      @consider_joiners()
    }
  }
}

fn World.next_round(self) -> Millis { (@rounds + 1) * @scenario.probe_every }

fn World.next_time(self) -> Millis { min(@parcels.first()?.due else @next_round(), @next_round()) }

fn World.run_next(edit self) {
  @time = @next_time()
  if @parcels.first()?.due == @time {
    @receive(@parcels.remove(0))
  } else {
    @rounds += 1
    for node in 0..@servers.size { @ask_peers(node) }
  }

  @remember_isolations()
}

fn World.links(self, node: Size, peer: Size?) -> List<(Size, Size)> {
  peers = @peers(node).filter(other => peer is none or peer == other)
  peers.map(other => (node, other)) + peers.map(other => (other, node))
}

fn World.restart(edit self, node: Size) {
  edit server = @servers[node]
  server.is_up = true
  server.boot += 1
  server.booted_at = @time
  server.last = server.ceiling.map(time => Stamp { time, counter: 65_535 })
  server.opinions = Map()
  server.needs_half_to_agree = server.disk_says_isolated
  server.listed = none
  @ask_peers(node)
}

fn World.suffer(edit self, node: Size, fault: Fault) {
  @note(node, :fault(fault))
  match fault {
    :set_clock(offset) => {
      jump = @time + offset - @wall(node)
      @servers[node].jumped_by += jump
    }
    :set_drift(drift) => @servers[node].drifts.push((@time, drift))
    :crash => @servers[node].is_up = false
    :restart => @restart(node)
    :break_disk => @servers[node].is_disk_broken = true
    :mend_disk => @servers[node].is_disk_broken = false
    :cut(peer) => @cuts.extend(@links(node, peer))
    :heal(peer) => for link in @links(node, peer) { _ = @cuts.swap_remove(link) }
    :set_delay(to, delay) => @delays[(node, to)] = delay
  }

  @list_standing(node)
}

fn World.shut_down(edit self, node: Size) {
  if not @servers[node].is_up { return @note(node, :ignored(:already_down)) }

  wall = @wall(node)
  edit server = @servers[node]
  server.is_up = false
  var fall = 0
  if server.ceiling is some(ceiling) and ceiling > wall and not server.is_disk_broken {
    last = server.last else panic("a node with a ceiling has stamped")
    fall = min(ceiling - wall, ceiling - last.time)
    server.ceiling = ceiling - fall
  }

  @note(node, :shut_down(fall))
}

fn World.members_changed(edit self) {
  for node in 0..@servers.size { @list_standing(node) }
  @remember_isolations()
  @consider_joiners()
}

// This too looks at every joiner, after every answer, step and admission.
fn World.consider_joiners(edit self) {
  for node in 0..@servers.size {
    if not @joiners.has(node) or not @servers[node].is_up { continue }
    (agreeing, against) = @votes(node)
    members = @members.size
    if 2 * agreeing > members {
      @note(node, :judged(:admitted(agreeing, members)))
      _ = @joiners.swap_remove(node)
      @members.add(node)
      @servers[node].needs_half_to_agree = false
      @servers[node].listed = :trusted
      for other in @peers(node) {
        if @takes_part(other) { @ask(other, node) }
      }

      @members_changed()
    } else if 2 * against > members and not @kept_out.has(node) {
      @kept_out.add(node)
      @note(node, :judged(:kept_out(against, members)))
    }
  }
}

fn World.join(edit self, node: Size) {
  if @members.has(node) or @joiners.has(node) { return @note(node, :ignored(:not_outside)) }

  @note(node, :joining)
  @joiners.add(node)
  _ = @kept_out.swap_remove(node)
  @restart(node)
}

fn World.retire(edit self, node: Size) {
  if @joiners.swap_remove(node) { return @note(node, :retired) }
  if not @members.has(node) { return @note(node, :ignored(:already_outside)) }
  if @members.keys() == [node] { return @note(node, :ignored(:last_member)) }

  @note(node, :retired)
  @servers[node].retirements += 1
  for edit server in @servers { _ = server.opinions.swap_remove(node) }
  _ = @members.swap_remove(node)
  @members_changed()
}

pub fn expected_history(scenario: Scenario) -> History {
  var world = World { scenario }
  for node in 0..scenario.names.size {
    if not scenario.spares.has(node) { world.members.add(node) }
  }

  for node in 0..scenario.names.size {
    neighbors = world.neighbors(node)
    opinions = Map.of(neighbors, peer => (peer, Opinion { question: 0, low: 0, high: 0 }))
    world.servers.push(Server { opinions })
  }

  for step in scenario.steps {
    while world.next_time() <= step.time { world.run_next() }
    world.time = step.time
    match step.action {
      :local(node) => _ = world.attempt(node, :local)
      :send(from, to) => world.send(:plain, from, to)
      :request(from, to) => world.send(:request, from, to)
      :fault(node, fault) => world.suffer(node, fault)
      :shut_down(node) => world.shut_down(node)
      :retire(node) => world.retire(node)
      :join(node) => world.join(node)
      :wait => {}
    }

    world.remember_isolations()
    world.consider_joiners()
  }

  while world.parcels.any(parcel => parcel.content is :letter(_, _, _)) { world.run_next() }
  world.history.entries.sort_by(entry => (entry.stamp.time, entry.stamp.counter, entry.node))
  world.history
}
