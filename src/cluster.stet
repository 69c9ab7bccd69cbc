// The three machines on their network, and the steps that a script can take with them.
import json { Json }
import ./decisions { Decision, Entry, Mishap }
import ./disk { Disk, PowerCut }
import ./messages { Message, PeerMessage }
import ./model/view { newest_acknowledged }
import ./model/watch {
  Watch, acknowledges_nothing, has_posted, newest_in, stays_sound, stays_sound_with,
}
import ./network { Network, Node, Packet, Route, node_of, routes }
import ./server { Input, Outbox, Server }
import ./tiebreaker { Ruling, Status, Tiebreaker }
import ./volume { Block, Count, Geometry, Side, Write, WriteNumber }

pub type Step =
  | promote(Side)
  | demote(Side)
  | flush(Side)
  | failover(is_on: Bool)
  | write(Side, Block, value: Text)
  | crash(Node)
  | crash_after(Side, updates: Count)
  | restart(Node)
  | swap(Side)
  | discard(Side)
  | cut(Route)
  | heal(Route)
  | time_out(Route)
  | hold
  | release
  | deliver(Route, packets: Count)

pub type Cluster {
  pub readonly a: Server,
  pub readonly b: Server,
  pub readonly tiebreaker: Tiebreaker = Tiebreaker.new(),
  pub readonly network: Network<Message>,
  // While the network is held, a packet only moves when a step delivers it.
  pub readonly is_held: Bool = false,
  pub readonly writes_made: Size = 0,
}

// Nothing is saved. The cluster and its parts have JSON so that a test can spot a repeated state.
pub Cluster is Json

// The machines have just started, and nothing has been delivered yet.
fn Cluster.with_disks(take a: Disk, take b: Disk) -> Cluster {
  Cluster { a: Server.new(:a, a), b: Server.new(:b, b), network: Network<Message>.new() }
}

// A new volume, whose servers have met and are both secondaries.
pub fn Cluster.new(geometry: Geometry) -> Cluster {
  claim every absent: Write? { watch.is_sound_without(result, [], absent) }

  var cluster = Cluster.with_disks(Disk.new(geometry), Disk.new(geometry))
  spec unmet = cluster
  _log = cluster.play(:release)
  prove every absent: Write? { watch.is_sound_without(cluster, [], absent) } by {
    watch.a_new_cluster_is_sound(unmet, absent)
    watch.a_step_is_sound(cluster, _log, unmet, [], none, none, absent)
    watch.the_past_may_be_dropped(cluster, _log, absent)
  }

  cluster
}

pub fn Cluster.server(self, side: Side) -> edit Server {
  if side is :a { @a } else { @b }
}

// Either server will do, since the two always have the same setting. A step gives it to both,
// whether they're running or not, and it survives a crash and a swap.
pub fn Cluster.has_failover(self) -> Bool { @a.has_failover }

// Takes the step, lets the network settle unless it's held, and returns what was decided.
pub fn Cluster.play(edit self, step: Step) -> List<Entry> {
  claim stays_sound_with(self, result, old self, [], step.discarded(), step.accepted_by(old self))
  claim @writes_made == old @writes_made + if step is :write(_, _, _) { 1 } else { 0 }

  var log = List<Entry>()
  @begin(step, edit log)
  @settle(edit log)
  log
}

pub spec fn Step.discarded(self) -> Side? {
  if self is :discard(side) { side } else { none }
}

// The write that this step gives to a primary, as the client worded it.
pub spec fn Step.accepted_by(self, cluster: Cluster) -> Write? {
  :write(side, block, value) = self else return none
  if cluster.server(side).role is not :primary { return none }
  Write { id: try WriteNumber.of(cluster.writes_made + 1), block, value }
}

fn Cluster.begin(edit self, step: Step, edit log: List<Entry>) {
  claim stays_sound_with(
    self,
    log,
    old self,
    old log,
    step.discarded(),
    step.accepted_by(old self),
  ) by {
    if step is :crash(node) { watch.any_machine_may_crash(old self, old log, node) }
    if step is :promote(side) { watch.orders_are_expected(old self, old log, side, :promote) }
    if step is :demote(side) { watch.orders_are_expected(old self, old log, side, :demote) }
    if step is :discard(side) { watch.orders_are_expected(old self, old log, side, :discard) }
    if step is :crash_after(_, _) | :hold | :release {
      watch.settings_are_ignored(self, old self, log)
    }
  }

  match step {
    :promote(side) => @order(side, :promote, edit log)
    :demote(side) => @order(side, :demote, edit log)
    :flush(side) => @flush(side, edit log)
    :failover(is_on) => for side in Side.all { @set_failover(side, is_on, edit log) }
    :write(side, block, value) => @write(side, block, value, edit log)
    :crash(node) => if @check_running(node, edit log) { @crash(node, :crashed, edit log) }
    :crash_after(side, updates) => @server(side).fail_power_after(updates)
    :restart(node) => @restart(node, edit log)
    :swap(side) => @swap(side, edit log)
    :discard(side) => @order(side, :discard, edit log)
    :cut(route) => @cut(route, edit log)
    :heal(route) => @heal(route, edit log)
    :time_out(route) => @time_out(route, edit log)
    :hold => @is_held = true
    :release => @is_held = false
    :deliver(route, packets) => @deliver_some(route, packets, edit log)
  }
}

fn Cluster.settle(edit self, edit log: List<Entry>) {
  claim stays_sound(self, log, old self, old log)

  while not @is_held and not @network.is_quiet() {
    for route in routes { _ = @deliver(route, edit log) }
  }
}

fn remark(node: Node, take decision: Decision, edit log: List<Entry>) {
  proved require decision is not :acknowledged(_, _)
  claim acknowledges_nothing(log, old log)
  claim every cluster: Cluster { stays_sound(cluster, log, cluster, old log) }

  log.push(Entry { node, decision })
}

fn ignore(node: Node, mishap: Mishap, edit log: List<Entry>) {
  remark(node, :ignored(mishap), edit log)
}

fn Cluster.check_running(self, node: Node, edit log: List<Entry>) -> Bool {
  if not @network.is_running(node) { ignore(node, :down, edit log) }
  @network.is_running(node)
}

fn Cluster.write(edit self, side: Side, block: Block, value: Text, edit log: List<Entry>) {
  claim stays_sound_with(
    self,
    log,
    old self,
    old log,
    none,
    Step.write(side, block, value).accepted_by(old self),
  )

  @writes_made += 1
  write = Write { id: @writes_made, block, value }
  proof watch.write_is_expected(self, old self, log, side, write)
  @order(side, :write(write), edit log)
}

fn Cluster.flush(edit self, side: Side, edit log: List<Entry>) {
  claim stays_sound(self, log, old self, old log)

  node = node_of(side)
  if not @check_running(node, edit log) { return }
  var out = Outbox {}, has_power = true
  @server(side).flush(edit out) catch PowerCut(_) { has_power = false }
  record(node, out.decisions, edit log)
  proof watch.flush_is_sound(self, log, old self, old log, side)
  proof watch.any_machine_may_crash(self, log, node)
  if not has_power { @crash(node, :lost_power, edit log) }
}

fn Cluster.set_failover(edit self, side: Side, is_on: Bool, edit log: List<Entry>) {
  claim stays_sound(self, log, old self, old log)

  @server(side).set_failover(is_on)
  proof watch.settings_are_ignored(self, old self, log)
  proof watch.orders_are_expected(self, log, side, :failover_set)
  if @network.is_running(node_of(side)) { @run(side, :failover_set, edit log) }
}

fn Cluster.order(edit self, side: Side, input: Input, edit log: List<Entry>) {
  claim every each: Watch {
    if each.finds_sound(old self, old log) and each.finds_ready(old self, old log, side, input) {
      each.finds_sound(self, log)
    }
  }

  if @check_running(node_of(side), edit log) { @run(side, input, edit log) }
}

fn Cluster.crash(edit self, node: Node, take decision: Decision, edit log: List<Entry>) {
  proved require decision is :crashed | :lost_power
  claim every each: Watch {
    if each.finds_crash_sound(old self, old log, node) { each.finds_sound(self, log) }
  }

  log.push(Entry { node, decision })
  @network.stop(node)
  side = node.side else {
    @tiebreaker = Tiebreaker.new()
    proof watch.tiebreaker_crash_is_sound(self, log, old self, old log)
    return
  }

  var out = Outbox {}
  @server(side).crash(edit out)
  record(node, out.decisions, edit log)
  proof watch.server_crash_is_sound(self, log, old self, old log, side)
}

fn Cluster.restart(edit self, node: Node, edit log: List<Entry>) {
  claim stays_sound(self, log, old self, old log)

  if @network.is_running(node) { return ignore(node, :running, edit log) }
  log.push(Entry { node, decision: :restarted })
  @network.start(node)
  proof watch.restart_is_sound(self, log, old self, old log, node)
  if node.side is some(side) { @run(side, :started, edit log) }
}

// Whether this disk is fit to carry the volume on. Only the simulation can see both disks at once.
pub fn Cluster.is_current(self, side: Side) -> Bool {
  disk = @server(side).disk
  generation = disk.generation() else return false
  other = @server(side.other()).disk.generation()
  not disk.is_outdated and not (other is some(theirs) and theirs.number > generation.number)
}

// No rules could survive the loss of the only current disk, so that failure isn't simulated.
fn Cluster.swap(edit self, side: Side, edit log: List<Entry>) {
  claim stays_sound(self, log, old self, old log)

  node = node_of(side)
  if @network.is_running(node) { return ignore(node, :not_down, edit log) }
  if not @is_current(side.other()) { return ignore(node, :only_copy, edit log) }
  log.push(Entry { node, decision: :swapped })
  @network.lose_sent(node)
  disk = Disk.foreign(@a.disk.geometry)
  @server(side) = Server.new(side, disk, @server(side).has_failover)
  proof watch.swap_is_sound(self, log, old self, old log, side)
}

fn Cluster.cut(edit self, route: Route, edit log: List<Entry>) {
  claim stays_sound(self, log, old self, old log)

  if @network.is_cut(route) { return ignore(route.from, :cut_already, edit log) }
  @network.cut(route)
  proof watch.disturbance_is_sound(self, old self, log)
}

fn Cluster.heal(edit self, route: Route, edit log: List<Entry>) {
  claim stays_sound(self, log, old self, old log)

  if not @network.is_cut(route) { return ignore(route.from, :not_cut, edit log) }
  @network.heal(route)
  proof watch.disturbance_is_sound(self, old self, log)
}

fn Cluster.time_out(edit self, route: Route, edit log: List<Entry>) {
  claim stays_sound(self, log, old self, old log)

  if not @check_running(route.from, edit log) { return }
  if not @network.can_time_out(route) { return ignore(route.from, :no_connection, edit log) }
  @network.time_out(route)
  proof watch.disturbance_is_sound(self, old self, log)
}

fn Cluster.deliver_some(edit self, route: Route, packets: Count, edit log: List<Entry>) {
  claim stays_sound(self, log, old self, old log)

  if @network.waiting(route) == 0 { return ignore(route.to, :no_packet, edit log) }
  for received in 0..packets {
    if not @deliver(route, edit log) { return remark(route.to, :ran_out(received), edit log) }
  }
}

// Returns false if there was nothing to deliver.
fn Cluster.deliver(edit self, route: Route, edit log: List<Entry>) -> Bool {
  claim stays_sound(self, log, old self, old log)

  packet = @network.receive(route) else return false
  match (route.from.side, route.to.side) {
    (some(side), none) => {
      proof watch.report_arrives(self, old self, log, side, packet)
      @run_tiebreaker(side, packet, edit log)
    }
    (_, some(side)) => {
      spec arrived = packet
      input = input_for(route.from, packet)
      proof watch.delivery_is_sound(self, old self, log, route, arrived, side, input)
      @run(side, input, edit log)
    }
    (none, none) => panic("a route joins two different machines")
  }

  true
}

fn input_for(sender: Node, take packet: Packet<Message>) -> Input {
  claim watch.is_input_for(result, sender, packet)

  match take packet {
    :opened => if sender is :t { :tiebreaker_opened } else { :peer_opened }
    :closed => if sender is :t { :tiebreaker_closed } else { :peer_closed }
    :message(:peer(message)) if sender is not :t => :from_peer(message)
    :message(:ruling(ruling)) if sender is :t => :ruling(ruling)
    :message(_) =>
      panic("a server only gets rulings from the tiebreaker, and the rest from its peer")
  }
}

fn Cluster.run_tiebreaker(edit self, sender: Side, packet: Packet<Message>, edit log: List<Entry>) {
  claim every each: Watch {
    if each.finds_tiebreaker_ready(old self, old log, sender, packet) {
      each.finds_sound(self, log)
    }
  }

  var rulings = List<Ruling>()
  match packet {
    :opened => @tiebreaker.meet(sender)
    :closed => rulings = @tiebreaker.lose(sender)
    :message(:status(status)) => rulings = @tiebreaker.hear(sender, status)
    :message(_) => panic("the tiebreaker is only sent a status")
  }

  proof watch.hearing_is_sound(self, old self, log, sender, packet)
  for ruling in rulings { @send_ruling(ruling, edit log) }
}

fn Cluster.send_ruling(edit self, ruling: Ruling, edit log: List<Entry>) {
  proved require @tiebreaker.ruling(ruling.side) == ruling
  claim stays_sound(self, log, old self, old log) by {
    watch.ruling_is_sound(self, log, old self, old log, ruling)
  }

  log.push(Entry { node: :t, decision: :ruled(ruling) })
  @network.send(Route { from: :t, to: node_of(ruling.side) }, :ruling(ruling))
}

// If the power fails, what the server sent before that is still on its way.
fn Cluster.run(edit self, side: Side, input: Input, edit log: List<Entry>) {
  proved require @network.is_running(node_of(side))
  claim every each: Watch {
    if each.finds_ready(old self, old log, side, input) { each.finds_sound(self, log) }
  }

  var out = Outbox {}, has_power = true
  @server(side).handle(input, edit out) catch PowerCut(_) { has_power = false }
  spec sent = out
  record(node_of(side), take out.decisions, edit log)
  post(side, take out.to_peer, out.to_tiebreaker, edit @network)
  proof watch.runs_are_sound(self, log, old self, old log, side, input, sent, has_power)
  if not has_power { @crash(node_of(side), :lost_power, edit log) }
}

fn record(node: Node, take decisions: List<Decision>, edit log: List<Entry>) {
  claim every block: Block {
    newest_in(log, block) == max(newest_in(old log, block), newest_acknowledged(decisions, block))
  }

  for decision in take decisions { log.push(Entry { node, decision }) }
}

fn post(
  side: Side,
  take to_peer: List<PeerMessage>,
  status: Status?,
  edit network: Network<Message>,
) {
  claim has_posted(network, old network, side, Outbox { to_peer, to_tiebreaker: status })

  node = node_of(side)
  for at, message in take to_peer {
    invariant has_posted(network, old network, side, Outbox { to_peer: (old to_peer)[..at] })

    network.send(Route { from: node, to: node_of(side.other()) }, :peer(message))
  }

  if status is some(report) { network.send(Route { from: node, to: :t }, :status(report)) }
}
