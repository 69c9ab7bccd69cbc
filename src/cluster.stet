// The three machines on their network, and the steps that a script can take with them.
import json { Json }
import ./decisions { Decision, Entry, Mishap }
import ./disk { Disk, PowerCut }
import ./messages { Message }
import ./network { Network, Node, Packet, Route, node_of, routes }
import ./server { Input, Outbox, Server }
import ./tiebreaker { Tiebreaker }
import ./volume { Block, Count, Geometry, Side, Write }

pub type Step =
  | promote(Side)
  | demote(Side)
  | write(Side, Block, value: Text)
  | crash(Node)
  | crash_after(Side, updates: Count)
  | restart(Node)
  | swap(Side)
  | discard(Side)
  | cut(Route)
  | heal(Route)
  | time_out(Route)
  | hold
  | release
  | deliver(Route, packets: Count)

pub type Cluster {
  pub readonly a: Server,
  pub readonly b: Server,
  pub readonly tiebreaker: Tiebreaker = Tiebreaker.new(),
  pub readonly network: Network<Message>,
  // While the network is held, a packet only moves when a step delivers it.
  pub readonly is_held: Bool = false,
  pub readonly writes_made: Size = 0,
}

// Nothing is saved. The cluster and its parts have JSON so that a test can spot a repeated state.
pub Cluster is Json

// The machines have just started, and nothing has been delivered yet.
fn Cluster.with_disks(take a: Disk, take b: Disk) -> Cluster {
  Cluster { a: Server.new(:a, a), b: Server.new(:b, b), network: Network<Message>.new() }
}

// A new volume, whose servers have met and are both secondaries.
pub fn Cluster.new(geometry: Geometry) -> Cluster {
  var cluster = Cluster.with_disks(Disk.new(geometry), Disk.new(geometry))
  _ = cluster.play(:release)
  cluster
}

pub fn Cluster.server(self, side: Side) -> edit Server {
  if side is :a { @a } else { @b }
}

// Takes the step, lets the network settle unless it's held, and returns what was decided.
pub fn Cluster.play(edit self, step: Step) -> List<Entry> {
  var log = List<Entry>()
  match step {
    :promote(side) => @order(side, :promote, edit log)
    :demote(side) => @order(side, :demote, edit log)
    :write(side, block, value) => {
      @writes_made += 1
      @order(side, :write(Write { id: @writes_made, block, value }), edit log)
    }
    :crash(node) => if @check_running(node, edit log) { @crash(node, :crashed, edit log) }
    :crash_after(side, updates) => @server(side).fail_power_after(updates)
    :restart(node) => @restart(node, edit log)
    :swap(side) => @swap(side, edit log)
    :discard(side) => @order(side, :discard, edit log)
    :cut(route) => @network.cut(route)
    :heal(route) => @network.heal(route)
    :time_out(route) => @network.time_out(route)
    :hold => @is_held = true
    :release => @is_held = false
    :deliver(route, packets) => @deliver_some(route, packets, edit log)
  }

  while not @is_held and not @network.is_quiet() {
    for route in routes { _ = @deliver(route, edit log) }
  }

  log
}

fn ignore(node: Node, mishap: Mishap, edit log: List<Entry>) {
  log.push(Entry { node, decision: :ignored(mishap) })
}

fn Cluster.check_running(self, node: Node, edit log: List<Entry>) -> Bool {
  if not @network.is_running(node) { ignore(node, :down, edit log) }
  @network.is_running(node)
}

fn Cluster.order(edit self, side: Side, input: Input, edit log: List<Entry>) {
  if @check_running(node_of(side), edit log) { @run(side, input, edit log) }
}

fn Cluster.crash(edit self, node: Node, take decision: Decision, edit log: List<Entry>) {
  log.push(Entry { node, decision })
  @network.stop(node)
  side = node.side else {
    @tiebreaker = Tiebreaker.new()
    return
  }

  var out = Outbox {}
  @server(side).crash(edit out)
  @post(side, out, edit log)
}

fn Cluster.restart(edit self, node: Node, edit log: List<Entry>) {
  if @network.is_running(node) { return ignore(node, :running, edit log) }
  log.push(Entry { node, decision: :restarted })
  @network.start(node)
  if node.side is some(side) { @run(side, :started, edit log) }
}

// Whether this disk is fit to carry the volume on. Only the simulation can see both disks at once.
pub fn Cluster.is_current(self, side: Side) -> Bool {
  disk = @server(side).disk
  generation = disk.generation() else return false
  other = @server(side.other()).disk.generation()
  not disk.is_outdated and not (other is some(theirs) and theirs.number > generation.number)
}

// No rules could survive the loss of the only current disk, so that failure isn't simulated.
fn Cluster.swap(edit self, side: Side, edit log: List<Entry>) {
  node = node_of(side)
  if @network.is_running(node) { return ignore(node, :not_down, edit log) }
  if not @is_current(side.other()) { return ignore(node, :only_copy, edit log) }
  log.push(Entry { node, decision: :swapped })
  @network.lose_sent(node)
  disk = Disk.foreign(@a.disk.geometry)
  @server(side) = Server.new(side, disk)
}

fn Cluster.deliver_some(edit self, route: Route, packets: Count, edit log: List<Entry>) {
  for _ in 0..packets {
    if not @deliver(route, edit log) { return ignore(route.to, :no_packet, edit log) }
  }
}

// Returns false if there was nothing to deliver.
fn Cluster.deliver(edit self, route: Route, edit log: List<Entry>) -> Bool {
  packet = @network.receive(route) else return false
  match (route.from.side, route.to.side) {
    (some(side), none) => @run_tiebreaker(side, packet, edit log)
    (_, some(side)) => @run(side, input_for(route.from, packet), edit log)
    (none, none) => panic("a route joins two different machines")
  }

  true
}

fn input_for(sender: Node, take packet: Packet<Message>) -> Input {
  match take packet {
    :opened => if sender is :t { :tiebreaker_opened } else { :peer_opened }
    :closed => if sender is :t { :tiebreaker_closed } else { :peer_closed }
    :message(:peer(message)) if sender is not :t => :from_peer(message)
    :message(:ruling(ruling)) if sender is :t => :ruling(ruling)
    :message(_) =>
      panic("a server only gets rulings from the tiebreaker, and the rest from its peer")
  }
}

fn Cluster.run_tiebreaker(edit self, sender: Side, packet: Packet<Message>, edit log: List<Entry>) {
  match packet {
    :opened => {}
    :closed => @tiebreaker.lose(sender)
    :message(:status(status)) => for ruling in @tiebreaker.hear(sender, status) {
      log.push(Entry { node: :t, decision: :ruled(ruling) })
      @network.send(Route { from: :t, to: node_of(ruling.side) }, :ruling(ruling))
    }
    :message(_) => panic("the tiebreaker is only sent a status")
  }
}

// If the power fails, what the server sent before that is still on its way.
fn Cluster.run(edit self, side: Side, input: Input, edit log: List<Entry>) {
  var out = Outbox {}, has_power = true
  @server(side).handle(input, edit out) catch PowerCut(_) { has_power = false }
  @post(side, out, edit log)
  if not has_power { @crash(node_of(side), :lost_power, edit log) }
}

fn Cluster.post(edit self, side: Side, take out: Outbox, edit log: List<Entry>) {
  node = node_of(side)
  Outbox { to_peer, to_tiebreaker, decisions } = take out
  for decision in take decisions { log.push(Entry { node, decision }) }
  for message in take to_peer {
    @network.send(Route { from: node, to: node_of(side.other()) }, :peer(message))
  }

  if to_tiebreaker is some(status) { @network.send(Route { from: node, to: :t }, :status(status)) }
}
