// A simulated network of three machines, with a connection like TCP's between each pair.
//
// Messages on a connection arrive in order. When it breaks, those on their way may be lost, and
// each end finds out in its own time. A new connection opens as soon as one can.
import json { Json }
import ./volume { Side }

pub table Node | side: Side? {
  a            | :a
  b            | :b
  t            | none
}

pub fn node_of(side: Side) -> Node {
  if side is :a { :a } else { :b }
}

pub data Route { from: Node, to: Node } where from != to

pub fn Route.reversed(self) -> Route { Route { from: @to, to: @from } }

pub const routes: List<Route> = [
  Route { from: :a, to: :b },
  Route { from: :b, to: :a },
  Route { from: :a, to: :t },
  Route { from: :b, to: :t },
  Route { from: :t, to: :a },
  Route { from: :t, to: :b },
]

// A machine learns that a connection has opened or closed in order with its messages.
pub type Packet<M> = opened | message(M) | closed

// One direction between two machines.
type Channel<M> {
  packets: Deque<Packet<M>> = Deque(),
  notices: Size = 0,         // How many of the packets are `opened` or `closed`.
  looks_open: Bool = false,  // What the receiver believes.
}
  claim @notices == @packets.count(packet => packet is not :message(_))

fn Channel.notify(edit self, take notice: Packet<M>) {
  proved require notice is not :message(_)

  @packets.push_back(notice)
  @notices += 1
}

fn Channel.is_blank(self) -> Bool { @packets.is_empty() and not @looks_open }

// Loses everything on its way. A receiver that knew of a connection will learn that it closed.
fn Channel.sever(edit self) {
  self = Channel { looks_open: @looks_open }
  if @looks_open { @notify(:closed) }
}

type Cable = idle | connected | cut

pub type Network<M> { channels: List<Channel<M>>, cables: [Cable; 3], is_up: [Bool; 3] }
  claim @channels.size == 6

  // A machine that's down has no connection, and nothing to receive.
  claim routes.all(route => {
    @is_up[Int(route.to)]
      or (@cables[route.cable()] is not :connected and @channels[route.channel()].is_blank())
  })

pub Network<M: Json + Copy + Owned> is Json
pub Channel<M: Json + Copy + Owned> is Json

// A cable is numbered by the machine that isn't on it.
fn Route.cable(self) -> Size { 3 - Int(@from) - Int(@to) }

fn Route.channel(self) -> Size {
  2 * @cable() + if Int(@from) < Int(@to) { 0 } else { 1 }
}

// What's on its way, oldest first.
pub spec fn Network.packets(self, route: Route) -> [Packet<M>] {
  @channels[route.channel()].packets.items()
}

pub spec fn Network.is_connected(self, route: Route) -> Bool {
  @cables[route.cable()] is :connected
}

pub spec fn Network.can_send(self, route: Route) -> Bool {
  @is_connected(route) and every packet in @packets(route.reversed()) { packet is :message(_) }
}

pub spec fn Network.has_same_machines(self, was: Network<M>) -> Bool { @is_up == was.is_up }

pub spec fn Network.has_same_cables(self, was: Network<M>) -> Bool {
  @has_same_machines(was) and @cables == was.cables
}

pub spec fn are_notices<M>(packets: [Packet<M>]) -> Bool {
  every packet in packets { packet is not :message(_) }
}

// The route has kept its packets or lost them all, and has only gained notices. If it's connected,
// its receiver has yet to hear of that.
pub spec fn Network.has_broken(self, was: Network<M>, route: Route) -> Bool {
  (now, earlier) = (@packets(route), was.packets(route))
  (are_notices(now) or (earlier.is_prefix_of(now) and are_notices(now[earlier.size..])))
    and if @is_connected(route) { now.size > 0 and now[now.size - 1] is not :message(_) }
}

pub spec fn Network.has_kept(self, was: Network<M>, route: Route) -> Bool {
  identical(@packets(route), was.packets(route)) and @is_connected(route) == was.is_connected(route)
}

// Each connection is as it was, or has broken in both directions.
pub spec fn Network.is_only_disturbed(self, was: Network<M>) -> Bool {
  every route: Route {
    (@has_kept(was, route) and @has_kept(was, route.reversed()))
      or (@has_broken(was, route) and @has_broken(was, route.reversed()))
  }
}

pub proof fn down_is_silent<M>(network: Network<M>, route: Route) {
  claim if not network.is_running(route.to) {
    network.packets(route).size == 0 and not network.is_connected(route)
  }
}

// Every machine is up, and is about to learn of its connections.
pub fn Network.new() -> Network<M> {
  claim every route: Route {
    result.is_running(route.to) and are_notices(result.packets(route))
  }

  claim every route: Route {
    if result.is_connected(route) { result.packets(route).size > 0 }
  }

  channels = List.filled_by(routes.size, _ => Channel<M> {})
  var network = Network { channels, cables: [Cable.idle; 3], is_up: [true; 3] }
  network.connect()
  network
}

pub fn Network.is_running(self, node: Node) -> Bool { @is_up[Int(node)] }

pub fn Network.is_cut(self, route: Route) -> Bool { @cables[route.cable()] is :cut }

pub fn Network.waiting(self, route: Route) -> Size { @channels[route.channel()].packets.size }

pub fn Network.is_quiet(self) -> Bool { @channels.all(channel => channel.packets.is_empty()) }

// A message is lost if its sender hasn't yet learned that the connection it has in mind is gone.
pub fn Network.send(edit self, route: Route, take message: M) {
  claim @has_same_cables(old self)
  claim every each: Route {
    earlier = (old self).packets(each)
    if each == route and (old self).can_send(route) {
      identical(@packets(each), earlier + [:message(message)])
    } else {
      identical(@packets(each), earlier)
    }
  }

  if @cables[route.cable()] is :connected and @channels[route.reversed().channel()].notices == 0 {
    @channels[route.channel()].packets.push_back(:message(message))
  }
}

pub fn Network.receive(edit self, route: Route) -> Packet<M>? {
  claim @has_same_cables(old self)
  claim every each: Route {
    earlier = (old self).packets(each)
    if each == route and result is some(packet) {
      identical([packet] + @packets(each), earlier)
    } else {
      identical(@packets(each), earlier)
    }
  }

  edit channel = @channels[route.channel()]
  packet = try channel.packets.pop_front()
  if packet is not :message(_) {
    channel.notices -= 1
    channel.looks_open = packet is :opened
  }

  packet
}

fn Network.connect(edit self) {
  claim @is_only_disturbed(old self) and @has_same_machines(old self)

  for route in routes {
    if @cables[route.cable()] is :idle and @is_running(route.from) and @is_running(route.to) {
      @cables[route.cable()] = :connected
      @channels[route.channel()].notify(:opened)
      @channels[route.reversed().channel()].notify(:opened)
    }
  }
}

// `route.from` lets go of the connection, and hears nothing more on it. What it sent still arrives.
fn Network.hang_up(edit self, route: Route) {
  claim @is_only_disturbed(old self) and @has_same_machines(old self)

  @channels[route.reversed().channel()].sever()
  if @cables[route.cable()] is :connected {
    @cables[route.cable()] = :idle
    @channels[route.channel()].notify(:closed)
  }
}

// A connection that has closed can still be given up while more than that news is on its way.
pub fn Network.can_time_out(self, route: Route) -> Bool {
  @cables[route.cable()] is :connected or @waiting(route.reversed()) > 1
}

pub fn Network.time_out(edit self, route: Route) {
  claim @is_only_disturbed(old self) and @has_same_machines(old self)

  @hang_up(route)
  @connect()
}

pub fn Network.cut(edit self, route: Route) {
  claim @is_only_disturbed(old self) and @has_same_machines(old self)

  @channels[route.channel()].sever()
  @channels[route.reversed().channel()].sever()
  @cables[route.cable()] = :cut
}

pub fn Network.heal(edit self, route: Route) {
  claim @is_only_disturbed(old self) and @has_same_machines(old self)

  if @is_cut(route) { @cables[route.cable()] = :idle }
  @connect()
}

pub fn Network.stop(edit self, node: Node) {
  claim @is_only_disturbed(old self)
  claim every each: Node {
    @is_running(each) == (each != node and (old self).is_running(each))
  }

  for route in routes {
    if route.from == node {
      @hang_up(route)
      @channels[route.reversed().channel()] = Channel {}
    }
  }

  @is_up[Int(node)] = false
}

// Loses whatever a machine sent before it stopped.
pub fn Network.lose_sent(edit self, node: Node) {
  require not @is_running(node)
  claim @is_only_disturbed(old self) and @has_same_machines(old self)
  claim every route: Route {
    if route.from == node { are_notices(@packets(route)) }
  }

  for route in routes {
    if route.from == node { @channels[route.channel()].sever() }
  }
}

pub fn Network.start(edit self, node: Node) {
  claim @is_only_disturbed(old self)
  claim every each: Node {
    @is_running(each) == (each == node or (old self).is_running(each))
  }

  @is_up[Int(node)] = true
  @connect()
}
