// How the model sees a whole cluster. The parts show that whatever happens to a cluster may happen
// to the model. In them, `was` and `earlier` are a cluster and its log before something happened,
// and `now` and `log` are the same afterward.
part failures, deliveries, runs, sessions

import ../cluster { Cluster }
import ../decisions { Entry }
import ../messages { Message }
import ../network { Network, Node, Packet, Route, down_is_silent, node_of }
import ../server { Input, Outbox, at_rest, flight_is_covered }
import ../tiebreaker { Ruling, Tiebreaker }
import ../volume { Block, Side, Write }
import ./machine { Move }
import ./mail { Mail }
import ./turn { Turn }
import ./view { acknowledged_by, mail_in, newest_acknowledged }
import ./wires {
  Wires, backings_in, disturbance_only_loses, from_peer, from_tiebreaker, mail_is_posted, mail_of,
  notices_say_nothing, packets_for, packets_join, report_of, reports_in, wires,
}
import ./world {
  Line, Report, Site, World, crash_is_safe, drift_is_safe, forgetting_is_safe, move_is_safe,
  report_is_safe, soundness_keeps_the_rules, swap_is_safe,
}

// What a proof follows through a step.
pub spec data Watch {
  blocks: Int,  // How many the volume has.
  block: Block,
  acknowledged: Int,  // The newest write to that block that was acknowledged before the step.
  spared: Side?,      // A server with a foreign disk, which the step doesn't discard.
  absent: Write?,     // A write that no primary has been given, and that the step doesn't give one.
}

pub spec fn newest_in(log: [Entry], block: Block) -> Int {
  claim result >= 0
  claim every entry in log { acknowledged_by(entry.decision, block) <= result }

  last = log.last() else return 0
  max(newest_in(log[..log.size - 1], block), acknowledged_by(last.decision, block))
}

spec fn known_of(tiebreaker: Tiebreaker, side: Side) -> Report? {
  if tiebreaker.status(side) is some(status) { report_of(status) } else { none }
}

spec fn site_of(cluster: Cluster, side: Side, block: Block) -> Site {
  (server, near) = (cluster.server(side), wires(cluster.network, side, block))
  is_running = cluster.network.is_running(node_of(side))
  Site {
    machine: if is_running { server.machine(block) } else { at_rest(server.disk, block) },
    inbox: near.inbox,
    line: Line {
      reports: near.reports,
      known: known_of(cluster.tiebreaker, side),
      has_vote: cluster.tiebreaker.vote?.side == side,
      backings: near.backings,
      must_drain: near.must_drain,
    },
  }
}

// The cluster as one server sees it, once the step has logged this much.
pub spec fn Watch.world(self, cluster: Cluster, log: [Entry], side: Side) -> World {
  World {
    block: @block,
    me: site_of(cluster, side, @block),
    peer: site_of(cluster, side.other(), @block),
    is_connected: wires(cluster.network, side, @block).is_connected,
    vote: if cluster.tiebreaker.vote is some(cast) { cast.number } else { -1 },
    made: cluster.writes_made,
    acknowledged: max(@acknowledged, newest_in(log, @block)),
    absent: @absent,
  }
}

// What has to stay true of a cluster, besides what the model sees.
pub spec fn Watch.fits(self, cluster: Cluster) -> Bool {
  @block < @blocks and every side: Side {
    server = cluster.server(side)
    server.disk.geometry.blocks == @blocks
      and (cluster.network.is_running(node_of(side)) or server.is_reset())
      and if @spared == side { server.disk.is_foreign() }
  }
}

pub spec fn Watch.finds_sound(self, cluster: Cluster, log: [Entry]) -> Bool {
  opaque
  @fits(cluster) and @world(cluster, log, :a).is_sound()
}

// Whether it would be sound if this machine crashed now.
pub spec fn Watch.finds_crash_sound(self, cluster: Cluster, log: [Entry], node: Node) -> Bool {
  opaque
  side = node.side else return @finds_sound(cluster, log)
  @fits(cluster)
    and @world(cluster, log, side).crashed(at_rest(cluster.server(side).disk, @block)).is_sound()
}

// The world just before the server took this input from the network, or was given it.
pub spec fn Watch.world_before(
  self,
  cluster: Cluster,
  log: [Entry],
  side: Side,
  input: Input,
) -> World {
  now = @world(cluster, log, side)
  backing: [Int] = if input is :ruling(ruling) and ruling.verdict is :backed(_) {
    [ruling.generation.number]
  } else {
    []
  }

  me = Site {
    machine: if input is :started {
      at_rest(cluster.server(side).disk, @block)
    } else {
      now.me.machine
    },
    inbox: input.note(@block).mail().then(now.me.inbox),
    line: Line { ..now.me.line, backings: backing + now.me.line.backings },
  }

  World { ..now, me, made: if input is :write(_) { now.made - 1 } else { now.made } }
}

// Whether it was sound just before the server got this input.
pub spec fn Watch.finds_ready(
  self,
  cluster: Cluster,
  log: [Entry],
  side: Side,
  input: Input,
) -> Bool {
  opaque
  @fits(cluster) and @world_before(cluster, log, side, input).is_sound() and match input {
    :started => cluster.server(side).is_reset()
    :discard => @spared != side
    :write(write) => write.id == cluster.writes_made
      and if cluster.server(side).role is :primary { @absent != write }
    else => true
  }
}

// Whether a cluster that was sound still is.
pub spec fn stays_sound(now: Cluster, log: [Entry], was: Cluster, earlier: [Entry]) -> Bool {
  stays_sound_with(now, log, was, earlier, none, none)
}

// The same, where a server may have been told to discard its disk, or a primary given a write.
pub spec fn stays_sound_with(
  now: Cluster,
  log: [Entry],
  was: Cluster,
  earlier: [Entry],
  discarded: Side?,
  accepted: Write?,
) -> Bool {
  every watch: Watch {
    if watch.finds_sound(was, earlier)
        and (discarded is none or discarded != watch.spared)
        and (accepted is none or accepted != watch.absent) {
      watch.finds_sound(now, log)
    }
  }
}

// Whether nothing that was logged since `earlier` is an acknowledgment.
pub spec fn acknowledges_nothing(log: [Entry], earlier: [Entry]) -> Bool {
  every block: Block { newest_in(log, block) == newest_in(earlier, block) }
}

pub spec fn has_same_machines(now: Cluster, was: Cluster) -> Bool {
  identical(now.a, was.a)
    and identical(now.b, was.b)
    and now.tiebreaker == was.tiebreaker
    and now.writes_made == was.writes_made
}

// What the outbox adds to a route.
pub spec fn posted_to(route: Route, side: Side, out: Outbox) -> [Packet<Message>] {
  if route == from_peer(side.other()) { return packets_for(out.to_peer) }
  status = out.to_tiebreaker else return []
  if route == from_tiebreaker(side).reversed() { [:message(:status(status))] } else { [] }
}

pub spec fn has_posted(
  now: Network<Message>,
  was: Network<Message>,
  side: Side,
  out: Outbox,
) -> Bool {
  now.has_same_cables(was) and every route: Route {
    identical(
      now.packets(route),
      was.packets(route) + if was.can_send(route) { posted_to(route, side, out) } else { [] },
    )
  }
}

pub proof fn sides_agree(watch: Watch, cluster: Cluster, log: [Entry], side: Side) {
  claim watch.world(cluster, log, side).is_sound() == watch.world(cluster, log, :a).is_sound()

  world.flip_is_safe(watch.world(cluster, log, :a))
}
