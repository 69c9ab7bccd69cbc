// Each failure or repair of a cluster is something that may happen to the model.
part of watch

pub proof fn disturbance_is_sound(now: Cluster, was: Cluster, log: [Entry]) {
  require has_same_machines(now, was), now.network.is_only_disturbed(was.network)
  require every side: Side {
    now.network.is_running(node_of(side)) == was.network.is_running(node_of(side))
  }

  claim every watch: Watch {
    if watch.finds_sound(was, log) { watch.finds_sound(now, log) }
  } by {
    disturbance_only_loses(now.network, was.network, watch.block)
    drift_is_safe(watch.world(was, log, :a), watch.world(now, log, :a))
  }
}

pub proof fn any_machine_may_crash(cluster: Cluster, log: [Entry], node: Node) {
  claim every watch: Watch {
    if watch.finds_sound(cluster, log) { watch.finds_crash_sound(cluster, log, node) }
  } by {
    if node.side is some(side) {
      sides_agree(watch, cluster, log, side)
      flight_is_covered(cluster.server(side), watch.block)
      crash_is_safe(
        watch.world(cluster, log, side),
        at_rest(cluster.server(side).disk, watch.block),
      )
    }
  }
}

// Whether only this machine's state differs, apart from a disturbance of the network.
pub spec fn has_only_changed(now: Cluster, was: Cluster, node: Node) -> Bool {
  now.network.is_only_disturbed(was.network)
    and now.writes_made == was.writes_made
    and (node is :t or now.tiebreaker == was.tiebreaker)
    and every side: Side {
      node_of(side) == node
        or (identical(now.server(side), was.server(side))
          and now.network.is_running(node_of(side)) == was.network.is_running(node_of(side)))
    }
}

// A crash and a swap both leave the server down, and its peer with some of `sent` to receive.
proof fn going_down_is_sound(
  watch: Watch,
  now: Cluster,
  log: [Entry],
  was: Cluster,
  earlier: [Entry],
  side: Side,
  sent: Mail,
) {
  spec crashed =
    watch.world(was, earlier, side).crashed(at_rest(now.server(side).disk, watch.block))
  spec down = World { ..crashed, peer: Site { ..crashed.peer, inbox: sent } }
  spec later = watch.world(now, log, side)

  require has_only_changed(now, was, node_of(side)), acknowledges_nothing(log, earlier)
  require not now.network.is_running(node_of(side)), later.peer.inbox.is_start_of(sent)

  claim if down.is_sound() { later.is_sound() }

  disturbance_only_loses(now.network, was.network, watch.block)
  down_is_silent(now.network, from_peer(side))
  down_is_silent(now.network, from_tiebreaker(side))  // Its backings are lost too.
  prove later.me.inbox == Mail {} and not later.is_connected
  prove later.me.line.backings.size == 0 and later.me.line.must_drain
  prove later.me.machine == down.me.machine and later.peer.machine == down.peer.machine
  if down.is_sound() { drift_is_safe(down, later) }
}

pub proof fn server_crash_is_sound(
  now: Cluster,
  log: [Entry],
  was: Cluster,
  earlier: [Entry],
  side: Side,
) {
  spec server = now.server(side)

  require has_only_changed(now, was, node_of(side)), acknowledges_nothing(log, earlier)
  require not now.network.is_running(node_of(side)), server.is_reset()
  require server.disk.geometry == was.server(side).disk.geometry
  require every block: Block {
    at_rest(server.disk, block) == at_rest(was.server(side).disk, block)
  }

  claim every watch: Watch {
    if watch.finds_crash_sound(was, earlier, node_of(side)) { watch.finds_sound(now, log) }
  } by {
    disturbance_only_loses(now.network, was.network, watch.block)
    going_down_is_sound(
      watch,
      now,
      log,
      was,
      earlier,
      side,
      watch.world(was, earlier, side).peer.inbox,
    )
    sides_agree(watch, now, log, side)
  }
}

pub proof fn tiebreaker_crash_is_sound(now: Cluster, log: [Entry], was: Cluster, earlier: [Entry]) {
  require has_only_changed(now, was, :t), acknowledges_nothing(log, earlier)
  require not now.network.is_running(:t), now.tiebreaker == Tiebreaker.new()
  claim every watch: Watch {
    if watch.finds_crash_sound(was, earlier, :t) { watch.finds_sound(now, log) }
  } by {
    disturbance_only_loses(now.network, was.network, watch.block)
    down_is_silent(now.network, from_tiebreaker(:a).reversed())
    down_is_silent(now.network, from_tiebreaker(:b).reversed())
    forgetting_is_safe(watch.world(was, earlier, :a))
    drift_is_safe(watch.world(was, earlier, :a).forgotten(), watch.world(now, log, :a))
  }
}

pub proof fn restart_is_sound(
  now: Cluster,
  log: [Entry],
  was: Cluster,
  earlier: [Entry],
  node: Node,
) {
  require has_only_changed(now, was, node), has_same_machines(now, was)
  require acknowledges_nothing(log, earlier), not was.network.is_running(node)
  claim every watch: Watch {
    if watch.finds_sound(was, earlier) {
      if node.side is some(side) {
        watch.finds_ready(now, log, side, :started)
      } else {
        watch.finds_sound(now, log)
      }
    }
  } by {
    disturbance_only_loses(now.network, was.network, watch.block)
    if node.side is some(side) {
      sides_agree(watch, was, earlier, side)
      (down, up) = (watch.world(was, earlier, side), watch.world_before(now, log, side, :started))

      // Until it has read its journal, the server is the same machine as when it was down.
      prove up.me.machine == down.me.machine and up.peer.machine == down.peer.machine

      // Starting takes no packet from the network.
      prove up.me.inbox == watch.world(now, log, side).me.inbox
        and up.me.line == watch.world(now, log, side).me.line
      drift_is_safe(down, up)
    } else {
      drift_is_safe(watch.world(was, earlier, :a), watch.world(now, log, :a))
    }
  }
}

pub proof fn swap_is_sound(now: Cluster, log: [Entry], was: Cluster, earlier: [Entry], side: Side) {
  spec server = now.server(side)

  require has_only_changed(now, was, node_of(side)), acknowledges_nothing(log, earlier)
  require not now.network.is_running(node_of(side)), was.is_current(side.other())
  require network.are_notices(now.network.packets(from_peer(side.other())))
  require server.is_reset(), server.disk.is_foreign(), server.disk.geometry == was.a.disk.geometry
  require every block in 0..server.disk.geometry.blocks {
    at_rest(server.disk, block) == world.stranger()
  }

  claim every watch: Watch {
    if watch.finds_sound(was, earlier) { watch.finds_sound(now, log) }
  } by {
    swap_is_safe(watch.world(was, earlier, side))
    notices_say_nothing(now.network.packets(from_peer(side.other())), watch.block)
    going_down_is_sound(watch, now, log, was, earlier, side, Mail {})
    sides_agree(watch, now, log, side)
  }
}

// The model doesn't see whether the network is held or failover is on, or when the power will fail.
pub proof fn settings_are_ignored(now: Cluster, was: Cluster, log: [Entry]) {
  require identical(now.network, was.network),
    now.tiebreaker == was.tiebreaker,
    now.writes_made == was.writes_made
  require every side: Side { now.server(side).looks_like(was.server(side)) }
  claim stays_sound(now, log, was, log)
}
