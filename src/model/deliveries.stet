// Each packet or order that reaches a machine is one that the model expects.
part of watch

// Whether the packet has been taken from the front of the route, and nothing else has changed.
pub spec fn has_received(
  now: Cluster,
  was: Cluster,
  route: Route,
  packet: Packet<Message>,
) -> Bool {
  has_same_machines(now, was) and now.network.has_same_cables(was.network) and every each: Route {
    rest = now.network.packets(each)
    identical(was.network.packets(each), if each == route { [packet] + rest } else { rest })
  }
}

pub spec fn is_input_for(input: Input, sender: Node, packet: Packet<Message>) -> Bool {
  match input {
    :peer_opened => sender is not :t and packet is :opened
    :peer_closed => sender is not :t and packet is :closed
    :from_peer(message) => sender is not :t and identical(packet, :message(:peer(message)))
    :tiebreaker_opened | :tiebreaker_closed => sender is :t
    :ruling(ruling) => sender is :t and packet == :message(:ruling(ruling))
    else => false
  }
}

pub proof fn delivery_is_sound(
  now: Cluster,
  was: Cluster,
  log: [Entry],
  route: Route,
  packet: Packet<Message>,
  side: Side,
  input: Input,
) {
  require has_received(now, was, route, packet), route.to == node_of(side)
  require is_input_for(input, route.from, packet)
  claim now.network.is_running(route.to) by { down_is_silent(was.network, route) }
  claim every watch: Watch {
    if watch.finds_sound(was, log) { watch.finds_ready(now, log, side, input) }
  } by {
    sides_agree(watch, was, log, side)
    packets_join([packet], now.network.packets(route), watch.block)
    (earlier, before) = (watch.world(was, log, side), watch.world_before(now, log, side, input))
    prove before.me.inbox == earlier.me.inbox
    prove before.peer == earlier.peer
    prove before.me.line.backings == earlier.me.line.backings or route.from is :t
    prove every number in before.me.line.backings { earlier.me.line.backings.has(number) }
    prove before.me.line.must_drain or not earlier.me.line.must_drain
    prove before.me.line.reports == earlier.me.line.reports
    drift_is_safe(earlier, before)
  }
}

// Whether it was sound just before the tiebreaker took this packet from the network.
pub spec fn Watch.finds_tiebreaker_ready(
  self,
  cluster: Cluster,
  log: [Entry],
  side: Side,
  packet: Packet<Message>,
) -> Bool {
  opaque
  @fits(cluster) and @world(cluster, log, side).with_reports(reports_in([packet])).is_sound()
}

pub proof fn report_arrives(
  now: Cluster,
  was: Cluster,
  log: [Entry],
  side: Side,
  packet: Packet<Message>,
) {
  require has_received(now, was, from_tiebreaker(side).reversed(), packet)
  claim every watch: Watch {
    if watch.finds_sound(was, log) { watch.finds_tiebreaker_ready(now, log, side, packet) }
  } by {
    sides_agree(watch, was, log, side)
    packets_join([packet], now.network.packets(from_tiebreaker(side).reversed()), watch.block)

    // With the report put back, it's the same world.
    drift_is_safe(
      watch.world(was, log, side),
      watch.world(now, log, side).with_reports(reports_in([packet])),
    )
  }
}

// What the model needs to know of the tiebreaker's answer to a packet.
pub spec fn has_heard(
  now: Tiebreaker,
  was: Tiebreaker,
  side: Side,
  packet: Packet<Message>,
) -> Bool {
  now.status(side.other()) == was.status(side.other())
    and (now.vote == was.vote or now.may_have_voted_since(was))
    and if packet is :message(:status(status)) {
      now.status(side) == status
    } else {
      known_of(now, side) == known_of(was, side)
    }
}

pub proof fn hearing_is_sound(
  now: Cluster,
  was: Cluster,
  log: [Entry],
  side: Side,
  packet: Packet<Message>,
) {
  require identical(now.a, was.a), identical(now.b, was.b), identical(now.network, was.network)
  require now.writes_made == was.writes_made,
    has_heard(now.tiebreaker, was.tiebreaker, side, packet)
  claim every watch: Watch {
    if watch.finds_tiebreaker_ready(was, log, side, packet) { watch.finds_sound(now, log) }
  } by {
    drift_is_safe(
      watch.world(was, log, side).with_reports(reports_in([packet])),
      watch.world(now, log, side),
    )
    sides_agree(watch, now, log, side)
  }
}

pub proof fn ruling_is_sound(
  now: Cluster,
  log: [Entry],
  was: Cluster,
  earlier: [Entry],
  ruling: Ruling,
) {
  spec route = from_tiebreaker(ruling.side)

  require has_same_machines(now, was), acknowledges_nothing(log, earlier)
  require now.network.has_same_cables(was.network), was.tiebreaker.ruling(ruling.side) == ruling
  require every each: Route {
    (packets, before) = (now.network.packets(each), was.network.packets(each))
    identical(packets, before)
      or (each == route and identical(packets, before + [:message(:ruling(ruling))]))
  }

  claim every watch: Watch {
    if watch.finds_sound(was, earlier) { watch.finds_sound(now, log) }
  } by {
    packets_join(was.network.packets(route), [:message(:ruling(ruling))], watch.block)
    drift_is_safe(watch.world(was, earlier, :a), watch.world(now, log, :a))
  }
}

pub proof fn orders_are_expected(cluster: Cluster, log: [Entry], side: Side, input: Input) {
  require input is :promote | :demote | :discard | :failover_set
  claim every watch: Watch {
    if watch.finds_sound(cluster, log) and (input is not :discard or watch.spared != side) {
      watch.finds_ready(cluster, log, side, input)
    }
  } by {
    sides_agree(watch, cluster, log, side)
    prove watch.world_before(cluster, log, side, input) == watch.world(cluster, log, side)
  }
}

pub proof fn write_is_expected(now: Cluster, was: Cluster, log: [Entry], side: Side, write: Write) {
  require identical(now.a, was.a),
    identical(now.b, was.b),
    identical(now.network, was.network),
    now.tiebreaker == was.tiebreaker
  require write.id == now.writes_made, now.writes_made == was.writes_made + 1
  claim every watch: Watch {
    if watch.finds_sound(was, log)
        and (watch.absent != write or was.server(side).role is not :primary) {
      watch.finds_sound(now, log) and watch.finds_ready(now, log, side, :write(write))
    }
  } by {
    sides_agree(watch, was, log, side)
    prove watch.world_before(now, log, side, :write(write)) == watch.world(was, log, side)
    drift_is_safe(watch.world(was, log, :a), watch.world(now, log, :a))
  }
}
