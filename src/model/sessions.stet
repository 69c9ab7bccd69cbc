// A run begins sound and stays sound, for every block.
part of watch

spec fn watch_on(cluster: Cluster, block: Block, absent: Write?) -> Watch {
  Watch { blocks: cluster.a.disk.geometry.blocks, block, acknowledged: 0, spared: none, absent }
}

// `past` is everything that has been decided in the run.
pub spec fn is_sound(cluster: Cluster, past: [Entry]) -> Bool {
  is_sound_without(cluster, past, none)
}

// The same, with no trace of that write on a disk, in a queue or on the network.
pub spec fn is_sound_without(cluster: Cluster, past: [Entry], absent: Write?) -> Bool {
  opaque
  every block in 0..cluster.a.disk.blocks.size {
    watch_on(cluster, block, absent).finds_sound(cluster, past)
  }
}

// Whether it has no trace of any write but these.
pub spec fn knows_only(cluster: Cluster, past: [Entry], accepted: [Write]) -> Bool {
  every write: Write {
    accepted.has(write) or is_sound_without(cluster, past, write)
  }
}

pub spec fn is_new(cluster: Cluster) -> Bool {
  cluster.writes_made == 0
    and cluster.tiebreaker == Tiebreaker.new()
    and cluster.a.disk.geometry == cluster.b.disk.geometry
    and (every route: Route {
      packets = cluster.network.packets(route)
      cluster.network.is_running(route.to)
        and network.are_notices(packets)
        and if cluster.network.is_connected(route) { packets.size > 0 }
    })
    and every side: Side {
      server = cluster.server(side)
      every block in 0..server.disk.blocks.size { server.machine(block) == world.newcomer() }
    }
}

pub proof fn a_new_cluster_is_sound(cluster: Cluster, absent: Write?) {
  require is_new(cluster)
  claim is_sound_without(cluster, [], absent)

  prove every block in 0..cluster.a.disk.blocks.size {
    watch_on(cluster, block, absent).finds_sound(cluster, [])
  } by {
    prove every route: Route {
      packets = cluster.network.packets(route)
      mail_of(packets, block) == Mail { notices: packets.size }
        and reports_in(packets).size == 0
        and backings_in(packets).size == 0
    } by {
      notices_say_nothing(cluster.network.packets(route), block)
    }

    world.the_start_is_safe(watch_on(cluster, block, absent).world(cluster, [], :a))
  }
}

proof fn logs_join(past: [Entry], log: [Entry], block: Block) {
  claim newest_in(past + log, block) == max(newest_in(past, block), newest_in(log, block))

  if log.size > 0 { logs_join(past, log[..log.size - 1], block) }
}

// The watch that carries a block through the next step.
spec fn next_watch(
  was: Cluster,
  past: [Entry],
  block: Block,
  spared: Side?,
  absent: Write?,
) -> Watch {
  Watch { ..watch_on(was, block, absent), acknowledged: newest_in(past, block), spared }
}

pub proof fn a_step_is_sound(
  now: Cluster,
  log: [Entry],
  was: Cluster,
  past: [Entry],
  discarded: Side?,
  accepted: Write?,
  absent: Write?,
) {
  require is_sound_without(was, past, absent),
    stays_sound_with(now, log, was, [], discarded, accepted)
  require accepted is none or accepted != absent
  claim is_sound_without(now, past + log, absent)
  claim every side: Side {
    if was.server(side).disk.is_foreign() and discarded != side {
      now.server(side).disk.is_foreign()
    }
  } by {
    prove watch_on(was, 0, absent).finds_sound(was, past)
    prove next_watch(was, past, 0, side, absent).finds_sound(was, [])
  }

  prove watch_on(was, 0, absent).finds_sound(was, past)
  prove next_watch(was, past, 0, none, absent).finds_sound(was, [])
  prove now.a.disk.blocks.size == was.a.disk.blocks.size
  prove every block in 0..was.a.disk.blocks.size {
    watch_on(now, block, absent).finds_sound(now, past + log)
  } by {
    prove watch_on(was, block, absent).finds_sound(was, past)
    prove next_watch(was, past, block, none, absent).finds_sound(was, [])
    logs_join(past, log, block)
    prove watch_on(now, block, absent).world(now, past + log, :a)
      == next_watch(was, past, block, none, absent).world(now, log, :a)
  }
}

pub proof fn the_past_may_be_dropped(cluster: Cluster, past: [Entry], absent: Write?) {
  require is_sound_without(cluster, past, absent)
  claim is_sound_without(cluster, [], absent)

  prove every block in 0..cluster.a.disk.blocks.size {
    watch_on(cluster, block, absent).finds_sound(cluster, [])
  } by {
    prove watch_on(cluster, block, absent).finds_sound(cluster, past)
    world.promising_less_is_safe(watch_on(cluster, block, absent).world(cluster, past, :a), 0)
  }
}

// The servers' connection is open, and neither has news of another to come.
pub spec fn has_faultless_link(cluster: Cluster) -> Bool {
  cluster.network.can_send(from_peer(:a)) and cluster.network.can_send(from_peer(:b))
}

// What soundness says of one block, from both sides.
pub proof fn read_off(cluster: Cluster, past: [Entry], side: Side, block: Block, absent: Write?) {
  spec watch = watch_on(cluster, block, absent)
  spec seen = watch.world(cluster, past, side)

  require is_sound_without(cluster, past, absent), block < cluster.a.disk.blocks.size

  claim watch.fits(cluster)
  claim seen.keeps_the_rules() and seen.flipped().keeps_the_rules()
  claim every each: Side {
    server = cluster.server(each)
    if server.in_flight.to_block(block).size > 0 { server.disk.is_covered(block) }
  } by {
    flight_is_covered(cluster.server(each), block)
  }

  sides_agree(watch, cluster, past, side)
  soundness_keeps_the_rules(seen)
  soundness_keeps_the_rules(seen.flipped())  // The rules hold for its peer too.
}
