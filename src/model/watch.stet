// How the model sees a whole cluster.
import ../cluster { Cluster }
import ../decisions { Entry }
import ../network { node_of }
import ../server { at_rest }
import ../volume { Block, Side }
import ./view { acknowledged_by }
import ./wires { report_of, wires }
import ./world { Line, Site, World }

// What a proof follows through a step.
pub spec data Watch {
  blocks: Int,  // How many the volume has.
  block: Block,
  acknowledged: Int,  // The newest write to that block that was acknowledged before the step.
  spared: Side?,      // A server with a foreign disk, which the step doesn't discard.
}

pub spec fn newest_in(log: [Entry], block: Block) -> Int {
  claim result >= 0
  claim every entry in log { acknowledged_by(entry.decision, block) <= result }

  last = log.last() else return 0
  max(newest_in(log[..log.size - 1], block), acknowledged_by(last.decision, block))
}

spec fn site_of(cluster: Cluster, side: Side, block: Block) -> Site {
  (server, near) = (cluster.server(side), wires(cluster.network, side, block))
  is_running = cluster.network.is_running(node_of(side))
  Site {
    machine: if is_running { server.machine(block) } else { at_rest(server.disk, block) },
    inbox: near.inbox,
    line: Line {
      reports: near.reports,
      known: if cluster.tiebreaker.status(side) is some(status) { report_of(status) } else { none },
      has_vote: cluster.tiebreaker.vote?.side == side,
      backings: near.backings,
      is_flushed: near.is_flushed,
    },
  }
}

// The cluster as one server sees it, once the step has logged this much.
pub spec fn Watch.world(self, cluster: Cluster, log: [Entry], side: Side) -> World {
  World {
    block: @block,
    me: site_of(cluster, side, @block),
    peer: site_of(cluster, side.other(), @block),
    is_connected: wires(cluster.network, side, @block).is_connected,
    vote: if cluster.tiebreaker.vote is some(cast) { cast.number } else { -1 },
    made: cluster.writes_made,
    acknowledged: max(@acknowledged, newest_in(log, @block)),
  }
}

// The facts that the model takes for granted.
pub spec fn Watch.fits(self, cluster: Cluster) -> Bool {
  @block < @blocks and every side: Side {
    server = cluster.server(side)
    server.disk.geometry.blocks == @blocks
      and (cluster.network.is_running(node_of(side)) or server.is_reset())
      and if @spared == side { server.disk.is_foreign() }
  }
}

pub spec fn Watch.finds_sound(self, cluster: Cluster, log: [Entry]) -> Bool {
  @fits(cluster) and @world(cluster, log, :a).is_sound()
}

pub proof fn sides_agree(watch: Watch, cluster: Cluster, log: [Entry], side: Side) {
  claim watch.world(cluster, log, side).is_sound() == watch.world(cluster, log, :a).is_sound()

  world.flip_is_safe(watch.world(cluster, log, :a))
  prove watch.world(cluster, log, :b) == watch.world(cluster, log, :a).flipped()
}
