// The rules about the three machines together, as they're proved of every run. A Session's cluster
// is always sound, and a sound cluster keeps each rule below. The proof has three layers:
//
//   1. model/world.stet shows that a model of the machines, which follows one block, stays sound.
//   2. server/modeled.stet shows that a real server only makes the model's moves.
//   3. model/watch.stet shows the same of the network, the tiebreaker and each step of a script.
//
// The model is only a means, so a mistake in it can't make these claims true of a faulty program.
import ./client { Sending, are_in_order }
import ./cluster { Cluster }
import ./decisions { Entry }
import ./model/watch { has_faultless_link, is_sound, knows_only, read_off }
import ./volume { Block, Side, Write }

// Whether this disk holds the volume, in a generation that the other disk hasn't gone past. Only
// such a disk is copied from, or carried on with alone.
pub spec fn is_newest(cluster: Cluster, side: Side) -> Bool {
  own = cluster.server(side).disk.generation() else return false
  other = cluster.server(side.other()).disk.generation() else return true
  own.number >= other.number
}

// Whether the write's block holds that write, or one that a client made after it.
spec fn holds(cluster: Cluster, side: Side, write: Write) -> Bool {
  cluster.server(side).disk.blocks.get(write.block) is some(:written(found))
    and found.block == write.block
    and found.id >= write.id
}

// `past` is everything that has been decided in the run.
pub proof fn no_acknowledged_write_is_lost(
  cluster: Cluster,
  past: [Entry],
  write: Write,
  side: Side,
) {
  require is_sound(cluster, past), write.block < cluster.a.disk.blocks.size
  require any entry in past { entry.decision is :acknowledged(done, _) and done == write }
  claim is_newest(cluster, :a) or is_newest(cluster, :b)
  claim if is_newest(cluster, side) { holds(cluster, side, write) }

  read_off(cluster, past, side, write.block, none)
}

// `sent` is every sending by the office's client.
pub proof fn no_earlier_write_replaces_a_later(
  cluster: Cluster,
  past: [Entry],
  sent: [Sending],
  later: Sending,
  side: Side,
) {
  spec content = cluster.server(side).disk.blocks.get(later.write.block)

  require is_sound(cluster, past), are_in_order(sent)
  require sent.has(later), later.write.block < cluster.a.disk.blocks.size
  require any entry in past {
    entry.decision is :acknowledged(done, _) and done == later.write
  }

  claim every earlier in sent {
    if earlier.place < later.place and is_newest(cluster, side) {
      content != :written(earlier.write)
    }
  }

  no_acknowledged_write_is_lost(cluster, past, later.write, side)
}

// `accepted` is every write that a client has given to a primary. So no write is stored garbled, or
// after it was rejected.
pub proof fn no_write_is_made_up(
  cluster: Cluster,
  past: [Entry],
  accepted: [Write],
  side: Side,
  block: Block,
) {
  spec content = cluster.server(side).disk.blocks.get(block)

  require knows_only(cluster, past, accepted), block < cluster.a.disk.blocks.size

  claim if content is some(:written(found)) { accepted.has(found) }

  if content is some(:written(found)) and not accepted.has(found) {
    read_off(cluster, past, side, block, found)
  }
}

pub proof fn only_the_newest_disk_is_used(cluster: Cluster, past: [Entry], side: Side) {
  spec server = cluster.server(side)

  require is_sound(cluster, past)

  claim if server.disk.is_alone {
    is_newest(cluster, side) and not is_newest(cluster, side.other())
  }

  claim if server.link is :copying(_) { is_newest(cluster, side) }
  claim if server.link is :target { is_newest(cluster, side.other()) }

  read_off(cluster, past, side, 0, none)
}

pub proof fn the_servers_are_never_both_alone(cluster: Cluster, past: [Entry]) {
  require is_sound(cluster, past)
  claim not (cluster.a.disk.is_alone and cluster.b.disk.is_alone)

  read_off(cluster, past, :a, 0, none)
}

// Both have finished a resynchronization, and its connection hasn't broken.
spec fn is_in_sync(cluster: Cluster) -> Bool {
  cluster.a.link is :in_sync and cluster.b.link is :in_sync and has_faultless_link(cluster)
}

pub proof fn the_disks_match_after_a_copy(cluster: Cluster, past: [Entry], block: Block) {
  spec flying = cluster.a.in_flight.to_block(block) + cluster.b.in_flight.to_block(block)

  require is_sound(cluster, past), is_in_sync(cluster), block < cluster.a.disk.blocks.size

  claim if flying.size == 0 {
    cluster.a.disk.blocks.get(block) == cluster.b.disk.blocks.get(block)
  }

  claim cluster.a.role is not :primary or cluster.b.role is not :primary

  read_off(cluster, past, :a, block, none)
}

pub proof fn no_difference_is_hidden(cluster: Cluster, past: [Entry], block: Block) {
  spec a = cluster.a.disk
  spec b = cluster.b.disk

  require is_sound(cluster, past), block < a.blocks.size, not a.is_foreign(), not b.is_foreign()

  claim a.blocks.get(block) == b.blocks.get(block) or a.is_covered(block) or b.is_covered(block)

  read_off(cluster, past, :a, block, none)
}

// `Session.play` claims that the disk stays foreign until an operator discards it.
pub proof fn a_foreign_disk_is_untouched(
  cluster: Cluster,
  past: [Entry],
  side: Side,
  block: Block,
) {
  spec server = cluster.server(side)

  require is_sound(cluster, past), server.disk.is_foreign(), block < cluster.a.disk.blocks.size

  claim server.disk.blocks.get(block) == :foreign
  claim server.role is :secondary and server.link is :apart | :comparing | :stopped(_)

  read_off(cluster, past, side, block, none)
}
