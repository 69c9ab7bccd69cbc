// How the primary gets a client's writes onto both disks, and takes them back if it can't.
//
// A write that isn't on both disks is always covered on the primary's: by its region in the journal
// while it's in flight, and by a mark once the peer is lost.
part of server

fn Server.accept_write(edit self, write: Write, edit out: Outbox) {
  if @role is not :primary { return out.decide(:rejected(write)) }
  @waiting.push_back(write)
}

// Starts waiting writes in order, and returns what holds up the rest, if any are left.
fn Server.start_writes(edit self, edit out: Outbox) -> Delay? {
  claim @has_only_started_writes(out, old self, old out)
  claim @has_only_journaled_writes(old self, succeeds)
  claim every block in 0..@disk.geometry.blocks {
    @has_gone_on((old self).turn(old out, block), out, block, succeeds)
  }

  prove every block in 0..@disk.geometry.blocks {
    @has_gone_on(@turn(out, block), out, block, true)
  } by {
    turn.standing_still_is_safe(@turn(out, block))
  }

  while @waiting.first() is some(write) {
    invariant @has_only_started_writes(out, old self, old out)
    invariant @has_only_journaled_writes(old self, true)
    invariant every block in 0..@disk.geometry.blocks {
      @has_gone_on((old self).turn(old out, block), out, block, true)
    }

    if @start_write(write, edit out) is some(delay) { return delay }
  }

  none
}

fn Server.start_write(edit self, write: Write, edit out: Outbox) -> Delay? {
  proved require @waiting.first() == write
  claim @has_only_started_writes(out, old self, old out)
  claim @has_only_journaled_writes(old self, succeeds)
  claim every block in 0..@disk.geometry.blocks {
    @has_gone_on((old self).turn(old out, block), out, block, succeeds)
  } by {
    is_idle = write.block != block or (succeeds and @waiting.size == old @waiting.size)
    move: Move = if is_idle { :idle } else if @link.can_mirror() { :mirror } else { :write_alone }
    own_move_is_safe(self, move, (old self).turn(old out, block), out, block, succeeds)
  }

  match @link {
    :source(_) | :copying(_) | :in_sync => if not @mirror(write, edit out) { return :journal_full }
    :comparing => return :comparing
    :apart | :stopped(_) if @is_backed => @write_alone(write, edit out)
    :apart | :stopped(_) | :target => return :no_backing
  }

  @waiting.pop_front()
  none
}

fn Server.write_alone(edit self, write: Write, edit out: Outbox) {
  proved require @is_backed
  claim if succeeds {
    @disk.blocks[write.block] == :written(write) and @disk.marks.has(write.block)
  }

  @disk.mark([write.block])
  @disk.write(write)
  out.decide(:acknowledged(write, true))
}

// Returns false, and does nothing, if there's no room in the journal.
fn Server.mirror(edit self, write: Write, edit out: Outbox) -> Bool {
  proved require @role is :primary and @link.can_mirror() and @waiting.first() == write
  claim every block in 0..@disk.geometry.blocks {
    move: Move = if write.block == block { :mirror } else { :idle }
    if fails {
      @has_made(move, (old self).turn(old out, block), out, block, false)
    }
  } by {
    flight_is_covered(self, block)
  }

  region = @disk.geometry.region_of(write.block)
  if not @has_room_for(region) { return false }
  if not @disk.journal.has(region) {
    retiring = if @disk.is_journal_full() { @idle_region() } else { none }
    out.decide(:activated(region, retiring))
    @disk.activate(region, retiring)
  }

  @disk.write(write)
  @in_flight.add(write, region)
  out.tell_peer(:write(write))
  true
}

fn Server.store_write(edit self, write: Write, edit out: Outbox) {
  @disk.store(write.block, :written(write))
  out.tell_peer(:write_stored(write))
}

// The peer answers writes in the order that they were sent.
fn Server.confirm_write(edit self, stored: Write, edit out: Outbox) {
  claim every block in 0..@disk.geometry.blocks {
    move = @move_for(note_of(:write_stored(stored), block))
    start = (old self).turn(old out, block)
    start.machine.allows(move) and @has_made(move, start, out, block, true)
  }

  write = @in_flight.take_oldest() else panic("the peer only answers a write that it was sent")
  if write != stored { panic("the peer answers the oldest write first") }
  out.decide(:acknowledged(write, false))
}

// The peer may or may not have the writes in flight, so they're marked, and wait to be made again.
fn Server.recall_writes(edit self, edit out: Outbox) {
  claim (old @in_flight).writes.all(each => @disk.marks.has(each.write.block))
  claim every block: Block {
    @disk.marks.has(block)
      == ((old @disk).marks.has(block) or (old @in_flight).to_block(block).size > 0)
  }

  claim if succeeds {
    @in_flight.is_empty()
      and @waiting.items()
        == (old @in_flight).writes.items().map(each => each.write) + (old @waiting).items()
  }

  if @in_flight.is_empty() { return }
  writes = @in_flight.writes.map(each => each.write)
  blocks = Set.of(writes.map(write => write.block)).into_list().sorted()
  out.decide(:marked_in_flight(blocks))
  @disk.mark(blocks)
  @in_flight = Flight.new()
  for at, write in reverse writes {
    invariant @waiting.items() == writes[at..] + (old @waiting).items()

    @waiting.push_front(write)
  }
}

fn Server.abandon_writes(edit self, edit out: Outbox) {
  claim @in_flight.is_empty() and @waiting.is_empty()
  claim every block: Block {
    newest_acknowledged(out.decisions, block) == newest_acknowledged(old out.decisions, block)
  }

  claim every decision in out.decisions {
    decision is :abandoned(_) or (old out).decisions.has(decision)
  }

  while @in_flight.take_oldest() is some(write) { out.decide(:abandoned(write)) }
  while @waiting.pop_front() is some(write) { out.decide(:abandoned(write)) }
}
