// How a region leaves a server's journal: to make room for another, in a flush, or by having its
// blocks marked after a crash.
part of server

// While a write waits, this is asked after every input, so it mustn't search the journal. That has
// every busy region, so counting those tells whether it has an idle one.
fn Server.has_room_for(self, region: Region) -> Bool {
  claim result
      == (@disk.journal.has(region)
        or not @disk.is_journal_full()
        or @idle_region() is not none) by {
    pigeonhole(@in_flight.regions(), each => each, @disk.journal)
    if @idle_region() is none {
      pigeonhole(@disk.journal, each => each, @in_flight.regions())
    }
  }

  not @disk.is_journal_full()
    or @in_flight.region_count() < @disk.journal.size
    or @in_flight.touches(region)
}

// The oldest active region that has no write in flight.
fn Server.idle_region(self) -> Region? {
  @disk.journal.first_where(region => not @in_flight.touches(region))
}

// A region with a write in flight stays, or a crash could leave a difference that nothing covers.
//
// This isn't an Input, since it leaves the server nothing more to do. It has nothing to tell
// anyone, and a waiting write could have had the place of any region that it drops.
pub fn Server.flush(edit self, edit out: Outbox) {
  proved require out.is_empty()
  claim @has_only_flushed(out, old self)

  idle = @disk.journal.filter(region => not @in_flight.touches(region))
  if idle.is_empty() { return out.decide(:ignored(:no_idle_region)) }
  out.decide(:flushed(@disk.geometry.blocks_in_all(idle)))
  @disk.retire(Set.of(idle))
}

// After a crash, any block in an active region may hold a write that the peer never got.
fn Server.recover(edit self, edit out: Outbox) {
  require @in_flight.is_empty()

  // Whatever was covered stays covered, even if the power fails again.
  claim every block: Block {
    if block < @disk.geometry.blocks and (old @disk).is_covered(block) { @disk.is_covered(block) }
  }

  // It marks no block whose region isn't in the journal.
  claim every block in @disk.marks { (old @disk).is_covered(block) }

  blocks = @disk.journaled_blocks()
  if blocks.is_empty() { return }
  out.decide(:marked_journal(blocks))
  @disk.mark(blocks)
  @disk.clear_journal()
}
