// What a server promises of each thing that it does, even if the power fails partway through.
part of server

// What holds of its reaction to any input.
spec fn Server.keeps_its_word(self, out: Outbox, was: Server, input: Input) -> Bool {
  @merges_marks(was, input)
    and @keeps_marks(was, input)
    and @answers_truly(out, input)
    and @covers_writes(out, was, input)
    and @spares_a_foreign_disk(was, input)
}

// A source adds the target's marks to its own before it copies.
spec fn Server.merges_marks(self, was: Server, input: Input) -> Bool {
  if was.link is not :copying(_) and @link is :copying(_) {
    was.link is :source(_)
      and input is :from_peer(:ready(theirs))
      and every block in theirs { @disk.marks.has(block) }
  }
}

// A mark is only cleared by storing the source's block, or by hearing that the target has.
spec fn Server.keeps_marks(self, was: Server, input: Input) -> Bool {
  every block in was.disk.marks {
    @disk.marks.has(block) or input == :from_peer(:block_stored(block)) or @has_copied(input, block)
  }
}

spec fn Server.has_copied(self, input: Input, block: Block) -> Bool {
  input is :from_peer(:block(sent, content))
    and sent == block
    and @disk.blocks.get(block) == content
}

// It only says that it has stored what is on its disk. A copy is finished later in the turn.
spec fn Server.answers_truly(self, out: Outbox, input: Input) -> Bool {
  every message in out.to_peer {
    match message {
      :block_stored(block) => @has_copied(input, block)
      :write_stored(write) => @disk.blocks.get(write.block) == :written(write)
      else => message is not :finish(_)
    }
  }
}

// A write in flight is covered by a mark or the journal, and isn't acknowledged, until the peer
// says that it has stored it.
spec fn Server.covers_writes(self, out: Outbox, was: Server, input: Input) -> Bool {
  was.in_flight.writes.all(each => {
    @disk.is_covered(each.write.block) or input == :from_peer(:write_stored(each.write))
  })
    and every decision in out.decisions {
      if decision is :acknowledged(write, _) { input == :from_peer(:write_stored(write)) }
    }
}

// Outside a copy, a foreign disk keeps its blocks, and only an operator takes away its history.
spec fn Server.spares_a_foreign_disk(self, was: Server, input: Input) -> Bool {
  if was.disk.is_foreign() and was.link is :apart | :comparing | :stopped(_) {
    @disk.blocks == was.disk.blocks and (@disk.history == was.disk.history or input is :discard)
  }
}

// A flush leaves just the regions that have a write in flight. It sends and acknowledges nothing,
// and changes nothing else but the count of updates before a power cut.
spec fn Server.has_only_flushed(self, out: Outbox, was: Server) -> Bool {
  out.to_peer.size == 0
    and out.to_tiebreaker is none
    and (every block: Block { newest_acknowledged(out.decisions, block) == 0 })
    and identical(self, Server { ..was, disk: @disk })
    and @disk.differs_only_in_journal(was.disk)
    and every region: Region {
      @disk.journal.has(region) == was.in_flight.writes.any(each => each.region == region)
    }
}

// Starting writes undoes nothing that the reaction to an input promised. Blocks only change if a
// write was waiting and could be made. Marks are only added, and none while it has its peer. Writes
// in flight stay so. It sends nothing but writes, and acknowledges none as mirrored.
spec fn Server.has_only_started_writes(self, out: Outbox, before: Server, earlier: Outbox) -> Bool {
  can_write = before.waiting.size > 0 and (before.is_backed or before.link.can_mirror())
  (can_write or @disk.blocks == before.disk.blocks)
    and @waiting.size <= before.waiting.size
    and (every block in before.disk.marks { @disk.marks.has(block) })
    and (not before.link.can_mirror() or identical(@disk.marks, before.disk.marks))
    and before.in_flight.writes.items().is_prefix_of(@in_flight.writes.items())
    and (every message in out.to_peer { message is :write(_) or earlier.to_peer.has(message) })
    and every decision in out.decisions {
      decision is not :acknowledged(_, false) or earlier.decisions.has(decision)
    }
}

// A region that's new in the journal has a write in flight, or the power failed as one began.
spec fn Server.has_only_journaled_writes(self, was: Server, has_power: Bool) -> Bool {
  every region in @disk.journal {
    was.disk.journal.has(region)
      or @in_flight.writes.any(each => each.region == region)
      or (not has_power
        and @waiting.first() is some(write)
        and @disk.geometry.region_of(write.block) == region)
  }
}
