// How the model in src/model sees a server, and what it means for a server to follow it.
part of server

spec fn phase_of(link: Link) -> Phase {
  match link {
    :apart => :apart
    :comparing => :comparing
    :stopped(_) => :stopped
    :source(_) => :source
    :copying(_) => :copying
    :target => :target
    :in_sync => :in_sync
  }
}

// A server that's down, with this disk.
pub spec fn at_rest(disk: Disk, block: Block) -> Machine {
  Machine {
    number: number_of(disk.history.last()),
    is_foreign: disk.is_foreign(),
    is_alone: disk.is_alone,
    is_outdated: disk.is_outdated,
    content: disk.blocks.get(block) else :empty,
    is_marked: disk.is_covered(block),
  }
}

pub spec fn Server.machine(self, block: Block) -> Machine {
  Machine {
    ..at_rest(@disk, block),
    is_marked: @disk.marks.has(block),
    role: @role,
    phase: phase_of(@link),
    is_backed: @is_backed,
    in_flight: @in_flight.to_block(block),
    waiting: @waiting.items().filter(write => write.block == block),
  }
}

pub spec fn Server.turn(self, out: Outbox, block: Block) -> Turn {
  Turn {
    machine: @machine(block),
    sent: mail_in(out.to_peer, block),
    acknowledged: newest_acknowledged(out.decisions, block),
  }
}

// What's left of the turn if the power fails now.
pub spec fn Server.wreck(self, out: Outbox, block: Block) -> Turn {
  Turn { ..@turn(out, block), machine: at_rest(@disk, block) }
}
