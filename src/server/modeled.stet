// How the model in src/model sees a server, and what it means for a server to follow it.
part of server

// It doesn't matter to the model who had a server ask for the lead.
spec fn post_of(role: Role) -> Post {
  match role {
    :secondary => :secondary
    :volunteer | :candidate => :candidate
    :primary => :primary
  }
}

spec fn phase_of(link: Link) -> Phase {
  match link {
    :apart => :apart
    :comparing => :comparing
    :stopped(_) => :stopped
    :source(_) => :source
    :copying(_) => :copying
    :target => :target
    :in_sync => :in_sync
  }
}

// A server that's down, with this disk.
pub spec fn at_rest(disk: Disk, block: Block) -> Machine {
  Machine {
    number: number_of(disk.history.last()),
    is_foreign: disk.is_foreign(),
    is_alone: disk.is_alone,
    is_outdated: disk.is_outdated,
    content: disk.blocks.get(block) else :empty,
    is_marked: disk.is_covered(block),
  }
}

pub spec fn Server.machine(self, block: Block) -> Machine {
  Machine {
    ..at_rest(@disk, block),
    is_marked: @disk.marks.has(block),
    role: post_of(@role),
    phase: phase_of(@link),
    is_backed: @is_backed,
    in_flight: @in_flight.to_block(block),
    waiting: @waiting.items().filter(write => write.block == block),
  }
}

// Whether it remembers nothing but its disk.
pub spec fn Server.is_reset(self) -> Bool {
  @role is :secondary
    and @link is :apart
    and not @is_backed
    and @in_flight.is_empty()
    and @waiting.is_empty()
}

pub spec fn Server.looks_like(self, other: Server) -> Bool {
  @is_reset() == other.is_reset()
    and @disk.geometry == other.disk.geometry
    and @disk.history == other.disk.history
    and every block: Block {
      @machine(block) == other.machine(block)
        and at_rest(@disk, block) == at_rest(other.disk, block)
    }
}

pub spec fn Server.turn(self, out: Outbox, block: Block) -> Turn {
  Turn {
    machine: @machine(block),
    sent: mail_in(out.to_peer, block),
    acknowledged: newest_acknowledged(out.decisions, block),
  }
}

// What's left of the turn if the power fails now.
pub spec fn Server.wreck(self, out: Outbox, block: Block) -> Turn {
  Turn { ..@turn(out, block), machine: at_rest(@disk, block) }
}

// Where a turn begins. A server that's starting has yet to mark what's in its journal.
pub spec fn Server.before(self, input: Input, block: Block) -> Turn {
  machine = @machine(block)
  Turn {
    machine: if input is :started {
      Machine { ..machine, is_marked: @disk.is_covered(block) }
    } else {
      machine
    },
  }
}

pub spec fn Input.note(self, block: Block) -> Note {
  match self {
    :peer_opened => :opened
    :peer_closed => :closed
    :from_peer(message) => note_of(message, block)
    else => :other
  }
}

// Whether the move is an answer to this input.
pub spec fn Input.prompts(self, move: Move, machine: Machine, block: Block) -> Bool {
  machine.allows(move) and move.cause() == @note(block) and match move {
    :use_backing => self is :ruling(ruling)
      and ruling.verdict is :backed(_)
      and ruling.generation.number == machine.number
    :accept(write) => self == :write(write) and write.block == block
    :discard => self is :discard
    else => true
  }
}

// Whether it has gone from `start` by this move, or has lost power somewhere in it.
spec fn Server.has_made(
  self,
  move: Move,
  start: Turn,
  out: Outbox,
  block: Block,
  has_power: Bool,
) -> Bool {
  if has_power { return @turn(out, block) == start.make(move) }
  start.may_crash_to(@wreck(out, block)) or start.make(move).may_crash_to(@wreck(out, block))
}

// The move that took it here from `was`.
spec fn Server.move_from(self, was: Server, input: Input, block: Block) -> Move {
  match input {
    :started | :tiebreaker_opened => :idle
    :peer_opened => :meet
    :peer_closed => :part
    :from_peer(message) => @move_for(note_of(message, block))
    :tiebreaker_closed => :lose_backing
    :ruling(ruling)
      if was.is_without_peer()
        and was.disk.generation() == ruling.generation => match ruling.verdict {
          :backed(backing) => if was.can_use(backing) { :use_backing } else { :idle }
          :outdated => :outdate
          :vote_taken => :step_down
          :unsure => :withdraw
        }
    :promote if was.promotion_refusal() is none => :stand
    :demote if was.demotion_refusal() is none => :step_down
    :discard if was.discard_refusal() is none => :discard
    :write(write) if was.role is :primary and write.block == block => :accept(write)
    else => :idle
  }
}

spec fn Server.move_for(self, note: Note) -> Move {
  match note {
    :hello(number) if @link is :source(_) => :become_source(number)
    :hello(number) if @link is not :stopped(_) and @disk.is_outdated => :become_target(number)
    :hello(number) => :stop(number)
    :ready(is_marked) => :start_copy(is_marked)
    :block(content) => :store_block(content)
    :block_stored => :confirm_block
    :finish(number) => :adopt(number)
    :may_i_lead => :answer
    :consent => :take_lead
    :veto => :concede
    :write(write) => :store_write(write)
    :write_stored(write) => :confirm_write(write)
    :opened | :closed | :other => :idle
  }
}

spec fn Server.has_answered(
  self,
  out: Outbox,
  was: Server,
  input: Input,
  block: Block,
  has_power: Bool,
) -> Bool {
  (start, move) = (was.before(input, block), @move_from(was, input, block))
  input.prompts(move, start.machine, block) and @has_made(move, start, out, block, has_power)
}

// Whether it has gone on from `start` in a way that keeps every sound world sound.
pub spec fn Server.has_gone_on(
  self,
  start: Turn,
  out: Outbox,
  block: Block,
  has_power: Bool,
) -> Bool {
  if has_power { start.leads_to(@turn(out, block)) } else { start.ends_in(@wreck(out, block)) }
}

proof fn own_move_is_safe(
  server: Server,
  move: Move,
  start: Turn,
  out: Outbox,
  block: Block,
  has_power: Bool,
) {
  require move is :idle | :finish | :stand | :mirror | :write_alone, start.machine.allows(move)
  require start.sent.is_possible(), server.has_made(move, start, out, block, has_power)
  claim server.has_gone_on(start, out, block, has_power)

  turn.carrying_on_is_safe(start, move)
  turn.losing_power_is_safe(start, server.wreck(out, block))  // The move may have left no trace.
  turn.losing_power_is_safe(start.make(move), server.wreck(out, block))
}

// Whether all that it did with this input was a turn that the model allows.
pub spec fn Server.has_followed_the_model(
  self,
  out: Outbox,
  was: Server,
  input: Input,
  block: Block,
  has_power: Bool,
) -> Bool {
  start = was.before(input, block)
  (not has_power and start.may_crash_to(@wreck(out, block))) or any move: Move {
    input.prompts(move, start.machine, block)
      and @has_gone_on(start.make(move), out, block, has_power)
  }
}

pub proof fn flight_is_covered(server: Server, block: Block) {
  claim if server.in_flight.to_block(block).size > 0 { server.disk.is_covered(block) }
}
