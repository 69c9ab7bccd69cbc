// The three machines and their network, as far as they matter to one block. A world is seen from
// one server, `me`, and `flipped` sees it from the other. The parts say what makes a world sound,
// and the lemmas here show that nothing which may happen to a sound world makes it unsound.
part generations, roles, votes, writes

import ../volume { Content, Write }
import ./machine { Machine, Move }
import ./mail { Mail, Value }

// What a server has told the tiebreaker. Its number is -1 if its disk is blank or foreign.
pub spec data Report { number: Int, is_alone: Bool }

// What lies between one server and the tiebreaker.
pub spec data Line {
  reports: List<Report> = [],  // On their way to the tiebreaker.
  known: Report? = none,       // The last one that it heard.
  has_vote: Bool = false,
  backings: List<Int> = [],  // The generations of the backings on their way to the server.
  must_drain: Bool = true,   // Those must all arrive or be lost before it can report.
}

pub spec data Site { machine: Machine, inbox: Mail, line: Line }

pub spec data World {
  block: Int,
  me: Site,
  peer: Site,
  is_connected: Bool,
  vote: Int,          // The generation of the tiebreaker's last vote, or -1.
  made: Int,          // The newest write that a client has made.
  acknowledged: Int,  // The newest write to this block that was acknowledged, or 0.
  absent: Write?,     // A write that no primary is ever given.
}

pub spec fn World.flipped(self) -> World { World { ..self, me: @peer, peer: @me } }

// Whether what `me` sends now is put on the wire.
pub spec fn World.can_send(self) -> Bool { @is_connected and @me.inbox.notices == 0 }

// Both servers are on the same open connection.
pub spec fn World.is_live(self) -> Bool { @can_send() and @peer.inbox.notices == 0 }

// `inbox` is what's left once the move has used up its packet.
pub spec fn World.allows(self, move: Move, inbox: Mail) -> Bool {
  @me.machine.allows(move)
    and inbox.is_possible()
    and @me.inbox == move.cause().mail().then(inbox)
    and if move is :use_backing { @me.line.backings.has(@me.machine.number) }
    and if move is :accept(write) {
      write.block == @block and write.id > @made and @absent != write
    }
}

pub spec fn World.after(self, move: Move, inbox: Mail) -> World {
  can_send = @is_connected and inbox.notices == 0
  sent = if can_send { @me.machine.sends(move) } else { Mail {} }
  World {
    ..self,
    me: Site { ..@me, machine: @me.machine.after(move), inbox },
    peer: Site { ..@peer, inbox: @peer.inbox.then(sent) },
    made: if move is :accept(write) { write.id } else { @made },
    acknowledged: max(@acknowledged, @me.machine.acknowledges(move)),
  }
}

// A connection closes or opens. The last messages in either direction may be lost.
pub spec fn World.may_break_to(self, later: World) -> Bool {
  (up, down) = (later.me.inbox, later.peer.inbox)
  later == @with_wires_of(later)
    and up.is_start_of(@me.inbox)
    and down.is_start_of(@peer.inbox)
    and if later.is_connected {
      up.notices > 0 and down.notices > 0 and not up.is_fresh and not down.is_fresh
    }
}

pub spec fn World.crashed(self, wreck: Machine) -> World {
  line = Line { ..@me.line, backings: [], must_drain: true }
  World { ..self, me: Site { machine: wreck, inbox: Mail {}, line }, is_connected: false }
}

// A server that's down, with a disk from another volume.
pub spec fn stranger() -> Machine {
  Machine {
    number: -1,
    is_foreign: true,
    is_alone: false,
    is_outdated: false,
    content: :foreign,
    is_marked: false,
  }
}

// What `me` sent is lost with its disk.
pub spec fn World.swapped(self) -> World {
  World { ..@crashed(stranger()), peer: Site { ..@peer, inbox: Mail {} } }
}

pub spec fn World.allows_swap(self) -> Bool {
  peer = @peer.machine
  peer.number >= 0 and peer.number >= @me.machine.number and not peer.is_outdated
}

pub spec fn World.reported(self) -> World {
  report = Report { number: @me.machine.number, is_alone: @me.machine.is_alone }
  World {
    ..self,
    me: Site { ..@me, line: Line { ..@me.line, reports: @me.line.reports + [report] } },
  }
}

// The world before the tiebreaker took these from the network.
pub spec fn World.with_reports(self, first: [Report]) -> World {
  World { ..self, me: Site { ..@me, line: Line { ..@me.line, reports: first + @me.line.reports } } }
}

pub spec fn World.allows_report(self) -> Bool {
  not @me.line.must_drain or @me.line.backings.size == 0
}

// Packets to and from the tiebreaker are lost or delivered, and it may vote and rule.
pub spec fn World.may_rule_to(self, later: World) -> Bool {
  later == World {
    ..self,
    me: Site { ..@me, line: later.me.line },
    peer: Site { ..@peer, line: later.peer.line },
    vote: later.vote,
  }
    and @may_rule_on_me(later)
    and @flipped().may_rule_on_me(later.flipped())
}

// It backs a server that has its vote or is alone already. It only votes once it has heard that the
// other server isn't ahead.
spec fn World.may_rule_on_me(self, later: World) -> Bool {
  (was, now) = (@me.line, later.me.line)
  (now.known == was.known or (now.known is some(heard) and was.reports.has(heard)))
    and (every report in now.reports { was.reports.has(report) })
    and (now.must_drain or not was.must_drain or now.known is not none)
    and (every number in now.backings {
      was.backings.has(number)
        or (now.known is some(known)
          and known.number == number
          and (known.is_alone or (now.has_vote and later.vote == number)))
    })
    and if later.vote == @vote {
      now.has_vote == was.has_vote
    } else {
      later.vote > @vote
        and now.has_vote != later.peer.line.has_vote
        and (now.has_vote or (now.known is some(known) and known.number <= later.vote))
    }
}

// The tiebreaker crashes. What it has sent may still arrive.
pub spec fn World.forgotten(self) -> World {
  World {
    ..self,
    me: Site { ..@me, line: Line { backings: @me.line.backings } },
    peer: Site { ..@peer, line: Line { backings: @peer.line.backings } },
    vote: -1,
  }
}

// What's true of every world that a cluster can reach.
pub spec fn World.is_sound(self) -> Bool {
  opaque
  @is_sound_for_me() and @flipped().is_sound_for_me()
}

spec fn World.is_sound_for_me(self) -> Bool {
  @keeps_wires()
    and @keeps_generations()
    and @keeps_copies()
    and @keeps_votes()
    and @keeps_roles()
    and @keeps_order()
    and @keeps_receipts()
    and @keeps_marks()
    and @keeps_acknowledged()
    and @keeps_differences()
    and @keeps_absence()
}

pub proof fn flip_is_safe(world: World) { claim world.flipped().is_sound() == world.is_sound() }

pub proof fn move_is_safe(world: World, move: Move, inbox: Mail) {
  require world.is_sound(), world.allows(move, inbox)
  claim world.after(move, inbox).is_sound()

  move_keeps_wires(world, move, inbox)
  move_keeps_generations(world, move, inbox)
  move_keeps_copies(world, move, inbox)
  move_keeps_votes(world, move, inbox)
  move_keeps_roles(world, move, inbox)
  move_keeps_order(world, move, inbox)
  move_keeps_receipts(world, move, inbox)
  move_keeps_marks(world, move, inbox)
  move_keeps_acknowledged(world, move, inbox)
  move_keeps_differences(world, move, inbox)
  move_keeps_absence(world, move, inbox)
}

pub proof fn break_is_safe(world: World, later: World) {
  require world.is_sound(), world.may_break_to(later)
  claim later.is_sound()
}

pub proof fn crash_is_safe(world: World, wreck: Machine) {
  require world.is_sound(), world.me.machine.may_crash_to(wreck)
  claim world.crashed(wreck).is_sound()
}

pub proof fn swap_is_safe(world: World) {
  require world.is_sound(), world.allows_swap()
  claim world.swapped().is_sound()
}

pub proof fn report_is_safe(world: World) {
  require world.is_sound(), world.allows_report()
  claim world.reported().is_sound()
}

pub proof fn ruling_is_safe(world: World, later: World) {
  require world.is_sound(), world.may_rule_to(later)
  claim later.is_sound()
}

pub proof fn forgetting_is_safe(world: World) {
  require world.is_sound()
  claim world.forgotten().is_sound()
}

// Time passes, and neither server does anything.
pub spec fn World.may_drift_to(self, later: World) -> Bool {
  rewired = @with_wires_of(later)
  later.block == @block
    and later.made >= @made
    and later.acknowledged == @acknowledged
    and later.absent == @absent
    and later.me.machine == @me.machine
    and later.peer.machine == @peer.machine
    and (rewired == self or @may_break_to(rewired))
    and @may_rule_on_me(later)
    and @flipped().may_rule_on_me(later.flipped())
}

spec fn World.with_wires_of(self, later: World) -> World {
  World {
    ..self,
    me: Site { ..@me, inbox: later.me.inbox },
    peer: Site { ..@peer, inbox: later.peer.inbox },
    is_connected: later.is_connected,
  }
}

pub proof fn drift_is_safe(world: World, later: World) {
  require world.is_sound(), world.may_drift_to(later)
  claim later.is_sound()

  rewired = world.with_wires_of(later)
  if rewired != world { break_is_safe(world, rewired) }
  ruling_is_safe(rewired, World { ..later, made: world.made })
}

pub proof fn promising_less_is_safe(world: World, acknowledged: Int) {
  require world.is_sound(), 0 <= acknowledged <= world.acknowledged
  claim World { ..world, acknowledged }.is_sound()
}

pub proof fn inboxes_are_possible(world: World) {
  require world.is_sound()
  claim world.me.inbox.is_possible() and world.peer.inbox.is_possible()
}

// A server that has just started, with one half of a new volume.
pub spec fn newcomer() -> Machine {
  Machine { ..stranger(), number: 0, is_foreign: false, content: :empty }
}

spec fn World.is_new_for_me(self) -> Bool {
  notices = @me.inbox.notices
  @me == Site { machine: newcomer(), inbox: Mail { notices }, line: Line {} }
    and notices >= (if @is_connected { 1 } else { 0 })
}

pub proof fn the_start_is_safe(world: World) {
  require world.is_new_for_me(), world.flipped().is_new_for_me()
  require world.vote == -1, world.made == 0, world.acknowledged == 0
  claim world.is_sound()
}

// What src/rules.stet needs of a sound world.
pub spec fn World.keeps_the_rules(self) -> Bool {
  (me, peer) = (@me.machine, @peer.machine)
  is_noted = me.is_marked or peer.is_marked or me.in_flight.size > 0 or peer.in_flight.size > 0
  (me.number >= 0 or peer.number >= 0)
    and if me.number >= peer.number { @rank(me.content) >= @acknowledged }
    and if me.content is :written(write) { @absent != write }
    and if me.is_alone { me.number > peer.number }
    and if me.phase is :copying or peer.phase is :target { me.number >= peer.number }
    and if me.content != peer.content { is_noted or me.is_foreign or peer.is_foreign }
    and if @is_live() and me.phase is :in_sync {
      not me.is_marked and (me.role is not :primary or peer.role is not :primary)
    }
    and if me.is_foreign {
      me.content is :foreign
        and me.role is :secondary
        and me.phase is :apart | :comparing | :stopped
    }
}

pub proof fn soundness_keeps_the_rules(world: World) {
  require world.is_sound()
  claim world.keeps_the_rules()
}
