// A turn is what a server does with one input: a move, and then any moves that need no cause. The
// power may fail partway through.
import ./machine { Machine, Move }
import ./mail { Mail }
import ./world {
  Site, World, break_is_safe, crash_is_safe, inboxes_are_possible, move_is_safe,
  promising_less_is_safe,
}

// A machine, with what it has sent so far, and the newest write that it has acknowledged.
pub spec data Turn { machine: Machine, sent: Mail = Mail {}, acknowledged: Int = 0 }

pub spec fn Turn.make(self, move: Move) -> Turn {
  Turn {
    machine: @machine.after(move),
    sent: @sent.then(@machine.sends(move)),
    acknowledged: max(@acknowledged, @machine.acknowledges(move)),
  }
}

// The world, once `me` has got this far.
pub spec fn Turn.applied_to(self, world: World) -> World {
  sent = if world.can_send() { @sent } else { Mail {} }
  World {
    ..world,
    me: Site { ..world.me, machine: @machine },
    peer: Site { ..world.peer, inbox: world.peer.inbox.then(sent) },
    acknowledged: max(world.acknowledged, @acknowledged),
  }
}

// A power cut can keep a move's messages and its acknowledgment from leaving.
pub spec fn Turn.may_crash_to(self, wreck: Turn) -> Bool {
  @machine.may_crash_to(wreck.machine)
    and wreck.sent.is_start_of(@sent)
    and 0 <= wreck.acknowledged <= @acknowledged
}

// Whether going on to `later` keeps every sound world sound.
pub spec fn Turn.leads_to(self, later: Turn) -> Bool {
  opaque
  every world: World {
    if world.peer.inbox.is_possible() and @applied_to(world).is_sound() {
      later.applied_to(world).is_sound()
    }
  }
}

// The same, for going on and then losing power.
pub spec fn Turn.ends_in(self, wreck: Turn) -> Bool {
  opaque
  every world: World {
    if world.peer.inbox.is_possible() and @applied_to(world).is_sound() {
      wreck.applied_to(world).crashed(wreck.machine).is_sound()
    }
  }
}

pub proof fn standing_still_is_safe(turn: Turn) { claim turn.leads_to(turn) }

pub proof fn carrying_on_is_safe(now: Turn, move: Move) {
  require move is :idle | :finish | :stand | :mirror | :write_alone, now.machine.allows(move)
  require now.sent.is_possible()
  claim now.leads_to(now.make(move))

  prove every world: World {
    if world.peer.inbox.is_possible() and now.applied_to(world).is_sound() {
      now.make(move).applied_to(world).is_sound()
    }
  } by {
    if world.peer.inbox.is_possible() and now.applied_to(world).is_sound() {
      mail.grouping_is_ignored(world.peer.inbox, now.sent, now.machine.sends(move))
      move_is_safe(now.applied_to(world), move, world.me.inbox)
      prove now.applied_to(world).after(move, world.me.inbox) == now.make(move).applied_to(world)
    }
  }
}

pub proof fn losing_power_is_safe(now: Turn, wreck: Turn) {
  claim if now.may_crash_to(wreck) { now.ends_in(wreck) }

  if not now.may_crash_to(wreck) { return }
  prove every world: World {
    if world.peer.inbox.is_possible() and now.applied_to(world).is_sound() {
      wreck.applied_to(world).crashed(wreck.machine).is_sound()
    }
  } by {
    if world.peer.inbox.is_possible() and now.applied_to(world).is_sound() {
      spec whole = now.applied_to(world).crashed(wreck.machine)
      spec cut = World {
        ..wreck.applied_to(world).crashed(wreck.machine),
        acknowledged: whole.acknowledged,
      }

      crash_is_safe(now.applied_to(world), wreck.machine)
      break_is_safe(whole, cut)
      promising_less_is_safe(cut, max(world.acknowledged, wreck.acknowledged))
    }
  }
}

pub proof fn safe_turns_join(start: Turn, now: Turn, later: Turn) {
  about start.leads_to(now), now.leads_to(later)
  claim if start.leads_to(now) and now.leads_to(later) { start.leads_to(later) }
}

pub proof fn safe_turns_end(start: Turn, now: Turn, wreck: Turn) {
  about start.leads_to(now), now.ends_in(wreck)
  claim if start.leads_to(now) and now.ends_in(wreck) { start.ends_in(wreck) }
}
