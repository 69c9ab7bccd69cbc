// Why the disks' generations never fork. Here and in the other parts, `down` is the mail that `me`
// has sent to its peer, and `up` is the mail that its peer has sent to it.
part of world

// A server that gets onto a new connection first can only say hello, until its peer is on it too.
spec fn World.keeps_wires(self) -> Bool {
  @me.inbox.is_possible()
    and not @me.inbox.is_jumbled
    and if @is_connected and @peer.inbox.is_fresh { @can_send() }
    and if @can_send() and not @is_live() { @me.machine.phase is :apart | :comparing }
}

spec fn World.keeps_generations(self) -> Bool {
  (me, peer) = (@me.machine, @peer.machine)
  me.number >= -1
    and (me.number >= 0 or peer.number >= 0)
    and if me.number < 0 { me.is_foreign or me.is_outdated }
    and if me.is_foreign {
      me.number < 0 and me.content is :foreign and me.phase is not :target
    }
    and if me.is_foreign or me.is_outdated { me.role is :secondary and not me.can_mirror() }
    and if me.is_backed { me.is_alone and me.role is :primary }
    // A server that's alone is ahead, so both can't be.
    and if me.is_alone { me.number > peer.number and me.phase is not :in_sync }
    // A disk that's behind knows it, unless its peer has just gone alone.
    and if me.number > peer.number >= 0 and not peer.is_outdated {
      me.is_alone and me.number == peer.number + 1
    }
}

// Its peer has agreed to be the target of a copy, which hasn't finished.
spec fn World.has_target(self) -> Bool {
  @me.machine.phase is :copying or @me.inbox.readies.size > 0
}

// A target stays outdated until it adopts the generation that its source has just begun.
spec fn World.keeps_copies(self) -> Bool {
  (me, peer) = (@me.machine, @peer.machine)
  (down, up) = (@peer.inbox, @me.inbox)
  (every hello in down.hellos { hello <= me.number and (hello >= 0 or peer.number >= 0) })
    and if peer.phase is :target { peer.is_outdated and me.number >= peer.number }
    and up.readies.size <= (if me.phase is :copying { 0 } else { 1 })
    and if @has_target() {
      (peer.is_outdated or peer.number < 0)
        and me.number >= peer.number
        and down.finishes.size == 0
        and if @is_live() { peer.phase is :target }
    }
    and down.finishes.size <= 1
    and every number in down.finishes {
      peer.phase is :target
        and number > peer.number
        and me.number == (if me.is_alone { number + 1 } else { number })
    }
}

proof fn move_keeps_wires(world: World, move: Move, inbox: Mail) {
  require world.is_sound(), world.allows(move, inbox)
  claim world.after(move, inbox).keeps_wires() by { cases move }
  claim world.after(move, inbox).flipped().keeps_wires() by { cases move }
}

proof fn move_keeps_generations(world: World, move: Move, inbox: Mail) {
  require world.is_sound(), world.allows(move, inbox)
  claim world.after(move, inbox).keeps_generations() by { cases move }
  claim world.after(move, inbox).flipped().keeps_generations() by { cases move }
}

proof fn move_keeps_copies(world: World, move: Move, inbox: Mail) {
  require world.is_sound(), world.allows(move, inbox)
  claim world.after(move, inbox).keeps_copies() by { cases move }
  claim world.after(move, inbox).flipped().keeps_copies() by { cases move }
}
