// Why two servers that mirror each other are never both the primary.
part of world

spec fn World.leads(self) -> Bool { @me.machine.role is :primary or @me.inbox.consents > 0 }

// A candidate has one question open, so two can't both get consent.
spec fn World.keeps_roles(self) -> Bool {
  (me, peer) = (@me.machine, @peer.machine)
  (down, up) = (@peer.inbox, @me.inbox)
  questions = up.consents + up.vetoes + (if @is_live() { down.asks } else { 0 })
  takes_writes = peer.phase is :target | :in_sync
  questions <= (if me.role is :candidate and me.can_mirror() { 1 } else { 0 })
    and if @is_live() and takes_writes { not (@leads() and @flipped().leads()) }
    and if @is_live() and down.finishes.size > 0 { me.phase is :in_sync }
    and if @is_live() and me.phase is :in_sync {
      down.finishes.size > 0 or (peer.phase is :in_sync and peer.number == me.number)
    }
    // Even once the connection has broken, data only reaches a secondary that isn't ahead.
    and if takes_writes and down.values.size > 0 {
      not @flipped().leads() and me.number >= peer.number
    }
    and if @has_target() or down.finishes.size > 0 { up.values.size == 0 }
}

proof fn move_keeps_roles(world: World, move: Move, inbox: Mail) {
  require world.is_sound(), world.allows(move, inbox)
  claim world.after(move, inbox).keeps_roles() by { cases move }
  claim world.after(move, inbox).flipped().keeps_roles() by { cases move }
}
