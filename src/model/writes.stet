// Why no acknowledged write is lost, and why the disks never differ where nobody knows.
part of world

// The number of the write that fills the block, or 0.
pub spec fn World.rank(self, content: Content) -> Int {
  if content is :written(write) and write.block == @block { write.id } else { 0 }
}

spec fn World.rank_of(self, value: Value) -> Int {
  match value {
    :write(write) => @rank(:written(write))
    :block(content) => @rank(content)
  }
}

// Whether `value` can be stored over the write numbered `id` without going back.
spec fn World.follows(self, value: Value, id: Int) -> Bool {
  if value is :write(_) { @rank_of(value) > id } else { @rank_of(value) >= id }
}

// `me` will hear nothing more on the connection that its peer's mail came by.
spec fn World.has_left(self) -> Bool {
  not @is_live() and @me.machine.phase is not :copying and @me.inbox.has_only_hellos()
}

spec fn World.has_only_writes_after(self, id: Int) -> Bool {
  (every write in @me.machine.in_flight { write.id > id })
    and (every write in @me.machine.waiting { write.id > id })
}

// Writes are made in the order of their numbers, and stay covered until the peer has them.
spec fn World.keeps_order(self) -> Bool {
  me = @me.machine
  (flying, waiting, sent) = (me.in_flight, me.waiting, @peer.inbox.values)
  (every write in flying { write.block == @block and write.id <= @made })
    and (every write in waiting { write.block == @block and write.id <= @made })
    and (every j in 0..flying.size {
      every i in 0..j { flying[i].id < flying[j].id }
    })
    and (every j in 0..waiting.size {
      every i in 0..j { waiting[i].id < waiting[j].id }
    })
    and (every first in flying {
      every later in waiting { first.id < later.id }
    })
    and if waiting.size > 0 { me.role is :primary }
    and if flying.size > 0 {
      me.role is :primary and me.can_mirror() and me.content == :written(flying[flying.size - 1])
    }
    and if sent.size > 0 and not me.can_mirror() { @has_left() }
    and (every value in sent {
      if value is :write(write) { flying.has(write) or (@has_left() and me.is_marked) }
    })
    and every j in 0..sent.size {
      every i in 0..j {
        if sent[i] is :write(write) { @follows(sent[j], write.id) }
      }
    }
}

// Once the peer has answered a write, nothing older can be stored on either disk.
spec fn World.keeps_receipts(self) -> Bool {
  every write in @me.inbox.receipts {
    write.id <= @made
      and @rank(@me.machine.content) >= write.id
      and @rank(@peer.machine.content) >= write.id
      and (every later in @me.machine.waiting { later.id > write.id })
      and @flipped().has_only_writes_after(write.id)
      and (every value in @me.inbox.values { @follows(value, write.id) })
      and (every value in @peer.inbox.values { @follows(value, write.id) })
  }
}

// The source's mark stays until the target has stored the block, and cleared its own.
spec fn World.keeps_marks(self) -> Bool {
  (me, peer) = (@me.machine, @peer.machine)
  (sent, up) = (@peer.inbox.values, @me.inbox)
  up.copy_receipts <= (if me.phase is :copying and me.is_marked { 1 } else { 0 })
    and (every j in 0..sent.size {
      if sent[j] is :block(_) {
        me.is_marked
          and up.copy_receipts == 0
          and (me.phase is :copying or @has_left())
          and every i in 0..j { sent[i] is :write(_) }
      }
    })
    and if @is_live() {
      (if up.readies.has(false) or up.copy_receipts > 0 { not peer.is_marked })
        and (if me.phase is :copying and not me.is_marked { not peer.is_marked })
        and (if me.phase is :in_sync { not me.is_marked and not peer.is_marked })
    }
}

spec fn World.keeps_acknowledged(self) -> Bool {
  (me, peer) = (@me.machine, @peer.machine)
  (down, up) = (@peer.inbox, @me.inbox)
  has_it = @rank(me.content) >= @acknowledged
  0 <= @acknowledged <= @made
    // The newest disk has the write, and one that's behind has it too unless there's a mark.
    and if me.number >= peer.number { has_it }
    and (has_it or me.is_marked or peer.is_marked or me.is_foreign)
    // A target has it before it catches up.
    and if up.copy_receipts > 0 or (down.finishes.size > 0 and not me.is_alone) {
      @rank(peer.content) >= @acknowledged
    }
    // An older write can only land on a disk that's behind, in a block that its peer has marked.
    and (@has_only_writes_after(@acknowledged) or (peer.number > me.number and peer.is_marked))
    and if me.number >= peer.number and not (@has_left() and me.is_marked and me.is_alone) {
      every value in down.values { @rank_of(value) >= @acknowledged }
    }
}

// Clearing a mark, or taking a write out of flight, never uncovers a difference.
spec fn World.keeps_differences(self) -> Bool {
  (me, peer) = (@me.machine, @peer.machine)
  (sent, up) = (@peer.inbox.values, @me.inbox)
  is_writing = me.in_flight.size > 0
  needs_no_cover = me.content == peer.content or peer.is_marked or peer.in_flight.size > 0
  (needs_no_cover or is_writing or me.is_marked or me.is_foreign or peer.is_foreign)
    and if up.copy_receipts > 0 { needs_no_cover or is_writing }
    and (every write in up.receipts {
      if is_writing and me.content == :written(write) { needs_no_cover }
    })
    // A copy that's out of date has a newer write behind it.
    and every j in 0..sent.size {
      if sent[j] is :block(content) and me.phase is :copying and content != me.content {
        is_writing
          and (every write in up.receipts { write.id < @rank(me.content) })
          and every i in 0..j { @rank_of(sent[i]) < @rank(me.content) }
      }
    }
}

// Writes are only passed on, so one that no primary was given is nowhere.
spec fn World.keeps_absence(self) -> Bool {
  write = @absent else return true
  me = @me.machine
  me.content != :written(write)
    and not me.in_flight.has(write)
    and not me.waiting.has(write)
    and every value in @me.inbox.values {
      value != :write(write) and value != :block(:written(write))
    }
}

proof fn move_keeps_order(world: World, move: Move, inbox: Mail) {
  require world.is_sound(), world.allows(move, inbox)
  claim world.after(move, inbox).keeps_order() by { cases move }
  claim world.after(move, inbox).flipped().keeps_order() by { cases move }
}

proof fn move_keeps_receipts(world: World, move: Move, inbox: Mail) {
  require world.is_sound(), world.allows(move, inbox)
  claim world.after(move, inbox).keeps_receipts() by { cases move }
  claim world.after(move, inbox).flipped().keeps_receipts() by { cases move }
}

proof fn move_keeps_marks(world: World, move: Move, inbox: Mail) {
  require world.is_sound(), world.allows(move, inbox)
  claim world.after(move, inbox).keeps_marks() by { cases move }
  claim world.after(move, inbox).flipped().keeps_marks() by { cases move }
}

proof fn move_keeps_acknowledged(world: World, move: Move, inbox: Mail) {
  require world.is_sound(), world.allows(move, inbox)
  claim world.after(move, inbox).keeps_acknowledged() by { cases move }
  claim world.after(move, inbox).flipped().keeps_acknowledged() by { cases move }
}

proof fn move_keeps_differences(world: World, move: Move, inbox: Mail) {
  require world.is_sound(), world.allows(move, inbox)
  claim world.after(move, inbox).keeps_differences() by { cases move }
  claim world.after(move, inbox).flipped().keeps_differences() by { cases move }
}

proof fn move_keeps_absence(world: World, move: Move, inbox: Mail) {
  require world.is_sound(), world.allows(move, inbox)
  claim world.after(move, inbox).keeps_absence() by { cases move }
  claim world.after(move, inbox).flipped().keeps_absence() by { cases move }
}
