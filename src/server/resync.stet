// What two servers do each time that they meet:
//
//   1. Each says hello, and both work out the same plan from the two summaries.
//   2. The target records that it's outdated, and sends its marks.
//   3. The source copies every block that either has marked.
//   4. The source begins a shared generation, and the target adopts it.
//
// They do all four even with nothing to copy, since the new generation retires any vote that the
// tiebreaker gave in the old one. Step 2 keeps the target from using such a vote meanwhile.
part of server

fn Server.summary(self) -> Summary {
  Summary {
    history: @disk.history,
    is_outdated: @disk.is_outdated,
    is_primary: @role is :primary,
    has_marks: not @disk.marks.is_empty(),
  }
}

// Nothing in the summary may change until the peer's hello arrives, or the plans could differ.
fn Server.greet(edit self, edit out: Outbox) {
  proved require @link is :apart | :stopped(_)

  @end_candidacy(:connection_changed, edit out)
  @link = :comparing
  @known_stance = if @role is :primary { :leading } else { :willing }
  out.tell_peer(:hello(@summary()))
}

fn Server.compare(edit self, theirs: Summary, edit out: Outbox) {
  proved require @link is :comparing

  claim every block in 0..@disk.geometry.blocks {
    move = @move_for(:hello(number_of(theirs.history.last())))
    start = (old self).turn(old out, block)
    start.machine.allows(move) and @has_made(move, start, out, block, succeeds)
  }

  @peer_stance = if theirs.is_primary { :leading } else { :willing }
  mine = @summary()
  plan = if @side is :a { history.plan(mine, theirs) } else { history.plan(theirs, mine) }
  match plan {
    :stop(obstacle) => {
      out.decide(:stopped(obstacle))
      @link = :stopped(obstacle)
    }
    :copy_from(source, ground) => {
      out.decide(:chose_source(source, ground))
      if source == @side {
        @link = :source(theirs.history.last())
      } else {
        @become_target(edit out)
      }
    }
  }
}

fn Server.become_target(edit self, edit out: Outbox) {
  proved require @link is :comparing

  @outdate(edit out)
  @link = :target
  out.tell_peer(:ready(@disk.marked_blocks()))
}

fn Server.outdate(edit self, edit out: Outbox) {
  proved require not @link.can_mirror()

  @step_down(edit out)
  if not @disk.is_outdated { out.decide(:outdated) }
  @disk.outdate()
}

fn Server.start_copy(edit self, their_marks: [Block], edit out: Outbox) {
  proved require not @disk.is_outdated
  claim every message in out.to_peer { message is :block(_, _) or (old out).to_peer.has(message) }
  claim every block in 0..@disk.geometry.blocks {
    @has_made(
      :start_copy(their_marks.has(block)),
      (old self).turn(old out, block),
      out,
      block,
      succeeds,
    )
  }

  :source(peer_generation) = @link else panic("only a source copies")
  @disk.mark(their_marks)
  @link = :copying(peer_generation)
  blocks = @disk.marked_blocks()
  out.decide(:copying(blocks))
  for at, block in blocks {
    invariant every each: Block {
      copied = Note.block(@machine(each).content).mail()
      mail_in(out.to_peer, each) == mail_in(old out.to_peer, each)
        .then(if blocks[..at].has(each) { copied } else { Mail {} })
    }

    out.tell_peer(:block(block, @disk.blocks[block]))
  }
}

// On both disks a mark stays until the block is stored, so an interrupted copy resumes.
fn Server.receive_block(edit self, block: Block, content: Content, edit out: Outbox) {
  proved require @link is :target

  out.decide(:copied(block, content))
  @disk.store(block, content)
  @disk.unmark(block)
  out.tell_peer(:block_stored(block))
}

// The source stops being alone, on disk, before the target can hear that it's up to date.
fn Server.finish_if_copied(edit self, edit out: Outbox) {
  claim every block in 0..@disk.geometry.blocks {
    @has_gone_on((old self).turn(old out, block), out, block, succeeds)
  } by {
    move: Move = if @link == old @link { :idle } else { :finish }
    own_move_is_safe(self, move, (old self).turn(old out, block), out, block, succeeds)
  }

  :copying(peer_generation) = @link else return
  if not @disk.marks.is_empty() { return }
  out.decide(:resynchronized(@disk.next_generation(@side)))
  @link = :in_sync
  @is_backed = false
  @disk.begin_shared(@side, peer_generation)
  out.tell_peer(:finish(@disk.history))
}

fn Server.adopt(edit self, generations: History, edit out: Outbox) {
  proved require @link is :target

  out.decide(:resynchronized(generations.last() else panic("the source has just begun one")))
  @disk.adopt(generations)
  @link = :in_sync
}

// Discarding this volume's own disk could lose acknowledged writes, so nobody may.
fn Server.discard_refusal(self) -> Refusal? {
  if @link is not :stopped(_) { return :not_stopped }
  if not @disk.is_foreign() { return :not_foreign }
  none
}

// The operator's answer to unrelated histories. The servers then meet again.
fn Server.discard(edit self, edit out: Outbox) {
  if @discard_refusal() is some(refusal) { return out.decide(:refused(:discarding, refusal)) }
  out.decide(:discarded)
  @step_down(edit out)
  @disk.forget_history()
  @greet(edit out)
}
