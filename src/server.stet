// The rules that each of the two servers follows. A server takes one input at a time, updates its
// own disk, and leaves its messages and decisions in an outbox. No rule depends on a clock.
//
// The power can fail after any disk update, which ends the call with a PowerCut.
part server/backing, server/failover, server/journal, server/resync, server/roles, server/writes
part server/modeled, server/promises

import json { Json }
import ./decisions { Decision, Delay, Refusal }
import ./disk { Disk }
import ./flight { Flight }
import ./history { Generation, History, Obstacle, Summary }
import ./messages { PeerMessage, Stance }
import ./model/machine { Machine, Move, Phase, Post }
import ./model/mail { Mail, Note }
import ./model/turn { Turn }
import ./model/view { acknowledged_by, mail_in, newest_acknowledged, note_of, number_of }
import ./tiebreaker { Backing, Request, Ruling, Status }
import ./volume { Block, Content, Count, Region, Side, Write }

// A candidate has been told to become the primary, and is waiting for permission. A volunteer has
// asked its peer for that by itself, so no operator is waiting for the answer.
pub type Role = secondary | volunteer | candidate | primary

// How a server stands with its peer.
pub type Link =
  | apart
  | comparing
  | stopped(Obstacle)
  | source(peer_generation: Generation?)   // It's waiting for the target's marks.
  | copying(peer_generation: Generation?)  // It has sent the blocks that either disk has marked.
  | target
  | in_sync

// Whether a primary's writes go to its peer.
pub fn Link.can_mirror(self) -> Bool { self is :source(_) | :copying(_) | :in_sync }

pub type Server {
  pub readonly side: Side,
  pub readonly disk: Disk,
  pub readonly has_failover: Bool,
  pub readonly role: Role = :secondary,
  pub readonly link: Link = :apart,
  has_tiebreaker: Bool = false,
  // What it last told the tiebreaker, on their current connection.
  reported: Status? = none,
  // The tiebreaker has backed it on that connection, so it may write without its peer.
  pub readonly is_backed: Bool = false,
  pub readonly in_flight: Flight = Flight.new(),
  // Writes that are next in line, oldest first.
  pub readonly waiting: Deque<Write> = Deque(),
  // An operator made it step down, so it takes no lead by itself.
  pub readonly is_demoted: Bool = false,
  // What its peer takes its stance to be, and what it takes its peer's to be, since they last met.
  known_stance: Stance = :willing,
  peer_stance: Stance = :willing,
}
  // A server whose disk is outdated is never the primary, and never the source of a copy.
  claim if @disk.is_outdated { @role is :secondary and not @link.can_mirror() }

  // The target of a copy is never the primary.
  claim if @link is :target { @role is :secondary }

  // Only a primary counts as backed, and only once its disk records that it's alone.
  claim if @is_backed { @role is :primary and @disk.is_alone }

  // A volunteer is waiting for its peer's consent, and hasn't been demoted.
  claim if @role is :volunteer { @link is :in_sync and not @is_demoted }

  // A foreign disk is never backed.
  claim if @is_backed { not @disk.is_foreign() }

  // Only a primary has writes to make, and they're only in flight while it has its peer.
  claim if @waiting.size > 0 { @role is :primary }
  claim if @in_flight.writes.size > 0 { @role is :primary and @link.can_mirror() }

  // The journal covers every write in flight.
  claim @in_flight.writes.all(each => {
    each.region == @disk.geometry.region_of(each.write.block) and @disk.journal.has(each.region)
  })

pub Server is Json

pub type Input =
  | started
  | peer_opened
  | peer_closed
  | from_peer(PeerMessage)
  | tiebreaker_opened
  | tiebreaker_closed
  | ruling(Ruling)
  | promote
  | demote
  | discard
  | failover_set
  | write(Write)

pub data Outbox {
  to_peer: List<PeerMessage> = [],
  to_tiebreaker: Status? = none,
  decisions: List<Decision> = [],
}

pub spec fn Outbox.is_empty(self) -> Bool {
  @to_peer.size == 0 and @to_tiebreaker is none and @decisions.size == 0
}

fn Outbox.tell_peer(edit self, take message: PeerMessage) {
  claim every block: Block {
    mail_in(@to_peer, block) == mail_in(old @to_peer, block).then(note_of(message, block).mail())
  }

  @to_peer.push(message)
}

fn Outbox.decide(edit self, take decision: Decision) {
  claim every block: Block {
    newest_acknowledged(@decisions, block)
      == max(newest_acknowledged(old @decisions, block), acknowledged_by(decision, block))
  }

  @decisions.push(decision)
}

pub fn Server.new(side: Side, take disk: Disk, has_failover: Bool = false) -> Server {
  Server { side, disk, has_failover }
}

pub fn Server.fail_power_after(edit self, updates: Count) { @disk.fail_power_after(updates) }

// Forgets everything but the disk and its setting.
pub fn Server.crash(edit self, edit out: Outbox) {
  claim @is_reset() and @disk.geometry == old @disk.geometry
  claim every block: Block { at_rest(@disk, block) == at_rest(old @disk, block) }
  claim out.to_peer == old out.to_peer and out.to_tiebreaker == old out.to_tiebreaker
  claim every block: Block {
    newest_acknowledged(out.decisions, block) == newest_acknowledged(old out.decisions, block)
  }

  @abandon_writes(edit out)
  @disk.fail_power_after(none)
  self = Server.new(@side, @disk, @has_failover)
}

pub fn Server.handle(edit self, input: Input, edit out: Outbox) {
  proved require out.is_empty()

  // The proof about the three machines together rests on these two.
  claim every block in 0..@disk.geometry.blocks {
    @has_followed_the_model(out, old self, input, block, succeeds)
  }

  claim if out.to_tiebreaker is some(status) {
    status.generation == @disk.generation() and status.is_alone == @disk.is_alone
  }

  // A source finishes only when it has no marks left.
  claim if out.to_peer.any(message => message is :finish(_)) { @disk.marks.is_empty() }

  // A disk stops being outdated only when a copy ends.
  claim if old @disk.is_outdated and not @disk.is_outdated {
    old @link is :target and input is :from_peer(:finish(_))
  }

  // A mirrored write is acknowledged only when the peer says that it has stored that write.
  claim every decision in out.decisions {
    if decision is :acknowledged(write, false) { input == :from_peer(:write_stored(write)) }
  }

  // Until it takes part in a copy, a server changes no block of a foreign disk.
  claim if old @disk.is_foreign() and old @link is :apart | :comparing | :stopped(_) {
    (@link.can_mirror() or @disk.blocks == old @disk.blocks)
      and (@disk.history == old @disk.history or input is :discard)
  }

  // Only a write brings a region into the journal, so one that was flushed stays out until then.
  claim @has_only_journaled_writes(old self, succeeds)

  @react(input, edit out)
  @finish_if_copied(edit out)
  @fill_vacancy(edit out)
  @report(edit out)
  delay = @start_writes(edit out)
  if input is :write(write) and delay is some(reason) { out.decide(:delayed(write, reason)) }
}

fn Server.react(edit self, input: Input, edit out: Outbox) {
  proved require out.is_empty()
  claim every block in 0..@disk.geometry.blocks {
    @has_answered(out, old self, input, block, succeeds)
  }

  claim @keeps_its_word(out, old self, input)
  claim every region in @disk.journal { (old @disk).journal.has(region) }

  // If the power fails, `handle` goes no further, so this ends its proof.
  claim every block in 0..@disk.geometry.blocks {
    made = (old self).before(input, block).make(@move_from(old self, input, block))
    if made.may_crash_to(@wreck(out, block)) { made.ends_in(@wreck(out, block)) }
  } by {
    made = (old self).before(input, block).make(@move_from(old self, input, block))
    turn.losing_power_is_safe(made, @wreck(out, block))
  }

  match input {
    :started => @recover(edit out)
    :peer_opened if @link is :apart => @greet(edit out)
    :peer_opened => panic("a connection closes before the next one opens")
    :peer_closed => @lose_peer(edit out)
    :from_peer(message) => @hear_peer(message, edit out)
    :tiebreaker_opened => @has_tiebreaker = true
    :tiebreaker_closed => @lose_tiebreaker(edit out)
    :ruling(ruling) => @hear_ruling(ruling, edit out)
    :promote => @promote(edit out)
    :demote => @demote(edit out)
    :discard => @discard(edit out)
    :failover_set => {}
    :write(write) => @accept_write(write, edit out)
  }
}

fn Server.hear_peer(edit self, message: PeerMessage, edit out: Outbox) {
  proved require out.is_empty()
  claim every block in 0..@disk.geometry.blocks {
    @has_answered(out, old self, :from_peer(message), block, succeeds)
  }

  claim @keeps_its_word(out, old self, :from_peer(message))
  claim every region in @disk.journal { (old @disk).journal.has(region) }

  match (@link, message) {
    (:comparing, :hello(theirs)) => @compare(theirs, edit out)
    (:stopped(_), :hello(theirs)) => {  // An operator has discarded the peer's history.
      @greet(edit out)
      @compare(theirs, edit out)
    }
    (:source(_), :ready(marks)) => @start_copy(marks, edit out)
    (:target, :block(block, content)) => @receive_block(block, content, edit out)
    (:copying(_), :block_stored(block)) => @disk.unmark(block)
    (:target, :finish(history)) => @adopt(history, edit out)
    (_, :may_i_lead) => @answer_candidate(edit out)
    (_, :consent) if @link.can_mirror() => @take_lead(edit out)
    (_, :veto) if @link.can_mirror() => @end_candidacy(:vetoed, edit out)
    (:in_sync, :stance(stance)) => @peer_stance = stance
    (:target | :in_sync, :write(write)) => @store_write(write, edit out)
    (_, :write_stored(write)) if @link.can_mirror() => @confirm_write(write, edit out)
    else => panic("a connection keeps its messages in order, so each suits the link's state")
  }
}

fn Server.lose_peer(edit self, edit out: Outbox) {
  out.decide(:lost_peer)
  @end_candidacy(:connection_changed, edit out)
  @recall_writes(edit out)
  @link = :apart
}
