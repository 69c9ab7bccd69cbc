// The rules that each of the two servers follows. A server takes one input at a time, updates its
// own disk, and leaves its messages and decisions in an outbox. No rule depends on a clock.
//
// The power can fail after any disk update, which ends the call with a PowerCut.
part server/backing, server/resync, server/roles, server/writes

import json { Json }
import ./decisions { Decision, Delay, Refusal }
import ./disk { Disk }
import ./flight { Flight }
import ./history { Generation, Obstacle, Summary }
import ./messages { PeerMessage }
import ./tiebreaker { Request, Ruling, Status }
import ./volume { Block, Content, Count, Region, Side, Write }

// A candidate has been told to become the primary, and is waiting for permission.
pub type Role = secondary | candidate | primary

// How a server stands with its peer.
pub type Link =
  | apart
  | comparing
  | stopped(Obstacle)
  | source(peer_generation: Generation?)   // It's waiting for the target's marks.
  | copying(peer_generation: Generation?)  // It has sent the blocks that either disk has marked.
  | target
  | in_sync

// Whether a primary's writes go to its peer.
pub fn Link.can_mirror(self) -> Bool { self is :source(_) | :copying(_) | :in_sync }

pub type Server {
  pub readonly side: Side,
  pub readonly disk: Disk,
  pub readonly role: Role = :secondary,
  pub readonly link: Link = :apart,
  has_tiebreaker: Bool = false,
  // What it last told the tiebreaker, on their current connection.
  reported: Status? = none,
  // The tiebreaker has backed it on that connection, so it may write without its peer.
  pub readonly is_backed: Bool = false,
  pub readonly in_flight: Flight = Flight.new(),
  // Writes that are next in line, oldest first.
  pub readonly waiting: Deque<Write> = Deque(),
}
  // A server whose disk is outdated is never the primary, and never the source of a copy.
  claim if @disk.is_outdated { @role is :secondary and not @link.can_mirror() }

  // The target of a copy is never the primary.
  claim if @link is :target { @role is :secondary }

  // Only a primary counts as backed, and only once its disk records that it's alone.
  claim if @is_backed { @role is :primary and @disk.is_alone }

  // The journal covers every write in flight.
  claim @in_flight.writes.all(each => {
    each.region == @disk.geometry.region_of(each.write.block) and @disk.journal.has(each.region)
  })

pub Server is Json

pub type Input =
  | started
  | peer_opened
  | peer_closed
  | from_peer(PeerMessage)
  | tiebreaker_opened
  | tiebreaker_closed
  | ruling(Ruling)
  | promote
  | demote
  | discard
  | write(Write)

pub data Outbox {
  to_peer: List<PeerMessage> = [],
  to_tiebreaker: Status? = none,
  decisions: List<Decision> = [],
}

fn Outbox.tell_peer(edit self, take message: PeerMessage) { @to_peer.push(message) }

fn Outbox.decide(edit self, take decision: Decision) { @decisions.push(decision) }

pub fn Server.new(side: Side, take disk: Disk) -> Server { Server { side, disk } }

pub fn Server.fail_power_after(edit self, updates: Count) { @disk.fail_power_after(updates) }

// Forgets everything but the disk.
pub fn Server.crash(edit self, edit out: Outbox) {
  @abandon_writes(edit out)
  @disk.fail_power_after(none)
  self = Server.new(@side, @disk)
}

pub fn Server.handle(edit self, input: Input, edit out: Outbox) {
  match input {
    :started => @recover(edit out)
    :peer_opened if @link is :apart => @greet(edit out)
    :peer_opened => panic("a connection closes before the next one opens")
    :peer_closed => @lose_peer(edit out)
    :from_peer(message) => @hear_peer(message, edit out)
    :tiebreaker_opened => @has_tiebreaker = true
    :tiebreaker_closed => @lose_tiebreaker(edit out)
    :ruling(ruling) => @hear_ruling(ruling, edit out)
    :promote => @promote(edit out)
    :demote => @demote(edit out)
    :discard => @discard(edit out)
    :write(write) => @accept_write(write, edit out)
  }

  @report(edit out)
  @start_writes(edit out)
}

fn Server.hear_peer(edit self, message: PeerMessage, edit out: Outbox) {
  match (@link, message) {
    (:comparing, :hello(theirs)) => @compare(theirs, edit out)
    (:stopped(_), :hello(theirs)) => {  // An operator has discarded the peer's history.
      @greet(edit out)
      @compare(theirs, edit out)
    }
    (:source(_), :ready(marks)) => @start_copy(marks, edit out)
    (:target, :block(block, content)) => @receive_block(block, content, edit out)
    (:copying(_), :block_stored(block)) => @confirm_block(block, edit out)
    (:target, :finish(history)) => @adopt(history, edit out)
    (_, :may_i_lead) => @answer_candidate(edit out)
    (_, :consent) if @link.can_mirror() => @take_lead(edit out)
    (_, :veto) if @link.can_mirror() => @end_candidacy(:vetoed, edit out)
    (:target | :in_sync, :write(write)) => @store_write(write, edit out)
    (_, :write_stored(write)) if @link.can_mirror() => @confirm_write(write, edit out)
    else => panic("a connection keeps its messages in order, so each suits the link's state")
  }
}

fn Server.lose_peer(edit self, edit out: Outbox) {
  out.decide(:lost_peer)
  @end_candidacy(:connection_changed, edit out)
  @recall_writes(edit out)
  @link = :apart
}
