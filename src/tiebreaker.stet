// The third machine's rules. It has no disk, so a crash makes it forget everything.
//
// It has one vote for each shared generation, and the server that gets it may carry on alone. After
// a restart it doesn't vote until both servers have reported. A report is the first thing on a new
// connection, so by then its sender has either used any earlier vote, or never will.
import json { Json }
import ./history { Generation }
import ./volume { Side }

// What a server wants to hear. One that's working with its peer wants nothing. Without its peer, a
// primary or a candidate wants backing, and a secondary is said to be on standby. That only wants
// the news that it's outdated, unless failover has it ask for a takeover. Such a request stands,
// without a refusal, until it can be backed.
pub type Request = nothing | news | takeover | backing

// A server reports this whenever it changes. It has no generation if its disk is blank or foreign.
pub data Status { generation: Generation?, is_alone: Bool, request: Request }

// Only a backing for a takeover lets a secondary take the lead by itself.
pub type Backing = ordinary | takeover

pub type Verdict = backed(Backing) | outdated | vote_taken | unsure

// A verdict only applies while the server is still in `generation`.
pub data Ruling { side: Side, generation: Generation, verdict: Verdict }

pub data Vote { number: Size, side: Side }

// What the tiebreaker knows of one server.
type Record {
  is_connected: Bool = false,
  status: Status? = none,  // Its last report, which may be from an earlier connection.
  // The generation in which a takeover has been backed, in answer to that report.
  takeover_backed_in: Generation? = none,
}
  // Only a server that's connected has a request.
  claim if not @is_connected { @status?.request is none | some(:nothing) }

pub Record is Json

pub type Tiebreaker {
  a: Record = Record {},
  b: Record = Record {},
  pub readonly vote: Vote? = none,
}

pub Tiebreaker is Json

pub fn Tiebreaker.new() -> Tiebreaker { Tiebreaker {} }

fn Tiebreaker.record(self, side: Side) -> edit Record {
  if side is :a { @a } else { @b }
}

pub fn Tiebreaker.status(self, side: Side) -> Status? { @record(side).status }

pub fn Tiebreaker.is_connected(self, side: Side) -> Bool { @record(side).is_connected }

// Whether this server is in reach and may be leading, so that its peer mustn't take over.
fn Tiebreaker.blocks_takeover(self, side: Side) -> Bool {
  @is_connected(side) and @status(side)?.request is not some(:news | :takeover)
}

// What it has to say to this server now, if anything.
pub fn Tiebreaker.ruling(self, side: Side) -> Ruling? {
  claim if result is some(ruling) {
    ruling.side == side and @status(side)?.generation == ruling.generation
  }

  // A server is backed only if it has this generation's vote, or has gone alone already.
  claim if result is some(ruling) and ruling.verdict is :backed(_) {
    @vote == Vote { number: ruling.generation.number, side }
      or (@status(side) is some(status) and status.is_alone)
  }

  // A server that's known to be behind is never backed.
  claim if result is some(ruling) and ruling.verdict is :backed(_) {
    if @status(side.other())?.generation is some(other) { other.number <= ruling.generation.number }
  }

  // A backing is for a takeover just if that's what the server asked for.
  claim if result is some(ruling) and ruling.verdict is :backed(backing) {
    (backing is :takeover) == (@status(side)?.request == :takeover)
  }

  // No takeover is backed while the other server is connected, unless that one is on standby.
  claim if result?.verdict == :backed(:takeover) and @is_connected(side.other()) {
    @status(side.other())?.request is some(:news | :takeover)
  }

  status = try @status(side)
  generation = try status.generation
  if status.request is :nothing { return none }

  is_entitled = status.is_alone or @vote == Vote { number: generation.number, side }
  verdict: Verdict = if @is_behind(side, generation) {
    :outdated
  } else if status.request is :news {
    return none
  } else if status.request is :takeover {
    if not is_entitled or @blocks_takeover(side.other()) { return none }
    :backed(:takeover)
  } else if is_entitled {
    :backed(:ordinary)
  } else if @status(side.other()) is none {
    :unsure
  } else {
    :vote_taken
  }

  Ruling { side, generation, verdict }
}

fn Tiebreaker.is_behind(self, side: Side, generation: Generation) -> Bool {
  @status(side.other())?.generation is some(other) and other.number > generation.number
}

// Returns the rulings to send: the answer to this report, and any change for the other server.
pub fn Tiebreaker.hear(edit self, side: Side, status: Status) -> List<Ruling> {
  // A vote stands until there's one for a later generation.
  claim if old @vote is some(earlier) {
    @vote is some(later) and (later == earlier or later.number > earlier.number)
  }

  // It only votes once it has heard from both servers.
  claim if @vote != old @vote { @status(:a) is not none and @status(:b) is not none }

  claim @vote == old @vote or @may_have_voted_since(old self)

  // No takeover gets the vote while the other server is connected, and may be leading.
  claim if @vote != old @vote and @vote is some(cast) and @status(cast.side)?.request != :backing {
    rival = cast.side.other()
    not @is_connected(rival) or @status(rival)?.request is some(:news | :takeover)
  }

  // It remembers the last report from each server.
  claim @status(side) == status and @status(side.other()) == (old self).status(side.other())

  claim @is_connected(side)
  claim @is_connected(side.other()) == (old self).is_connected(side.other())

  // The first request gets the vote, if both are in one generation.
  claim if old @vote is none and status.request is :backing and not status.is_alone {
    if status.generation is some(generation) and @status(side.other()) is some(other) {
      if other.generation == generation and other.request is not :backing {
        @vote == Vote { number: generation.number, side }
      }
    }
  }

  // It sends only what `ruling` allows.
  claim every sent in result { @ruling(sent.side) == sent }

  was = copy self
  @record(side) = Record { is_connected: true, status }
  @offer_vote(side.other())
  @offer_vote(side)
  @announce(was, side, status)
}

// The rulings to send, now that `sender` has made this report, or has been lost.
fn Tiebreaker.announce(edit self, was: Tiebreaker, sender: Side, report: Status?) -> List<Ruling> {
  var rulings = List<Ruling>()
  for side in [sender, sender.other()] {
    ruling = @ruling(side) else continue
    if was.is_repeat(ruling, if side == sender { report } else { none }) { continue }
    if ruling.verdict is :backed(:takeover) { @record(side).takeover_backed_in = ruling.generation }
    rulings.push(ruling)
  }

  rulings
}

// Whether the server has been sent this ruling already, and isn't waiting to hear it again.
// `report` is the one that it has just made, if any, which this tiebreaker has yet to record.
fn Tiebreaker.is_repeat(self, ruling: Ruling, report: Status?) -> Bool {
  record = @record(ruling.side)
  is_unchanged = @ruling(ruling.side) == ruling

  // A takeover's backing drops out of `ruling` whenever the other server blocks it, but the one
  // that was sent still counts. So that has to be remembered, while any other ruling can be worked
  // out.
  is_backed_already =
    ruling.verdict is :backed(_) and record.takeover_backed_in == ruling.generation

  match (record.status?.request, report?.request) {
    // It has asked nothing new.
    (_, none) => is_unchanged or is_backed_already
    // It's still on standby, and has only begun or ended its request for a takeover.
    (some(:news), some(:takeover)) | (some(:takeover), some(:news)) => is_unchanged
    // It has gone on to lead or to be promoted, and a backing for its takeover serves for that too.
    (some(:takeover), some(:backing)) => is_backed_already
    // Any other report needs an answer, since a server may have ignored or forgotten the last one.
    else => false
  }
}

// A new vote is for a later generation, and never goes to a server that's known to be behind.
pub spec fn Tiebreaker.may_have_voted_since(self, was: Tiebreaker) -> Bool {
  cast = @vote else return false
  other = @status(cast.side.other()) else return false
  (was.vote?.number else -1) < cast.number
    and if other.generation is some(theirs) { theirs.number <= cast.number }
}

fn Tiebreaker.offer_vote(edit self, side: Side) {
  status = @status(side) else return
  generation = status.generation else return
  if status.request is :nothing | :news or status.is_alone { return }
  if status.request is :takeover and @blocks_takeover(side.other()) { return }
  if @status(side.other()) is none or @is_behind(side, generation) { return }
  if @vote is some(cast) and cast.number >= generation.number { return }
  @vote = Vote { number: generation.number, side }
}

pub fn Tiebreaker.meet(edit self, side: Side) { @record(side).is_connected = true }

// It remembers what the server last reported, but drops its request. Returns the ruling to send, if
// that lets the other server take over.
pub fn Tiebreaker.lose(edit self, side: Side) -> List<Ruling> {
  // It only votes for a takeover that was waiting.
  claim if @vote != old @vote {
    @may_have_voted_since(old self)
      and @vote?.side == side.other()
      and @status(side.other())?.request == :takeover
  }

  claim every sent in result { @ruling(sent.side) == sent }
  claim not @is_connected(side)
  claim @is_connected(side.other()) == (old self).is_connected(side.other())

  was = copy self
  @record(side) = Record { status: @status(side).map(last => Status { ..last, request: :nothing }) }
  if @status(side.other())?.request == :takeover { @offer_vote(side.other()) }
  @announce(was, side, none)
}
