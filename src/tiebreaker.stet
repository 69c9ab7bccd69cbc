// The third machine's rules. It has no disk, so a crash makes it forget everything.
//
// It has one vote for each shared generation, and the server that gets it may carry on alone. After
// a restart it doesn't vote until both servers have reported. A report is the first thing on a new
// connection, so by then its sender has either used any earlier vote, or never will.
import json { Json }
import ./history { Generation }
import ./volume { Side }

// What a server wants to hear. One that's working with its peer wants nothing. Without its peer, a
// primary or a candidate wants backing, and a secondary is said to be on standby. That only wants
// the news that it's outdated, unless failover has it ask for a takeover. Such a request stands,
// without a refusal, until it can be backed.
pub type Request = nothing | news | takeover | backing

// A server reports this whenever it changes. It has no generation if its disk is blank or foreign.
pub data Status { generation: Generation?, is_alone: Bool, request: Request }

// Only a backing for a takeover lets a secondary take the lead by itself.
pub type Backing = ordinary | takeover

pub type Verdict = backed(Backing) | outdated | vote_taken | unsure

// A verdict only applies while the server is still in `generation`.
pub data Ruling { side: Side, generation: Generation, verdict: Verdict }

pub data Vote { number: Size, side: Side }

// A server that's taking over is connected, and has been backed for that since its last report.
pub type Contact = lost | connected | taking_over

pub type Tiebreaker {
  pub readonly a: Status? = none,
  pub readonly b: Status? = none,
  pub readonly vote: Vote? = none,
  contacts: [Contact; 2] = [Contact.lost; 2],
}
  // Only a server that's connected has a request.
  claim if @contacts[0] is :lost { @a?.request is none | some(:nothing) }
  claim if @contacts[1] is :lost { @b?.request is none | some(:nothing) }

pub Tiebreaker is Json

pub fn Tiebreaker.new() -> Tiebreaker { Tiebreaker {} }

pub fn Tiebreaker.status(self, side: Side) -> Status? {
  if side is :a { @a } else { @b }
}

fn Tiebreaker.set_status(edit self, side: Side, status: Status) {
  proved require @contact(side) is not :lost or status.request is :nothing

  if side is :a { @a = status } else { @b = status }
}

pub fn Tiebreaker.contact(self, side: Side) -> Contact { @contacts[Int(side)] }

// Whether this server is in reach and may be leading, so that its peer mustn't take over.
fn Tiebreaker.blocks_takeover(self, side: Side) -> Bool {
  @contact(side) is not :lost and @status(side)?.request is not some(:news | :takeover)
}

// What it has to say to this server now, if anything.
pub fn Tiebreaker.ruling(self, side: Side) -> Ruling? {
  claim if result is some(ruling) {
    ruling.side == side and @status(side)?.generation == ruling.generation
  }

  // A server is backed only if it has this generation's vote, or has gone alone already.
  claim if result is some(ruling) and ruling.verdict is :backed(_) {
    @vote == Vote { number: ruling.generation.number, side }
      or (@status(side) is some(status) and status.is_alone)
  }

  // A server that's known to be behind is never backed.
  claim if result is some(ruling) and ruling.verdict is :backed(_) {
    if @status(side.other())?.generation is some(other) { other.number <= ruling.generation.number }
  }

  // A backing is for a takeover just if that's what the server asked for.
  claim if result is some(ruling) and ruling.verdict is :backed(backing) {
    (backing is :takeover) == (@status(side)?.request == :takeover)
  }

  // No takeover is backed while the other server is connected, unless that one is on standby.
  claim if result?.verdict == :backed(:takeover) and @contact(side.other()) is not :lost {
    @status(side.other())?.request is some(:news | :takeover)
  }

  status = try @status(side)
  generation = try status.generation
  if status.request is :nothing { return none }

  is_entitled = status.is_alone or @vote == Vote { number: generation.number, side }
  verdict: Verdict = if @is_behind(side, generation) {
    :outdated
  } else if status.request is :news {
    return none
  } else if status.request is :takeover {
    if not is_entitled or @blocks_takeover(side.other()) { return none }
    :backed(:takeover)
  } else if is_entitled {
    :backed(:ordinary)
  } else if @status(side.other()) is none {
    :unsure
  } else {
    :vote_taken
  }

  Ruling { side, generation, verdict }
}

fn Tiebreaker.is_behind(self, side: Side, generation: Generation) -> Bool {
  @status(side.other())?.generation is some(other) and other.number > generation.number
}

// Returns the rulings to send: the answer to this report, and any change for the other server.
pub fn Tiebreaker.hear(edit self, side: Side, status: Status) -> List<Ruling> {
  // A vote stands until there's one for a later generation.
  claim if old @vote is some(earlier) {
    @vote is some(later) and (later == earlier or later.number > earlier.number)
  }

  // It only votes once it has heard from both servers.
  claim if @vote != old @vote { @a is not none and @b is not none }

  claim @vote == old @vote or @may_have_voted_since(old self)

  // No takeover gets the vote while the other server is connected, and may be leading.
  claim if @vote != old @vote and @vote is some(cast) and @status(cast.side)?.request != :backing {
    rival = cast.side.other()
    @contact(rival) is :lost or @status(rival)?.request is some(:news | :takeover)
  }

  // It remembers the last report from each server.
  claim @status(side) == status and @status(side.other()) == (old self).status(side.other())

  claim @contact(side) is not :lost
  claim (@contact(side.other()) is :lost) == ((old self).contact(side.other()) is :lost)

  // The first request gets the vote, if both are in one generation.
  claim if old @vote is none and status.request is :backing and not status.is_alone {
    if status.generation is some(generation) and @status(side.other()) is some(other) {
      if other.generation == generation and other.request is not :backing {
        @vote == Vote { number: generation.number, side }
      }
    }
  }

  // It sends only what `ruling` allows.
  claim every sent in result { @ruling(sent.side) == sent }

  was = copy self
  @meet(side)
  @set_status(side, status)
  @offer_vote(side.other())
  @offer_vote(side)

  var rulings = List<Ruling>()
  if @ruling(side) is some(answer) and not was.has_answered(status, answer) {
    @announce(answer, edit rulings)
  }

  if @change_for(side.other(), was) is some(change) { @announce(change, edit rulings) }
  rulings
}

// A report that only begins or ends a request for a takeover doesn't get the same answer again.
fn Tiebreaker.has_answered(self, status: Status, answer: Ruling) -> Bool {
  last = @status(answer.side) else return false
  match (last.request, status.request) {
    (:news, :takeover) | (:takeover, :news) => @ruling(answer.side) == answer
    (:takeover, :backing) if @contact(answer.side) is :taking_over => {
      answer.verdict is :backed(_) and last.generation == status.generation
    }
    else => false
  }
}

// What it has to say to a server that has made no new report.
fn Tiebreaker.change_for(self, side: Side, was: Tiebreaker) -> Ruling? {
  ruling = try @ruling(side)
  is_repeat = was.ruling(side) == ruling
    or (ruling.verdict is :backed(:takeover) and @contact(side) is :taking_over)
  if is_repeat { none } else { ruling }
}

fn Tiebreaker.announce(edit self, ruling: Ruling, edit rulings: List<Ruling>) {
  if ruling.verdict is :backed(:takeover) { @contacts[Int(ruling.side)] = :taking_over }
  rulings.push(ruling)
}

// A new vote is for a later generation, and never goes to a server that's known to be behind.
pub spec fn Tiebreaker.may_have_voted_since(self, was: Tiebreaker) -> Bool {
  cast = @vote else return false
  other = @status(cast.side.other()) else return false
  (was.vote?.number else -1) < cast.number
    and if other.generation is some(theirs) { theirs.number <= cast.number }
}

fn Tiebreaker.offer_vote(edit self, side: Side) {
  status = @status(side) else return
  generation = status.generation else return
  if status.request is :nothing | :news or status.is_alone { return }
  if status.request is :takeover and @blocks_takeover(side.other()) { return }
  if @status(side.other()) is none or @is_behind(side, generation) { return }
  if @vote is some(cast) and cast.number >= generation.number { return }
  @vote = Vote { number: generation.number, side }
}

pub fn Tiebreaker.meet(edit self, side: Side) { @contacts[Int(side)] = :connected }

// It remembers what the server last reported, but drops its request. Returns the ruling to send, if
// that lets the other server take over.
pub fn Tiebreaker.lose(edit self, side: Side) -> List<Ruling> {
  // It only votes for a takeover that was waiting.
  claim if @vote != old @vote {
    @may_have_voted_since(old self)
      and @vote?.side == side.other()
      and @status(side.other())?.request == :takeover
  }

  claim every sent in result { @ruling(sent.side) == sent }
  claim @contact(side) is :lost
  claim (@contact(side.other()) is :lost) == ((old self).contact(side.other()) is :lost)

  was = copy self
  if @status(side) is some(status) { @set_status(side, Status { ..status, request: :nothing }) }
  @contacts[Int(side)] = :lost
  if @status(side.other())?.request == :takeover { @offer_vote(side.other()) }

  var rulings = List<Ruling>()
  if @change_for(side.other(), was) is some(change) { @announce(change, edit rulings) }
  rulings
}
