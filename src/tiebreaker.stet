// The third machine's rules. It has no disk, so a crash makes it forget everything.
//
// It has one vote for each shared generation, and the server that gets it may carry on alone. After
// a restart it doesn't vote until both servers have reported. A report is the first thing on a new
// connection, so by then its sender has either used any earlier vote, or never will.
import json { Json }
import ./history { Generation }
import ./volume { Side }

// What a server wants to hear. One that's working with its peer wants nothing, and one that's on
// standby only wants the news that it's outdated.
pub type Request = nothing | news | backing

// A server reports this whenever it changes. It has no generation if its disk is blank or foreign.
pub data Status { generation: Generation?, is_alone: Bool, request: Request }

pub type Verdict = backed | outdated | vote_taken | unsure

// A verdict only applies while the server is still in `generation`.
pub data Ruling { side: Side, generation: Generation, verdict: Verdict }

pub data Vote { number: Size, side: Side }

pub type Tiebreaker {
  pub readonly a: Status? = none,
  pub readonly b: Status? = none,
  pub readonly vote: Vote? = none,
}

pub Tiebreaker is Json

pub fn Tiebreaker.new() -> Tiebreaker { Tiebreaker {} }

pub fn Tiebreaker.status(self, side: Side) -> Status? {
  if side is :a { @a } else { @b }
}

fn Tiebreaker.set_status(edit self, side: Side, status: Status) {
  if side is :a { @a = status } else { @b = status }
}

// What it has to say to this server now, if anything.
pub fn Tiebreaker.ruling(self, side: Side) -> Ruling? {
  claim if result is some(ruling) {
    ruling.side == side and @status(side)?.generation == ruling.generation
  }

  // A server is backed only if it has this generation's vote, or has gone alone already.
  claim if result is some(ruling) and ruling.verdict is :backed {
    @vote == Vote { number: ruling.generation.number, side }
      or (@status(side) is some(status) and status.is_alone)
  }

  // A server that's known to be behind is never backed.
  claim if result is some(ruling) and ruling.verdict is :backed {
    if @status(side.other())?.generation is some(other) { other.number <= ruling.generation.number }
  }

  status = try @status(side)
  generation = try status.generation
  if status.request is :nothing { return none }

  verdict: Verdict = if @is_behind(side, generation) {
    :outdated
  } else if status.request is :news {
    return none
  } else if status.is_alone or @vote == Vote { number: generation.number, side } {
    :backed
  } else if @status(side.other()) is none {
    :unsure
  } else {
    :vote_taken
  }

  Ruling { side, generation, verdict }
}

fn Tiebreaker.is_behind(self, side: Side, generation: Generation) -> Bool {
  @status(side.other())?.generation is some(other) and other.number > generation.number
}

// Returns the rulings to send: the answer to this report, and any change for the other server.
pub fn Tiebreaker.hear(edit self, side: Side, status: Status) -> List<Ruling> {
  // A vote stands until there's one for a later generation.
  claim if old @vote is some(earlier) {
    @vote is some(later) and (later == earlier or later.number > earlier.number)
  }

  // It only votes once it has heard from both servers.
  claim if @vote != old @vote { @a is not none and @b is not none }

  claim @vote == old @vote or @may_have_voted_since(old self)

  // It remembers the last report from each server.
  claim @status(side) == status and @status(side.other()) == (old self).status(side.other())

  // The first request gets the vote, if both are in one generation.
  claim if old @vote is none and status.request is :backing and not status.is_alone {
    if status.generation is some(generation) and @status(side.other()) is some(other) {
      if other.generation == generation and other.request is not :backing {
        @vote == Vote { number: generation.number, side }
      }
    }
  }

  // It sends only what `ruling` allows.
  claim every sent in result { @ruling(sent.side) == sent }

  earlier = @ruling(side.other())
  @set_status(side, status)
  @offer_vote(side.other())
  @offer_vote(side)

  var rulings = List<Ruling>()
  if @ruling(side) is some(answer) { rulings.push(answer) }
  if @ruling(side.other()) is some(change) and change != earlier { rulings.push(change) }
  rulings
}

// A new vote is for a later generation, and never goes to a server that's known to be behind.
pub spec fn Tiebreaker.may_have_voted_since(self, was: Tiebreaker) -> Bool {
  cast = @vote else return false
  other = @status(cast.side.other()) else return false
  (was.vote?.number else -1) < cast.number
    and if other.generation is some(theirs) { theirs.number <= cast.number }
}

fn Tiebreaker.offer_vote(edit self, side: Side) {
  status = @status(side) else return
  generation = status.generation else return
  if status.request is not :backing or status.is_alone { return }
  if @status(side.other()) is none or @is_behind(side, generation) { return }
  if @vote is some(cast) and cast.number >= generation.number { return }
  @vote = Vote { number: generation.number, side }
}

// It remembers what the server last reported, but drops its request.
pub fn Tiebreaker.lose(edit self, side: Side) {
  claim @vote == old @vote

  if @status(side) is some(status) { @set_status(side, Status { ..status, request: :nothing }) }
}
