// Why only one server can go alone from a generation, even if the tiebreaker forgets its vote.
part of world

// The generation that `me` has gone alone from, or has a backing on its way for, or else -1.
spec fn World.entitlement(self) -> Int {
  me = @me.machine
  if me.is_alone { return me.number - 1 }
  if @me.line.backings.has(me.number) { me.number } else { -1 }
}

// Whether it's below every generation that `me` has yet to enter.
spec fn World.has_reached(self, number: Int) -> Bool {
  number <= @me.machine.number
    or (@me.machine.number < 0
      and number <= @peer.machine.number
      and every next in @me.inbox.finishes { number < next })
}

spec fn World.is_honest(self, report: Report) -> Bool {
  @has_reached(report.number)
    and if report.is_alone {
      report.number >= 0 and (@me.machine.is_alone or report.number != @me.machine.number)
    }
}

// A tiebreaker that has restarted needs a report from `me` before it votes, and any that it can
// get will show that `me` has left that generation.
spec fn World.will_show_past(self, number: Int) -> Bool {
  (every report in @me.line.reports { report.number > number })
    and if @me.line.known is some(known) { known.number > number }
}

// At most one server is entitled to a generation, and the tiebreaker either remembers that or will
// learn it in time.
spec fn World.keeps_votes(self) -> Bool {
  line = @me.line
  number = @entitlement()
  not (line.has_vote and @peer.line.has_vote)
    and (every report in line.reports { @is_honest(report) })
    and (every backing in line.backings { @has_reached(backing) })
    and (if line.known is some(known) {
      @is_honest(known)
    } else {
      line.must_drain and (line.reports.size == 0 or line.backings.size == 0)
    })
    and if number >= 0 {
      @flipped().entitlement() != number
        and if @vote == number { line.has_vote }
        and if @vote < number { @will_show_past(number) }
    }
}

proof fn move_keeps_votes(world: World, move: Move, inbox: Mail) {
  require world.is_sound(), world.allows(move, inbox)
  claim world.after(move, inbox).keeps_votes() by { cases move }
  claim world.after(move, inbox).flipped().keeps_votes() by { cases move }
}
