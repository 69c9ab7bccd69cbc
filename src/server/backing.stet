// How a server that's without its peer deals with the tiebreaker.
part of server

fn Server.is_without_peer(self) -> Bool { @link is :apart | :stopped(_) }

fn Server.status(self) -> Status {
  request: Request = if not @is_without_peer() {
    :nothing
  } else if @wants_lead() {
    :takeover
  } else if @role is :secondary {
    :news
  } else {
    :backing
  }

  Status { generation: @disk.generation(), is_alone: @disk.is_alone, request }
}

fn Server.report(edit self, edit out: Outbox) {
  status = @status()
  if not @has_tiebreaker or @reported == status { return }
  @reported = status
  out.to_tiebreaker = status
}

fn Server.lose_tiebreaker(edit self, edit out: Outbox) {
  out.decide(:lost_tiebreaker)
  @has_tiebreaker = false
  @reported = none
  @is_backed = false
  if @is_without_peer() { @end_candidacy(:connection_changed, edit out) }
}

// A ruling may arrive late. If the peer is back, the histories settle the matter instead, and
// losing the peer again brings a new report and a new ruling.
fn Server.hear_ruling(edit self, ruling: Ruling, edit out: Outbox) {
  // A secondary only takes the lead on a backing for a takeover, and never while it's demoted.
  claim if old @role is :secondary and @role is not :secondary {
    ruling.verdict is :backed(:takeover) and not old @is_demoted
  }

  if not @is_without_peer() or @disk.generation() != ruling.generation { return }
  match ruling.verdict {
    :backed(backing) => if @can_use(backing) { @use_backing(edit out) }
    :outdated => {
      @end_candidacy(:outdated, edit out)
      @outdate(edit out)
    }
    :vote_taken => {
      @end_candidacy(:vote_taken, edit out)
      @step_down(edit out)
    }
    :unsure => @end_candidacy(:tiebreaker_unsure, edit out)  // A primary goes on waiting.
  }
}

// A takeover that's backed goes ahead even if failover is off by now, or its vote would be wasted.
fn Server.can_use(self, backing: Backing) -> Bool {
  @role is not :secondary or (backing is :takeover and @may_take_over())
}

// The new generation is on disk before any write that the peer won't have.
fn Server.use_backing(edit self, edit out: Outbox) {
  proved require @is_without_peer() and not @disk.is_foreign() and not @disk.is_outdated

  if not @disk.is_alone {
    out.decide(:went_alone(@disk.next_generation(@side)))
    @disk.begin_alone(@side)
  }

  if @role is not :primary { @take_lead(edit out) }
  @is_backed = true
}
