// How a server takes the lead by itself, while failover is on.
//
// Without its peer, it stays a secondary and leaves a request with the tiebreaker (backing.stet).
part of server

// A server that's running acts on this at its next input.
pub fn Server.set_failover(edit self, is_on: Bool) {
  @has_failover = is_on
  if is_on { @is_demoted = false }
}

fn Server.may_take_over(self) -> Bool {
  @role is :secondary and not @is_demoted and not @disk.is_outdated and not @disk.is_foreign()
}

fn Server.wants_lead(self) -> Bool { @has_failover and @may_take_over() }
